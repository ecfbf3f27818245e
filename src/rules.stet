// What may happen to a deal in one change. state.stet holds every mutation to these. They share no
// code with the steps in negotiation.stet or the table in access.stet, so one slip can't alter
// both.
import ./negotiation { Deal, Round }
import ./roles { Role }

// `was` is none for a deal that's being opened.
pub fn is_by_negotiator(was: Deal?, now: Deal, rank: Int) -> Bool {
  if rank == Role.manager.rank or rank == Role.admin.rank { return true }
  was is some(old_deal) and has_same_terms(old_deal, now) and old_deal.manager_id == now.manager_id
}

// `kept` is the round that's now filed under the number of the one that was latest.
pub fn keeps_rounds(was: Deal, now: Deal, kept: Round?) -> Bool {
  old_round = was.latest else return true
  new_round = now.latest else return false
  new_round.number == old_round.number
    or (new_round.number - 1 == old_round.number and kept == old_round)
}

fn has_same_terms(a: Deal, b: Deal) -> Bool {
  a.details == b.details
    and a.latest?.number == b.latest?.number
    and a.latest?.offer == b.latest?.offer
}
