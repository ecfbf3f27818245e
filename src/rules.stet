// What may happen to a deal in one change, which state.stet holds every mutation to. These share no
// code with the steps in negotiation.stet or the table in access.stet, so one slip can't alter
// both.
import ./negotiation { Deal, Review, Round }
import ./roles { Role }

pub fn is_negotiator(rank: Int) -> Bool { rank == Role.manager.rank or rank == Role.admin.rank }

// Whether a change is one that a director may make.
pub fn is_only_reviewed(was: Deal, now: Deal) -> Bool {
  has_same_terms(was, now) and was.manager_id == now.manager_id and was.status == now.status
}

pub fn is_revised(was: Deal, now: Deal) -> Bool {
  now.revision > was.revision or (now.revision == was.revision and has_same_terms(was, now))
}

// `kept` is the round that's now filed under the number of the one that was latest. An earlier
// round's rates are in the deal's currency, so to change that would be to change them.
pub fn keeps_rounds(was: Deal, now: Deal, kept: Round?) -> Bool {
  old_round = was.latest else return (now.latest?.number else 1) == 1
  new_round = now.latest else return false
  if new_round.number > 1 and now.details.currency != was.details.currency { return false }
  new_round.number == old_round.number
    or (new_round.number - 1 == old_round.number and kept == old_round)
}

// Whether `filed` was the deal's latest round, under this number, and the next has now replaced it.
pub fn is_replaced(was: Deal?, now: Deal?, number: Int, filed: Round) -> Bool {
  new_round = now?.latest else return false
  was?.latest == filed and filed.number == number and new_round.number > number
}

// A round lists whoever has touched its terms, and forgets none of them.
pub fn names_authors(was: Deal, now: Deal, user_id: Str) -> Bool {
  round = now.latest else return true
  earlier = if was.latest is some(it) and it.number == round.number { it.authors } else { [] }
  earlier.all(author => round.authors.has(author))
    and (has_same_terms(was, now) or round.authors.has(user_id))
}

pub fn is_approved_by_director(was: Deal, now: Deal, user_id: Str, rank: Int) -> Bool {
  given = approval(now) else return true
  if approval(was) == given { return true }
  rank == Role.director.rank
    and given.stamp.by == user_id
    and was.latest is some(round)
    and not round.authors.has(user_id)
}

pub fn approval_is_unaltered(was: Deal, now: Deal) -> Bool {
  approval(now) is none or has_same_terms(was, now)
}

pub fn is_agreed_as_approved(was: Deal, now: Deal) -> Bool {
  if now.status is not :agreed(_) { return true }
  approval(was) is not none and now.latest == was.latest and now.details == was.details
}

pub fn is_closed_without_approval(deal: Deal) -> Bool {
  deal.status is not :closed or approval(deal) is none
}

pub fn is_only_reopened(was: Deal, now: Deal) -> Bool {
  was.status is not :closed or now == Deal { ..was, status: :open, revision: now.revision, updated: now.updated }
}

fn approval(deal: Deal) -> Review? {
  review = try deal.latest?.review
  if review.step is :approved { review } else { none }
}

fn has_same_terms(a: Deal, b: Deal) -> Bool {
  a.details == b.details
    and a.latest?.number == b.latest?.number
    and a.latest?.offer == b.latest?.offer
}
