// What may happen to a deal in one change, which state.stet holds every mutation to. These share no
// code with the steps in negotiation.stet or the table in access.stet, so one slip can't alter
// both.
import ../share/changes
import ../share/costs
import ../share/costs { Cost, Costs }
import ../share/margins
import ../share/terms
import ./events { ChangedCosts, Correction, HistoryEntry, Event, Valued }
import ./negotiation { Deal, Review, Round, Stamp }
import ./roles { Role }

pub fn is_negotiator(rank: Int) -> Bool { rank == Role.manager.rank or rank == Role.admin.rank }

// Whether a change is one that a director may make.
pub fn is_only_reviewed(was: Deal, now: Deal) -> Bool {
  has_same_terms(was, now)
    and was.costs == now.costs
    and was.manager_id == now.manager_id
    and was.status == now.status
}

pub fn is_revised(was: Deal, now: Deal) -> Bool {
  now.revision > was.revision or (now.revision == was.revision and has_same_terms(was, now))
}

// Whoever decides on a round has to have seen these, as they have to have seen its terms.
pub fn outdates_screens(was: Deal, now: Deal) -> Bool {
  is_objected_to = new_review(was, now)?.step == some(:sent_back)
  is_withdrawn = approval(was) is not none and approval(now) is none
  is_closed_or_reopened = (was.status is :closed) != (now.status is :closed)
  now.revision > was.revision or not (is_objected_to or is_withdrawn or is_closed_or_reopened)
}

// `kept` is the round that's now filed under the number of the one that was latest. An earlier
// round's rates are in the deal's currency, so to change that would be to change them.
pub fn keeps_rounds(was: Deal, now: Deal, kept: Round?) -> Bool {
  old_round = was.latest else return (now.latest?.number else 1) == 1
  new_round = now.latest else return false
  if new_round.number > 1 and now.details.currency != was.details.currency { return false }
  new_round.number == old_round.number
    or (new_round.number - 1 == old_round.number and kept == old_round)
}

// Whether `filed` was the deal's latest round, under this number, and the next has now replaced it.
pub fn is_replaced(was: Deal?, now: Deal?, number: Int, filed: Round) -> Bool {
  new_round = now?.latest else return false
  was?.latest == filed and filed.number == number and new_round.number > number
}

// Rounds are compared route by route, so one that's recorded or corrected has each only once.
pub fn lists_routes_once(was: Deal, now: Deal) -> Bool {
  round = now.latest else return true
  is_untouched = was.latest?.number == round.number and was.latest?.offer == round.offer
  is_untouched or terms.first_repeat(round.offer.lines) is none
}

pub fn lists_costs_once(was: Deal, now: Deal) -> Bool {
  was.costs == now.costs or (now.costs.size <= 2_000 and are_for_different_routes(now.costs))
}

fn are_for_different_routes(listed: [Cost]) -> Bool {
  claim result == listed.all_distinct(cost => cost.route())

  var routes = Set<terms.Route>()
  for done, cost in listed {
    invariant every route: terms.Route {
      routes.has(route) == any i in 0..done { listed[i].route() == route }
    }

    if not routes.add(cost.route()) { return false }
  }

  true
}

pub fn keeps_currency_of_costs(was: Deal, now: Deal) -> Bool {
  was.details.currency == now.details.currency or (was.costs.is_empty() and now.costs.is_empty())
}

// A round lists whoever has touched its terms, and forgets none of them.
pub fn names_authors(was: Deal, now: Deal, user_id: Str) -> Bool {
  round = now.latest else return true
  earlier = if was.latest is some(it) and it.number == round.number { it.authors } else { [] }
  earlier.all(author => round.authors.has(author))
    and (round.authors.has(user_id) or has_same_terms(was, now))
}

pub fn is_approved_by_director(was: Deal, now: Deal, user_id: Str, rank: Int) -> Bool {
  given = approval(now) else return true
  if approval(was) == given { return true }
  rank == Role.director.rank
    and given.stamp.by == user_id
    and was.latest is some(round)
    and not round.authors.has(user_id)
}

// A request is an account manager's, and an answer is a director's. Either stands until the next,
// unless the terms change or the deal is closed.
pub fn is_reviewed_in_role(was: Deal, now: Deal, rank: Int) -> Bool {
  match new_review(was, now)?.step {
    some(:asked) => is_negotiator(rank) and approval(was) is none
    some(:approved | :sent_back) => rank == Role.director.rank
    none => now.latest?.review == was.latest?.review
      or not has_same_terms(was, now)
      or now.status is :closed
  }
}

// Whether each name and time that a change puts in a deal is its own.
pub fn is_signed(was: Deal, now: Deal, own: Stamp) -> Bool {
  if now.status is :agreed(stamp) and stamp != own { return false }
  if new_review(was, now) is some(review) and review.stamp != own { return false }
  round = now.latest else return true
  round.recorded
    == if was.latest is some(it) and it.number == round.number { it.recorded } else { own }
}

pub fn approval_is_unaltered(was: Deal, now: Deal) -> Bool {
  approval(now) is none or has_same_terms(was, now)
}

pub fn is_agreed_as_approved(was: Deal, now: Deal) -> Bool {
  if now.status is not :agreed(_) { return true }
  approval(was) is not none
    and now.latest == was.latest
    and now.details == was.details
    and now.costs == was.costs
}

pub fn is_closed_without_approval(deal: Deal) -> Bool {
  deal.status is not :closed or approval(deal) is none
}

pub fn is_only_reopened(was: Deal, now: Deal) -> Bool {
  was.status is not :closed
    or now == Deal { ..was, status: :open, revision: now.revision, updated: now.updated }
}

// Whether a new entry in a deal's history tells what this change did, with the right figures.
pub fn is_true_entry(entry: HistoryEntry, before: Deal?, after: Deal?) -> Bool {
  now = after else return false
  was = before else return entry.event is :opened
  has_lost_approval = approval(was) is not none and approval(now) is none
  match entry.event {
    :opened => false
    :recorded(round) => is_value_of(round, now) and was.latest?.number != now.latest?.number
    :corrected(old_round, new_round, lost_approval) => is_value_of(old_round, was)
      and is_value_of(new_round, now)
      and old_round.number == new_round.number
      and was.latest?.offer != now.latest?.offer
      and lost_approval == has_lost_approval
    :details_changed(old_details, new_details, lost_approval) => old_details == was.details
      and new_details == now.details
      and old_details != new_details
      and lost_approval == has_lost_approval
    :reviewed(round, step, note) => is_value_of(round, now)
      and now.latest?.review == Review { step, stamp: entry.stamp, note }
    :agreed(round) => is_value_of(round, now) and was.status is :open and now.status is :agreed(_)
    :closed => was.status is :open and now.status is :closed
    :reopened => was.status is :closed and now.status is :open
    :took_over => was.manager_id != entry.stamp.by and now.manager_id == entry.stamp.by
    :commented(_) => was == now
    :costs_changed(old_round, new_round, lost_approval) => is_value_or_no_round(old_round, was)
      and is_value_or_no_round(new_round, now)
      and was.costs != now.costs
      and lost_approval == has_lost_approval
  }
}

// Whether an event accounts for all of a change, so that no step is hidden behind another.
pub fn tells_all(event: Event, was: Deal, now: Deal) -> Bool {
  (was.status == now.status or event is :agreed(_) | :closed | :reopened)
    and (was.details == now.details or event is :details_changed(_, _, _))
    and (was.costs == now.costs or event is :costs_changed(_, _, _))
    and (was.manager_id == now.manager_id or event is :took_over)
    and (was.latest?.number == now.latest?.number or event is :recorded(_))
    and (was.latest?.offer == now.latest?.offer or event is :recorded(_) | :corrected(_, _, _))
    and (new_review(was, now) is none or event is :reviewed(_, _, _))
}

// Whether `kept` has all of the round as it was before this change, and its offer as it is now.
pub fn keeps_terms(kept: Correction?, was: Deal?, now: Deal?) -> Bool {
  correction = kept else return false
  was?.latest == correction.replaced and now?.latest?.offer == correction.offer
}

// Whether `kept` has each cost that this change set, altered or removed, and there's at least one.
pub fn keeps_costs(kept: ChangedCosts?, before: Deal?, after: Deal?) -> Bool {
  (some(made), some(was), some(now)) = (kept?.changes, before, after) else return false
  not made.is_empty() and made == costs.differences(Costs(was.costs), Costs(now.costs)).values()
}

// The changes between a correction's two offers add up to the change in net value that its entry
// gives. That holds even if the older one lists a route twice.
pub proof fn correction_adds_up(entry: HistoryEntry, kept: Correction, was: Deal, now: Deal) {
  require is_true_entry(entry, was, now) and keeps_terms(kept, was, now)
  claim if entry.event is :corrected(from, to, _)
      and changes.moves(
        kept.replaced.offer.lines, kept.offer.lines, kept.offer.made_by,
      ) returns made {
    made.sum(move => move.effect) == to.net - from.net
  }
}

fn is_value_of(valued: Valued, deal: Deal) -> Bool {
  round = deal.latest else return false
  valued.number == round.number
    and valued.net == terms.net_value(round.offer.lines)
    and valued.currency == deal.details.currency
    and valued.margin == margins.of_round(round.offer.lines, Costs(deal.costs))
}

fn is_value_or_no_round(valued: Valued, deal: Deal) -> Bool {
  if deal.latest is not none { return is_value_of(valued, deal) }
  valued == Valued { number: 0, net: 0, currency: deal.details.currency, margin: none }
}

fn approval(deal: Deal) -> Review? {
  review = try deal.latest?.review
  if review.step is :approved { review } else { none }
}

fn new_review(was: Deal, now: Deal) -> Review? {
  review = try now.latest?.review
  if was.latest?.number == now.latest?.number and was.latest?.review == review {
    none
  } else {
    review
  }
}

// The costs of the latest round's lines count among its terms.
fn has_same_terms(a: Deal, b: Deal) -> Bool {
  a.details == b.details
    and a.latest?.number == b.latest?.number
    and a.latest?.offer == b.latest?.offer
    and (a.costs == b.costs or has_same_line_costs(a, b))
}

fn has_same_line_costs(a: Deal, b: Deal) -> Bool {
  round = a.latest else return true
  (first, second) = (Costs(a.costs), Costs(b.costs))
  round.offer.lines.all(line => first.rate(line.route()) == second.rate(line.route()))
}
