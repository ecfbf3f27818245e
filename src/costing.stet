// Reading, setting and removing a deal's costs.
import calls { Seen }
import server/backend { Tx, User }
import ../share/costs
import ../share/costs { Cost, CostChange, Costs }
import ../share/details { Currency, Details }
import ../share/terms { Destination, Direction, Rate, Route }
import ./access
import ./events { ChangedCosts, Event, latest_value }
import ./negotiation { Deal }
import ./overview { Stage }
import ./state { State }

pub data Lacking { destination: Destination, direction: Direction }

// `lacking` has each route of the deal's rounds that has no cost, the latest round's first.
pub data CostList { details: Details, stage: Stage, costs: List<Cost>, lacking: List<Lacking> }

export query of_deal(user: User, db: State, id: Text) -> CostList {
  deal = access.deal(db, user, id)
  var listed = Set.of(deal.costs.map(cost => cost.route())), lacking = List<Lacking>()
  for round in access.rounds(db, user, id).reversed() {
    for line in round.offer.lines {
      if listed.add(line.route()) {
        lacking.push(Lacking { destination: line.destination, direction: line.direction })
      }
    }
  }

  CostList { details: deal.details, stage: overview.stage(deal), costs: deal.costs, lacking }
}

// Each change comes with the rate that its maker saw, so that two people can work on one list. The
// costs that aren't listed stay as they are.
export mutation save(
  edit db: State,
  edit tx: Tx,
  id: Text,
  currency: Seen<Currency>,
  changes: List<CostChange>,
) {
  claim if succeeds {
    every change in changes { rate_in(db, id, change.route()) == change.now }
  }

  // A cost is only ever replaced by someone who saw it, so no colleague's change is undone unseen.
  claim if succeeds {
    every change in changes {
      saved = rate_in(old db, id, change.route())
      saved == change.was or saved == change.now
    }
  }

  claim if succeeds {
    every route: Route {
      if leave_out(changes, route) { rate_in(db, id, route) == rate_in(old db, id, route) }
    }
  }

  // Saving costs as they were does nothing.
  claim if succeeds and changes.all(it => it.now == rate_in(old db, id, it.route())) {
    identical(db, old db)
  }

  // Unless a line of the latest round has a new cost, its review, authors and revision all stay.
  claim if succeeds
      and (old db).deals.row(id) is some(was)
      and was.latest is some(round)
      and round.offer.lines.all(
        it => rate_in(db, id, it.route()) == rate_in(old db, id, it.route())
      ) {
    db.deals.row(id) is some(now) and now.latest == was.latest and now.revision == was.revision
  }

  deal = access.deal_to_change(db, tx, id, :negotiate)
  currency.check_unchanged(
    deal.details.currency,
    message: "The deal's currency has changed, so nothing was saved. Check your costs.",
  )

  before = Costs(deal.costs)
  listed = with_changes(before, changes).list()
  after = Costs(listed)
  made = costs.differences(before, after)
  prove have_been_made(changes, before, after)
  prove every route: Route {
    if leave_out(changes, route) { after.rate(route) == before.rate(route) }
  }

  if made.is_empty() { return }
  prove made.has(made.keys()[0])
  prove any route: Route { before.rate(route) != after.rate(route) }
  prove any change in changes { change.now != before.rate(change.route()) }
  replace_costs(edit db, edit tx, id, deal, listed, made.values())
  prove every route: Route {
    rate_in(db, id, route) == after.rate(route) and rate_in(old db, id, route) == before.rate(route)
  }
}

// Saves the deal with these costs, and with an entry for the changes that were `made`.
pub fn replace_costs(
  edit db: State,
  edit tx: Tx,
  id: Str,
  take deal: Deal,
  take listed: List<Cost>,
  take made: List<CostChange>,
) {
  (was, was_approved) = (latest_value(deal), deal.is_approved())
  deal.set_costs(listed, tx.user_id)
  event = Event.costs_changed(was, latest_value(deal), was_approved and not deal.is_approved())
  db.save(edit tx, id, deal, event, changed_costs: ChangedCosts { changes: made })
}

fn with_changes(saved: Costs, changes: [CostChange]) -> Costs {
  claim if succeeds { have_been_made(changes, saved, result) }

  var costs = copy saved, routes = Set<Route>()
  for done, change in changes {
    invariant have_been_made(changes[..done], saved, costs)
    invariant changes[..done].all(it => routes.has(it.route()))

    if not routes.add(change.route()) {
      fail calls.invalid("List each destination only once in each direction.")
    }

    if change.clashes_with(saved) {
      fail calls.invalid("A colleague has changed one of these costs, so nothing was saved.")
    }

    costs.apply(change)
  }

  costs
}

spec fn leave_out(changes: [CostChange], route: Route) -> Bool {
  every change in changes { change.route() != route }
}

spec fn have_been_made(changes: [CostChange], before: Costs, after: Costs) -> Bool {
  are_made = every change in changes {
    saved = before.rate(change.route())
    (saved == change.was or saved == change.now) and after.rate(change.route()) == change.now
  }

  are_made and every route: Route {
    if leave_out(changes, route) { after.rate(route) == before.rate(route) }
  }
}

pub spec fn rate_in(db: State, id: Str, route: Route) -> Rate? {
  deal = try db.deals.row(id)
  Costs(deal.costs).rate(route)
}
