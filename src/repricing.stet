// Using one deal's cost in the other deals. repricing_plan.stet finds which those are.
import calls { Seen }
import server/backend { Tx, User }
import ../share/costs
import ../share/costs { Cost, Costs }
import ../share/terms
import ../share/terms { Destination, Direction }
import ./access
import ./costing { rate_in }
import ./repricing_plan { differs, lists, plan, Repricing }
import ./repricing_size { check_size }
import ./rules
import ./state { State }

part proofs/repricing

export query preview(
  user: User,
  db: State,
  id: Text,
  destination: Destination,
  direction: Direction,
) -> Repricing {
  claim if succeeds { result.is_current(db) }
  claim if succeeds {
    result.source_id == id and result.cost.route() == terms.route(destination, direction)
  }

  access.permit(user.role, :negotiate)
  plan(db, user, id, terms.route(destination, direction))
}

// Changes all of the deals that the person saw, and returns how many. It's refused if they'd now be
// shown anything else, so no deal is missed, and no colleague's cost is replaced unseen.
export mutation confirm(user: User, edit db: State, edit tx: Tx, seen: Seen<Repricing>) -> Int {
  spec shown = seen.value
  claim if succeeds { shown.is_current(old db) and result == shown.deals.size }

  // Only that one cost changes, and it keeps its spelling.
  claim if succeeds {
    every other in shown.deals { has_used(old db, db, other.id, shown.cost) }
  }

  // No deal changes unless it was listed, and never the source or one in another currency.
  claim if succeeds {
    every id: Text {
      was = (old db).deals.row(id)
      if not lists(shown.deals, id)
          or id == shown.source_id
          or was?.details.currency != shown.currency {
        db.deals.row(id) == was
      }
    }
  }

  // Each listed deal gets one entry in its history, and no other deal gets any.
  claim if succeeds {
    every id: Text {
      new_entries(old db, db, id) == if lists(shown.deals, id) { 1 } else { 0 }
    }
  }

  access.permit(tx.role, :negotiate)
  Repricing { source_id, cost, .. } = seen.value
  current = plan(db, user, source_id, cost.route())
  seen.check_unchanged(
    current,
    message: "This list has changed since you saw it, so nothing was saved. Look at it again.",
  )

  check_size(db, user, current.deals)
  for done, other in current.deals {
    invariant every id: Text {
      lists(current.deals[..done], id) or identical(db.deals.row(id), (old db).deals.row(id))
    }

    invariant every i in 0..done { has_used(old db, db, current.deals[i].id, cost) }
    invariant every id: Text {
      identical(db.deals.row(id), (old db).deals.row(id))
        or is_fair_edit(old db, db, id, tx.user_id)
    }

    invariant every id: Text {
      lists(current.deals[..done], id) or new_entries(old db, db, id) == 0
    }

    invariant every i in 0..done { new_entries(old db, db, current.deals[i].id) == 1 }

    invariant every id: Text {
      identical(db.deals.row(id), (old db).deals.row(id)) or has_costs_once(db, id)
    }

    invariant are_true_entries(old db, db)
    invariant every key: (Text, Text) {
      lists(current.deals[..done], key.0)
        or identical(db.history.row(key), (old db).history.row(key))
    }

    prove not lists(current.deals[..done], other.id)
    prove identical(db.deals.row(other.id), (old db).deals.row(other.id))
    prove differs(db, other.id, current.currency, cost)
    use_cost(edit db, edit tx, other.id, cost)
  }

  prove every id: Text {
    if (old db).deals.row(id) is some(was) and db.deals.row(id) is some(now) and was != now {
      rules.names_authors(was, now, tx.user_id)
    }
  }

  current.deals.size
}

fn use_cost(edit db: State, edit tx: Tx, id: Str, cost: Cost) {
  proved require rate_in(db, id, cost.route()) is some(rate) and rate != cost.rate
  claim if succeeds {
    has_used(old db, db, id, cost) and db.deals.differs_only_at((old db).deals, id)
  }

  claim if succeeds { is_fair_edit(old db, db, id, tx.user_id) }
  claim if succeeds {
    every any_id: Text {
      new_entries(old db, db, any_id) == if any_id == id { 1 } else { 0 }
    }
  }

  claim if succeeds { has_costs_once(db, id) }
  claim if succeeds { are_true_entries(old db, db) }

  deal = access.deal_to_change(db, tx, id, :negotiate)
  before = Costs(deal.costs)
  var after = copy before
  after.reprice(cost.route(), cost.rate)
  listed = after.list()
  made = costs.differences(before, Costs(listed))
  prove made.has(cost.route())
  prove listed != deal.costs
  spec was = deal
  spec saved = listed
  costing.replace_costs(edit db, edit tx, id, deal, listed, made.values())
  prove db.deals.row(id) is some(now) and now.costs == saved and now != was
  prove db.deals.row(id) is some(now) and rules.is_revised(was, now)
  prove db.deals.row(id) is some(now) and rules.names_authors(was, now, tx.user_id)
  prove db.deals.row(id) is some(now)
    and (now.latest?.review is none or now.revision == was.revision)
  prove db.history.count_in(:under(id)) == (old db).history.count_in(:under(id)) + 1
}

// ## For claims

spec fn has_used(before: State, after: State, id: Str, cost: Cost) -> Bool {
  before.deals.row(id) is some(was)
    and after.deals.row(id) is some(now)
    and Costs(now.costs).is_repriced(Costs(was.costs), cost.route(), cost.rate)
}

spec fn new_entries(before: State, after: State, id: Str) -> Int {
  after.history.count_in(:under(id)) - before.history.count_in(:under(id))
}
