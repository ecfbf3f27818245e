// For the proof of `State.rules`. These carry the rules that the prover can't follow by itself
// through the loop in `confirm`.
part of repricing

spec fn is_fair_edit(before: State, after: State, id: Str, user_id: Str) -> Bool {
  before.deals.row(id) is some(was)
    and after.deals.row(id) is some(now)
    and (now.latest?.review is none or now.revision == was.revision)
    and rules.is_revised(was, now)
    and rules.names_authors(was, now, user_id)
}

spec fn are_true_entries(before: State, after: State) -> Bool {
  every key: (Text, Text) {
    if before.history.row(key) is not none {
      after.history.row(key) == before.history.row(key)
        and after.cost_changes.row(key) == before.cost_changes.row(key)
    } else if after.history.row(key) is some(entry) {
      before.deals.row(key.0) is some(was)
        and after.deals.row(key.0) is some(now)
        and was != now
        and rules.is_true_entry(entry, was, now)
        and rules.tells_all(entry.event, was, now)
        and rules.keeps_costs(after.cost_changes.row(key), was, now)
    }
  }
}

spec fn has_costs_once(db: State, id: Str) -> Bool {
  db.deals.row(id) is some(deal)
    and deal.costs.size <= costs.max_costs
    and deal.costs.all_distinct(cost => cost.route())
}
