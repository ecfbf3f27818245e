// These tests break each rule in `State.rules` on purpose. The mutations never do, so nothing else
// would notice if a rule were weakened or removed.
import ./fixtures { details_for }

// Returns whether the rules let someone make this edit to a State that has the deal "d".
fn is_allowed(user_id: Str, role: Role, make_edit: fn(edit State)) -> Bool {
  var before = State {}
  deal = Deal { details: details_for("Savanna"), manager_id: "ann", updated: Moment.epoch() }
  before.deals.insert("d", deal)
  var after = copy before, tx = saved_state.fake_tx(user_id, Moment.epoch(), role.rank)
  make_edit(edit after)
  saved_state.run_rules(before, after, edit tx)
  tx.broken_rule is none
}

test "only an admin can set someone else's name" {
  expect is_allowed("ann", :manager, db => db.names.put("ann", "Ann"))
  expect not is_allowed("bo", :director, db => db.names.put("ann", "Ann"))
  expect is_allowed("bo", :admin, db => db.names.put("ann", "Ann"))
}

test "a deal is never removed" {
  expect not is_allowed("ann", each(Role.manager, Role.admin), db => db.deals.remove("d"))
}
