// These tests break each rule in `State.rules` on purpose. The mutations never do, so nothing else
// would notice if a rule were weakened or removed.
import ./fixtures { counteroffer, details_for, opening_offer, third_offer }

fn by(user_id: Str) -> Stamp { Stamp { by: user_id, at: Moment.epoch() } }

// Ann has recorded two rounds of the deal "d".
fn sample() -> State {
  var db = State {}
  first = Round { number: 1, offer: opening_offer(), recorded: by("ann") }
  db.earlier_rounds.insert(("d", 1), first)
  db.deals.insert("d", Deal {
    details: details_for("Savanna"),
    manager_id: "ann",
    updated: Moment.epoch(),
    latest: Round { number: 2, offer: counteroffer(), recorded: by("ann") },
  })

  db
}

// Returns the name of a rule that the edit breaks, or "" if it's allowed.
fn broken_by(user_id: Str, role: Role, before: State, make_edit: fn(edit State)) -> Text {
  var after = copy before, tx = saved_state.fake_tx(user_id, Moment.epoch(), role.rank)
  make_edit(edit after)
  saved_state.run_rules(before, after, edit tx)
  broken = tx.broken_rule else return ""
  "{broken.text()}"
}

// Saves an edit of the deal as a mutation would, but with none of a mutation's checks.
fn force(edit db: State, user_id: Str, make_edit: fn(edit Deal)) {
  var deal = db.deals.get("d") else panic("the sample has it")
  var tx = saved_state.fake_tx(user_id, Moment.epoch())
  make_edit(edit deal)
  db.save(edit tx, "d", deal)
}

fn broken_by_edit(user_id: Str, role: Role, before: State, make_edit: fn(edit Deal)) -> Text {
  broken_by(user_id, role, before, db => force(edit db, user_id, make_edit))
}

fn alter_offer(edit deal: Deal) {
  if edit deal.latest is some(round) { round.offer = third_offer() }
}

test "only an admin can set someone else's name" {
  expect broken_by("ann", :manager, sample(), db => db.names.put("ann", "Ann")) == ""
  expect broken_by("bo", :director, sample(), db => db.names.put("ann", "Ann")).contains("name")
  expect broken_by("bo", :admin, sample(), db => db.names.put("ann", "Ann")) == ""
}

test "only an account manager changes a deal's terms, and nobody removes a deal" {
  role = each(Role.viewer, Role.director)
  expect broken_by_edit("ann", :manager, sample(), alter_offer) == ""
  expect broken_by_edit("di", role, sample(), alter_offer).contains("only an account manager")
  expect broken_by_edit("di", role, sample(), deal => { deal.details.currency = :eur })
    .contains("only an account manager")
  expect broken_by("ann", :admin, sample(), db => db.deals.remove("d")).contains("nobody removes")
}

test "every change makes a new revision" {
  broken = broken_by("ann", :manager, sample(), db => { _ = db.deals.update("d", alter_offer) })
  expect broken.contains("new revision")
}

test "a round that's replaced is kept as it was" {
  expect broken_by_edit("ann", :manager, sample(), deal => { deal.latest = none })
    .contains("is kept")
  expect broken_by_edit("ann", :manager, sample(), deal => {
    _ = deal.record(third_offer(), by("ann"))
  }).contains("is kept")
}

test "an earlier round never changes" {
  expect broken_by("ann", :admin, sample(), db => db.earlier_rounds.remove(("d", 1)))
    .contains("never changes")
  expect broken_by("ann", :admin, sample(), db => {
    _ = db.earlier_rounds.update(("d", 1), round => { round.offer = third_offer() })
  }).contains("never changes")
}
