// These tests break each rule in `State.rules` on purpose. The mutations never do, so nothing else
// would notice if a rule were weakened or removed.
import ../share/costs
import ../share/costs { Cost, Costs, elsewhere, to_deliver }
import ../share/terms { Line, they_send }
import ./events { latest_value, Valued }
import ./negotiation { Review, Step }
import ./fixtures { counteroffer, details_for, offer, opening_offer, third_offer }

fn by(user_id: Str) -> Stamp { Stamp { by: user_id, at: Moment.epoch() } }

// No other module can build one.
pub fn empty() -> State { State {} }

// Ann has recorded two rounds of the deal "d".
fn sample() -> State {
  var db = State {}
  first = Round { number: 1, offer: opening_offer(), recorded: by("ann"), authors: ["ann"] }
  db.earlier_rounds.insert(("d", 1), first)
  db.deals.insert("d", Deal {
    details: details_for("Savanna"),
    manager_id: "ann",
    updated: Moment.epoch(),
    latest: Round { number: 2, offer: counteroffer(), recorded: by("ann"), authors: ["ann"] },
  })

  db
}

// The same, once Di has approved the second round.
fn approved() -> State {
  var db = sample()
  force(edit db, "di", deal => force_approval(edit deal, "di"))
  db
}

// The same, once Ann has marked it as agreed.
fn agreed() -> State {
  var db = approved()
  force(edit db, "ann", force_agreement)
  db
}

// The sample, once Ann has closed it.
fn closed() -> State {
  var db = sample()
  force(edit db, "ann", deal => { deal.status = :closed })
  db
}

fn force_review(edit deal: Deal, step: Step, user_id: Str) {
  review = Review { step, stamp: by(user_id), note: "" }
  if edit deal.latest is some(round) { round.review = review }
}

fn force_approval(edit deal: Deal, user_id: Str) { force_review(edit deal, :approved, user_id) }

fn force_agreement(edit deal: Deal) { deal.status = :agreed(by("ann")) }

// Returns the name of a rule that the edit breaks, or "" if it's allowed.
fn broken_by(user_id: Str, role: Role, before: State, make_edit: fn(edit State)) -> Text {
  var after = copy before, tx = saved_state.fake_tx(user_id, Moment.epoch(), role.rank)
  make_edit(edit after)
  saved_state.run_rules(before, after, edit tx)
  broken = tx.broken_rule else return ""
  "{broken.text()}"
}

// Saves an edit of the deal as a mutation would, but with none of a mutation's checks.
fn force(edit db: State, user_id: Str, make_edit: fn(edit Deal), logged_as: Event? = none) {
  was = db.deals.get("d") else panic("the sample has it")
  var deal = copy was
  make_edit(edit deal)
  deal.revision += 1
  event = logged_as else event_for(was, deal)
  key: (Text, Text) = ("d", "{deal.revision}")
  if event is :corrected(_, _, _) and was.latest is some(replaced) and deal.latest is some(round) {
    db.corrections.insert(key, Correction { replaced, offer: round.offer })
  }

  if event is :costs_changed(_, _, _) {
    db.cost_changes.insert(key, ChangedCosts {
      changes: costs.differences(Costs(was.costs), Costs(deal.costs)).values(),
    })
  }

  db.history.insert(key, HistoryEntry { stamp: by(user_id), event })
  db.deals.put("d", deal)
}

// What a mutation would log for the edits that these tests expect to be allowed.
fn event_for(was: Deal, now: Deal) -> Event {
  value = latest_value(now)
  if now.status is :agreed(_) { return :agreed(value) }
  if now.status is :closed { return :closed }
  if was.status is :closed { return :reopened }
  if now.round_count() != was.round_count() { return :recorded(value) }
  if now.costs != was.costs {
    return :costs_changed(latest_value(was), value, was.is_approved() and not now.is_approved())
  }

  if now.latest?.review is some(review) { return :reviewed(value, review.step, review.note) }
  :corrected(latest_value(was), value, was.is_approved())
}

fn broken_by_edit(user_id: Str, role: Role, before: State, make_edit: fn(edit Deal)) -> Text {
  broken_by(user_id, role, before, db => force(edit db, user_id, make_edit))
}

fn alter_offer(edit deal: Deal) {
  if edit deal.latest is some(round) { round.offer = third_offer() }
}

test "only an admin can set someone else's name" {
  expect broken_by("ann", :manager, sample(), db => db.names.put("ann", "Ann")) == ""
  expect broken_by("bo", :director, sample(), db => db.names.put("ann", "Ann")).contains("name")
  expect broken_by("bo", :admin, sample(), db => db.names.put("ann", "Ann")) == ""
}

test "a deal starts open with no rounds, and is never removed" {
  ready = approved().deals.get("d") else panic("the sample has it")
  expect broken_by("ann", :admin, sample(), db => db.deals.put("e", ready)).contains("starts open")
  expect broken_by("ann", :admin, sample(), db => db.deals.remove("d")).contains("never removed")
}

test "only an account manager does more than review" {
  role = each(Role.viewer, Role.director)
  expect broken_by_edit("ann", :manager, sample(), alter_offer) == ""
  expect broken_by_edit("di", role, sample(), alter_offer).contains("only an account manager")
  expect broken_by_edit("di", role, sample(), deal => { deal.details.currency = :eur })
    .contains("only an account manager")
  expect broken_by_edit("di", role, approved(), force_agreement).contains("only an account manager")
}

test "a round names its authors" {
  expect broken_by_edit("bo", :manager, sample(), alter_offer).contains("its authors")
  expect broken_by_edit("bo", :manager, sample(), deal => {
    if edit deal.latest is some(round) { round.authors = ["bo"] }
  }).contains("its authors")
}

fn list_twice(edit deal: Deal) {
  lines: List<Line> = [they_send("Peru Fixed", 1, 1), they_send("Peru\u{2009}Fixed", 2, 1)]
  if edit deal.latest is some(round) { round.offer = offer(:us, lines) }
}

test "a round lists each route once, but one that's already saved can go on" {
  expect broken_by_edit("ann", :manager, sample(), list_twice).contains("each route once")
  expect broken_by("ann", :manager, sample(), db => force_next_round(edit db, list_twice))
    .contains("each route once")

  var saved = sample()
  force(edit saved, "ann", list_twice)
  expect broken_by_edit("di", :director, saved, deal => force_approval(edit deal, "di")) == ""
  expect broken_by("ann", :manager, saved, db => force_next_round(edit db, _ => {})) == ""
}

test "only a director approves, and not their own round" {
  expect broken_by_edit("di", :director, sample(), deal => force_approval(edit deal, "di")) == ""
  (user_id, role, named) = each(
    ("bo", Role.manager, "bo"),
    ("bo", Role.admin, "bo"),
    ("bo", Role.viewer, "bo"),
    ("ann", Role.director, "ann"),
    ("di", Role.director, "ed"),
  )
  expect broken_by_edit(user_id, role, sample(), deal => force_approval(edit deal, named))
    .contains("only a director")
}

test "an approval covers one unaltered round" {
  expect broken_by_edit("ann", :manager, approved(), alter_offer).contains("unaltered")
  expect broken_by_edit("ann", :manager, approved(), deal => { deal.details.currency = :eur })
    .contains("unaltered")
  expect broken_by_edit("ann", :manager, approved(), deal => {
    if edit deal.latest is some(round) { round.number = 3 }
  }).contains("unaltered")
}

test "only an approved round is agreed" {
  expect broken_by_edit("ann", :manager, approved(), force_agreement) == ""
  expect broken_by_edit("ann", :manager, sample(), force_agreement).contains("only an approved")
  expect broken_by_edit("ann", :manager, approved(), deal => {
    _ = deal.record(third_offer(), by("ann"))
    force_agreement(edit deal)
  }).contains("only an approved")
}

test "an agreed deal never changes" {
  expect broken_by_edit("ann", :admin, agreed(), deal => { deal.status = :open })
    .contains("never changes")
}

test "closing a deal takes away its approval" {
  expect broken_by_edit("ann", :manager, approved(), deal => deal.close()) == ""
  expect broken_by_edit("ann", :manager, approved(), deal => { deal.status = :closed })
    .contains("takes away its approval")
  expect broken_by_edit("di", :director, closed(), deal => force_approval(edit deal, "di"))
    .contains("takes away its approval")
}

type SlipWhileClosed = corrects | renames | takes_over | asks

test "a closed deal can only be reopened, as it was" {
  expect broken_by_edit("ann", :manager, closed(), deal => deal.reopen()) == ""
  (slip, is_reopened) = (each(SlipWhileClosed.all), each(false, true))
  expect broken_by_edit("ann", :manager, closed(), deal => {
    if is_reopened { deal.status = :open }
    match slip {
      :corrects => alter_offer(edit deal)
      :renames => deal.details.title = "Q3 swap"
      :takes_over => deal.manager_id = "bo"
      :asks => force_review(edit deal, :asked, "ann")
    }
  }).contains("only be reopened")
}

test "a deal that stays as it was takes only comments, whether it's open, closed or agreed" {
  (event, is_allowed) =
    each((Event.commented("Noted"), true), (Event.reopened, false), (Event.took_over, false))
  entry = HistoryEntry { stamp: by("ann"), event }
  for before in [sample(), closed(), agreed()] {
    broken = broken_by("ann", :manager, before, db => db.history.insert(("d", "z"), entry))
    expect if is_allowed { broken == "" } else { broken.contains("only comments") }
  }
}

test "new terms make a new revision" {
  broken = broken_by("ann", :manager, sample(), db => { _ = db.deals.update("d", alter_offer) })
  expect broken.contains("new revision")
}

test "a round that's replaced is kept as it was" {
  expect broken_by_edit("ann", :manager, sample(), deal => { deal.details.currency = :eur })
    .contains("is kept")
  expect broken_by_edit("ann", :manager, sample(), deal => { deal.latest = none })
    .contains("is kept")
  expect broken_by_edit("ann", :manager, sample(), deal => {
    _ = deal.record(third_offer(), by("ann"))
  }).contains("is kept")
}

type UnrevisedStep = object | withdraw | close | reopen

test "objecting, closing or reopening makes a new revision" {
  (step, role, before) = each(
    (UnrevisedStep.object, Role.director, sample()),
    (UnrevisedStep.withdraw, Role.director, approved()),
    (UnrevisedStep.close, Role.manager, sample()),
    (UnrevisedStep.reopen, Role.manager, closed()),
  )
  broken = broken_by("bo", role, before, db => {
    _ = db.deals.update("d", deal => match step {
      :object => force_review(edit deal, :sent_back, "bo")
      :withdraw => if edit deal.latest is some(round) { round.review = none }
      :close => deal.status = :closed
      :reopen => deal.status = :open
    })
  })

  expect broken.contains("reopening makes a new revision")
}

test "a manager asks, and a director answers" {
  (role, step, is_allowed) = each(
    (Role.manager, Step.asked, true),
    (Role.director, Step.sent_back, true),
    (Role.director, Step.asked, false),
    (Role.manager, Step.sent_back, false),
    (Role.admin, Step.sent_back, false),
  )
  broken = broken_by_edit("bo", role, sample(), deal => force_review(edit deal, step, "bo"))
  expect if is_allowed { broken == "" } else { broken.contains("a director answers") }
}

test "a director's answer can't be wiped out, nor an approval asked for again" {
  var before = sample()
  force(
    edit before,
    "di",
    deal => force_review(edit deal, each(Step.approved, Step.sent_back), "di"),
  )
  expect broken_by_edit("ann", :manager, before, deal => {
    if edit deal.latest is some(round) { round.review = none }
  }).contains("that stands")

  expect broken_by_edit("ann", :manager, approved(), deal => force_review(edit deal, :asked, "ann"))
    .contains("that stands")
}

test "nobody signs in another's name, or at another time" {
  forged = "nobody signs in another's name, or at another time"
  expect broken_by_edit("bo", :manager, approved(), force_agreement) == forged
  expect broken_by_edit(
    "di",
    :director,
    sample(),
    deal => force_review(edit deal, :sent_back, "ed"),
  ) == forged
  expect broken_by_edit("bo", :manager, sample(), deal => {
    if edit deal.latest is some(round) { round.recorded = by("bo") }
  }) == forged

  expect broken_by("ann", :manager, sample(), db => force_next_round(edit db, deal => {
    if edit deal.latest is some(round) { round.recorded = by("bo") }
  })) == forged

  backdated = HistoryEntry {
    stamp: Stamp { by: "ann", at: Moment.epoch() - 1h },
    event: :commented("Noted"),
  }

  expect broken_by("ann", :manager, sample(), db => db.history.insert(("d", "z"), backdated))
    == forged
}

test "a viewer changes nothing in the book" {
  comment = HistoryEntry { stamp: by("vi"), event: :commented("Noted") }
  expect broken_by("vi", :viewer, sample(), db => db.history.insert(("d", "z"), comment))
    .contains("a viewer")
  expect broken_by_edit("vi", :viewer, sample(), _ => {}).contains("a viewer")
}

// Records a round as the mutation does.
fn force_next_round(edit db: State, make_edit: fn(edit Deal)) {
  if db.deals.get("d")?.latest is some(round) {
    db.earlier_rounds.insert(("d", round.number), round)
  }

  force(edit db, "ann", deal => {
    _ = deal.record(third_offer(), by("ann"))
    make_edit(edit deal)
  })
}

test "the first round is round 1, and the second settles the currency" {
  var db = State {}
  db.deals.insert("d", Deal {
    details: details_for("Savanna"),
    manager_id: "ann",
    updated: Moment.epoch(),
  })

  expect broken_by("ann", :manager, db, it => force_next_round(edit it, _ => {})) == ""
  expect broken_by("ann", :manager, db, it => force_next_round(edit it, deal => {
    if edit deal.latest is some(round) { round.number = each(0, 2) }
  })).contains("is kept")

  force_next_round(edit db, _ => {})
  expect broken_by("ann", :manager, db, it => force_next_round(edit it, _ => {})) == ""
  expect broken_by("ann", :manager, db, it => force_next_round(edit it, deal => {
    deal.details.currency = :eur
  })).contains("is kept")
}

test "a round is only filed as it's replaced" {
  (id, number) = each(("d", 0), ("d", 2), ("d", 3), ("other", 1))
  latest = approved().deals.get("d")?.latest else panic("the sample has it")
  forged = each(copy latest, Round { ..latest, number, offer: third_offer() })
  for before in [approved(), agreed()] {
    expect broken_by("ann", :admin, before, db => db.earlier_rounds.insert((id, number), forged))
      .contains("only filed")
  }
}

test "a new round doesn't let another be filed beside the one that it replaces" {
  latest = sample().deals.get("d")?.latest else panic("the sample has it")
  number = each(0, 3)
  forged = each(copy latest, Round { ..latest, number })
  expect broken_by("ann", :manager, sample(), db => {
    force_next_round(edit db, _ => {})
    db.earlier_rounds.insert(("d", number), forged)
  }).contains("only filed")
}

test "an earlier round never changes" {
  expect broken_by("ann", :admin, sample(), db => db.earlier_rounds.remove(("d", 1)))
    .contains("never changes")
  expect broken_by("ann", :admin, sample(), db => {
    _ = db.earlier_rounds.update(("d", 1), round => { round.offer = third_offer() })
  }).contains("never changes")
}

test "every change to a deal is in its history" {
  broken = broken_by("ann", :manager, sample(), db => {
    _ = db.deals.update("d", deal => { deal.manager_id = "bo" })
  })

  expect broken.contains("is in its history")
}

test "the history names who acted, and isn't rewritten" {
  key = approved().history.all().keys()[0]
  expect broken_by("di", :admin, approved(), db => db.history.remove(key)).contains("rewritten")
  forged = HistoryEntry { stamp: by("di"), event: :commented("Go ahead") }
  expect broken_by("ann", :admin, sample(), db => db.history.put(("d", "z"), forged))
    .contains("names who acted")
}

test "the history says what was done" {
  // Ann corrects the approved round 2, from -1,000 to 2,900.
  was = Valued { number: 2, net: -1_000, currency: :usd }
  now = Valued { ..was, net: 2_900 }
  details = details_for("Savanna")
  expect broken_by_correction(:corrected(was, now, true)) == ""

  lies: List<Event> = [
    :corrected(was, now, false),
    :corrected(now, now, true),
    :corrected(was, was, true),
    :corrected(was, Valued { ..now, currency: :eur }, true),
    :corrected(Valued { ..was, number: 1 }, Valued { ..now, number: 1 }, true),
    :opened,
    :recorded(now),
    :details_changed(details, details, true),
    :reviewed(now, :approved, ""),
    :agreed(now),
    :closed,
    :reopened,
    :took_over,
    :commented("Nothing to see"),
    :costs_changed(was, now, true),
    :corrected(was, Valued { ..now, margin: 0 }, true),
  ]
  for lie in lies {
    expect broken_by_correction(lie) == "the history says what was done"
  }

  stray = HistoryEntry { stamp: by("ann"), event: :commented("Noted") }
  expect broken_by("ann", :manager, sample(), db => db.history.insert(("other", "z"), stray))
    == "the history says what was done"
}

fn broken_by_correction(event: Event) -> Text {
  broken_by("ann", :manager, approved(), db => {
    force(edit db, "ann", deal => deal.correct(third_offer(), "ann"), logged_as: event)
  })
}

type HiddenStep = agree | rename | correct | ask | record

test "the history leaves no step out" {
  step = each(HiddenStep.all)
  before = if step is :agree { approved() } else { sample() }
  broken = broken_by("bo", :manager, before, db => {
    if step is :record and db.deals.get("d")?.latest is some(round) {
      db.earlier_rounds.insert(("d", round.number), round)
    }

    force(edit db, "bo", deal => {
      deal.hand_to("bo")
      match step {
        :agree => deal.agree(by("bo"))
        :rename => deal.set_details(details_for("Andes"), "bo")
        :correct => deal.correct(third_offer(), "bo")
        :ask => deal.ask_for_approval(by("bo"), "")
        :record => _ = deal.record(counteroffer(), by("bo"))
      }
    }, logged_as: :took_over)
  })

  expect broken == "the history leaves no step out"
  expect broken_by_edit("bo", :manager, sample(), deal => {
    deal.hand_to("bo")
    deal.close()
  }) == "the history leaves no step out"
}

fn force_correction(edit db: State) {
  force(edit db, "ann", deal => deal.correct(third_offer(), "ann"))
}

type CorrectionSlip = wrong_old_offer | lost_review | wrong_new_offer | not_filed

// Spoils the one correction that there is.
fn spoil_correction(edit db: State, slip: CorrectionSlip) {
  key = db.corrections.all().keys()[0]
  match slip {
    :wrong_old_offer =>
      _ = db.corrections.update(key, it => { it.replaced.offer = opening_offer() })
    :lost_review => _ = db.corrections.update(key, it => { it.replaced.review = none })
    :wrong_new_offer => _ = db.corrections.update(key, it => { it.offer = opening_offer() })
    :not_filed => db.corrections.remove(key)
  }
}

test "a correction keeps the terms that it replaces" {
  expect broken_by("ann", :manager, approved(), force_correction) == ""
  expect broken_by("ann", :manager, approved(), db => {
    force_correction(edit db)
    spoil_correction(edit db, each(CorrectionSlip.all))
  }) == "a correction keeps the terms that it replaces"
}

test "terms that were replaced never change" {
  var before = approved()
  force_correction(edit before)
  expect broken_by("ann", :admin, before, db => spoil_correction(edit db, each(CorrectionSlip.all)))
    == "terms that were replaced never change"
}

test "terms are only filed as they're corrected, and never for an entry that an older release saved" {
  var before = approved()
  force_correction(edit before)
  (key, kept) = before.corrections.all().to_list()[0]
  spoil_correction(edit before, :not_filed)
  for forged_key in [key, ("d", "z")] {
    expect broken_by("ann", :admin, before, db => {
      db.history.insert(("d", "z"), HistoryEntry { stamp: by("ann"), event: :commented("Noted") })
      db.corrections.insert(forged_key, kept)
    }) == "terms are only filed as they're corrected"
  }
}

// ## Costs

// Kenya is in the sample's latest round, and Togo is in none.
fn cost_kenya(edit deal: Deal) { deal.costs.push(elsewhere("Kenya Mobile", 0.12)) }
fn cost_togo(edit deal: Deal) { deal.costs.push(elsewhere("Togo", 0.12)) }

test "a line's cost is part of its round, and any other cost isn't" {
  expect broken_by_edit("bo", :manager, approved(), cost_togo) == ""
  expect broken_by_edit("ann", :manager, approved(), cost_kenya).contains("unaltered")
  expect broken_by_edit("bo", :manager, sample(), cost_kenya).contains("its authors")
  expect broken_by("ann", :manager, sample(), db => { _ = db.deals.update("d", cost_kenya) })
    .contains("new revision")
  expect broken_by_edit("ann", :manager, approved(), deal => {
    cost_togo(edit deal)
    if edit deal.latest is some(round) { round.review = none }
  }).contains("that stands")
}

test "costs change only in an open deal, by an account manager, and in a step of their own" {
  expect broken_by_edit("di", :director, sample(), cost_togo).contains("only an account manager")
  expect broken_by_edit("ann", :manager, closed(), cost_togo).contains("only be reopened")
  expect broken_by_edit("ann", :admin, agreed(), cost_togo).contains("only an approved")
  expect broken_by_edit("ann", :manager, approved(), deal => {
    cost_togo(edit deal)
    force_agreement(edit deal)
  }).contains("only an approved")

  expect broken_by("ann", :manager, sample(), db => force_next_round(edit db, cost_togo))
    == "the history leaves no step out"
  ready = Deal {
    details: details_for("Andes"),
    manager_id: "ann",
    updated: Moment.epoch(),
    costs: [elsewhere("Togo", 1)],
  }

  expect broken_by("ann", :admin, sample(), db => db.deals.put("e", ready)).contains("starts open")
}

test "a deal has up to 2,000 costs, one for each route" {
  cases: List<(List<Cost>, Bool)> = [
    (List.filled_by(2_000, i => elsewhere("Zone {i}", 1)), true),
    (List.filled_by(2_001, i => elsewhere("Zone {i}", 1)), false),
    ([elsewhere("Togo", 1), to_deliver("Togo", 1)], true),
    ([elsewhere("Togo", 1), elsewhere("TOGO", 1)], false),
  ]
  for (listed, is_allowed) in cases {
    broken = broken_by_edit("ann", :manager, sample(), deal => { deal.costs = listed })
    expect if is_allowed { broken == "" } else { broken.contains("one for each route") }
  }
}

test "costs keep their currency" {
  var before = sample()
  force(edit before, "ann", cost_togo)
  expect broken_by_edit("ann", :manager, before, deal => { deal.details.currency = :eur })
    == "costs keep their currency"
}

test "an entry for costs has the true margins, and says whether an approval was lost" {
  // At a cost of 0, the margin is the net value.
  free = counteroffer().lines
    .map(it => Cost { destination: it.destination, direction: it.direction, rate: 0 })
  was = Valued { number: 2, net: -1_000, currency: :usd }
  now = Valued { ..was, margin: -1_000 }
  (event, is_true) = each(
    (Event.costs_changed(was, now, true), true),
    (Event.costs_changed(was, now, false), false),
    (Event.costs_changed(was, was, true), false),
    (Event.costs_changed(now, now, true), false),
  )
  broken = broken_by("ann", :manager, approved(), db => {
    force(edit db, "ann", deal => deal.set_costs(free, "ann"), logged_as: event)
  })

  expect broken == if is_true { "" } else { "the history says what was done" }
}

type CostsSlip = wrong_old_cost | emptied | not_filed

// Spoils the one change of costs that there is.
fn spoil_costs(edit db: State, slip: CostsSlip) {
  key = db.cost_changes.all().keys()[0]
  match slip {
    :wrong_old_cost => _ = db.cost_changes.update(key, kept => { kept.changes[0].was = 0 })
    :emptied => _ = db.cost_changes.update(key, kept => kept.changes.clear())
    :not_filed => db.cost_changes.remove(key)
  }
}

test "a change of costs keeps each old and new one, for good" {
  slip = each(CostsSlip.all)
  expect broken_by("ann", :manager, sample(), db => {
    force(edit db, "ann", cost_togo)
    spoil_costs(edit db, slip)
  }) == "a change of costs keeps each old and new one"

  var before = sample()
  force(edit before, "ann", cost_togo)
  filed_once = "old costs are only filed with their entry"
  expect broken_by("ann", :admin, before, db => spoil_costs(edit db, slip)) == filed_once
  expect broken_by("ann", :admin, before, db => {
    db.cost_changes.insert(("d", "z"), ChangedCosts { changes: [] })
  }) == filed_once
}
