// A deal as it's saved, and the steps that it can take. access.stet says who may take each.
import calls
import ../share/costs { Cost, Costs, max_costs }
import ../share/details { Details }
import ../share/margins
import ../share/terms { Money, Note, Offer }

// Who did something, by their account's id, and when.
pub data Stamp { by: Text, at: Moment }

pub type Step = asked | approved | sent_back

// The last word on whether a round may be agreed.
pub data Review { step: Step, stamp: Stamp, note: Note }

pub data Round {
  number: Int,
  offer: Offer,
  recorded: Stamp,
  authors: List<Text>,  // Whoever recorded or altered it, none of whom may approve it.
  review: Review? = none,
}

pub type Status = open | agreed(Stamp) | closed

// A deal holds only its latest round, so no step here can reach an earlier one.
pub data Deal {
  details: Details,
  manager_id: Text,  // Who looks after it. Any account manager may work on it.
  updated: Moment,

  // This tells an old screen from a new one. It goes up when the terms or the costs of the latest
  // round change, a director objects, or the deal is closed or reopened. A request or an approval
  // leaves it, so that whoever was waiting for one can go on.
  revision: Int = 0,
  latest: Round? = none,
  status: Status = :open,
  costs: List<Cost> = [],  // Every round is valued at these.
}

pub fn Deal.round_count(self) -> Int { @latest?.number else 0 }

// The latest round's margin at these costs, which needn't be the deal's own.
pub fn Deal.margin_at(self, costs: Costs) -> Money? {
  round = try @latest
  margins.of_round(round.offer.lines, costs)
}

fn Deal.step(self) -> Step? { @latest?.review?.step }

pub fn Deal.is_approved(self) -> Bool { @step() is some(:approved) }

fn Deal.check_open(self) {
  match @status {
    :open => {}
    :agreed(_) => fail calls.invalid("This deal has been agreed, so it can't change.")
    :closed => fail calls.invalid("This deal is closed. Reopen it first.")
  }
}

// Returns the round that the new one replaces.
pub fn Deal.record(edit self, take offer: Offer, stamp: Stamp) -> Round? {
  @check_open()
  @revision += 1
  round = Round { number: @round_count() + 1, offer, recorded: stamp, authors: [stamp.by] }
  replace(edit @latest, some(round))
}

// For a slip in recording the latest round, which as a new round would look like ground given.
pub fn Deal.correct(edit self, take offer: Offer, user_id: Str) {
  @check_open()
  if edit @latest is some(round) { round.offer = offer }
  @mark_altered(user_id)
}

pub fn Deal.set_details(edit self, take details: Details, user_id: Str) {
  @check_open()
  if details.currency != @details.currency and @round_count() > 1 {
    fail calls.invalid(
      "The earlier rounds are in {@details.currency.code}, so that can't change.",
      field: "currency",
    )
  }

  if details.currency != @details.currency and not @costs.is_empty() {
    fail calls.invalid(
      "The costs are in {@details.currency.code}, so that can't change until they're removed.",
      field: "currency",
    )
  }

  @details = details
  @mark_altered(user_id)
}

// Only the costs of its own lines are part of the latest round.
pub fn Deal.set_costs(edit self, take listed: List<Cost>, user_id: Str) {
  @check_open()
  if listed.size > max_costs { fail calls.invalid("A deal can have up to 2,000 costs.") }
  (was, now) = (Costs(@costs), Costs(listed))
  is_altered = @latest is some(round)
    and round.offer.lines.any(line => was.rate(line.route()) != now.rate(line.route()))
  @costs = listed
  if is_altered { @mark_altered(user_id) }
}

// Whatever was said of the round was said of other terms, so its review starts over.
fn Deal.mark_altered(edit self, user_id: Str) {
  @revision += 1
  if edit @latest is some(round) {
    round.review = none
    if not round.authors.has(user_id) { round.authors.push(user_id) }
  }
}

pub fn Deal.ask_for_approval(edit self, stamp: Stamp, note: Note) {
  if @step() is some(:asked) { fail calls.invalid("Approval has already been asked for.") }
  if @is_approved() { fail calls.invalid("This round is already approved.") }
  @set_review(Review { step: :asked, stamp, note })
}

pub fn Deal.approve(edit self, stamp: Stamp, note: Note) {
  if @is_approved() { fail calls.invalid("This round is already approved.") }
  if @latest is some(round) and round.authors.has(stamp.by) {
    fail calls.forbidden(
      "You recorded or altered this round, so another director has to approve it."
    )
  }

  @set_review(Review { step: :approved, stamp, note })
}

// This also withdraws an approval.
pub fn Deal.send_back(edit self, stamp: Stamp, note: Note) {
  if note.is_blank() {
    fail calls.invalid("Say why you're sending it back.", field: "note")
  }

  @set_review(Review { step: :sent_back, stamp, note })
  @revision += 1
}

fn Deal.set_review(edit self, take review: Review) {
  @check_open()
  round = @latest else fail calls.invalid("This deal has no round yet.")
  @latest = Round { ..round, review }
}

pub fn Deal.agree(edit self, stamp: Stamp) {
  // The rules would all hold if nothing could ever be agreed, so this says exactly when it can.
  claim succeeds == (old @status is :open and old @latest?.review?.step == some(:approved))
  claim if succeeds { self == Deal { ..old self, status: :agreed(stamp) } }

  @check_open()
  if not @is_approved() {
    fail calls.invalid("A commercial director has to approve this round first.")
  }

  @status = :agreed(stamp)
}

// For talks that have ended with no agreement. They may start again months later, at other market
// rates, so an approval doesn't outlast this.
pub fn Deal.close(edit self) {
  @check_open()
  if edit @latest is some(round) { round.review = none }
  @status = :closed
  @revision += 1
}

pub fn Deal.reopen(edit self) {
  if @status is not :closed { fail calls.invalid("This deal isn't closed.") }
  @status = :open
  @revision += 1
}

pub fn Deal.hand_to(edit self, manager_id: Str) {
  @check_open()
  @manager_id = manager_id
}
