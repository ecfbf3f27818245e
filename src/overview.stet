// What the page shows of one deal.
import calls
import time
import server/backend { User }
import ../share/changes
import ../share/changes { Ground }
import ../share/costs { Cost, Costs }
import ../share/details { Details }
import ../share/margins
import ../share/terms
import ../share/terms { Line, Money, Offer, Side }
import ./access
import ./account
import ./negotiation { Deal, Review, Round, Stamp, Step }
import ./state { State }
import ./versions { Version }

// Where a deal stands, going by its latest round.
pub table Stage     | label: Str {
  no_rounds         | "No rounds yet"
  negotiating       | "Negotiating"
  awaiting_approval | "Awaiting approval"
  sent_back         | "Sent back"
  approved          | "Approved"
  agreed            | "Agreed"
  closed            | "Closed"
}

pub fn stage(deal: Deal) -> Stage {
  if deal.status is :agreed(_) { return :agreed }
  if deal.status is :closed { return :closed }
  round = deal.latest else return :no_rounds
  match round.review?.step {
    none => :negotiating
    some(:asked) => :awaiting_approval
    some(:sent_back) => :sent_back
    some(:approved) => :approved
  }
}

// Ground is given since the round before, so the first has none.
pub data Summary {
  key number: Int,
  made_by: Side,
  made_on: time.Date,
  net: Money,
  ground: Ground?,
  margin: Money?,
  ground_by_margin: Ground?,
}

// The earlier round that another is compared with.
pub data Baseline { number: Int, lines: List<Line> }

pub data Signature { name: Text, at: Moment }
pub data ShownReview { step: Step, by: Signature, note: Text }

pub data ShownRound {
  number: Int,
  offer: Offer,
  recorded_by: Text,
  is_own: Bool,  // Whether the user has recorded or altered it.
  review: ShownReview?,
  baseline: Baseline?,
}

// One query gives both the figures and their version, so that nobody can decide on a version that's
// newer than the figures in front of them.
pub data Overview {
  version: Version,
  details: Details,
  costs: List<Cost>,
  manager: Text,
  is_mine: Bool,
  stage: Stage,
  agreed: Signature?,
  rounds: List<Summary>,
  shown: ShownRound?,
}

// Shows round `number`, or else the latest. It's compared with round `since`, or else with the one
// before it.
export query of_deal(user: User, db: State, id: Text, number: Int?, since: Int?) -> Overview {
  claim if succeeds and db.is_valid() { result.shows(db, id) }
  claim if succeeds and db.is_valid() {
    result.version.round == (number else (db.deals.row(id)?.latest?.number else 0))
  }

  claim if succeeds and db.is_valid() and result.shown is some(round) {
    round.is_compared(db, id, since)
  }

  deal = access.deal(db, user, id)
  rounds = access.rounds(db, user, id)
  shown = find(rounds, number else deal.round_count())
  if shown is none and number is some(wanted) {
    fail calls.not_found("This deal has no round {wanted}.")
  }

  // No round is missing, so `baseline` finds the one that it looks for.
  prove if db.is_valid() and shown is some(round) {
    round.number >= 1
      and every earlier in 1..round.number { db.round(id, earlier)?.number == earlier }
  }

  prove if db.is_valid() and shown is some(round) and round.number > 1 {
    db.round(id, round.number - 1) is some(it) and it.number == round.number - 1 and rounds.has(it)
  }

  prove if db.is_valid()
      and shown is some(round)
      and since is some(asked)
      and 1 <= asked < round.number {
    db.round(id, asked) is some(it) and it.number == asked and rounds.has(it)
  }

  costs = Costs(deal.costs)
  Overview {
    version: Version { deal_id: id, round: shown?.number else 0, revision: deal.revision },
    details: deal.details,
    costs: deal.costs,
    manager: account.name_of(db, deal.manager_id),
    is_mine: deal.manager_id == user.id,
    stage: stage(deal),
    agreed: if deal.status is :agreed(stamp) { signature(db, stamp) } else { none },
    rounds: rounds.map(round => summary(round, find(rounds, round.number - 1), costs)),
    shown: shown.map(round => ShownRound {
      number: round.number,
      offer: round.offer,
      recorded_by: account.name_of(db, round.recorded.by),
      is_own: round.authors.has(user.id),
      review: round.review.map(it => shown_review(db, it)),
      baseline: baseline(rounds, round.number, since),
    }),
  }
}

// The details, costs and terms that are sent are those of the version that's sent with them.
spec fn Overview.shows(self, db: State, id: Str) -> Bool {
  db.deals.row(id) is some(deal)
    and @version.deal_id == id
    and @version.revision == deal.revision
    and @details == deal.details
    and @costs == deal.costs
    and @shown?.number == db.round(id, @version.round)?.number
    and @shown?.offer == db.round(id, @version.round)?.offer
}

// It's compared with the earlier round that was asked for, or else with the one before it.
spec fn ShownRound.is_compared(self, db: State, id: Str, since: Int?) -> Bool {
  if @number == 1 { return @baseline is none }
  @baseline is some(earlier)
    and earlier.number
      == (if since is some(asked) and 1 <= asked < @number { asked } else { @number - 1 })
    and db.round(id, earlier.number)?.offer.lines == earlier.lines
}

pub fn signature(db: State, stamp: Stamp) -> Signature {
  Signature { name: account.name_of(db, stamp.by), at: stamp.at }
}

pub fn shown_review(db: State, review: Review) -> ShownReview {
  ShownReview { step: review.step, by: signature(db, review.stamp), note: review.note }
}

pub fn summary(round: Round, previous: Round?, costs: Costs) -> Summary {
  Offer { made_by, made_on, lines, .. } = round.offer
  comparison = previous.map(before => margins.compare(before.offer.lines, lines, made_by, costs))
  Summary {
    number: round.number,
    made_by,
    made_on,
    net: terms.net_value(lines),
    ground: comparison.map(it => changes.ground(it.by_net)),
    margin: margins.of_round(lines, costs),
    ground_by_margin: comparison?.by_margin.map(moves => changes.ground(moves)),
  }
}

fn baseline(rounds: [Round], number: Int, since: Int?) -> Baseline? {
  wanted = if since is some(earlier) and 1 <= earlier < number { earlier } else { number - 1 }
  round = try find(rounds, wanted)
  Baseline { number: round.number, lines: round.offer.lines }
}

fn find(rounds: [Round], number: Int) -> read Round? {
  claim if result is some(found) {
    found.number == number and rounds.has(found)
  } else {
    every round in rounds { round.number != number }
  }

  rounds.first_where(round => round.number == number)
}
