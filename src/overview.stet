// What the page shows of one deal.
import calls
import time
import server/backend { User }
import ../share/changes
import ../share/changes { Ground }
import ../share/details { Details }
import ../share/terms
import ../share/terms { Line, Money, Offer, Side }
import ./access
import ./account
import ./negotiation { Round }
import ./state { State }
import ./versions { Version }

// `ground` is since the round before, so the first has none.
pub data Summary { key number: Int, made_by: Side, made_on: time.Date, net: Money, ground: Ground? }

// The earlier round that another is compared with.
pub data Baseline { number: Int, lines: List<Line> }

pub data ShownRound { number: Int, offer: Offer, recorded_by: Text, baseline: Baseline? }

// One query gives both the figures and their version, so that nobody can decide on a version that's
// newer than the figures in front of them.
pub data Overview {
  version: Version,
  details: Details,
  manager: Text,
  rounds: List<Summary>,
  shown: ShownRound?,
}

// Shows round `number`, or else the latest. It's compared with round `since`, or else with the one
// before it.
export query of_deal(user: User, db: State, id: Text, number: Int?, since: Int?) -> Overview {
  deal = access.deal(db, user, id)
  rounds = access.rounds(db, user, id)
  shown = if number is some(wanted) { some(numbered(rounds, wanted)) } else { deal.latest }
  Overview {
    version: Version { deal_id: id, round: shown?.number else 0, revision: deal.revision },
    details: deal.details,
    manager: account.name_of(db, deal.manager_id),
    rounds: rounds.map(round => summary(round, find(rounds, round.number - 1))),
    shown: shown.map(round => ShownRound {
      number: round.number,
      offer: round.offer,
      recorded_by: account.name_of(db, round.recorded.by),
      baseline: baseline(rounds, round.number, since),
    }),
  }
}

pub fn summary(round: Round, previous: Round?) -> Summary {
  Offer { made_by, made_on, lines, .. } = round.offer
  ground = previous.map(before => changes.ground(changes.moves(before.offer.lines, lines, made_by)))
  Summary { number: round.number, made_by, made_on, net: terms.net_value(lines), ground }
}

fn baseline(rounds: [Round], number: Int, since: Int?) -> Baseline? {
  wanted = if since is some(earlier) and 1 <= earlier < number { earlier } else { number - 1 }
  round = try find(rounds, wanted)
  Baseline { number: round.number, lines: round.offer.lines }
}

fn find(rounds: [Round], number: Int) -> read Round? {
  rounds.first_where(round => round.number == number)
}

fn numbered(rounds: [Round], number: Int) -> Round {
  find(rounds, number) else fail calls.not_found("This deal has no round {number}.")
}
