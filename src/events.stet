// What a deal's history records. Each event keeps its own figures, since a round may be corrected.
import ../share/details { Currency, Details }
import ../share/terms { Money, Note, Offer }
import ./negotiation { Deal, Round, Stamp, Step }

// A round, and its net value at the time.
pub data Valued { number: Int, net: Money, currency: Currency }

pub type Event =
  | opened
  | recorded(Valued)
  | corrected(was: Valued, now: Valued, lost_approval: Bool)
  | details_changed(was: Details, now: Details, lost_approval: Bool)
  | reviewed(round: Valued, step: Step, note: Note)
  | agreed(Valued)
  | closed
  | reopened
  | took_over
  | commented(Note)

pub data Entry { stamp: Stamp, event: Event }

// The round as it stood just before a correction, and the offer that was put in its place.
pub data Correction { replaced: Round, offer: Offer }

pub fn latest_value(deal: Deal) -> Valued {
  net = deal.latest.map(round => terms.net_value(round.offer.lines)) else 0
  Valued { number: deal.round_count(), net, currency: deal.details.currency }
}
