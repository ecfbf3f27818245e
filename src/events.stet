// What a deal's history records. Each event keeps its own figures, since a round may be corrected.
import ../share/costs { CostChange, Costs }
import ../share/details { Currency, Details }
import ../share/terms { Money, Note, Offer }
import ./negotiation { Deal, Round, Stamp, Step }

// A round, with its net value and any margin at the time.
pub data Valued { number: Int, net: Money, currency: Currency, margin: Money? = none }

pub type Event =
  | opened
  | recorded(Valued)
  | corrected(was: Valued, now: Valued, lost_approval: Bool)
  | details_changed(was: Details, now: Details, lost_approval: Bool)
  | reviewed(round: Valued, step: Step, note: Note)
  | agreed(Valued)
  | closed
  | reopened
  | took_over
  | commented(Note)

  // These value the latest round, whose number is 0 if there was none.
  | costs_changed(was: Valued, now: Valued, lost_approval: Bool)

pub data HistoryEntry { stamp: Stamp, event: Event }

// The round as it stood just before a correction, and the offer that was put in its place.
pub data Correction { replaced: Round, offer: Offer }

// Each old and new cost of one change.
pub data ChangedCosts { changes: List<CostChange> }

pub fn latest_value(deal: Deal) -> Valued {
  currency = deal.details.currency
  round = deal.latest else return Valued { number: 0, net: 0, currency }
  Valued {
    number: round.number,
    net: terms.net_value(round.offer.lines),
    currency,
    margin: deal.margin_at(Costs(deal.costs)),
  }
}
