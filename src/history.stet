// A deal's history, and the comments that people add to it.
import calls
import server/backend { Tx, User }
import ../share/costs { CostChange }
import ../share/details { Currency }
import ../share/terms { Note, Offer }
import ./access
import ./account
import ./events { Event, Valued }
import ./overview { ShownReview, Signature }
import ./state { State }

// An entry for more costs than this only links to them, since a deal's screen reads every entry.
const max_listed_costs = 3

// `has_terms` is for a correction that kept the terms that it replaced, as older ones didn't.
pub data ShownEntry {
  key id: Text,
  by: Signature,
  event: Event,
  has_terms: Bool,
  costs: List<CostChange>,
}

// The newest comes first.
export query of_deal(user: User, db: State, id: Text) -> List<ShownEntry> {
  access.history(db, user, id).reversed().map(((key, entry)) => ShownEntry {
    id: key.1,
    by: overview.signature(db, entry.stamp),
    event: entry.event,
    has_terms: access.has_correction(db, user, id, key.1),
    costs: access.few_costs(db, user, id, key.1, max_listed_costs),
  })
}

// This has no Version, so nothing can be decided on it.
pub data ShownCorrection {
  partner: Text,
  title: Text,
  by: Signature,
  number: Int,
  currency: Currency,  // The deal's at the time.
  was: Offer,
  now: Offer,
  recorded_by: Text,
  review: ShownReview?,
}

export query correction(user: User, db: State, id: Text, entry_id: Text) -> ShownCorrection {
  claim if succeeds {
    db.corrections.row((id, entry_id)) is some(kept)
      and result.was == kept.replaced.offer
      and result.now == kept.offer
  }

  claim if succeeds {
    db.history.row((id, entry_id))?.event is some(:corrected(round, _, _))
      and result.number == round.number
      and result.currency == round.currency
  }

  deal = access.deal(db, user, id)
  (entry, kept) = access.correction(db, user, id, entry_id)
    else fail calls.not_found("This deal has no such correction.")
  :corrected(round, _, _) = entry.event else panic("terms are only filed as they're corrected")
  ShownCorrection {
    partner: deal.details.partner,
    title: deal.details.title,
    by: overview.signature(db, entry.stamp),
    number: round.number,
    currency: round.currency,
    was: kept.replaced.offer,
    now: kept.offer,
    recorded_by: account.name_of(db, kept.replaced.recorded.by),
    review: kept.replaced.review.map(it => overview.shown_review(db, it)),
  }
}

pub data ShownCostChange {
  partner: Text,
  title: Text,
  by: Signature,
  was: Valued,
  now: Valued,
  lost_approval: Bool,
  costs: List<CostChange>,
}

export query cost_change(user: User, db: State, id: Text, entry_id: Text) -> ShownCostChange {
  claim if succeeds {
    db.cost_changes.row((id, entry_id))?.changes == result.costs
      and db.history.row((id, entry_id))?.event
        == Event.costs_changed(result.was, result.now, result.lost_approval)
  }

  deal = access.deal(db, user, id)
  (entry, kept) = access.cost_change(db, user, id, entry_id)
    else fail calls.not_found("This deal has no such change of costs.")
  :costs_changed(was, now, lost_approval) =
    entry.event else panic("old costs are only filed with their entry")
  ShownCostChange {
    partner: deal.details.partner,
    title: deal.details.title,
    by: overview.signature(db, entry.stamp),
    was,
    now,
    lost_approval,
    costs: kept.changes,
  }
}

// A comment changes nothing in the deal, so it can be made on one that's agreed.
export mutation comment(edit db: State, edit tx: Tx, id: Text, text: Note) {
  _ = access.deal_to_change(db, tx, id, :comment)
  if text.is_blank() { fail calls.invalid("Write a comment first.", field: "text") }
  db.log(edit tx, id, :commented(text))
}
