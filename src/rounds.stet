// Recording and correcting a deal's rounds.
import calls { Edit, Seen }
import time
import server/backend { Tx }
import ../share/terms { Offer }
import ./access
import ./events { Correction, Event, latest_value }
import ./state { State }
import ./versions { Version }

// An offer answers the round before it, so it's refused if the person hasn't seen the latest.
export mutation record(edit db: State, edit tx: Tx, seen: Seen<Version>, offer: Offer) {
  claim if succeeds { seen.value.is_current(old db) }
  claim if succeeds {
    db.deals.row(seen.value.deal_id)?.latest is some(round)
      and round.number == seen.value.round + 1
      and round.offer == offer
  }

  id = seen.value.deal_id
  var deal = access.deal_as_seen(db, tx, seen, :negotiate)
  check_new(offer, tx.now)
  if deal.record(offer, state.stamp(tx)) is some(replaced) {
    db.earlier_rounds.insert((id, replaced.number), replaced)
  }

  db.save(edit tx, id, deal, :recorded(latest_value(deal)))
}

// Returns the offer as it's saved. Saving it as it was keeps its approval.
export mutation correct(
  edit db: State,
  edit tx: Tx,
  id: Text,
  number: Int,
  change: Edit<Offer>,
) -> Offer {
  claim if succeeds {
    db.deals.row(id)?.latest is some(saved) and saved.number == number and saved.offer == result
  }

  // It's saved as it was sent, unless that reads as it did, and then the deal is left alone.
  claim if succeeds {
    (old db).deals.row(id)?.latest is some(saved)
      and if change.over(saved.offer).reads_as(saved.offer) {
        db.deals.row(id) == (old db).deals.row(id)
      } else {
        change.over(saved.offer) == result
      }
  }

  var deal = access.deal_to_change(db, tx, id, :negotiate)
  round = deal.latest else fail calls.not_found("This deal has no round yet.")
  if round.number != number {
    fail calls.invalid(
      "Only the latest round can be corrected, and that's now round {round.number}."
    )
  }

  offer = change.over(round.offer)
  if offer.reads_as(round.offer) { return round.offer }
  check_new(offer, tx.now)
  (was, was_approved) = (latest_value(deal), deal.is_approved())
  deal.correct(offer, tx.user_id)
  event = Event.corrected(was, latest_value(deal), was_approved)
  db.save(edit tx, id, deal, event, correction: Correction { replaced: round, offer })
  offer
}

fn check_new(offer: Offer, now: Moment) {
  if terms.first_repeat(offer.lines) is not none {
    fail calls.invalid("List each destination only once in each direction.")
  }

  // The server doesn't know the person's time zone, and the furthest ahead is UTC+14.
  if offer.made_on > time.date(now + 14h) {
    fail calls.invalid("That day hasn't come yet.", field: "made_on")
  }
}
