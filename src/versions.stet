// Keeps someone from acting on a screen that's out of date.
import calls { Seen }
import ./negotiation { Deal }
import ./state { State }

// A deal as someone saw it. `round` is the number of the round that they were looking at, or 0 if
// there was none.
pub data Version { deal_id: Text, round: Int, revision: Int }

// The round that the person saw is the latest, and the deal is at the revision that they saw.
pub spec fn Version.is_current(self, db: State) -> Bool {
  db.deals.row(@deal_id) is some(deal)
    and (deal.latest?.number else 0) == @round
    and deal.revision == @revision
}

pub fn check_current(seen: Seen<Version>, deal: Deal) {
  latest = deal.round_count()
  message = if seen.value.round < latest {
    "Round {latest} has been recorded since, so nothing was saved. Look at it first."
  } else {
    "This deal has changed since you saw it, so nothing was saved. Look at it again."
  }

  current = Version { deal_id: seen.value.deal_id, round: latest, revision: deal.revision }
  seen.check_unchanged(current, message: message)
}
