// A deal as it's saved, and the steps that it can take. access.stet says who may take each.
import ../share/details { Details }
import ../share/terms { Offer }

// Who did something, by their account's id, and when.
pub data Stamp { by: Text, at: Moment }

pub data Round { number: Int, offer: Offer, recorded: Stamp }

// A deal holds only its latest round, so no step here can reach an earlier one.
pub data Deal {
  details: Details,
  manager_id: Text,  // Who looks after it. Any account manager may work on it.
  updated: Moment,
  revision: Int = 0,  // This goes up with each change, so an old screen can be told from a new one.
  latest: Round? = none,
}

pub fn Deal.round_count(self) -> Int { @latest?.number else 0 }

// Returns the round that the new one replaces.
pub fn Deal.record(edit self, take offer: Offer, stamp: Stamp) -> Round? {
  round = Round { number: @round_count() + 1, offer, recorded: stamp }
  replace(edit @latest, some(round))
}
