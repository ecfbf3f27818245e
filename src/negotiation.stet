// A deal as it's saved.
import ../share/details { Details }

pub data Deal {
  details: Details,
  manager_id: Text,  // Who looks after it. Any account manager may work on it.
  updated: Moment,
}
