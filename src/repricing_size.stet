// Refuses a use of a cost that's plainly too large to save.
import error
import server/backend { User }
import ../share/too_large
import ./access
import ./repricing_plan { OtherDeal }
import ./state { State }

// The store only finds that a change is too large once all of it has been made. In a large book
// that would hold up every other save for longer than a page waits, so this refuses it sooner, in
// the same way, if the destinations alone are too much.
pub fn check_size(db: State, user: User, deals: [OtherDeal]) {
  var room: Int = state.store_options.max_change_bytes
  for other in deals {
    deal = access.deal(db, user, other.id)
    room -= deal.costs.sum(cost => cost.destination.size)
    if deal.latest is some(round) { room -= round.offer.lines.sum(line => line.destination.size) }
    if room < 0 {
      fail error.new(too_large.status, "these deals are too large to change at once")
    }
  }
}
