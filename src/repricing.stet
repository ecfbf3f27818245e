// Using one deal's cost in the other deals.
import calls { Seen }
import fields
import server/backend { Tx, User }
import ../share/costs
import ../share/costs { Cost, Costs }
import ../share/details { Currency }
import ../share/margins
import ../share/terms
import ../share/terms { Destination, Direction, Money, Rate }
import ./access
import ./costing
import ./negotiation { Deal, Step }
import ./state { State }

// The margins and the review are those of its latest round.
pub data OtherDeal {
  key id: Text,
  partner: Text,
  title: Text,
  rate: Rate,
  margin: Money?,
  new_margin: Money?,
  lost_review: Step?,
}

pub OtherDeal is fields.Fields

// One deal's cost, and the deals that it would change.
pub data Repricing { source_id: Text, currency: Currency, cost: Cost, deals: List<OtherDeal> }

export query preview(
  user: User,
  db: State,
  id: Text,
  destination: Destination,
  direction: Direction,
) -> Repricing {
  access.permit(user.role, :negotiate)
  source = access.deal(db, user, id)
  currency = source.details.currency
  cost = Costs(source.costs).get(terms.route(destination, direction))
    else fail calls.not_found("This deal no longer has that cost.")

  // The source is never among them, since its cost isn't different.
  var deals = List<OtherDeal>()
  for other_id in access.deal_ids(db, user) {
    if effect_on(other_id, access.deal(db, user, other_id), currency, cost) is some(other) {
      deals.push(other)
    }
  }

  Repricing { source_id: id, currency, cost, deals }
}

// Changes all of the deals that the person saw, or none, and returns how many. It's refused if
// they'd now be shown anything else, so no deal is missed and no colleague's cost is replaced
// unseen.
export mutation confirm(user: User, edit db: State, edit tx: Tx, seen: Seen<Repricing>) -> Int {
  Repricing { source_id, cost, .. } = seen.value
  current = preview(user, db, source_id, cost.destination, cost.direction)
  seen.check_unchanged(
    current,
    message: "This list has changed since you saw it, so nothing was saved. Look at it again.",
  )

  for other in current.deals { use_cost(edit db, edit tx, other.id, cost) }
  current.deals.size
}

fn use_cost(edit db: State, edit tx: Tx, id: Str, cost: Cost) {
  deal = access.deal_to_change(db, tx, id, :negotiate)
  before = Costs(deal.costs)
  var after = copy before
  after.reprice(cost.route(), cost.rate)
  made = costs.differences(before, after)
  costing.replace_costs(edit db, edit tx, id, deal, after.list(), made.values())
}

// It's none if the deal would be left alone.
fn effect_on(id: Str, deal: Deal, currency: Currency, cost: Cost) -> OtherDeal? {
  if deal.status is not :open or deal.details.currency != currency { return none }
  route = cost.route()
  var costs = Costs(deal.costs)
  rate = try costs.rate(route)
  if rate == cost.rate { return none }

  margin = margin_at(deal, costs)
  costs.reprice(route, cost.rate)
  OtherDeal {
    id,
    partner: deal.details.partner,
    title: deal.details.title,
    rate,
    margin,
    new_margin: margin_at(deal, costs),
    lost_review: review_covering(deal, route),
  }
}

fn margin_at(deal: Deal, costs: Costs) -> Money? {
  round = try deal.latest
  margins.of_round(round.offer.lines, costs)
}

// A review covers only the costs of its round's own lines.
fn review_covering(deal: Deal, route: terms.Route) -> Step? {
  round = try deal.latest
  review = try round.review
  if round.offer.lines.any(line => line.route() == route) { review.step } else { none }
}
