// Using one deal's cost in the other deals.
import calls
import server/backend { User }
import ../share/costs { Cost, Costs }
import ../share/details { Currency }
import ../share/margins
import ../share/terms
import ../share/terms { Destination, Direction, Money, Rate }
import ./access
import ./negotiation { Deal, Step }
import ./state { State }

// The margins and the review are those of its latest round.
pub data OtherDeal {
  key id: Text,
  partner: Text,
  title: Text,
  rate: Rate,
  margin: Money?,
  new_margin: Money?,
  lost_review: Step?,
}

// One deal's cost, and the deals that it would change.
pub data Repricing { source_id: Text, currency: Currency, cost: Cost, deals: List<OtherDeal> }

export query preview(
  user: User,
  db: State,
  id: Text,
  destination: Destination,
  direction: Direction,
) -> Repricing {
  access.permit(user.role, :negotiate)
  source = access.deal(db, user, id)
  currency = source.details.currency
  cost = Costs(source.costs).get(terms.route(destination, direction))
    else fail calls.not_found("This deal no longer has that cost.")

  // The source is never among them, since its cost isn't different.
  var deals = List<OtherDeal>()
  for other_id in access.deal_ids(db, user) {
    if effect_on(other_id, access.deal(db, user, other_id), currency, cost) is some(other) {
      deals.push(other)
    }
  }

  Repricing { source_id: id, currency, cost, deals }
}

// It's none if the deal would be left alone.
fn effect_on(id: Str, deal: Deal, currency: Currency, cost: Cost) -> OtherDeal? {
  if deal.status is not :open or deal.details.currency != currency { return none }
  route = cost.route()
  var costs = Costs(deal.costs)
  rate = try costs.rate(route)
  if rate == cost.rate { return none }

  margin = margin_at(deal, costs)
  costs.reprice(route, cost.rate)
  OtherDeal {
    id,
    partner: deal.details.partner,
    title: deal.details.title,
    rate,
    margin,
    new_margin: margin_at(deal, costs),
    lost_review: review_covering(deal, route),
  }
}

fn margin_at(deal: Deal, costs: Costs) -> Money? {
  round = try deal.latest
  margins.of_round(round.offer.lines, costs)
}

// A review covers only the costs of its round's own lines.
fn review_covering(deal: Deal, route: terms.Route) -> Step? {
  round = try deal.latest
  review = try round.review
  if round.offer.lines.any(line => line.route() == route) { review.step } else { none }
}
