// Which deals one deal's cost would change, and how. This changes nothing.
import calls
import fields
import server/backend { User }
import ../share/costs { Cost, Costs }
import ../share/details { Currency }
import ../share/terms { Money, Rate, Route }
import ./access
import ./costing { rate_in }
import ./negotiation { Deal, Step }
import ./state { State }

// The margins and the review are those of its latest round.
pub data OtherDeal {
  key id: Text,
  partner: Text,
  title: Text,
  rate: Rate,
  margin: Money?,
  new_margin: Money?,
  lost_review: Step?,
}

pub OtherDeal is fields.Fields

// One deal's cost, and the deals that it would change.
pub data Repricing { source_id: Text, currency: Currency, cost: Cost, deals: List<OtherDeal> }

pub fn plan(db: State, user: User, id: Str, route: Route) -> Repricing {
  claim if succeeds { result.is_current(db) }
  claim if succeeds { result.source_id == id and result.cost.route() == route }

  source = access.deal(db, user, id)
  currency = source.details.currency
  cost =
    Costs(source.costs).get(route) else fail calls.not_found("This deal no longer has that cost.")

  // The source is never among them, since its cost isn't different.
  Repricing { source_id: id, currency, cost, deals: differing_deals(db, user, currency, cost) }
}

fn differing_deals(db: State, user: User, currency: Currency, cost: Cost) -> List<OtherDeal> {
  claim if succeeds { result.all_distinct(other => other.id) }
  claim if succeeds {
    every other in result { rate_in(db, other.id, cost.route()) == other.rate }
  }

  claim if succeeds {
    every id: Text { lists(result, id) == differs(db, id, currency, cost) }
  }

  ids = access.deal_ids(db, user)
  var deals = List<OtherDeal>()
  for done, id in ids {
    invariant deals.all_distinct(other => other.id)
    invariant every other in deals { rate_in(db, other.id, cost.route()) == other.rate }
    invariant every other in deals {
      ids[..done].has(other.id) and differs(db, other.id, currency, cost)
    }

    invariant every i in 0..done {
      lists(deals, ids[i]) or not differs(db, ids[i], currency, cost)
    }

    if effect_on(id, access.deal(db, user, id), currency, cost) is some(other) { deals.push(other) }
  }

  deals
}

// It's none if the deal would be left alone.
fn effect_on(id: Str, deal: Deal, currency: Currency, cost: Cost) -> OtherDeal? {
  spec saved = Costs(deal.costs).rate(cost.route())
  claim (result is not none)
    == (deal.status is :open
      and deal.details.currency == currency
      and saved is not none
      and saved != cost.rate)
  claim if result is some(other) { other.id == id and other.rate == saved }

  if deal.status is not :open or deal.details.currency != currency { return none }
  route = cost.route()
  var costs = Costs(deal.costs)
  rate = try costs.rate(route)
  if rate == cost.rate { return none }

  margin = deal.margin_at(costs)
  costs.reprice(route, cost.rate)
  OtherDeal {
    id,
    partner: deal.details.partner,
    title: deal.details.title,
    rate,
    margin,
    new_margin: deal.margin_at(costs),
    lost_review: review_covering(deal, route),
  }
}

// A review covers only the costs of its round's own lines.
fn review_covering(deal: Deal, route: Route) -> Step? {
  round = try deal.latest
  review = try round.review
  if round.offer.lines.any(line => line.route() == route) { review.step } else { none }
}

// ## For claims

// It has the source's own cost, and lists each deal that it reaches once, with its present rate.
pub spec fn Repricing.is_current(self, db: State) -> Bool {
  is_from_source = db.deals.row(@source_id) is some(source)
    and source.details.currency == @currency
    and Costs(source.costs).get(@cost.route()) == @cost
  are_present_rates = every other in @deals { rate_in(db, other.id, @cost.route()) == other.rate }
  is_from_source
    and are_present_rates
    and @deals.all_distinct(other => other.id)
    and every id: Text { lists(@deals, id) == differs(db, id, @currency, @cost) }
}

// The deal is open and in this currency, and has another rate for the cost's route.
pub spec fn differs(db: State, id: Str, currency: Currency, cost: Cost) -> Bool {
  db.deals.row(id) is some(deal)
    and deal.status is :open
    and deal.details.currency == currency
    and rate_in(db, id, cost.route()) is some(rate)
    and rate != cost.rate
}

pub spec fn lists(deals: [OtherDeal], id: Str) -> Bool {
  any other in deals { other.id == id }
}
