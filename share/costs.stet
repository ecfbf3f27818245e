// What a deal's traffic costs us. For calls they send, that's what a minute costs us to deliver,
// and for calls we send, it's what we'd pay elsewhere.
import ./terms
import ./terms { cents_for, Destination, Direction, Line, Rate, Route }

pub const max_costs = 2_000

pub data Cost { destination: Destination, direction: Direction, rate: Rate }

pub fn Cost.route(self) -> Route { terms.route(@destination, @direction) }

// Costs as they're looked up. Routes aren't saved, since more spellings may come to count as one.
pub type Costs { by_route: Map<Route, Cost> }
  claim every route, cost in @by_route { cost.route() == route }

pub fn Costs.new(listed: [Cost]) -> Costs {
  // Each route has the rate that's listed for it, and one that isn't listed has none.
  claim every route: Route {
    match result.rate(route) {
      some(rate) => any cost in listed { cost.route() == route and cost.rate == rate }
      none => every cost in listed { cost.route() != route }
    }
  }

  Costs { by_route: Map.of(listed, cost => (cost.route(), cost)) }
}

pub fn Costs.get(self, route: Route) -> Cost? { @by_route.get(route) }

pub fn Costs.rate(self, route: Route) -> Rate? { @by_route.get(route)?.rate }

// A line's margin in cents, if it has a cost. This is for claims, and calls none of the code that
// they judge.
pub spec fn margin_cents(line: Line, costs: Costs) -> Int {
  cost = costs.rate(line.route()) else return 0
  amount = cents_for(:inbound, line.minutes, line.rate)
  cost_amount = cents_for(:inbound, line.minutes, cost)
  if line.direction is :inbound { amount - cost_amount } else { cost_amount - amount }
}

// The costs as they're saved.
pub fn Costs.list(self) -> List<Cost> {
  claim result.all_distinct(cost => cost.route())
  claim every route: Route { Costs(result).rate(route) == @rate(route) }
  claim every route: Route { Costs(result).get(route) == @get(route) }

  @by_route.values()
}

// A cost that's set, changed or removed. A rate is none where there's no cost.
pub data CostChange { destination: Destination, direction: Direction, was: Rate?, now: Rate? }

pub fn CostChange.route(self) -> Route { terms.route(@destination, @direction) }

// Whether the change would undo one that its maker hasn't seen.
pub fn CostChange.clashes_with(self, saved: Costs) -> Bool {
  present = saved.rate(@route())
  present != @was and present != @now
}

// A cost that stays as it was keeps its spelling too.
pub fn Costs.apply(edit self, change: CostChange) {
  claim every route: Route {
    @rate(route) == if route == change.route() { change.now } else { (old self).rate(route) }
  }

  CostChange { destination, direction, now, .. } = change
  route = change.route()
  match now {
    some(rate) if @rate(route) != rate => @by_route[route] = Cost { destination, direction, rate }
    some(_) => {}
    none => _ = @by_route.swap_remove(route)
  }
}

// Gives a cost another rate, and keeps its spelling. A route that has no cost doesn't get one.
pub fn Costs.reprice(edit self, route: Route, rate: Rate) {
  claim @is_repriced(old self, route, rate)

  cost = @get(route) else return
  @by_route[route] = Cost { ..cost, rate }
}

// The same costs as `before`, with the same spellings, and with the same rates but for one route's.
pub spec fn Costs.is_repriced(self, before: Costs, repriced: Route, rate: Rate) -> Bool {
  every route: Route {
    @get(route)
      == before.get(route).map(cost => if route == repriced { Cost { ..cost, rate } } else { cost })
  }
}

spec fn CostChange.is_between(self, route: Route, before: Costs, after: Costs) -> Bool {
  @route() == route and @was == before.rate(route) and @now == after.rate(route)
}

// Each cost that differs, with its old and new rates.
pub fn differences(before: Costs, after: Costs) -> Map<Route, CostChange> {
  claim every route: Route {
    result.has(route) == (before.rate(route) != after.rate(route))
  }

  claim every route, change in result { change.is_between(route, before, after) }

  var found = Map<Route, CostChange>()
  for route, cost in after.by_route {
    invariant every done, change in found { change.is_between(done, before, after) }
    invariant every done: Route {
      found.has(done)
        == (after.by_route.has(done)
          and not _rest.has(done)
          and before.rate(done) != after.rate(done))
    }

    Cost { destination, direction, rate } = cost
    change = CostChange { destination, direction, was: before.rate(route), now: rate }
    prove change.route() == route
    if change.was != rate { found[route] = change }
  }

  for route, cost in before.by_route {
    invariant every done, change in found { change.is_between(done, before, after) }
    invariant every done: Route {
      found.has(done)
        == ((after.by_route.has(done) or not _rest.has(done))
          and before.rate(done) != after.rate(done))
    }

    Cost { destination, direction, rate } = cost
    change = CostChange { destination, direction, was: rate, now: none }
    prove change.route() == route
    if after.rate(route) is none { found[route] = change }
  }

  found
}
