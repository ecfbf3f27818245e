// What a deal's traffic costs us. For calls they send, that's what a minute costs us to deliver,
// and for calls we send, it's what we'd pay elsewhere.
import ./terms
import ./terms { Destination, Direction, Rate, Route }

pub const max_costs = 2_000

pub data Cost { destination: Destination, direction: Direction, rate: Rate }

pub fn Cost.route(self) -> Route { terms.route(@destination, @direction) }

// Costs as they're looked up. Routes aren't saved, since more spellings may come to count as one.
pub type Costs { by_route: Map<Route, Cost> }
  claim every route, cost in @by_route { cost.route() == route }

pub fn Costs.new(listed: [Cost]) -> Costs {
  // Each route has the rate that's listed for it, and one that isn't listed has none.
  claim every route: Route {
    match result.rate(route) {
      some(rate) => any cost in listed { cost.route() == route and cost.rate == rate }
      none => every cost in listed { cost.route() != route }
    }
  }

  Costs { by_route: Map.of(listed, cost => (cost.route(), cost)) }
}

pub fn Costs.rate(self, route: Route) -> Rate? { @by_route.get(route)?.rate }

// The costs as they're saved.
pub fn Costs.list(self) -> List<Cost> {
  claim result.all_distinct(cost => cost.route())
  claim every route: Route { Costs(result).rate(route) == @rate(route) }

  @by_route.values()
}

// A cost that's set, changed or removed. A rate is none where there's no cost.
pub data CostChange { destination: Destination, direction: Direction, was: Rate?, now: Rate? }

pub fn CostChange.route(self) -> Route { terms.route(@destination, @direction) }

// Whether the change would undo one that its maker hasn't seen.
pub fn CostChange.clashes_with(self, saved: Costs) -> Bool {
  present = saved.rate(@route())
  present != @was and present != @now
}

// A cost that stays as it was keeps its spelling too.
pub fn Costs.apply(edit self, change: CostChange) {
  claim every route: Route {
    @rate(route) == if route == change.route() { change.now } else { (old self).rate(route) }
  }

  CostChange { destination, direction, now, .. } = change
  route = change.route()
  match now {
    some(rate) if @rate(route) != rate => @by_route[route] = Cost { destination, direction, rate }
    some(_) => {}
    none => _ = @by_route.swap_remove(route)
  }
}

// Each cost that differs, with its old and new rates.
pub fn differences(before: Costs, after: Costs) -> List<CostChange> {
  claim every change in result {
    change.was == before.rate(change.route())
      and change.now == after.rate(change.route())
      and change.was != change.now
  }

  claim every route: Route {
    before.rate(route) == after.rate(route) or any change in result { change.route() == route }
  }

  var found = List<CostChange>()
  for route, cost in after.by_route {
    Cost { destination, direction, rate } = cost
    was = before.rate(route)
    if was != rate {
      found.push(CostChange { destination, direction, was, now: rate })
    }
  }

  for route, cost in before.by_route {
    Cost { destination, direction, rate } = cost
    if after.rate(route) is none {
      found.push(CostChange { destination, direction, was: rate, now: none })
    }
  }

  found
}
