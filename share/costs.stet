// What a deal's traffic costs us. For calls they send, that's what a minute costs us to deliver,
// and for calls we send, it's what we'd pay elsewhere.
import ./terms
import ./terms { Destination, Direction, Rate, Route }

pub const max_costs = 2_000

pub data Cost { destination: Destination, direction: Direction, rate: Rate }

pub fn Cost.route(self) -> Route { terms.route(@destination, @direction) }

// Costs as they're looked up. Routes aren't saved, since more spellings may come to count as one.
pub type Costs { by_route: Map<Route, Cost> }
  claim every route, cost in @by_route { cost.route() == route }

pub fn Costs.new(listed: [Cost]) -> Costs {
  // Each route has the rate that's listed for it, and one that isn't listed has none.
  claim every route: Route {
    match result.rate(route) {
      some(rate) => any cost in listed { cost.route() == route and cost.rate == rate }
      none => every cost in listed { cost.route() != route }
    }
  }

  Costs { by_route: Map.of(listed, cost => (cost.route(), cost)) }
}

pub fn Costs.rate(self, route: Route) -> Rate? { @by_route.get(route)?.rate }
