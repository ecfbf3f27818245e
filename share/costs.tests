pub fn to_deliver(destination: Str, rate: Rate) -> Cost {
  Cost { destination, direction: :inbound, rate }
}

pub fn elsewhere(destination: Str, rate: Rate) -> Cost {
  Cost { destination, direction: :outbound, rate }
}

test "a cost is found under any spelling of its destination, but only in its own direction" {
  costs = Costs([elsewhere("UGANDA - MOBILE", 0.32)])
  expect costs.rate(terms.route("Uganda Mobile", :outbound)) == 0.32
  expect costs.rate(terms.route("Uganda Mobile", :inbound)) is none
}
