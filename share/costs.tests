pub fn to_deliver(destination: Str, rate: Rate) -> Cost {
  Cost { destination, direction: :inbound, rate }
}

pub fn elsewhere(destination: Str, rate: Rate) -> Cost {
  Cost { destination, direction: :outbound, rate }
}

test "a cost is found under any spelling of its destination, but only in its own direction" {
  costs = Costs([elsewhere("UGANDA - MOBILE", 0.32)])
  expect costs.rate(terms.route("Uganda Mobile", :outbound)) == 0.32
  expect costs.rate(terms.route("Uganda Mobile", :inbound)) is none
}

pub fn outbound(destination: Str, was: Rate?, now: Rate?) -> CostChange {
  CostChange { destination, direction: :outbound, was, now }
}

test "costs are set, changed and removed, and only real changes are listed" {
  before = Costs([elsewhere("Chad", 1), elsewhere("Fiji", 2), elsewhere("Peru", 3)])
  var after = copy before
  made = [outbound("Mali", none, 0), outbound("Fiji", 2, 5), outbound("Chad", 1, none)]
  for change in made[..] + [outbound("PERU", 3, 3), outbound("Togo", none, none)] {
    after.apply(change)
  }

  expect after.list().sorted_by(cost => cost.rate)
    == [elsewhere("Mali", 0), elsewhere("Peru", 3), elsewhere("Fiji", 5)]
  expect differences(before, after).values().sorted_by(change => change.destination[..])
    == made.reversed()
}

test "a cost that's repriced keeps its spelling and its place, and none is added" {
  var costs = Costs([elsewhere("CHAD", 1), to_deliver("Chad", 2)])
  for name in ["Chad", "Togo"] { costs.reprice(terms.route(name, :outbound), 0) }
  expect costs.list() == [elsewhere("CHAD", 0), to_deliver("Chad", 2)]
}
