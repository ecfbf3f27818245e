import ./costs { Cost, elsewhere, to_deliver }
import ./terms { Direction, Minutes, Rate, they_send, we_send }

pub fn usual_costs() -> List<Cost> {
  [
    to_deliver("Poland Mobile", 0.015), elsewhere("Kenya Mobile", 0.12),
    elsewhere("Ghana Mobile", 0.29),
  ]
}

// The lines' margins are 15,000, 5,000 and 6,000. The net value is -12,200.
pub fn with_ghana() -> List<Line> {
  [
    they_send("Poland Mobile", 3_000_000, 0.02),
    we_send("Kenya Mobile", 500_000, 0.11),
    we_send("Ghana Mobile", 80_000, 0.215),
  ]
}

// The lines' margins are 15,000 and 10,000. The net value is 10,000.
pub fn without_ghana() -> List<Line> {
  [they_send("Poland Mobile", 3_000_000, 0.02), we_send("Kenya Mobile", 500_000, 0.10)]
}

// The lines' margins are 15,000 and 18,000. The net value is 6,000.
pub fn more_to_kenya() -> List<Line> {
  [they_send("Poland Mobile", 3_000_000, 0.02), we_send("Kenya Mobile", 600_000, 0.09)]
}

pub fn with_uganda() -> List<Line> { without_ghana() + [we_send("Uganda Mobile", 10_000, 0.3)] }

fn margin_moves(before: [Line], after: [Line]) -> List<Move> {
  compare(before, after, :partner, Costs(usual_costs())).by_margin else panic("all have costs")
}

test "dropping a line that saved us money cancels a rate cut" {
  costs = Costs(usual_costs())
  expect with_ghana().filter_map(line => of_line(line, costs)) == [15_000, 5_000, 6_000]
  expect of_round(with_ghana(), costs) == 26_000 and of_round(without_ghana(), costs) == 25_000
  made = margin_moves(with_ghana(), without_ghana())
  expect made.map(move => move.effect) == [-6_000, 5_000]
  expect changes.ground(made).verdict(:partner) is :canceled
}

test "a rate is valued on the minutes as they were, and minutes at the new rate less the cost" {
  expect margin_moves(without_ghana(), more_to_kenya()).map(move => move.effect) == [5_000, 3_000]
  expect margin_moves(with_ghana(), more_to_kenya()).map(move => move.effect)
    == [-6_000, 10_000, 3_000]
}

test "a line with no cost leaves no margin, and no comparison even if it didn't change" {
  costs = Costs(usual_costs() + [to_deliver("Uganda Mobile", 0.32)])
  expect of_round(with_uganda(), costs) is none
  expect without_cost(with_uganda(), costs).map(line => line.destination) == ["Uganda Mobile"]
  (before, after) = each(
    (without_ghana(), with_uganda()),
    (with_uganda(), without_ghana()),
    (with_uganda(), with_uganda()),
  )
  expect compare(before, after, :us, costs).by_margin is none
}

test "the amount and the cost amount are each rounded, and a cost of zero is a cost" {
  costs = Costs([to_deliver("Peru", 0.004), elsewhere("Peru", 0)])
  lines = [they_send("Peru", 3, 0.005), we_send("Peru", 1_000, 0.1)]
  expect lines.filter_map(line => of_line(line, costs)) == [0.01, -100]
  expect of_round(lines, costs) == -99.99
}

test "the largest loss is exact" {
  lines = List.filled_by(500, i => they_send("Zone {i}", 10_000_000_000, 0))
  costs = Costs(lines.map(line => to_deliver(line.destination, 100)))
  expect of_round(lines, costs) == -500_000_000_000_000
}

// ## Against a plain model

type Place = chad | fiji
data Drawn { place: Place, direction: Direction, minutes: Minutes, rate: Rate }

fn plain_margin(line: Drawn, cost: Rate) -> Money {
  amount = Money.from_decimal(line.rate * line.minutes, :half_up) else panic("it fits")
  cost_amount = Money.from_decimal(cost * line.minutes, :half_up) else panic("it fits")
  if line.direction is :inbound { amount - cost_amount } else { cost_amount - amount }
}

// A route may come twice, as it can in a round that an earlier release saved.
test "the effects add up to the change in margin" (
  before: List<Drawn>,
  after: List<Drawn>,
  rates: (Rate, Rate, Rate, Rate),
) {
  plain = Map.of(
    [
      ((Place.chad, Direction.inbound), rates.0),
      ((Place.chad, Direction.outbound), rates.1),
      ((Place.fiji, Direction.inbound), rates.2),
      ((Place.fiji, Direction.outbound), rates.3),
    ],
    it => it,
  )
  costs = Costs(plain.map((key, rate) => Cost {
    destination: key.0.name.upper_ascii(),
    direction: key.1,
    rate,
  }))

  rounds = [before, after].map(round => round.map(it => Line {
    id: 0,
    destination: it.place.name,
    direction: it.direction,
    minutes: it.minutes,
    rate: it.rate,
  }))

  wanted = [before, after].map(round => round.sum(it => {
    plain_margin(it, plain.get((it.place, it.direction)) else panic("each has one"))
  }))

  expect rounds.filter_map(lines => of_round(lines, costs)) == wanted
  made = compare(rounds[0], rounds[1], :partner, costs).by_margin else panic("all have costs")
  expect made.sum(move => move.effect) == wanted[1] - wanted[0]
}
