// What a round is worth to us once our costs are counted.
import ./changes
import ./changes { Change, Move }
import ./costs { Costs, margin_cents }
import ./terms { Line, Money, Side }

spec fn have_costs(lines: [Line], costs: Costs) -> Bool {
  every line in lines { costs.rate(line.route()) is not none }
}

// How much more the line is worth to us than the same traffic would be at cost.
pub fn of_line(line: Line, costs: Costs) -> Money? {
  claim (result is not none) == (costs.rate(line.route()) is not none)
  claim if result is some(margin) { margin.units == margin_cents(line, costs) }

  // Selling below cost, or buying above it, is never shown as a gain.
  claim if result is some(margin) and margin > 0 and costs.rate(line.route()) is some(cost) {
    if line.direction is :inbound { line.rate > cost } else { line.rate < cost }
  }

  line.value() - Line { ..line, rate: try costs.rate(line.route()) }.value()
}

pub fn of_round(lines: [Line], costs: Costs) -> Money? {
  claim (result is not none) == have_costs(lines, costs)
  claim if result is some(margin) { margin.units == lines.sum(line => margin_cents(line, costs)) }

  var total: Money = 0
  for line in lines { total += try of_line(line, costs) }
  total
}

// The lines that keep a round from having a margin.
pub fn without_cost(lines: [Line], costs: Costs) -> List<Line> {
  claim result.is_empty() == have_costs(lines, costs)

  lines.filter(line => costs.rate(line.route()) is none)
}

// The part of a change in margin that's due to the minutes, at the new rate. The rest is due to the
// rate, and is the same as by net value, since a rate doesn't alter the cost amount.
pub fn minutes_effect(change: Change, costs: Costs) -> Money? {
  match change {
    :added(line) => of_line(line, costs)
    :dropped(line) => -(try of_line(line, costs))
    :kept(was, now) =>
      (try of_line(now, costs)) - (try of_line(Line { ..was, rate: now.rate }, costs))
  }
}

// The same move, valued by margin. It's none if its line has no cost.
fn revalue(move: Move, costs: Costs) -> Move? {
  claim if result is some(it) and move.is_rate_valued() {
    it.change == move.change
      and it.cause == move.cause
      and it.effect.units == move.margin_effect(costs)
  }

  of_minutes = try minutes_effect(move.change, costs)
  if move.cause is :rate { move } else { Move { ..move, effect: of_minutes } }
}

// All that changed between two rounds. The two lists have the same moves, in the same order.
pub data Comparison { by_net: List<Move>, by_margin: List<Move>? }

// Both rounds are valued at the same costs, so a change of cost is never a move.
pub fn compare(before: [Line], after: [Line], made_by: Side, costs: Costs) -> Comparison {
  claim result.by_net == changes.moves(before, after, made_by)
  claim (result.by_margin is not none) == (have_costs(before, costs) and have_costs(after, costs))
  claim if result.by_margin is some(made) {
    made.sum(move => move.effect.units)
      == after.sum(line => margin_cents(line, costs))
        - before.sum(line => margin_cents(line, costs))
  }

  // Each move keeps its place, and is valued to the cent.
  claim if result.by_margin is some(made) {
    made.size == result.by_net.size and every i, move in result.by_net {
      made[i].change == move.change
        and made[i].cause == move.cause
        and made[i].effect.units == move.margin_effect(costs)
    }
  }

  by_net = changes.moves(before, after, made_by)
  have_margins = of_round(before, costs) is not none and of_round(after, costs) is not none
  if not have_margins { return Comparison { by_net, by_margin: none } }
  by_margin = by_net.map(move => revalue(move, costs) else panic("every line has a cost"))
  Comparison { by_net, by_margin }
}
