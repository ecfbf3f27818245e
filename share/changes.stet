// Who gave how much between two rounds. Every amount is from our side, so one above zero is ground
// that the partner gave, and one below zero is ground that we gave.
import ./costs { Costs, margin_cents }
import ./terms
import ./terms { cents_for, has_no_repeats, Line, Money, Offer, Route, Side }

// What became of one route.
pub type Change = added(Line) | dropped(Line) | kept(was: Line, now: Line)

// The newest line that there is for the route.
pub fn Change.line(self) -> Line {
  match self {
    :added(line) | :dropped(line) | :kept(_, line) => line
  }
}

// A line is only ever compared with one in the same direction.
spec fn Change.keeps_direction(self) -> Bool {
  if self is :kept(was, now) { was.direction == now.direction }
}

// How much more the route is worth to us than it was.
pub fn Change.effect(self) -> Money {
  claim result.units == match self {
    :added(line) => cents_for(line.direction, line.minutes, line.rate)
    :dropped(line) => -cents_for(line.direction, line.minutes, line.rate)
    :kept(was, now) => cents_for(now.direction, now.minutes, now.rate)
      - cents_for(was.direction, was.minutes, was.rate)
  }

  match self {
    :added(line) => line.value()
    :dropped(line) => -line.value()
    :kept(was, now) => now.value() - was.value()
  }
}

// The part that's due to the rate, on the minutes as they were. A route that came or went has none.
pub fn Change.rate_effect(self) -> Money {
  claim result.units == match self {
    :kept(before, after) => cents_for(before.direction, before.minutes, after.rate)
      - cents_for(before.direction, before.minutes, before.rate)
    else => 0
  }

  // Paying more, or being paid less, is never shown as ground that the partner gave.
  claim if self is :kept(before, after) and result > 0 {
    if before.direction is :outbound { after.rate < before.rate } else { after.rate > before.rate }
  }

  :kept(was, now) = self else return 0
  Line { ..was, rate: now.rate }.value() - was.value()
}

// The part that's due to the minutes, at the new rate.
pub fn Change.minutes_effect(self) -> Money {
  claim result + @rate_effect() == @effect()

  // Selling fewer minutes, or buying more, is never shown as ground that the partner gave.
  claim if self is :kept(before, after) and @keeps_direction() and result > 0 {
    if before.direction is :outbound {
      after.minutes < before.minutes
    } else {
      after.minutes > before.minutes
    }
  }

  :kept(was, now) = self else return @effect()
  now.value() - Line { ..was, rate: now.rate }.value()
}

spec fn Change.keeps_route(self) -> Bool {
  if self is :kept(was, now) { was.route() == now.route() }
}

// How much more margin the route makes than it did, in cents.
spec fn Change.margin_effect(self, costs: Costs) -> Int {
  match self {
    :added(line) => margin_cents(line, costs)
    :dropped(line) => -margin_cents(line, costs)
    :kept(was, now) => margin_cents(now, costs) - margin_cents(was, costs)
  }
}

spec fn margin(lines: [Line], costs: Costs) -> Int { lines.sum(line => margin_cents(line, costs)) }

spec fn has_route(lines: [Line], route: Route) -> Bool {
  any line in lines { line.route() == route }
}

// Whether this is what really became of a route between two rounds.
spec fn Change.happened(self, before: [Line], after: [Line]) -> Bool {
  match self {
    :added(line) => after.has(line) and not has_route(before, line.route())
    :dropped(line) => before.has(line) and not has_route(after, line.route())
    :kept(was, now) => before.has(was) and after.has(now) and was.route() == now.route()
  }
}

// There's a change for each of these lines, in their order.
spec fn follow(changes: [Change], lines: [Line]) -> Bool {
  changes.size >= lines.size and every i in 0..lines.size {
    changes[i].line() == lines[i] and changes[i] is not :dropped(_)
  }
}

// Pairs each line with the one that had its route before. The lines that were dropped come last.
pub fn between(before: [Line], after: [Line]) -> List<Change> {
  claim result.sum(change => change.effect()) == terms.net_value(after) - terms.net_value(before)
  claim every change in result { change.keeps_direction() and change.keeps_route() }
  claim every costs: Costs {
    result.sum(change => change.margin_effect(costs))
      == margin(after, costs) - margin(before, costs)
  }

  // Each route of either round is listed once, with what really became of it.
  spec are_rounds = has_no_repeats(before) and has_no_repeats(after)
  claim if are_rounds {
    every change: Change { result.has(change) == change.happened(before, after) }
  }

  claim if are_rounds { result.all_distinct(change => change.line().route()) }

  var unmatched: List<(Route, Line)> = before.map(line => (line.route(), line))
  var changes = List<Change>()
  for done, line in after {
    invariant changes.sum(change => change.effect()) - unmatched.sum(earlier => earlier.1.value())
      == after[..done].sum(it => it.value()) - terms.net_value(before)
    invariant every costs: Costs {
      changes.sum(change => change.margin_effect(costs))
          - unmatched.sum(it => margin_cents(it.1, costs))
        == margin(after[..done], costs) - margin(before, costs)
    }

    invariant every change in changes { change.keeps_direction() and change.keeps_route() }
    invariant every it in unmatched { it.0.1 == it.1.direction }
    invariant changes.size == done and follow(changes, after[..done])
    invariant not are_rounds or changes.all(change => change.happened(before, after))

    // `unmatched` has just the earlier lines whose routes haven't come up yet.
    invariant every it in unmatched { it.0 == it.1.route() and before.has(it.1) }
    invariant every was in before {
      unmatched.has((was.route(), was)) or has_route(after[..done], was.route())
    }

    invariant not are_rounds or unmatched.all(it => not has_route(after[..done], it.0))
    invariant not are_rounds or unmatched.all_distinct(it => it.0)

    route = line.route()
    match unmatched.find_where(earlier => earlier.0 == route) {
      some(at) => changes.push(:kept(unmatched.remove(at).1, line))
      none => changes.push(:added(line))
    }
  }

  for done, earlier in unmatched {
    invariant changes.sum(change => change.effect()) - unmatched[done..].sum(it => it.1.value())
      == terms.net_value(after) - terms.net_value(before)
    invariant every costs: Costs {
      changes.sum(change => change.margin_effect(costs))
          - unmatched[done..].sum(it => margin_cents(it.1, costs))
        == margin(after, costs) - margin(before, costs)
    }

    invariant every change in changes { change.keeps_direction() and change.keeps_route() }
    invariant changes.size == after.size + done and follow(changes, after)
    invariant every i in 0..done { changes[after.size + i] == :dropped(unmatched[i].1) }
    invariant not are_rounds or changes.all(change => change.happened(before, after))
    invariant not are_rounds or changes.all_distinct(change => change.line().route())

    changes.push(:dropped(earlier.1))
  }

  changes
}

pub type Cause = rate | minutes | added | dropped

// One thing that was changed on one line.
pub data Move { change: Change, cause: Cause, effect: Money }

// What it does to the margin, in cents: a rate on the minutes as they were, and minutes at the new
// rate.
pub spec fn Move.margin_effect(self, costs: Costs) -> Int {
  :kept(was, now) = @change
    else return if @cause is :rate { 0 } else { @change.margin_effect(costs) }
  at_new_rate = margin_cents(Line { ..was, rate: now.rate }, costs)
  if @cause is :rate {
    at_new_rate - margin_cents(was, costs)
  } else {
    margin_cents(now, costs) - at_new_rate
  }
}

pub spec fn Move.is_rate_valued(self) -> Bool {
  if @cause is :rate { @effect == @change.rate_effect() }
}

// Whether its change really has this cause, and this is what that's worth.
spec fn Move.is_part_of_change(self) -> Bool {
  match (@cause, @change) {
    (:added, :added(line)) => @effect.units == cents_for(line.direction, line.minutes, line.rate)
    (:dropped, :dropped(line)) =>
      @effect.units == -cents_for(line.direction, line.minutes, line.rate)
    (:rate, :kept(was, now)) => now.rate != was.rate
      and @effect.units
        == cents_for(was.direction, was.minutes, now.rate)
          - cents_for(was.direction, was.minutes, was.rate)
    (:minutes, :kept(was, now)) => now.minutes != was.minutes
      and @effect.units
        == cents_for(now.direction, now.minutes, now.rate)
          - cents_for(now.direction, was.minutes, now.rate)
    else => false
  }
}

// Whether this was really changed between two rounds, and is worth what it says.
pub spec fn Move.was_made(self, before: [Line], after: [Line]) -> Bool {
  @change.happened(before, after) and @is_part_of_change()
}

// What a row is about.
spec fn Move.subject(self) -> (Route, Cause) { (@change.line().route(), @cause) }

// A line's rate and its minutes are separate moves, so a rate cut still shows when more minutes on
// the same line cancel it.
fn Change.moves(self) -> List<Move> {
  proved require @keeps_direction() and @keeps_route()
  claim every costs: Costs {
    result.sum(move => move.margin_effect(costs)) == @margin_effect(costs)
  }

  claim result.sum(move => move.effect) == @effect()
  claim every move in result { move.is_rate_valued() }
  claim every move: Move {
    result.has(move) == (move.change == self and move.is_part_of_change())
  }

  claim result.all_distinct(move => move.cause)

  match self {
    :added(_) => [Move { change: self, cause: :added, effect: @effect() }]
    :dropped(_) => [Move { change: self, cause: :dropped, effect: @effect() }]
    :kept(was, now) => {
      var found = List<Move>()
      if now.rate != was.rate {
        found.push(Move { change: self, cause: :rate, effect: @rate_effect() })
      }

      if now.minutes != was.minutes {
        found.push(Move { change: self, cause: :minutes, effect: @minutes_effect() })
      }

      found
    }
  }
}

// All that changed between two rounds, as the page lists it. What the offer's maker gave comes
// first, and then what they took, each with the largest first.
pub fn moves(before: [Line], after: [Line], made_by: Side) -> List<Move> {
  claim result.sum(move => move.effect) == terms.net_value(after) - terms.net_value(before)
  claim every move in result { move.is_rate_valued() }
  claim every costs: Costs {
    result.sum(move => move.margin_effect(costs)) == margin(after, costs) - margin(before, costs)
  }

  // Every move that was made is listed once, and nothing else is.
  spec are_rounds = has_no_repeats(before) and has_no_repeats(after)
  claim if are_rounds {
    every move: Move { result.has(move) == move.was_made(before, after) }
  }

  claim if are_rounds { result.all_distinct(move => move.subject()) }

  changes = between(before, after)
  var found = List<Move>()
  for done, change in changes {
    invariant found.sum(move => move.effect) == changes[..done].sum(it => it.effect())
    invariant every costs: Costs {
      found.sum(move => move.margin_effect(costs))
        == changes[..done].sum(it => it.margin_effect(costs))
    }

    invariant every move in found { move.is_rate_valued() }
    invariant every move: Move {
      found.has(move) == (changes[..done].has(move.change) and move.is_part_of_change())
    }

    invariant not are_rounds or found.all_distinct(move => move.subject())

    found.append(change.moves())
  }

  found.sort_by(move => ((move.effect > 0) != (made_by is :partner), -move.effect.abs()))
  found
}

// All that each side gave, before one is set against the other.
pub data Ground { partner_gave: Money, we_gave: Money }

pub fn ground(made: [Move]) -> Ground {
  // Each side's figure has all of its own moves and none of the other's, so nothing is netted.
  claim result.partner_gave == made.filter(move => move.effect > 0).sum(move => move.effect)
  claim result.we_gave == -made.filter(move => move.effect < 0).sum(move => move.effect)
  claim every move in made { -result.we_gave <= move.effect <= result.partner_gave }
  claim result.shift() == made.sum(move => move.effect)
  claim result.partner_gave >= 0 and result.we_gave >= 0

  Ground {
    partner_gave: made.sum(move => gain(move.effect)),
    we_gave: made.sum(move => gain(-move.effect)),
  }
}

fn gain(effect: Money) -> Money {
  if effect > 0 { effect } else { 0 }
}

// The change in net value.
pub fn Ground.shift(self) -> Money { @partner_gave - @we_gave }

pub fn Ground.given_by(self, side: Side) -> Money {
  if side is :partner { @partner_gave } else { @we_gave }
}

pub fn Ground.won_by(self, side: Side) -> Money {
  if side is :partner { @we_gave } else { @partner_gave }
}

// What an offer comes to, for the side that made it.
pub type Verdict =
  | stood_still
  | conceded         // They gave something, and took nothing back.
  | partly_canceled  // They took back some of what they gave.
  | canceled         // They took back all that they gave, or more.
  | hardened         // They only took.

pub fn Ground.verdict(self, made_by: Side) -> Verdict {
  require @partner_gave >= 0 and @we_gave >= 0

  // An offer is called a concession just when its maker is really worse off for it.
  claim (result is :conceded | :partly_canceled)
    == if made_by is :partner { @shift() > 0 } else { @shift() < 0 }

  // These don't use `given_by` or `won_by`, so they'd catch the sides being swapped there.
  spec gave = if made_by is :partner { @partner_gave } else { @we_gave }
  spec took = if made_by is :partner { @we_gave } else { @partner_gave }
  claim match result {
    :stood_still => gave == 0 and took == 0
    :conceded => gave > 0 and took == 0
    :partly_canceled => gave > took > 0
    :canceled => took >= gave > 0
    :hardened => gave == 0 and took > 0
  }

  (given, won) = (@given_by(made_by), @won_by(made_by))
  if given == 0 {
    return if won == 0 { :stood_still } else { :hardened }
  }

  if won == 0 { :conceded } else if won < given { :partly_canceled } else { :canceled }
}

// Whether an offer of the partner's has a concession that's worth less than it looks.
pub fn Ground.is_misleading(self, made_by: Side) -> Bool {
  claim result == (made_by is :partner and @partner_gave > 0 and @we_gave > 0)

  made_by is :partner and @verdict(made_by) is :canceled | :partly_canceled
}

// What the book is for, from the two offers to the verdict. Whatever the partner gives on one line,
// we're warned if the round as a whole gains us less than that, and told if it gains us nothing.
pub proof fn canceled_concession_is_revealed(before: Offer, after: Offer, concession: Move) {
  require has_no_repeats(before.lines) and has_no_repeats(after.lines)
  require concession.was_made(before.lines, after.lines) and concession.effect > 0
  claim if ground(moves(before.lines, after.lines, :partner)) returns given {
    gained = terms.net_value(after.lines) - terms.net_value(before.lines)
    given.is_misleading(:partner) or gained >= concession.effect
  }

  claim if ground(moves(before.lines, after.lines, :partner)) returns given {
    gained = terms.net_value(after.lines) - terms.net_value(before.lines)
    (given.verdict(:partner) is :canceled) == (gained <= 0)
  }
}

// The partner is never said to have taken something back unless they did.
pub proof fn warning_has_a_cause(before: Offer, after: Offer) {
  require has_no_repeats(before.lines) and has_no_repeats(after.lines)
  require every move: Move {
    if move.was_made(before.lines, after.lines) { move.effect >= 0 }
  }

  claim if ground(moves(before.lines, after.lines, :partner)) returns given {
    not given.is_misleading(:partner)
  }
}
