// Who gave how much between two rounds. Every amount is from our side, so one above zero is ground
// that the partner gave, and one below zero is ground that we gave.
import ./terms
import ./terms { Line, Money, Route, Side }

// What became of one route.
pub type Change = added(Line) | dropped(Line) | kept(was: Line, now: Line)

pub fn Change.was(self) -> Line? {
  match self {
    :dropped(line) | :kept(line, _) => line
    :added(_) => none
  }
}

pub fn Change.now(self) -> Line? {
  match self {
    :added(line) | :kept(_, line) => line
    :dropped(_) => none
  }
}

// The newest line that there is for the route.
pub fn Change.line(self) -> Line {
  match self {
    :added(line) | :dropped(line) | :kept(_, line) => line
  }
}

// How much more the route is worth to us than it was.
pub fn Change.effect(self) -> Money {
  match self {
    :added(line) => line.value()
    :dropped(line) => -line.value()
    :kept(was, now) => now.value() - was.value()
  }
}

// The part that's due to the rate, on the minutes as they were. A route that came or went has none.
pub fn Change.rate_effect(self) -> Money {
  :kept(was, now) = self else return 0
  Line { ..was, rate: now.rate }.value() - was.value()
}

// The part that's due to the minutes, at the new rate.
pub fn Change.minutes_effect(self) -> Money {
  claim result + @rate_effect() == @effect()

  :kept(was, now) = self else return @effect()
  now.value() - Line { ..was, rate: now.rate }.value()
}

// Pairs each line with the one that had its route before. The lines that were dropped come last.
pub fn between(before: [Line], after: [Line]) -> List<Change> {
  claim result.sum(change => change.effect()) == terms.net_value(after) - terms.net_value(before)

  var unmatched: List<(Route, Line)> = before.map(line => (line.route(), line))
  var changes = List<Change>()
  for done, line in after {
    invariant changes.sum(change => change.effect()) - unmatched.sum(earlier => earlier.1.value())
      == after[..done].sum(it => it.value()) - terms.net_value(before)

    route = line.route()
    match unmatched.find_where(earlier => earlier.0 == route) {
      some(at) => changes.push(:kept(unmatched.remove(at).1, line))
      none => changes.push(:added(line))
    }
  }

  for done, earlier in unmatched {
    invariant changes.sum(change => change.effect()) - unmatched[done..].sum(it => it.1.value())
      == terms.net_value(after) - terms.net_value(before)

    changes.push(:dropped(earlier.1))
  }

  changes
}

// All that each side gave, before one is set against the other.
pub data Ground { partner_gave: Money, we_gave: Money }

// A line's rate and its minutes count separately, so a rate cut still shows when more minutes on
// the same line cancel it.
pub fn ground(changes: [Change]) -> Ground {
  claim result.shift() == changes.sum(change => change.effect())
  claim result.partner_gave >= 0 and result.we_gave >= 0

  Ground {
    partner_gave: changes.sum(it => gain(it.rate_effect()) + gain(it.minutes_effect())),
    we_gave: changes.sum(it => gain(-it.rate_effect()) + gain(-it.minutes_effect())),
  }
}

fn gain(effect: Money) -> Money {
  if effect > 0 { effect } else { 0 }
}

// The change in net value.
pub fn Ground.shift(self) -> Money { @partner_gave - @we_gave }

pub fn Ground.given_by(self, side: Side) -> Money {
  if side is :partner { @partner_gave } else { @we_gave }
}

pub fn Ground.won_by(self, side: Side) -> Money {
  if side is :partner { @we_gave } else { @partner_gave }
}

// What an offer comes to, for the side that made it.
pub type Verdict =
  | stood_still
  | conceded         // They gave something, and took nothing back.
  | partly_canceled  // They took back some of what they gave.
  | canceled         // They took back all that they gave, or more.
  | hardened         // They only took.

pub fn Ground.verdict(self, made_by: Side) -> Verdict {
  require @partner_gave >= 0 and @we_gave >= 0

  // An offer is called a concession just when its maker is really worse off for it.
  claim (result is :conceded | :partly_canceled)
    == if made_by is :partner { @shift() > 0 } else { @shift() < 0 }

  (given, won) = (@given_by(made_by), @won_by(made_by))
  if given == 0 {
    return if won == 0 { :stood_still } else { :hardened }
  }

  if won == 0 { :conceded } else if won < given { :partly_canceled } else { :canceled }
}
