import ./terms { Direction, Minutes, Rate, they_send, we_send }

fn effects(made: [Move]) -> List<(Text, Cause, Money)> {
  made.map(move => (Text(move.change.line().destination), move.cause, move.effect))
}

test "kept, added and dropped routes each show their own effect" {
  before = [
    we_send("Ghana", 100_000, 0.2),
    we_send("Kenya", 500_000, 0.11),
    they_send("Poland", 2_000_000, 0.02),
    they_send("Spain", 100_000, 0.01),
  ]
  after = [
    they_send("Poland", 1_500_000, 0.022),
    we_send("KENYA", 500_000, 0.10),
    we_send("Uganda", 10_000, 0.3),
  ]
  made = moves(before, after, :partner)
  expect effects(made) == [
    ("Ghana", :dropped, 20_000),
    ("KENYA", :rate, 5_000),
    ("Poland", :rate, 4_000),
    ("Poland", :minutes, -11_000),
    ("Uganda", :added, -3_000),
    ("Spain", :dropped, -1_000),
  ]
  expect ground(made) == Ground { partner_gave: 29_000, we_gave: 15_000 }
  expect moves(before, after, :us).map(move => move.effect)
    == [-11_000, -3_000, -1_000, 20_000, 5_000, 4_000]
}

test "a destination that changes direction is dropped and added" {
  made = moves([we_send("Peru", 100, 0.5)], [they_send("Peru", 100, 0.5)], :partner)
  expect effects(made) == [("Peru", :added, 50), ("Peru", :dropped, 50)]
}

test "a saved round that has two spellings of a route loses neither line" {
  twice = [they_send("Peru Fixed", 100, 1), they_send("Peru\u{2009}Fixed", 30, 1)]
  expect moves(twice, twice, :partner).is_empty()
  expect effects(moves(twice, [they_send("Peru Fixed", 130, 1)], :partner))
    == [("Peru Fixed", :minutes, 30), ("Peru\u{2009}Fixed", :dropped, -30)]
}

test "a rate cut is canceled by more minutes on the same line" {
  made = moves([we_send("Kenya", 500_000, 0.11)], [we_send("Kenya", 550_000, 0.10)], :partner)
  expect ground(made) == Ground { partner_gave: 5_000, we_gave: 5_000 }
  expect ground(made).verdict(:partner) is :canceled
}

test "the verdict is about the side that made the offer" {
  cases: List<(Money, Money, Verdict)> = [
    (0, 0, :stood_still),
    (0.01, 0, :conceded),
    (5, 4.99, :partly_canceled),
    (5, 5, :canceled),
    (5, 9, :canceled),
    (0, 0.01, :hardened),
  ]
  for (given, won, verdict) in cases {
    expect Ground { partner_gave: given, we_gave: won }.verdict(:partner) == verdict
    expect Ground { partner_gave: won, we_gave: given }.verdict(:us) == verdict
  }
}

// ## Against a plain model

type Place = chad | fiji | peru
data Drawn { place: Place, direction: Direction, minutes: Minutes, rate: Rate }

// A later line for a route replaces an earlier one, since a round has each only once.
fn by_route(drawn: [Drawn]) -> Map<(Place, Direction), Drawn> {
  Map.of(drawn, it => ((it.place, it.direction), it))
}

fn lines_of(drawn: [Drawn]) -> List<Line> {
  by_route(drawn).values().map(it => Line {
    id: 0,
    destination: it.place.name,
    direction: it.direction,
    minutes: it.minutes,
    rate: it.rate,
  })
}

fn worth(drawn: [Drawn], place: Place, direction: Direction) -> Money {
  line = by_route(drawn).get((place, direction)) else return 0
  cents = Money.from_decimal(line.rate * line.minutes, :half_up) else panic("it fits")
  if direction is :inbound { cents } else { -cents }
}

test "each route is shown once, with the change in its worth" (
  before: List<Drawn>,
  after: List<Drawn>,
) {
  changes = between(lines_of(before), lines_of(after))
  for place in Place.all {
    for direction in Direction.all {
      shown = changes.filter(it => it.line().route() == terms.route(place.name, direction))
      is_listed = by_route(before + after).has((place, direction))
      expect shown.size == if is_listed { 1 } else { 0 }
      expect shown.sum(it => it.effect())
        == worth(after, place, direction) - worth(before, place, direction)
    }
  }
}

test "nobody gives ground by putting the lines in another order" (drawn: List<Drawn>) {
  lines = lines_of(drawn)
  expect moves(lines, lines.reversed(), :us).is_empty()
}
