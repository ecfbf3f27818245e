// What's on the table in one round, and what it's worth to us.
import time
import unicode
import ./spelling

pub type Money = Decimal(2)
pub type SixPlaces = Decimal(6)

// These limits are far above any real deal, and keep every sum exact. A form shows the message that
// follows each `where`.
pub type Minutes = Int where 1 <= it <= 10_000_000_000, "Enter from 1 to 10 billion minutes."
pub type Rate = SixPlaces where 0 <= it <= 100, "Enter a rate from 0 to 100."

pub const max_lines = 500

pub type Destination = Text
  where not it.is_blank() and it.char_count() <= 80, "Enter a destination of up to 80 characters."

pub type Note = Text where it.char_count() <= 2_000, "Keep it to 2,000 characters."

pub table Side | label: Str {
  us           | "Us"
  partner      | "The partner"
}

// Whoever sends the calls pays the other to deliver them.
pub table Direction | label: Str {
  inbound           | "They send"
  outbound          | "We send"
}

// `id` only tells a form's rows apart. Rounds are compared by `route`.
pub data Line {
  key id: Int,
  destination: Destination,
  direction: Direction,
  minutes: Minutes,
  rate: Rate,
}

// That a round lists each route once is a rule in src/rules.stet. As a `where`, it would leave
// saved rounds unreadable whenever more spellings came to count as one route.
pub data Offer { made_by: Side, made_on: time.Date, note: Note, lines: List<Line> }
  where 1 <= lines.size <= max_lines, "A round needs from 1 to 500 lines.",
    have_own_ids(lines), "Two lines can't have the same id."

// Whether the two are the same to a reader, who sees neither the lines' ids nor a destination's
// spacing.
pub fn Offer.reads_as(self, other: Offer) -> Bool {
  claim result
    == (@made_by == other.made_by
      and @made_on == other.made_on
      and @note == other.note
      and @lines.size == other.lines.size
      and every i in 0..@lines.size {
        (mine, theirs) = (@lines[i], other.lines[i])
        tidy(mine.destination) == tidy(theirs.destination)
          and Line { ..mine, id: theirs.id, destination: theirs.destination } == theirs
      })

  Offer { made_by, made_on, note, lines } = other  // A new field won't compile until it's here.
  (@made_by, @made_on, @note) == (made_by, made_on, note)
    and @lines.size == lines.size
    and every i in 0..lines.size { @lines[i].reads_as(lines[i]) }
}

fn Line.reads_as(self, other: Line) -> Bool {
  tidy(@destination) == tidy(other.destination)
    and Line { ..self, id: other.id, destination: other.destination } == other
}

// Two lines are about the same traffic if they have the same route.
pub type Route = (Text, Direction)

// A partner's sheet may have "COTE D'IVOIRE - MOBILE" where ours has "Côte d'Ivoire Mobile".
pub fn route(destination: Str, direction: Direction) -> Route {
  (spelling.key(destination), direction)
}

pub fn Line.route(self) -> Route { route(@destination, @direction) }

// Leaves one plain space between words. Spreadsheets often have narrow ones, or the kind that
// doesn't break.
pub fn tidy(name: Str) -> Text { unicode.words(name).join(" ") }

pub spec fn has_no_repeats(lines: [Line]) -> Bool { lines.all_distinct(line => line.route()) }

// Returns the first line that has the same route as an earlier one.
pub fn first_repeat(lines: [Line]) -> Line? {
  claim (result is none) == has_no_repeats(lines)

  var routes = Set<Route>()
  for line in lines {
    if not routes.add(line.route()) { return line }
  }

  none
}

fn have_own_ids(lines: [Line]) -> Bool { Set.of(lines.map(line => line.id)).size == lines.size }

// What the sender pays. It's rounded to the cent here and nowhere else, so that every total is an
// exact sum of figures that a reader can see.
pub fn charge(minutes: Minutes, rate: Rate) -> Money {
  claim -5_000 < result.units * 10_000 - minutes * rate.units <= 5_000

  Money.units((minutes * rate.units + 5_000) / 10_000)
}

pub fn Line.charge(self) -> Money { charge(@minutes, @rate) }

// What some traffic is worth to us, in cents. This is for claims, and calls none of the code that
// they judge.
pub spec fn cents_for(direction: Direction, minutes: Minutes, rate: Rate) -> Int {
  paid = (2 * minutes * rate.units + 10_000) / 20_000
  match direction {
    :inbound => paid
    :outbound => -paid
  }
}

// What a line is worth to us.
pub fn Line.value(self) -> Money {
  claim result.units == cents_for(@direction, @minutes, @rate)

  if @direction is :inbound { @charge() } else { -@charge() }
}

// What's paid for all the traffic in one direction.
pub fn total(lines: [Line], direction: Direction) -> Money {
  lines.sum(line => if line.direction == direction { line.charge() } else { 0 })
}

pub fn net_value(lines: [Line]) -> Money {
  claim result == total(lines, :inbound) - total(lines, :outbound)

  lines.sum(line => line.value())
}
