// Reads a round's lines, or costs, from cells that were copied from a spreadsheet. It never
// guesses: if any row can't be read, none is used, since a row that was skipped would count as a
// dropped line.
import extra/data_table/clipboard_text
import ../../share/char_class { CharClass }
import ../../share/costs { Cost, max_costs }
import ../../share/terms
import ../../share/terms { Destination, Direction, Line, Minutes, Rate, Route }
import ./bidi { isolate }

pub data Unreadable { message: Text }

// The lines' ids count up from `first_id`.
pub fn read(text: Str, first_id: Int) -> List<Line> {
  rows = clipboard_text.read(text)
  thousands = thousands_mark(rows)
  lines = read_rows(rows, (index, cells) => read_line(cells, first_id + index, thousands))
  if not 1 <= lines.size <= terms.max_lines {
    fail Unreadable { message: "Paste from 1 to {terms.max_lines} rows." }
  }

  lines
}

pub fn read_costs(text: Str) -> List<Cost> {
  numbered = read_rows(clipboard_text.read(text), (index, cells) => (index + 1, read_cost(cells)))
  if not 1 <= numbered.size <= max_costs {
    fail Unreadable { message: "Paste from 1 to {max_costs.with_commas()} rows." }
  }

  var rows_by_route = Map<Route, Int>()
  for (number, cost) in numbered {
    first = rows_by_route.get_or_insert(cost.route(), number)
    if first != number {
      fail Unreadable {
        message: "Row {number}: “{isolate(cost.destination)}” matches row {first}, in the same direction.",
      }
    }
  }

  numbered.map(((_, cost)) => cost)
}

// Leaves out a heading and any blank rows.
fn read_rows<T: Owned>(
  rows: [List<Text>],
  read_row: fn(Int, [Text]) -> T fails Unreadable,
) -> List<T> {
  var found = List<T>()
  for index, row in rows {
    // All that's between two stray quotes, such as ditto marks, is read as one cell.
    if row.any(cell => cell.has('\t')) {
      fail Unreadable {
        message: "Row {index + 1}: a quotation mark runs on into other cells. Take it out.",
      }
    }

    cells = row.map(cell => terms.tidy(cell))
    if cells.all(cell => cell.is_empty()) or (found.is_empty() and is_heading(cells)) { continue }
    item = read_row(index, cells) catch problem {
      fail Unreadable { message: "Row {index + 1}: {problem.message}" }
    }

    found.push(item)
  }

  found
}

fn is_heading(cells: [Text]) -> Bool {
  cells.get(1) is some(cell) and cell.lower_ascii() == "direction"
}

// Whichever of a comma and a point the rates don't use for decimals. It's none if they use both, or
// neither.
fn thousands_mark(rows: [List<Text>]) -> u8? {
  rates = rows.filter_map(row => row.get(3)).filter(cell => read_rate(terms.tidy(cell)) is not none)
  match (rates.any(rate => rate.has('.')), rates.any(rate => rate.has(','))) {
    (true, false) => ','
    (false, true) => '.'
    else => none
  }
}

// Any further cells, such as a total, are left out.
fn read_line(cells: [Text], id: Int, thousands: u8?) -> Line {
  [destination, direction, minutes, rate, ..] = cells
    else fail Unreadable { message: "it needs a destination, a direction, minutes and a rate." }
  if read_minutes(minutes) is not none and may_have_decimals(minutes, thousands) {
    fail Unreadable {
      message: "“{isolate(minutes)}” could have decimals. Round the minutes, and leave thousands unmarked.",
    }
  }

  Line {
    id,
    destination: destination_in(destination),
    direction: direction_in(direction),
    minutes: read_minutes(minutes) else fail Unreadable {
      message: "“{isolate(minutes)}” isn't from 1 to 10 billion whole minutes.",
    },
    rate: read_rate(rate) else fail Unreadable {
      message: "“{isolate(rate)}” isn't a rate from 0 to 100, with up to 6 decimals.",
    },
  }
}

// Any further cells, such as a supplier, are left out.
fn read_cost(cells: [Text]) -> Cost {
  [destination, direction, cost, ..] = cells
    else fail Unreadable { message: "it needs a destination, a direction and a cost." }

  // In a round's sheet the third cell has minutes, and 80,000 would be read as a cost of 80.
  if cells.get(3) is some(next) and has_digit(next) {
    fail Unreadable {
      message: "it has two figures, or a digit in its fourth cell. Copy only the destination, direction and cost.",
    }
  }

  Cost {
    destination: destination_in(destination),
    direction: direction_in(direction),
    rate: read_rate(cost) else fail Unreadable {
      message: "“{isolate(cost)}” isn't a cost from 0 to 100, with up to 6 decimals.",
    },
  }
}

const digits = CharClass("Decimal_Number")  // in every script

fn has_digit(cell: Str) -> Bool {
  for c in cell.chars {
    if digits.has(c) { return true }
  }

  false
}

fn destination_in(cell: Str) -> Destination {
  Destination.of(cell)
    else fail Unreadable { message: "it needs a destination of up to 80 characters." }
}

fn direction_in(cell: Str) -> Direction {
  read_direction(cell.lower_ascii())
    else fail Unreadable { message: "“{isolate(cell)}” isn't a direction. Write In or Out." }
}

table read_direction(word: Str) -> Direction? {
  "in" or "inbound" or "they send" => :inbound
  "out" or "outbound" or "we send" => :outbound
  else                             => none
}

// Thousands may be set apart by commas, points or spaces, as the sheet's country does.
fn read_minutes(text: Str) -> Minutes? {
  separator = [",", ".", " "].first_where(mark => text.contains(mark)) else ","
  groups = text.split_text(separator).list()
  if groups.size > 1 and (groups[0].size > 3 or groups[0].starts_with("0")) { return none }
  if groups[1..].any(group => group.size != 3) { return none }
  Minutes.of(try groups.join("").parse_digits(10))
}

// By itself, 125.500 could be either 125,500 or 125½.
fn may_have_decimals(text: Str, thousands: u8?) -> Bool {
  ",.".bytes.any(mark => mark != thousands and text.split(mark).list().size == 2)
}

// No rate is in the thousands, so a comma can only be a decimal one.
pub fn read_rate(text: Str) -> Rate? { Rate.of(try terms.SixPlaces.read(text.replace(",", "."))) }
