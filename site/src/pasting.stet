// Reads a round's lines from cells that were copied from a spreadsheet. It never guesses: if any
// row can't be read, none is used, since a row that was skipped would count as a dropped line.
import unicode
import extra/data_table/clipboard_text
import ../../share/terms
import ../../share/terms { Destination, Direction, Line, Minutes, Rate }

pub data Unreadable { message: Text }

// The lines' ids count up from `first_id`.
pub fn read(text: Str, first_id: Int) -> List<Line> {
  var lines = List<Line>()
  for index, row in clipboard_text.read(text) {
    // A sheet may have narrow or wide spaces, which `terms.route` doesn't take for plain ones.
    cells = row.map(cell => unicode.words(cell).join(" "))
    if cells.all(cell => cell.is_empty()) or (lines.is_empty() and is_heading(cells)) { continue }
    line = read_line(cells, first_id + index) catch problem {
      fail Unreadable { message: "Row {index + 1}: {problem.message}" }
    }

    lines.push(line)
  }

  if not 1 <= lines.size <= terms.max_lines {
    fail Unreadable { message: "Paste from 1 to {terms.max_lines} rows." }
  }

  lines
}

fn is_heading(cells: [Text]) -> Bool {
  cells.get(1) is some(cell) and cell.lower_ascii() == "direction"
}

// Any further cells, such as a total, are left out.
fn read_line(cells: [Text], id: Int) -> Line {
  [destination, direction, minutes, rate, ..] = cells
    else fail Unreadable { message: "it needs a destination, a direction, minutes and a rate." }
  Line {
    id,
    destination: Destination.of(destination)
      else fail Unreadable { message: "it needs a destination of up to 80 characters." },
    direction: read_direction(direction.lower_ascii())
      else fail Unreadable { message: "“{direction}” isn't a direction. Write In or Out." },
    minutes: read_minutes(minutes)
      else fail Unreadable { message: "“{minutes}” isn't from 1 to 10 billion whole minutes." },
    rate: read_rate(rate) else fail Unreadable {
      message: "“{rate}” isn't a rate from 0 to 100, with up to 6 decimals.",
    },
  }
}

table read_direction(word: Str) -> Direction? {
  "in" or "inbound" or "they send" => :inbound
  "out" or "outbound" or "we send" => :outbound
  else                             => none
}

// Thousands may be set apart by commas, points or spaces, as the sheet's country does.
fn read_minutes(text: Str) -> Minutes? {
  separator = [",", ".", " "].first_where(mark => text.contains(mark)) else ","
  groups = text.split_text(separator).list()
  if groups.size > 1 and (groups[0].size > 3 or groups[0].starts_with("0")) { return none }
  if groups[1..].any(group => group.size != 3) { return none }
  Minutes.of(try groups.join("").parse_digits(10))
}

// No rate is in the thousands, so a comma can only be a decimal one.
fn read_rate(text: Str) -> Rate? { Rate.of(try terms.SixPlaces.read(text.replace(",", "."))) }
