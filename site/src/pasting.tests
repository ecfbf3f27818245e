import time
import unicode

test "a heading, a blank row and a further column are left out" {
  text = "Destination\tDirection\tMinutes\tRate\r\nKenya  Mobile\tOUT\t1,200,000\t0.108\t129600\r\n\r\nPeru\tThey send\t40\t0,5\r\n"
  expect read(text, 10) == [
    Line {
      id: 11,
      destination: "Kenya Mobile",
      direction: :outbound,
      minutes: 1_200_000,
      rate: 0.108,
    },
    Line { id: 13, destination: "Peru", direction: :inbound, minutes: 40, rate: 0.5 },
  ]
}

test "minutes are read in any country's groups, but a fraction is never taken for one" {
  expect read_minutes(each("1200000", "1,200,000", "1.200.000", "1 200 000")) == 1_200_000
  expect read_minutes(each("", "0", "-5", "1.5", "0.500", "1200.500", "1,200.500", "12,00")) is none
}

test "a row that can't be read is named, and so is what's wrong with it" {
  (row, start) = each(
    ("Chad\tIn\t5", "Row 2: it needs a destination, a direction"),
    ("\tIn\t5\t1", "Row 2: it needs a destination of"),
    ("Chad\tBoth\t5\t1", "Row 2: “Both” isn't a direction"),
    ("Chad\tIn\tmany\t1", "Row 2: “many” isn't"),
    ("Chad\tIn\t5\t0.0000001", "Row 2: “0.0000001” isn't a rate"),
    ("Chad\tIn\t5\t-0.1", "Row 2: “-0.1” isn't a rate"),
  )
  expect read("Peru\tIn\t1\t1\n{row}", 0) fails e and e.message.starts_with(start)
}

test "too few rows or too many are refused" {
  expect read("Peru\tIn\t1\t1\n".repeat(each(0, 501)), 0) fails e
    and e.message == "Paste from 1 to 500 rows."
}

test "no text makes it panic" (text: Text, minutes: Text) {
  _ = read(text, 0) catch _ { [] }
  _ = read_minutes(minutes)
}

test "a sheet's narrow or wide spaces become plain ones, so its lines match ours" {
  space = each("\u{a0}", "\u{202f}", "\u{2009}", "\u{3000}")
  lines = read("Kenya{space}Mobile\tWe{space}send\t1{space}200{space}000\t0,1", 0)
  expect lines == [
    Line {
      id: 0,
      destination: "Kenya Mobile",
      direction: :outbound,
      minutes: 1_200_000,
      rate: 0.1,
    },
  ]
}

test "minutes with three decimals aren't read as a thousand times as many" {
  row = each("Peru\tIn\t125.500\t0.108", "Peru\tIn\t125,500\t0,108")
  expect read(row, 0) fails e and e.message.starts_with("Row 1: “125")
}

test "a row isn't lost between two ditto marks" {
  text = "Peru\tIn\t1\t1\t\"\nChad\tOut\t5\t1\t\"\nFiji\tOut\t5\t1"
  expect read(text, 0) fails e and e.message.starts_with("Row 1: a quotation mark")
}

// ## Sheets as a spreadsheet would write them

table Country | groups: Str | decimals: Str {
  britain     | ","         | "."
  germany     | "."         | ","
  france      | "\u{202f}"  | ","
  unformatted | ""          | "."
}

// Writes `units` with this many of its digits after the decimal mark.
fn Country.write(self, units: Int, places: Int) -> Text {
  whole = (units / 10.pow(places)).with_commas().replace(",", @groups)
  if places == 0 {
    whole
  } else {
    "{whole}{@decimals}{(units % 10.pow(places)).zero_pad(places)}"
  }
}

type Digits = Int where 1 <= it <= 999_999

test "a sheet's minutes are read as what they are, or else it's refused" (digits: Digits) {
  (country, minutes_places, rate_places) = (each(Country.all), each(0..5), each(0, 2, 3))
  row = "Peru\tIn\t{country.write(digits, minutes_places)}\t{country.write(25, rate_places)}"
  lines = read(row, 0) catch _ {
    // Only whole rates can leave it unclear what the sheet's marks mean.
    expect minutes_places > 0 or rate_places == 0
    return
  }

  expect lines[0].minutes * 10.pow(minutes_places) == digits
  expect lines[0].rate * 10.pow(rate_places) == 25
}

test "any row's rate says what the sheet's marks mean, but a heading doesn't" {
  text = "Destination\tDirection\tMinutes\tRate, USD\nPeru\tIn\t125,500\t1\nChad\tIn\t5\t0.1"
  expect read(text, 0).map(line => line.minutes) == [125_500, 5]
}

// A cell beside the four that are read. A spreadsheet puts quotes round one that has several lines,
// and may copy any other as it is.
table Remark   | text: Str                         | has_stray_quote: Bool {
  blank        | ""                                | false
  plain        | "as before"                       | false
  two_lines    | "\"as before,\nsaid \"\"Bo\"\"\"" | false
  ditto        | "\""                              | true
  quote_begins | "\"final"                         | true
  quote_ends   | "offer\""                         | true
}

test "a sheet gives a line for each of its rows, or else it's refused" (
  in_heading: Remark,
  remarks: List<Remark>,
) {
  var text = "Destination\tDirection\tMinutes\tRate\t{in_heading.text}\n"
  for i, remark in remarks { text.add("Zone {i}\tIn\t1\t1\t{remark.text}\n") }
  lines = read(text, 0) catch _ {
    expect not 1 <= remarks.size <= terms.max_lines
      or (remarks + [in_heading]).any(remark => remark.has_stray_quote)
    return
  }

  expect lines.map(line => Text(line.destination)) == List.filled_by(remarks.size, i => "Zone {i}")
}

test "pasting a round's own cells gives a round that reads as it did" (
  destination: Destination,
  minutes: Minutes,
  rate: Rate,
) {
  // Pasting refuses a cell that has a tab, or nothing but spaces.
  if destination.has('\t') or unicode.trim(destination).is_empty() { return }
  made_on = time.Date.parse("2027-02-26") else panic("it's a date")
  line = Line { id: 0, destination, direction: :inbound, minutes, rate }
  typed = terms.Offer { made_by: :us, made_on, note: "", lines: [line] }
  cells = clipboard_text.write([[destination, "In", "{minutes}", "{rate}"]])
  expect terms.Offer { ..typed, lines: read(cells, 1) }.reads_as(typed)
}

// ## Costs

test "a sheet of costs may have a heading, blank rows and a column of words" {
  text = "Destination\tDirection\tCost\r\nKenya  Mobile\tOUT\t0.12\tSafari\r\n\r\nKenya Mobile\tIn\t0,5\r\n"
  expect read_costs(text) == [
    Cost { destination: "Kenya Mobile", direction: :outbound, rate: 0.12 },
    Cost { destination: "Kenya Mobile", direction: :inbound, rate: 0.5 },
  ]
}

test "a sheet of costs is refused whole for one bad row, or two that match" {
  (row, start) = each(
    ("Chad\tIn", "Row 2: it needs a destination, a direction and a cost"),
    ("Chad\tIn\t", "Row 2: “” isn't a cost"),
    ("\tIn\t1", "Row 2: it needs a destination of"),
    ("Chad\tBoth\t1", "Row 2: “Both” isn't a direction"),
    ("Chad\tIn\t-0.01", "Row 2: “-0.01” isn't a cost"),
    ("Chad\tIn\t100.000001", "Row 2: “100.000001” isn't a cost"),
    ("Chad\tIn\t0.0000001", "Row 2: “0.0000001” isn't a cost"),
    ("Chad\tOut\t80,000\t0.215", "Row 2: it has two figures"),
    ("UGANDA - MOBILE\tOut\t0.32", "Row 2: “UGANDA - MOBILE” matches row 1"),
  )
  expect read_costs("Uganda Mobile\tOut\t0.32\n{row}") fails e and e.message.starts_with(start)
}

test "a sheet has from 1 to 2,000 costs" {
  rows = List.filled_by(2_001, i => "Zone {i}\tIn\t1")
  expect read_costs(rows[..2_000].join("\n")).size == 2_000
  expect read_costs(rows[..each(0, 2_001)].join("\n")) fails e
    and e.message == "Paste from 1 to 2,000 rows."
}

test "no text makes the reader of costs panic" (text: Text) {
  _ = read_costs(text) catch _ { [] }
}

// What a spreadsheet may put around a rate.
table Format | before: Str | after: Str {
  bare       | ""          | ""
  sign       | "$"         | ""
  code       | ""          | " USD"
  sign_after | ""          | "\u{a0}€"
  bracketed  | "("         | ")"
  percent    | ""          | "%"
  exponent   | ""          | "E-02"
}

// Writes a figure in the digits that begin with this zero.
fn in_digits(figure: Str, zero: Char) -> Text {
  var written = ""
  for c in figure.chars {
    digit = c.to_digit(10).map(it => Char.of(Int(zero) + Int(it)) else panic("it has ten"))
    written.push_char(digit else c)
  }

  written
}

test "a round's four columns never fill in a cost" (
  minutes: Digits,
  rate: Digits,
  country: Country,
  format: Format,
) {
  figure = in_digits(country.write(rate, each(0, 2, 7)), each('0', '٠', '０', '𝟎'))
  row = "Peru\tIn\t{country.write(minutes % 100_000, 0)}\t{format.before}{figure}{format.after}"
  expect read_costs("{each("", "Chad\tIn\t0.1\n")}{row}") fails Unreadable { .. }
}

test "only a digit in a row's fourth cell refuses a sheet of costs" (words: Text) {
  remark = words.replace("\t", "").replace("\n", "").replace("\r", "").replace("\"", "")
  ranges = unicode.property_ranges("Nd") else panic("Unicode has it")
  var is_refused = false
  for c in remark.chars {
    if ranges.chunks(2).any(range => range[0] <= Int(c) <= range[1]) { is_refused = true }
  }

  sheet = "Destination\tDirection\tCost\tQ2\nChad\tIn\t0.1\t{remark}\t2027"
  expect (read_costs(sheet) catch _ { [] }).size == if is_refused { 0 } else { 1 }
}
