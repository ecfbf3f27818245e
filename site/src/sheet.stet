// A round as a spreadsheet, for someone who wants to check the sums or pass them on.
import browser
import csv
import ../../share/changes
import ../../share/changes { Change, Move }
import ../../share/costs { Costs }
import ../../share/details { Details }
import ../../share/margins
import ../../share/terms { Line, Money, Offer, Side }
import ../../src/overview { ShownRound }
import ./wording { Measure }

pub fn download(details: Details, round: ShownRound, costs: Costs) {
  name = "{details.partner} - {details.title} - round {round.number}.csv"

  // Excel needs the first character, to read letters that aren't ASCII.
  Files.download(File(["\u{feff}{text(round, costs, details.currency.code)}"], name))
}

// There's a row for each route in either round, so each column of amounts adds up to its total.
fn text(round: ShownRound, costs: Costs, currency: Str) -> Text {
  Offer { lines, made_by, .. } = round.offer
  baseline = round.baseline else {
    rows = lines.map(line => Change.added(line))
    return write(term_columns(rows, currency) + cost_columns(rows, costs, currency))
  }

  rows = changes.between(baseline.lines, lines)
  columns = term_columns(rows, currency)
    + net_change_columns(rows, baseline.number)
    + cost_columns(rows, costs, currency)
  comparison = margins.compare(baseline.lines, lines, made_by, costs)
  by_margin = comparison.by_margin else return write(columns)
  write(
    columns + margin_change_columns(rows, baseline.number, costs),
    footer: outcome(by_margin, made_by, :margin) + outcome(comparison.by_net, made_by, :net_value),
  )
}

// The footer keeps to the first two columns, so that it's in no column's sum.
fn write(columns: [Column], footer: [(Text, Text)] = []) -> Text {
  var sheet = csv.Writer.for_people(',', [:words])
  sheet.write_row(columns.map(column => column.heading))
  for row in 0..columns[0].cells.size { sheet.write_row(columns.map(column => column.cells[row])) }
  for (label, value) in footer {
    sheet.write_row([label, value] + List.filled(columns.size - 2, Text("")))
  }

  sheet.take_text()
}

data Column { heading: Text, cells: List<Text> }

// Which of a row's lines a column shows.
type Version = now | earlier | either

fn line_in(change: Change, version: Version) -> Line? {
  match (version, change) {
    (:now, :dropped(_)) | (:earlier, :added(_)) => none
    (:earlier, :kept(was, _)) => was
    else => change.line()
  }
}

// A row that has no such line gets a blank.
fn column(heading: Str, rows: [Change], version: Version, cell: fn(Line) -> Text) -> Column {
  Column { heading, cells: rows.map(change => line_in(change, version).map(cell) else "") }
}

fn term_columns(rows: [Change], currency: Str) -> List<Column> {
  [
    column("Destination", rows, :either, line => line.destination),
    column("Direction", rows, :either, line => line.direction.label),
    column("Minutes", rows, :now, line => "{line.minutes}"),
    column("Rate", rows, :now, line => line.rate.text()),
    column("Value to us ({currency})", rows, :now, line => line.value().text()),
  ]
}

fn cost_columns(rows: [Change], costs: Costs, currency: Str) -> List<Column> {
  [
    column("Cost", rows, :either, line => cost_cell(line, costs)),
    column("Margin ({currency})", rows, :now, line => margin_cell(line, costs)),
  ]
}

fn net_change_columns(rows: [Change], since: Int) -> List<Column> {
  earlier: List<Column> = [
    column("Minutes in round {since}", rows, :earlier, line => "{line.minutes}"),
    column("Rate in round {since}", rows, :earlier, line => line.rate.text()),
    column("Value in round {since}", rows, :earlier, line => line.value().text()),
  ]
  earlier + effect_columns(:net_value, rows.map(it => (it.rate_effect(), it.minutes_effect())))
}

fn margin_change_columns(rows: [Change], since: Int, costs: Costs) -> List<Column> {
  earlier = column("Margin in round {since}", rows, :earlier, line => margin_cell(line, costs))
  effects = rows.map(change => {
    of_minutes = margins.minutes_effect(change, costs) else panic("both rounds have a margin")
    (change.rate_effect(), of_minutes)
  })

  [earlier] + effect_columns(:margin, effects)
}

// Each row has the effect of its rate, and that of its minutes.
fn effect_columns(measure: Measure, effects: [(Money, Money)]) -> List<Column> {
  noun = measure.noun
  [
    Column { heading: "Effect of the rate on {noun}", cells: effects.map(it => it.0.text()) },
    Column { heading: "Effect of the minutes on {noun}", cells: effects.map(it => it.1.text()) },
    Column { heading: "Change in {noun}", cells: effects.map(it => (it.0 + it.1).text()) },
  ]
}

// A spreadsheet would take a blank for zero.
fn cost_cell(line: Line, costs: Costs) -> Text { costs.rate(line.route())?.text() else "No cost" }

fn margin_cell(line: Line, costs: Costs) -> Text {
  margins.of_line(line, costs)?.text() else "No margin"
}

fn outcome(moves: [Move], made_by: Side, measure: Measure) -> List<(Text, Text)> {
  ground = changes.ground(moves)
  [
    ("", ""),
    ("Verdict by {measure.noun}", wording.headline(ground.verdict(made_by), made_by)),
    ("Total change in {measure.noun}", ground.shift().text()),
    ("They gave by {measure.noun}", ground.partner_gave.text()),
    ("We gave by {measure.noun}", ground.we_gave.text()),
  ]
}
