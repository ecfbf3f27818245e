// A round as a spreadsheet, for someone who wants to check the sums or pass them on.
import browser
import csv
import ../../share/changes
import ../../share/changes { Change, Move }
import ../../share/costs { Costs }
import ../../share/details { Details }
import ../../share/margins
import ../../share/terms { Line, Offer, Side }
import ../../src/overview { ShownRound }
import ./wording { Measure }

pub fn download(details: Details, round: ShownRound, costs: Costs) {
  name = "{details.partner} - {details.title} - round {round.number}.csv"

  // Excel needs the first character, to read letters that aren't ASCII.
  Files.download(File(["\u{feff}{text(round, costs, details.currency.code)}"], name))
}

// There's a row for each route in either round, so each column of amounts adds up to its total.
fn text(round: ShownRound, costs: Costs, currency: Str) -> Text {
  var sheet = csv.Writer.for_people(',', [:words])
  headings: List<Text> = ["Destination", "Direction", "Minutes", "Rate", "Value to us ({currency})"]
  cost_headings: List<Text> = ["Cost", "Margin ({currency})"]
  Offer { lines, made_by, .. } = round.offer
  baseline = round.baseline else {
    sheet.write_row(headings + cost_headings)
    for line in lines {
      sheet.write_row(
        route_cells(line) + figure_cells(line) + [cost_cell(line, costs), margin_cell(line, costs)]
      )
    }

    return sheet.take_text()
  }

  comparison = margins.compare(baseline.lines, lines, made_by, costs)
  before = ["Minutes", "Rate", "Value"].map(name => "{name} in round {baseline.number}")
  var all_headings = headings + before + effect_headings(:net_value) + cost_headings
  if comparison.by_margin is not none {
    all_headings += ["Margin in round {baseline.number}"] + effect_headings(:margin)
  }

  sheet.write_row(all_headings)
  for change in changes.between(baseline.lines, lines) {
    var cells = change_cells(change)
    cells.push(cost_cell(change.line(), costs))
    cells.push(if change is :dropped(_) { "" } else { margin_cell(change.line(), costs) })
    if comparison.by_margin is not none { cells += margin_change_cells(change, costs) }
    sheet.write_row(cells)
  }

  // These keep to the first two columns, so that they're in no column's sum.
  if comparison.by_margin is some(moves) {
    rows = outcome(moves, made_by, :margin) + outcome(comparison.by_net, made_by, :net_value)
    for (label, value) in rows {
      sheet.write_row([label, value] + List.filled(all_headings.size - 2, Text("")))
    }
  }

  sheet.take_text()
}

fn effect_headings(measure: Measure) -> List<Text> {
  noun = measure.noun
  ["Effect of the rate on {noun}", "Effect of the minutes on {noun}", "Change in {noun}"]
}

fn change_cells(change: Change) -> List<Text> {
  blanks: List<Text> = ["", "", ""]
  figures = match change {
    :added(line) => figure_cells(line) + blanks
    :dropped(line) => blanks + figure_cells(line)
    :kept(was, now) => figure_cells(now) + figure_cells(was)
  }

  effects = [change.rate_effect(), change.minutes_effect(), change.effect()]
  route_cells(change.line()) + figures + effects.map(effect => effect.text())
}

fn margin_change_cells(change: Change, costs: Costs) -> List<Text> {
  earlier = match change {
    :added(_) => ""
    :dropped(was) | :kept(was, _) => margin_cell(was, costs)
  }

  of_minutes = margins.minutes_effect(change, costs) else panic("both rounds have a margin")
  effects = [change.rate_effect(), of_minutes, change.rate_effect() + of_minutes]
  [earlier] + effects.map(effect => effect.text())
}

fn outcome(moves: [Move], made_by: Side, measure: Measure) -> List<(Text, Text)> {
  ground = changes.ground(moves)
  [
    ("", ""),
    ("Verdict by {measure.noun}", wording.headline(ground.verdict(made_by), made_by)),
    ("Total change in {measure.noun}", ground.shift().text()),
    ("They gave by {measure.noun}", ground.partner_gave.text()),
    ("We gave by {measure.noun}", ground.we_gave.text()),
  ]
}

fn route_cells(line: Line) -> List<Text> { [line.destination, line.direction.label] }

fn figure_cells(line: Line) -> List<Text> {
  ["{line.minutes}", line.rate.text(), line.value().text()]
}

// A spreadsheet would take a blank for zero.
fn cost_cell(line: Line, costs: Costs) -> Text { costs.rate(line.route())?.text() else "No cost" }

fn margin_cell(line: Line, costs: Costs) -> Text {
  margins.of_line(line, costs)?.text() else "No margin"
}
