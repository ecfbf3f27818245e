// A round as a spreadsheet, for someone who wants to check the sums or pass them on.
import browser
import csv
import ../../share/changes
import ../../share/changes { Change }
import ../../share/details { Details }
import ../../share/terms { Line }
import ../../src/overview { ShownRound }

pub fn download(details: Details, round: ShownRound) {
  name = "{details.partner} - {details.title} - round {round.number}.csv"

  // Excel needs the first character, to read letters that aren't ASCII.
  Files.download(File(["\u{feff}{text(round, details.currency.code)}"], name))
}

// There's a row for each route in either round, so each column of amounts adds up to its total.
fn text(round: ShownRound, currency: Str) -> Text {
  var sheet = csv.Writer.for_people(',', [:words])
  headings: List<Text> = ["Destination", "Direction", "Minutes", "Rate", "Value to us ({currency})"]
  if round.baseline is some(baseline) {
    before = ["Minutes", "Rate", "Value"].map(name => "{name} in round {baseline.number}")
    sheet.write_row(headings + before + ["Effect of the rate", "Effect of the minutes", "Change"])
    for change in changes.between(baseline.lines, round.offer.lines) {
      sheet.write_row(change_cells(change))
    }
  } else {
    sheet.write_row(headings)
    for line in round.offer.lines { sheet.write_row(route_cells(line) + figure_cells(line)) }
  }

  sheet.take_text()
}

fn change_cells(change: Change) -> List<Text> {
  blanks: List<Text> = ["", "", ""]
  figures = match change {
    :added(line) => figure_cells(line) + blanks
    :dropped(line) => blanks + figure_cells(line)
    :kept(was, now) => figure_cells(now) + figure_cells(was)
  }

  effects = [change.rate_effect(), change.minutes_effect(), change.effect()]
  route_cells(change.line()) + figures + effects.map(effect => effect.text())
}

fn route_cells(line: Line) -> List<Text> { [line.destination, line.direction.label] }

fn figure_cells(line: Line) -> List<Text> {
  ["{line.minutes}", line.rate.text(), line.value().text()]
}
