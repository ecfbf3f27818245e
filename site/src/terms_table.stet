// A round's lines, with a table and a total for each direction.
import fields
import extra/data_table { Query }
import ../../share/details { Currency }
import ../../share/terms
import ../../share/terms { Direction, Line, Money, Rate }
import ./bidi { isolate }
import ./wording { money }

data TermRow { id: Int, destination: Text, minutes: Int, rate: Rate, charge: Money }

TermRow is fields.Fields

fn TermRow.new(line: Line) -> TermRow {
  Line { id, destination, minutes, rate, .. } = line
  TermRow { id, destination, minutes, rate, charge: line.charge() }
}

pub view TermsTable(lines: List<Line>, currency: Currency) {
  for direction in Direction.all {
    <OneWay lines={lines} direction={direction} currency={currency}/>
  }
}

view OneWay(lines: List<Line>, direction: Direction, currency: Currency) {
  var query = Query { page_size: terms.max_lines }
  live rows = lines.filter(line => line.direction == direction).map(line => TermRow(line))
  live columns = [
    data_table.column("destination", "Destination", cell_class: "wrap"),
    data_table.column("minutes", "Minutes", width: 150),
    data_table.column("rate", "Rate", width: 120),
    data_table.column("charge", "Amount", width: 190, cell_class: "card-top"),
  ]
  live table =
    data_table.table(@rows, row => "{row.id}", @columns, @query, on.query: @query = value)

  <section class="terms {direction.name}">
    <h3>
      if direction is :inbound { "Calls they send us" } else { "Calls we send them" }
    </h3>
    <data_table.Table table={@table} label={direction.label} empty="No traffic in this direction.">
      view cell(row, field) {
        match field {
          "minutes" => "{row.minutes.with_commas()}"
          "rate" => "{wording.rate(row.rate)}"
          "charge" => "{money(row.charge, currency)}"
          else => "{isolate(row.destination)}"
        }
      }
    </data_table.Table>
    <p class="sum">
      <span>
        if direction is :inbound { "They pay us" } else { "We pay them" }
      </span>
      <span>{money(terms.total(lines, direction), currency)}</span>
    </p>
  </section>
}
