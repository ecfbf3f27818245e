// A round's lines, with a table and a total for each direction.
import fields
import extra/data_table { Query }
import ../../share/costs { Costs }
import ../../share/details { Currency }
import ../../share/margins
import ../../share/terms
import ../../share/terms { Direction, Line, Money, Rate }
import ./bidi { isolate }
import ./long_table
import ./wording { money }

data TermRow {
  id: Int,
  destination: Text,
  minutes: Int,
  rate: Rate,
  charge: Money,
  cost: Rate?,
  margin: Money?,
}

TermRow is fields.Fields

fn TermRow.new(line: Line, costs: Costs?) -> TermRow {
  Line { id, destination, minutes, rate, .. } = line
  (cost, margin): (Rate?, Money?) = match costs {
    some(known) => (known.rate(line.route()), margins.of_line(line, known))
    none => (none, none)
  }

  TermRow { id, destination, minutes, rate, charge: line.charge(), cost, margin }
}

// With no `costs`, it leaves out the columns for cost and margin.
pub view TermsTable(lines: List<Line>, currency: Currency, costs: Costs? = none) {
  for direction in Direction.all {
    <OneWay lines={lines} direction={direction} currency={currency} costs={costs}/>
  }
}

view OneWay(lines: List<Line>, direction: Direction, currency: Currency, costs: Costs?) {
  var query = Query {}
  live page_size = long_table.page_size(terms.max_lines)
  live rows = lines.filter(line => line.direction == direction).map(line => TermRow(line, costs))

  // Six fixed widths would cut the largest figures off.
  live is_fixed = costs is none
  live columns = [
    data_table.column("destination", "Destination", cell_class: "wrap"),
    data_table.column("minutes", "Minutes", width: if @is_fixed { 150 } else { none }),
    data_table.column("rate", "Rate", width: if @is_fixed { 120 } else { none }),
    data_table.column("cost", "Cost", hidden: costs is none),
    data_table.column("margin", "Margin", hidden: costs is none),
    data_table.column(
      "charge",
      "Amount",
      width: if @is_fixed { 190 } else { none },
      cell_class: "card-top",
    ),
  ]
  live table = data_table.table(
    @rows,
    row => "{row.id}",
    @columns,
    Query { ..@query, page_size: @page_size.value },
    on.query: @query = value,
  )

  <section class="terms {direction.name}">
    <h3>
      if direction is :inbound { "Calls they send us" } else { "Calls we send them" }
    </h3>
    <data_table.Table table={@table} label={direction.label} empty="No traffic in this direction.">
      view cell(row, field) {
        match field {
          "minutes" => "{row.minutes.with_commas()}"
          "rate" => "{wording.rate(row.rate)}"
          "charge" => "{money(row.charge, currency)}"
          "cost" => "{wording.cost(row.cost)}"
          "margin" => "{wording.margin(row.margin, currency)}"
          else => "{isolate(row.destination)}"
        }
      }
    </data_table.Table>
    <p class="sum">
      <span>
        if direction is :inbound { "They pay us" } else { "We pay them" }
      </span>
      <span>{money(terms.total(lines, direction), currency)}</span>
    </p>
  </section>
}
