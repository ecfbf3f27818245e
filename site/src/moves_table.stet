// What changed between two rounds, as a waterfall: each bar starts where the one above it ended.
import fields
import extra/data_table { Column, Query }
import ../../share/changes { Move }
import ../../share/details { Currency }
import ../../share/terms
import ../../share/terms { Money }
import ./bidi { isolate }
import ./figures { Effect }
import ./long_table
import ./scale { Scale }
import ./wording

// `from` is the sum of the effects above it.
data MoveRow {
  position: Int,
  destination: Text,
  direction: Text,
  what: Text,
  from: Money,
  effect: Money,
  on_margin: Money?,
}

MoveRow is fields.Fields

fn rows_of(moves: [Move], by_margin: List<Move>?) -> List<MoveRow> {
  var rows = List<MoveRow>()
  var from: Money = 0
  for position, move in moves {
    line = move.change.line()
    rows.push(MoveRow {
      position,
      destination: line.destination,
      direction: line.direction.label,
      what: wording.what_changed(move),
      from,
      effect: move.effect,
      on_margin: by_margin.map(same => same[position].effect),
    })

    from += move.effect
  }

  rows
}

// The order is the waterfall's, and a reader has to be able to add the rows up. So they can't be
// sorted, and they're all on one page.
const max_rows = 2 * terms.max_lines

// `by_margin` has the same moves, in the same order.
pub view MovesTable(
  moves: List<Move>,
  currency: Currency,
  by_margin: List<Move>? = none,
  bar_heading: Str = "Running total",
  effect_heading: Str = "Effect on us",
) {
  live rows = rows_of(moves, by_margin)
  live scale = Scale.around(@rows.flat_map(row => [row.from, row.from + row.effect]))
  live total = moves.sum(move => move.effect)
  live columns = [
    data_table.column("destination", "Destination", sortable: false, cell_class: "wrap"),
    data_table.column("what", "Change", sortable: false, cell_class: "wrap"),
    data_table.column("on_margin", "Effect on margin", sortable: false, hidden: by_margin is none),
    data_table.column("bar", bar_heading, cell_class: "wide-only", has_data: false),
    data_table.column(
      "effect",
      effect_heading,
      sortable: false,
      cell_class: if by_margin is none { "card-top" } else { none },
    ),
  ]
  live page_size = long_table.page_size(max_rows)
  live table = data_table.table(@rows, row => "{row.position}", @columns, Query {
    page_size: @page_size.value,
  })

  <div class="moves">
    <data_table.Table table={@table} label="What changed" empty="No line has changed.">
      view body() {
        <data_table.Rows table={@table}>
          view row(index, row) {
            <data_table.TableRow table={@table} index={index} row={row}>
              view cell(record, field) {
                <Cell row={record} field={field} scale={@scale} currency={currency}/>
              }
            </data_table.TableRow>
          }
        </data_table.Rows>
        if by_margin is some(same) {
          <Total label="Change in margin" under="on_margin" columns={@table.visible_columns}>
            <Effect amount={same.sum(move => move.effect)} currency={currency}/>
          </Total>
        }
        <Total label="Change in net value" under="effect" columns={@table.visible_columns}>
          <Effect amount={@total} currency={currency}/>
        </Total>
      }
    </data_table.Table>
  </div>
}

view Cell(row: MoveRow, field: Str, scale: Scale, currency: Currency) {
  match field {
    "destination" => {
      {isolate(row.destination)}
      <small class="under">{row.direction}</small>
    }
    "bar" => <Bar from={row.from} effect={row.effect} scale={scale}/>
    "effect" => <Effect amount={row.effect} currency={currency}/>
    "on_margin" => if row.on_margin is some(effect) {
      <Effect amount={effect} currency={currency}/>
    }
    else => "{row.what}"
  }
}

// This is a row of the table, so that it stays under its column at any width.
view Total(label: Str, under: Str, columns: List<Column>, children: view()) {
  <tr class="sum">
    <td role="rowheader" colspan="2">{label}</td>
    for column in columns[2..] key column.field {
      <td>
        if column.field == under { children() }
      </td>
    }
  </tr>
}

view Bar(from: Money, effect: Money, scale: Scale) {
  live left = scale.share(min(from, from + effect))
  live right = scale.share(max(from, from + effect))

  <div class="track" aria-hidden="true">
    <span class="zero" style.left="{percent(scale.share(0))}%"></span>
    <span
      class="bar"
      class.gain={effect > 0}
      class.loss={effect < 0}
      style.left="{percent(@left)}%"
      style.width="{percent(@right - @left)}%"
    ></span>
  </div>
}

fn percent(share: F64) -> F64 { (100.0 * share).round_to(1) }
