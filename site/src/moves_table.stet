// What changed between two rounds, as a waterfall: each bar starts where the one above it ended.
import fields
import extra/data_table { Query }
import ../../share/changes { Move }
import ../../share/details { Currency }
import ../../share/terms
import ../../share/terms { Money }
import ./figures { Effect }
import ./wording

// `from` is the sum of the effects above it.
data MoveRow {
  position: Int,
  destination: Text,
  direction: Text,
  what: Text,
  from: Money,
  effect: Money,
}

MoveRow is fields.Fields

fn rows_of(moves: [Move]) -> List<MoveRow> {
  var rows = List<MoveRow>()
  var from: Money = 0
  for position, move in moves {
    line = move.change.line()
    rows.push(MoveRow {
      position,
      destination: line.destination,
      direction: line.direction.label,
      what: wording.what_changed(move),
      from,
      effect: move.effect,
    })

    from += move.effect
  }

  rows
}

// The amounts at the two edges of the drawing.
data Span { low: Money, high: Money }

fn span_of(rows: [MoveRow]) -> Span {
  ends = rows.map(row => row.from + row.effect)
  Span { low: min(0, ends.min() else 0), high: max(0, ends.max() else 0) }
}

fn Span.percent(self, amount: Money) -> F64 {
  if @high == @low { return 50.0 }
  100.0 * F64((amount - @low).units) / F64((@high - @low).units)
}

// The order is the waterfall's, and a reader has to be able to add the rows up. So they can't be
// sorted, and they're all on one page.
const every_row = Query { page_size: 2 * terms.max_lines }

pub view MovesTable(moves: List<Move>, currency: Currency) {
  live rows = rows_of(moves)
  live span = span_of(@rows)
  live total = moves.sum(move => move.effect)
  live columns = [
    data_table.column("destination", "Destination", sortable: false, cell_class: "wrap"),
    data_table.column("what", "Change", sortable: false, cell_class: "wrap"),
    data_table.column("bar", "Running total", cell_class: "wide-only", has_data: false),
    data_table.column("effect", "Effect on us", sortable: false, cell_class: "card-top"),
  ]
  live table = data_table.table(@rows, row => "{row.position}", @columns, every_row)

  <div class="moves">
    <data_table.Table table={@table} label="What changed" empty="No line has changed.">
      view cell(row, field) {
        match field {
          "destination" => {
            {row.destination}
            <small class="under">{row.direction}</small>
          }
          "bar" => <Bar from={row.from} effect={row.effect} span={@span}/>
          "effect" => <Effect amount={row.effect} currency={currency}/>
          else => "{row.what}"
        }
      }
    </data_table.Table>
    <p class="sum">
      <span>"Change in net value"</span>
      <Effect amount={@total} currency={currency}/>
    </p>
  </div>
}

view Bar(from: Money, effect: Money, span: Span) {
  live left = span.percent(min(from, from + effect))
  live right = span.percent(max(from, from + effect))

  <div class="track" aria-hidden="true">
    <span class="zero" style.left="{span.percent(0).round_to(1)}%"></span>
    <span
      class="bar"
      class.gain={effect > 0}
      class.loss={effect < 0}
      style.left="{@left.round_to(1)}%"
      style.width="{(@right - @left).round_to(1)}%"
    ></span>
  </div>
}
