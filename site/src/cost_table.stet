// A deal's costs, after the lines that lack one, to search and sort.
import fields
import extra/data_table { DataTable, FilterOption, Query }
import ../../share/terms
import ../../share/terms { Destination, Direction, Rate }
import ../../src/costing { CostList }
import ./bidi { isolate }
import ./wording

// `id` is the same for every spelling of a route.
pub data CostRow { id: Text, destination: Destination, direction: Direction, rate: Rate? }

pub CostRow is fields.Fields

pub fn CostRow.new(destination: Destination, direction: Direction, rate: Rate?) -> CostRow {
  (name, _) = terms.route(destination, direction)
  CostRow { id: "{direction.name} {name}", destination, direction, rate }
}

pub fn rows_of(list: CostList) -> List<CostRow> {
  saved = list.costs.map(cost => CostRow(cost.destination, cost.direction, cost.rate))
  list.lacking.map(it => CostRow(it.destination, it.direction, none))
    + saved.sorted_by(row => (row.direction is :outbound, row.id[..]))
}

pub type Mode = read_only | with_actions | form

// `controls` draws each row's buttons or its field, and `buttons` go above the table.
pub view CostTable(rows: List<CostRow>, mode: Mode, controls: view(CostRow), buttons: view()) {
  var query = Query { page_size: 100 }
  live directions = Direction.all.map(it => FilterOption { value: it.name, label: it.label })
  live columns = [
    data_table.column("destination", "Destination", cell_class: "wrap"),
    data_table.column("direction", "Direction", options: @directions),
    data_table.column("rate", if mode is :form { "Saved cost" } else { "Cost" }),
  ][..]
    + match mode {
      :read_only => []
      :with_actions => [data_table.actions_column("Actions", width: 180)]
      :form => [data_table.column("field", "Cost", numeric: true, has_data: false)]
    }

  live table = data_table.table(rows, row => row.id, @columns, @query, on.query: @query = value)

  <div class="costs">
    <DataTable table={@table} label="Costs" empty="No costs yet." buttons={buttons}>
      view cell(row, name) {
        match name {
          "destination" => "{isolate(row.destination)}"
          "direction" => "{row.direction.label}"
          "rate" => <span class.muted={row.rate is none}>{wording.cost(row.rate)}</span>
          else => controls(row)
        }
      }
    </DataTable>
  </div>
}
