// What one change of costs did. Nothing is decided here.
import fields
import extra/data_table { DataTable, Query }
import widgets/relative_time { RelativeTime }
import ../../share/costs { CostChange }
import ../../share/terms { Rate }
import ../../src/history
import ./bidi { isolate }
import ./figures { Figure }
import ./layout { Shell }
import ./wording

view CostChangeScreen(id: Text, entry: Text) at "/deals/{id}/cost-changes/{entry}" in Shell {
  live change = await Server.history.cost_change(id, entry)
  live currency = @change.now.currency
  live number = @change.now.number

  <title>"Change of costs: {isolate(@change.partner)}"</title>
  <header>
    <hgroup>
      <h1>"Change of costs"</h1>
      <p>
        "{isolate(@change.partner)} · {isolate(@change.title)} · Costs in {@currency.code} a minute · Changed by {isolate(@change.by.name)} "
        <RelativeTime at={@change.by.at} is_past={true}/>
      </p>
    </hgroup>
    <a class="button" href="/deals/{id}">"Back to the deal"</a>
  </header>
  <article class="round">
    if @change.lost_approval {
      <p class="alert warning">"This change took away round {@number}'s approval."</p>
    } else {
      <p class="muted">"No approval was lost."</p>
    }
    if @number > 0 {
      <dl class="stats">
        <Figure label="Round {@number}'s margin before">
          {wording.margin(@change.was.margin, @currency)}
        </Figure>
        <Figure label="Round {@number}'s margin after">
          {wording.margin(@change.now.margin, @currency)}
        </Figure>
      </dl>
    }
    <ChangeTable changes={@change.costs}/>
  </article>
}

data ChangeRow { destination: Text, direction: Text, was: Rate?, now: Rate? }

ChangeRow is fields.Fields

view ChangeTable(changes: List<CostChange>) {
  var query = Query { page_size: 100 }
  live rows = changes.map(it => ChangeRow {
    destination: it.destination,
    direction: it.direction.label,
    was: it.was,
    now: it.now,
  })

  live columns = [
    data_table.column("destination", "Destination", cell_class: "wrap"),
    data_table.column("direction", "Direction"),
    data_table.column("was", "Old cost"),
    data_table.column("now", "New cost"),
  ]
  live table = data_table.table(
    @rows,
    row => "{row.direction} {row.destination}",
    @columns,
    @query,
    default_sort: "destination",
    on.query: @query = value,
  )

  <DataTable table={@table} label="Changed costs">
    view cell(row, field) {
      match field {
        "destination" => "{isolate(row.destination)}"
        "was" => "{wording.cost(row.was)}"
        "now" => "{wording.cost(row.now)}"
        else => "{row.direction}"
      }
    }
  </DataTable>
}
