// Every deal, with its latest round, to sort, search and filter.
import fields
import extra/data_table { DataTable, FilterOption, Query }
import widgets/relative_time { RelativeTime }
import ../../share/details { Currency }
import ../../share/terms { Money }
import ../../src/deals { ListedDeal }
import ../../src/overview { Stage, Summary }
import ./bidi { isolate }
import ./figures { Effect, StageBadge }
import ./wording

data BookRow {
  id: Text,
  partner: Text,
  title: Text,
  stage: Stage,
  round: Int?,
  verdict: Text,
  is_misleading: Bool,
  shift: Money?,
  net: Money?,
  currency: Currency,
  manager: Text,
  updated: Moment,
}

BookRow is fields.Fields

fn BookRow.new(deal: ListedDeal) -> BookRow {
  BookRow {
    id: deal.id,
    partner: deal.details.partner,
    title: deal.details.title,
    stage: deal.stage,
    round: deal.latest?.number,
    verdict: deal.latest.map(verdict_on) else "",
    is_misleading: deal.latest is some(latest)
      and latest.ground is some(ground)
      and ground.is_misleading(latest.made_by),
    shift: deal.latest?.ground.map(ground => ground.shift()),
    net: deal.latest?.net,
    currency: deal.details.currency,
    manager: isolate(deal.manager),
    updated: deal.updated,
  }
}

fn verdict_on(round: Summary) -> Text {
  ground = round.ground else return wording.whose_offer(round.made_by)
  wording.headline(ground.verdict(round.made_by), round.made_by)
}

pub view DealTable(listed: List<ListedDeal>, query: Query, on.query: Query) {
  live stages = Stage.all.map(stage => FilterOption { value: stage.name, label: stage.label })
  live columns = [
    data_table.column("partner", "Partner", cell_class: "wrap", also_shows: ["title"]),
    data_table.column("stage", "Stage", options: @stages, cell_class: "card-top"),
    data_table.column("verdict", "Latest round", cell_class: "wrap"),
    data_table.column("shift", "Change"),
    data_table.column("net", "Net value"),
    data_table.column("manager", "Manager", filter: true),
    data_table.column("updated", "Updated", cell_class: "wide-only"),
  ]
  live rows = listed.map(deal => BookRow(deal))
  live table = data_table.table(
    @rows,
    row => row.id,
    @columns,
    query,
    default_sort: "-updated",
    on.query: on.query(value),
  )

  <DataTable table={@table} label="Deals">
    view cell(row, field) { <Cell row={row} field={field}/> }
  </DataTable>
}

view Cell(row: BookRow, field: Str) {
  match field {
    "partner" => {
      <a class="row-link" href="/deals/{row.id}">{isolate(row.partner)}</a>
      <small class="under">{isolate(row.title)}</small>
    }
    "stage" => <StageBadge stage={row.stage}/>
    "verdict" => {
      number = row.round else return
      <span class.flag={row.is_misleading}>{row.verdict}</span>
      <small class="under">"Round {number}"</small>
    }
    "shift" => if row.shift is some(shift) { <Effect amount={shift} currency={row.currency}/> }
    "net" => if row.net is some(net) { "{wording.money(net, row.currency)}" }
    "updated" => <RelativeTime at={row.updated} is_past={true}/>
    else => "{row.manager}"
  }
}
