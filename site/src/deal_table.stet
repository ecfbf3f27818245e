// Every deal, with its latest round, to sort, search and filter.
import fields
import extra/data_table { DataTable, FilterOption, Query }
import widgets/relative_time { RelativeTime }
import ../../share/changes { Ground }
import ../../share/details { Currency }
import ../../share/terms { Money, Side }
import ../../src/deals { ListedDeal }
import ../../src/overview { Stage, Summary }
import ./bidi { isolate }
import ./figures { Effect, StageBadge }
import ./wording

data BookRow {
  id: Text,
  partner: Text,
  title: Text,
  stage: Stage,
  round: Int?,
  verdict: Text,
  is_misleading: Bool,
  is_compared: Bool,
  margin_verdict: Text?,
  is_margin_misleading: Bool,
  margin: Money?,
  shift: Money?,
  net: Money?,
  currency: Currency,
  manager: Text,
  updated: Moment,
}

BookRow is fields.Fields

fn BookRow.new(deal: ListedDeal) -> BookRow {
  BookRow {
    id: deal.id,
    partner: deal.details.partner,
    title: deal.details.title,
    stage: deal.stage,
    round: deal.latest?.number,
    verdict: deal.latest.map(verdict_on) else "",
    is_misleading: deal.latest is some(latest)
      and latest.ground is some(ground)
      and ground.is_misleading(latest.made_by),
    is_compared: deal.latest?.ground is not none,
    margin_verdict: if deal.latest is some(latest) {
      latest.ground_by_margin.map(it => headline(it, latest.made_by))
    } else {
      none
    },
    is_margin_misleading: deal.latest is some(latest)
      and latest.ground_by_margin is some(ground)
      and ground.is_misleading(latest.made_by),
    margin: deal.latest?.margin,
    shift: deal.latest?.ground.map(ground => ground.shift()),
    net: deal.latest?.net,
    currency: deal.details.currency,
    manager: isolate(deal.manager),
    updated: deal.updated,
  }
}

fn verdict_on(round: Summary) -> Text {
  ground = round.ground else return wording.whose_offer(round.made_by)
  headline(ground, round.made_by)
}

fn headline(ground: Ground, made_by: Side) -> Text {
  wording.headline(ground.verdict(made_by), made_by)
}

pub view DealTable(listed: List<ListedDeal>, query: Query, on.query: Query) {
  live stages = Stage.all.map(stage => FilterOption { value: stage.name, label: stage.label })
  live columns = [
    data_table.column("partner", "Partner", cell_class: "wrap", also_shows: ["title"]),
    data_table.column("stage", "Stage", options: @stages, cell_class: "card-top"),
    data_table.column("verdict", "Latest round", cell_class: "wrap", also_shows: [
      "margin_verdict",
    ]),
    data_table.column("margin", "Margin"),
    data_table.column("shift", "Net change"),
    data_table.column("net", "Net value"),
    data_table.column("manager", "Manager", filter: true),
    data_table.column("updated", "Updated", cell_class: "wide-only"),
  ]
  live rows = listed.map(deal => BookRow(deal))
  live table = data_table.table(
    @rows,
    row => row.id,
    @columns,
    query,
    default_sort: "-updated",
    on.query: on.query(value),
  )

  <DataTable table={@table} label="Deals">
    view cell(row, field) { <Cell row={row} field={field}/> }
  </DataTable>
}

view Cell(row: BookRow, field: Str) {
  match field {
    "partner" => {
      <a class="row-link" href="/deals/{row.id}">{isolate(row.partner)}</a>
      <small class="under">{isolate(row.title)}</small>
    }
    "stage" => <StageBadge stage={row.stage}/>
    "verdict" => {
      number = row.round else return
      if row.margin_verdict is some(verdict) {
        <div>
          <span class.flag={row.is_margin_misleading}>{verdict}</span>
          <small class="measure">" by margin"</small>
        </div>
      }
      <span class.flag={row.is_misleading}>{row.verdict}</span>
      if row.is_compared { <small class="measure">" by net value"</small> }
      <small class="under">"Round {number}"</small>
    }
    "margin" => if row.round is not none { "{wording.margin(row.margin, row.currency)}" }
    "shift" => if row.shift is some(shift) { <Effect amount={shift} currency={row.currency}/> }
    "net" => if row.net is some(net) { "{wording.money(net, row.currency)}" }
    "updated" => <RelativeTime at={row.updated} is_past={true}/>
    else => "{row.manager}"
  }
}
