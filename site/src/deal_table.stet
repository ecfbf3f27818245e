// Every deal, with its latest round, to sort, search and filter.
import fields
import extra/data_table { DataTable, FilterOption, Query }
import widgets/relative_time { RelativeTime }
import ../../share/changes { Ground }
import ../../share/details { Currency }
import ../../share/terms { Money }
import ../../src/deals { ListedDeal }
import ../../src/overview { Stage }
import ./bidi { isolate }
import ./figures { Effect, StageBadge }
import ./wording { Measure }

// The latest round's verdict, by one measure.
data ShownVerdict { headline: Text, is_misleading: Bool }

fn verdict_on(given: Ground?, deal: ListedDeal) -> ShownVerdict? {
  (ground, made_by) = (try given, try deal.latest?.made_by)
  ShownVerdict {
    headline: wording.headline(ground.verdict(made_by), made_by),
    is_misleading: ground.is_misleading(made_by),
  }
}

data BookRow {
  id: Text,
  partner: Text,
  title: Text,
  stage: Stage,
  round: Int?,
  by_margin: ShownVerdict?,
  by_net: ShownVerdict?,

  // What its column sorts by: the headline by net value, or else whose offer a first round is.
  verdict: Text,
  margin: Money?,
  shift: Money?,
  net: Money?,
  currency: Currency,
  manager: Text,
  updated: Moment,
}

BookRow is fields.Fields

fn BookRow.new(deal: ListedDeal) -> BookRow {
  by_margin = verdict_on(deal.latest?.ground_by_margin, deal)
  by_net = verdict_on(deal.latest?.ground, deal)
  whose_offer = if deal.latest is some(round) { wording.whose_offer(round.made_by) } else { "" }
  BookRow {
    id: deal.id,
    partner: deal.details.partner,
    title: deal.details.title,
    stage: deal.stage,
    round: deal.latest?.number,
    by_margin,
    by_net,
    verdict: by_net?.headline else whose_offer,
    margin: deal.latest?.margin,
    shift: deal.latest?.ground.map(ground => ground.shift()),
    net: deal.latest?.net,
    currency: deal.details.currency,
    manager: isolate(deal.manager),
    updated: deal.updated,
  }
}

pub view DealTable(listed: List<ListedDeal>, query: Query, on.query: Query) {
  live stages = Stage.all.map(stage => FilterOption { value: stage.name, label: stage.label })
  live columns = [
    data_table.column("partner", "Partner", cell_class: "wrap", also_shows: ["title"]),
    data_table.column("stage", "Stage", options: @stages, cell_class: "card-top"),
    data_table.column("verdict", "Latest round", cell_class: "wrap", also_shows: [
      "by_margin.headline",
    ]),
    data_table.column("margin", "Margin"),
    data_table.column("shift", "Net change"),
    data_table.column("net", "Net value"),
    data_table.column("manager", "Manager", filter: true),
    data_table.column("updated", "Updated", cell_class: "wide-only"),
  ]
  live rows = listed.map(deal => BookRow(deal))
  live table = data_table.table(
    @rows,
    row => row.id,
    @columns,
    query,
    default_sort: "-updated",
    on.query: on.query(value),
  )

  <DataTable table={@table} label="Deals">
    view cell(row, field) { <Cell row={row} field={field}/> }
  </DataTable>
}

view Cell(row: BookRow, field: Str) {
  match field {
    "partner" => {
      <a class="row-link" href="/deals/{row.id}">{isolate(row.partner)}</a>
      <small class="under">{isolate(row.title)}</small>
    }
    "stage" => <StageBadge stage={row.stage}/>
    "verdict" => {
      number = row.round else return
      if row.by_margin is some(verdict) {
        <div><VerdictLine verdict={verdict} measure={:margin}/></div>
      }
      if row.by_net is some(verdict) {
        <VerdictLine verdict={verdict} measure={:net_value}/>
      } else {
        <span>{row.verdict}</span>
      }
      <small class="under">"Round {number}"</small>
    }
    "margin" => if row.round is not none { "{wording.margin(row.margin, row.currency)}" }
    "shift" => if row.shift is some(shift) { <Effect amount={shift} currency={row.currency}/> }
    "net" => if row.net is some(net) { "{wording.money(net, row.currency)}" }
    "updated" => <RelativeTime at={row.updated} is_past={true}/>
    else => "{row.manager}"
  }
}

view VerdictLine(verdict: ShownVerdict, measure: Measure) {
  <span class.flag={verdict.is_misleading}>{verdict.headline}</span>
  <small class="measure">" by {measure.noun}"</small>
}
