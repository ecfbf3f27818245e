// The first screen, which lists every deal.
import fields
import icons { Icon }
import extra/data_table { DataTable }
import widgets/relative_time { RelativeTime }
import ../../src/account
import ../../src/deals { ListedDeal }
import ./layout { Shell }

view Book() at "/" in Shell {
  live me = await Server.account.me()
  live listed = await Server.deals.list()

  <title>"Deals"</title>
  <header>
    <h1>"Deals"</h1>
    if @me.allowed.has(:negotiate) {
      <a class="button primary" href="/deals/new"><Icon name={icons.plus}/>"New deal"</a>
    }
  </header>
  if @listed.is_empty() {
    <div class="empty">
      <h2>"No deals yet"</h2>
      <p>"An account manager opens one for each negotiation, and records every offer in it."</p>
    </div>
  } else {
    <DealTable listed={@listed}/>
  }
}

// The table sorts and searches by these fields.
data BookRow { id: Text, partner: Text, title: Text, manager: Text, updated: Moment }

BookRow is fields.Fields

fn BookRow.new(deal: ListedDeal) -> BookRow {
  BookRow {
    id: deal.id,
    partner: deal.details.partner,
    title: deal.details.title,
    manager: deal.manager,
    updated: deal.updated,
  }
}

view DealTable(listed: List<ListedDeal>) {
  live columns = [
    data_table.column("partner", "Partner", also_shows: ["title"]),
    data_table.column("manager", "Manager", filter: true),
    data_table.column("updated", "Updated"),
  ]
  live rows = listed.map(deal => BookRow(deal))
  live table = data_table.table(@rows, row => row.id, @columns, default_sort: "-updated")

  <DataTable table={@table} label="Deals">
    view cell(row, field) {
      match field {
        "partner" => {
          <a class="row-link" href="/deals/{row.id}">{row.partner}</a>
          <small class="under">{row.title}</small>
        }
        "updated" => <RelativeTime at={row.updated} is_past={true}/>
        else => "{@table.cell_text(row, field)}"
      }
    }
  </DataTable>
}
