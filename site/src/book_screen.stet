// The first screen, which lists every deal.
import icons { Icon }
import extra/data_table { Query }
import ../../src/account
import ../../src/deals { ListedDeal }
import ../../src/overview { Stage }
import ./bidi { isolate }
import ./deal_table { DealTable }
import ./figures { StageBadge }
import ./layout { Shell }
import ./wording

view Book(
  edit search: Text = "",
  edit filter: Text = "",
  edit sort: Text = "",
  edit page: Int = 1,
  edit page_size: Int = 25,
) at "/" in Shell {
  live me = await Server.account.me()
  live listed = await Server.deals.list()
  live waiting = @listed.filter(deal => deal.needs_me)

  <title>"Deals"</title>
  <header>
    <h1>"Deals"</h1>
    if @me.allowed.has(:negotiate) {
      <a class="button primary" href="/deals/new"><Icon name={icons.plus}/>"New deal"</a>
    }
  </header>
  if @listed.is_empty() {
    <div class="empty">
      <h2>"No deals yet"</h2>
      <p>"An account manager opens one for each negotiation, and records every offer in it."</p>
    </div>
  } else {
    if not @waiting.is_empty() { <Waiting listed={@waiting}/> }
    <DealTable
      listed={@listed}
      query={Query {
        search: @search,
        filter: @filter,
        sort: @sort,
        page: @page,
        page_size: @page_size,
      }}
      on.query={(@search, @filter, @sort, @page, @page_size) = value.parts()}
    />
  }
}

// The longest wait comes first.
view Waiting(listed: List<ListedDeal>) {
  <h2>"Waiting for you"</h2>
  <ul class="waiting">
    for deal in listed.sorted_by(deal => deal.updated) {
      latest = deal.latest else continue
      <li>
        <a class="card" href="/deals/{deal.id}">
          <span class="row">
            <strong>{isolate(deal.details.partner)}</strong> <StageBadge stage={deal.stage}/>
          </span>
          <span>
            "Round {latest.number} is worth {wording.money(latest.net, deal.details.currency)} by net value"
          </span>
          <small class="muted">{next_step(deal.stage)}</small>
        </a>
      </li>
    }
  </ul>
  <h2>"All deals"</h2>
}

table next_step(stage: Stage) -> Str {
  :awaiting_approval => "Approve it, or send it back."
  :approved          => "Mark it as agreed once the partner accepts."
  else               => "Correct it, or record a new round."
}
