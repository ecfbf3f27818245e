// One deal, at its latest round or at an earlier one.
import locale
import ../../share/details { Currency }
import ../../src/account
import ../../src/history
import ../../src/overview { Overview, Summary }
import ./approval_panel { ApprovalPanel }
import ./deal_actions { DealActions }
import ./figures { Effect }
import ./history_panel { HistoryPanel }
import ./layout { Shell }
import ./round_view { RoundView }
import ./wording

view DealScreen(id: Text, round: Int? = none) at "/deals/{id}" in Shell {
  live deal = await Server.overview.of_deal(id, round, none)
  live entries = await Server.history.of_deal(id)
  live me = await Server.account.me()
  live details = @deal.details

  <title>"{@details.partner}: {@details.title}"</title>
  <header>
    <hgroup>
      <h1>{@details.partner}</h1>
      <p>"{@details.title} · {wording.period(@details)} · Looked after by {@deal.manager}"</p>
    </hgroup>
    if @me.allowed.has(:negotiate) and @deal.stage is not :agreed { <DealActions deal={@deal}/> }
  </header>
  <div class="deal">
    if @deal.shown is some(shown) {
      <RoundView round={shown} currency={@details.currency}/>
    } else {
      <div class="empty">
        <h2>"No rounds yet"</h2>
        <p>
          if @deal.stage is :closed {
            "The deal was closed before any offer was made."
          } else {
            "The opening offer comes first, whichever side made it."
          }
        </p>
      </div>
    }
    <aside>
      if @deal.shown is some(shown) {
        <ApprovalPanel deal={@deal} round={shown} allowed={@me.allowed}/>
      }
      if not @deal.rounds.is_empty() { <RoundList deal={@deal}/> }
      <HistoryPanel id={id} entries={@entries} may_comment={@me.allowed.has(:comment)}/>
    </aside>
  </div>
}

view RoundList(deal: Overview) {
  <section class="card stack">
    <h2>"Rounds"</h2>
    <nav class="rounds" aria-label="Rounds">
      for summary in deal.rounds.reversed() {
        <a
          href="/deals/{deal.version.deal_id}?round={summary.number}"
          aria-label="Round {summary.number}"
          aria-current={if summary.number == deal.version.round { "page" }}
        >
          <RoundLabel summary={summary} currency={deal.details.currency}/>
        </a>
      }
    </nav>
  </section>
}

view RoundLabel(summary: Summary, currency: Currency) {
  <span class="marker {summary.made_by.name}">"{summary.number}"</span>
  <span>
    {wording.whose_offer(summary.made_by)}
    <small class="under">{locale.date(summary.made_on)}</small>
  </span>
  <span class="amounts">
    {wording.money(summary.net, currency)}
    if summary.ground is some(ground) {
      <small><Effect amount={ground.shift()} currency={currency}/></small>
    }
  </span>
}
