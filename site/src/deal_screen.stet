// One deal, at its latest round or at an earlier one.
import ../../src/account
import ../../src/history
import ../../src/overview
import ./approval_panel { ApprovalPanel }
import ./bidi { isolate }
import ./deal_actions { DealActions }
import ./history_panel { HistoryPanel }
import ./layout { Shell }
import ./round_view { RoundView }
import ./rounds_panel { RoundsPanel }
import ./wording

view DealScreen(id: Text, round: Int? = none, since: Int? = none) at "/deals/{id}" in Shell {
  live deal = await Server.overview.of_deal(id, round, since)
  live entries = await Server.history.of_deal(id)
  live me = await Server.account.me()
  live details = @deal.details

  <title>"{isolate(@details.partner)}: {isolate(@details.title)}"</title>
  <header>
    <hgroup>
      <h1>{isolate(@details.partner)}</h1>
      <p>
        "{isolate(@details.title)} · {wording.period(@details)} · Looked after by {isolate(@deal.manager)}"
      </p>
    </hgroup>
    <div class="row">
      <a class="button" href="/deals/{id}/costs">"Costs"</a>
      if @me.allowed.has(:negotiate) and @deal.stage is not :agreed { <DealActions deal={@deal}/> }
    </div>
  </header>
  <div class="deal">
    if @deal.shown is some(shown) {
      <RoundView deal={@deal} round={shown}/>
    } else {
      <div class="empty">
        <h2>"No rounds yet"</h2>
        <p>
          if @deal.stage is :closed {
            "The deal was closed before any offer was made."
          } else {
            "The opening offer comes first, whichever side made it."
          }
        </p>
      </div>
    }
    <aside>
      if @deal.shown is some(shown) {
        <ApprovalPanel deal={@deal} round={shown} allowed={@me.allowed}/>
      }
      if not @deal.rounds.is_empty() { <RoundsPanel deal={@deal}/> }
      <HistoryPanel id={id} entries={@entries} may_comment={@me.allowed.has(:comment)}/>
    </aside>
  </div>
}
