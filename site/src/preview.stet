// What the round that's being typed would come to.
import editing { Draft }
import ../../share/changes
import ../../share/details { Currency }
import ../../share/terms
import ../../share/terms { Line, Offer, Side }
import ./bidi { isolate }
import ./figures { Effect, VerdictBanner }
import ./wording { money }

pub view Preview(offer: Draft<Offer>, before: List<Line>?, currency: Currency) {
  live lines = offer.lines.filter_map(line => line.value())

  <h2>"As it stands"</h2>

  // A figure that left out an unfinished line would look like a real one, so there's none.
  if @lines.size < offer.lines.size or @lines.is_empty() {
    <p class="muted">"The round is valued once every line is filled in."</p>
  } else if terms.first_repeat(@lines) is some(line) {
    <p class="alert warning">
      "{isolate(line.destination)} is listed twice in the same direction."
    </p>
  } else {
    <dl class="tally">
      <dt>"They pay us"</dt>
      <dd>{money(terms.total(@lines, :inbound), currency)}</dd>
      <dt>"We pay them"</dt>
      <dd>{money(terms.total(@lines, :outbound), currency)}</dd>
      <dt class="net">"Net value to us"</dt>
      <dd class="net">{money(terms.net_value(@lines), currency)}</dd>
    </dl>
    if before is some(old_lines) and offer.made_by.value() is some(made_by) {
      <Outcome before={old_lines} after={@lines} made_by={made_by} currency={currency}/>
    }
  }
}

view Outcome(before: List<Line>, after: List<Line>, made_by: Side, currency: Currency) {
  live moves = changes.moves(before, after, made_by)
  live dropped = @moves.filter(move => move.cause is :dropped)

  <VerdictBanner ground={changes.ground(@moves)} made_by={made_by} currency={currency}/>
  if not @dropped.is_empty() {
    <dl class="tally dropped">
      for i, move in @dropped key i {
        <dt>"{isolate(move.change.line().destination)} is dropped"</dt>
        <dd><Effect amount={move.effect} currency={currency}/></dd>
      }
    </dl>
  }
}
