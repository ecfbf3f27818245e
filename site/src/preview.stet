// What the round that's being typed would come to.
import editing { Draft }
import ../../share/costs { Costs }
import ../../share/details { Currency }
import ../../share/margins
import ../../share/terms
import ../../share/terms { Line, Offer, Side }
import ../../src/overview { Overview }
import ./bidi { isolate }
import ./figures { Effect, Verdicts }
import ./wording { money }

pub view Preview(offer: Draft<Offer>, before: List<Line>?, deal: Overview) {
  live lines = offer.lines.filter_map(line => line.value())
  live costs = Costs(deal.costs)
  live currency = deal.details.currency

  <h2>"As it stands"</h2>

  // A figure that left out an unfinished line would look like a real one, so there's none.
  if @lines.size < offer.lines.size or @lines.is_empty() {
    <p class="muted">"The round is valued once every line is filled in."</p>
  } else if terms.first_repeat(@lines) is some(line) {
    <p class="alert warning">
      "{isolate(line.destination)} is listed twice in the same direction."
    </p>
  } else {
    <dl class="tally">
      <dt>"They pay us"</dt>
      <dd>{money(terms.total(@lines, :inbound), @currency)}</dd>
      <dt>"We pay them"</dt>
      <dd>{money(terms.total(@lines, :outbound), @currency)}</dd>
      <dt class="net">"Net value to us"</dt>
      <dd class="net">{money(terms.net_value(@lines), @currency)}</dd>
    </dl>
    <Margin lines={@lines} costs={@costs} currency={@currency}/>
    if before is some(old_lines) and offer.made_by.value() is some(made_by) {
      <Outcome
        before={old_lines}
        after={@lines}
        made_by={made_by}
        costs={@costs}
        currency={@currency}
      />
    }
  }
}

view Margin(lines: List<Line>, costs: Costs, currency: Currency) {
  live margin = margins.of_round(lines, costs)

  if @margin is some(amount) {
    <dl class="tally">
      <dt class="net">"Margin"</dt>
      <dd class="net">{money(amount, currency)}</dd>
    </dl>
  } else {
    lacking = margins.without_cost(lines, costs)
    first = lacking.first() else return
    others = if lacking.size > 1 { " and {lacking.size - 1} more" } else { "" }
    <p class="muted">
      "No margin, as there's no cost for {wording.route(first.destination, first.direction)}{others}."
    </p>
  }
}

view Outcome(
  before: List<Line>,
  after: List<Line>,
  made_by: Side,
  costs: Costs,
  currency: Currency,
) {
  live comparison = margins.compare(before, after, made_by, costs)

  <Verdicts comparison={@comparison} made_by={made_by} currency={currency}/>
  if @comparison.by_net.any(move => move.cause is :dropped) {
    <dl class="tally dropped">
      for i, move in @comparison.by_net if move.cause is :dropped key i {
        <dt>"{isolate(move.change.line().destination)} is dropped"</dt>
        <dd>
          if @comparison.by_margin is some(same) {
            <div><Effect amount={same[i].effect} currency={currency}/> " by margin"</div>
          }
          <div><Effect amount={move.effect} currency={currency}/> " by net value"</div>
        </dd>
      }
    </dl>
  }
}
