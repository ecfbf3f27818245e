// One round: what it's worth, who gave ground in it, and its terms.
import icons { Icon }
import locale
import router
import ../../share/changes
import ../../share/changes { Move }
import ../../share/costs { Costs }
import ../../share/details { Currency }
import ../../share/margins
import ../../share/terms
import ../../share/terms { Line, Money }
import ../../src/overview { Baseline, Overview, ShownRound }
import ./bidi { isolate }
import ./figures { Effect, Figure, Verdicts }
import ./moves_table { MovesTable }
import ./sheet
import ./terms_table { TermsTable }
import ./wording { Measure, money }

pub view RoundView(deal: Overview, round: ShownRound) {
  live currency = deal.details.currency
  live offer = round.offer
  live costs = Costs(deal.costs)
  live margin = margins.of_round(@offer.lines, @costs)

  <article class="round">
    <header>
      <hgroup>
        <h2>"Round {round.number}: {wording.whose_offer(@offer.made_by)}"</h2>
        <p>"Made on {locale.date(@offer.made_on)}, and recorded by {isolate(round.recorded_by)}"</p>
      </hgroup>
      <div class="row tools">
        if round.number > 2 and round.baseline is some(baseline) {
          <BaselinePicker deal={deal} number={round.number} since={baseline.number}/>
        }
        <button class="ghost" on.click={sheet.download(deal.details, round, @costs)}>
          <Icon name={icons.download}/>
          "Download"
        </button>
      </div>
    </header>
    if not @offer.note.is_blank() { <blockquote class="note">{@offer.note}</blockquote> }
    if @margin is none {
      <NoMargin lines={margins.without_cost(@offer.lines, @costs)}/>
    }
    if round.baseline is some(baseline) {
      <Comparison deal={deal} round={round} baseline={baseline} costs={@costs} margin={@margin}/>
    } else {
      <Totals lines={@offer.lines} currency={@currency} margin={@margin}/>
    }
    <TermsTable lines={@offer.lines} currency={@currency} costs={@costs}/>
  </article>
}

pub view Totals(lines: List<Line>, currency: Currency, margin: Money? = none) {
  <dl class="stats">
    if margin is some(amount) { <Figure label="Margin">{money(amount, currency)}</Figure> }
    <Figure label="Net value to us">{money(terms.net_value(lines), currency)}</Figure>
    <Figure label="They pay us">{money(terms.total(lines, :inbound), currency)}</Figure>
    <Figure label="We pay them">{money(terms.total(lines, :outbound), currency)}</Figure>
  </dl>
}

view BaselinePicker(deal: Overview, number: Int, since: Int) {
  <select
    aria-label="Compare with"
    value={since}
    on.change={router.replace("/deals/{deal.version.deal_id}?round={number}&since={value}")}
  >
    for earlier in deal.rounds.reversed() if earlier.number < number {
      <option value={earlier.number}>
        "Since round {earlier.number} ({wording.whose_offer(earlier.made_by).lower_ascii()})"
      </option>
    }
  </select>
}

// Names the lines that keep a round from having a margin.
view NoMargin(lines: List<Line>) {
  <div class="no-margin stack">
    <p>
      <strong>"This round has no margin."</strong>
      " There's no cost for {if lines.size == 1 { "this line" } else { "these {lines.size} lines" }}:"
    </p>
    <ul tabindex="0" aria-label="Lines with no cost">
      for line in lines { <li>{wording.route(line.destination, line.direction)}</li> }
    </ul>
  </div>
}

view Comparison(
  deal: Overview,
  round: ShownRound,
  baseline: Baseline,
  costs: Costs,
  margin: Money?,
) {
  live currency = deal.details.currency
  live comparison = margins.compare(baseline.lines, round.offer.lines, round.offer.made_by, costs)
  live net = terms.net_value(round.offer.lines)

  <Verdicts comparison={@comparison} made_by={round.offer.made_by} currency={@currency}/>
  if margin is some(amount) {
    <dl class="stats">
      <Figure label="Margin">{money(amount, @currency)}</Figure>
      if @comparison.by_margin is some(moves) {
        <GroundGiven moves={moves} measure={:margin} since={baseline.number} currency={@currency}/>
      }
    </dl>
    if @comparison.by_margin is none {
      <p class="muted">
        "Round {baseline.number} has no margin, so there's no comparison by margin."
      </p>
    }
  }
  <dl class="stats">
    <Figure label="Net value to us">{money(@net, @currency)}</Figure>
    <GroundGiven
      moves={@comparison.by_net}
      measure={:net_value}
      since={baseline.number}
      currency={@currency}
    />
  </dl>
  <OwnLastOffer deal={deal} round={round} since={baseline.number} margin={margin}/>
  <section>
    <h3>"What changed since round {baseline.number}"</h3>
    <MovesTable
      moves={@comparison.by_net}
      by_margin={@comparison.by_margin}
      currency={@currency}
      bar_heading="Running net value"
      effect_heading="Effect on net value"
    />
  </section>
}

view GroundGiven(moves: List<Move>, measure: Measure, since: Int, currency: Currency) {
  live ground = changes.ground(moves)

  <Figure label="{measure.title} since round {since}">
    <Effect amount={@ground.shift()} currency={currency}/>
  </Figure>
  <Figure label="They gave, by {measure.noun}">{money(@ground.partner_gave, currency)}</Figure>
  <Figure label="We gave, by {measure.noun}">{money(@ground.we_gave, currency)}</Figure>
}

// A counteroffer usually looks worse than the offer it answers, even when its maker has come
// closer.
view OwnLastOffer(deal: Overview, round: ShownRound, since: Int, margin: Money?) {
  live made_by = round.offer.made_by
  live last = deal.rounds.last_where(it => it.number < round.number and it.made_by == @made_by)

  if @last is some(last) and last.number != since {
    shift = terms.net_value(round.offer.lines) - last.net
    <p class="own-last muted">
      "Against "
      <a href="/deals/{deal.version.deal_id}?round={round.number}&since={last.number}">
        "{if @made_by is :us { "our" } else { "their" }} own last offer"
      </a>
      ", in round {last.number}, it's "
      if margin is some(now) and last.margin is some(was) {
        <Effect amount={now - was} currency={deal.details.currency}/>
        " by margin, and "
      }
      <Effect amount={shift} currency={deal.details.currency}/>
      " for us by net value."
    </p>
  }
}
