// One round: what it's worth, who gave ground in it, and its terms.
import icons { Icon }
import locale
import router
import ../../share/changes
import ../../share/details { Currency }
import ../../share/terms
import ../../share/terms { Line }
import ../../src/overview { Baseline, Overview, ShownRound }
import ./bidi { isolate }
import ./figures { Effect, Figure, VerdictBanner }
import ./moves_table { MovesTable }
import ./sheet
import ./terms_table { TermsTable }
import ./wording { money }

pub view RoundView(deal: Overview, round: ShownRound) {
  live currency = deal.details.currency
  live offer = round.offer

  <article class="round">
    <header>
      <hgroup>
        <h2>"Round {round.number}: {wording.whose_offer(@offer.made_by)}"</h2>
        <p>"Made on {locale.date(@offer.made_on)}, and recorded by {isolate(round.recorded_by)}"</p>
      </hgroup>
      <div class="row tools">
        if round.number > 2 and round.baseline is some(baseline) {
          <BaselinePicker deal={deal} number={round.number} since={baseline.number}/>
        }
        <button class="ghost" on.click={sheet.download(deal.details, round)}>
          <Icon name={icons.download}/>
          "Download"
        </button>
      </div>
    </header>
    if not @offer.note.is_blank() { <blockquote class="note">{@offer.note}</blockquote> }
    if round.baseline is some(baseline) {
      <Comparison deal={deal} round={round} baseline={baseline}/>
    } else {
      <Totals lines={@offer.lines} currency={@currency}/>
    }
    <TermsTable lines={@offer.lines} currency={@currency}/>
  </article>
}

pub view Totals(lines: List<Line>, currency: Currency) {
  <dl class="stats">
    <Figure label="Net value to us">{money(terms.net_value(lines), currency)}</Figure>
    <Figure label="They pay us">{money(terms.total(lines, :inbound), currency)}</Figure>
    <Figure label="We pay them">{money(terms.total(lines, :outbound), currency)}</Figure>
  </dl>
}

view BaselinePicker(deal: Overview, number: Int, since: Int) {
  <select
    aria-label="Compare with"
    value={since}
    on.change={router.replace("/deals/{deal.version.deal_id}?round={number}&since={value}")}
  >
    for earlier in deal.rounds.reversed() if earlier.number < number {
      <option value={earlier.number}>
        "Since round {earlier.number} ({wording.whose_offer(earlier.made_by).lower_ascii()})"
      </option>
    }
  </select>
}

view Comparison(deal: Overview, round: ShownRound, baseline: Baseline) {
  live currency = deal.details.currency
  live moves = changes.moves(baseline.lines, round.offer.lines, round.offer.made_by)
  live ground = changes.ground(@moves)
  live net = terms.net_value(round.offer.lines)
  live shift = @net - terms.net_value(baseline.lines)

  <VerdictBanner ground={@ground} made_by={round.offer.made_by} currency={@currency}/>
  <dl class="stats">
    <Figure label="Net value to us">{money(@net, @currency)}</Figure>
    <Figure label="Since round {baseline.number}">
      <Effect amount={@shift} currency={@currency}/>
    </Figure>
    <Figure label="They gave">{money(@ground.partner_gave, @currency)}</Figure>
    <Figure label="We gave">{money(@ground.we_gave, @currency)}</Figure>
  </dl>
  <OwnLastOffer deal={deal} round={round} since={baseline.number}/>
  <section>
    <h3>"What changed since round {baseline.number}"</h3>
    <MovesTable moves={@moves} currency={@currency}/>
  </section>
}

// A counteroffer usually looks worse than the offer it answers, even when its maker has come
// closer.
view OwnLastOffer(deal: Overview, round: ShownRound, since: Int) {
  live made_by = round.offer.made_by
  live last = deal.rounds.last_where(it => it.number < round.number and it.made_by == @made_by)

  if @last is some(last) and last.number != since {
    shift = terms.net_value(round.offer.lines) - last.net
    <p class="own-last muted">
      "Against "
      <a href="/deals/{deal.version.deal_id}?round={round.number}&since={last.number}">
        "{if @made_by is :us { "our" } else { "their" }} own last offer"
      </a>
      ", in round {last.number}, it's "
      <Effect amount={shift} currency={deal.details.currency}/>
      " for us."
    </p>
  }
}
