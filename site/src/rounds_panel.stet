// All of a deal's rounds, as a chart and as a list of links.
import locale
import ../../share/details { Currency }
import ../../share/terms { Side }
import ../../src/overview { Overview, Summary }
import ./figures { Effect }
import ./scale { Scale }
import ./wording

pub view RoundsPanel(deal: Overview) {
  <section class="card stack">
    <h2>"Net value and margin by round"</h2>
    if deal.rounds.size > 1 {
      <small class="muted">"Net value"</small>
      <Chart rounds={deal.rounds} currency={deal.details.currency}/>
    }
    <nav class="rounds" aria-label="Rounds">
      for summary in deal.rounds.reversed() {
        <a
          href="/deals/{deal.version.deal_id}?round={summary.number}"
          aria-label="Round {summary.number}"
          aria-current={if summary.number == deal.version.round { "page" }}
        >
          <RoundLabel summary={summary} currency={deal.details.currency}/>
        </a>
      }
    </nav>
  </section>
}

view RoundLabel(summary: Summary, currency: Currency) {
  <span class="marker {summary.made_by.name}">"{summary.number}"</span>
  <span>
    {wording.whose_offer(summary.made_by)}
    <small class="under">{locale.date(summary.made_on)}</small>
  </span>
  <span class="amounts">
    {wording.money(summary.net, currency)}
    if summary.ground is some(ground) {
      <small><Effect amount={ground.shift()} currency={currency}/></small>
    }
  </span>
  <small class="round-margin">
    if summary.margin is some(margin) {
      "Margin {wording.money(margin, currency)}"
    } else {
      "No margin"
    }
  </small>
}

// The chart is 300 by 140, and its points keep this far from the edges.
const padding_x = 14.0
const padding_y = 26.0

data Point { key number: Int, made_by: Side, x: F64, y: F64 }

fn points_of(rounds: [Summary], scale: Scale) -> List<Point> {
  step = (300.0 - 2.0 * padding_x) / F64(rounds.size - 1)
  rounds.map(round => Point {
    number: round.number,
    made_by: round.made_by,
    x: (padding_x + step * F64(round.number - 1)).round_to(1),
    y: (140.0 - padding_y - scale.share(round.net) * (140.0 - 2.0 * padding_y)).round_to(1),
  })
}

// Each side's offers have a line of their own, so the gap between the two is what's left to settle.
view Chart(rounds: List<Summary>, currency: Currency) {
  live scale = Scale.around(rounds.map(round => round.net))
  live points = points_of(rounds, @scale)

  <svg class="chart" viewBox="0 0 300 140" role="img" aria-label="A chart of the net values below">
    <path class="rule" d="M0 {padding_y}H300M0 {140.0 - padding_y}H300"/>
    <text x="0" y="11">{wording.money(@scale.high, currency)}</text>
    <text x="0" y="137">{wording.money(@scale.low, currency)}</text>
    for side in Side.all {
      own = @points.filter(point => point.made_by == side)
      for i in 1..max(1, own.size) {
        <line class={side.name} x1={own[i - 1].x} y1={own[i - 1].y} x2={own[i].x} y2={own[i].y}/>
      }
    }
    for point in @points {
      <g class={point.made_by.name}>
        <circle cx={point.x} cy={point.y} r="9"/>
        <text x={point.x} y={point.y}>"{point.number}"</text>
      </g>
    }
  </svg>
}
