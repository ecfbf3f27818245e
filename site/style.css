@import "stet/look";

@palette { color: #2f4b9a; gray: cool }

/* The frame */
.me { display: flex; align-items: center; gap: .5rem; color: inherit; text-decoration: none; line-height: 1.2 }
.me small, .under { display: block }
.under { color: var(--muted-foreground); font-weight: 400 }

/* Forms */
.short-form { max-width: 38rem }
.field-row { display: grid; grid-template-columns: repeat(auto-fit, minmax(9rem, 1fr)); gap: 1rem; align-items: start }

.people > li { align-items: center; gap: .5rem .75rem }

/* Signing in */
.welcome { display: grid; gap: 2rem; margin-top: 8vh }
.pitch { display: grid; gap: .5rem; justify-items: center; text-align: center; max-width: 26rem; margin-inline: auto }
.pitch > * { margin-block: 0 }
.pitch svg { width: 3rem; height: 3rem; color: var(--primary-text) }
.pitch p { color: var(--muted-foreground) }
.sign-in { width: 100%; max-width: 24rem; margin-inline: auto }
.signed-out { visibility: hidden }
.sign-in-again { width: 26rem; border: 0; background: none; box-shadow: none }
.sign-in-again[open] { display: grid; gap: 1rem }
.sign-in-again > .row { order: -1 }
.sign-in-again::backdrop { background: var(--background) }

/* Gains and losses, which are always from our side. Their signs say the same as their colors. */
:root {
  --gain: light-dark(#0b7564, #4fd1b8);
  --loss: light-dark(#b8401a, #ff9a76);
  --caution: light-dark(#96600a, #f0bb5a);
}
.gain { --tone: var(--gain) }
.loss { --tone: var(--loss) }
.misleading.gain { --tone: var(--caution) }
.amount, .worth, .tally dd, .rounds .amounts, .round .stats dd { white-space: nowrap }
.effect { color: var(--tone, inherit); font-variant-numeric: tabular-nums; white-space: nowrap }

.verdicts { display: grid; grid-template-columns: repeat(auto-fit, minmax(min(19rem, 100%), 1fr)); gap: .75rem }
.verdict {
  display: flex; gap: .875rem; padding: 1rem 1.125rem; border-radius: var(--radius);
  background: color-mix(in srgb, var(--tone, var(--muted-foreground)) 10%, var(--background));
  border: 1px solid color-mix(in srgb, var(--tone, var(--muted-foreground)) 30%, transparent);
}
.verdict svg { flex: none; width: 1.5rem; height: 1.5rem; color: var(--tone) }
.verdict strong { font-size: 1.125rem; color: var(--tone) }

/* The book */
.waiting { display: grid; grid-template-columns: repeat(auto-fill, minmax(19rem, 1fr)); gap: 1rem; padding: 0; list-style: none }
.waiting > li { display: grid; margin: 0 }
.waiting .card { display: grid; gap: .25rem; color: inherit; text-decoration: none }
.waiting .card:hover { border-color: var(--primary) }
.waiting .row { justify-content: space-between }
.measure { color: var(--muted-foreground) }
.flag { color: var(--loss); font-weight: 500 }

/* A deal */
.deal { display: grid; grid-template-columns: minmax(0, 1fr) 21rem; gap: 2rem; align-items: start }
.deal > aside, .round { display: grid; grid-template-columns: minmax(0, 1fr); gap: 1rem }
.deal > aside .card { gap: .875rem }
.deal > aside .card > * { margin-block: 0 }
.deal > aside h2 { font-size: 1rem }
.round > header { display: flex; flex-wrap: wrap; justify-content: space-between; align-items: center; gap: .75rem }
.round > * { margin-block: 0 }
.round > header h2 { font-size: 1.25rem }
.round > header select { width: auto }
.round > section { margin-top: .75rem; padding-top: 0; border-top: 0 }
.round > .stats { display: flex; flex-wrap: wrap; column-gap: 1.5rem; margin-top: .5rem }
.round > .stats > div { flex: 1 1 9rem; min-width: min-content }
.deal .terms th + th { width: 7.5rem }
.no-margin { gap: .25rem; padding: .75rem 1.125rem; border: 1px dashed var(--border); border-radius: var(--radius) }
.no-margin > *, .no-margin li { margin-block: 0 }
.no-margin ul { display: flex; flex-wrap: wrap; gap: 0 2rem; max-height: 4.5rem; overflow-y: auto; overflow-wrap: anywhere }
.terms > div { margin-bottom: 0 }
.round h3 { font-size: 1rem; margin-bottom: .25rem }
.round .stats dd { font-size: 1.3rem }
.note { padding: .125rem .875rem; border-inline-start: 3px solid var(--border); white-space: pre-wrap; overflow-wrap: anywhere }
.terms .sum { display: flex; margin: 0; justify-content: space-between; gap: 1rem; max-width: none; padding-block: .6rem; font-weight: 600; font-variant-numeric: tabular-nums }
/* The headings, the names and the bars give way, so that the figures always fit. */
.moves { container-type: inline-size }
.moves th, .moves th * { white-space: normal }
.moves tr > :nth-last-child(2) { padding-inline-start: .75rem }
.moves .wrap { min-width: 7rem }
:is(.moves, .terms) td:first-child { overflow-wrap: anywhere }
.moves .sum > td { border-bottom: 0; font-weight: 600 }
.moves .sum > td + td { text-align: end }

.approval > header { display: flex; justify-content: space-between; align-items: center }
.approval time { display: block; color: var(--muted-foreground); font-size: .875rem }
.decision { width: 30rem }
.decision form > :is(h2, p) { margin-block: 0 }

.corrected h2 { font-size: 1.25rem; margin-bottom: .25rem }
.as-written { white-space: pre-wrap; overflow-wrap: anywhere }
.replaced { margin-top: 2rem; border-style: dashed }

.track { position: relative; height: 1.25rem; min-width: clamp(2rem, 100cqi - 36rem, 11rem) }
.track > span { position: absolute }
.track .zero { inset-block: -1rem; border-left: 1px dashed var(--muted-foreground); opacity: .6 }
.track .bar { inset-block: 0; min-width: 2px; border-radius: 3px; background: var(--tone, var(--muted-foreground)); print-color-adjust: exact }

form.comment { gap: .5rem }
.comment textarea { min-height: 2.25rem }
.history { display: grid; gap: .875rem; margin: 0; padding: 0; list-style: none; font-size: .9rem }
.history > li > * { margin-block: 0 }
.history a { justify-self: start }
.history > li { display: grid; gap: .125rem; margin: 0; overflow-wrap: anywhere }

.chart { width: 100%; max-width: 26rem; font-size: 10px; fill: var(--muted-foreground) }
.chart .rule { stroke: var(--border) }
.chart line, .chart circle { stroke: var(--primary); stroke-width: 1.5 }
.chart line.partner { stroke-dasharray: 3 3 }
.chart g text { text-anchor: middle; dominant-baseline: central; font-weight: 600; fill: var(--foreground) }
.chart circle { fill: var(--card) }
.chart .us circle { fill: var(--primary) }
.chart .us text { fill: var(--primary-foreground) }

.rounds { display: grid; margin-inline: -.5rem }
.rounds > a { display: grid; grid-template-columns: auto 1fr auto; align-items: center; gap: .125rem .625rem; padding: .5rem; border-radius: var(--radius); color: inherit; text-decoration: none; line-height: 1.3 }
.rounds > a:hover, .rounds > a[aria-current] { background: var(--muted) }
.rounds .amounts { display: grid; margin-inline-start: auto; text-align: end; font-variant-numeric: tabular-nums }
.round-margin { grid-column: 2 / -1; white-space: nowrap; text-align: end; font-variant-numeric: tabular-nums }
.marker { grid-row: span 2; display: grid; place-items: center; width: 1.75rem; height: 1.75rem; border: 2px solid var(--primary); border-radius: 50%; font-size: .8rem; font-weight: 600 }
.marker.us { background: var(--primary); color: var(--primary-foreground) }

/* The editor of a round */
form.editor, form.cost-form { display: grid; grid-template-columns: minmax(0, 1fr) 19rem; gap: 1.5rem 2rem; align-items: start; max-width: none }
.editor > aside, .cost-form > aside { position: sticky; top: 4.5rem; max-height: calc(100dvh - 5.5rem); overflow-y: auto }
.editor > aside h2 { font-size: 1rem }
.editor .field-row { max-width: 26rem }
.editor .verdict { padding: .75rem; font-size: .9rem }
.editor .verdict svg { display: none }
.editor .verdict strong { font-size: 1rem }
.lines { display: grid; gap: .375rem }
.line { display: grid; grid-template-columns: minmax(0, 1fr) 8rem 7.5rem 6.5rem 8rem 2.25rem; gap: .375rem; align-items: start }
/* A field's message goes under its whole line, since the field's own column is too narrow. */
.line > .field { display: contents }
.line .field-error { order: 1; grid-column: 1 / -1; margin: 0 }
.line input, .line select { width: 100%; min-width: 0; scroll-margin-top: 5rem }
.line input[inputmode], .line.headings > :nth-child(n + 3) { text-align: end; font-variant-numeric: tabular-nums }
.line.headings { color: var(--muted-foreground); font-size: .85rem }
.worth { display: grid; align-content: center; min-height: 2.25rem; text-align: end; line-height: 1.2; font-variant-numeric: tabular-nums }
.paste { width: 38rem }
.paste textarea { min-height: 10rem; max-height: 45vh; white-space: pre; font-family: ui-monospace, monospace }
.tally { display: grid; grid-template-columns: minmax(0, 1fr) auto; gap: .375rem 1rem; align-items: baseline }
.tally dd { margin: 0; text-align: end; font-variant-numeric: tabular-nums }
.tally .net { color: var(--foreground); font-weight: 600; font-size: 1.05rem }
.tally.dropped { max-height: 10rem; overflow-y: auto; font-size: .875rem }

/* Costs */
.cost-field { display: flex; justify-content: end; gap: .25rem }
.cost-field input { width: 7.5rem; text-align: end; font-variant-numeric: tabular-nums; scroll-margin-top: 5rem }
.clashes { gap: .5rem; padding: .75rem; border: 1px solid var(--caution); border-radius: var(--radius); font-size: .9rem }
.clashes ul { max-height: 12rem; margin: 0; padding: 0; list-style: none; overflow-y: auto; overflow-wrap: anywhere }
.repricing { width: 50rem }
.repricing form { max-width: none; grid-template-columns: minmax(0, 1fr) }
.repricing form > * { margin-block: 0 }
.repricing p, .other-deals .wrap { overflow-wrap: anywhere }
@media screen { .other-deals { max-height: 45vh; overflow-y: auto } }

/* Beside the aside, a narrower window would cut off a table's figures or a line's destination. */
@media (max-width: 70rem) {
  .deal, form.editor, form.cost-form { grid-template-columns: minmax(0, 1fr) }
  .deal { gap: 1.25rem }
  .deal > aside { display: contents }
  .approval { order: -1 }
}

/* This is where data_table turns its rows into cards, which have no columns to go under. */
@media screen and (max-width: 48rem) {
  .moves .sum { display: flex; justify-content: space-between; gap: 0 1rem; padding-block: .6rem 0; border: 0 }
  .moves .sum > td { flex: none; width: auto; margin: 0 }
  .moves .sum > td:empty, .moves .sum > td::before, .moves .sum::before, .moves .sum::after { display: none }
}

@media (max-width: 46rem) {
  .line { grid-template-columns: 8rem 1fr 4rem 2.25rem; padding-block: .5rem; border-top: 1px solid var(--border) }
  .line.headings { display: none }
  .line > .destination { grid-column: 1 / 4 }
  .line > button { grid-area: 1 / 4 }
  .line [inputmode=decimal] { grid-column: 3 / 5 }
  .worth { grid-column: 1 / -1; display: flex; justify-content: end; align-items: baseline; gap: .5rem; min-height: 0 }
}

@media print {
  .tools, .comment, .approval button, .costs td button, main > header .row { display: none }
  .track { min-width: 5rem }  /* so that the last column and its total fit on the sheet */
}
