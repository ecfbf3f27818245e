// What one correction changed, and the round that it replaced. Nothing is decided here.
import fields
import locale
import extra/data_table { Query }
import widgets/relative_time { RelativeTime }
import ../../share/changes
import ../../share/terms
import ../../share/terms { Offer }
import ../../src/history { ShownCorrection }
import ./approval_panel { ReviewLine }
import ./bidi { isolate }
import ./figures { Figure }
import ./layout { Shell }
import ./moves_table { MovesTable }
import ./round_view { Totals }
import ./terms_table { TermsTable }
import ./wording { money }

view CorrectionScreen(id: Text, entry: Text) at "/deals/{id}/corrections/{entry}" in Shell {
  live correction = await Server.history.correction(id, entry)
  live heading = "Correction of round {@correction.number}"

  <title>"{@heading}: {isolate(@correction.partner)}"</title>
  <header>
    <hgroup>
      <h1>{@heading}</h1>
      <p>
        "{isolate(@correction.partner)} · {isolate(@correction.title)} · Corrected by {isolate(@correction.by.name)} "
        <RelativeTime at={@correction.by.at} is_past={true}/>
      </p>
    </hgroup>
    <a class="button" href="/deals/{id}">"Back to the deal"</a>
  </header>
  <WhatChanged correction={@correction}/>
  <ReplacedRound correction={@correction}/>
}

// A correction isn't an offer, so it gets no verdict.
view WhatChanged(correction: ShownCorrection) {
  live was = correction.was
  live now = correction.now
  live currency = correction.currency
  live moves = changes.moves(@was.lines, @now.lines, @now.made_by)
  live others = other_changes(@was, @now)

  <article class="round corrected">
    if correction.review?.step is some(:approved) {
      <p class="alert warning">"This correction took away the round's approval."</p>
    }
    <dl class="stats">
      <Figure label="Net value before">{money(terms.net_value(@was.lines), @currency)}</Figure>
      <Figure label="Net value after">{money(terms.net_value(@now.lines), @currency)}</Figure>
    </dl>
    <section>
      <h2>"What the correction changed"</h2>
      if @moves.is_empty() and @others.is_empty() {
        <p>"The lines were only respelled, or put in another order."</p>
      }
      <MovesTable moves={@moves} currency={@currency}/>
    </section>
    if not @others.is_empty() { <OtherChanges rows={@others}/> }
  </article>
}

data OtherChange { what: Text, was: Text, now: Text }

OtherChange is fields.Fields

fn other_changes(was: Offer, now: Offer) -> List<OtherChange> {
  var rows = List<OtherChange>()
  if was.made_by != now.made_by {
    rows.push(OtherChange { what: "Made by", was: was.made_by.label, now: now.made_by.label })
  }

  if was.made_on != now.made_on {
    (from, to) = (locale.date(was.made_on), locale.date(now.made_on))
    rows.push(OtherChange { what: "Made on", was: from, now: to })
  }

  if was.note != now.note {
    rows.push(OtherChange { what: "Note", was: was.note, now: now.note })
  }

  rows
}

view OtherChanges(rows: List<OtherChange>) {
  live columns = [
    data_table.column("what", "Also changed", sortable: false),
    data_table.column("was", "Before", sortable: false, cell_class: "wrap"),
    data_table.column("now", "After", sortable: false, cell_class: "wrap"),
  ]
  live table = data_table.table(rows, row => row.what, @columns, Query {})

  <div class="other-changes">
    <data_table.Table table={@table} label="What else changed">
      view cell(row, field) {
        match field {
          "was" => <AsWritten text={row.was}/>
          "now" => <AsWritten text={row.now}/>
          else => "{row.what}"
        }
      }
    </data_table.Table>
  </div>
}

view AsWritten(text: Str) {
  if text.is_blank() {
    <em class="muted">"Blank"</em>
  } else {
    <span class="as-written">{text}</span>
  }
}

view ReplacedRound(correction: ShownCorrection) {
  live offer = correction.was

  <article class="round replaced card">
    <header>
      <hgroup>
        <h2>
          "Round {correction.number} as it stood before: {wording.whose_offer(@offer.made_by)}"
        </h2>
        <p>
          "Made on {locale.date(@offer.made_on)}, and recorded by {isolate(correction.recorded_by)}"
        </p>
      </hgroup>
      <span class="badge warning">"Replaced by a correction"</span>
    </header>
    <p class="muted">"This is only a record. Nothing can be approved or agreed from here."</p>
    if correction.review is some(review) { <ReviewLine review={review}/> }
    if not @offer.note.is_blank() { <blockquote class="note">{@offer.note}</blockquote> }
    <Totals lines={@offer.lines} currency={correction.currency}/>
    <TermsTable lines={@offer.lines} currency={correction.currency}/>
  </article>
}
