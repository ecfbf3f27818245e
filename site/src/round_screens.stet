// The screens on which an account manager records a round, or corrects one. Their two forms are
// made of the same parts, but can't be one view: a form has to declare its own draft, and have its
// Autosave in its own markup.
import drafts
import editing { Draft }
import locale
import router
import ../../share/terms { Offer }
import ../../src/overview { Overview, ShownRound }
import ../../src/rounds
import ./bidi { isolate }
import ./layout { IgnoreEnter, SaveOrCancel, Shell }
import ./change_notice { ChangeNotice }
import ./deciding
import ./offer_fields { OfferFields, format_figures }
import ./preview { Preview }

view RecordRound(id: Text) at "/deals/{id}/record" in Shell {
  live deal = await Server.overview.of_deal(id, none, none)
  live decision = deciding.decision_on(@deal.version)
  live number = @deal.version.round + 1
  live previous = @deal.shown?.offer
  var today = locale.local_date(Clock.now())

  // A counteroffer starts as the round that it answers, since most of its lines are the same.
  var draft = Draft<Offer>.blank().preset((edit offer) => {
    if @today is some(day) { offer.made_on.set(day) }
    offer.made_by.set(if @previous?.made_by == :us { :partner } else { :us })
    offer.lines.set(@previous?.lines else [])
    format_figures(edit offer)
  })

  <Heading deal={@deal} title="Record round {@number}"/>
  <ChangeNotice stage={@deal.stage} if_approved="A new round needs an approval of its own."/>
  <form
    class="editor"
    edits={edit @draft}
    key={id}
    on.submit={
      await Server.rounds.record(@decision.seen, form) catch e { @decision.fail_with(e) }
      form.reset()
      router.replace("/deals/{id}")
    }
  >
    <IgnoreEnter/>
    <OfferFields offer={edit @draft} before={@previous?.lines} currency={@deal.details.currency}/>
    <aside class="card stack">
      <Preview offer={@draft} before={@previous?.lines} deal={@deal}/>
      <drafts.Autosave name="new round"/>
      <SaveOrCancel save="Save the round" back_to="/deals/{id}"/>
    </aside>
  </form>
}

view CorrectRound(id: Text, number: Int) at "/deals/{id}/correct/{number}" in Shell {
  live deal = await Server.overview.of_deal(id, number, none)

  <Heading deal={@deal} title="Correct round {number}"/>
  if number < @deal.rounds.size {
    <p class="alert danger">
      "Round {@deal.rounds.size} has replaced this one, so it can't be corrected."
    </p>
  } else {
    <ChangeNotice stage={@deal.stage} if_approved="If you alter it, it has to be approved again."/>
  }
  if @deal.shown is some(round) { <CorrectionForm deal={@deal} round={round}/> }
}

view CorrectionForm(deal: Overview, round: ShownRound) {
  live id = deal.version.deal_id
  live before = round.baseline?.lines
  var draft = Draft.of(round.offer).preset((edit offer) => format_figures(edit offer))

  <form
    class="editor"
    edits={edit @draft}
    key={round.number}
    on.submit={
      await Server.rounds.correct(@id, round.number, form)
      router.replace("/deals/{@id}")
    }
  >
    <IgnoreEnter/>
    <OfferFields offer={edit @draft} before={@before} currency={deal.details.currency}/>
    <aside class="card stack">
      <Preview offer={@draft} before={@before} deal={deal}/>
      <drafts.Autosave name="correction"/>
      <SaveOrCancel save="Save the correction" back_to="/deals/{@id}"/>
    </aside>
  </form>
}

view Heading(deal: Overview, title: Str) {
  <title>"{title}: {isolate(deal.details.partner)}"</title>
  <hgroup>
    <h1>{title}</h1>
    <p>
      "{isolate(deal.details.partner)} · {isolate(deal.details.title)} · Rates in {deal.details.currency.code} a minute"
    </p>
  </hgroup>
}
