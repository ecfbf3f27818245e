// The screen on which an account manager records a round.
import calls
import drafts
import editing { Draft }
import locale
import router
import ../../share/terms { Offer }
import ../../src/overview { Overview }
import ../../src/rounds
import ./layout { Shell }
import ./offer_fields { OfferFields }
import ./preview { Preview }

view RecordRound(id: Text) at "/deals/{id}/record" in Shell {
  live deal = await Server.overview.of_deal(id, none, none)
  live decision = calls.deciding_on(@deal.version)
  live number = @deal.version.round + 1
  live previous = @deal.shown?.offer
  var today = locale.local_date(Clock.now())

  // A counteroffer starts as the round that it answers, since most of its lines are the same.
  var draft = Draft<Offer>.blank().preset((edit offer) => {
    if @today is some(day) { offer.made_on.set(day) }
    offer.made_by.set(if @previous?.made_by == :us { :partner } else { :us })
    offer.lines.set(@previous?.lines else [])
  })

  <Heading deal={@deal} title="Record round {@number}"/>
  <form
    class="editor"
    edits={edit @draft}
    key={id}
    on.submit={
      await Server.rounds.record(@decision.seen, form)
      form.reset()
      router.replace("/deals/{id}")
    }
  >
    <OfferFields offer={edit @draft} before={@previous?.lines} currency={@deal.details.currency}/>
    <aside class="card stack">
      <Preview offer={@draft} before={@previous?.lines} currency={@deal.details.currency}/>
      <drafts.Autosave name="new round"/>
      <div class="row">
        <button class="primary">"Save the round"</button>
        <button
          type="button"
          on.click={
            form.reset()
            router.push("/deals/{id}")
          }
        >
          "Cancel"
        </button>
      </div>
    </aside>
  </form>
}

view Heading(deal: Overview, title: Str) {
  <title>"{title}: {deal.details.partner}"</title>
  <hgroup>
    <h1>{title}</h1>
    <p>
      "{deal.details.partner} · {deal.details.title} · Rates in {deal.details.currency.code} a minute"
    </p>
  </hgroup>
}
