// Where a round stands with the commercial director, and the decisions that can be taken on it.
import locale
import widgets/dialog { AlertDialog }
import widgets/relative_time { RelativeTime }
import ../../share/costs { Costs }
import ../../share/details { Currency }
import ../../share/margins
import ../../share/terms
import ../../share/terms { Money, Note }
import ../../src/access { Action }
import ../../src/decisions
import ../../src/overview { Overview, ShownReview, ShownRound, Stage }
import ./bidi { isolate }
import ./deciding
import ./figures { Sentence, StageBadge }
import ./wording

table Decision | action: Action | button: Str         | accept: Str        | prompt: Str? {
  ask          | :negotiate     | "Ask for approval"  | "Send the request" | "A note for the director, if you like"
  approve      | :review        | "Approve"           | "Give my approval" | "A note, if you like"
  send_back    | :review        | "Send back"         | "Send it back"     | "What has to change?"
  withdraw     | :review        | "Withdraw approval" | "Withdraw it"      | "Why?"
  agree        | :negotiate     | "Mark as agreed"    | "It's agreed"      | none
}

table is_offered(decision: Decision, stage: Stage) -> Bool {
  :ask                | :negotiating or :sent_back         => true
  :approve            | :negotiating or :awaiting_approval or :sent_back => true
  :send_back          | :negotiating or :awaiting_approval => true
  :withdraw or :agree | :approved                          => true
  _                   | _                                  => false
}

table consequence(decision: Decision) -> Str {
  :ask                    => "It goes to the top of every commercial director's list."
  :approve                => "Your approval covers this round only, and is lost if anyone alters it or its costs."
  :send_back or :withdraw => "It can't be agreed until a director approves it."
  :agree                  => "Do this once the partner has accepted these terms. It can't be undone."
}

pub view ApprovalPanel(deal: Overview, round: ShownRound, allowed: List<Action>) {
  live decision = deciding.decision_on(deal.version)
  live is_latest = round.number == deal.rounds.size
  live offered = Decision.all.filter(it => {
    @is_latest
      and allowed.has(it.action)
      and is_offered(it, deal.stage)
      and not (it is :approve and round.is_own)
  })

  var asking: Decision? = none

  fn decide(chosen: Decision, note: Note = "") {
    match chosen {
      :ask => await Server.decisions.ask(@decision.seen, note)
      :approve => await Server.decisions.approve(@decision.seen, note)
      :send_back | :withdraw => await Server.decisions.send_back(@decision.seen, note)
      :agree => await Server.decisions.agree(@decision.seen)
    } catch e {
      @decision.fail_with(e)
    }

    @asking = none
  }

  <section class="card stack approval">
    <header>
      <h2>"Round {round.number}"</h2>
      if @is_latest {
        <StageBadge stage={deal.stage}/>
      } else {
        <span class="badge">"Replaced"</span>
      }
    </header>
    <Standing deal={deal} round={round} is_latest={@is_latest}/>
    if round.is_own and allowed.has(:review) and @is_latest {
      <p class="muted">"You recorded or altered this round, so you can't approve it."</p>
    }
    if not @offered.is_empty() {
      <div class="row">
        for choice in @offered {
          <button class.primary={choice is :approve | :agree} on.click={@asking = choice}>
            {choice.button}
          </button>
        }
      </div>
    }
  </section>
  if @asking is some(chosen) {
    <AlertDialog aria-label={chosen.button} class="decision" on.close={@asking = none}>
      // allow(unchecked-edit): The note starts blank, and replaces nothing.
      <form on.submit={await decide(chosen, form)}>
        <Question decision={chosen} deal={deal} round={round}/>
        <footer>
          <button type="button" on.click={@asking = none}>"Cancel"</button>
          <button class="primary">{chosen.accept}</button>
        </footer>
      </form>
    </AlertDialog>
  }
}

view Standing(deal: Overview, round: ShownRound, is_latest: Bool) {
  if round.review is some(review) {
    <ReviewLine review={review}/>
  } else if is_latest and deal.stage is :closed {
    <p class="muted">"The talks ended with no agreement."</p>
  } else if is_latest {
    <p class="muted">"A commercial director has to approve it before it can be agreed."</p>
  }
  if not is_latest {
    <p>"Only the latest round can be approved or agreed."</p>
    <a href="/deals/{deal.version.deal_id}">"Go to round {deal.rounds.size}"</a>
  } else if deal.agreed is some(agreed) {
    <p>
      "Marked as agreed by {isolate(agreed.name)} " <RelativeTime at={agreed.at} is_past={true}/>
    </p>
  }
}

pub view ReviewLine(review: ShownReview) {
  <p>
    match review.step {
      :asked => "{isolate(review.by.name)} asked for approval "
      :approved => "Approved by {isolate(review.by.name)} "
      :sent_back => "Sent back by {isolate(review.by.name)} "
    }
    <RelativeTime at={review.by.at} is_past={true}/>
  </p>
  if not review.note.is_blank() { <blockquote class="note">{review.note}</blockquote> }
}

view Question(decision: Decision, deal: Overview, round: ShownRound) {
  var today = locale.local_date(Clock.now())
  live net = wording.money(terms.net_value(round.offer.lines), deal.details.currency)

  <h2>{decision.button}</h2>
  <p>
    <strong>
      <Sentence text="Round {round.number} with {isolate(deal.details.partner)} is worth {@net} to us."/>
    </strong>
  </p>
  if decision is :approve | :agree {
    <MarginAtStake
      margin={margins.of_round(round.offer.lines, Costs(deal.costs))}
      currency={deal.details.currency}
    />
  }
  <p class="muted">{consequence(decision)}</p>

  // Carriers do settle terms for traffic that has already flowed, so this only warns.
  if @today is some(day) and deal.details.ends < day {
    <p class="alert warning">"The deal's period ended on {locale.date(deal.details.ends)}."</p>
  }
  if decision.prompt is some(prompt) {
    <div><label>{prompt} <textarea name="note" autofocus></textarea></label></div>
  }
}

view MarginAtStake(margin: Money?, currency: Currency) {
  match margin {
    none => <p>"That's its net value. It has no margin, since not every line has a cost."</p>
    some(amount) => {
      <p>
        "That's its net value. "
        <strong><Sentence text="Its margin is {wording.money(amount, currency)}."/></strong>
      </p>
      if amount < 0 {
        <p class="alert warning">
          "The margin is below zero, so at our costs this round loses money."
        </p>
      }
    }
  }
}
