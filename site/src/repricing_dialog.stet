// Shows what one deal's cost would do to the other deals, and then sets it in them.
import calls
import extra/data_table { Query }
import widgets/dialog { AlertDialog }
import widgets/toasts
import ../../share/terms { Destination, Direction }
import ../../share/too_large
import ../../src/negotiation { Step }
import ../../src/repricing
import ../../src/repricing_plan { Repricing }
import ./bidi { isolate }
import ./deciding
import ./wording

pub view RepricingDialog(id: Text, destination: Destination, direction: Direction, on.close) {
  live preview = Server.repricing.preview(id, destination, direction)

  <AlertDialog aria-label="Use in other deals" class="repricing" on.close={on.close()}>
    <div class="stack">
      <h2>"Use in other deals"</h2>
      if @preview is some(shown) {
        <Question shown={shown} on.close={on.close()}/>
      } else {
        if @preview.failure is some(failure) {
          <p class="alert danger" role="alert">{failure.message}</p>
        } else {
          <p class="muted">"Looking through the book…"</p>
        }
        <div class="row"><button class="end" on.click={on.close()}>"Close"</button></div>
      }
    </div>
  </AlertDialog>
}

view Question(shown: Repricing, on.close) {
  live decision = deciding.decision_on(shown)
  live cost = shown.cost
  live is_empty = shown.deals.is_empty()

  fn confirm() {
    count = await Server.repricing.confirm(@decision.seen) catch e {
      if e.status == too_large.status { fail calls.invalid(too_large.advice) }
      @decision.fail_with(e)
    }

    toasts.show("{count.with_noun("deal was", "deals were")} changed.", kind: :success)
    await on.close()
  }

  <form on.submit={await confirm()}>
    <p>
      "This deal's cost for {wording.route(@cost.destination, @cost.direction)} is "
      <strong>{wording.rate(@cost.rate)}</strong>
      " {shown.currency.code} a minute."
    </p>
    if @is_empty {
      <p>"There are no other open deals in {shown.currency.code} with a different cost for it."</p>
    } else {
      <OtherDeals shown={shown}/>
    }
    <p class="muted">"Agreed and closed deals keep their costs, so they aren't listed."</p>
    <footer>
      <button type="button" autofocus on.click={on.close()}>
        if @is_empty { "Close" } else { "Cancel" }
      </button>
      if not @is_empty {
        <button class="primary">"Change {shown.deals.size.with_noun("deal", "deals")}"</button>
      }
    </footer>
  </form>
}

table loss(step: Step) -> Str {
  :approved  => "Its approval will be lost."
  :asked     => "Its request for approval will be lost."
  :sent_back => "A director's objection will be cleared."
}

// They're all on one page, since no deal may change unless it was listed.
view OtherDeals(shown: Repricing) {
  live columns = [
    data_table.column("partner", "Deal", sortable: false, cell_class: "wrap"),
    data_table.column("rate", "Present cost", sortable: false),
    data_table.column("margin", "Margin now", sortable: false),
    data_table.column("new_margin", "At the new cost", sortable: false),
  ]
  live table =
    data_table.table(shown.deals, deal => deal.id, @columns, Query { page_size: shown.deals.size })

  <data_table.Table table={@table} label="Deals that will change" class="other-deals">
    view cell(deal, field) {
      match field {
        "partner" => {
          {isolate(deal.partner)}
          <small class="under">{isolate(deal.title)}</small>
          if deal.lost_review is some(step) { <small class="under flag">{loss(step)}</small> }
        }
        "rate" => "{wording.rate(deal.rate)}"
        "margin" => "{wording.margin(deal.margin, shown.currency)}"
        else => "{wording.margin(deal.new_margin, shown.currency)}"
      }
    }
  </data_table.Table>
}
