// The screens on which a deal's costs are read and set.
import ../../src/account
import ../../src/costing { CostList }
import ./bidi { isolate }
import ./change_notice { ChangeNotice }
import ./cost_form { CostForm }
import ./cost_table { CostRow, CostTable }
import ./layout { Shell }
import ./repricing_dialog { RepricingDialog }
import ./wording

view CostsScreen(id: Text) at "/deals/{id}/costs" in Shell {
  live list = await Server.costing.of_deal(id)
  live me = await Server.account.me()
  var chosen: CostRow? = none

  <Heading list={@list} title="Costs">
    <div class="row">
      <a class="button" href="/deals/{id}">"Back to the deal"</a>
      if @me.allowed.has(:negotiate) and @list.stage is not :agreed | :closed {
        <a class="button primary" href="/deals/{id}/costs/edit">"Edit the costs"</a>
      }
    </div>
  </Heading>
  <CostTable
    rows={cost_table.rows_of(@list)}
    mode={if @me.allowed.has(:negotiate) { :with_actions } else { :read_only }}
  >
    view controls(row) {
      if row.rate is none { return }
      <button
        class="small"
        aria-label="Use in other deals: {wording.route(row.destination, row.direction)}"
        on.click={@chosen = row}
      >
        "Use in other deals"
      </button>
    }
  </CostTable>
  if @chosen is some(row) {
    <RepricingDialog
      id={id}
      destination={row.destination}
      direction={row.direction}
      on.close={@chosen = none}
    />
  }
}

view EditCosts(id: Text) at "/deals/{id}/costs/edit" in Shell {
  live list = await Server.costing.of_deal(id)

  <Heading list={@list} title="Edit the costs"/>
  <ChangeNotice
    stage={@list.stage}
    if_approved="If you alter the cost of one of its lines, it has to be approved again."
  />
  <CostForm id={id} list={@list}/>
}

view Heading(list: CostList, title: Str, children: view()) {
  live details = list.details

  <title>"{title}: {isolate(@details.partner)}"</title>
  <header>
    <hgroup>
      <h1>{title}</h1>
      <p>
        "{isolate(@details.partner)} · {isolate(@details.title)} · Costs in {@details.currency.code} a minute"
      </p>
    </hgroup>
    children()
  </header>
  <p class="muted">
    "For calls they send, a cost is what a minute costs us to deliver. For calls we send, it's what we'd pay elsewhere."
  </p>
}
