// The screens on which a deal's costs are read and set.
import ../../src/costing { CostList }
import ./bidi { isolate }
import ./cost_table { CostTable }
import ./layout { Shell }

view CostsScreen(id: Text) at "/deals/{id}/costs" in Shell {
  live list = await Server.costing.of_deal(id)

  <Heading list={@list} title="Costs">
    <div class="row">
      <a class="button" href="/deals/{id}">"Back to the deal"</a>
    </div>
  </Heading>
  <CostTable rows={cost_table.rows_of(@list)}/>
}

view Heading(list: CostList, title: Str, children: view()) {
  live details = list.details

  <title>"{title}: {isolate(@details.partner)}"</title>
  <header>
    <hgroup>
      <h1>{title}</h1>
      <p>
        "{isolate(@details.partner)} · {isolate(@details.title)} · Costs in {@details.currency.code} a minute"
      </p>
    </hgroup>
    children()
  </header>
  <p class="muted">
    "For calls they send, a cost is what a minute costs us to deliver. For calls we send, it's what we'd pay elsewhere."
  </p>
}
