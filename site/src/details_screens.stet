// The forms that open a deal, and edit its details.
import editing { Draft }
import router
import ../../share/details { Currency, Details }
import ../../src/deals
import ../../src/overview
import ./layout { CancelButton, Field, IgnoreEnter, Shell }
import ./change_notice { ChangeNotice }

view NewDeal() at "/deals/new" in Shell {
  var draft = Draft<Details>.blank().preset((edit details) => details.currency.set(:usd))

  <title>"New deal"</title>
  <h1>"New deal"</h1>
  <ChangeNotice/>
  <form
    class="card short-form"
    edits={edit @draft}
    key={1}
    on.submit={
      id = await Server.deals.open(form)
      form.reset()
      router.replace("/deals/{id}")
    }
  >
    <DetailsFields details={edit @draft}/>
    <footer>
      <CancelButton to="/"/>
      <button class="primary">"Open the deal"</button>
    </footer>
  </form>
}

view EditDeal(id: Text) at "/deals/{id}/edit" in Shell {
  live deal = await Server.overview.of_deal(id, none, none)
  var draft = Draft.of(@deal.details)

  <title>"Edit the deal"</title>
  <h1>"Edit the deal"</h1>
  <ChangeNotice stage={@deal.stage} if_approved="If you alter these, it has to be approved again."/>
  <form
    class="card short-form"
    edits={edit @draft}
    key={id}
    on.submit={
      await Server.deals.set_details(id, form)
      router.replace("/deals/{id}")
    }
  >
    <IgnoreEnter/>
    <DetailsFields details={edit @draft}/>
    <footer>
      <CancelButton to="/deals/{id}"/>
      <button class="primary">"Save"</button>
    </footer>
  </form>
}

view DetailsFields(edit details: Draft<Details>) {
  <Field label="Partner" value={edit @details.partner} required autofocus autocomplete="off"/>
  <Field
    label="Name of the deal"
    value={edit @details.title}
    placeholder="Q2 West Africa swap"
    required
    autocomplete="off"
  />
  <div class="field-row">
    <Field label="Traffic starts" type="date" value={edit @details.starts} required/>
    <Field label="Traffic ends" type="date" value={edit @details.ends} required/>
    <div>
      <label>
        "Currency"
        <select value={edit @details.currency}>
          for currency in Currency.all { <option value={currency.name}>{currency.code}</option> }
        </select>
      </label>
    </div>
  </div>
}
