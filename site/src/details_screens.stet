// The form that opens a deal.
import editing { Draft }
import router
import ../../share/details { Currency, Details }
import ../../src/deals
import ./layout { Field, Shell }

view NewDeal() at "/deals/new" in Shell {
  var draft = Draft<Details>.blank().preset((edit details) => details.currency.set(:usd))

  <title>"New deal"</title>
  <h1>"New deal"</h1>
  <form
    class="card short-form"
    edits={edit @draft}
    key={1}
    on.submit={
      id = await Server.deals.open(form)
      form.reset()
      router.replace("/deals/{id}")
    }
  >
    <DetailsFields details={edit @draft}/>
    <footer>
      <button type="button" on.click={router.push("/")}>"Cancel"</button>
      <button class="primary">"Open the deal"</button>
    </footer>
  </form>
}

view DetailsFields(edit details: Draft<Details>) {
  <Field label="Partner" value={edit @details.partner} required autofocus autocomplete="off"/>
  <Field
    label="Name of the deal"
    value={edit @details.title}
    placeholder="Q2 West Africa swap"
    required
    autocomplete="off"
  />
  <div class="field-row">
    <Field label="Traffic starts" type="date" value={edit @details.starts} required/>
    <Field label="Traffic ends" type="date" value={edit @details.ends} required/>
    <div>
      <label>
        "Currency"
        <select value={edit @details.currency}>
          for currency in Currency.all { <option value={currency.name}>{currency.code}</option> }
        </select>
      </label>
    </div>
  </div>
}
