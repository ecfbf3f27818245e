// The form for a deal's costs. It sends only what was entered, so a colleague's other changes stay.
import calls
import drafts
import editing { Draft }
import icons { Icon }
import router
import widgets/dialog { Dialog }
import ../../share/costs { Costs }
import ../../share/terms { Destination, Direction }
import ../../src/costing { CostList }
import ./cost_entries { Entry, rate_limits }
import ./cost_table { CostRow, CostTable }
import ./deciding
import ./layout { Field, IgnoreEnter, SaveOrCancel }
import ./paste_dialog { PasteCostsDialog }
import ./wording

pub view CostForm(id: Text, list: CostList) {
  var draft = Draft<List<Entry>>.blank()
  var is_adding = false
  var is_pasting = false

  // Nobody can be taken to have seen a change that came later, which may be on another page of
  // rows.
  var opened = Costs(list.costs)

  live currency = deciding.decision_on(list.details.currency)
  live saved = Costs(list.costs)
  live entries = @draft.value() else []
  live texts = Map.of(@entries, entry => (entry.id, entry.text))
  live clashes = @entries.filter(entry => entry.clashes_with(@saved))
  live listed = cost_table.rows_of(list)
  live listed_by_id = Map.of(@listed, row => (row.id, row))
  live added = @entries.reversed().filter(entry => not @listed_by_id.has(entry.id)).map(entry => {
    CostRow { id: entry.id, destination: entry.destination, direction: entry.direction, rate: none }
  })

  live rows = @added + @listed
  live count = @entries.count(
    entry => entry.change() is not some(change) or change.now != entry.saved_rate(@saved)
  )

  // A route that's already listed keeps its spelling.
  fn enter(rows: List<(CostRow, Text)>) {
    known = rows.map(((row, text)) => (@listed_by_id.get(row.id) else row, text))
    cost_entries.enter(edit @draft, known, @opened)
  }

  fn keep_mine() {
    @draft.set(@entries.map(entry => {
      if entry.clashes_with(@saved) {
        Entry { ..entry, was: entry.saved_rate(@saved) }
      } else {
        entry
      }
    }))
  }

  fn save(entered: List<Entry>) {
    changes = entered.map(
      entry => entry.change() else fail calls.invalid(
        "Check {wording.route(entry.destination, entry.direction)}. {rate_limits}"
      )
    )
    await Server.costing.save(id, @currency.seen, changes) catch e { @currency.fail_with(e) }
  }

  <form
    class="cost-form"
    edits={edit @draft}
    key={id}
    on.submit={
      await save(form)
      form.reset()
      router.replace("/deals/{id}")
    }
  >
    <IgnoreEnter/>
    <CostTable rows={@rows} mode={:form}>
      view controls(row) {
        <CostField row={row} entered={@texts.get(row.id)} on.text={enter([(row, value)])}/>
      }
      view buttons() {
        <button type="button" on.click={@is_adding = true}>
          <Icon name={icons.plus}/>"Add a destination"
        </button>
        <button type="button" on.click={@is_pasting = true}>
          <Icon name={icons.clipboard_paste}/>"Paste from a spreadsheet"
        </button>
      }
    </CostTable>
    <aside class="card stack">
      <p>
        if @count == 0 {
          "No cost has been changed."
        } else {
          "{@count.with_noun("change", "changes")} to save."
        }
        " A blank field means no cost."
      </p>
      if not @clashes.is_empty() {
        <Clashes
          entries={@clashes}
          saved={@saved}
          on.keep={keep_mine()}
          on.give_way={@draft.set(@entries.filter(entry => not entry.clashes_with(@saved)))}
        />
      }
      <drafts.Autosave name="costs"/>
      <SaveOrCancel save="Save the costs" back_to="/deals/{id}"/>
    </aside>
  </form>
  if @is_pasting {
    <PasteCostsDialog
      on.costs={enter(
        value.map(it => (CostRow(it.destination, it.direction, none), wording.rate(it.rate)))
      )}
      on.close={@is_pasting = false}
    />
  }
  if @is_adding {
    <AddDialog on.add={enter([value])} on.close={@is_adding = false}/>
  }
}

view CostField(row: CostRow, entered: Text?, on.text: Text) {
  live name = wording.route(row.destination, row.direction)
  live text = entered else (row.rate.map(wording.rate) else "")
  live is_wrong = cost_entries.read(@text) is :unreadable

  <div class="cost-field">
    <input
      aria-label="Cost of {@name}"
      aria-invalid={if @is_wrong { "true" }}
      inputmode="decimal"
      placeholder="No cost"
      autocomplete="off"
      value={@text}
      on.input={on.text(value)}
    />
    <button
      type="button"
      class="ghost icon"
      aria-label="Remove the cost of {@name}"
      disabled={@text.is_empty()}
      on.click={on.text("")}
    >
      <Icon name={icons.x}/>
    </button>
  </div>
}

view Clashes(entries: List<Entry>, saved: Costs, on.keep, on.give_way) {
  <div class="clashes stack" role="alert">
    <strong>"A colleague has changed these since you began. Choose which to keep."</strong>
    <ul tabindex="0" aria-label="Changed by a colleague">
      for entry in entries {
        <li>
          {wording.route(entry.destination, entry.direction)}
          <small class="under">
            "Theirs: {wording.cost(entry.saved_rate(saved))} · Yours: {wording.cost(entry.change()?.now)}"
          </small>
        </li>
      }
    </ul>
    <div class="row">
      <button type="button" class="small" on.click={on.keep()}>"Keep mine"</button>
      <button type="button" class="small" on.click={on.give_way()}>"Use theirs"</button>
    </div>
  </div>
}

view AddDialog(on.add: (CostRow, Text), on.close) {
  fn add(destination: Destination, direction: Direction, cost: Text) {
    :rate(rate) = cost_entries.read(cost) else fail calls.invalid(rate_limits, field: "cost")
    on.add((CostRow(destination, direction, none), wording.rate(rate)))
    on.close()
  }

  <Dialog aria-label="Add a destination" on.close={on.close()}>
    <form data-never-store="" on.submit={add(form)}>
      <h2>"Add a destination"</h2>
      <Field label="Destination" name="destination" required autofocus autocomplete="off"/>
      <label>
        "Direction"
        <select name="direction">
          for direction in Direction.all {
            <option value={direction.name}>{direction.label}</option>
          }
        </select>
      </label>
      <Field label="Cost" name="cost" inputmode="decimal" required autocomplete="off"/>
      <footer>
        <button type="button" on.click={on.close()}>"Close"</button>
        <button class="primary">"Add to the list"</button>
      </footer>
    </form>
  </Dialog>
}
