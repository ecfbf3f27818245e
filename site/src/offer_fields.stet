// The fields of an offer, with a row for each line.
import editing { Draft }
import icons { Icon }
import text_search
import widgets/combobox { Combobox }
import ../../share/details { Currency }
import ../../share/terms { Destination, Direction, Line, Minutes, Money, Offer, Side }
import ../../src/deals
import ./bidi { isolate }
import ./figures { Effect }
import ./layout { Field }
import ./paste_dialog { PasteDialog }
import ./wording

// `before` has the lines of the round that this one answers.
pub view OfferFields(edit offer: Draft<Offer>, before: List<Line>?, currency: Currency) {
  live known = Server.deals.destinations()
  live old_values = before.map(lines => values_by_route(lines))
  var is_pasting = false

  fn add_line() {
    direction = @offer.lines.last()?.direction.value() else :inbound
    id = new_id()
    edit line = @offer.lines.add()
    line.id.set(id)
    line.direction.set(direction)
    Window.focus("destination-{id}")
  }

  <div class="stack">
    <div class="field-row">
      <div>
        <label>
          "Made by"
          <select value={edit @offer.made_by}>
            for side in Side.all { <option value={side.name}>{side.label}</option> }
          </select>
        </label>
      </div>
      <Field label="Made on" type="date" value={edit @offer.made_on} required/>
    </div>
    <div class="lines">
      <div class="line headings" aria-hidden="true">
        for heading in ["Destination", "Direction", "Minutes", "Rate", "Net value to us"] {
          <span>{heading}</span>
        }
      </div>
      for i, line in @offer.lines {
        <div class="line">
          <LineFields
            line={edit @offer.lines[i]}
            number="{i + 1}"
            known={@known else []}
            old_values={@old_values}
            currency={currency}
          />
          <button
            type="button"
            class="ghost icon"
            aria-label="Remove line {i + 1}"
            on.click={_ = @offer.lines.remove(i)}
          >
            <Icon name={icons.x}/>
          </button>
        </div>
      }
      if @offer.lines.is_empty() {
        <p class="empty">"Add a line for each destination, in each direction."</p>
      }
    </div>
    <div class="row">
      <button type="button" on.click={add_line()}><Icon name={icons.plus}/>"Add a line"</button>
      <button type="button" class="ghost" on.click={@is_pasting = true}>
        <Icon name={icons.clipboard_paste}/>
        "Paste from a spreadsheet"
      </button>
      if @is_pasting {
        <PasteDialog
          on.lines={
            @offer.lines.set(value)
            format_figures(edit @offer)
          }
          on.close={@is_pasting = false}
        />
      }
    </div>
    <div>
      <label>
        "Note"
        <textarea value={edit @offer.note} placeholder="What was said with the offer"></textarea>
      </label>
    </div>
  </div>
}

// If an older round has a route twice, it's the first that a new line is paired with.
fn values_by_route(lines: [Line]) -> Map<terms.Route, Money> {
  Map.of(lines.reversed(), line => (line.route(), line.value()))
}

// A row's id must never have been another's, even on a colleague's screen.
pub fn new_id() -> Int { Random.below(1 << 50) }

// Has each line's figures read as they do elsewhere, since 9000000 is easily taken for 900000.
pub fn format_figures(edit offer: Draft<Offer>) {
  for edit line in offer.lines {
    Line { minutes, rate, .. } = line.value() else continue
    editing.enter(edit line.minutes, "{minutes}", shown: minutes.with_commas())
    editing.enter(edit line.rate, rate.text(), shown: wording.rate(rate))
  }
}

// A field follows the browser's language, so where that has a decimal comma, it would refuse
// minutes that are written as this form writes them.
fn accept_commas(edit minutes: Draft<Minutes>, typed: Str) {
  number = typed.replace(",", "").parse_digits(10) else return
  if number.with_commas() == typed { editing.enter(edit minutes, "{number}", shown: typed) }
}

view LineFields(
  edit line: Draft<Line>,
  number: Str,
  known: List<Text>,
  old_values: Map<terms.Route, Money>?,
  currency: Currency,
) {
  <div class="destination">
    <DestinationField
      destination={edit @line.destination}
      known={known}
      id="destination-{@line.id.value() else 0}"
      aria-label="Destination {number}"
    />
  </div>
  <div class="field">
    <select aria-label="Direction {number}" value={edit @line.direction}>
      for direction in Direction.all {
        <option value={direction.name}>{direction.label}</option>
      }
    </select>
  </div>
  <div class="field">
    <input
      aria-label="Minutes {number}"
      placeholder="Minutes"
      inputmode="numeric"
      value={edit @line.minutes}
      on.input={accept_commas(edit @line.minutes, value)}
      required
    />
  </div>
  <div class="field">
    <input
      aria-label="Rate {number}"
      placeholder="Rate"
      inputmode="decimal"
      value={edit @line.rate}
      required
    />
  </div>
  <div class="worth">
    if @line.value() is some(typed) {
      <span>{wording.money(typed.value(), currency)}</span>
      if old_values is some(values) {
        <LineChange now={typed.value()} was={values.get(typed.route())} currency={currency}/>
      }
    }
  </div>
}

view LineChange(now: Money, was: Money?, currency: Currency) {
  match was {
    none => <small class="muted">"New line"</small>
    some(value) if value != now => <small><Effect amount={now - value} currency={currency}/></small>
    else => {}
  }
}

// Offers the spellings that are already in the book, since a new one would count as a new route.
view DestinationField(edit destination: Draft<Destination>, known: List<Text>, ...Combobox) {
  var options: List<Text> = []

  <Combobox
    text={@destination.text()}
    options={@options}
    no_options=""
    placeholder="Destination"
    form-part={edit @destination}
    on.input={
      editing.enter(edit @destination, value)
      @options = known.filter(name => text_search.contains(name, value))
      @options.truncate(8)
    }
    on.pick={editing.enter(edit @destination, value)}
    ...
  >
    view row(name) { {isolate(name)} }
  </Combobox>
}
