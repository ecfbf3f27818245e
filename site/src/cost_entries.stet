// What someone has entered in the form for costs, and hasn't saved yet.
import editing { Draft }
import ../../share/costs { CostChange, Costs }
import ../../share/terms
import ../../share/terms { Destination, Direction, Rate }
import ./cost_table { CostRow }
import ./pasting

pub const rate_limits = "Enter a cost from 0 to 100, with up to 6 decimals."

pub type Reading = blank | rate(Rate) | unreadable

// Every cost that's typed is read by this.
pub fn read(typed: Str) -> Reading {
  text = terms.tidy(typed)
  if text.is_empty() { return :blank }
  rate = pasting.read_rate(text) else return :unreadable
  :rate(rate)
}

// `id` is its row's, and `was` is the rate that it's meant to replace. A browser stores a draft
// under this type's name and file, so changing either would strand the drafts that people have.
pub data Entry {
  key id: Text,
  destination: Destination,
  direction: Direction,
  was: Rate?,
  text: Text,
}

// A blank removes the cost. It's none if the text can't be read.
pub fn Entry.change(self) -> CostChange? {
  now: Rate? = match read(@text) {
    :blank => none
    :rate(rate) => rate
    :unreadable => return none
  }

  CostChange { destination: @destination, direction: @direction, was: @was, now }
}

// Enters a text for each row. A new entry is meant to replace the rate in `seen`.
pub fn enter(edit draft: Draft<List<Entry>>, texts: [(CostRow, Text)], seen: Costs) {
  var entries = Map.of(draft.value() else [], entry => (entry.id, entry))
  for (row, text) in texts {
    CostRow { id, destination, direction, .. } = row
    was = seen.rate(terms.route(destination, direction))
    entries.get_or_insert(id, Entry { id, destination, direction, was, text }).text = text
  }

  draft.set(entries.values())
}

pub fn Entry.saved_rate(self, saved: Costs) -> Rate? {
  saved.rate(terms.route(@destination, @direction))
}

pub fn Entry.clashes_with(self, saved: Costs) -> Bool {
  @change() is some(change) and change.clashes_with(saved)
}
