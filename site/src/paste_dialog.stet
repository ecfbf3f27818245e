// Takes a whole sheet, of a round's lines or of costs.
import widgets/dialog { Dialog }
import ../../share/costs { Cost }
import ../../share/terms { Line }
import ./offer_fields
import ./pasting { Unreadable }

pub view PasteDialog(on.lines: List<Line>, on.close) {
  <SheetDialog
    example="Kenya Mobile\tOut\t1,200,000\t0.108"
    read={text => pasting.read(text, offer_fields.new_id())}
    on.rows={on.lines(value)}
    on.close={on.close()}
  >
    "Copy four columns: destination, direction, minutes and rate. The direction is In for calls they send us, and Out for calls we send them. These rows replace all the lines, so anything that's left out counts as dropped."
  </SheetDialog>
}

pub view PasteCostsDialog(on.costs: List<Cost>, on.close) {
  <SheetDialog
    example="Kenya Mobile\tOut\t0.12"
    read={pasting.read_costs}
    on.rows={on.costs(value)}
    on.close={on.close()}
  >
    "Copy three columns: destination, direction and cost. The direction is In for calls they send us, and Out for calls we send them. These rows fill in the costs that they list, and leave the rest."
  </SheetDialog>
}

// It stays open if `read` refuses the sheet, and says why. This may be drawn inside a form, so it
// has none of its own.
view SheetDialog<T: Owned + Copy>(
  example: Str,
  read: later nonblocking fn(Str) -> List<T> fails Unreadable,
  children: view(),
  on.rows: List<T>,
  on.close,
) {
  var text = ""
  var problem = ""

  fn use_rows() {
    rows = read(@text) catch unreadable {
      @problem = unreadable.message
      return
    }

    on.rows(rows)
    on.close()
  }

  <Dialog aria-label="Paste from a spreadsheet" class="paste" on.close={on.close()}>
    <div class="stack">
      <h2>"Paste from a spreadsheet"</h2>
      <p class="muted">children()</p>
      <textarea
        aria-label="Rows"
        data-never-store=""
        placeholder={example}
        value={edit @text}
        autofocus
      ></textarea>
      if not @problem.is_empty() { <p class="alert danger" role="alert">{@problem}</p> }
      <div class="row">
        <button type="button" class="end" on.click={on.close()}>"Close"</button>
        <button type="button" class="primary" on.click={use_rows()}>"Use these rows"</button>
      </div>
    </div>
  </Dialog>
}
