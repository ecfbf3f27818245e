// Takes a whole sheet in place of a round's lines.
import widgets/dialog { Dialog }
import ../../share/terms { Line }
import ./offer_fields
import ./pasting

// This is drawn inside the round's form, so it has no form of its own.
pub view PasteDialog(on.lines: List<Line>, on.close) {
  var text = ""
  var problem = ""

  fn use_rows() {
    lines = pasting.read(@text, offer_fields.new_id()) catch unreadable {
      @problem = unreadable.message
      return
    }

    on.lines(lines)
    on.close()
  }

  <Dialog aria-label="Paste from a spreadsheet" class="paste" on.close={on.close()}>
    <div class="stack">
      <h2>"Paste from a spreadsheet"</h2>
      <p class="muted">
        "Copy four columns: destination, direction, minutes and rate. The direction is In for calls they send us, and Out for calls we send them. These rows replace all the lines, so anything that's left out counts as dropped."
      </p>
      <textarea
        aria-label="Rows"
        data-never-store=""
        placeholder="Kenya Mobile\tOut\t1,200,000\t0.108"
        value={edit @text}
        autofocus
      ></textarea>
      if not @problem.is_empty() { <p class="alert danger" role="alert">{@problem}</p> }
      <div class="row">
        <button type="button" class="end" on.click={on.close()}>"Close"</button>
        <button type="button" class="primary" on.click={use_rows()}>"Use these rows"</button>
      </div>
    </div>
  </Dialog>
}
