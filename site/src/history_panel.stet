// Who did what in a deal, newest first, with a form for comments.
import widgets/relative_time { RelativeTime }
import ../../share/details { Details }
import ../../src/events { Event, Valued }
import ../../src/history { ShownEntry }
import ./bidi { isolate }
import ./figures { Sentence }
import ./wording

// How many entries are shown until the person asks for the rest.
const first_entries = 8

pub view HistoryPanel(id: Text, entries: List<ShownEntry>, may_comment: Bool) {
  var shows_all = false

  <section class="card stack">
    <h2>"History"</h2>
    if may_comment {
      <form
        class="comment"
        key={id}
        on.submit={
          await Server.history.comment(id, form)
          form.reset()
        }
      >
        <div>
          <textarea name="text" aria-label="Your comment" placeholder="Add a comment"></textarea>
        </div>
        <button class="small">"Comment"</button>
      </form>
    }
    <ol class="history">
      for i, entry in entries if @shows_all or i < first_entries {
        <li>
          <p>
            <strong>{isolate(entry.by.name)}</strong> " " <Sentence text={describe(entry.event)}/>
          </p>
          if note_of(entry.event) is some(note) and not note.is_blank() {
            <blockquote class="note">{note}</blockquote>
          }
          for n, cost in entry.costs key n {
            <div class="changed-cost muted">
              "{wording.route(cost.destination, cost.direction)}: {wording.cost(cost.was)} → {wording.cost(cost.now)}"
            </div>
          }
          if entry.event is :costs_changed(_, _, _) {
            <a href="/deals/{id}/cost-changes/{entry.id}">"See the old and new costs"</a>
          }
          if entry.has_terms {
            <a href="/deals/{id}/corrections/{entry.id}">"See what changed"</a>
          }
          <small class="muted"><RelativeTime at={entry.by.at} is_past={true}/></small>
        </li>
      }
    </ol>
    if not @shows_all and entries.size > first_entries {
      <button class="ghost small" on.click={@shows_all = true}>"Show all {entries.size}"</button>
    }
  </section>
}

fn describe(event: Event) -> Text {
  match event {
    :opened => "opened the deal."
    :recorded(round) => "recorded {worth(round)}."
    :corrected(was, now, lost_approval) =>
      "corrected round {now.number}, from {net(was)} to {net(now)}.{lapse(lost_approval)}"
    :details_changed(was, now, lost_approval) =>
      "changed {differences(was, now).join(", and ")}.{lapse(lost_approval)}"
    :reviewed(round, :asked, _) => "asked for approval of {worth(round)}."
    :reviewed(round, :approved, _) => "approved {worth(round)}{with_margin(round)}."
    :reviewed(round, :sent_back, _) => "sent back {worth(round)}."
    :agreed(round) => "marked {worth(round)}{with_margin(round)}, as agreed."
    :closed => "closed the deal, with no agreement."
    :reopened => "reopened the deal."
    :took_over => "took the deal over."
    :commented(_) => "commented:"
    :costs_changed(was, now, lost_approval) =>
      "changed the costs.{margin_change(was, now)}{lapse(lost_approval)}"
  }
}

fn note_of(event: Event) -> Text? {
  match event {
    :reviewed(_, _, note) | :commented(note) => note
    else => none
  }
}

fn net(round: Valued) -> Text { wording.money(round.net, round.currency) }
fn worth(round: Valued) -> Text { "round {round.number}, worth {net(round)}" }

fn margin(round: Valued) -> Text {
  round.margin.map(amount => wording.money(amount, round.currency)) else "none"
}

fn with_margin(round: Valued) -> Text {
  if round.margin is none { "" } else { " by net value and {margin(round)} by margin" }
}

fn margin_change(was: Valued, now: Valued) -> Text {
  if now.number == 0 { return "" }
  (from, to) = (margin(was), margin(now))
  if was.margin != now.margin {
    return " Round {now.number}'s margin went from {from} to {to}."
  }

  if now.margin is none { return " Round {now.number} still had no margin." }
  " Round {now.number}'s margin stayed at {to}."
}

fn lapse(lost_approval: Bool) -> Str {
  if lost_approval { " That took away its approval." } else { "" }
}

fn differences(was: Details, now: Details) -> List<Text> {
  parts: List<(Text, Text, Text)> = [
    ("the partner", was.partner, now.partner),
    ("the name", was.title, now.title),
    ("the currency", was.currency.code, now.currency.code),
    ("the period", wording.period(was), wording.period(now)),
  ]
  parts
    .filter(part => part.1 != part.2)
    .map(((name, from, to)) => "{name} from “{isolate(from)}” to “{isolate(to)}”")
}
