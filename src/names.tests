// A name may run from right to left, or ask for that, but the app's own words stay in order.
import test_tabs { BrowserTab, css }
import server/scenarios { becomes_true }
import ../share/costs { elsewhere, to_deliver }
import ../share/details { Details }
import ../share/terms { they_send, we_send }
import ./account { signed_in }
import ./deals
import ./decisions
import ./fixtures {
  add_costs, agree, approve, correct, counteroffer, day, deal_with, details_for, offer,
  opening_offer, record, seen, set_details,
}
import ./main { play }
import ./page_helpers { paste }
import ./people { invited }

with scenarios, test_tabs

// How far the figure is from the end of the dialog's sentence, as a browser lays it out.
fn room_after_figure(tab: BrowserTab) -> F64 {
  tab.click("Approve")
  (sentence, figure) =
    (tab.bounding_box(css("dialog strong")), tab.bounding_box(css("dialog .amount")))
  (sentence.x + sentence.width) - (figure.x + figure.width)
}

test "the figure that's being approved keeps its place, whatever the partner is called" {
  set_time_limit(120s)
  play(() => {
    (ann, di) = (invited("ann").0, invited("di", :director).0)
    partners: List<Text> = [
      "Savanna",
      "Savanna\u{202e} Telecom",
      "اتصالات",
      "S\u{2069}\u{202e}T",
      "S\u{2067}א",
      "א\u{2029}\u{202e}T",
    ]
    rooms = partners.map(partner => {
      id = deal_with(ann, [opening_offer(), counteroffer()], partner: partner)
      room_after_figure(di.open_tab("/deals/{id}"))
    })

    for room in rooms { expect (room - rooms[0]).abs() < 1.0 }
  })
}

test "a partner's old and new names are each set apart in the history" {
  play(() => {
    (ann, _) = invited("ann")
    (was, now) = (details_for("Savanna\u{202e} Telecom"), details_for("اتصالات"))
    id = ann.send(Server.deals.open(was))
    set_details(ann, id, Details { ..now, ends: day("2027-12-31") })
    expect ann.open_tab("/deals/{id}").texts(css(".history p"))[0]
      == "ann changed the partner from “\u{2068}{was.partner}\u{2069}” to “\u{2068}{now.partner}\u{2069}”, and the period from “Apr 1, 2027 to Jun 30, 2027” to “Apr 1, 2027 to Dec 31, 2027”."
  })
}

// ## Any name, on every screen

// What can turn the text around it, or end or outlast something that's meant to contain that.
table Part         | char: Char {
  override         | '\u{202e}'
  left_override    | '\u{202d}'
  embedding        | '\u{202b}'
  left_embedding   | '\u{202a}'
  end_of_embedding | '\u{202c}'
  isolate          | '\u{2067}'
  left_isolate     | '\u{2066}'
  either_isolate   | '\u{2068}'
  end_of_isolate   | '\u{2069}'
  mark             | '\u{200f}'
  arabic_mark      | '\u{61c}'
  hebrew_letter    | '\u{5d0}'
  arabic_letter    | '\u{627}'
  arabic_digit     | '\u{661}'
  next_line        | '\u{85}'
  file_separator   | '\u{1c}'
}

// By Unicode's algorithm (UAX 9), nothing inside an isolate affects the order of what's outside it.
// So all that could turn text has to be in one, and none of the app's own words may be.
fn is_in_order(text: Str) -> Bool {
  var depth = 0
  for c in text.chars {
    is_part = Part.all.any(part => part.char == c)
    match c {
      '\u{2066}'..='\u{2068}' => depth += 1
      '\u{2069}' => depth = max(0, depth - 1)
      '\u{85}' | '\u{1c}' => depth = 0  // These end a paragraph.
      else => {
        if depth == 0 and is_part { return false }
        if depth > 0 and not is_part and c is not 'Q' | 'X' | 'Z' | ' ' { return false }
      }
    }
  }

  true
}

fn check_order(tab: BrowserTab) {
  // The bar has a person's name, and an initial that's in a box of its own.
  for text in tab.texts(css("main, dialog, .me .wide-only")) + [tab.title()] {
    expect is_in_order(text)
  }
}

// Gives every person, partner, deal and destination such a name, and goes through the app.
fn check_every_screen(parts: [Part]) {
  name = "Q{parts.map(part => "{part.char}").join("")} Z"
  other = "{name} X"
  (ann, di) = (invited("ann", called: name).0, invited("di", :director, called: name).0)
  details = Details { ..details_for(name), title: name }
  id = ann.send(Server.deals.open(details))
  first = offer(:us, [we_send(name, 100, 1), they_send(other, 100, 1)])
  second = offer(:partner, [we_send(name, 100, 2)])
  record(ann, id, first)
  ann.send(Server.decisions.ask(seen(ann, id), ""))

  tab = di.open_tab("/")
  check_order(tab)
  tab.visit("/deals/{id}")
  tab.click("Approve")
  check_order(tab)
  di.send(Server.decisions.send_back(seen(di, id), "No"))
  renamed = Details { ..details, partner: other, title: other, ends: day("2027-12-31") }
  correct(ann, id, 1, first, second)
  set_details(ann, id, renamed)

  editor = ann.open_tab("/deals/{id}/record")
  for row in ["{name}\t{name}\t1\t1", "{name}\tIn\t{name}\t1", "{name}\tIn\t1\t{name}"] {
    paste(editor, row)
    expect editor.has_text(css("dialog"), "Row 1:")
      and is_in_order(editor.texts(css("dialog .alert"))[0])
    editor.click("Close")
  }

  for rows in ["{other}\tIn\t1\t1", "{name}\tIn\t1\t1\n{name}\tIn\t1\t1"] {
    paste(editor, rows)
    check_order(editor)
  }

  record(ann, id, first)
  editor.visit("/deals/{id}/costs/edit")
  for rows in ["{name}\tOut\t{name}", "{name}\tOut\t1\n{name}\tOut\t1"] {
    paste(editor, rows)
    expect is_in_order(editor.texts(css("dialog .alert"))[0])
    editor.click("Close")
  }

  // One field has a mistake, and the other clashes with a colleague's cost.
  editor.type(css("tr:nth-child(1) input"), "2")
  editor.type(css("tr:nth-child(2) input"), "x")
  editor.click("Save the costs")
  add_costs(ann, id, [elsewhere(name, 1), to_deliver(other, 1)])
  expect becomes_true(15s, () => editor.count(css(".clashes")) == 1)
  check_order(editor)
  approve(di, id)
  agree(ann, id)
  tab.reload()
  tab.click("Show all 10")
  check_order(tab)
  tab.click("See what changed")
  check_order(tab)
  tab.back()
  tab.click("See the old and new costs")
  check_order(tab)
  tab.visit("/deals/{id}/costs")
  check_order(tab)
  add_costs(ann, ann.send(Server.deals.open(details)), [to_deliver(other, 2)])
  costs = ann.open_tab("/deals/{id}/costs")
  costs.click(css("tr:nth-child(1) td button"))
  expect costs.count(css("dialog tbody tr")) == 1
  check_order(costs)
  check_order(ann.open_tab("/account"))
  check_order(signed_in("admin").open_tab("/people"))
}

test "no name can reorder the app's own words, on any screen" (a: Part, b: Part, c: Part?) {
  set_time_limit(120s)
  play(() => check_every_screen([a, b] + (c.map(it => [it]) else [])))
}
