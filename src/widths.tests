// Figures and names are whole in a window of any width.
import test_tabs { BoundingBox, BrowserTab, css, open_blank_tab }
import server/scenarios
import ../share/costs { to_deliver }
import ../share/terms { Offer, they_send }
import ./account { sign_in_by_form }
import ./fixtures { add_costs, correct, deal_with, offer, with_costs }
import ./main { play }
import ./page_helpers { answering, effects, figures }
import ./people { invited }

with scenarios, test_tabs

// Room is tightest just past a change of layout, and the style sheets make those at whole rems.
fn widths() -> List<Int> {
  List.filled_by(1_531, i => 390 + i).filter(width => width == 390 or width % 16 <= 1)
}

fn right(box: BoundingBox) -> F64 { box.x + box.width }

// Between the two, each effect and each total is $9,999,999.99 one way or the other.
fn wide_offers() -> (Offer, Offer) {
  (unbroken, amount) = ("W".repeat(80), 9_999_999_990)
  (
    offer(:us, [they_send("Poland Mobile", amount, 0.002), they_send(unbroken, amount, 0.001)]),
    offer(:us, [they_send("Poland Mobile", amount, 0.001), they_send("Togo", amount, 0.001)]),
  )
}

// All the text is larger on a touch screen.
fn open_as_ann(address: Str, is_touched: Bool) -> BrowserTab {
  tab = open_blank_tab()
  if is_touched { tab.add_touch_screen() }
  tab.visit(address)
  sign_in_by_form(tab, "ann", "a-password")
  tab
}

// ## A round's figures

type Screen = with_margins | without_margins | correction

fn open_changes(screen: Screen, is_touched: Bool) -> BrowserTab {
  ((ann, _), (was, now)) = (invited("ann"), wide_offers())
  if screen is :correction {
    id = deal_with(ann, [was])
    correct(ann, id, 1, was, now)
    tab = open_as_ann("/deals/{id}", is_touched)
    tab.click(css(".history a"))
    return tab
  }

  id = deal_with(ann, [was, now])
  if screen is :with_margins {
    add_costs(ann, id, (was.lines + now.lines[1..]).map(line => to_deliver(line.destination, 0)))
  }

  open_as_ann("/deals/{id}", is_touched)
}

test "what changed has whole figures, no scrolling, and each total under its column" {
  set_time_limit(240s)
  (screen, is_touched) = (each(Screen.all), each(true, false))
  play(() => {
    tab = open_changes(screen, is_touched)
    columns = if screen is :with_margins { 2 } else { 1 }
    shown = effects(tab)
    expect shown.size == 4 * columns and shown.all(text => text.ends_with("$9,999,999.99"))
    for width in widths() {
      tab.resize(width, 800)
      expect not tab.overflows_horizontally(css("html, .round :has(> table), .moves :is(td, th)"))
      boxes = tab.bounding_boxes(css(".moves .effect"))
      expect boxes.all(box => box.x >= 0.0 and right(box) <= F64(width))
      if width <= 768 { continue }  // Its rows are cards.
      for i, box in boxes {
        expect (right(box) - right(boxes[3 * columns + i % columns])).abs() < 1.0
      }
    }
  })
}

test "each total is under its own column, and on a phone it's beside its name" {
  set_time_limit(120s)
  play(() => {
    (ann, _, id) = with_costs()
    tab = ann.open_tab("/deals/{id}")
    for width in [1280, 1025, 769] {
      tab.resize(width, 800)
      expect effects(tab)[4..] == ["−$1,000.00", "+$22,200.00"]
      boxes = tab.bounding_boxes(css(".moves .effect"))
      for i, box in boxes[..4] {
        total = boxes[4 + i % 2]
        expect ((box.x + box.width) - (total.x + total.width)).abs() < 1.0 and total.y > box.y
      }
    }

    for width in [768, 390] {
      tab.resize(width, 800)
      totals = tab.bounding_boxes(css(".moves .sum .effect"))
      names = tab.bounding_boxes(css(".moves .sum td:first-child"))
      for i, total in totals {
        expect total.x > names[i].x + names[i].width and (total.y - names[i].y).abs() < 5.0
      }
    }
  })
}

test "the largest loss is shown whole, and runs into no other figure" {
  set_time_limit(120s)
  play(() => {
    (ann, _) = invited("ann")
    lines = List.filled_by(500, i => they_send("Zone {i}", 10_000_000_000, 0))
    id = deal_with(ann, [offer(:partner, lines)])
    add_costs(ann, id, lines.map(line => to_deliver(line.destination, 100)))
    tab = ann.open_tab("/deals/{id}")
    tab.resize(1280, 800)
    expect figures(tab)[0] == "−$500,000,000,000,000.00"
    expect tab.bounding_box(css(".stats > :first-child dd")).width > 220.0
  })
}

test "on a tablet, the figures of what changed and the names in a round's form are whole" {
  set_time_limit(120s)
  play(() => {
    (ann, _, id) = with_costs()
    (tab, editor) = (ann.open_tab("/deals/{id}"), ann.open_tab("/deals/{id}/record"))
    for width in [390, 780, 820, 1_030, 1_180, 1_280] {
      tab.resize(width, 800)
      expect effects(tab)
        == ["−$6,000.00", "+$17,200.00", "+$5,000.00", "+$5,000.00", "−$1,000.00", "+$22,200.00"]
      expect not tab.overflows_horizontally(css("html, .moves :has(> table)"))
      editor.resize(width, 800)
      expect not editor.overflows_horizontally(css(".destination input"))
    }
  })
}

// ## A round's form

test "a round's form shows a name as long as Poland Mobile whole" {
  set_time_limit(240s)
  play(() => {
    id = deal_with(invited("ann").0, [wide_offers().1])
    (path, is_touched) = each(("record", true), ("correct/1", false))
    tab = open_as_ann("/deals/{id}/{path}", is_touched)
    for width in widths() {
      tab.resize(width, 800)
      expect not tab.overflows_horizontally(css("html, .destination input, .worth"))
    }
  })
}

test "a line's fields and its button stay in one row, with a mistake explained below them" {
  play(() => {
    (_, _, tab) = answering()
    tab.resize(1280, 800)
    tab.type("Rate 1", "x")
    tab.click("Save the round")
    first = tab.bounding_box("Destination 1")
    for target in ["Direction 1", "Minutes 1", "Rate 1", "Remove line 1"] {
      expect (tab.bounding_box(target).y - first.y).abs() < 4.0
    }

    expect tab.bounding_box(css(".field-error")).y >= first.y + first.height
  })
}
