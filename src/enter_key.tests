// On a form that can take away an approval, only its own button saves from the keyboard.
import test_tabs { BrowserTab, css }
import server/scenarios { becomes_true }
import ./fixtures { approve, kenya_and_ghana, look_at, rates, with_costs }
import ./main { play }
import ./page_helpers { answering, figures }
import ./people { invited }

with scenarios, test_tabs

table Screen | path: Str    | field: Str                       | button: Str {
  record     | "record"     | "Rate 1"                         | "Save the round"
  correction | "correct/2"  | "Rate 1"                         | "Save the correction"
  costs      | "costs/edit" | "Cost of Kenya Mobile (we send)" | "Save the costs"
  details    | "edit"       | "Name of the deal"               | "Save"
}

const enters = ["enter", "shift+enter", "ctrl+enter", "alt+enter", "meta+enter"]

fn has_focus(tab: BrowserTab, selector: Str) -> Bool {
  tab.count(css(":is({selector}):focus")) == 1
}

// ## Every form

// This finds the controls by itself, including those in menus, so it covers one that's added later.
test "Enter in any field leaves an approval alone, whichever key is held with it" {
  set_time_limit(180s)
  screen = each(Screen.all)
  play(() => {
    (ann, di, id) = with_costs()
    approve(di, id)
    tab = ann.open_tab("/deals/{id}/{screen.path}")
    tab.type(screen.field, "0.03")
    tab.focus("Sign out")
    var checkboxes = 0
    for _ in 0..80 {
      tab.press("tab")
      if tab.is_focused(screen.button) { break }
      if has_focus(tab, "[popovertarget]") { tab.press("enter") }
      if has_focus(tab, "[type=checkbox]") { checkboxes += 1 }
      if has_focus(tab, "input, select") {
        for key in enters { tab.press(key) }
        if has_focus(tab, "select") { tab.press("escape") }
        expect look_at(ann, id).stage is :approved
      }
    }

    expect (checkboxes > 0) == (screen is :costs) and tab.value(screen.field) == "0.03"
    tab.press(each("enter", "space"))
    expect look_at(ann, id).stage is :negotiating
  })
}

// ## The form for costs

// A browser sends a form that has just one field, even if it has no button to press.
test "Enter in the search box saves nothing, even when that's the only field left" {
  play(() => {
    (ann, di, id) = with_costs()
    approve(di, id)
    tab = ann.open_tab("/deals/{id}/costs/edit")
    tab.type(Screen.costs.field, "0.03")
    tab.type(css("[type=search]"), "Atlantis")
    expect becomes_true(5s, () => tab.count(css(".cost-field")) == 0)
    for key in enters { tab.press(key) }
    expect look_at(ann, id).stage is :approved
  })
}

test "Enter on one of the table's checkboxes doesn't save the costs, and on the button it does" {
  play(() => {
    (ann, di) = (invited("ann").0, invited("di", :director).0)
    id = kenya_and_ghana(ann)
    approve(di, id)
    tab = ann.open_tab("/deals/{id}/costs/edit")
    tab.type(Screen.costs.field, "0.1")
    (menu, box) = each(("Columns", "Saved cost"), ("Direction", "We send"))
    tab.click(css(".costs button:not(th *)", showing: menu))
    tab.focus(css("label", showing: box))
    for key in ["enter", "shift+enter", "ctrl+enter", "alt+enter"] {
      expect tab.count(css("[type=checkbox]:focus")) == 1
      tab.press(key)
      expect rates(ann, id) == [0.12, 0.29] and look_at(ann, id).stage is :approved
      expect tab.value(Screen.costs.field) == "0.1"
    }

    tab.press_in("Save the costs", "enter")
    expect figures(tab)[0] == "$6,000.00" and look_at(ann, id).stage is :negotiating
  })
}

// ## A round's form

test "Enter after the date or a cell doesn't save the round" {
  play(() => {
    (ann, id, tab) = answering()
    tab.press_in(each("Made on", "Destination 1", "Rate 1"), each("enter", "shift+enter"))
    expect look_at(ann, id).rounds.size == 1
  })
}

// This finds the fields by itself, so it covers one that's added later.
test "Enter saves nothing in any field of a round, whichever key is held with it" {
  set_time_limit(120s)
  play(() => {
    (ann, id, tab) = answering()
    tab.visit("/deals/{id}/{each("record", "correct/1")}")
    tab.type("Rate 1", "0.03")
    tab.focus("Made by")
    for _ in 0..50 {
      if tab.is_focused(css(".editor aside button.primary")) { break }
      if tab.count(css("input:focus")) == 1 {
        for key in ["enter", "shift+enter", "ctrl+enter", "alt+enter"] { tab.press(key) }
        expect look_at(ann, id).rounds.map(round => round.net) == [7_000]
      }

      tab.press("tab")
    }

    tab.press("enter")
    expect look_at(ann, id).rounds.last()?.net == 37_000
  })
}

test "Enter still starts a new line in the note, and among pasted rows" {
  play(() => {
    (_, _, tab) = answering()
    field = each("Note", "Rows")
    if field == "Rows" { tab.click("Paste from a spreadsheet") }
    tab.type(field, "One")
    tab.press_in(field, "enter")
    expect tab.value(field) == "One\n"
  })
}
