// On a form that can take away an approval, only its own button saves from the keyboard.
import test_tabs { BrowserTab, css }
import server/scenarios { becomes_true }
import ./fixtures { approve, look_at, with_costs }
import ./main { play }

with scenarios, test_tabs

table Screen | path: Str    | field: Str                       | button: Str {
  record     | "record"     | "Rate 1"                         | "Save the round"
  correction | "correct/2"  | "Rate 1"                         | "Save the correction"
  costs      | "costs/edit" | "Cost of Kenya Mobile (we send)" | "Save the costs"
  details    | "edit"       | "Name of the deal"               | "Save"
}

const enters = ["enter", "shift+enter", "ctrl+enter", "alt+enter", "meta+enter"]

fn has_focus(tab: BrowserTab, selector: Str) -> Bool {
  tab.count(css(":is({selector}):focus")) == 1
}

// This finds the controls by itself, including those in menus, so it covers one that's added later.
test "Enter in any field leaves an approval alone, whichever key is held with it" {
  set_time_limit(180s)
  screen = each(Screen.all)
  play(() => {
    (ann, di, id) = with_costs()
    approve(di, id)
    tab = ann.open_tab("/deals/{id}/{screen.path}")
    tab.type(screen.field, "0.03")
    tab.focus("Sign out")
    var checkboxes = 0
    for _ in 0..80 {
      tab.press("tab")
      if tab.is_focused(screen.button) { break }
      if has_focus(tab, "[popovertarget]") { tab.press("enter") }
      if has_focus(tab, "[type=checkbox]") { checkboxes += 1 }
      if has_focus(tab, "input, select") {
        for key in enters { tab.press(key) }
        if has_focus(tab, "select") { tab.press("escape") }
        expect look_at(ann, id).stage is :approved
      }
    }

    expect (checkboxes > 0) == (screen is :costs) and tab.value(screen.field) == "0.03"
    tab.press(each("enter", "space"))
    expect look_at(ann, id).stage is :negotiating
  })
}

// A browser sends a form that has just one field, even if it has no button to press.
test "Enter in the search box saves nothing, even when that's the only field left" {
  play(() => {
    (ann, di, id) = with_costs()
    approve(di, id)
    tab = ann.open_tab("/deals/{id}/costs/edit")
    tab.type(Screen.costs.field, "0.03")
    tab.type(css("[type=search]"), "Atlantis")
    expect becomes_true(5s, () => tab.count(css(".cost-field")) == 0)
    for key in enters { tab.press(key) }
    expect look_at(ann, id).stage is :approved
  })
}
