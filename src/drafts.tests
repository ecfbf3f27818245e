// What becomes of what's typed in a form and isn't saved.
import test_tabs { BrowserTab, css }
import server/scenarios { wait }
import ./fixtures { approve, usual_deal }
import ./main { play }
import ./page_helpers { badge }
import ./people { invited }

with scenarios, test_tabs

// Each form that changes something saved, with the two presses that open it from the deal.
table Form   | first: Str | second: Str       | field: Str                       | saved: Str {
  correction | "More"     | "Correct round 2" | "Rate 1"                         | "0.0900"
  costs      | "Costs"    | "Edit the costs"  | "Cost of Kenya Mobile (we send)" | "0.1200"
  details    | "More"     | "Edit the deal"   | "Name of the deal"               | "Q2 swap"
}

fn Form.open(self, tab: BrowserTab) {
  tab.click(@first)
  tab.click(@second)
}

test "Cancel goes back to the deal, which is still approved, and forgets what was typed" {
  form = each(Form.all)
  play(() => {
    (ann, di) = (invited("ann").0, invited("di", :director).0)
    id = usual_deal(ann)
    approve(di, id)
    tab = ann.open_tab("/deals/{id}")
    form.open(tab)
    tab.type(form.field, "0.05")
    wait(5s)
    tab.click("Cancel")
    expect tab.address() == "/deals/{id}" and badge(tab) == "Approved"
    form.open(tab)
    expect tab.value(form.field) == form.saved
  })
}

test "Cancel under a new deal goes to the book, and forgets what was typed" {
  play(() => {
    tab = invited("ann").0.open_tab("/")
    tab.click("New deal")
    tab.type("Partner", "Savanna Telecom")
    wait(5s)
    tab.click("Cancel")
    expect tab.address() == "/" and tab.is_visible("No deals yet")
    tab.click("New deal")
    expect tab.value("Partner") == "" and not tab.has_text(css("body"), "Savanna")
  })
}

test "a new round and a correction each keep a draft of their own" {
  play(() => {
    (ann, _) = invited("ann")
    id = usual_deal(ann)
    tab = ann.open_tab("/deals/{id}")
    tab.click("Record round 3")
    tab.type("Rate 1", "0.07")
    wait(5s)
    tab.back()

    Form.correction.open(tab)
    expect tab.value("Rate 1") == "0.0900"
    tab.type("Rate 1", "0.08")
    wait(5s)
    tab.reload()
    expect tab.value("Rate 1") == "0.08"

    tab.back()
    tab.click("Record round 3")
    expect tab.value("Rate 1") == "0.07"
  })
}

test "a draft of costs is stored under the name that earlier releases gave it" {
  play(() => {
    (ann, _) = invited("ann")
    tab = ann.open_tab("/deals/{usual_deal(ann)}/costs/edit")
    tab.type(Form.costs.field, "0.05")
    wait(5s)
    [key] = tab.stored_keys(:unsent) else panic("there's one draft")
    expect tab.stored(:unsent, key) is some(draft)
      and draft.contains("/site/src/cost_entries.Entry\\")
  })
}
