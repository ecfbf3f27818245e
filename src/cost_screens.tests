// Costs are read and set through the page.
import calls { Edit }
import test_tabs { BrowserTab, css }
import server/scenarios { becomes_true, wait }
import ../share/costs { elsewhere, outbound }
import ../share/margins { with_uganda }
import ../share/terms { Rate }
import ./fixtures {
  add_costs, agree, approve, change_to_euros, deal_with, kenya_and_ghana, offer, rates, record,
  save_costs, usual_deal, with_costs,
}
import ./main { play }
import ./history
import ./page_helpers { figures, paste }
import ./people { invited }

with scenarios, test_tabs

fn listed(tab: BrowserTab) -> List<Text> { tab.texts(css(".costs tbody tr")) }

test "anyone can read the costs, after each line of any round that lacks one" {
  play(() => {
    (ann, _, id) = with_costs()
    record(ann, id, offer(:us, with_uganda()))
    record(ann, id, offer(:us, with_uganda()))
    save_costs(ann, id, [outbound("Ghana Mobile", 0.29, none), outbound("Chad", none, 0)])
    tab = invited("vi", :viewer).0.open_tab("/deals/{id}")
    tab.click("Costs")
    expect listed(tab) == [
      "Uganda Mobile We send No cost",
      "Ghana Mobile We send No cost",
      "Poland Mobile They send 0.0150",
      "Chad We send 0.0000",
      "Kenya Mobile We send 0.1200",
    ]

    expect not tab.is_visible("Edit the costs")
    tab.visit("/deals/{deal_with(ann, [])}/costs")
    expect tab.is_visible("No costs yet.")
  })
}

const kenya = "Cost of Kenya Mobile (we send)"
const ghana = "Cost of Ghana Mobile (we send)"

test "costs are set, changed, removed and added in one save, which outlasts a reload" {
  play(() => {
    (ann, _, id) = with_costs()
    record(ann, id, offer(:partner, with_uganda()))
    entries = ann.send(Server.history.of_deal(id)).size
    tab = ann.open_tab("/deals/{id}/costs")
    tab.click("Edit the costs")
    tab.type("Cost of Uganda Mobile (we send)", "0,32")
    tab.type(kenya, "0.13")
    tab.press_in(kenya, "enter")
    tab.click(css("th button", showing: "Destination"))
    tab.click(css("button", showing: "Columns"))
    tab.press("escape")
    tab.click("Remove the cost of Ghana Mobile (we send)")
    tab.click("Add a destination")
    tab.type(css("dialog [name=destination]"), "Togo")
    tab.type(css("dialog [name=cost]"), "0")
    tab.click("Add to the list")
    wait(5s)
    tab.reload()
    expect tab.value("Cost of Togo (they send)") == "0.0000"
      and tab.has_text(css("aside"), "4 changes to save.")
    tab.click("Save the costs")
    expect figures(tab)[0] == "$30,200.00" and rates(ann, id) == [0, 0.015, 0.13, 0.32]
    expect ann.send(Server.history.of_deal(id)).size == entries + 1

    tab.visit("/deals/{id}/costs/edit")
    tab.type(kenya, "0.130")
    expect tab.has_text(css("aside"), "No cost has been changed.")
    tab.click("Save the costs")
    expect ann.send(Server.history.of_deal(id)).size == entries + 1
  })
}

test "a cost that's outside a rate's limits is named, and nothing is saved" {
  play(() => {
    (ann, _, id) = with_costs()
    tab = ann.open_tab("/deals/{id}/costs/edit")
    tab.type(ghana, "0.25")
    for typed in ["-0.01", "−0.01", "100.000001", "0.0000001", "cheap"] {
      tab.type(kenya, typed)
      tab.click("Save the costs")
      expect tab.has_text(css("form"), "Check Kenya Mobile (we send). Enter a cost from 0 to 100")
      expect rates(ann, id) == [0.015, 0.12, 0.29]
    }
  })
}

test "adding a destination that's already listed fills in its cost, once that can be read" {
  play(() => {
    (ann, _) = invited("ann")
    tab = ann.open_tab("/deals/{usual_deal(ann)}/costs/edit")
    tab.click("Add a destination")
    tab.type(css("dialog [name=destination]"), "KENYA - MOBILE")
    tab.type(css("dialog [name=direction]"), "outbound")
    tab.type(css("dialog [name=cost]"), each("101", "\u{a0}"))
    tab.click("Add to the list")
    expect tab.is_visible("Enter a cost from 0 to 100, with up to 6 decimals.")

    tab.type(css("dialog [name=cost]"), " 0,13 ")
    tab.click("Add to the list")
    expect tab.value(kenya) == "0.1300" and listed(tab).size == 1
    tab.click("Save the costs")
    expect figures(tab)[0] == "$24,000.00"
    expect tab.texts(css(".history li:first-child .changed-cost"))
      == ["Kenya Mobile (we send): 0.1200 → 0.1300"]
  })
}

test "a field is marked as wrong just when its cost can't be read" {
  play(() => {
    (ann, _) = invited("ann")
    tab = ann.open_tab("/deals/{usual_deal(ann)}/costs/edit")
    for (typed, is_wrong) in [("101", true), (" 0,13 ", false), ("cheap", true), (" ", false)] {
      tab.type(kenya, typed)
      expect tab.count(css(".cost-field [aria-invalid=true]")) == Int(is_wrong)
    }
  })
}

test "a colleague's change to another cost is kept" {
  play(() => {
    (ann, _, id) = with_costs()
    tab = ann.open_tab("/deals/{id}/costs/edit")
    tab.type(kenya, "0.13")
    save_costs(invited("bo").0, id, [
      outbound("Ghana Mobile", 0.29, none), outbound("Togo", none, 1),
    ])
    wait(each(0s, 15s))
    tab.click("Save the costs")
    expect rates(ann, id) == [0.015, 0.13, 1]
  })
}

test "a colleague's change to the same cost stops the save until one is chosen" {
  play(() => {
    (ann, _, id) = with_costs()
    tab = ann.open_tab("/deals/{id}/costs/edit")
    tab.type(ghana, "0.25")
    is_typed_first = each(true, false)
    if is_typed_first { tab.type(kenya, "0.105") }
    save_costs(invited("bo").0, id, [outbound("Kenya Mobile", 0.12, 0.14)])
    wait(15s)
    if not is_typed_first { tab.type(kenya, "0.105") }
    for _ in 0..2 { tab.click("Save the costs") }
    expect tab.has_text(css("form"), "nothing was saved") and rates(ann, id) == [0.015, 0.14, 0.29]
    expect tab.texts(css(".clashes li"))
      == ["Kenya Mobile (we send) Theirs: 0.1400 · Yours: 0.1050"]

    (choice, kept) = each(("Keep mine", Rate(0.105)), ("Use theirs", Rate(0.14)))
    tab.click(choice)
    tab.click("Save the costs")
    expect rates(ann, id) == [0.015, kept, 0.25]
  })
}

test "a form that was already open can't change the costs of an agreed deal" {
  play(() => {
    (ann, di, id) = with_costs()
    approve(di, id)
    tab = ann.open_tab("/deals/{id}/costs/edit")
    expect tab.has_text(css(".alert"), "it has to be approved again")
    tab.type(ghana, "0.25")
    agree(ann, id)
    tab.click("Save the costs")
    expect tab.has_text(css("form"), "This deal has been agreed") and rates(ann, id).has(0.29)
    tab.visit("/deals/{id}/costs")
    expect not tab.is_visible("Edit the costs")
  })
}

test "a pasted sheet sets the costs that it lists, and leaves the rest" {
  play(() => {
    (ann, _, id) = with_costs()
    record(ann, id, offer(:partner, with_uganda()))
    tab = ann.open_tab("/deals/{id}/costs/edit")
    paste(tab, "Kenya Mobile\tOut\t1\nUganda Mobile\tOut\t0.3\nUGANDA - MOBILE\tOut\t0.32")
    expect tab.has_text(css("dialog"), "Row 3: “UGANDA - MOBILE” matches row 2")
    tab.click("Close")
    paste(tab, "UGANDA - MOBILE\tOut\t0.32")
    expect tab.value("Cost of Uganda Mobile (we send)") == "0.3200" and listed(tab).size == 4
    tab.click("Save the costs")
    expect figures(tab)[0] == "$25,200.00" and rates(ann, id) == [0.015, 0.12, 0.29, 0.32]
  })
}

test "an old sheet doesn't silently put back a cost that a colleague has changed or removed" {
  play(() => {
    (ann, _, id) = with_costs()
    tab = ann.open_tab("/deals/{id}/costs/edit")
    save_costs(invited("bo").0, id, [outbound("Kenya Mobile", 0.12, each(some(Rate(0.14)), none))])
    wait(each(0s, 15s))
    paste(tab, "Kenya Mobile\tOut\t0.12")
    tab.click("Save the costs")
    expect tab.has_text(css("form"), "nothing was saved") and not rates(ann, id).has(0.12)
    expect becomes_true(15s, () => tab.count(css(".clashes li")) == 1)
  })
}

test "2,000 costs can be pasted and saved, but not one more" {
  set_time_limit(120s)
  play(() => {
    (ann, _) = invited("ann")
    id = deal_with(ann, [])
    tab = ann.open_tab("/deals/{id}/costs/edit")
    paste(tab, List.filled_by(2_000, i => "Zone {i}\tIn\t1").join("\n"))
    tab.click("Save the costs")
    tab.visit("/deals/{id}/costs/edit")
    paste(tab, "Togo\tIn\t1")
    tab.click("Save the costs")
    expect tab.has_text(css("form"), "A deal can have up to 2,000 costs.")
    expect rates(ann, id).size == 2_000
  })
}

test "anyone can read each old and new cost from the history, with what it did to the round" {
  play(() => {
    (ann, di, id) = with_costs()
    approve(di, id)
    save_costs(invited("bo").0, id, [outbound("Kenya Mobile", 0.12, 0.105)])
    save_costs(ann, id, [
      outbound("Kenya Mobile", 0.105, none), outbound("Ghana Mobile", 0.29, 0.25),
      outbound("Chad", none, 1), outbound("Togo", none, 0),
    ])
    tab = invited("vi", :viewer).0.open_tab("/deals/{id}")
    expect tab.texts(css(".history li:nth-child(-n + 2) .changed-cost"))
      == ["Kenya Mobile (we send): 0.1200 → 0.1050"]
    tab.click(css(".history li:nth-child(2) a"))
    expect tab.has_text(css("hgroup"), "Changed by bo")
      and figures(tab) == ["$25,000.00", "$17,500.00"]
    expect tab.is_visible("This change took away round 2's approval.")
    expect tab.texts(css("tbody tr")) == ["Kenya Mobile We send 0.1200 0.1050"]

    tab.click("Back to the deal")
    tab.click(css(".history li:nth-child(1) a"))
    expect figures(tab) == ["$17,500.00", "No margin"] and tab.is_visible("No approval was lost.")
    expect tab.texts(css("tbody tr")) == [
      "Chad We send No cost 1.0000",
      "Ghana Mobile We send 0.2900 0.2500",
      "Kenya Mobile We send 0.1050 No cost",
      "Togo We send No cost 0.0000",
    ]
  })
}

test "a change of costs before any round keeps its currency, and is only sent under its own deal" {
  play(() => {
    (ann, _) = invited("ann")
    id = deal_with(ann, [])
    add_costs(ann, id, [elsewhere("Togo", 1)])
    save_costs(ann, id, [outbound("Togo", 1, none)])
    change_to_euros(ann, id)

    tab = ann.open_tab("/deals/{id}")
    expect tab.texts(css(".history p"))[1] == "ann changed the costs."
    tab.click(css(".history li:nth-child(2) a"))
    expect tab.has_text(css("hgroup"), "Costs in USD") and figures(tab).is_empty()

    entries = ann.send(Server.history.of_deal(id))
    for (deal_id, entry) in [(id, entries[0]), (deal_with(ann, []), entries[1])] {
      expect ann.send(Server.history.cost_change(deal_id, entry.id)) fails e
        and e.kind is :not_found
    }
  })
}

test "costs that were typed in one currency aren't saved unawares in another" {
  play(() => {
    (ann, _) = invited("ann")
    id = deal_with(ann, [offer(:us, with_uganda())])
    tab = ann.open_tab("/deals/{id}/costs/edit")
    tab.type(kenya, "0.12")
    change_to_euros(invited("bo").0, id)
    wait(each(0s, 15s))
    tab.click("Save the costs")
    expect tab.has_text(css("body"), "has changed") and rates(ann, id).is_empty()
    expect becomes_true(15s, () => tab.has_text(css("hgroup"), "Costs in EUR"))
    tab.click("Save the costs")
    expect rates(ann, id) == [0.12]
  })
}

test "a round's sheet isn't taken as costs, however its rates are written" {
  play(() => {
    (ann, _) = invited("ann")
    tab = ann.open_tab("/deals/{kenya_and_ghana(ann)}/costs/edit")
    for rate in ["$0.10", "0.10 USD", "€0,10", "0.1033333"] {
      paste(
        tab,
        [
          "Destination\tDirection\tMinutes\tRate",
          "Kenya Mobile\tOut\t50,000\t{rate}",
          "Ghana Mobile\tOut\t80,000\t$0.215",
        ].join("\n"),
      )

      expect tab.value(kenya) == "0.1200" and tab.value(ghana) == "0.2900"
      expect tab.has_text(css("dialog"), "Row 2: it has two figures")
      tab.click("Close")
    }

    tab.click("Save the costs")
    expect figures(tab)[0] == "$7,000.00"
  })
}

test "a supplier's name may follow a cost, unless it has a digit" {
  play(() => {
    (ann, _) = invited("ann")
    tab = ann.open_tab("/deals/{kenya_and_ghana(ann)}/costs/edit")
    paste(tab, "Kenya Mobile\tOut\t0.13\tTele2")
    expect tab.value(kenya) == "0.1200" and tab.has_text(css("dialog"), "Row 1: ")
    tab.click("Close")
    paste(tab, "Kenya Mobile\tOut\t0.13\tSafari")
    expect tab.value(kenya) == "0.1300"
    tab.click("Save the costs")
    expect figures(tab)[0] == "$7,500.00"
  })
}
