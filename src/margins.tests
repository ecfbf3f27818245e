// These read margins back from the page, and compare them with the sums in share/margins.tests.
import test_tabs { BrowserTab, css }
import server/scenarios { becomes_true, wait }
import ../share/costs { CostChange, elsewhere, outbound, to_deliver }
import ../share/margins { more_to_kenya, with_uganda, without_ghana }
import ../share/terms { Rate, they_send, we_send }
import ./fixtures {
  add_costs, deal_with, kenya, look_at, offer, record, save_costs, usual_deal, with_costs,
}
import ./main { play }
import ./page_helpers { effects, figures, rows_of }
import ./people { invited }

with scenarios, test_tabs

fn verdicts(tab: BrowserTab) -> List<Text> { tab.texts(css(".verdict")) }

test "a plain concession by net value is canceled by margin, and that comes first" {
  play(() => {
    (_, _, id) = with_costs()
    tab = invited("vi", :viewer).0.open_tab("/deals/{id}")
    expect verdicts(tab) == [
      "By margin Their concession is canceled They gave $5,000.00 but took back $6,000.00, so we're $1,000.00 worse off.",
      "By net value They gave ground They gave $22,200.00, and took nothing back.",
    ]
    expect tab.texts(css(".stats > div")) == [
      "Margin $25,000.00",
      "Margin since round 1 −$1,000.00",
      "They gave, by margin $5,000.00",
      "We gave, by margin $6,000.00",
      "Net value to us $10,000.00",
      "Net value since round 1 +$22,200.00",
      "They gave, by net value $22,200.00",
      "We gave, by net value $0.00",
    ]
    expect tab.texts(css(".moves th"))[2..]
      == ["Effect on margin", "Running net value", "Effect on net value"]
    expect effects(tab)[..4] == ["−$6,000.00", "+$17,200.00", "+$5,000.00", "+$5,000.00"]
    expect tab.texts(css(".moves .sum"))
      == ["Change in margin −$1,000.00", "Change in net value +$22,200.00"]

    tab.click("Round 1")
    expect figures(tab)[..2] == ["$26,000.00", "−$12,200.00"]
    expect tab.texts(css(".terms td:nth-child(4), .terms td:nth-child(5)"))
      == ["0.0150", "$15,000.00", "0.1200", "$5,000.00", "0.2900", "$6,000.00"]
  })
}

test "more minutes below our cost are ground given by margin, and taken back by net value" {
  play(() => {
    (ann, _, id) = with_costs()
    record(ann, id, offer(:partner, more_to_kenya()))
    tab = ann.open_tab("/deals/{id}")
    expect tab.texts(css(".verdict strong")) == ["They gave ground", "Their concession is canceled"]
    expect figures(tab)[0] == "$33,000.00"
    expect effects(tab)
      == ["+$5,000.00", "+$5,000.00", "+$3,000.00", "−$9,000.00", "+$8,000.00", "−$4,000.00"]

    tab.type("Compare with", "1")
    expect tab.texts(css(".moves tr:not(.sum) td:nth-child(3)"))
      == ["−$6,000.00", "+$10,000.00", "+$3,000.00"]
    expect tab.texts(css(".moves .sum .effect"))[0] == "+$7,000.00"
    expect tab.is_visible(
      "Against their own last offer, in round 2, it's +$8,000.00 by margin, and −$4,000.00 for us by net value."
    )
  })
}

test "a round with a line that has no cost names it, and has no margin to compare" {
  play(() => {
    (ann, _, id) = with_costs()
    record(ann, id, offer(:partner, with_uganda()))
    add_costs(ann, id, [to_deliver("Uganda Mobile", 0.32)])
    tab = ann.open_tab("/deals/{id}")
    expect tab.texts(css(".no-margin li")) == ["Uganda Mobile (we send)"]
    expect tab.texts(css(".verdict small")) == ["By net value"] and figures(tab)[0] == "$7,000.00"
    expect effects(tab) == ["−$3,000.00", "−$3,000.00"]

    record(ann, id, offer(:us, without_ghana()))
    tab.reload()
    expect figures(tab)[..2] == ["$25,000.00", "$10,000.00"] and verdicts(tab).size == 1
    expect tab.is_visible("Round 3 has no margin, so there's no comparison by margin.")

    add_costs(ann, id, [elsewhere("UGANDA - MOBILE", 0.32)])
    tab.visit("/deals/{id}?round=3")
    expect figures(tab)[0] == "$25,200.00" and tab.count(css(".no-margin")) == 0
  })
}

test "several lines with no cost are counted, and one new cost doesn't make a margin" {
  play(() => {
    (ann, _) = invited("ann")
    lines = [we_send(kenya, 100, 1), we_send("Togo", 100, 1), they_send("Peru", 100, 1)]
    id = deal_with(ann, [offer(:us, lines)])
    tab = ann.open_tab("/deals/{id}")
    tab.click("Record round 2")
    expect tab.is_visible("No margin, as there's no cost for Kenya Mobile (we send) and 2 more.")

    add_costs(ann, id, [elsewhere(kenya, 0.12)])
    tab.visit("/deals/{id}")
    expect tab.has_text(css(".no-margin"), "There's no cost for these 2 lines")
    expect tab.texts(css(".no-margin li")) == ["Togo (we send)", "Peru (they send)"]
    expect tab.texts(css(".history p"))[0] == "ann changed the costs. Round 1 still had no margin."
  })
}

test "a new cost revalues every round, and isn't ground that anyone gave" {
  play(() => {
    (ann, _, id) = with_costs()
    tab = ann.open_tab("/deals/{id}")
    save_costs(ann, id, [outbound("Ghana Mobile", 0.29, 0.25)])
    expect becomes_true(
      15s,
      () => verdicts(tab)[0]
        == "By margin Their concession is partly canceled They gave $5,000.00 but took back $2,800.00, so we're $2,200.00 better off.",
    )
    tab.click("Round 1")
    expect figures(tab)[0] == "$22,800.00"

    record(ann, id, offer(:us, without_ghana()))
    save_costs(ann, id, [outbound("Kenya Mobile", 0.12, 0.105)])
    tab.visit("/deals/{id}")
    expect verdicts(tab)[0] == "By margin Nobody gave ground Every line's margin is what it was."
  })
}

test "the editor gives the margin and its verdict before the round is saved" {
  play(() => {
    (ann, _, id) = with_costs()
    tab = ann.open_tab("/deals/{id}/record")
    tab.type("Made by", "partner")
    tab.type("Minutes 2", "600000")
    tab.type("Rate 2", "0.09")
    expect tab.texts(css(".tally .net")) == ["Net value to us", "$6,000.00", "Margin", "$33,000.00"]
    expect tab.texts(css(".verdict strong")) == ["They gave ground", "Their concession is canceled"]
    tab.type("Destination 2", "Uganda Mobile")
    expect tab.is_visible("No margin, as there's no cost for Uganda Mobile (we send).")
    expect tab.texts(css(".verdict small")) == ["By net value"]

    tab.visit("/deals/{id}/correct/2")
    expect tab.texts(css(".verdict strong")) == ["Their concession is canceled", "They gave ground"]
    expect tab.texts(css(".dropped dd div")) == ["−$6,000.00 by margin", "+$17,200.00 by net value"]
  })
}

test "the list of rounds gives each margin, or says that there's none" {
  play(() => {
    (ann, _, id) = with_costs()
    record(ann, id, offer(:partner, with_uganda()))
    expect ann.open_tab("/deals/{id}").texts(css(".round-margin"))
      == ["No margin", "Margin $25,000.00", "Margin $26,000.00"]
  })
}

test "the book gives the latest margin and both verdicts, and sorts by margin" {
  play(() => {
    (ann, _, _) = with_costs()
    for (partner, cost) in [("Andes", Rate(0.5)), ("Baltic", Rate(4))] {
      id = deal_with(ann, [offer(:us, [they_send("Peru", 10_000, 1)])], partner: partner)
      add_costs(ann, id, [to_deliver("Peru", cost)])
    }

    _ = deal_with(ann, [offer(:us, without_ghana())], partner: "Costless")
    tab = ann.open_tab("/")
    tab.click(css("th button", showing: "Margin"))
    expect tab.texts(css("td:nth-child(4)"))
      == ["−$30,000.00", "$5,000.00", "$25,000.00", "No margin"]
    tab.click(css("th button", showing: "Margin"))
    expect tab.texts(css("td:nth-child(4)"))
      == ["$25,000.00", "$5,000.00", "−$30,000.00", "No margin"]
    expect tab.texts(css("td:nth-child(3)"))[..2] == [
      "Their concession is canceled by margin They gave ground by net value Round 2",
      "Our offer Round 1",
    ]
    expect tab.texts(css(".flag")) == ["Their concession is canceled"]
  })
}

test "the book flags only the verdict that misleads, and a search finds the deal by either" {
  play(() => {
    (ann, _) = invited("ann")
    _ = usual_deal(ann)
    tab = ann.open_tab("/")
    expect tab.texts(css("td"))[2..6] == [
      "They gave ground by margin Their concession is canceled by net value Round 2",
      "$18,000.00",
      "−$4,000.00",
      "−$54,000.00",
    ]
    expect tab.texts(css(".flag")) == ["Their concession is canceled"]
    for (words, found) in [("nobody", 0), ("gave ground", 1), ("false", 0), ("canceled", 1)] {
      tab.type(css("input[type=search]"), words)
      wait(2s)
      expect tab.count(css("td a")) == found
    }
  })
}

test "if the round before has no margin, the book gives the latest one's, but only one verdict" {
  play(() => {
    (ann, _) = invited("ann")
    _ = usual_deal(ann, [we_send("Togo", 100, 1)])
    expect ann.open_tab("/").texts(css("td"))[2..5]
      == ["Their concession is canceled by net value Round 2", "$18,000.00", "−$3,900.00"]
  })
}

test "the dialogs for approving and agreeing give the margin, and warn if it's below zero" {
  play(() => {
    (ann, di) = (invited("ann").0, invited("di", :director).0)
    id = deal_with(ann, [offer(:us, [they_send("Peru", 3, 0.005), we_send("Chad", 1_000, 0.1)])])
    (cost, margin, warnings) = each((Rate(0), "−$99.99", 1), (Rate(0.09999), "$0.00", 0))
    add_costs(ann, id, [to_deliver("Peru", 0.004), elsewhere("Chad", cost)])
    for (person, button, accept) in [
      (di, "Approve", "Give my approval"),
      (ann, "Mark as agreed", "It's agreed"),
    ] {
      tab = person.open_tab("/deals/{id}")
      tab.click(button)
      expect tab.is_visible("Its margin is {margin}.")
      expect tab.count(css("dialog .alert", showing: "below zero")) == warnings
      tab.click(accept)
    }

    expect look_at(ann, id).stage is :agreed
  })
}

test "a dialog that gave a margin can't approve once a cost is gone, but a fresh one can" {
  play(() => {
    (ann, di, id) = with_costs()
    tab = di.open_tab("/deals/{id}")
    tab.click("Approve")
    expect tab.is_visible("Its margin is $25,000.00.")
    save_costs(ann, id, [
      CostChange { destination: "Poland Mobile", direction: :inbound, was: 0.015, now: none },
    ])
    wait(each(0s, 15s))
    tab.click("Give my approval")
    expect tab.has_text(css("body"), "has changed since") and look_at(ann, id).stage is :negotiating

    for (person, button, accept) in [
      (di, "Approve", "Give my approval"),
      (ann, "Mark as agreed", "It's agreed"),
    ] {
      fresh = person.open_tab("/deals/{id}")
      fresh.click(button)
      expect fresh.has_text(css("dialog"), "It has no margin")
      fresh.click(accept)
    }

    expect look_at(ann, id).stage is :agreed
  })
}

test "a download gives each line's cost and margin, and the comparison by both measures" {
  play(() => {
    (ann, _, id) = with_costs()
    record(ann, id, offer(:partner, more_to_kenya() + [we_send("Togo", 100, 1)]))
    add_costs(ann, id, [elsewhere("Togo", 3)])
    tab = ann.open_tab("/deals/{id}?since=1")
    tab.click("Download")
    tab.click("Round 1")
    tab.click("Download")
    [third, first] =
      tab.downloads().map(file => rows_of(file.text())) else panic("two were downloaded")
    expect first[3] == "Ghana Mobile,We send,80000,0.215000,-17200.00,0.290000,6000.00"

    cells = third.map(row => row.split(',').list().map(cell => Text(cell)))
    expect cells[..5].map(row => row[11..].join(",")) == [
      "Cost,Margin (USD),Margin in round 1,Effect of the rate on margin,Effect of the minutes on margin,Change in margin",
      "0.015000,15000.00,15000.00,0.00,0.00,0.00",
      "0.120000,18000.00,5000.00,10000.00,3000.00,13000.00",
      "3.000000,200.00,,0.00,200.00,200.00",
      "0.290000,,6000.00,0.00,-6000.00,-6000.00",
    ]
    expect third[5..].map(row => Text(row.replace(",", " ").trim())) == [
      "",
      "Verdict by margin Their concession is partly canceled",
      "Total change in margin 7200.00",
      "They gave by margin 13200.00",
      "We gave by margin 6000.00",
      "",
      "Verdict by net value Their concession is partly canceled",
      "Total change in net value 18100.00",
      "They gave by net value 27200.00",
      "We gave by net value 9100.00",
    ]
  })
}

test "if the round before has no margin, a download compares only by net value, with no verdicts" {
  play(() => {
    (ann, _) = invited("ann")
    tab = ann.open_tab("/deals/{usual_deal(ann, [we_send("Togo", 100, 1)])}")
    tab.click("Download")
    rows = rows_of(tab.downloads()[0].text())
    expect rows.map(row => row.split(',').list().size) == [13, 13, 13]
    expect rows[1..] == [
      "Kenya Mobile,We send,600000,0.090000,-54000.00,500000,0.100000,-50000.00,5000.00,-9000.00,-4000.00,0.120000,18000.00",
      "Togo,We send,,,,100,1.000000,-100.00,0.00,100.00,100.00,No cost,",
    ]
  })
}
