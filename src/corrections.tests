// An approval covers one unaltered round, and a correction shows what it changed.
import test_tabs { BrowserTab, css }
import server/scenarios { TestClient, becomes_true, kill, start }
import ../share/terms { Offer, Rate, they_send }
import ./account { signed_in }
import ./fixtures {
  agree, approve, change_to_euros, correct, counteroffer, day, deal_with, details_for, first_terms,
  look_at, offer, opening_offer, other_terms, record, seen, set_details, third_offer, two_rounds,
}
import ./main { play }
import ./page_helpers { badge, effects, figures, paste }
import ./people { invited }
import ./deals
import ./history
import ./decisions

with scenarios, test_tabs

test "a correction changes the figures, and takes away the approval" {
  play(() => {
    (ann, di, id) = two_rounds()
    approve(di, id)
    tab = ann.open_tab("/deals/{id}")
    tab.click("More")
    tab.click("Correct round 2")
    expect tab.has_text(css(".alert"), "it has to be approved again")
    tab.type("Rate 2", "0.09")
    tab.click("Save the correction")
    expect figures(tab) == ["$4,000.00", "−$3,000.00", "$10,000.00", "$13,000.00"]
    expect badge(tab) == "Negotiating" and look_at(ann, id).rounds.size == 2
    expect agree(ann, id) fails e and e.message.contains("has to approve this round first")
  })
}

test "editing the deal's details takes away the approval too" {
  play(() => {
    (ann, di, id) = two_rounds()
    approve(di, id)
    tab = ann.open_tab("/deals/{id}/edit")
    tab.type("Currency", "eur")
    tab.click("Save")
    expect tab.is_visible("The earlier rounds are in USD, so that can't change.")
    tab.type("Currency", "usd")
    tab.type("Traffic ends", "2027-12-31")
    tab.click("Save")
    expect tab.has_text(css("hgroup", showing: "Q2 swap"), "Apr 1, 2027 to Dec 31, 2027")
    expect badge(tab) == "Negotiating"
  })
}

test "a wrong currency can be put right until there's a second round" {
  play(() => {
    (ann, _) = invited("ann")
    id = deal_with(ann, [opening_offer()])
    change_to_euros(ann, id)
    expect figures(ann.open_tab("/deals/{id}"))[0] == "€7,000.00"
  })
}

test "a correction can't be dated in the future" {
  play(() => {
    (ann, _, id) = two_rounds()
    early = Offer { ..counteroffer(), made_on: day("9999-12-31") }
    expect correct(ann, id, 2, counteroffer(), early) fails e and e.field == "made_on"
  })
}

test "a correction can't list a destination twice" {
  play(() => {
    (ann, _, id) = two_rounds()
    var twice = counteroffer()
    twice.lines[2].destination = "Kenya\u{200b} Mobile"
    expect correct(ann, id, 2, counteroffer(), twice) fails e and e.message.contains("only once")
  })
}

test "saving a form as it was keeps the approval" {
  play(() => {
    (ann, di, id) = two_rounds()
    approve(di, id)
    tab = ann.open_tab("/deals/{id}/correct/2")
    tab.click("Save the correction")
    expect badge(tab) == "Approved"
    set_details(ann, id, details_for("Savanna Telecom"))
    agree(ann, id)
  })
}

test "pasting the sheet that a round already has keeps the approval" {
  play(() => {
    (ann, di, id) = two_rounds()
    approve(di, id)
    rows = counteroffer().lines.map(line => {
      "{line.destination}\t{line.direction.name}\t{line.minutes}\t{line.rate}"
    })

    tab = ann.open_tab("/deals/{id}/correct/2")
    paste(tab, rows.join("\n"))
    tab.click("Save the correction")
    expect badge(tab) == "Approved"
  })
}

// Returns a tab that has saved these cells as the correction of an approved round of one line.
fn pasted_over(typed: Str, destination: Str, rate: Str) -> BrowserTab {
  (ann, di) = (invited("ann").0, invited("di", :director).0)
  id = deal_with(ann, [offer(:us, [they_send(typed, 1_000, 0.10)])])
  approve(di, id)
  tab = ann.open_tab("/deals/{id}/correct/1")
  paste(tab, "{destination}\tIn\t1000\t{rate}")
  tab.click("Save the correction")
  tab
}

test "pasting a line that was typed with a stray space keeps the approval, and adds no entry" {
  play(() => {
    typed = each("Kenya Mobile ", "Kenya  Mobile", "Kenya\u{a0}Mobile")
    tab = pasted_over(typed, typed, "0.10")
    expect badge(tab) == "Approved" and tab.count(css(".history li")) == 3
  })
}

test "pasting it with another rate, or any other spelling, is still a correction" {
  play(() => {
    (destination, rate, worth) =
      each(("Kenya Mobile ", "0.11", "$110.00"), ("KENYA - MOBILE", "0.10", "$100.00"))
    tab = pasted_over("Kenya Mobile ", destination, rate)
    expect badge(tab) == "Negotiating"
    expect tab.has_text(css(".history"), "corrected round 1, from $100.00 to {worth}")
  })
}

test "putting a round back as it was doesn't bring its approval back, or an old screen's" {
  play(() => {
    (ann, di, id) = two_rounds()
    old_screen = seen(di, id)
    approve(di, id)
    correct(ann, id, 2, counteroffer(), third_offer())
    correct(ann, id, 2, third_offer(), counteroffer())
    expect look_at(ann, id).stage is :negotiating
    expect di.send(Server.decisions.approve(old_screen, "")) fails e
      and e.code == "changed_elsewhere"
    approve(di, id)
    expect ann.send(Server.decisions.agree(old_screen)) fails e and e.code == "changed_elsewhere"
  })
}

test "whoever corrected a round can't approve it" {
  play(() => {
    (_, _, id) = two_rounds()
    (bo, bo_id) = invited("bo")
    correct(bo, id, 2, counteroffer(), third_offer())
    signed_in("admin").send(Server.people.set_role(bo_id, :director))
    expect approve(bo, id) fails e and e.kind is :forbidden
  })
}

test "a round can't be corrected by a director, over a colleague's correction, or once it's agreed" {
  play(() => {
    (ann, di, id) = two_rounds()
    expect di.open_tab("/deals/{id}/correct/2").is_visible("Only an account manager can save this.")
    expect correct(di, id, 2, counteroffer(), third_offer()) fails e and e.kind is :forbidden
    correct(invited("bo").0, id, 2, counteroffer(), third_offer())
    expect correct(ann, id, 2, counteroffer(), opening_offer()) fails e
      and e.code == "changed_elsewhere"

    approve(di, id)
    agree(ann, id)
    expect correct(ann, id, 2, third_offer(), opening_offer()) fails e
      and e.message.contains("agreed")
    expect set_details(ann, id, details_for("Andes")) fails e and e.message.contains("agreed")
  })
}

test "a correction doesn't land on a round that was recorded meanwhile" {
  play(() => {
    (ann, _, id) = two_rounds()
    tab = ann.open_tab("/deals/{id}/correct/2")
    tab.type("Rate 2", "0.09")
    record(invited("bo").0, id, counteroffer())
    expect becomes_true(15s, () => tab.has_text(css("main"), "Round 3 has replaced this one"))
    tab.click("Save the correction")
    expect tab.has_text(css("form"), "Only the latest round can be corrected")
    expect look_at(ann, id).rounds.map(round => round.net) == [7_000, -1_000, -1_000]
  })
}

test "two people who correct different lines at once keep both corrections" {
  play(() => {
    (ann, _, id) = two_rounds()
    (anns, bos) =
      (ann.open_tab("/deals/{id}/correct/2"), invited("bo").0.open_tab("/deals/{id}/correct/2"))
    anns.type("Rate 2", "0.09")
    bos.type("Minutes 1", "3,500,000")
    bos.click("Save the correction")
    expect becomes_true(15s, () => anns.value("Minutes 1").replace(",", "") == "3500000")

    // Her first press is stopped, to show her what he changed.
    anns.click("Save the correction")
    expect look_at(ann, id).rounds[1].net == 9_000
    anns.click("Save the correction")
    expect look_at(ann, id).rounds[1].net == 14_000

    // Each one's entry has their own change, and none of the other's.
    expect effects(open_correction(ann, id, 0)) == ["+$10,000.00", "+$10,000.00"]
    expect effects(open_correction(ann, id, 1)) == ["+$5,000.00", "+$5,000.00"]
  })
}

test "a director can see what a correction moved, and the lines that they had approved" {
  play(() => {
    (ann, di) = (invited("ann").0, invited("di", :director).0)
    id = deal_with(ann, [first_terms()])
    approve(di, id)
    correct(ann, id, 1, first_terms(), other_terms())

    tab = di.open_tab("/deals/{id}")
    expect tab.is_visible(
      "ann corrected round 1, from $10,000.00 to $10,000.00. That took away its approval."
    )
    tab.click("See what changed")
    expect tab.is_visible("This correction took away the round's approval.")
    expect tab.texts(css(".moves tr:not(.sum) td:not(.wide-only)")) == [
      "Kenya Mobile We send", "Rate 0.1000 → 0.1120", "−$6,000.00",
      "Poland Mobile They send", "Minutes 3,000,000 → 3,300,000", "+$6,000.00",
    ]
    expect tab.texts(css(".moves .sum .effect")) == ["$0.00"]
    expect tab.texts(css(".terms td")) == [
      "Poland Mobile", "3,000,000", "0.0200", "$60,000.00",
      "Kenya Mobile", "500,000", "0.1000", "$50,000.00",
    ]
    expect tab.texts(css(".replaced .badge")) == ["Replaced by a correction"]
    expect tab.has_text(css(".replaced"), "Approved by di")
    expect tab.count(css(".verdict, .other-changes, main button:not(th button)")) == 0
    tab.click("Back to the deal")
    expect badge(tab) == "Negotiating"
  })
}

// Opens a correction from the deal's history, where the oldest is number 0.
fn open_correction(person: TestClient, id: Str, number: Int) -> BrowserTab {
  entries = person.send(Server.history.of_deal(id)).filter(entry => entry.has_terms).reversed()
  tab = person.open_tab("/deals/{id}")
  if tab.count(css("button"), showing: "Show all") > 0 {
    tab.click(css("button", showing: "Show all"))
  }

  tab.click(css(".history a[href$='{entries[number].id}']"))
  tab
}

test "corrections read as they did, in the currency that they had, whatever comes after" {
  play(() => {
    (ann, di) = (invited("ann").0, invited("di", :director).0)
    id = deal_with(ann, [first_terms()])
    approve(di, id)
    correct(ann, id, 1, first_terms(), other_terms())
    kenya_alone = Offer {
      ..other_terms(),
      lines: [other_terms().lines[0]],
      note: "Poland withdrawn",
    }

    correct(ann, id, 1, other_terms(), kenya_alone)
    change_to_euros(ann, id)
    record(ann, id, counteroffer())
    approve(di, id)
    if each("agreed", "closed") == "agreed" {
      agree(ann, id)
    } else {
      ann.send(Server.deals.close(seen(ann, id)))
    }

    kill()
    start([])

    (vi, _) = invited("vi", :viewer)
    first = open_correction(vi, id, 0)
    expect effects(first) == ["−$6,000.00", "+$6,000.00", "$0.00"]
    expect first.texts(css(".terms td:nth-child(3)")) == ["0.0200", "0.1000"]

    second = open_correction(vi, id, 1)
    expect second.texts(css("h1")) == ["Correction of round 1"]
    expect second.texts(css(".moves tr:not(.sum) td:nth-child(2)"))
      == ["Dropped: 3,300,000 min at 0.0200"]
    expect effects(second) == ["−$66,000.00", "−$66,000.00"]
    expect second.texts(css(".corrected .stats dd")) == ["$10,000.00", "−$56,000.00"]
    expect second.texts(css(".other-changes td")) == ["Note", "Blank", "Poland withdrawn"]
    expect second.texts(css(".replaced .stats dd")) == ["$10,000.00", "$66,000.00", "$56,000.00"]
    expect second.texts(css(".terms td")) == [
      "Poland Mobile", "3,300,000", "0.0200", "$66,000.00",
      "Kenya Mobile", "500,000", "0.1120", "$56,000.00",
    ]
    expect not second.has_text(css("main"), "approval") and not second.has_text(css("main"), "€")
  })
}

test "a correction that moves no figure still shows what it did" {
  play(() => {
    (ann, bo) = (invited("ann").0, invited("bo").0)
    first = Offer { ..first_terms(), note: "By phone" }
    second = Offer { ..first, made_by: :partner, made_on: day("2027-02-25"), note: "By mail" }
    var third = copy second
    third.lines[0].destination = "KENYA - MOBILE"
    id = deal_with(ann, [first])
    correct(bo, id, 1, first, second)
    correct(bo, id, 1, second, third)

    tab = open_correction(ann, id, 0)
    expect tab.texts(css(".other-changes td")) == [
      "Made by", "Us", "The partner",
      "Made on", "Feb 26, 2027", "Feb 25, 2027",
      "Note", "By phone", "By mail",
    ]
    expect effects(tab) == ["$0.00"] and tab.has_text(css("hgroup"), "Corrected by bo")
    expect tab.is_visible("Round 1 as it stood before: Our offer")
    expect tab.is_visible("Made on Feb 26, 2027, and recorded by ann")
    expect tab.texts(css(".replaced .note")) == ["By phone"]

    only_spelling = "The lines were only respelled, or put in another order."
    expect not tab.is_visible(only_spelling)
      and open_correction(ann, id, 1).is_visible(only_spelling)
  })
}

// test/largest.py makes a hundred of these.
test "all 500 changes of a correction can be read, after later ones" {
  set_time_limit(120s)
  play(() => {
    (ann, _) = invited("ann")
    rates: List<Rate> = [0.1, 0.11, 0.13]
    offers =
      rates.map(rate => offer(:us, List.filled_by(500, i => they_send("Zone {i}", 100, rate))))
    id = deal_with(ann, [offers[0]])
    for i in 1..offers.size { correct(ann, id, 1, offers[i - 1], offers[i]) }
    expect effects(open_correction(ann, id, 0)) == List.filled(500, Text("+$1.00")) + ["+$500.00"]
  })
}
