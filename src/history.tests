import test_tabs { css }
import server/scenarios { anonymous }
import ./fixtures {
  agree, approve, correct, counteroffer, deal_with, details_for, look_at, seen, set_details,
  third_offer, two_rounds,
}
import ./main { play }
import ./people { invited }
import ./decisions

with scenarios, test_tabs

test "the history says who did what, with the figures as they were then" {
  play(() => {
    (ann, di, id) = two_rounds()
    _ = deal_with(ann, [], partner: "Another")
    approve(di, id)
    correct(ann, id, 2, counteroffer(), third_offer())
    set_details(ann, id, details_for("Savanna Ltd"))
    di.send(Server.decisions.send_back(seen(di, id), "Check Kenya"))
    ann.send(Server.decisions.ask(seen(ann, id), ""))
    approve(di, id)
    agree(ann, id)

    tab = di.open_tab("/deals/{id}")
    expect tab.count(css(".history li")) == 8
    tab.click("Show all 10")
    expect tab.texts(css(".history p")).reversed() == [
      "ann opened the deal.",
      "ann recorded round 1, worth $7,000.00.",
      "ann recorded round 2, worth −$1,000.00.",
      "di approved round 2, worth −$1,000.00.",
      "ann corrected round 2, from −$1,000.00 to $2,900.00. That took away its approval.",
      "ann changed the partner from “Savanna Telecom” to “Savanna Ltd”.",
      "di sent back round 2, worth $2,900.00.",
      "ann asked for approval of round 2, worth $2,900.00.",
      "di approved round 2, worth $2,900.00.",
      "ann marked round 2, worth $2,900.00, as agreed.",
    ]
    expect tab.texts(css(".history .note")) == ["Check Kenya"]
  })
}

test "a comment leaves an approval alone, and a viewer can read it but not add one" {
  play(() => {
    (ann, di, id) = two_rounds()
    approve(di, id)
    tab = ann.open_tab("/deals/{id}")
    tab.click("Comment")
    expect tab.is_visible("Write a comment first.")
    tab.type("Your comment", "They'll sign on Friday")
    tab.click("Comment")
    expect tab.value("Your comment") == "" and look_at(ann, id).stage is :approved

    (vi, _) = invited("vi", :viewer)
    theirs = vi.open_tab("/deals/{id}")
    expect theirs.is_visible("They'll sign on Friday") and not theirs.is_visible("Comment")
    expect vi.send(Server.history.comment(id, "Hello")) fails e and e.kind is :forbidden
    expect di.send(Server.history.comment("other", "Hello")) fails e and e.kind is :not_found
  })
}

test "a correction's terms are sent to anyone with an account, under its own deal and entry" {
  play(() => {
    (ann, di, id) = two_rounds()
    approve(di, id)
    correct(ann, id, 2, counteroffer(), third_offer())
    (vi, _) = invited("vi", :viewer)
    entries = vi.send(Server.history.of_deal(id))
    expect entries.map(entry => entry.has_terms) == [true, false, false, false, false]
    shown = vi.send(Server.history.correction(id, entries[0].id))
    expect shown.was == counteroffer() and shown.now == third_offer()
    expect shown.review is some(review) and review.step is :approved and review.by.name == "di"

    expect anonymous().send(Server.history.correction(id, entries[0].id)) fails e
      and e.kind is :signed_out
    for (deal_id, entry) in [(id, entries[1]), (deal_with(ann, []), entries[0])] {
      expect vi.send(Server.history.correction(deal_id, entry.id)) fails e and e.kind is :not_found
    }
  })
}
