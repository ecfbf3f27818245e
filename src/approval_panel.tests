// A round is approved and agreed through the page, by several people at once.
import test_tabs { BrowserTab, css }
import server/scenarios { becomes_true, wait }
import ../share/details { Details }
import ./account { signed_in }
import ./fixtures {
  approve, day, deal_with, details_for, look_at, opening_offer, record, seen, third_offer,
  two_rounds,
}
import ./main { play }
import ./page_helpers { badge }
import ./people { invited }
import ./deals
import ./decisions

with scenarios, test_tabs

fn buttons(tab: BrowserTab) -> List<Text> { tab.texts(css(".approval button")) }

test "a round is asked for, sent back, approved and agreed, and each screen follows" {
  play(() => {
    (ann, di, id) = two_rounds()
    (anns, dis) = (ann.open_tab("/deals/{id}"), di.open_tab("/deals/{id}"))
    expect buttons(anns) == ["Ask for approval"] and buttons(dis) == ["Approve", "Send back"]
    dis.click("Send back")
    dis.click("Send it back")
    expect dis.is_visible("Say why you're sending it back.")
    dis.type("What has to change?", "Why is Spain gone?")
    dis.click("Send it back")

    expect becomes_true(15s, () => badge(anns) == "Sent back")
    expect anns.has_text(css(".approval"), "Why is Spain gone?")
    anns.click("Ask for approval")
    anns.click("Send the request")

    // The objection came while her screen was open, so she's stopped once in case she missed it.
    expect anns.has_text(css("body"), "has changed since")
    anns.click("Send the request")

    expect becomes_true(15s, () => badge(dis) == "Awaiting approval")
    dis.click("Approve")
    expect dis.is_visible("Round 2 with Savanna Telecom is worth −$1,000.00 to us.")
    dis.click("Give my approval")
    expect buttons(dis) == ["Withdraw approval"]

    expect becomes_true(15s, () => buttons(anns) == ["Mark as agreed"])
    anns.click("Mark as agreed")
    anns.click("It's agreed")
    expect badge(anns) == "Agreed" and buttons(anns).is_empty()
    expect anns.has_text(css(".approval"), "Approved by di")
    expect anns.has_text(css(".approval"), "Marked as agreed by ann")
    expect not anns.is_visible("Record round 3")
  })
}

test "a viewer is offered no decision, and nor is anyone on an earlier round" {
  play(() => {
    (ann, di, id) = two_rounds()
    approve(di, id)
    expect buttons(invited("vi", :viewer).0.open_tab("/deals/{id}")).is_empty()
    record(ann, id, third_offer())
    for person in [ann, di] {
      tab = person.open_tab("/deals/{id}?round=2")
      expect badge(tab) == "Replaced" and buttons(tab).is_empty()
    }
  })
}

test "a director isn't offered their own round to approve" {
  play(() => {
    (bo, bo_id) = invited("bo")
    id = deal_with(bo, [opening_offer()])
    bo.send(Server.decisions.ask(seen(bo, id), ""))
    signed_in("admin").send(Server.people.set_role(bo_id, :director))
    expect not bo.send(Server.deals.list())[0].needs_me
    expect buttons(bo.open_tab("/deals/{id}")) == ["Send back"]
  })
}

test "a director who was reading one round doesn't approve the next unawares" {
  play(() => {
    (ann, di, id) = two_rounds()
    tab = di.open_tab("/deals/{id}")
    is_already_asked = each(false, true)
    if is_already_asked { tab.click("Approve") }
    record(ann, id, third_offer())
    expect becomes_true(15s, () => tab.has_text(css("body"), "Round 3: Our offer"))
    if not is_already_asked { tab.click("Approve") }
    tab.click("Give my approval")
    expect tab.has_text(css("body"), "has changed since")
    expect look_at(ann, id).stage is :negotiating
  })
}

test "a question about one round doesn't agree the next, even if that's approved too" {
  play(() => {
    (ann, di, id) = two_rounds()
    approve(di, id)
    tab = ann.open_tab("/deals/{id}")
    tab.click("Mark as agreed")
    record(invited("bo").0, id, third_offer())
    approve(di, id)
    wait(15s)
    tab.click("It's agreed")
    expect tab.has_text(css("body"), "has changed since") and look_at(ann, id).stage is :approved
  })
}

test "an agreement that's overtaken by a new round is refused, and says why" {
  play(() => {
    (ann, di, id) = two_rounds()
    approve(di, id)
    (bo, tab) = (invited("bo").0, ann.open_tab("/deals/{id}"))
    tab.click("Mark as agreed")
    tab.set_network(:late_request(5s))
    tab.click("It's agreed")
    record(bo, id, third_offer())
    approve(di, id)
    expect becomes_true(20s, () => tab.has_text(css("body"), "Round 3 has been recorded since"))
    wait(1m)
    expect look_at(ann, id).stage is :approved
  })
}

test "an agreement whose reply is lost still shows as made" {
  play(() => {
    (ann, di, id) = two_rounds()
    approve(di, id)
    tab = ann.open_tab("/deals/{id}")
    tab.click("Mark as agreed")
    tab.set_network(:lost_reply(1))
    tab.click("It's agreed")
    wait(45s)
    expect badge(tab) == "Agreed" and tab.count(css("dialog")) == 0
  })
}

test "a deal whose period has passed can be approved, after a warning" {
  play(() => {
    (ann, di) = (invited("ann").0, invited("di", :director).0)
    (ends, is_past) = each((day("2027-02-28"), true), (day("2027-03-01"), false))
    id = ann.send(Server.deals.open(Details {
      ..details_for("Andes"),
      starts: day("2027-01-01"),
      ends,
    }))

    record(ann, id, opening_offer())
    tab = di.open_tab("/deals/{id}")
    tab.click("Approve")
    expect tab.has_text(css("dialog"), "The deal's period ended on") == is_past
    tab.click("Give my approval")
    expect badge(tab) == "Approved"
  })
}

test "reading through the earlier rounds isn't taken for a change" {
  play(() => {
    (_, di, id) = two_rounds()
    tab = di.open_tab("/deals/{id}")
    tab.click("Round 1")
    tab.click("Go to round 2")
    tab.click("Approve")
    tab.click("Give my approval")
    expect badge(tab) == "Approved"
  })
}

test "a screen that stays on one round never approves the next, however often it's pressed" {
  play(() => {
    (ann, di, id) = two_rounds()
    tab = di.open_tab("/deals/{id}?round=2")
    tab.click("Approve")
    record(ann, id, third_offer())
    wait(15s)
    for _ in 0..3 { tab.click("Give my approval") }
    expect tab.has_text(css("body"), "Round 3 has been recorded since")
    expect look_at(ann, id).stage is :negotiating
  })
}
