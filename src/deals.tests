import test_tabs { BrowserTab, css }
import server/scenarios { anonymous, becomes_true, kill, start, wait }
import ./fixtures {
  agree, approve, counteroffer, deal_with, details_for, look_at, opening_offer, record, seen,
  third_offer, two_rounds,
}
import ./main { play }
import ./people { invited }
import ./roles { Role }
import ./decisions

test "an account manager opens a deal, once its period makes sense" with scenarios, test_tabs {
  play(() => {
    tab = invited("ann").0.open_tab("/")
    expect tab.is_visible("No deals yet")
    tab.click("New deal")
    tab.type("Partner", "Savanna Telecom")
    tab.type("Name of the deal", "Q2 swap")
    tab.type("Traffic starts", "2027-04-01")
    tab.type("Traffic ends", "2027-03-31")
    tab.click("Open the deal")
    expect tab.has_text(css("form"), "The period can't end before it starts.")
    tab.type("Traffic ends", "2027-06-30")
    tab.click("Open the deal")
    tab.visit("/")
    expect tab.texts(css("td a")) == ["Savanna Telecom"]
  })
}

test "the book shows each deal's latest round, and can be searched" with scenarios, test_tabs {
  play(() => {
    (ann, di, id) = two_rounds()
    _ = deal_with(ann, [opening_offer(), counteroffer(), third_offer()], partner: "Andes Movil")
    _ = deal_with(invited("bo").0, [], partner: "Baltic Voice")
    approve(di, id)
    tab = di.open_tab("/")
    column = [1, 2, 3, 4, 5, 6, 7].map(n => tab.texts(css("td:nth-child({n})")))
    expect tab.texts(css("td a")) == ["Savanna Telecom", "Baltic Voice", "Andes Movil"]
    expect column[1] == ["Approved", "No rounds yet", "Negotiating"]
    expect column[2] == [
      "Their concession is canceled by net value Round 2",
      "",
      "Our concession is canceled by net value Round 3",
    ]
    expect tab.texts(css(".flag")) == ["Their concession is canceled"]
    expect column[3] == ["No margin", "", "No margin"]
    expect column[4] == ["−$8,000.00", "", "+$3,900.00"]
    expect column[5] == ["−$1,000.00", "", "$2,900.00"]
    expect column[6] == ["ann", "bo", "ann"]

    tab.type(css("input[type=search]"), "andes")
    expect becomes_true(2s, () => tab.texts(css("td a")) == ["Andes Movil"])
  })
}

test "a deal waits for the directors, and then for its own manager" with scenarios, test_tabs {
  play(() => {
    (ann, di, id) = two_rounds()
    tabs = [copy ann, copy di, invited("bo").0].map(person => person.open_tab("/"))
    expect waiting_counts(tabs) == [0, 0, 0]
    ann.send(Server.decisions.ask(seen(ann, id), ""))
    expect waiting_counts(tabs) == [0, 1, 0]
    expect tabs[1].has_text(css(".waiting"), "Round 2 is worth −$1,000.00")
    di.send(Server.decisions.send_back(seen(di, id), "No"))
    expect waiting_counts(tabs) == [1, 0, 0]
    approve(di, id)
    expect waiting_counts(tabs) == [1, 0, 0]
    agree(ann, id)
    expect waiting_counts(tabs) == [0, 0, 0]
  })
}

fn waiting_counts(tabs: [BrowserTab]) -> List<Int> {
  wait(15s)
  tabs.map(tab => tab.count(css(".waiting li")))
}

test "a viewer or a director sees the book, but can't open a deal" with scenarios, test_tabs {
  play(() => {
    _ = invited("ann").0.send(Server.deals.open(details_for("Savanna")))
    (bo, _) = invited("bo", each(Role.viewer, Role.director))
    tab = bo.open_tab("/")
    expect tab.is_visible("Savanna") and not tab.is_visible("New deal")
    expect bo.send(Server.deals.open(details_for("Andes"))) fails e
      and e.message == "Only an account manager can do that."
    expect anonymous().send(Server.deals.list()) fails e and e.kind is :signed_out
  })
}

test "a deal is opened once, even if it's sent again after the server is killed" with scenarios {
  play(() => {
    (ann, _) = invited("ann")
    same_call = ann.with_header("idempotency-key", "k1")
    id = same_call.send(Server.deals.open(details_for("Savanna")))
    kill()
    start([])
    expect same_call.send(Server.deals.open(details_for("Savanna"))) == id
    expect ann.send(Server.deals.list()).size == 1
  })
}

test "a closed deal takes no rounds, and has to be approved afresh once it's reopened"
    with scenarios, test_tabs {
  play(() => {
    (ann, di, id) = two_rounds()
    approve(di, id)
    tab = ann.open_tab("/deals/{id}?round=1")
    tab.click("More")
    tab.click("Close the deal")
    tab.click("Close it")
    expect look_at(ann, id).stage is :closed and not tab.is_visible("Record round 3")

    is_closed = "This deal is closed. Reopen it first."
    expect record(ann, id, third_offer()) fails e and e.message == is_closed
    expect approve(di, id) fails e and e.message == is_closed
    expect agree(ann, id) fails e and e.message == is_closed
    tab.click("Reopen the deal")
    expect look_at(ann, id).stage is :negotiating
  })
}

test "an agreed deal can't be closed or reopened, even from an old screen" with scenarios {
  play(() => {
    (ann, di, id) = two_rounds()
    approve(di, id)
    old_screen = seen(ann, id)
    agree(ann, id)
    expect ann.send(Server.deals.close(old_screen)) fails e and e.message.contains("been agreed")
    expect ann.send(Server.deals.reopen(old_screen)) fails e and e.kind is :invalid
  })
}

test "a colleague takes a deal over, which leaves its approval" with scenarios, test_tabs {
  play(() => {
    (ann, di, id) = two_rounds()
    approve(di, id)
    expect di.send(Server.deals.take_over(id)) fails e and e.kind is :forbidden
    tab = invited("bo").0.open_tab("/deals/{id}")
    tab.click("More")
    tab.click("Take the deal over")
    expect tab.has_text(css("main"), "Looked after by bo") and look_at(ann, id).stage is :approved
  })
}
