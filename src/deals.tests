import test_tabs { css }
import server/scenarios { anonymous, kill, start }
import ./fixtures { details_for }
import ./main { play }
import ./people { invited }
import ./roles { Role }

test "an account manager opens a deal, once its period makes sense" with scenarios, test_tabs {
  play(() => {
    tab = invited("ann").0.open_tab("/")
    expect tab.is_visible("No deals yet")
    tab.click("New deal")
    tab.type("Partner", "Savanna Telecom")
    tab.type("Name of the deal", "Q2 swap")
    tab.type("Traffic starts", "2027-04-01")
    tab.type("Traffic ends", "2027-03-31")
    tab.click("Open the deal")
    expect tab.has_text(css("form"), "The period can't end before it starts.")
    tab.type("Traffic ends", "2027-06-30")
    tab.click("Open the deal")
    tab.visit("/")
    expect tab.texts(css("td a")) == ["Savanna Telecom"]
  })
}

test "a viewer or a director sees the book, but can't open a deal" with scenarios, test_tabs {
  play(() => {
    _ = invited("ann").0.send(Server.deals.open(details_for("Savanna")))
    (bo, _) = invited("bo", each(Role.viewer, Role.director))
    tab = bo.open_tab("/")
    expect tab.is_visible("Savanna") and not tab.is_visible("New deal")
    expect bo.send(Server.deals.open(details_for("Andes"))) fails e
      and e.message == "Only an account manager can do that."
    expect anonymous().send(Server.deals.list()) fails e and e.kind is :signed_out
  })
}

test "a deal is opened once, even if it's sent again after the server is killed" with scenarios {
  play(() => {
    (ann, _) = invited("ann")
    same_call = ann.with_header("idempotency-key", "k1")
    id = same_call.send(Server.deals.open(details_for("Savanna")))
    kill()
    start([])
    expect same_call.send(Server.deals.open(details_for("Savanna"))) == id
    expect ann.send(Server.deals.list()).size == 1
  })
}
