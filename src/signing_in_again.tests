// Someone's session ends under an open screen, and they sign in again in the box that it offers.
import calls { Edit }
import test_tabs { BrowserTab, css }
import server/scenarios { TestClient, becomes_true, wait }
import ../share/terms { Offer, they_send, we_send }
import ./account { sign_in_by_form, signed_in }
import ./fixtures { deal_with, look_at, offer, record }
import ./main { play }
import ./people { invited }
import ./rounds

with scenarios, test_tabs

// Both offers are worth $10,000.00, so a dialog reads the same for either.
fn first_terms() -> Offer {
  offer(:us, [we_send("Kenya Mobile", 500_000, 0.10), they_send("Poland Mobile", 3_000_000, 0.02)])
}

fn other_terms() -> Offer {
  offer(:us, [we_send("Kenya Mobile", 500_000, 0.112), they_send("Poland Mobile", 3_300_000, 0.02)])
}

fn correct(manager: TestClient, id: Str) {
  _ = manager.send(Server.rounds.correct(id, 1, Edit.of(first_terms(), other_terms())))
}

// Changing a password ends the account's other sessions.
fn end_session(tab: BrowserTab, name: Str) {
  signed_in(name).send(Server.account.change_password("a-password", "a-password"))
  expect becomes_true(15s, () => tab.is_visible("Your session has ended."))
}

test "a director who signs in again is stopped once if the round was corrected or replaced" {
  play(() => {
    (ann, di) = (invited("ann").0, invited("di", :director).0)
    id = deal_with(ann, [first_terms()])
    tab = di.open_tab("/deals/{id}")
    tab.click("Approve")
    tab.type("A note, if you like", "Fine by me")
    end_session(tab, "di")
    if each(true, false) { correct(ann, id) } else { record(ann, id, other_terms()) }
    sign_in_by_form(tab, "di", "a-password")

    tab.click("Give my approval")
    expect look_at(ann, id).stage is :negotiating
    expect tab.has_text(css(".decision"), "has changed since")
    wait(1s)
    tab.click("Give my approval")
    deal = look_at(ann, id)
    expect deal.stage is :approved and deal.shown?.review?.note == "Fine by me"
  })
}

test "if nothing has changed, her first press approves it" {
  play(() => {
    (ann, di) = (invited("ann").0, invited("di", :director).0)
    id = deal_with(ann, [first_terms()])
    tab = di.open_tab("/deals/{id}")
    tab.click("Approve")
    tab.type("A note, if you like", "Fine by me")
    end_session(tab, "di")
    sign_in_by_form(tab, "di", "a-password")
    tab.click("Give my approval")
    deal = look_at(ann, id)
    expect deal.stage is :approved and deal.shown?.review?.note == "Fine by me"
  })
}
