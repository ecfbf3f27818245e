// Someone's session ends under an open screen, and they sign in again in the box that it offers.
import test_tabs { BrowserTab, css, open_tab }
import server/scenarios { TestClient, becomes_true, wait }
import ../share/costs { elsewhere }
import ./account { sign_in_by_form, signed_in }
import ./deals
import ./fixtures {
  add_costs, approve, change_to_euros, correct, deal_with, first_terms, kenya, kenya_deal, look_at,
  other_terms, record, seen,
}
import ./main { play }
import ./people { invited }

with scenarios, test_tabs

// Changing a password ends the account's other sessions.
fn end_session(tab: BrowserTab, name: Str) {
  signed_in(name).send(Server.account.change_password("a-password", "a-password"))
  expect becomes_true(15s, () => tab.is_visible("Your session has ended."))
}

test "a director who signs in again is stopped once if the round was corrected or replaced" {
  play(() => {
    (ann, di) = (invited("ann").0, invited("di", :director).0)
    id = deal_with(ann, [first_terms()])
    tab = di.open_tab("/deals/{id}")
    tab.click("Approve")
    tab.type("A note, if you like", "Fine by me")
    end_session(tab, "di")
    if each(true, false) {
      correct(ann, id, 1, first_terms(), other_terms())
    } else {
      record(ann, id, other_terms())
    }

    sign_in_by_form(tab, "di", "a-password")

    tab.click("Give my approval")
    expect look_at(ann, id).stage is :negotiating
    expect tab.has_text(css(".decision"), "has changed since")
    wait(1s)
    tab.click("Give my approval")
    deal = look_at(ann, id)
    expect deal.stage is :approved and deal.shown?.review?.note == "Fine by me"
  })
}

test "if nothing has changed, her first press approves it" {
  play(() => {
    (ann, di) = (invited("ann").0, invited("di", :director).0)
    id = deal_with(ann, [first_terms()])
    tab = di.open_tab("/deals/{id}")
    tab.click("Approve")
    tab.type("A note, if you like", "Fine by me")
    end_session(tab, "di")
    sign_in_by_form(tab, "di", "a-password")
    tab.click("Give my approval")
    deal = look_at(ann, id)
    expect deal.stage is :approved and deal.shown?.review?.note == "Fine by me"
  })
}

// ## Every stop, however the session is interrupted

// Each press that's stopped if a colleague has changed what it's about.
table Press    | path: Str     | opener: Str         | button: Str {
  ask          | ""            | "Ask for approval"  | "Send the request"
  approve      | ""            | "Approve"           | "Give my approval"
  send_back    | ""            | "Send back"         | "Send it back"
  withdraw     | ""            | "Withdraw approval" | "Withdraw it"
  agree        | ""            | "Mark as agreed"    | "It's agreed"
  reopen       | ""            | ""                  | "Reopen the deal"
  close        | ""            | "More"              | "Close it"
  record       | "/record"     | ""                  | "Save the round"
  correct      | "/correct/1"  | ""                  | "Save the correction"
  edit_details | "/edit"       | ""                  | "Save"
  save_costs   | "/costs/edit" | ""                  | "Save the costs"
  use_cost     | "/costs"      | "Use in other deals: Kenya Mobile (we send)" | ""
}

// The tab is Ann's, and Bo and Di are her colleagues.
data Desk { press: Press, tab: BrowserTab, id: Text, bo: TestClient, di: TestClient }

// All that's left to do is the press.
fn Desk.new(press: Press) -> Desk {
  (bo, di) = (invited("bo").0, invited("di", :director).0)
  id = deal_with(bo, [first_terms()])
  match press {
    :withdraw | :agree => approve(di, id)
    :reopen => bo.send(Server.deals.close(seen(bo, id)))
    :use_cost => {
      add_costs(bo, id, [elsewhere(kenya, 0.13)])
      _ = kenya_deal(bo, "Baltic")
    }
    else => {}
  }

  (ann, _) =
    invited("ann", if press is :approve | :send_back | :withdraw { :director } else { :manager })
  tab = ann.open_tab("/deals/{id}{press.path}")
  if not press.opener.is_empty() { tab.click(press.opener) }
  match press {
    :send_back | :withdraw => tab.type(css("dialog textarea"), "Too low")
    :close => tab.click("Close the deal")
    :record | :correct => tab.type("Note", "Sent by mail")
    :edit_details => tab.type("Name of the deal", "Q3 swap")
    :save_costs => tab.type("Cost of Kenya Mobile (we send)", "0.12")
    else => {}
  }

  Desk { press, tab, id, bo, di }
}

// A colleague changes what the press is about, but leaves it possible.
fn Desk.upset(self) {
  match @press {
    :ask | :approve | :send_back | :close | :correct =>
      correct(@bo, @id, 1, first_terms(), other_terms())
    :withdraw | :agree => {
      correct(@bo, @id, 1, first_terms(), other_terms())
      approve(@di, @id)
    }
    :reopen => {
      @bo.send(Server.deals.reopen(seen(@bo, @id)))
      correct(@bo, @id, 1, first_terms(), other_terms())
      @bo.send(Server.deals.close(seen(@bo, @id)))
    }
    :record => record(@bo, @id, other_terms())
    :edit_details | :save_costs => change_to_euros(@bo, @id)
    :use_cost => approve(@di, kenya_deal(@bo, "Coral"))
  }

  wait(15s)
}

// Presses once, and returns whether that saved anything.
fn Desk.saves(self) -> Bool {
  before = @bo.send(Server.deals.list())
  if @press is :close and not @tab.is_visible("Close it") {
    @tab.click("More")
    @tab.click("Close the deal")
  }

  @tab.click(if @press is :use_cost { css(".repricing .primary") } else { @press.button })
  wait(1s)
  @bo.send(Server.deals.list()) != before
}

type Interruption =
  | stays_signed_in
  | plain
  | just_after_the_change
  | mistyped_password
  | second_sign_in
  | sign_in_from_another_tab
  | slow_screen

fn Desk.interrupt(self, how: Interruption, meanwhile: fn()) {
  if how is :stays_signed_in | :just_after_the_change { meanwhile() }
  if how is :stays_signed_in { return }
  end_session(@tab, "ann")
  if how is not :just_after_the_change { meanwhile() }
  if how is :mistyped_password { sign_in_by_form(@tab, "ann", "a-wrong-one") }
  if how is :slow_screen {
    @tab.set_network(:lost_request(each(1, 20)), only: "of_deal")
  }

  box = if how is :sign_in_from_another_tab { open_tab("/", browser: "ann") } else { @tab }
  sign_in_by_form(box, "ann", "a-password")
  if how is :second_sign_in {
    end_session(@tab, "ann")
    sign_in_by_form(@tab, "ann", "a-password")
  }

  if how is :sign_in_from_another_tab | :slow_screen { wait(2m) }
}

test "a press is stopped just once if what it's about has changed, and otherwise not at all" {
  set_time_limit(240s)
  (press, how, has_changed) = (each(Press.all), each(Interruption.all), each(true, false))
  play(() => {
    desk = Desk(press)
    desk.interrupt(how, () => if has_changed { desk.upset() })
    if has_changed {
      expect not desk.saves() and desk.tab.has_text(css(".form-error, #notices"), "changed")
    }

    expect desk.saves()
  })
}

test "a press that never reaches the server doesn't use up the stop" {
  play(() => {
    desk = Desk(each(Press.agree, Press.record, Press.save_costs, Press.use_cost))
    desk.interrupt(:plain, () => desk.upset())
    desk.tab.set_network(:offline)
    expect not desk.saves()
    wait(1m)
    desk.tab.set_network(:ok)
    wait(1m)
    expect not desk.saves() and desk.saves()
  })
}

test "a double click is one press, and changes before and during a sign-in are one stop" {
  play(() => {
    desk = Desk(:approve)
    if each(true, false) { desk.upset() }
    desk.interrupt(:plain, () => record(desk.bo, desk.id, other_terms()))
    desk.tab.double_click("Give my approval")
    wait(1s)
    expect look_at(desk.bo, desk.id).stage is :negotiating and desk.saves()
  })
}

test "it's the same after a press that was refused because the session had ended" {
  play(() => {
    desk = Desk(:approve)
    desk.tab.set_network(:late_request(5s))
    desk.tab.click("Give my approval")
    end_session(desk.tab, "ann")
    desk.upset()
    sign_in_by_form(desk.tab, "ann", "a-password")
    expect not desk.saves() and desk.saves()
  })
}

test "what someone does themselves after signing in again isn't taken for a change" {
  play(() => {
    desk = Desk(:reopen)
    desk.interrupt(:plain, () => {})
    expect desk.saves()
    desk.tab.click("Ask for approval")
    desk.tab.click("Send the request")
    expect look_at(desk.bo, desk.id).stage is :awaiting_approval
  })
}
