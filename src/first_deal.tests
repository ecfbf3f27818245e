// Follows "Your first deal" in README.md, press by press. If this has to change, so does that.
import test_tabs { BrowserTab, css, open_tab }
import server/scenarios { becomes_true, checkpoint }
import ./account { mailed_code, sign_in_by_form }
import ./main { play }
import ./page_helpers { badge, effects, figures, paste }

with scenarios, test_tabs

// Returns the window in which she has signed in.
fn invite_di(admin: BrowserTab) -> BrowserTab {
  since = checkpoint()
  admin.click("People")
  admin.type("Their name", "Di")
  admin.type("Their email", "di@example.com")
  admin.type("Their role", "director")
  admin.click("Invite")

  di = open_tab("/reset#{mailed_code("di", since)}", browser: "private")
  di.type("Password", "another-password")
  di.click("Set password")
  di.click("Sign in with it")
  sign_in_by_form(di, "di", "another-password")
  di
}

test "the example in README.md runs as it's shown" {
  play(() => {
    tab = open_tab("/")
    sign_in_by_form(tab, "admin", "a-password")
    di = invite_di(tab)

    tab.click("Deals")
    tab.click("New deal")
    tab.type("Partner", "Savanna Telecom")
    tab.type("Name of the deal", "Q2 swap")
    tab.type("Traffic starts", "2027-04-01")
    tab.type("Traffic ends", "2027-06-30")
    tab.click("Open the deal")

    tab.click("Record round 1")
    paste(tab, """
      Poland Mobile\tIn\t3000000\t0.02
      Kenya Mobile\tOut\t500000\t0.11
      Ghana Mobile\tOut\t80000\t0.215
      """)
    tab.click("Save the round")
    expect figures(tab)[0] == "−$12,200.00"

    tab.click("Record round 2")
    paste(tab, "Poland Mobile\tIn\t3000000\t0.02\nKenya Mobile\tOut\t500000\t0.10")
    tab.click("Save the round")
    expect figures(tab)[0] == "$10,000.00"
    expect tab.texts(css(".verdict strong")) == ["They gave ground"]

    tab.click("Costs")
    tab.click("Edit the costs")
    paste(tab, "Poland Mobile\tIn\t0.015\nKenya Mobile\tOut\t0.12\nGhana Mobile\tOut\t0.29")
    tab.click("Save the costs")
    expect figures(tab)[0] == "$25,000.00" and tab.is_visible("What changed since round 1")
    expect tab.texts(css(".verdict strong")) == ["Their concession is canceled", "They gave ground"]
    expect effects(tab)
      == ["−$6,000.00", "+$17,200.00", "+$5,000.00", "+$5,000.00", "−$1,000.00", "+$22,200.00"]

    tab.click("Ask for approval")
    tab.click("Send the request")
    expect becomes_true(15s, () => di.is_visible("Waiting for you"))
    di.click(css(".waiting a"))
    di.click("Approve")
    di.click("Give my approval")
    expect becomes_true(15s, () => badge(tab) == "Approved")
    tab.click("Mark as agreed")
    tab.click("It's agreed")
    expect badge(tab) == "Agreed"
  })
}
