// An account manager records rounds through the page.
import test_tabs { BrowserTab, css, open_blank_tab, role }
import server/scenarios { becomes_true, wait }
import ../share/terms { Offer, they_send }
import ./account { sign_in_by_form }
import ./fixtures { counteroffer, deal_with, look_at, offer, opening_offer, record }
import ./main { play }
import ./page_helpers { answering, figures, paste }
import ./people { invited }

with scenarios, test_tabs

fn add_line(tab: BrowserTab, destination: Str, direction: Str, minutes: Str, rate: Str) {
  tab.click("Add a line")
  number = tab.count(css(".worth"))
  expect tab.is_focused("Destination {number}")
  tab.type("Destination {number}", destination)
  tab.type("Direction {number}", direction)
  tab.type("Minutes {number}", minutes)
  tab.type("Rate {number}", rate)
}

test "an opening offer is typed in, and valued as it goes" {
  play(() => {
    (ann, _) = invited("ann")
    tab = ann.open_tab("/deals/{deal_with(ann, [])}")
    tab.click("Record round 1")
    tab.click("Save the round")
    expect tab.has_text(css("form"), "A round needs from 1 to 500 lines.")
    add_line(tab, "Poland Mobile", "inbound", "3,000,000", "0.02")
    add_line(tab, "Kenya Mobile", "outbound", "500000", "0.11")
    expect tab.texts(css(".worth")) == ["$60,000.00", "−$55,000.00"]
    expect tab.texts(css(".tally dd")) == ["$60,000.00", "$55,000.00", "$5,000.00"]
    tab.type("Note", "Sent by mail")
    tab.click("Save the round")
    expect tab.is_visible("Round 1: Our offer") and tab.is_visible("Sent by mail")
    expect tab.is_visible("Made on Mar 1, 2027, and recorded by ann")
    expect figures(tab) == ["$5,000.00", "$60,000.00", "$55,000.00"]
  })
}

test "a counteroffer starts from the last round, and its verdict shows before it's saved" {
  play(() => {
    (_, _, tab) = answering()
    expect tab.value("Made by") == "partner" and tab.is_visible("Nobody gave ground")
    tab.type("Rate 3", "0.10")
    expect tab.is_visible("They gave $5,000.00, and took nothing back.")
    tab.click("Remove line 2")
    add_line(tab, "Uganda Mobile", "outbound", "10000", "0.3")
    expect tab.texts(css(".worth"))
      == ["$60,000.00", "−$50,000.00 +$5,000.00", "−$8,000.00", "−$3,000.00 New line"]
    expect tab.texts(css(".dropped > *")) == ["Spain Fixed is dropped", "−$10,000.00 by net value"]
    expect tab.is_visible("Their concession is canceled")
    tab.click("Save the round")
    expect figures(tab) == ["−$1,000.00", "−$8,000.00", "$5,000.00", "$13,000.00"]
  })
}

test "a mistake in a line is explained, and no figure is shown for it" {
  play(() => {
    (ann, id, tab) = answering()
    (field, typed, message) = each(
      ("Minutes 1", "0", "Enter from 1 to 10 billion minutes."),
      ("Rate 1", "-0.02", "Enter a rate from 0 to 100."),
      ("Destination 1", " ", "Enter a destination of up to 80 characters."),
      ("Destination 1", "spain  FIXED", "List each destination only once in each direction."),
    )
    tab.type(field, typed)
    expect tab.count(css(".tally")) == 0
    tab.click("Save the round")
    expect tab.has_text(css("form"), message) and tab.value(field) == typed
    expect look_at(ann, id).rounds.size == 1
  })
}

test "a destination that's in the book is suggested" {
  play(() => {
    (_, _, tab) = answering()
    tab.click("Add a line")
    tab.type("Destination 5", "pol")
    tab.click(role(:option, "Poland Mobile"))
    expect tab.value("Destination 5") == "Poland Mobile"
  })
}

test "a pasted sheet replaces the lines, once all of it can be read" {
  play(() => {
    (_, _, tab) = answering()
    paste(tab, "POLAND MOBILE\tIn\t3,000,000\t0.025\nKenya Mobile\tUp\t500,000\t0.11")
    expect tab.is_visible("Row 2: “Up” isn't a direction. Write In or Out.")
    tab.type("Rows", "POLAND MOBILE\tIn\t3,000,000\t0.025\nKenya Mobile\tOut\t500,000\t0.11")
    tab.click("Use these rows")
    tab.click("Save the round")

    // Poland gives 15,000 and dropping Ghana gives 8,000, while dropping Spain takes 10,000.
    expect tab.is_visible("Their concession is partly canceled")
    expect figures(tab) == ["$20,000.00", "+$13,000.00", "$23,000.00", "$10,000.00"]
  })
}

test "a destination that was copied with an odd space or an unseen mark is the same one" {
  play(() => {
    (_, _, tab) = answering()
    name = each("Kenya\u{2009}Mobile", "\u{202a}Kenya Mobile\u{202c}", "Kenya Mobile\u{200b}")
    tab.type("Destination 3", name)
    tab.click("Save the round")
    expect tab.texts(css(".verdict strong")) == ["Nobody gave ground"]
  })
}

test "a round is recorded once, whatever the network does" {
  play(() => {
    (ann, id, tab) = answering()
    tab.set_network(each(:lost_request(1), :lost_reply(1), :repeat(5s)))
    tab.click("Save the round")
    wait(45s)
    expect look_at(ann, id).rounds.size == 2 and tab.address() == "/deals/{id}"
  })
}

test "what's typed outlasts a reload, but not Cancel" {
  play(() => {
    (_, _, tab) = answering()
    tab.type("Minutes 1", "123")
    wait(5s)
    tab.reload()
    expect tab.value("Minutes 1") == "123"
    tab.click("Cancel")
    tab.click("Record round 2")
    expect tab.value("Minutes 1") == "3,000,000"
  })
}

test "if a colleague records a round meanwhile, saving is stopped once and the typing stays" {
  play(() => {
    (ann, id, tab) = answering()
    tab.type("Rate 1", "0.03")
    record(invited("bo").0, id, counteroffer())
    expect becomes_true(15s, () => tab.is_visible("Record round 3"))
    tab.click("Save the round")
    expect tab.has_text(css("body"), "has changed since") and look_at(ann, id).rounds.size == 2
    tab.click("Save the round")
    expect look_at(ann, id).rounds.map(round => round.net) == [7_000, -1_000, 37_000]
  })
}

// Returns a tab in which Ann is answering this offer, in a browser that's set to this language.
fn answering_in(language: Str, previous: Offer) -> BrowserTab {
  id = deal_with(invited("ann").0, [previous])
  tab = open_blank_tab()
  tab.set_language(language)
  tab.visit("/deals/{id}/record")
  sign_in_by_form(tab, "ann", "a-password")
  tab
}

test "in a German browser, one digit of a line's minutes can be changed" {
  play(() => {
    tab = answering_in("de-DE", opening_offer())
    tab.type("Minutes 1", tab.value("Minutes 1").replace("3", "4"))
    tab.click("Save the round")
    expect tab.texts(css(".field-error")) == []
    expect figures(tab)[0] == "$27,000.00"
  })
}

// Each figure's first digit is a 1, and is changed to a 2. Some could be taken for thousands in one
// language and for decimals in another.
test "the form reads every figure as it wrote it, in any language" {
  set_time_limit(120s)
  language = each("en-US", "en-IN", "en-ZA", "de-DE", "de-CH", "fr-FR", "pt-BR", "ar-EG", "fa-IR")
  play(() => {
    tab = answering_in(language, offer(:us, [
      they_send("Chad", 100, 0.1),
      they_send("Fiji", 1_500, 1.5),
      they_send("Mali", 100_000, 1.005),
      they_send("Peru", 1_000_000_000, 0.000001),
    ]))

    for number in 1..=4 {
      for field in ["Minutes {number}", "Rate {number}"] {
        tab.type(field, tab.value(field).replace("1", "2"))
      }
    }

    tab.click("Save the round")
    expect tab.texts(css(".inbound td:nth-child(2)"))
      == ["200", "2,500", "200,000", "2,000,000,000"]
    expect tab.texts(css(".inbound td:nth-child(3)")) == ["0.2000", "2.5000", "2.0050", "0.000002"]
  })
}
