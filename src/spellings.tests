// A partner's sheet seldom spells a destination just as ours does.
import test_tabs { css }
import server/scenarios
import ../share/terms { we_send }
import ./fixtures { deal_with, look_at, offer, record }
import ./main { play }
import ./people { invited }

with scenarios, test_tabs

test "another apostrophe, a dash or a missing accent isn't a concession that's canceled" {
  play(() => {
    (ann, _) = invited("ann")
    id = deal_with(ann, [
      offer(:us, [we_send("Côte d'Ivoire Mobile", 200_000, 0.25)]),
      offer(:partner, [we_send("Côte d’Ivoire Mobile", 200_000, 0.25)]),
    ])

    tab = ann.open_tab("/deals/{id}")
    expect tab.texts(css(".verdict strong")) == ["Nobody gave ground"]
    expect tab.is_visible("No line has changed.") and tab.count(css(".misleading")) == 0
    expect tab.is_visible("Côte d’Ivoire Mobile")

    record(ann, id, offer(:partner, [we_send("COTE D'IVOIRE - MOBILE", 200_000, 0.24)]))
    tab.reload()
    expect tab.texts(css(".verdict"))
      == ["They gave ground They gave $2,000.00, and took nothing back."]
    expect tab.texts(css(".moves td:nth-child(2)")) == ["Rate 0.2500 → 0.2400"]
    expect tab.texts(css(".moves td .effect")) == ["+$2,000.00"]
    expect tab.is_visible("COTE D'IVOIRE - MOBILE")
    expect look_at(ann, id).rounds.map(round => round.net) == [-50_000, -50_000, -48_000]
  })
}

test "a round can have two spellings of a destination only in opposite directions" {
  play(() => {
    (ann, _) = invited("ann")
    id = deal_with(ann, [offer(:us, [we_send("Réunion", 1_000, 0.1), we_send("Chad", 1_000, 0.1)])])
    tab = ann.open_tab("/deals/{id}/record")
    if each("typed", "pasted") == "typed" {
      tab.type("Destination 2", "Reunion")
    } else {
      tab.click("Paste from a spreadsheet")
      tab.type("Rows", "Réunion\tOut\t1000\t0.10\nReunion\tOut\t1000\t0.10")
      tab.click("Use these rows")
    }

    tab.click("Save the round")
    expect look_at(ann, id).rounds.size == 1
    expect tab.has_text(css("form"), "List each destination only once in each direction.")
    tab.type("Direction 2", "inbound")
    tab.click("Save the round")
    expect look_at(ann, id).rounds.map(round => round.net) == [-200, 0]
  })
}
