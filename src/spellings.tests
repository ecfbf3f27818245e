// A partner's sheet seldom spells a destination just as ours does.
import calls { Edit, Seen }
import test_tabs { css }
import server/saved_state
import server/scenarios
import ../share/costs { Costs }
import ../share/terms { Offer, we_send }
import ./decisions
import ./fixtures { deal_with, details_for, look_at, offer, record }
import ./main { play }
import ./negotiation { Deal, Review, Round, Stamp }
import ./overview
import ./page_helpers { paste }
import ./people { invited }
import ./roles { Role }
import ./rounds
import ./state
import ./versions { Version }

with scenarios, test_tabs

test "another apostrophe, a dash or a missing accent isn't a concession that's canceled" {
  play(() => {
    (ann, _) = invited("ann")
    id = deal_with(ann, [
      offer(:us, [we_send("Côte d'Ivoire Mobile", 200_000, 0.25)]),
      offer(:partner, [we_send("Côte d’Ivoire Mobile", 200_000, 0.25)]),
    ])

    tab = ann.open_tab("/deals/{id}")
    expect tab.texts(css(".verdict strong")) == ["Nobody gave ground"]
    expect tab.is_visible("No line has changed.") and tab.count(css(".misleading")) == 0
    expect tab.is_visible("Côte d’Ivoire Mobile")

    record(ann, id, offer(:partner, [we_send("COTE D'IVOIRE - MOBILE", 200_000, 0.24)]))
    tab.reload()
    expect tab.texts(css(".verdict"))
      == ["By net value They gave ground They gave $2,000.00, and took nothing back."]
    expect tab.texts(css(".moves tr:not(.sum) td:nth-child(2)")) == ["Rate 0.2500 → 0.2400"]
    expect tab.texts(css(".moves tr:not(.sum) td .effect")) == ["+$2,000.00"]
    expect tab.is_visible("COTE D'IVOIRE - MOBILE")
    expect look_at(ann, id).rounds.map(round => round.net) == [-50_000, -50_000, -48_000]
  })
}

test "a round can have two spellings of a destination only in opposite directions" {
  play(() => {
    (ann, _) = invited("ann")
    id = deal_with(ann, [offer(:us, [we_send("Réunion", 1_000, 0.1), we_send("Chad", 1_000, 0.1)])])
    tab = ann.open_tab("/deals/{id}/record")
    if each("typed", "pasted") == "typed" {
      tab.type("Destination 2", "Reunion")
    } else {
      paste(tab, "Réunion\tOut\t1000\t0.10\nReunion\tOut\t1000\t0.10")
    }

    tab.click("Save the round")
    expect look_at(ann, id).rounds.size == 1
    expect tab.has_text(css("form"), "List each destination only once in each direction.")
    tab.type("Direction 2", "inbound")
    tab.click("Save the round")
    expect look_at(ann, id).rounds.map(round => round.net) == [-200, 0]
  })
}

test "an approved round that was saved with both spellings keeps them, and can be agreed" {
  now = Moment.epoch() + 24h * 365 * 60
  both = offer(:us, [we_send("Réunion", 1_000, 0.1), we_send("Reunion", 1_000, 0.1)])
  approval = Review { step: :approved, stamp: Stamp { by: "di", at: now }, note: "" }
  round = Round {
    number: 1,
    offer: both,
    recorded: Stamp { by: "ann", at: now },
    authors: ["ann"],
    review: approval,
  }

  var before = state.empty()
  before.deals.insert("d", Deal {
    details: details_for("Savanna"),
    manager_id: "ann",
    updated: now,
    latest: round,
  })

  expect overview.summary(round, none, Costs([])).net == -200

  var db = copy before, tx = saved_state.fake_tx("ann", now, Role.manager.rank)
  expect rounds.correct(edit db, edit tx, "d", 1, Edit.of(both, Offer {
    ..both,
    note: "Signed",
  })) fails calls.CallError(e) and e.message.contains("only once")

  expect rounds.correct(edit db, edit tx, "d", 1, Edit.of(both, both)) == both
  decisions.agree(edit db, edit tx, Seen.of(Version { deal_id: "d", round: 1, revision: 0 }))
  saved_state.run_rules(before, db, edit tx)
  expect tx.broken_rule is none
  expect db.deals.get("d") is some(deal) and deal.status is :agreed(_) and deal.latest == round
}
