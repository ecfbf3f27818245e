// The data and the steps that the tests share.
import calls { Seen }
import time
import server/scenarios { TestClient }
import ../share/costs { Cost, CostChange }
import ../share/details { Currency, Details }
import ../share/margins { usual_costs, with_ghana, without_ghana }
import ./costing
import ../share/terms { Line, Offer, Side, they_send, we_send }
import ./overview { Overview }
import ./rounds
import ./versions { Version }
import ./deals
import ./decisions

pub fn day(text: Str) -> time.Date { time.Date.parse(text) else panic("that isn't a date") }

pub fn details_for(partner: Str) -> Details {
  Details {
    partner,
    title: "Q2 swap",
    currency: :usd,
    starts: day("2027-04-01"),
    ends: day("2027-06-30"),
  }
}

pub fn offer(made_by: Side, take lines: List<Line>) -> Offer {
  for i in 0..lines.size { lines[i].id = i }
  Offer { made_by, made_on: day("2027-02-26"), note: "", lines }
}

// They pay 60,000 + 10,000, and we pay 55,000 + 8,000, so it's worth 7,000.
pub fn opening_offer() -> Offer {
  offer(:us, [
    they_send("Poland Mobile", 3_000_000, 0.02),
    they_send("Spain Fixed", 1_000_000, 0.01),
    we_send("Kenya Mobile", 500_000, 0.11),
    we_send("Ghana Mobile", 40_000, 0.2),
  ])
}

// They cut Kenya's rate, which gives 5,000. But they drop Spain, which takes 10,000, and add
// Uganda, which takes 3,000. So it's worth -1,000.
pub fn counteroffer() -> Offer {
  offer(:partner, [
    they_send("Poland Mobile", 3_000_000, 0.02),
    we_send("Kenya Mobile", 500_000, 0.10),
    we_send("Ghana Mobile", 40_000, 0.2),
    we_send("Uganda Mobile", 10_000, 0.3),
  ])
}

// We raise Poland's rate, which takes 3,000, and ask for fewer minutes there, which gives 2,100. We
// also drop Uganda, which takes 3,000. So it's worth 2,900.
pub fn third_offer() -> Offer {
  offer(:us, [
    they_send("Poland Mobile", 2_900_000, 0.021),
    we_send("Kenya Mobile", 500_000, 0.10),
    we_send("Ghana Mobile", 40_000, 0.2),
  ])
}

pub fn look_at(person: TestClient, id: Str) -> Overview {
  person.send(Server.overview.of_deal(id, none, none))
}

// What a screen that's opened now would pass.
pub fn seen(person: TestClient, id: Str) -> Seen<Version> { Seen.of(look_at(person, id).version) }

pub fn record(manager: TestClient, id: Str, next: Offer) {
  manager.send(Server.rounds.record(seen(manager, id), next))
}

pub fn approve(director: TestClient, id: Str) {
  director.send(Server.decisions.approve(seen(director, id), ""))
}

pub fn agree(manager: TestClient, id: Str) {
  manager.send(Server.decisions.agree(seen(manager, id)))
}

// Returns the id of a new deal that has these rounds.
pub fn deal_with(manager: TestClient, offers: [Offer], partner: Str = "Savanna Telecom") -> Text {
  id = manager.send(Server.deals.open(details_for(partner)))
  for next in offers { record(manager, id, next) }
  id
}

pub fn save_costs(manager: TestClient, id: Str, changes: [CostChange]) {
  manager.send(Server.costing.save(id, Seen.of(Currency.usd), changes))
}

pub fn add_costs(manager: TestClient, id: Str, costs: [Cost]) {
  save_costs(manager, id, costs.map(it => CostChange {
    destination: it.destination,
    direction: it.direction,
    was: none,
    now: it.rate,
  }))
}

// The partner has cut Kenya's rate and dropped Ghana. share/margins.tests has the sums.
pub fn costed_deal(manager: TestClient) -> Text {
  id = deal_with(manager, [offer(:us, with_ghana()), offer(:partner, without_ghana())])
  add_costs(manager, id, usual_costs())
  id
}
