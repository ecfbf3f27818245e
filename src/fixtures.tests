// What the tests share: offers, calls to the server, and deals to start from. People come from
// `invited` in people.tests, and page_helpers.tests reads the screens.
import calls { Edit, Seen }
import time
import server/scenarios { TestClient }
import ../share/costs { Cost, CostChange, elsewhere }
import ../share/details { Currency, Details }
import ../share/margins { usual_costs, with_ghana, without_ghana }
import ../share/terms { Line, Offer, Rate, Side, they_send, we_send }
import ./costing
import ./deals
import ./decisions
import ./overview { Overview }
import ./people { invited }
import ./rounds
import ./versions { Version }

// ## Details and offers

pub const kenya = "Kenya Mobile"

pub fn day(text: Str) -> time.Date { time.Date.parse(text) else panic("that isn't a date") }

pub fn details_for(partner: Str) -> Details {
  Details {
    partner,
    title: "Q2 swap",
    currency: :usd,
    starts: day("2027-04-01"),
    ends: day("2027-06-30"),
  }
}

pub fn offer(made_by: Side, take lines: List<Line>) -> Offer {
  for i in 0..lines.size { lines[i].id = i }
  Offer { made_by, made_on: day("2027-02-26"), note: "", lines }
}

// They pay 60,000 + 10,000, and we pay 55,000 + 8,000, so it's worth 7,000.
pub fn opening_offer() -> Offer {
  offer(:us, [
    they_send("Poland Mobile", 3_000_000, 0.02),
    they_send("Spain Fixed", 1_000_000, 0.01),
    we_send("Kenya Mobile", 500_000, 0.11),
    we_send("Ghana Mobile", 40_000, 0.2),
  ])
}

// They cut Kenya's rate, which gives 5,000. But they drop Spain, which takes 10,000, and add
// Uganda, which takes 3,000. So it's worth -1,000.
pub fn counteroffer() -> Offer {
  offer(:partner, [
    they_send("Poland Mobile", 3_000_000, 0.02),
    we_send("Kenya Mobile", 500_000, 0.10),
    we_send("Ghana Mobile", 40_000, 0.2),
    we_send("Uganda Mobile", 10_000, 0.3),
  ])
}

// We raise Poland's rate, which takes 3,000, and ask for fewer minutes there, which gives 2,100. We
// also drop Uganda, which takes 3,000. So it's worth 2,900.
pub fn third_offer() -> Offer {
  offer(:us, [
    they_send("Poland Mobile", 2_900_000, 0.021),
    we_send("Kenya Mobile", 500_000, 0.10),
    we_send("Ghana Mobile", 40_000, 0.2),
  ])
}

// It's worth 60,000 - 50,000.
pub fn first_terms() -> Offer {
  offer(:us, [we_send(kenya, 500_000, 0.10), they_send("Poland Mobile", 3_000_000, 0.02)])
}

// It's worth the same, since Kenya's rate takes 6,000 and Poland's minutes give as much.
pub fn other_terms() -> Offer {
  offer(:us, [we_send(kenya, 500_000, 0.112), they_send("Poland Mobile", 3_300_000, 0.02)])
}

// ## Calls to the server

pub fn look_at(person: TestClient, id: Str) -> Overview {
  person.send(Server.overview.of_deal(id, none, none))
}

// The rates of the deal's costs, from the lowest.
pub fn rates(person: TestClient, id: Str) -> List<Rate> {
  look_at(person, id).costs.map(cost => cost.rate).sorted()
}

// What a screen that's opened now would pass.
pub fn seen(person: TestClient, id: Str) -> Seen<Version> { Seen.of(look_at(person, id).version) }

pub fn record(manager: TestClient, id: Str, next: Offer) {
  manager.send(Server.rounds.record(seen(manager, id), next))
}

pub fn correct(manager: TestClient, id: Str, number: Int, was: Offer, now: Offer) {
  _ = manager.send(Server.rounds.correct(id, number, Edit.of(was, now)))
}

pub fn set_details(manager: TestClient, id: Str, now: Details) {
  saved = manager.send(Server.deals.set_details(id, Edit.of(look_at(manager, id).details, now)))
  expect saved == now
}

pub fn change_to_euros(manager: TestClient, id: Str) {
  set_details(manager, id, Details { ..look_at(manager, id).details, currency: :eur })
}

pub fn approve(director: TestClient, id: Str) {
  director.send(Server.decisions.approve(seen(director, id), ""))
}

pub fn agree(manager: TestClient, id: Str) {
  manager.send(Server.decisions.agree(seen(manager, id)))
}

pub fn save_costs(manager: TestClient, id: Str, changes: [CostChange]) {
  manager.send(Server.costing.save(id, Seen.of(Currency.usd), changes))
}

pub fn add_costs(manager: TestClient, id: Str, costs: [Cost]) {
  save_costs(manager, id, costs.map(it => CostChange {
    destination: it.destination,
    direction: it.direction,
    was: none,
    now: it.rate,
  }))
}

// ## Deals to start from

// Returns the id of a new deal that has these rounds.
pub fn deal_with(manager: TestClient, offers: [Offer], partner: Str = "Savanna Telecom") -> Text {
  id = manager.send(Server.deals.open(details_for(partner)))
  for next in offers { record(manager, id, next) }
  id
}

// Returns the id of a deal with one round, or with none if there are no lines.
pub fn deal_at(manager: TestClient, partner: Str, lines: [Line], costs: [Cost]) -> Text {
  offers: List<Offer> = if lines.is_empty() { [] } else { [offer(:us, lines)] }
  id = deal_with(manager, offers, partner: partner)
  add_costs(manager, id, costs)
  id
}

// Its margin is 10,000, and would be 15,000 at a cost of 0.13.
pub fn kenya_deal(manager: TestClient, partner: Str) -> Text {
  deal_at(manager, partner, [we_send(kenya, 500_000, 0.10)], [elsewhere(kenya, 0.12)])
}

// The partner has cut Kenya's rate, which gives 5,000, and asked for more minutes. Those give 3,000
// by margin, and take 9,000 by net value. Only Kenya has a cost.
pub fn usual_deal(manager: TestClient, also_in_round_one: [Line] = []) -> Text {
  id = deal_with(manager, [
    offer(:us, [we_send(kenya, 500_000, 0.10)][..] + also_in_round_one),
    offer(:partner, [we_send(kenya, 600_000, 0.09)]),
  ])
  add_costs(manager, id, [elsewhere(kenya, 0.12)])
  id
}

// Its margin is 1,000 + 6,000.
pub fn kenya_and_ghana(manager: TestClient) -> Text {
  lines = [we_send(kenya, 50_000, 0.10), we_send("Ghana Mobile", 80_000, 0.215)]
  deal_at(manager, "Savanna Telecom", lines, [
    elsewhere(kenya, 0.12),
    elsewhere("Ghana Mobile", 0.29),
  ])
}

// The partner has cut Kenya's rate and dropped Ghana. share/margins.tests has the sums.
pub fn costed_deal(manager: TestClient) -> Text {
  id = deal_with(manager, [offer(:us, with_ghana()), offer(:partner, without_ghana())])
  add_costs(manager, id, usual_costs())
  id
}

// Returns Ann, who is an account manager, Di, who is a director, and a deal with two rounds.
pub fn two_rounds() -> (TestClient, TestClient, Text) {
  (ann, di) = (invited("ann").0, invited("di", :director).0)
  id = deal_with(ann, [opening_offer(), counteroffer()])
  (ann, di, id)
}

// The same people, with a `costed_deal`.
pub fn with_costs() -> (TestClient, TestClient, Text) {
  (ann, di) = (invited("ann").0, invited("di", :director).0)
  id = costed_deal(ann)
  (ann, di, id)
}
