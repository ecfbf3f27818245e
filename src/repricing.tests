// Using one deal's cost in the others. These call the server directly, as anyone could.
import calls { Seen }
import server/scenarios { TestClient }
import ../share/costs { elsewhere, outbound, to_deliver }
import ../share/details { Details }
import ../share/terms { Line, they_send, we_send }
import ./costing
import ./deals
import ./decisions
import ./fixtures { add_costs, agree, approve, deal_with, details_for, offer, save_costs, seen }
import ./main { play }
import ./people { invited }

with scenarios

pub const kenya = "Kenya Mobile"

// Returns the id of a deal with one round, or with none if there are no lines.
pub fn deal_at(manager: TestClient, partner: Str, lines: [Line], costs: [Cost]) -> Text {
  offers: List<terms.Offer> = if lines.is_empty() { [] } else { [offer(:us, lines)] }
  id = deal_with(manager, offers, partner: partner)
  add_costs(manager, id, costs)
  id
}

// Its margin is 10,000, and would be 15,000 at a cost of 0.13.
pub fn kenya_deal(manager: TestClient, partner: Str) -> Text {
  deal_at(manager, partner, [we_send(kenya, 500_000, 0.10)], [elsewhere(kenya, 0.12)])
}

// Ann looks after deals A and C, and Bo after B.
pub data Book { ann: TestClient, bo: TestClient, a: Text, b: Text, c: Text }

// C's margin is 6,000 + 5,000, and would be 4,000 + 5,000 at A's cost.
pub fn Book.new() -> Book {
  (ann, bo) = (invited("ann").0, invited("bo").0)
  a = deal_at(ann, "Andes", [], [elsewhere(kenya, 0.13)])
  b = kenya_deal(bo, "Baltic")
  c = deal_at(
    ann,
    "Coral",
    [we_send("KENYA - MOBILE", 200_000, 0.11), they_send("Poland Mobile", 1_000_000, 0.02)],
    [elsewhere("KENYA - MOBILE", 0.14), to_deliver("Poland Mobile", 0.015)],
  )
  Book { ann, bo, a, b, c }
}

// What the dialog for A's cost would show Ann now.
fn Book.shown(self) -> Repricing { @ann.send(Server.repricing.preview(@a, kenya, :outbound)) }

// Returns the ids of deals that A's cost has to leave alone, each for a reason of its own.
fn Book.add_bystanders(self) -> List<Text> {
  in_euros = @bo.send(Server.deals.open(Details { ..details_for("Euros"), currency: :eur }))
  @bo.send(Server.costing.save(in_euros, Seen.of(Currency.eur), [outbound(kenya, none, 0.12)]))
  (agreed, closed) = (kenya_deal(@bo, "Agreed"), kenya_deal(@bo, "Closed"))
  approve(invited("di", :director).0, agreed)
  agree(@bo, agreed)
  @bo.send(Server.deals.close(seen(@bo, closed)))
  [
    in_euros,
    agreed,
    closed,
    deal_at(@bo, "Inbound", [], [to_deliver(kenya, 0.12)]),
    deal_at(@bo, "Costless", [we_send(kenya, 100, 0.1)], []),
    deal_at(@bo, "Same", [], [elsewhere(kenya, 0.130)]),
  ]
}

test "only open deals in the same currency with a different cost are listed, with both margins" {
  play(() => {
    book = Book()
    _ = book.add_bystanders()
    [b, c] = book.shown().deals else panic("two are listed")
    expect b.id == book.b and b.rate == 0.12 and b.margin == 10_000 and b.new_margin == 15_000
    expect c.id == book.c and c.rate == 0.14 and c.margin == 11_000 and c.new_margin == 9_000
  })
}

test "a review is only said to be lost if the cost is for one of the round's lines" {
  play(() => {
    (book, di) = (Book(), invited("di", :director).0)
    unused = deal_at(book.bo, "Delta", [we_send("Togo", 100, 1)], [elsewhere(kenya, 0.12)])
    for id in [book.b, unused] { approve(di, id) }
    book.ann.send(Server.decisions.ask(seen(book.ann, book.c), ""))
    expect book.shown().deals.map(it => it.lost_review) == [some(:approved), some(:asked), none]
  })
}
