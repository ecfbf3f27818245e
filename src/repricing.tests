// Using one deal's cost in the others. These call the server directly, as anyone could.
import calls { Seen }
import tasks
import server/scenarios { TestClient, kill, start }
import ../share/costs { elsewhere, outbound, to_deliver }
import ../share/details { Currency, Details }
import ../share/terms { Rate, they_send, we_send }
import ./account { signed_in }
import ./deals
import ./decisions
import ./fixtures {
  agree, approve, change_to_euros, deal_at, details_for, kenya, kenya_deal, look_at, offer, rates,
  record, save_costs, seen,
}
import ./history { ShownEntry }
import ./overview { Overview }
import ./main { play }
import ./people { invited }
import ./repricing_plan { OtherDeal }

with scenarios

// Ann looks after deals A and C, and Bo after B.
pub data Book { ann: TestClient, bo: TestClient, a: Text, b: Text, c: Text }

// C's margin is 6,000 + 5,000, and would be 4,000 + 5,000 at A's cost.
pub fn Book.new() -> Book {
  (ann, bo) = (invited("ann").0, invited("bo").0)
  a = deal_at(ann, "Andes", [], [elsewhere(kenya, 0.13)])
  b = kenya_deal(bo, "Baltic")
  c = deal_at(
    ann,
    "Coral",
    [we_send("KENYA - MOBILE", 200_000, 0.11), they_send("Poland Mobile", 1_000_000, 0.02)],
    [elsewhere("KENYA - MOBILE", 0.14), to_deliver("Poland Mobile", 0.015)],
  )
  Book { ann, bo, a, b, c }
}

// What the dialog for A's cost would show Ann now.
fn Book.shown(self) -> Repricing { @ann.send(Server.repricing.preview(@a, kenya, :outbound)) }

// Returns the ids of deals that A's cost has to leave alone, each for a reason of its own.
fn Book.add_bystanders(self) -> List<Text> {
  in_euros = @bo.send(Server.deals.open(Details { ..details_for("Euros"), currency: :eur }))
  @bo.send(Server.costing.save(in_euros, Seen.of(Currency.eur), [outbound(kenya, none, 0.12)]))
  (agreed, closed) = (kenya_deal(@bo, "Agreed"), kenya_deal(@bo, "Closed"))
  approve(invited("di", :director).0, agreed)
  agree(@bo, agreed)
  @bo.send(Server.deals.close(seen(@bo, closed)))
  [
    in_euros,
    agreed,
    closed,
    deal_at(@bo, "Inbound", [], [to_deliver(kenya, 0.12)]),
    deal_at(@bo, "Costless", [we_send(kenya, 100, 0.1)], []),
    deal_at(@bo, "Same", [], [elsewhere(kenya, 0.130)]),
  ]
}

test "only open deals in the same currency with a different cost are listed, with both margins" {
  play(() => {
    book = Book()
    _ = book.add_bystanders()
    [b, c] = book.shown().deals else panic("two are listed")
    expect b.id == book.b and b.rate == 0.12 and b.margin == 10_000 and b.new_margin == 15_000
    expect c.id == book.c and c.rate == 0.14 and c.margin == 11_000 and c.new_margin == 9_000
  })
}

test "a review is only said to be lost if the cost is for one of the round's lines" {
  play(() => {
    (book, di) = (Book(), invited("di", :director).0)
    unused = deal_at(book.bo, "Delta", [we_send("Togo", 100, 1)], [elsewhere(kenya, 0.12)])
    for id in [book.b, unused] { approve(di, id) }
    book.ann.send(Server.decisions.ask(seen(book.ann, book.c), ""))
    expect book.shown().deals.map(it => it.lost_review) == [some(:approved), some(:asked), none]
  })
}

fn send_confirm(person: TestClient, shown: Repricing) -> Int {
  person.send(Server.repricing.confirm(Seen.of(shown)))
}

// All that can be read of a deal.
fn Book.read(self, id: Str) -> (Overview, List<ShownEntry>) {
  (look_at(@ann, id), @ann.send(Server.history.of_deal(id)))
}

test "confirming sets that one cost in the listed deals, and leaves every other deal as it was" {
  play(() => {
    book = Book()
    others = book.add_bystanders() + [book.a]
    before = others.map(id => book.read(id))
    expect send_confirm(each(copy book.ann, signed_in("admin")), book.shown()) == 2
    kill()
    start([])

    expect look_at(book.ann, book.b).costs == [elsewhere(kenya, 0.13)]
    expect look_at(book.ann, book.c).costs
      == [elsewhere("KENYA - MOBILE", 0.13), to_deliver("Poland Mobile", 0.015)]
    expect others.map(id => book.read(id)) == before and book.shown().deals.is_empty()
  })
}

test "it alters a round as any change of costs does, and only if the round has that line" {
  play(() => {
    (book, di, (cy, cy_id)) = (Book(), invited("di", :director).0, invited("cy"))
    unused = deal_at(book.bo, "Delta", [we_send("Togo", 100, 1)], [elsewhere(kenya, 0.12)])
    for id in [book.b, unused] { approve(di, id) }
    old_screen = seen(di, book.c)
    expect send_confirm(cy, book.shown()) == 3

    expect look_at(di, book.b).stage is :negotiating and look_at(di, unused).stage is :approved
    expect book.read(book.b).1[0].event is :costs_changed(_, _, true)
    expect di.send(Server.decisions.approve(old_screen, "")) fails e
      and e.code == "changed_elsewhere"
    signed_in("admin").send(Server.people.set_role(cy_id, :director))
    expect approve(cy, book.b) fails e and e.kind is :forbidden
  })
}

test "a director or a viewer is refused, even if there's nothing to change" {
  play(() => {
    book = Book()
    if each(true, false) { _ = send_confirm(book.ann, book.shown()) }
    before = book.read(book.b)
    for person in [invited("di", :director).0, invited("vi", :viewer).0] {
      expect person.send(Server.repricing.preview(book.a, kenya, :outbound)) fails e
        and e.kind is :forbidden
      expect send_confirm(person, book.shown()) fails e and e.kind is :forbidden
    }

    expect book.read(book.b) == before
  })
}

type Meanwhile =
  | source_changed
  | source_removed
  | changed
  | removed
  | in_euros
  | new_round
  | approved
  | agreed
  | closed
  | new_deal

fn Book.upset(self, what: Meanwhile) {
  match what {
    :source_changed => save_costs(@bo, @a, [outbound(kenya, 0.13, 0.15)])
    :source_removed => save_costs(@bo, @a, [outbound(kenya, 0.13, none)])
    :changed => save_costs(@bo, @c, [outbound(kenya, 0.14, 0.15)])
    :removed => save_costs(@bo, @c, [outbound(kenya, 0.14, none)])
    :in_euros => {
      save_costs(@bo, @b, [outbound(kenya, 0.12, none)])
      change_to_euros(@bo, @b)
      @bo.send(Server.costing.save(@b, Seen.of(Currency.eur), [outbound(kenya, none, 0.12)]))
    }
    :new_round => record(@bo, @c, offer(:partner, [we_send(kenya, 1, 0.1)]))
    :approved | :agreed => {
      approve(invited("di", :director).0, @c)
      if what is :agreed { agree(@bo, @c) }
    }
    :closed => @bo.send(Server.deals.close(seen(@bo, @c)))
    :new_deal => _ = kenya_deal(@bo, "Delta")
  }
}

test "nothing is saved from a list that's out of date" {
  play(() => {
    book = Book()
    shown = book.shown()
    what = each(Meanwhile.all)
    book.upset(what)
    ids = book.ann.send(Server.deals.list()).map(deal => deal.id)
    before = ids.map(id => book.read(id))
    expect send_confirm(book.ann, shown) fails e
      and if what is :source_removed { e.kind is :not_found } else { e.code == "changed_elsewhere" }
    expect ids.map(id => book.read(id)) == before
  })
}

test "a made-up list can't reach another deal, or one deal twice" {
  play(() => {
    book = Book()
    for id in book.add_bystanders() + [book.a, book.b] {
      var forged = book.shown()
      forged.deals.push(OtherDeal { ..forged.deals[0], id })
      expect send_confirm(book.ann, forged) fails e and e.code == "changed_elsewhere"
    }
  })
}

test "of two confirmations and a colleague's own cost at once, only one is saved" {
  play(() => {
    simulate(only: [], () => {
      (book, cy) = (Book(), invited("cy").0)
      (shown, entries) = (Seen.of(book.shown()), book.read(book.c).1.size)
      own = outbound(kenya, 0.14, 0.15)
      replies = tasks.map_index(3, i => match i {
        0 => book.ann.post_call(Server.repricing.confirm(shown))
        1 => cy.post_call(Server.repricing.confirm(shown))
        else => book.bo.post_call(Server.costing.save(book.c, Seen.of(Currency.usd), [own]))
      })

      expect replies.count(reply => reply.status() == 200) == 1
      (in_b, in_c): (Rate, Rate) = if replies[2].status() == 200 {
        (0.12, 0.15)
      } else {
        (0.13, 0.13)
      }

      expect rates(cy, book.b) == [in_b] and rates(cy, book.c) == [0.015, in_c]
      expect book.read(book.c).1.size == entries + 1
    })
  })
}
