// What a change of costs does to a deal. These call the server directly, as anyone could.
import tasks
import test_tabs { css }
import server/scenarios { kill, start }
import ../share/costs { elsewhere, outbound }
import ./account { signed_in }
import ./deals
import ./decisions
import ./fixtures {
  add_costs, agree, approve, change_to_euros, deal_with, look_at, opening_offer, rates, save_costs,
  seen, with_costs,
}
import ./history
import ./main { play }
import ./people { invited }

with scenarios, test_tabs

test "only the cost of a line in the latest round takes away its approval, and the history says so" {
  play(() => {
    (ann, di, id) = with_costs()
    approve(di, id)
    save_costs(ann, id, [outbound("Ghana Mobile", 0.29, 0.25)])
    expect look_at(ann, id).stage is :approved
    save_costs(ann, id, [outbound("Kenya Mobile", 0.12, 0.105)])
    save_costs(ann, id, [outbound("Kenya Mobile", 0.105, 0.12)])
    expect look_at(ann, id).stage is :negotiating
    approve(di, id)
    agree(ann, id)
    kill()
    start([])

    tab = di.open_tab("/deals/{id}")
    expect tab.texts(css(".history p"))[..7].reversed() == [
      "ann changed the costs. Round 2's margin went from none to $25,000.00.",
      "di approved round 2, worth $10,000.00 by net value and $25,000.00 by margin.",
      "ann changed the costs. Round 2's margin stayed at $25,000.00.",
      "ann changed the costs. Round 2's margin went from $25,000.00 to $17,500.00. That took away its approval.",
      "ann changed the costs. Round 2's margin went from $17,500.00 to $25,000.00.",
      "di approved round 2, worth $10,000.00 by net value and $25,000.00 by margin.",
      "ann marked round 2, worth $10,000.00 by net value and $25,000.00 by margin, as agreed.",
    ]
  })
}

test "a line's cost outdates older screens and bars whoever changed it, but another cost doesn't" {
  play(() => {
    (ann, _, id) = with_costs()
    (bo, bo_id) = invited("bo")
    ann.send(Server.decisions.ask(seen(ann, id), ""))
    old_screen = seen(ann, id)
    (change, is_altered) = each(
      (outbound("KENYA - MOBILE", 0.12, 0.13), true),
      (outbound("Kenya Mobile", 0.12, none), true),
      (outbound("Ghana Mobile", 0.29, none), false),
      (outbound("Poland Mobile", none, 0.01), false),
    )
    save_costs(bo, id, [change])
    signed_in("admin").send(Server.people.set_role(bo_id, :director))
    if is_altered {
      expect look_at(ann, id).stage is :negotiating
      expect bo.send(Server.decisions.approve(old_screen, "")) fails e
        and e.code == "changed_elsewhere"
      expect approve(bo, id) fails e and e.kind is :forbidden
    } else {
      expect look_at(ann, id).stage is :awaiting_approval
      bo.send(Server.decisions.approve(old_screen, ""))
    }
  })
}

test "saving costs as they were does nothing, however they're spelled" {
  play(() => {
    (ann, di, id) = with_costs()
    approve(di, id)
    (before, entries) = (look_at(ann, id), ann.send(Server.history.of_deal(id)))
    save_costs(ann, id, [outbound("KENYA - MOBILE", 0.12, 0.12), outbound("Togo", none, none)])
    expect look_at(ann, id) == before and ann.send(Server.history.of_deal(id)) == entries
  })
}

test "costs can't be changed by a director or a viewer, or once the deal is closed or agreed" {
  play(() => {
    (ann, di, id) = with_costs()
    changes = [outbound("Ghana Mobile", 0.29, none), outbound("Togo", none, 1)]
    for person in [di, invited("vi", :viewer).0] {
      expect save_costs(person, id, changes) fails e and e.kind is :forbidden
    }

    ann.send(Server.deals.close(seen(ann, id)))
    expect save_costs(ann, id, changes) fails e and e.message.contains("closed")
    ann.send(Server.deals.reopen(seen(ann, id)))
    approve(di, id)
    agree(ann, id)
    expect save_costs(signed_in("admin"), id, changes) fails e and e.message.contains("agreed")
    expect rates(di, id) == [0.015, 0.12, 0.29]
  })
}

test "a 2,001st cost is refused, and so are two for one route" {
  play(() => {
    (ann, _) = invited("ann")
    id = deal_with(ann, [])
    expect add_costs(ann, id, [elsewhere("Réunion", 1), elsewhere("REUNION", 1)]) fails e
      and e.message.contains("only once")
    add_costs(ann, id, List.filled_by(2_000, i => elsewhere("Zone {i}", 1)))
    expect add_costs(ann, id, [elsewhere("Togo", 1)]) fails e and e.message.contains("2,000")
    save_costs(ann, id, [outbound("Togo", none, 1), outbound("Zone 7", 1, none)])
    expect rates(ann, id).size == 2_000
  })
}

test "the currency can't change while there's a cost, and a cost isn't saved in another" {
  play(() => {
    (ann, _) = invited("ann")
    id = deal_with(ann, [opening_offer()])
    add_costs(ann, id, [elsewhere("Togo", 1)])
    expect change_to_euros(ann, id) fails e and e.field == "currency"
    save_costs(ann, id, [outbound("Togo", 1, none)])
    change_to_euros(ann, id)
    expect add_costs(ann, id, [elsewhere("Togo", 1)]) fails e and e.code == "changed_elsewhere"
  })
}

test "of two changes to one cost at once only one is saved, and a change to another is kept" {
  play(() => {
    simulate(only: [], () => {
      (ann, _, id) = with_costs()
      people = [copy ann, invited("bo").0, invited("cy").0]
      changes = [
        outbound("Kenya Mobile", 0.12, 0.13), outbound("Kenya Mobile", 0.12, 0.14),
        outbound("Ghana Mobile", 0.29, 0.3),
      ]
      is_saved = tasks.map_index(3, i => {
        people[i].post_call(Server.costing.save(id, Seen.of(Currency.usd), [changes[i]])).status()
          == 200
      })

      expect is_saved[0] != is_saved[1] and is_saved[2]
      expect rates(ann, id) == [0.015, if is_saved[0] { 0.13 } else { 0.14 }, 0.3]
    })
  })
}

test "if a round is agreed just as its cost is changed, only one of those happens" {
  play(() => {
    simulate(only: [], () => {
      (ann, di, id) = with_costs()
      approve(di, id)
      (bo, screen) = (invited("bo").0, seen(ann, id))
      change = outbound("Kenya Mobile", 0.12, 0.105)
      replies = tasks.map_index(2, i => match i {
        0 => ann.post_call(Server.decisions.agree(screen))
        else => bo.post_call(Server.costing.save(id, Seen.of(Currency.usd), [change]))
      })

      happened = [look_at(ann, id).stage is :agreed, rates(ann, id).has(0.105)]
      expect happened[0] != happened[1]
      expect replies.map(reply => reply.status() == 200) == happened[..]
    })
  })
}
