// These call the server directly, as anyone could.
import tasks
import server/scenarios { kill, start }
import ./account { signed_in }
import ./fixtures {
  agree, approve, counteroffer, deal_with, look_at, opening_offer, record, seen, third_offer,
  two_rounds,
}
import ./main { play }
import ./people { invited }
import ./overview
import ./rounds

with scenarios

const needs_approval = "A commercial director has to approve this round first."

test "a round is agreed only once it's approved, which outlasts a restart" {
  play(() => {
    (ann, di, id) = two_rounds()
    expect agree(ann, id) fails e and e.message == needs_approval
    ann.send(Server.decisions.ask(seen(ann, id), ""))
    expect agree(ann, id) fails e and e.message == needs_approval
    approve(di, id)
    kill()
    start([])
    agree(ann, id)
    expect look_at(di, id).stage is :agreed
  })
}

test "only a director reviews a round, and only an account manager agrees it" {
  play(() => {
    (ann, di, id) = two_rounds()
    vi = invited("vi", :viewer).0
    for other in [copy ann, copy vi, signed_in("admin")] {
      expect approve(other, id) fails e and e.message == "Only a commercial director can do that."
      expect other.send(Server.decisions.send_back(seen(other, id), "No")) fails e
        and e.kind is :forbidden
    }

    approve(di, id)
    for other in [di, vi] { expect agree(other, id) fails e and e.kind is :forbidden }
  })
}

test "someone who is promoted can't approve the round that they recorded" {
  play(() => {
    (bo, bo_id) = invited("bo")
    id = deal_with(bo, [opening_offer()])
    signed_in("admin").send(Server.people.set_role(bo_id, :director))
    expect approve(bo, id) fails e and e.message.contains("another director has to approve it")
  })
}

test "an approval doesn't pass to the next round, even one with the same terms" {
  play(() => {
    (ann, di, id) = two_rounds()
    approve(di, id)
    record(ann, id, each(counteroffer(), third_offer()))
    expect agree(ann, id) fails e and e.message == needs_approval
  })
}

test "an earlier round can't be approved or agreed, from an old screen or a new one" {
  play(() => {
    (ann, di, id) = two_rounds()
    approve(di, id)
    old_screen = seen(ann, id)
    record(ann, id, third_offer())
    new_screen = Seen.of(ann.send(Server.overview.of_deal(id, 2, none)).version)
    for round_two in [old_screen, new_screen] {
      expect di.send(Server.decisions.approve(round_two, "")) fails e
        and e.message.starts_with("Round 3 has been recorded since")
    }

    approve(di, id)
    for round_two in [old_screen, Seen.of(Version { ..look_at(ann, id).version, round: 2 })] {
      expect ann.send(Server.decisions.agree(round_two)) fails e
        and e.message.starts_with("Round 3 has been recorded since")
    }
  })
}

test "a director can withdraw an approval, with a reason" {
  play(() => {
    (ann, di, id) = two_rounds()
    approve(di, id)
    old_screen = seen(ann, id)
    expect di.send(Server.decisions.send_back(seen(di, id), " ")) fails e and e.field == "note"
    di.send(Server.decisions.send_back(seen(di, id), "Spain has to stay"))
    expect ann.send(Server.decisions.agree(old_screen)) fails e and e.code == "changed_elsewhere"
    expect agree(ann, id) fails e and e.message == needs_approval
  })
}

test "an approval stands when its director is demoted or disabled, and another can withdraw it" {
  play(() => {
    (ann, admin, (di, di_id)) = (invited("ann").0, signed_in("admin"), invited("di", :director))
    (kept, withdrawn) = (deal_with(ann, [opening_offer()]), deal_with(ann, [opening_offer()]))
    for id in [kept, withdrawn] { approve(di, id) }
    if each(true, false) {
      admin.send(Server.people.set_role(di_id, :viewer))
    } else {
      admin.send(Server.people.set_disabled(di_id, true))
    }

    agree(ann, kept)
    (ed, _) = invited("ed", :director)
    ed.send(Server.decisions.send_back(seen(ed, withdrawn), "Di has left"))
    expect agree(ann, withdrawn) fails e and e.message == needs_approval
  })
}

test "a director can't approve over another's objection without having seen it" {
  play(() => {
    (_, di, id) = two_rounds()
    (ed, old_screen) = (invited("ed", :director).0, seen(di, id))
    ed.send(Server.decisions.send_back(seen(ed, id), "Spain has to stay"))
    expect di.send(Server.decisions.approve(old_screen, "")) fails e
      and e.code == "changed_elsewhere"
    approve(di, id)
  })
}

test "a deal with no round can't be approved or agreed" {
  play(() => {
    (ann, di, _) = two_rounds()
    id = deal_with(ann, [])
    expect approve(di, id) fails e and e.message == "This deal has no round yet."
    expect agree(ann, id) fails e and e.kind is :invalid
  })
}

test "an agreed deal takes no more rounds or reviews" {
  play(() => {
    (ann, di, id) = two_rounds()
    approve(di, id)
    agree(ann, id)
    is_final = "This deal has been agreed, so it can't change."
    expect record(ann, id, third_offer()) fails e and e.message == is_final
    expect di.send(Server.decisions.send_back(seen(di, id), "Too late")) fails e
      and e.message == is_final
  })
}

test "if a round is agreed, replaced and sent back all at once, just one of those happens" {
  play(() => {
    simulate(only: [], () => {
      (ann, di, id) = two_rounds()
      approve(di, id)
      (bo, screen) = (invited("bo").0, seen(ann, id))
      replies = tasks.map_index(3, i => match i {
        0 => ann.post_call(Server.decisions.agree(screen))
        1 => bo.post_call(Server.rounds.record(screen, third_offer()))
        else => di.post_call(Server.decisions.send_back(screen, "Wait"))
      })

      deal = look_at(ann, id)
      happened = [deal.stage is :agreed, deal.rounds.size == 3, deal.stage is :sent_back]
      expect happened.count(it => it) == 1
      expect replies.map(reply => reply.status() == 200) == happened[..]
    })
  })
}
