import tasks
import server/scenarios { kill, start }
import ../share/changes { Ground }
import ./fixtures { counteroffer, day, deal_with, look_at, opening_offer, seen, third_offer }
import ./main { play }
import ./people { invited }
import ./roles { Role }
import ./overview

with scenarios

test "each round is valued, and compared with the one before, after a restart too" {
  play(() => {
    (ann, _) = invited("ann")
    id = deal_with(ann, [opening_offer(), counteroffer(), third_offer()])
    kill()
    start([])
    rounds = look_at(ann, id).rounds
    expect rounds.map(round => (round.number, round.net)) == [(1, 7_000), (2, -1_000), (3, 2_900)]
    expect rounds[0].ground is none
    expect rounds[1].ground == Ground { partner_gave: 5_000, we_gave: 13_000 }
    expect rounds[2].ground == Ground { partner_gave: 6_000, we_gave: 2_100 }
  })
}

test "of several managers who answer the same round at once, one is recorded" {
  play(() => {
    simulate(only: [], () => {
      managers = ["ann", "bo", "cy"].map(name => invited(name).0)
      id = deal_with(managers[0], [opening_offer()])
      answer = Server.rounds.record(seen(managers[0], id), counteroffer())
      replies = tasks.map_index(managers.size, i => managers[i].post_call(answer))
      expect replies.count(reply => reply.status() == 200) == 1
      expect replies.count(reply => reply.contains("Round 2 has been recorded since")) == 2
      expect look_at(managers[0], id).rounds.size == 2
    })
  })
}

test "a round is recorded once, even if the server crashes or its disk fails" {
  play(() => {
    (ann, _) = invited("ann")
    id = deal_with(ann, [opening_offer()])
    answer = Server.rounds.record(seen(ann, id), counteroffer())
    same_call = ann.with_header("idempotency-key", "k1")
    _ = simulate(() => same_call.post_call(answer))
    same_call.send(answer)
    expect look_at(ann, id).rounds.map(round => round.net) == [7_000, -1_000]
  })
}

test "a viewer or a director can't record a round" {
  play(() => {
    id = deal_with(invited("ann").0, [])
    (bo, _) = invited("bo", each(Role.viewer, Role.director))
    expect bo.send(Server.rounds.record(seen(bo, id), opening_offer())) fails e
      and e.kind is :forbidden
  })
}

test "an offer can't be dated in the future" {
  play(() => {
    (ann, _) = invited("ann")
    id = deal_with(ann, [Offer { ..opening_offer(), made_on: day("2027-03-01") }])
    early = Offer { ..counteroffer(), made_on: day("2027-03-02") }
    expect ann.send(Server.rounds.record(seen(ann, id), early)) fails e
      and e.message == "That day hasn't come yet."
  })
}

test "the server refuses lines that the form would have" {
  play(() => {
    (ann, _) = invited("ann")
    id = deal_with(ann, [])
    call = Server.rounds.record(seen(ann, id), opening_offer())
    (good, bad) = each(("Spain Fixed", "POLAND  mobile"), ("3000000", "-3"), ("0.11", "-0.11"))
    expect call.body.contains(good)
    expect ann.send(calls.ExportCall { ..call, body: call.body.replace(good, bad) }) fails e
      and e.kind is :invalid
    expect look_at(ann, id).rounds.is_empty()
  })
}

test "a deal or a round that doesn't exist is said not to" {
  play(() => {
    (ann, _) = invited("ann")
    id = deal_with(ann, [opening_offer()])
    expect look_at(ann, "other") fails e and e.message == "There's no such deal."
    number = each(0, 2, Int.min_value())
    expect ann.send(Server.overview.of_deal(id, number, none)) fails e and e.kind is :not_found
  })
}
