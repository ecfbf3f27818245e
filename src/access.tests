import calls { Edit }
import server/access_test { Customer }
import server/scenarios { anonymous, checkpoint, Reply, TestClient }
import server/two_worlds
import ../share/costs { to_deliver }
import ../share/terms { Minutes, Offer, they_send }
import ./account { signed_in }
import ./fixtures {
  add_costs, approve, correct, costed_deal, counteroffer, deal_with, details_for, offer,
  opening_offer,
}
import ./main { play }
import ./people { accept_invitation, invited }
import ./deals
import ./repricing
import ./rounds

// Everyone works on the same book, so this tests the roles. It finds each export by itself.
test "each role is refused what isn't meant for it" with scenarios {
  set_time_limit(5m)
  access_test.run(play, set_up_users, [:shared("/*")])
}

// These play a scene twice, changing only a secret, and fail if any route then sends an outsider
// something different.
test "only an admin can tell what someone's email address is" with scenarios {
  set_time_limit(5m)
  two_worlds.run(play, worlds => {
    (admin, (bo, _)) = (signed_in("admin"), invited("bo"))
    _ = worlds.secretly_either(
      owner: admin,
      outsiders: [bo, anonymous()],
      () => admin.post_call(Server.people.invite("Ann", "ann@example.com", :viewer)),
      () => admin.post_call(Server.people.invite("Ann", "amy@example.com", :viewer)),
    )

    // The test can't make up a valid offer by itself.
    id = deal_with(bo, [opening_offer()])
    correct(bo, id, 1, opening_offer(), counteroffer())
  })
}

// The one above would miss a leak that goes by who looks after a deal, or who recorded a round.
test "a colleague's work on a deal doesn't give away their address" with scenarios {
  set_time_limit(5m)
  two_worlds.run(
    play,
    worlds => {
      (admin, (bo, _)) = (signed_in("admin"), invited("bo"))
      _ = worlds.secretly_either(
        owner: admin,
        outsiders: [bo],
        () => ann_starts_a_deal(admin, "ann"),
        () => ann_starts_a_deal(admin, "amy"),
      )

      id = bo.send(Server.deals.list())[0].id
      _ = bo.post_call(Server.rounds.correct(id, 1, Edit.of(one_line(1), one_line(2))))
      own = deal_with(bo, [])
      add_costs(bo, id, [to_deliver("Peru", 1)])
      add_costs(bo, own, [to_deliver("Peru", 2)])
      _ = bo.post_call(Server.repricing.preview(own, "Peru", :inbound))

      // The test would sign in with Ann's own password, so Bo makes his guess here instead.
      _ = bo.post_call(Server.account.sign_in("ann@example.com", "a-wrong-guess"))
    },
    except: ["POST /_calls/account/sign_in"],
  )
}

fn ann_starts_a_deal(admin: TestClient, mailbox: Str) -> Reply {
  since = checkpoint()
  reply = admin.post_call(Server.people.invite("Ann", "{mailbox}@example.com", :manager))
  _ = deal_with(accept_invitation(mailbox, since), [one_line(1)])
  reply
}

// The test tries each word and number of its scene in every query, so this has few.
fn one_line(minutes: Minutes) -> Offer { offer(:us, [they_send("Peru", minutes, 1)]) }

test "a visitor can't tell that there's a deal" with scenarios {
  set_time_limit(5m)
  two_worlds.run(play, worlds => {
    (ann, _) = invited("ann")
    opening = Server.deals.open(details_for("Savanna"))
    _ = worlds.secretly(owner: ann, outsiders: [anonymous()], () => ann.post_call(opening))
  })
}

const for_visitors = "/_calls/account/sign_in /_calls/reset/* /_calls/session /_calls/sign_out"

// Each role is refused all but what's listed, so that a route that's added later is refused too.
const for_everyone = """
  {for_visitors} /_calls/account/* /_calls/deals/list /_calls/deals/destinations
  /_calls/overview/* /_calls/history/of_deal /_calls/history/correction
  /_calls/history/cost_change /_calls/costing/of_deal
  """

const for_directors = "/_calls/decisions/approve /_calls/decisions/send_back"

// This is called twice, on one server.
fn set_up_users(name: Str) -> Customer {
  admin = signed_in("admin")
  (manager, _) = invited(name)
  (director, _) = invited("director-{name}", :director)
  (viewer, _) = invited("viewer-{name}", :viewer)
  (leaver, leaver_id) = invited("left-{name}")
  admin.send(Server.people.set_disabled(leaver_id, true))
  correct(manager, deal_with(manager, [opening_offer()]), 1, opening_offer(), counteroffer())
  _ = manager.send(Server.repricing.preview(costed_deal(manager), "Kenya Mobile", :outbound))
  approve(director, deal_with(manager, [opening_offer()]))
  Customer {
    people: [copy manager, copy director, copy viewer],
    staff: [copy admin],
    staff_only: ["/_calls/people/*"],
    refused: [
      (leaver, "/_calls/* except {for_visitors}"),
      (viewer, "/_calls/* except {for_everyone}"),
      (director, "/_calls/* except {for_everyone} {for_directors} /_calls/history/comment"),
      (manager, "/_calls/people/* {for_directors}"),
      (copy admin, for_directors),
    ],
  }
}
