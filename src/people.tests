import test_tabs { css }
import server/scenarios { Checkpoint, TestClient, anonymous, checkpoint }
import ./account { mailed_code, signed_in }
import ./main { play }
import ./people
import ./reset
import ./roles { Role }

// Returns someone whom the admin has invited, and their account's id. The app shows them as `name`,
// unless they're `called` something that wouldn't do in an address.
pub fn invited(name: Str, role: Role = :manager, called: Str? = none) -> (TestClient, Text) {
  (admin, since) = (signed_in("admin"), checkpoint())
  admin.send(Server.people.invite(called else name, "{name}@example.com", role))
  (accept_invitation(name, since), id_of(admin, name))
}

// Chooses a password by the newest link that they've been mailed, and signs in with it.
pub fn accept_invitation(name: Str, since: Checkpoint) -> TestClient {
  anonymous().send(Server.reset.set_password(mailed_code(name, since), "a-password"))
  signed_in(name)
}

fn id_of(staff: TestClient, name: Str) -> Text {
  everyone = staff.send(Server.people.list())
  copy (everyone.first_where(it => it.email == "{name}@example.com") else panic("not listed")).id
}

test "an admin invites a director, changes their role, and disables them"
    with scenarios, test_tabs {
  play(() => {
    (office, since) = (signed_in("admin").open_tab("/"), checkpoint())
    office.click("People")
    office.type("Their name", "ann")
    office.type("Their email", "ann@example.com")
    office.type("Their role", "director")
    office.click("Invite")

    ann = accept_invitation("ann", since)
    expect ann.send(Server.account.me()).role is :director
    office.click("Change ann@example.com")
    office.click("Make them: Viewer")
    expect ann.send(Server.account.me()).role is :viewer
    office.click("Change ann@example.com")
    office.click("Disable the account")
    expect ann.send(Server.account.me()) fails e and e.kind is :signed_out
  })
}

test "an invitation that's withdrawn stops working, and its address can be invited again"
    with scenarios, test_tabs {
  play(() => {
    (admin, since) = (signed_in("admin"), checkpoint())
    admin.send(Server.people.invite("ann", "ann@example.com", :manager))
    code = mailed_code("ann", since)
    office = admin.open_tab("/people")
    office.click("Change ann@example.com")
    office.click("Withdraw the invitation")
    expect office.texts(css(".people > li small")) == ["admin@example.com"]
    expect anonymous().send(Server.reset.set_password(code, "a-password")) fails e
      and e.kind is :invalid

    expect invited("ann").0.send(Server.account.me()).role is :manager
  })
}

test "only an admin can invite someone, give a role or disable an account" with scenarios {
  play(() => {
    (ann, ann_id) = invited("ann", each(Role.viewer, Role.manager, Role.director))
    (_, bo_id) = invited("bo", :viewer)
    inviting = Server.people.invite("cy", "cy@example.com", :viewer)
    expect ann.send(inviting) fails e and e.kind is :forbidden
    expect ann.send(Server.people.list()) fails e and e.kind is :forbidden
    for id in [ann_id, bo_id] {
      expect ann.send(Server.people.set_role(id, :director)) fails e and e.kind is :forbidden
      expect ann.send(Server.people.set_disabled(id, true)) fails e and e.kind is :forbidden
    }
  })
}

test "an admin can disable another, even the first, but not themselves" with scenarios {
  play(() => {
    ((ann, ann_id), first) = (invited("ann", :admin), signed_in("admin"))
    ann.send(Server.people.set_disabled(id_of(ann, "admin"), true))
    expect first.send(Server.people.list()) fails e and e.kind is :signed_out
    expect ann.send(Server.people.set_disabled(ann_id, true)) fails e and e.kind is :forbidden
  })
}
