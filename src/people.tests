import test_tabs { open_tab }
import server/scenarios { TestClient, anonymous, checkpoint }
import ./account { mailed_code, signed_in }
import ./main { play }
import ./people
import ./reset
import ./roles { Role }

// Returns someone whom the admin has invited, and their account's id.
pub fn invited(name: Str, role: Role = :production, mailbox: Str? = none) -> (TestClient, Text) {
  (admin, since, login) = (signed_in("admin"), checkpoint(), mailbox else name)
  admin.send(Server.people.invite(name, "{login}@example.com", role))
  anonymous().send(Server.reset.set_password(mailed_code(login, since), "a-password"))
  (signed_in(login), id_of(admin, login))
}

fn id_of(staff: TestClient, name: Str) -> Text {
  everyone = staff.send(Server.people.list())
  copy (everyone.first_where(it => it.email == "{name}@example.com") else panic("not listed")).id
}

test "an admin invites an engineer, makes them a reviewer, and disables them"
    with scenarios, test_tabs {
  play(() => {
    (office, since) = (signed_in("admin").open_tab("/"), checkpoint())
    office.click("People")
    office.type("Their name", "ann")
    office.type("Their email", "ann@example.com")
    office.type("Their role", "Engineer")
    office.click("Invite")
    anonymous().send(Server.reset.set_password(mailed_code("ann", since), "a-password"))

    ann = signed_in("ann")
    expect ann.send(Server.account.me()).duties == [:draw]
    office.click("Change ann@example.com")
    office.click(test_tabs.role(:menuitemradio, "Quality reviewer"))
    expect ann.send(Server.account.me()).duties == [:review, :close_earlier]
    office.click("Change ann@example.com")
    office.click("Disable")
    expect ann.send(Server.account.me()) fails e and e.kind is :signed_out
  })
}

test "only an admin can list people, invite them, give roles or disable anyone" with scenarios {
  play(() => {
    (ann, ann_id) = invited("ann", each(:production, :engineer, :reviewer))
    (_, bo_id) = invited("bo")
    inviting = Server.people.invite("cy", "cy@example.com", :production)
    expect ann.send(inviting) fails e and e.kind is :forbidden
    expect ann.send(Server.people.list()) fails e and e.kind is :forbidden
    for id in [ann_id, bo_id, id_of(signed_in("admin"), "admin")] {
      expect ann.send(Server.people.set_role(id, :reviewer)) fails e and e.kind is :forbidden
      expect ann.send(Server.people.set_disabled(id, true)) fails e and e.kind is :forbidden
    }
  })
}

test "an admin can disable another, even the first, but not themselves" with scenarios {
  play(() => {
    ((ann, ann_id), first) = (invited("ann", :admin), signed_in("admin"))
    ann.send(Server.people.set_disabled(id_of(ann, "admin"), true))
    expect first.send(Server.people.list()) fails e and e.kind is :signed_out
    expect ann.send(Server.people.set_disabled(ann_id, true)) fails e and e.kind is :forbidden
  })
}

test "an invitation can be withdrawn, which ends its link, but a member can't" with scenarios {
  play(() => {
    (admin, (_, bo_id), since) = (signed_in("admin"), invited("bo"), checkpoint())
    admin.send(Server.people.invite("ann", "ann@example.com", :reviewer))
    code = mailed_code("ann", since)
    admin.send(Server.people.withdraw(id_of(admin, "ann")))
    expect anonymous().send(Server.reset.set_password(code, "a-password")) fails e
      and e.code == "bad-link"
    expect admin.send(Server.people.withdraw(bo_id)) fails e and e.message.contains("in use")
    expect admin.send(Server.people.list()).map(person => person.name) == ["Admin", "bo"]
  })
}
