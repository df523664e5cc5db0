import test_tabs { open_tab }
import server/scenarios { TestClient, anonymous, checkpoint }
import ./account { joined, mailed_code, signed_in }
import ./main { play }
import ./people
import ./reset
import ./roles { Role }

// Returns someone whom the admin has invited, and their account's id.
pub fn invited(name: Str, role: Role = :member) -> (TestClient, Text) {
  (admin, since) = (signed_in("admin"), checkpoint())
  admin.send(Server.people.invite(name, "{name}@example.com", role))
  anonymous().send(Server.reset.set_password(mailed_code(name, since), "a-password"))
  (signed_in(name), id_of(admin, name))
}

fn id_of(staff: TestClient, name: Str) -> Text {
  everyone = staff.send(Server.people.list())
  copy (everyone.first_where(it => it.email == "{name}@example.com") else panic("not listed")).id
}

test "an admin invites someone as a leader, demotes them, and disables them"
    with scenarios, test_tabs {
  play(() => {
    (office, since) = (signed_in("admin").open_tab("/account"), checkpoint())
    office.click("People")
    office.type("Their name", "ann")
    office.type("Their email", "ann@example.com")
    office.type("Their role", "leader")
    office.click("Invite")
    anonymous().send(Server.reset.set_password(mailed_code("ann", since), "a-password"))

    ann = signed_in("ann")
    expect ann.send(Server.people.list()).size == 2
    office.click("Make ann@example.com member")
    expect ann.send(Server.people.list()) fails e and e.kind is :forbidden
    office.click("Disable ann@example.com")
    expect ann.send(Server.people.list()) fails e and e.kind is :signed_out
  })
}

test "a leader can't give a role, to a member or in an invitation" with scenarios {
  play(() => {
    ((lea, _), (_, di_id)) = (invited("lea", :leader), invited("di"))
    for role in [Role.leader, Role.admin] {
      expect lea.send(Server.people.set_role(di_id, role)) fails e and e.kind is :forbidden
      expect lea.send(Server.people.invite("cy", "cy@example.com", role)) fails e
        and e.kind is :forbidden
    }

    expect lea.send(Server.people.list()).first_where(it => it.id == di_id)?.role == :member
  })
}

test "a leader can't disable their equals or an admin" with scenarios {
  play(() => {
    ((ann, _), _) = (invited("ann", :leader), invited("bo", :leader))
    for person in ann.send(Server.people.list()) {
      expect ann.send(Server.people.set_disabled(person.id, true)) fails e and e.kind is :forbidden
    }
  })
}

test "an invitation that's withdrawn ends its link, and frees its address" with scenarios {
  play(() => {
    ((lea, _), since) = (invited("lea", :leader), checkpoint())
    lea.send(Server.people.invite("Cy", "cy@example.com", :member))
    code = mailed_code("cy", since)
    lea.send(Server.people.withdraw(id_of(lea, "cy")))
    expect lea.send(Server.people.list()).map(it => it.name).sorted() == ["Admin", "lea"]
    expect anonymous().send(Server.reset.set_password(code, "a-password")) fails e
      and e.message == "This link has been used or has expired."
    expect joined("cy").send(Server.account.me()).name == "cy"
  })
}

test "an admin can disable another, even the first, but not themselves" with scenarios {
  play(() => {
    ((ann, ann_id), first) = (invited("ann", :admin), signed_in("admin"))
    ann.send(Server.people.set_disabled(id_of(ann, "admin"), true))
    expect first.send(Server.people.list()) fails e and e.kind is :signed_out
    expect ann.send(Server.people.set_disabled(ann_id, true)) fails e and e.kind is :forbidden
  })
}
