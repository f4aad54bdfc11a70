import test_tabs
import server/scenarios { TestClient, anonymous, checkpoint }
import ./account { mailed_code, signed_in }
import ./main { play }
import ./people
import ./reset
import ./roles { Role }
import ./testing/class { planned_class }

// Returns someone whom the admin has invited, and their account's id.
pub fn invited(name: Str, role: Role = :member) -> (TestClient, Text) {
  (admin, since) = (signed_in("admin"), checkpoint())
  admin.send(Server.people.invite(name, "{name}@example.com", role))
  anonymous().send(Server.reset.set_password(mailed_code(name, since), "a-password"))
  (signed_in(name), id_of(admin, name))
}

fn id_of(staff: TestClient, name: Str) -> Text {
  everyone = staff.send(Server.people.list())
  copy (everyone.first_where(it => it.email == "{name}@example.com") else panic("not listed")).id
}

test "an admin invites someone as staff, demotes them, and disables them"
    with scenarios, test_tabs {
  play(() => {
    (office, since) = (signed_in("admin").open_tab("/account"), checkpoint())
    office.click("People")
    office.type("Their name", "ann")
    office.type("Their email", "ann@example.com")
    office.type("Their role", "instructor")
    office.click("Invite")
    anonymous().send(Server.reset.set_password(mailed_code("ann", since), "a-password"))

    ann = signed_in("ann")
    expect ann.send(Server.people.list()).size == 2
    office.click("Make ann@example.com member")
    expect ann.send(Server.people.list()) fails e and e.kind is :forbidden
    office.click("Disable ann@example.com")
    expect ann.send(Server.people.list()) fails e and e.kind is :signed_out
  })
}

test "staff can't give a role, or change their equals or an admin" with scenarios {
  play(() => {
    ((ann, _), _) = (invited("ann", :instructor), invited("bo", :instructor))
    inviting = Server.people.invite("cy", "cy@example.com", :instructor)
    expect ann.send(inviting) fails e and e.kind is :forbidden
    for person in ann.send(Server.people.list()) {
      expect ann.send(Server.people.set_disabled(person.id, true)) fails e and e.kind is :forbidden
    }
  })
}

test "an admin can disable another, even the first, but not themselves" with scenarios {
  play(() => {
    ((ann, ann_id), first) = (invited("ann", :admin), signed_in("admin"))
    ann.send(Server.people.set_disabled(id_of(ann, "admin"), true))
    expect first.send(Server.people.list()) fails e and e.kind is :signed_out
    expect ann.send(Server.people.set_disabled(ann_id, true)) fails e and e.kind is :forbidden
  })
}

test "an instructor can't lock out a handler in another's session, or let one back in"
    with scenarios {
  play(() => {
    birch = planned_class()
    (ann, (rival, _)) = (birch.with_handler("ann", "Juniper"), invited("rival", :instructor))
    birch.start(1, birch.instructor, :all_empty)
    (disabling, enabling) =
      (Server.people.set_disabled(ann.id, true), Server.people.set_disabled(ann.id, false))
    expect rival.send(disabling) fails e and e.kind is :forbidden
    birch.call(1, ann, :clear)

    admin = signed_in("admin")
    admin.send(disabling)
    expect rival.send(enabling) fails e and e.kind is :forbidden
    expect rival.send(Server.people.list()).filter(it => it.is_disabled).map(it => it.name)
      == ["ann"]
    admin.send(enabling)
    expect signed_in("ann").send(Server.account.my_name()) == "ann"
  })
}

test "only an admin is offered Disable and Enable" with scenarios, test_tabs {
  play(() => {
    ((ines, _), _, (_, bo_id)) = (invited("ines", :instructor), invited("ann"), invited("bo"))
    admin = signed_in("admin")
    admin.send(Server.people.set_disabled(bo_id, true))
    (ines_tab, office) = (ines.open_tab("/people"), admin.open_tab("/people"))
    for button in ["Disable ann@example.com", "Enable bo@example.com"] {
      expect office.is_visible(button) and not ines_tab.is_visible(button)
    }
  })
}

test "an instructor can't let a disabled invitee back in by deleting them and inviting them again"
    with scenarios, test_tabs {
  play(() => {
    ((ines, _), admin) = (invited("ines", :instructor), signed_in("admin"))
    for name in ["ann", "bo"] {
      ines.send(Server.people.invite(name, "{name}@example.com", :member))
    }

    bo_id = id_of(admin, "bo")
    admin.send(Server.people.set_disabled(bo_id, true))
    expect ines.send(Server.people.withdraw(bo_id)) fails e and e.kind is :forbidden
    expect ines.send(Server.people.invite("bo", "bo@example.com", :member)) fails e
      and e.kind is :invalid

    tab = ines.open_tab("/people")
    expect not tab.is_visible("Delete bo@example.com")
    tab.click("Delete ann@example.com")
    admin.send(Server.people.withdraw(bo_id))
    expect admin.send(Server.people.list()).size == 2
  })
}
