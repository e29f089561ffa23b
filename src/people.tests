import test_tabs { open_tab }
import server/scenarios { TestClient, anonymous, checkpoint }
import ./account { mailed_code, signed_in }
import ./club { set_up_club }
import ./main { play }
import ./people
import ./reset
import ./roles { Role }

// Returns someone whom the admin has invited, and their account's id.
pub fn invited(name: Str, role: Role = :member) -> (TestClient, Text) {
  (admin, since) = (signed_in("admin"), checkpoint())
  admin.send(Server.people.invite(name, "{name}@example.com", role))
  anonymous().send(Server.reset.set_password(mailed_code(name, since), "a-password"))
  (signed_in(name), id_of(admin, name))
}

fn id_of(staff: TestClient, name: Str) -> Text {
  everyone = staff.send(Server.people.list())
  copy (everyone.first_where(it => it.email == "{name}@example.com") else panic("not listed")).id
}

test "an admin invites a race officer, demotes them, and disables them" with scenarios, test_tabs {
  play(() => {
    (office, since) = (signed_in("admin").open_tab("/"), checkpoint())
    office.click("People")
    office.click("Invite someone")
    office.type("Their name", "ann")
    office.type("Their email", "ann@example.com")
    office.type("Their role", "Race officer")
    office.click("Invite")
    anonymous().send(Server.reset.set_password(mailed_code("ann", since), "a-password"))

    ann = signed_in("ann")
    expect ann.send(Server.people.list()).size == 2
    office.click("Change ann@example.com")
    office.click("Make member")
    expect ann.send(Server.people.list()) fails e and e.kind is :forbidden
    office.click("Change ann@example.com")
    office.click("Disable")
    expect ann.send(Server.people.list()) fails e and e.kind is :signed_out
  })
}

test "a race officer can't give a role, or change their equals or an admin" with scenarios {
  play(() => {
    ((ann, _), _) = (invited("ann", :officer), invited("bo", :officer))
    inviting = Server.people.invite("cy", "cy@example.com", :officer)
    expect ann.send(inviting) fails e and e.kind is :forbidden
    for person in ann.send(Server.people.list()) {
      expect ann.send(Server.people.set_disabled(person.id, true)) fails e and e.kind is :forbidden
    }
  })
}

test "an admin can disable another, even the first, but not themselves" with scenarios {
  play(() => {
    ((ann, ann_id), first) = (invited("ann", :admin), signed_in("admin"))
    ann.send(Server.people.set_disabled(id_of(ann, "admin"), true))
    expect first.send(Server.people.list()) fails e and e.kind is :signed_out
    expect ann.send(Server.people.set_disabled(ann_id, true)) fails e and e.kind is :forbidden
  })
}

test "withdrawing an invitation ends its link, and frees the address" with scenarios, test_tabs {
  play(() => {
    ((rory, _), since) = (invited("rory", :officer), checkpoint())
    rory.send(Server.people.invite("Ann", "ann@example.com", :member))
    code = mailed_code("ann", since)

    office = rory.open_tab("/people")
    office.click("Change ann@example.com")
    office.click("Withdraw invitation")
    expect not office.screen().contains("ann@example.com")
    expect rory.send(Server.people.list()).map(it => it.name) == ["Admin", "rory"]
    expect anonymous().send(Server.reset.set_password(code, "a-password")) fails e
      and e.code == "bad-link"
    expect invited("ann").0.send(Server.account.me()).name == "ann"
  })
}

test "an invitation can't be withdrawn once it's accepted, or while they're aboard" with scenarios {
  play(() => {
    club = set_up_club()
    expect club.admin.send(Server.people.withdraw(club.rory.id)) fails e and e.code == "in_use"

    club.admin.send(Server.people.invite("Bo", "bo@example.com", :member))
    bo_id = id_of(club.admin, "bo")
    club.change_boat(club.skua, boat => boat.crew_ids = [bo_id])
    expect club.admin.send(Server.people.withdraw(bo_id)) fails e
      and e.message == "They're listed aboard Skua. Take them off it first."
    expect id_of(club.admin, "bo") == bo_id

    club.change_boat(club.skua, boat => boat.crew_ids = [])
    club.admin.send(Server.people.withdraw(bo_id))
    expect club.change_boat(club.skua, boat => boat.crew_ids = [bo_id]) fails e
      and e.message == "One of those people is no longer a member."
  })
}

test "a race officer can't withdraw an admin's invitation, or send it again" with scenarios {
  play(() => {
    (admin, (rory, _)) = (signed_in("admin"), invited("rory", :officer))
    admin.send(Server.people.invite("Ann", "ann@example.com", :admin))
    expect rory.send(Server.people.withdraw(id_of(admin, "ann"))) fails e and e.kind is :forbidden
    expect rory.send(Server.people.invite("Ann", "ann@example.com", :member)) fails e
      and e.kind is :forbidden
  })
}
