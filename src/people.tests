import test_tabs
import server/scenarios { checkpoint }
import ./club { set_up_club }
import ./main { play }
import ./sailors { Invitee, Sailor, first_admin, mailed_code, sailor }
import ./two_boats { set_up_two_boats, timed }

test "an admin invites a race officer, demotes them, and disables them" with scenarios, test_tabs {
  play(() => {
    (office, since) = (first_admin().open_tab("/"), checkpoint())
    office.click("People")
    office.click("Invite someone")
    office.type("Their name", "ann")
    office.type("Their email", "ann@example.com")
    office.type("Their role", "Race officer")
    office.click("Invite")
    invited = first_admin().send(Server.people.list())[1]
    ann = Invitee { id: invited.id, login: "ann", code: mailed_code("ann", since) }.accept()

    expect ann.send(Server.people.list()).size == 2
    office.click("Change ann@example.com")
    office.click("Make member")
    expect ann.send(Server.people.list()) fails e and e.kind is :forbidden
    office.click("Change ann@example.com")
    office.click("Disable")
    expect ann.send(Server.people.list()) fails e and e.kind is :signed_out
  })
}

test "a race officer can't give a role, or change their equals or an admin" with scenarios {
  play(() => {
    (ann, _) = (sailor("ann", :officer), sailor("bo", :officer))
    expect ann.invite("cy", :officer) fails e and e.kind is :forbidden
    for person in ann.send(Server.people.list()) {
      expect ann.send(Server.people.set_disabled(person.id, true)) fails e and e.kind is :forbidden
    }
  })
}

// The addresses, up to the @, of those whom they have a menu for changing.
fn has_menus_for(staff: Sailor) -> List<Text> {
  tab = staff.open_tab("/people")
  logins = staff.send(Server.people.list()).map(it => Text(it.email.cut('@').0))
  logins.filter(login => tab.is_visible("Change {login}@example.com")).sorted()
}

test "a race officer is offered members who aren't seated, and an admin everyone else"
    with scenarios, test_tabs {
  play(() => {
    club = set_up_two_boats(timed)
    expect has_menus_for(club.oz) == ["ann", "flo", "gus"]
    expect has_menus_for(club.rex) == ["admin", "ann", "bo", "cy", "di", "ed", "flo", "gus", "oz"]
  })
}

test "an admin can disable another, even the first, but not themselves" with scenarios {
  play(() => {
    (ann, first) = (sailor("ann", :admin), first_admin())
    ann.send(Server.people.set_disabled(first.id, true))
    expect first.send(Server.people.list()) fails e and e.kind is :signed_out
    expect ann.send(Server.people.set_disabled(ann.id, true)) fails e and e.kind is :forbidden
  })
}

test "withdrawing an invitation ends its link, and frees the address" with scenarios, test_tabs {
  play(() => {
    rory = sailor("rory", :officer)
    ann = rory.invite("Ann")

    office = rory.open_tab("/people")
    office.click("Change ann@example.com")
    office.click("Withdraw invitation")
    expect not office.screen().contains("ann@example.com")
    expect rory.send(Server.people.list()).map(it => it.name) == ["Admin", "rory"]
    expect ann.accept() fails e and e.code == "bad-link"
    expect sailor("ann").send(Server.account.me()).name == "ann"
  })
}

test "an invitation can't be withdrawn once it's accepted, or while they're aboard" with scenarios {
  play(() => {
    club = set_up_club()
    expect club.admin.send(Server.people.withdraw(club.rory.id)) fails e and e.code == "in_use"

    bo_id = club.admin.invite("Bo").id
    club.admin.change_boat(club.skua, boat => boat.crew_ids = [bo_id])
    expect club.admin.send(Server.people.withdraw(bo_id)) fails e
      and e.message == "They're listed aboard Skua. Take them off it first."
    expect club.admin.send(Server.people.list())
      .any(it => (it.id, it.email) == (bo_id, "bo@example.com"))

    club.admin.change_boat(club.skua, boat => boat.crew_ids = [])
    club.admin.send(Server.people.withdraw(bo_id))
    expect club.admin.change_boat(club.skua, boat => boat.crew_ids = [bo_id]) fails e
      and e.message == "One of those people is no longer a member."
  })
}

test "a race officer can't withdraw an admin's invitation, or send it again" with scenarios {
  play(() => {
    (rory, ann) = (sailor("rory", :officer), first_admin().invite("Ann", :admin))
    expect rory.send(Server.people.withdraw(ann.id)) fails e and e.kind is :forbidden
    expect rory.invite("Ann") fails e and e.kind is :forbidden
  })
}
