import test_tabs { css, role }
import server/scenarios { wait }
import ./main { play }
import ./club { details, rows, set_up_club }
import ./sailors { sailor }
import ./two_boats { set_up_two_boats }
import ./divisions
import ./people

with scenarios

test "a race officer adds a boat with its owner, and then edits and deletes it" with test_tabs {
  play(() => {
    (rory, _) = (sailor("rory", :officer), sailor("ann"))
    _ = rory.send(Server.divisions.add("Sport"))
    tab = rory.open_tab("/boats")
    expect tab.is_visible("No boats have been entered yet.")
    tab.click("Add a boat")
    tab.type("Name", "Tern")
    tab.type("Sail number", "GBR 12")
    tab.type("Division", "Sport")
    tab.type("First handicap, in seconds per mile", "-6")
    tab.type("Owners", "an")
    tab.click(role(:option, "ann (ann@example.com)"))
    tab.click("Add boat")
    expect tab.is_visible("GBR 12 · Sport") and tab.is_visible("−6")

    tab.click("Edit")
    tab.type("Design", "J/105")
    tab.click("Save")
    tab.click("Boats")
    expect rows(tab, "Boats") == ["Tern GBR 12 · J/105 | Sport | ann | 0 | −6 | –"]

    tab.click("Tern")
    tab.click("Edit")
    tab.click("Delete boat")
    tab.click("Delete")
    expect tab.is_visible("No boats have been entered yet.")
  })
}

test "a boat keeps its whole crew, and the last of them stands aside" {
  play(() => {
    club = set_up_two_boats()
    crew_ids = [club.oz, club.flo, club.gus, club.bo].map(member => member.id)
    club.admin.change_boat(club.gull, boat => boat.crew_ids = crew_ids)
    expect club.ann.send(Server.boats.one(club.gull)).crew == "oz, flo, gus, bo"

    id = club.ann.lodge(club.tern)
    expect club.panel(id) == ["cy", "di", "ed"]
      and club.why_aside(id, club.bo) is some(:in_division)
  })
}

test "a boat's mistakes are explained" {
  play(() => {
    rory = sailor("rory", :officer)
    sport = rory.send(Server.divisions.add("Sport"))
    _ = rory.add_boat(details("Tern", sport, 90))
    skua = details("Skua", sport, 90)
    mistakes = [
      (Details { ..skua, sail_number: "gbrtern" }, "Tern already has that sail number."),
      (Details { ..skua, division_id: "gone" }, "Choose one of the club's divisions."),
      (Details { ..skua, crew_ids: ["gone"] }, "One of those people is no longer a member."),
      (
        Details { ..skua, owner_ids: [rory.id], crew_ids: [rory.id] },
        "List each person once, as an owner or as crew.",
      ),
    ]

    for (mistake, message) in mistakes {
      expect rory.add_boat(mistake) fails e and e.message == message
    }
  })
}

test "a boat's division and its people can't be deleted from under it" {
  play(() => {
    rory = sailor("rory", :officer)
    sport = rory.send(Server.divisions.add("Sport"))
    ann = rory.invite("Ann")
    _ = rory.add_boat(Details { ..details("Tern", sport, 90), crew_ids: [ann.id] })

    expect rory.send(Server.people.withdraw(ann.id)) fails e
      and e.message == "They're listed aboard Tern. Take them off it first."
    expect rory.delete_division(sport) fails e
      and e.message == "Sport still has boats. Move them to another division first."
  })
}

test "someone whose invitation is withdrawn after they're picked can be removed" with test_tabs {
  play(() => {
    club = set_up_club()
    jo = club.admin.invite("Jo")
    tab = club.rory.open_tab("/boats/{club.skua}/edit")
    tab.type("Crew", "jo")
    tab.click(role(:option, "Jo (jo@example.com)"))
    club.admin.send(Server.people.withdraw(jo.id))
    wait(20s)

    tab.click("Save")
    expect tab.is_visible("One of those people is no longer a member.")
    expect tab.is_visible("No longer a member")
    tab.press_in("Crew", "backspace")
    tab.click("Save")
    expect tab.address() == "/boats/{club.skua}"
  })
}

test "namesakes are told apart when a boat's people are picked" with test_tabs {
  play(() => {
    rory = sailor("rory", :officer)
    _ = rory.send(Server.divisions.add("Sport"))
    for address in ["jo@example.com", "jo2@example.com"] {
      rory.send(Server.people.invite("Jo Lee", address, :member))
    }

    tab = rory.open_tab("/boats/new")
    tab.type("Crew", "jo")
    expect tab.texts(css("[role=listbox] [role=option]"))
      == ["Jo Lee (jo@example.com)", "Jo Lee (jo2@example.com)"]
  })
}

test "namesakes are told apart even if one has a space that doesn't show" with test_tabs {
  play(() => {
    rory = sailor("rory", :officer)
    _ = rory.send(Server.divisions.add("Sport"))
    rory.send(Server.people.invite("Jo Lee", "jo@example.com", :member))
    rory.send(Server.people.invite(each("Jo Lee ", "Jo  Lee"), "jo2@example.com", :member))

    tab = rory.open_tab("/boats/new")
    tab.type("Crew", "jo")
    expect tab.texts(css("[role=listbox] [role=option]"))
      == ["Jo Lee (jo@example.com)", "Jo Lee (jo2@example.com)"]
  })
}

test "a pasted sail number or division name isn't taken for a new one" {
  play(() => {
    rory = sailor("rory", :officer)
    sport = rory.send(Server.divisions.add("Sport Boats"))
    _ = rory.add_boat(details("Tern", sport, 90))
    pasted = Details { ..details("Skua", sport, 90), sail_number: "GBR\u{a0}Tern" }
    expect rory.add_boat(pasted) fails e and e.message == "Tern already has that sail number."
    expect rory.send(Server.divisions.add("Sport\u{a0}Boats")) fails e
      and e.message == "There's already a division called Sport Boats."
  })
}
