import test_tabs { css }
import server/scenarios
import ./club { details, set_up_club }
import ./main { play }
import ./sailors { sailor }
import ./two_boats { set_up_two_boats, timed }
import ./people

with scenarios

test "an admin chooses the committee, and everyone sees where each of them sails" with test_tabs {
  play(() => {
    (club, _) = (set_up_club(), sailor("cy"))
    club.admin.change_boat(club.skua, boat => boat.crew_ids = [club.ann.id])
    club.admin.change_boat(club.puffin, boat => boat.crew_ids = [club.ann.id])
    office = club.admin.open_tab("/people")
    for name in ["ann", "rory", "cy", "rory"] {
      office.click("{name}@example.com is on the committee")
    }

    tab = club.ann.open_tab("/club")
    expect tab.texts(css(".committee li strong")) == ["ann", "cy"]
    expect tab.texts(css(".committee li small"))
      == ["Stands aside for Cruiser and Sport", "Votes on every division"]
  })
}

// What the club's screen says of a committee member.
fn said_of(tab: test_tabs.BrowserTab, name: Str) -> Text {
  tab.visit("/club")
  position = tab.texts(css(".committee li strong")).find(name) else panic("they're seated")
  tab.texts(css(".committee li small"))[position]
}

test "the list names a member's rivals that have left their divisions" with test_tabs {
  play(() => {
    club = set_up_two_boats(timed)
    tab = club.admin.open_tab("/")
    club.oz.change_boat(club.gull, boat => boat.crew_ids.push(club.bo.id))
    club.oz.change_boat(club.gull, boat => boat.crew_ids = [club.oz.id])
    expect said_of(tab, "bo") == "Stands aside for Sport"
    expect said_of(tab, "cy") == "Votes on every division"

    club.oz.change_boat(club.tern, boat => boat.division_id = club.cruiser)
    expect said_of(tab, "bo") == "Stands aside for Sport and Tern"
    expect said_of(tab, "cy") == "Votes on every division"

    club.oz.change_boat(club.gull, boat => boat.division_id = club.cruiser)
    club.oz.delete_division(club.sport)
    expect said_of(tab, "bo") == "Stands aside for Gull and Tern"
    expect said_of(tab, "cy") == "Votes on every division"

    club.admin.start_season(timed)
    for name in ["bo", "cy"] { expect said_of(tab, name) == "Votes on every division" }
  })
}

test "a long list of rivals isn't cut off on a phone" with test_tabs {
  play(() => {
    club = set_up_two_boats(timed)
    club.oz.change_boat(club.gull, boat => boat.crew_ids.push(club.bo.id))
    for name in ["Guillemot", "Kittiwake", "Razorbill", "Shearwater", "Storm Petrel"] {
      id = club.oz.add_boat(details(name, club.sport, 100))
      club.oz.change_boat(id, boat => boat.division_id = club.cruiser)
    }

    tab = club.admin.open_tab("/club")
    tab.resize(360, 800)
    expect not tab.overflows_horizontally(css(".committee small", showing: "Storm Petrel"))
  })
}

test "a race officer can't change the committee, even by disabling someone" {
  play(() => {
    club = set_up_club()
    club.admin.seat(club.ann)
    expect club.rory.unseat(club.ann) fails e and e.message == "Only an admin can do that."
    expect club.rory.send(Server.people.set_disabled(club.ann.id, true)) fails e
      and e.message == "Only an admin can disable a committee member."
    expect club.admin.send(Server.committee.list()).size == 1
  })
}

test "only people who can sign in are on the committee" {
  play(() => {
    club = set_up_club()
    club.admin.seat(club.ann)
    club.admin.send(Server.people.set_disabled(club.ann.id, true))
    expect club.admin.send(Server.committee.list()).is_empty()

    cy = club.admin.invite("Cy")
    for id in [club.ann.id, cy.id] {
      expect club.admin.send(Server.committee.set_seat(id, true)) fails e
        and e.message == "Only someone who can sign in can join the committee."
    }
  })
}
