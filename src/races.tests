import test_tabs { BrowserTab, css }
import server/scenarios { wait }
import ./club { details, february, rows, set_up_club }
import ./main { play }
import ./boats

with scenarios, test_tabs

fn fill_sheet(tab: BrowserTab) {
  tab.type("Race", "Opener")
  tab.type("Start", "2027-02-06T11:00")
  tab.type("Distance, in miles", "4.5")
  tab.type("Tern's time", "1:00:00")
  tab.type("Skua's time", "0:58:30")
  tab.type("Gannet's time", "1:02:15")
  tab.type("Puffin's time", "dnf")
}

test "a race officer enters a race, and it's scored on corrected time" {
  play(() => {
    tab = set_up_club().rory.open_tab("/races")
    expect tab.is_visible("No races have been entered yet.")
    tab.click("Enter a race")
    fill_sheet(tab)
    tab.click("Save results")

    // Over 4.5 miles, the allowances are 9:00 for Tern, 6:45 for Skua and 11:15 for Gannet.
    expect rows(tab, "Results") == [
      "1 Gannet | Sport | 150 | 1:02:15 | 0:51:00 | –",
      "1 Tern | Sport | 120 | 1:00:00 | 0:51:00 | –",
      "3 Skua | Sport | 90 | 0:58:30 | 0:51:45 | +0:00:45",
      "– Puffin | Cruiser | 180 | DNF | – | –",
    ]

    tab.click("Races")
    expect rows(tab, "Races")
      == ["Opener | Feb 6, 2027, 11:00 AM | Summer | Tern, Gannet | 4.50 | 4"]
  })
}

test "a wrong time is pointed out beside its boat, and the rest of the sheet stays" {
  play(() => {
    tab = set_up_club().rory.open_tab("/races/new")
    fill_sheet(tab)
    tab.type("Skua's time", "58:30")
    tab.click("Save results")
    expect tab.is_visible("This must be a time such as 1:23:45, or DNF or DSQ.")
    tab.type("Skua's time", "0:00:58")
    tab.click("Save results")
    expect tab.texts(css(".finishes .field-error"))
      == ["Skua can't have sailed that far in so short a time."]

    tab.reload()
    expect tab.value("Gannet's time") == "1:02:15"
  })
}

test "a sheet can still be saved if a boat with a time on it is deleted" {
  play(() => {
    club = set_up_club()
    tab = club.rory.open_tab("/races/new")
    fill_sheet(tab)
    club.admin.delete_boat(club.puffin)
    wait(20s)
    tab.click("Leave out the deleted boat")
    tab.click("Save results")
    expect tab.texts(css("tbody a")) == ["Gannet", "Tern", "Skua"]
  })
}

test "a boat that's added while a sheet is being typed can be given a time" {
  play(() => {
    club = set_up_club()
    tab = club.rory.open_tab("/races/new")
    fill_sheet(tab)
    _ = club.admin.add_boat(details("Petrel", club.sport, 100))
    tab.reload()
    tab.click("Continue here")
    tab.click("Add Petrel to this sheet")
    tab.type("Petrel's time", "0:58:00")
    tab.reload()
    tab.click("Save results")
    expect tab.texts(css("tbody a")) == ["Petrel", "Gannet", "Tern", "Skua", "Puffin"]
  })
}

type FleetChange = add | delete | retire | move
type FleetChanges = List<FleetChange> where it.size <= 3

test "whatever happens to the fleet meanwhile, a sheet saves a time for each boat" (
  changes: FleetChanges,
) {
  set_time_limit(2m)
  play(() => {
    club = set_up_club()
    tab = club.rory.open_tab("/races/new")
    fill_sheet(tab)
    for i, change in changes {
      id = [club.puffin, club.gannet, club.skua][i]
      match change {
        :add => _ = club.admin.add_boat(details("New {i}", club.sport, 100))
        :delete => club.admin.delete_boat(id)
        :retire => club.admin.change_boat(id, boat => boat.is_retired = true)
        :move => club.admin.change_boat(id, boat => boat.division_id = club.cruiser)
      }
    }

    wait(20s)
    if changes.has(:delete) { tab.click("Leave out the deleted boat") }
    for i, change in changes {
      if change is not :add { continue }
      tab.click("Add New {i} to this sheet")
      tab.type("New {i}'s time", "1:00:00")
    }

    tab.click("Save results")
    expect tab.texts(css("tbody a")).sorted()
      == club.admin.send(Server.boats.list()).map(boat => boat.name).sorted()
  })
}

test "a race is entered once, whatever the network does" {
  play(() => {
    club = set_up_club()
    tab = club.rory.open_tab("/races/new")
    fill_sheet(tab)
    tab.set_network(each(:lost_request(1), :lost_reply(1), :repeat(5s)))
    tab.click("Save results")
    wait(45s)
    expect club.admin.send(Server.races.list()).size == 1 and tab.is_visible("Edit results")
  })
}

test "two race officers correct different times, and both corrections stand" {
  play(() => {
    club = set_up_club()
    id = club.rory.enter_race(club.sheet("Opener", february(6), 5, [
      "1:01:00", "0:57:30", "1:03:30", "",
    ]))
    (rory, admin) =
      (club.rory.open_tab("/races/{id}/edit"), club.admin.open_tab("/races/{id}/edit"))
    rory.type("Tern's time", "DSQ")
    admin.type("Puffin's time", "1:04:00")
    admin.click("Save results")
    rory.click("Save results")
    expect rory.address() == "/races/{id}/edit"  // He's shown the other change first.
    rory.click("Save results")
    expect rory.texts(css("tbody a")) == ["Puffin", "Skua", "Gannet", "Tern"]
  })
}

test "a race officer deletes a race, which a member can only read" {
  play(() => {
    club = set_up_club()
    id = club.rory.enter_race(club.sheet("Opener", february(6), 5, ["1:01:00", "", "", ""]))
    ann = club.ann.open_tab("/races/{id}")
    expect ann.is_visible("Tern") and not ann.is_visible("Edit results")
    ann.visit("/races/{id}/edit")
    expect ann.is_visible("Only a race officer can do that.")

    rory = club.rory.open_tab("/races/{id}/edit")
    rory.click("Delete race")
    rory.click("Delete")
    expect rory.is_visible("No races have been entered yet.")
  })
}
