// The record of deleted races.
import calls { Edit }
import test_tabs
import server/scenarios { kill, start, wait }
import ./club { february, rows }
import ./main { play }
import ./two_boats { set_up_two_boats, spring }
import ./seasons { Settings }
import ./account
import ./evidence
import ./races

with scenarios, test_tabs

test "a race can be entered again under other handicaps, and every member sees what it replaced" {
  play(() => {
    club = set_up_two_boats()
    wait(10m)
    club.oz.delete_race(club.race)
    expect club.ann.lodge(club.tern) fails e
      and e.message == "An appeal needs 1 race this season, and Tern has 0."

    wait(10m)
    club.oz.change_boat(club.gull, boat => boat.first_handicap = 160)
    _ = club.sail_race(february(6))
    found = club.ann.send(Server.evidence.for_boat(club.tern)) else panic("there's a season")
    expect found.findings.map(finding => finding.implied) == [172]

    kill()
    start([])
    tab = club.ann.open_tab("/races")
    expect tab.is_visible("Deleted races")
    expect rows(tab, "Deleted races")
      == ["Opener | Feb 6, 2027, 11:00 AM | Tern 100, Gull 100 | oz | Mar 1, 2027, 9:10 AM"]
  })
}

test "the record has a boat that was taken off first, and outlasts new names and the season" {
  play(() => {
    club = set_up_two_boats()
    club.oz.change_race(club.race, sheet => sheet.lines[1].finish = none)
    club.oz.change_boat(club.gull, boat => boat.first_handicap = 160)
    club.oz.delete_race(club.race)

    _ = club.oz.send(Server.account.rename(Edit.of("oz", "bo")))
    club.oz.change_boat(club.tern, boat => boat.name = "Skua")
    club.admin.start_season(spring)
    expect club.ann.send(Server.races.deleted()).map(it => "{it.boats}, by {it.deleted_by}")
      == ["Tern (now Skua) 100, Gull 100 (taken off earlier), by oz (now bo)"]
  })
}

test "a deleted race doesn't stop its boats from being deleted, or the opening from moving" {
  play(() => {
    club = set_up_two_boats()
    club.oz.delete_race(club.race)
    club.admin.delete_boat(club.gull)
    _ = club.admin.send(Server.seasons.update(1, Edit.of(spring, Settings {
      ..spring,
      opening: february(7),
    })))

    expect club.ann.send(Server.races.deleted()).map(it => it.boats) == ["Tern 100, Gull 100"]
  })
}

test "a boat that's taken off a race, in place of deleting it, still shows there with its handicap" {
  play(() => {
    club = set_up_two_boats()
    tab = club.ann.open_tab("/races/{club.race}")
    expect not tab.screen().contains("Taken off")
    club.oz.change_race(club.race, sheet => sheet.lines[1].finish = none)
    club.oz.change_boat(club.gull, boat => boat.first_handicap = 160)
    _ = club.sail_race(february(6) + 1m)

    tab.reload()
    expect tab.is_visible("Taken off by a correction, with their handicaps: Gull 100.")
  })
}
