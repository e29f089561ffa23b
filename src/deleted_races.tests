// The record of deleted races.
import test_tabs
import server/scenarios { kill, start, wait }
import ./club { february, rows }
import ./main { play }
import ./two_boats { change_boat, delete_race, set_up_two_boats }
import ./evidence

with scenarios, test_tabs

test "a race can be entered again under other handicaps, and every member sees what it replaced" {
  play(() => {
    club = set_up_two_boats()
    wait(10m)
    delete_race(club.oz, club.race)
    expect club.ann.lodge(club.tern) fails e
      and e.message == "An appeal needs 1 race this season, and Tern has 0."

    wait(10m)
    change_boat(club.oz, club.gull, boat => boat.first_handicap = 160)
    _ = club.enter_race(february(6))
    found = club.ann.client.send(Server.evidence.for_boat(club.tern)) else panic("there's a season")
    expect found.findings.map(finding => finding.implied) == [172]

    kill()
    start([])
    tab = club.ann.client.open_tab("/races")
    expect tab.is_visible("Deleted races")
    expect rows(tab, "Deleted races")
      == ["Opener | Feb 6, 2027, 11:00 AM | Tern 100, Gull 100 | oz | Mar 1, 2027, 9:10 AM"]
  })
}
