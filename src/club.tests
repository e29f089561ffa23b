// A small club for the scenes, with figures that can be checked by hand.
import test_tabs { BrowserTab, css }
import time
import ../share/measures { Distance, TypedFinish }
import ./boats { Details }
import ./race_sheets { Line, Sheet }
import ./sailors { Sailor, first_admin, sailor }
import ./seasons { Settings }
import ./divisions

// Tern (120), Skua (90) and Gannet (150) are in Sport, and Puffin (180) is in Cruiser. Ann owns
// Tern, and Rory is the race officer. The cap is 12, and an appeal needs 3 races and a panel of 2.
pub data Club {
  admin: Sailor,
  rory: Sailor,
  ann: Sailor,
  sport: Text,
  cruiser: Text,
  tern: Text,
  skua: Text,
  gannet: Text,
  puffin: Text,
}

// Like a season from before there were timetables, this has no waits and no close.
pub const summer = Settings {
  name: "Summer",
  cap: 12,
  min_races: 3,
  smallest_panel: 2,
  days_to_reply: 0,
  days_to_vote: none,
  new_races: 0,
}

pub fn set_up_club() -> Club {
  (admin, rory, ann) = (first_admin(), sailor("rory", :officer), sailor("ann"))
  admin.start_season(summer)
  (sport, cruiser) =
    (admin.send(Server.divisions.add("Sport")), admin.send(Server.divisions.add("Cruiser")))
  tern = admin.add_boat(Details { ..details("Tern", sport, 120), owner_ids: [ann.id] })
  skua = admin.add_boat(details("Skua", sport, 90))
  gannet = admin.add_boat(details("Gannet", sport, 150))
  puffin = admin.add_boat(details("Puffin", cruiser, 180))
  Club { admin, rory, ann, sport, cruiser, tern, skua, gannet, puffin }
}

pub fn details(name: Str, division_id: Str, first_handicap: Int) -> Details {
  Details { name, sail_number: "GBR {name}", division_id, first_handicap }
}

// A scene begins on 1 March 2027.
pub fn february(day: Int) -> Moment {
  time.parse("2027-02-{day.zero_pad(2)}T11:00:00Z") else panic("that's a day in February")
}

// `finishes` are Tern's, Skua's, Gannet's and Puffin's, with "" for a boat that didn't start.
pub fn Club.sheet(self, name: Str, start: Moment, distance: Distance, finishes: [Str]) -> Sheet {
  var lines = List<Line>()
  for i, boat_id in [@tern, @skua, @gannet, @puffin] {
    lines.push(Line { boat_id, finish: TypedFinish.read(finishes[i]) })
  }

  Sheet { name, start, distance, lines }
}

// Enters three races out of order, and returns the id of the last. Their corrected times are:
//
//                  miles  Tern  Skua  Gannet  Puffin   Tern's implied handicap
//     Opener           5  3060  3000    3031           120 + (3060 − 3015.5) / 5 = 129
//     Harbour Cup     10  6000  5900    6050    6300   120 + (6000 − 6050) / 10 = 115
//     Long Race        4  2520  2400     DNF           120 + (2520 − 2400) / 4 = 150
pub fn Club.sail_three_races(self) -> Text {
  cup = @sheet("Harbour Cup", february(13), 10, ["2:00:00", "1:53:20", "2:05:50", "2:15:00"])
  _ = @rory.enter_race(cup)
  _ = @rory.enter_race(@sheet("Opener", february(6), 5, ["1:01:00", "0:57:30", "1:03:01", ""]))
  @rory.enter_race(@sheet("Long Race", february(20), 4, ["0:50:00", "0:46:00", "DNF", ""]))
}

// Each row of a table, with a bar between its cells.
pub fn rows(tab: BrowserTab, label: Str) -> List<Text> {
  table: Text = `table[aria-label="` + label + `"]`
  cells = tab.texts(css("{table} tbody :is(td, th)"))
  cells.chunks(tab.count(css("{table} thead th"))).map(row => row.join(" | "))
}

// Ann has appealed Tern's handicap, which its races would raise by 9. Bo, Cy and Di are the panel.
pub data Case { club: Club, id: Text, last_race: Text, bo: Sailor, cy: Sailor, di: Sailor }

pub fn set_up_case() -> Case {
  club = set_up_club()
  (bo, cy, di) = (sailor("bo"), sailor("cy"), sailor("di"))
  for member in [bo, cy, di] { club.admin.seat(member) }
  last_race = club.sail_three_races()
  Case { id: club.ann.lodge(club.tern), club, last_race, bo, cy, di }
}
