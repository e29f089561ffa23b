// A club of two boats, in which an admin and a race officer are rivals of the boat that's appealed.
import ../share/measures { TypedFinish }
import ./boats { Details }
import ./club { details, february, summer }
import ./race_sheets { Line, Sheet }
import ./sailors { Sailor, first_admin, sailor }
import ./seasons { Settings }
import ./appeals
import ./divisions

// Tern and Gull are in Sport, both at 100, and Cruiser is empty. Ann owns Tern. Rex, an admin, owns
// Gull, and Oz, a race officer, is its crew. Admin doesn't sail. The committee is Bo, Cy, Di and
// Ed. In the one race, Tern took 1:01:00 and Gull 1:00:00 over 5 miles, which implies 112 for Tern.
pub data TwoBoats {
  admin: Sailor,
  ann: Sailor,
  rex: Sailor,
  oz: Sailor,
  bo: Sailor,
  cy: Sailor,
  di: Sailor,
  ed: Sailor,
  flo: Sailor,
  gus: Sailor,
  sport: Text,
  cruiser: Text,
  tern: Text,
  gull: Text,
  race: Text = "",
}

pub const spring = Settings { ..summer, name: "Spring", min_races: 1, smallest_panel: 3 }
pub const timed = Settings { ..spring, days_to_reply: 7, days_to_vote: 14, new_races: 2 }

pub fn set_up_two_boats(season: Settings = spring) -> TwoBoats {
  admin = first_admin()
  (ann, rex, oz) = (sailor("ann"), sailor("rex", :admin), sailor("oz", :officer))
  admin.start_season(season)
  (sport, cruiser) =
    (admin.send(Server.divisions.add("Sport")), admin.send(Server.divisions.add("Cruiser")))
  tern = Details { ..details("Tern", sport, 100), owner_ids: [ann.id] }
  gull = Details { ..details("Gull", sport, 100), owner_ids: [rex.id], crew_ids: [oz.id] }
  var club = TwoBoats {
    admin,
    ann,
    rex,
    oz,
    bo: sailor("bo"),
    cy: sailor("cy"),
    di: sailor("di"),
    ed: sailor("ed"),
    flo: sailor("flo"),
    gus: sailor("gus"),
    sport,
    cruiser,
    tern: admin.add_boat(tern),
    gull: admin.add_boat(gull),
  }

  for member in [club.bo, club.cy, club.di, club.ed] { club.admin.seat(member) }
  club.race = club.sail_race(february(6))
  club
}

// Has Oz enter a race with the same times as the first, unless Tern's is given.
pub fn TwoBoats.sail_race(self, start: Moment, tern: Str = "1:01:00") -> Text {
  lines = [
    Line { boat_id: @tern, finish: TypedFinish.read(tern) },
    Line { boat_id: @gull, finish: TypedFinish.read("1:00:00") },
  ]

  @oz.enter_race(Sheet { name: "Opener", start, distance: 5, lines })
}

// The names of an appeal's panel, in alphabetical order.
pub fn TwoBoats.panel(self, appeal_id: Str) -> List<Text> {
  sitters = @ann.hearing(appeal_id).committee
  sitters.filter(it => it.conflict is none).map(it => it.name).sorted()
}

pub fn TwoBoats.why_aside(self, appeal_id: Str, member: Sailor) -> appeals.Conflict? {
  sitters = @ann.hearing(appeal_id).committee
  sitters.first_where(it => it.id == member.id)?.conflict
}
