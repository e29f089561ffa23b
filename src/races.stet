// The races, and their results on corrected time.
import fields
import server/backend { User }
import ../share/measures { figure, Finish, Miles }
import ../share/scoring
import ./access
import ./account
import ./state { Race, Starter, State }

pub data Summary {
  key id: Text,
  name: Text,
  season: Text,
  start: Moment,
  distance: Miles,
  starters: Int,
  winners: Text,
}

pub Summary is fields.Fields

// A boat that didn't finish has no place and no corrected time.
pub data Placing {
  key boat_id: Text,
  boat: Text,
  division: Text,
  handicap: Int,
  finish: Finish,
  corrected: Int?,
  place: Int?,
}

pub Placing is fields.Fields

// `taken_off` has the name and handicap of each boat that a correction has removed.
pub data Results {
  summary: Summary,
  placings: List<Placing>,
  taken_off: List<Text>,
  may_edit: Bool,
}

// `boats` has each one's name and handicap.
pub data Deleted {
  key id: Text,
  name: Text,
  start: Moment,
  boats: Text,
  deleted_by: Text,
  deleted_at: Moment,
}

pub Deleted is fields.Fields

export query list(_user: User, db: State) -> List<Summary> {
  db.races.all().map(row => summary(db, row.key(), row.value()))
}

export query results(user: User, db: State, id: Text) -> Results {
  race = access.race(db, id)
  Results {
    summary: summary(db, id, race),
    placings: placings(db, race),
    taken_off: race.taken_off.map(entry => starter_text(db, db.starter(entry))),
    may_edit: access.may_change_race(db, user.role, race),
  }
}

export query deleted(_user: User, db: State) -> List<Deleted> {
  db.deleted_races.all().map(row => {
    record = row.value()
    listed = record.starters.map(starter => starter_text(db, starter))
      + record.taken_off.map(starter => "{starter_text(db, starter)} (taken off earlier)")
    Deleted {
      id: row.key(),
      name: record.name,
      start: record.start,
      boats: listed.join(", "),
      deleted_by: account.name_on_record(db, record.deleted_by),
      deleted_at: record.deleted_at,
    }
  })
}

fn starter_text(db: State, starter: Starter) -> Text {
  "{starter.boat.shown(db.boats.get(starter.boat.id)?.name)} {figure(starter.handicap)}"
}

fn summary(db: State, id: Str, race: Race) -> Summary {
  best = race.entries.filter_map(entry => race.corrected_time(entry)).min()
  winners = race.entries.filter(entry => best is not none and race.corrected_time(entry) == best)
  Summary {
    id,
    name: race.name,
    season: db.season(race.season).name,
    start: race.start,
    distance: race.distance,
    starters: race.entries.size,
    winners: winners.map(entry => db.boat(entry.boat_id).name).join(", "),
  }
}

// The winner comes first, and those who didn't finish come last.
fn placings(db: State, race: Race) -> List<Placing> {
  times = race.entries.filter_map(entry => race.corrected_time(entry))
  all = race.entries.map(entry => {
    (boat, corrected) = (db.boat(entry.boat_id), race.corrected_time(entry))
    Placing {
      boat_id: entry.boat_id,
      boat: boat.name,
      division: db.shown_division(entry.division, boat),
      handicap: entry.handicap,
      finish: entry.finish,
      corrected,
      place: corrected.map(time => scoring.place(time, times)),
    }
  })

  all.sorted_by(placing => (placing.place else times.size + 1, placing.boat[..]))
}
