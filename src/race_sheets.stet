// How a race officer enters a race, corrects it or deletes it.
import calls { Edit, Seen }
import server/backend { Tx, User }
import ../share/measures { Distance, Finish, TypedFinish }
import ../share/scoring
import ./access
import ./state { Entry, Name, Race, State }

// A boat that didn't start has no finish. There are no handicaps here, since the server knows them.
pub data Line { key boat_id: Text, finish: TypedFinish? = none }
pub data Sheet { name: Name, start: Moment, distance: Distance, lines: List<Line> = [] }
pub data EditedRace { id: Text, sheet: Sheet }

// A boat as a sheet's form lists it.
pub data Boat { key id: Text, name: Text, sail_number: Text, division: Text, is_retired: Bool }

// The sheet also has a blank line for each boat that could be added.
fn Sheet.new(db: State, race: Race) -> Sheet {
  var lines = List<Line>()
  for row in db.boats.all() {
    finish = race.entry_of(row.key()).map(entry => TypedFinish(entry.finish))
    if finish is not none or not row.value().is_retired {
      lines.push(Line { boat_id: row.key(), finish })
    }
  }

  Sheet { name: race.name, start: race.start, distance: race.distance, lines }
}

export query blank_lines(user: User, db: State) -> List<Line> {
  access.check_officer(user.role)
  _ = access.current_season(db)
  db.boats.all()
    .keys()
    .filter(id => db.boats.get(id)?.is_retired == false)
    .map(id => Line { boat_id: id })
}

// Every boat, for a new sheet or for correcting a race. One that's in that race is under the
// division that the race recorded.
export query fleet(user: User, db: State, race_id: Text?) -> List<Boat> {
  access.check_officer(user.role)
  var recorded = Map<Text, Text>()
  if race_id is some(id) {
    for entry in access.race_to_change(db, id).entries {
      if entry.division is some(name) { recorded[entry.boat_id] = name }
    }
  }

  db.boats.all().map(row => {
    boat = row.value()
    Boat {
      id: row.key(),
      name: boat.name,
      sail_number: boat.sail_number,
      division: db.shown_division(recorded.get(row.key()), boat),
      is_retired: boat.is_retired,
    }
  })
}

export query to_edit(user: User, db: State, id: Text) -> EditedRace {
  access.check_officer(user.role)
  EditedRace { id, sheet: Sheet(db, access.race_to_change(db, id)) }
}

export mutation add(_user: User, edit db: State, edit tx: Tx, sheet: Sheet) -> Text {
  access.check_officer(tx.role)
  id = tx.new_id()
  db.races.insert(id, race_from(db, id, sheet, [], tx.now))
  id
}

export mutation update(
  _user: User,
  edit db: State,
  edit tx: Tx,
  id: Text,
  change: Edit<Sheet>,
) -> Sheet {
  access.check_officer(tx.role)
  saved = access.race_to_change(db, id)
  race = race_from(db, id, change.over(Sheet(db, saved)), saved.ever_entered(), tx.now)
  check_handicaps_are_kept(race, saved)
  db.races.put(id, race)
  Sheet(db, race)
}

fn check_handicaps_are_kept(race: Race, saved: Race) {
  if race.keeps_handicaps_of(saved) { return }
  if race.start == saved.start
      and saved.taken_off.any(was => race.entry_of(was.boat_id) is not none) {
    fail calls.invalid("A boat can only be put back under the handicap that it had in this race.")
  }

  fail calls.invalid(
    "A handicap was different at that time, and a finished race keeps the ones it was sailed under.",
    field: "start",
  )
}

export mutation delete(_user: User, edit db: State, edit tx: Tx, seen: Seen<EditedRace>) {
  access.check_officer(tx.role)
  id = seen.value.id
  race = access.race_to_change(db, id)
  seen.check_unchanged(EditedRace { id, sheet: Sheet(db, race) })
  db.deleted_races.insert(id, db.record_of_deleting(race, tx.user_id, tx.now))
  db.races.remove(id)
}

// `earlier` has every entry that this race has had, so it's empty for a new one. Each of those
// boats keeps its division, and is remembered as taken off if it's no longer on the sheet.
fn race_from(db: State, id: Str, sheet: Sheet, earlier: [Entry], now: Moment) -> Race {
  claim if succeeds {
    result.season == db.current_season and db.has_handicaps_at_start(result)
  }

  claim if succeeds { is_copied(sheet, result) and result.start <= now }
  claim if succeeds {
    db.seasons.row(result.season) is some(season) and not season.opens_after(result.start)
  }

  claim if succeeds { db.is_entered_once(id, result) and db.is_as_sailed(result) }
  claim if succeeds {
    every entry in result.entries { entry.is_over_by(now, result.start) }
  }

  claim if succeeds {
    every entry in result.ever_entered() { db.has_true_division(entry, earlier) }
  }

  current = access.current_season(db)
  if sheet.start > now {
    fail calls.invalid(
      "That's in the future. Enter a race once it has been sailed.",
      field: "start",
    )
  }

  if sheet.start < Moment.epoch() { fail calls.invalid("Check the year.", field: "start") }
  if current.opens_after(sheet.start) {
    fail calls.invalid("That's before this season opened.", field: "start")
  }

  var entries = List<Entry>()
  for position, line in sheet.lines {
    invariant entries.map(it => (it.boat_id, it.finish)) == typed_on(sheet.lines[..position])
    invariant every it in entries {
      db.boats.row(it.boat_id) is some(boat) and it.handicap == boat.handicap_at(sheet.start)
    }

    typed = line.finish else continue
    boat = access.boat(db, line.boat_id)
    saved = earlier.first_where(it => it.boat_id == line.boat_id)
    entry = Entry {
      boat_id: line.boat_id,
      handicap: boat.handicap_at(sheet.start),
      finish: typed.finish,
      division: if saved is some(was) { was.division } else { db.division_name(boat) },
    }

    if problem_with(db, id, sheet, entry, now) is some(problem) {
      fail calls.invalid("{boat.name} {problem}", field: "lines[{position}].finish")
    }

    entries.push(entry)
  }

  if entries.is_empty() { fail calls.invalid("Enter a result for at least one boat.") }
  Race {
    season: db.current_season,
    name: sheet.name,
    start: sheet.start,
    distance: sheet.distance,
    taken_off: earlier.filter(was => not entries.any(it => it.boat_id == was.boat_id)),
    entries,
  }
}

// Whether a race has the sheet's course, and just the finishes that were typed on it.
spec fn is_copied(sheet: Sheet, race: Race) -> Bool {
  race.name == sheet.name
    and race.start == sheet.start
    and race.distance == sheet.distance
    and race.entries.map(entry => (entry.boat_id, entry.finish)) == typed_on(sheet.lines)
}

spec fn typed_on(lines: [Line]) -> [(Text, Finish)] {
  lines.filter_map(line => if line.finish is some(typed) {
    some((line.boat_id, typed.finish))
  } else {
    none
  })
}

// Returns the rest of a sentence that begins with the boat's name.
fn problem_with(db: State, race_id: Str, sheet: Sheet, entry: Entry, now: Moment) -> Text? {
  claim if result is none {
    sheet.lines.count(line => line.boat_id == entry.boat_id) <= 1
      and db.is_free_at(sheet.start, entry.boat_id, race_id)
      and entry.is_over_by(now, sheet.start)
  }

  if sheet.lines.count(line => line.boat_id == entry.boat_id) > 1 { return "is listed twice." }

  if entry.finish is :finished(elapsed)
      and (elapsed == 0 or scoring.corrected_time(elapsed, entry.handicap, sheet.distance) <= 0) {
    return "can't have sailed that far in so short a time."
  }

  if entry.finish is :finished(elapsed) and sheet.start.ms() > now.ms() - 1000 * elapsed {
    return "can't have finished yet. Give its elapsed time, and not the time of day."
  }

  // A race that was entered twice would count twice toward an appeal.
  for row in db.races.all_with_key(it => it.boat, entry.boat_id) {
    if row.key() != race_id and row.read(race => race.start) == sheet.start {
      return "is already in {row.value().name}, which has the same start."
    }
  }

  none
}
