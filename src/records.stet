// The records that every member can read, and nobody can alter.
part of state

// A person or a boat, under the name that it had at the time, since both can be renamed.
pub data Named { id: Text, name: Text }

// `today` is the name that it has now, or none if it's gone.
pub fn Named.shown(self, today: Text?) -> Text {
  if today is some(renamed) and renamed != @name { "{@name} (now {renamed})" } else { @name }
}

fn State.named_person(self, id: Str) -> Named { Named { id, name: @names.get(id) else "" } }

// ## Panels

// What one change to the committee or the fleet did to an open appeal's panel.
pub data PanelChange { left: List<Named>, joined: List<Named>, made_by: Named, made_at: Moment }

// ## Deleted races

pub data Starter { boat: Named, handicap: Int }

// `taken_off` has the boats that corrections had removed, so that a race can't be emptied first.
pub data DeletedRace {
  season: Int,
  name: Text,
  start: Moment,
  starters: List<Starter>,
  taken_off: List<Starter>,
  deleted_by: Named,
  deleted_at: Moment,
}

pub fn State.record_of_deleting(self, race: Race, user_id: Str, now: Moment) -> DeletedRace {
  DeletedRace {
    season: race.season,
    name: race.name,
    start: race.start,
    starters: race.entries.map(entry => @starter(entry)),
    taken_off: race.taken_off.map(entry => @starter(entry)),
    deleted_by: @named_person(user_id),
    deleted_at: now,
  }
}

// A boat that was taken off its only race may have been deleted since.
fn State.starter(self, entry: Entry) -> Starter {
  name = @boats.get(entry.boat_id)?.name else "A deleted boat"
  Starter { boat: Named { id: entry.boat_id, name }, handicap: entry.handicap }
}
