// The records that every member can read, and nobody can alter.
part of state

// A person or a boat, under the name that it had at the time, since both can be renamed.
pub data Named { id: Text, name: Text }

// ## Deleted races

pub data Starter { boat: Named, handicap: Int }

// `taken_off` has the boats that corrections had removed, so that a race can't be emptied first.
pub data DeletedRace {
  season: Int,
  name: Text,
  start: Moment,
  starters: List<Starter>,
  taken_off: List<Starter>,
  deleted_by: Named,
  deleted_at: Moment,
}
