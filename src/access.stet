// Who may see and do what. Exports ask these functions, and don't test the user themselves. Every
// member may read the club's boats, races and appeals, so finding those takes no user.
import calls
import ./roles { Role }
import ./state { Boat, Division, Race, Season, State }

// ## Roles

pub fn is_officer(rank: Int) -> Bool { rank >= Role.officer.rank() }
pub fn is_admin(rank: Int) -> Bool { rank >= Role.admin.rank() }

pub fn check_officer(rank: Int) {
  if not is_officer(rank) { fail calls.forbidden("Only a race officer can do that.") }
}

pub fn check_admin(rank: Int) {
  if not is_admin(rank) { fail calls.forbidden("Only an admin can do that.") }
}

// ## Rows that every member may read

pub fn current_season(db: State) -> Season {
  db.seasons.get(db.current_season) else fail calls.invalid("An admin has to start a season first.")
}

pub fn division(db: State, id: Str) -> Division {
  db.divisions.get(id) else fail calls.not_found("That division has been deleted.")
}

pub fn boat(db: State, id: Str) -> Boat {
  db.boats.get(id) else fail calls.not_found("That boat has been deleted.")
}

pub fn race(db: State, id: Str) -> Race {
  db.races.get(id) else fail calls.not_found("That race has been deleted.")
}

pub fn race_to_change(db: State, id: Str) -> Race {
  saved = race(db, id)
  if saved.season != db.current_season {
    fail calls.forbidden("That race's season is over, so its results are final.")
  }

  saved
}
