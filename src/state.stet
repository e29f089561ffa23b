// What the server saves. Rows are held in memory, and each change is synced to a log on disk before
// the reply is sent. rules.stet has the rules that every change has to follow.
part rules

import unicode
import server/members
import server/saved_state
import server/store
import ../share/measures { Handicap }
import ./roles { Role }

// A form shows the message that follows each `where`.
pub type UserName = Text
  where not it.is_blank() and it.char_count() <= 100, "Enter a name of up to 100 characters."

pub type Name = Text
  where not it.is_blank() and it.char_count() <= 60, "Enter a name of up to 60 characters."

// Two names or sail numbers are the same if they differ only in case or spaces.
pub fn unique_key(name: Str) -> Text { unicode.name_key(name).replace(" ", "") }

// ## Seasons

pub type Cap = Int where 1 <= it <= 999, "Enter a whole number of seconds from 1 to 999."
pub type RaceCount = Int where 1 <= it <= 99, "Enter a number of races from 1 to 99."
pub type PanelSize = Int where 1 <= it <= 15, "Enter a number of people from 1 to 15."

pub data SeasonRules { cap: Cap, min_races: RaceCount, smallest_panel: PanelSize }
pub data Season { name: Name, rules: SeasonRules }

// ## Divisions

pub data Division { name: Name }
pub data DivisionIndexes { name: store.Index<Text> }

pub DivisionIndexes is store.Indexes<Text, Division> {
  fn add_keys(edit self, _id: Text, division: Division) {
    @name.add_unique(unique_key(division.name))
  }
}

// ## Boats

pub type SailNumber = Text
  where not it.is_blank() and it.char_count() <= 20, "Enter a sail number of up to 20 characters."

pub type Design = Text where it.char_count() <= 60, "Keep the design to 60 characters."

pub data Boat {
  name: Name,
  sail_number: SailNumber,
  design: Design = "",
  division_id: Text,
  first_handicap: Handicap,
  owner_ids: List<Text> = [],
  crew_ids: List<Text> = [],
  is_retired: Bool = false,
}

pub data BoatIndexes { sail_number: store.Index<Text>, division: store.Index<Text> }

pub BoatIndexes is store.Indexes<Text, Boat> {
  fn add_keys(edit self, _id: Text, boat: Boat) {
    @sail_number.add_unique(unique_key(boat.sail_number))
    @division.add(boat.division_id)
  }
}

pub fn Boat.has_aboard(self, person_id: Str) -> Bool {
  @owner_ids.has(person_id) or @crew_ids.has(person_id)
}

// ## The store

pub type State {
  // By user id. Show these to others, and not email addresses.
  pub names: store.Table<Text, UserName> = store.Table(),
  pub current_season: Int = 0,  // Seasons are numbered from 1.
  pub seasons: store.Table<Int, Season> = store.Table(),
  pub divisions: store.Table<Text, Division, store.InMemory, DivisionIndexes> = store.Table(),
  pub boats: store.Table<Text, Boat, store.InMemory, BoatIndexes> = store.Table(),
}

pub State is store.Tables

pub const database = saved_state.Database<State>.new()

// Users sign in with an email address that they've shown is theirs. Their session is in a cookie.
pub const store_options: saved_state.Options = saved_state.Options {
  members: members.Options {
    token_transport: :cookie,
    names: :confirmed_emails,
    top_role: Role.admin.rank(),  // So that an admin who leaves can be removed by another.
  },
}
