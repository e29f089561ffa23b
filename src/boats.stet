// The fleet: each boat, who sails it, and its handicap.
import calls { Edit, Seen }
import fields
import server/backend { Now, Tx, User }
import ../share/measures { Handicap }
import ./access
import ./account
import ./evidence
import ./panel_changes
import ./state { Design, Name, SailNumber, State }

// What a race officer enters.
pub data Details {
  name: Name,
  sail_number: SailNumber,
  design: Design = "",
  division_id: Text,
  first_handicap: Handicap,
  owner_ids: List<Text> = [],
  crew_ids: List<Text> = [],
  is_retired: Bool = false,
}

// The handicap that a decided adjustment will give a boat, for races that start after `from`.
pub data Coming { handicap: Int, from: Moment }

pub Coming is fields.Fields

// A boat as every screen shows it. `handicap` is the one that's in force.
pub data Boat {
  key id: Text,
  name: Text,
  sail_number: Text,
  design: Text,
  division: Text,
  owners: Text,
  crew: Text,
  handicap: Int,
  coming: Coming?,
  is_retired: Bool,
}

pub Boat is fields.Fields

// A boat, with how many races count for it this season and the adjustment that they suggest.
pub data Standing { boat: Boat, races: Int, suggestion: Int? }

pub Standing is fields.Fields

pub data EditedBoat { id: Text, details: Details, has_raced: Bool }

// The rule about rivals rests on a boat's division, owners and crew.
spec fn Details.describes(self, boat: state.Boat) -> Bool {
  (boat.name, boat.sail_number, boat.design) == (@name, @sail_number, @design)
    and (boat.division_id, boat.owner_ids, boat.crew_ids) == (@division_id, @owner_ids, @crew_ids)
    and (boat.first_handicap, boat.is_retired) == (@first_handicap, @is_retired)
}

fn Details.new(boat: state.Boat) -> Details {
  claim result.describes(boat)

  Details {
    name: boat.name,
    sail_number: boat.sail_number,
    design: boat.design,
    division_id: boat.division_id,
    first_handicap: boat.first_handicap,
    owner_ids: boat.owner_ids,
    crew_ids: boat.crew_ids,
    is_retired: boat.is_retired,
  }
}

fn Details.to_save(self, adjustments: List<state.Adjustment>) -> state.Boat {
  state.Boat {
    name: @name,
    sail_number: @sail_number,
    design: @design,
    division_id: @division_id,
    first_handicap: @first_handicap,
    owner_ids: @owner_ids,
    crew_ids: @crew_ids,
    is_retired: @is_retired,
    adjustments,
  }
}

pub fn shown(db: State, id: Str, boat: state.Boat, now: Moment) -> Boat {
  Boat {
    id,
    name: boat.name,
    sail_number: boat.sail_number,
    design: boat.design,
    division: db.division_name(boat),
    owners: account.names_of(db, boat.owner_ids).join(", "),
    crew: account.names_of(db, boat.crew_ids).join(", "),
    handicap: boat.handicap_in_force(now),
    coming: boat.waits_until(now).map(from => Coming { handicap: boat.handicap(), from }),
    is_retired: boat.is_retired,
  }
}

export query list(_user: User, db: State, now: Now) -> List<Boat> {
  db.boats.all().map(row => shown(db, row.key(), row.value(), now))
}

export query standings(_user: User, db: State, now: Now) -> List<Standing> {
  db.boats.all().map(row => standing(db, row.key(), row.value(), now))
}

pub fn standing(db: State, id: Str, boat: state.Boat, now: Moment) -> Standing {
  found = evidence.current(db, id, boat)
  Standing {
    boat: shown(db, id, boat, now),
    races: found?.findings.size else 0,
    suggestion: found?.suggestion,
  }
}

export query one(_user: User, db: State, now: Now, id: Text) -> Boat {
  shown(db, id, access.boat(db, id), now)
}

export query to_edit(user: User, db: State, id: Text) -> EditedBoat {
  access.check_officer(user.role)
  EditedBoat { id, details: Details(access.boat(db, id)), has_raced: db.has_raced(id) }
}

export mutation add(_user: User, edit db: State, edit tx: Tx, details: Details) -> Text {
  claim if succeeds {
    db.boats.row(result) is some(saved) and details.describes(saved)
  }

  access.check_officer(tx.role)
  id = tx.new_id()
  check_details(db, id, details)
  before = copy db
  db.boats.insert(id, details.to_save([]))
  panel_changes.review(before, edit db, edit tx)
  id
}

export mutation update(
  _user: User,
  edit db: State,
  edit tx: Tx,
  id: Text,
  change: Edit<Details>,
) -> Details {
  claim if succeeds {
    (old db).boats.row(id) is some(was) and change.over(Details(was)) == result
  }

  claim if succeeds { db.boats.row(id) is some(saved) and result.describes(saved) }

  access.check_officer(tx.role)
  boat = access.boat(db, id)
  details = change.over(Details(boat))
  access.check_owners_change(db, tx.user_id, id, boat, details.owner_ids)
  check_details(db, id, details)
  if details.first_handicap != boat.first_handicap and db.has_raced(id) {
    fail calls.invalid(
      "{boat.name} has raced, so only an appeal can change its handicap.",
      field: "first_handicap",
    )
  }

  before = copy db
  db.note_division(id, boat, tx.now)
  db.boats.put(id, details.to_save(boat.adjustments))
  panel_changes.review(before, edit db, edit tx)
  details
}

export mutation delete(_user: User, edit db: State, edit tx: Tx, seen: Seen<EditedBoat>) {
  access.check_officer(tx.role)
  id = seen.value.id
  boat = access.boat(db, id)
  if db.has_raced(id) {
    fail calls.invalid("{boat.name} has raced, so it stays in the results. Retire it instead.")
  }

  seen.check_unchanged(EditedBoat { id, details: Details(boat), has_raced: false })
  before = copy db
  db.note_division(id, boat, tx.now)
  db.boats.remove(id)
  panel_changes.review(before, edit db, edit tx)
}

fn check_details(db: State, id: Str, details: Details) {
  if not db.divisions.has(details.division_id) {
    fail calls.invalid("Choose one of the club's divisions.", field: "division_id")
  }

  sail_key = state.unique_key(details.sail_number)
  if db.boats.find(it => it.sail_number, sail_key) is some((holder_id, holder))
      and holder_id != id {
    fail calls.invalid("{holder.name} already has that sail number.", field: "sail_number")
  }

  sailors = details.owner_ids + details.crew_ids
  if not sailors.all(person_id => db.names.has(person_id)) {
    fail calls.invalid("One of those people is no longer a member.")
  }

  if Set.of(sailors).size < sailors.size {
    fail calls.invalid("List each person once, as an owner or as crew.")
  }
}
