// Who is a boat's rival, and who has a stake in its appeal.
part of state

// ## Who is in a division today

// The owners and crew of every boat in a division. Someone on two of them is listed twice.
pub fn State.sailors_in(self, division_id: Str) -> List<Text> {
  claim every id: Text {
    if @boats.row(id) is some(boat) and boat.division_id == division_id {
      every sailor in boat.owner_ids + boat.crew_ids { result.has(sailor) }
    }
  }

  claim every sailor in result { @sails_in(sailor, division_id) }

  @boats
    .all_with_key(it => it.division, division_id)
    .values()
    .flat_map(boat => boat.owner_ids + boat.crew_ids)
}

fn State.sails_in(self, person_id: Str, division_id: Str) -> Bool {
  claim result == (any id: Text {
    @boats.row(id) is some(boat)
      and boat.division_id == division_id
      and (boat.owner_ids.has(person_id) or boat.crew_ids.has(person_id))
  })

  @boats
    .all_with_key(it => it.division, division_id)
    .values()
    .any(boat => boat.has_aboard(person_id))
}

// ## Who has been in one this season
// A boat's row says where it and its people are now, so they're only noted here when that row is
// about to change.

// By season, person or boat, and division. A row says that they were in it at that time, which was
// after the season's first race had been entered. Those who are still in it may have no row.
pub type PastDivisions = store.Table<(Int, Text, Text), Moment>

// Whether this season's first race has been entered. Deleting it doesn't undo this. An appeal shows
// that there was one, even if it was deleted before that was recorded.
pub fn State.is_after_first_race(self) -> Bool {
  claim result == @has_had_race()

  @races.count_by(it => it.season, @current_season) > 0
    or @has_had_appeal(@current_season)
    or @deleted_races.all().values().any(race => race.season == @current_season)
}

// Call this before a boat is changed or removed.
pub fn State.note_division(edit self, boat_id: Str, boat: Boat, now: Moment) {
  if not @is_after_first_race() { return }
  note(edit @past_boats, @current_season, [boat_id], boat.division_id, now)
  note(edit @past_sailors, @current_season, boat.owner_ids + boat.crew_ids, boat.division_id, now)
}

fn note(edit past: PastDivisions, season: Int, ids: [Text], division_id: Str, now: Moment) {
  claim every key: (Int, Text, Text) {
    past.row(key)
      == if key.0 == season and ids.has(key.1) and key.2 == division_id {
        some(now)
      } else {
        (old past).row(key)
      }
  }

  for id in ids { past.put((season, id, division_id), now) }
}

// The divisions that are noted for a person or a boat in a season.
fn noted_divisions(past: PastDivisions, season: Int, id: Str) -> List<Text> {
  claim every division_id: Text {
    result.has(division_id) == past.has((season, id, division_id))
  }

  past.all().under((season, id)).keys().map(key => key.2)
}

// Whether someone has been listed aboard a boat since the season's first race was entered. An open
// appeal can know of a listing from before those were noted.
pub fn State.was_listed_since_first_race(self, person_id: Str) -> Bool {
  @is_after_first_race()
    and (not noted_divisions(@past_sailors, @current_season, person_id).is_empty()
      or @boats.all().values().any(boat => boat.has_aboard(person_id))
      or @open_appeals().any(((_, appeal)) => appeal.rivals_when_lodged.has(person_id)))
}

// ## Rivals and stakes

// They needn't have been in the division at the same time.
pub fn State.is_rival(self, person_id: Str, boat_id: Str) -> Bool {
  claim result == @have_shared_division(person_id, boat_id)

  divisions = noted_divisions(@past_boats, @current_season, boat_id) + [@boat(boat_id).division_id]
  divisions.any(division_id => {
    @past_sailors.has((@current_season, person_id, division_id))
      or @sails_in(person_id, division_id)
  })
}

// The divisions that someone has been in, and the boats outside those that they're a rival of.
pub data Rivalries { division_ids: List<Text>, other_boat_ids: List<Text> }

// `fleet` is every boat, so that a caller who asks about many people reads them once.
pub fn State.rivalries_of(self, person_id: Str, fleet: [(Text, Boat)]) -> Rivalries {
  proved require identical(fleet, @boats.entries())
  claim every id: Text {
    result.division_ids.has(id) == @sailor_has_been_in(person_id, id)
  }

  claim every id: Text {
    result.other_boat_ids.has(id)
      == (@boats.row(id) is some(boat)
        and @have_shared_division(person_id, id)
        and not @sailor_has_been_in(person_id, boat.division_id))
  }

  divisions = fleet.filter(it => it.1.has_aboard(person_id)).map(it => it.1.division_id)
    + noted_divisions(@past_sailors, @current_season, person_id)
  elsewhere = fleet.filter(((id, boat)) => {
    not divisions.has(boat.division_id)
      and divisions.any(division_id => @past_boats.has((@current_season, id, division_id)))
  })

  Rivalries { division_ids: divisions, other_boat_ids: elsewhere.map(it => it.0) }
}

// Someone's stake in an appeal, or none if they have none. They needn't be on the committee.
pub fn State.stake(self, appeal: Appeal, person_id: Str) -> Conflict? {
  claim (result is not none) == @has_stake(appeal, person_id)

  // The reason that's given for standing aside is a true one.
  claim match result {
    some(:aboard) =>
      (@boat(appeal.boat_id).owner_ids + @boat(appeal.boat_id).crew_ids).has(person_id)
    some(:in_division) => @sails_in(person_id, @boat(appeal.boat_id).division_id)
    some(:was_in_division) => appeal.rivals_when_lodged.has(person_id)
    some(:shared_division) => @have_shared_division(person_id, appeal.boat_id)
    some(:appellant) => appeal.appellant_id == person_id
    some(:seated_late | :seated_themselves) => false
    none => true
  }

  boat = @boat(appeal.boat_id)
  is_rival = @is_rival(person_id, appeal.boat_id)
  if is_rival and @sails_in(person_id, boat.division_id) {
    return some(if boat.has_aboard(person_id) { :aboard } else { :in_division })
  }

  if appeal.rivals_when_lodged.has(person_id) { return some(:was_in_division) }
  if is_rival { return some(:shared_division) }
  if appeal.appellant_id == person_id { some(:appellant) } else { none }
}

// ## What the claims mean
// These are written from NOTES.md, and call none of the code above.

pub spec fn State.has_stake(self, appeal: Appeal, person_id: Str) -> Bool {
  person_id == appeal.appellant_id
    or appeal.rivals_when_lodged.has(person_id)
    or @have_shared_division(person_id, appeal.boat_id)
}

// Whether this user is free to change a boat's owners.
pub spec fn State.may_pick_owners(self, user_id: Str, boat_id: Str) -> Bool {
  not @has_had_race()
    or (@boats.row(boat_id) is some(boat) and boat.owner_ids.has(user_id))
    or (not @have_shared_division(user_id, boat_id) and every id: Text {
      if @appeals.row(id) is some(appeal) and appeal.boat_id == boat_id and @is_open(appeal) {
        not @has_stake(appeal, user_id)
      }
    })
}

spec fn State.have_shared_division(self, person_id: Str, boat_id: Str) -> Bool {
  any division_id: Text {
    @sailor_has_been_in(person_id, division_id) and @boat_has_been_in(boat_id, division_id)
  }
}

spec fn State.sailor_has_been_in(self, person_id: Str, division_id: Str) -> Bool {
  @past_sailors.row((@current_season, person_id, division_id)) is not none or any id: Text {
    @boats.row(id) is some(boat)
      and boat.division_id == division_id
      and (boat.owner_ids.has(person_id) or boat.crew_ids.has(person_id))
  }
}

spec fn State.boat_has_been_in(self, boat_id: Str, division_id: Str) -> Bool {
  @past_boats.row((@current_season, boat_id, division_id)) is not none
    or @boats.row(boat_id)?.division_id == division_id
}

// An appeal needs a race, so it shows that there was one even if that went unrecorded.
spec fn State.has_had_race(self) -> Bool {
  any id: Text {
    @races.row(id)?.season == @current_season
      or @deleted_races.row(id)?.season == @current_season
      or @appeals.row(id)?.season == @current_season
  }
}
