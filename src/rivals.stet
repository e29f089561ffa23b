// Who has been in each division this season. A boat's row says where it and its people are now, so
// they're only noted here when that row is about to change.
part of state

// Deleting the race doesn't undo this. An appeal shows that there was one, even if it was deleted
// before that was recorded.
pub fn State.is_racing(self) -> Bool {
  claim result == @has_had_race()

  @races.count_by(it => it.season, @current_season) > 0
    or @has_had_appeal(@current_season)
    or @deleted_races.all().values().any(race => race.season == @current_season)
}

// Call this before a boat is changed or removed.
pub fn State.note_division(edit self, boat_id: Str, boat: Boat, now: Moment) {
  if not @is_racing() { return }
  note(edit @past_boats, @current_season, [boat_id], boat.division_id, now)
  note(edit @past_sailors, @current_season, boat.owner_ids + boat.crew_ids, boat.division_id, now)
}

fn note(edit past: PastDivisions, season: Int, ids: [Text], division_id: Str, now: Moment) {
  claim every key: (Int, Text, Text) {
    past.row(key)
      == if key.0 == season and ids.has(key.1) and key.2 == division_id {
        some(now)
      } else {
        (old past).row(key)
      }
  }

  for id in ids { past.put((season, id, division_id), now) }
}

// The divisions that are noted for a person or a boat in a season.
fn noted_divisions(past: PastDivisions, season: Int, id: Str) -> List<Text> {
  claim every division_id: Text {
    result.has(division_id) == past.has((season, id, division_id))
  }

  past.all().under((season, id)).keys().map(key => key.2)
}

// Whether someone has been listed aboard a boat since the season's first race was entered. An open
// appeal can know of a listing from before those were noted.
pub fn State.has_sailed(self, person_id: Str) -> Bool {
  @is_racing()
    and (not noted_divisions(@past_sailors, @current_season, person_id).is_empty()
      or @boats.all().values().any(boat => boat.has_aboard(person_id))
      or @open_appeals().any(((_, appeal)) => appeal.rivals_when_lodged.has(person_id)))
}

// They needn't have been in the division at the same time.
pub fn State.is_rival(self, person_id: Str, boat_id: Str) -> Bool {
  claim result == @have_shared_division(person_id, boat_id)

  divisions = noted_divisions(@past_boats, @current_season, boat_id) + [@boat(boat_id).division_id]
  divisions.any(division_id => {
    @past_sailors.has((@current_season, person_id, division_id))
      or @sails_in(person_id, division_id)
  })
}

// The divisions that someone has been in, and the boats outside those that they're a rival of.
// `fleet` is every boat, so that a caller who asks about many people reads them once.
pub fn State.rivals_of(self, person_id: Str, fleet: [(Text, Boat)]) -> (List<Text>, List<Text>) {
  proved require identical(fleet, @boats.entries())
  claim every id: Text { result.0.has(id) == @sailor_has_been_in(person_id, id) }
  claim every id: Text {
    result.1.has(id)
      == (@boats.row(id) is some(boat)
        and @have_shared_division(person_id, id)
        and not @sailor_has_been_in(person_id, boat.division_id))
  }

  divisions = fleet.filter(it => it.1.has_aboard(person_id)).map(it => it.1.division_id)
    + noted_divisions(@past_sailors, @current_season, person_id)
  elsewhere = fleet.filter(((id, boat)) => {
    not divisions.has(boat.division_id)
      and divisions.any(division_id => @past_boats.has((@current_season, id, division_id)))
  })

  (divisions, elsewhere.map(it => it.0))
}
