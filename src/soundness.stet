// What must stay true of all the rows, worded from the brief and not from the rules. Each of these
// seven holds of a new club, and rules.stet ends by proving that every change keeps it so.
part of state

pub proof fn new_club_is_sound() {
  claim State {}.has_no_double_appeal()
  claim State {}.misses_no_close()
  claim State {}.is_within_caps()
  claim State {}.holds_adjustments_to_dates()
  claim State {}.has_no_double_entry()
  claim State {}.has_no_race_out_of_season()
  claim State {}.shows_handicaps_as_sailed()
}

// ## Appeals

// A boat has at most one open appeal.
spec fn State.has_no_double_appeal(self) -> Bool {
  every first_id: Text {
    every second_id: Text {
      if @appeals.row(first_id) is some(first)
          and @appeals.row(second_id) is some(second)
          and first.outcome is :pending
          and second.outcome is :pending
          and first.boat_id == second.boat_id
          and first.season == second.season {
        first_id == second_id
      }
    }
  }
}

// From the moment that an open appeal's voting closes, it has an alarm that's due.
spec fn State.misses_no_close(self) -> Bool {
  every id: Text {
    if @appeals.row(id) is some(appeal) and appeal.season >= @current_season {
      appeal.season == @current_season
        and @seasons.row(appeal.season) is some(season)
        and every now: Moment {
          if appeal.outcome is :pending and appeal.is_past_close(season.rules, now) {
            @alarms.row(id) is some(alarm) and alarm.at <= now
          }
        }
    }
  }
}

// ## Adjustments

// Every boat is within the cap of every season that it was adjusted in, as that cap stands now. The
// adjustment's appeal is what keeps an admin from lowering it.
spec fn State.is_within_caps(self) -> Bool {
  every id: Text {
    if @boats.row(id) is some(boat) {
      every made in boat.adjustments {
        @appeals.row(made.appeal_id)?.season == made.season
          and @seasons.row(made.season) is some(season)
          and total(boat.adjustments.filter(it => it.season == made.season)).abs()
            <= season.rules.cap
      }
    }
  }
}

// No adjustment that changes a handicap is for a start at or before its appeal's date. That appeal
// has been decided, so its date is final.
spec fn State.holds_adjustments_to_dates(self) -> Bool {
  every id: Text {
    if @boats.row(id) is some(boat) {
      every made in boat.adjustments {
        @appeals.row(made.appeal_id) is some(appeal)
          and appeal.outcome is :decided(_)
          and if appeal.deferral is some(date) { made.change == 0 or made.at >= date.until }
      }
    }
  }
}

// ## Races

// No boat is listed twice in a race, or is in two with the same start, which would count twice
// toward the minimum.
spec fn State.has_no_double_entry(self) -> Bool {
  every id: Text {
    if @races.row(id) is some(race) { @is_entered_once(id, race) }
  }
}

// No season has a race that was sailed before it opened, as its opening now stands.
spec fn State.has_no_race_out_of_season(self) -> Bool {
  every id: Text {
    if @races.row(id) is some(race) {
      @seasons.row(race.season) is some(season)
        and if season.rules.opening is some(opening) { opening <= race.start }
    }
  }
}

// Every race has the handicaps that were in force at its start, as that start now reads.
spec fn State.shows_handicaps_as_sailed(self) -> Bool {
  every id: Text {
    if @races.row(id) is some(race) { @is_as_sailed(race) }
  }
}

// The one above is only kept while this holds too. No race is saved before its start, so this is
// only false once the server's clock has been set back.
spec fn State.has_no_race_after(self, now: Moment) -> Bool {
  every id: Text {
    if @races.row(id) is some(race) { race.start <= now }
  }
}

// ## What follows from them

// A race is only saved as it was sailed. This says that its handicaps then have nothing from any
// appeal whose date is at or after its start.
pub proof fn no_race_is_adjusted_early(db: State, race: Race, entry: Entry, boat: Boat) {
  require db.holds_adjustments_to_dates() and db.is_as_sailed(race)
  require race.entries.has(entry) and db.boats.row(entry.boat_id) == boat
  claim entry.handicap
    == boat.first_handicap + total(boat.adjustments.filter(made => {
      made.at < race.start and not db.is_dated_from(made.appeal_id, race.start)
    }))
}

spec fn State.is_dated_from(self, appeal_id: Str, start: Moment) -> Bool {
  @appeals.row(appeal_id)?.deferral is some(date) and start <= date.until
}
