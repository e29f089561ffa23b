// What must never be true of the club, worded from the brief and not from rules.stet. Each holds of
// a new club, and rules.stet ends by proving that every change keeps it so.
part of state

pub proof fn new_club_is_sound() {
  claim State {}.has_no_double_appeal()
  claim State {}.has_no_double_entry()
  claim State {}.is_within_caps()
  claim State {}.shows_handicaps_as_sailed()
  claim State {}.has_no_race_out_of_season()
  claim State {}.misses_no_close()
  claim State {}.holds_adjustments_to_dates()
}

spec fn State.has_no_double_appeal(self) -> Bool {
  every first_id: Text {
    every second_id: Text {
      if @appeals.row(first_id) is some(first)
          and @appeals.row(second_id) is some(second)
          and first.outcome is :pending
          and second.outcome is :pending
          and first.boat_id == second.boat_id
          and first.season == second.season {
        first_id == second_id
      }
    }
  }
}

// No boat is listed twice in a race, or is in two with the same start, which would count twice
// toward the minimum.
spec fn State.has_no_double_entry(self) -> Bool {
  every id: Text {
    if @races.row(id) is some(race) { @is_entered_once(id, race) }
  }
}

// No season has a race that was sailed before it opened, as its opening now stands.
spec fn State.has_no_race_out_of_season(self) -> Bool {
  every id: Text {
    if @races.row(id) is some(race) {
      @seasons.row(race.season) is some(season)
        and if season.rules.opening is some(opening) { opening <= race.start }
    }
  }
}

// Every race has the handicaps that were in force at its start, as that start now reads.
spec fn State.shows_handicaps_as_sailed(self) -> Bool {
  every id: Text {
    if @races.row(id) is some(race) { @is_as_sailed(race) }
  }
}

pub spec fn State.is_as_sailed(self, race: Race) -> Bool {
  every entry in race.entries {
    @boats.row(entry.boat_id) is some(boat)
      and entry.handicap
        == boat.first_handicap + total(boat.adjustments.filter(it => it.at < race.start))
  }
}

// No adjustment that changes a handicap is for a start at or before its appeal's date. That appeal
// has been decided, so its date is final.
spec fn State.holds_adjustments_to_dates(self) -> Bool {
  every id: Text {
    if @boats.row(id) is some(boat) {
      every made in boat.adjustments {
        @appeals.row(made.appeal_id) is some(appeal)
          and appeal.outcome is :decided(_)
          and if appeal.deferral is some(date) { made.change == 0 or made.at >= date.until }
      }
    }
  }
}

// A race is only saved as it was sailed. This says that its handicaps then have nothing from any
// appeal whose date is at or after its start.
pub proof fn no_race_is_adjusted_early(db: State, race: Race, entry: Entry, boat: Boat) {
  require db.holds_adjustments_to_dates() and db.is_as_sailed(race)
  require race.entries.has(entry) and db.boats.row(entry.boat_id) == boat
  claim entry.handicap
    == boat.first_handicap + total(boat.adjustments.filter(made => {
      made.at < race.start and not db.is_dated_from(made.appeal_id, race.start)
    }))
}

spec fn State.is_dated_from(self, appeal_id: Str, start: Moment) -> Bool {
  @appeals.row(appeal_id)?.deferral is some(date) and start <= date.until
}

// Whether any date that this change set, moved or cleared was on an appeal that hadn't ended, and
// the user was an admin with no stake in it.
spec fn leaves_dates_to_neutral_admins(
  before: State,
  after: State,
  user_id: Str,
  rank: Int,
  now: Moment,
) -> Bool {
  every id: Text {
    if after.appeals.row(id)?.deferral != before.appeals.row(id)?.deferral {
      rank >= Role.admin.rank()
        and before.appeals.row(id) is some(appeal)
        and not before.has_stake(appeal, user_id)
        and appeal.outcome is :pending
        and appeal.season == before.current_season
        and before.seasons.row(appeal.season) is some(season)
        and not appeal.is_past_close(season.rules, now)
    }
  }
}

// The rule about a race's handicaps looks at one correction. This says that two in a row, and so
// any number, can do nothing that one couldn't.
pub proof fn corrections_never_add_up(first: Race, second: Race, third: Race) {
  claim if second.keeps_handicaps_of(first) and third.keeps_handicaps_of(second) {
    third.keeps_handicaps_of(first)
  }
}

// No race is saved before its start, so this is only false once the server's clock has been set
// back.
spec fn State.has_no_race_after(self, now: Moment) -> Bool {
  every id: Text {
    if @races.row(id) is some(race) { race.start <= now }
  }
}

// Whether each race that this change removed is on the record as it stood, with who did it and
// when, and all that was on the record still is.
spec fn loses_no_race_unseen(before: State, after: State, user_id: Str, now: Moment) -> Bool {
  every id: Text {
    (before.deleted_races.row(id) is none
        or after.deleted_races.row(id) == before.deleted_races.row(id))
      and if before.races.row(id) is some(race) and after.races.row(id) is none {
        after.deleted_races.row(id) is some(record)
          and (record.season, record.name, record.start) == (race.season, race.name, race.start)
          and lists_handicaps(record.starters, race.entries)
          and lists_handicaps(record.taken_off, race.taken_off)
          and record.deleted_by.id == user_id
          and record.deleted_at == now
      }
  }
}

spec fn lists_handicaps(starters: [Starter], entries: [Entry]) -> Bool {
  starters.size == entries.size and every i, entry in entries {
    starters[i].boat.id == entry.boat_id and starters[i].handicap == entry.handicap
  }
}

// Whether this change saved no finish that hasn't happened yet.
spec fn saves_only_past_finishes(before: State, after: State, now: Moment) -> Bool {
  every id: Text {
    if after.races.row(id) is some(race) and not identical(before.races.row(id), some(race)) {
      every entry in race.entries { entry.is_over_by(now, race.start) }
    }
  }
}

pub spec fn Entry.is_over_by(self, now: Moment, start: Moment) -> Bool {
  if @finish is :finished(elapsed) { start.ms() + 1000 * elapsed <= now.ms() } else { true }
}

// Every boat is within the cap of every season that it was adjusted in, as that cap stands now. The
// adjustment's appeal is what keeps an admin from lowering it.
spec fn State.is_within_caps(self) -> Bool {
  every id: Text {
    if @boats.row(id) is some(boat) {
      every made in boat.adjustments {
        @appeals.row(made.appeal_id)?.season == made.season
          and @seasons.row(made.season) is some(season)
          and total(boat.adjustments.filter(it => it.season == made.season)).abs()
            <= season.rules.cap
      }
    }
  }
}

// Whether this change saved or altered no vote by someone who has been in a division that the
// appealed boat has been in.
spec fn has_no_vote_from_rival(before: State, after: State) -> Bool {
  every key: (Text, Text) {
    if not identical(after.votes.row(key), before.votes.row(key)) {
      before.appeals.row(key.0) is some(appeal)
        and before.boats.has(appeal.boat_id)
        and not before.have_shared_division(key.1, appeal.boat_id)
    }
  }
}

// Whether this change saved or altered no vote before the owners had had their days or were ready,
// or once voting had closed.
spec fn has_no_untimely_vote(before: State, after: State, now: Moment) -> Bool {
  every key: (Text, Text) {
    if not identical(after.votes.row(key), before.votes.row(key)) {
      before.appeals.row(key.0) is some(appeal)
        and before.seasons.row(appeal.season) is some(season)
        and appeal.has_heard_owners(season.rules, now)
        and not appeal.is_past_close(season.rules, now)
    }
  }
}

// Whether each adjustment that this change made went no further than more than half of its appeal's
// whole panel had voted to go.
spec fn moves_nothing_by_silence(before: State, after: State) -> Bool {
  every id: Text {
    if after.boats.row(id) is some(boat) {
      every made in boat.adjustments {
        (before.boats.row(id) is some(was) and was.adjustments.has(made))
          or (before.appeals.row(made.appeal_id) is some(appeal)
            and appeal.boat_id == id
            and is_backed(
              made.change,
              after.votes,
              private_rows.read_as(made.appeal_id),
              before.panel_of(appeal),
            ))
      }
    }
  }
}

spec fn is_backed(change: Int, votes: Votes, reader: Reader, panel: [Text]) -> Bool {
  figures = panel.filter_map(id => figure_from(votes, reader, id))
  (change <= 0 or 2 * figures.count(vote => vote >= change) > panel.size)
    and (change >= 0 or 2 * figures.count(vote => vote <= change) > panel.size)
}

// From the moment that an open appeal's voting closes, it has an alarm that's due.
spec fn State.misses_no_close(self) -> Bool {
  every id: Text {
    if @appeals.row(id) is some(appeal) and appeal.season >= @current_season {
      appeal.season == @current_season
        and @seasons.row(appeal.season) is some(season)
        and every now: Moment {
          if appeal.outcome is :pending and appeal.is_past_close(season.rules, now) {
            @alarms.row(id) is some(alarm) and alarm.at <= now
          }
        }
    }
  }
}

// Whether everyone is still on the panel of each open appeal in which this user had a stake.
pub spec fn takes_nobody_off_for_gain(before: State, after: State, user_id: Text) -> Bool {
  every id: Text {
    if before.appeals.row(id) is some(appeal)
        and before.is_open(appeal)
        and after.is_open(appeal)
        and before.has_stake(appeal, user_id) {
      every person_id in before.panel_of(appeal) { after.panel_of(appeal).has(person_id) }
    }
  }
}

// Whether each boat still has the same owners, unless this user was free to change them.
spec fn lets_no_rival_pick_owners(before: State, after: State, user_id: Str) -> Bool {
  every id: Text {
    if before.boats.row(id) is some(was) and after.boats.row(id) is some(now) {
      has_same_people(was.owner_ids, now.owner_ids) or before.may_pick_owners(user_id, id)
    }
  }
}

pub spec fn State.may_pick_owners(self, user_id: Str, boat_id: Str) -> Bool {
  not @has_had_race()
    or (@boats.row(boat_id) is some(boat) and boat.owner_ids.has(user_id))
    or (not @have_shared_division(user_id, boat_id) and every id: Text {
      if @appeals.row(id) is some(appeal) and appeal.boat_id == boat_id and @is_open(appeal) {
        not @has_stake(appeal, user_id)
      }
    })
}

// Whether all that this change did to an open appeal's panel is in a new row of its record.
spec fn changes_no_panel_unseen(before: State, after: State, user_id: Text, now: Moment) -> Bool {
  every id: Text {
    if before.appeals.row(id) is some(appeal) and before.is_open(appeal) and after.is_open(appeal) {
      has_same_people(before.panel_of(appeal), after.panel_of(appeal)) or any key: (Text, Int) {
        key.0 == id
          and before.panel_changes.row(key) is none
          and after.panel_changes.row(key) is some(change)
          and change.tells(before.panel_of(appeal), after.panel_of(appeal), user_id, now)
      }
    }
  }
}

pub spec fn has_same_people(earlier: [Text], later: [Text]) -> Bool {
  every id: Text { earlier.has(id) == later.has(id) }
}

spec fn PanelChange.tells(
  self,
  earlier: [Text],
  later: [Text],
  user_id: Text,
  now: Moment,
) -> Bool {
  @made_by.id == user_id and @made_at == now and every id: Text {
    @left.any(it => it.id == id) == (earlier.has(id) and not later.has(id))
      and @joined.any(it => it.id == id) == (later.has(id) and not earlier.has(id))
  }
}

spec fn keeps_all(earlier: PanelChanges, later: PanelChanges) -> Bool {
  every key: (Text, Int) {
    earlier.row(key) is none or later.row(key) == earlier.row(key)
  }
}

// Once a season has had a race, no change undoes that, or that a person or a boat has been in a
// division. So from then on, "has been in" covers every moment.
spec fn forgets_no_rival(before: State, after: State) -> Bool {
  if before.has_had_race() and after.current_season == before.current_season {
    after.has_had_race() and every id: Text {
      every division_id: Text {
        (if before.sailor_has_been_in(id, division_id) {
          after.sailor_has_been_in(id, division_id)
        })
          and (if before.boat_has_been_in(id, division_id) {
            after.boat_has_been_in(id, division_id)
          })
      }
    }
  }
}

// Rivals are known by their accounts, and a name lasts just as long as its account. So this says
// that nobody who has been in a division since the first race can come back as someone new.
spec fn removes_no_rival(before: State, after: State) -> Bool {
  every id: Text {
    if before.has_had_race()
        and any division_id: Text { before.sailor_has_been_in(id, division_id) } {
      before.names.row(id) is none or after.names.row(id) is not none
    }
  }
}
