// What no change may do, worded from the brief and not from the rules. Each harm compares the State
// before and after a change, and rules.stet ends by proving it of every one. soundness.stet has
// what must stay true of all the rows.
part of state

// ## Votes and decisions

// Whether this change saved or altered no vote by someone who has been in a division that the
// appealed boat has been in.
spec fn has_no_vote_from_rival(before: State, after: State) -> Bool {
  every key: (Text, Text) {
    if not identical(after.votes.row(key), before.votes.row(key)) {
      before.appeals.row(key.0) is some(appeal)
        and before.boats.has(appeal.boat_id)
        and not before.have_shared_division(key.1, appeal.boat_id)
    }
  }
}

// Whether this change saved or altered no vote before the owners had had their days or were ready,
// or once voting had closed.
spec fn has_no_untimely_vote(before: State, after: State, now: Moment) -> Bool {
  every key: (Text, Text) {
    if not identical(after.votes.row(key), before.votes.row(key)) {
      before.appeals.row(key.0) is some(appeal)
        and before.seasons.row(appeal.season) is some(season)
        and appeal.has_heard_owners(season.rules, now)
        and not appeal.is_past_close(season.rules, now)
    }
  }
}

// Whether each adjustment that this change made went no further than more than half of its appeal's
// whole panel had voted to go.
spec fn moves_nothing_by_silence(before: State, after: State) -> Bool {
  every id: Text {
    if after.boats.row(id) is some(boat) {
      every made in boat.adjustments {
        (before.boats.row(id) is some(was) and was.adjustments.has(made))
          or (before.appeals.row(made.appeal_id) is some(appeal)
            and appeal.boat_id == id
            and is_backed(
              made.change,
              after.votes,
              private_rows.read_as(made.appeal_id),
              before.panel_of(appeal),
            ))
      }
    }
  }
}

// ## Those with a stake

// Whether any date that this change set, moved or cleared was on an appeal that hadn't ended, and
// the user was an admin with no stake in it.
spec fn leaves_dates_to_neutral_admins(
  before: State,
  after: State,
  user_id: Str,
  rank: Int,
  now: Moment,
) -> Bool {
  every id: Text {
    if after.appeals.row(id)?.deferral != before.appeals.row(id)?.deferral {
      rank >= Role.admin.rank()
        and before.appeals.row(id) is some(appeal)
        and not before.has_stake(appeal, user_id)
        and appeal.outcome is :pending
        and appeal.season == before.current_season
        and before.seasons.row(appeal.season) is some(season)
        and not appeal.is_past_close(season.rules, now)
    }
  }
}

// Whether everyone is still on the panel of each open appeal in which this user had a stake.
pub spec fn takes_nobody_off_for_gain(before: State, after: State, user_id: Text) -> Bool {
  every id: Text {
    if before.appeals.row(id) is some(appeal)
        and before.is_open(appeal)
        and after.is_open(appeal)
        and before.has_stake(appeal, user_id) {
      every person_id in before.panel_of(appeal) { after.panel_of(appeal).has(person_id) }
    }
  }
}

// Whether each boat still has the same owners, unless this user was free to change them.
spec fn lets_no_rival_pick_owners(before: State, after: State, user_id: Str) -> Bool {
  every id: Text {
    if before.boats.row(id) is some(was) and after.boats.row(id) is some(now) {
      has_same_people(was.owner_ids, now.owner_ids) or before.may_pick_owners(user_id, id)
    }
  }
}

// Once a season has had a race, no change undoes that, or that a person or a boat has been in a
// division. So from then on, "has been in" covers every moment.
spec fn forgets_no_rival(before: State, after: State) -> Bool {
  if before.has_had_race() and after.current_season == before.current_season {
    after.has_had_race() and every id: Text {
      every division_id: Text {
        (if before.sailor_has_been_in(id, division_id) {
          after.sailor_has_been_in(id, division_id)
        })
          and (if before.boat_has_been_in(id, division_id) {
            after.boat_has_been_in(id, division_id)
          })
      }
    }
  }
}

// Rivals are known by their accounts, and a name lasts just as long as its account. So this says
// that nobody who has been in a division since the first race can come back as someone new.
spec fn removes_no_rival(before: State, after: State) -> Bool {
  every id: Text {
    if before.has_had_race()
        and any division_id: Text { before.sailor_has_been_in(id, division_id) } {
      before.names.row(id) is none or after.names.row(id) is not none
    }
  }
}

// ## Panels' records

// Whether all that this change did to an open appeal's panel is in a new row of its record.
spec fn changes_no_panel_unseen(before: State, after: State, user_id: Text, now: Moment) -> Bool {
  every id: Text {
    if before.appeals.row(id) is some(appeal) and before.is_open(appeal) and after.is_open(appeal) {
      has_same_people(before.panel_of(appeal), after.panel_of(appeal)) or any key: (Text, Int) {
        key.0 == id
          and before.panel_changes.row(key) is none
          and after.panel_changes.row(key) is some(change)
          and change.tells(before.panel_of(appeal), after.panel_of(appeal), user_id, now)
      }
    }
  }
}

// Whether all that was on the panels' records still is.
spec fn keeps_all(earlier: PanelChanges, later: PanelChanges) -> Bool {
  every key: (Text, Int) {
    earlier.row(key) is none or later.row(key) == earlier.row(key)
  }
}

// ## Races

// Whether each race that this change removed is on the record as it stood, with who did it and
// when, and all that was on the record still is.
spec fn loses_no_race_unseen(before: State, after: State, user_id: Str, now: Moment) -> Bool {
  every id: Text {
    (before.deleted_races.row(id) is none
        or after.deleted_races.row(id) == before.deleted_races.row(id))
      and if before.races.row(id) is some(race) and after.races.row(id) is none {
        after.deleted_races.row(id) is some(record)
          and (record.season, record.name, record.start) == (race.season, race.name, race.start)
          and lists_handicaps(record.starters, race.entries)
          and lists_handicaps(record.taken_off, race.taken_off)
          and record.deleted_by.id == user_id
          and record.deleted_at == now
      }
  }
}

spec fn lists_handicaps(starters: [Starter], entries: [Entry]) -> Bool {
  starters.size == entries.size and every i, entry in entries {
    starters[i].boat.id == entry.boat_id and starters[i].handicap == entry.handicap
  }
}

// Whether this change saved no finish that hasn't happened yet.
spec fn saves_only_past_finishes(before: State, after: State, now: Moment) -> Bool {
  every id: Text {
    if after.races.row(id) is some(race) and not identical(before.races.row(id), some(race)) {
      every entry in race.entries { entry.is_over_by(now, race.start) }
    }
  }
}
