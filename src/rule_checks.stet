// What each rule in rules.stet means. Each function compares the State before and after a change.
part of state

// ## The club and its fleet

fn leaves_club_alone(before: State, after: State) -> Bool {
  after.current_season == before.current_season
    and after.seats_given == before.seats_given
    and after.seasons.all_changes(before.seasons, (_, _, _) => false)
    and after.committee.all_changes(before.committee, (_, _, _) => false)
}

// A decision may adjust a handicap, which has rules of its own.
fn leaves_fleet_alone(before: State, after: State) -> Bool {
  is_only_adjusted = after.boats.all_changes(before.boats, (_, old_boat, new_boat) => {
    old_boat is some(earlier)
      and new_boat is some(later)
      and later == Boat { ..earlier, adjustments: later.adjustments }
  })

  is_only_adjusted
    and after.divisions.all_changes(before.divisions, (_, _, _) => false)
    and after.races.all_changes(before.races, (_, _, _) => false)
}

fn boats_have_divisions(before: State, after: State) -> Bool {
  State { boats, divisions, .. } = after
  boats.all_new_values(before.boats, boat => boat.division_id, id => divisions.has(id))
    and divisions.all_changes(before.divisions, (id, _, _) => {
      divisions.has(id) or boats.count_by(it => it.division, id) == 0
    })
}

fn past_divisions_are_true(before: State, after: State) -> Bool {
  are_sailors_true = after.past_sailors.all_changes(
    before.past_sailors,
    ((season, id, division_id), _, noted) => {
      noted is not none
        and season == before.current_season
        and before.is_after_first_race()
        and before.sails_in(id, division_id)
    },
  )

  are_sailors_true
    and after.past_boats.all_changes(before.past_boats, ((season, id, division_id), _, noted) => {
      noted is not none
        and season == before.current_season
        and before.is_after_first_race()
        and before.boats.get(id)?.division_id == division_id
    })
}

fn seasons_go_forward(before: State, after: State) -> Bool {
  (was, now) = (before.current_season, after.current_season)
  (now == was or (now > was and now - 1 == was and after.seasons.has(now)))
    and after.seasons.all_changes(before.seasons, (number, _, new_season) => {
      number == now and new_season is not none
    })
}

// This also stops a race from being moved into another season, or added to one.
fn races_are_this_seasons(before: State, after: State) -> Bool {
  after.races.all_changes(before.races, (_, old_race, new_race) => {
    (old_race is none or old_race?.season == before.current_season)
      and (new_race is none or new_race?.season == before.current_season)
  })
}

fn races_follow_opening(before: State, after: State) -> Bool {
  starts_in_season = after.races.all_changes(before.races, (_, _, new_race) => {
    race = new_race else return true
    after.seasons.get(race.season) is some(season) and not season.opens_after(race.start)
  })

  starts_in_season
    and after.seasons.all_changes(before.seasons, (number, old_season, new_season) => {
      old_season is none
        or new_season is not some(season)
        or after.race_before_opening(number, season) is none
    })
}

fn deletions_are_recorded(before: State, after: State, user_id: Str, now: Moment) -> Bool {
  is_recorded = after.races.all_changes(before.races, (id, _, new_race) => {
    new_race is not none or after.deleted_races.has(id)
  })

  is_recorded
    and after.deleted_races.all_changes(before.deleted_races, (id, old_record, new_record) => {
      old_record is none
        and not after.races.has(id)
        and before.races.get(id) is some(race)
        and new_record == before.record_of_deleting(race, user_id, now)
    })
}

// A race that's entered in place of a deleted one counts as new.
fn races_keep_their_handicaps(before: State, after: State) -> Bool {
  after.races.all_changes(before.races, (_, old_race, new_race) => {
    race = new_race else return true
    before.has_handicaps_at_start(race)
      and (old_race is not some(earlier) or race.keeps_handicaps_of(earlier))
  })
}

fn races_keep_their_divisions(before: State, after: State) -> Bool {
  after.races.all_changes(before.races, (_, old_race, new_race) => {
    race = new_race else return true
    earlier = old_race?.ever_entered() else []
    race.ever_entered().all(entry => before.has_true_division(entry, earlier))
  })
}

// `earlier` has the entries that were in its race before, or had been taken off it.
pub fn State.has_true_division(self, entry: Entry, earlier: [Entry]) -> Bool {
  if earlier.any(was => was.boat_id == entry.boat_id) {
    return earlier.any(was => was.boat_id == entry.boat_id and was.division == entry.division)
  }

  @boats.get(entry.boat_id) is some(boat)
    and entry.division == @divisions.get(boat.division_id)?.name
}

fn boats_keep_their_first_handicaps(before: State, after: State) -> Bool {
  after.boats.all_changes(before.boats, (id, old_boat, new_boat) => {
    old_boat is none
      or not before.has_raced(id)
      or new_boat?.first_handicap == old_boat?.first_handicap
  })
}

fn seasons_keep_their_rules(before: State, after: State) -> Bool {
  after.seasons.all_changes(before.seasons, (number, old_season, new_season) => {
    old_season is none
      or not before.has_had_appeal(number)
      or new_season?.rules == old_season?.rules
  })
}

// ## Appeals and votes

fn seats_are_numbered(before: State, after: State, user_id: Str) -> Bool {
  after.seats_given >= before.seats_given
    and after.committee.all_changes(before.committee, (id, old_seat, new_seat) => {
      seat = new_seat else return true
      old_seat is none
        and before.seats_given < seat.number <= after.seats_given
        and seat.is_self_given == (id == user_id)
    })
}

fn appeals_come_from_owners(before: State, after: State, user_id: Str, now: Moment) -> Bool {
  after.appeals.all_changes(before.appeals, (_, old_appeal, new_appeal) => {
    if old_appeal is not none { return true }
    new_appeal is some(appeal)
      and appeal.appellant_id == user_id
      and before.is_owner(user_id)
      and before.is_open(appeal)
      and appeal.lodged_at == now
      and appeal.reply == ""
      and appeal.ready.is_empty()
      and appeal.deferral is none
      and appeal.seats_given == before.seats_given
      and before.boats.get(appeal.boat_id) is some(boat)
      and appeal.rivals_when_lodged == before.sailors_in(boat.division_id)
      and appeal.owners_when_lodged == boat.owner_ids
      and appeal.division_when_lodged == before.division_name(boat)
  })
}

fn appeals_are_fairly_amended(before: State, after: State, user_id: Str) -> Bool {
  after.appeals.all_changes(before.appeals, (id, old_appeal, new_appeal) => {
    earlier = old_appeal else return true
    later = new_appeal else return false
    may_withdraw = earlier.appellant_id == user_id and before.votes.count_under(id) == 0
    before.is_open(earlier)
      and later == Appeal {
        ..earlier,
        reply: later.reply,
        ready: later.ready,
        deferral: later.deferral,
        outcome: later.outcome,
      }
      and (later.reply == earlier.reply or before.boat(earlier.boat_id).owner_ids.has(user_id))
      and (later.outcome is not :withdrawn or may_withdraw)
  })
}

fn owners_say_when_ready(before: State, after: State, user_id: Text, now: Moment) -> Bool {
  after.appeals.all_changes(before.appeals, (_, old_appeal, new_appeal) => {
    (some(earlier), some(later)) = (old_appeal, new_appeal) else return true
    later.ready == earlier.ready
      or (later.ready == earlier.ready + [Ready { person_id: user_id, at: now }]
        and earlier.awaited().has(user_id)
        and before.stage(earlier, now) is :reply(_))
  })
}

fn dates_come_from_admins(before: State, after: State, user_id: Str, rank: Int) -> Bool {
  after.appeals.all_changes(before.appeals, (_, old_appeal, new_appeal) => {
    (some(earlier), some(later)) = (old_appeal, new_appeal) else return true
    if later.deferral == earlier.deferral { return true }
    rank >= Role.admin.rank()
      and before.stake(earlier, user_id) is none
      and later.outcome is :pending
      and (later.deferral is not some(date)
        or (earlier.may_wait_until(date.until) and date.set_by == before.named_person(user_id)))
  })
}

fn withdrawals_are_few(before: State, after: State) -> Bool {
  after.appeals.all_changes(before.appeals, (_, _, new_appeal) => {
    appeal = new_appeal else return true
    appeal.outcome is not :withdrawn or after.withdrawals_like(appeal) <= most_withdrawals
  })
}

fn panel_records_are_true(before: State, after: State, user_id: Text, now: Moment) -> Bool {
  after.panel_changes.all_changes(before.panel_changes, ((id, number), old_record, new_record) => {
    old_record is none
      and number == before.panel_changes.count_under(id)
      and before.appeals.get(id) is some(appeal)
      and before.is_open(appeal)
      and new_record == panel_change(before, after, appeal, user_id, now)
  })
}

fn votes_come_from_panel(before: State, after: State, user_id: Str) -> Bool {
  after.votes.all_changes(before.votes, ((id, voter_id), _, new_vote) => {
    voter_id == user_id
      and new_vote?.owner == id
      and before.appeals.get(id) is some(appeal)
      and before.is_open(appeal)
      and before.is_on_panel(appeal, voter_id)
  })
}

fn votes_come_in_time(before: State, after: State, now: Moment) -> Bool {
  after.votes.all_changes(before.votes, ((id, _), _, _) => {
    before.appeals.get(id) is some(appeal) and before.stage(appeal, now) is :voting(_)
  })
}

// ## Decisions

fn decisions_follow_votes(before: State, after: State) -> Bool {
  after.appeals.all_changes(before.appeals, (id, old_appeal, new_appeal) => {
    some(:decided(decision)) = new_appeal?.outcome else return true
    appeal = old_appeal else return false
    decision.panel == before.panel(appeal)
      and decision.panel.size >= before.season(appeal.season).rules.smallest_panel
      and if decision.is_at_close {
        verdict_at_close(before.votes, private_rows.read_as(id), decision.panel) == decision.change
      } else {
        verdict(after.votes, private_rows.read_as(id), decision.panel) == decision.change
      }
  })
}

fn appeals_end_by_timetable(before: State, after: State, now: Moment) -> Bool {
  after.appeals.all_changes(before.appeals, (id, old_appeal, new_appeal) => {
    (some(earlier), some(later)) = (old_appeal, new_appeal) else return true
    stage = before.stage(earlier, now)
    match later.outcome {
      :pending | :withdrawn => stage is not :closed
      :decided(decision) if not decision.is_at_close => stage is :voting(_)
      :decided(_) => stage is :closed and before.shortfall(id, earlier) is none
      :expired(expiry) =>
        stage is :closed and expiry.at == now and before.shortfall(id, earlier) == expiry.reason
    }
  })
}

// Otherwise a change that beat an alarm, as after a restart, could alter a result or lapse it.
fn closes_come_first(before: State, after: State, now: Moment) -> Bool {
  not before.has_appeal_to_end(now)
    or (leaves_club_alone(before, after) and leaves_fleet_alone(before, after))
}

fn closes_have_alarms(before: State, after: State) -> Bool {
  after.appeals.all_changes(before.appeals, (id, _, _) => after.will_end_in_time(id))
    and after.alarms.all_changes(before.alarms, (id, _, _) => after.will_end_in_time(id))
}

fn State.will_end_in_time(self, id: Str) -> Bool {
  appeal = @appeals.get(id) else return true
  if not @is_open(appeal) { return true }
  closes = @voting_closes(appeal) else return true
  @alarms.get(id) is some(alarm) and alarm.at <= closes
}

fn decisions_have_races(before: State, after: State) -> Bool {
  after.appeals.all_changes(before.appeals, (_, _, new_appeal) => {
    appeal = new_appeal else return true
    :decided(decision) = appeal.outcome else return true
    decision.findings == before.findings(appeal.boat_id)
      and decision.findings.size >= before.season(appeal.season).rules.min_races
  })
}

fn decisions_keep_true_records(before: State, after: State, now: Moment) -> Bool {
  after.appeals.all_changes(before.appeals, (_, old_appeal, new_appeal) => {
    some(:decided(decision)) = new_appeal?.outcome else return true
    appeal = old_appeal else return false
    boat = before.boat(appeal.boat_id)
    decision.at == now
      and decision.handicap == boat.handicap()
      and decision.moved == boat.moved_in(appeal.season)
      and decision.division == before.division_name(boat)
      and decision.stood_aside == before.standing_aside(appeal)
  })
}

// Each decision adds its adjustment to its boat, and no adjustment comes or goes without one.
fn adjustments_match_decisions(before: State, after: State, now: Moment) -> Bool {
  is_applied = after.appeals.all_changes(before.appeals, (id, _, new_appeal) => {
    appeal = new_appeal else return true
    :decided(decision) = appeal.outcome else return true
    at = appeal.applies_after(decision.change, now)
    adjustment = Adjustment {
      appeal_id: id,
      season: appeal.season,
      at,
      change: decision.change,
      is_deferred: at > now,
    }

    after.boat(appeal.boat_id).adjustments == before.boat(appeal.boat_id).adjustments + [adjustment]
  })

  is_decided = after.boats.all_changes(before.boats, (id, old_boat, new_boat) => {
    boat = new_boat else return true
    if boat.adjustments == (old_boat?.adjustments else []) { return true }
    latest = boat.adjustments.last() else return false
    before.appeals.get(latest.appeal_id)?.outcome is some(:pending)
      and after.appeals.get(latest.appeal_id) is some(appeal)
      and appeal.boat_id == id
      and appeal.outcome is :decided(_)
  })

  is_applied and is_decided
}

fn adjustments_fit_cap(before: State, after: State) -> Bool {
  season = before.current_season
  after.boats.all_changes(before.boats, (_, old_boat, new_boat) => {
    boat = new_boat else return true
    boat.adjustments == (old_boat?.adjustments else [])
      or boat.moved_in(season).abs() <= before.season(season).rules.cap
  })
}
