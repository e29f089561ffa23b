// The rules that every change has to follow, whichever mutation made it. A change that breaks one
// isn't saved. Those that are followed by `proved require` are also proved for every mutation.
part of state

pub State is saved_state.Stored {
  keeps_members = true
  keeps_jobs = true
  staff_role = Role.officer.rank()

  fn rules(before: State, after: State, edit tx: saved_state.Tx) {
    // A new table won't compile until it's listed here, as a reminder to give it rules.
    State { names, current_season, seasons, divisions, boats, races, committee, appeals, votes } =
      after
    is_officer = tx.role >= Role.officer.rank()

    only_own_name = names.all_changes(before.names, (member_id, _, _) => member_id == tx.user_id)
    tx.guard_rule("only a race officer can set someone else's name", only_own_name or is_officer)

    is_club_unchanged = current_season == before.current_season
      and seasons.all_changes(before.seasons, (_, _, _) => false)
      and committee.all_changes(before.committee, (_, _, _) => false)
    kept_admin = tx.keeps_rule(
      "only an admin sets up the season and the committee",
      tx.role >= Role.admin.rank() or is_club_unchanged,
    )
    proved require kept_admin

    is_fleet_unchanged = divisions.all_changes(before.divisions, (_, _, _) => false)
      and boats.all_changes(
        before.boats,
        (_, old_boat, new_boat) => is_only_adjusted(old_boat, new_boat),
      )
      and races.all_changes(before.races, (_, _, _) => false)
    kept_officer =
      tx.keeps_rule("only a race officer enters the fleet", is_officer or is_fleet_unchanged)
    proved require kept_officer

    kept_handicaps = tx.keeps_rule(
      "a race keeps the handicaps that it was sailed under",
      races_keep_their_handicaps(before, after),
    )
    proved require kept_handicaps

    kept_first_handicap = tx.keeps_rule(
      "a boat that has raced keeps its first handicap",
      boats_keep_their_first_handicaps(before, after),
    )
    proved require kept_first_handicap

    keeps_goalposts = seasons.all_changes(before.seasons, (number, old_season, new_season) => {
      old_season is none
        or not before.has_had_appeal(number)
        or new_season?.rules == old_season?.rules
    })

    kept_goalposts =
      tx.keeps_rule("a season's rules are fixed by its first appeal", keeps_goalposts)
    proved require kept_goalposts

    is_lodged_by_owner = appeals.all_changes(before.appeals, (_, old_appeal, new_appeal) => {
      old_appeal is not none
        or (new_appeal is some(appeal) and before.may_lodge(tx.user_id, appeal))
    })

    kept_lodging =
      tx.keeps_rule("an appeal is lodged by an owner, in their own name", is_lodged_by_owner)
    proved require kept_lodging

    is_record_kept = appeals.all_changes(before.appeals, (id, old_appeal, new_appeal) => {
      earlier = old_appeal else return true
      new_appeal is some(appeal) and before.may_amend(tx.user_id, id, earlier, appeal)
    })

    kept_record = tx.keeps_rule(
      "an appeal is only changed while it's open, by those it concerns",
      is_record_kept,
    )
    proved require kept_record

    only_panel_votes = votes.all_changes(before.votes, ((id, voter_id), _, new_vote) => {
      voter_id == tx.user_id
        and new_vote?.owner == id
        and before.appeals.get(id) is some(appeal)
        and before.is_open(appeal)
        and before.is_on_panel(appeal, voter_id)
    })

    kept_panel =
      tx.keeps_rule("only an open appeal's panel votes, each for themselves", only_panel_votes)
    proved require kept_panel

    kept_verdict = tx.keeps_rule(
      "an appeal is decided as its panel voted",
      decisions_follow_votes(before, after),
    )
    proved require kept_verdict

    kept_minimum = tx.keeps_rule(
      "a decision rests on the minimum number of races",
      decisions_have_races(before, after),
    )
    proved require kept_minimum

    kept_adjustments = tx.keeps_rule(
      "a handicap is adjusted by its appeal's decision, and nothing else",
      adjustments_match_decisions(before, after, tx.now),
    )
    proved require kept_adjustments

    kept_cap = tx.keeps_rule(
      "a boat's adjustments stay within the season's cap",
      adjustments_fit_cap(before, after),
    )
    proved require kept_cap
  }

  // A new release also tests these on the rows that it starts with.
  fn invariants(before: State, after: State, edit checks: saved_state.Checks) {
    State { divisions, boats, .. } = after

    has_division = boats.all_new_values(
      before.boats,
      boat => boat.division_id,
      id => divisions.has(id),
    )
      and divisions.all_changes(before.divisions, (id, _, _) => {
        divisions.has(id) or boats.count_by(it => it.division, id) == 0
      })

    checks.guard_rule("a boat's division exists", has_division)
  }
}

fn races_keep_their_handicaps(before: State, after: State) -> Bool {
  after.races.all_changes(before.races, (_, old_race, new_race) => {
    race = new_race else return true
    before.has_handicaps_at_start(race)
      and (old_race is not some(earlier) or race.keeps_handicaps_of(earlier))
  })
}

fn boats_keep_their_first_handicaps(before: State, after: State) -> Bool {
  after.boats.all_changes(before.boats, (id, old_boat, new_boat) => {
    old_boat is none
      or not before.has_raced(id)
      or new_boat?.first_handicap == old_boat?.first_handicap
  })
}

fn State.may_lodge(self, user_id: Str, appeal: Appeal) -> Bool {
  appeal.appellant_id == user_id
    and @is_owner(user_id)
    and @is_open(appeal)
    and appeal.reply == ""
    and @boats.get(appeal.boat_id) is some(boat)
    and appeal.rivals_when_lodged == @sailors_in(boat.division_id)
}

fn State.may_amend(self, user_id: Str, id: Str, earlier: Appeal, later: Appeal) -> Bool {
  @is_open(earlier)
    and later == Appeal { ..earlier, reply: later.reply, outcome: later.outcome }
    and (later.reply == earlier.reply or @boat(earlier.boat_id).owner_ids.has(user_id))
    and (later.outcome is not :withdrawn
      or (earlier.appellant_id == user_id and @votes.count_under(id) == 0))
}

fn is_only_adjusted(old_boat: Boat?, new_boat: Boat?) -> Bool {
  old_boat is some(earlier)
    and new_boat is some(later)
    and later == Boat { ..earlier, adjustments: later.adjustments }
}

fn decisions_follow_votes(before: State, after: State) -> Bool {
  after.appeals.all_changes(before.appeals, (id, old_appeal, new_appeal) => {
    some(:decided(decision)) = new_appeal?.outcome else return true
    appeal = old_appeal else return false
    decision.panel == before.panel(appeal)
      and decision.panel.size >= before.season(appeal.season).rules.smallest_panel
      and verdict(after.votes, private_rows.read_as(id), decision.panel) == decision.change
  })
}

fn decisions_have_races(before: State, after: State) -> Bool {
  after.appeals.all_changes(before.appeals, (_, _, new_appeal) => {
    appeal = new_appeal else return true
    :decided(decision) = appeal.outcome else return true
    decision.findings == before.findings(appeal.boat_id)
      and decision.findings.size >= before.season(appeal.season).rules.min_races
  })
}

// Each decision adds its adjustment to its boat, and no adjustment comes or goes without one.
fn adjustments_match_decisions(before: State, after: State, now: Moment) -> Bool {
  is_applied = after.appeals.all_changes(before.appeals, (id, _, new_appeal) => {
    appeal = new_appeal else return true
    :decided(decision) = appeal.outcome else return true
    adjustment = Adjustment {
      appeal_id: id,
      season: appeal.season,
      at: now,
      change: decision.change,
    }

    after.boat(appeal.boat_id).adjustments == before.boat(appeal.boat_id).adjustments + [adjustment]
  })

  is_decided = after.boats.all_changes(before.boats, (id, old_boat, new_boat) => {
    boat = new_boat else return true
    if boat.adjustments == (old_boat?.adjustments else []) { return true }
    latest = boat.adjustments.last() else return false
    before.appeals.get(latest.appeal_id)?.outcome is some(:pending)
      and after.appeals.get(latest.appeal_id) is some(appeal)
      and appeal.boat_id == id
      and appeal.outcome is :decided(_)
  })

  is_applied and is_decided
}

fn adjustments_fit_cap(before: State, after: State) -> Bool {
  season = before.current_season
  after.boats.all_changes(before.boats, (_, old_boat, new_boat) => {
    boat = new_boat else return true
    boat.adjustments == (old_boat?.adjustments else [])
      or boat.moved_in(season).abs() <= before.season(season).rules.cap
  })
}
