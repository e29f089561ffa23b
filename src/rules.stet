// The rules that every change has to follow, whichever mutation made it. A change that breaks one
// isn't saved. Those that are followed by `proved require` are also proved for every mutation.
part of state

pub State is saved_state.Stored {
  keeps_members = true
  keeps_jobs = true
  staff_role = Role.officer.rank()

  fn rules(before: State, after: State, edit tx: saved_state.Tx) {
    // A new table won't compile until it's listed here, as a reminder to give it rules.
    State { names, current_season, seasons, divisions, boats, races, committee, appeals } = after
    is_officer = tx.role >= Role.officer.rank()

    only_own_name = names.all_changes(before.names, (member_id, _, _) => member_id == tx.user_id)
    tx.guard_rule("only a race officer can set someone else's name", only_own_name or is_officer)

    is_club_unchanged = current_season == before.current_season
      and seasons.all_changes(before.seasons, (_, _, _) => false)
      and committee.all_changes(before.committee, (_, _, _) => false)
    kept_admin = tx.keeps_rule(
      "only an admin sets up the season and the committee",
      tx.role >= Role.admin.rank() or is_club_unchanged,
    )
    proved require kept_admin

    is_fleet_unchanged = divisions.all_changes(before.divisions, (_, _, _) => false)
      and boats.all_changes(before.boats, (_, _, _) => false)
      and races.all_changes(before.races, (_, _, _) => false)
    kept_officer =
      tx.keeps_rule("only a race officer enters the fleet", is_officer or is_fleet_unchanged)
    proved require kept_officer

    kept_handicaps = tx.keeps_rule(
      "a race keeps the handicaps that it was sailed under",
      races_keep_their_handicaps(before, after),
    )
    proved require kept_handicaps

    kept_first_handicap = tx.keeps_rule(
      "a boat that has raced keeps its first handicap",
      boats_keep_their_first_handicaps(before, after),
    )
    proved require kept_first_handicap

    keeps_goalposts = seasons.all_changes(before.seasons, (number, old_season, new_season) => {
      old_season is none
        or not before.has_had_appeal(number)
        or new_season?.rules == old_season?.rules
    })

    kept_goalposts =
      tx.keeps_rule("a season's rules are fixed by its first appeal", keeps_goalposts)
    proved require kept_goalposts

    is_lodged_by_owner = appeals.all_changes(before.appeals, (_, old_appeal, new_appeal) => {
      old_appeal is not none
        or (new_appeal is some(appeal) and before.may_lodge(tx.user_id, appeal))
    })

    kept_lodging =
      tx.keeps_rule("an appeal is lodged by an owner, in their own name", is_lodged_by_owner)
    proved require kept_lodging

    is_record_kept = appeals.all_changes(before.appeals, (_, old_appeal, new_appeal) => {
      earlier = old_appeal else return true
      new_appeal is some(appeal) and before.may_amend(tx.user_id, earlier, appeal)
    })

    kept_record = tx.keeps_rule(
      "an appeal is only changed while it's open, by those it concerns",
      is_record_kept,
    )
    proved require kept_record
  }

  // A new release also tests these on the rows that it starts with.
  fn invariants(before: State, after: State, edit checks: saved_state.Checks) {
    State { divisions, boats, .. } = after

    has_division = boats.all_new_values(
      before.boats,
      boat => boat.division_id,
      id => divisions.has(id),
    )
      and divisions.all_changes(before.divisions, (id, _, _) => {
        divisions.has(id) or boats.count_by(it => it.division, id) == 0
      })

    checks.guard_rule("a boat's division exists", has_division)
  }
}

fn races_keep_their_handicaps(before: State, after: State) -> Bool {
  after.races.all_changes(before.races, (_, old_race, new_race) => {
    race = new_race else return true
    before.has_handicaps_at_start(race)
      and (old_race is not some(earlier) or race.keeps_handicaps_of(earlier))
  })
}

fn boats_keep_their_first_handicaps(before: State, after: State) -> Bool {
  after.boats.all_changes(before.boats, (id, old_boat, new_boat) => {
    old_boat is none
      or not before.has_raced(id)
      or new_boat?.first_handicap == old_boat?.first_handicap
  })
}

fn State.may_lodge(self, user_id: Str, appeal: Appeal) -> Bool {
  appeal.appellant_id == user_id
    and @is_owner(user_id)
    and @is_open(appeal)
    and appeal.reply == ""
    and @boats.get(appeal.boat_id) is some(boat)
    and appeal.rivals_when_lodged == @sailors_in(boat.division_id)
}

fn State.may_amend(self, user_id: Str, earlier: Appeal, later: Appeal) -> Bool {
  @is_open(earlier)
    and later == Appeal { ..earlier, reply: later.reply, outcome: later.outcome }
    and (later.reply == earlier.reply or @boat(earlier.boat_id).owner_ids.has(user_id))
    and (later.outcome is not :withdrawn or earlier.appellant_id == user_id)
}
