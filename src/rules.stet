// The rules that every change has to follow, whichever mutation made it. A change that breaks one
// isn't saved. Those that are followed by `proved require` are also proved for every mutation.
part of state

pub State is saved_state.Stored {
  keeps_members = true
  keeps_jobs = true
  staff_role = Role.officer.rank()

  fn rules(before: State, after: State, edit tx: saved_state.Tx) {
    // A new table won't compile until it's listed here, as a reminder to give it rules.
    State { names, current_season, seasons, divisions, boats, races, committee } = after
    is_officer = tx.role >= Role.officer.rank()

    only_own_name = names.all_changes(before.names, (member_id, _, _) => member_id == tx.user_id)
    tx.guard_rule("only a race officer can set someone else's name", only_own_name or is_officer)

    is_club_unchanged = current_season == before.current_season
      and seasons.all_changes(before.seasons, (_, _, _) => false)
      and committee.all_changes(before.committee, (_, _, _) => false)
    kept_admin = tx.keeps_rule(
      "only an admin sets up the season and the committee",
      tx.role >= Role.admin.rank() or is_club_unchanged,
    )
    proved require kept_admin

    is_fleet_unchanged = divisions.all_changes(before.divisions, (_, _, _) => false)
      and boats.all_changes(before.boats, (_, _, _) => false)
      and races.all_changes(before.races, (_, _, _) => false)
    kept_officer =
      tx.keeps_rule("only a race officer enters the fleet", is_officer or is_fleet_unchanged)
    proved require kept_officer

    keeps_handicaps = races.all_changes(before.races, (_, old_race, new_race) => {
      race = new_race else return true
      before.has_handicaps_at_start(race)
        and (old_race is not some(earlier) or race.keeps_handicaps_of(earlier))
    })

    kept_handicaps =
      tx.keeps_rule("a race keeps the handicaps that it was sailed under", keeps_handicaps)
    proved require kept_handicaps

    keeps_first_handicap = boats.all_changes(before.boats, (id, old_boat, new_boat) => {
      not before.has_raced(id)
        or old_boat is none
        or new_boat?.first_handicap == old_boat?.first_handicap
    })

    kept_first_handicap =
      tx.keeps_rule("a boat that has raced keeps its first handicap", keeps_first_handicap)
    proved require kept_first_handicap
  }

  // A new release also tests these on the rows that it starts with.
  fn invariants(before: State, after: State, edit checks: saved_state.Checks) {
    State { divisions, boats, .. } = after

    has_division = boats.all_new_values(
      before.boats,
      boat => boat.division_id,
      id => divisions.has(id),
    )
      and divisions.all_changes(before.divisions, (id, _, _) => {
        divisions.has(id) or boats.count_by(it => it.division, id) == 0
      })

    checks.guard_rule("a boat's division exists", has_division)
  }
}
