// The rules that every change has to follow, whichever mutation made it. A change that breaks one
// isn't saved. Those that are followed by `proved require` are also proved for every mutation.
// rule_checks.stet says exactly what each means.
part of state

pub State is saved_state.Stored {
  keeps_members = true
  keeps_jobs = true
  staff_role = Role.officer.rank()

  fn rules(before: State, after: State, edit tx: saved_state.Tx) {
    // A new table won't compile until it's listed here, as a reminder to give it rules.
    State {
      names,
      current_season: _,
      seasons: _,
      divisions: _,
      boats: _,
      past_sailors: _,
      past_boats: _,
      races: _,
      deleted_races: _,
      committee: _,
      seats_given: _,
      appeals: _,
      panel_changes: _,
      votes: _,
      alarms: _,
    } = after

    is_officer = tx.role >= Role.officer.rank()
    only_own_name = names.all_changes(before.names, (id, _, _) => id == tx.user_id)
    tx.guard_rule("only a race officer can set someone else's name", only_own_name or is_officer)

    kept_admin = tx.keeps_rule(
      "only an admin sets up the season and the committee",
      tx.role >= Role.admin.rank() or leaves_club_alone(before, after),
    )
    proved require kept_admin

    kept_officer = tx.keeps_rule(
      "only a race officer enters the fleet",
      is_officer or leaves_fleet_alone(before, after),
    )
    proved require kept_officer

    kept_past = tx.keeps_rule(
      "who has been in a division is noted truly, and for good",
      past_divisions_are_true(before, after),
    )
    proved require kept_past

    kept_order = tx.keeps_rule(
      "the season only goes forward, and one that's over isn't changed",
      seasons_go_forward(before, after),
    )
    proved require kept_order

    kept_results =
      tx.keeps_rule("an earlier season's races are closed", races_are_this_seasons(before, after))
    proved require kept_results

    kept_opening =
      tx.keeps_rule("no race starts before its season opens", races_follow_opening(before, after))
    proved require kept_opening

    kept_deletions = tx.keeps_rule(
      "a deleted race goes on a record that's never changed",
      deletions_are_recorded(before, after, tx.user_id, tx.now),
    )
    proved require kept_deletions

    kept_handicaps = tx.keeps_rule(
      "a race keeps the handicaps that it was sailed under",
      races_keep_their_handicaps(before, after),
    )
    proved require kept_handicaps

    kept_divisions = tx.keeps_rule(
      "a race keeps the division that each boat was in when it was put on its sheet",
      races_keep_their_divisions(before, after),
    )
    proved require kept_divisions

    kept_first_handicap = tx.keeps_rule(
      "a boat that has raced keeps its first handicap",
      boats_keep_their_first_handicaps(before, after),
    )
    proved require kept_first_handicap

    kept_season_rules = tx.keeps_rule(
      "a season's rules are fixed by its first appeal",
      seasons_keep_their_rules(before, after),
    )
    proved require kept_season_rules

    kept_seats = tx.keeps_rule(
      "a new seat comes after all others, and shows if it was self-given",
      seats_are_numbered(before, after, tx.user_id),
    )
    proved require kept_seats

    kept_lodging = tx.keeps_rule(
      "an appeal is lodged by an owner, in their own name",
      appeals_come_from_owners(before, after, tx.user_id, tx.now),
    )
    proved require kept_lodging

    kept_record = tx.keeps_rule(
      "an appeal is only changed while it's open, by those it concerns",
      appeals_are_fairly_amended(before, after, tx.user_id),
    )
    proved require kept_record

    kept_readiness = tx.keeps_rule(
      "an owner says for themselves that they're ready, and can't take it back",
      owners_say_when_ready(before, after, tx.user_id, tx.now),
    )
    proved require kept_readiness

    kept_date = tx.keeps_rule(
      "only an admin with no stake sets an appeal's date, within its limits",
      dates_come_from_admins(before, after, tx.user_id, tx.role),
    )
    proved require kept_date

    kept_few =
      tx.keeps_rule("nobody piles up withdrawn appeals", withdrawals_are_few(before, after))
    proved require kept_few

    tx.guard_rule(
      "a panel's record only gains what has just happened to it",
      panel_records_are_true(before, after, tx.user_id, tx.now),
    )

    kept_panel = tx.keeps_rule(
      "only an open appeal's panel votes, each for themselves",
      votes_come_from_panel(before, after, tx.user_id),
    )
    proved require kept_panel

    kept_hours = tx.keeps_rule(
      "a vote is only taken while voting is open",
      votes_come_in_time(before, after, tx.now),
    )
    proved require kept_hours

    kept_verdict = tx.keeps_rule(
      "an appeal is decided as its panel voted",
      decisions_follow_votes(before, after),
    )
    proved require kept_verdict

    kept_timetable = tx.keeps_rule(
      "an appeal ends as its timetable says, and only expires for a true reason",
      appeals_end_by_timetable(before, after, tx.now),
    )
    proved require kept_timetable

    tx.guard_rule(
      "nothing comes between an appeal's close and its ending",
      closes_come_first(before, after, tx.now),
      message: "Voting has just closed on an appeal. Try again in a moment.",
    )

    kept_minimum = tx.keeps_rule(
      "a decision rests on the minimum number of races",
      decisions_have_races(before, after),
    )
    proved require kept_minimum

    kept_adjustments = tx.keeps_rule(
      "a handicap is adjusted by its appeal's decision, and nothing else",
      adjustments_match_decisions(before, after, tx.now),
    )
    proved require kept_adjustments

    kept_cap = tx.keeps_rule(
      "a boat's adjustments stay within the season's cap",
      adjustments_fit_cap(before, after),
    )
    proved require kept_cap

    kept_history = tx.keeps_rule(
      "a decision records its time, and the boat and the committee as they were",
      decisions_keep_true_records(before, after, tx.now),
    )
    proved require kept_history

    // These never run.
    if not tx.skips_proof {
      // No change does any of the harms in harms.stet.
      proved require has_no_vote_from_rival(before, after)
      proved require has_no_untimely_vote(before, after, tx.now)
      proved require moves_nothing_by_silence(before, after)
      proved require leaves_dates_to_neutral_admins(before, after, tx.user_id, tx.role, tx.now)
      proof panels_stay(before, after)
      proved require takes_nobody_off_for_gain(before, after, tx.user_id)
      proved require lets_no_rival_pick_owners(before, after, tx.user_id)
      proved require forgets_no_rival(before, after)
      proved require removes_no_rival(before, after)
      proved require changes_no_panel_unseen(before, after, tx.user_id, tx.now)
      proved require keeps_all(before.panel_changes, after.panel_changes)
      proved require loses_no_race_unseen(before, after, tx.user_id, tx.now)
      proved require saves_only_past_finishes(before, after, tx.now)

      // Every change keeps what soundness.stet says of a new club.
      proved require if before.has_no_double_appeal() { after.has_no_double_appeal() }
      proved require if before.misses_no_close() { after.misses_no_close() }
      proved require if before.is_within_caps() { after.is_within_caps() }
      proved require if before.holds_adjustments_to_dates() { after.holds_adjustments_to_dates() }
      proved require if before.has_no_double_entry() { after.has_no_double_entry() }
      proved require if before.has_no_race_out_of_season() { after.has_no_race_out_of_season() }
      proved require if before.shows_handicaps_as_sailed() and before.has_no_race_after(tx.now) {
        after.shows_handicaps_as_sailed() and after.has_no_race_after(tx.now)
      }
    }
  }

  // A new release also tests this on the rows that it starts with.
  fn invariants(before: State, after: State, edit checks: saved_state.Checks) {
    checks.guard_rule("a boat's division exists", boats_have_divisions(before, after))
    checks.guard_rule("an open appeal has an alarm by its close", closes_have_alarms(before, after))
  }
}
