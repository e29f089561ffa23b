// Who may see and do what. Exports ask these functions, and don't test the user themselves. Every
// member may read the club's boats, races and appeals, so finding those takes no user.
import calls
import server/members { Member }
import server/private_rows { Reader }
import ../share/measures { in_utc }
import ./roles { Role }
import ./state { Appeal, Boat, Division, most_withdrawals, Race, Season, State }

// ## Roles

pub fn is_officer(rank: Int) -> Bool { rank >= Role.officer.rank() }
pub fn is_admin(rank: Int) -> Bool { rank >= Role.admin.rank() }

pub fn check_officer(rank: Int) {
  if not is_officer(rank) { fail calls.forbidden("Only a race officer can do that.") }
}

const needs_admin = "Only an admin can do that."

pub fn check_admin(rank: Int) {
  if not is_admin(rank) { fail calls.forbidden(needs_admin) }
}

// ## People
// The accounts library refuses a change to one's own account, and a race officer's change to an
// equal or an admin.

// Whether People offers someone a menu for changing this member.
pub fn may_change_person(db: State, user_id: Str, rank: Int, member: Member) -> Bool {
  if is_admin(rank) { return member.id != user_id }
  member.role < rank and may_disable(db, rank, member.id)
}

pub fn check_disabling(db: State, rank: Int, person_id: Str) {
  if not may_disable(db, rank, person_id) {
    fail calls.forbidden("Only an admin can disable a committee member.")
  }
}

// Disabling someone ends their seat, and only an admin chooses the committee.
fn may_disable(db: State, rank: Int, person_id: Str) -> Bool {
  is_admin(rank) or not db.committee.has(person_id)
}

// ## Rows that every member may read

pub fn current_season(db: State) -> Season {
  db.seasons.get(db.current_season) else fail calls.invalid("An admin has to start a season first.")
}

pub fn division(db: State, id: Str) -> Division {
  db.divisions.get(id) else fail calls.not_found("That division has been deleted.")
}

pub fn boat(db: State, id: Str) -> Boat {
  db.boats.get(id) else fail calls.not_found("That boat has been deleted.")
}

pub fn race(db: State, id: Str) -> Race {
  db.races.get(id) else fail calls.not_found("That race has been deleted.")
}

pub fn race_to_change(db: State, id: Str) -> Race {
  saved = race(db, id)
  if saved.season != db.current_season {
    fail calls.forbidden("That race's season is over, so its results are final.")
  }

  saved
}

// Whether a race's results offer to correct it.
pub fn may_change_race(db: State, rank: Int, saved: Race) -> Bool {
  is_officer(rank) and saved.season == db.current_season
}

pub fn appeal(db: State, id: Str) -> Appeal {
  db.appeals.get(id) else fail calls.not_found("There's no such appeal.")
}

// ## Boats

// Owners speak for a boat in its appeals, so those on the other side don't get to choose them.
pub fn check_owners_change(db: State, user_id: Str, id: Str, saved: Boat, owner_ids: [Text]) {
  proved require db.boats.row(id) == saved
  claim succeeds
    == (state.has_same_people(saved.owner_ids, owner_ids) or db.may_pick_owners(user_id, id))

  is_same =
    owner_ids.all(it => saved.owner_ids.has(it)) and saved.owner_ids.all(it => owner_ids.has(it))
  if is_same or saved.owner_ids.has(user_id) or not db.is_after_first_race() { return }
  has_stake =
    db.open_appeals().any(((_, open)) => open.boat_id == id and db.stake(open, user_id) is not none)
  if has_stake or db.is_rival(user_id, id) {
    fail calls.forbidden(
      "You're a rival of {saved.name}, or lodged its open appeal, so you can't change its owners. A race officer or an admin with no stake must do it."
    )
  }
}

// ## Appeals
// Each refusal is none if the user may go ahead. The screens ask these too, so they offer only what
// the server would allow.

pub fn appeal_refusal(db: State, user_id: Str, boat_id: Str, appealed: Boat, now: Moment) -> Text? {
  proved require db.boats.row(boat_id) == appealed
  claim (result is none) == may_appeal(db, user_id, boat_id, now)

  if not db.is_owner(user_id) { return "Only a boat owner can appeal a handicap." }
  season = db.seasons.get(db.current_season) else return "No season has been started yet."
  if db.appeals.count_by(it => it.pending, (db.current_season, boat_id)) > 0 {
    prove any id: Text {
      db.appeals.row(id) is some(other) and other.boat_id == boat_id and db.is_open(other)
    }

    return "{appealed.name} already has an open appeal."
  }

  if appealed.waits_until(now) is some(date) {
    return "{appealed.name}'s adjustment waits until {in_utc(date)}, and it can't be appealed before then."
  }

  (needed, findings) = (season.rules.min_races, db.findings(boat_id))
  if findings.size < needed {
    return "An appeal needs {needed.with_noun("race", "races")} this season, and {appealed.name} has {findings.size}."
  }

  // Every decision adds an adjustment, even one for no change.
  latest = try appealed.adjustments.last_where(it => it.season == db.current_season)
  missing = season.rules.new_races - findings.count(finding => finding.start > latest.at)
  if missing <= 0 { return none }
  since = if latest.is_deferred { "its adjustment took effect" } else { "its last decision" }
  "{appealed.name} still needs {missing.with_noun("new race", "new races")} since {since}, before it can be appealed again."
}

pub spec fn may_appeal(db: State, user_id: Str, boat_id: Str, now: Moment) -> Bool {
  db.is_owner(user_id)
    and db.seasons.row(db.current_season) is some(season)
    and db.findings(boat_id).size >= season.rules.min_races
    and every id: Text {
      if db.appeals.row(id) is some(other) and other.boat_id == boat_id { not db.is_open(other) }
    }
    and db.boats.row(boat_id) is some(appealed)
    and appealed.adjustments.all(made => not made.is_deferred or made.at <= now)
    and if appealed.adjustments.last_where(it => it.season == db.current_season) is some(latest) {
      db.findings(boat_id).count(finding => finding.start > latest.at) >= season.rules.new_races
    }
}

// `set_date` has the user's rank, since no other action depends on that.
pub type AppealAction = reply | say_ready | withdraw | vote | set_date(rank: Int)

pub fn refusal(
  db: State,
  user_id: Str,
  id: Str,
  saved: Appeal,
  action: AppealAction,
  now: Moment,
) -> Text? {
  claim if action is :vote { (result is none) == may_vote(db, user_id, saved, now) }
  claim if action is :say_ready { (result is none) == may_say_ready(db, user_id, saved, now) }
  claim if action is :set_date(rank) {
    (result is none) == may_set_date(db, user_id, rank, saved, now)
  }

  if action is :set_date(rank) and not is_admin(rank) { return needs_admin }
  match db.progress(saved) {
    :open => {}
    :lapsed => return "That appeal lapsed when its season ended."
    :withdrawn => return "That appeal has been withdrawn."
    :decided(_) => return "That appeal has already been decided."
    :expired(_) => return "That appeal expired when voting closed."
  }

  stage = db.stage(saved, now)
  if stage is :closed { return "Voting on that appeal has closed." }
  match action {
    :reply if not db.boat(saved.boat_id).owner_ids.has(user_id) =>
      "Only the boat's owners can reply."
    :say_ready if not saved.owners_when_lodged.has(user_id) =>
      "Only those who owned the boat when this was lodged can say that they're ready."
    :say_ready if stage is not :reply(_) => "Voting has already opened."
    :say_ready if not saved.awaited().has(user_id) => "You already count as ready."
    :withdraw if saved.appellant_id != user_id => "Only whoever lodged an appeal can withdraw it."
    :withdraw if db.votes.count_under(id) > 0 => "Voting has begun, so it can't be withdrawn."
    :withdraw if db.withdrawals_like(saved) >= most_withdrawals =>
      "You've withdrawn {most_withdrawals} appeals about this boat this season, so this one stands."
    :vote if not db.is_on_panel(saved, user_id) => why_no_vote(db, user_id, saved)
    :vote if stage is :reply(_) =>
      "Voting hasn't opened, since the owners still have time to reply."
    :vote => pause(db, saved)
    :set_date(_) if db.stake(saved, user_id) is not none =>
      "You have a stake in this appeal, so an admin who has none must set or clear its date."
    else => none
  }
}

pub spec fn may_say_ready(db: State, user_id: Str, saved: Appeal, now: Moment) -> Bool {
  db.is_open(saved)
    and db.stage(saved, now) is :reply(_)
    and saved.owners_when_lodged.has(user_id)
    and user_id != saved.appellant_id
    and every said in saved.ready { said.person_id != user_id }
}

pub spec fn may_set_date(db: State, user_id: Str, rank: Int, saved: Appeal, now: Moment) -> Bool {
  rank >= Role.admin.rank()
    and db.is_open(saved)
    and db.stage(saved, now) is not :closed
    and not db.has_stake(saved, user_id)
}

pub spec fn may_vote(db: State, user_id: Str, saved: Appeal, now: Moment) -> Bool {
  db.is_open(saved)
    and db.stage(saved, now) is :voting(_)
    and db.is_on_panel(saved, user_id)
    and db.seasons.row(saved.season) is some(season)
    and db.findings(saved.boat_id).size >= season.rules.min_races
    and db.panel(saved).size >= season.rules.smallest_panel
}

fn why_no_vote(db: State, user_id: Str, saved: Appeal) -> Text {
  if not db.committee.has(user_id) { return "Only the handicap committee votes." }
  match db.why_aside(saved, user_id) {
    :aboard | :in_division => "You can't vote on a boat in your own division."
    :appellant => "You can't vote on an appeal that you lodged."
    :was_in_division =>
      "You were in this boat's division when the appeal was lodged, so you can't vote on it."
    :shared_division =>
      "You've been in a division that this boat has been in this season, so you can't vote on it."
    :seated_late => "You were seated after this appeal was lodged, and its panel isn't short."
    :seated_themselves =>
      "You seated yourself after this appeal was lodged, so you can't vote on it."
  }
}

// Why nobody can vote on an open appeal just now, or none if its panel can.
pub fn pause(db: State, saved: Appeal) -> Text? {
  rules = db.season(saved.season).rules
  match try db.pause(saved) {
    :races(races) => "Voting is paused, since the boat now has {races} of the {rules.min_races} races that it needs."
    :people(people) => "Voting is paused, since the panel has {people} of the {rules.smallest_panel} people that it needs. An admin can add to the committee."
  }
}

// Returns the appeal if the user may do `action` to it.
pub fn appeal_for(db: State, user_id: Str, id: Str, action: AppealAction, now: Moment) -> Appeal {
  if action is :set_date(rank) { check_admin(rank) }  // even if there's no such appeal
  saved = appeal(db, id)
  if refusal(db, user_id, id, saved, action, now) is some(reason) { fail calls.forbidden(reason) }
  saved
}

// ## Panels

// Refuses a change that has taken someone off the panel of an appeal in which the user had a stake.
pub fn check_panels_kept(before: State, after: State, user_id: Text) {
  claim succeeds == state.takes_nobody_off_for_gain(before, after, user_id)

  open = before.open_appeals()
  for done, (_, appeal) in open {
    invariant every (_, earlier) in open[..done] {
      if after.is_open(earlier) and before.has_stake(earlier, user_id) {
        every id in before.panel_of(earlier) { after.panel_of(earlier).has(id) }
      }
    }

    if not after.is_open(appeal) or before.stake(appeal, user_id) is none { continue }
    remaining = after.panel(appeal)
    if before.panel(appeal).any(id => not remaining.has(id)) {
      fail calls.forbidden(
        "That would take someone off the panel for {before.boat(appeal.boat_id).name}'s appeal, in which you have a stake. Someone with no stake must do it."
      )
    }
  }
}

// ## Votes

// The right to read an appeal's votes. No export can get one in any other way.
pub fn vote_reader(db: State, user_id: Str, appeal_id: Str) -> Reader? {
  claim if result is some(reader) {
    reader.owner == appeal_id
      and db.appeals.get(appeal_id) is some(saved)
      and if saved.outcome is :decided(decision) {
        decision.panel.has(user_id)
      } else {
        db.is_on_panel(saved, user_id)
      }
  }

  claim if db.appeals.row(appeal_id) is some(saved) and db.is_open(saved) {
    (result is not none) == db.is_on_panel(saved, user_id)
  }

  found = try db.appeals.get(appeal_id)
  may_read = match db.progress(found) {
    :open => db.is_on_panel(found, user_id)
    :decided(made) => made.panel.has(user_id)
    :lapsed | :withdrawn | :expired(_) => false
  }

  if may_read { private_rows.read_as(appeal_id) } else { none }
}
