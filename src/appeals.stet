// What every member can read about an appeal.
import fields
import server/backend { Now, User }
import ./access
import ./account
import ./boats { Boat }
import ./evidence { Evidence }
import ./panel_changes { Move }
import ./state { Appeal, State }

pub type Conflict = state.Conflict
pub type Stage = state.Stage
pub type Status = open | adjusted | unchanged | withdrawn | lapsed | expired

// The change is for races that start after `applies_after`.
pub data Ruling { at: Moment, applies_after: Moment, from: Int, change: Int, is_at_close: Bool }

pub Ruling is fields.Fields

pub data Summary {
  key id: Text,
  boat_id: Text,
  boat: Text,
  division: Text,
  season: Text,
  appellant: Text,
  lodged_at: Moment,
  status: Status,
  stage: Stage?,  // while it's open
  ruling: Ruling?,
}

pub Summary is fields.Fields

// Someone on the committee. They're on the panel unless they have a conflict.
pub data Sitter { key id: Text, name: Text, conflict: Conflict? }

// `reason` can follow "since".
pub data Expiry { at: Moment, reason: Text }

// An appeal's "Applies from" date.
pub data Deferral { until: Moment, set_by: Text }

// An appeal that ended with no decision has no evidence and no committee.
pub data Hearing {
  summary: Summary,
  boat: Boat,
  grounds: Text,
  reply: state.Reply,
  evidence: Evidence?,
  committee: List<Sitter>,
  moves: List<Move>,
  votes_cast: Int?,  // while it's open
  pause: Text?,
  expiry: Expiry?,
  deferral: Deferral?,
  has_close: Bool,
  awaited: List<Text>,  // the names of the owners who haven't said that they're ready
  may_reply: Bool,
  may_say_ready: Bool,
  may_withdraw: Bool,
  may_set_date: Bool,
}

pub fn summary(db: State, id: Str, appeal: Appeal, now: Moment) -> Summary {
  boat = db.boat(appeal.boat_id)
  Summary {
    id,
    boat_id: appeal.boat_id,
    boat: boat.name,
    division: recorded_division(db, appeal) else db.division_name(boat),
    season: db.season(appeal.season).name,
    appellant: account.name_of(db, appeal.appellant_id),
    lodged_at: appeal.lodged_at,
    status: match appeal.outcome {
      :pending => if db.is_open(appeal) { :open } else { :lapsed }
      :withdrawn => :withdrawn
      :expired(_) => :expired
      :decided(decision) => if decision.change == 0 { :unchanged } else { :adjusted }
    },
    stage: if db.is_open(appeal) { db.stage(appeal, now) } else { none },
    ruling: if appeal.outcome is :decided(decision) {
      Ruling {
        at: decision.at,
        applies_after: appeal.applies_after(decision.change, decision.at),
        from: decision.handicap,
        change: decision.change,
        is_at_close: decision.is_at_close,
      }
    } else {
      none
    },
  }
}

// This is none for an open appeal, which follows its boat.
fn recorded_division(db: State, appeal: Appeal) -> Text? {
  if appeal.outcome is :decided(decision) { return decision.division }
  if db.is_open(appeal) { none } else { appeal.division_when_lodged }
}

// Both lists have the newest first.
export query list(_user: User, db: State, now: Now) -> List<Summary> {
  db.appeals.all().reversed().map(row => summary(db, row.key(), row.value(), now))
}

export query for_boat(_user: User, db: State, now: Now, boat_id: Text) -> List<Summary> {
  newest_first = db.appeals.all_with_key(it => it.boat, boat_id).reversed()
  newest_first.map(row => summary(db, row.key(), row.value(), now))
}

export query hearing(user: User, db: State, now: Now, id: Text) -> Hearing {
  appeal = access.appeal(db, id)
  boat = db.boat(appeal.boat_id)
  Hearing {
    summary: summary(db, id, appeal, now),
    boat: boats.shown(db, appeal.boat_id, boat, now),
    grounds: appeal.grounds,
    reply: appeal.reply,
    evidence: evidence_for(db, appeal),
    committee: committee_for(db, appeal),
    moves: panel_changes.moves(db, id),
    votes_cast: if db.is_open(appeal) {
      db.panel(appeal).count(voter_id => db.votes.has((id, voter_id)))
    } else {
      none
    },
    pause: if db.is_open(appeal) { access.pause(db, appeal) } else { none },
    expiry: expiry_of(db, appeal),
    deferral: appeal.deferral.map(it => Deferral {
      until: it.until,
      set_by: account.name_on_record(db, it.set_by),
    }),
    has_close: db.voting_closes(appeal) is not none,
    awaited: account.names_of(db, appeal.awaited()),
    may_reply: access.refusal(db, user.id, id, appeal, :reply, now) is none,
    may_say_ready: access.refusal(db, user.id, id, appeal, :say_ready, now) is none,
    may_withdraw: access.refusal(db, user.id, id, appeal, :withdraw, now) is none,
    may_set_date: access.is_admin(user.role)
      and access.refusal(db, user.id, id, appeal, :set_date, now) is none,
  }
}

pub fn expiry_of(db: State, appeal: Appeal) -> Expiry? {
  :expired(expiry) = appeal.outcome else return none
  rules = db.season(appeal.season).rules
  reason = match expiry.reason {
    :paused(:races(races)) => "voting was paused at the close: the boat had {races} of the {rules.min_races.with_noun("race", "races")} that it needed"
    :paused(:people(people)) => "voting was paused at the close: the panel had {people} of the {rules.smallest_panel.with_noun("person", "people")} that it needed"
    :votes(cast, panel) =>
      "{cast} of the {panel} on the panel had voted by the close, and it needed more than half"
  }

  Expiry { at: expiry.at, reason }
}

fn evidence_for(db: State, appeal: Appeal) -> Evidence? {
  if appeal.outcome is :decided(decision) {
    rules = db.season(appeal.season).rules
    return evidence.weigh(decision.findings, decision.handicap, decision.moved, rules)
  }

  if not db.is_open(appeal) { return none }
  evidence.current(db, appeal.boat_id, db.boat(appeal.boat_id))
}

fn committee_for(db: State, appeal: Appeal) -> List<Sitter> {
  recusals = match appeal.outcome {
    :decided(decision) => decision.stood_aside
    else => if db.is_open(appeal) { db.standing_aside(appeal) } else { [] }
  }

  db.deciders(appeal).map(id => sitter(db, id, none))
    + recusals.map(recusal => sitter(db, recusal.person_id, recusal.conflict))
}

fn sitter(db: State, id: Str, conflict: Conflict?) -> Sitter {
  Sitter { id, name: account.name_of(db, id), conflict }
}
