// What every member can read about an appeal.
import fields
import server/backend { Now, User }
import ./access
import ./account
import ./boats { Boat }
import ./evidence { Evidence }
import ./panel_changes { Move }
import ./state { Appeal, Decision, Progress, Recusal, Shortfall, State }

pub type Conflict = state.Conflict
pub type Stage = state.Stage
pub type Status = open | adjusted | unchanged | withdrawn | lapsed | expired

// The change is for races that start after `applies_after`.
pub data Ruling { at: Moment, applies_after: Moment, from: Int, change: Int, is_at_close: Bool }

pub Ruling is fields.Fields

pub data Summary {
  key id: Text,
  boat_id: Text,
  boat: Text,
  division: Text,
  season: Text,
  appellant: Text,
  lodged_at: Moment,
  status: Status,
  stage: Stage?,  // while it's open
  ruling: Ruling?,
}

pub Summary is fields.Fields

// Someone on the committee. They're on the panel unless they have a conflict.
pub data Sitter { key id: Text, name: Text, conflict: Conflict? }

// `reason` can follow "since".
pub data Expiry { at: Moment, reason: Text }

// An appeal's "Applies from" date.
pub data Deferral { until: Moment, set_by: Text }

// An appeal that ended with no decision has no evidence and no committee.
pub data Hearing {
  summary: Summary,
  boat: Boat,
  grounds: Text,
  reply: state.Reply,
  evidence: Evidence? = none,
  committee: List<Sitter> = [],
  moves: List<Move>,
  votes_cast: Int? = none,  // while it's open
  pause: Text? = none,
  expiry: Expiry? = none,
  deferral: Deferral?,
  has_close: Bool,
  awaited: List<Text>,  // the names of the owners who haven't said that they're ready
  may_reply: Bool,
  may_say_ready: Bool,
  may_withdraw: Bool,
  may_set_date: Bool,
}

pub fn summary(db: State, id: Str, appeal: Appeal, now: Moment) -> Summary {
  (boat, progress) = (db.boat(appeal.boat_id), db.progress(appeal))
  Summary {
    id,
    boat_id: appeal.boat_id,
    boat: boat.name,
    division: match progress {
      :open => db.division_name(boat)
      :decided(decision) => db.shown_division(decision.division, boat)
      :lapsed | :withdrawn | :expired(_) => db.shown_division(appeal.division_when_lodged, boat)
    },
    season: db.season(appeal.season).name,
    appellant: account.name_of(db, appeal.appellant_id),
    lodged_at: appeal.lodged_at,
    status: status_of(progress),
    stage: if progress is :open { db.stage(appeal, now) } else { none },
    ruling: if progress is :decided(decision) { ruling_of(appeal, decision) } else { none },
  }
}

fn status_of(progress: Progress) -> Status {
  match progress {
    :open => :open
    :lapsed => :lapsed
    :withdrawn => :withdrawn
    :decided(decision) => if decision.change == 0 { :unchanged } else { :adjusted }
    :expired(_) => :expired
  }
}

fn ruling_of(appeal: Appeal, decision: Decision) -> Ruling {
  Ruling {
    at: decision.at,
    applies_after: appeal.applies_after(decision.change, decision.at),
    from: decision.handicap,
    change: decision.change,
    is_at_close: decision.is_at_close,
  }
}

// Both lists have the newest first.
export query list(_user: User, db: State, now: Now) -> List<Summary> {
  db.appeals.all().reversed().map(row => summary(db, row.key(), row.value(), now))
}

export query for_boat(_user: User, db: State, now: Now, boat_id: Text) -> List<Summary> {
  newest_first = db.appeals.all_with_key(it => it.boat, boat_id).reversed()
  newest_first.map(row => summary(db, row.key(), row.value(), now))
}

export query hearing(user: User, db: State, now: Now, id: Text) -> Hearing {
  appeal = access.appeal(db, id)
  boat = db.boat(appeal.boat_id)
  var shown = Hearing {
    summary: summary(db, id, appeal, now),
    boat: boats.shown(db, appeal.boat_id, boat, now),
    grounds: appeal.grounds,
    reply: appeal.reply,
    moves: panel_changes.moves(db, id),
    deferral: appeal.deferral.map(it => Deferral {
      until: it.until,
      set_by: account.name_on_record(db, it.set_by),
    }),
    has_close: db.voting_closes(appeal) is not none,
    awaited: account.names_of(db, appeal.awaited()),
    may_reply: access.refusal(db, user.id, id, appeal, :reply, now) is none,
    may_say_ready: access.refusal(db, user.id, id, appeal, :say_ready, now) is none,
    may_withdraw: access.refusal(db, user.id, id, appeal, :withdraw, now) is none,
    may_set_date: access.refusal(db, user.id, id, appeal, :set_date(user.role), now) is none,
  }

  match db.progress(appeal) {
    :open => {
      panel = db.panel(appeal)
      shown.evidence = evidence.current(db, appeal.boat_id, boat)
      shown.committee = sitters(db, panel, db.standing_aside(appeal))
      shown.votes_cast = panel.count(voter_id => db.votes.has((id, voter_id)))
      shown.pause = access.pause(db, appeal)
    }
    :decided(decision) => {
      rules = db.season(appeal.season).rules
      shown.evidence = evidence.weigh(decision.findings, decision.handicap, decision.moved, rules)
      shown.committee = sitters(db, decision.panel, decision.stood_aside)
    }
    :expired(expiry) => shown.expiry = Expiry {
      at: expiry.at,
      reason: why_expired(db, appeal, expiry.reason),
    }
    :lapsed | :withdrawn => {}
  }

  shown
}

// This can follow "since".
pub fn why_expired(db: State, appeal: Appeal, shortfall: Shortfall) -> Text {
  rules = db.season(appeal.season).rules
  match shortfall {
    :paused(:races(races)) => "voting was paused at the close: the boat had {races} of the {rules.min_races.with_noun("race", "races")} that it needed"
    :paused(:people(people)) => "voting was paused at the close: the panel had {people} of the {rules.smallest_panel.with_noun("person", "people")} that it needed"
    :votes(cast, panel) =>
      "{cast} of the {panel} on the panel had voted by the close, and it needed more than half"
  }
}

fn sitters(db: State, panel: [Text], aside: [Recusal]) -> List<Sitter> {
  panel.map(id => sitter(db, id, none)) + aside.map(it => sitter(db, it.person_id, it.conflict))
}

fn sitter(db: State, id: Str, conflict: Conflict?) -> Sitter {
  Sitter { id, name: account.name_of(db, id), conflict }
}
