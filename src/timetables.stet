// When an appeal's voting opens and closes. It's worked out from the season's rules, which can't
// change once there's an appeal.
part of state

// An owner's word that they're ready for the vote.
pub data Ready { person_id: Text, at: Moment }

// How far an open appeal has got, and its next deadline.
// It's only `closed` for the moment before its alarm ends it.
pub type Stage = reply(until: Moment) | voting(until: Moment?) | closed

// The next thing that's due in an appeal's timetable.
pub type Event = opening | halfway | close
pub data Alarm { at: Moment, event: Event }
pub data AlarmIndexes { due: store.Due }

pub AlarmIndexes is store.Indexes<Text, Alarm> {
  fn add_keys(edit self, _id: Text, alarm: Alarm) { @due.add(alarm.at) }
}

// What there are too few of, and how many there are.
pub type Pause = races(Int) | people(Int)
pub type Shortfall = paused(Pause) | votes(cast: Int, panel: Int)
pub data Expiry { at: Moment, reason: Shortfall }

// Those who owned the boat at the lodging, and aren't ready yet.
pub fn Appeal.awaited(self) -> List<Text> {
  @owners_when_lodged.filter(id => id != @appellant_id and not @ready.any(it => it.person_id == id))
}

fn Appeal.is_ready(self) -> Bool { not @owners_when_lodged.is_empty() and @awaited().is_empty() }

pub fn State.voting_opens(self, appeal: Appeal) -> Moment {
  in_full = appeal.lodged_at + 24h * @season(appeal.season).rules.days_to_reply
  if appeal.is_ready() {
    min(appeal.ready.last()?.at else appeal.lodged_at, in_full)
  } else {
    in_full
  }
}

pub fn State.voting_closes(self, appeal: Appeal) -> Moment? {
  @voting_opens(appeal) + 24h * (try @season(appeal.season).rules.days_to_vote)
}

// The rules and the mutations both call this and `shortfall`, so only their claims would notice a
// slip.
pub fn State.stage(self, appeal: Appeal, now: Moment) -> Stage {
  spec rules = @season(appeal.season).rules

  claim (result is :reply(_)) == not appeal.has_heard_owners(rules, now)
  claim (result is :closed) == appeal.is_past_close(rules, now)

  // The deadline that's shown is the moment at which the stage ends.
  claim every later: Moment {
    match result {
      :reply(until) => appeal.has_heard_owners(rules, later) == (later >= until)
      :voting(some(until)) => appeal.is_past_close(rules, later) == (later >= until)
      :voting(none) => not appeal.is_past_close(rules, later)
      :closed => true
    }
  }

  // A clock that's set back doesn't stop a vote that had nobody to wait for.
  has_wait = @season(appeal.season).rules.days_to_reply > 0 and not appeal.is_ready()
  (opens, closes) = (@voting_opens(appeal), @voting_closes(appeal))
  if has_wait and now < opens { return :reply(opens) }
  if closes is some(deadline) and now >= deadline { :closed } else { :voting(closes) }
}

// Whether voting has closed on an appeal that hasn't ended yet.
fn State.has_appeal_to_end(self, now: Moment) -> Bool {
  @alarms.all_by(it => it.due.index).through(now).keys().any(id => {
    @appeals.get(id) is some(appeal) and @is_open(appeal) and @stage(appeal, now) is :closed
  })
}

// Why nobody can vote on an open appeal just now, or none if its panel can.
pub fn State.pause(self, appeal: Appeal) -> Pause? {
  races = @findings(appeal.boat_id).size
  if races < @season(appeal.season).rules.min_races { return some(:races(races)) }
  short = try @shortage(appeal, @panel(appeal).size)
  some(:people(short.people))
}

// Why an open appeal would expire if voting closed now, or none if it would be decided.
pub fn State.shortfall(self, id: Str, appeal: Appeal) -> Shortfall? {
  spec rules = @season(appeal.season).rules
  spec races = @findings(appeal.boat_id).size
  spec people = @panel_of(appeal).size
  spec voted = @panel_of(appeal).count(voter_id => @votes.row((id, voter_id)) is not none)

  claim match result {
    some(:paused(:races(had))) => had == races and races < rules.min_races
    some(:paused(:people(had))) => had == people and people < rules.smallest_panel
    some(:votes(had, of)) => had == voted and of == people and 2 * voted <= people
    none => races >= rules.min_races and people >= rules.smallest_panel and 2 * voted > people
  }

  if @pause(appeal) is some(reason) { return some(:paused(reason)) }
  panel = @panel(appeal)
  cast = panel.count(voter_id => @votes.has((id, voter_id)))
  if 2 * cast <= panel.size { some(:votes(cast, panel.size)) } else { none }
}

// ## What the claims mean
// These are written from NOTES.md, and call none of the code above.

pub spec fn Appeal.has_heard_owners(self, rules: SeasonRules, now: Moment) -> Bool {
  rules.days_to_reply == 0 or now >= @lodged_at + 24h * rules.days_to_reply or @has_ready_owners()
}

spec fn Appeal.has_ready_owners(self) -> Bool {
  @owners_when_lodged.size > 0 and every id in @owners_when_lodged {
    id == @appellant_id or any said in @ready { said.person_id == id }
  }
}

// Whether the days to vote have passed since either thing that opens the vote.
pub spec fn Appeal.is_past_close(self, rules: SeasonRules, now: Moment) -> Bool {
  days = rules.days_to_vote else return false
  now >= @lodged_at + 24h * rules.days_to_reply + 24h * days
    or (@has_ready_owners() and now >= (@ready.last()?.at else @lodged_at) + 24h * days)
}
