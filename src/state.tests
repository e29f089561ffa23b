// These tests break each rule in rules.stet on purpose. The mutations never do, so nothing else
// would notice if a rule were weakened or removed.

const start = Moment.epoch() + 48h

// Ann's Tern and Bo's Skua are in Sport. Tern has sailed one race, with a handicap of 120, and Bo
// has appealed that. Ann and Cy are the committee, so Cy alone is the panel.
fn sample_state() -> State {
  var db = State { current_season: 1 }
  db.seasons.put(1, Season {
    name: "2027",
    rules: SeasonRules { cap: 12, min_races: 1, smallest_panel: 1 },
  })

  db.divisions.put("sport", Division { name: "Sport" })
  db.boats.put("tern", tern())
  db.boats.put("skua", Boat { ..tern(), name: "Skua", sail_number: "2", owner_ids: ["bo"] })
  db.races.put("opener", race_under(120))
  db.appeals.put("appeal", appeal_by("bo", "tern"))
  for id in ["ann", "cy"] { db.committee.put(id, Seat { since: start }) }
  db
}

fn tern() -> Boat {
  Boat {
    name: "Tern",
    sail_number: "1",
    division_id: "sport",
    first_handicap: 120,
    owner_ids: ["ann"],
  }
}

fn appeal_by(appellant_id: Str, boat_id: Str) -> Appeal {
  Appeal {
    boat_id,
    season: 1,
    appellant_id,
    lodged_at: start,
    grounds: "Fast.",
    rivals_when_lodged: ["bo", "ann"],
  }
}

fn race_under(handicap: Int) -> Race {
  entry = Entry { boat_id: "tern", handicap, finish: :finished(3600), division: "Sport" }
  rival = Entry { boat_id: "skua", handicap: 120, finish: :finished(3555), division: "Sport" }
  Race { season: 1, name: "Opener", start, distance: 5, entries: [entry, rival] }
}

// Returns the rule that `user_id` would break by making this edit, or none if it's allowed.
fn broken_rule(user_id: Str, role: Role = :member, make_edit: fn(edit State)) -> Text? {
  broken_from(sample_state(), user_id, role, make_edit)
}

fn broken_from(before: State, user_id: Str, role: Role, make_edit: fn(edit State)) -> Text? {
  var after = copy before, tx = saved_state.fake_tx(user_id, Moment.epoch(), role.rank())
  make_edit(edit after)
  saved_state.run_rules(before, after, edit tx)
  tx.broken_rule.map(rule => "{rule.text()}")
}

test "only a race officer can set someone else's name" {
  expect broken_rule("ann", db => db.names.put("ann", "Ann")) is none
  expect broken_rule("bo", :officer, db => db.names.put("ann", "Ann")) is none
  expect broken_rule("bo", db => db.names.put("ann", "Ann"))
    == "only a race officer can set someone else's name"
}

test "only a race officer enters the fleet" {
  sport = Division { name: "Sportboats" }
  expect broken_rule("bo", :officer, db => db.divisions.put("sport", sport)) is none
  expect broken_rule("bo", db => db.divisions.put("sport", sport))
    == "only a race officer enters the fleet"
}

test "a boat's division exists" {
  stray = Boat { ..tern(), division_id: "gone" }
  expect broken_rule("bo", :officer, db => db.divisions.remove("sport"))
    == "a boat's division exists"
  expect broken_rule("bo", :officer, db => db.boats.put("tern", stray))
    == "a boat's division exists"
}

test "who has been in a division is noted truly, and for good" {
  rule = "who has been in a division is noted truly, and for good"
  expect as_admin(sample_state(), db => db.note_division("tern", tern(), start)) is none
  for key in [(1, "cy", "sport"), (1, "ann", "cruiser"), (2, "ann", "sport")] {
    expect as_admin(sample_state(), db => db.past_sailors.put(key, start)) == rule
  }

  expect as_admin(sample_state(), db => db.past_boats.put((1, "tern", "cruiser"), start)) == rule
  expect as_admin(next_season(), db => db.past_sailors.put((2, "ann", "sport"), start)) == rule

  var noted = sample_state()
  noted.note_division("tern", tern(), start)
  expect as_admin(noted, db => db.past_sailors.remove((1, "ann", "sport"))) == rule
  expect as_admin(noted, db => db.past_boats.remove((1, "tern", "sport"))) == rule
}

const generous = Season {
  name: "2028",
  rules: SeasonRules { cap: 99, min_races: 1, smallest_panel: 1 },
}

fn force_season(edit db: State, number: Int) {
  db.current_season = number
  db.seasons.put(number, generous)
}

// A second season is under way, so the sample's race and appeal are in an earlier one.
fn next_season() -> State {
  var db = sample_state()
  force_season(edit db, 2)
  db
}

test "only an admin sets up the season and the committee" {
  expect broken_rule("bo", :admin, db => force_season(edit db, 2)) is none
  expect broken_rule("bo", :officer, db => db.seasons.put(2, generous))
    == "only an admin sets up the season and the committee"
  expect broken_rule("bo", :officer, db => db.committee.put("bo", Seat { since: start }))
    == "only an admin sets up the season and the committee"
  expect broken_rule("bo", :officer, db => db.current_season += 1)
    == "only an admin sets up the season and the committee"
}

fn as_admin(before: State, make_edit: fn(edit State)) -> Text? {
  broken_from(before, "di", :admin, make_edit)
}

test "the season only goes forward, and one that's over isn't changed" {
  rule = "the season only goes forward, and one that's over isn't changed"
  expect as_admin(next_season(), db => force_season(edit db, 3)) is none
  expect as_admin(next_season(), db => force_season(edit db, 4)) == rule
  expect as_admin(next_season(), db => db.current_season = each(0, 1, 3)) == rule
  expect as_admin(next_season(), db => db.seasons.put(3, generous)) == rule
  expect as_admin(next_season(), db => db.seasons.remove(2)) == rule
  expect as_admin(next_season(), db => _ = db.seasons.update(2, it => it.name = "New")) is none
  expect as_admin(next_season(), db => _ = db.seasons.update(1, it => it.name = "Old")) == rule
}

test "an earlier season's races are closed" {
  rule = "an earlier season's races are closed"
  later = Race { ..race_under(120), start: start + 1h }
  expect as_admin(sample_state(), db => force_deletion(edit db, _ => {})) is none
  expect as_admin(next_season(), db => db.races.put("second", Race { ..later, season: 2 })) is none
  expect as_admin(next_season(), db => db.races.put(each("opener", "second"), later)) == rule
  expect as_admin(next_season(), db => force_deletion(edit db, _ => {})) == rule
  for before in [sample_state(), next_season()] {
    expect as_admin(before, db => _ = db.races.update("opener", it => it.season = 2)) == rule
  }
}

// Has Di delete the race, without any of the mutation's checks.
fn force_deletion(edit db: State, tamper: fn(edit DeletedRace)) {
  var record = db.record_of_deleting(race_under(120), "di", Moment.epoch())
  tamper(edit record)
  db.deleted_races.put("opener", record)
  db.races.remove("opener")
}

test "a deleted race goes on a record that's never changed" {
  rule = "a deleted race goes on a record that's never changed"
  expect as_admin(sample_state(), db => db.races.remove("opener")) == rule
  expect as_admin(sample_state(), db => force_deletion(edit db, it => it.deleted_by.id = "bo"))
    == rule
  expect as_admin(sample_state(), db => force_deletion(edit db, it => it.deleted_at = start))
    == rule
  expect as_admin(
    sample_state(),
    db => force_deletion(edit db, it => it.starters[0].handicap = 160),
  ) == rule
  expect as_admin(sample_state(), db => {
    force_deletion(edit db, _ => {})
    db.races.put("opener", race_under(120))
  }) == rule

  var deleted = sample_state()
  force_deletion(edit deleted, _ => {})
  expect as_admin(deleted, db => db.deleted_races.remove("opener")) == rule
  expect as_admin(deleted, db => _ = db.deleted_races.update("opener", it => it.name = "Drill"))
    == rule
}

test "no race starts before its season opens" {
  rule = "no race starts before its season opens"
  var before = sample_state()
  before.appeals.remove("appeal")
  expect as_admin(before, db => force_opening(edit db, start)) is none
  expect as_admin(before, db => force_opening(edit db, start + 1ms)) == rule

  force_opening(edit before, start)
  early = Race { ..race_under(120), start: start - 1ms }
  expect as_admin(before, db => db.races.put(each("opener", "second"), early)) == rule
}

fn force_opening(edit db: State, opening: Moment) {
  _ = db.seasons.update(1, season => season.rules.opening = opening)
}

test "a race keeps the handicaps that it was sailed under" {
  expect broken_rule("bo", :officer, db => db.races.put("second", race_under(120))) is none
  expect broken_rule("bo", :officer, db => db.races.put(each("opener", "second"), race_under(126)))
    == "a race keeps the handicaps that it was sailed under"
}

test "a race remembers the handicap of a boat that's taken off it" {
  rule = "a race keeps the handicaps that it was sailed under"
  [tern_entry, skua_entry] = race_under(120).entries else panic("it has two boats")
  without_tern = Race { ..race_under(120), entries: [skua_entry], taken_off: [tern_entry] }
  expect as_admin(sample_state(), db => db.races.put("opener", without_tern)) is none
  for taken_off in [List<Entry>(), [Entry { ..tern_entry, handicap: 126 }]] {
    expect as_admin(sample_state(), db => db.races.put("opener", Race {
      ..without_tern,
      taken_off,
    })) == rule
  }

  var faster = sample_state()
  faster.races.put("opener", without_tern)
  expect as_admin(faster, db => db.races.put("opener", race_under(120))) is none
  faster.boats.put("tern", Boat { ..tern(), first_handicap: 90 })
  expect as_admin(faster, db => db.races.put("opener", race_under(90))) == rule
}

test "a race keeps the division that each boat was in when it was put on its sheet" {
  rule = "a race keeps the division that each boat was in when it was put on its sheet"
  var renamed = sample_state()
  renamed.divisions.put("sport", Division { name: "Sportboats" })
  var today = race_under(120)
  for edit entry in today.entries { entry.division = "Sportboats" }
  expect as_admin(renamed, db => db.races.put("second", today)) is none
  expect as_admin(renamed, db => db.races.put("second", race_under(120))) == rule
  expect as_admin(renamed, db => _ = db.races.update("opener", it => it.name = "First")) is none
  expect as_admin(renamed, db => db.races.put("opener", today)) == rule

  // Nor can it be changed on the way off the sheet, or on the way back.
  [tern_entry, skua_entry] = race_under(120).entries else panic("it has two boats")
  without_tern = Race { ..today, entries: [skua_entry], taken_off: [today.entries[0]] }
  expect as_admin(renamed, db => db.races.put("opener", without_tern)) == rule
  renamed.races.put("opener", Race { ..without_tern, taken_off: [tern_entry] })
  expect as_admin(renamed, db => db.races.put("opener", race_under(120))) is none
  put_back = Race { ..today, entries: [today.entries[0], skua_entry] }
  expect as_admin(renamed, db => db.races.put("opener", put_back)) == rule
}

test "a boat that has raced keeps its first handicap" {
  rule = "a boat that has raced keeps its first handicap"
  expect broken_rule("bo", :officer, db => db.boats.put("tern", Boat {
    ..tern(),
    first_handicap: 126,
  })) == rule

  expect broken_rule("bo", :officer, db => db.boats.remove("tern")) == rule
}

test "an adjustment applies only to races that start after it" {
  boat = Boat {
    ..tern(),
    adjustments: [Adjustment { appeal_id: "appeal", season: 1, at: start, change: 6 }],
  }

  expect [start - 1h, start, start + 1ms].map(at => boat.handicap_at(at)) == [120, 120, 126]
}

test "a race has the adjustments from before it, and a season's total has only its own" {
  boat = Boat {
    ..tern(),
    adjustments: [
      Adjustment { appeal_id: "first", season: 1, at: start - 2h, change: 6 },
      Adjustment { appeal_id: "second", season: 2, at: start - 1h, change: -10 },
      Adjustment { appeal_id: "third", season: 2, at: start + 1h, change: 3 },
    ],
  }

  expect [start - 90m, start, start + 2h].map(at => boat.handicap_at(at)) == [126, 116, 119]
  expect [1, 2, 3].map(season => boat.moved_in(season)) == [6, -7, 0]
}

test "a season's rules are fixed by its first appeal" {
  expect broken_rule("di", :admin, db => _ = db.seasons.update(1, season => season.name = "Summer"))
    is none
  expect broken_rule("di", :admin, db => _ = db.seasons.update(1, season => season.rules.cap = 30))
    == "a season's rules are fixed by its first appeal"
  expect broken_rule("di", :admin, db => force_opening(edit db, start))
    == "a season's rules are fixed by its first appeal"
}

// Has Di give a seat, without any of the mutation's checks.
fn seating(id: Str, number: Int, is_self_given: Bool) -> Text? {
  as_admin(sample_state(), db => {
    db.seats_given += 1
    db.committee.put(id, Seat { since: start, number, is_self_given })
  })
}

test "a new seat comes after all others, and shows if it was self-given" {
  rule = "a new seat comes after all others, and shows if it was self-given"
  expect seating("ed", 1, false) is none and seating("di", 1, true) is none
  expect seating("ed", each(0, 2), false) == rule
  expect seating("di", 1, false) == rule
  expect seating("cy", 1, false) == rule
  expect as_admin(sample_state(), db => db.seats_given -= 1) == rule
}

test "an appeal is lodged by an owner, in their own name" {
  anns = Appeal {
    ..appeal_by("ann", "skua"),
    lodged_at: Moment.epoch(),
    owners_when_lodged: ["bo"],
    division_when_lodged: "Sport",
  }

  expect broken_rule("ann", db => db.appeals.put("new", anns)) is none
  forgeries = [
    ("bo", anns),
    ("cy", Appeal { ..anns, appellant_id: "cy" }),
    ("ann", Appeal { ..anns, rivals_when_lodged: [] }),
    ("ann", Appeal { ..anns, reply: "We agree." }),
    ("ann", Appeal { ..anns, season: 2 }),
    ("ann", Appeal { ..anns, seats_given: 1 }),
    ("ann", Appeal { ..anns, lodged_at: Moment.epoch() - 1ms }),
    ("ann", Appeal { ..anns, owners_when_lodged: ["ann"] }),
    ("ann", Appeal { ..anns, division_when_lodged: "Cruiser" }),
    ("ann", Appeal { ..anns, division_when_lodged: none }),
    ("ann", Appeal { ..anns, ready: [ready_now("bo")] }),
    ("ann", Appeal { ..anns, deferral: date_by("ann", start) }),
  ]

  for (user_id, appeal) in forgeries {
    expect broken_rule(user_id, db => db.appeals.put("new", appeal))
      == "an appeal is lodged by an owner, in their own name"
  }
}

fn amending(user_id: Str, make_edit: fn(edit Appeal)) -> Text? {
  broken_rule(user_id, db => _ = db.appeals.update("appeal", make_edit))
}

test "an appeal is only changed while it's open, by those it concerns" {
  rule = "an appeal is only changed while it's open, by those it concerns"
  expect amending("ann", appeal => appeal.reply = "No.") is none
  expect amending("bo", appeal => appeal.reply = "Yes.") == rule
  expect amending("bo", appeal => appeal.outcome = :withdrawn) is none
  expect amending("ann", appeal => appeal.outcome = :withdrawn) == rule
  expect amending("bo", appeal => appeal.rivals_when_lodged = []) == rule
  expect amending("bo", appeal => appeal.division_when_lodged = "Cruiser") == rule
  expect broken_rule("bo", :admin, db => db.appeals.remove("appeal")) == rule
}

// The sample with a day to reply and a day to vote, in which Ann and Di owned Tern when it was
// appealed `age` ago.
fn timed_state(age: Duration) -> State {
  var db = sample_state()
  _ = db.seasons.update(
    1,
    season => (season.rules.days_to_reply, season.rules.days_to_vote) = (1, some(1)),
  )
  db.alarms.put("appeal", Alarm { at: Moment.epoch() - age + 24h, event: :opening })
  db.appeals.put("appeal", Appeal {
    ..appeal_by("bo", "tern"),
    lodged_at: Moment.epoch() - age,
    owners_when_lodged: ["ann", "di"],
  })

  db
}

fn ready_now(person_id: Str) -> Ready { Ready { person_id, at: Moment.epoch() } }

fn force_ready(edit db: State, ready: List<Ready>) {
  _ = db.appeals.update("appeal", appeal => appeal.ready = ready)
}

test "an owner says for themselves that they're ready, and can't take it back" {
  rule = "an owner says for themselves that they're ready, and can't take it back"
  expect as_admin(timed_state(1h), db => force_ready(edit db, [ready_now("di")])) is none
  expect as_admin(timed_state(24h), db => force_ready(edit db, [ready_now("di")])) == rule
  expect as_admin(timed_state(1h), db => force_ready(edit db, [ready_now("ann")])) == rule
  backdated = Ready { person_id: "di", at: Moment.epoch() - 1h }
  expect as_admin(timed_state(1h), db => force_ready(edit db, [backdated])) == rule
  expect broken_from(timed_state(1h), "cy", :admin, db => force_ready(edit db, [ready_now("cy")]))
    == rule

  var said = timed_state(1h)
  force_ready(edit said, [ready_now("di")])
  expect as_admin(said, db => force_ready(edit db, [])) == rule
}

fn date_by(id: Str, until: Moment) -> Deferral {
  Deferral { until, set_by: Named { id, name: "" } }
}

fn force_date(edit db: State, deferral: Deferral?) {
  _ = db.appeals.update("appeal", appeal => appeal.deferral = deferral)
}

test "only an admin with no stake sets an appeal's date, within its limits" {
  rule = "only an admin with no stake sets an appeal's date, within its limits"
  latest = start + 24h * 90
  expect as_admin(sample_state(), db => force_date(edit db, date_by("di", latest))) is none
  for forged in [date_by("di", start), date_by("di", latest + 1ms), date_by("cy", latest)] {
    expect as_admin(sample_state(), db => force_date(edit db, forged)) == rule
  }

  var dated = sample_state()
  force_date(edit dated, date_by("di", start + 1h))
  expect as_admin(dated, db => force_date(edit db, none)) is none
  for (user_id, role) in [("ann", Role.admin), ("bo", :admin), ("di", :officer)] {
    for deferral in [some(date_by(user_id, latest)), none] {
      expect broken_from(dated, user_id, role, db => force_date(edit db, deferral)) == rule
    }
  }

  force_decision(edit dated, 3, _ => {})
  expect as_admin(dated, db => force_date(edit db, none))
    == "an appeal is only changed while it's open, by those it concerns"
}

test "nobody piles up withdrawn appeals" {
  withdrawn = Appeal { ..appeal_by("bo", "tern"), outcome: :withdrawn }
  var before = sample_state()
  for id in ["first", "second"] { before.appeals.put(id, withdrawn) }
  before.appeals.put("another boat", Appeal { ..withdrawn, boat_id: "skua" })
  before.appeals.put("another owner", Appeal { ..withdrawn, appellant_id: "ann" })
  before.appeals.put("another season", Appeal { ..withdrawn, season: 0 })
  expect broken_from(before, "bo", :member, db => db.appeals.put("appeal", withdrawn)) is none

  before.appeals.put("third", withdrawn)
  expect broken_from(before, "bo", :member, db => db.appeals.put("appeal", withdrawn))
    == "nobody piles up withdrawn appeals"
}

// Has Di unseat Cy and record that, without any of the mutation's checks.
fn force_unseating(edit db: State, tamper: fn(edit PanelChange)) {
  before = copy db
  db.committee.remove("cy")
  db.record_panel_changes(before, "di", Moment.epoch())
  _ = db.panel_changes.update(("appeal", 0), tamper)
}

test "a panel's record only gains what has just happened to it" {
  rule = "a panel's record only gains what has just happened to it"
  expect as_admin(sample_state(), db => force_unseating(edit db, _ => {})) is none
  expect as_admin(sample_state(), db => force_unseating(edit db, it => it.made_by.id = "bo"))
    == rule
  expect as_admin(sample_state(), db => force_unseating(edit db, it => it.made_at = start)) == rule
  expect as_admin(sample_state(), db => force_unseating(edit db, it => it.left = [])) == rule

  var changed = sample_state()
  force_unseating(edit changed, _ => {})
  expect as_admin(changed, db => db.panel_changes.remove(("appeal", 0))) == rule
  expect as_admin(
    changed,
    db => _ = db.panel_changes.update(("appeal", 0), it => it.made_by.name = "Bo"),
  ) == rule
}

// The sample's seats and appeal have the defaults that an earlier release's rows are read with.
test "an appeal from before seats were numbered keeps its panel, and its rivals stay rivals" {
  var db = sample_state()
  appeal = appeal_by("bo", "tern")
  db.races.remove("opener")
  for id in ["di", "ed"] { db.committee.put(id, Seat { since: appeal.lodged_at + 1h }) }
  skua = Boat { ..db.boat("skua"), crew_ids: ["ed"] }
  db.boats.put("skua", skua)
  expect db.panel(appeal) == ["cy", "di"]

  db.committee.put("flo", Seat { since: start + 2h, number: 1 })
  db.note_division("skua", skua, start + 2h)
  db.boats.put("skua", Boat { ..skua, crew_ids: [] })
  expect db.panel(appeal) == ["cy", "di"]
}

test "someone whom only an older appeal remembers in its division counts as listed" {
  var db = sample_state()
  db.boats.put("skua", Boat { ..db.boat("skua"), owner_ids: [] })
  expect db.was_listed_since_first_race("bo") and not db.was_listed_since_first_race("cy")
}

test "a season and an appeal from before there were timetables have no wait and no close" {
  db = sample_state()
  rules = db.season(1).rules
  expect (rules.days_to_reply, rules.new_races) == (0, 0) and rules.days_to_vote is none
  expect db.stage(appeal_by("bo", "tern"), start + each(-1h, 0s, 24h * 100)) is :voting(none)
}

fn force_vote(edit db: State, voter_id: Str, change: Int) {
  db.votes.put(("appeal", voter_id), Private("appeal", Vote { change, note: "" }))
}

// Has Cy vote for `change` and records that as the decision, without any of the mutation's checks.
fn force_decision(edit db: State, change: Int, tamper: fn(edit Decision)) {
  force_vote(edit db, "cy", change)
  force_ruling(edit db, change, tamper)
}

fn force_ruling(edit db: State, change: Int, tamper: fn(edit Decision)) {
  var decision = Decision {
    at: Moment.epoch(),
    change,
    handicap: db.boat("tern").handicap(),
    moved: db.boat("tern").moved_in(1),
    findings: db.findings("tern"),
    panel: ["cy"],
    stood_aside: [Recusal { person_id: "ann", conflict: :aboard }],
    division: "Sport",
  }

  tamper(edit decision)
  _ = db.appeals.update("appeal", appeal => appeal.outcome = :decided(decision))
  force_adjustment(edit db, decision.change)
}

fn force_adjustment(edit db: State, change: Int) {
  adjustment = Adjustment { appeal_id: "appeal", season: 1, at: Moment.epoch(), change }
  _ = db.boats.update("tern", boat => boat.adjustments.push(adjustment))
}

test "only an open appeal's panel votes, each for themselves" {
  expect broken_rule("cy", db => force_vote(edit db, "cy", 3)) is none
  (user_id, voter_id) = each(("ann", "ann"), ("di", "di"), ("ann", "cy"))
  expect broken_rule(user_id, :admin, db => force_vote(edit db, voter_id, 3))
    == "only an open appeal's panel votes, each for themselves"
}

fn voting_in(before: State) -> Text? {
  broken_from(before, "cy", :member, db => force_vote(edit db, "cy", 3))
}

test "a vote is only taken while voting is open" {
  rule = "a vote is only taken while voting is open"
  expect voting_in(timed_state(each(24h, 48h - 1ms))) is none
  expect voting_in(timed_state(48h)) == rule
  var early = timed_state(24h - 1ms)
  expect voting_in(early) == rule
  force_ready(edit early, [ready_now("di")])
  expect voting_in(early) == rule
  force_ready(edit early, [ready_now("di"), ready_now("ann")])
  expect voting_in(early) is none
}

test "an appeal is decided as its panel voted" {
  rule = "an appeal is decided as its panel voted"
  expect broken_rule("cy", db => force_decision(edit db, 3, _ => {})) is none
  expect broken_rule("cy", db => force_decision(edit db, 3, it => it.change = 6)) == rule

  var larger_panel = sample_state()
  larger_panel.committee.put("di", Seat { since: start })
  expect broken_from(larger_panel, "cy", :member, db => force_decision(edit db, 3, _ => {})) == rule

  var small_panel = sample_state()
  _ = small_panel.seasons.update(1, season => season.rules.smallest_panel = 2)
  expect broken_from(small_panel, "cy", :member, db => force_decision(edit db, 3, _ => {})) == rule
}

// Cy, who is the whole panel, has voted for +3.
fn voted_state(age: Duration) -> State {
  var db = timed_state(age)
  force_vote(edit db, "cy", 3)
  db
}

fn closing(before: State, change: Int, is_at_close: Bool = true) -> Text? {
  broken_from(
    before,
    "",
    :member,
    db => force_ruling(edit db, change, it => it.is_at_close = is_at_close),
  )
}

fn ending(before: State, outcome: Outcome) -> Text? {
  broken_from(
    before,
    "bo",
    :member,
    db => _ = db.appeals.update("appeal", it => it.outcome = outcome),
  )
}

test "at the close, an appeal is decided as its panel voted" {
  expect closing(voted_state(48h), 3) is none
  expect closing(voted_state(48h), each(0, 2, 4)) == "an appeal is decided as its panel voted"
}

test "an appeal ends as its timetable says, and only expires for a true reason" {
  rule = "an appeal ends as its timetable says, and only expires for a true reason"
  expect closing(voted_state(48h - 1ms), 3) == rule
  expect closing(voted_state(48h), 3, is_at_close: false) == rule
  expect closing(timed_state(48h), 0) == rule

  silence = Expiry { at: Moment.epoch(), reason: :votes(0, 1) }
  expect ending(timed_state(48h), :expired(silence)) is none
  for before in [timed_state(48h - 1ms), voted_state(48h), sample_state()] {
    expect ending(before, :expired(silence)) == rule
  }

  for outcome in [
    Outcome.withdrawn,
    :expired(Expiry { ..silence, at: start }),
    :expired(Expiry { ..silence, reason: :paused(:races(0)) }),
  ] {
    expect ending(timed_state(48h), outcome) == rule
  }
}

test "nothing comes between an appeal's close and its ending" {
  refusal = "Voting has just closed on an appeal. Try again in a moment."
  expect as_admin(voted_state(48h - 1ms), db => force_season(edit db, 2)) is none
  expect as_admin(voted_state(48h), db => force_season(edit db, 2)) == refusal
  expect as_admin(voted_state(48h), db => db.committee.remove("cy")) == refusal
  expect as_admin(voted_state(48h), db => force_deletion(edit db, _ => {})) == refusal
}

test "an open appeal has an alarm by its close" {
  rule = "an open appeal has an alarm by its close"
  alarm = Alarm { at: Moment.epoch() + 47h, event: :close }
  expect as_admin(timed_state(1h), db => db.alarms.put("appeal", alarm)) is none
  expect as_admin(timed_state(1h + 1ms), db => db.alarms.put("appeal", alarm)) == rule
  expect as_admin(timed_state(1h), db => db.alarms.remove("appeal")) == rule
}

test "a decision rests on the minimum number of races" {
  var stricter = sample_state()
  _ = stricter.seasons.update(1, season => season.rules.min_races = 2)
  is_padded = each(false, true)
  expect broken_from(stricter, "cy", :member, db => {
    force_decision(edit db, 3, it => if is_padded { it.findings = it.findings + it.findings })
  }) == "a decision rests on the minimum number of races"
}

test "a handicap is adjusted by its appeal's decision, and nothing else" {
  rule = "a handicap is adjusted by its appeal's decision, and nothing else"
  expect broken_rule("di", :admin, db => force_adjustment(edit db, 3)) == rule
  expect broken_rule("cy", db => {
    force_decision(edit db, 3, _ => {})
    force_adjustment(edit db, 3)
  }) == rule
}

test "an adjustment is dated by its appeal's date, unless that has passed or nothing changes" {
  rule = "a handicap is adjusted by its appeal's decision, and nothing else"
  now = Moment.epoch()
  (until, change, due) = each((now + 1h, 3, now + 1h), (now - 1h, 3, now), (now + 1h, 0, now))
  var dated = timed_state(25h)
  force_date(edit dated, date_by("di", until))
  for at in [now - 1h, now, now + 1h] {
    broken = broken_from(dated, "cy", :member, db => {
      force_decision(edit db, change, _ => {})
      made = Adjustment { appeal_id: "appeal", season: 1, at, change, is_deferred: at > now }
      _ = db.boats.update("tern", boat => boat.adjustments = [made])
    })

    expect if at == due { broken is none } else { broken == rule }
  }
}

test "a boat's adjustments stay within the season's cap" {
  var adjusted = sample_state()
  force_adjustment(edit adjusted, 9)
  expect broken_from(adjusted, "cy", :member, db => force_decision(edit db, each(3, -21), _ => {}))
    is none
  expect broken_from(adjusted, "cy", :member, db => force_decision(edit db, each(4, -22), _ => {}))
    == "a boat's adjustments stay within the season's cap"
}

test "a decision records its time, and the boat and the committee as they were" {
  rule = "a decision records its time, and the boat and the committee as they were"
  var adjusted = sample_state()
  force_adjustment(edit adjusted, 6)
  expect deciding(adjusted, it => (it.handicap, it.moved) = (126, 6)) is none
  expect deciding(adjusted, it => it.at = it.at - 1ms) == rule
  expect deciding(adjusted, it => it.handicap = each(120, 129)) == rule
  expect deciding(adjusted, it => it.moved = 9) == rule
  expect deciding(adjusted, it => it.division = "Cruiser") == rule
  expect deciding(adjusted, it => it.stood_aside = []) == rule
  expect deciding(adjusted, it => it.stood_aside[0].conflict = :appellant) == rule
}

fn deciding(before: State, tamper: fn(edit Decision)) -> Text? {
  broken_from(before, "cy", :member, db => force_decision(edit db, 3, tamper))
}

test "a decision is never changed" {
  var decided = sample_state()
  force_decision(edit decided, 3, _ => {})
  expect broken_from(decided, "bo", :admin, db => db.appeals.put("appeal", appeal_by("bo", "tern")))
    == "an appeal is only changed while it's open, by those it concerns"
}

test "no space or invisible character makes a name a new one" (start_of: Text, end_of: Text) {
  unseen = each(" ", "\t", "\n", "\u{a0}", "\u{ad}", "\u{200b}", "\u{200e}", "\u{202f}", "\u{feff}")
  expect unique_key(start_of + unseen + end_of) == unique_key(start_of + end_of)
}

test "names that read differently are different" {
  expect unique_key(each("GBR 13", "GBR 1", "GBR-12", "GER 12")) != unique_key("GBR 12")
}
