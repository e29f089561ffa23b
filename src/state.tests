// These tests break each rule in rules.stet on purpose. The mutations never do, so nothing else
// would notice if a rule were weakened or removed.

const start = Moment.epoch() + 48h

// Ann's Tern and Bo's Skua are in Sport. Tern has sailed one race, with a handicap of 120, and Bo
// has appealed that.
fn sample_state() -> State {
  var db = State { current_season: 1 }
  db.seasons.put(1, Season {
    name: "2027",
    rules: SeasonRules { cap: 12, min_races: 1, smallest_panel: 1 },
  })

  db.divisions.put("sport", Division { name: "Sport" })
  db.boats.put("tern", tern())
  db.boats.put("skua", Boat { ..tern(), name: "Skua", sail_number: "2", owner_ids: ["bo"] })
  db.races.put("opener", race_under(120))
  db.appeals.put("appeal", appeal_by("bo", "tern"))
  db
}

fn tern() -> Boat {
  Boat {
    name: "Tern",
    sail_number: "1",
    division_id: "sport",
    first_handicap: 120,
    owner_ids: ["ann"],
  }
}

fn appeal_by(appellant_id: Str, boat_id: Str) -> Appeal {
  Appeal {
    boat_id,
    season: 1,
    appellant_id,
    lodged_at: start,
    grounds: "Fast.",
    rivals_when_lodged: ["bo", "ann"],
  }
}

fn race_under(handicap: Int) -> Race {
  entry = Entry { boat_id: "tern", handicap, finish: :finished(3600) }
  Race { season: 1, name: "Opener", start, distance: 5, entries: [entry] }
}

// Returns the rule that `user_id` would break by making this edit, or none if it's allowed.
fn broken_rule(user_id: Str, role: Role = :member, make_edit: fn(edit State)) -> Text? {
  before = sample_state()
  var after = copy before, tx = saved_state.fake_tx(user_id, Moment.epoch(), role.rank())
  make_edit(edit after)
  saved_state.run_rules(before, after, edit tx)
  tx.broken_rule.map(rule => "{rule.text()}")
}

test "only a race officer can set someone else's name" {
  expect broken_rule("ann", db => db.names.put("ann", "Ann")) is none
  expect broken_rule("bo", :officer, db => db.names.put("ann", "Ann")) is none
  expect broken_rule("bo", db => db.names.put("ann", "Ann"))
    == "only a race officer can set someone else's name"
}

test "only a race officer enters the fleet" {
  sport = Division { name: "Sportboats" }
  expect broken_rule("bo", :officer, db => db.divisions.put("sport", sport)) is none
  expect broken_rule("bo", db => db.divisions.put("sport", sport))
    == "only a race officer enters the fleet"
}

test "a boat's division exists" {
  stray = Boat { ..tern(), division_id: "gone" }
  expect broken_rule("bo", :officer, db => db.divisions.remove("sport"))
    == "a boat's division exists"
  expect broken_rule("bo", :officer, db => db.boats.put("tern", stray))
    == "a boat's division exists"
}

test "only an admin sets up the season and the committee" {
  season = Season { name: "2027", rules: SeasonRules { cap: 99, min_races: 1, smallest_panel: 1 } }
  expect broken_rule("bo", :admin, db => db.seasons.put(2, season)) is none
  expect broken_rule("bo", :officer, db => db.seasons.put(2, season))
    == "only an admin sets up the season and the committee"
  expect broken_rule("bo", :officer, db => db.committee.put("bo", Seat { since: start }))
    == "only an admin sets up the season and the committee"
  expect broken_rule("bo", :officer, db => db.current_season += 1)
    == "only an admin sets up the season and the committee"
}

test "a race keeps the handicaps that it was sailed under" {
  expect broken_rule("bo", :officer, db => db.races.put("second", race_under(120))) is none
  expect broken_rule("bo", :officer, db => db.races.put(each("opener", "second"), race_under(126)))
    == "a race keeps the handicaps that it was sailed under"
}

test "a boat that has raced keeps its first handicap" {
  rule = "a boat that has raced keeps its first handicap"
  expect broken_rule("bo", :officer, db => db.boats.put("tern", Boat {
    ..tern(),
    first_handicap: 126,
  })) == rule

  expect broken_rule("bo", :officer, db => db.boats.remove("tern")) == rule
}

test "an adjustment applies only to races that start after it" {
  boat = Boat { ..tern(), adjustments: [Adjustment { season: 1, at: start, change: 6 }] }
  expect [start - 1h, start, start + 1ms].map(at => boat.handicap_at(at)) == [120, 120, 126]
}

test "a season's rules are fixed by its first appeal" {
  expect broken_rule("di", :admin, db => _ = db.seasons.update(1, season => season.name = "Summer"))
    is none
  expect broken_rule("di", :admin, db => _ = db.seasons.update(1, season => season.rules.cap = 30))
    == "a season's rules are fixed by its first appeal"
}

test "an appeal is lodged by an owner, in their own name" {
  anns = appeal_by("ann", "skua")
  expect broken_rule("ann", db => db.appeals.put("new", anns)) is none
  forgeries = [
    ("bo", anns),
    ("cy", appeal_by("cy", "skua")),
    ("ann", Appeal { ..anns, rivals_when_lodged: [] }),
    ("ann", Appeal { ..anns, reply: "We agree." }),
    ("ann", Appeal { ..anns, season: 2 }),
  ]

  for (user_id, appeal) in forgeries {
    expect broken_rule(user_id, db => db.appeals.put("new", appeal))
      == "an appeal is lodged by an owner, in their own name"
  }
}

fn amending(user_id: Str, make_edit: fn(edit Appeal)) -> Text? {
  broken_rule(user_id, db => _ = db.appeals.update("appeal", make_edit))
}

test "an appeal is only changed while it's open, by those it concerns" {
  rule = "an appeal is only changed while it's open, by those it concerns"
  expect amending("ann", appeal => appeal.reply = "No.") is none
  expect amending("bo", appeal => appeal.reply = "Yes.") == rule
  expect amending("bo", appeal => appeal.outcome = :withdrawn) is none
  expect amending("ann", appeal => appeal.outcome = :withdrawn) == rule
  expect amending("bo", appeal => appeal.rivals_when_lodged = []) == rule
  expect broken_rule("bo", :admin, db => db.appeals.remove("appeal")) == rule
}
