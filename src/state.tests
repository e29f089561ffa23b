// These tests break each rule in rules.stet on purpose. The mutations never do, so nothing else
// would notice if a rule were weakened or removed.

// Returns the rule that `user_id` would break by making this edit, or none if it's allowed.
fn broken_rule(user_id: Str, role: Role = :member, make_edit: fn(edit State)) -> Text? {
  before = State {}
  var after = copy before, tx = saved_state.fake_tx(user_id, Moment.epoch(), role.rank())
  make_edit(edit after)
  saved_state.run_rules(before, after, edit tx)
  tx.broken_rule.map(rule => "{rule.text()}")
}

test "only a race officer can set someone else's name" {
  expect broken_rule("ann", db => db.names.put("ann", "Ann")) is none
  expect broken_rule("bo", :officer, db => db.names.put("ann", "Ann")) is none
  expect broken_rule("bo", db => db.names.put("ann", "Ann"))
    == "only a race officer can set someone else's name"
}

test "only a race officer enters the fleet" {
  sport = Division { name: "Sport" }
  expect broken_rule("bo", :officer, db => db.divisions.put("sport", sport)) is none
  expect broken_rule("bo", db => db.divisions.put("sport", sport))
    == "only a race officer enters the fleet"
}

test "a boat's division exists" {
  stray = Boat { name: "Tern", sail_number: "1", division_id: "gone", first_handicap: 90 }
  expect broken_rule("bo", :officer, db => db.boats.put("tern", stray))
    == "a boat's division exists"
}

test "only an admin sets up the season" {
  season = Season { name: "2027", rules: SeasonRules { cap: 99, min_races: 1, smallest_panel: 1 } }
  expect broken_rule("bo", :admin, db => db.seasons.put(2, season)) is none
  expect broken_rule("bo", :officer, db => db.seasons.put(2, season))
    == "only an admin sets up the season"
  expect broken_rule("bo", :officer, db => db.current_season += 1)
    == "only an admin sets up the season"
}
