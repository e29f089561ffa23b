// What the server saves. Rows are held in memory, and each change is synced to a log on disk before
// the reply is sent. rules.stet has the rules that every change has to follow.
part deferrals
part findings
part harms
part panels
part records
part rivals
part rule_checks
part rules
part soundness
part tallies
part timetables

import fields
import unicode
import server/members
import server/private_rows { Private, Reader }
import server/saved_state
import server/store
import ../share/adjusting
import ../share/measures { Distance, Finish, Handicap }
import ../share/scoring { Median }
import ./roles { Role }

// A form shows the message that follows each `where`.
pub type UserName = Text
  where not it.is_blank() and it.char_count() <= 100, "Enter a name of up to 100 characters."

pub type Name = Text
  where not it.is_blank() and it.char_count() <= 60, "Enter a name of up to 60 characters."

// Two names or sail numbers are the same if they differ only in case, in spaces of any kind, or in
// characters that don't show.
pub fn unique_key(name: Str) -> Text {
  var visible = ""
  for c in unicode.words(name).join("").chars {
    if not unicode.is_default_ignorable(c) { visible.push_char(c) }
  }

  unicode.name_key(visible)
}

// ## Seasons

pub type Cap = Int where 1 <= it <= 999, "Enter a whole number of seconds from 1 to 999."
pub type RaceCount = Int where 1 <= it <= 99, "Enter a number of races from 1 to 99."
pub type PanelSize = Int where 1 <= it <= 15, "Enter a number of people from 1 to 15."
pub type DaysToReply = Int where 0 <= it <= 30, "Enter a number of days from 0 to 30."
pub type DaysToVote = Int where 1 <= it <= 60, "Enter a number of days from 1 to 60."
pub type NewRaces = Int where 0 <= it <= 99, "Enter a number of races from 0 to 99."

// A season with no opening takes races from any time, and with no days to vote, voting never
// closes. The defaults are what a season that was saved without these has.
pub data SeasonRules {
  cap: Cap,
  min_races: RaceCount,
  smallest_panel: PanelSize,
  opening: Moment? = none,
  days_to_reply: DaysToReply = 0,
  days_to_vote: DaysToVote? = none,
  new_races: NewRaces = 0,
}

pub data Season { name: Name, rules: SeasonRules }

pub fn Season.opens_after(self, start: Moment) -> Bool {
  @rules.opening is some(opening) and start < opening
}

// ## Divisions

pub data Division { name: Name }

// A division's name as a race or an appeal recorded it. It's none in a row from before they did.
pub type PastName = Text?

pub data DivisionIndexes { name: store.Index<Text> }

pub DivisionIndexes is store.Indexes<Text, Division> {
  fn add_keys(edit self, _id: Text, division: Division) {
    @name.add_unique(unique_key(division.name))
  }
}

// ## Boats

pub type SailNumber = Text
  where not it.is_blank() and it.char_count() <= 20, "Enter a sail number of up to 20 characters."

pub type Design = Text where it.char_count() <= 60, "Keep the design to 60 characters."

// A change to a boat's handicap, in seconds per mile, for races that start after `at`. That's the
// time of its decision, unless it was deferred to a later date. `season` is the one that decided
// it.
pub data Adjustment {
  appeal_id: Text,
  season: Int,
  at: Moment,
  change: Int,
  is_deferred: Bool = false,
}

pub data Boat {
  name: Name,
  sail_number: SailNumber,
  design: Design = "",
  division_id: Text,
  first_handicap: Handicap,
  owner_ids: List<Text> = [],
  crew_ids: List<Text> = [],
  is_retired: Bool = false,
  adjustments: List<Adjustment> = [],
}

pub data BoatIndexes { sail_number: store.Index<Text>, division: store.Index<Text> }

pub BoatIndexes is store.Indexes<Text, Boat> {
  fn add_keys(edit self, _id: Text, boat: Boat) {
    @sail_number.add_unique(unique_key(boat.sail_number))
    @division.add(boat.division_id)
  }
}

pub fn Boat.has_aboard(self, person_id: Str) -> Bool {
  @owner_ids.has(person_id) or @crew_ids.has(person_id)
}

// The rules and the mutations both call the next three, so only their claims would notice a slip.
// This one includes an adjustment that's still waiting for its date.
pub fn Boat.handicap(self) -> Int {
  claim result == @first_handicap + total(@adjustments)

  @first_handicap + @adjustments.sum(it => it.change)
}

pub fn Boat.handicap_at(self, start: Moment) -> Int {
  claim result == @first_handicap + total(@adjustments.filter(it => it.at < start))

  @first_handicap + @adjustments.sum(it => if it.at < start { it.change } else { 0 })
}

// The sum of a season's adjustments, which is what its cap limits.
pub fn Boat.moved_in(self, season: Int) -> Int {
  claim result == total(@adjustments.filter(it => it.season == season))

  @adjustments.sum(it => if it.season == season { it.change } else { 0 })
}

spec fn total(adjustments: [Adjustment]) -> Int { adjustments.sum(it => it.change) }

// ## Races

// `handicap` is the one that the boat sailed under, and `division` is from when it was first put on
// the sheet.
pub data Entry { boat_id: Text, handicap: Int, finish: Finish, division: PastName = none }

pub spec fn Entry.is_over_by(self, now: Moment, start: Moment) -> Bool {
  if @finish is :finished(elapsed) { start.ms() + 1000 * elapsed <= now.ms() } else { true }
}

// `taken_off` has the entries that corrections have removed. They count for nothing, except that a
// boat that's put back has to have the same handicap, and keeps its division.
pub data Race {
  season: Int,
  name: Name,
  start: Moment,
  distance: Distance,
  entries: List<Entry>,
  taken_off: List<Entry> = [],
}

pub data RaceIndexes { boat: store.Index<Text>, season: store.Index<Int> }

pub RaceIndexes is store.Indexes<Text, Race> {
  fn add_keys(edit self, _id: Text, race: Race) {
    claim every id: Text {
      @boat.has(id) == ((old @boat).has(id) or race.has_entered(id))
    }

    claim every number: Int {
      @season.has(number) == ((old @season).has(number) or number == race.season)
    }

    for entry in race.entries { @boat.add(entry.boat_id) }
    @season.add(race.season)
  }
}

pub spec fn Race.has_entered(self, boat_id: Str) -> Bool {
  any entry in @entries { entry.boat_id == boat_id }
}

pub fn Race.entry_of(self, boat_id: Str) -> Entry? {
  @entries.first_where(entry => entry.boat_id == boat_id)
}

pub fn Race.ever_entered(self) -> List<Entry> { @entries + @taken_off }

pub fn Race.corrected_time(self, entry: Entry) -> Int? {
  claim result == @time_of(entry)

  scoring.corrected_time(try entry.finish.elapsed(), entry.handicap, @distance)
}

// Whether this still has a handicap for every boat that was ever in `earlier`, and the same one.
pub fn Race.keeps_handicaps_of(self, earlier: Race) -> Bool {
  claim result == (every was in earlier.entries + earlier.taken_off { @has_only_handicap_of(was) })

  ever_in = @entries + @taken_off
  (earlier.entries + earlier.taken_off).all(was => {
    ever_in.any(now => now.boat_id == was.boat_id)
      and ever_in.all(now => now.boat_id != was.boat_id or now.handicap == was.handicap)
  })
}

spec fn Race.has_only_handicap_of(self, was: Entry) -> Bool {
  (any now in @entries + @taken_off { now.boat_id == was.boat_id })
    and every now in @entries + @taken_off {
      if now.boat_id == was.boat_id { now.handicap == was.handicap }
    }
}

// The rule about a race's handicaps looks at one correction. This says that two in a row, and so
// any number, can do nothing that one couldn't.
pub proof fn corrections_never_add_up(first: Race, second: Race, third: Race) {
  claim if second.keeps_handicaps_of(first) and third.keeps_handicaps_of(second) {
    third.keeps_handicaps_of(first)
  }
}

// ## Appeals

// A seat on the handicap committee. Seats are numbered as they're given, since two can have the
// same time and a clock can be set back. Those from before there were numbers have 0.
pub data Seat { since: Moment, number: Int = 0, is_self_given: Bool = false }

pub type Grounds = Text
  where not it.is_blank() and it.char_count() <= 2_000, "Say why, in up to 2,000 characters."

pub type Reply = Text where it.char_count() <= 2_000, "Keep it to 2,000 characters."

pub type Note = Text where it.char_count() <= 500, "Keep the note to 500 characters."
pub data Vote { change: Int, note: Note }

// By appeal and voter. A vote's owner is its appeal, so that the whole panel can read it.
pub type Votes = store.Table<(Text, Text), Private<Vote>>

// A decision keeps what it rested on, since races get corrected and people move. `handicap`,
// `moved` and `division` are the boat's from just before it.
pub data Decision {
  at: Moment,
  change: Int,
  handicap: Int,
  moved: Int,
  findings: List<Finding>,
  panel: List<Text>,
  stood_aside: List<Recusal>,
  is_at_close: Bool = false,
  division: PastName = none,
}

pub type Outcome = pending | withdrawn | decided(Decision) | expired(Expiry)

// How an appeal stands. One that's still pending when its season ends has lapsed, though its row
// doesn't change.
pub type Progress = open | lapsed | withdrawn | decided(read Decision) | expired(Expiry)

// `rivals_when_lodged` were in the boat's division then, and stand aside even if they leave it.
// `State.past_sailors` can't take its place. That table is newer, so an older appeal may be all
// that remembers a rival. And it doesn't say who was there at the lodging, which is one of the
// reasons that a screen or a refusal gives for standing aside.
//
// A seat whose number is over `seats_given` came after the lodging.
pub data Appeal {
  boat_id: Text,
  season: Int,
  appellant_id: Text,
  lodged_at: Moment,
  grounds: Grounds,
  rivals_when_lodged: List<Text>,
  seats_given: Int = 0,
  reply: Reply = "",
  outcome: Outcome = :pending,
  owners_when_lodged: List<Text> = [],
  ready: List<Ready> = [],  // in the order that they said it
  deferral: Deferral? = none,
  division_when_lodged: PastName = none,
}

// Appeals are kept for good, and withdrawing one is the only way to make room for another without
// the committee or a day's wait. So this is what stops an owner from filling the server.
pub const most_withdrawals = 3

pub data AppealIndexes {
  boat: store.Index<Text>,
  season: store.Index<Int>,
  pending: store.Index<(Int, Text)>,          // by season and boat
  withdrawn: store.Index<(Int, Text, Text)>,  // by season, boat and appellant
}

pub AppealIndexes is store.Indexes<Text, Appeal> {
  fn add_keys(edit self, _id: Text, appeal: Appeal) {
    @boat.add(appeal.boat_id)
    @season.add(appeal.season)
    if appeal.outcome is :pending { @pending.add_unique((appeal.season, appeal.boat_id)) }
    if appeal.outcome is :withdrawn {
      @withdrawn.add((appeal.season, appeal.boat_id, appeal.appellant_id))
    }
  }
}

// ## The store

pub type State {
  // By user id. Show these to others, and not email addresses.
  pub names: store.Table<Text, UserName> = store.Table(),
  pub current_season: Int = 0,  // Seasons are numbered from 1.
  pub seasons: store.Table<Int, Season> = store.Table(),
  pub divisions: store.Table<Text, Division, store.InMemory, DivisionIndexes> = store.Table(),
  pub boats: store.Table<Text, Boat, store.InMemory, BoatIndexes> = store.Table(),
  pub past_sailors: PastDivisions = store.Table(),
  pub past_boats: PastDivisions = store.Table(),
  pub races: store.Table<Text, Race, store.InMemory, RaceIndexes> = store.Table(),
  pub deleted_races: store.Table<Text, DeletedRace> = store.Table(),  // by the race's id
  pub committee: store.Table<Text, Seat> = store.Table(),             // by user id
  pub seats_given: Int = 0,
  pub appeals: store.Table<Text, Appeal, store.InMemory, AppealIndexes> = store.Table(),
  pub panel_changes: PanelChanges = store.Table(),
  pub votes: Votes = store.Table(),
  pub alarms: store.Table<Text, Alarm, store.InMemory, AlarmIndexes> = store.Table(),  // by appeal
}

pub State is store.Tables

// Seasons are never removed, so any row's can be found.
pub fn State.season(self, number: Int) -> Season {
  claim @seasons.row(number) == result

  @seasons.get(number) else panic("a row's season exists")
}

// For a boat that is known to exist, such as one that a race or an appeal names.
pub fn State.boat(self, id: Str) -> Boat {
  claim @boats.row(id) == result

  @boats.get(id) else panic("a boat that has raced is never deleted")
}

pub fn State.division_name(self, boat: Boat) -> Text {
  claim @divisions.row(boat.division_id)?.name == result

  @divisions.get(boat.division_id)?.name else panic("a boat's division exists")
}

// The division that a race or an appeal shows. Older rows didn't record one, and follow the boat.
pub fn State.shown_division(self, recorded: PastName, boat: Boat) -> Text {
  recorded else @division_name(boat)
}

// A boat that has been appealed has raced, even if those races have since been deleted.
pub fn State.has_raced(self, boat_id: Str) -> Bool {
  claim result == (any id: Text {
    (@races.row(id) is some(race) and race.has_entered(boat_id))
      or @appeals.row(id)?.boat_id == boat_id
  })

  @races.count_by(it => it.boat, boat_id) > 0 or @appeals.count_by(it => it.boat, boat_id) > 0
}

pub fn State.is_owner(self, person_id: Str) -> Bool {
  claim result == (any id: Text {
    @boats.row(id) is some(boat) and boat.owner_ids.has(person_id)
  })

  @boats.all().values().any(boat => boat.owner_ids.has(person_id))
}

pub fn State.has_had_appeal(self, season: Int) -> Bool {
  claim result == (any id: Text { @appeals.row(id)?.season == season })

  @appeals.count_by(it => it.season, season) > 0
}

// One of a season's races that these settings for it would leave out, or none if they take them
// all.
pub fn State.race_before_opening(self, number: Int, season: Season) -> Race? {
  claim (result is none) == (every id: Text {
    if @races.row(id) is some(race) and race.season == number { not season.opens_after(race.start) }
  })

  @races
    .all_with_key(it => it.season, number)
    .values()
    .first_where(race => season.opens_after(race.start))
}

// How many appeals about this one's boat its appellant has withdrawn in its season.
pub fn State.withdrawals_like(self, appeal: Appeal) -> Int {
  @appeals.count_by(it => it.withdrawn, (appeal.season, appeal.boat_id, appeal.appellant_id))
}

pub fn State.is_open(self, appeal: Appeal) -> Bool {
  claim if appeal.outcome is :withdrawn | :decided(_) | :expired(_)
      or appeal.season < @current_season {
    not result
  }

  claim if appeal.outcome is :pending and appeal.season == @current_season { result }

  appeal.outcome is :pending and appeal.season == @current_season
}

pub fn State.progress(self, appeal: Appeal) -> Progress {
  from appeal

  match appeal.outcome {
    :pending => if @is_open(appeal) { :open } else { :lapsed }
    :withdrawn => :withdrawn
    :decided(decision) => :decided(decision)
    :expired(expiry) => :expired(expiry)
  }
}

pub fn State.open_appeals(self) -> List<(Text, Appeal)> {
  claim every id: Text {
    every appeal: Appeal {
      result.has((id, appeal)) == (@appeals.row(id) == appeal and @is_open(appeal))
    }
  }

  @appeals.all_with_key(it => it.season, @current_season).to_list().filter(it => @is_open(it.1))
}

// Whether each of a race's boats has the handicap that was in force at its start.
pub fn State.has_handicaps_at_start(self, race: Race) -> Bool {
  claim result == @is_as_sailed(race)

  race.entries.all(entry => {
    @boats.get(entry.boat_id) is some(boat) and entry.handicap == boat.handicap_at(race.start)
  })
}

// Whether each boat in a race has its first handicap plus the adjustments from before the start.
pub spec fn State.is_as_sailed(self, race: Race) -> Bool {
  every entry in race.entries {
    @boats.row(entry.boat_id) is some(boat)
      and entry.handicap
        == boat.first_handicap + total(boat.adjustments.filter(it => it.at < race.start))
  }
}

// Whether a boat is in no race with this start, unless it's the one that's given.
pub spec fn State.is_free_at(self, start: Moment, boat_id: Str, race_id: Str) -> Bool {
  every id: Text {
    if id != race_id and @races.row(id) is some(other) and other.has_entered(boat_id) {
      other.start != start
    }
  }
}

pub spec fn State.is_entered_once(self, race_id: Str, race: Race) -> Bool {
  every entry in race.entries {
    race.entries.count(other => other.boat_id == entry.boat_id) == 1
      and @is_free_at(race.start, entry.boat_id, race_id)
  }
}

pub const database = saved_state.Database<State>.new()

// Users sign in with an email address that they've shown is theirs. Their session is in a cookie.
pub const store_options: saved_state.Options = saved_state.Options {
  members: members.Options {
    token_transport: :cookie,
    names: :confirmed_emails,
    top_role: Role.admin.rank(),  // So that an admin who leaves can be removed by another.
  },
  // Each save's answer stays in memory for a day, and a reply's can be 8 KB.
  max_idempotency_keys_per_caller: 5_000,
}
