// An adjustment that waits for its appeal's "Applies from" date.
import test_tabs { BrowserTab, css }
import server/scenarios { becomes_true, kill, move_clock, start }
import ./calendar { is_just_after, Lodged, open_for_voting, wait_until }
import ./club { rows }
import ./main { play }
import ./notices { Post }
import ./seasons { Settings }
import ./two_boats { set_up_two_boats, spring, timed }
import ./races

with scenarios, test_tabs

// Admin sets day 10, which is 11 March, and Bo, Cy and Di vote for `change` at day 3.
fn decided_for(change: Int) -> Lodged {
  appeal = open_for_voting()
  appeal.defer(appeal.day(10))
  decide_at_day_3(appeal, change)
  appeal
}

fn decide_at_day_3(appeal: Lodged, change: Int) {
  wait_until(appeal.day(3))
  for voter in [appeal.club.bo, appeal.club.cy, appeal.club.di] { voter.vote(appeal.id, change) }
}

// Enters a race two hours after its start, and returns the handicap that Tern has in it.
fn race_at(appeal: Lodged, day: Int) -> Int {
  wait_until(appeal.day(day) + 2h)
  tern_in(appeal, appeal.club.sail_race(appeal.day(day)))
}

fn tern_in(appeal: Lodged, race_id: Str) -> Int {
  placings = appeal.club.ann.send(Server.races.results(race_id)).placings
  placings.first_where(it => it.boat == "Tern")?.handicap else panic("Tern is in every race")
}

fn ruling(appeal: Lodged) -> List<Text> {
  tab = appeal.club.flo.open_tab("/appeals/{appeal.id}")
  lines = tab.texts(css(".ruling :is(strong, p)"))
  tab.close()
  lines
}

// Tern's screen, the list of boats and Ann's desk.
fn open_screens(appeal: Lodged) -> List<BrowserTab> {
  ann = appeal.club.ann
  [ann.open_tab("/boats/{appeal.club.tern}"), ann.open_tab("/boats"), ann.open_tab("/")]
}

fn handicaps_on(tabs: [BrowserTab]) -> List<Text> {
  [
    tabs[0].texts(css(".stats > :first-child :is(dd:first-of-type, .coming)")).join(" "),
    rows(tabs[1], "Boats")[1].split('|').list()[4].trim(),
    tabs[2].texts(css(".boat-card :is(b, .coming)")).join(" "),
  ]
}

fn handicaps_shown(appeal: Lodged) -> List<Text> {
  tabs = open_screens(appeal)
  shown = handicaps_on(tabs)
  for tab in tabs { tab.close() }
  shown
}

fn on_each_screen(text: Text) -> List<Text> { List.filled(3, text) }

test "an adjustment is for races that start after its date, as the appeal and the mail say" {
  play(() => {
    appeal = open_for_voting()
    var post = Post()
    appeal.defer(appeal.day(10))
    decide_at_day_3(appeal, 6)
    expect is_just_after(appeal.hearing().summary.ruling?.at, appeal.day(3))
    expect post.read(appeal) == [
      "ann: Tern's handicap is adjusted by +6, from 100 to 106, for races that start after 11 March 2027 at 09:00 UTC.",
    ]
    expect ruling(appeal) == [
      "Adjusted by +6, from 100 to 106",
      "Decided on Mar 4, 2027, 9:00 AM, for races that start after Mar 11, 2027, 9:00 AM. The figures below are as they stood at the decision.",
    ]

    expect handicaps_shown(appeal) == on_each_screen("100 106 from Mar 11, 2027, 9:00 AM")

    wait_until(appeal.day(4))
    kill()
    start([])
    expect [5, 10, 11].map(day => race_at(appeal, day)) == [100, 100, 106]
    expect handicaps_shown(appeal) == on_each_screen("106")
  })
}

test "changing the date leaves the votes and the timetable, and a decision at the close waits" {
  play(() => {
    appeal = open_for_voting()
    club = appeal.club
    wait_until(appeal.day(1))
    for (voter, change) in [(club.bo, 9), (club.cy, 6), (club.di, 4)] {
      voter.vote(appeal.id, change)
    }

    wait_until(appeal.day(2))
    for day in [20, 30] { appeal.defer(appeal.day(day)) }
    expect appeal.hearing().votes_cast == 3

    wait_until(appeal.day(14) + 1s)
    made = appeal.hearing().summary.ruling else panic("it's decided at the close")
    expect made.is_at_close and made.change == 4 and is_just_after(made.at, appeal.day(14))
    tab = club.ann.open_tab("/boats/{club.tern}")
    expect tab.texts(css(".stats dd")) == [
      "100",
      "seconds per mile",
      "104 from Mar 31, 2027, 9:00 AM",
      "112",
      "from 1 race",
      "+8",
      "to 112",
      "+4",
      "of a cap of ±12",
    ]
    expect tab.texts(css(".key-handicap, .key-room"))
      == ["Coming handicap 104", "Within the cap, 88 to 112"]
    expect tab.is_visible("Set at 104 on Mar 15, 2027, to apply from Mar 31, 2027")
    tab.close()
    expect race_at(appeal, 25) == 100

    // A session doesn't last 31 days.
    wait_until(appeal.day(31))
    var later = copy appeal
    (later.club.oz, later.club.ann) = (club.oz.signed_in_again(), club.ann.signed_in_again())
    expect race_at(later, 31) == 104
  })
}

test "a date that has passed by the decision doesn't reach back to races that were sailed" {
  play(() => {
    appeal = open_for_voting()
    appeal.defer(appeal.day(1))
    wait_until(appeal.day(2) + 2h)
    entered = appeal.club.sail_race(appeal.day(2))
    var post = Post()
    decide_at_day_3(appeal, 6)
    expect post.read(appeal) == [
      "ann: Tern's handicap is adjusted by +6, from 100 to 106, for races that start after 4 March 2027 at 09:00 UTC.",
    ]
    expect ruling(appeal)[1]
      == "For races that start after Mar 4, 2027, 9:00 AM. The figures below are as they stood then."

    appeal.club.oz.change_race(entered, sheet => sheet.name = "Corrected")
    late = appeal.club.sail_race(appeal.day(2) + 3h)
    expect [tern_in(appeal, entered), tern_in(appeal, late), race_at(appeal, 4)] == [100, 100, 106]
  })
}

test "a race's start can be moved across the decision, but not across the date" {
  play(() => {
    appeal = decided_for(6)
    wait_until(appeal.day(11))
    race = appeal.club.sail_race(appeal.day(2))
    appeal.club.oz.change_race(race, sheet => sheet.start = appeal.day(10))
    expect appeal.club.oz.change_race(race, sheet => sheet.start = appeal.day(10) + 1ms) fails e
      and e.message.starts_with("A handicap was different at that time")
    expect tern_in(appeal, appeal.club.sail_race(appeal.day(10) + 1ms)) == 106
  })
}

test "a decision for no change ignores the date, and the next appeal has none" {
  play(() => {
    appeal = decided_for(0)
    expect ruling(appeal) == [
      "No change: the handicap stays at 100",
      "Decided on Mar 4, 2027, 9:00 AM. The figures below are as they stood then.",
    ]
    expect handicaps_shown(appeal) == on_each_screen("100")
    expect [4, 5].map(day => race_at(appeal, day)) == [100, 100]
    wait_until(appeal.day(6))
    expect Lodged(appeal.club, by: appeal.club.ann).hearing().deferral is none
  })
}

const still_waits =
  "Tern's adjustment waits until 11 March 2027 at 09:00 UTC, and it can't be appealed before then."

test "nobody appeals a boat while its adjustment waits, and its new races count from the date" {
  play(() => {
    appeal = decided_for(6)
    club = appeal.club
    for day in [4, 5] { _ = race_at(appeal, day) }
    wait_until(appeal.day(6))
    for owner in [club.ann, club.rex] {
      expect owner.lodge(club.tern) fails e and e.message == still_waits
    }

    _ = club.ann.lodge(club.gull)
    wait_until(appeal.day(10) + 1m)
    expect club.ann.lodge(club.tern) fails e
      and e.message
        == "Tern still needs 2 new races since its adjustment took effect, before it can be appealed again."

    for day in [11, 12] { _ = race_at(appeal, day) }
    expect club.bo.vote(club.ann.lodge(club.tern), 7) fails e
      and e.message == "This season's cap leaves room for −18 to +6."
  })
}

test "a boat that needs no new races can be appealed as soon as its adjustment applies" {
  play(() => {
    club = set_up_two_boats(spring)
    appeal = Lodged(club, by: club.ann)
    appeal.defer(appeal.day(10))
    decide_at_day_3(appeal, -6)
    wait_until(appeal.day(10) - 1s)
    expect club.ann.lodge(club.tern) fails e and e.message == still_waits
    wait_until(appeal.day(10))
    _ = club.ann.lodge(club.tern)
  })
}

test "a new season leaves an adjustment waiting, and under the cap of the one that decided it" {
  play(() => {
    appeal = decided_for(12)
    club = appeal.club
    wait_until(appeal.day(5))
    autumn = Settings { ..timed, opening: appeal.day(5) }
    club.admin.start_season(autumn)
    expect club.ann.lodge(club.tern) fails e and e.message == still_waits
    expect handicaps_shown(appeal) == on_each_screen("100 112 from Mar 11, 2027, 9:00 AM")
    expect race_at(appeal, 6) == 100
    wait_until(appeal.day(7))
    expect club.ann.lodge(club.tern) fails e and e.message == still_waits
    expect race_at(appeal, 11) == 112

    wait_until(appeal.day(12))
    again = Lodged(club, by: club.ann)
    expect again.hearing().evidence?.moved == 0
    club.bo.vote(again.id, 12)
  })
}

test "an adjustment with no date doesn't wait, even if the clock is set back" {
  play(() => {
    club = set_up_two_boats(spring)
    appeal = Lodged(club, by: club.ann)
    decide_at_day_3(appeal, 6)
    move_clock(-1h)
    expect appeal.handicap() == 106
    _ = club.ann.lodge(club.tern)
  })
}

test "screens that are left open change when the date comes, however it was decided" {
  figures = each([6, 6, 6], [9, 6, 6])
  play(() => {
    appeal = open_for_voting()
    club = appeal.club
    appeal.defer(appeal.day(20))
    for i, voter in [club.bo, club.cy, club.di] { voter.vote(appeal.id, figures[i]) }
    wait_until(appeal.day(20) - 10s)
    tabs = open_screens(appeal)
    expect handicaps_on(tabs) == on_each_screen("100 106 from Mar 21, 2027, 9:00 AM")
    expect becomes_true(20s, () => handicaps_on(tabs) == on_each_screen("106"))
  })
}
