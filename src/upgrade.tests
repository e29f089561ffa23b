// A season from before there were timetables. Its rules are read as 0, blank and 0, as
// state.tests shows, and its open appeal has no alarm.
import test_tabs { css }
import server/scenarios { start_build, stored_rows }
import ./calendar { Lodged, wait_until }
import ./main { play }
import ./notices { Post }
import ./two_boats { set_up_two_boats, spring }

with scenarios, test_tabs

test "an appeal with no timetable stays open until it's voted on, and can follow at once" {
  play(() => {
    club = set_up_two_boats(spring)
    appeal = Lodged(club, by: club.rex)
    var post = Post()
    expect stored_rows("alarms").is_empty()
    start_build(1, [])
    tab = club.ann.open_tab("/appeals/{appeal.id}")
    expect tab.texts(css(".stage .titled > *")) == ["Panel's vote: no deadline"]
    expect not tab.screen().contains("close") and not tab.is_visible("Ready for the vote")
    tab.close()
    club.bo.vote(appeal.id, 6)

    // A session doesn't last 100 days.
    wait_until(appeal.day(100))
    ann = club.ann.signed_in_again()
    expect ann.hearing(appeal.id).summary.status is :open
    expect post.read(appeal) == []
    for voter in [club.cy.signed_in_again(), club.di.signed_in_again()] { voter.vote(appeal.id, 6) }
    expect ann.handicap_of(club.tern) == 106
    result = "Tern's handicap is adjusted by +6, from 100 to 106, for races that start after 9 June 2027 at 09:00 UTC."
    expect post.read(appeal) == ["ann: {result}", "rex: {result}"]
    _ = ann.lodge(club.tern)
  })
}
