// Who can give an appeal an "Applies from" date, and which dates.
import tasks
import test_tabs { BrowserTab, css }
import server/scenarios { becomes_true, move_clock, wait }
import ./calendar { Lodged, open_for_voting, server_time, wait_until, with_votes }
import ./main { play }
import ./sailors { Sailor }
import ./two_boats { set_up_two_boats, timed }
import ./account
import ./people

with scenarios

const has_stake =
  "You have a stake in this appeal, so an admin who has none must set or clear its date."

const out_of_range = "Choose a time after the appeal was lodged, by 90 days at most."

fn seen_by(member: Sailor, appeal: Lodged) -> (Moment, Text)? {
  shown = try member.hearing(appeal.id).deferral
  (shown.until, shown.set_by)
}

test "only an admin with no stake sets or clears the date, and every member sees it" {
  play(() => {
    appeal = open_for_voting()
    club = appeal.club
    expect appeal.set_date(appeal.day(10), by: club.rex) fails e and e.message == has_stake
    for member in [club.oz, club.bo, club.ann] {
      expect appeal.set_date(appeal.day(10), by: member) fails e
        and e.message == "Only an admin can do that."
    }

    expect appeal.defer(appeal.day(90) + 1m) fails e and e.message == out_of_range
    appeal.defer(appeal.day(90))
    expect seen_by(club.flo, appeal) == some((appeal.day(90), "Admin"))
    expect appeal.set_date(none, by: club.rex) fails e and e.message == has_stake
    appeal.set_date(none, by: club.admin)
    expect seen_by(club.flo, appeal) is none

    for voter in [club.bo, club.cy, club.di] { voter.vote(appeal.id, 6) }
    expect appeal.handicap() == 106
    expect appeal.defer(appeal.day(10)) fails e
      and e.message == "That appeal has already been decided."
  })
}

test "someone who isn't an admin is told so, even if the appeal has ended or doesn't exist" {
  play(() => {
    appeal = with_votes([6, 6, 6])
    clearing = Server.deferring.set_date(each(appeal.id, "gone"), Edit.of(none, none))
    expect appeal.club.oz.send(clearing) fails e and e.message == "Only an admin can do that."
  })
}

test "the date is after the lodging, by 90 days at most, whenever it's set" {
  play(() => {
    club = set_up_two_boats(timed)
    appeal = Lodged(club, by: club.rex)
    wait_until(appeal.day(2))
    for date in [appeal.at, appeal.day(-1), appeal.day(90) + 1ms, appeal.day(2_000_000)] {
      expect appeal.defer(date) fails e and e.message == out_of_range
    }

    appeal.defer(appeal.at + 1ms)
    expect appeal.hearing().summary.stage == some(:reply(appeal.day(7)))
  })
}

test "a date stays as it was set once voting has closed, or the appeal has ended" {
  (ending, refusal) = each(
    ("withdrawal", "That appeal has been withdrawn."),
    ("season", "That appeal lapsed when its season ended."),
    ("close", "Voting on that appeal has closed."),
    ("expiry", "That appeal expired when voting closed."),
  )
  play(() => {
    appeal = open_for_voting()
    club = appeal.club
    appeal.defer(appeal.day(30))
    clearing = Server.deferring.set_date(appeal.id, Edit.of(some(appeal.day(30)), none))
    wait(1s)
    match ending {
      "withdrawal" => club.ann.withdraw(appeal.id)
      "season" => club.admin.start_season(timed)
      "close" => move_clock(appeal.day(14) - server_time())  // The alarm hasn't noticed yet.
      else => wait_until(appeal.day(14) + 1s)
    }

    expect club.admin.send(clearing) fails e and e.message == refusal
    expect seen_by(club.flo, appeal) == some((appeal.day(30), "Admin"))
  })
}

test "a date outlasts its setter's name and neutrality, and saving it again changes nothing" {
  play(() => {
    appeal = open_for_voting()
    club = appeal.club
    appeal.defer(appeal.day(10))
    _ = club.admin.send(Server.account.rename(Edit.of("Admin", "Al")))

    // Whoever has been crew this season stays a rival.
    club.oz.change_boat(club.gull, boat => boat.crew_ids.push(club.admin.id))
    club.oz.change_boat(club.gull, boat => boat.crew_ids = [club.oz.id])
    expect appeal.defer(appeal.day(11)) fails e and e.message == has_stake

    club.admin.send(Server.people.set_role(club.flo.id, :admin))
    flo = club.flo.signed_in_again()
    appeal.set_date(appeal.day(10), by: flo)
    expect seen_by(club.ann, appeal) == some((appeal.day(10), "Admin (now Al)"))
    appeal.set_date(appeal.day(11), by: flo)
    expect seen_by(club.ann, appeal) == some((appeal.day(11), "flo"))
  })
}

test "of two dates that are set at once, one is saved and the other is refused" {
  play(() => {
    appeal = open_for_voting()
    dates = [appeal.day(10), appeal.day(20)]
    simulate(only: [], () => {
      replies = tasks.map_index(2, i => {
        setting = Server.deferring.set_date(appeal.id, Edit.of(none, some(dates[i])))
        appeal.club.admin.post_call(setting).status()
      })

      expect replies.sorted() == [200, 400]
      expect appeal.hearing().deferral?.until == dates[if replies[0] == 200 { 0 } else { 1 }]
    })
  })
}

fn banner(tab: BrowserTab) -> List<Text> { tab.texts(css(".deferral :is(strong, small, button)")) }

test "an admin sets, changes and clears the date on the appeal's screen" with test_tabs {
  play(() => {
    appeal = with_votes([6])
    club = appeal.club
    address = "/appeals/{appeal.id}"
    (admin, rex, flo) =
      (club.admin.open_tab(address), club.rex.open_tab(address), club.flo.open_tab(address))
    expect banner(rex) == [] and banner(flo) == []

    admin.click("Set a date")
    admin.type("Applies from", "2027-05-30T09:01")
    admin.click("Save")
    expect admin.is_visible(out_of_range)
    admin.type("Applies from", "2027-03-11T18:30")
    admin.click("Save")
    shown: List<Text> = [
      "Applies from Mar 11, 2027, 6:30 PM",
      "Set by Admin. Any adjustment is for races that start after that, or after the decision if it's later.",
    ]
    expect banner(admin) == shown + ["Change the date"]
    expect becomes_true(5s, () => banner(rex) == shown and banner(flo) == shown)
    expect flo.is_visible("1 of 4 have voted")

    admin.click("Change the date")
    admin.type("Applies from", "2027-05-30T09:00")
    admin.click("Save")
    expect banner(admin)[0] == "Applies from May 30, 2027, 9:00 AM"

    admin.click("Change the date")
    admin.click("Clear")
    admin.click("Save")
    expect banner(admin)[0] == "Applies from the decision"
    expect becomes_true(5s, () => banner(flo) == [])
  })
}

test "an appeal that has ended still shows its date, and what came of it" with test_tabs {
  (day, change, effect) = each(
    (10, 6, "Races up to then keep the old handicap."),
    (1, 6, "That had passed by the decision, and finished races keep their handicaps."),
    (10, 0, "It had no effect, since nothing was adjusted."),
  )
  play(() => {
    appeal = with_votes([change, change])
    appeal.defer(appeal.day(day))
    wait_until(appeal.day(3))
    appeal.club.di.vote(appeal.id, change)
    expect banner(appeal.club.admin.open_tab("/appeals/{appeal.id}"))
      == ["Applies from Mar {day + 1}, 2027, 9:00 AM", "Set by Admin. {effect}"]
  })
}
