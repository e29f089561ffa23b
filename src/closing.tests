// How an appeal ends when its voting closes.
import calls { Edit }
import tasks
import test_tabs { css }
import server/scenarios { becomes_true, kill, move_clock, start, wait }
import ./calendar { is_just_after, server_time, wait_until, with_votes }
import ./club { rows }
import ./main { play }
import ./two_boats { timed }
import ./appeals
import ./races
import ./votes
import ./account

with scenarios

test "at the close, the largest change that most of the whole panel backed is made" {
  (third, handicap, status) = each((4, 104, appeals.Status.adjusted), (-3, 100, :unchanged))
  play(() => {
    appeal = with_votes([9, 6, third])
    wait_until(appeal.day(14) - 1m)
    expect appeal.status() is :open
    wait_until(appeal.day(14) + 1s)
    expect (appeal.status(), appeal.handicap()) == (status, handicap)
    expect is_just_after(appeal.hearing().summary.ruling?.at, appeal.day(14))
    expect appeal.club.ed.vote(appeal.id, 9) fails e
      and e.message == "That appeal has already been decided."
    expect appeal.club.ann.send(Server.votes.ballot(appeal.id)) is none
  })
}

test "an appeal expires if only half of the panel vote, and can be lodged again at once" {
  play(() => {
    appeal = with_votes([6, 6])
    wait_until(appeal.day(14) + 1s)
    expect appeal.status() is :expired and appeal.handicap() == 100
    expect appeal.club.di.vote(appeal.id, 6) fails e
      and e.message == "That appeal expired when voting closed."
    expect appeal.club.bo.send(Server.votes.ballot(appeal.id)) is none
    _ = appeal.club.ann.lodge(appeal.club.tern)
  })
}

test "an appeal expires if voting is paused at the close, and lapses if the season has ended" {
  play(() => {
    appeal = with_votes([9, 6, 4])
    club = appeal.club
    wait_until(appeal.day(10))
    status = each(appeals.Status.expired, :lapsed)
    if status is :expired { club.oz.delete_race(club.race) } else { club.admin.start_season(timed) }

    wait_until(appeal.day(14) + 1s)
    expect appeal.status() == status and appeal.handicap() == 100
  })
}

test "the close counts the panel as it then stands" {
  play(() => {
    appeal = with_votes([9, 6, 4])
    club = appeal.club
    wait_until(appeal.day(8))
    club.admin.seat(club.flo)
    wait_until(appeal.day(10))
    club.admin.change_boat(club.gull, boat => boat.crew_ids.push(club.di.id))
    expect club.panel(appeal.id) == ["bo", "cy", "ed"]
    wait_until(appeal.day(11))
    club.admin.unseat(club.ed)
    wait_until(appeal.day(14) + 1s)
    expect club.panel(appeal.id) == ["bo", "cy", "flo"] and appeal.handicap() == 106
  })
}

test "a panel that shrinks to its voters waits for the close, and then has today's names"
    with test_tabs {
  play(() => {
    appeal = with_votes([9, 6, 4])
    club = appeal.club
    club.admin.unseat(club.ed)
    wait_until(appeal.day(14) - 1m)
    expect appeal.status() is :open
    tab = club.ann.open_tab("/appeals/{appeal.id}")
    expect tab.is_visible("3 of 3 have voted")

    wait_until(appeal.day(14) + 1s)
    _ = club.bo.send(Server.account.rename(Edit.of("bo", "Robert")))
    tab.reload()
    expect tab.is_visible("Adjusted by +6, from 100 to 106")
    expect tab.texts(css(".panel strong")) == ["Robert", "cy", "di"]
  })
}

fn still_needs(races: Str) -> Text {
  "Tern still needs {races} since its last decision, before it can be appealed again."
}

test "if the server is down at the close, the appeal ends once, on restart" {
  play(() => {
    appeal = with_votes([9, 6, 4])
    club = appeal.club
    wait_until(appeal.day(13))
    kill()
    wait_until(appeal.day(16))
    for _ in 0..2 {
      start([])
      wait(1m)
      expect appeal.handicap() == 104
      expect is_just_after(appeal.hearing().summary.ruling?.at, appeal.day(16))
    }

    wait_until(appeal.day(17))
    placings = club.ann.send(Server.races.results(club.sail_race(appeal.day(15)))).placings
    expect placings.map(it => it.handicap) == [100, 100]
    expect club.ann.lodge(club.tern) fails e and e.message == still_needs("2 new races")
  })
}

test "after a decision at the close, a boat needs two new races that count" {
  play(() => {
    appeal = with_votes([9, 6, 4])
    club = appeal.club
    wait_until(appeal.day(14) + 1s)
    for owner in [club.ann, club.rex] {
      expect owner.lodge(club.tern) fails e and e.message == still_needs("2 new races")
    }

    _ = club.ann.lodge(club.gull)
    wait_until(appeal.day(16) + 2h)
    _ = (club.sail_race(appeal.day(15)), club.sail_race(appeal.day(16), tern: "DNF"))
    expect club.ann.lodge(club.tern) fails e and e.message == still_needs("1 new race")

    wait_until(appeal.day(17) + 2h)
    _ = club.sail_race(appeal.day(17))
    again = club.ann.lodge(club.tern)
    evidence = club.ann.hearing(again).evidence else panic("it's open")
    expect evidence.findings.map(it => it.sailed_under) == [100, 104, 104]
    expect club.bo.vote(again, 9) fails e
      and e.message == "This season's cap leaves room for −16 to +8."
  })
}

// The alarm takes a moment to notice that the clock has moved.
test "nothing that comes after the close, and before the alarm, changes the result" {
  play(() => {
    appeal = with_votes([9, 6, 4])
    club = appeal.club
    casting = Server.votes.cast(club.ed.question(appeal.id), 9, "")
    wait(1s)
    move_clock(appeal.day(14) - server_time())
    expect club.ed.send(casting) fails e and e.message == "Voting on that appeal has closed."
    expect club.rex.start_season(timed) fails e
      and e.message == "Voting has just closed on an appeal. Try again in a moment."
    wait(3s)
    club.rex.start_season(timed)
    expect appeal.handicap() == 104
  })
}

test "a vote that meets the close counts wholly, or not at all" {
  play(() => {
    appeal = with_votes([9, 6, 4])
    casting = Server.votes.cast(appeal.club.ed.question(appeal.id), 9, "")
    wait_until(appeal.day(14) - each(0ms, 1ms, 50ms))
    simulate(only: [], () => {
      (cast, _) = tasks.all(() => appeal.club.ed.post_call(casting), () => wait(1s))
      expect (cast.status(), appeal.handicap()) is (200, 106) | (403, 104)
    })
  })
}

test "the close is saved once, even if the server crashes or its disk fails" {
  play(() => {
    appeal = with_votes([9, 6, 4])
    wait_until(appeal.day(14) - 1s)
    simulate(() => wait(3s))
    wait(2m)
    expect appeal.handicap() == 104
  })
}

test "the appeal and the desk show the close, and then that it was decided there" with test_tabs {
  play(() => {
    appeal = with_votes([9, 6, 4])
    wait_until(appeal.day(14) - 10s)
    (ann, ed) = (appeal.club.ann.open_tab("/appeals/{appeal.id}"), appeal.club.ed.open_tab("/"))
    deadline = "Panel's vote: voting closes on Mar 15, 2027, 9:00 AM"
    expect ann.texts(css(".stage strong")) == [deadline]
    expect ann.screen().contains("At the close, anyone who hasn't voted counts as no change.")
    expect ed.texts(css(`[aria-label="Waiting for your vote"] .deadline`)) == [deadline]

    expect becomes_true(25s, () => ann.is_visible("Adjusted by +4, from 100 to 104"))
    expect ann.is_visible("Decided at the close of voting, on the votes that had been cast.")
    expect ann.count(css(".stage, .ballot")) == 0 and ed.count(css(".deadline")) == 0
  })
}

test "an appeal that a vote settles isn't said to be decided at the close" with test_tabs {
  play(() => {
    appeal = with_votes([6, 6, 6])
    wait_until(appeal.day(15))
    tab = appeal.club.ann.open_tab("/appeals/{appeal.id}")
    expect tab.is_visible("Adjusted by +6, from 100 to 106") and not tab.screen().contains("close")
  })
}

test "an expired appeal says why, as things stood at the close" with test_tabs {
  (cause, reason) = each(
    ("votes", "2 of the 4 on the panel had voted by the close, and it needed more than half"),
    ("races", "voting was paused at the close: the boat had 0 of the 1 race that it needed"),
    ("people", "voting was paused at the close: the panel had 2 of the 3 people that it needed"),
  )
  play(() => {
    appeal = with_votes([6, 6])
    club = appeal.club
    if cause == "races" { club.oz.delete_race(club.race) }
    if cause == "people" {
      for member in [club.di, club.ed] { club.admin.unseat(member) }
    }

    wait_until(appeal.day(14) + 1s)
    _ = club.sail_race(appeal.day(1))
    club.admin.seat(club.flo)

    tab = club.ann.open_tab("/appeals/{appeal.id}")
    expect tab.texts(css("main .alert")) == [
      "This appeal expired on Mar 15, 2027, 9:00 AM, since {reason}. That's no decision, so it changed nothing.",
    ]
    tab.visit("/appeals")
    expect rows(tab, "Appeals") == ["Tern | Sport | ann | Mar 1, 2027 | Spring | Expired"]
  })
}
