// How an appeal ends when its voting closes.
import calls { Seen }
import tasks
import server/scenarios { kill, move_clock, start, wait }
import ./calendar { is_just_after, server_time, voted, wait_until }
import ./main { play }
import ./two_boats { change_boat, delete_race, seat, timed, unseat }
import ./appeals
import ./races
import ./seasons
import ./votes

with scenarios

test "at the close, the largest change that most of the whole panel backed is made" {
  (third, handicap, status) = each((4, 104, appeals.Status.adjusted), (-3, 100, :unchanged))
  play(() => {
    appeal = voted([9, 6, third])
    wait_until(appeal.day(14) - 1m)
    expect appeal.status() is :open
    wait_until(appeal.day(14) + 1s)
    expect (appeal.status(), appeal.handicap()) == (status, handicap)
    expect is_just_after(appeal.hearing().summary.ruling?.at, appeal.day(14))
    expect appeal.club.ed.vote(appeal.id, 9) fails e
      and e.message == "That appeal has already been decided."
    expect appeal.club.ann.client.send(Server.votes.ballot(appeal.id)) is none
  })
}

test "an appeal expires if only half of the panel vote, and can be lodged again at once" {
  play(() => {
    appeal = voted([6, 6])
    wait_until(appeal.day(14) + 1s)
    expect appeal.status() is :expired and appeal.handicap() == 100
    expect appeal.club.di.vote(appeal.id, 6) fails e
      and e.message == "That appeal expired when voting closed."
    expect appeal.club.bo.client.send(Server.votes.ballot(appeal.id)) is none
    _ = appeal.club.ann.lodge(appeal.club.tern)
  })
}

test "an appeal expires if voting is paused at the close, and lapses if the season has ended" {
  play(() => {
    appeal = voted()
    club = appeal.club
    wait_until(appeal.day(10))
    status = each(appeals.Status.expired, :lapsed)
    if status is :expired {
      delete_race(club.oz, club.race)
    } else {
      club.admin.client.send(Server.seasons.start(Seen.of(1), timed))
    }

    wait_until(appeal.day(14) + 1s)
    expect appeal.status() == status and appeal.handicap() == 100
  })
}

test "the close counts the panel as it then stands" {
  play(() => {
    appeal = voted()
    club = appeal.club
    wait_until(appeal.day(8))
    seat(club.admin, club.flo)
    wait_until(appeal.day(10))
    change_boat(club.admin, club.gull, boat => boat.crew_ids.push(club.di.id))
    expect club.panel(appeal.id) == ["bo", "cy", "ed"]
    wait_until(appeal.day(11))
    unseat(club.admin, club.ed)
    wait_until(appeal.day(14) + 1s)
    expect club.panel(appeal.id) == ["bo", "cy", "flo"] and appeal.handicap() == 106
  })
}

fn still_needs(races: Str) -> Text {
  "Tern still needs {races} since its last decision, before it can be appealed again."
}

test "if the server is down at the close, the appeal ends once, on restart" {
  play(() => {
    appeal = voted()
    club = appeal.club
    wait_until(appeal.day(13))
    kill()
    wait_until(appeal.day(16))
    for _ in 0..2 {
      start([])
      wait(1m)
      expect appeal.handicap() == 104
      expect is_just_after(appeal.hearing().summary.ruling?.at, appeal.day(16))
    }

    wait_until(appeal.day(17))
    placings = club.ann.client.send(Server.races.results(club.enter_race(appeal.day(15)))).placings
    expect placings.map(it => it.handicap) == [100, 100]
    expect club.ann.lodge(club.tern) fails e and e.message == still_needs("2 new races")
  })
}

test "after a decision at the close, a boat needs two new races that count" {
  play(() => {
    appeal = voted()
    club = appeal.club
    wait_until(appeal.day(14) + 1s)
    for owner in [club.ann, club.rex] {
      expect owner.lodge(club.tern) fails e and e.message == still_needs("2 new races")
    }

    _ = club.ann.lodge(club.gull)
    wait_until(appeal.day(16) + 2h)
    _ = (club.enter_race(appeal.day(15)), club.enter_race(appeal.day(16), tern: "DNF"))
    expect club.ann.lodge(club.tern) fails e and e.message == still_needs("1 new race")

    wait_until(appeal.day(17) + 2h)
    _ = club.enter_race(appeal.day(17))
    again = club.ann.lodge(club.tern)
    evidence = club.ann.client.send(Server.appeals.hearing(again)).evidence else panic("it's open")
    expect evidence.findings.map(it => it.sailed_under) == [100, 104, 104]
    expect club.bo.vote(again, 9) fails e
      and e.message == "This season's cap leaves room for −16 to +8."
  })
}

// The alarm takes a moment to notice that the clock has moved.
test "nothing that comes after the close, and before the alarm, changes the result" {
  play(() => {
    appeal = voted()
    club = appeal.club
    casting = Server.votes.cast(club.ed.question(appeal.id), 9, "")
    wait(1s)
    move_clock(appeal.day(14) - server_time())
    expect club.ed.client.send(casting) fails e and e.message == "Voting on that appeal has closed."
    expect club.rex.client.send(Server.seasons.start(Seen.of(1), timed)) fails e
      and e.message == "Voting has just closed on an appeal. Try again in a moment."
    wait(3s)
    club.rex.client.send(Server.seasons.start(Seen.of(1), timed))
    expect appeal.handicap() == 104
  })
}

test "a vote that meets the close counts wholly, or not at all" {
  play(() => {
    appeal = voted()
    casting = Server.votes.cast(appeal.club.ed.question(appeal.id), 9, "")
    wait_until(appeal.day(14) - each(0ms, 1ms, 50ms))
    simulate(only: [], () => {
      (cast, _) = tasks.all(() => appeal.club.ed.client.post_call(casting), () => wait(1s))
      expect (cast.status(), appeal.handicap()) is (200, 106) | (403, 104)
    })
  })
}

test "the close is saved once, even if the server crashes or its disk fails" {
  play(() => {
    appeal = voted()
    wait_until(appeal.day(14) - 1s)
    simulate(() => wait(3s))
    wait(2m)
    expect appeal.handicap() == 104
  })
}
