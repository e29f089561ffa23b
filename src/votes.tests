import tasks
import server/scenarios { kill, start, wait }
import ../share/measures { TypedFinish }
import ./club { Case, february, set_up_case, set_up_club, summer }
import ./main { play }
import ./sailors { sailor }
import ./two_boats { set_up_two_boats }
import ./seasons
import ./evidence
import ./races
import ./appeals

with scenarios

test "most of a panel agree, and the handicap changes for good" {
  play(() => {
    Case { club, id, bo, cy, di, .. } = set_up_case()
    bo.vote(id, 3)
    cy.vote(id, 9)
    expect club.admin.handicap_of(club.tern) == 120
    bo.vote(id, 9)
    kill()
    start([])
    expect club.admin.handicap_of(club.tern) == 129
    expect di.vote(id, 0) fails e and e.message == "That appeal has already been decided."
  })
}

test "nobody votes on a boat in their own division, or on their own appeal" {
  play(() => {
    club = set_up_club()
    (owner, crew, appellant, ed) = (sailor("bo"), sailor("cy"), sailor("di"), sailor("ed"))
    for member in [owner, crew, appellant, ed] { club.admin.seat(member) }
    club.admin.seat(club.ann)
    club.admin.change_boat(club.skua, boat => boat.owner_ids = [owner.id])
    club.admin.change_boat(
      club.gannet,
      boat => (boat.crew_ids, boat.is_retired) = ([crew.id], true),
    )
    club.admin.change_boat(club.puffin, boat => boat.owner_ids = [appellant.id])
    _ = club.sail_three_races()
    id = appellant.lodge(club.tern)

    for rival in [club.ann, owner, crew] {
      expect rival.vote(id, 9) fails e
        and e.message == "You can't vote on a boat in your own division."
      expect rival.send(Server.votes.ballot(id)) is none
    }

    expect appellant.vote(id, 9) fails e
      and e.message == "You can't vote on an appeal that you lodged."
    expect club.rory.vote(id, 9) fails e and e.message == "Only the handicap committee votes."

    club.admin.change_boat(club.skua, boat => boat.division_id = club.cruiser)
    expect owner.vote(id, 9) fails e and e.message.starts_with("You were in this boat's division")
  })
}

test "a vote stops counting if its voter becomes a rival" {
  play(() => {
    Case { club, id, bo, cy, di, .. } = set_up_case()
    bo.vote(id, -12)
    club.admin.change_boat(club.skua, boat => boat.crew_ids = [bo.id])
    cy.vote(id, -12)
    expect club.admin.handicap_of(club.tern) == 120 and bo.send(Server.votes.ballot(id)) is none
    di.vote(id, -3)
    expect club.admin.handicap_of(club.tern) == 117
  })
}

test "a season's adjustments together stay within its cap, which the next season resets" {
  play(() => {
    Case { club, id, bo, cy, .. } = set_up_case()
    expect bo.vote(id, each(13, -13, Int.max_value())) fails e
      and e.message == "This season's cap leaves room for −12 to +12."
    for voter in [bo, cy] { voter.vote(id, 9) }

    second = club.ann.lodge(club.tern)
    expect bo.vote(second, 4) fails e
      and e.message == "This season's cap leaves room for −21 to +3."
    for voter in [bo, cy] { voter.vote(second, 3) }
    expect club.admin.handicap_of(club.tern) == 132

    club.admin.start_season(summer)
    next = club.admin.send(Server.evidence.for_boat(club.tern)) else panic("there's a season")
    expect next.handicap == 132 and next.room == adjusting.Room { least: -12, most: 12 }
  })
}

test "a race keeps the handicaps that it was sailed under, however late it's entered or corrected" {
  play(() => {
    Case { club, id, last_race, bo, cy, .. } = set_up_case()
    for voter in [bo, cy] { voter.vote(id, 9) }
    wait(3h)

    noon = february(28) + 25h
    club.admin.change_race(last_race, sheet => sheet.distance = 4.1)
    late =
      club.rory.enter_race(club.sheet("Entered late", february(27), 5, ["1:00:00", "", "", ""]))
    since = club.rory.enter_race(club.sheet("Sailed since", noon - 1h, 5, ["1:00:00", "", "", ""]))
    for (race_id, handicap) in [(last_race, 120), (late, 120), (since, 129)] {
      placings = club.admin.send(Server.races.results(race_id)).placings
      expect placings.first_where(it => it.boat == "Tern")?.handicap == handicap
    }

    expect club.admin.change_race(late, sheet => sheet.start = noon - 90m) fails e
      and e.message.starts_with("A handicap was different at that time")
  })
}

test "a boat that's taken off a race can't be put back under a later adjustment" {
  play(() => {
    Case { club, id, last_race, bo, cy, .. } = set_up_case()
    for voter in [bo, cy] { voter.vote(id, 6) }
    wait(3h)

    (after_decision, finish) = (february(28) + 24h, TypedFinish.read("0:50:00"))
    expect club.admin.change_race(last_race, sheet => sheet.start = after_decision) fails e
      and e.message.starts_with("A handicap was different at that time")
    club.admin.change_race(
      last_race,
      sheet => (sheet.start, sheet.lines[0].finish) = (after_decision, none),
    )
    expect club.admin.change_race(last_race, sheet => sheet.lines[0].finish = finish) fails e
      and e.message.starts_with("A boat can only be put back under the handicap that it had")

    club.admin.change_race(
      last_race,
      sheet => (sheet.start, sheet.lines[0].finish) = (february(21), finish),
    )
    placings = club.admin.send(Server.races.results(last_race)).placings
    expect placings.first_where(it => it.boat == "Tern")?.handicap == 120
  })
}

// README.md gives this as the place where the proof about finished races stops.
test "a race that's deleted and entered again has the handicaps for its new start" {
  play(() => {
    Case { club, id, last_race, bo, cy, .. } = set_up_case()
    for voter in [bo, cy] { voter.vote(id, 6) }
    wait(3h)

    club.admin.delete_race(last_race)
    again = club.rory.enter_race(club.sheet("Long Race", february(28) + 24h, 4, [
      "0:50:00", "0:46:00", "DNF", "",
    ]))
    placings = club.admin.send(Server.races.results(again)).placings
    expect placings.first_where(it => it.boat == "Tern")?.handicap == 126

    // The decision still has the race as it was when the panel voted.
    record = club.admin.hearing(id).evidence else panic("it was decided")
    expect record.findings.map(it => it.sailed_under) == [120, 120, 120]
  })
}

test "voting pauses while there are too few races, or too few people" {
  play(() => {
    Case { club, id, last_race, bo, cy, di } = set_up_case()
    for member in [cy, di] { club.admin.unseat(member) }
    expect bo.vote(id, 9) fails e and e.message.contains("the panel has 1 of the 2 people")
    club.admin.delete_race(last_race)
    expect bo.vote(id, 9) fails e and e.message.contains("the boat now has 2 of the 3 races")
  })
}

test "a vote from a screen that's behind is refused" {
  play(() => {
    Case { club, id, bo, cy, .. } = set_up_case()
    (before_voting, before_race) = (bo.question(id), cy.question(id))
    bo.vote(id, 3)
    expect bo.send(Server.votes.cast(before_voting, 9, "")) fails e
      and e.code == "changed_elsewhere"
    _ = club.rory.enter_race(club.sheet("Fourth", february(27), 5, ["1:00:00", "1:00:00", "", ""]))
    expect cy.send(Server.votes.cast(before_race, 9, "")) fails e and e.code == "changed_elsewhere"
  })
}

test "a vote is refused if a correction has moved the median since the voter looked" {
  play(() => {
    club = set_up_two_boats()
    id = club.ann.lodge(club.tern)
    first = club.bo.question(id)
    club.oz.change_race(club.race, sheet => sheet.lines[0].finish = TypedFinish.read("1:00:30"))
    again = club.bo.question(id)
    expect club.bo.send(Server.votes.cast(first, 6, "")) fails e and e.code == "changed_elsewhere"
    expect [first, again].map(seen => (seen.value.races, seen.value.median?.doubled))
      == [(1, some(2 * 112)), (1, some(2 * 106))]

    club.bo.send(Server.votes.cast(again, 6, ""))
    expect club.bo.question(id).value.my_vote == 6
  })
}

test "an appeal can't be withdrawn once voting has begun, or voted on once it has lapsed" {
  play(() => {
    Case { club, id, bo, cy, .. } = set_up_case()
    bo.vote(id, -3)
    expect club.ann.withdraw(id) fails e
      and e.message == "Voting has begun, so it can't be withdrawn."
    club.admin.start_season(summer)
    expect cy.vote(id, -3) fails e and e.message == "That appeal lapsed when its season ended."
  })
}

test "a whole panel votes at once, and the handicap moves once" {
  play(() => {
    simulate(only: [], () => {
      Case { club, id, bo, cy, di, .. } = set_up_case()
      (panel, casting) = ([bo, cy, di], Server.votes.cast(bo.question(id), 6, ""))
      replies = tasks.map_index(panel.size, i => panel[i].post_call(casting))
      expect replies.map(reply => reply.status()).sorted() == [200, 200, 403]
      expect club.admin.handicap_of(club.tern) == 126
    })
  })
}

test "a deciding vote that meets the start of a new season counts wholly, or not at all" {
  play(() => {
    Case { club, id, bo, cy, .. } = set_up_case()
    bo.vote(id, 6)
    (casting, starting) =
      (Server.votes.cast(cy.question(id), 6, ""), Server.seasons.start(Seen.of(1), summer))
    simulate(only: [], () => {
      (cast, started) = tasks.all(() => cy.post_call(casting), () => club.admin.post_call(starting))
      expect started.status() == 200
      next = club.admin.send(Server.evidence.for_boat(club.tern)) else panic("there's a season")
      ended_as = club.admin.send(Server.appeals.list())[0].status
      expect (cast.status(), ended_as, next.handicap) is (200, :adjusted, 126) | (403, :lapsed, 120)
      expect next.moved == 0
    })
  })
}

test "the deciding vote is saved once, even if the server crashes or its disk fails" {
  play(() => {
    Case { club, id, bo, cy, .. } = set_up_case()
    bo.vote(id, 6)
    same_call = cy.client.with_header("idempotency-key", "deciding")
    casting = Server.votes.cast(cy.question(id), 6, "")
    _ = simulate(() => same_call.post_call(casting))
    same_call.send(casting)
    expect club.admin.handicap_of(club.tern) == 126
  })
}
