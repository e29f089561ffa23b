import tasks
import server/scenarios { wait }
import ./club { february, set_up_club, summer }
import ./main { play }
import ./sailors { sailor }
import ./seasons { Settings }
import ./two_boats { set_up_two_boats, spring }
import ./races

with scenarios

test "an appeal needs an owner, enough races, and no other open appeal" {
  play(() => {
    (club, cy) = (set_up_club(), sailor("cy"))
    club.admin.change_boat(club.skua, boat => boat.crew_ids = [cy.id])
    _ = club.sail_three_races()
    expect club.ann.lodge(club.puffin) fails e
      and e.message == "An appeal needs 3 races this season, and Puffin has 1."
    expect cy.lodge(club.skua) fails e and e.message == "Only a boat owner can appeal a handicap."
    _ = club.ann.lodge(club.skua)
    expect club.ann.lodge(club.skua) fails e and e.message == "Skua already has an open appeal."
  })
}

test "of three owners who appeal the same handicap at once, one succeeds" {
  play(() => {
    simulate(only: [], () => {
      club = set_up_club()
      owners = [club.ann, club.rory, sailor("cy")]
      club.admin.change_boat(club.skua, boat => boat.owner_ids = [owners[1].id, owners[2].id])
      _ = club.sail_three_races()
      lodging = Server.appealing.lodge(club.tern, "Too harsh.")
      replies = tasks.map_index(owners.size, i => owners[i].post_call(lodging))
      expect replies.map(reply => reply.status()).sorted() == [200, 403, 403]
    })
  })
}

test "only the boat's owners can reply, and only whoever appealed can withdraw" {
  play(() => {
    club = set_up_club()
    club.admin.change_boat(club.skua, boat => boat.owner_ids = [club.rory.id])
    _ = club.sail_three_races()
    id = club.ann.lodge(club.skua)
    replying = Server.appealing.reply(id, Edit.of("", "We were lucky."))
    expect club.ann.send(replying) fails e and e.message == "Only the boat's owners can reply."
    expect club.rory.send(replying) == "We were lucky."

    for other in [club.rory, club.admin] {
      expect other.withdraw(id) fails e
        and e.message == "Only whoever lodged an appeal can withdraw it."
    }

    club.ann.withdraw(id)
    expect club.rory.send(replying) fails e and e.message == "That appeal has been withdrawn."
    _ = club.ann.lodge(club.skua)
  })
}

test "an owner can't pile up appeals by lodging and withdrawing them" {
  play(() => {
    club = set_up_club()
    club.admin.change_boat(club.skua, boat => boat.owner_ids = [club.rory.id])
    _ = club.sail_three_races()
    for (owner, boat_id) in [(club.ann, club.tern), (club.ann, club.skua), (club.rory, club.tern)] {
      for _ in 0..3 { owner.withdraw(owner.lodge(boat_id)) }
    }

    // She may still appeal, but the committee now has to decide it.
    id = club.ann.lodge(club.tern)
    expect club.ann.withdraw(id) fails e
      and e.message == "You've withdrawn 3 appeals about this boat this season, so this one stands."
    expect not club.ann.hearing(id).may_withdraw

    club.admin.start_season(Settings { ..summer, min_races: 1 })
    _ = club.rory.enter_race(club.sheet("Next", february(27), 5, ["1:00:00", "1:00:00", "", ""]))
    club.ann.withdraw(club.ann.lodge(club.tern))
  })
}

// The server keeps its answer to each save for a day, so that it can answer a repeat.
test "one account can't fill the server by saving a reply over and over" {
  set_time_limit(5m)
  play(() => {
    club = set_up_club()
    _ = club.sail_three_races()
    id = club.ann.lodge(club.tern)
    replying = Server.appealing.reply(id, Edit.of("", ""))

    // Entering a large club's people, boats and races in one day takes about 1,000 saves.
    for _ in 0..4_900 { _ = club.ann.send(replying) }
    for _ in 0..100 { _ = club.ann.post_call(replying) }
    expect club.ann.post_call(replying).status() == 429

    _ = club.rory.enter_race(club.sheet("Next", february(27), 5, ["1:00:00", "1:00:00", "", ""]))
    wait(25h)
    expect club.ann.send(replying) == ""
  })
}

test "an appeal fixes the season's rules, and lapses when the season ends" {
  play(() => {
    club = set_up_club()
    _ = club.sail_three_races()
    id = club.ann.lodge(club.tern)
    raising_cap = Edit.of(summer, Settings { ..summer, cap: 30 })
    expect club.admin.send(Server.seasons.update(1, raising_cap)) fails e
      and e.message == "This season has had an appeal, so only its name can change."
    _ = club.admin.send(Server.seasons.update(1, Edit.of(summer, Settings {
      ..summer,
      name: "2027",
    })))

    club.admin.start_season(summer)
    expect club.ann.withdraw(id) fails e
      and e.message == "That appeal lapsed when its season ended."
  })
}

test "deleting an appealed boat's races doesn't free its handicap" {
  play(() => {
    club = set_up_club()
    _ = club.sail_three_races()
    _ = club.ann.lodge(club.tern)
    for race in club.admin.send(Server.races.list()) { club.admin.delete_race(race.id) }
    expect club.admin.change_boat(club.tern, boat => boat.first_handicap = 150) fails e
      and e.message == "Tern has raced, so only an appeal can change its handicap."
  })
}

test "even after no change, a boat needs new races since its latest decision this season" {
  play(() => {
    season = Settings { ..spring, new_races: 1 }
    club = set_up_two_boats(season)
    refusal =
      "Tern still needs 1 new race since its last decision, before it can be appealed again."
    var id = club.ann.lodge(club.tern)
    for _ in 0..2 {
      for voter in [club.bo, club.cy, club.di] { voter.vote(id, 0) }
      ruling = club.ann.hearing(id).summary.ruling else panic("decided")
      wait(2h)

      // A race that started at the very moment of the decision isn't new.
      _ = club.sail_race(ruling.at)
      expect club.rex.lodge(club.tern) fails e and e.message == refusal
      _ = club.sail_race(ruling.at + 1ms)
      id = club.rex.lodge(club.tern)
    }

    // It's only checked at the lodging.
    club.admin.delete_race(club.admin.send(Server.races.list())[4].id)
    for voter in [club.bo, club.cy, club.di] { voter.vote(id, 0) }
    expect club.ann.send(Server.appealing.obstacle(club.tern)) == refusal

    club.admin.start_season(season)
    _ = club.sail_race(february(27))
    _ = club.ann.lodge(club.tern)
  })
}
