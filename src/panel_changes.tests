// How an open appeal's panel may change, and by whom.
import tasks
import test_tabs { css }
import server/scenarios { kill, start, wait }
import ./boats { Details }
import ./club { details }
import ./main { play }
import ./two_boats { set_up_two_boats, spring, timed }
import ./appealing
import ./committee
import ./people
import ./votes

with scenarios, test_tabs

const has_a_stake = "That would take someone off the panel for Tern's appeal, in which you have a stake. Someone with no stake must do it."

test "a rival can't take anyone off a panel, or put anyone on a full one" {
  play(() => {
    club = set_up_two_boats()
    id = club.ann.lodge(club.tern)
    for voter in [club.bo, club.cy] { voter.vote(id, 6) }
    for member in [club.bo, club.ed] {
      expect club.rex.unseat(member) fails e and e.message == has_a_stake
    }

    expect club.rex.send(Server.people.set_disabled(club.cy.id, true)) fails e
      and e.message == has_a_stake
    expect club.oz.change_boat(club.gull, boat => boat.crew_ids.push(club.bo.id)) fails e
      and e.message == has_a_stake

    for member in [club.flo, club.gus] {
      club.rex.seat(member)
      expect member.send(Server.votes.ballot(id)) is none
    }

    expect club.panel(id) == ["bo", "cy", "di", "ed"] and club.cy.question(id).value.my_vote == 6
    club.di.vote(id, 6)
    expect club.ann.handicap_of(club.tern) == 106
    expect club.panel(club.ann.lodge(club.tern)) == ["bo", "cy", "di", "ed", "flo", "gus"]
  })
}

test "a rival can't take anyone off a panel by adding a boat or moving one, even after leaving" {
  play(() => {
    club = set_up_two_boats()
    puffin = Details { ..details("Puffin", club.cruiser, 100), owner_ids: [club.bo.id] }
    puffin_id = club.oz.add_boat(puffin)
    club.oz.change_boat(club.gull, boat => boat.crew_ids = [])
    _ = club.ann.lodge(club.tern)

    skua = Details { ..details("Skua", club.sport, 100), owner_ids: [club.bo.id] }
    expect club.oz.add_boat(skua) fails e and e.message == has_a_stake
    for (boat_id, division_id) in [(puffin_id, club.sport), (club.tern, club.cruiser)] {
      expect club.oz.change_boat(boat_id, boat => boat.division_id = division_id) fails e
        and e.message == has_a_stake
    }
  })
}

test "whoever lodged an appeal has a stake in it, until the season that they may end is over" {
  play(() => {
    club = set_up_two_boats()
    puffin = Details { ..details("Puffin", club.cruiser, 100), owner_ids: [club.admin.id] }
    _ = club.oz.add_boat(puffin)
    _ = club.admin.lodge(club.tern)
    expect club.admin.unseat(club.bo) fails e and e.message == has_a_stake

    club.admin.start_season(spring)
    club.admin.unseat(club.bo)
  })
}

test "someone who is seated late only fills a short panel, and never if they seated themselves" {
  play(() => {
    club = set_up_two_boats()
    id = club.ann.lodge(club.tern)
    club.bo.vote(id, 6)
    for member in [club.admin, club.flo, club.gus] { club.admin.seat(member) }
    expect club.admin.send(Server.votes.ballot(id)) is none
    expect club.panel(id) == ["bo", "cy", "di", "ed"]

    club.admin.change_boat(club.gull, boat => boat.crew_ids.push(club.bo.id))
    expect club.panel(id) == ["cy", "di", "ed"]
    expect club.ann.hearing(id).votes_cast == 0
    club.admin.unseat(club.cy)
    expect club.panel(id) == ["di", "ed", "flo"]

    expect club.gus.vote(id, 6) fails e
      and e.message == "You were seated after this appeal was lodged, and its panel isn't short."
    expect club.admin.vote(id, 6) fails e
      and e.message == "You seated yourself after this appeal was lodged, so you can't vote on it."
    expect club.ann.open_tab("/appeals/{id}").texts(css(".aside :is(strong, small)")) == [
      "Admin",
      "Seated themselves after this was lodged",
      "bo",
      "Sails in the same division",
      "gus",
      "Seated after this was lodged",
    ]
  })
}

test "someone who is seated again waits behind those who were seated before" {
  play(() => {
    club = set_up_two_boats()
    id = club.ann.lodge(club.tern)
    club.admin.seat(club.gus)
    club.admin.unseat(club.bo)
    club.admin.seat(club.bo)
    expect club.panel(id) == ["cy", "di", "ed"]
    club.admin.unseat(club.cy)
    expect club.panel(id) == ["di", "ed", "gus"]
    club.admin.unseat(club.di)
    expect club.panel(id) == ["bo", "ed", "gus"]
  })
}

test "a vote counts again when its voter comes back to make up the panel" {
  play(() => {
    club = set_up_two_boats(timed)
    id = club.ann.lodge(club.tern)
    club.bo.vote(id, 6)
    for member in [club.bo, club.ed] { club.admin.unseat(member) }
    tab = club.ann.open_tab("/appeals/{id}")
    expect tab.is_visible("0 of 2 have voted")
    expect tab.screen().contains("Voting is paused, since the panel has 2 of the 3 people")

    club.admin.seat(club.bo)
    tab.reload()
    expect tab.is_visible("1 of 3 have voted") and not tab.screen().contains("Voting is paused")
    club.cy.vote(id, 6)
    expect club.ann.handicap_of(club.tern) == 106
  })
}

test "every member sees who left and joined a panel, when and by whose change, for good" {
  play(() => {
    club = set_up_two_boats()
    id = club.ann.lodge(club.tern)
    club.bo.vote(id, 6)
    for member in [club.admin, club.flo, club.gus] { club.admin.seat(member) }
    wait(10m)
    club.admin.change_boat(club.gull, boat => boat.crew_ids.push(club.bo.id))
    wait(10m)
    club.admin.unseat(club.cy)
    record: List<Text> = [
      "bo left",
      "Mar 1, 2027, 9:10 AM, by Admin's change",
      "cy left",
      "Mar 1, 2027, 9:20 AM, by Admin's change",
      "flo joined",
      "Mar 1, 2027, 9:20 AM, by Admin's change",
    ]

    tab = club.ann.open_tab("/appeals/{id}")
    expect tab.texts(css(".panel-changes :is(strong, small)")) == record

    if each(true, false) {
      for voter in [club.di, club.flo] { voter.vote(id, 6) }
      expect club.ann.handicap_of(club.tern) == 106
    } else {
      club.rex.start_season(spring)
    }

    club.admin.unseat(club.di)
    kill()
    start([])
    tab.reload()
    expect tab.texts(css(".panel-changes :is(strong, small)")) == record
  })
}

test "the record is the same for someone who had voted as for someone who hadn't" {
  play(() => {
    club = set_up_two_boats()
    id = club.ann.lodge(club.tern)
    club.bo.vote(id, 6, "Clear enough.")
    club.admin.change_boat(club.gull, boat => boat.crew_ids = [club.bo.id, club.cy.id])
    [voter, other] = club.ann.hearing(id).moves else panic("two left")
    expect voter.person == "bo" and other == Move { ..voter, person: "cy" }
  })
}

test "a rival's unseating that meets the lodging comes wholly before it, or is refused" {
  play(() => {
    club = set_up_two_boats()
    (lodging, unseating) = (
      Server.appealing.lodge(club.tern, "Too harsh."),
      Server.committee.set_seat(club.bo.id, false),
    )
    simulate(only: [], () => {
      (id, unseated) = tasks.all(() => club.ann.send(lodging), () => club.rex.post_call(unseating))
      expect (unseated.status(), club.panel(id).size) is (200, 3) | (403, 4)
      expect club.ann.hearing(id).moves.is_empty()
    })
  })
}

test "of two people who are seated at once, just one fills a panel that's one short" {
  play(() => {
    club = set_up_two_boats()
    id = club.ann.lodge(club.tern)
    for member in [club.bo, club.cy] { club.admin.unseat(member) }
    simulate(only: [], () => {
      _ = tasks.all(() => club.admin.seat(club.flo), () => club.rex.seat(club.gus))
      [_, _, joined] = club.ann.hearing(id).moves else panic("one joined")
      expect (joined.person, joined.made_by) is ("flo", "Admin") | ("gus", "rex")
      expect club.panel(id) == ["di", "ed", joined.person]
    })
  })
}
