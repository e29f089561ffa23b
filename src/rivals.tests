// Who counts as a boat's rival, as people and boats move between divisions.
import test_tabs { css }
import server/scenarios
import ./boats { Details }
import ./club { details, february }
import ./main { play }
import ./two_boats { set_up_two_boats, spring }

with scenarios, test_tabs

const was_a_rival =
  "You've been in a division that this boat has been in this season, so you can't vote on it."

test "a race officer can't free himself to vote by leaving his boat, or by moving the other" {
  play(() => {
    club = set_up_two_boats()
    club.admin.seat(club.oz)
    has_left = each(true, false)
    if has_left {
      club.oz.change_boat(club.gull, boat => boat.crew_ids = [])
    } else {
      club.oz.change_boat(club.tern, boat => boat.division_id = club.cruiser)
    }

    id = club.ann.lodge(club.tern)
    expect club.panel(id) == ["bo", "cy", "di", "ed"]
    expect club.oz.vote(id, -12) fails e and e.message == was_a_rival

    tab = club.ann.open_tab("/appeals/{id}")
    expect tab.texts(css(".aside :is(strong, small)"))
      == ["oz", "Has been in a division that this boat has been in this season"]
    tab.visit("/club")
    expect tab.texts(css(".committee li small"))[0]
      == if has_left { "Stands aside for Sport" } else { "Stands aside for Sport and Tern" }
  })
}

test "someone who leaves a division before the season's first race can vote on it" {
  play(() => {
    club = set_up_two_boats()
    club.admin.seat(club.oz)
    club.admin.start_season(spring)
    club.oz.change_boat(club.gull, boat => boat.crew_ids = [])
    _ = club.sail_race(february(13))

    id = club.ann.lodge(club.tern)
    expect club.panel(id) == ["bo", "cy", "di", "ed", "oz"]
    club.oz.vote(id, 6)
  })
}

test "deleting the season's only race, and then a boat, frees none of its crew" {
  play(() => {
    club = set_up_two_boats()
    club.oz.delete_race(club.race)
    spare =
      club.oz.add_boat(Details { ..details("Spare", club.sport, 100), crew_ids: [club.bo.id] })

    club.oz.delete_boat(spare)
    _ = club.sail_race(february(6))

    id = club.ann.lodge(club.tern)
    expect club.bo.vote(id, -12) fails e and e.message == was_a_rival
  })
}

test "a sailor is a rival of a boat that only came to the division after they had left it" {
  play(() => {
    club = set_up_two_boats()
    club.oz.change_boat(
      club.gull,
      boat => (boat.division_id, boat.crew_ids) = (club.cruiser, [club.bo.id]),
    )
    club.oz.change_boat(club.gull, boat => (boat.division_id, boat.crew_ids) = (club.sport, []))
    first = club.ann.lodge(club.tern)
    expect club.panel(first) == ["bo", "cy", "di", "ed"]

    for division_id in [club.cruiser, club.sport] {
      club.admin.change_boat(club.tern, boat => boat.division_id = division_id)
      expect club.panel(first) == ["cy", "di", "ed"]
    }
  })
}
