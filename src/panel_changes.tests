// How an open appeal's panel may change, and by whom.
import test_tabs { css }
import server/scenarios
import ./main { play }
import ./two_boats { change_boat, seat, set_up_two_boats, unseat }
import ./appeals
import ./votes

with scenarios, test_tabs

test "someone who is seated late only fills a short panel, and never if they seated themselves" {
  play(() => {
    club = set_up_two_boats()
    id = club.ann.lodge(club.tern)
    club.bo.vote(id, 6)
    for member in [club.admin, club.flo, club.gus] { seat(club.admin, member) }
    expect club.admin.client.send(Server.votes.ballot(id)) is none
    expect club.panel(id) == ["bo", "cy", "di", "ed"]

    change_boat(club.admin, club.gull, boat => boat.crew_ids.push(club.bo.id))
    expect club.panel(id) == ["cy", "di", "ed"]
    expect club.ann.client.send(Server.appeals.hearing(id)).votes_cast == 0
    unseat(club.admin, club.cy)
    expect club.panel(id) == ["di", "ed", "flo"]

    expect club.gus.vote(id, 6) fails e
      and e.message == "You were seated after this appeal was lodged, and its panel isn't short."
    expect club.admin.vote(id, 6) fails e
      and e.message == "You seated yourself after this appeal was lodged, so you can't vote on it."
    expect club.ann.client.open_tab("/appeals/{id}").texts(css(".aside :is(strong, small)")) == [
      "Admin",
      "Seated themselves after this was lodged",
      "bo",
      "Sails in the same division",
      "gus",
      "Seated after this was lodged",
    ]
  })
}

test "someone who is seated again waits behind those who were seated before" {
  play(() => {
    club = set_up_two_boats()
    id = club.ann.lodge(club.tern)
    seat(club.admin, club.gus)
    unseat(club.admin, club.bo)
    seat(club.admin, club.bo)
    expect club.panel(id) == ["cy", "di", "ed"]
    unseat(club.admin, club.cy)
    expect club.panel(id) == ["di", "ed", "gus"]
    unseat(club.admin, club.di)
    expect club.panel(id) == ["bo", "ed", "gus"]
  })
}
