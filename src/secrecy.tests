// access.tests lets a `:shared` route send anything. These play a scene twice, changing only a
// secret, and fail if any route then sends an outsider something different.
import calls { Edit, Seen }
import server/scenarios { TestClient, anonymous }
import server/two_worlds
import ./club { Case, Club, details, february, set_up_case, set_up_club, summer }
import ./main { play }
import ./sailors { sailor }
import ./boats
import ./people
import ./race_sheets
import ./seasons
import ./votes

with scenarios

test "only a race officer can tell what a member's email address is" {
  set_time_limit(5m)
  two_worlds.run(play, worlds => {
    club = set_up_club()
    outsiders = [club.ann.client, anonymous()]
    _ = worlds.secretly_either(
      owner: club.admin.client,
      outsiders,
      () => club.admin.post_call(Server.people.invite("Bo", "bo@example.com", :member)),
      () => club.admin.post_call(Server.people.invite("Bo", "bob@example.com", :member)),
    )
    try_office_routes(club, outsiders + [club.admin.client])
  })
}

test "nobody outside the panel can tell how a vote went, or who cast it" {
  set_time_limit(5m)
  two_worlds.run(play, worlds => {
    club = set_up_club()
    (bo, cy, di, rival) = (sailor("bo"), sailor("cy"), sailor("di"), sailor("ed"))
    for member in [bo, cy, di, rival] { club.admin.seat(member) }
    _ = club.sail_three_races()
    id = club.ann.lodge(club.tern)
    club.admin.change_boat(club.skua, boat => boat.crew_ids = [rival.id])
    club.admin.seat(club.rory)
    question = bo.question(id)
    outsiders = [club.ann.client, rival.client, club.rory.client, anonymous()]
    _ = worlds.secretly_either(
      owner: di.client,
      outsiders,
      () => bo.post_call(Server.votes.cast(question, 9, "Clear enough.")),
      () => cy.post_call(Server.votes.cast(question, -3, "Sandbagging.")),
    )
    expect rival.send(Server.votes.cast(question, 9, "")) fails e and e.kind is :forbidden
    try_office_routes(club, outsiders + [club.admin.client])
  })
}

test "a decision doesn't tell how its dissenter voted, even to an admin or a later committee" {
  set_time_limit(5m)
  two_worlds.run(play, worlds => {
    Case { club, id, bo, cy, di, .. } = set_up_case()
    (question, newcomer) = (bo.question(id), sailor("ed"))
    outsiders = [club.ann.client, newcomer.client, club.admin.client]
    _ = worlds.secretly_either(
      owner: di.client,
      outsiders,
      () => bo.post_call(Server.votes.cast(question, 12, "Not enough.")),
      () => bo.post_call(Server.votes.cast(question, -3, "Sandbagging.")),
    )
    for voter in [cy, di] { voter.vote(id, 6) }
    expect club.admin.handicap_of(club.tern) == 126
    club.admin.seat(newcomer)
    try_office_routes(club, outsiders)
  })
}

// two_worlds can't make up these calls, so each caller sends ones that would work for an admin. The
// replies are compared between the worlds.
fn try_office_routes(club: Club, callers: [TestClient]) {
  for i, caller in callers {
    spare = club.admin.add_boat(details("Spare {i}", club.cruiser, 150))
    _ = caller.post_call(Server.boats.delete(Seen.of(club.admin.send(Server.boats.to_edit(spare)))))

    sheet = club.sheet("Extra", february(21 + i), 5, ["", "1:00:00", "1:05:00", ""])
    _ = caller.post_call(Server.race_sheets.add(sheet))
    _ = caller.post_call(Server.seasons.update(1, Edit.of(summer, summer)))
  }
}
