// Opens a data folder from the release before races and appeals recorded divisions. That release
// saved the club in two_boats.tests, with Ann's appeal of Tern, which Bo, Cy and Di decided for +6.
import server/scenarios { anonymous, checkpoint }
import ./main { play_from }
import ./sailors { Sailor, first_admin, mailed_code }
import ./appeals
import ./boats
import ./divisions
import ./races
import ./reset

with scenarios

const saved_files = embed "older_data/"

// A scene hashes passwords in a quicker way, so the saved one has to be chosen again.
fn sign_in_as_admin() -> Sailor {
  since = checkpoint()
  anonymous().send(Server.reset.send_link("admin@example.com"))
  anonymous().send(Server.reset.set_password(mailed_code("admin", since), "a-password"))
  first_admin()
}

test "older data opens as it was saved, and its divisions follow the boat" {
  play_from(saved_files, () => {
    admin = sign_in_as_admin()
    (race, appeal) =
      (admin.send(Server.races.list())[0].id, admin.send(Server.appeals.list())[0].id)
    placings = admin.send(Server.races.results(race)).placings
    expect placings.map(it => "{it.boat} {it.division} {it.handicap} {it.corrected else 0}")
      == ["Gull Sport 100 3100", "Tern Sport 100 3160"]
    hearing = admin.hearing(appeal)
    expect hearing.summary.division == "Sport" and hearing.summary.ruling?.change == 6
    expect hearing.committee.map(it => it.name) == ["bo", "cy", "di", "ed"]
    expect admin.send(Server.boats.list()).map(it => "{it.name} {it.handicap}")
      == ["Tern 106", "Gull 100"]

    // A correction doesn't take the division of its own day for the one that the boat raced in.
    [sport, cruiser] = admin.send(Server.divisions.list()) else panic("it has two divisions")
    for division in [cruiser, sport] {
      admin.change_boat(hearing.boat.id, boat => boat.division_id = division.id)
      admin.change_race(race, sheet => sheet.name = "With Tern in {division.name}")
      expect admin.send(Server.races.results(race)).placings[1].division == division.name
      expect admin.send(Server.appeals.list())[0].division == division.name
    }
  })
}
