// Who may change a boat's owners.
import calls { Edit }
import tasks
import test_tabs { css }
import server/scenarios
import ./boats { Details }
import ./club { details, february }
import ./main { play }
import ./sailors { Sailor }
import ./two_boats { TwoBoats, set_up_two_boats, timed }
import ./appealing
import ./people

with scenarios, test_tabs

const needs_no_stake = "A race officer or an admin with no stake must do it."

fn set_owners(by: Sailor, boat_id: Str, owners: [Sailor]) {
  by.change_boat(boat_id, boat => boat.owner_ids = owners.map(it => it.id))
}

fn owners_of(club: TwoBoats, boat_id: Str) -> Text {
  club.ann.send(Server.boats.one(boat_id)).owners
}

// Flo becomes a race officer, and the owner of Puffin, in Cruiser. Returns Puffin's id.
fn add_puffin(club: TwoBoats) -> Text {
  club.admin.send(Server.people.set_role(club.flo.id, :officer))
  puffin = Details { ..details("Puffin", club.cruiser, 100), owner_ids: [club.flo.id] }
  club.admin.add_boat(puffin)
}

test "a rival can't change who owns a boat, but can change the rest of it" {
  play(() => {
    club = set_up_two_boats(timed)
    TwoBoats { admin, ann, rex, oz, flo, gus, tern, gull, .. } = club
    for rival in [oz, rex] {
      lists: List<List<Sailor>> = [[rival], [ann, rival], [ann, gus], []]
      for owners in lists {
        expect set_owners(rival, tern, owners) fails e and e.message.ends_with(needs_no_stake)
      }
    }

    expect owners_of(club, tern) == "ann"
    oz.change_boat(tern, boat => (boat.name, boat.crew_ids) = ("Arctic Tern", [gus.id]))
    skua = Details { ..details("Skua", club.sport, 100), owner_ids: [flo.id] }
    expect owners_of(club, oz.add_boat(skua)) == "flo"

    set_owners(rex, gull, [rex, flo])
    expect set_owners(oz, gull, [rex]) fails e and e.message.ends_with(needs_no_stake)
    set_owners(admin, tern, [ann, flo])
    expect [tern, gull].map(id => owners_of(club, id)) == ["ann, flo", "rex, flo"]

    admin.start_season(timed)
    set_owners(oz, tern, [ann])
    expect owners_of(club, tern) == "ann"
  })
}

test "whoever lodged a boat's open appeal can't change who owns it" {
  play(() => {
    club = set_up_two_boats(timed)
    TwoBoats { ann, flo, gus, tern, .. } = club
    _ = add_puffin(club)
    id = flo.lodge(tern)
    _ = ann.send(Server.appealing.reply(id, Edit.of("", "We tore a sail.")))
    expect set_owners(flo, tern, [flo]) fails e and e.message.ends_with(needs_no_stake)
    expect ann.hearing(id).reply == "We tore a sail."

    flo.withdraw(id)
    set_owners(flo, tern, [ann, gus])
    expect owners_of(club, tern) == "ann, gus"
  })
}

test "a rival is judged as things stood, so leaving the division doesn't free him" {
  play(() => {
    club = set_up_two_boats(timed)
    TwoBoats { ann, oz, flo, gus, tern, .. } = club
    expect oz.change_boat(
      tern,
      boat => (boat.division_id, boat.owner_ids) = (club.cruiser, []),
    ) fails e and e.message.ends_with(needs_no_stake)
    oz.change_boat(club.gull, boat => boat.crew_ids = [])
    oz.delete_race(club.race)
    expect set_owners(oz, tern, [oz]) fails e and e.message.ends_with(needs_no_stake)

    // Flo only becomes a rival by this change, and her appeal is about another boat.
    _ = add_puffin(club)
    _ = club.sail_race(february(6))
    _ = flo.lodge(club.gull)
    flo.change_boat(
      tern,
      boat => (boat.division_id, boat.owner_ids) = (club.cruiser, [ann.id, gus.id]),
    )
    expect set_owners(flo, tern, [ann]) fails e and e.message.ends_with(needs_no_stake)

    // The same people in another order are the same owners.
    set_owners(oz, tern, [gus, ann])
  })
}

test "a rival can delete a boat that hasn't raced, and add it again with another owner" {
  play(() => {
    club = set_up_two_boats(timed)
    skua = Details { ..details("Skua", club.sport, 100), owner_ids: [club.bo.id] }
    first = club.oz.add_boat(skua)
    expect set_owners(club.oz, first, [club.gus]) fails e and e.message.ends_with(needs_no_stake)
    club.oz.delete_boat(first)
    expect owners_of(club, club.oz.add_boat(Details { ..skua, owner_ids: [club.gus.id] })) == "gus"
    expect club.ann.open_tab("/club").texts(css(".committee li :is(strong, small)"))[..2]
      == ["bo", "Stands aside for Sport"]
  })
}

test "a rival's save can't undo a change of owners that's made at the same time" {
  play(() => {
    club = set_up_two_boats(timed)
    was = club.oz.send(Server.boats.to_edit(club.tern)).details
    renaming = Server.boats.update(club.tern, Edit.of(was, Details { ..was, name: "Arctic Tern" }))
    with_flo = Details { ..was, owner_ids: [club.ann.id, club.flo.id] }
    adding = Server.boats.update(club.tern, Edit.of(was, with_flo))
    simulate(only: [], () => {
      (renamed, added) =
        tasks.all(() => club.oz.post_call(renaming), () => club.admin.post_call(adding))
      expect (renamed.status(), added.status(), owners_of(club, club.tern)) is (200, 400, "ann")
        | (400, 200, "ann, flo")
    })
  })
}

test "the boat's form tells a rival who has to change its owners" {
  play(() => {
    club = set_up_two_boats(timed)
    tab = club.oz.open_tab("/boats/{club.tern}/edit")
    tab.type("Owners", "gus")
    tab.click(css("[role=option]", text: "gus (gus@example.com)"))
    tab.click("Save")
    expect tab.is_visible(
      "You're a rival of Tern, or lodged its open appeal, so you can't change its owners. {needs_no_stake}"
    )
    expect owners_of(club, club.tern) == "ann"
  })
}
