import test_tabs { css }
import server/scenarios { becomes_true }
import ./club { rows, set_up_club }
import ./main { play }
import ./sailors { sailor }

with scenarios, test_tabs

test "an owner appeals a rival's handicap, hears their reply, and withdraws" {
  play(() => {
    club = set_up_club()
    club.admin.change_boat(club.skua, boat => boat.owner_ids = [club.rory.id])
    _ = club.sail_three_races()
    ann = club.ann.open_tab("/boats/{club.skua}")
    ann.click("Appeal this handicap")
    ann.type("Your grounds", "They win everything.")
    ann.click("Lodge appeal")
    expect ann.texts(css("h1")) == ["Skua's handicap Open"]
    expect ann.texts(css(".stats dt + dd")) == ["90", "75", "−12", "0"]
    expect not ann.is_visible("Reply as the owner")

    rory = club.rory.open_tab(ann.address())
    expect not rory.is_visible("Withdraw appeal")
    rory.click("Reply as the owner")
    rory.type("Your reply", "We practice.")
    rory.click("Save reply")
    expect becomes_true(
      15s,
      () => ann.texts(css("blockquote p")) == ["They win everything.", "We practice."],
    )

    ann.click("Withdraw appeal")
    ann.click("Withdraw")
    expect ann.is_visible("This appeal ended without a decision, so it changed nothing.")
    ann.click("Appeals")
    expect rows(ann, "Appeals") == ["Skua | Sport | ann | Mar 1, 2027 | Summer | Withdrawn"]
  })
}

test "a boat's screen lists its own appeals, and says why another can't be lodged" {
  play(() => {
    club = set_up_club()
    _ = club.sail_three_races()
    _ = (club.ann.lodge(club.skua), club.ann.lodge(club.tern))
    tab = club.ann.open_tab("/boats/{club.tern}")
    expect tab.texts(css(".appeals a")) == ["Tern"]
    expect tab.is_visible("Tern already has an open appeal.")
    expect not tab.is_visible("Appeal this handicap")
  })
}

test "an appeal shows who stands aside, and why" {
  play(() => {
    club = set_up_club()
    (bo, cy, di, ed, flo) = (sailor("bo"), sailor("cy"), sailor("di"), sailor("ed"), sailor("flo"))
    for member in [bo, cy, di, ed, flo] { club.admin.seat(member) }
    club.admin.change_boat(club.tern, boat => boat.crew_ids = [bo.id])
    club.admin.change_boat(club.skua, boat => boat.crew_ids = [cy.id, di.id])
    club.admin.change_boat(club.puffin, boat => boat.owner_ids = [ed.id, flo.id])
    _ = club.sail_three_races()
    id = ed.lodge(club.tern)
    club.admin.change_boat(club.skua, boat => boat.crew_ids = [cy.id])

    tab = club.ann.open_tab("/appeals/{id}")
    expect tab.texts(css(".panel strong")) == ["flo"]
    expect tab.texts(css(".aside strong")) == ["bo", "cy", "di", "ed"]
    expect tab.texts(css(".aside small")) == [
      "Sails on this boat",
      "Sails in the same division",
      "Was in the division when this was lodged",
      "Lodged this appeal",
    ]
  })
}

test "after an appeal, the forms lock the figures that can no longer change" {
  play(() => {
    club = set_up_club()
    _ = club.sail_three_races()
    _ = club.ann.lodge(club.tern)
    tab = club.admin.open_tab("/boats/{club.tern}/edit")
    expect tab.is_disabled("First handicap, in seconds per mile")
      and not tab.is_visible("Delete boat")
    tab.visit("/club")
    tab.click("Edit the rules")
    expect tab.is_disabled("Minimum races") and tab.is_disabled("Opening")
    tab.type("Season's name", "Summer 2027")
    tab.click("Save")
    expect tab.is_visible("Summer 2027")
  })
}
