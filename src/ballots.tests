// Voting, through the page.
import test_tabs { css }
import server/scenarios { becomes_true, wait }
import ./club { Case, february, rows, set_up_case, set_up_club }
import ./main { play }
import ./sailors { sailor }
import ./seasons { Settings }

with scenarios, test_tabs

test "a panel votes, while the owner sees only how many have, and then the result" {
  play(() => {
    Case { club, id, bo, cy, di, .. } = set_up_case()
    (ann, first) = (club.ann.open_tab("/appeals/{id}"), bo.open_tab("/appeals/{id}"))
    expect first.value("Seconds per mile") == "9" and first.is_visible("120 → 129")
    first.type("Note for the panel", "The median is clear.")
    first.click("Cast vote")
    cy.vote(id, 0)
    expect becomes_true(15s, () => ann.is_visible("2 of 3 have voted"))
    expect not ann.screen().contains("The median is clear.") and ann.count(css(".ballot")) == 0
    expect not ann.is_visible("Withdraw appeal")

    last = di.open_tab("/appeals/{id}")
    expect last.texts(css(".votes strong")) == ["+9", "No change"]
    expect last.is_visible("The median is clear.")
    last.type("Seconds per mile", "2.5")
    last.click("Cast vote")
    expect last.texts(css(".field-error")) == ["Enter a whole number."]
    last.type("Seconds per mile", "13")
    last.click("Cast vote")
    expect last.is_visible("This season's cap leaves room for −12 to +12.")
    last.type("Seconds per mile", "6")
    last.click("Cast vote")
    expect last.texts(css(".votes strong")) == ["+9", "No change", "+6"]
      and not last.is_visible("Save vote")

    expect becomes_true(15s, () => ann.is_visible("Adjusted by +6, from 120 to 126"))
    ann.visit("/boats/{club.tern}")
    expect ann.texts(css(".stats dt + dd")) == ["126", "129", "+3", "+6"]
    expect ann.is_visible("Within the cap, 108 to 132")
    ann.visit("/appeals")
    expect rows(ann, "Appeals") == ["Tern | Sport | ann | Mar 1, 2027 | Summer | Adjusted +6"]
  })
}

test "a decided appeal keeps its figures and its panel, whatever changes later" {
  play(() => {
    Case { club, id, last_race, bo, cy, di } = set_up_case()
    for voter in [bo, cy] { voter.vote(id, 0) }
    club.admin.delete_race(last_race)
    club.admin.unseat(di)
    ed = sailor("ed")
    club.admin.seat(ed)
    newcomer = ed.open_tab("/appeals/{id}")
    expect newcomer.is_visible("No change: the handicap stays at 120")
    expect newcomer.texts(css(".stats dt + dd")) == ["120", "129", "+9", "0"]
    expect newcomer.texts(css(".panel strong")) == ["bo", "cy", "di"]
    expect newcomer.count(css(".ballot")) == 0
  })
}

test "a voter is asked to look again if a race has come in since they opened the appeal" {
  play(() => {
    Case { club, id, bo, .. } = set_up_case()
    tab = bo.open_tab("/appeals/{id}")
    _ = club.rory.enter_race(club.sheet("Fourth", february(27), 5, ["1:00:00", "0:57:30", "", ""]))
    expect becomes_true(15s, () => tab.is_visible("Suggested, +4"))
    tab.click("Cast vote")
    expect tab.has_text(css("body"), "has changed since") and tab.is_visible("0 of 3 have voted")
    tab.click("Suggested, +4")
    tab.click("Cast vote")
    expect tab.texts(css(".votes strong")) == ["+4"]
  })
}

test "a vote counts once, whatever the network does" {
  play(() => {
    Case { club, id, bo, cy, .. } = set_up_case()
    bo.vote(id, 9)
    tab = cy.open_tab("/appeals/{id}")
    tab.set_network(each(:lost_request(1), :lost_reply(1), :repeat(5s)))
    tab.click("Cast vote")
    wait(45s)
    expect tab.is_visible("Adjusted by +9, from 120 to 129")
      and club.admin.handicap_of(club.tern) == 129
  })
}

test "if the last to vote leaves the panel, the others can close the appeal" {
  play(() => {
    Case { club, id, bo, cy, di, .. } = set_up_case()
    bo.vote(id, 9)
    cy.vote(id, 3)
    club.admin.unseat(di)
    tab = bo.open_tab("/")
    tab.click("Vote on Tern")
    expect tab.has_text(css(".ballot"), "the votes so far now settle this")
    tab.click("Save vote")
    expect tab.is_visible("Adjusted by +3, from 120 to 123")
  })
}

test "the panel is told that votes which point opposite ways change nothing" {
  play(() => {
    Case { club, id, bo, cy, di, .. } = set_up_case()
    club.admin.unseat(di)
    tab = bo.open_tab("/appeals/{id}")
    expect tab.screen().contains("If those two point opposite ways, nothing changes.")
    bo.vote(id, -3)
    cy.vote(id, 9)
    expect becomes_true(15s, () => tab.is_visible("No change: the handicap stays at 120"))
  })
}

test "a paused appeal says why, and offers no vote" {
  play(() => {
    Case { club, id, last_race, bo, .. } = set_up_case()
    club.admin.delete_race(last_race)
    tab = bo.open_tab("/appeals/{id}")
    expect tab.is_visible(
      "Voting is paused, since the boat now has 2 of the 3 races that it needs."
    )
    expect not tab.is_visible("Cast vote")
  })
}

test "a vote that no longer counts leaves the turnout and the panel's list" {
  play(() => {
    club = set_up_club()
    (bo, cy, di, ed) = (sailor("bo"), sailor("cy"), sailor("di"), sailor("ed"))
    for member in [bo, cy, di, ed] { club.admin.seat(member) }
    _ = club.sail_three_races()
    id = club.ann.lodge(club.tern)
    for (voter, change) in [(bo, -12), (cy, 3), (di, 6)] { voter.vote(id, change) }
    club.admin.change_boat(club.skua, boat => boat.crew_ids = [bo.id])
    tab = cy.open_tab("/appeals/{id}")
    expect tab.is_visible("2 of 3 have voted") and tab.value("Seconds per mile") == "3"
    expect tab.texts(css(".votes li > *")) == ["You", "+3", "di", "+6"]
  })
}

test "a boat's history outlasts an edit to the boat, and the end of the season" {
  play(() => {
    Case { club, id, last_race, bo, cy, .. } = set_up_case()
    for voter in [bo, cy] { voter.vote(id, 6) }
    second = club.ann.lodge(club.tern)
    for voter in [bo, cy] { voter.vote(second, -2) }
    _ = club.ann.lodge(club.tern)
    club.admin.change_boat(club.tern, boat => boat.crew_ids = [club.rory.id])
    club.admin.start_season(Settings { name: "Winter", cap: 3 })

    tab = club.ann.open_tab("/boats/{club.tern}")
    expect tab.texts(css(".stats dt + dd")) == ["124", "–", "–", "0"]
    expect tab.texts(css(".appeals .badge")) == ["Lapsed", "Adjusted −2", "Adjusted +6"]
    expect tab.texts(css(".aboard span")) == ["ann", "rory"]

    tab.visit("/appeals/{second}")
    expect tab.texts(css(".stats dt + dd")) == ["126", "129", "+3", "+6"]
    expect tab.is_visible("of a cap of ±12")
    tab.visit("/races/{last_race}")
    expect tab.is_visible("Feb 20, 2027, 11:00 AM · 4 miles · Summer")
  })
}
