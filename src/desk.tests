import test_tabs { BrowserTab, css }
import server/scenarios { becomes_true, wait }
import ./club { Case, february, rows, set_up_case }
import ./main { play }
import ./sailors { first_admin }
import ./seasons { Settings }
import ./two_boats { set_up_two_boats, timed }
import ./divisions

with scenarios, test_tabs

fn boats_under(tab: BrowserTab, heading: Str) -> List<Text> {
  tab.texts(css(`section[aria-label="` + heading + `"] li div a`))
}

test "a committee member's desk has just the appeals that are waiting for their vote" {
  play(() => {
    Case { club, id, bo, .. } = set_up_case()
    club.admin.change_boat(
      club.gannet,
      boat => (boat.division_id, boat.crew_ids) = (club.cruiser, [bo.id]),
    )
    _ = club.rory.enter_race(club.sheet("Fourth", february(27), 5, ["", "1:00:00", "1:05:00", ""]))
    _ = (club.ann.lodge(club.gannet), club.ann.lodge(club.skua))
    tab = bo.open_tab("/")
    expect boats_under(tab, "Waiting for your vote") == ["Tern", "Skua"]
    expect boats_under(tab, "Open appeals") == ["Gannet"]

    bo.vote(id, 9)
    expect becomes_true(15s, () => boats_under(tab, "Waiting for your vote") == ["Skua"])
    expect boats_under(tab, "Open appeals") == ["Tern", "Gannet"]
  })
}

test "an owner's desk has the boats that they sail, and the decisions with the latest first" {
  play(() => {
    Case { club, id, bo, cy, .. } = set_up_case()
    club.admin.change_boat(club.puffin, boat => boat.crew_ids = [club.ann.id])
    club.admin.change_boat(
      club.gannet,
      boat => (boat.owner_ids, boat.is_retired) = ([club.ann.id], true),
    )
    skuas = club.ann.lodge(club.skua)
    for (appeal_id, change) in [(skuas, -6), (id, 4)] {
      for voter in [bo, cy] { voter.vote(appeal_id, change) }
      wait(1m)
    }

    tab = club.ann.open_tab("/")
    expect tab.has_text(css(".masthead"), "after 3 races, and can move by up to 12 seconds a mile")
    expect tab.texts(css(".boat-card :is(strong, b, p)")) == [
      "Tern",
      "124",
      "After 3 races, +5 is suggested",
      "Puffin",
      "180",
      "1 race so far, too few for an appeal",
    ]
    expect boats_under(tab, "Latest decisions") == ["Tern", "Skua"]
    expect tab.texts(css(".appeals .badge")) == ["Adjusted +4", "Adjusted −6"]
    expect tab.texts(css(".appeals small"))
      == ["Set at 124 on Mar 1, 2027", "Set at 84 on Mar 1, 2027"]
  })
}

test "the desk has only the five latest decisions, and the list of appeals has them all" {
  play(() => {
    club = set_up_two_boats(Settings { ..timed, new_races: 0 })
    for _ in 0..6 {
      id = club.ann.lodge(club.tern)
      for voter in [club.bo, club.cy, club.di] { voter.vote(id, 1) }
      wait(1m)
    }

    tab = club.ann.open_tab("/")
    expect tab.texts(css(".appeals small"))
      == [106, 105, 104, 103, 102].map(handicap => "Set at {handicap} on Mar 1, 2027")
    tab.visit("/appeals")
    expect rows(tab, "Appeals").size == 6
  })
}

test "a new club's admin is shown what's left to set up, and every screen works while it's empty" {
  play(() => {
    admin = first_admin()
    _ = admin.send(Server.divisions.add("Sport"))
    tab = admin.open_tab("/")
    expect tab.texts(css(".steps s")) == ["Add the divisions"] and tab.count(css(".steps a")) == 4
    tab.click("Enter the first race")
    expect tab.is_visible("An admin has to start a season first.")
    tab.visit("/appeals")
    expect tab.is_visible("Nobody has appealed yet.")
  })
}
