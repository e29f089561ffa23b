// The divisions that races and appeals show, as boats move and divisions are renamed or deleted.
import test_tabs { css }
import server/scenarios { kill, start }
import ../share/measures { TypedFinish }
import ./boats { Details }
import ./club { details, february, rows }
import ./main { play }
import ./two_boats { set_up_two_boats, timed }

with scenarios, test_tabs

// One column of a table, counting from 1.
fn column(tab: test_tabs.BrowserTab, label: Str, number: Int) -> List<Text> {
  tab.texts(css(`table[aria-label="` + label + `"] tbody tr > :nth-child(` + "{number})"))
}

test "moving a boat and deleting its division leave its races and appeals as they were" {
  play(() => {
    club = set_up_two_boats(timed)
    puffin = Details { ..details("Puffin", club.cruiser, 100), owner_ids: [club.bo.id] }
    _ = club.admin.add_boat(puffin)
    withdrawn = club.rex.lodge(club.tern)
    club.rex.withdraw(withdrawn)
    decided = club.ann.lodge(club.tern)
    for voter in [club.bo, club.cy, club.di] { voter.vote(decided, 6) }

    club.oz.change_boat(club.tern, boat => boat.division_id = club.cruiser)
    club.oz.change_race(club.race, (edit sheet) => {
      for edit line in sheet.lines {
        if line.boat_id == club.gull { line.finish = TypedFinish.read("1:00:10") }
      }
    })

    second = club.sail_race(february(13))
    club.admin.start_season(timed)
    club.oz.change_boat(club.gull, boat => boat.division_id = club.cruiser)
    club.oz.delete_division(club.sport)
    if each(false, true) {
      kill()
      start([])
    }

    tab = club.ann.open_tab("/appeals")
    expect column(tab, "Appeals", 2) == ["Sport", "Sport"]
    for id in [withdrawn, decided] {
      tab.visit("/appeals/{id}")
      expect tab.texts(css("hgroup p"))[0] == "GBR Tern · Sport · Lodged on Mar 1, 2027"
    }

    for (id, terns) in [(club.race, "Sport"), (second, "Cruiser")] {
      tab.visit("/races/{id}")
      expect column(tab, "Results", 1) == ["1 Gull", "2 Tern"]
      expect column(tab, "Results", 2) == ["Sport", terns]
    }

    tab.visit("/boats")
    expect column(tab, "Boats", 2) == ["Cruiser", "Cruiser", "Cruiser"]
  })
}

test "the form for correcting a race has its boats under the divisions that they raced in" {
  play(() => {
    club = set_up_two_boats(timed)
    _ = club.admin.add_boat(details("Puffin", club.cruiser, 100))
    club.oz.change_boat(club.tern, boat => boat.division_id = club.cruiser)
    tab = club.oz.open_tab("/races/{club.race}/edit")
    shown = css(".finishes :is(legend, small)")
    expect tab.texts(shown) == ["Cruiser", "GBR Puffin", "Sport", "GBR Gull", "GBR Tern"]
    tab.visit("/races/new")
    expect tab.texts(shown) == ["Cruiser", "GBR Puffin", "GBR Tern", "Sport", "GBR Gull"]
  })
}

test "a boat that's put back on a race keeps its division, until the race is entered again" {
  play(() => {
    club = set_up_two_boats(timed)
    club.oz.change_race(club.race, sheet => sheet.lines[0].finish = none)
    club.oz.change_boat(club.tern, boat => boat.division_id = club.cruiser)

    // Until it's back, the form offers it as it would any other boat.
    tab = club.oz.open_tab("/races/{club.race}/edit")
    expect tab.texts(css(".finishes :is(legend, small)"))
      == ["Cruiser", "GBR Tern", "Sport", "GBR Gull"]
    tab.type("Tern's time", "1:01:00")
    tab.click("Save results")
    expect rows(tab, "Results") == [
      "1 Gull | Sport | 100 | 1:00:00 | 0:51:40 | –",
      "2 Tern | Sport | 100 | 1:01:00 | 0:52:40 | +0:01:00",
    ]

    club.oz.delete_race(club.race)
    tab.visit("/races/{club.sail_race(february(6))}")
    expect rows(tab, "Results") == [
      "1 Gull | Sport | 100 | 1:00:00 | 0:51:40 | –",
      "2 Tern | Cruiser | 100 | 1:01:00 | 0:52:40 | +0:01:00",
    ]
  })
}
