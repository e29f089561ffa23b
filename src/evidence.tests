import test_tabs { css }
import server/scenarios
import ./club { february, rows, set_up_club, summer }
import ./main { play }

with scenarios, test_tabs

test "a boat's screen shows what each race implies, and suggests the median" {
  play(() => {
    club = set_up_club()
    _ = club.sail_three_races()

    // Tern doesn't finish one of these, and is the only finisher in the other, so neither counts.
    _ = club.rory.enter_race(club.sheet("Gale", february(21), 5, ["DNF", "0:57:30", "1:03:30", ""]))
    _ = club.rory.enter_race(club.sheet("Calm", february(22), 5, ["2:00:00", "DNF", "DSQ", ""]))

    tab = club.ann.open_tab("/boats/{club.tern}")
    expect rows(tab, "Race by race") == [
      "Opener Feb 6, 2027 | 3 of 3 | 5.00 | 120 | 0:51:00 | 0:50:15.5 | 129",
      "Harbour Cup Feb 13, 2027 | 2 of 4 | 10.00 | 120 | 1:40:00 | 1:40:50 | 115",
      "Long Race Feb 20, 2027 | 2 of 2 | 4.00 | 120 | 0:42:00 | 0:40:00 | 150",
    ]
    expect tab.texts(css(".stats dd"))
      == ["120", "seconds per mile", "129", "from 3 races", "+9", "to 129", "0", "of a cap of ±12"]

    tab.click("Boats")
    expect rows(tab, "Boats") == [
      "Puffin GBR Puffin | Cruiser |  | 1 | 180 | –",
      "Gannet GBR Gannet | Sport |  | 3 | 150 | +5",
      "Skua GBR Skua | Sport |  | 4 | 90 | −12",
      "Tern GBR Tern | Sport | ann | 3 | 120 | +9",
    ]
  })
}

test "the chart draws each race, the median, the handicap and the cap where its axis says" {
  play(() => {
    club = set_up_club()
    _ = club.sail_three_races()
    tab = club.ann.open_tab("/boats/{club.tern}")

    // Each second per mile is a sixtieth of the height.
    expect tab.texts(css(".axis")) == ["100", "110", "120", "130", "140", "150", "160"]
    expect tab.texts(css(".race text")) == ["129", "115", "150"]
    expect tab.texts(css(".date")) == ["Feb 6", "Feb 13", "Feb 20"]
    marks = [
      (`[aria-label="Opener implies 129"] circle`, "cy", 160 - 129),
      (`[aria-label="Harbour Cup implies 115"] circle`, "cy", 160 - 115),
      (`[aria-label="Long Race implies 150"] circle`, "cy", 160 - 150),
      (`[aria-label="Long Race implies 150"] circle`, "cx", 50),
      ("line.median", "y1", 160 - 129),
      ("line.handicap", "y1", 160 - 120),
      ("rect.room", "y", 160 - 132),
      ("rect.room", "height", 24),
    ]

    for (selector, attribute, sixtieths) in marks {
      percent = tab.attribute(css(selector), attribute)?.strip_suffix("%")?.to_float() else -1.0
      expect (percent * 0.6 - F64(sixtieths)).abs() < 0.01
    }

    expect tab.texts(css("figcaption span"))[1..]
      == ["Median 129", "Handicap 120", "Within the cap, 108 to 132"]
  })
}

test "a disastrous race is drawn off the scale, and the suggestion stops at the cap" {
  play(() => {
    club = set_up_club()
    _ = club.sail_three_races()
    _ = club.rory.enter_race(club.sheet("Aground", february(21), 5, ["2:00:00", "0:57:30", "", ""]))
    tab = club.ann.open_tab("/boats/{club.tern}")
    expect tab.texts(css(".off-scale text")) == ["840 ↑"]
    expect tab.texts(css(".stats dd"))[2..6]
      == ["139.5", "from 4 races", "+12", "to 132, as far as the cap allows"]
  })
}

test "there's no suggestion without enough of this season's races" {
  play(() => {
    club = set_up_club()
    _ = club.sail_three_races()
    tab = club.ann.open_tab("/boats/{club.puffin}")
    expect tab.texts(css(".suggestion dd")) == ["–", "needs 2 more races"]

    club.admin.start_season(summer)
    tab.visit("/boats/{club.tern}")
    expect tab.texts(css(".suggestion dd")) == ["–", "needs 3 more races"]
    expect tab.is_visible("The boat hasn't finished a race against another this season.")
  })
}
