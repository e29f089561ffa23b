import test_tabs { css }
import server/scenarios
import ./club { february }
import ./main { play }
import ./sailors { Sailor, first_admin, sailor }
import ./two_boats { set_up_two_boats, spring, timed }

with scenarios

test "an admin starts a season, and corrects its rules" with test_tabs {
  play(() => {
    tab = first_admin().open_tab("/club")
    tab.click("Start a season")
    tab.type("Season's name", "Summer 2027")
    tab.type("Cap, in seconds per mile", "0")
    tab.click("Start")
    expect tab.is_visible("Enter a whole number of seconds from 1 to 999.")
    tab.type("Cap, in seconds per mile", "9")
    tab.click("Start")
    expect tab.is_visible("Summer 2027")

    tab.click("Edit the rules")
    tab.type("Minimum races", "4")
    tab.click("Save")
    expect tab.texts(css(".stats dt + dd")) == ["±9", "4", "3", "7", "14", "2"]
  })
}

test "two admins who both start the next season start only one" {
  play(() => {
    (first, second) = (first_admin(), sailor("ada", :admin))
    first.start_season(Settings { name: "Spring" })
    expect second.send(Server.seasons.start(Seen.of(0), Settings { name: "Also spring" })) fails e
      and e.message == "Someone has just started a new season."
    expect second.send(Server.seasons.current())?.settings.name == "Spring"
  })
}

test "a form for a season that has ended doesn't change the next one" {
  play(() => {
    (admin, settings) = (first_admin(), Settings { name: "2027" })
    for _ in 0..2 { admin.start_season(settings) }
    change = Edit.of(settings, Settings { ..settings, cap: 30 })
    expect admin.send(Server.seasons.update(1, change)) fails e
      and e.message == "That season is over."
  })
}

test "last season's races don't count toward a season that's started today" with test_tabs {
  play(() => {
    club = set_up_two_boats()
    tab = club.admin.open_tab("/club")
    tab.click("Start a season")
    tab.type("Season's name", "Summer")
    tab.click("Start")
    expect tab.is_visible("It takes races that start from Mar 1, 2027, 12:00 AM.")

    midnight = february(28) + 13h
    for start in [midnight - 24h * 300, midnight - 1m] {
      expect club.sail_race(start) fails e and e.message == "That's before this season opened."
    }

    _ = club.sail_race(midnight)
  })
}

fn move_opening(admin: Sailor, opening: Moment?) {
  season = admin.send(Server.seasons.current()) else panic("there's a season")
  change = Edit.of(season.settings, Settings { ..season.settings, opening })
  _ = admin.send(Server.seasons.update(season.number, change))
}

test "a season's races and its opening can't be moved past each other" {
  play(() => {
    (club, noon) = (set_up_two_boats(), february(19) + 1h)
    club.admin.start_season(Settings { ..spring, opening: noon })
    expect club.sail_race(noon - 1m) fails e and e.message == "That's before this season opened."
    race = club.sail_race(noon)
    expect club.oz.change_race(race, sheet => sheet.start = noon - 1m) fails e
      and e.message == "That's before this season opened."
    expect move_opening(club.admin, noon + 1m) fails e
      and e.message == "Opener started before that, and it's one of this season's races."
    move_opening(club.admin, noon - 24h)
    club.oz.change_race(race, sheet => sheet.start = noon - 24h)

    _ = club.ann.lodge(club.tern)
    expect move_opening(club.admin, each(some(noon - 48h), none)) fails e
      and e.message == "This season has had an appeal, so only its name can change."
  })
}

test "a season with no opening takes any race, and its form doesn't make one up" with test_tabs {
  play(() => {
    club = set_up_two_boats()
    tab = club.admin.open_tab("/club")
    tab.click("Edit the rules")
    expect tab.value("Opening") == ""
    tab.click("Save")
    _ = club.sail_race(february(6) - 24h * 300)

    tab.click("Edit the rules")
    tab.type("Opening", "2027-02-01T00:00")
    tab.click("Save")
    expect tab.texts(css(".field-error"))
      == ["Opener started before that, and it's one of this season's races."]
  })
}

test "a season's timetable has limits, and its days to vote can be left blank" with test_tabs {
  play(() => {
    tab = first_admin().open_tab("/club")
    tab.click("Start a season")
    tab.type("Season's name", "Summer")
    labels = ["Days to reply", "Days to vote", "New races between appeals"]
    expect labels.map(label => tab.value(label)) == ["7", "14", "2"]
    for wrong in [["-1", "0", "-1"], ["31", "61", "100"]] {
      for i, label in labels { tab.type(label, wrong[i]) }
      tab.click("Start")
      expect tab.texts(css(".field-error")) == [
        "Enter a number of days from 0 to 30.",
        "Enter a number of days from 1 to 60.",
        "Enter a number of races from 0 to 99.",
      ]
    }

    for i, label in labels { tab.type(label, ["0", "", "0"][i]) }
    tab.click("Start")
    expect tab.texts(css(".stats dt + dd"))[3..] == ["0", "No close", "0"]

    tab.click("Edit the rules")
    expect labels.map(label => tab.value(label)) == ["0", "", "0"]
    for i, label in labels { tab.type(label, ["30", "60", "99"][i]) }
    tab.click("Save")
    expect tab.texts(css(".stats dt + dd"))[3..] == ["30", "60", "99"]
  })
}

test "a season's first appeal fixes its timetable" with test_tabs {
  play(() => {
    club = set_up_two_boats(timed)
    _ = club.rex.lodge(club.tern)
    changes = [
      Settings { ..timed, days_to_reply: 0 },
      Settings { ..timed, days_to_vote: 15 },
      Settings { ..timed, days_to_vote: none },
      Settings { ..timed, new_races: 0 },
    ]

    for changed in changes {
      expect club.admin.send(Server.seasons.update(1, Edit.of(timed, changed))) fails e
        and e.message == "This season has had an appeal, so only its name can change."
    }

    tab = club.admin.open_tab("/club")
    tab.click("Edit the rules")
    expect tab.is_disabled(each("Days to reply", "Days to vote", "New races between appeals"))
  })
}
