// Follows the example in README.md, step by step.
import test_tabs { BrowserTab, css, open_tab, role }
import server/scenarios { checkpoint, wait }
import ./club { rows }
import ./main { play }
import ./sailors { mailed_code, sign_in_by_form }

with scenarios, test_tabs

fn start_season(tab: BrowserTab) {
  tab.click("Club")
  tab.click("Start a season")
  tab.type("Season's name", "Spring")
  tab.type("Opening", "")
  for label in ["Minimum races", "Smallest panel"] { tab.type(label, "1") }
  tab.click("Start")
  tab.type("New division", "Sport")
  tab.click("Add division")
}

fn choose_committee(tab: BrowserTab) {
  since = checkpoint()
  tab.click("People")
  for (name, login) in [("Ann", "ann"), ("Bo", "bo")] {
    tab.click("Invite someone")
    tab.type("Their name", name)
    tab.type("Their email", "{login}@example.com")
    tab.click("Invite")
  }

  for login in ["ann", "bo"] {
    tab.visit("/reset#{mailed_code(login, since)}")
    tab.type("Password", "a-password")
    tab.click("Set password")
  }

  tab.visit("/people")
  for login in ["admin", "bo"] { tab.click("{login}@example.com is on the committee") }
}

fn add_boat(tab: BrowserTab, name: Str, sail_number: Str, owner: Str) {
  tab.click("Boats")
  tab.click("Add a boat")
  tab.type("Name", name)
  tab.type("Sail number", sail_number)
  tab.type("Division", "Sport")
  tab.type("First handicap, in seconds per mile", "100")
  tab.type("Owners", owner)
  tab.click(role(:option, "{owner} ({owner.lower_ascii()}@example.com)"))
  tab.click("Add boat")
}

fn enter_race(tab: BrowserTab) {
  tab.click("Races")
  tab.click("Enter a race")
  tab.type("Race", "Opener")
  tab.type("Start", "2027-01-02T11:00")
  tab.type("Distance, in miles", "5")
  tab.type("Tern's time", "1:00:30")
  tab.type("Gull's time", "1:00:00")
  tab.click("Save results")
}

fn sign_in_instead(tab: BrowserTab, login: Str) {
  tab.click("Sign out")
  sign_in_by_form(tab, login, "a-password")
}

const results: List<Text> = [
  "1 Gull | Sport | 100 | 1:00:00 | 0:51:40 | –",
  "2 Tern | Sport | 100 | 1:00:30 | 0:52:10 | +0:00:30",
]

test "README.md's example goes from an empty club to a decided appeal, with its figures" {
  play(() => {
    tab = open_tab("/")
    sign_in_by_form(tab, "admin", "a-password")
    start_season(tab)
    choose_committee(tab)
    add_boat(tab, "Tern", "1", owner: "Ann")
    add_boat(tab, "Gull", "2", owner: "Admin")
    enter_race(tab)
    race = tab.address()
    expect rows(tab, "Results") == results

    sign_in_instead(tab, "ann")
    tab.click("Tern")
    expect tab.texts(css(".stats :is(dt, dt + dd)"))[2..6]
      == ["Median implied", "106", "Suggested adjustment", "+6"]
    tab.click("Appeal this handicap")
    tab.type("Your grounds", "We keep losing.")
    tab.click("Lodge appeal")
    expect tab.texts(css(".panel strong")) == ["Bo"]
    expect tab.texts(css(".aside :is(strong, small)")) == ["Admin", "Sails in the same division"]

    sign_in_instead(tab, "bo")
    since = checkpoint()
    tab.click(css("a", text: "Review and vote"))
    expect tab.value("Seconds per mile") == "6"
    tab.click("Cast vote")
    expect tab.is_visible("Adjusted by +6, from 100 to 106")
    wait(2s)
    expect since.outgoing_calls("MAIL ann@example.com").size == 1

    tab.click("Boats")
    expect rows(tab, "Boats")
      == ["Gull 2 | Sport | Admin | 1 | 100 | −6", "Tern 1 | Sport | Ann | 1 | 106 | 0"]
    tab.visit(race)
    expect rows(tab, "Results") == results
  })
}
