// Getting from one screen to another.
import test_tabs { css }
import server/scenarios
import ./main { play }
import ./two_boats { set_up_two_boats, timed }

with scenarios, test_tabs

// Each tab of the navigation bar, and the heading of its screen.
const tabs: List<(Text, Text)> = [
  ("Desk", "The appeal desk"),
  ("Appeals", "Appeals"),
  ("Boats", "Boats"),
  ("Races", "Races"),
  ("Club", "The club"),
  ("People", "People"),
]

test "each tab opens its screen from each of the others, on a phone too" {
  set_time_limit(2m)
  play(() => {
    tab = set_up_two_boats(timed).oz.open_tab("/boats")
    tab.resize(each(1200, 360), 800)
    expect tab.texts(css("header nav a")) == tabs.map(it => it.0)
    for from in tabs {
      for to in tabs.filter(it => it != from) {
        for (label, heading) in [from, to] {
          tab.click(css("header nav a", text: label))
          expect tab.texts(css("h1")) == [heading]
          expect tab.texts(css("header nav [aria-current=page]")) == [label]
        }
      }
    }
  })
}

// A link whose address can't be made is drawn without one, and only fails when it's clicked.
test "every link on every screen leads to one that opens" {
  play(() => {
    club = set_up_two_boats(timed)
    appeal = club.ann.lodge(club.tern)
    screens: List<Text> = [
      "/", "/account", "/appeals", "/appeals/{appeal}", "/boats", "/boats/new", "/club", "/people",
      "/races", "/races/new", "/races/{club.race}", "/races/{club.race}/edit",
      "/boats/{club.tern}", "/boats/{club.tern}/edit", "/boats/{club.gull}",
      "/boats/{club.gull}/edit",
    ]

    stray_link = "a" + screens.map(address => `:not([href="` + address + `"])`).join("")
    tab = club.rex.open_tab("/")
    for address in screens {
      tab.visit(address)
      expect not tab.is_visible("Back to the appeal desk")
      expect tab.texts(css(stray_link)) == []
    }
  })
}
