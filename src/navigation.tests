// Getting from one screen to another.
import test_tabs { css }
import server/scenarios
import ./main { play }
import ./two_boats { set_up_two_boats, timed }

with scenarios, test_tabs

// Each tab of the navigation bar, and the heading of its screen.
const tabs: List<(Text, Text)> = [
  ("Desk", "The appeal desk"),
  ("Appeals", "Appeals"),
  ("Boats", "Boats"),
  ("Races", "Races"),
  ("Club", "The club"),
  ("People", "People"),
]

test "each tab opens its screen from each of the others, on a phone too" {
  set_time_limit(2m)
  play(() => {
    tab = set_up_two_boats(timed).oz.client.open_tab("/boats")
    tab.resize(each(1200, 360), 800)
    expect tab.texts(css("nav a")) == tabs.map(it => it.0)
    for from in tabs {
      for to in tabs.filter(it => it != from) {
        for (label, heading) in [from, to] {
          tab.click(css("nav a", text: label))
          expect tab.texts(css("h1")) == [heading]
          expect tab.texts(css("nav [aria-current=page]")) == [label]
        }
      }
    }
  })
}
