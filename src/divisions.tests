import test_tabs { css }
import server/scenarios
import ./main { play }
import ./sailors { sailor }

with scenarios

test "a race officer adds, renames and deletes divisions" with test_tabs {
  play(() => {
    tab = sailor("rory", :officer).open_tab("/club")
    expect tab.is_visible("There are no divisions yet.")
    for name in ["Racers", "White Sails", "whitesails"] {
      tab.type("New division", name)
      tab.click("Add division")
    }

    expect tab.is_visible("There's already a division called White Sails.")
    tab.click("Rename Racers")
    tab.type("Division name", "Sport")
    tab.click("Save")
    tab.click("Delete White Sails")
    expect tab.texts(css(".divisions li > div")) == ["Sport"]
  })
}

test "a member sees the divisions, but can't change them" with test_tabs {
  play(() => {
    (rory, ann) = (sailor("rory", :officer), sailor("ann"))
    _ = rory.send(Server.divisions.add("Sport"))
    tab = ann.open_tab("/club")
    expect tab.is_visible("Sport") and not tab.is_visible("Add division")
    expect ann.send(Server.divisions.add("Mine")) fails e
      and e.message == "Only a race officer can do that."
  })
}
