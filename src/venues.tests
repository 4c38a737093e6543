import test_tabs { css }
import server/scenarios { TestClient }
import ./main { play }
import ./people { invited }

with scenarios

pub fn add_venue(member: TestClient, name: Str) -> Text {
  member.send(Server.venues.add(VenueDetails { name, town: "Jacmel" }))
}

test "a member adds a venue, but not the same one twice" with test_tabs {
  play(() => {
    tab = invited("ann").open_tab("/")
    for name in ["Hôtel Flamboyant", " hôtel FLAMBOYANT"] {
      tab.click("Add a venue")
      tab.type("Name", name)
      tab.type("Town or district", "Jacmel")
      tab.click("Save")
    }

    expect tab.is_visible("That town already has a venue with this name.")
    tab.click("Cancel")
    expect tab.texts(css("tbody td")) == ["Hôtel Flamboyant", "Hotel", "Jacmel"]
  })
}
