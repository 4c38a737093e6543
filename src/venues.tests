import test_tabs { css }
import server/scenarios { TestClient }
import ./confirmations { Cast, confirm_as, market_at_hotel }
import ./studio { hang, settle_as }
import ./visits { observe_as }
import ./main { play }
import ./people { invited }

with scenarios

pub fn add_venue(member: TestClient, name: Str) -> Text {
  member.send(Server.venues.add(VenueDetails { name, town: "Jacmel" }))
}

test "a member adds a venue, but not the same one twice" with test_tabs {
  play(() => {
    tab = invited("ann").open_tab("/venues")
    for name in ["Hôtel Flamboyant", " hôtel FLAMBOYANT"] {
      tab.click("Add a venue")
      tab.type("Name", name)
      tab.type("Town or district", "Jacmel")
      tab.click("Save")
    }

    expect tab.is_visible("That town already has a venue with this name.")
    tab.click("Cancel")
    expect tab.texts(css("tbody td")) == ["Hôtel Flamboyant", "Hotel", "Jacmel", "0", "0", "0"]
  })
}

test "the days of every painter's works add up, and only a visit takes them off" {
  play(() => {
    (Cast { ann, hal, hotel, market }, bo) = (market_at_hotel(), invited("Bo"))
    _ = hang(bo, "Drums", hotel, 8)
    _ = hang(bo, "Harbor", add_venue(bo, "Shop"), 15)
    settle_as(bo, hang(bo, "Sold", add_venue(bo, "Café"), 99), :sold)
    confirm_as(hal, market, :on_wall)
    expect plan_of(ann) == [("Hotel", 18), ("Shop", 15)]

    observe_as(bo, market, :on_wall)
    expect plan_of(ann) == [("Shop", 15), ("Hotel", 8)]

    confirm_as(hal, market, :in_storage)
    expect plan_of(ann) == [("Hotel", 8), ("Shop", 15)]
  })
}

test "venues that tie come in the order that they were added, and a flag alone moves none up" {
  play(() => {
    ann = invited("Ann")
    ids = ["Shop", "Café", "Hotel"].map(name => add_venue(ann, name))
    for id in reverse ids {
      work = hang(ann, "Market", id, 5)
      if id == ids[2] { observe_as(ann, work, :gone) }
    }

    expect plan_of(ann) == [("Shop", 5), ("Café", 5), ("Hotel", 5)]
  })
}

fn plan_of(member: TestClient) -> List<(Text, Int)> {
  member.send(Server.venues.to_visit())
    .map(stop => (Text(stop.details.name), stop.tally.days_unseen))
}
