import test_tabs { css }
import server/scenarios { TestClient }
import ./confirmations { Cast, confirm_as, market_at_hotel }
import ./studio { hang, settle_as, skip_to_march, stay_of }
import ./visits { observe_as, observe_on }
import ./main { play }
import ./people { invited }

with scenarios

pub fn add_venue(member: TestClient, name: Str, town: Str = "Jacmel") -> Text {
  member.send(Server.venues.add(VenueDetails { name, town }))
}

// Returns the venue's details as they're shown afterwards.
pub fn correct_venue(
  member: TestClient,
  id: Str,
  make_edit: fn(edit VenueDetails),
) -> VenueDetails {
  shown = member.send(Server.venues.one(id)).details
  var typed = copy shown
  make_edit(edit typed)
  _ = member.send(Server.venues.correct(id, Edit.of(shown, typed)))
  member.send(Server.venues.one(id)).details
}

pub const twin_refusal = "That town already has a venue with this name."

test "a member adds a venue, but not the same one twice" with test_tabs {
  play(() => {
    tab = invited("ann").open_tab("/venues")
    for name in ["Hôtel Flamboyant", " hôtel FLAMBOYANT"] {
      tab.click("Add a venue")
      tab.type("Name", name)
      tab.type("Town or district", "Jacmel")
      tab.click("Save")
    }

    expect tab.is_visible("That town already has a venue with this name.")
    tab.click("Cancel")
    expect tab.texts(css("tbody td")) == ["Hôtel Flamboyant", "Hotel", "Jacmel", "0", "0", "0"]
  })
}

test "a venue can't be added again, or renamed into another, by spelling it differently" {
  play(() => {
    ann = invited("Ann")
    florita = add_venue(ann, "Hôtel Florita")
    _ = add_venue(ann, "L'Estaminet", "Pétion-Ville")
    expect add_venue(ann, "hotel  florita") fails e and e.message == twin_refusal
    expect add_venue(ann, "L’Estaminet", "Petion Ville") fails e and e.message == twin_refusal

    _ = add_venue(ann, "Hotel Florita", "Cap-Haïtien")
    second = add_venue(ann, "Hotel Florita 2")
    expect correct_venue(ann, second, it => it.name = "Hotel-Florita") fails e
      and e.message == twin_refusal
    expect correct_venue(ann, florita, it => it.name = "Hotel Florita").name == "Hotel Florita"
  })
}

test "the days of every painter's works add up, and only a visit takes them off" {
  play(() => {
    (Cast { ann, hal, hotel, market }, bo) = (market_at_hotel(), invited("Bo"))
    _ = hang(bo, "Drums", hotel, 8)
    _ = hang(bo, "Harbor", add_venue(bo, "Shop"), 15)
    settle_as(bo, hang(bo, "Sold", add_venue(bo, "Café"), 99), :sold)
    confirm_as(hal, market, :on_wall)
    expect plan_of(ann) == [("Hotel", 18), ("Shop", 15)]

    observe_as(bo, market, :on_wall)
    expect plan_of(ann) == [("Shop", 15), ("Hotel", 8)]

    confirm_as(hal, market, :in_storage)
    expect plan_of(ann) == [("Hotel", 8), ("Shop", 15)]
  })
}

test "venues that tie come in the order that they were added, and a flag alone moves none up" {
  play(() => {
    ann = invited("Ann")
    ids = ["Shop", "Café", "Hotel"].map(name => add_venue(ann, name))
    for id in reverse ids {
      work = hang(ann, "Market", id, 5)
      if id == ids[2] { observe_as(ann, work, :gone) }
    }

    expect plan_of(ann) == [("Shop", 5), ("Café", 5), ("Hotel", 5)]
  })
}

// On March 10, the hotel says that a work that was left on March 1 is in storage, and then gone.
fn vanished_before_any_visit() -> Cast {
  cast = market_at_hotel(days_there: 0)
  _ = hang(cast.ann, "Harbor", add_venue(cast.ann, "Shop"), 51)
  skip_to_march(10)
  confirm_as(cast.hal, cast.market, :in_storage)
  expect plan_of(cast.ann) == [("Shop", 60), ("Hotel", 9)]

  confirm_as(cast.hal, cast.market, :gone)
  expect stay_of(cast.ann, cast.market).missing is not none
  expect plan_of(cast.ann) == [("Hotel", 9), ("Shop", 60)] and contradictions(cast.ann) == [1, 0]
  cast
}

test "a work that vanishes before any visit puts its venue first, until a member agrees" {
  play(() => {
    Cast { ann, market, .. } = vanished_before_any_visit()
    observe_on(invited("Bo"), market, :gone, 10)
    expect stay_of(ann, market).missing is not none
    expect plan_of(ann) == [("Shop", 60), ("Hotel", 9)] and contradictions(ann) == [0, 0]
  })
}

test "closing that matter leaves the venue first, until it takes back its word" {
  play(() => {
    Cast { ann, hal, market, .. } = vanished_before_any_visit()
    settle_as(ann, market, :accounted_for)
    expect stay_of(ann, market).missing is none and plan_of(ann) == [("Hotel", 9), ("Shop", 60)]
    confirm_as(hal, market, :on_wall)
    expect plan_of(ann) == [("Shop", 60), ("Hotel", 9)]
  })
}

fn contradictions(member: TestClient) -> List<Int> {
  member.send(Server.venues.to_visit()).map(stop => stop.tally.contradictions)
}

fn plan_of(member: TestClient) -> List<(Text, Int)> {
  member.send(Server.venues.to_visit())
    .map(stop => (Text(stop.details.name), stop.tally.days_unseen))
}
