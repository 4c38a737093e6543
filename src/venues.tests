import test_tabs { css }
import unicode
import server/scenarios { TestClient }
import ./debts
import ./main { play }
import ./helpers/acts {
  add_venue, confirm_as, correct_venue, hang, observe_as, sell, settle_as, stay_of,
}
import ./helpers/casts { Cast, market_at_hotel, reported_sold_on_march_10 }
import ./helpers/days { march, skip_to_march }
import ./helpers/samples { gourdes, sold_for, twin_refusal }
import ./helpers/users { invited }

with scenarios

test "a member adds a venue, but not the same one twice" with test_tabs {
  play(() => {
    tab = invited("ann").open_tab("/venues")
    for name in ["Hôtel Flamboyant", " hôtel FLAMBOYANT"] {
      tab.click("Add a venue")
      tab.type("Name", name)
      tab.type("Town or district", "Jacmel")
      tab.click("Save")
    }

    expect tab.is_visible("That town already has a venue with this name.")
    tab.click("Cancel")
    expect tab.texts(css("tbody td")) == ["Hôtel Flamboyant", "Hotel", "Jacmel", "0", "0", "0"]
  })
}

test "a venue can't be added again, or renamed into another, by spelling it differently" {
  play(() => {
    ann = invited("Ann")
    florita = add_venue(ann, "Hôtel Florita")
    _ = add_venue(ann, "L'Estaminet", "Pétion-Ville")
    expect add_venue(ann, "hotel  florita") fails e and e.message == twin_refusal
    expect add_venue(ann, "L’Estaminet", "Petion Ville") fails e and e.message == twin_refusal

    _ = add_venue(ann, "Hotel Florita", "Cap-Haïtien")
    second = add_venue(ann, "Hotel Florita 2")
    expect correct_venue(ann, second, it => it.name = "Hotel-Florita") fails e
      and e.message == twin_refusal
    expect correct_venue(ann, florita, it => it.name = "Hotel Florita").name == "Hotel Florita"
  })
}

test "any member sets a venue's commission, which is a whole percentage below 100" with test_tabs {
  play(() => {
    tab = invited("Bo").open_tab("/venues/{market_at_hotel().hotel}")
    tab.click("Edit")
    for typed in ["100", "12.5", "-1"] {
      tab.type("Commission (%)", typed)
      tab.click("Save")
      expect tab.attribute("Commission (%)", "aria-invalid") == "true"
      expect tab.has_text(css(".facts"), "Commission: 0%")
    }

    tab.type("Commission (%)", "99")
    tab.click("Save")
    expect tab.has_text(css(".facts"), "Commission: 99%")
  })
}

type Gap = nothing | space | two_spaces | no_break | hyphen | dash | straight | curly | opening

table gap_text(gap: Gap) -> Str {
  :nothing    => ""
  :space      => " "
  :two_spaces => "  "
  :no_break   => "\u{a0}"
  :hyphen     => "-"
  :dash       => "\u{2011}"
  :straight   => "'"
  :curly      => "’"
  :opening    => "‘"
}

table Accent | vowel: Str {
  plain      | "e"
  acute      | "é"
  grave      | "è"
  combining  | "e\u{302}"
}

// Two spellings are of the same name just when they agree on `is_second`.
data Spelling { is_second: Bool, is_upper: Bool, accent: Accent, gap: Gap }

fn Spelling.text(self) -> Text {
  gap = gap_text(@gap)
  spelled: Text = "{gap}L{gap}{@accent.vowel}toile{if @is_second { "{gap}2" } else { "" }}"
  if @is_upper { unicode.upper(spelled) } else { spelled }
}

type VenueNumber = Int where 0 <= it <= 4

// It renames the venue that has that number, or adds one if there's none.
data Naming { number: VenueNumber, name: Spelling, town: Spelling }
type Namings = List<Naming> where 12 <= it.size <= 24

test "however it's spelled, a name is refused just when another venue in its town has it" (
  namings: Namings,
) {
  set_time_limit(2m)
  play(() => {
    ann = invited("Ann")
    var places = Map<Text, (Bool, Bool)>()
    for naming in namings {
      (name, town) = (naming.name.text(), naming.town.text())
      place = (naming.name.is_second, naming.town.is_second)
      renamed = copy places.keys().get(naming.number)
      is_taken = places.any((id, other) => other == place and id != renamed)
      id = name_venue(ann, renamed, name, town) catch e {
        expect is_taken and e.message == twin_refusal
        continue
      }

      expect not is_taken and ann.send(Server.venues.one(id)).details == VenueDetails { name, town }
      places[id] = place
    }
  })
}

// Adds a venue if there's no id.
fn name_venue(member: TestClient, id: Text?, name: Str, town: Str) -> Text {
  renamed = id else return add_venue(member, name, town)
  _ = correct_venue(member, renamed, it => it = VenueDetails { name, town })
  renamed
}

test "the days of every painter's works add up, and only a visit takes them off" {
  play(() => {
    (Cast { ann, hal, hotel, market }, bo) = (market_at_hotel(), invited("Bo"))
    _ = hang(bo, "Drums", hotel, 8)
    _ = hang(bo, "Harbor", add_venue(bo, "Shop"), 15)
    sell(bo, hang(bo, "Sold", add_venue(bo, "Café"), 99), gourdes(1_000, 10))
    confirm_as(hal, market, :on_wall)
    expect plan_of(ann) == [("Hotel", 18), ("Shop", 15)]

    observe_as(bo, market, :on_wall)
    expect plan_of(ann) == [("Shop", 15), ("Hotel", 8)]

    confirm_as(hal, market, :in_storage)
    expect plan_of(ann) == [("Hotel", 8), ("Shop", 15)]
  })
}

test "venues that tie come in the order that they were added, and a flag alone moves none up" {
  play(() => {
    ann = invited("Ann")
    ids = ["Shop", "Café", "Hotel"].map(name => add_venue(ann, name))
    for id in reverse ids {
      work = hang(ann, "Market", id, 5)
      if id == ids[2] { observe_as(ann, work, :gone) }
    }

    expect plan_of(ann) == [("Shop", 5), ("Café", 5), ("Hotel", 5)]
  })
}

// On March 10, the hotel says that a work that was left on March 1 is in storage, and then gone.
fn vanished_before_any_visit() -> Cast {
  cast = market_at_hotel(days_there: 0)
  _ = hang(cast.ann, "Harbor", add_venue(cast.ann, "Shop"), 51)
  skip_to_march(10)
  confirm_as(cast.hal, cast.market, :in_storage)
  expect plan_of(cast.ann) == [("Shop", 60), ("Hotel", 9)]

  confirm_as(cast.hal, cast.market, :gone)
  expect stay_of(cast.ann, cast.market).flag is not none
  expect plan_of(cast.ann) == [("Hotel", 9), ("Shop", 60)] and contradictions(cast.ann) == [1, 0]
  cast
}

test "a work that vanishes before any visit puts its venue first, until a member agrees" {
  play(() => {
    Cast { ann, market, .. } = vanished_before_any_visit()
    observe_as(invited("Bo"), market, :gone, march(10))
    expect stay_of(ann, market).flag is not none
    expect plan_of(ann) == [("Shop", 60), ("Hotel", 9)] and contradictions(ann) == [0, 0]
  })
}

test "closing that matter leaves the venue first, until it takes back its word" {
  play(() => {
    Cast { ann, hal, market, .. } = vanished_before_any_visit()
    settle_as(ann, market, :accounted_for)
    expect stay_of(ann, market).flag is none and plan_of(ann) == [("Hotel", 9), ("Shop", 60)]
    confirm_as(hal, market, :on_wall)
    expect plan_of(ann) == [("Shop", 60), ("Hotel", 9)]
  })
}

test "a reported sale sends nobody to its venue, until a member sees the work on a later day" {
  play(() => {
    (Cast { ann, market, .. }, bo) = reported_sold_on_march_10()
    expect stay_of(ann, market).flag is not none
    expect plan_of(ann) == [("Shop", 60), ("Hotel", 6)] and contradictions(ann) == [0, 0]
    expect ann.send(Server.debts.debtors()).is_empty()

    skip_to_march(11)
    observe_as(bo, market, :on_wall, march(11))
    expect stay_of(ann, market).flag is none
    expect plan_of(ann) == [("Hotel", 0), ("Shop", 61)] and contradictions(ann) == [1, 0]
  })
}

test "a reply still calls any flag “missing”, so that a page from before a deploy can read it" {
  play(() => {
    Cast { ann, hal, hotel, market } = market_at_hotel()
    confirm_as(hal, market, sold_for(500))
    reply = ann.post_call(Server.venues.one(hotel))
    expect reply.contains(`"missing":1`) and reply.contains(`"missing":{"since":"2027-03-01"`)
  })
}

fn contradictions(member: TestClient) -> List<Int> {
  member.send(Server.venues.to_visit()).map(stop => stop.tally.contradictions)
}

fn plan_of(member: TestClient) -> List<(Text, Int)> {
  member.send(Server.venues.to_visit())
    .map(stop => (Text(stop.details.name), stop.tally.days_unseen))
}
