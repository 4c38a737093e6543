import test_tabs { css }
import server/scenarios { TestClient }
import ./main { play }
import ./painting { Details, Outcome }
import ./stay { Spot }
import ./studio
import ./works { WorkPage }
import ./helpers/acts { add_venue, confirm_as, end_stay, observe_as, page_of, settle_as, stay_of }
import ./helpers/casts { Cast, market_at_hotel }
import ./helpers/days { days_ago, today }
import ./helpers/samples { Ending, Finding, gourdes, seen_elsewhere }
import ./helpers/users { invited }

with scenarios

test "a move that's recorded late is shown above the whole stay before it" with test_tabs {
  play(() => {
    Cast { ann, hal, market, .. } = market_at_hotel(days_there: 90)
    observe_as(ann, market, :on_wall, days_ago(41))
    confirm_as(hal, market, :on_wall)
    settle_as(ann, market, :returned)
    ann.send(Server.studio.leave(market, add_venue(ann, "Restaurant"), days_ago(5)))

    tab = ann.open_tab("/paintings/{market}")
    after_the_move: List<Text> = [
      "Feb 24, 2027: Left for sale",
      "Mar 1, 2027: Back with its painter",
      "Mar 1, 2027: Said to be on the wall",
      "Jan 19, 2027: Seen on the wall",
      "Dec 1, 2026: Left for sale",
    ]

    expect timeline(tab) == after_the_move and tab.is_visible("5 days unseen")
    expect tab.texts(css(".timeline small"))[0] == "Ann · Restaurant · recorded on Mar 1, 2027"

    observe_as(ann, market, :on_wall, days_ago(3))
    tab.reload()
    expect timeline(tab)[0] == "Feb 26, 2027: Seen on the wall"
    expect timeline(tab)[1..] == after_the_move and tab.is_visible("3 days unseen")
  })
}

fn timeline(tab: test_tabs.BrowserTab) -> List<Text> {
  tab.texts(css(".timeline time, .timeline strong")).chunks(2).map(entry => entry.join(": "))
}

// Each entry's event, its venue, and how many days ago it happened.
fn history_of(member: TestClient, id: Str) -> List<(Event, Text, Int)> {
  page_of(member, id).history
    .map(it => (it.event, it.venue, today().day_number() - it.day.day_number()))
}

test "the latest stay is on top, even if it's dated before the one that it puts right" {
  play(() => {
    Cast { ann, market, .. } = market_at_hotel(days_there: 90)
    settle_as(ann, market, :returned)
    ann.send(Server.studio.leave(market, add_venue(ann, "Shop"), days_ago(101)))
    expect stay_of(ann, market).days_unseen == 101
    expect history_of(ann, market)
      == [(:left, "Shop", 101), (:settled(:returned), "Hotel", 0), (:left, "Hotel", 90)]
  })
}

test "what's said between two stays comes between them, and “accounted for” ends no stay" {
  play(() => {
    Cast { ann, hotel, market, .. } = market_at_hotel()
    observe_as(ann, market, :gone, days_ago(2))
    settle_as(ann, market, :accounted_for)
    observe_as(ann, market, :on_wall, days_ago(4))
    ending = each(Outcome.sold, Outcome.lost)
    end_stay(ann, market, ending, if_sold: gourdes(1_000, 10))
    settle_as(ann, market, :returned)
    ann.send(Server.studio.leave(market, hotel, days_ago(3)))
    expect history_of(ann, market) == [
      (:left, "Hotel", 3),
      (:settled(:returned), "", 0),
      (:settled(ending), "Hotel", 0),
      (:settled(:accounted_for), "Hotel", 0),
      (:observed(:gone), "Hotel", 2),
      (:observed(:on_wall), "Hotel", 4),
      (:left, "Hotel", 10),
    ]
  })
}

type FewDays = Int where 0 <= it <= 4

table Place | label: Str {
  hotel     | "Hotel"
  shop      | "Shop"
}

type Happening =
  | visit(spot: Finding, days_late: FewDays)
  | confirmation(Spot)
  | accounted_for
  | night
  | clock_set_back

type Happenings = List<Happening> where it.size <= 4
data DrawnStay { place: Place, days_late: FewDays, happenings: Happenings, ending: Ending }
type DrawnStays = List<DrawnStay> where 2 <= it.size <= 3

test "a history has its work in one place at a time, and ends where it is now" (stays: DrawnStays) {
  set_time_limit(5m)
  play(() => {
    ann = invited("Ann")
    venue_ids = [add_venue(ann, "Hotel"), add_venue(ann, "Shop")]
    contacts = [invited("Hal", :contact, venue_ids[0]), invited("Sam", :contact, venue_ids[1])]
    id = ann.send(Server.studio.add(Details { title: "Market" }))
    var sightings = List<(Place, Date)>()
    for stay in stays {
      left_on = days_ago(stay.days_late)
      leaving = Server.studio.leave(id, venue_ids[Int(stay.place)], left_on)
      clashes = sightings.filter(((place, day)) => place != stay.place and day > left_on)
      if clashes.max_by(it => it.1) is some((place, day)) {
        expect ann.send(leaving) fails e and e.message == seen_elsewhere(place.label, day)
        continue
      }

      ann.send(leaving)
      expect stay_of(ann, id).last_seen
        == max(left_on, sightings.map(it => it.1).max() else left_on)
      for happening in stay.happenings {
        match happening {
          :visit(spot, days_late) => {
            day = days_ago(days_late)
            if day < left_on { continue }
            observe_as(ann, id, spot, day)
            if spot is not :gone { sightings.push((stay.place, day)) }
          }
          :confirmation(spot) => confirm_as(contacts[Int(stay.place)], id, spot)
          :accounted_for => if stay_of(ann, id).flag is not none {
            settle_as(ann, id, :accounted_for)
          }
          :night => scenarios.move_clock(24h)
          :clock_set_back => scenarios.move_clock(-24h)
        }
      }

      expect_one_place_at_a_time(page_of(ann, id))
      end_stay(ann, id, stay.ending, if_sold: gourdes(1_000, 10))
      if stay.ending is not :returned { settle_as(ann, id, :returned) }
      expect_one_place_at_a_time(page_of(ann, id))
    }
  })
}

// Follows a work up its history from the bottom, as its painter would.
fn expect_one_place_at_a_time(page: WorkPage) {
  var venue = ""
  for entry in reverse page.history {
    if entry.event is :left {
      expect venue == ""
      venue = entry.venue
    }

    expect entry.venue == venue
    if entry.event is :settled(:returned | :sold | :lost) { venue = "" }
  }

  expect venue == (page.work.stay?.venue else "")
  expect page.history.size == page.revision.entry_count
}
