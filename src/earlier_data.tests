// Stores that earlier releases wrote. Each folder is named for what its release lacked.
import test_tabs
import server/scenarios { TestClient, anonymous, checkpoint, kill, start }
import ./confirmations
import ./debts
import ./main { play_with_files }
import ./money { Money }
import ./reset
import ./studio
import ./venues
import ./works
import ./helpers/acts {
  add_venue, answer_by, confirm_as, correct_as, correct_venue, edit_work, observe_as, page_of,
  sale_of, settle_as, stay_of,
}
import ./helpers/days { january, march }
import ./helpers/samples { gourdes, sold_for, twin_refusal }
import ./helpers/users { mailed_code, signed_in }

with scenarios

// Runs a scene on a saved store, and passes it Ann.
fn play_on(store: [(Str, [u8])], scene: fn(TestClient)) {
  paths: List<Text> = store.map(((name, _)) => "data/{name}")
  files = List.filled_by(paths.size, i => (paths[i][..], store[i].1))
  play_with_files(files, () => scene(returning("ann")))
}

// A scene doesn't accept a password that a built server has hashed, so they reset theirs.
fn returning(name: Str) -> TestClient {
  since = checkpoint()
  anonymous().send(Server.reset.send_link("{name}@example.com"))
  anonymous().send(Server.reset.set_password(mailed_code(name, since), "a-password"))
  signed_in(name)
}

fn id_of(member: TestClient, title: Str) -> Text {
  member.send(Server.works.all()).first_where(it => it.details.title == title)?.id
    else panic("not listed")
}

// The last release that let a venue be added as another's twin wrote this. It also let old news
// flag a work again. Its works are all Ann's, and Hal is the contact at the Auberge. Every venue is
// in Jacmel.
//
//   Venue          Work    Left on  What was recorded on January 8
//   Hôtel Florita  Market  June 1
//   Hotel Florita  Drums   July 1
//   Auberge        Harbor  Jan 1    gone
//                  Rara    Jan 1    gone, accounted for
//                  Konbit  Jan 1    gone, accounted for, and then not found on January 2
const files_before_twin_rule = embed "data_before_twin_rule/"

test "earlier data opens with every venue, flag and history" {
  play_on(files_before_twin_rule, ann => {
    ranked = ann.send(Server.venues.to_visit()).map(
      stop => "{stop.details.name}: {stop.works.map(it => it.details.title).sorted().join(" ")}"
    )
    expect ranked.sorted()
      == ["Auberge: Harbor Konbit Rara", "Hotel Florita: Drums", "Hôtel Florita: Market"]

    ids = ["Market", "Drums", "Harbor", "Rara", "Konbit"].map(title => id_of(ann, title))
    expect ids.map(id => stay_of(ann, id).flag?.since)
      == [none, none, some(january(8)), none, some(january(2))]
    expect ids.map(id => page_of(ann, id).history.size) == [1, 1, 2, 3, 4]
  })
}

test "a “gone” that was saved earlier contradicts its leaving" {
  play_on(files_before_twin_rule, ann => {
    expect ann.send(Server.venues.to_visit()).map(it => (it.details.name, it.tally.contradictions))
      == [("Auberge", 2), ("Hôtel Florita", 0), ("Hotel Florita", 0)]
  })
}

test "twins that were saved earlier can be corrected in any way that makes no new twin" {
  play_on(files_before_twin_rule, ann => {
    twins = ["Market", "Drums"].map(title => stay_of(ann, id_of(ann, title)).venue_id)
    for id in twins {
      expect correct_venue(ann, id, it => it.phone = "5550").phone == "5550"
    }

    expect add_venue(ann, "HOTEL FLORITA") fails e and e.message == twin_refusal

    expect correct_venue(ann, twins[1], it => it.name = "Hôtel Florita").name == "Hôtel Florita"
    kill()
    start([])
    expect correct_venue(ann, twins[1], it => it.name = "auberge") fails e
      and e.message == twin_refusal
    expect correct_venue(ann, twins[1], it => it.town = "Cyvadier").town == "Cyvadier"
    expect correct_venue(ann, twins[1], it => it.town = "Jacmel") fails e
      and e.message == twin_refusal
  })
}

test "a closing that was saved earlier answers older news, and a flag that was saved stays" {
  play_on(files_before_twin_rule, ann => {
    (rara, konbit) = (id_of(ann, "Rara"), id_of(ann, "Konbit"))
    observe_as(ann, rara, :gone, january(7))
    expect stay_of(ann, rara).flag is none

    observe_as(ann, konbit, :gone, january(1))
    expect stay_of(ann, konbit).flag?.since == january(2)

    // Once a sighting has answered the first report, the day comes from the history.
    observe_as(ann, konbit, :gone, january(9))
    observe_as(ann, konbit, :on_wall, january(3))
    observe_as(ann, konbit, :gone, january(4))
    expect stay_of(ann, konbit).flag?.since == january(9)
  })
}

// The last release without sales wrote this. Ann left Market and Harbor at the hotel on January 1.
// On January 8 she marked Market as sold, and the hotel said that Harbor is gone.
const files_before_sales = embed "data_before_sales/"

test "data from before sales had prices opens as it was, and its sold work can come back" {
  play_on(files_before_sales, ann => {
    (market, harbor) = (id_of(ann, "Market"), id_of(ann, "Harbor"))
    gone = stay_of(ann, harbor)
    expect gone.flag?.since == january(8) and gone.is_contradicted
    expect page_of(ann, harbor).history.map(it => it.event) == [:confirmed(:gone), :left]
    expect page_of(ann, market).history.map(it => (it.event, it.venue, it.note))
      == [(:settled(:sold), "Hotel", "To a guest"), (:left, "Hotel", "")]
    expect ann.send(Server.venues.one(gone.venue_id)).details.commission == 0
    expect ann.send(Server.debts.debtors()).is_empty() and page_of(ann, market).sale is none
    expect correct_as(ann, market, gourdes(500, 0)) fails e and e.message.contains("no sale")

    settle_as(ann, market, :returned)
    expect page_of(ann, market).work.status is :with_painter
  })
}

// The last release without corrections wrote this. Ann left Market at the hotel on January 1. On
// January 8 she recorded its sale for 15,005 gourdes at 30%, and a payment of 4,000.
const files_before_corrections = embed "data_before_corrections/"

test "a sale from before corrections opens as it was, and can be corrected" {
  play_on(files_before_corrections, ann => {
    market = id_of(ann, "Market")
    expect sale_of(ann, market).owed == 6_504
    expect page_of(ann, market).history.map(it => (it.event, it.day, it.terms, it.note)) == [
      (
        :credited(:payment, Money { amount: 4_000, currency: :gourdes }),
        january(8),
        none,
        "In cash",
      ),
      (:settled(:sold), january(8), some(gourdes(15_005, 30)), "To a guest"),
      (:left, january(1), none, ""),
    ]

    correct_as(ann, market, gourdes(20_000, 30))
    kill()
    start([])
    expect sale_of(ann, market).owed == 10_000 and sale_of(ann, market).day == january(8)
    expect page_of(ann, market).history[0].event == :corrected
  })
}

// The last release whose stays had no ids wrote this. Ann left five works at the hotel on January
// 1, two of them titled "a\nb" and "\0". On January 8 Hal said that the other three were sold, for
// 15,000 gourdes. Ann then saw Market on the wall, marked Drums as accounted for, and recorded "not
// found" for both, and for Harbor.
const files_before_stay_ids = embed "data_before_stay_ids/"

test "a “sold” that was answered in earlier data doesn't make a later flag a reported sale" {
  play_on(files_before_stay_ids, ann => {
    ids = ["Market", "Drums", "Harbor"].map(title => id_of(ann, title))
    expect ids.all(id => stay_of(ann, id).flag?.since == january(8))
    expect ids.map(id => stay_of(ann, id).flag?.sale?.amount) == [none, none, some(15_000)]

    confirm_as(returning("hal"), ids[0], sold_for(500))
    expect stay_of(ann, ids[0]).flag?.sale?.amount == 500
  })
}

test "a work whose title has a control character opens, changes and can be renamed" with test_tabs {
  play_on(files_before_stay_ids, ann => {
    id = id_of(ann, each("a\nb", "\0"))
    observe_as(ann, id, :on_wall)
    edit_work(ann, id, it => it.price = 500)
    tab = ann.open_tab("/paintings/{id}")
    tab.click("Edit")
    tab.type("Title", "Rara")
    tab.click("Save")
    expect tab.is_visible("Ann · 500 HTG") and id_of(ann, "Rara") == id
  })
}

test "an answer about a stay that has no id is refused once it has ended, and else is saved once" {
  play_on(files_before_stay_ids, ann => {
    (hal, market, drums) = (returning("hal"), id_of(ann, "Market"), id_of(ann, "Drums"))
    (for_market, for_drums) = (answer_by(hal, market, :on_wall), answer_by(hal, drums, :on_wall))
    hotel = stay_of(ann, market).venue_id
    settle_as(ann, market, :returned)
    ann.send(Server.studio.leave(market, hotel, march(1)))

    before = [market, drums].map(id => page_of(ann, id))
    expect hal.send(Server.confirmations.send([for_drums, for_market])) fails e
      and e.message.contains("has been left here again")
    expect [market, drums].map(id => page_of(ann, id)) == before

    hal.send(Server.confirmations.send([for_drums]))
    expect hal.send(Server.confirmations.send([for_drums])) fails e
      and e.message.contains("had already been saved")
    expect page_of(ann, drums).history.size == before[1].history.size + 1
  })
}
