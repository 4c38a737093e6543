// What people do in a scene, and what they then read, by the calls that the page would make.
import calls { Edit, Seen }
import time { Date }
import server/scenarios { TestClient }
import ../answers { Answer }
import ../confirmations
import ../money { Amount }
import ../painting { Details, Outcome }
import ../photos
import ../sale { Terms }
import ../sales
import ../stay { Spot }
import ../studio
import ../venue { VenueDetails }
import ../venues
import ../visits
import ../works { Revision, ShownSale, ShownStay, WorkPage }
import ./days { days_ago, today }
import ./samples { Ending, stripes }

// ## Reading

pub fn page_of(member: TestClient, id: Str) -> WorkPage { member.send(Server.works.one(id)) }

pub fn stay_of(member: TestClient, id: Str) -> ShownStay {
  page_of(member, id).work.stay else panic("it isn't at a venue")
}

pub fn sale_of(member: TestClient, id: Str) -> ShownSale {
  page_of(member, id).sale else panic("it has no sale")
}

pub fn revision(member: TestClient, id: Str) -> Seen<Revision> {
  Seen.of(page_of(member, id).revision)
}

// ## Venues and works

pub fn add_venue(member: TestClient, name: Str, town: Str = "Jacmel") -> Text {
  member.send(Server.venues.add(VenueDetails { name, town }))
}

// Returns the venue's details as they're shown afterwards.
pub fn correct_venue(
  member: TestClient,
  id: Str,
  make_edit: fn(edit VenueDetails),
) -> VenueDetails {
  shown = member.send(Server.venues.one(id)).details
  var typed = copy shown
  make_edit(edit typed)
  _ = member.send(Server.venues.correct(id, Edit.of(shown, typed)))
  member.send(Server.venues.one(id)).details
}

// Adds a painting that was left at a venue `days` ago, and returns its id.
pub fn hang_work(painter: TestClient, details: Details, venue_id: Str, days: Int) -> Text {
  id = painter.send(Server.studio.add(details))
  painter.send(Server.studio.leave(id, venue_id, days_ago(days)))
  id
}

// The same, for one that has only a title.
pub fn hang(painter: TestClient, title: Str, venue_id: Str, days: Int) -> Text {
  hang_work(painter, Details { title }, venue_id, days)
}

pub fn edit_work(painter: TestClient, id: Str, make_edit: fn(edit Details)) {
  shown = page_of(painter, id).work.details
  var typed = copy shown
  make_edit(edit typed)
  _ = painter.send(Server.studio.describe(id, Edit.of(shown, typed)))
}

pub fn photograph(painter: TestClient, id: Str, bytes: [u8] = stripes) {
  upload = calls.Upload<3_000_000> {
    client_file_name: "a.png",
    client_content_type: "image/png",
    bytes,
  }

  painter.send(Server.photos.set(id, upload))
}

// A sale at a venue needs its terms, so use `sell` or `end_stay` for that.
pub fn settle_as(member: TestClient, id: Str, outcome: Outcome, note: Str = "") {
  member.send(Server.studio.settle(revision(member, id), outcome, note))
}

pub fn end_stay(painter: TestClient, id: Str, ending: Ending, if_sold: Terms, note: Str = "") {
  if ending is :sold {
    sell(painter, id, if_sold, note)
  } else {
    settle_as(painter, id, ending, note)
  }
}

// ## Confirmations and visits

// A new answer about the work's present stay, if that's one that this member or contact can see.
pub fn answer_by(someone: TestClient, painting_id: Str, spot: Spot, note: Str = "") -> Answer {
  stay_id = someone.send(Server.works.one(painting_id)).work.stay?.id catch _ {
    consigned = someone.send(Server.confirmations.consignment()).works catch _ { [] }
    consigned.first_where(it => it.id == painting_id)?.stay_id
  }

  Answer { id: Random.below(1 << 53), painting_id, stay_id: stay_id else "", spot, note }
}

pub fn confirm_as(contact: TestClient, painting_id: Str, spot: Spot) {
  contact.send(Server.confirmations.send([answer_by(contact, painting_id, spot)]))
}

// With no `day`, the visit is today's.
pub fn visit_as(member: TestClient, venue_id: Str, answers: List<Answer>, day: Date? = none) {
  seen = Seen.of(member.send(Server.visits.checklist(venue_id)).flags)
  member.send(Server.visits.record(venue_id, seen, answers, day else today()))
}

// Records a visit that has just one answer.
pub fn observe_as(member: TestClient, id: Str, spot: Spot, day: Date? = none, note: Str = "") {
  visit_as(member, stay_of(member, id).venue_id, [answer_by(member, id, spot, note)], day)
}

// ## Sales

pub fn sell(painter: TestClient, id: Str, terms: Terms, note: Str = "") {
  painter.send(Server.sales.record(revision(painter, id), terms, note: note))
}

pub fn correct_as(member: TestClient, id: Str, terms: Terms, note: Str = "") {
  member.send(Server.sales.correct(revision(member, id), terms, note))
}

pub fn pay_as(member: TestClient, id: Str, amount: Amount, note: Str = "") {
  member.send(Server.sales.pay(revision(member, id), amount, note))
}

pub fn write_off_as(member: TestClient, id: Str) {
  member.send(Server.sales.write_off(revision(member, id)))
}

pub fn take_back_as(member: TestClient, id: Str, number: Int) {
  member.send(Server.sales.take_back(revision(member, id), number))
}
