// Who may see and do what. Queries and mutations get their rows from these functions, and don't
// test the user themselves.
import calls
import time { Date }
import server/backend { User }
import server/private_rows { Private }
import ./painting { Debt, Entry, Painting, Photo, PlacedWork, Work }
import ./placement
import ./roles
import ./state { State, opened }
import ./venue { Venue }
import ./owing

// ## Members

// Someone who belongs to the cooperative. Only `member` makes one, so an export can't skip the
// test.
pub check Member { pub readonly id: Text }

pub fn member(user: User) -> Member {
  claim succeeds == roles.is_member(user.role)

  if not roles.is_member(user.role) { fail not_a_member() }
  Member { id: user.id }
}

pub fn not_a_member() -> calls.CallError {
  calls.forbidden("That's only for members of the cooperative.")
}

pub fn venues(db: State, _member: Member) -> List<(Text, Venue)> { db.venues.all().to_list() }

pub fn venue(db: State, _member: Member, id: Str) -> Venue {
  db.venues.get(id) else fail calls.not_found("There's no such venue.")
}

pub fn contact_ids(db: State, _member: Member, venue_id: Str) -> List<Text> {
  db.contacts.all().keys().filter(user_id => db.contacts.get(user_id) == venue_id)
}

// A member may read every painter's rows, since they look for each other's works.
pub fn Member.open<T: Copy + Owned>(self, stored: Private<T>) -> T { unlock(stored) }

fn Member.open_works(self, rows: [(Text, Private<Painting>)]) -> List<Work> {
  rows.map(((id, stored)) => Work { id, painter_id: stored.owner, painting: @open(stored) })
}

pub fn works(db: State, member: Member) -> List<Work> {
  member.open_works(db.paintings.all().to_list())
}

pub fn own_works(db: State, member: Member) -> List<Work> {
  member.open_works(db.paintings.all_with_key(it => it.painter, member.id).to_list())
}

pub fn work(db: State, member: Member, id: Str) -> Work {
  stored = db.paintings.get(id) else fail calls.not_found("There's no such painting.")
  Work { id, painter_id: stored.owner, painting: member.open(stored) }
}

pub fn own_painting(db: State, user: User, id: Str) -> Painting {
  found = work(db, member(user), id)
  if found.painter_id != user.id { fail calls.forbidden("Only its painter can do that.") }
  found.painting
}

pub fn history(db: State, member: Member, painting_id: Text) -> List<Entry> {
  claim every number: Int {
    if opened(db.history.row((painting_id, number))) is some(entry) { result.has(entry) }
  }

  claim every entry in result {
    any key: (Text, Int) {
      key.0 == painting_id and opened(db.history.row(key)) == entry
    }
  }

  db.history.all().under(painting_id).to_list().map(((_, stored)) => member.open(stored))
}

// A history's entries are numbered from 0, in the order that they were recorded.
pub fn entry(db: State, member: Member, painting_id: Text, number: Int) -> Entry? {
  member.open(try db.history.get((painting_id, number)))
}

pub fn works_at(db: State, member: Member, venue_id: Str) -> List<PlacedWork> {
  claim succeeds and identical(result, placement.works_at(db, venue_id))

  ids_at(db, venue_id).map(id => work_at(db, member, venue_id, id))
}

pub fn work_at(db: State, member: Member, venue_id: Str, id: Str) -> PlacedWork {
  claim succeeds == (placement.work_at(db, venue_id, id) is not none)
  claim if succeeds { placement.work_at(db, venue_id, id) == result }

  work(db, member, id).at(venue_id) else fail not_at_venue()
}

fn ids_at(db: State, venue_id: Str) -> List<Text> {
  claim identical(result, placement.ids_at(db, venue_id)) by {
    placement.are_the_ids_at(db, venue_id, result)
  }

  db.paintings.all_with_key(it => it.venue, venue_id).keys()
}

pub fn debts_of(db: State, _member: Member, venue_id: Str) -> List<Debt> {
  claim owing.are_debts_at(db, venue_id, result)

  debts_at(db, venue_id)
}

pub fn not_at_venue() -> calls.CallError {
  calls.not_found("One of those works is no longer at this venue. Check the list, and try again.")
}

// ## Venues' contacts

pub check Contact { pub readonly venue_id: Text }

pub fn contact(db: State, user: User) -> Contact {
  claim if succeeds { db.contacts.row(user.id) == result.venue_id }

  if db.contacts.get(user.id) is some(venue_id) and not roles.is_member(user.role) {
    return Contact { venue_id }
  }

  fail not_a_contact()
}

pub fn not_a_contact() -> calls.CallError { calls.forbidden("That's only for a venue's contact.") }

pub fn own_venue(db: State, contact: Contact) -> Venue {
  db.venues.get(contact.venue_id) else panic("a venue is never removed")
}

pub fn consigned_works(db: State, contact: Contact) -> List<PlacedWork> {
  claim identical(result.map(work => work.id), placement.ids_at(db, contact.venue_id))
  claim every work in result {
    identical(placement.work_at(db, contact.venue_id, work.id), some(work))
  }

  ids_at(db, contact.venue_id).map(id => {
    consigned_work(db, contact, id) catch _ { panic("the index says that it's there") }
  })
}

// A work that's elsewhere gets the same refusal as one that doesn't exist.
pub fn consigned_work(db: State, contact: Contact, id: Str) -> PlacedWork {
  claim if succeeds {
    result.painting.whereabouts is :at_venue(stay) and stay.venue_id == contact.venue_id
  }

  claim match placement.work_at(db, contact.venue_id, id) {
    some(placed) => succeeds and identical(result, placed)
    none => fails refusal and refusal == not_at_venue()
  }

  stored = db.paintings.get(id) else fail not_at_venue()
  Work { id, painter_id: stored.owner, painting: unlock(stored) }.at(contact.venue_id)
    else fail not_at_venue()
}

pub fn own_debts(db: State, contact: Contact) -> List<Debt> {
  claim owing.are_debts_at(db, contact.venue_id, result)
  claim every debt in result { debt.venue_id == contact.venue_id }

  debts_at(db, contact.venue_id)
}

// The reminders ask this on a contact's behalf.
pub fn is_confirmation_due(db: State, venue_id: Str, today: Date) -> Bool {
  consigned_works(db, Contact { venue_id }).any(placed => placed.stay.is_confirmation_due(today))
}

// ## Both

// Whether the answer that they gave that id has been saved.
pub fn has_receipt(db: State, user: User, answer_id: Int) -> Bool {
  db.receipts.has((user.id, answer_id))
}

pub fn photo(db: State, user: User, id: Str) -> Photo? {
  if roles.is_member(user.role) {
    work(db, member(user), id).painting.photo
  } else {
    consigned_work(db, contact(db, user), id).painting.photo
  }
}

fn debts_at(db: State, venue_id: Text) -> List<Debt> {
  claim owing.are_debts_at(db, venue_id, result)

  ids = db.paintings.all_with_key(it => it.debtor, venue_id).keys()
  proof owing.are_the_debt_ids_at(db, venue_id, ids)
  ids.map(id => indexed_debt(db, venue_id, id))
}

fn indexed_debt(db: State, venue_id: Text, id: Text) -> Debt {
  claim result.painting_id == id and identical(owing.debt_at(db, venue_id, id), some(result))

  stored = db.paintings.get(id) else panic("the index has it")
  debt = Work { id, painter_id: stored.owner, painting: unlock(stored) }.debt()
  if debt is some(found) and found.venue_id == venue_id {
    found
  } else {
    panic("the index says that it's owed")
  }
}

fn unlock<T: Copy + Owned>(stored: Private<T>) -> T {
  stored.read(private_rows.read_as(stored.owner)) else panic("that Reader is its owner's")
}
