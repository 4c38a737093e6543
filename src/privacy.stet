// Proves that what a venue's contact is sent depends only on what they may know. Nothing calls this
// code. Add to it for each new export or route that reads paintings, their history or venues.
import calls { Edit, Seen }
import time { Date }
import server/backend { Now, Tx, User }
import ./access
import ./answers { Answer }
import ./confirmations
import ./debts
import ./haiti
import ./money { Amount }
import ./painting { Details, Note, Outcome, Photo, PlacedWork }
import ./placement
import ./roles
import ./sale { Terms }
import ./sales
import ./state { State }
import ./stay { Report }
import ./studio
import ./venue { VenueDetails }
import ./venues
import ./visits
import ./works { Revision }
import ./owing

// All that a contact may know of a work at their venue. The members' account, the day last seen and
// the flag aren't here.
data Known {
  painter_id: Text,
  details: Details,
  photo: Photo?,
  stay_id: Text,
  left_on: Date,
  venue_word: Report?,
}

spec fn known(db: State, venue_id: Text, id: Text) -> Known? {
  PlacedWork { painter_id, painting, stay, .. } = try placement.work_at(db, venue_id, id)
  Known {
    painter_id,
    details: painting.details,
    photo: painting.photo,
    stay_id: stay.id,
    left_on: stay.left_on,
    venue_word: stay.venue_word,
  }
}

// The user isn't a member, and the two States agree on what they may know. All else may differ:
// every history, what members found, the other venues, and the works that aren't at theirs.
pub spec fn look_alike(user: User, one: State, other: State) -> Bool {
  not roles.is_member(user.role)
    and identical(one.names, other.names)
    and (every id: Int {
      one.receipts.row((user.id, id)) == other.receipts.row((user.id, id))
    })
    and one.contacts.row(user.id) == other.contacts.row(user.id)
    and if one.contacts.row(user.id) is some(venue_id) {
      identical(one.venues.row(venue_id), other.venues.row(venue_id)) and every id: Text {
        identical(known(one, venue_id, id), known(other, venue_id, id))
      }
    }
}

type Reply<T, E> = replied(T) | refused(E)

fn reply_to<T, E>(call: fn() -> T fails E) -> Reply<T, E> {
  :replied(call() catch refusal { return :refused(refusal) })
}

pub fn checklist_tells_no_more(user: User, one: State, other: State, now: Now) -> ProofOnly<Bool>
    fails nothing {
  claim result

  first = reply_to(() => confirmations.consignment(user, one, now))
  second = reply_to(() => confirmations.consignment(user, other, now))
  proof same_works(user, one, other)
  proof_only(if look_alike(user, one, other) { identical(first, second) })
}

pub fn photo_tells_no_more(user: User, one: State, other: State, id: Text) -> ProofOnly<Bool>
    fails nothing {
  claim result

  first = reply_to(() => access.photo(one, user, id))
  second = reply_to(() => access.photo(other, user, id))
  proof_only(if look_alike(user, one, other) { identical(first, second) })
}

pub fn answering_tells_no_more(
  user: User,
  edit one: State,
  edit other: State,
  edit tx: Tx,
  edit other_tx: Tx,
  answers: List<Answer>,
) -> ProofOnly<Bool> fails nothing {
  claim result

  first = reply_to(() => confirmations.send(user, edit one, edit tx, answers))
  second = reply_to(() => confirmations.send(user, edit other, edit other_tx, answers))
  proof_only(if look_alike(user, old one, old other) { identical(first, second) })
}

pub fn receipts_tell_no_more(
  user: User,
  one: State,
  other: State,
  ids: List<Int>,
) -> ProofOnly<Bool> fails nothing {
  claim result

  first = reply_to(() => answers.saved(user, one, ids))
  second = reply_to(() => answers.saved(user, other, ids))
  proof_only(if look_alike(user, one, other) { identical(first, second) })
}

proof fn same_works(user: User, one: State, other: State) {
  claim if look_alike(user, one, other) and one.contacts.row(user.id) is some(venue_id) {
    identical(placement.ids_at(one, venue_id), placement.ids_at(other, venue_id))
  }

  if look_alike(user, one, other) and one.contacts.row(user.id) is some(venue_id) {
    (ids, other_ids) = (placement.ids_at(one, venue_id), placement.ids_at(other, venue_id))
    prove every id: Text { ids.has(id) == other_ids.has(id) }
    same_members_sorted(ids, other_ids, (a, b) => a < b)
  }
}

// The same for sales. The States agree on what their venue owes, and all else may differ: notes,
// what was paid and what was written off, settled and cancelled sales, and other venues' sales.
pub spec fn owe_alike(user: User, one: State, other: State) -> Bool {
  identical(one.names, other.names)
    and one.contacts.row(user.id) == other.contacts.row(user.id)
    and if one.contacts.row(user.id) is some(venue_id) {
      identical(one.venues.row(venue_id), other.venues.row(venue_id)) and every id: Text {
        identical(owing.debt_at(one, venue_id, id), owing.debt_at(other, venue_id, id))
      }
    }
}

pub fn unpaid_sales_tell_no_more(user: User, one: State, other: State, now: Now) -> ProofOnly<Bool>
    fails nothing {
  claim result

  first = reply_to(() => confirmations.unpaid_sales(user, one, now))
  second = reply_to(() => confirmations.unpaid_sales(user, other, now))
  proof same_debts(user, one, other)
  prove if owe_alike(user, one, other) and access.contact(one, user) returns contact {
    identical(access.own_debts(one, contact), access.own_debts(other, contact))
  }

  prove if owe_alike(user, one, other) and access.contact(one, user) returns contact {
    every debt in debts.oldest_first(access.own_debts(one, contact)) {
      debt.venue_id == contact.venue_id
        and identical(
          debts.show(one, debt, haiti.today(now)),
          debts.show(other, debt, haiti.today(now)),
        )
    }
  }

  proof_only(if owe_alike(user, one, other) { identical(first, second) })
}

proof fn same_debts(user: User, one: State, other: State) {
  claim if owe_alike(user, one, other) and one.contacts.row(user.id) is some(venue_id) {
    identical(owing.debt_ids_at(one, venue_id), owing.debt_ids_at(other, venue_id))
  }

  if owe_alike(user, one, other) and one.contacts.row(user.id) is some(venue_id) {
    (ids, other_ids) = (owing.debt_ids_at(one, venue_id), owing.debt_ids_at(other, venue_id))
    prove every id: Text { ids.has(id) == other_ids.has(id) }
    same_members_sorted(ids, other_ids, (a, b) => a < b)
  }
}

// Each export that's for members, and is given the State.
pub type MembersCall =
  | own_works
  | all_works
  | one_work(id: Text)
  | all_venues
  | one_venue(id: Text)
  | venue_choices
  | to_visit
  | checklist(venue_id: Text)
  | owed_to_me
  | owed_by(venue_id: Text)
  | debtors
  | add_venue(VenueDetails)
  | correct_venue(id: Text, change: Edit<VenueDetails>)
  | add_work(Details)
  | describe(id: Text, change: Edit<Details>)
  | remove(id: Text)
  | leave(id: Text, venue_id: Text, day: Date, note: Note)
  | settle(seen: Seen<Revision>, outcome: Outcome, note: Note)
  | record_sale(seen: Seen<Revision>, terms: Terms, is_paid: Bool, note: Note)
  | correct_sale(seen: Seen<Revision>, terms: Terms, note: Note)
  | pay(seen: Seen<Revision>, amount: Amount, note: Note)
  | write_off(seen: Seen<Revision>, note: Note)
  | take_back(seen: Seen<Revision>, number: Int, note: Note)
  | visit(venue_id: Text, seen: Seen<List<Revision>>, answers: List<Answer>, day: Date)

fn MembersCall.make(self, user: User, edit db: State, edit tx: Tx) {
  match self {
    :own_works => _ = works.mine(user, db, tx.now)
    :all_works => _ = works.all(user, db, tx.now)
    :one_work(id) => _ = works.one(user, db, tx.now, id)
    :all_venues => _ = venues.list(user, db, tx.now)
    :one_venue(id) => _ = venues.one(user, db, tx.now, id)
    :venue_choices => _ = venues.choices(user, db)
    :to_visit => _ = venues.to_visit(user, db, tx.now)
    :checklist(venue_id) => _ = visits.checklist(user, db, tx.now, venue_id)
    :owed_to_me => _ = debts.owed_to_me(user, db, tx.now)
    :owed_by(venue_id) => _ = debts.owed_by(user, db, tx.now, venue_id)
    :debtors => _ = debts.debtors(user, db)
    :add_venue(details) => _ = venues.add(user, edit db, edit tx, details)
    :correct_venue(id, change) => _ = venues.correct(user, edit db, id, change)
    :add_work(details) => _ = studio.add(user, edit db, edit tx, details)
    :describe(id, change) => _ = studio.describe(user, edit db, id, change)
    :remove(id) => studio.remove(user, edit db, id)
    :leave(id, venue_id, day, note) => studio.leave(user, edit db, edit tx, id, venue_id, day, note)
    :settle(seen, outcome, note) => studio.settle(user, edit db, edit tx, seen, outcome, note)
    :record_sale(seen, terms, is_paid, note) =>
      sales.record(user, edit db, edit tx, seen, terms, is_paid, note)
    :correct_sale(seen, terms, note) => sales.correct(user, edit db, edit tx, seen, terms, note)
    :pay(seen, amount, note) => sales.pay(user, edit db, edit tx, seen, amount, note)
    :write_off(seen, note) => sales.write_off(user, edit db, edit tx, seen, note)
    :take_back(seen, number, note) => sales.take_back(user, edit db, edit tx, seen, number, note)
    :visit(venue_id, seen, answers, day) =>
      visits.record(user, edit db, edit tx, venue_id, seen, answers, day)
  }
}

// A contact gets the same refusal whatever they ask for, and whatever is saved.
pub fn members_calls_tell_nothing(
  call: MembersCall,
  user: User,
  edit db: State,
  edit tx: Tx,
) -> Bool fails nothing {
  claim result

  if roles.is_member(user.role) { return true }
  call.make(user, edit db, edit tx) catch refusal {
    return refusal is calls.CallError(it) and it == access.not_a_member()
  }

  false
}
