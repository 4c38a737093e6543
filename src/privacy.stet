// Proves that what a venue's contact is sent depends only on what they may know. Nothing calls this
// code. Add to it for each new export or route that reads paintings, their history or venues.
import time { Date }
import server/backend { Now, User }
import ./access
import ./confirmations
import ./haiti
import ./painting { Details, Photo, PlacedWork }
import ./placement
import ./roles
import ./state { State }
import ./stay { Report }

// All that a contact may know of a work at their venue. The members' account, the day last seen and
// the flag aren't here.
data Known { painter_id: Text, details: Details, photo: Photo?, left_on: Date, venue_word: Report? }

spec fn known(db: State, venue_id: Text, id: Text) -> Known? {
  PlacedWork { painter_id, painting, stay, .. } = try placement.work_at(db, venue_id, id)
  Known {
    painter_id,
    details: painting.details,
    photo: painting.photo,
    left_on: stay.left_on,
    venue_word: stay.venue_word,
  }
}

// The user isn't a member, and the two States agree on what they may know. All else may differ:
// every history, what members found, the other venues, and the works that aren't at theirs.
pub spec fn look_alike(user: User, one: State, other: State) -> Bool {
  not roles.is_member(user.role)
    and identical(one.names, other.names)
    and one.contacts.row(user.id) == other.contacts.row(user.id)
    and if one.contacts.row(user.id) is some(venue_id) {
      identical(one.venues.row(venue_id), other.venues.row(venue_id)) and every id: Text {
        identical(known(one, venue_id, id), known(other, venue_id, id))
      }
    }
}

type Outcome<T, E> = replied(T) | refused(E)

fn outcome<T, E>(call: fn() -> T fails E) -> Outcome<T, E> {
  :replied(call() catch refusal { return :refused(refusal) })
}

pub fn checklist_tells_no_more(user: User, one: State, other: State, now: Now) -> ProofOnly<Bool>
    fails nothing {
  claim result

  first = outcome(() => confirmations.consignment(user, one, now))
  second = outcome(() => confirmations.consignment(user, other, now))
  proof same_works(user, one, other)
  prove if look_alike(user, one, other) and access.contact(one, user) returns contact {
    identical(
      confirmations.consigned(one, contact, haiti.today(now)),
      confirmations.consigned(other, contact, haiti.today(now)),
    )
  }

  proof_only(if look_alike(user, one, other) { identical(first, second) })
}

pub fn photo_tells_no_more(user: User, one: State, other: State, id: Text) -> ProofOnly<Bool>
    fails nothing {
  claim result

  first = outcome(() => access.photo(one, user, id))
  second = outcome(() => access.photo(other, user, id))
  proof_only(if look_alike(user, one, other) { identical(first, second) })
}

proof fn same_works(user: User, one: State, other: State) {
  claim if look_alike(user, one, other) and one.contacts.row(user.id) is some(venue_id) {
    identical(placement.ids_at(one, venue_id), placement.ids_at(other, venue_id))
  }

  if look_alike(user, one, other) and one.contacts.row(user.id) is some(venue_id) {
    (ids, other_ids) = (placement.ids_at(one, venue_id), placement.ids_at(other, venue_id))
    prove every id: Text { ids.has(id) == other_ids.has(id) }
    same_members_sorted(ids, other_ids, (a, b) => a < b)
  }
}
