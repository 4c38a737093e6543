// The cooperative's directory of venues.
import calls
import text_search
import server/backend { Tx, User }
import ./access
import ./state { State }
import ./venue { Venue, VenueDetails }

pub data ListedVenue { key id: Text, details: VenueDetails }

export query list(user: User, db: State) -> List<ListedVenue> {
  access.venues(db, access.member(user))
    .map(((id, venue)) => ListedVenue { id, details: venue.details })
}

pub data VenueChoice { key id: Text, name: Text, town: Text }

export query choices(user: User, db: State) -> List<VenueChoice> {
  access.venues(db, access.member(user))
    .map(((id, venue)) => VenueChoice { id, name: venue.details.name, town: venue.details.town })
    .sorted_by(choice => text_search.fold(choice.name))
}

export mutation add(user: User, edit db: State, edit tx: Tx, details: VenueDetails) -> Text {
  id = tx.new_id()
  save(edit db, access.member(user), id, Venue { details })
  id
}

// A venue that's listed twice would have its days split in two, and so be visited too late.
fn save(edit db: State, _member: access.Member, id: Str, venue: Venue) {
  if db.venues.has_conflict(id, venue) {
    fail calls.invalid("That town already has a venue with this name.")
  }

  db.venues.put(id, venue)
}
