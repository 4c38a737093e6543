// The cooperative's directory of venues.
import calls
import server/backend { Tx, User }
import ./access
import ./state { State }
import ./venue { Venue, VenueDetails }

pub data ListedVenue { key id: Text, details: VenueDetails }

export query list(user: User, db: State) -> List<ListedVenue> {
  access.venues(db, user).map(((id, venue)) => ListedVenue { id, details: venue.details })
}

export mutation add(_user: User, edit db: State, edit tx: Tx, details: VenueDetails) -> Text {
  id = tx.new_id()
  save(edit db, id, Venue { details })
  id
}

// A venue that's listed twice would have its days split in two, and so be visited too late.
fn save(edit db: State, id: Str, venue: Venue) {
  if db.venues.has_conflict(id, venue) {
    fail calls.invalid("That town already has a venue with this name.")
  }

  db.venues.put(id, venue)
}
