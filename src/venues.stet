// The cooperative's directory of venues.
import calls { Edit }
import text_search
import time { Date }
import server/backend { Now, Tx, User }
import ./access { Member }
import ./account
import ./haiti
import ./ranking { Standing, Tally }
import ./state { database, State }
import ./venue { Venue, VenueDetails }
import ./works { ShownWork }

pub data ListedVenue { key id: Text, details: VenueDetails, tally: Tally }

pub data VenueWithWorks {
  key id: Text,
  details: VenueDetails,
  tally: Tally,
  works: List<ShownWork>,
}

export query list(user: User, db: State, now: Now) -> List<ListedVenue> {
  (member, today) = (access.member(user), haiti.today(now))
  access.venues(db, member).map(((id, venue)) => ListedVenue {
    id,
    details: venue.details,
    tally: tally_at(db, member, id, today),
  })
}

// The venues that have paintings, starting with the one that's most worth a visit.
export query to_visit(user: User, db: State, now: Now) -> List<VenueWithWorks> {
  (member, today) = (access.member(user), haiti.today(now))
  standings = access.venues(db, member)
    .map(((id, _)) => Standing { venue_id: id, tally: tally_at(db, member, id, today) })
  ranking.rank(standings).map(standing => with_works(db, member, standing.venue_id, today))
}

export query one(user: User, db: State, now: Now, id: Text) -> VenueWithWorks {
  with_works(db, access.member(user), id, haiti.today(now))
}

fn with_works(db: State, member: Member, id: Str, today: Date) -> VenueWithWorks {
  VenueWithWorks {
    id,
    details: access.venue(db, member, id).details,
    tally: tally_at(db, member, id, today),
    works: works.at_venue(db, member, id, today),
  }
}

fn tally_at(db: State, member: Member, id: Str, today: Date) -> Tally {
  Tally(access.works_at(db, member, id).map(work => work.stay), today)
}

// Whom to ask for at a venue. A contact who has been disabled has left it.
export query contact_names(user: User, id: Text) -> List<Text> {
  (db, accounts) = (database.state(), database.members())
  access.contact_ids(db, access.member(user), id)
    .filter(user_id => accounts.get(user_id)?.disabled == false)
    .map(user_id => account.name_of(db, user_id))
}

pub data VenueChoice { key id: Text, name: Text, town: Text }

export query choices(user: User, db: State) -> List<VenueChoice> {
  access.venues(db, access.member(user))
    .map(((id, venue)) => VenueChoice { id, name: venue.details.name, town: venue.details.town })
    .sorted_by(choice => text_search.fold(choice.name))
}

export mutation add(user: User, edit db: State, edit tx: Tx, details: VenueDetails) -> Text {
  id = tx.new_id()
  save(edit db, access.member(user), id, Venue { details })
  id
}

export mutation correct(
  user: User,
  edit db: State,
  id: Text,
  change: Edit<VenueDetails>,
) -> VenueDetails {
  member = access.member(user)
  details = change.over(access.venue(db, member, id).details)
  save(edit db, member, id, Venue { details })
  details
}

// A venue that's listed twice would have its days split in two, and so be visited too late.
fn save(edit db: State, _member: Member, id: Str, venue: Venue) {
  if db.venues.has_conflict(id, venue) {
    fail calls.invalid("That town already has a venue with this name.")
  }

  db.venues.put(id, venue)
}
