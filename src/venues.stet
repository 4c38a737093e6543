// The cooperative's directory of venues.
import calls { Edit }
import text_search
import time { Date }
import server/backend { Now, Tx, User }
import ./access { Member }
import ./account
import ./haiti
import ./placement
import ./ranking { Standing, Tally }
import ./roles
import ./state { database, State }
import ./venue { Venue, VenueDetails }
import ./works { ShownWork }

pub data ListedVenue { key id: Text, details: VenueDetails, tally: Tally }

pub data VenueWithWorks {
  key id: Text,
  details: VenueDetails,
  tally: Tally,
  works: List<ShownWork>,
}

export query list(user: User, db: State, now: Now) -> List<ListedVenue> {
  claim if succeeds {
    every it in result { is_tally_of(db, it.id, haiti.today(now), it.tally) }
  }

  (member, today) = (access.member(user), haiti.today(now))
  access.venues(db, member).map(((id, venue)) => ListedVenue {
    id,
    details: venue.details,
    tally: tally_at(db, member, id, today),
  })
}

// The venues that have paintings, starting with the one that's most worth a visit.
export query to_visit(user: User, db: State, now: Now) -> List<VenueWithWorks> {
  claim succeeds == roles.is_member(user.role)
  claim if succeeds {
    is_plan(db, haiti.today(now), result.map(stop => stop.standing()))
  }

  claim if succeeds {
    every stop in result { works.lists_works_at(db, stop.id, stop.works) }
  }

  (member, today) = (access.member(user), haiti.today(now))
  plan(db, member, today).map(standing => with_works(db, member, standing, today))
}

spec fn VenueWithWorks.standing(self) -> Standing { Standing { venue_id: @id, tally: @tally } }

// Each venue that has works comes just once, with the figures of just those works, and in order.
spec fn is_plan(db: State, today: Date, stops: [Standing]) -> Bool {
  (every id: Text {
    (db.venues.row(id) is not none and placement.works_at(db, id).size > 0)
      == any stop in stops { stop.venue_id == id }
  })
    and (every stop in stops { is_tally_of(db, stop.venue_id, today, stop.tally) })
    and every j in 0..stops.size {
      every i in 0..j { ranking.comes_before(stops[i], stops[j]) }
    }
}

fn plan(db: State, member: Member, today: Date) -> List<Standing> {
  claim succeeds and is_plan(db, today, result)

  ranking.rank(standings(db, member, today))
}

fn standings(db: State, member: Member, today: Date) -> List<Standing> {
  claim succeeds and result.strictly_sorted((a, b) => a.venue_id < b.venue_id)
  claim succeeds and every id: Text {
    if db.venues.row(id) is not none {
      any it in result { it.venue_id == id }
    }
  }

  claim succeeds and every it in result {
    db.venues.row(it.venue_id) is not none and is_tally_of(db, it.venue_id, today, it.tally)
  }

  access.venues(db, member)
    .map(((id, _)) => Standing { venue_id: id, tally: tally_at(db, member, id, today) })
}

export query one(user: User, db: State, now: Now, id: Text) -> VenueWithWorks {
  claim if succeeds { is_tally_of(db, id, haiti.today(now), result.tally) }
  claim if succeeds { works.lists_works_at(db, id, result.works) }

  (member, today) = (access.member(user), haiti.today(now))
  with_works(db, member, Standing { venue_id: id, tally: tally_at(db, member, id, today) }, today)
}

fn with_works(db: State, member: Member, standing: Standing, today: Date) -> VenueWithWorks {
  claim succeeds == (db.venues.row(standing.venue_id) is not none)
  claim if succeeds { result.standing() == standing }
  claim if succeeds { works.lists_works_at(db, standing.venue_id, result.works) }

  Standing { venue_id: id, tally } = standing
  VenueWithWorks {
    id,
    details: access.venue(db, member, id).details,
    tally,
    works: works.at_venue(db, member, id, today),
  }
}

fn tally_at(db: State, member: Member, id: Str, today: Date) -> Tally {
  claim succeeds and is_tally_of(db, id, today, result)

  Tally(access.works_at(db, member, id).map(work => work.stay), today)
}

spec fn is_tally_of(db: State, venue_id: Text, today: Date, tally: Tally) -> Bool {
  opaque

  claim if result { tally.works == placement.works_at(db, venue_id).size }

  there = placement.works_at(db, venue_id)
  tally.works == there.size
    and tally.days_unseen
      == there.sum(work => max(0, today.day_number() - work.stay.last_seen.day_number()))
    and tally.contradictions == there.count(work => work.stay.is_contradicted())
    and tally.flags == there.count(work => work.stay.flag is not none)
}

// Whom to ask for at a venue. A contact who has been disabled has left it.
export query contact_names(user: User, id: Text) -> List<Text> {
  (db, accounts) = (database.state(), database.members())
  access.contact_ids(db, access.member(user), id)
    .filter(user_id => accounts.get(user_id)?.disabled == false)
    .map(user_id => account.name_of(db, user_id))
}

pub data VenueChoice { key id: Text, name: Text, town: Text }

export query choices(user: User, db: State) -> List<VenueChoice> {
  access.venues(db, access.member(user))
    .map(((id, venue)) => VenueChoice { id, name: venue.details.name, town: venue.details.town })
    .sorted_by(choice => text_search.fold(choice.name))
}

export mutation add(user: User, edit db: State, edit tx: Tx, details: VenueDetails) -> Text {
  id = tx.new_id()
  save(edit db, access.member(user), id, Venue { details })
  id
}

export mutation correct(
  user: User,
  edit db: State,
  id: Text,
  change: Edit<VenueDetails>,
) -> VenueDetails {
  member = access.member(user)
  details = change.over(access.venue(db, member, id).details)
  save(edit db, member, id, Venue { details })
  details
}

// A venue that's listed twice would have its days split in two, and so be visited too late.
fn save(edit db: State, _member: Member, id: Str, venue: Venue) {
  key = venue.details.twin_key()
  is_new_name = db.venues.get(id)?.details.twin_key() != key
  if is_new_name and db.venues.count_by(it => it.name_in_town, key) > 0 {
    fail calls.invalid("That town already has a venue with this name.")
  }

  db.venues.put(id, venue)
}
