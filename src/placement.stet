// What claims mean by "the works at a venue". It reads just the saved rows, and neither the indexes
// nor the code that queries use. None of it is ever run.
import ./painting { PlacedWork }
import ./state { State, opened }

// Returns none unless there's such a painting, and it's at that venue.
pub spec fn work_at(db: State, venue_id: Text, id: Text) -> PlacedWork? {
  stored = try db.paintings.row(id)
  painting = try opened(some(stored))
  if painting.whereabouts is :at_venue(stay) and stay.venue_id == venue_id {
    PlacedWork { id, painter_id: stored.owner, painting, stay }
  } else {
    none
  }
}

pub spec fn ids_at(db: State, venue_id: Text) -> [Text] {
  opaque

  claim result.strictly_sorted((a, b) => a < b)
  claim every id: Text { result.has(id) == (work_at(db, venue_id, id) is not none) }

  db.paintings.entries().map(row => row.0).filter(id => work_at(db, venue_id, id) is not none)
}

pub spec fn works_at(db: State, venue_id: Text) -> [PlacedWork] {
  opaque

  ids_at(db, venue_id).filter_map(id => work_at(db, venue_id, id))
}

// Only one sorted list has just the ids of the works at a venue.
pub proof fn are_the_ids_at(db: State, venue_id: Text, ids: [Text]) {
  require ids.strictly_sorted((a, b) => a < b)
  require every id: Text { ids.has(id) == (work_at(db, venue_id, id) is not none) }
  claim identical(ids, ids_at(db, venue_id))

  prove every id in ids { ids_at(db, venue_id).has(id) }
  prove every id in ids_at(db, venue_id) { ids.has(id) }

  same_members_sorted(ids, ids_at(db, venue_id), (a, b) => a < b)
}
