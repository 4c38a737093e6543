// What claims mean by "a venue's debts". It reads just the saved rows, and neither the indexes nor
// the code that queries use. None of it is ever run.
import ./painting { Debt }
import ./state { State, opened }

// Returns none unless there's such a painting, that venue sold it, and some of its share is neither
// paid nor written off.
pub spec fn debt_at(db: State, venue_id: Text, id: Text) -> Debt? {
  stored = try db.paintings.row(id)
  painting = try opened(some(stored))
  :sold_at_venue(sale) = painting.whereabouts else return none
  if sale.venue_id != venue_id or sale.owed() <= 0 { return none }
  Debt {
    painting_id: id,
    painter_id: stored.owner,
    title: painting.details.title,
    venue_id,
    terms: sale.terms,
    day: sale.day,
    recorded_at: sale.recorded_at,
    owed: sale.owed(),
  }
}

pub spec fn debt_ids_at(db: State, venue_id: Text) -> [Text] {
  opaque

  claim result.strictly_sorted((a, b) => a < b)
  claim every id: Text { result.has(id) == (debt_at(db, venue_id, id) is not none) }

  db.paintings.entries().map(row => row.0).filter(id => debt_at(db, venue_id, id) is not none)
}

// These are all of the venue's debts and no others, each just once.
pub spec fn are_debts_at(db: State, venue_id: Text, debts: [Debt]) -> Bool {
  ids = debt_ids_at(db, venue_id)
  debts.size == ids.size
    and every i in 0..ids.size { identical(some(debts[i]), debt_at(db, venue_id, ids[i])) }
}

pub proof fn are_the_debt_ids_at(db: State, venue_id: Text, ids: [Text]) {
  require ids.strictly_sorted((a, b) => a < b)
  require every id: Text { ids.has(id) == (debt_at(db, venue_id, id) is not none) }
  claim identical(ids, debt_ids_at(db, venue_id))

  same_members_sorted(ids, debt_ids_at(db, venue_id), (a, b) => a < b)
}
