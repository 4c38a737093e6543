// A visit or a confirmation changes several paintings at once. This lets the prover follow the
// rules through that loop, a painting at a time. None of it is ever run.
import time { Date }
import server/backend { Tx, User }
import server/private_rows { Private }
import ./answers { Answer }
import ./haiti
import ./painting { Entry, PlacedWork }
import ./rules {
  PaintingChange, begun_stay, closing_among, closing_of, describe_change, is_truly_dated,
}
import ./state { State, entry_count, opened }
import ./roles

// The server always makes this so, but a mutation's own proof isn't told.
pub spec fn is_for(tx: Tx, user: User) -> Bool { tx.user_id == user.id and tx.role == user.role }

pub spec fn follows_rules(before: State, after: State, tx: Tx) -> Bool {
  (every id: Text {
    identical(before.paintings.row(id), after.paintings.row(id)) or is_lawful(id, before, after, tx)
  })
    and (every key: (Text, Int) {
      identical(before.history.row(key), after.history.row(key))
        or is_lawful_entry(key, before, after, tx)
    })
}

spec fn is_added_by_caller(key: (Text, Int), before: State, after: State, tx: Tx) -> Bool {
  key.1 == entry_count(before, key.0)
    and before.history.row(key) is none
    and opened(after.history.row(key)) is some(entry)
    and is_signed_and_dated(entry, tx)
}

spec fn is_signed_and_dated(entry: Entry, tx: Tx) -> Bool {
  entry.author_id == tx.user_id and is_truly_dated(entry, haiti.today(tx.now))
}

spec fn is_lawful(id: Text, before: State, after: State, tx: Tx) -> Bool {
  is_lawful_entry((id, entry_count(before, id)), before, after, tx)
}

spec fn is_lawful_entry(key: (Text, Int), before: State, after: State, tx: Tx) -> Bool {
  (earlier, later) = (before.paintings.row(key.0), after.paintings.row(key.0))
  entry = after.history.row(key)
  change = describe_change(key.0, earlier, later, entry, before.contacts.row(tx.user_id), tx)
  is_added_by_caller(key, before, after, tx)
    and earlier?.owner == later?.owner
    and obeys(change, closing_of(before, key.0))
}

spec fn obeys(change: PaintingChange, closed_on: Date?) -> Bool {
  change.respects_painter()
    and change.keeps_title_readable()
    and change.keeps_days_unseen()
    and change.keeps_accounts_apart()
    and change.leaves_sold_to_venue()
    and change.raises_flag(closed_on)
    and change.flags_only_news(closed_on)
    and change.keeps_flag()
    and change.keeps_latest_accounts()
    and change.agrees_on_venue()
    and change.before?.sale() is none
    and change.after?.sale() is none
    and change.agrees_on_sale()
    and begun_stay(change.before, change.after) is none
}

// `placed` is the work as it's saved, but for any edits to its stay.
pub spec fn is_from_row(db: State, placed: PlacedWork) -> Bool {
  identical(db.paintings.row(placed.id), some(Private(placed.painter_id, placed.painting)))
}

// Saving `placed`, whose stay has been edited, along with `entry` would obey the rules.
pub spec fn is_lawful_report(
  db: State,
  placed: PlacedWork,
  entry: Entry,
  speaks_for: Text?,
) -> Bool {
  every is_by_painter: Bool {
    obeys(reporting(placed, entry, speaks_for, is_by_painter), closing_of(db, placed.id))
  }
}

spec fn reporting(
  placed: PlacedWork,
  entry: Entry,
  speaks_for: Text?,
  is_by_painter: Bool,
) -> PaintingChange {
  PaintingChange {
    id: placed.id,
    before: placed.painting,
    after: placed.work().painting,
    entry,
    is_by_painter,
    is_by_member: speaks_for is none,
    speaks_for,
  }
}

// All that changed is this painting, and one new entry in its history.
pub spec fn is_one_step(id: Text, before: State, after: State) -> Bool {
  key = (id, entry_count(before, id))
  after.paintings.differs_only_at(before.paintings, id)
    and after.history.differs_only_at(before.history, key)
    and before.history.row(key) is none
    and after.history.row(key) is not none
}

pub spec fn is_lawful_step(id: Text, before: State, after: State, tx: Tx) -> Bool {
  is_one_step(id, before, after) and is_lawful(id, before, after, tx)
}

pub proof fn step_follows_rules(id: Text, original: State, before: State, after: State, tx: Tx) {
  require identical(before.contacts, original.contacts)
  require before.paintings.row(id) == original.paintings.row(id)
  require entry_count(before, id) == entry_count(original, id)
  claim if follows_rules(original, before, tx) and is_lawful_step(id, before, after, tx) {
    follows_rules(original, after, tx)
  }

  if follows_rules(original, before, tx) {
    same_closing(id, original, before, entry_count(original, id))
  }
}

proof fn same_closing(id: Text, one: State, other: State, count: Int) {
  require every number in 0..count {
    identical(one.history.row((id, number)), other.history.row((id, number)))
  }

  claim closing_among(one, id, count) == closing_among(other, id, count)

  if count > 0 { same_closing(id, one, other, count - 1) }
}

pub proof fn saved_report_is_lawful(
  placed: PlacedWork,
  entry: Entry,
  speaks_for: Text?,
  before: State,
  after: State,
  tx: Tx,
) {
  spec key = (placed.id, entry_count(before, placed.id))

  require is_lawful_report(before, placed, entry, speaks_for)
  require is_from_row(before, placed)
  require identical(
    after.paintings.row(placed.id),
    some(Private(placed.painter_id, placed.work().painting)),
  )
  require before.history.row(key) is none
    and identical(after.history.row(key), some(Private(placed.painter_id, entry)))

  claim if is_speaking_for(speaks_for, before, tx) and is_signed_and_dated(entry, tx) {
    is_lawful(placed.id, before, after, tx)
  }

  if is_speaking_for(speaks_for, before, tx) {
    (earlier, later) = (before.paintings.row(placed.id), after.paintings.row(placed.id))
    change = describe_change(
      placed.id,
      earlier,
      later,
      after.history.row(key),
      before.contacts.row(tx.user_id),
      tx,
    )
    reported = reporting(placed, entry, speaks_for, change.is_by_painter)
    prove obeys(reported, closing_of(before, placed.id))
    prove identical(change, reported)
    prove obeys(change, closing_of(before, placed.id))
  }
}

// With no venue, the caller is a member.
pub spec fn is_speaking_for(venue_id: Text?, db: State, tx: Tx) -> Bool {
  if roles.is_member(tx.role) {
    venue_id is none
  } else {
    venue_id is not none and db.contacts.row(tx.user_id) == venue_id
  }
}

// The works that these answers are for have longer histories, and the others are as they were.
pub spec fn has_saved(given: [Answer], original: State, db: State) -> Bool {
  opaque

  every id: Text { is_changed_if_answered(id, given, original, db) }
}

pub spec fn is_changed_if_answered(id: Text, given: [Answer], original: State, db: State) -> Bool {
  growth = db.history.count_in(:under(id)) - original.history.count_in(:under(id))
  if given.any(answer => answer.painting_id == id) {
    growth > 0
  } else {
    growth == 0 and identical(db.paintings.row(id), original.paintings.row(id))
  }
}

pub proof fn tells_if_answered(id: Text, given: [Answer], original: State, db: State) {
  require has_saved(given, original, db)
  claim is_changed_if_answered(id, given, original, db)
}

pub proof fn step_saves_answer(
  given: [Answer],
  done: Int,
  original: State,
  before: State,
  after: State,
) {
  require 0 <= done < given.size and has_saved(given[..done], original, before)
  require is_one_step(given[done].painting_id, before, after)
  claim has_saved(given[..done + 1], original, after)

  prove every id: Text {
    is_changed_if_answered(id, given[..done + 1], original, after)
  } by {
    tells_if_answered(id, given[..done], original, before)
    cases id == given[done].painting_id
  }
}
