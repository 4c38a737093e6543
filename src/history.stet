// Writing a painting's history, and reading it back.
import time { Date }
import server/backend { Tx }
import server/private_rows { Private }
import ./access { Member }
import ./account
import ./haiti
import ./painting { Entry, Event, Note, Work }
import ./sale { Terms }
import ./state { State }

// An entry in the caller's name, about something that happened today and at no venue.
pub fn new_entry(tx: Tx, event: Event, note: Note) -> Entry {
  day = haiti.today(tx.now)
  Entry { event, day, recorded_on: day, author_id: tx.user_id, venue_id: none, note }
}

// Saves a work as an event has left it, along with that event, and any that comes `next`.
pub fn record(edit db: State, work: Work, entry: Entry, next: Entry? = none) {
  number = db.history.count_under(work.id)
  db.history.insert((work.id, number), Private(work.painter_id, entry))
  if next is some(it) {
    db.history.insert((work.id, number + 1), Private(work.painter_id, it))
  }

  db.paintings.put(work.id, Private(work.painter_id, work.painting))
}

// The latest entry in which a member saw the work. Of several on one day, it's the last to be
// recorded.
pub fn last_sighting(entries: [Entry]) -> Entry? {
  claim every entry in entries {
    if entry.event is :observed(:on_wall | :in_storage) {
      result is some(latest) and entry.day <= latest.day
    }
  }

  claim if result is some(latest) {
    entries.has(latest) and latest.event is :observed(:on_wall | :in_storage)
  }

  entries
    .filter(it => it.event is :observed(:on_wall | :in_storage))
    .reversed()
    .max_by(it => it.day)
}

pub fn last_sighting_elsewhere(entries: [Entry], venue_id: Str) -> Entry? {
  claim every entry in entries {
    if entry.event is :observed(:on_wall | :in_storage) and entry.venue_id != venue_id {
      result is some(latest) and entry.day <= latest.day
    }
  }

  claim if result is some(latest) {
    entries.has(latest)
      and latest.event is :observed(:on_wall | :in_storage)
      and latest.venue_id != venue_id
  }

  last_sighting(entries.filter(it => it.venue_id != venue_id))
}

pub data ShownEntry {
  event: Event,
  day: Date,
  recorded_on: Date,
  author: Text,
  venue: Text,
  note: Text,
  terms: Terms?,
}

pub fn newest_first(db: State, member: Member, painting_id: Str) -> List<ShownEntry> {
  entries = access.history(db, member, painting_id)
  reading_order(entries).map(number => show(db, member, entries[number]))
}

pub fn show(db: State, member: Member, entry: Entry) -> ShownEntry {
  ShownEntry {
    event: entry.event,
    day: entry.day,
    recorded_on: entry.recorded_on,
    author: account.name_of(db, entry.author_id),
    venue: if entry.venue_id is some(id) { access.venue(db, member, id).details.name } else { "" },
    note: entry.note,
    terms: entry.terms,
  }
}

// Takes the entries in the order that they were recorded, and returns their numbers from the top of
// the page down.
fn reading_order(entries: [Entry]) -> List<Int> {
  claim is_permutation(result, range_list(0, entries.size))
  claim every j in 0..result.size {
    every i in 0..j { may_be_above(entries, result[i], result[j]) }
  }

  // Each move begins a section, and stays at its foot even if the clock has been set back since.
  sections = latest_moves(entries)
  List
    .filled_by(entries.size, number => number)
    .sorted_by(
      number => (sections[number], number != sections[number], entries[number].day, number)
    )
    .reversed()
}

// No entry changes sides with a move, whatever their days. Between two moves, entries go by the day
// that they happened, and within a day by when they were recorded.
spec fn may_be_above(entries: [Entry], upper: Int, lower: Int) -> Bool {
  spans_a_move = any number in min(upper, lower)..=max(upper, lower) {
    entries[number].event is :left | :settled(:returned | :sold | :lost)
  }

  if spans_a_move or entries[upper].day == entries[lower].day {
    upper >= lower
  } else {
    entries[upper].day > entries[lower].day
  }
}

// For each entry, the number of the last move up to and including it, or -1 if there's none.
fn latest_moves(entries: [Entry]) -> List<Int> {
  claim result.size == entries.size
  claim every i in 0..result.size { is_latest_move(entries, result[i], i) }

  var moves = List<Int>(), latest = -1
  for number, entry in entries {
    if entry.event.is_move() { latest = number }
    moves.push(latest)
  }

  moves
}

spec fn is_latest_move(entries: [Entry], move: Int, through: Int) -> Bool {
  -1 <= move <= through
    and (move == -1 or entries[move].event.is_move())
    and every number in move + 1..=through { not entries[number].event.is_move() }
}
