// Writing a painting's history, and reading it back.
import time { Date }
import server/private_rows { Private }
import ./access { Member }
import ./account
import ./money { Money }
import ./painting { Entry, Event, Work }
import ./painting_rules { day_seen }
import ./sale { Terms }
import ./state { State }
import ./stay { Report, Stay }

// Saves a work as an event has left it, along with that event, and any that comes `next`.
pub fn record(edit db: State, work: Work, entry: Entry, next: Entry? = none) {
  number = db.history.count_under(work.id)
  db.history.insert((work.id, number), Private(work.painter_id, entry))
  if next is some(it) {
    db.history.insert((work.id, number + 1), Private(work.painter_id, it))
  }

  db.paintings.put(work.id, Private(work.painter_id, work.painting))
}

// The latest entry in which a member saw the work. Of several on one day, it's the last to be
// recorded.
pub fn last_sighting(entries: [Entry]) -> Entry? {
  claim every entry in entries {
    if entry.event is :observed(:on_wall | :in_storage) {
      result is some(latest) and entry.day <= latest.day
    }
  }

  claim if result is some(latest) {
    entries.has(latest) and latest.event is :observed(:on_wall | :in_storage)
  }

  entries
    .filter(it => it.event is :observed(:on_wall | :in_storage))
    .reversed()
    .max_by(it => it.day)
}

pub fn last_sighting_elsewhere(entries: [Entry], venue_id: Str) -> Entry? {
  claim every entry in entries {
    if entry.event is :observed(:on_wall | :in_storage) and entry.venue_id != venue_id {
      result is some(latest) and entry.day <= latest.day
    }
  }

  claim if result is some(latest) {
    entries.has(latest)
      and latest.event is :observed(:on_wall | :in_storage)
      and latest.venue_id != venue_id
  }

  last_sighting(entries.filter(it => it.venue_id != venue_id))
}

// The first day, from `earliest` on, that a work was reported missing in its current matter. A
// "not found" from before the stay's last closing is no part of that, whenever it was recorded.
pub fn first_open_report(entries: [Entry], earliest: Date) -> Date? {
  last_closing = entries.find_last_where(it => it.event is :settled(_)) else -1
  closing = entries.get(last_closing)
  closed_on = if closing?.event == :settled(:accounted_for) { closing?.day } else { none }
  entries[last_closing + 1..]
    .filter(
      it => it.event is :confirmed(:gone | :sold(_)) | :observed(:gone) and it.day >= earliest
    )
    .filter(it => it.event is :confirmed(_) or it.day >= (closed_on else it.day))
    .map(it => it.day)
    .min()
}

// The price, if the work is flagged over a "sold" that no sighting or closing has answered. The
// entries are in the order that they were recorded.
pub fn reported_sale(stay: Stay, entries: [Entry]) -> Money? {
  claim if stay.flag is not none and stay.venue_word is some(word) and word.spot is :sold(price) {
    is_answered = stay.last_seen > word.day
      or any number in 0..entries.size { answers_last_word(entries, number, word.day) }
    if is_answered { result is none } else { result == price }
  } else {
    result is none
  }

  (some(_), some(Report { spot: :sold(price), day, .. })) =
    (stay.flag, stay.venue_word) else return none
  if stay.last_seen > day { return none }

  // Within one day, only the history's order tells which came first.
  last_word = entries.find_last_where(it => it.event is :confirmed(_)) else -1
  is_answered = entries[last_word + 1..].any(it => {
    it.event is :settled(_) or (day_seen(it) == day and it.recorded_on == day)
  })

  if is_answered { none } else { price }
}

// The venue last spoke on `day`. This entry came after that, and is a closing, or a sighting that
// was made and recorded that day.
spec fn answers_last_word(entries: [Entry], number: Int, day: Date) -> Bool {
  (every later in number..entries.size { entries[later].event is not :confirmed(_) })
    and match entries[number].event {
      :settled(_) => true
      :observed(:on_wall | :in_storage) =>
        entries[number].day == day and entries[number].recorded_on == day
      else => false
    }
}

pub data ShownEntry {
  event: Event,
  day: Date,
  recorded_on: Date,
  author: Text,
  venue: Text,
  note: Text,
  terms: Terms?,
}

pub fn newest_first(db: State, member: Member, painting_id: Str) -> List<ShownEntry> {
  entries = access.history(db, member, painting_id)
  reading_order(entries).map(number => show(db, member, entries[number]))
}

pub fn show(db: State, member: Member, entry: Entry) -> ShownEntry {
  ShownEntry {
    event: entry.event,
    day: entry.day,
    recorded_on: entry.recorded_on,
    author: account.name_of(db, entry.author_id),
    venue: if entry.venue_id is some(id) { access.venue(db, member, id).details.name } else { "" },
    note: entry.note,
    terms: entry.terms,
  }
}

// Takes the entries in the order that they were recorded, and returns their numbers from the top of
// the page down.
fn reading_order(entries: [Entry]) -> List<Int> {
  claim is_permutation(result, range_list(0, entries.size))
  claim every j in 0..result.size {
    every i in 0..j { may_be_above(entries, result[i], result[j]) }
  }

  // Each move begins a section, and stays at its foot even if the clock has been set back since.
  sections = latest_moves(entries)
  List
    .filled_by(entries.size, number => number)
    .sorted_by(
      number => (sections[number], number != sections[number], entries[number].day, number)
    )
    .reversed()
}

// No entry changes sides with a move, whatever their days. Between two moves, entries go by the day
// that they happened, and within a day by when they were recorded.
spec fn may_be_above(entries: [Entry], upper: Int, lower: Int) -> Bool {
  spans_a_move = any number in min(upper, lower)..=max(upper, lower) {
    entries[number].event is :left | :settled(:returned | :sold | :lost)
  }

  if spans_a_move or entries[upper].day == entries[lower].day {
    upper >= lower
  } else {
    entries[upper].day > entries[lower].day
  }
}

// For each entry, the number of the last move up to and including it, or -1 if there's none.
fn latest_moves(entries: [Entry]) -> List<Int> {
  claim result.size == entries.size
  claim every i in 0..result.size { is_latest_move(entries, result[i], i) }

  var moves = List<Int>(), latest = -1
  for number, entry in entries {
    if entry.event.is_move() { latest = number }
    moves.push(latest)
  }

  moves
}

spec fn is_latest_move(entries: [Entry], move: Int, through: Int) -> Bool {
  -1 <= move <= through
    and (move == -1 or entries[move].event.is_move())
    and every number in move + 1..=through { not entries[number].event.is_move() }
}
