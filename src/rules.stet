// How a saved painting may change. `State.rules` asks each of these about every painting that any
// change touches. They don't call the code that makes the changes, so a slip there can't bend them.
import time { Date }
import server/private_rows { Private }
import server/saved_state { Tx }
import ./money { Currency }
import ./painting { Entry, Painting, has_control_character }
import ./roles
import ./sale { CreditKind, Sale }
import ./state { State, opened }
import ./stay { Report, Stay }

part rules/accounts, rules/flags, rules/sales, rules/stays

// `before` is none for a painting that's being added, and `after` for one that's being removed.
pub data PaintingChange {
  id: Text,
  before: Painting?,
  after: Painting?,
  entry: Entry?,  // what the same change adds to the painting's history
  is_by_painter: Bool,
  is_by_member: Bool,
  speaks_for: Text?,  // the venue, if the change is made by its contact
}

fn PaintingChange.stays(self) -> (Stay?, Stay?) { (@before?.stay(), @after?.stay()) }

fn PaintingChange.sales(self) -> (Sale?, Sale?) { (@before?.sale(), @after?.sale()) }

// The day on which a member saw the painting, if that's what this change records.
fn PaintingChange.sighting(self) -> Date? {
  if @is_by_member { day_seen(@entry) } else { none }
}

pub fn PaintingChange.respects_painter(self) -> Bool {
  if @is_by_painter { return true }
  (some(earlier), some(later)) = @stays() else return false
  @before?.details == @after?.details
    and @before?.photo == @after?.photo
    and earlier.venue_id == later.venue_id
    and earlier.left_on == later.left_on
}

pub fn PaintingChange.keeps_title_readable(self) -> Bool {
  later = @after else return true
  @before?.details.title == later.details.title or not has_control_character(later.details.title)
}

// The day on which a member's visit saw the painting, if that's what this entry says.
pub fn day_seen(entry: Entry?) -> Date? {
  if entry?.event is some(:observed(:on_wall | :in_storage)) { entry?.day } else { none }
}

// `keeps_flag` goes by both of these days, so a false one could clear a flag.
pub fn is_truly_dated(entry: Entry, today: Date) -> Bool {
  entry.recorded_on == today and entry.day <= today
}

// Whether `rule` holds for each painting that was added, edited or removed.
pub fn all_paintings(
  before: State,
  after: State,
  tx: Tx,
  rule: pure fn(PaintingChange) -> Bool,
) -> Bool {
  after.paintings.all_changes(before.paintings, (id, earlier, later) => {
    entry = added_entry(before, after, id)
    rule(describe_change(id, earlier, later, entry, before.contacts.get(tx.user_id), tx))
  })
}

// Whether `rule` holds for each new entry, even one whose painting was left as it was.
fn all_entries(
  before: State,
  after: State,
  tx: Tx,
  rule: pure fn(PaintingChange) -> Bool,
) -> Bool {
  after.history.all_changes(before.history, (key, _, entry) => {
    (earlier, later) = (before.paintings.get(key.0), after.paintings.get(key.0))
    rule(describe_change(key.0, earlier, later, entry, before.contacts.get(tx.user_id), tx))
  })
}

pub fn describe_change(
  id: Text,
  earlier: Private<Painting>?,
  later: Private<Painting>?,
  entry: Private<Entry>?,
  callers_venue: Text?,
  tx: Tx,
) -> PaintingChange {
  is_by_member = roles.is_member(tx.role)
  PaintingChange {
    id,
    before: opened(earlier),
    after: opened(later),
    entry: opened(entry),
    is_by_painter: earlier?.owner == tx.user_id or later?.owner == tx.user_id,
    is_by_member,
    speaks_for: if is_by_member { none } else { callers_venue },
  }
}

fn added_entry(before: State, after: State, painting_id: Text, skipped: u8 = 0) -> Private<Entry>? {
  spec next = (painting_id, before.history.count_under(painting_id) + skipped)
  claim if before.history.row(next) is none {
    identical(result, after.history.row(next))
  } else {
    result is none
  }

  number = before.history.count_under(painting_id) + skipped
  if before.history.has((painting_id, number)) { return none }
  after.history.get((painting_id, number))
}
