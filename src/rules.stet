// How saved data may change. Each file in rules/ has one subject's rules, and this has what they
// share. They don't call the code that makes the changes, so a slip there can't bend them.
//
// Each `proved require` has `stet prove` show that no mutation can break its rule.
import time { Date }
import server/private_rows { Private }
import server/saved_state { Tx }
import ./haiti
import ./money { Currency }
import ./painting { Entry, Painting, has_control_character }
import ./roles { Role }
import ./sale { CreditKind, Sale }
import ./state { State, entry_count, opened }
import ./stay { Report, Stay }

part rules/accounts
part rules/flags
part rules/people
part rules/records
part rules/sales
part rules/stays
part rules/venues
part rules/works

// `before` is none for a painting that's being added, and `after` for one that's being removed.
pub data PaintingChange {
  id: Text,
  before: Painting?,
  after: Painting?,
  entry: Entry?,  // what the same change adds to the painting's history
  is_by_painter: Bool,
  is_by_member: Bool,
  speaks_for: Text?,  // the venue, if the change is made by its contact
}

fn PaintingChange.stays(self) -> (Stay?, Stay?) { (@before?.stay(), @after?.stay()) }

fn PaintingChange.sales(self) -> (Sale?, Sale?) { (@before?.sale(), @after?.sale()) }

// The day on which a member saw the painting, if that's what this change records.
fn PaintingChange.sighting(self) -> Date? {
  if @is_by_member { day_seen(@entry) } else { none }
}

// The day on which a member's visit saw the painting, if that's what this entry says.
pub fn day_seen(entry: Entry?) -> Date? {
  if entry?.event is some(:observed(:on_wall | :in_storage)) { entry?.day } else { none }
}

// Whether `rule` holds for each painting that was added, edited or removed.
fn all_paintings(
  before: State,
  after: State,
  tx: Tx,
  rule: pure fn(PaintingChange) -> Bool,
) -> Bool {
  after.paintings.all_changes(before.paintings, (id, earlier, later) => {
    entry = added_entry(before, after, id)
    rule(describe_change(id, earlier, later, entry, before.contacts.get(tx.user_id), tx))
  })
}

// Whether `rule` holds for each new entry, even one whose painting was left as it was.
fn all_entries(before: State, after: State, tx: Tx, rule: pure fn(PaintingChange) -> Bool) -> Bool {
  after.history.all_changes(before.history, (key, _, entry) => {
    (earlier, later) = (before.paintings.get(key.0), after.paintings.get(key.0))
    rule(describe_change(key.0, earlier, later, entry, before.contacts.get(tx.user_id), tx))
  })
}

pub fn describe_change(
  id: Text,
  earlier: Private<Painting>?,
  later: Private<Painting>?,
  entry: Private<Entry>?,
  callers_venue: Text?,
  tx: Tx,
) -> PaintingChange {
  is_by_member = roles.is_member(tx.role)
  PaintingChange {
    id,
    before: opened(earlier),
    after: opened(later),
    entry: opened(entry),
    is_by_painter: earlier?.owner == tx.user_id or later?.owner == tx.user_id,
    is_by_member,
    speaks_for: if is_by_member { none } else { callers_venue },
  }
}

fn added_entry(before: State, after: State, painting_id: Text, skipped: u8 = 0) -> Private<Entry>? {
  spec next = (painting_id, entry_count(before, painting_id) + skipped)
  claim if before.history.row(next) is none {
    identical(result, after.history.row(next))
  } else {
    result is none
  }

  number = before.history.count_under(painting_id) + skipped
  if before.history.has((painting_id, number)) { return none }
  after.history.get((painting_id, number))
}
