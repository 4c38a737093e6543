// How a saved painting may change. `State.rules` asks each of these about every painting that any
// change touches. They don't call the code that makes the changes, so a slip there can't bend them.
import time { Date }
import server/private_rows { Private }
import server/saved_state { Tx }
import ./money { Currency }
import ./painting { Entry, Painting, has_control_character }
import ./roles
import ./sale { CreditKind, Sale }
import ./state { State, opened }
import ./stay { Report, Stay }

part rules/sales

// `before` is none for a painting that's being added, and `after` for one that's being removed.
pub data PaintingChange {
  id: Text,
  before: Painting?,
  after: Painting?,
  entry: Entry?,  // what the same change adds to the painting's history
  is_by_painter: Bool,
  is_by_member: Bool,
  speaks_for: Text?,  // the venue, if the change is made by its contact
}

fn PaintingChange.stays(self) -> (Stay?, Stay?) { (@before?.stay(), @after?.stay()) }

fn PaintingChange.sales(self) -> (Sale?, Sale?) { (@before?.sale(), @after?.sale()) }

// The day on which a member saw the painting, if that's what this change records.
fn PaintingChange.sighting(self) -> Date? {
  if @is_by_member { day_seen(@entry) } else { none }
}

pub fn PaintingChange.respects_painter(self) -> Bool {
  if @is_by_painter { return true }
  (some(earlier), some(later)) = @stays() else return false
  @before?.details == @after?.details
    and @before?.photo == @after?.photo
    and earlier.venue_id == later.venue_id
    and earlier.left_on == later.left_on
}

pub fn PaintingChange.keeps_title_readable(self) -> Bool {
  later = @after else return true
  @before?.details.title == later.details.title or not has_control_character(later.details.title)
}

pub fn PaintingChange.keeps_days_unseen(self) -> Bool {
  match @stays() {
    (some(earlier), some(later)) =>
      later.last_seen == max(earlier.last_seen, @sighting() else earlier.last_seen)
    else => @is_by_member  // `State.rules` has a rule of its own for where a stay's days start.
  }
}

pub fn PaintingChange.keeps_accounts_apart(self) -> Bool {
  (earlier, some(later)) = @stays() else return true
  (later.venue_word == earlier?.venue_word or @speaks_for == later.venue_id)
    and (later.member_word == earlier?.member_word or @is_by_member)
}

// A member can see that a work isn't there, but not that it was sold.
pub fn PaintingChange.leaves_sold_to_venue(self) -> Bool {
  @entry?.event is not some(:observed(:sold(_)))
}

// A contradiction is between these two accounts, so each has to be its side's latest report.
pub fn PaintingChange.keeps_latest_accounts(self) -> Bool {
  (earlier, some(later)) = @stays() else return true
  var venue_word = earlier?.venue_word, member_word = earlier?.member_word
  if @entry is some(Entry { event, day, recorded_on, author_id, .. }) {
    if event is :confirmed(spot) { venue_word = Report { spot, day, author_id } }
    is_outdated = member_word is some(newest) and newest.day > day
    hides_loss = member_word is some(Report { spot: :gone, day: loss_day, .. })
      and day_seen(@entry) == loss_day
      and recorded_on > day
    if event is :observed(spot) and not is_outdated and not hides_loss {
      member_word = Report { spot, day, author_id }
    }
  }

  later.venue_word == venue_word and later.member_word == member_word
}

// The day on which the painting was reported missing or sold, if that's what this change records,
// and no later sighting or closing has answered it. `closed_on` is the stay's latest closing.
fn PaintingChange.open_report(self, closed_on: Date?) -> Date? {
  Entry { event, day, .. } = try @entry
  is_answered = (@after?.stay() is some(current) and day < current.last_seen)
    or (closed_on is some(closing) and day < closing)
  match event {
    :confirmed(:gone | :sold(_)) => day
    :observed(:gone) if not is_answered => day
    else => none
  }
}

pub fn PaintingChange.raises_flag(self, closed_on: Date?) -> Bool {
  day = @open_report(closed_on) else return true
  @after?.stay()?.flag is some(flag) and flag.last_reported >= day
}

pub fn PaintingChange.flags_only_news(self, closed_on: Date?) -> Bool {
  (earlier, later) = @stays()
  flag = later?.flag else return true
  day = @open_report(closed_on) else return earlier?.flag == flag
  flag.first_reported == min(day, earlier?.flag?.first_reported else day)
    and flag.last_reported == max(day, earlier?.flag?.last_reported else day)
}

pub fn PaintingChange.keeps_flag(self) -> Bool {
  (earlier, later) = @stays()
  flag = earlier?.flag else return true
  if later?.flag is some(kept) { return kept.last_reported >= flag.last_reported }

  is_found = @sighting() is some(day)
    and (day > flag.last_reported or (day == flag.last_reported and @entry?.recorded_on == day))
  is_closed = @is_by_painter and @entry?.event is some(:settled(_))
  is_found or is_closed
}

pub fn PaintingChange.agrees_on_venue(self) -> Bool {
  (earlier, later) = @stays()
  (was_at, is_at) = (earlier?.venue_id, later?.venue_id)
  entry = @entry else return was_at == is_at
  match entry.event {
    :left => was_at is none and entry.venue_id == is_at and later?.left_on == entry.day
    :settled(:returned | :sold | :lost) => entry.venue_id == was_at and is_at is none
    :confirmed(_) | :observed(_) | :settled(:accounted_for) =>
      is_at is not none and entry.venue_id == is_at and was_at == is_at
    // The change may have sold it too. `begins_sale_as_told` then has that come first.
    :credited(_, _) | :taken_back(_, _) | :corrected => entry.venue_id is none and is_at is none
  }
}

// The stay that a change begins, or gives another venue or first day.
pub fn begun_stay(before: Painting?, after: Painting?) -> Stay? {
  (earlier, later) = (before?.stay(), try after?.stay())
  if earlier?.venue_id == later.venue_id and earlier?.left_on == later.left_on { return none }
  later
}

// Whether a stay may begin after this entry has been recorded.
pub fn may_follow(stay: Stay, entry: Entry) -> Bool {
  entry.event is not :observed(:on_wall | :in_storage)
    or entry.venue_id == stay.venue_id
    or entry.day <= stay.left_on
}

// The day on which a member's visit saw the painting, if that's what this entry says.
pub fn day_seen(entry: Entry?) -> Date? {
  if entry?.event is some(:observed(:on_wall | :in_storage)) { entry?.day } else { none }
}

// `keeps_flag` goes by both of these days, so a false one could clear a flag.
pub fn is_truly_dated(entry: Entry, today: Date) -> Bool {
  entry.recorded_on == today and entry.day <= today
}

// Whether `rule` holds for each painting that was added, edited or removed.
pub fn all_paintings(
  before: State,
  after: State,
  tx: Tx,
  rule: pure fn(PaintingChange) -> Bool,
) -> Bool {
  after.paintings.all_changes(before.paintings, (id, earlier, later) => {
    entry = added_entry(before, after, id)
    rule(describe_change(id, earlier, later, entry, before.contacts.get(tx.user_id), tx))
  })
}

// Whether `rule` holds for each new entry, even one whose painting was left as it was.
pub fn all_entries(
  before: State,
  after: State,
  tx: Tx,
  rule: pure fn(PaintingChange) -> Bool,
) -> Bool {
  after.history.all_changes(before.history, (key, _, entry) => {
    (earlier, later) = (before.paintings.get(key.0), after.paintings.get(key.0))
    rule(describe_change(key.0, earlier, later, entry, before.contacts.get(tx.user_id), tx))
  })
}

pub fn describe_change(
  id: Text,
  earlier: Private<Painting>?,
  later: Private<Painting>?,
  entry: Private<Entry>?,
  callers_venue: Text?,
  tx: Tx,
) -> PaintingChange {
  is_by_member = roles.is_member(tx.role)
  PaintingChange {
    id,
    before: opened(earlier),
    after: opened(later),
    entry: opened(entry),
    is_by_painter: earlier?.owner == tx.user_id or later?.owner == tx.user_id,
    is_by_member,
    speaks_for: if is_by_member { none } else { callers_venue },
  }
}

fn added_entry(before: State, after: State, painting_id: Text, skipped: u8 = 0) -> Private<Entry>? {
  spec next = (painting_id, before.history.count_under(painting_id) + skipped)
  claim if before.history.row(next) is none {
    identical(result, after.history.row(next))
  } else {
    result is none
  }

  number = before.history.count_under(painting_id) + skipped
  if before.history.has((painting_id, number)) { return none }
  after.history.get((painting_id, number))
}
