// How a saved painting may change. `State.rules` asks each of these about every painting that any
// change touches. They don't call the code that makes the changes, so a slip there can't bend them.
import time { Date }
import ./money { Currency }
import ./painting { Entry, Painting, has_control_character }
import ./sale { CreditKind, Sale }
import ./stay { Report, Stay }

// `before` is none for a painting that's being added, and `after` for one that's being removed.
pub data PaintingChange {
  id: Text,
  before: Painting?,
  after: Painting?,
  entry: Entry?,  // what the same change adds to the painting's history
  is_by_painter: Bool,
  is_by_member: Bool,
  speaks_for: Text?,  // the venue, if the change is made by its contact
}

fn PaintingChange.stays(self) -> (Stay?, Stay?) { (@before?.stay(), @after?.stay()) }

fn PaintingChange.sales(self) -> (Sale?, Sale?) { (@before?.sale(), @after?.sale()) }

// The day on which a member saw the painting, if that's what this change records.
fn PaintingChange.sighting(self) -> Date? {
  if @is_by_member { day_seen(@entry) } else { none }
}

pub fn PaintingChange.respects_painter(self) -> Bool {
  if @is_by_painter { return true }
  (some(earlier), some(later)) = @stays() else return false
  @before?.details == @after?.details
    and @before?.photo == @after?.photo
    and earlier.venue_id == later.venue_id
    and earlier.left_on == later.left_on
}

pub fn PaintingChange.keeps_title_readable(self) -> Bool {
  later = @after else return true
  @before?.details.title == later.details.title or not has_control_character(later.details.title)
}

pub fn PaintingChange.keeps_days_unseen(self) -> Bool {
  match @stays() {
    (some(earlier), some(later)) =>
      later.last_seen == max(earlier.last_seen, @sighting() else earlier.last_seen)
    else => @is_by_member  // `State.rules` has a rule of its own for where a stay's days start.
  }
}

pub fn PaintingChange.keeps_accounts_apart(self) -> Bool {
  (earlier, some(later)) = @stays() else return true
  (later.venue_word == earlier?.venue_word or @speaks_for == later.venue_id)
    and (later.member_word == earlier?.member_word or @is_by_member)
}

// A member can see that a work isn't there, but not that it was sold.
pub fn PaintingChange.leaves_sold_to_venue(self) -> Bool {
  @entry?.event is not some(:observed(:sold(_)))
}

// A contradiction is between these two accounts, so each has to be its side's latest report.
pub fn PaintingChange.keeps_latest_accounts(self) -> Bool {
  (earlier, some(later)) = @stays() else return true
  var venue_word = earlier?.venue_word, member_word = earlier?.member_word
  if @entry is some(Entry { event, day, recorded_on, author_id, .. }) {
    if event is :confirmed(spot) { venue_word = Report { spot, day, author_id } }
    is_outdated = member_word is some(newest) and newest.day > day
    hides_loss = member_word is some(Report { spot: :gone, day: loss_day, .. })
      and day_seen(@entry) == loss_day
      and recorded_on > day
    if event is :observed(spot) and not is_outdated and not hides_loss {
      member_word = Report { spot, day, author_id }
    }
  }

  later.venue_word == venue_word and later.member_word == member_word
}

// The day on which the painting was reported missing or sold, if that's what this change records,
// and no later sighting or closing has answered it. `closed_on` is the stay's latest closing.
fn PaintingChange.open_report(self, closed_on: Date?) -> Date? {
  Entry { event, day, .. } = try @entry
  is_answered = (@after?.stay() is some(current) and day < current.last_seen)
    or (closed_on is some(closing) and day < closing)
  match event {
    :confirmed(:gone | :sold(_)) => day
    :observed(:gone) if not is_answered => day
    else => none
  }
}

pub fn PaintingChange.raises_flag(self, closed_on: Date?) -> Bool {
  day = @open_report(closed_on) else return true
  @after?.stay()?.flag is some(flag) and flag.last_reported >= day
}

pub fn PaintingChange.flags_only_news(self, closed_on: Date?) -> Bool {
  (earlier, later) = @stays()
  flag = later?.flag else return true
  day = @open_report(closed_on) else return earlier?.flag == flag
  flag.first_reported == min(day, earlier?.flag?.first_reported else day)
    and flag.last_reported == max(day, earlier?.flag?.last_reported else day)
}

pub fn PaintingChange.keeps_flag(self) -> Bool {
  (earlier, later) = @stays()
  flag = earlier?.flag else return true
  if later?.flag is some(kept) { return kept.last_reported >= flag.last_reported }

  is_found = @sighting() is some(day)
    and (day > flag.last_reported or (day == flag.last_reported and @entry?.recorded_on == day))
  is_closed = @is_by_painter and @entry?.event is some(:settled(_))
  is_found or is_closed
}

pub fn PaintingChange.agrees_on_venue(self) -> Bool {
  (earlier, later) = @stays()
  (was_at, is_at) = (earlier?.venue_id, later?.venue_id)
  entry = @entry else return was_at == is_at
  match entry.event {
    :left => was_at is none and entry.venue_id == is_at and later?.left_on == entry.day
    :settled(:returned | :sold | :lost) => entry.venue_id == was_at and is_at is none
    :confirmed(_) | :observed(_) | :settled(:accounted_for) =>
      is_at is not none and entry.venue_id == is_at and was_at == is_at
    // The change may have sold it too. `begins_sale_as_told` then has that come first.
    :credited(_, _) | :taken_back(_, _) | :corrected => entry.venue_id is none and is_at is none
  }
}

pub fn PaintingChange.leaves_sale_to_painter(self) -> Bool {
  (earlier, later) = @sales()
  @is_by_painter or earlier == later
}

pub fn PaintingChange.agrees_on_sale(self) -> Bool {
  (earlier, later) = @sales()
  entry = @entry else return earlier == later
  match entry.event {
    :settled(:sold) => earlier is none
      and entry.venue_id == later?.venue_id
      and entry.terms == later?.terms
      and entry.day == (later?.day else entry.day)
    :settled(:returned) => later is none and (earlier?.paid() else 0) == 0
    :credited(kind, sum) => @adds_to_sale(kind, sum.amount, sum.currency)
    :taken_back(kind, sum) => @adds_to_sale(kind, -Int(sum.amount), sum.currency)
    :corrected => earlier is some(was)
      and later is some(sale)
      and was.terms != sale.terms
      and entry.terms == sale.terms
      and was.credits == sale.credits
    else => earlier == later
  }
}

// Whether all that has changed in the sale is its total of that kind, and by just that amount.
fn PaintingChange.adds_to_sale(self, kind: CreditKind, amount: Int, currency: Currency) -> Bool {
  (before, some(later)) = @sales() else return false
  is_same_sale = before is none
    or (before?.venue_id == later.venue_id
      and before?.terms == later.terms
      and before?.day == later.day)
  paid = later.paid() - (before?.paid() else 0)
  written_off = later.written_off() - (before?.written_off() else 0)
  is_same_sale
    and later.terms.currency == currency
    and (paid, written_off) == if kind is :payment { (amount, 0) } else { (0, amount) }
}

// Lists of sales are in order of `day`, and then of `recorded_at`.
pub fn PaintingChange.keeps_sale_in_place(self) -> Bool {
  (some(earlier), some(later)) = @sales() else return true
  (earlier.venue_id, earlier.day, earlier.recorded_at)
    == (later.venue_id, later.day, later.recorded_at)
}

// A credit has no currency of its own, so 4,000 gourdes would count as 4,000 dollars.
pub fn PaintingChange.keeps_currency_of_credits(self) -> Bool {
  (some(earlier), some(later)) = @sales() else return true
  earlier.terms.currency == later.terms.currency
    or (earlier.paid(), earlier.written_off()) == (0, 0)
}

// `next` is the change's second entry, which is the payment if the sale was already paid.
pub fn PaintingChange.begins_sale_as_told(self, next: Entry?) -> Bool {
  (none, some(sale)) = @sales() else return true
  paid: Int = if next?.event is some(:credited(:payment, sum)) { sum.amount } else { 0 }
  @entry?.event == :settled(:sold) and sale.paid() == paid and sale.written_off() == 0
}

// The stay that a change begins, or gives another venue or first day.
pub fn begun_stay(before: Painting?, after: Painting?) -> Stay? {
  (earlier, later) = (before?.stay(), try after?.stay())
  if earlier?.venue_id == later.venue_id and earlier?.left_on == later.left_on { return none }
  later
}

// Whether a stay may begin after this entry has been recorded.
pub fn may_follow(stay: Stay, entry: Entry) -> Bool {
  entry.event is not :observed(:on_wall | :in_storage)
    or entry.venue_id == stay.venue_id
    or entry.day <= stay.left_on
}

// The day on which a member's visit saw the painting, if that's what this entry says.
pub fn day_seen(entry: Entry?) -> Date? {
  if entry?.event is some(:observed(:on_wall | :in_storage)) { entry?.day } else { none }
}

// `keeps_flag` goes by both of these days, so a false one could clear a flag.
pub fn is_truly_dated(entry: Entry, today: Date) -> Bool {
  entry.recorded_on == today and entry.day <= today
}
