// Reading a flag. A stay only says that its work is flagged, so it takes the history to tell since
// when, and whether the work is missing or a reported sale.
import time { Date }
import ./access { Member }
import ./money { Money }
import ./painting { Entry, Event }
import ./rules { closing_of }
import ./state { State }
import ./stay { Flag, Report, Stay }

// With a `sale` it's a reported sale, and otherwise the work is missing.
pub data ShownFlag { since: Date, last_reported: Date, sale: Money? }

// Returns none unless the work is flagged.
pub fn show(db: State, member: Member, id: Text, stay: Stay) -> ShownFlag? {
  flag = try stay.flag

  // Few flags are over a "sold", and the others needn't pay for reading a history.
  is_said_sold = stay.venue_word?.spot is some(:sold(_))
  ShownFlag {
    since: flagged_since(db, member, id, flag, stay.last_seen),
    last_reported: flag.last_reported,
    sale: if is_said_sold { reported_sale(stay, access.history(db, member, id)) } else { none },
  }
}

// The day of the first report that no sighting or closing has answered.
fn flagged_since(db: State, member: Member, id: Text, flag: Flag, last_seen: Date) -> Date {
  if last_seen <= flag.first_reported { return flag.first_reported }

  // No report is that late only if the server's clock has been set back, or if an earlier release
  // raised the flag for one from before the closing.
  first_open_report(access.history(db, member, id), earliest: last_seen) else flag.last_reported
}

// A "not found" from before the closing is no part of the matter, whenever it was recorded.
fn first_open_report(entries: [Entry], earliest: Date) -> Date? {
  matter = current_matter(entries.size, number => (entries[number].event, entries[number].day))
  entries[matter.first_entry..]
    .filter(
      it => it.day >= earliest and match it.event {
        :confirmed(:gone | :sold(_)) => true
        :observed(:gone) => it.day >= (matter.closed_on else it.day)
        else => false
      }
    )
    .map(it => it.day)
    .min()
}

// The day on which its painter last marked a work as accounted for, since they left it.
pub fn last_closing(db: State, member: Member, id: Text) -> Date? {
  claim result == closing_of(db, id)

  current_matter(db.history.count_under(id), number => {
    entry = try access.entry(db, member, id, number)
    (entry.event, entry.day)
  }).closed_on
}

// The end of a history, from just after the stay's last closing, or else from just after its
// leaving.
data Matter { first_entry: Int, closed_on: Date? }

// This reads back from the end, so that a visit needn't load a whole history.
inline fn current_matter(entry_count: Int, event_at: fn(Int) -> (Event, Date)?) -> Matter {
  for number in reverse 0..entry_count {
    (event, day) = event_at(number) else continue
    if event is :left { return Matter { first_entry: number + 1, closed_on: none } }
    if event is :settled(:accounted_for) {
      return Matter { first_entry: number + 1, closed_on: day }
    }
  }

  Matter { first_entry: 0, closed_on: none }
}

// The price, if the work is flagged over a "sold" that no sighting or closing has answered. The
// entries are in the order that they were recorded.
pub fn reported_sale(stay: Stay, entries: [Entry]) -> Money? {
  claim if stay.flag is not none and stay.venue_word is some(word) and word.spot is :sold(price) {
    is_answered = stay.last_seen > word.day
      or any number in 0..entries.size { answers_last_word(entries, number, word.day) }
    if is_answered { result is none } else { result == price }
  } else {
    result is none
  }

  (some(_), some(Report { spot: :sold(price), day, .. })) =
    (stay.flag, stay.venue_word) else return none
  if stay.last_seen > day { return none }

  // Within one day, only the history's order tells which came first.
  last_word = entries.find_last_where(it => it.event is :confirmed(_)) else -1
  is_answered = entries[last_word + 1..].any(it => {
    is_sighting = it.event is :observed(:on_wall | :in_storage)
    it.event is :settled(_) or (is_sighting and it.day == day and it.recorded_on == day)
  })

  if is_answered { none } else { price }
}

// The venue last spoke on `day`. This entry came after that, and is a closing, or a sighting that
// was made and recorded that day.
spec fn answers_last_word(entries: [Entry], number: Int, day: Date) -> Bool {
  (every later in number..entries.size { entries[later].event is not :confirmed(_) })
    and match entries[number].event {
      :settled(_) => true
      :observed(:on_wall | :in_storage) =>
        entries[number].day == day and entries[number].recorded_on == day
      else => false
    }
}
