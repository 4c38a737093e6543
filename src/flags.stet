// Reading a flag. A stay only says that its work is flagged, so it takes the history to tell since
// when, and whether the work is missing or a reported sale.
import time { Date }
import ./access { Member }
import ./money { Money }
import ./painting { Entry }
import ./rules { closing_of }
import ./state { State }
import ./stay { Flag, Report, Stay }

// With a `sale` it's a reported sale, and otherwise the work is missing.
pub data ShownFlag { since: Date, last_reported: Date, sale: Money? }

// Returns none unless the work is flagged.
pub fn show(db: State, member: Member, id: Text, stay: Stay) -> ShownFlag? {
  flag = try stay.flag

  // Few flags are over a "sold", and the others needn't pay for reading a history.
  is_said_sold = stay.venue_word?.spot is some(:sold(_))
  ShownFlag {
    since: flagged_since(db, member, id, flag, stay.last_seen),
    last_reported: flag.last_reported,
    sale: if is_said_sold { reported_sale(stay, access.history(db, member, id)) } else { none },
  }
}

// The day of the first report that no sighting or closing has answered.
fn flagged_since(db: State, member: Member, id: Text, flag: Flag, last_seen: Date) -> Date {
  if last_seen <= flag.first_reported { return flag.first_reported }

  // No report is that late only if the server's clock has been set back, or if an earlier release
  // raised the flag for one from before the closing.
  current_matter(db, member, id).first_report(earliest: last_seen) else flag.last_reported
}

// What has happened in a work's stay since its painter last marked it as accounted for. That was on
// `closed_on`, and if they never did, the matter goes back to the leaving.
pub data Matter { closed_on: Date?, entries: List<Entry> }

pub fn current_matter(db: State, member: Member, id: Text) -> Matter {
  claim result.closed_on == closing_of(db, id)

  var entries = List<Entry>()
  for number in reverse 0..db.history.count_under(id) {
    entry = access.entry(db, member, id, number) else continue
    if entry.event is :left { return Matter { closed_on: none, entries } }
    if entry.event is :settled(:accounted_for) { return Matter { closed_on: entry.day, entries } }
    entries.push(entry)
  }

  Matter { closed_on: none, entries }
}

// A "not found" from before the closing is no part of the matter, whenever it was recorded.
fn Matter.first_report(self, earliest: Date) -> Date? {
  @entries
    .filter(it => match it.event {
      :confirmed(:gone | :sold(_)) => true
      :observed(:gone) => it.day >= (@closed_on else it.day)
      else => false
    })
    .map(it => it.day)
    .filter(day => day >= earliest)
    .min()
}

// The price, if the work is flagged over a "sold" that no sighting or closing has answered. The
// entries are in the order that they were recorded.
pub fn reported_sale(stay: Stay, entries: [Entry]) -> Money? {
  claim if stay.flag is not none and stay.venue_word is some(word) and word.spot is :sold(price) {
    is_answered = stay.last_seen > word.day
      or any number in 0..entries.size { answers_last_word(entries, number, word.day) }
    if is_answered { result is none } else { result == price }
  } else {
    result is none
  }

  (some(_), some(Report { spot: :sold(price), day, .. })) =
    (stay.flag, stay.venue_word) else return none
  if stay.last_seen > day { return none }

  // Within one day, only the history's order tells which came first.
  last_word = entries.find_last_where(it => it.event is :confirmed(_)) else -1
  is_answered = entries[last_word + 1..].any(it => {
    is_sighting = it.event is :observed(:on_wall | :in_storage)
    it.event is :settled(_) or (is_sighting and it.day == day and it.recorded_on == day)
  })

  if is_answered { none } else { price }
}

// The venue last spoke on `day`. This entry came after that, and is a closing, or a sighting that
// was made and recorded that day.
spec fn answers_last_word(entries: [Entry], number: Int, day: Date) -> Bool {
  (every later in number..entries.size { entries[later].event is not :confirmed(_) })
    and match entries[number].event {
      :settled(_) => true
      :observed(:on_wall | :in_storage) =>
        entries[number].day == day and entries[number].recorded_on == day
      else => false
    }
}
