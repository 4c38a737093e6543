// A visit that hasn't been saved yet. The screen starts afresh once it is.
import json { Json }
import locale
import time { Date }
import ../../src/visits { Checklist }
import ../../src/works { Revision }
import ./sheet { Listed, Sheet }

// A checklist may be opened the night before a visit, and saved the morning after it. So the visit
// goes by how things stood at its first answer.
pub data Start { day: Date, flags: List<Revision> }

// It has a `start` just while some work on the list is answered.
pub data Visit { sheet: Sheet = Sheet {}, typed_day: Date? = none, start: Start? = none }

pub Visit is Json

pub fn Visit.day(self, works: [Listed], today: Date) -> Date {
  if @typed_day is some(typed) { return typed }
  start = @start else return today

  // Taking an answer back leaves the day as it is. But one that has gone with its stay may be from
  // long before the rest, so then the first that's left dates the visit.
  if not @sheet.has_lapsed_answer(works) { return start.day }
  day_at(@sheet.first_answered_at(works) else return today, start.day)
}

// Call this when the list gets its first answer or loses its last, and when it has no works left.
pub fn Visit.follow(edit self, works: [Listed], list: Checklist, now: Moment) {
  if works.is_empty() {
    @end()
  } else if @sheet.count_answered(works) == 0 {
    @start = none
  } else if @start is none {
    @start = Start { day: day_at(now, list.today), flags: list.flags }
  }
}

// These answers were saved, though no reply said so.
pub fn Visit.take_off(edit self, ids: [Int], works: [Listed]) {
  @sheet.take_off(ids)
  if @sheet.count_answered(works) == 0 { @end() }
}

// The member is being told that the flags have changed, so their next press goes through.
pub fn Visit.accept_flags(edit self, flags: List<Revision>) {
  if edit @start is some(start) { start.flags = flags }
}

// A day that was typed for one visit isn't the next one's.
fn Visit.end(edit self) { (@typed_day, @start) = (none, none) }

// With no signal, the server's last word on the day may be out of date.
fn day_at(moment: Moment, last_heard: Date) -> Date {
  max(last_heard, locale.local_date(moment, "America/Port-au-Prince") else last_heard)
}
