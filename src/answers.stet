// What someone says after going round a venue, whether they're its contact or a member.
import calls
import time { Date }
import ./painting { Event, Note }
import ./placement
import ./state { State, opened }
import ./stay { Spot }

pub data Answer { painting_id: Text, stay_id: Text, spot: Spot, note: Note = "" }

pub fn check_any(given: [Answer]) {
  if given.is_empty() { fail none_given() }
}

pub fn none_given() -> calls.CallError { calls.invalid("Say where at least one work is.") }

// Refuses a second answer for a painting. `original` is the State from before the first.
pub fn check_unanswered(original: State, db: State, id: Str) {
  if db.history.count_under(id) != original.history.count_under(id)
      or db.paintings.get(id) != original.paintings.get(id) {
    fail given_twice()
  }
}

pub fn given_twice() -> calls.CallError { calls.invalid("Give just one answer for each work.") }

pub fn stay_has_ended() -> calls.CallError {
  calls.invalid(
    "One of those works was taken away, and has been left here again. Check the list, and try again."
  )
}

// Whether the work is at the venue, and still in the stay that this answer was given for.
pub spec fn Answer.is_current(self, db: State, venue_id: Text) -> Bool {
  placement.work_at(db, venue_id, @painting_id) is some(work) and work.stay.id == @stay_id
}

// Whether the first `count` answers are current, and are for different works.
pub spec fn are_fair(db: State, venue_id: Text, answers: [Answer], count: Int) -> Bool {
  every j in 0..min(count, answers.size) {
    answers[j].is_current(db, venue_id)
      and every i in 0..j { answers[i].painting_id != answers[j].painting_id }
  }
}

// Whether this answer is the entry that its work's history has gained since `original`.
pub spec fn Answer.is_saved(self, event: Event, day: Date, original: State, db: State) -> Bool {
  number = original.history.count_under(@painting_id)
  entry = opened(db.history.row((@painting_id, number))) else return false
  entry.event == event and entry.day == day and entry.note == @note
}
