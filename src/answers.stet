// What someone says after going round a venue, whether they're its contact or a member.
import calls
import ./painting { Note }
import ./placement
import ./state { State }
import ./stay { Spot }

pub data Answer { painting_id: Text, spot: Spot, note: Note = "" }

pub fn check_any(given: [Answer]) {
  if given.is_empty() { fail none_given() }
}

pub fn none_given() -> calls.CallError { calls.invalid("Say where at least one work is.") }

// Refuses a second answer for a painting. `original` is the State from before the first.
pub fn check_unanswered(original: State, db: State, id: Str) {
  if db.history.count_under(id) != original.history.count_under(id)
      or db.paintings.get(id) != original.paintings.get(id) {
    fail given_twice()
  }
}

pub fn given_twice() -> calls.CallError { calls.invalid("Give just one answer for each work.") }

// Whether the first `count` answers are for different works, which are all at the venue.
pub spec fn are_fair(db: State, venue_id: Text, answers: [Answer], count: Int) -> Bool {
  every j in 0..min(count, answers.size) {
    placement.work_at(db, venue_id, answers[j].painting_id) is not none
      and every i in 0..j { answers[i].painting_id != answers[j].painting_id }
  }
}
