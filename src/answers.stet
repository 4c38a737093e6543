// What someone says after going round a venue, whether they're its contact or a member.
import calls
import time { Date }
import server/backend { User }
import ./access
import ./painting { Event, Note }
import ./placement
import ./state { State, entry_count, opened }
import ./stay { Spot, Stay }

// The page picks `id` at random as the answer is given, and keeps it through a reload.
pub data Answer { id: Int, painting_id: Text, stay_id: Text, spot: Spot, note: Note = "" }

// Which of these answers of the user's have been saved. A page asks when it has had no reply.
export query saved(user: User, db: State, ids: List<Int>) -> List<Int> {
  claim succeeds and result == ids.filter(id => db.receipts.row((user.id, id)) is not none)

  ids.filter(id => access.has_receipt(db, user, id))
}

// Refuses answers that have been saved before, and otherwise notes that these now are.
pub fn take_once(edit db: State, user: User, given: [Answer]) {
  claim succeeds == are_new(old db, user, given)
  claim if fails refusal { refusal == saved_before() }
  claim if succeeds { are_receipted(old db, db, user, given) }

  if given.any(it => access.has_receipt(db, user, it.id)) { fail saved_before() }
  for answer in given { db.receipts.put((user.id, answer.id), ()) }
}

pub fn saved_before() -> calls.CallError {
  calls.invalid("Some of those answers had already been saved. Check the list, and try again.")
}

pub spec fn are_new(db: State, user: User, given: [Answer]) -> Bool {
  opaque

  every it in given { db.receipts.row((user.id, it.id)) is none }
}

// There's a new receipt for each of these answers, and for nothing else.
pub spec fn are_receipted(before: State, after: State, user: User, given: [Answer]) -> Bool {
  opaque

  every key: (Text, Int) {
    (after.receipts.row(key) is not none)
      == (before.receipts.row(key) is not none or given.any(it => key == (user.id, it.id)))
  }
}

pub fn check_any(given: [Answer]) {
  if given.is_empty() { fail none_given() }
}

pub fn none_given() -> calls.CallError { calls.invalid("Say where at least one work is.") }

pub fn given_twice() -> calls.CallError { calls.invalid("Give just one answer for each work.") }

pub fn Answer.check_is_for(self, stay: Stay) {
  if stay.id != @stay_id { fail stay_has_ended() }
}

pub fn stay_has_ended() -> calls.CallError {
  calls.invalid(
    "One of those works was taken away, and has been left here again. Check the list, and try again."
  )
}

// Whether the work is at the venue, and still in the stay that this answer was given for.
pub spec fn Answer.is_current(self, db: State, venue_id: Text) -> Bool {
  placement.work_at(db, venue_id, @painting_id) is some(work) and work.stay.id == @stay_id
}

// Whether the first `count` answers are current, and are for different works.
pub spec fn are_fair(db: State, venue_id: Text, answers: [Answer], count: Int) -> Bool {
  opaque

  every j in 0..min(count, answers.size) {
    answers[j].is_current(db, venue_id)
      and every i in 0..j { answers[i].painting_id != answers[j].painting_id }
  }
}

// Whether that's what a contact is told of the first answer that isn't fair.
pub spec fn is_first_refusal(
  db: State,
  venue_id: Text,
  answers: [Answer],
  refusal: calls.CallError,
) -> Bool {
  any at in 0..answers.size {
    are_fair(db, venue_id, answers, at)
      and not are_fair(db, venue_id, answers, at + 1)
      and refusal
        == if placement.work_at(db, venue_id, answers[at].painting_id) is none {
          access.not_at_venue()
        } else if answers[..at].any(it => it.painting_id == answers[at].painting_id) {
          given_twice()
        } else {
          stay_has_ended()
        }
  }
}

// Whether this answer is the entry that its work's history has gained since `original`.
pub spec fn Answer.is_saved(self, event: Event, day: Date, original: State, db: State) -> Bool {
  number = entry_count(original, @painting_id)
  entry = opened(db.history.row((@painting_id, number))) else return false
  entry.event == event and entry.day == day and entry.note == @note
}
