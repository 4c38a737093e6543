// What someone says after going round a venue, whether they're its contact or a member.
import calls
import ./painting { Note }
import ./state { State }
import ./stay { Spot }

pub data Answer { painting_id: Text, spot: Spot, note: Note = "" }

pub fn check_any(given: [Answer]) {
  if given.is_empty() { fail calls.invalid("Say where at least one work is.") }
}

// Refuses a second answer for a painting. `original` is the State from before the first.
pub fn check_unanswered(original: State, db: State, id: Str) {
  if db.history.count_under(id) != original.history.count_under(id)
      or db.paintings.get(id) != original.paintings.get(id) {
    fail calls.invalid("Give just one answer for each work.")
  }
}
