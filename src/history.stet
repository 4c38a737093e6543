// Writing a painting's history, and reading it back.
import time { Date }
import server/private_rows { Private }
import ./access { Member }
import ./account
import ./painting { Entry, Event, Work }
import ./state { State }

// Saves a work as an event has left it, along with that event.
pub fn record(edit db: State, work: Work, entry: Entry) {
  db.history.insert((work.id, db.history.count_under(work.id)), Private(work.painter_id, entry))
  db.paintings.put(work.id, Private(work.painter_id, work.painting))
}

pub data ShownEntry {
  event: Event,
  day: Date,
  recorded_on: Date,
  author: Text,
  venue: Text,
  note: Text,
}

// Entries go by the day that they happened, and within a day by when they were recorded.
pub fn newest_first(db: State, member: Member, painting_id: Str) -> List<ShownEntry> {
  entries = access.history(db, member, painting_id).sorted_by(entry => entry.day).reversed()
  entries.map(entry => ShownEntry {
    event: entry.event,
    day: entry.day,
    recorded_on: entry.recorded_on,
    author: account.name_of(db, entry.author_id),
    venue: if entry.venue_id is some(id) { access.venue(db, member, id).details.name } else { "" },
    note: entry.note,
  })
}
