// What painters do with their own works.
import calls { Edit, Seen }
import time { Date }
import server/backend { Tx, User }
import server/private_rows { Private }
import ./access { Member }
import ./haiti
import ./history
import ./painting { Details, Entry, Note, Outcome, Painting, Work, has_control_character }
import ./rules { is_last_seen, may_follow }
import ./state { State, opened }
import ./stay { Stay }
import ./works { Revision }

// This catches a mistyped year, which would put its venue first for every visit.
const earliest_year = 1990

export mutation add(user: User, edit db: State, edit tx: Tx, details: Details) -> Text {
  member = access.member(user)
  check_readable(details.title)
  id = tx.new_id()
  db.paintings.insert(id, Private(member.id, Painting { details }))
  id
}

export mutation describe(user: User, edit db: State, id: Text, change: Edit<Details>) -> Details {
  var painting = access.own_painting(db, user, id)
  details = change.over(painting.details)
  if details.title != painting.details.title { check_readable(details.title) }
  painting.details = details
  db.paintings.put(id, Private(user.id, painting))
  painting.details
}

fn check_readable(title: Str) {
  if has_control_character(title) {
    fail calls.invalid(
      "A title can't have line breaks, tabs or other control characters.",
      field: "title",
    )
  }
}

export mutation remove(user: User, edit db: State, id: Text) {
  painting = access.own_painting(db, user, id)
  if painting.whereabouts is not :with_painter or db.history.count_under(id) > 0 {
    fail calls.invalid("A work that has a history stays on record.")
  }

  db.paintings.remove(id)
}

export mutation leave(
  user: User,
  edit db: State,
  edit tx: Tx,
  id: Text,
  venue_id: Text,
  day: Date,
  note: Note = "",
) {
  var painting = access.own_painting(db, user, id)
  if painting.whereabouts is not :with_painter {
    fail calls.invalid("This work isn't with you. Mark it as back with you first.")
  }

  if not db.venues.has(venue_id) { fail calls.invalid("Choose a venue.", field: "venue_id") }
  if day.year < earliest_year {
    fail calls.invalid("That's too long ago. Check the year.", field: "day")
  }

  today = haiti.today(tx.now)
  haiti.check_has_come(day, today)
  member = access.member(user)
  last_seen = day_last_seen(db, member, id, day)
  stay = Stay { ..Stay(venue_id, day), id: tx.new_id(), last_seen }
  check_not_seen_elsewhere(db, member, id, stay)

  painting.whereabouts = :at_venue(stay)
  entry = Entry { event: :left, day, recorded_on: today, author_id: user.id, venue_id, note }
  history.record(edit db, Work { id, painter_id: user.id, painting }, entry)
}

// A work may be left again, with an earlier day, at a venue where a member has seen it since.
fn day_last_seen(db: State, member: Member, id: Text, left_on: Date) -> Date {
  claim is_last_seen(db, id, left_on, result)

  sighting = history.last_sighting(access.history(db, member, id)) else return left_on
  max(left_on, sighting.day)
}

fn check_not_seen_elsewhere(db: State, member: Member, id: Text, stay: Stay) {
  claim every number: Int {
    if succeeds and opened(db.history.row((id, number))) is some(entry) { may_follow(stay, entry) }
  }

  entries = access.history(db, member, id)
  sighting = history.last_sighting_elsewhere(entries, stay.venue_id) else return
  if stay.left_on < sighting.day {
    fail calls.invalid(
      `A member saw this work at {venue} on {day}. Choose that day or a later one.`,
      field: "day",
    )
      .with_value("venue", history.show(db, member, sighting).venue)
      .with_value("day", "{sighting.day}")
      .with_code("seen_elsewhere:{sighting.day}")  // so that the page can put the day in words
  }
}

export mutation settle(
  user: User,
  edit db: State,
  edit tx: Tx,
  seen: Seen<Revision>,
  outcome: Outcome,
  note: Note = "",
) {
  var work = own_work(db, user, seen)
  if work.painting.whereabouts.needs_terms(outcome) {
    fail calls.invalid("A sale at a venue needs a price, a currency and a commission.")
  }

  if outcome is :returned and work.painting.sale() is some(sale) and sale.paid() > 0 {
    fail calls.invalid("A payment for this sale stands. Take it back first.")
  }

  venue_id = work.painting.stay()?.venue_id
  entry = Entry { ..history.new_entry(tx, :settled(outcome), note), venue_id }
  work.painting.whereabouts = work.painting.whereabouts.settled(outcome) else fail does_not_fit()
  history.record(edit db, work, entry)
}

// `seen` keeps a painter from closing a matter over a report that they haven't read, and from
// recording the same money on two screens.
pub fn own_work(db: State, user: User, seen: Seen<Revision>) -> Work {
  id = seen.value.painting_id
  painting = access.own_painting(db, user, id)
  seen.check_unchanged(Revision(db, id))
  Work { id, painter_id: user.id, painting }
}

pub fn does_not_fit() -> calls.CallError {
  calls.invalid("That doesn't fit where this work is now.")
}
