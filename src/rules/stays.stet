// The rules about coming to a venue and going from one, and about the days unseen in between.
part of rules

pub fn about_stays(before: State, after: State, edit tx: Tx) {
  kept_days = tx.keeps_rule(
    "only a member's sighting resets the days unseen",
    all_paintings(before, after, tx, change => change.keeps_days_unseen()),
  )
  proved require kept_days

  follows_sightings = after.paintings.all_changes(before.paintings, (id, earlier, later) => {
    stay = begun_stay(opened(earlier), opened(later)) else return true
    may_begin(before, id, stay)
  })

  kept_sightings = tx.keeps_rule(
    "a work isn't left on a day before a member saw it at another venue",
    follows_sightings,
  )
  proved require kept_sightings

  starts_days = after.paintings.all_changes(before.paintings, (id, earlier, later) => {
    stay = begun_stay(opened(earlier), opened(later)) else return true
    is_last_seen_right(before, id, stay)
  })

  started_days = tx.keeps_rule(
    "a stay's days start at its leaving, or at a member's last sighting if that's later",
    starts_days,
  )
  proved require started_days

  recorded_move = tx.keeps_rule(
    "a work only comes to a venue, or goes from one, as its history says",
    all_paintings(before, after, tx, change => change.agrees_on_venue()),
  )
  proved require recorded_move

  kept_venue = tx.keeps_rule(
    "an entry belongs to where its work is",
    all_entries(before, after, tx, change => change.agrees_on_venue()),
  )
  proved require kept_venue
}

pub fn PaintingChange.keeps_days_unseen(self) -> Bool {
  match @stays() {
    (some(earlier), some(later)) =>
      later.last_seen == max(earlier.last_seen, @sighting() else earlier.last_seen)
    else => @is_by_member  // Where a stay's days start has a rule of its own.
  }
}

pub fn PaintingChange.agrees_on_venue(self) -> Bool {
  (earlier, later) = @stays()
  (was_at, is_at) = (earlier?.venue_id, later?.venue_id)
  entry = @entry else return was_at == is_at
  match entry.event {
    :left => was_at is none and entry.venue_id == is_at and later?.left_on == entry.day
    :settled(:returned | :sold | :lost) => entry.venue_id == was_at and is_at is none
    :confirmed(_) | :observed(_) | :settled(:accounted_for) =>
      is_at is not none and entry.venue_id == is_at and was_at == is_at
    // The change may have sold it too. `begins_sale_as_told` then has that come first.
    :credited(_, _) | :taken_back(_, _) | :corrected => entry.venue_id is none and is_at is none
  }
}

// The stay that a change begins, or gives another venue or first day.
pub fn begun_stay(before: Painting?, after: Painting?) -> Stay? {
  (earlier, later) = (before?.stay(), try after?.stay())
  if earlier?.venue_id == later.venue_id and earlier?.left_on == later.left_on { return none }
  later
}

// Whether everything in a painting's history allows this stay.
fn may_begin(db: State, painting_id: Text, stay: Stay) -> Bool {
  claim result == every number: Int {
    if opened(db.history.row((painting_id, number))) is some(entry) { may_follow(stay, entry) }
  }

  keys = db.history.all().under(painting_id).keys()
  keys.all(key => opened(db.history.get(key)) is some(entry) and may_follow(stay, entry))
}

// Whether a stay may begin after this entry has been recorded.
pub fn may_follow(stay: Stay, entry: Entry) -> Bool {
  entry.event is not :observed(:on_wall | :in_storage)
    or entry.venue_id == stay.venue_id
    or entry.day <= stay.left_on
}

// Whether `day` is the latest of `left_on` and the sightings in a painting's history.
pub spec fn is_last_seen(db: State, painting_id: Text, left_on: Date, day: Date) -> Bool {
  opaque

  left_on <= day
    and (every number: Int {
      if day_seen(opened(db.history.row((painting_id, number)))) is some(seen) { seen <= day }
    })
    and (left_on == day or any key: (Text, Int) {
      key.0 == painting_id and day_seen(opened(db.history.row(key))) == day
    })
}

fn is_last_seen_right(db: State, painting_id: Text, stay: Stay) -> Bool {
  claim result == is_last_seen(db, painting_id, stay.left_on, stay.last_seen)

  days = days_seen(db, painting_id)
  stay.left_on <= stay.last_seen
    and days.all(day => day <= stay.last_seen)
    and (stay.left_on == stay.last_seen or days.has(stay.last_seen))
}

fn days_seen(db: State, painting_id: Text) -> List<Date> {
  claim every number: Int {
    if day_seen(opened(db.history.row((painting_id, number)))) is some(day) { result.has(day) }
  }

  claim every day in result {
    any key: (Text, Int) {
      key.0 == painting_id and day_seen(opened(db.history.row(key))) == day
    }
  }

  db.history.all()
    .under(painting_id)
    .keys()
    .filter_map(key => day_seen(opened(db.history.get(key))))
}
