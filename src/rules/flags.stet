// The rules about raising a flag, and clearing one.
part of rules

pub fn about_flags(before: State, after: State, edit tx: Tx) {
  raised_flag = tx.keeps_rule(
    "a work that's reported missing is flagged",
    all_entries(before, after, tx, change => change.raises_flag(closing_for(before, change))),
  )
  proved require raised_flag

  kept_flag = tx.keeps_rule(
    "a work stays flagged until a member finds it or its painter closes the matter",
    all_paintings(before, after, tx, change => change.keeps_flag()),
  )
  proved require kept_flag

  only_news = tx.keeps_rule(
    "a flag and its days only come from reports that nothing has answered",
    all_paintings(before, after, tx, change => change.flags_only_news(closing_for(before, change))),
  )
  proved require only_news
}

pub fn PaintingChange.raises_flag(self, closed_on: Date?) -> Bool {
  day = @open_report(closed_on) else return true
  @after?.stay()?.flag is some(flag) and flag.last_reported >= day
}

pub fn PaintingChange.keeps_flag(self) -> Bool {
  (earlier, later) = @stays()
  flag = earlier?.flag else return true
  if later?.flag is some(kept) { return kept.last_reported >= flag.last_reported }

  is_found = @sighting() is some(day)
    and (day > flag.last_reported or (day == flag.last_reported and @entry?.recorded_on == day))
  is_closed = @is_by_painter and @entry?.event is some(:settled(_))
  is_found or is_closed
}

pub fn PaintingChange.flags_only_news(self, closed_on: Date?) -> Bool {
  (earlier, later) = @stays()
  flag = later?.flag else return true
  day = @open_report(closed_on) else return earlier?.flag == flag
  flag.first_reported == min(day, earlier?.flag?.first_reported else day)
    and flag.last_reported == max(day, earlier?.flag?.last_reported else day)
}

// The day on which the painting was reported missing or sold, if that's what this change records,
// and no later sighting or closing has answered it. `closed_on` is the stay's latest closing.
fn PaintingChange.open_report(self, closed_on: Date?) -> Date? {
  Entry { event, day, .. } = try @entry
  is_answered = (@after?.stay() is some(current) and day < current.last_seen)
    or (closed_on is some(closing) and day < closing)
  match event {
    :confirmed(:gone | :sold(_)) => day
    :observed(:gone) if not is_answered => day
    else => none
  }
}

// The day of the last closing since the painting was left.
pub spec fn closing_of(db: State, painting_id: Text) -> Date? {
  opaque

  closing_among(db, painting_id, entry_count(db, painting_id))
}

// The same, going by just the first `count` entries of its history.
pub spec fn closing_among(db: State, painting_id: Text, count: Int) -> Date? {
  if count <= 0 { return none }
  entry = opened(db.history.row((painting_id, count - 1)))
  if entry?.event == :left { return none }
  if entry?.event == :settled(:accounted_for) { return entry?.day }
  closing_among(db, painting_id, count - 1)
}

// Only a "not found" depends on the closing, so no other change pays for the search.
fn closing_for(db: State, change: PaintingChange) -> Date? {
  claim if change.entry?.event == :observed(:gone) { result == closing_of(db, change.id) }

  if change.entry?.event != :observed(:gone) { return none }
  for number in reverse 0..db.history.count_under(change.id) {
    entry = opened(db.history.get((change.id, number))) else continue
    if entry.event is :left { return none }
    if entry.event is :settled(:accounted_for) { return entry.day }
  }

  none
}
