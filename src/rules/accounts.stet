// The rules about the two accounts of a work, which are its venue's and the members'.
part of rules

pub fn about_accounts(before: State, after: State, edit tx: Tx) {
  kept_apart = tx.keeps_rule(
    "only its contact speaks for a venue, and only a member for the cooperative",
    all_paintings(before, after, tx, change => change.keeps_accounts_apart()),
  )
  proved require kept_apart

  kept_latest = tx.keeps_rule(
    "an account of a work only changes to the latest report from that side",
    all_paintings(before, after, tx, change => change.keeps_latest_accounts()),
  )
  proved require kept_latest

  took_report = tx.keeps_rule(
    "the latest report becomes its side's account",
    all_entries(before, after, tx, change => change.keeps_latest_accounts()),
  )
  proved require took_report

  only_venue_says_sold = tx.keeps_rule(
    "a member's visit never reports a sale",
    all_entries(before, after, tx, change => change.leaves_sold_to_venue()),
  )
  proved require only_venue_says_sold
}

pub fn PaintingChange.keeps_accounts_apart(self) -> Bool {
  (earlier, some(later)) = @stays() else return true
  (later.venue_word == earlier?.venue_word or @speaks_for == later.venue_id)
    and (later.member_word == earlier?.member_word or @is_by_member)
}

// A contradiction is between these two accounts, so each has to be its side's latest report.
pub fn PaintingChange.keeps_latest_accounts(self) -> Bool {
  (earlier, some(later)) = @stays() else return true
  var venue_word = earlier?.venue_word, member_word = earlier?.member_word
  if @entry is some(Entry { event, day, recorded_on, author_id, .. }) {
    if event is :confirmed(spot) { venue_word = Report { spot, day, author_id } }
    is_outdated = member_word is some(newest) and newest.day > day
    hides_loss = member_word is some(Report { spot: :gone, day: loss_day, .. })
      and day_seen(@entry) == loss_day
      and recorded_on > day
    if event is :observed(spot) and not is_outdated and not hides_loss {
      member_word = Report { spot, day, author_id }
    }
  }

  later.venue_word == venue_word and later.member_word == member_word
}

// A member can see that a work isn't there, but not that it was sold.
pub fn PaintingChange.leaves_sold_to_venue(self) -> Bool {
  @entry?.event is not some(:observed(:sold(_)))
}
