// The rules about what's kept for good, which is each work's history and each answer's receipt.
part of rules

pub fn about_records(before: State, after: State, edit tx: Tx) {
  only_grows = after.history.all_changes(before.history, (_, earlier, later) => {
    earlier is none and opened(later)?.author_id == tx.user_id
  })

  kept_history = tx.keeps_rule("history is only added to, and in one's own name", only_grows)
  proved require kept_history

  today = haiti.today(tx.now)
  truly_dated = after.history.all_changes(before.history, (_, _, later) => {
    opened(later) is some(entry) and is_truly_dated(entry, today)
  })

  kept_dates = tx.keeps_rule("an entry is recorded today, and isn't about a later day", truly_dated)
  proved require kept_dates

  only_own_receipts = after.receipts.all_changes(before.receipts, (key, _, later) => {
    key.0 == tx.user_id and later is not none
  })

  kept_receipts =
    tx.keeps_rule("an answer's receipt is its giver's, and is kept for good", only_own_receipts)
  proved require kept_receipts
}

// `keeps_flag` goes by both of these days, so a false one could clear a flag.
pub fn is_truly_dated(entry: Entry, today: Date) -> Bool {
  entry.recorded_on == today and entry.day <= today
}
