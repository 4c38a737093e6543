// The rules about whose a work is, and who describes it.
part of rules

pub fn about_works(before: State, after: State, edit tx: Tx) {
  same_painter = after.paintings.all_changes(before.paintings, (_, earlier, later) => {
    earlier is none or later is none or earlier?.owner == later?.owner
  })

  kept_owner = tx.keeps_rule("a work never passes to another painter", same_painter)
  proved require kept_owner

  kept_painter = tx.keeps_rule(
    "only its painter describes a work, or moves it",
    all_paintings(before, after, tx, change => change.respects_painter()),
  )
  proved require kept_painter

  kept_title = tx.keeps_rule(
    "no work is given a title that has a control character",
    all_paintings(before, after, tx, change => change.keeps_title_readable()),
  )
  proved require kept_title
}

pub fn PaintingChange.respects_painter(self) -> Bool {
  if @is_by_painter { return true }
  (some(earlier), some(later)) = @stays() else return false
  @before?.details == @after?.details
    and @before?.photo == @after?.photo
    and earlier.venue_id == later.venue_id
    and earlier.left_on == later.left_on
}

pub fn PaintingChange.keeps_title_readable(self) -> Bool {
  later = @after else return true
  @before?.details.title == later.details.title or not has_control_character(later.details.title)
}
