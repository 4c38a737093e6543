// The rules about the directory of venues.
part of rules

pub fn about_venues(before: State, after: State, edit tx: Tx) {
  by_member = after.venues.all_changes(
    before.venues,
    (_, _, venue) => roles.is_member(tx.role) and venue is not none,
  )
  kept_venues = tx.keeps_rule("only members change a venue, and nobody removes one", by_member)
  proved require kept_venues

  no_new_twin = after.venues.all_new_values(
    before.venues,
    venue => venue.details.twin_key(),
    key => after.venues.count_by(it => it.name_in_town, key) <= 1,
  )
  kept_single = tx.keeps_rule("no venue becomes the twin of another", no_new_twin)
  proved require kept_single
}
