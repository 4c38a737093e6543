// The rules about people's names, and who speaks for a venue.
part of rules

pub fn about_people(before: State, after: State, edit tx: Tx) {
  is_coordinator = tx.role >= Role.coordinator.rank()

  only_own_name =
    after.names.all_changes(before.names, (id, _, _) => id == tx.user_id or is_coordinator)
  kept_names = tx.keeps_rule("only a coordinator sets someone else's name", only_own_name)
  proved require kept_names

  by_coordinator = after.contacts.all_changes(before.contacts, (_, _, _) => is_coordinator)
  kept_contacts = tx.keeps_rule("only a coordinator says who speaks for a venue", by_coordinator)
  proved require kept_contacts
}
