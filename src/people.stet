// What coordinators do to other people's accounts. They can demote or disable each other, but
// nobody can change their own, so a coordinator is always left.
//
// Nothing here sets a password or an address, since whoever can do that can sign in as anyone, and
// read what's private to them. People choose their own passwords, by a link that's mailed to them.
import calls { Edit }
import server/backend { After, Staff, Tx }
import server/members
import server/password_reset
import ./account
import ./account { UserName }
import ./account_mail
import ./roles
import ./roles { Role }
import ./state { database, State }

// If the role went to whoever joined first, a stranger could take over a new server. If no
// coordinator can sign in, a new ADMIN_EMAIL adds another, who can then disable the old ones.
pub fn add_first_admin() {
  members.add_admin_from_env_with(
    "ADMIN_EMAIL",
    "ADMIN_PASSWORD",
    database,
    Role.coordinator.rank(),
    (draft, admin) => { draft.state.names.insert(admin.id, "Coordinator") },
  )
}

// Only a contact has a venue.
pub data Position { role: Role = :member, venue_id: Text? = none }

pub data Person {
  key id: Text,
  name: Text,
  email: Text,
  position: Position,
  venue_name: Text,
  is_invited: Bool,
  is_disabled: Bool,
  may_change: Bool,
}

export query list(staff: Staff) -> List<Person> {
  db = database.state()
  database.members().list().items.map(member => {
    venue_id = db.contacts.get(member.id)
    Person {
      id: member.id,
      name: account.name_of(db, member.id),
      email: member.name,
      position: Position { role: roles.with_rank(member.role), venue_id },
      venue_name: db.venues.get(venue_id else "")?.details.name else "",
      is_invited: member.invited,
      is_disabled: member.disabled,
      may_change: member.id != staff.id,
    }
  })
}

// Adds an account, and mails them a link. Until they've used it, inviting them again sends a new
// one. Checking the mail settings needs a port, which a transaction can't use. So this returns
// `After`, and Invitation's `save` is the transaction.
export mutation invite(
  _: Staff,
  name: UserName,
  email: Text,
  position: Position,
) -> After<Invitation, ()> {
  account_mail.check_can_send()
  After(Invitation { name, email, position })
}

data Invitation { name: UserName, email: Text, position: Position }

Invitation is backend.Change {
  fn save(self, staff: Staff, edit db: State, edit tx: Tx) {
    member = password_reset.invite(edit tx, @email, members.as_staff(staff), database)
    db.names.put(member.id, @name)
    appoint(staff, edit db, edit tx, member.id, @position)
  }
}

export mutation set_position(
  staff: Staff,
  edit db: State,
  edit tx: Tx,
  id: Text,
  change: Edit<Position>,
) -> Position {
  member = tx.members.get(id) else fail calls.not_found("That account has been removed.")
  wanted =
    change.over(Position { role: roles.with_rank(member.role), venue_id: db.contacts.get(id) })
  appoint(staff, edit db, edit tx, id, wanted)
  Position { role: wanted.role, venue_id: db.contacts.get(id) }
}

fn appoint(staff: Staff, edit db: State, edit tx: Tx, id: Str, position: Position) {
  members.set_role(edit tx, id, position.role.rank(), members.as_staff(staff), database)
  if position.role is not :contact { return db.contacts.remove(id) }

  // Only its painter can close a matter, and a contact couldn't.
  if db.paintings.count_by(it => it.painter, id) > 0 {
    fail calls.invalid("They have paintings here, so they can't become a venue's contact.")
  }

  venue_id = position.venue_id else ""
  if not db.venues.has(venue_id) { fail calls.invalid("Choose the venue that they speak for.") }
  db.contacts.put(id, venue_id)
}

// Removes someone who hasn't accepted, which ends their link and frees their address.
export mutation withdraw(staff: Staff, edit db: State, edit tx: Tx, id: Text) {
  members.withdraw_invitation(edit tx, id, members.as_staff(staff), database)
  db.names.remove(id)
  db.contacts.remove(id)
}

// For someone who has left. They're signed out and can't sign in, and their rows stay.
export mutation set_disabled(
  staff: Staff,
  edit _db: State,
  edit tx: Tx,
  id: Text,
  is_disabled: Bool,
) {
  if is_disabled {
    members.disable(edit tx, id, members.as_staff(staff), database)
  } else {
    members.enable(edit tx, id, members.as_staff(staff), database)
  }
}
