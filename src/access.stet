// Who may see and do what. Queries and mutations get their rows from these functions, and don't
// test the user themselves.
import calls
import server/backend { User }
import ./roles
import ./state { State }
import ./venue { Venue }

// Someone who belongs to the cooperative. Only `member` makes one, so an export can't skip the
// test.
pub check Member { pub readonly id: Text }

pub fn member(user: User) -> Member {
  claim succeeds == roles.is_member(user.role)

  if not roles.is_member(user.role) {
    fail calls.forbidden("That's only for members of the cooperative.")
  }

  Member { id: user.id }
}

pub fn venues(db: State, _member: Member) -> List<(Text, Venue)> { db.venues.all().to_list() }
