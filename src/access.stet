// Who may see and do what. Queries and mutations get their rows from these functions, and don't
// test the user themselves.
import calls
import server/backend { User }
import server/private_rows { Private }
import ./painting { Entry, Painting }
import ./roles
import ./state { State }
import ./venue { Venue }

// Someone who belongs to the cooperative. Only `member` makes one, so an export can't skip the
// test.
pub check Member { pub readonly id: Text }

pub fn member(user: User) -> Member {
  claim succeeds == roles.is_member(user.role)

  if not roles.is_member(user.role) {
    fail calls.forbidden("That's only for members of the cooperative.")
  }

  Member { id: user.id }
}

pub fn venues(db: State, _member: Member) -> List<(Text, Venue)> { db.venues.all().to_list() }

pub fn venue(db: State, _member: Member, id: Str) -> Venue {
  db.venues.get(id) else fail calls.not_found("There's no such venue.")
}

// A member may read every painter's rows, since they look for each other's works.
pub fn Member.open<T: Copy + Owned>(self, stored: Private<T>) -> T {
  stored.read(private_rows.read_as(stored.owner)) else panic("that Reader is its owner's")
}

// A painting, with the ids that it's saved under.
pub data Work { id: Text, painter_id: Text, painting: Painting }

fn Member.open_works(self, rows: [(Text, Private<Painting>)]) -> List<Work> {
  rows.map(((id, stored)) => Work { id, painter_id: stored.owner, painting: @open(stored) })
}

pub fn works(db: State, member: Member) -> List<Work> {
  member.open_works(db.paintings.all().to_list())
}

pub fn own_works(db: State, member: Member) -> List<Work> {
  member.open_works(db.paintings.all_with_key(it => it.painter, member.id).to_list())
}

pub fn work(db: State, member: Member, id: Str) -> Work {
  stored = db.paintings.get(id) else fail calls.not_found("There's no such painting.")
  Work { id, painter_id: stored.owner, painting: member.open(stored) }
}

pub fn own_painting(db: State, user: User, id: Str) -> Painting {
  found = work(db, member(user), id)
  if found.painter_id != user.id { fail calls.forbidden("Only its painter can do that.") }
  found.painting
}

pub fn history(db: State, member: Member, painting_id: Str) -> List<Entry> {
  db.history.all().under(painting_id).values().map(stored => member.open(stored))
}
