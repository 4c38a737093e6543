// Who may see and do what. Queries and mutations get their rows from these functions, and don't
// test the user themselves.
import server/backend { User }
import ./state { State }
import ./venue { Venue }

pub fn venues(db: State, _user: User) -> List<(Text, Venue)> { db.venues.all().to_list() }
