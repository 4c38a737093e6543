// What the server saves, and the rules that it follows. Rows are held in memory, and each change is
// synced to a log on disk before the reply is sent.
import unicode
import server/members
import server/saved_state
import server/store
import ./roles { Role }
import ./venue { Venue, VenueDetails }

// A form shows the message that follows each `where`.
pub type UserName = Text
  where not it.is_blank() and it.char_count() <= 100, "Enter a name of up to 100 characters."

pub data VenueIndexes { name_in_town: store.Index<(Text, Text)> }

pub VenueIndexes is store.Indexes<Text, Venue> {
  fn add_keys(edit self, _id: Text, venue: Venue) {
    VenueDetails { town, name, .. } = venue.details
    @name_in_town.add_unique((unicode.name_key(town), unicode.name_key(name)))
  }
}

pub type State {
  // By user id. Show these to others, and not email addresses.
  pub names: store.Table<Text, UserName> = store.Table(),
  pub venues: store.Table<Text, Venue, store.InMemory, VenueIndexes> = store.Table(),  // by id
  // the id of each contact's venue, by user id
  pub contacts: store.Table<Text, Text> = store.Table(),
}

pub State is store.Tables

pub const database = saved_state.Database<State>.new()

// Users sign in with an email address that they've shown is theirs. Their session is in a cookie.
pub const store_options: saved_state.Options = saved_state.Options {
  members: members.Options {
    token_transport: :cookie,
    names: :confirmed_emails,
    // So that a coordinator who leaves can be removed by another.
    top_role: Role.coordinator.rank(),
  },
}

pub State is saved_state.Stored {
  keeps_members = true
  keeps_jobs = true
  staff_role = Role.coordinator.rank()  // The lowest rank for an export that takes `Staff`.

  // This runs after every change, and nothing is saved if a rule is broken. Each `proved require`
  // has `stet prove` show that no mutation can break that rule.
  fn rules(before: State, after: State, edit tx: saved_state.Tx) {
    State { names, venues, contacts } = after
    is_coordinator = tx.role >= Role.coordinator.rank()

    only_own_name =
      names.all_changes(before.names, (id, _, _) => id == tx.user_id or is_coordinator)
    tx.guard_rule("only a coordinator sets someone else's name", only_own_name)

    by_coordinator = contacts.all_changes(before.contacts, (_, _, _) => is_coordinator)
    kept_contacts = tx.keeps_rule("only a coordinator says who speaks for a venue", by_coordinator)
    proved require kept_contacts

    by_member = venues.all_changes(
      before.venues,
      (_, _, venue) => roles.is_member(tx.role) and venue is not none,
    )
    kept_venues = tx.keeps_rule("only members change a venue, and nobody removes one", by_member)
    proved require kept_venues
  }
}
