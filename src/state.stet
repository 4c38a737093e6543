// What the server saves. Rows are held in memory, and each change is synced to a log on disk before
// the reply is sent. rules/ says how they may change.
import time { Date }
import server/members
import server/private_rows { Private }
import server/saved_state
import server/store
import ./painting { Entry, Painting }
import ./roles { Role }
import ./rules
import ./venue { Venue }

// A form shows the message that follows each `where`.
pub type UserName = Text
  where not it.is_blank() and it.char_count() <= 100, "Enter a name of up to 100 characters."

pub data VenueIndexes { name_in_town: store.Index<(Text, Text)> }

pub VenueIndexes is store.Indexes<Text, Venue> {
  // This can't be unique, since saved data may have twins. rules/venues.stet refuses a new one.
  fn add_keys(edit self, _id: Text, venue: Venue) { @name_in_town.add(venue.details.twin_key()) }
}

pub data PaintingIndexes {
  painter: store.Index<Text>,
  venue: store.Index<Text>,
  debtor: store.Index<Text>,
}

pub PaintingIndexes is store.Indexes<Text, Private<Painting>> {
  fn add_keys(edit self, _id: Text, stored: Private<Painting>) {
    @painter.add(stored.owner)
    if stored.read_for_index(@venue).whereabouts is :at_venue(stay) { @venue.add(stay.venue_id) }
    if stored.read_for_index(@debtor).whereabouts is :sold_at_venue(sale) and sale.owed() > 0 {
      @debtor.add(sale.venue_id)
    }
  }
}

pub type State {
  // By user id. Show these to others, and not email addresses.
  pub names: store.Table<Text, UserName> = store.Table(),
  pub venues: store.Table<Text, Venue, store.InMemory, VenueIndexes> = store.Table(),  // by id
  // The id of each contact's venue, by user id.
  pub contacts: store.Table<Text, Text> = store.Table(),

  // These are private, so only access.stet can look inside a row. A row's owner is the painter.
  pub paintings: store.Table<Text, Private<Painting>, store.InMemory, PaintingIndexes> =
    store.Table(),
  // By painting, and then in the order that they were recorded, from 0.
  pub history: store.Table<(Text, Int), Private<Entry>> = store.Table(),

  // The id of each checklist's answer that has been saved, under the id of whoever gave it.
  pub receipts: store.Table<(Text, Int), ()> = store.Table(),

  // The Monday of the last week whose reminders have been seen to.
  pub reminded_week: Date? = none,
}

pub State is store.Tables

pub const database = saved_state.Database<State>.new()

// Users sign in with an email address that they've shown is theirs. Their session is in a cookie.
pub const store_options: saved_state.Options = saved_state.Options {
  members: members.Options {
    token_transport: :cookie,
    names: :confirmed_emails,
    // So that a coordinator who leaves can be removed by another.
    top_role: Role.coordinator.rank(),
  },
}

pub State is saved_state.Stored {
  keeps_members = true
  keeps_jobs = true
  keeps_files = true
  staff_role = Role.coordinator.rank()  // The lowest rank for an export that takes `Staff`.

  // This runs after every change, and nothing is saved if a rule is broken. The log names the first
  // one, going by this order.
  fn rules(before: State, after: State, edit tx: saved_state.Tx) {
    // A new table won't compile until it's listed here, so give it its rules too.
    State {
      names: _,
      venues: _,
      contacts: _,
      paintings: _,
      history: _,
      receipts: _,
      reminded_week: _,
    } = after

    rules.about_people(before, after, edit tx)
    rules.about_venues(before, after, edit tx)
    rules.about_records(before, after, edit tx)
    rules.about_sales(before, after, edit tx)
    rules.about_works(before, after, edit tx)
    rules.about_flags(before, after, edit tx)
    rules.about_stays(before, after, edit tx)
    rules.about_accounts(before, after, edit tx)

    // A function only passes such lines on to its callers if it has one of its own. Without this,
    // the rules would have to be proved here, where nothing is known of the change.
    proved require true
  }
}

// How long a painting's history is. Unlike `count_under`, a proof can use this without knowing that
// some code made the call and returned.
pub spec fn entry_count(db: State, painting_id: Text) -> Int {
  min(db.history.count_in(:under(painting_id)), Int.max_value())
}

// The claim in main.stet keeps queries and mutations from calling this.
pub fn opened<T: Copy + Owned>(row: Private<T>?) -> T? {
  stored = try row
  stored.read(private_rows.read_as(stored.owner))
}
