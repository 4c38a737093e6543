// What the server saves, and the rules that it follows. Rows are held in memory, and each change is
// synced to a log on disk before the reply is sent.
import time { Date }
import server/members
import server/private_rows { Private }
import server/saved_state
import server/store
import ./haiti
import ./painting { Entry, Painting }
import ./roles { Role }
import ./rules { all_paintings, is_truly_dated }
import ./venue { Venue }

// A form shows the message that follows each `where`.
pub type UserName = Text
  where not it.is_blank() and it.char_count() <= 100, "Enter a name of up to 100 characters."

pub data VenueIndexes { name_in_town: store.Index<(Text, Text)> }

pub VenueIndexes is store.Indexes<Text, Venue> {
  // This can't be unique, since saved data may have twins. `State.rules` refuses a new one.
  fn add_keys(edit self, _id: Text, venue: Venue) { @name_in_town.add(venue.details.twin_key()) }
}

pub data PaintingIndexes {
  painter: store.Index<Text>,
  venue: store.Index<Text>,
  debtor: store.Index<Text>,
}

pub PaintingIndexes is store.Indexes<Text, Private<Painting>> {
  fn add_keys(edit self, _id: Text, stored: Private<Painting>) {
    @painter.add(stored.owner)
    if stored.read_for_index(@venue).whereabouts is :at_venue(stay) { @venue.add(stay.venue_id) }
    if stored.read_for_index(@debtor).whereabouts is :sold_at_venue(sale) and sale.owed() > 0 {
      @debtor.add(sale.venue_id)
    }
  }
}

pub type State {
  // By user id. Show these to others, and not email addresses.
  pub names: store.Table<Text, UserName> = store.Table(),
  pub venues: store.Table<Text, Venue, store.InMemory, VenueIndexes> = store.Table(),  // by id
  // The id of each contact's venue, by user id.
  pub contacts: store.Table<Text, Text> = store.Table(),

  // These are private, so only access.stet can look inside a row. A row's owner is the painter.
  pub paintings: store.Table<Text, Private<Painting>, store.InMemory, PaintingIndexes> =
    store.Table(),
  // By painting, and then in the order that they were recorded, from 0.
  pub history: store.Table<(Text, Int), Private<Entry>> = store.Table(),

  // The id of each checklist's answer that has been saved, under the id of whoever gave it.
  pub receipts: store.Table<(Text, Int), ()> = store.Table(),

  // The Monday of the last week whose reminders have been seen to.
  pub reminded_week: Date? = none,
}

pub State is store.Tables

pub const database = saved_state.Database<State>.new()

// Users sign in with an email address that they've shown is theirs. Their session is in a cookie.
pub const store_options: saved_state.Options = saved_state.Options {
  members: members.Options {
    token_transport: :cookie,
    names: :confirmed_emails,
    // So that a coordinator who leaves can be removed by another.
    top_role: Role.coordinator.rank(),
  },
}

pub State is saved_state.Stored {
  keeps_members = true
  keeps_jobs = true
  keeps_files = true
  staff_role = Role.coordinator.rank()  // The lowest rank for an export that takes `Staff`.

  // This runs after every change, and nothing is saved if a rule is broken. Each `proved require`
  // has `stet prove` show that no mutation can break that rule.
  fn rules(before: State, after: State, edit tx: saved_state.Tx) {
    State { names, venues, contacts, paintings, history, receipts, reminded_week: _ } = after
    is_coordinator = tx.role >= Role.coordinator.rank()

    only_own_name =
      names.all_changes(before.names, (id, _, _) => id == tx.user_id or is_coordinator)
    kept_names = tx.keeps_rule("only a coordinator sets someone else's name", only_own_name)
    proved require kept_names

    by_coordinator = contacts.all_changes(before.contacts, (_, _, _) => is_coordinator)
    kept_contacts = tx.keeps_rule("only a coordinator says who speaks for a venue", by_coordinator)
    proved require kept_contacts

    by_member = venues.all_changes(
      before.venues,
      (_, _, venue) => roles.is_member(tx.role) and venue is not none,
    )
    kept_venues = tx.keeps_rule("only members change a venue, and nobody removes one", by_member)
    proved require kept_venues

    no_new_twin = venues.all_new_values(
      before.venues,
      venue => venue.details.twin_key(),
      key => venues.count_by(it => it.name_in_town, key) <= 1,
    )
    kept_single = tx.keeps_rule("no venue becomes the twin of another", no_new_twin)
    proved require kept_single

    only_grows = history.all_changes(before.history, (_, earlier, later) => {
      earlier is none and opened(later)?.author_id == tx.user_id
    })

    kept_history = tx.keeps_rule("history is only added to, and in one's own name", only_grows)
    proved require kept_history

    only_own_receipts = receipts.all_changes(before.receipts, (key, _, later) => {
      key.0 == tx.user_id and later is not none
    })

    kept_receipts =
      tx.keeps_rule("an answer's receipt is its giver's, and is kept for good", only_own_receipts)
    proved require kept_receipts

    today = haiti.today(tx.now)
    truly_dated = history.all_changes(before.history, (_, _, later) => {
      opened(later) is some(entry) and is_truly_dated(entry, today)
    })

    kept_dates =
      tx.keeps_rule("an entry is recorded today, and isn't about a later day", truly_dated)
    proved require kept_dates

    same_painter = paintings.all_changes(before.paintings, (_, earlier, later) => {
      earlier is none or later is none or earlier?.owner == later?.owner
    })

    kept_owner = tx.keeps_rule("a work never passes to another painter", same_painter)
    proved require kept_owner

    rules.about_sales(before, after, edit tx)

    kept_painter = tx.keeps_rule(
      "only its painter describes a work, or moves it",
      all_paintings(before, after, tx, change => change.respects_painter()),
    )
    proved require kept_painter

    kept_title = tx.keeps_rule(
      "no work is given a title that has a control character",
      all_paintings(before, after, tx, change => change.keeps_title_readable()),
    )
    proved require kept_title

    rules.about_flags(before, after, edit tx)
    rules.about_stays(before, after, edit tx)
    rules.about_accounts(before, after, edit tx)
  }
}

// The claim in main.stet keeps queries and mutations from calling this.
pub fn opened<T: Copy + Owned>(row: Private<T>?) -> T? {
  stored = try row
  stored.read(private_rows.read_as(stored.owner))
}
