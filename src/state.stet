// What the server saves, and the rules that it follows. Rows are held in memory, and each change is
// synced to a log on disk before the reply is sent.
import time { Date }
import server/members
import server/private_rows { Private }
import server/saved_state
import server/store
import ./haiti
import ./painting { Entry, Painting }
import ./rules {
  PaintingChange, all_entries, all_paintings, begun_stay, day_seen, is_truly_dated, may_follow,
}
import ./roles { Role }
import ./stay { Stay }
import ./venue { Venue }

// A form shows the message that follows each `where`.
pub type UserName = Text
  where not it.is_blank() and it.char_count() <= 100, "Enter a name of up to 100 characters."

pub data VenueIndexes { name_in_town: store.Index<(Text, Text)> }

pub VenueIndexes is store.Indexes<Text, Venue> {
  // This can't be unique, since saved data may have twins. `State.rules` refuses a new one.
  fn add_keys(edit self, _id: Text, venue: Venue) { @name_in_town.add(venue.details.twin_key()) }
}

pub data PaintingIndexes {
  painter: store.Index<Text>,
  venue: store.Index<Text>,
  debtor: store.Index<Text>,
}

pub PaintingIndexes is store.Indexes<Text, Private<Painting>> {
  fn add_keys(edit self, _id: Text, stored: Private<Painting>) {
    @painter.add(stored.owner)
    if stored.read_for_index(@venue).whereabouts is :at_venue(stay) { @venue.add(stay.venue_id) }
    if stored.read_for_index(@debtor).whereabouts is :sold_at_venue(sale) and sale.owed() > 0 {
      @debtor.add(sale.venue_id)
    }
  }
}

pub type State {
  // By user id. Show these to others, and not email addresses.
  pub names: store.Table<Text, UserName> = store.Table(),
  pub venues: store.Table<Text, Venue, store.InMemory, VenueIndexes> = store.Table(),  // by id
  // The id of each contact's venue, by user id.
  pub contacts: store.Table<Text, Text> = store.Table(),

  // These are private, so only access.stet can look inside a row. A row's owner is the painter.
  pub paintings: store.Table<Text, Private<Painting>, store.InMemory, PaintingIndexes> =
    store.Table(),
  // By painting, and then in the order that they were recorded, from 0.
  pub history: store.Table<(Text, Int), Private<Entry>> = store.Table(),

  // The id of each checklist's answer that has been saved, under the id of whoever gave it.
  pub receipts: store.Table<(Text, Int), ()> = store.Table(),

  // The Monday of the last week whose reminders have been seen to.
  pub reminded_week: Date? = none,
}

pub State is store.Tables

pub const database = saved_state.Database<State>.new()

// Users sign in with an email address that they've shown is theirs. Their session is in a cookie.
pub const store_options: saved_state.Options = saved_state.Options {
  members: members.Options {
    token_transport: :cookie,
    names: :confirmed_emails,
    // So that a coordinator who leaves can be removed by another.
    top_role: Role.coordinator.rank(),
  },
}

pub State is saved_state.Stored {
  keeps_members = true
  keeps_jobs = true
  keeps_files = true
  staff_role = Role.coordinator.rank()  // The lowest rank for an export that takes `Staff`.

  // This runs after every change, and nothing is saved if a rule is broken. Each `proved require`
  // has `stet prove` show that no mutation can break that rule.
  fn rules(before: State, after: State, edit tx: saved_state.Tx) {
    State { names, venues, contacts, paintings, history, receipts, reminded_week: _ } = after
    is_coordinator = tx.role >= Role.coordinator.rank()

    only_own_name =
      names.all_changes(before.names, (id, _, _) => id == tx.user_id or is_coordinator)
    kept_names = tx.keeps_rule("only a coordinator sets someone else's name", only_own_name)
    proved require kept_names

    by_coordinator = contacts.all_changes(before.contacts, (_, _, _) => is_coordinator)
    kept_contacts = tx.keeps_rule("only a coordinator says who speaks for a venue", by_coordinator)
    proved require kept_contacts

    by_member = venues.all_changes(
      before.venues,
      (_, _, venue) => roles.is_member(tx.role) and venue is not none,
    )
    kept_venues = tx.keeps_rule("only members change a venue, and nobody removes one", by_member)
    proved require kept_venues

    no_new_twin = venues.all_new_values(
      before.venues,
      venue => venue.details.twin_key(),
      key => venues.count_by(it => it.name_in_town, key) <= 1,
    )
    kept_single = tx.keeps_rule("no venue becomes the twin of another", no_new_twin)
    proved require kept_single

    only_grows = history.all_changes(before.history, (_, earlier, later) => {
      earlier is none and opened(later)?.author_id == tx.user_id
    })

    kept_history = tx.keeps_rule("history is only added to, and in one's own name", only_grows)
    proved require kept_history

    only_own_receipts = receipts.all_changes(before.receipts, (key, _, later) => {
      key.0 == tx.user_id and later is not none
    })

    kept_receipts =
      tx.keeps_rule("an answer's receipt is its giver's, and is kept for good", only_own_receipts)
    proved require kept_receipts

    today = haiti.today(tx.now)
    truly_dated = history.all_changes(before.history, (_, _, later) => {
      opened(later) is some(entry) and is_truly_dated(entry, today)
    })

    kept_dates =
      tx.keeps_rule("an entry is recorded today, and isn't about a later day", truly_dated)
    proved require kept_dates

    same_painter = paintings.all_changes(before.paintings, (_, earlier, later) => {
      earlier is none or later is none or earlier?.owner == later?.owner
    })

    kept_owner = tx.keeps_rule("a work never passes to another painter", same_painter)
    proved require kept_owner

    rules.about_sales(before, after, edit tx)

    kept_painter = tx.keeps_rule(
      "only its painter describes a work, or moves it",
      all_paintings(before, after, tx, change => change.respects_painter()),
    )
    proved require kept_painter

    kept_title = tx.keeps_rule(
      "no work is given a title that has a control character",
      all_paintings(before, after, tx, change => change.keeps_title_readable()),
    )
    proved require kept_title

    kept_days = tx.keeps_rule(
      "only a member's sighting resets the days unseen",
      all_paintings(before, after, tx, change => change.keeps_days_unseen()),
    )
    proved require kept_days

    kept_apart = tx.keeps_rule(
      "only its contact speaks for a venue, and only a member for the cooperative",
      all_paintings(before, after, tx, change => change.keeps_accounts_apart()),
    )
    proved require kept_apart

    raised_flag = tx.keeps_rule(
      "a work that's reported missing is flagged",
      all_entries(before, after, tx, change => change.raises_flag(closing_for(before, change))),
    )
    proved require raised_flag

    kept_flag = tx.keeps_rule(
      "a work stays flagged until a member finds it or its painter closes the matter",
      all_paintings(before, after, tx, change => change.keeps_flag()),
    )
    proved require kept_flag

    kept_latest = tx.keeps_rule(
      "an account of a work only changes to the latest report from that side",
      all_paintings(before, after, tx, change => change.keeps_latest_accounts()),
    )
    proved require kept_latest

    took_report = tx.keeps_rule(
      "the latest report becomes its side's account",
      all_entries(before, after, tx, change => change.keeps_latest_accounts()),
    )
    proved require took_report

    follows_sightings = paintings.all_changes(before.paintings, (id, earlier, later) => {
      stay = begun_stay(opened(earlier), opened(later)) else return true
      may_begin(before, id, stay)
    })

    kept_sightings = tx.keeps_rule(
      "a work isn't left on a day before a member saw it at another venue",
      follows_sightings,
    )
    proved require kept_sightings

    starts_days = paintings.all_changes(before.paintings, (id, earlier, later) => {
      stay = begun_stay(opened(earlier), opened(later)) else return true
      is_last_seen_right(before, id, stay)
    })

    started_days = tx.keeps_rule(
      "a stay's days start at its leaving, or at a member's last sighting if that's later",
      starts_days,
    )
    proved require started_days

    recorded_move = tx.keeps_rule(
      "a work only comes to a venue, or goes from one, as its history says",
      all_paintings(before, after, tx, change => change.agrees_on_venue()),
    )
    proved require recorded_move

    kept_venue = tx.keeps_rule(
      "an entry belongs to where its work is",
      all_entries(before, after, tx, change => change.agrees_on_venue()),
    )
    proved require kept_venue

    only_news = tx.keeps_rule(
      "a flag and its days only come from reports that nothing has answered",
      all_paintings(
        before,
        after,
        tx,
        change => change.flags_only_news(closing_for(before, change)),
      ),
    )
    proved require only_news

    only_venue_says_sold = tx.keeps_rule(
      "a member's visit never reports a sale",
      all_entries(before, after, tx, change => change.leaves_sold_to_venue()),
    )
    proved require only_venue_says_sold
  }
}

// The day of the last closing since the painting was left.
pub spec fn closing_of(db: State, painting_id: Text) -> Date? {
  opaque

  closing_among(db, painting_id, db.history.count_under(painting_id))
}

// The same, going by just the first `count` entries of its history.
pub spec fn closing_among(db: State, painting_id: Text, count: Int) -> Date? {
  if count <= 0 { return none }
  entry = opened(db.history.row((painting_id, count - 1)))
  if entry?.event == :left { return none }
  if entry?.event == :settled(:accounted_for) { return entry?.day }
  closing_among(db, painting_id, count - 1)
}

// Only a "not found" depends on the closing, so no other change pays for the search.
fn closing_for(db: State, change: PaintingChange) -> Date? {
  claim if change.entry?.event == :observed(:gone) { result == closing_of(db, change.id) }

  if change.entry?.event != :observed(:gone) { return none }
  for number in reverse 0..db.history.count_under(change.id) {
    entry = opened(db.history.get((change.id, number))) else continue
    if entry.event is :left { return none }
    if entry.event is :settled(:accounted_for) { return entry.day }
  }

  none
}

// Whether everything in a painting's history allows this stay.
fn may_begin(db: State, painting_id: Text, stay: Stay) -> Bool {
  claim result == every number: Int {
    if opened(db.history.row((painting_id, number))) is some(entry) { may_follow(stay, entry) }
  }

  keys = db.history.all().under(painting_id).keys()
  keys.all(key => opened(db.history.get(key)) is some(entry) and may_follow(stay, entry))
}

// Whether `day` is the latest of `left_on` and the sightings in a painting's history.
pub spec fn is_last_seen(db: State, painting_id: Text, left_on: Date, day: Date) -> Bool {
  opaque

  left_on <= day
    and (every number: Int {
      if day_seen(opened(db.history.row((painting_id, number)))) is some(seen) { seen <= day }
    })
    and (left_on == day or any key: (Text, Int) {
      key.0 == painting_id and day_seen(opened(db.history.row(key))) == day
    })
}

fn is_last_seen_right(db: State, painting_id: Text, stay: Stay) -> Bool {
  claim result == is_last_seen(db, painting_id, stay.left_on, stay.last_seen)

  days = days_seen(db, painting_id)
  stay.left_on <= stay.last_seen
    and days.all(day => day <= stay.last_seen)
    and (stay.left_on == stay.last_seen or days.has(stay.last_seen))
}

fn days_seen(db: State, painting_id: Text) -> List<Date> {
  claim every number: Int {
    if day_seen(opened(db.history.row((painting_id, number)))) is some(day) { result.has(day) }
  }

  claim every day in result {
    any key: (Text, Int) {
      key.0 == painting_id and day_seen(opened(db.history.row(key))) == day
    }
  }

  db.history.all()
    .under(painting_id)
    .keys()
    .filter_map(key => day_seen(opened(db.history.get(key))))
}

// The claim in main.stet keeps queries and mutations from calling this.
pub fn opened<T: Copy + Owned>(row: Private<T>?) -> T? {
  stored = try row
  stored.read(private_rows.read_as(stored.owner))
}
