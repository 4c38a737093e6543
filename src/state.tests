// These tests break each rule in `State.rules` on purpose. The mutations never do, so nothing else
// would notice if a rule were weakened or removed. Each names the rule that it expects, or another
// rule could refuse the change in its place.
import server/attachments
import server/backend_uploads { SavedFile }
import ./money { Amount, Money }
import ./painting { Details, Event, Photo, Title, Whereabouts }
import ./sale { CreditKind, Sale, Terms }
import ./stay { Flag, Stay }
import ./venue { VenueDetails }
import ./helpers/days { march }
import ./helpers/samples { dollars, gourdes, report, sold_for }

const hotel = Venue { details: VenueDetails { name: "Hotel", town: "Jacmel" } }

// In Haiti, it's still the evening of March 9.
const now = march(10).start_of_day() + 1h

// Hal is the hotel's contact, and Sam is the shop's. The others are members.
table role_of(user_id: Str) -> Role {
  "hal" or "sam" => :contact
  "coordinator"  => :coordinator
  else           => :member
}

// The hotel said on March 5 that Ann's painting is gone.
fn flagged_stay() -> Stay {
  var flagged = Stay("hotel", march(1))
  flagged.confirm(report(:gone, 5, "hal"))
  flagged
}

fn market(whereabouts: Whereabouts, painter_id: Str = "ann") -> Private<Painting> {
  Private(painter_id, Painting { details: Details { title: "Market" }, whereabouts })
}

fn entry(
  author_id: Str,
  event: Event,
  day: Int,
  recorded_on: Int = 9,
  venue_id: Text? = "hotel",
) -> Private<Entry> {
  Private("ann", Entry {
    event,
    day: march(day),
    recorded_on: march(recorded_on),
    author_id,
    venue_id,
  })
}

fn sample_state() -> State {
  var sample = State {}
  sample.venues.insert("hotel", hotel)
  sample.contacts.insert("hal", "hotel")
  sample.contacts.insert("sam", "shop")
  sample.paintings.insert("market", market(:at_venue(flagged_stay())))
  sample.history.insert(("market", 0), entry("hal", :confirmed(:gone), 5))
  sample
}

// The first rule that the edit breaks, or none if it would be saved.
fn refusal(user_id: Str, make_edit: fn(edit State)) -> Text? {
  refusal_from(sample_state(), user_id, make_edit)
}

fn refusal_from(before: State, user_id: Str, make_edit: fn(edit State)) -> Text? {
  var after = copy before
  var tx = saved_state.fake_tx(user_id, now, role_of(user_id).rank())
  make_edit(edit after)
  saved_state.run_rules(before, after, edit tx)
  tx.broken_rule.map(broken => Text(broken.text()))
}

test "only a coordinator sets someone else's name" {
  rule = "only a coordinator sets someone else's name"
  expect refusal(each("ann", "coordinator"), db => db.names.put("ann", "Ann")) is none
  expect refusal("bo", db => db.names.put("ann", "Ann")) == rule
}

test "only a coordinator says who speaks for a venue" {
  rule = "only a coordinator says who speaks for a venue"
  expect refusal("coordinator", db => db.contacts.put("sam", "hotel")) is none
  expect refusal(each("ann", "sam"), db => db.contacts.put("sam", "hotel")) == rule
}

test "only members change a venue, and nobody removes one" {
  rule = "only members change a venue, and nobody removes one"
  renamed = Venue { details: VenueDetails { name: "Inn", town: "Jacmel" } }
  expect refusal("ann", db => db.venues.put("hotel", renamed)) is none
  expect refusal("hal", db => db.venues.put("hotel", renamed)) == rule
  expect refusal("coordinator", db => db.venues.remove("hotel")) == rule
}

test "no venue becomes the twin of another" {
  rule = "no venue becomes the twin of another"
  twin = Venue { details: VenueDetails { name: "Hôtel", town: "JACMEL" } }
  inn = Venue { details: VenueDetails { name: "Inn", town: "Jacmel" } }
  var before = sample_state()
  before.venues.insert("inn", inn)
  expect refusal_from(before, "ann", db => db.venues.put(each("new", "inn"), twin)) == rule

  // Saved data may have twins already, and that mustn't stop them from changing.
  before.venues.insert("twin", twin)
  expect refusal_from(before, "ann", db => db.venues.put("twin", hotel)) is none
  expect refusal_from(before, "ann", db => db.venues.put("third", twin)) == rule
}

test "history is only added to, and in one's own name" {
  rule = "history is only added to, and in one's own name"
  repeated = entry("hal", :confirmed(:gone), 5)
  expect refusal("hal", db => db.history.put(("market", 1), repeated)) is none
  expect refusal("bo", db => db.history.put(("market", 1), repeated)) == rule
  retraction = entry("hal", :confirmed(:on_wall), 5)
  expect refusal("hal", db => db.history.put(("market", 0), retraction)) == rule
  expect refusal(each("ann", "hal", "coordinator"), db => db.history.remove(("market", 0))) == rule
}

test "an answer's receipt is its giver's, and is kept for good" {
  rule = "an answer's receipt is its giver's, and is kept for good"
  var before = sample_state()
  before.receipts.insert(("hal", 1), ())
  expect refusal_from(before, "hal", db => db.receipts.put(("hal", 2), ())) is none
  expect refusal_from(before, "sam", db => db.receipts.put(("hal", 2), ())) == rule
  expect refusal_from(before, each("hal", "coordinator"), db => db.receipts.remove(("hal", 1)))
    == rule
}

test "an entry is recorded today, and isn't about a later day" {
  rule = "an entry is recorded today, and isn't about a later day"
  expect refusal_of_dates(each(1, 9), recorded_on: 9) is none
  expect refusal_of_dates(10, recorded_on: each(9, 10)) == rule
  expect refusal_of_dates(8, recorded_on: each(8, 10)) == rule
}

fn refusal_of_dates(day: Int, recorded_on: Int) -> Text? {
  refusal("ann", db => {
    db.paintings.put("new", market(:at_venue(Stay("hotel", march(day)))))
    db.history.insert(("new", 0), entry("ann", :left, day, recorded_on))
  })
}

test "a work never passes to another painter" {
  passed_on = market(:at_venue(flagged_stay()), each("bo", "hal", "coordinator"))
  expect refusal(
    each("ann", "bo", "hal", "coordinator"),
    db => db.paintings.put("market", passed_on),
  ) == "a work never passes to another painter"
}

test "no work is given a title that has a control character" {
  rule = "no work is given a title that has a control character"
  var before = State {}
  before.paintings.insert("earlier", titled("a\nb"))
  id = each("earlier", "new")
  expect refusal_from(before, "ann", db => db.paintings.put(id, titled("a b"))) is none
  expect refusal_from(before, "ann", db => db.paintings.put(id, titled("a\0b"))) == rule
  expect refusal_from(before, "ann", db => db.paintings.put("earlier", titled("a\nb", 500))) is none
}

fn titled(title: Title, price: Amount? = none) -> Private<Painting> {
  Private("ann", Painting { details: Details { title, price } })
}

test "only its painter describes a work, or moves it" {
  rule = "only its painter describes a work, or moves it"
  var painting = Painting {
    details: Details { title: "Market" },
    whereabouts: :at_venue(flagged_stay()),
  }

  if each(true, false) {
    painting.details.title = "Fair"
  } else {
    file = SavedFile { file: attachments.fake_file(), name: "a.png", media_type: "image/png" }
    painting.photo = Photo { file, version: 1 }
  }

  described = Private("ann", painting)
  expect refusal("ann", db => db.paintings.put("market", described)) is none
  other = each("bo", "hal", "coordinator")
  expect refusal(other, db => db.paintings.put("market", described)) == rule
  expect refusal(other, db => db.paintings.put("new", market(:with_painter))) == rule
  expect refusal_to_record(other, :left, 6, it => it.venue_id = "shop") == rule
  expect refusal_to_record(other, :left, 6, it => it.left_on = march(6)) == rule
}

// Records an event as a mutation would, but then makes this edit to the stay.
fn refusal_to_record(user_id: Str, event: Event, day: Int, make_edit: fn(edit Stay)) -> Text? {
  var edited = flagged_stay()
  if event is :confirmed(spot) { edited.confirm(report(spot, day, user_id)) }
  if event is :observed(spot) { edited.observe(report(spot, day, user_id), march(9), none) }
  make_edit(edit edited)
  refusal(user_id, db => {
    db.paintings.put("market", market(:at_venue(edited)))
    db.history.insert(("market", 1), entry(user_id, event, day))
  })
}

test "only a member's sighting resets the days unseen" {
  rule = "only a member's sighting resets the days unseen"
  expect refusal_to_reset("bo", :observed(:on_wall), 4) is none
  expect refusal_to_reset("bo", :observed(:on_wall), 3) == rule
  expect refusal_to_reset(each("ann", "bo"), :observed(:gone), 4) == rule
  expect refusal_to_reset("hal", each(:confirmed(:on_wall), :observed(:on_wall)), 4) == rule
}

test "a contact can't have a work of their own, whose days they could then reset" {
  own = market(each(:with_painter, :at_venue(Stay("hotel", march(9)))), "hal")
  expect refusal("hal", db => db.paintings.put("new", own))
    == "only a member's sighting resets the days unseen"
}

test "a stay's days start at its leaving, or at a member's last sighting if that's later" {
  rule = "a stay's days start at its leaving, or at a member's last sighting if that's later"
  (event, left_on, right_day) = each(
    (Event.observed(:on_wall), 5, 6),
    (Event.observed(:in_storage), 5, 6),
    (Event.observed(:on_wall), 7, 7),
    (Event.observed(:gone), 5, 5),
    (Event.confirmed(:on_wall), 5, 5),
    (Event.left, 5, 5),
  )

  for day in 4..=8 {
    begun = Stay { ..Stay("hotel", march(left_on)), last_seen: march(day) }
    broken = refusal_to_move(event, :with_painter, begun)
    expect if day == right_day { broken is none } else { broken == rule }
  }
}

test "during a stay, the days go by its latest sighting" {
  rule = "only a member's sighting resets the days unseen"
  expect refusal_to_record("bo", :observed(:on_wall), 4, it => it.last_seen = march(1)) == rule

  seen = Stay { ..flagged_stay(), last_seen: march(6) }
  expect refusal_from(after_event(:observed(:on_wall), :at_venue(seen)), "bo", db => {
    db.paintings.put("market", market(:at_venue(Stay { ..seen, last_seen: march(4) })))
    db.history.insert(("market", 2), entry("bo", :observed(:on_wall), 4))
  }) == rule
}

fn refusal_to_reset(user_id: Str, event: Event, day: Int) -> Text? {
  refusal_to_record(user_id, event, day, it => it.last_seen = march(4))
}

test "only its contact speaks for a venue, and only a member for the cooperative" {
  rule = "only its contact speaks for a venue, and only a member for the cooperative"
  (word, other) = (report(:on_wall, 6, "hal"), each("sam", "ann"))
  expect refusal_to_record("hal", :confirmed(:on_wall), 6, it => it.venue_word = word) is none
  expect refusal_to_record(other, :confirmed(:on_wall), 6, it => it.venue_word = word) == rule
  spoken_for = Stay { ..flagged_stay(), member_word: word }
  expect refusal_to_record("hal", :observed(:on_wall), 6, it => it = spoken_for) == rule
}

test "a member doesn't speak for a venue, even if they're still listed as its contact" {
  var before = sample_state()
  before.contacts.insert("bo", "hotel")
  confirmed = Stay { ..flagged_stay(), venue_word: report(:on_wall, 9, "bo") }
  broken = refusal_from(before, "bo", db => {
    db.paintings.put("market", market(:at_venue(confirmed)))
    db.history.insert(("market", 1), entry("bo", :confirmed(:on_wall), 9))
  })

  expect broken == "only its contact speaks for a venue, and only a member for the cooperative"
}

test "a member's visit never reports a sale" {
  (sold, rule) = (sold_for(500), "a member's visit never reports a sale")
  expect refusal_to_record("hal", :confirmed(sold), 6, _ => {}) is none
  passed_off = Stay { ..flagged_stay(), member_word: report(sold, 6, "bo") }
  expect refusal("bo", db => {
    db.paintings.put("market", market(:at_venue(passed_off)))
    db.history.insert(("market", 1), entry("bo", :observed(sold), 6))
  }) == rule
}

test "a work that's reported missing is flagged" {
  rule = "a work that's reported missing is flagged"
  event = each(Event.left, Event.observed(:gone), Event.confirmed(each(:gone, sold_for(500))))
  broken = refusal("ann", db => {
    db.paintings.put("new", market(:at_venue(Stay("hotel", march(1)))))
    db.history.insert(("new", 0), entry("ann", event, 1))
  })

  expect if event is :left { broken is none } else { broken == rule }
}

test "a report can't go into the history and leave its painting unflagged" {
  var before = sample_state()
  before.paintings.put("market", market(:at_venue(Stay("hotel", march(1)))))
  (author, event) = each(("hal", Event.confirmed(:gone)), ("bo", Event.observed(:gone)))
  expect refusal_from(
    before,
    author,
    db => db.history.insert(("market", 1), entry(author, event, 8)),
  ) == "a work that's reported missing is flagged"
}

// Otherwise a sighting from between the two reports would pass for a find.
test "a second report brings the flag up to its own day" {
  (author, event) = each(("hal", Event.confirmed(:gone)), ("bo", Event.observed(:gone)))
  expect refusal_to_record(author, event, 8, it => it.flag = flagged_stay().flag)
    == "a work that's reported missing is flagged"
}

test "a “not found” flags a work just when it's from the day of its stay's last closing, or later" {
  (day, is_flagged, is_left_again) = (each(5, 6, 7), each(true, false), each(true, false))
  closed = Stay { ..flagged_stay(), flag: none }
  var before = after_event(:settled(:accounted_for), :at_venue(closed))
  before.history.insert(
    ("market", 2),
    entry("ann", if is_left_again { :left } else { :confirmed(:gone) }, 1),
  )

  var searched = Stay { ..closed, member_word: report(:gone, day, "bo") }
  if is_flagged {
    searched.flag = Flag { first_reported: march(day), last_reported: march(day) }
  }

  broken = refusal_from(before, "bo", db => {
    db.paintings.put("market", market(:at_venue(searched)))
    db.history.insert(("market", 3), entry("bo", :observed(:gone), day))
  })

  expect match (is_flagged, day >= 6 or is_left_again) {
    (true, false) =>
      broken == "a flag and its days only come from reports that nothing has answered"
    (false, true) => broken == "a work that's reported missing is flagged"
    else => broken is none
  }
}

test "a flag and its days only come from reports that nothing has answered" {
  rule = "a flag and its days only come from reports that nothing has answered"
  (first, last) = each((4, 6), (6, 6), (5, 7))
  flag = Flag { first_reported: march(first), last_reported: march(last) }
  event = Event.confirmed(each(:on_wall, :gone))
  expect refusal_to_record("hal", event, 6, it => it.flag = flag) == rule

  unreported = Stay { ..Stay("hotel", march(1)), flag: flag }
  expect refusal_to_tell(none, unreported, entry("ann", :left, 1)) == rule
}

test "a work stays flagged until a member finds it or its painter closes the matter" {
  rule = "a work stays flagged until a member finds it or its painter closes the matter"
  expect refusal_to_clear("bo", :observed(:in_storage), 6) is none
  expect refusal_to_clear("ann", :settled(:accounted_for), 6) is none
  expect refusal_to_clear("bo", :observed(:in_storage), 4) == rule
  expect refusal_to_clear("hal", :confirmed(:on_wall), 6) == rule
  expect refusal_to_clear("coordinator", :settled(:accounted_for), 6) == rule
  expect refusal_to_clear("ann", :observed(:in_storage), 4) == rule
  expect refusal("ann", db => db.paintings.remove("market")) == rule

  backdated = Flag { first_reported: march(4), last_reported: march(4) }
  expect refusal_to_record("hal", :confirmed(:on_wall), 6, it => it.flag = backdated) == rule
}

test "a sighting on the day of the last report only clears the flag if it's recorded that day" {
  rule = "a work stays flagged until a member finds it or its painter closes the matter"
  day = each(8, 9)
  var before = sample_state(), reported_again = flagged_stay()
  reported_again.confirm(report(:gone, day, "hal"))
  before.paintings.put("market", market(:at_venue(reported_again)))
  found = Stay {
    ..reported_again,
    last_seen: march(day),
    member_word: report(:on_wall, day, "bo"),
    flag: none,
  }

  broken = refusal_from(before, "bo", db => {
    db.paintings.put("market", market(:at_venue(found)))
    db.history.insert(("market", 1), entry("bo", :observed(:on_wall), day))
  })

  expect if day == 9 { broken is none } else { broken == rule }
}

fn refusal_to_clear(user_id: Str, event: Event, day: Int) -> Text? {
  refusal_to_record(user_id, event, day, it => it.flag = none)
}

test "an account of a work only changes to the latest report from that side" {
  rule = "an account of a work only changes to the latest report from that side"
  for word in [
    none, some(report(:in_storage, 6, "bo")), report(:on_wall, 7, "bo"), report(:on_wall, 6, "ann"),
  ] {
    expect refusal_to_record("bo", :observed(:on_wall), 6, it => it.member_word = word) == rule
  }

  for word in [none, some(report(:in_storage, 9, "hal"))] {
    expect refusal_to_record("hal", :confirmed(:on_wall), 9, it => it.venue_word = word) == rule
  }
}

test "the latest report becomes its side's account" {
  ignored = entry("hal", :confirmed(:on_wall), 9)
  expect refusal("hal", db => db.history.insert(("market", 1), ignored))
    == "the latest report becomes its side's account"
}

test "the members' account gives way to just the visits that are at least as late" {
  rule = "an account of a work only changes to the latest report from that side"
  var before = sample_state()
  flag = Flag { first_reported: march(2), last_reported: march(5) }
  searched = Stay { ..flagged_stay(), member_word: report(:gone, 3, "ann"), flag }
  before.paintings.put("market", market(:at_venue(searched)))

  (day, is_replaced) = (each(2, 3, 4), each(true, false))
  replaced = market(:at_venue(Stay { ..searched, member_word: report(:gone, day, "bo") }))
  broken = refusal_from(before, "bo", db => {
    if is_replaced { db.paintings.put("market", replaced) }
    db.history.insert(("market", 1), entry("bo", :observed(:gone), day))
  })

  expect match (day, is_replaced) {
    (2, true) => broken == rule
    (3 | 4, false) => broken == "the latest report becomes its side's account"
    else => broken is none
  }

  expect refusal_from(before, "bo", db => db.paintings.put("market", replaced)) == rule
}

test "a sighting replaces a “not found” of its own day just when it's recorded that day" {
  (day, is_replaced) = (each(8, 9), each(true, false))
  var before = sample_state(), searched = flagged_stay()
  searched.observe(report(:gone, day, "ann"), march(day), none)
  before.paintings.put("market", market(:at_venue(searched)))

  var seen = Stay { ..searched, last_seen: march(day) }
  if is_replaced { seen.member_word = report(:on_wall, day, "bo") }
  broken = refusal_from(before, "bo", db => {
    db.paintings.put("market", market(:at_venue(seen)))
    db.history.insert(("market", 1), entry("bo", :observed(:on_wall), day))
  })

  rule = "an account of a work only changes to the latest report from that side"
  expect if is_replaced == (day == 9) { broken is none } else { broken == rule }
}

// This happened to the painting at the hotel on March 6.
fn after_event(event: Event, whereabouts: Whereabouts) -> State {
  var db = sample_state()
  db.paintings.put("market", market(whereabouts))
  db.history.insert(("market", 1), entry("bo", event, 6))
  db
}

fn refusal_to_move(event: Event, earlier: Whereabouts, later: Stay) -> Text? {
  leaving = entry("ann", :left, later.left_on.day, venue_id: later.venue_id)
  refusal_from(after_event(event, earlier), "ann", db => {
    db.paintings.put("market", market(:at_venue(later)))
    db.history.insert(("market", 2), leaving)
  })
}

test "a work isn't left on a day before a member saw it at another venue" {
  rule = "a work isn't left on a day before a member saw it at another venue"
  (sighting, too_early) = (Event.observed(each(:on_wall, :in_storage)), Stay("shop", march(5)))
  earlier = each(
    Whereabouts.with_painter,
    :at_venue(Stay { ..too_early, venue_id: "hotel" }),
    :at_venue(Stay { ..too_early, left_on: march(6) }),
  )

  expect refusal_to_move(sighting, earlier, too_early) == rule
  expect refusal_to_move(sighting, :with_painter, Stay("shop", march(6))) is none
  left_again = Stay { ..Stay("hotel", march(5)), last_seen: march(6) }
  expect refusal_to_move(sighting, :with_painter, left_again) is none
  no_sighting = each(Event.left, :confirmed(:on_wall), :observed(:gone))
  expect refusal_to_move(no_sighting, :with_painter, too_early) is none

  // Saved data may have such a stay already, and that mustn't stop it from changing.
  visited = Stay { ..too_early, member_word: report(:on_wall, 5, "ann") }
  expect refusal_from(after_event(sighting, :at_venue(too_early)), "ann", db => {
    db.paintings.put("market", market(:at_venue(visited)))
    db.history.insert(("market", 2), entry("ann", :observed(:on_wall), 5, venue_id: "shop"))
  }) is none
}

test "a work only comes to a venue, or goes from one, as its history says" {
  rule = "a work only comes to a venue, or goes from one, as its history says"
  (at_hotel, at_shop) = (Stay("hotel", march(1)), Stay("shop", march(1)))
  expect refusal_to_tell(none, at_shop, entry("ann", :left, 1, venue_id: "shop")) is none
  expect refusal_to_tell(none, at_shop, entry("ann", :left, 2, venue_id: "shop")) == rule
  expect refusal_to_tell(none, at_shop, entry("ann", :left, 1, venue_id: "hotel")) == rule
  expect refusal_to_tell(none, at_shop, none) == rule
  expect refusal_to_tell(at_hotel, at_shop, entry("ann", :left, 1, venue_id: "shop")) == rule

  back = Event.settled(:returned)
  expect refusal_to_tell(at_hotel, none, entry("ann", back, 9)) is none
  expect refusal_to_tell(at_hotel, none, entry("ann", back, 9, venue_id: "shop")) == rule
  expect refusal_to_tell(at_hotel, none, entry("ann", :settled(:accounted_for), 9)) == rule
  expect refusal_to_tell(at_hotel, none, none) == rule
}

test "an entry belongs to where its work is" {
  (rule, at_hotel) = ("an entry belongs to where its work is", Stay("hotel", march(1)))
  for event in [Event.left, :settled(:returned), :settled(:lost)] {
    expect refusal_to_tell(at_hotel, at_hotel, entry("ann", event, 1)) == rule
  }

  // A "sold" that names a venue also lacks its sale, and the rules about sales come first.
  expect refusal_to_tell(at_hotel, at_hotel, entry("ann", :settled(:sold), 1, venue_id: none))
    == rule
  expect refusal_to_tell(at_hotel, at_hotel, entry("ann", :settled(:sold), 1))
    == "what an entry says of a sale is saved in that sale"

  elsewhere = entry("ann", :settled(:accounted_for), 9, venue_id: "shop")
  expect refusal_to_tell(at_hotel, at_hotel, elsewhere) == rule
  sighting = entry("ann", :observed(:on_wall), 9, venue_id: each(none, some("hotel")))
  expect refusal_to_tell(none, none, sighting) == rule
}

// Ann's painting goes from one stay to another, and its history is told this.
fn refusal_to_tell(earlier: Stay?, later: Stay?, told: Private<Entry>?) -> Text? {
  refusal_from(after_event(:left, whereabouts_in(earlier)), "ann", db => {
    db.paintings.put("market", market(whereabouts_in(later)))
    if told is some(added) { db.history.insert(("market", 2), added) }
  })
}

fn whereabouts_in(stay: Stay?) -> Whereabouts { :at_venue(stay else return :with_painter) }

// The painter's share is 700.
fn hotel_sale() -> Sale {
  Sale { venue_id: "hotel", terms: gourdes(1_000, 30), day: march(9), recorded_at: now }
}

fn sale_entry() -> Entry {
  Entry {
    ..opened(entry("ann", :settled(:sold), 9)) else panic("it's there"),
    terms: hotel_sale().terms,
  }
}

// An entry of Ann's, about a work that's at no venue.
fn later_entry(event: Event) -> Entry {
  Entry { ..sale_entry(), event, venue_id: none, terms: none }
}

fn refusal_of_sale(
  earlier: Whereabouts,
  later: Whereabouts,
  told: [Entry],
  user_id: Str = "ann",
) -> Text? {
  refusal_from(after_event(:left, earlier), user_id, db => {
    db.paintings.put("market", market(later))
    for i, added in told { db.history.insert(("market", 2 + i), Private("ann", added)) }
  })
}

test "only its painter changes what's owed for a work" {
  cheaper = Sale { ..hotel_sale(), terms: gourdes(500, 30) }
  later = each(Whereabouts.sold, :sold_at_venue(cheaper))
  expect refusal_of_sale(:sold_at_venue(hotel_sale()), later, [], each("bo", "hal", "coordinator"))
    == "only its painter changes what's owed for a work"
}

const sale_rule = "a sale only begins, changes or is cancelled as its history says"

test "a sale only begins, changes or is cancelled as its history says" {
  (hung, sold) = (Whereabouts.at_venue(flagged_stay()), Whereabouts.sold_at_venue(hotel_sale()))
  expect refusal_of_sale(hung, sold, [sale_entry()]) is none
  expect refusal_of_sale(sold, :with_painter, [later_entry(:settled(:returned))]) is none

  other = each(
    Whereabouts.sold,
    :sold_at_venue(Sale { ..hotel_sale(), terms: gourdes(1_000, 40) }),
    :sold_at_venue(Sale { ..hotel_sale(), venue_id: "shop" }),
    :sold_at_venue(Sale { ..hotel_sale(), day: march(8) }),
  )

  expect refusal_of_sale(hung, other, [sale_entry()]) == sale_rule
  expect refusal_of_sale(sold, other, []) == sale_rule
  expect refusal_of_sale(sold, :lost, [later_entry(:settled(:lost))]) == sale_rule
}

test "what an entry says of a sale is saved in that sale" {
  sold = Whereabouts.sold_at_venue(hotel_sale())
  expect refusal_of_sale(sold, sold, [later_entry(:settled(:returned))])
    == "what an entry says of a sale is saved in that sale"
}

fn with_credit(kind: CreditKind, amount: Amount, sale: Sale = hotel_sale()) -> Whereabouts {
  :sold_at_venue(sale.with_credit(kind, amount, march(9)) else panic("that much is owed"))
}

fn credit_entry(kind: CreditKind, amount: Amount) -> Entry {
  later_entry(:credited(kind, Money { amount, currency: :gourdes }))
}

test "money moves a sale by just what its entry says" {
  (kind, other_kind) =
    each((CreditKind.payment, CreditKind.write_off), (CreditKind.write_off, CreditKind.payment))
  (unpaid, credited) = (Whereabouts.sold_at_venue(hotel_sale()), with_credit(kind, 700))
  undoing = later_entry(:taken_back(kind, Money { amount: 700, currency: :gourdes }))
  expect refusal_of_sale(unpaid, credited, [credit_entry(kind, 700)]) is none
  expect refusal_of_sale(credited, unpaid, [undoing]) is none

  in_dollars = later_entry(:credited(kind, Money { amount: 700, currency: :dollars }))
  for told in [credit_entry(kind, 699), credit_entry(other_kind, 700), in_dollars, undoing] {
    expect refusal_of_sale(unpaid, credited, [told]) == sale_rule
  }

  repriced = with_credit(kind, 700, Sale { ..hotel_sale(), terms: gourdes(2_000, 30) })
  expect refusal_of_sale(unpaid, repriced, [credit_entry(kind, 700)]) == sale_rule
  expect refusal_of_sale(unpaid, credited, []) == sale_rule
  expect refusal_of_sale(unpaid, unpaid, [credit_entry(kind, 700)])
    == "what an entry says of a sale is saved in that sale"
}

test "a payment keeps a sale from being cancelled, and a write-off doesn't" {
  back = [later_entry(:settled(:returned))]
  expect refusal_of_sale(with_credit(:payment, 1), :with_painter, back) == sale_rule
  expect refusal_of_sale(with_credit(:write_off, 700), :with_painter, back) is none
}

test "a sale begins with its own entry, and with no money but what the next one records" {
  rule = "a sale begins with its own entry, and with no money but what the next one records"
  (hung, paid) = (Whereabouts.at_venue(Stay("hotel", march(1))), with_credit(:payment, 700))
  expect refusal_of_sale(hung, paid, [sale_entry(), credit_entry(:payment, 700)]) is none
  expect refusal_of_sale(hung, paid, [credit_entry(:payment, 700)]) == rule
  expect refusal_of_sale(hung, with_credit(each(:payment, :write_off), 700), [sale_entry()]) == rule
}

// The sale is corrected to these terms, with an entry that gives them, and then edited.
fn refusal_to_correct(earlier: Sale, terms: Terms, make_edit: fn(edit Sale)) -> Text? {
  var later = Sale { ..earlier, terms }
  make_edit(edit later)
  told = Entry { ..later_entry(:corrected), terms }
  refusal_of_sale(:sold_at_venue(earlier), :sold_at_venue(later), [told])
}

fn credited_sale(kind: CreditKind) -> Sale {
  hotel_sale().with_credit(kind, 100, march(9)) else panic("that much is owed")
}

test "a correction changes a sale's terms as its entry says, and none of its money" {
  (paid, terms) = (credited_sale(:payment), gourdes(2_000, 30))
  expect refusal_to_correct(paid, terms, _ => {}) is none
  expect refusal_to_correct(paid, terms, it => it.terms = gourdes(2_000, 40)) == sale_rule
  expect refusal_to_correct(paid, terms, it => it.credits = []) == sale_rule
  expect refusal_to_correct(paid, paid.terms, _ => {})
    == "what an entry says of a sale is saved in that sale"

  told = Entry { ..later_entry(:corrected), terms }
  later = Whereabouts.sold_at_venue(Sale { ..hotel_sale(), terms })
  expect refusal_of_sale(each(:sold, :with_painter), later, [told]) == sale_rule
}

test "only its painter corrects a sale" {
  (terms, author_id) = (gourdes(2_000, 30), each("bo", "hal", "coordinator"))
  told = Entry { ..later_entry(:corrected), terms, author_id }
  later = Whereabouts.sold_at_venue(Sale { ..hotel_sale(), terms })
  expect refusal_of_sale(:sold_at_venue(hotel_sale()), later, [told], author_id)
    == "only its painter changes what's owed for a work"
}

test "a sale keeps its venue, its day and its order among other sales" {
  (rule, terms) =
    ("a sale keeps its venue, its day and its order among other sales", gourdes(2_000, 30))
  expect refusal_to_correct(hotel_sale(), terms, it => it.venue_id = "shop") == rule
  expect refusal_to_correct(hotel_sale(), terms, it => it.day = march(8)) == rule
  expect refusal_to_correct(hotel_sale(), terms, it => it.recorded_at = now + 1s) == rule
}

test "a sale keeps its currency while a payment or a write-off stands" {
  (credited, terms) = (credited_sale(each(:payment, :write_off)), dollars(1_000, 30))
  expect refusal_to_correct(credited, terms, _ => {})
    == "a sale keeps its currency while a payment or a write-off stands"
  undone = credited.without_credit(0) else panic("it stands")
  expect refusal_to_correct(undone, terms, _ => {}) is none
}
