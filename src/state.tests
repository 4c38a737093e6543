// These tests break each rule in `State.rules` on purpose. The mutations never do, so nothing else
// would notice if a rule were weakened or removed.
import ./painting { Details, Event, Whereabouts }
import ./stay { Stay, march, report }

const hotel = Venue { details: VenueDetails { name: "Hotel", town: "Jacmel" } }

// Hal is the hotel's contact, and Sam is the shop's. The others are members.
table role_of(user_id: Str) -> Role {
  "hal" or "sam" => :contact
  "coordinator"  => :coordinator
  else           => :member
}

// The hotel said on March 5 that Ann's painting is gone.
fn flagged_stay() -> Stay {
  var flagged = Stay("hotel", march(1))
  flagged.confirm(report(:gone, 5, "hal"))
  flagged
}

fn market(whereabouts: Whereabouts, painter_id: Str = "ann") -> Private<Painting> {
  Private(painter_id, Painting { details: Details { title: "Market" }, whereabouts })
}

fn entry(author_id: Str, event: Event, day: Int) -> Private<Entry> {
  Private("ann", Entry {
    event,
    day: march(day),
    recorded_on: march(9),
    author_id,
    venue_id: "hotel",
  })
}

fn sample_state() -> State {
  var sample = State {}
  sample.venues.insert("hotel", hotel)
  sample.contacts.insert("hal", "hotel")
  sample.contacts.insert("sam", "shop")
  sample.paintings.insert("market", market(:at_venue(flagged_stay())))
  sample.history.insert(("market", 0), entry("hal", :confirmed(:gone), 5))
  sample
}

fn is_allowed(user_id: Str, make_edit: fn(edit State)) -> Bool {
  is_allowed_from(sample_state(), user_id, make_edit)
}

fn is_allowed_from(before: State, user_id: Str, make_edit: fn(edit State)) -> Bool {
  var after = copy before
  var tx = saved_state.fake_tx(user_id, Moment.epoch(), role_of(user_id).rank())
  make_edit(edit after)
  saved_state.run_rules(before, after, edit tx)
  tx.broken_rule is none
}

test "only a coordinator sets someone else's name" {
  expect is_allowed(each("ann", "coordinator"), db => db.names.put("ann", "Ann"))
  expect not is_allowed("bo", db => db.names.put("ann", "Ann"))
}

test "only a coordinator says who speaks for a venue" {
  expect is_allowed("coordinator", db => db.contacts.put("sam", "hotel"))
  expect not is_allowed(each("ann", "sam"), db => db.contacts.put("sam", "hotel"))
}

test "only members change a venue, and nobody removes one" {
  renamed = Venue { details: VenueDetails { name: "Inn", town: "Jacmel" } }
  expect is_allowed("ann", db => db.venues.put("hotel", renamed))
  expect not is_allowed("hal", db => db.venues.put("hotel", renamed))
  expect not is_allowed("coordinator", db => db.venues.remove("hotel"))
}

test "history is only added to, and in one's own name" {
  expect is_allowed("ann", db => db.history.put(("market", 1), entry("ann", :left, 1)))
  expect not is_allowed("bo", db => db.history.put(("market", 1), entry("ann", :left, 1)))
  expect not is_allowed(
    "hal",
    db => db.history.put(("market", 0), entry("hal", :confirmed(:on_wall), 5)),
  )
  expect not is_allowed(each("ann", "hal", "coordinator"), db => db.history.remove(("market", 0)))
}

test "only its painter describes a work, or moves it" {
  renamed = Private("ann", Painting {
    details: Details { title: "Fair" },
    whereabouts: :at_venue(flagged_stay()),
  })

  expect is_allowed("ann", db => db.paintings.put("market", renamed))
  other = each("bo", "hal", "coordinator")
  expect not is_allowed(other, db => db.paintings.put("market", renamed))
  expect not is_allowed(other, db => db.paintings.put("new", market(:with_painter)))
  expect not is_allowed(
    other,
    db => db.paintings.put("market", market(:at_venue(flagged_stay()), other)),
  )
  expect not may_record(other, :left, 6, it => it.venue_id = "shop")
}

// Whether the rules let someone make this edit to the stay, along with this entry in its history.
fn may_record(user_id: Str, event: Event, day: Int, make_edit: fn(edit Stay)) -> Bool {
  var edited = flagged_stay()
  make_edit(edit edited)
  is_allowed(user_id, db => {
    db.paintings.put("market", market(:at_venue(edited)))
    db.history.insert(("market", 1), entry(user_id, event, day))
  })
}

test "only a member's sighting resets the days unseen" {
  expect may_record("bo", :observed(:on_wall), 4, it => it.last_seen = march(4))
  expect not may_record("bo", :observed(:on_wall), 3, it => it.last_seen = march(4))
  expect not may_record(each("ann", "bo"), :observed(:gone), 4, it => it.last_seen = march(4))
  event = each(Event.confirmed(:on_wall), Event.observed(:on_wall))
  expect not may_record("hal", event, 4, it => it.last_seen = march(4))
}

test "only its contact speaks for a venue, and only a member for the cooperative" {
  word = report(:on_wall, 6)
  expect may_record("hal", :confirmed(:on_wall), 6, it => it.venue_word = word)
  expect not may_record(each("sam", "ann"), :confirmed(:on_wall), 6, it => it.venue_word = word)
  expect not may_record("hal", :observed(:on_wall), 6, it => it.member_word = word)
}

test "a work that's reported missing is flagged" {
  event = each(Event.left, Event.observed(:gone), Event.confirmed(:gone))
  is_saved = is_allowed("ann", db => {
    db.paintings.put("new", market(:at_venue(Stay("hotel", march(1)))))
    db.history.insert(("new", 0), entry("ann", event, 1))
  })

  expect is_saved == (event is :left)
}

test "a work stays flagged until a member finds it or its painter closes the matter" {
  expect may_record("bo", :observed(:in_storage), 6, it => it.missing = none)
  expect may_record("ann", :settled(:accounted_for), 6, it => it.missing = none)
  expect not may_record("bo", :observed(:in_storage), 4, it => it.missing = none)
  expect not may_record("hal", :confirmed(:on_wall), 6, it => it.missing = none)
  expect not may_record("coordinator", :settled(:accounted_for), 6, it => it.missing = none)
  expect not is_allowed("ann", db => db.paintings.remove("market"))
}

// Whether the rules let Ann move her painting, once this happened to it at the hotel on March 6.
fn may_move(event: Event, earlier: Whereabouts, later: Stay) -> Bool {
  var before = sample_state()
  before.paintings.put("market", market(earlier))
  before.history.insert(("market", 1), entry("bo", event, 6))
  is_allowed_from(before, "ann", db => db.paintings.put("market", market(:at_venue(later))))
}

test "a work isn't left on a day before a member saw it at another venue" {
  (sighting, too_early) = (Event.observed(each(:on_wall, :in_storage)), Stay("shop", march(5)))
  expect not may_move(sighting, :with_painter, too_early)
  expect not may_move(sighting, :at_venue(Stay { ..too_early, venue_id: "hotel" }), too_early)
  expect not may_move(sighting, :at_venue(Stay { ..too_early, left_on: march(6) }), too_early)
  expect may_move(sighting, :with_painter, Stay("shop", march(6)))
  expect may_move(sighting, :with_painter, Stay("hotel", march(5)))
  expect may_move(each(:left, :confirmed(:on_wall), :observed(:gone)), :with_painter, too_early)

  // Saved data may have such a stay already, and that mustn't stop it from changing.
  expect may_move(sighting, :at_venue(too_early), Stay {
    ..too_early,
    member_word: report(:on_wall, 5),
  })
}
