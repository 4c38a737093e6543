// These tests break each rule in `State.rules` on purpose. The mutations never do, so nothing else
// would notice if a rule were weakened or removed.

const hotel = Venue { details: VenueDetails { name: "Hotel", town: "Jacmel" } }

// Hal is the hotel's contact, and Sam is the shop's. The others are members.
table role_of(user_id: Str) -> Role {
  "hal" or "sam" => :contact
  "coordinator"  => :coordinator
  else           => :member
}

fn sample_state() -> State {
  var sample = State {}
  sample.venues.insert("hotel", hotel)
  sample.contacts.insert("hal", "hotel")
  sample.contacts.insert("sam", "shop")
  sample
}

fn is_allowed(user_id: Str, make_edit: fn(edit State)) -> Bool {
  before = sample_state()
  var after = copy before
  var tx = saved_state.fake_tx(user_id, Moment.epoch(), role_of(user_id).rank())
  make_edit(edit after)
  saved_state.run_rules(before, after, edit tx)
  tx.broken_rule is none
}

test "only a coordinator sets someone else's name" {
  expect is_allowed(each("ann", "coordinator"), db => db.names.put("ann", "Ann"))
  expect not is_allowed("bo", db => db.names.put("ann", "Ann"))
}

test "only a coordinator says who speaks for a venue" {
  expect is_allowed("coordinator", db => db.contacts.put("sam", "hotel"))
  expect not is_allowed(each("ann", "sam"), db => db.contacts.put("sam", "hotel"))
}

test "only members change a venue, and nobody removes one" {
  renamed = Venue { details: VenueDetails { name: "Inn", town: "Jacmel" } }
  expect is_allowed("ann", db => db.venues.put("hotel", renamed))
  expect not is_allowed("hal", db => db.venues.put("hotel", renamed))
  expect not is_allowed("coordinator", db => db.venues.remove("hotel"))
}
