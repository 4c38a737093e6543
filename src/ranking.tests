fn standing(venue_id: Str, days_unseen: Int, contradictions: Int = 0, works: Int = 3) -> Standing {
  Standing {
    venue_id,
    tally: Tally { works, days_unseen, contradictions, flags: 0, confirmations_due: 0 },
  }
}

fn order(venues: [Standing]) -> List<Text> { rank(venues).map(venue => venue.venue_id) }

test "one contradiction outranks any number of days" {
  expect order([standing("old", 9_000), standing("disputed", 0, 1)]) == ["disputed", "old"]
}

test "among venues with contradictions, the days decide" {
  expect order([standing("three", 10, 3), standing("one", 11, 1)]) == ["one", "three"]
}

test "ties keep their order, and an empty venue is left out" {
  expect order([standing("b", 0), standing("empty", 0, works: 0), standing("a", 0)]) == ["b", "a"]
  expect order([]).is_empty()
}
