// Which venue would be the most useful to visit next.
import json { Json }
import time { Date }
import ./stay { Stay }

// The figures for all the paintings at one venue.
pub data Tally {
  works: Int,
  days_unseen: Int,
  contradictions: Int,
  flags: Int,  // both the missing works and the reported sales
  confirmations_due: Int,
}

// Open pages and other callers know it by its earlier name.
pub Tally is Json { flags as "missing" }

pub fn Tally.new(stays: [Stay], today: Date) -> Tally {
  claim result.works == stays.size
  claim result.days_unseen
    == stays.sum(stay => max(0, today.day_number() - stay.last_seen.day_number()))
  claim result.contradictions == stays.count(stay => stay.is_contradicted())
  claim result.flags == stays.count(stay => stay.flag is not none)

  Tally {
    works: stays.size,
    days_unseen: stays.sum(stay => stay.days_unseen(today)),
    contradictions: stays.count(stay => stay.is_contradicted()),
    flags: stays.count(stay => stay.flag is not none),
    confirmations_due: stays.count(stay => stay.is_confirmation_due(today)),
  }
}

pub data Standing { venue_id: Text, tally: Tally }

// Leaves out the venues that have no paintings. Those that tie stay in the order given.
pub fn rank(venues: [Standing]) -> List<Standing> {
  claim is_permutation(result, venues.filter(venue => venue.tally.works > 0))
  claim every j in 0..result.size {
    every i in 0..j { may_precede(result[i].tally, result[j].tally) }
  }

  claim if venues.strictly_sorted((a, b) => a.venue_id < b.venue_id) {
    every j in 0..result.size {
      every i in 0..j { comes_before(result[i], result[j]) }
    }
  }

  venues
    .filter(venue => venue.tally.works > 0)
    .sorted_by(venue => (venue.tally.contradictions <= 0, -venue.tally.days_unseen))
}

// A venue that was added earlier has a lower id.
pub spec fn comes_before(first: Standing, second: Standing) -> Bool {
  may_precede(first.tally, second.tally)
    and (first.venue_id < second.venue_id or not may_precede(second.tally, first.tally))
}

spec fn may_precede(first: Tally, second: Tally) -> Bool {
  if (first.contradictions > 0) == (second.contradictions > 0) {
    first.days_unseen >= second.days_unseen
  } else {
    first.contradictions > 0
  }
}

// A venue only goes ahead of one with more days unseen if somebody's latest word is that a work is
// gone, or a member has seen it since its venue said "sold", or its two accounts differ within a
// week.
pub proof fn rehanging_puts_no_venue_first(stays: [Stay], other: Tally, today: Date) {
  spec tally = Tally(stays, today)
  claim if may_precede(tally, other) and tally.days_unseen < other.days_unseen {
    any stay in stays {
      stay.venue_word is some(said) and match stay.member_word {
        none => said.spot is :gone
        some(found) if said.spot is :sold(_) =>
          found.spot is :on_wall | :in_storage and found.day > said.day
        some(found) => said.spot != found.spot
          and (said.spot is :gone
            or found.spot is :gone
            or -7 <= said.day.day_number() - found.day.day_number() <= 7)
      }
    }
  }
}

// If a venue says that a work is gone, and the members' account isn't that they couldn't find it,
// no number of days puts an undisputed venue ahead of it.
pub proof fn vanished_work_gets_its_visit(stays: [Stay], other: Tally, today: Date) {
  spec tally = Tally(stays, today)
  claim every stay in stays {
    if stay.venue_word?.spot == :gone and stay.member_word?.spot != :gone {
      tally.contradictions > 0 and (other.contradictions > 0 or not may_precede(other, tally))
    }
  }
}
