// What's known about a painting while it's at one venue. There are two accounts of it, the venue's
// and the members', and neither ever stands in for the other.
import time { Date }
import server/store
import ./money { Money }

// From a member, `gone` means that they looked and couldn't find it. Only a venue says `sold`.
pub type Spot = on_wall | in_storage | gone | sold(Money)

pub data Report { spot: Spot, day: Date, author_id: Text }

// A work is flagged once it's reported gone, sold or not found. It takes the history to tell
// whether that makes it missing or a reported sale, and since when.
pub data Flag { first_reported: Date, last_reported: Date }

Flag is store.Row { first_reported as "since" }

// `id` tells a work's stays apart, even two with the same venue and day. A contact is sent it, so
// it mustn't be a count of anything. It's blank in a stay that an earlier release began.
pub data Stay {
  id: Text = "",
  venue_id: Text,
  left_on: Date,
  last_seen: Date,
  venue_word: Report? = none,
  member_word: Report? = none,
  flag: Flag? = none,
}

pub Stay is store.Row { flag as "missing" }

pub const days_between_confirmations = 30

// If "on the wall" and "in storage" are further apart than this, the work was simply moved.
const max_days_to_contradict = 7

// Whoever leaves a painting has it before their eyes, so that's its first sighting.
pub fn Stay.new(venue_id: Str, left_on: Date) -> Stay {
  Stay { venue_id, left_on, last_seen: left_on }
}

// The server's clock may be set back, which mustn't take days off a venue's total.
pub fn Stay.days_unseen(self, today: Date) -> Int {
  max(0, today.day_number() - @last_seen.day_number())
}

// Until a member has reported, there's only the leaving, which says that the work is there but not
// where it's kept.
pub fn Stay.is_contradicted(self) -> Bool {
  claim if @venue_word is some(said) and @member_word is some(found) {
    match (said.spot, found.spot) {
      (:sold(_), :on_wall | :in_storage) => result == (found.day > said.day)
      (:gone, :on_wall | :in_storage) | (:on_wall | :in_storage, :gone) => result
      (:on_wall, :in_storage) | (:in_storage, :on_wall) =>
        result == (-7 <= said.day.day_number() - found.day.day_number() <= 7)
      (_, :sold(_)) => true  // `State.rules` keeps a member from saying that.
      else => not result
    }
  } else {
    result == (@venue_word?.spot == :gone)
  }

  venue = @venue_word else return false
  member = @member_word else return venue.spot is :gone
  if venue.spot is :sold(_) {
    return member.spot is :on_wall | :in_storage and member.day > venue.day
  }

  if venue.spot == member.spot { return false }
  if venue.spot is :gone or member.spot is :gone { return true }
  (venue.day.day_number() - member.day.day_number()).abs() <= max_days_to_contradict
}

pub fn Stay.is_confirmation_due(self, today: Date) -> Bool {
  latest = @venue_word?.day else @left_on
  today.day_number() - latest.day_number() >= days_between_confirmations
}

// Takes down what the venue says.
pub fn Stay.confirm(edit self, report: Report) {
  claim @venue_word == report
  claim @last_seen == old @last_seen and @member_word == old @member_word
  claim (@flag is not none) == (report.spot is :gone | :sold(_) or (old @flag) is not none)

  @venue_word = report
  if report.spot is :gone | :sold(_) { @raise_flag(report.day) }
}

// Takes down what a member found. A visit may be recorded days later, after newer reports, or
// after the painter closed the matter on `closed_on`.
pub fn Stay.observe(edit self, report: Report, today: Date, closed_on: Date?) {
  require report.spot is not :sold(_)
  spec is_late_sighting = report.spot is not :gone and report.day < today
  spec is_outdated = (old @member_word) is some(newest)
    and (newest.day > report.day
      or (newest.day == report.day and newest.spot is :gone and is_late_sighting))
  claim if is_outdated { @member_word == old @member_word } else { @member_word == report }
  claim @venue_word == old @venue_word
  claim @last_seen
    == if report.spot is :gone { old @last_seen } else { max(old @last_seen, report.day) }
  claim if report.spot is :gone {
    is_answered = report.day < @last_seen or (closed_on is some(closing) and report.day < closing)
    if is_answered { @flag == old @flag } else { @flag is not none }
  }

  claim if (old @flag) is some(flag) {
    is_after_report = report.day > flag.last_reported or flag.last_reported == report.day == today
    (@flag is none) == (report.spot is not :gone and is_after_report)
  }

  // While a member's "not found" keeps the work flagged, the members don't say that it's there.
  claim if (old @member_word) is some(loss) and loss.spot is :gone and report.day <= today {
    if @flag?.last_reported == loss.day { @member_word?.spot == :gone }
  }

  if @member_word?.gives_way_to(report, today) != false { @member_word = report }
  if report.spot is :gone {
    is_news = report.day >= @last_seen and report.day >= (closed_on else report.day)
    if is_news { @raise_flag(report.day) }
  } else {
    @last_seen = max(@last_seen, report.day)
    if @flag is some(flag) and flag.is_ended_by_sighting(report.day, today) { @flag = none }
  }
}

// A sighting on the day of a "not found" may have come before it, unless it's recorded that day.
fn Report.gives_way_to(self, visit: Report, today: Date) -> Bool {
  is_late_sighting = visit.spot is not :gone and visit.day < today
  if @spot is :gone and is_late_sighting { visit.day > @day } else { visit.day >= @day }
}

fn Stay.raise_flag(edit self, day: Date) {
  earlier = @flag else Flag { first_reported: day, last_reported: day }
  @flag = Flag {
    first_reported: min(earlier.first_reported, day),
    last_reported: max(earlier.last_reported, day),
  }
}

// A sighting on the day of the report may have come before it. So it only counts if it's recorded
// that same day, by a member who has the flag in front of them.
fn Flag.is_ended_by_sighting(self, day: Date, today: Date) -> Bool {
  day > @last_reported or (day == @last_reported and day == today)
}
