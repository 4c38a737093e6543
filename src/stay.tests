pub fn march(day: Int) -> Date { Date.of(2027, 3, day) else panic("March has no such day") }

pub fn report(spot: Spot, day: Int, author_id: Str = "someone") -> Report {
  Report { spot, day: march(day), author_id }
}

fn new_stay() -> Stay { Stay("hotel", march(1)) }

test "only a sighting resets the days" {
  var stay = new_stay()
  stay.confirm(report(each(Spot.all), 8))
  stay.observe(report(:gone, 9), march(9))
  expect stay.days_unseen(march(11)) == 10
  stay.observe(report(each(Spot.on_wall, Spot.in_storage), 10), march(10))
  expect stay.days_unseen(march(11)) == 1
}

expect Stay("hotel", march(2)).days_unseen(march(1)) == 0

test "a venue can't take back a report that a work is gone" {
  var stay = new_stay()
  stay.confirm(report(:gone, 5))
  stay.confirm(report(:on_wall, 6))
  expect stay.missing?.since == march(5)
}

test "a sighting has to follow the latest report that a work is missing" {
  var stay = new_stay()
  stay.confirm(report(:gone, 5))
  stay.observe(report(:gone, 9), march(9))
  stay.observe(report(:on_wall, each(4, 7, 9)), march(12))
  expect stay.missing == Missing { since: march(5), last_reported: march(9) }
  stay.observe(report(:in_storage, 10), march(12))
  expect stay.missing is none
}

test "a work can be found on the day that it's reported missing" {
  var stay = new_stay()
  stay.confirm(report(:gone, 5))
  stay.observe(report(:in_storage, 5), march(5))
  expect stay.missing is none
}

test "a visit that's recorded late doesn't replace a newer one" {
  var stay = new_stay()
  stay.observe(report(:on_wall, 9), march(9))
  before = copy stay
  stay.observe(report(each(Spot.all), 8), march(12))
  expect stay == before
}

test "it takes both accounts to make a contradiction, and either can end it" {
  var stay = new_stay()
  stay.confirm(report(:on_wall, 2))
  expect not stay.is_contradicted()
  stay.observe(report(:in_storage, 3), march(3))
  expect stay.is_contradicted()
  if each(true, false) {
    stay.confirm(report(:in_storage, 4))
  } else {
    stay.observe(report(:on_wall, 4), march(4))
  }

  expect not stay.is_contradicted()
}

test "wall and storage contradict within 7 days either way, and gone does however far apart" {
  (said, found) = each((Spot.on_wall, Spot.in_storage), (Spot.in_storage, Spot.on_wall))
  (day, is_close) = each((7, false), (8, true), (15, true), (22, true), (23, false))
  expect with_accounts(report(said, 15), report(found, day)).is_contradicted() == is_close
  expect with_accounts(report(:gone, 15), report(found, day)).is_contradicted()
  expect with_accounts(report(said, 15), report(:gone, day)).is_contradicted()
}

fn with_accounts(venue_word: Report, member_word: Report) -> Stay {
  Stay { ..new_stay(), venue_word, member_word }
}

test "a confirmation is due 30 days after the last, whatever members have seen" {
  var stay = new_stay()
  stay.observe(report(:on_wall, 20), march(20))
  expect not stay.is_confirmation_due(march(30)) and stay.is_confirmation_due(march(31))
  stay.confirm(report(:on_wall, 2))
  expect not stay.is_confirmation_due(march(31))
}

type FewDays = Int where 0 <= it <= 3
data Step { is_member: Bool, spot: Spot, days_passed: FewDays, days_late: FewDays }
data Told { is_member: Bool, spot: Spot, day: Int, recorded_on: Int }

// The model keeps every report, and asks of each loss whether any sighting answers it.
fn is_missing_in_model(log: [Told]) -> Bool {
  for i, loss in log {
    if loss.spot is not :gone { continue }
    var is_answered = false
    for j, sighting in log {
      if not sighting.is_member or sighting.spot is :gone { continue }
      is_later_that_day = j > i and sighting.day == loss.day and sighting.recorded_on == loss.day
      if sighting.day > loss.day or is_later_that_day { is_answered = true }
    }

    if not is_answered { return true }
  }

  false
}

fn is_contradicted_in_model(log: [Told]) -> Bool {
  by_day = log.sorted_by(it => it.day)
  said = by_day.last_where(it => not it.is_member) else return false
  found = by_day.last_where(it => it.is_member) else return false
  if (said.spot is :gone) != (found.spot is :gone) { return true }
  said.spot != found.spot and said.day - 7 <= found.day <= said.day + 7
}

test "a stay agrees with a model that keeps every report" (steps: List<Step>) {
  var stay = Stay("hotel", Date.from_day_number(0)), log = List<Told>(), today = 0
  for step in steps {
    today += step.days_passed
    day = if step.is_member { max(0, today - step.days_late) } else { today }
    told = Report { spot: step.spot, day: Date.from_day_number(day), author_id: "someone" }
    if step.is_member {
      stay.observe(told, Date.from_day_number(today))
    } else {
      stay.confirm(told)
    }

    log.push(Told { is_member: step.is_member, spot: step.spot, day, recorded_on: today })

    last_seen =
      log.filter(it => it.is_member and it.spot is not :gone).map(it => it.day).max() else 0
    expect stay.days_unseen(Date.from_day_number(today)) == today - last_seen
    expect (stay.missing is not none) == is_missing_in_model(log)
    expect stay.is_contradicted() == is_contradicted_in_model(log)
  }
}
