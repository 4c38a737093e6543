import ./flags
import ./painting { Entry, Event, Whereabouts }
import ./helpers/days { march }
import ./helpers/samples { Finding, findings, report, sold_for }

fn new_stay() -> Stay { Stay("hotel", march(1)) }

test "only a sighting resets the days" {
  var stay = new_stay()
  stay.confirm(report(each(findings + [sold_for(500)]), 8))
  stay.observe(report(:gone, 9), march(9), none)
  expect stay.days_unseen(march(11)) == 10
  stay.observe(report(each(Spot.on_wall, Spot.in_storage), 10), march(10), none)
  expect stay.days_unseen(march(11)) == 1
}

expect Stay("hotel", march(2)).days_unseen(march(1)) == 0

test "a venue can't take back a report that a work is gone" {
  var stay = new_stay()
  stay.confirm(report(:gone, 5))
  stay.confirm(report(:on_wall, 6))
  expect stay.flag?.first_reported == march(5)
}

test "a sighting has to follow the latest report that a work is missing" {
  var stay = new_stay()
  stay.confirm(report(:gone, 5))
  stay.observe(report(:gone, 9), march(9), none)
  stay.observe(report(:on_wall, each(4, 7, 9)), march(12), none)
  expect stay.flag == Flag { first_reported: march(5), last_reported: march(9) }
  stay.observe(report(:in_storage, 10), march(12), none)
  expect stay.flag is none
}

test "a work can be found on the day that it's reported missing" {
  var stay = new_stay()
  stay.confirm(report(:gone, 5))
  stay.observe(report(:in_storage, 5), march(5), none)
  expect stay.flag is none
}

test "a visit that's recorded late doesn't replace a newer one" {
  var stay = new_stay()
  stay.observe(report(:on_wall, 9), march(9), none)
  before = copy stay
  stay.observe(report(each(findings), 8), march(12), none)
  expect stay == before
}

test "it takes a visit to contradict wall or storage, and either side can end that" {
  var stay = new_stay()
  stay.confirm(report(:on_wall, 2))
  expect not stay.is_contradicted()
  stay.observe(report(:in_storage, 3), march(3), none)
  expect stay.is_contradicted()
  if each(true, false) {
    stay.confirm(report(:in_storage, 4))
  } else {
    stay.observe(report(:on_wall, 4), march(4), none)
  }

  expect not stay.is_contradicted()
}

test "wall and storage contradict within 7 days either way, and gone does however far apart" {
  (said, found) = each((Spot.on_wall, Spot.in_storage), (Spot.in_storage, Spot.on_wall))
  (day, is_close) = each((7, false), (8, true), (15, true), (22, true), (23, false))
  expect with_accounts(report(said, 15), report(found, day)).is_contradicted() == is_close
  expect with_accounts(report(:gone, 15), report(found, day)).is_contradicted()
  expect with_accounts(report(said, 15), report(:gone, day)).is_contradicted()
}

test "“sold” flags a work, and contradicts just a sighting from a later day" {
  var stay = new_stay()
  stay.confirm(report(sold_for(500), 15))
  expect stay.flag?.first_reported == march(15) and not stay.is_contradicted()

  (found, day) = (each(findings), each(14, 15, 16, 30))
  expect with_accounts(report(sold_for(500), 15), report(found, day)).is_contradicted()
    == (found is not :gone and day > 15)
}

test "a flag is a reported sale until something answers the “sold”, or the venue takes it back" {
  var stay = new_stay()
  stay.observe(report(:gone, 5), march(5), none)
  stay.confirm(report(sold_for(500), 6))
  stay.observe(report(:gone, 9), march(9), none)
  var entries: List<Entry> = [
    entry(:visit(:gone, 0), 5), entry(:confirmation(sold_for(500)), 6), entry(:visit(:gone, 0), 9),
  ]
  expect flags.reported_sale(stay, entries) == Money { amount: 500, currency: :gourdes }

  act = each(Act.closing, :confirmation(:gone), :visit(:on_wall, 3))
  match act {
    :closing => stay = accounted_for(stay) else panic("it's flagged")
    :confirmation(spot) => stay.confirm(report(spot, 10))
    :visit(spot, days_late) => stay.observe(report(spot, 10 - days_late), march(10), none)
  }

  stay.observe(report(:gone, 10), march(10), none)
  entries.extend([entry(act, 10), entry(:visit(:gone, 0), 10)])
  expect stay.flag is not none and flags.reported_sale(stay, entries) is none
}

fn entry(act: Act, day_in_march: Int) -> Entry {
  recorded_on = march(day_in_march).day_number()
  day = if act is :visit(_, days_late) { recorded_on - days_late } else { recorded_on }
  Told { act, day, recorded_on }.entry()
}

fn with_accounts(venue_word: Report, member_word: Report) -> Stay {
  Stay { ..new_stay(), venue_word, member_word }
}

test "a confirmation is due 30 days after the last, whatever members have seen" {
  var stay = new_stay()
  stay.observe(report(:on_wall, 20), march(20), none)
  expect not stay.is_confirmation_due(march(30)) and stay.is_confirmation_due(march(31))
  stay.confirm(report(:on_wall, 2))
  expect not stay.is_confirmation_due(march(31))
}

// Returns none if there's no matter to close.
fn accounted_for(stay: Stay) -> Stay? {
  :at_venue(closed) = try Whereabouts.at_venue(stay).settled(:accounted_for) else panic("it stays")
  closed
}

test "a report opens a new matter if it's from the day that the last was closed, or later" {
  var stay = new_stay()
  stay.confirm(report(:gone, 5))
  stay = accounted_for(stay) else panic("it's flagged")
  day = each(3, 5, 6, 8)
  stay.observe(report(:gone, day), march(8), closed_on: march(6))
  flag = Flag { first_reported: march(day), last_reported: march(day) }
  expect stay.flag == if day < 6 { none } else { some(flag) }
}

type FewDays = Int where 0 <= it <= 3
type Act = confirmation(Spot) | visit(spot: Finding, days_late: FewDays) | closing
data Step { act: Act, days_passed: FewDays }
data Told { act: Act, day: Int, recorded_on: Int }

fn Told.entry(self) -> Entry {
  event: Event = match @act {
    :confirmation(spot) => :confirmed(spot)
    :visit(spot, _) => :observed(spot)
    :closing => :settled(:accounted_for)
  }

  (day, recorded_on) = (Date.from_day_number(@day), Date.from_day_number(@recorded_on))
  Entry { event, day, recorded_on, author_id: "someone", venue_id: "hotel" }
}

// The model keeps all that was told, and asks of each loss whether anything answers it.
fn is_open_in_model(log: [Told], i: Int) -> Bool {
  loss = log[i]
  if loss.act is not :confirmation(:gone | :sold(_)) | :visit(:gone, _) { return false }
  var is_answered = log[i..].any(it => it.act is :closing)
    or log.any(it => it.act is :closing and it.day > loss.day)
  for j, sighting in log {
    if sighting.act is not :visit(:on_wall | :in_storage, _) { continue }
    is_later_that_day = j > i and sighting.day == loss.day and sighting.recorded_on == loss.day
    if sighting.day > loss.day or is_later_that_day { is_answered = true }
  }

  not is_answered
}

fn is_flagged_in_model(log: [Told]) -> Bool {
  for i in 0..log.size {
    if is_open_in_model(log, i) { return true }
  }

  false
}

fn reported_sale_in_model(log: [Told]) -> Money? {
  i = try log.find_last_where(it => it.act is :confirmation(_))
  if log[i].act is :confirmation(:sold(price)) and is_open_in_model(log, i) { price } else { none }
}

// Of the last day's visits, it's the last to be recorded, leaving out any late sighting that comes
// after a "not found" which no sighting answered that same day.
fn members_account_in_model(log: [Told]) -> Told? {
  last_day = try log.filter(it => it.act is :visit(_, _)).map(it => it.day).max()
  visits = log.filter(it => it.act is :visit(_, _) and it.day == last_day)
  firm = visits.last_where(it => it.act is :visit(:gone, _) or it.recorded_on == it.day)
  if firm?.act is some(:visit(:gone, _)) { firm } else { visits.last() }
}

fn is_contradicted_in_model(log: [Told]) -> Bool {
  venue = log.last_where(it => it.act is :confirmation(_)) else return false
  member = members_account_in_model(log) else return venue.act is :confirmation(:gone)
  (:confirmation(said), :visit(found, _)) = (venue.act, member.act) else panic("just found")
  if said is :sold(_) { return found is not :gone and member.day > venue.day }
  if (said is :gone) != (found is :gone) { return true }
  said != found and venue.day - 7 <= member.day <= venue.day + 7
}

fn expect_agreement(steps: [Step]) {
  var stay = Stay("hotel", Date.from_day_number(0)), log = List<Told>(), today = 0
  var closed_on: Date? = none
  for step in steps {
    today += step.days_passed
    day = if step.act is :visit(_, days_late) { max(0, today - days_late) } else { today }
    (date, now, author_id) = (Date.from_day_number(day), Date.from_day_number(today), "someone")
    match step.act {
      :confirmation(spot) => stay.confirm(Report { spot, day: date, author_id })
      :visit(spot, _) => stay.observe(Report { spot, day: date, author_id }, now, closed_on)
      :closing => {
        closed = accounted_for(stay)
        expect (closed is not none) == is_flagged_in_model(log)
        stay = closed else continue
        closed_on = now
      }
    }

    log.push(Told { act: step.act, day, recorded_on: today })

    sightings = log.filter(it => it.act is :visit(:on_wall | :in_storage, _))
    expect stay.days_unseen(now) == today - (sightings.map(it => it.day).max() else 0)
    expect (stay.flag is not none) == is_flagged_in_model(log)
    expect flags.reported_sale(stay, log.map(it => it.entry())) == reported_sale_in_model(log)
    account = members_account_in_model(log)
    expect stay.member_word?.day.day_number() == account?.day
    if account?.act is some(:visit(spot, _)) { expect stay.member_word?.spot == spot }
    expect stay.is_contradicted() == is_contradicted_in_model(log)
  }
}

test "a stay agrees with a model that keeps every report and closing" (steps: List<Step>) {
  expect_agreement(steps)
}

// Generated steps seldom fall on the same day, which is where the rules are finest.
test "it agrees for every four steps that are at most a day apart" {
  var choices = List<Step>()
  for days_passed in [FewDays(0), FewDays(1)] {
    for act in [Act.closing, :confirmation(sold_for(500))] {
      choices.push(Step { act, days_passed })
    }

    for spot in [Spot.on_wall, Spot.gone] {
      for act in [Act.confirmation(spot), :visit(spot, 0), :visit(spot, 1)] {
        choices.push(Step { act, days_passed })
      }
    }
  }

  first = each(choices)
  for second in choices {
    for third in choices {
      for fourth in choices { expect_agreement([first, second, third, fourth]) }
    }
  }
}
