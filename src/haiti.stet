// Days are counted by Haiti's calendar, so that everyone is shown the same figures.
import calls
import time { Date }
import tzdata
import zone

pub fn time_zone() -> zone.Zone {
  tzdata.load("America/Port-au-Prince") else panic("tzdata has every zone")
}

pub fn today(now: Moment) -> Date { time_zone().to_local(now).date }

pub fn check_has_come(day: Date, current: Date) {
  if day > current {
    fail calls.invalid("That day hasn't come yet.", field: "day")
  }
}

test "the day changes at midnight in Haiti, in winter and in summer" {
  midnight = time.parse(each("2027-01-10T05:00:00Z", "2027-07-10T04:00:00Z")) else panic("valid")
  expect today(midnight - 1s).day == 9 and today(midnight).day == 10
}
