// The days of a scene, which starts on Monday, March 1, 2027.
import time { Date }
import server/scenarios
import ../haiti

pub fn march(day: Int) -> Date { Date.of(2027, 3, day) else panic("March has no such day") }

// Every scene starts on March 1, 2027.
pub fn days_ago(count: Int) -> Date {
  Date.of(2027, 3, 1)?.plus_days(-count) else panic("out of range")
}

pub fn skip_to_march(day: Int) {
  today = haiti.today(Clock.now())
  scenarios.move_clock(24h * (march(day).day_number() - today.day_number()))
}
