// The days of a scene, which starts on Monday, March 1, 2027.
import time { Date }
import server/scenarios
import ../haiti

pub fn january(day: Int) -> Date { Date.of(2027, 1, day) else panic("January has no such day") }

pub fn february(day: Int) -> Date { Date.of(2027, 2, day) else panic("February has no such day") }

pub fn march(day: Int) -> Date { Date.of(2027, 3, day) else panic("March has no such day") }

// These two follow the scene's clock.
pub fn today() -> Date { haiti.today(Clock.now()) }

pub fn days_ago(count: Int) -> Date { today().plus_days(-count) else panic("out of range") }

pub fn skip_to_march(day: Int) {
  scenarios.move_clock(24h * (march(day).day_number() - today().day_number()))
}
