// Weeks run from Monday to Sunday, and each is named by the date of its Monday.
import time { Date }

pub type Week = Date where it.weekday() == 1, "must be a Monday"

// The day on which something was done.
pub type Day = Date where it.year >= 2000, "must be in 2000 or later"

// Whether it's still to come in every time zone. The furthest ahead is 14 hours from UTC.
pub fn is_in_future(day: Date, now: Moment) -> Bool { now + 14h < day.start_of_day() }

pub fn week_of(day: Day) -> Week {
  claim never panics
  claim 0 <= day.day_number() - result.day_number() < 7

  day.monday()
}

// The later of two weeks, either of which may be missing.
pub spec fn later(a: Week?, b: Week?) -> Week? {
  first = a else return b
  second = b else return a
  if first > second { a } else { b }
}

// Whether its Sunday is over in UTC.
pub fn has_ended(week: Week, now: Moment) -> Bool {
  claim result == (now.ms() >= (week.day_number() + 7) * 86_400_000)

  now - week.start_of_day() >= 7 * 24h
}
