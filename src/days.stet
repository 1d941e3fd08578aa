// The rules count in whole days. Dates are only for requests and replies.
import time
import ./policy { Weekday }

// Days since 1970-01-01. The range leaves room for any trip that leaves on a `Date`.
pub type Day = Int where 0 <= it <= 1_000_000

pub type Date = time.Date where 2000 <= it.year <= 2999, "must be in the years 2000 to 2999"

pub fn day_of(date: Date) -> Day { date.day_number() }

pub fn date_of(day: Day) -> time.Date { time.Date.from_day_number(day) }

// The service's days begin at midnight UTC.
pub fn day_at(moment: Moment) -> Day { time.date(moment).day_number() }

// Day 0 was a Thursday.
pub fn weekday_of(day: Day) -> Weekday { Weekday.all[(day + 3) % 7] }

test "weekdays agree with the calendar" (day: Day) {
  expect Int(weekday_of(day)) + 1 == date_of(day).weekday()
}
