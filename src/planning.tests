// Helpers for the tests of plans. Their dates are in January 2027, when the 4th is a Monday.
import time { DayNumber }
import ./days { Weekdays, parse_weekdays }
import ./schedule { Customer, Diary, Minutes, Period, Weeks }

pub fn january(date: Int) -> DayNumber { 20_818 + date }

expect days.day_text(january(4)) == "Mon 2027-01-04"

fn weekdays(text: Str) -> Weekdays { parse_weekdays(text) else panic("those are weekdays") }

pub fn customer(
  start: Int,
  weeks: Weeks,
  minutes: Minutes? = none,
  access: Str = "any",
) -> Customer {
  Customer { name: "Ann", start: january(start), weeks, access: weekdays(access), minutes }
}

pub fn leaving(leaver: Customer, end: Int) -> Customer { Customer { ..leaver, end: january(end) } }

// Returns the diary of a cleaner who works from Monday to Friday.
pub fn rain_on(dates: [Int], limit: Minutes? = none) -> Diary {
  Diary { working: weekdays("mon-fri"), rain: Set.of(dates.map(date => Int(january(date)))), limit }
}

// Plans from one date to another, and gives each visit as "due>day".
pub fn planned(
  customers: [Customer],
  rain: [Int],
  first: Int,
  last: Int,
  limit: Minutes? = none,
) -> Text {
  period = Period { first: january(first), last: january(last) }
  schedule.plan(customers, rain_on(rain, limit), period)
    .map(visit => {
      day = if visit.day is some(made) { "{made - january(0)}" } else { "missed" }
      "{visit.due - january(0)}>{day}"
    })
    .join(" ")
}
