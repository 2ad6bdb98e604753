// The rules for when a visit takes place.
import time { DayNumber }
import ./days { Day, Weekdays, weekday_of }

// The longest cycle is as long as the calendar, which runs from the year 0 to 9999.
pub const max_weeks = 521_775

pub type Weeks = Int where 1 <= it <= max_weeks

// `start` is the first regular date, and `access` has the days when the property can be entered.
pub data Customer { name: Text, start: DayNumber, weeks: Weeks, access: Weekdays }

// The weekdays that the cleaner works, and the dates that were lost to rain.
pub data Diary { working: Weekdays, rain: Set<Int> }

// Why a customer can't be visited on some day.
pub type Obstacle = day_off | no_access | rain

// Returns the regular date that follows the one on `due`.
pub fn Customer.next_due(self, due: Day) -> Day { due + 7 * @weeks }

// Rain comes last, since it isn't to blame if the visit couldn't have been made anyway.
pub fn obstacle(customer: Customer, diary: Diary, day: Day) -> Obstacle? {
  claim (result is none) == suits(customer, diary, day)

  weekday = weekday_of(day)
  if not diary.working.has(weekday) { return :day_off }
  if not customer.access.has(weekday) { return :no_access }
  if diary.rain.has(day) { return :rain }
  none
}

// Returns the day of the visit whose regular date is `due`, or none if it's missed.
fn visit_day(customer: Customer, diary: Diary, due: Day) -> Day? {
  claim is_right_day(customer, diary, due, result)

  for day in due..customer.next_due(due) {
    if obstacle(customer, diary, day) is none { return day }
  }

  none
}

// The terms below are SPEC.md's rules, for the claims to use.

// The day is dry, is a working day and allows access to the property.
spec fn suits(customer: Customer, diary: Diary, day: Day) -> Bool {
  not diary.rain.has(day)
    and diary.working.has(weekday_of(day))
    and customer.access.has(weekday_of(day))
}

// A visit is on the earliest day that suits, from its regular date up to but not including the next
// one. It's missed only if there's no such day.
spec fn is_right_day(customer: Customer, diary: Diary, due: Day, chosen: Day?) -> Bool {
  next_due = due + 7 * customer.weeks
  match chosen {
    some(day) => due <= day < next_due
      and suits(customer, diary, day)
      and every earlier in due..day { not suits(customer, diary, earlier) }
    none => every day in due..next_due { not suits(customer, diary, day) }
  }
}
