// Works out when each visit takes place.
import time { DayNumber }
import ./backlog { Moves, can_go, minutes_of }
import ./days { Day, Weekdays, weekday_of }

part schedule_rules, schedule_proofs

// The longest cycle is as long as the calendar, which runs from the year 0 to 9999.
pub const max_weeks = 521_775

pub type Weeks = Int where 1 <= it <= max_weeks

pub const max_minutes = 1440

pub type Minutes = Int where 1 <= it <= max_minutes

// `start` is the first regular date, and `access` has the days when the property can be entered.
// `minutes` is how long a visit takes, which is only read if there's a day limit. `end` is the
// last day on which the cleaner can call, if the customer is leaving or has left.
pub data Customer {
  name: Text,
  start: DayNumber,
  weeks: Weeks,
  access: Weekdays,
  minutes: Minutes? = none,
  end: DayNumber? = none,
}

// The weekdays that the cleaner works, the dates that were lost to rain, and any limit on a day.
pub data Diary { working: Weekdays, rain: Set<Int>, limit: Minutes? = none }

// Why a customer who hasn't left can't be visited on some day.
pub type Obstacle = day_off | no_access | rain

// The days that a calendar covers, including both ends.
pub data Period { first: DayNumber, last: DayNumber } where first <= last

// `customer` is a position in the list of customers, and `due` is the regular date. `day` is when
// the visit takes place, or none if it's missed.
pub data Visit { customer: Size, due: Day, day: Day? }

// Returns the regular date that follows the one on `due`, or would but for an end date.
pub fn Customer.next_due(self, due: Day) -> Day { due + 7 * @weeks }

// Returns the first day that's too late for the visit whose regular date is `due`. That's the next
// regular date, or the day after the end date if that's sooner.
pub fn Customer.cutoff(self, due: Day) -> Day {
  end = @end else return @next_due(due)
  min(@next_due(due), end + 1)
}

fn Customer.has_left_by(self, day: Day) -> Bool { @end is some(end) and end < day }

pub fn Customer.is_due(self, day: Day) -> Bool {
  claim result == (is_regular(self, day) and is_on_the_books(self, day))

  day >= @start and (day - @start) % (7 * @weeks) == 0 and not @has_left_by(day)
}

pub fn Customer.visit_minutes(self) -> Minutes {
  @minutes else panic("with a day limit, every customer's minutes are read")
}

// Rain comes last, since it isn't to blame if the visit couldn't have been made anyway. An end date
// isn't an obstacle, since no visit falls due after it, and a search for a day stops at the cutoff.
pub fn obstacle(customer: Customer, diary: Diary, day: Day) -> Obstacle? {
  proved require is_on_the_books(customer, day)
  claim (result is none) == suits(customer, diary, day)

  weekday = weekday_of(day)
  if not diary.working.has(weekday) { return :day_off }
  if not customer.access.has(weekday) { return :no_access }
  if diary.rain.has(day) { return :rain }
  none
}

// Returns the first day that suits the visit whose regular date is `due`, before its cutoff.
pub fn first_suitable_day(customer: Customer, diary: Diary, due: Day) -> Day? {
  claim is_first_suitable(customer, diary, due, result)

  for day in due..customer.cutoff(due) {
    if obstacle(customer, diary, day) is none { return day }
  }

  none
}

// Returns the day of the visit whose regular date is `due`, or none if it's missed.
fn visit_day(customers: [Customer], position: Size, diary: Diary, moves: Moves, due: Day) -> Day? {
  proved require position < customers.size and is_regular(customers[position], due)
  proved require is_on_the_books(customers[position], due)
  proved require diary.limit is none
    or suits(customers[position], diary, due)
    or is_right_day(customers, diary, position, due, moves.get((position, due)))
  claim is_right_day(customers, diary, position, due, result)

  customer = customers[position]
  if diary.limit is none { return first_suitable_day(customer, diary, due) }
  if obstacle(customer, diary, due) is none { due } else { moves.get((position, due)) }
}

// Returns the latest regular date on or before `day`, or the first one if they're all later. The
// visits before that one have been made or missed by `day`.
fn Customer.current_due(self, day: DayNumber) -> Day {
  claim is_regular(self, result)
  claim result == @start or result <= day
  claim day < result + 7 * @weeks

  cycle = 7 * @weeks
  @start + max(day - @start, 0) / cycle * cycle
}

// Returns one customer's part of `plan`. `position` is theirs in the list of customers.
fn visits_to(
  customers: [Customer],
  position: Size,
  diary: Diary,
  moves: Moves,
  period: Period,
) -> List<Visit> {
  proved require position < customers.size
  proved require diary.limit is none or backlog.are_right_moves(moves, customers, diary, period)
  claim every visit in result {
    visit.customer == position and is_right_day(customers, diary, position, visit.due, visit.day)
  }

  claim every due: Day {
    result.count(visit => visit.due == due)
      == if is_owed(customers, diary, position, due, period) { 1 } else { 0 }
  }

  claim is_in_order(result)

  customer = customers[position]
  if customer.has_left_by(period.first) { return [] }

  var visits = List<Visit>(), due = customer.current_due(period.first)
  while due <= period.last and not customer.has_left_by(due) {
    invariant every other: Day {
      visits.count(visit => visit.due == other)
        == if other < due and is_owed(customers, diary, position, other, period) { 1 } else { 0 }
    }

    day = visit_day(customers, position, diary, moves, due)
    was_made_earlier = day is some(made) and made < period.first
    if not was_made_earlier { visits.push(Visit { customer: position, due, day }) }
    due = customer.next_due(due)
  }

  visits
}

// Returns the visits that are owed on some day of the period, by customer and then by regular date.
pub fn plan(customers: [Customer], diary: Diary, period: Period) -> List<Visit> {
  // Every visit is on the right day.
  claim every visit in result {
    visit.customer < customers.size
      and is_right_day(customers, diary, visit.customer, visit.due, visit.day)
  }

  // Each visit that's owed is there exactly once, and nothing else is.
  claim every position in 0..customers.size {
    every due: Day {
      result.count(visit => visit.customer == position and visit.due == due)
        == if is_owed(customers, diary, position, due, period) { 1 } else { 0 }
    }
  }

  claim is_in_order(result)

  moves = match diary.limit {
    some(limit) => backlog.find_moves(customers, diary, limit, period)
    none => Moves()
  }

  var visits = List<Visit>()
  for position in 0..customers.size {
    invariant every visit in visits { visit.customer < position }
    invariant every other in 0..customers.size {
      every due: Day {
        visits.count(visit => visit.customer == other and visit.due == due)
          == if other < position and is_owed(customers, diary, other, due, period) { 1 } else { 0 }
      }
    }

    visits.append(visits_to(customers, position, diary, moves, period))
  }

  visits
}
