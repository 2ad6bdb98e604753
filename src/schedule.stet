// The rules for when a visit takes place.
import time { DayNumber }
import ./backlog { Moves, can_go, minutes_of }
import ./days { Day, Weekdays, weekday_of }

part schedule_proofs

// The longest cycle is as long as the calendar, which runs from the year 0 to 9999.
pub const max_weeks = 521_775

pub type Weeks = Int where 1 <= it <= max_weeks

pub const max_minutes = 1440

pub type Minutes = Int where 1 <= it <= max_minutes

// `start` is the first regular date, and `access` has the days when the property can be entered.
// `minutes` is how long a visit takes, which is only read if there's a day limit. `end` is the
// last day on which the cleaner can call, if the customer is leaving or has left.
pub data Customer {
  name: Text,
  start: DayNumber,
  weeks: Weeks,
  access: Weekdays,
  minutes: Minutes? = none,
  end: DayNumber? = none,
}

// The weekdays that the cleaner works, the dates that were lost to rain, and any limit on a day.
pub data Diary { working: Weekdays, rain: Set<Int>, limit: Minutes? = none }

// Why a customer can't be visited on some day.
pub type Obstacle = day_off | no_access | rain

// The days that a calendar covers, including both ends.
pub data Period { first: DayNumber, last: DayNumber } where first <= last

// `customer` is a position in the list of customers, and `due` is the regular date. `day` is when
// the visit takes place, or none if it's missed.
pub data Visit { customer: Size, due: Day, day: Day? }

// Returns the regular date that follows the one on `due`, or would but for an end date.
pub fn Customer.next_due(self, due: Day) -> Day { due + 7 * @weeks }

// Returns the first day that's too late for the visit whose regular date is `due`.
pub fn Customer.cutoff(self, due: Day) -> Day {
  end = @end else return @next_due(due)
  min(@next_due(due), end + 1)
}

fn Customer.has_left_by(self, day: Day) -> Bool { @end is some(end) and end < day }

pub fn Customer.is_due(self, day: Day) -> Bool {
  claim result == (is_regular(self, day) and is_on_the_books(self, day))

  day >= @start and (day - @start) % (7 * @weeks) == 0 and not @has_left_by(day)
}

pub fn Customer.visit_minutes(self) -> Minutes {
  @minutes else panic("with a day limit, every customer's minutes are read")
}

// Rain comes last, since it isn't to blame if the visit couldn't have been made anyway.
pub fn obstacle(customer: Customer, diary: Diary, day: Day) -> Obstacle? {
  claim (result is none) == suits(customer, diary, day)

  weekday = weekday_of(day)
  if not diary.working.has(weekday) { return :day_off }
  if not customer.access.has(weekday) or customer.has_left_by(day) { return :no_access }
  if diary.rain.has(day) { return :rain }
  none
}

// Returns the first day that suits the visit whose regular date is `due`, before the next is due.
pub fn first_suitable_day(customer: Customer, diary: Diary, due: Day) -> Day? {
  claim is_first_suitable(customer, diary, due, result)

  for day in due..customer.cutoff(due) {
    if obstacle(customer, diary, day) is none { return day }
  }

  none
}

// Returns the day of the visit whose regular date is `due`, or none if it's missed.
fn visit_day(customers: [Customer], position: Size, diary: Diary, moves: Moves, due: Day) -> Day? {
  proved require position < customers.size and is_regular(customers[position], due)
  proved require diary.limit is none
    or suits(customers[position], diary, due)
    or is_right_day(customers, diary, position, due, moves.get((position, due)))
  claim is_right_day(customers, diary, position, due, result)

  customer = customers[position]
  if diary.limit is none { return first_suitable_day(customer, diary, due) }
  if obstacle(customer, diary, due) is none { due } else { moves.get((position, due)) }
}

// Returns the latest regular date on or before `day`, or the first one if they're all later. The
// visits before that one have been made or missed by `day`.
fn Customer.current_due(self, day: DayNumber) -> Day {
  claim is_regular(self, result)
  claim result == @start or result <= day
  claim day < result + 7 * @weeks

  cycle = 7 * @weeks
  @start + max(day - @start, 0) / cycle * cycle
}

// Returns one customer's part of `plan`. `position` is theirs in the list of customers.
fn visits_to(
  customers: [Customer],
  position: Size,
  diary: Diary,
  moves: Moves,
  period: Period,
) -> List<Visit> {
  proved require position < customers.size
  proved require diary.limit is none or backlog.are_right_moves(moves, customers, diary, period)
  claim every visit in result {
    visit.customer == position and is_right_day(customers, diary, position, visit.due, visit.day)
  }

  claim every due: Day {
    result.count(visit => visit.due == due)
      == if is_owed(customers, diary, position, due, period) { 1 } else { 0 }
  }

  claim is_in_order(result)

  customer = customers[position]
  if customer.has_left_by(period.first) { return [] }

  var visits = List<Visit>(), due = customer.current_due(period.first)
  while due <= period.last and not customer.has_left_by(due) {
    invariant every other: Day {
      visits.count(visit => visit.due == other)
        == if other < due and is_owed(customers, diary, position, other, period) { 1 } else { 0 }
    }

    day = visit_day(customers, position, diary, moves, due)
    was_made_earlier = day is some(made) and made < period.first
    if not was_made_earlier { visits.push(Visit { customer: position, due, day }) }
    due = customer.next_due(due)
  }

  visits
}

// Returns the visits that are owed on some day of the period, by customer and then by regular date.
pub fn plan(customers: [Customer], diary: Diary, period: Period) -> List<Visit> {
  // Every visit is on the right day.
  claim every visit in result {
    visit.customer < customers.size
      and is_right_day(customers, diary, visit.customer, visit.due, visit.day)
  }

  // Each visit that's owed is there exactly once, and nothing else is.
  claim every position in 0..customers.size {
    every due: Day {
      result.count(visit => visit.customer == position and visit.due == due)
        == if is_owed(customers, diary, position, due, period) { 1 } else { 0 }
    }
  }

  claim is_in_order(result)

  moves = match diary.limit {
    some(limit) => backlog.find_moves(customers, diary, limit, period)
    none => Moves()
  }

  var visits = List<Visit>()
  for position in 0..customers.size {
    invariant every visit in visits { visit.customer < position }
    invariant every other in 0..customers.size {
      every due: Day {
        visits.count(visit => visit.customer == other and visit.due == due)
          == if other < position and is_owed(customers, diary, other, due, period) { 1 } else { 0 }
      }
    }

    visits.append(visits_to(customers, position, diary, moves, period))
  }

  visits
}

// Without a limit, each visit is simply on the earliest day that suits.
pub proof fn only_a_limit_delays_a_visit(customers: [Customer], diary: Diary, period: Period) {
  require diary.limit is none
  claim every visit in plan(customers, diary, period) {
    is_first_suitable(customers[visit.customer], diary, visit.due, visit.day)
  }

  // Saying this first keeps the proof quick.
  prove every position in 0..customers.size {
    every day: Day {
      can_go(customers, diary, position, day) == suits(customers[position], diary, day)
    }
  }
}

// The cleaner is never sent out in the rain, on a day off, or to a locked gate.
pub proof fn no_trip_is_wasted(customers: [Customer], diary: Diary, period: Period) {
  claim every visit in plan(customers, diary, period) {
    if visit.day is some(day) {
      not diary.rain.has(day)
        and diary.working.has(weekday_of(day))
        and customers[visit.customer].access.has(weekday_of(day))
    }
  }
}

// After a customer's end date, no visit to them falls due or is made, and no calendar names them.
pub proof fn leavers_are_left_alone(customers: [Customer], diary: Diary, period: Period) {
  claim if plan(customers, diary, period) returns visits {
    every visit in visits {
      if customers[visit.customer].end is some(end) {
        visit.due <= end and (visit.day else end) <= end and period.first <= end
      }
    }
  }
}

// Nobody's windows are cleaned twice on one day.
pub proof fn nobody_is_visited_twice_in_a_day(customers: [Customer], diary: Diary, period: Period) {
  spec visits = plan(customers, diary, period)
  claim every i in 0..visits.size {
    every j in 0..i {
      if visits[i].customer == visits[j].customer and visits[i].day is not none {
        visits[i].day != visits[j].day
      }
    }
  }
}

// A customer who expects a visit on a regular date that suits gets it, whatever the weather did on
// other days.
pub proof fn rain_never_shifts_a_cycle(
  customers: [Customer],
  diary: Diary,
  period: Period,
  position: Size,
  day: DayNumber,
) {
  require position < customers.size, period.first <= day <= period.last
  require is_regular(customers[position], day), suits(customers[position], diary, day)
  claim if plan(customers, diary, period) returns visits {
    any visit in visits { visit.customer == position and visit.day == day }
  }

  prove can_go(customers, diary, position, day)
}

// A visit that one calendar puts on a day is on that day in every calendar that covers it.
pub proof fn calendars_agree(customers: [Customer], diary: Diary, one: Period, other: Period) {
  claim if plan(customers, diary, one) returns visits
      and plan(customers, diary, other) returns others {
    every visit in visits {
      if visit.day is some(day) and other.first <= day <= other.last { others.has(visit) }
    }
  }

  if plan(customers, diary, one) returns visits and plan(customers, diary, other) returns others {
    prove every visit in visits {
      if visit.day is some(day) and other.first <= day <= other.last { others.has(visit) }
    } by {
      spec customer = customers[visit.customer]
      prove is_regular(customer, visit.due)  // A plan only has visits that are owed.

      // So the other plan has this visit too, and there's only one right day for it.
      prove is_owed(customers, diary, visit.customer, visit.due, other)
    }
  }
}

// The terms below are SPEC.md's rules, for the claims to use.

// The customer has no end date, or the day isn't after it.
pub spec fn is_on_the_books(customer: Customer, day: Int) -> Bool {
  match customer.end {
    some(end) => day <= end
    none => true
  }
}

// The day is dry, is a working day and allows access to the property, which none does after the
// customer's end date.
pub spec fn suits(customer: Customer, diary: Diary, day: Day) -> Bool {
  not diary.rain.has(day)
    and diary.working.has(weekday_of(day))
    and customer.access.has(weekday_of(day))
    and is_on_the_books(customer, day)
}

// A visit is on the earliest day that can take it, from its regular date up to but not including
// the next one. It's missed only if there's no such day. Without a limit, any day that suits can.
pub spec fn is_right_day(
  customers: [Customer],
  diary: Diary,
  position: Size,
  due: Day,
  chosen: Day?,
) -> Bool {
  customer = customers.get(position) else return false
  next_due = due + 7 * customer.weeks
  match chosen {
    some(day) => due <= day < next_due
      and can_go(customers, diary, position, day)
      and every earlier in due..day { not can_go(customers, diary, position, earlier) }
    none => every day: Day {
      if due <= day < next_due { not can_go(customers, diary, position, day) }
    }
  }
}

// This is the earliest day of the cycle that suits, or none if there's no such day.
pub spec fn is_first_suitable(customer: Customer, diary: Diary, due: Day, chosen: Day?) -> Bool {
  next_due = due + 7 * customer.weeks
  match chosen {
    some(day) => due <= day < next_due
      and suits(customer, diary, day)
      and every earlier in due..day { not suits(customer, diary, earlier) }
    none => every day in due..next_due { not suits(customer, diary, day) }
  }
}

// Regular dates come from the start and the cycle alone, so rain can't shift them. They run on
// past an end date, though no visit falls due on those.
pub spec fn is_regular(customer: Customer, day: Int) -> Bool {
  day >= customer.start and (day - customer.start) % (7 * customer.weeks) == 0
}

// A visit is owed from its regular date until it's made, the next one falls due or the end date has
// passed. This says that it's owed on some day of the period.
pub spec fn is_owed(
  customers: [Customer],
  diary: Diary,
  position: Size,
  due: Day,
  period: Period,
) -> Bool {
  customer = customers.get(position) else return false
  is_regular(customer, due)
    and is_on_the_books(customer, max(due, period.first))
    and due <= period.last
    and period.first < due + 7 * customer.weeks
    and every day in due..period.first { not can_go(customers, diary, position, day) }
}

// Visits are in the order of the customers' file, and one customer's are by regular date.
pub spec fn is_in_order(visits: [Visit]) -> Bool {
  every i in 0..visits.size {
    every j in 0..i { comes_before(visits[j], visits[i]) }
  }
}

pub spec fn comes_before(one: Visit, other: Visit) -> Bool {
  one.customer < other.customer or (one.customer == other.customer and one.due < other.due)
}
