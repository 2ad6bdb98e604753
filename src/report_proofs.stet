// What someone who reads a printed calendar can rely on. These claims are about `listed`, which
// print_calendar is proved to print under each heading.
part of report

// No visit vanishes or appears twice: each one that's owed has one line, and no other has any.
pub proof fn each_visit_is_printed_once(
  customers: [Customer],
  diary: Diary,
  period: Period,
  position: Size,
  due: Day,
) {
  require position < customers.size
  claim if schedule.plan(customers, diary, period) returns planned {
    times_printed(planned, period, position, due)
      == if schedule.is_owed(customers, diary, position, due, period) { 1 } else { 0 }
  }

  if schedule.plan(customers, diary, period) returns planned {
    prove every visit in planned {
      schedule.is_owed(customers, diary, visit.customer, visit.due, period)
    }

    prove every visit in planned {
      if visit.day is some(day) { day >= period.first }
    }

    sections_add_up(planned, period, position, due)
  }
}

// Under each heading, the visits are in the order of the customers' file.
pub proof fn sections_keep_the_order(customers: [Customer], diary: Diary, period: Period) {
  spec planned = schedule.plan(customers, diary, period)
  claim every section: Section { schedule.is_in_order(listed(planned, section, period)) }
}

// The total in a day's heading is the one that schedule_proofs.stet compares with the limit.
pub proof fn headings_show_the_total(
  planned: [Visit],
  customers: [Customer],
  period: Period,
  day: Day,
) {
  require day <= period.last
  claim round_minutes(listed(planned, :round(day), period), customers)
    == schedule.minutes_on(day, planned, customers)
}

// A calendar settles a visit just if it covers the day when that's made, or its regular date if
// it's missed. So calendars that follow each other without a gap settle it exactly once.
pub proof fn one_date_settles_a_visit(
  customers: [Customer],
  diary: Diary,
  period: Period,
  visit: Visit,
) {
  require visit.customer < customers.size
  require time.DayNumber.of(visit.due) is not none  // No calendar has one that's due after 9999.
  require schedule.is_regular(customers[visit.customer], visit.due)
  require schedule.is_on_the_books(customers[visit.customer], visit.due)
  require schedule.is_right_day(customers, diary, visit.customer, visit.due, visit.day)
  claim if schedule.plan(customers, diary, period) returns planned {
    times_settled(planned, period, visit.customer, visit.due)
      == if period.first <= (visit.day else visit.due) <= period.last { 1 } else { 0 }
  }

  if schedule.plan(customers, diary, period) returns planned {
    prove every other in planned {
      schedule.is_owed(customers, diary, other.customer, other.due, period)
    }

    settled_by_its_date(planned, period, visit)
  }
}

// Two calendars that don't overlap never both send the cleaner to a visit or report it as missed,
// and nor does one send them to a visit that the other reports as missed.
pub proof fn no_visit_is_settled_twice(
  customers: [Customer],
  diary: Diary,
  earlier: Period,
  later: Period,
  position: Size,
  due: Day,
) {
  require position < customers.size, earlier.last < later.first
  claim if schedule.plan(customers, diary, earlier) returns planned
      and schedule.plan(customers, diary, later) returns other_planned {
    times_settled(planned, earlier, position, due)
        + times_settled(other_planned, later, position, due)
      <= 1
  }

  if schedule.plan(customers, diary, earlier) returns planned
      and schedule.plan(customers, diary, later) returns other_planned {
    if planned.first_where(visit => visit.customer == position and visit.due == due)
        is some(visit) {
      prove schedule.is_owed(customers, diary, position, due, earlier)
      one_date_settles_a_visit(customers, diary, earlier, visit)
      one_date_settles_a_visit(customers, diary, later, visit)  // That date can't be in both.
    } else {
      prove other_planned.count(each => each.customer == position and each.due == due) <= 1
      settled_only_if_planned(planned, earlier, position, due)
    }
  }
}

proof fn settled_by_its_date(planned: [Visit], period: Period, visit: Visit) {
  require every other in planned { other.due <= period.last }
  require every other in planned {
    if other.customer == visit.customer and other.due == visit.due { other.day == visit.day }
  }

  spec times_planned =
    planned.count(other => other.customer == visit.customer and other.due == visit.due)
  claim times_settled(planned, period, visit.customer, visit.due)
    == if period.first <= (visit.day else visit.due) <= period.last { times_planned } else { 0 }

  rounds_add_up(planned, period, visit.customer, visit.due, period.last + 1)
}

proof fn settled_only_if_planned(planned: [Visit], period: Period, position: Size, due: Day) {
  claim times_settled(planned, period, position, due)
    <= planned.count(visit => visit.customer == position and visit.due == due)

  rounds_add_up(planned, period, position, due, period.last + 1)
}

// Each visit is in exactly one section, unless it was made before the period.
proof fn sections_add_up(planned: [Visit], period: Period, position: Size, due: Day) {
  require every visit in planned {
    if visit.day is some(day) { day >= period.first }
  }

  claim times_printed(planned, period, position, due)
    == planned.count(visit => visit.customer == position and visit.due == due)

  rounds_add_up(planned, period, position, due, period.last + 1)
  prove times_printed(planned, period, position, due)
    == times_on_rounds(planned, period, position, due, period.last + 1)
      + times_under(:notice(:moved_past), planned, period, position, due)
      + times_under(:notice(:missed), planned, period, position, due)
      + times_under(:notice(:missed_earlier), planned, period, position, due)
  notices_add_up(planned, period, position, due)
}

proof fn notices_add_up(planned: [Visit], period: Period, position: Size, due: Day) {
  claim times_under(:notice(:moved_past), planned, period, position, due)
      + times_under(:notice(:missed), planned, period, position, due)
      + times_under(:notice(:missed_earlier), planned, period, position, due)
    == planned.count(visit => {
      visit.customer == position
        and visit.due == due
        and not (visit.day is some(day) and day <= period.last)
    })
}

proof fn rounds_add_up(planned: [Visit], period: Period, position: Size, due: Day, bound: Day) {
  require bound <= period.last + 1
  decreases bound - period.first
  claim times_on_rounds(planned, period, position, due, bound) == planned.count(visit => {
    visit.customer == position
      and visit.due == due
      and visit.day is some(day)
      and period.first <= day < bound
  })

  if bound > period.first { rounds_add_up(planned, period, position, due, bound - 1) }
}

// The terms below count the lines for one visit: the one that's due on `due`, to the customer at
// `position` in the file.

spec fn times_printed(planned: [Visit], period: Period, position: Size, due: Day) -> Int {
  times_on_rounds(planned, period, position, due, period.last + 1)
    + Notice.all.sum(notice => times_under(:notice(notice), planned, period, position, due))
}

// A calendar settles a visit by having it on a round, or under the plain heading "Missed".
spec fn times_settled(planned: [Visit], period: Period, position: Size, due: Day) -> Int {
  times_on_rounds(planned, period, position, due, period.last + 1)
    + times_under(:notice(:missed), planned, period, position, due)
}

// This covers the days of the period before `bound`.
spec fn times_on_rounds(
  planned: [Visit],
  period: Period,
  position: Size,
  due: Day,
  bound: Day,
) -> Int {
  decreases bound - period.first

  if bound <= period.first { return 0 }

  times_on_rounds(planned, period, position, due, bound - 1)
    + times_under(:round(bound - 1), planned, period, position, due)
}

spec fn times_under(
  section: Section,
  planned: [Visit],
  period: Period,
  position: Size,
  due: Day,
) -> Int {
  listed(planned, section, period).count(visit => visit.customer == position and visit.due == due)
}
