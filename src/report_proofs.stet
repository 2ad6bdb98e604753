// What someone who reads a printed calendar can rely on. These claims are about `listed`, which
// print_calendar is proved to print under each heading.
part of report

// No visit vanishes or appears twice: each one that's owed has one line, and no other has any.
pub proof fn each_visit_is_printed_once(
  customers: [Customer],
  diary: Diary,
  period: Period,
  position: Size,
  due: Day,
) {
  require position < customers.size
  claim times_printed(schedule.plan(customers, diary, period), period, position, due)
    == if schedule.is_owed(customers[position], diary, due, period) { 1 } else { 0 }

  if schedule.plan(customers, diary, period) returns planned {
    prove every visit in planned {
      schedule.is_owed(customers[visit.customer], diary, visit.due, period)
    }

    prove every visit in planned {
      if visit.day is some(day) { day >= period.first }
    }

    sections_add_up(planned, period, position, due)
  }
}

// Under each heading, the visits are in the order of the customers' file.
pub proof fn sections_keep_the_order(customers: [Customer], diary: Diary, period: Period) {
  spec planned = schedule.plan(customers, diary, period)
  claim every section: Section { schedule.is_in_order(listed(planned, section, period)) }
}

// Each visit is in exactly one section, unless it was made before the period.
proof fn sections_add_up(planned: [Visit], period: Period, position: Size, due: Day) {
  require every visit in planned {
    if visit.day is some(day) { day >= period.first }
  }

  claim times_printed(planned, period, position, due)
    == planned.count(visit => visit.customer == position and visit.due == due)

  rounds_add_up(planned, period, position, due, period.last + 1)
  prove times_printed(planned, period, position, due)
    == times_on_rounds(planned, period, position, due, period.last + 1)
      + times_under(:notice(:moved_past), planned, period, position, due)
      + times_under(:notice(:missed), planned, period, position, due)
      + times_under(:notice(:missed_earlier), planned, period, position, due)
  notices_add_up(planned, period, position, due)
}

proof fn notices_add_up(planned: [Visit], period: Period, position: Size, due: Day) {
  claim times_under(:notice(:moved_past), planned, period, position, due)
      + times_under(:notice(:missed), planned, period, position, due)
      + times_under(:notice(:missed_earlier), planned, period, position, due)
    == planned.count(visit => {
      visit.customer == position
        and visit.due == due
        and not (visit.day is some(day) and day <= period.last)
    })
}

proof fn rounds_add_up(planned: [Visit], period: Period, position: Size, due: Day, end: Day) {
  require end <= period.last + 1
  decreases end - period.first
  claim times_on_rounds(planned, period, position, due, end) == planned.count(visit => {
    visit.customer == position
      and visit.due == due
      and visit.day is some(day)
      and period.first <= day < end
  })

  if end > period.first { rounds_add_up(planned, period, position, due, end - 1) }
}

// The terms below count the lines for one visit: the one that's due on `due`, to the customer at
// `position` in the file.

spec fn times_printed(planned: [Visit], period: Period, position: Size, due: Day) -> Int {
  times_on_rounds(planned, period, position, due, period.last + 1)
    + Notice.all.sum(notice => times_under(:notice(notice), planned, period, position, due))
}

// This covers the days of the period before `end`.
spec fn times_on_rounds(
  planned: [Visit],
  period: Period,
  position: Size,
  due: Day,
  end: Day,
) -> Int {
  decreases end - period.first

  if end <= period.first { return 0 }

  times_on_rounds(planned, period, position, due, end - 1)
    + times_under(:round(end - 1), planned, period, position, due)
}

spec fn times_under(
  section: Section,
  planned: [Visit],
  period: Period,
  position: Size,
  due: Day,
) -> Int {
  listed(planned, section, period).count(visit => visit.customer == position and visit.due == due)
}
