// What a printed calendar holds, byte for byte, for the claims to use. This is kept apart from the
// code that prints it, so that one slip can't change both.
part of report

spec fn belongs_in(visit: Visit, section: Section, period: Period) -> Bool {
  match section {
    :round(day) => visit.day == day and day <= period.last
    :notice(:moved_past) => visit.day is some(day) and day > period.last
    :notice(:missed) => visit.day is none and visit.due >= period.first
    :notice(:missed_earlier) => visit.day is none and visit.due < period.first
  }
}

// The visits that are printed under a section's heading, from top to bottom.
spec fn listed(planned: [Visit], section: Section, period: Period) -> [Visit] {
  planned.filter(visit => belongs_in(visit, section, period))
}

pub spec data Calendar {
  planned: List<Visit>,
  customers: List<Customer>,
  diary: Diary,
  period: Period,
}

pub spec fn Calendar.text(self) -> [u8] {
  @rounds_before(@period.last + 1) + Notice.all.flat_map(notice => @notice_text(notice))
}

// Each day of the period before `bound` has its heading, and then its round.
spec fn Calendar.rounds_before(self, bound: Day) -> [u8] {
  decreases bound - @period.first

  if bound <= @period.first { return [] }

  day = bound - 1
  round = listed(@planned, :round(day), @period)
  heading = if round.size > 0 {
    round_line(day, round, @customers, @diary)
  } else {
    empty_day_line(day, @diary)
  }

  @rounds_before(day) + heading + "\n" + visit_lines(round, @customers, @diary, @period)
}

spec fn Calendar.notice_text(self, notice: Notice) -> [u8] {
  visits = listed(@planned, :notice(notice), @period)
  if visits.size == 0 { return [] }
  "\n".bytes + notice.heading + "\n" + visit_lines(visits, @customers, @diary, @period)
}

spec fn round_line(day: Day, round: [Visit], customers: [Customer], diary: Diary) -> [u8] {
  opaque
  date = day_text(day).bytes
  limit = diary.limit else return date
  total = round_minutes(round, customers)
  excess = if total > limit { ", ".bytes + signed_decimal(total - limit) + " over" } else { [] }
  date + ": " + signed_decimal(total) + " of " + signed_decimal(limit) + " minutes" + excess
}

spec fn round_minutes(round: [Visit], customers: [Customer]) -> Int {
  round.sum(visit => customers.get(visit.customer)?.minutes else 0)
}

spec fn empty_day_line(day: Day, diary: Diary) -> [u8] {
  date = day_text(day).bytes
  if not diary.working.has(weekday_of(day)) { return date + ": day off" }
  date + if diary.rain.has(day) { ": rained off" } else { ": no visits" }
}

spec fn visit_lines(visits: [Visit], customers: [Customer], diary: Diary, period: Period) -> [u8] {
  visits.flat_map(visit => visit_line(visit, customers, diary, period))
}

spec fn visit_line(visit: Visit, customers: [Customer], diary: Diary, period: Period) -> [u8] {
  customer = customers.get(visit.customer) else return []  // A plan has no such visit.
  "  ".bytes + customer.name + note_on(visit, customer, diary, period) + "\n"
}

// Any visit that isn't on its regular date has that date beside it, and what was in the way.
spec fn note_on(visit: Visit, customer: Customer, diary: Diary, period: Period) -> [u8] {
  opaque
  crowding = if was_turned_away(visit, customer, diary) { ", then no room".bytes } else { [] }
  original =
    day_text(visit.due).bytes + " (" + reason_on(visit.due, customer, diary) + crowding + ")"
  match visit.day {
    some(day) if day == visit.due => []
    some(day) if day > period.last => " - moved from ".bytes + original + " to " + day_text(day)
    some(_) => " - moved from ".bytes + original
    none => {
      // A plan's regular dates end with the year 9999, so this can't overflow for one of those.
      next_due = visit.due.checked_add(7 * customer.weeks) else return []
      too_late = if customer.end is some(end) and end < next_due { end + 1 } else { next_due }
      " - due ".bytes + original + ", no suitable day before " + day_text(too_late)
    }
  }
}

// There's a limit, and the visit waited through a day that suited it.
spec fn was_turned_away(visit: Visit, customer: Customer, diary: Diary) -> Bool {
  diary.limit is not none and any day: Day {
    visit.due <= day < visit.due + 7 * customer.weeks
      and schedule.suits(customer, diary, day)
      and not (visit.day is some(made) and made <= day)
  }
}

// The visit doesn't fall due after its customer's end date, so `reason_on` needs no case for that.
spec fn is_due_in_time(visit: Visit, customers: [Customer]) -> Bool {
  customers.get(visit.customer) is some(customer) and schedule.is_on_the_books(customer, visit.due)
}

spec fn reason_on(day: Day, customer: Customer, diary: Diary) -> [u8] {
  if not diary.working.has(weekday_of(day)) { return "day off" }
  if customer.access.has(weekday_of(day)) { "rain" } else { "no access" }
}
