// Lays out a period's visits as text.
import io
import time
import ./days { Day, day_text, weekday_of }
import ./schedule { Customer, Diary, Obstacle, Period, Visit }

part report_rules, report_proofs

// The lists that follow the days, of the visits that are on none of their rounds.
table Notice     | heading: Str {
  moved_past     | "Moved past the end of this period"
  missed         | "Missed"
  missed_earlier | "Missed, and was due before this period"
}

// Each visit is printed in exactly one section.
type Section = round(Day) | notice(Notice)

fn section_of(visit: Visit, period: Period) -> Section {
  match visit.day {
    some(day) if day <= period.last => :round(day)
    some(_) => :notice(:moved_past)
    none if visit.due >= period.first => :notice(:missed)
    none => :notice(:missed_earlier)
  }
}

table obstacle_text(obstacle: Obstacle) -> Str {
  :day_off   => "day off"
  :no_access => "no access"
  :rain      => "rain"
}

// The heading of a day that has visits.
fn round_heading(day: Day, round: [Visit], customers: [Customer], diary: Diary) -> Text {
  claim result == round_line(day, round, customers, diary)

  date = day_text(day)
  limit = diary.limit else return date

  var total = 0
  for index, visit in round {
    invariant total == round_minutes(round[..index], customers)

    total += customers[visit.customer].visit_minutes()
  }

  heading = "{date}: {total} of {limit} minutes"
  if total > limit { "{heading}, {total - limit} over" } else { heading }
}

fn empty_day_heading(day: Day, diary: Diary) -> Text {
  claim result == empty_day_line(day, diary)

  date = day_text(day)
  if not diary.working.has(weekday_of(day)) { return "{date}: day off" }
  if diary.rain.has(day) { "{date}: rained off" } else { "{date}: no visits" }
}

// A waiting visit is tried on each day that suits it, so it didn't fit if it let the first go by.
fn found_no_room(visit: Visit, customer: Customer, diary: Diary) -> Bool {
  claim result == was_turned_away(visit, customer, diary)

  if diary.limit is none { return false }
  if not customer.access.has_any(diary.working) { return false }  // This saves searching its cycle.

  first = schedule.first_suitable_day(customer, diary, visit.due) else return false
  day = visit.day else return true
  first < day
}

fn visit_text(visit: Visit, customer: Customer, diary: Diary, period: Period) -> Text {
  proved require schedule.is_on_the_books(customer, visit.due)
  claim result == customer.name.bytes + note_on(visit, customer, diary, period)

  if visit.day == visit.due { return customer.name }

  obstacle = schedule.obstacle(customer, diary, visit.due)
    else panic("a visit only leaves its regular date if something is in the way")
  crowding = if found_no_room(visit, customer, diary) { ", then no room" } else { "" }
  original = "{day_text(visit.due)} ({obstacle_text(obstacle)}{crowding})"
  note = match visit.day {
    some(day) if day <= period.last => "moved from {original}"
    some(day) => "moved from {original} to {day_text(day)}"
    none => "due {original}, no suitable day before {day_text(customer.cutoff(visit.due))}"
  }

  "{customer.name} - {note}"
}

// A section that has no visits is left out.
fn group_into_sections(visits: [Visit], period: Period) -> Map<Section, List<Visit>> {
  claim every section: Section {
    result.has(section) == (listed(visits, section, period).size > 0)
  }

  claim every section: Section {
    if result.get(section) is some(group) { group == listed(visits, section, period) }
  }

  visits.group_by(visit => section_of(visit, period))
}

fn print_visits(visits: [Visit], customers: [Customer], diary: Diary, period: Period) {
  proved require every visit in visits { is_due_in_time(visit, customers) }
  claim io.printed() == visit_lines(visits, customers, diary, period)

  for visit in visits {
    Console.print("  {visit_text(visit, customers[visit.customer], diary, period)}")
  }
}

// Prints each day's round, and then the notices. A section's visits keep the customers' order.
pub fn print_calendar(customers: [Customer], diary: Diary, period: Period) {
  spec planned = schedule.plan(customers, diary, period)
  spec calendar = Calendar { planned, customers, diary, period }
  claim io.printed() == calendar.text()

  sections = group_into_sections(schedule.plan(customers, diary, period), period)

  // Saying this first keeps the proof quick.
  prove every visit in planned { is_due_in_time(visit, customers) }

  for day in period.first..period.last + 1 {
    invariant io.printed() == calendar.rounds_before(day)

    if sections.get(:round(day)) is some(round) {
      Console.print(round_heading(day, round, customers, diary))
      print_visits(round, customers, diary, period)
    } else {
      Console.print(empty_day_heading(day, diary))
    }
  }

  for index, notice in Notice.all {
    invariant io.printed()
      == calendar.rounds_before(period.last + 1)
        + Notice.all[..index].flat_map(each => calendar.notice_text(each))

    visits = sections.get(:notice(notice)) else continue
    Console.print("")
    Console.print(notice.heading)
    print_visits(visits, customers, diary, period)
  }
}
