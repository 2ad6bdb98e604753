// Lays out a period's visits as text.
import ./days { Day, day_text, weekday_of }
import ./schedule { Customer, Diary, Obstacle, Period, Visit }

// The lists that follow the days, of the visits that are on none of their rounds.
table Notice     | heading: Str {
  moved_past     | "Moved past the end of this period"
  missed         | "Missed"
  missed_earlier | "Missed, and was due before this period"
}

// Each visit is printed in exactly one section.
type Section = round(Day) | notice(Notice)

fn section_of(visit: Visit, period: Period) -> Section {
  match visit.day {
    some(day) if day <= period.last => :round(day)
    some(_) => :notice(:moved_past)
    none if visit.due >= period.first => :notice(:missed)
    none => :notice(:missed_earlier)
  }
}

table obstacle_text(obstacle: Obstacle) -> Str {
  :day_off   => "day off"
  :no_access => "no access"
  :rain      => "rain"
}

fn day_heading(day: Day, diary: Diary, has_visits: Bool) -> Text {
  date = day_text(day)
  if has_visits { return date }
  if not diary.working.has(weekday_of(day)) { return "{date}: day off" }
  if diary.rain.has(day) { "{date}: rained off" } else { "{date}: no visits" }
}

fn visit_text(visit: Visit, customer: Customer, diary: Diary, period: Period) -> Text {
  if visit.day == visit.due { return customer.name }

  obstacle = schedule.obstacle(customer, diary, visit.due)
    else panic("a visit only leaves its regular date if something is in the way")
  original = "{day_text(visit.due)} ({obstacle_text(obstacle)})"
  note = match visit.day {
    some(day) if day <= period.last => "moved from {original}"
    some(day) => "moved from {original} to {day_text(day)}"
    none => "due {original}, no suitable day before {day_text(customer.next_due(visit.due))}"
  }

  "{customer.name} - {note}"
}

// Passes each line of the calendar to `print`. A section's visits keep the customers' order.
pub fn print_calendar<E>(
  customers: [Customer],
  diary: Diary,
  period: Period,
  print: fn(Str) fails E,
) {
  sections = schedule.plan(customers, diary, period).group_by(visit => section_of(visit, period))

  for day in period.first..=period.last {
    print(day_heading(day, diary, has_visits: sections.has(:round(day))))
    round = sections.get(:round(day)) else continue
    for visit in round {
      print("  {visit_text(visit, customers[visit.customer], diary, period)}")
    }
  }

  for notice in Notice.all {
    visits = sections.get(:notice(notice)) else continue
    print("")
    print(notice.heading)
    for visit in visits {
      print("  {visit_text(visit, customers[visit.customer], diary, period)}")
    }
  }
}
