// What the cleaner can rely on in a plan, beyond the claims on `plan` itself.
part of schedule

// Without a limit, each visit is simply on the earliest day that suits.
pub proof fn only_a_limit_delays_a_visit(customers: [Customer], diary: Diary, period: Period) {
  require diary.limit is none
  claim every visit in plan(customers, diary, period) {
    is_first_suitable(customers[visit.customer], diary, visit.due, visit.day)
  }

  // Saying this first keeps the proof quick.
  prove every position in 0..customers.size {
    every day: Day {
      can_go(customers, diary, position, day) == suits(customers[position], diary, day)
    }
  }
}

// The cleaner is never sent out in the rain, on a day off, or to a locked gate.
pub proof fn no_trip_is_wasted(customers: [Customer], diary: Diary, period: Period) {
  claim every visit in plan(customers, diary, period) {
    if visit.day is some(day) {
      not diary.rain.has(day)
        and diary.working.has(weekday_of(day))
        and customers[visit.customer].access.has(weekday_of(day))
    }
  }
}

// After a customer's end date, no visit to them falls due or is made, and no calendar names them.
pub proof fn leavers_are_left_alone(customers: [Customer], diary: Diary, period: Period) {
  claim if plan(customers, diary, period) returns visits {
    every visit in visits {
      if customers[visit.customer].end is some(end) {
        visit.due <= end and (visit.day else end) <= end and period.first <= end
      }
    }
  }
}

// Nobody's windows are cleaned twice on one day.
pub proof fn nobody_is_visited_twice_in_a_day(customers: [Customer], diary: Diary, period: Period) {
  spec visits = plan(customers, diary, period)
  claim every i in 0..visits.size {
    every j in 0..i {
      if visits[i].customer == visits[j].customer and visits[i].day is not none {
        visits[i].day != visits[j].day
      }
    }
  }
}

// A customer who expects a visit on a regular date that suits gets it, whatever the weather did on
// other days.
pub proof fn rain_never_shifts_a_cycle(
  customers: [Customer],
  diary: Diary,
  period: Period,
  position: Size,
  day: DayNumber,
) {
  require position < customers.size, period.first <= day <= period.last
  require is_regular(customers[position], day), suits(customers[position], diary, day)
  claim if plan(customers, diary, period) returns visits {
    any visit in visits { visit.customer == position and visit.day == day }
  }

  prove can_go(customers, diary, position, day)
}

// A visit that one calendar puts on a day is on that day in every calendar that covers it.
pub proof fn calendars_agree(
  customers: [Customer],
  diary: Diary,
  period: Period,
  other_period: Period,
) {
  claim if plan(customers, diary, period) returns visits
      and plan(customers, diary, other_period) returns other_visits {
    every visit in visits {
      if visit.day is some(day) and other_period.first <= day <= other_period.last {
        other_visits.has(visit)
      }
    }
  }

  if plan(customers, diary, period) returns visits
      and plan(customers, diary, other_period) returns other_visits {
    prove every visit in visits {
      if visit.day is some(day) and other_period.first <= day <= other_period.last {
        other_visits.has(visit)
      }
    } by {
      spec customer = customers[visit.customer]
      prove is_regular(customer, visit.due)  // A plan only has visits that are owed.

      // So the other plan has this visit too, and there's only one right day for it.
      prove is_owed(customers, diary, visit.customer, visit.due, other_period)
    }
  }
}

// Adding or removing wet dates never changes the round of a day before the first of them, with or
// without a limit. The two diaries can be swapped, so neither plan has a visit that the other
// lacks.
pub proof fn rain_never_changes_the_past(
  customers: [Customer],
  diary: Diary,
  other_diary: Diary,
  period: Period,
  changed: Day,
) {
  require backlog.agree_before(changed, diary, other_diary)
  claim if plan(customers, diary, period) returns visits
      and plan(customers, other_diary, period) returns other_visits {
    every visit in visits {
      if visit.day is some(day) and day < changed { other_visits.has(visit) }
    }
  }

  if plan(customers, diary, period) returns visits
      and plan(customers, other_diary, period) returns other_visits {
    prove every visit in visits {
      if visit.day is some(day) and day < changed { other_visits.has(visit) }
    } by {
      prove is_owed(customers, diary, visit.customer, visit.due, period)
      prove every earlier in visit.due..changed {
        can_go(customers, diary, visit.customer, earlier)
          == can_go(customers, other_diary, visit.customer, earlier)
      } by {
        backlog.later_changes_are_ignored(
          customers, customers, diary, other_diary, changed, visit.customer, earlier,
        )
      }

      // So the other plan has this visit too, and on the same day.
      prove is_right_day(customers, other_diary, visit.customer, visit.due, visit.day)
    }
  }
}

// Adding, changing or removing end dates never changes the round of a day up to and including the
// first of them, with or without a limit. The two lists can be swapped, as the diaries can above.
pub proof fn leaving_never_changes_the_past(
  customers: [Customer],
  other_customers: [Customer],
  diary: Diary,
  period: Period,
  end: DayNumber,
) {
  require customers.size == other_customers.size
  require every position in 0..customers.size {
    other_customers[position]
        == Customer { ..customers[position], end: other_customers[position].end }
      and (customers[position].end == other_customers[position].end
        or ((customers[position].end else end) >= end
          and (other_customers[position].end else end) >= end))
  }

  claim if plan(customers, diary, period) returns visits
      and plan(other_customers, diary, period) returns other_visits {
    every visit in visits {
      if visit.day is some(day) and day <= end { other_visits.has(visit) }
    }
  }

  if plan(customers, diary, period) returns visits
      and plan(other_customers, diary, period) returns other_visits {
    prove every visit in visits {
      if visit.day is some(day) and day <= end { other_visits.has(visit) }
    } by {
      prove is_owed(customers, diary, visit.customer, visit.due, period)
      prove every earlier in visit.due..end + 1 {
        can_go(customers, diary, visit.customer, earlier)
          == can_go(other_customers, diary, visit.customer, earlier)
      } by {
        backlog.later_changes_are_ignored(
          customers,
          other_customers,
          diary,
          diary,
          end + 1,
          visit.customer,
          earlier,
        )
      }

      // So the other plan has this visit too, and on the same day.
      prove is_right_day(other_customers, diary, visit.customer, visit.due, visit.day)
      prove is_owed(other_customers, diary, visit.customer, visit.due, period)
    }
  }
}

// No moved visit is on a day that's over the limit.
pub proof fn no_move_overfills_a_day(
  customers: [Customer],
  diary: Diary,
  period: Period,
  limit: Minutes,
  day: Day,
) {
  require diary.limit == limit, period.first <= day <= period.last
  claim if plan(customers, diary, period) returns visits {
    every visit in visits {
      if visit.day == day and day != visit.due { minutes_on(day, visits, customers) <= limit }
    }
  }

  if plan(customers, diary, period) returns visits {
    prove every visit in visits {
      if visit.day == day and day != visit.due { minutes_on(day, visits, customers) <= limit }
    } by {
      prove is_owed(customers, diary, visit.customer, visit.due, period)
      round_adds_up(visits, customers, diary, period, day, customers.size)
      backlog.moves_fit(customers, diary, visit.customer, day, limit)
    }
  }
}

// No visit waits through a day that suits it and ends with room for it.
pub proof fn no_room_is_wasted(
  customers: [Customer],
  diary: Diary,
  period: Period,
  limit: Minutes,
  day: Day,
) {
  require diary.limit == limit, period.first <= day <= period.last
  claim if plan(customers, diary, period) returns visits {
    every visit in visits {
      if waits_through(day, visit, customers[visit.customer])
          and suits(customers[visit.customer], diary, day) {
        minutes_on(day, visits, customers) + minutes_of(customers[visit.customer]) > limit
      }
    }
  }

  if plan(customers, diary, period) returns visits {
    round_adds_up(visits, customers, diary, period, day, customers.size)
    prove every visit in visits {
      if waits_through(day, visit, customers[visit.customer])
          and suits(customers[visit.customer], diary, day) {
        minutes_on(day, visits, customers) + minutes_of(customers[visit.customer]) > limit
      }
    } by {
      // It didn't fit at its turn.
      prove not can_go(customers, diary, visit.customer, day)

      // The day has only filled up since.
      backlog.days_only_fill(customers, diary, visit.customer, day, customers.size)
    }
  }
}

// The rest are steps in the last two proofs above.

// The plan has a customer on a day's round once if the rules do, and otherwise not at all.
proof fn round_has_the_visited(
  visits: [Visit],
  customers: [Customer],
  diary: Diary,
  period: Period,
  position: Size,
  day: Day,
) {
  require is_plan(visits, customers, diary, period),
    period.first <= day <= period.last,
    position < customers.size
  claim visits.count(visit => visit.customer == position and visit.day == day)
    == if backlog.is_visited(customers, diary, position, day) { 1 } else { 0 }

  spec due = backlog.last_due(customers[position], day)
  spec is_visited = backlog.is_visited(customers, diary, position, day)
  prove every visit in visits {
    if visit.customer == position and visit.day == day { visit.due == due and is_visited }
  } by {
    prove is_owed(customers, diary, position, visit.due, period)
  }
}

proof fn round_adds_up(
  visits: [Visit],
  customers: [Customer],
  diary: Diary,
  period: Period,
  day: Day,
  count: Size,
) {
  require is_plan(visits, customers, diary, period),
    period.first <= day <= period.last,
    count <= customers.size
  decreases count
  claim minutes_on(day, visits, customers[..count])
    == backlog.day_minutes(customers, diary, day, count)

  if count > 0 {
    round_adds_up(visits, customers, diary, period, day, count - 1)
    round_has_the_visited(visits, customers, diary, period, count - 1, day)
    one_more_customer(visits, customers, day, count - 1)
  }
}

proof fn one_more_customer(visits: [Visit], customers: [Customer], day: Day, position: Size) {
  require position < customers.size

  spec times = visits.count(visit => visit.customer == position and visit.day == day)

  require times <= 1
  decreases visits.size

  claim minutes_on(day, visits, customers[..position + 1])
    == minutes_on(day, visits, customers[..position])
      + if times == 1 { minutes_of(customers[position]) } else { 0 }

  if visits.size > 0 {
    one_more_customer(visits[..visits.size - 1], customers, day, position)
  }
}

// This repeats the first two claims of `plan`.
spec fn is_plan(visits: [Visit], customers: [Customer], diary: Diary, period: Period) -> Bool {
  (every visit in visits {
    visit.customer < customers.size
      and is_right_day(customers, diary, visit.customer, visit.due, visit.day)
  })
    and every position in 0..customers.size {
      every due: Day {
        visits.count(visit => visit.customer == position and visit.due == due)
          == if is_owed(customers, diary, position, due, period) { 1 } else { 0 }
      }
    }
}
