// The rules for when a visit takes place, for the claims to use. They come from SPEC.md, and from
// README.md for end dates and a day limit. Whether a day has room for a visit is `can_go`, in
// backlog_rules.stet.
part of schedule

// The customer has no end date, or the day isn't after it.
pub spec fn is_on_the_books(customer: Customer, day: Int) -> Bool {
  match customer.end {
    some(end) => day <= end
    none => true
  }
}

// The day is dry, is a working day and allows access to the property, which none does after the
// customer's end date.
pub spec fn suits(customer: Customer, diary: Diary, day: Day) -> Bool {
  not diary.rain.has(day)
    and diary.working.has(weekday_of(day))
    and customer.access.has(weekday_of(day))
    and is_on_the_books(customer, day)
}

// A visit is on the earliest day that can take it, from its regular date up to but not including
// the next one. It's missed only if there's no such day. Without a limit, any day that suits can.
pub spec fn is_right_day(
  customers: [Customer],
  diary: Diary,
  position: Size,
  due: Day,
  chosen: Day?,
) -> Bool {
  customer = customers.get(position) else return false
  next_due = due + 7 * customer.weeks
  match chosen {
    some(day) => due <= day < next_due
      and can_go(customers, diary, position, day)
      and every earlier in due..day { not can_go(customers, diary, position, earlier) }
    none => every day: Day {
      if due <= day < next_due { not can_go(customers, diary, position, day) }
    }
  }
}

// This is the earliest day of the cycle that suits, or none if there's no such day.
pub spec fn is_first_suitable(customer: Customer, diary: Diary, due: Day, chosen: Day?) -> Bool {
  next_due = due + 7 * customer.weeks
  match chosen {
    some(day) => due <= day < next_due
      and suits(customer, diary, day)
      and every earlier in due..day { not suits(customer, diary, earlier) }
    none => every day in due..next_due { not suits(customer, diary, day) }
  }
}

// Regular dates come from the start and the cycle alone, so rain can't shift them. They run on
// past an end date, though no visit falls due on those.
pub spec fn is_regular(customer: Customer, day: Int) -> Bool {
  day >= customer.start and (day - customer.start) % (7 * customer.weeks) == 0
}

// A visit is owed from its regular date until it's made, the next one falls due or the end date has
// passed. This says that it's owed on some day of the period.
pub spec fn is_owed(
  customers: [Customer],
  diary: Diary,
  position: Size,
  due: Day,
  period: Period,
) -> Bool {
  customer = customers.get(position) else return false
  is_regular(customer, due)
    and is_on_the_books(customer, max(due, period.first))
    and due <= period.last
    and period.first < due + 7 * customer.weeks
    and every day in due..period.first { not can_go(customers, diary, position, day) }
}

// Visits are in the order of the customers' file, and one customer's are by regular date.
pub spec fn is_in_order(visits: [Visit]) -> Bool {
  every i in 0..visits.size {
    every j in 0..i { comes_before(visits[j], visits[i]) }
  }
}

pub spec fn comes_before(one: Visit, other: Visit) -> Bool {
  one.customer < other.customer or (one.customer == other.customer and one.due < other.due)
}

// The total of the day's round.
pub spec fn minutes_on(day: Day, visits: [Visit], customers: [Customer]) -> Int {
  visits.sum(visit => {
    if visit.day == day and customers.get(visit.customer) is some(customer) {
      minutes_of(customer)
    } else {
      0
    }
  })
}

// The visit is due by this day, and is still owed when the day ends.
spec fn waits_through(day: Day, visit: Visit, customer: Customer) -> Bool {
  visit.due <= day < (visit.day else (visit.due + 7 * customer.weeks))
}
