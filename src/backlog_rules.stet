// The owner's rules for a day limit, for the claims to use. They say what happens on a day from the
// files alone, with no queue and no period. Each depends only on earlier days, and on the visits
// that go before this one on the same day, which is what their `decreases` lines say.
part of backlog

// The day would take the visit to the customer at `position`, if that hadn't been made yet. With a
// limit, a visit that's past its regular date has to fit beside those that go before it.
pub spec fn can_go(customers: [Customer], diary: Diary, position: Int, day: Day) -> Bool {
  opaque

  decreases (
    day - first_day,
    urgency(customers, position, day),
    seniority(customers, position, day),
    position,
    customers.size + 1,
  )

  customer = customers.get(position) else return false
  if not suits(customer, diary, day) { return false }
  limit = diary.limit else return true
  is_regular(customer, day)
    or minutes_before(customers, diary, position, day, customers.size) + minutes_of(customer)
      <= limit
}

// The customer is on the day's round.
pub spec fn is_visited(customers: [Customer], diary: Diary, position: Int, day: Day) -> Bool {
  opaque

  decreases (
    day - first_day,
    urgency(customers, position, day),
    seniority(customers, position, day),
    position,
    customers.size + 2,
  )

  customer = customers.get(position) else return false
  day >= customer.start
    and can_go(customers, diary, position, day)
    and every earlier in last_due(customer, day)..day {
      not can_go(customers, diary, position, earlier)
    }
}

// The minutes that the first `count` customers have on the day when this one's turn comes.
pub spec fn minutes_before(
  customers: [Customer],
  diary: Diary,
  position: Int,
  day: Day,
  count: Int,
) -> Int {
  require 0 <= position < customers.size, count <= customers.size
  decreases (
    day - first_day,
    urgency(customers, position, day),
    seniority(customers, position, day),
    position,
    count,
  )
  claim result >= 0

  if count <= 0 { return 0 }

  rival = count - 1
  minutes_before(customers, diary, position, day, rival)
    + if goes_before(customers, rival, position, day) and is_visited(customers, diary, rival, day) {
      minutes_of(customers[rival])
    } else {
      0
    }
}

// Regular visits are counted first. Of the others, the soonest next regular date goes first, then
// the earlier original date, and then the order of the file.
spec fn goes_before(customers: [Customer], one: Int, other: Int, day: Day) -> Bool {
  sooner = urgency(customers, other, day) - urgency(customers, one, day)
  older = seniority(customers, other, day) - seniority(customers, one, day)
  sooner > 0 or (sooner == 0 and (older > 0 or (older == 0 and one < other)))
}

// This is 0 on a regular date, and otherwise the number of days until the next.
spec fn urgency(customers: [Customer], position: Int, day: Day) -> Int {
  customer = customers.get(position) else return 0
  if is_regular(customer, day) { 0 } else { last_due(customer, day) + 7 * customer.weeks - day }
}

// The visit's original date, as a count that's never negative.
spec fn seniority(customers: [Customer], position: Int, day: Day) -> Int {
  customer = customers.get(position) else return 0
  last_due(customer, day) - first_day
}

// The latest regular date on or before the day, or the first one if they're all later.
pub spec fn last_due(customer: Customer, day: Day) -> Day {
  opaque

  claim is_regular(customer, result) and day < result + 7 * customer.weeks
  claim result <= day or result == customer.start

  cycle = 7 * customer.weeks
  customer.start + max(day - customer.start, 0) / cycle * cycle
}

// With a limit, a customers' file that leaves out anyone's minutes is refused.
pub spec fn minutes_of(customer: Customer) -> Int { customer.minutes else 0 }

// The minutes that the first `count` customers have on the day when it ends.
pub spec fn day_minutes(customers: [Customer], diary: Diary, day: Day, count: Int) -> Int {
  if count <= 0 { return 0 }

  position = count - 1
  day_minutes(customers, diary, day, position)
    + if is_visited(customers, diary, position, day) { minutes_of(customers[position]) } else { 0 }
}

// The two diaries differ in nothing but the rain from `changed` on.
pub spec fn agree_before(changed: Day, diary: Diary, other_diary: Diary) -> Bool {
  diary.working == other_diary.working and diary.limit == other_diary.limit and every day: Day {
    if day < changed { diary.rain.has(day) == other_diary.rain.has(day) }
  }
}

// The two lists differ in nothing but end dates, and have the same customers on the books on each
// day before `changed`.
pub spec fn are_alike_before(
  changed: Day,
  customers: [Customer],
  other_customers: [Customer],
) -> Bool {
  customers.size == other_customers.size and every position in 0..customers.size {
    other_customers[position]
        == Customer { ..customers[position], end: other_customers[position].end }
      and every day: Day {
        if day < changed {
          is_on_the_books(customers[position], day)
            == is_on_the_books(other_customers[position], day)
        }
      }
  }
}
