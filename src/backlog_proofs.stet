// Why the queue in find_moves follows the rules in backlog_rules.stet. A customer has a `position`
// in the file, and a visit has a `place` in the queue. A `rival` is another customer's position.
part of backlog

// The queue holds the movable visits that are still waiting as the day begins, once each. Those
// that are due today and can't stay have joined it too, for the first `joined` customers.
spec fn is_queue(
  queue: [Waiting],
  customers: [Customer],
  diary: Diary,
  day: Day,
  joined: Int,
) -> Bool {
  (every visit in queue {
    describes(visit, customers, day) and is_queued(customers, diary, visit.customer, day, joined)
  })
    and (every position in 0..customers.size {
      if is_queued(customers, diary, position, day, joined) {
        any visit in queue { visit.customer == position }
      }
    })
    and every i in 0..queue.size {
      every j in 0..i { queue[i].customer != queue[j].customer }
    }
}

spec fn describes(visit: Waiting, customers: [Customer], day: Day) -> Bool {
  customer = customers.get(visit.customer) else return false
  visit.due == last_due(customer, day)
    and visit.next_due == visit.due + 7 * customer.weeks
    and visit.cutoff == customer.cutoff(visit.due)
    and visit.minutes == minutes_of(customer)
}

spec fn is_queued(
  customers: [Customer],
  diary: Diary,
  position: Size,
  day: Day,
  joined: Int,
) -> Bool {
  customer = customers.get(position) else return false
  if day < customer.start or not is_movable(customer, diary) { return false }
  if not is_on_the_books(customer, day) { return false }
  if is_regular(customer, day) { return position < joined and not suits(customer, diary, day) }
  every earlier in last_due(customer, day)..day { not can_go(customers, diary, position, earlier) }
}

spec fn is_movable(customer: Customer, diary: Diary) -> Bool {
  diary.limit is some(limit)
    and minutes_of(customer) <= limit
    and any weekday in customer.access { diary.working.has(weekday) }
}

spec fn is_in_turn(queue: [Waiting]) -> Bool {
  every i in 0..queue.size {
    every j in 0..i { not queue[i].is_ahead_of(queue[j]) }
  }
}

// The minutes of the visits that stay on this regular date, for the first `count` customers.
spec fn regular_minutes(customers: [Customer], diary: Diary, day: Day, count: Int) -> Int {
  range_list(0, count).sum(position => {
    if customers.get(position) is some(customer)
        and is_regular(customer, day)
        and suits(customer, diary, day) {
      minutes_of(customer)
    } else {
      0
    }
  })
}

spec fn moved_minutes(tried: [Waiting], customers: [Customer], diary: Diary, day: Day) -> Int {
  tried.sum(visit => if is_visited(customers, diary, visit.customer, day) {
    visit.minutes
  } else {
    0
  })
}

// The minutes that are on the day once these visits have been tried, added up by customer.
spec fn minutes_after(tried: [Waiting], customers: [Customer], diary: Diary, day: Day) -> Int {
  range_list(0, customers.size).sum(position => share_after(tried, customers, diary, position, day))
}

spec fn share_after(
  tried: [Waiting],
  customers: [Customer],
  diary: Diary,
  position: Int,
  day: Day,
) -> Int {
  if is_visited(customers, diary, position, day)
      and (is_regular(customers[position], day)
        or any visit in tried { visit.customer == position }) {
    minutes_of(customers[position])
  } else {
    0
  }
}

spec fn are_recorded(
  before: Moves,
  after: Moves,
  taken: [Waiting],
  period: Period,
  day: Day,
) -> Bool {
  every position: Size {
    every due: Day {
      after.get((position, due))
        == if any visit in taken {
          visit.customer == position
            and visit.due == due
            and period.first < visit.next_due
            and due <= period.last
        } {
          some(day)
        } else {
          before.get((position, due))
        }
    }
  }
}

spec fn are_moves_before(
  bound: Day,
  moves: Moves,
  customers: [Customer],
  diary: Diary,
  period: Period,
) -> Bool {
  every position in 0..customers.size {
    every due: Day {
      if needs_a_move(customers[position], diary, due, period) {
        is_move_before(bound, moves.get((position, due)), customers, diary, position, due)
      }
    }
  }
}

spec fn is_move_before(
  bound: Day,
  move: Day?,
  customers: [Customer],
  diary: Diary,
  position: Size,
  due: Day,
) -> Bool {
  customer = customers.get(position) else return false
  match move {
    some(day) => day < bound and is_right_day(customers, diary, position, due, day)
    none => every day in due..min(bound, due + 7 * customer.weeks) {
      not can_go(customers, diary, position, day)
    }
  }
}

proof fn regular_visit_stays(customers: [Customer], diary: Diary, position: Size, day: Day) {
  require position < customers.size, is_regular(customers[position], day)
  claim is_visited(customers, diary, position, day) == suits(customers[position], diary, day)
}

proof fn minutes_before_add_up(
  customers: [Customer],
  diary: Diary,
  position: Size,
  day: Day,
  count: Size,
) {
  require position < customers.size, count <= customers.size
  decreases count
  claim minutes_before(customers, diary, position, day, count)
    == range_list(0, count).sum(rival => {
      if goes_before(customers, rival, position, day) and is_visited(customers, diary, rival, day) {
        minutes_of(customers[rival])
      } else {
        0
      }
    })

  if count > 0 {
    minutes_before_add_up(customers, diary, position, day, count - 1)
  }
}

proof fn tried_visits_add_up(
  queue: [Waiting],
  count: Int,
  customers: [Customer],
  diary: Diary,
  day: Day,
) {
  require is_queue(queue, customers, diary, day, joined: customers.size), 0 <= count <= queue.size
  decreases count
  claim minutes_after(queue[..count], customers, diary, day)
    == regular_minutes(customers, diary, day, customers.size)
      + moved_minutes(queue[..count], customers, diary, day)

  if count == 0 {
    prove every position in 0..customers.size {
      if is_regular(customers[position], day) {
        is_visited(customers, diary, position, day) == suits(customers[position], diary, day)
      }
    } by {
      regular_visit_stays(customers, diary, position, day)
    }
  } else {
    tried_visits_add_up(queue, count - 1, customers, diary, day)
    spec visit = queue[count - 1]

    sum_differs_at(
      range_list(0, customers.size),
      visit.customer,
      position => share_after(queue[..count], customers, diary, position, day),
      position => share_after(queue[..count - 1], customers, diary, position, day),
    )
  }
}

// The visits that go before one in the rules are the regular ones, and those before it in the
// queue.
proof fn queue_is_in_turn(
  queue: [Waiting],
  place: Int,
  rival: Size,
  customers: [Customer],
  diary: Diary,
  day: Day,
) {
  require is_queue(queue, customers, diary, day, joined: customers.size), is_in_turn(queue)
  require 0 <= place < queue.size, rival < customers.size, diary.limit is not none
  require not is_regular(customers[queue[place].customer], day),
    is_visited(customers, diary, rival, day)
  claim goes_before(customers, rival, queue[place].customer, day)
    == (is_regular(customers[rival], day)
      or any visit in queue[..place] { visit.customer == rival })
}

proof fn visited_if_it_fits(
  queue: [Waiting],
  place: Int,
  customers: [Customer],
  diary: Diary,
  day: Day,
) {
  require is_queue(queue, customers, diary, day, joined: customers.size), is_in_turn(queue)
  require 0 <= place < queue.size, diary.limit is not none

  spec position = queue[place].customer
  claim is_visited(customers, diary, position, day)
    == (suits(customers[position], diary, day)
      and diary.limit is some(limit)
      and regular_minutes(customers, diary, day, customers.size)
          + moved_minutes(queue[..place], customers, diary, day)
          + queue[place].minutes
        <= limit)

  if not is_regular(customers[position], day) {
    tried_visits_add_up(queue, place, customers, diary, day)
    prove every rival in 0..customers.size {
      if is_visited(customers, diary, rival, day) {
        goes_before(customers, rival, position, day)
          == (is_regular(customers[rival], day)
            or any visit in queue[..place] { visit.customer == rival })
      }
    } by {
      queue_is_in_turn(queue, place, rival, customers, diary, day)
    }

    minutes_before_add_up(customers, diary, position, day, customers.size)
    prove minutes_before(customers, diary, position, day, customers.size)
      == minutes_after(queue[..place], customers, diary, day)
  }
}

proof fn waits_overnight(
  customers: [Customer],
  diary: Diary,
  position: Size,
  day: Day,
  tomorrow: Day,
) {
  require position < customers.size, tomorrow == day + 1

  spec due = last_due(customers[position], day)
  claim is_queued(customers, diary, position, tomorrow, 0)
    == (is_queued(customers, diary, position, day, customers.size)
      and not is_visited(customers, diary, position, day)
      and tomorrow < customers[position].cutoff(due))
  claim if is_queued(customers, diary, position, tomorrow, 0) {
    last_due(customers[position], tomorrow) == due
  }
}

proof fn queue_carries_over(
  tried: [Waiting],
  left: [Waiting],
  queue: [Waiting],
  customers: [Customer],
  diary: Diary,
  day: Day,
  tomorrow: Day,
) {
  require is_queue(tried, customers, diary, day, joined: customers.size), tomorrow == day + 1
  require left == tried.filter(visit => not is_visited(customers, diary, visit.customer, day))
  require queue == left.filter(visit => tomorrow < visit.cutoff)
  claim is_queue(queue, customers, diary, tomorrow, joined: 0)

  prove every visit in queue {
    describes(visit, customers, tomorrow)
      and is_queued(customers, diary, visit.customer, tomorrow, 0)
  } by {
    prove tried.has(visit)
    waits_overnight(customers, diary, visit.customer, day, tomorrow)
  }

  prove every position in 0..customers.size {
    if is_queued(customers, diary, position, tomorrow, 0) {
      any visit in queue { visit.customer == position }
    }
  } by {
    waits_overnight(customers, diary, position, day, tomorrow)
  }
}

proof fn moves_carry_over(
  before: Moves,
  after: Moves,
  tried: [Waiting],
  taken: [Waiting],
  customers: [Customer],
  diary: Diary,
  period: Period,
  day: Day,
  tomorrow: Day,
) {
  require tomorrow == day + 1
  require is_queue(tried, customers, diary, day, joined: customers.size), diary.limit is not none
  require taken == tried.filter(visit => is_visited(customers, diary, visit.customer, day))
  require are_recorded(before, after, taken, period, day)
  require are_moves_before(day, before, customers, diary, period)
  claim are_moves_before(tomorrow, after, customers, diary, period)

  prove every position in 0..customers.size {
    every due: Day {
      if needs_a_move(customers[position], diary, due, period) {
        is_move_before(tomorrow, after.get((position, due)), customers, diary, position, due)
      }
    }
  } by {
    prove is_move_before(day, before.get((position, due)), customers, diary, position, due)
    if not (due <= day < due + 7 * customers[position].weeks) {
      prove after.get((position, due)) == before.get((position, due))
    }
  }
}

proof fn moves_are_complete(
  moves: Moves,
  queue: [Waiting],
  customers: [Customer],
  diary: Diary,
  period: Period,
  day: Day,
) {
  require is_queue(queue, customers, diary, day, joined: 0), diary.limit is not none
  require are_moves_before(day, moves, customers, diary, period)
  require period.last < day, every visit in queue { period.last < visit.due }
  claim are_right_moves(moves, customers, diary, period)
}

// A day ends with at least the minutes that it had at anyone's turn.
pub proof fn days_only_fill(
  customers: [Customer],
  diary: Diary,
  position: Size,
  day: Day,
  count: Size,
) {
  require position < customers.size, count <= customers.size
  decreases count
  claim minutes_before(customers, diary, position, day, count)
    <= day_minutes(customers, diary, day, count)

  if count > 0 { days_only_fill(customers, diary, position, day, count - 1) }
}

// A day that has a moved visit is within the limit, since the last one that it took did fit.
pub proof fn moves_fit(
  customers: [Customer],
  diary: Diary,
  position: Size,
  day: Day,
  limit: Minutes,
) {
  require diary.limit == limit, position < customers.size
  require is_visited(customers, diary, position, day), not is_regular(customers[position], day)
  claim day_minutes(customers, diary, day, customers.size) <= limit

  spec last = last_taken(customers, diary, position, day, customers.size)
  last_turn_ends_the_day(customers, diary, last, day, customers.size)
}

// The last of the first `count` customers to go on the day's round, or `position` if they're later.
spec fn last_taken(
  customers: [Customer],
  diary: Diary,
  position: Int,
  day: Day,
  count: Int,
) -> Int {
  require is_visited(customers, diary, position, day)
  claim is_visited(customers, diary, result, day)
    and not goes_before(customers, result, position, day)
  claim every rival in 0..count {
    if is_visited(customers, diary, rival, day) { not goes_before(customers, result, rival, day) }
  }

  if count <= 0 { return position }

  last = last_taken(customers, diary, position, day, count - 1)
  if is_visited(customers, diary, count - 1, day) and goes_before(customers, last, count - 1, day) {
    count - 1
  } else {
    last
  }
}

proof fn last_turn_ends_the_day(
  customers: [Customer],
  diary: Diary,
  last: Int,
  day: Day,
  count: Size,
) {
  require 0 <= last < customers.size,
    count <= customers.size,
    is_visited(customers, diary, last, day)
  require every rival in 0..count {
    if is_visited(customers, diary, rival, day) { not goes_before(customers, last, rival, day) }
  }

  decreases count
  claim day_minutes(customers, diary, day, count)
    == minutes_before(customers, diary, last, day, count)
      + if last < count { minutes_of(customers[last]) } else { 0 }

  if count > 0 {
    last_turn_ends_the_day(customers, diary, last, day, count - 1)
  }
}

// What a day can take doesn't depend on later rain, or on who leaves later. This and the next lemma
// follow the rules' own recursion.
pub proof fn later_changes_are_ignored(
  customers: [Customer],
  other_customers: [Customer],
  diary: Diary,
  other_diary: Diary,
  changed: Day,
  position: Int,
  day: Day,
) {
  require agree_before(changed, diary, other_diary),
    are_alike_before(changed, customers, other_customers)
  require day < changed, 0 <= position < customers.size
  decreases (
    day - first_day,
    urgency(customers, position, day),
    seniority(customers, position, day),
    position,
    customers.size + 1,
  )
  claim can_go(customers, diary, position, day)
    == can_go(other_customers, other_diary, position, day)

  turns_ignore_later_changes(
    customers, other_customers, diary, other_diary, changed, position, day, customers.size,
  )
}

proof fn turns_ignore_later_changes(
  customers: [Customer],
  other_customers: [Customer],
  diary: Diary,
  other_diary: Diary,
  changed: Day,
  position: Int,
  day: Day,
  count: Int,
) {
  require agree_before(changed, diary, other_diary),
    are_alike_before(changed, customers, other_customers)
  require day < changed, 0 <= position < customers.size, 0 <= count <= customers.size
  decreases (
    day - first_day,
    urgency(customers, position, day),
    seniority(customers, position, day),
    position,
    count,
  )
  claim minutes_before(customers, diary, position, day, count)
    == minutes_before(other_customers, other_diary, position, day, count)

  if count > 0 {
    spec rival = count - 1
    turns_ignore_later_changes(
      customers, other_customers, diary, other_diary, changed, position, day, rival,
    )

    // Turns come from the cycles alone, so these two are in the same order in both lists.
    cycles_ignore_end_dates(customers[position], other_customers[position], day)

    // The rival's is unchanged too.
    cycles_ignore_end_dates(customers[rival], other_customers[rival], day)
    if goes_before(customers, rival, position, day) {
      prove every earlier in last_due(customers[rival], day)..day {
        can_go(customers, diary, rival, earlier)
          == can_go(other_customers, other_diary, rival, earlier)
      } by {
        later_changes_are_ignored(
          customers, other_customers, diary, other_diary, changed, rival, earlier,
        )
      }

      later_changes_are_ignored(customers, other_customers, diary, other_diary, changed, rival, day)
    }
  }
}

proof fn cycles_ignore_end_dates(customer: Customer, other_customer: Customer, day: Day) {
  require customer.start == other_customer.start, customer.weeks == other_customer.weeks
  claim last_due(customer, day) == last_due(other_customer, day)
}
