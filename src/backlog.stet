// Finds room for the visits that wait, when there's a limit on a day's work.
import ./days { Day, first_day }
import ./schedule {
  Customer, Diary, Minutes, Period, is_on_the_books, is_regular, is_right_day, suits,
}

part backlog_rules, backlog_proofs

// The day that a visit moves to, by its customer's position in the list and its regular date.
pub type Moves = Map<(Size, Day), Day>

// A visit whose regular date didn't suit, and that hasn't been made or missed yet.
data Waiting { customer: Size, due: Day, next_due: Day, cutoff: Day, minutes: Minutes }

// This ignores the cutoff, or giving a customer an end date could change the rounds before it.
fn Waiting.is_ahead_of(self, other: Waiting) -> Bool {
  if @next_due != other.next_due { return @next_due < other.next_due }
  if @due != other.due { return @due < other.due }
  @customer < other.customer
}

// Returns the moves of the visits whose cycles overlap the period. If one of those has to wait and
// has no move, it's missed.
pub fn find_moves(customers: [Customer], diary: Diary, limit: Minutes, period: Period) -> Moves {
  proved require diary.limit == limit
  claim are_right_moves(result, customers, diary, period)

  var moves = Moves(), queue = List<Waiting>()
  var day: Day = customers.map(customer => customer.start).min() else return moves

  // The days after the period are filled too, for as long as one of its visits is waiting.
  while day <= period.last or queue.any(visit => visit.due <= period.last) {
    // The queue holds what's still waiting.
    invariant is_queue(queue, customers, diary, day, joined: 0)

    // The moves are right as far as yesterday.
    invariant are_moves_before(day, moves, customers, diary, period)

    spec earlier_moves = moves
    booked = book_regular_visits(edit queue, customers, diary, limit, day)
    spec tried = queue
    taken = take_what_fits(edit queue, customers, diary, limit - booked, day)
    record_moves(edit moves, taken, period, day)

    tomorrow = day + 1
    proof moves_carry_over(
      earlier_moves, moves, tried, taken, customers, diary, period, day, tomorrow,
    )
    spec left = queue
    queue.retain(visit => tomorrow < visit.cutoff)
    proof queue_carries_over(tried, left, queue, customers, diary, day, tomorrow)
    day = tomorrow
  }

  proof moves_are_complete(moves, queue, customers, diary, period, day)
  moves
}

// Returns the minutes of the visits that are due on the day and stay there. The others join the
// queue, which is left in the order in which they're to be tried.
fn book_regular_visits(
  edit queue: List<Waiting>,
  customers: [Customer],
  diary: Diary,
  limit: Minutes,
  day: Day,
) -> Int {
  proved require diary.limit == limit, is_queue(queue, customers, diary, day, joined: 0)
  claim is_queue(queue, customers, diary, day, joined: customers.size) and is_in_turn(queue)
  claim result == regular_minutes(customers, diary, day, customers.size)

  var booked = 0
  for position, customer in customers {
    invariant is_queue(queue, customers, diary, day, joined: position)

    if not customer.is_due(day) { continue }

    minutes = customer.visit_minutes()
    if schedule.obstacle(customer, diary, day) is none {
      booked += minutes
    } else if can_ever_move(customer, diary, limit) {
      (next_due, cutoff) = (customer.next_due(day), customer.cutoff(day))
      queue.push(Waiting { customer: position, due: day, next_due, cutoff, minutes })
    }
  }

  queue.sort_with((one, other) => one.is_ahead_of(other))
  booked
}

// A visit that no day could take is kept out of the queue, or the days would have to be filled
// until its next regular date, which may be thousands of years away.
fn can_ever_move(customer: Customer, diary: Diary, limit: Minutes) -> Bool {
  proved require diary.limit == limit
  claim result == is_movable(customer, diary)

  customer.visit_minutes() <= limit and customer.access.has_any(diary.working)
}

// Tries each visit in turn, and takes those that fit in the day's `room` out of the queue.
fn take_what_fits(
  edit queue: List<Waiting>,
  customers: [Customer],
  diary: Diary,
  room: Int,
  day: Day,
) -> List<Waiting> {
  proved require is_queue(queue, customers, diary, day, joined: customers.size), is_in_turn(queue)
  proved require diary.limit is some(limit)
    and room == limit - regular_minutes(customers, diary, day, customers.size)
  claim result == (old queue).filter(visit => is_visited(customers, diary, visit.customer, day))
  claim queue == (old queue).filter(visit => not is_visited(customers, diary, visit.customer, day))

  var taken = List<Waiting>(), left = List<Waiting>(), used = 0
  for place, visit in queue {
    invariant taken
      == queue[..place].filter(each => is_visited(customers, diary, each.customer, day))
    invariant left
      == queue[..place].filter(each => not is_visited(customers, diary, each.customer, day))
    invariant used == moved_minutes(queue[..place], customers, diary, day)

    proof visited_if_it_fits(queue, place, customers, diary, day)
    if used + visit.minutes <= room
        and schedule.obstacle(customers[visit.customer], diary, day) is none {
      taken.push(visit)
      used += visit.minutes
    } else {
      left.push(visit)
    }
  }

  queue = left
  taken
}

// Only the period's moves are kept, so that memory doesn't grow with the years before it.
fn record_moves(edit moves: Moves, taken: [Waiting], period: Period, day: Day) {
  claim are_recorded(old moves, moves, taken, period, day)

  for visit in taken {
    if period.first < visit.next_due and visit.due <= period.last {
      moves[(visit.customer, visit.due)] = day
    }
  }
}

// Each visit whose cycle overlaps the period, and that has to wait, moves just where the rules say.
pub spec fn are_right_moves(
  moves: Moves,
  customers: [Customer],
  diary: Diary,
  period: Period,
) -> Bool {
  every position in 0..customers.size {
    every due: Day {
      if needs_a_move(customers[position], diary, due, period) {
        is_right_day(customers, diary, position, due, moves.get((position, due)))
      }
    }
  }
}

pub spec fn needs_a_move(customer: Customer, diary: Diary, due: Day, period: Period) -> Bool {
  is_regular(customer, due)
    and due <= period.last
    and period.first < due + 7 * customer.weeks
    and not suits(customer, diary, due)
}
