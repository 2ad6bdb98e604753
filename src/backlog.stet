// Finds room for the visits that wait, when there's a limit on a day's work.
import ./days { Day, weekday_of }
import ./schedule { Customer, Diary, Minutes, Period }

// The day that a visit moves to, by its customer's position in the list and its regular date.
pub type Moves = Map<(Size, Day), Day>

// A visit whose regular date didn't suit, and that hasn't been made or missed yet.
data Waiting { customer: Size, due: Day, next_due: Day, minutes: Minutes }

fn Waiting.is_ahead_of(self, other: Waiting) -> Bool {
  if @next_due != other.next_due { return @next_due < other.next_due }
  if @due != other.due { return @due < other.due }
  @customer < other.customer
}

// Returns the moves of the visits whose cycles overlap the period. If one of those has to wait and
// has no move, it's missed.
pub fn find_moves(customers: [Customer], diary: Diary, limit: Minutes, period: Period) -> Moves {
  var moves = Moves(), queue = List<Waiting>()
  var day: Day = customers.map(customer => customer.start).min() else return moves

  // The days after the period are filled too, for as long as one of its visits is waiting.
  while day <= period.last or queue.any(visit => visit.due <= period.last) {
    queue.retain(visit => day < visit.next_due)
    booked = book_regular_visits(edit queue, customers, diary, limit, day)
    for visit in take_what_fits(edit queue, customers, diary, limit - booked, day) {
      if period.first < visit.next_due and visit.due <= period.last {
        moves[(visit.customer, visit.due)] = day
      }
    }

    day += 1
  }

  moves
}

// Returns the minutes of the visits that are due on the day and stay there. The others join the
// queue, which is kept in the order in which they're to be tried.
fn book_regular_visits(
  edit queue: List<Waiting>,
  customers: [Customer],
  diary: Diary,
  limit: Minutes,
  day: Day,
) -> Int {
  var booked = 0
  for position, customer in customers {
    if not customer.is_due(day) { continue }

    minutes = customer.visit_minutes()
    if schedule.obstacle(customer, diary, day) is none {
      booked += minutes
    } else if can_ever_move(customer, diary, limit) {
      queue.push(Waiting {
        customer: position,
        due: day,
        next_due: customer.next_due(day),
        minutes,
      })
    }
  }

  queue.sort_with((one, other) => one.is_ahead_of(other))
  booked
}

// A visit that no day could take is kept out of the queue, or the days would have to be filled
// until its next regular date, which may be thousands of years away.
fn can_ever_move(customer: Customer, diary: Diary, limit: Minutes) -> Bool {
  customer.visit_minutes() <= limit and customer.access.has_any(diary.working)
}

// Tries each visit in turn, and takes those that fit in the day's `room` out of the queue.
fn take_what_fits(
  edit queue: List<Waiting>,
  customers: [Customer],
  diary: Diary,
  room: Int,
  day: Day,
) -> List<Waiting> {
  var taken = List<Waiting>(), left = List<Waiting>(), used = 0
  for visit in queue {
    if used + visit.minutes <= room
        and schedule.obstacle(customers[visit.customer], diary, day) is none {
      taken.push(visit)
      used += visit.minutes
    } else {
      left.push(visit)
    }
  }

  queue = left
  taken
}
