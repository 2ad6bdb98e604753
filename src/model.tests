// A slow version of the whole program, written from SPEC.md and the owner's rules for a day limit
// and an end date, that calls none of the real code. It lives through the days one at a time, and
// keeps the visit that each customer is waiting for.
import time

// Days count from Monday 2024-01-01, so that they include a leap day.
pub type Offset = Int where 0 <= it < 70

type Weeks = Int where 1 <= it <= 6

// These are small, so that visits often fill a day exactly, or are longer than the limit.
type Minutes = Int where 1 <= it <= 5
pub type Limit = Int where 1 <= it <= 8

// One flag for each weekday, from Monday.
pub data Week { flags: [Bool; 7] } where flags.has(true)

// `stays` is the number of days from the start to the end date, if there is one.
pub data Client { start: Offset, weeks: Weeks, access: Week, minutes: Minutes, stays: Offset? }
pub data World { clients: List<Client>, working: Week, is_wet: [Bool; 70] }

const weekday_names: [Str; 7] = ["Mon", "Tue", "Wed", "Thu", "Fri", "Sat", "Sun"]

pub fn date(day: Int) -> Text {
  new_year = time.Date.of(2024, 1, 1) else panic("that's a date")
  "{new_year.plus_days(day) else panic("the model's days are few")}"
}

fn long_date(day: Int) -> Text { "{weekday_names[day % 7]} {date(day)}" }

pub fn Week.text(self) -> Text {
  var names = List<Str>()
  for weekday, is_set in @flags {
    if is_set { names.push(weekday_names[weekday]) }
  }

  names.join(",")
}

pub fn Client.has_left(self, day: Int) -> Bool { @stays is some(stays) and day > @start + stays }

pub fn World.customers_file(self) -> Text {
  var text = "name,start,weeks,minutes,end,access\n"
  for id, client in @clients {
    text.add("C{id},{date(client.start)},{client.weeks},{client.minutes},")
    if client.stays is some(stays) { text.add(date(client.start + stays)) }
    text.add(",\"{client.access.text()}\"\n")
  }

  text
}

pub fn World.rain_file(self) -> Text {
  var text = ""
  for day, is_wet in reverse @is_wet {
    if is_wet { text.add("{date(day)}\n") }
  }

  text
}

fn World.rains(self, day: Int) -> Bool { day < @is_wet.size and @is_wet[day] }

pub fn World.excuse(self, client: Client, day: Int) -> Text? {
  if not @working.flags[day % 7] { return "day off" }
  if not client.access.flags[day % 7] { return "no access" }
  if @rains(day) { "rain" } else { none }
}

// A visit has ended if it was made on `day`, or if on `day` the next one fell due or its customer
// had left.
data Job {
  id: Int,
  due: Int,
  excuse: Text?,
  day: Int,
  was_made: Bool = false,
  found_no_room: Bool = false,
}

// Returns the visits that have ended, by customer and then by regular date.
fn World.endings(self, limit: Limit?) -> List<Job> {
  var endings = List<Job>(), waiting = List<Job>()
  var next_due = @clients.map(client => Int(client.start))
  for day in 0..=70 + 6 * 7 {
    for job in waiting {
      if next_due[job.id] == day or @clients[job.id].has_left(day) {
        endings.push(Job { ..job, day })
      }
    }

    waiting.retain(job => next_due[job.id] != day and not @clients[job.id].has_left(day))

    var total = 0
    for id, client in @clients {
      if next_due[id] != day or client.has_left(day) { continue }
      next_due[id] += 7 * client.weeks
      job = Job { id, due: day, excuse: @excuse(client, day), day }
      if job.excuse is none {
        endings.push(Job { ..job, was_made: true })
        total += client.minutes
      } else {
        waiting.push(job)
      }
    }

    in_turn = waiting.sorted_by(job => (next_due[job.id], job.due, job.id))
    waiting.clear()
    for job in in_turn {
      client = @clients[job.id]
      if @excuse(client, day) is not none {
        waiting.push(job)
      } else if limit is some(most) and total + client.minutes > most {
        waiting.push(Job { ..job, found_no_room: true })
      } else {
        endings.push(Job { ..job, day, was_made: true })
        total += client.minutes
      }
    }
  }

  endings.sorted_by(job => (job.id, job.due))
}

pub fn World.calendar(self, first: Offset, last: Offset, limit: Limit?) -> Text {
  var rounds: List<Text> = List.filled(last + 1, ""), totals = List.filled(last + 1, 0)
  var moved_past = "", missed = "", missed_earlier = ""
  for ending in @endings(limit) {
    if ending.due > last { continue }
    name = "  C{ending.id}"
    crowding = if ending.found_no_room { ", then no room" } else { "" }
    original = "{long_date(ending.due)} ({ending.excuse else "none"}{crowding})"
    if ending.was_made and ending.day <= last { totals[ending.day] += @clients[ending.id].minutes }
    if not ending.was_made {
      line = "{name} - due {original}, no suitable day before {long_date(ending.day)}\n"
      if ending.due >= first {
        missed += line
      } else if ending.day > first {
        missed_earlier += line
      }
    } else if ending.day > last {
      moved_past += "{name} - moved from {original} to {long_date(ending.day)}\n"
    } else if ending.day > ending.due {
      rounds[ending.day] += "{name} - moved from {original}\n"
    } else {
      rounds[ending.day] += "{name}\n"
    }
  }

  var text = ""
  for day in first..=last {
    text += long_date(day)
    if not @working.flags[day % 7] {
      text += ": day off"
    } else if @rains(day) {
      text += ": rained off"
    } else if rounds[day] == "" {
      text += ": no visits"
    } else if limit is some(most) {
      text += ": {totals[day]} of {most} minutes"
      if totals[day] > most { text += ", {totals[day] - most} over" }
    }

    text += "\n{rounds[day]}"
  }

  if moved_past != "" { text += "\nMoved past the end of this period\n{moved_past}" }
  if missed != "" { text += "\nMissed\n{missed}" }
  if missed_earlier != "" {
    text += "\nMissed, and was due before this period\n{missed_earlier}"
  }

  text
}
