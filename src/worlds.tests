// These tests run the command on generated customers and weather, and check what it prints against
// the model and the rules in NOTES.md.
import time
import server/scenarios { CommandResult }
import ./main { run_on }
import ./model { Client, Limit, Offset, World }

with scenarios

// Runs the command on the world's files.
fn run_in(world: World, first: Int, last: Int, limit: Limit?) -> CommandResult {
  period = "--from {model.date(first)} --to {model.date(last)}"
  option = if limit is some(minutes) { " --day-limit {minutes}" } else { "" }
  options = "{period} --work-days {world.working.text()}{option}"
  run_on(options, world.customers_file(), world.rain_file())
}

// Returns the lines that a calendar prints for each of its days.
fn rounds_of(calendar: Str) -> List<List<Text>> {
  var rounds = List<List<Text>>()
  for line in calendar.lines() {
    if line == "" { break }
    if not line.starts_with("  ") { rounds.push([]) }
    rounds[rounds.size - 1].push(line)
  }

  rounds
}

// Reads a printed calendar, and returns the name and the regular date of each visit that's on a
// round or under the plain heading "Missed".
fn settled_visits(calendar: Str) -> List<Text> {
  var visits = List<Text>(), heading: Text = ""
  for line in calendar.lines() {
    if not line.starts_with("  ") {
      heading = line
    } else if heading == "Missed" or first_date(heading) is not none {
      due = first_date(line) else first_date(heading) else panic("a missed visit has no date")
      visits.push("{line.trim().cut(' ').0} {due}")
    }
  }

  visits
}

fn first_date(line: Str) -> time.Date? {
  line.words().filter_map(word => time.Date.parse(word.trim_suffix(":"))).first()
}

test "the whole output matches the model" (world: World, a: Offset, b: Offset, most: Limit) {
  first = min(a, b)
  last = max(a, b)
  for limit in [none, some(most)] {
    expect run_in(world, first, last, limit)
      == CommandResult { stdout: world.calendar(first, last, limit) }
  }
}

test "two calendars in a row both mention a visit, but only one settles it" {
  customers = "name,start,weeks,access\nAnn,2027-01-08,1,any\nBo,2027-01-08,1,fri"
  rain = "2027-01-08\n"
  earlier = run_on("--from 2027-01-08 --to 2027-01-10", customers, rain).stdout
  later = run_on("--from 2027-01-11 --to 2027-01-14", customers, rain).stdout
  expect ["Ann", "Bo"].all(name => earlier.contains(name) and later.contains(name))
  expect settled_visits(earlier) == ["Bo 2027-01-08"]
  expect settled_visits(later) == ["Ann 2027-01-08"]
}

test "two calendars in a row settle each regular visit exactly once" (
  world: World,
  edge: Offset,
  most: Limit,
) {
  limit = each(none, some(most))
  last = 16 * 7  // Everyone has had a whole cycle by then.
  settled = settled_visits(run_in(world, 0, edge, limit).stdout)
    + settled_visits(run_in(world, edge + 1, last, limit).stdout)
  expect settled.sorted() == settled_visits(run_in(world, 0, last, limit).stdout).sorted()

  distinct = Set.of(settled)
  expect distinct.size == settled.size
  for id, client in world.clients {
    var due: Int = client.start
    while due + 7 * client.weeks <= last and not client.has_left(due) {
      expect distinct.has("C{id} {model.date(due)}")
      due += 7 * client.weeks
    }
  }
}

test "with a limit, a day's round is the same in any period" (
  world: World,
  day: Offset,
  limit: Limit,
) {
  expect rounds_of(run_in(world, day, day, limit).stdout)
    == [rounds_of(run_in(world, 0, 70, limit).stdout)[day]]
}

test "a wet date never changes an earlier day's round" (world: World, day: Offset, most: Limit) {
  limit = each(none, some(most))
  var other = world
  other.is_wet[day] = not world.is_wet[day]
  expect rounds_of(run_in(other, 0, 70, limit).stdout)[..day]
    == rounds_of(run_in(world, 0, 70, limit).stdout)[..day]
}

test "nobody is on a round after their end date" (world: World, most: Limit) {
  limit = each(none, some(most))
  for day, round in rounds_of(run_in(world, 0, 140, limit).stdout) {
    for id, client in world.clients {
      if round.any(line => line.words().first() == "C{id}") { expect not client.has_left(day) }
    }
  }
}

test "an end date never changes the round of that day or an earlier one" (
  world: World,
  client: Client,
  drawn: u8,
  stays: Offset,
  most: Limit,
) {
  limit = each(none, some(most))
  position = Int(drawn) % (world.clients.size + 1)
  var staying = world, leaving = world
  staying.clients.insert(position, Client { ..client, stays: none })
  leaving.clients.insert(position, Client { ..client, stays })
  end = client.start + stays
  expect rounds_of(run_in(leaving, 0, end, limit).stdout)
    == rounds_of(run_in(staying, 0, end, limit).stdout)
}

test "no moved visit overfills a day, and none waits through a day with room" (
  world: World,
  limit: Limit,
) {
  var is_waiting = world.clients.map(_ => false)
  for day, round in rounds_of(run_in(world, 0, 70, limit).stdout) {
    var total = 0
    for id, client in world.clients {
      if day >= client.start and (day - client.start) % (7 * client.weeks) == 0 {
        is_waiting[id] = true
      }

      if round.any(line => line.words().first() == "C{id}") {
        is_waiting[id] = false
        total += client.minutes
      }
    }

    if round.any(line => line.contains("moved from")) { expect total <= limit }
    for id, client in world.clients {
      if is_waiting[id] and not client.has_left(day) and world.excuse(client, day) is none {
        expect total + client.minutes > limit
      }
    }
  }
}
