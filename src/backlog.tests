import time { DayNumber }
import ./days { parse_weekdays }
import ./schedule { Weeks }

// Returns the day with this date in January 2027, when the 4th is a Monday.
fn january(date: Int) -> DayNumber { 20_818 + date }

fn client(start: Int, weeks: Weeks, minutes: Minutes, access: Str = "any") -> Customer {
  weekdays = parse_weekdays(access) else panic("those are weekdays")
  Customer { name: "Ann", start: january(start), weeks, access: weekdays, minutes }
}

// Plans one date in January with a limit of an hour, and gives each visit as "due>day".
fn planned(customers: [Customer], rain: [Int], date: Int) -> Text {
  diary = Diary {
    working: parse_weekdays("mon-fri") else panic("those are weekdays"),
    rain: Set.of(rain.map(wet => Int(january(wet)))),
    limit: 60,
  }

  schedule.plan(customers, diary, Period { first: january(date), last: january(date) })
    .map(visit => {
      day = if visit.day is some(made) { "{made - january(0)}" } else { "missed" }
      "{visit.due - january(0)}>{day}"
    })
    .join(" ")
}

test "nobody, or nobody who has started, gives an empty plan" {
  expect planned([], [], 4) == ""
  expect planned([client(5, 1, 60)], [], 4) == ""
}

test "regular visits stay on a day that's over the limit" {
  expect planned([client(4, 1, 90), client(4, 1, 60)], [], 4) == "4>4 4>4"
}

test "a moved visit may fill the day exactly, after its regular visits are counted" {
  expect planned([client(4, 1, 20), client(5, 1, 40)], [4], 5) == "4>5 5>5"
  expect planned([client(4, 1, 21), client(5, 1, 40)], [4], 5) == "4>6 5>5"
}

test "the soonest next date goes first, then the earlier original date, then the file's order" {
  expect planned([client(4, 2, 60), client(5, 1, 60)], [4, 5], 5) == "4>7 5>6"
  expect planned([client(11, 1, 60), client(4, 2, 60, "tue")], [5, 11], 11) == "11>13 4>12"
  expect planned([client(4, 1, 60), client(4, 1, 10)], [4], 4) == "4>5 4>6"
}

test "those behind a visit that doesn't fit are still tried" {
  expect planned([client(4, 1, 40), client(4, 1, 30), client(4, 1, 20)], [4], 4) == "4>5 4>6 4>5"
}

test "visits wait for room after a day off or no access too" {
  expect planned([client(9, 1, 60), client(8, 2, 60, "mon tue")], [], 9) == "9>11 8>12"
}

test "a visit that's still waiting when the next falls due is missed, and then takes no room" {
  crowd = [client(4, 1, 60, "mon tue"), client(5, 2, 10), client(8, 4, 60, "tue")]
  expect planned(crowd, [4], 4) == "4>missed"
  expect planned(crowd, [4], 12) == "8>12"
}

test "a backlog from before the period takes up room in it" {
  expect planned([client(4, 4, 60), client(4, 4, 60), client(5, 6, 60)], [4, 5], 7) == "4>7 5>8"
}

test "visits that fall due after the period compete for the days after it" {
  expect planned([client(8, 4, 60), client(9, 1, 60), client(12, 4, 1)], [8], 8) == "8>13"
}

test "a visit that's longer than the limit, or that no day suits, is missed" {
  expect planned([client(4, 1, 61), client(4, 1, 10, "sun")], [4], 4) == "4>missed 4>missed"
}

fn leaving(customer: Customer, end: Int) -> Customer { Customer { ..customer, end: january(end) } }

test "a leaver takes no room after their end date, for a regular visit or a waiting one" {
  expect planned([leaving(client(5, 1, 60), 11), client(11, 1, 60)], [11], 12) == "11>12"
  expect planned([leaving(client(4, 1, 60), 4), client(4, 1, 60)], [4], 4) == "4>missed 4>5"
}

test "a leaver keeps the turn that their next regular date would have given them" {
  expect planned([client(4, 1, 60), leaving(client(4, 4, 60), 5)], [4], 4) == "4>5 4>missed"
  expect planned([client(4, 4, 60), leaving(client(4, 1, 60), 5)], [4], 4) == "4>6 4>5"
}
