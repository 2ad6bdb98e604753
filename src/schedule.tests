import ./days { parse_weekdays }

// Returns the day with this date in January 2027, when the 4th is a Monday.
fn january(date: Int) -> DayNumber { 20_818 + date }

fn weekdays(text: Str) -> Weekdays { parse_weekdays(text) else panic("those are weekdays") }

fn ann(start: Int, weeks: Weeks, access: Str = "any") -> Customer {
  Customer { name: "Ann", start: january(start), weeks, access: weekdays(access) }
}

fn rain_on(dates: [Int]) -> Diary {
  Diary { working: weekdays("mon-fri"), rain: Set.of(dates.map(date => Int(january(date)))) }
}

// Returns the date in January of the customer's first visit.
fn first_visit(customer: Customer, rain: [Int]) -> Int? {
  first_suitable_day(customer, rain_on(rain), customer.start).map(day => day - january(0))
}

expect days.day_text(january(4)) == "Mon 2027-01-04"

test "a dry visit stays on its regular date" { expect first_visit(ann(4, 1), rain: [3, 5]) == 4 }

test "a rained-off visit moves past more rain, days off and days without access" {
  expect first_visit(ann(4, 1), rain: [4]) == 5
  expect first_visit(ann(4, 1), rain: [6, 4, 5]) == 7
  expect first_visit(ann(8, 1), rain: [8]) == 11
  expect first_visit(ann(4, 1, "mon thu"), rain: [4]) == 7
  expect first_visit(ann(4, 4, "mon sat"), rain: [4, 11]) == 18
}

test "a visit can move to the eve of the next regular one, but no further" {
  expect first_visit(ann(5, 1, "mon tue"), rain: [5]) == 11
  expect first_visit(ann(5, 1, "mon tue"), rain: [5, 11]) is none
  expect first_visit(ann(4, 1, "mon"), rain: [4]) is none
}

test "a regular date that's dry but doesn't suit is treated like a wet one" {
  expect first_visit(ann(9, 1), rain: []) == 11
  expect first_visit(ann(4, 1, "wed"), rain: []) == 6
  expect first_visit(ann(9, 4, "sat sun"), rain: []) is none
}

test "rain is blamed only if nothing else was in the way" {
  diary = rain_on([4, 5, 9])
  expect obstacle(ann(4, 1, "mon"), diary, january(4)) == :rain
  expect obstacle(ann(4, 1, "mon"), diary, january(5)) == :no_access
  expect obstacle(ann(4, 1, "mon"), diary, january(9)) == :day_off
}

// Plans from one date in January to another, and gives each visit as "due>day".
fn planned(customer: Customer, rain: [Int], first: Int, last: Int) -> Text {
  period = Period { first: january(first), last: january(last) }
  plan([customer], rain_on(rain), period)
    .map(visit => {
      day = if visit.day is some(made) { "{made - january(0)}" } else { "missed" }
      "{visit.due - january(0)}>{day}"
    })
    .join(" ")
}

test "visits follow the cycle from the starting date, and there are none before it" {
  expect planned(ann(11, 1), [], 1, 25) == "11>11 18>18 25>25"
  expect planned(ann(4, 2), [], 5, 31) == "18>18"
  expect planned(ann(11, 1), [], 1, 10) == ""
  expect planned(ann(4, max_weeks), [], 1, 31) == "4>4"
}

test "later visits stay where they were, even if the replacement day is rained off too" {
  expect planned(ann(4, 1), [4], 4, 18) == "4>5 11>11 18>18"
  expect planned(ann(4, 1), [4, 5], 4, 18) == "4>6 11>11 18>18"
  expect planned(ann(4, 1), [4, 5, 6, 7, 8], 4, 18) == "4>missed 11>11 18>18"
}

test "a visit that crosses the period's edge is in the plan" {
  expect planned(ann(8, 4), [8], 4, 10) == "8>11"
  expect planned(ann(8, 4), [8], 11, 17) == "8>11"
  expect planned(ann(8, 4), [8], 9, 10) == "8>11"
  expect planned(ann(8, 4), [8], 12, 17) == ""
}

test "a missed visit is in the plan until the next one is due" {
  expect planned(ann(8, 1), [8, 11, 12, 13, 14], 14, 14) == "8>missed"
  expect planned(ann(8, 1), [8, 11, 12, 13, 14], 15, 15) == "15>15"
}

fn Customer.until(self, end: Int) -> Customer { Customer { ..self, end: january(end) } }

test "a visit falls due on the end date, but none does after it" {
  expect planned(ann(4, 1).until(11), [], 1, 31) == "4>4 11>11"
  expect planned(ann(4, 1).until(10), [], 1, 31) == "4>4"
  expect planned(ann(4, 1).until(4), [], 1, 31) == "4>4"
  expect planned(ann(4, 1).until(11), [], 12, 31) == ""
}

test "a last visit can move as far as the end date, and is otherwise missed" {
  expect planned(ann(4, 1).until(6), [4, 5], 1, 31) == "4>6"
  expect planned(ann(4, 1).until(6), [4, 5, 6], 1, 31) == "4>missed"
  expect planned(ann(9, 1).until(10), [], 1, 31) == "9>missed"
}

test "a missed last visit is in the plan until the end date" {
  expect planned(ann(4, 4).until(5), [4, 5], 5, 31) == "4>missed"
  expect planned(ann(4, 4).until(5), [4, 5], 6, 31) == ""
}
