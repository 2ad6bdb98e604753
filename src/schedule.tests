import ./planning { customer, january, leaving, planned, rain_on }

// Returns the date in January of the customer's first visit.
fn first_visit(visited: Customer, rain: [Int]) -> Int? {
  first_suitable_day(visited, rain_on(rain), visited.start).map(day => day - january(0))
}

test "a dry visit stays on its regular date" {
  expect first_visit(customer(4, 1), rain: [3, 5]) == 4
}

test "a rained-off visit moves past more rain, days off and days without access" {
  expect first_visit(customer(4, 1), rain: [4]) == 5
  expect first_visit(customer(4, 1), rain: [6, 4, 5]) == 7
  expect first_visit(customer(8, 1), rain: [8]) == 11
  expect first_visit(customer(4, 1, access: "mon thu"), rain: [4]) == 7
  expect first_visit(customer(4, 4, access: "mon sat"), rain: [4, 11]) == 18
}

test "a visit can move to the eve of the next regular one, but no further" {
  expect first_visit(customer(5, 1, access: "mon tue"), rain: [5]) == 11
  expect first_visit(customer(5, 1, access: "mon tue"), rain: [5, 11]) is none
  expect first_visit(customer(4, 1, access: "mon"), rain: [4]) is none
}

test "a regular date that's dry but doesn't suit is treated like a wet one" {
  expect first_visit(customer(9, 1), rain: []) == 11
  expect first_visit(customer(4, 1, access: "wed"), rain: []) == 6
  expect first_visit(customer(9, 4, access: "sat sun"), rain: []) is none
}

test "rain is blamed only if nothing else was in the way" {
  diary = rain_on([4, 5, 9])
  expect obstacle(customer(4, 1, access: "mon"), diary, january(4)) == :rain
  expect obstacle(customer(4, 1, access: "mon"), diary, january(5)) == :no_access
  expect obstacle(customer(4, 1, access: "mon"), diary, january(9)) == :day_off
}

test "visits follow the cycle from the starting date, and there are none before it" {
  expect planned([customer(11, 1)], [], 1, 25) == "11>11 18>18 25>25"
  expect planned([customer(4, 2)], [], 5, 31) == "18>18"
  expect planned([customer(11, 1)], [], 1, 10) == ""
  expect planned([customer(4, max_weeks)], [], 1, 31) == "4>4"
}

test "later visits stay where they were, even if the replacement day is rained off too" {
  expect planned([customer(4, 1)], [4], 4, 18) == "4>5 11>11 18>18"
  expect planned([customer(4, 1)], [4, 5], 4, 18) == "4>6 11>11 18>18"
  expect planned([customer(4, 1)], [4, 5, 6, 7, 8], 4, 18) == "4>missed 11>11 18>18"
}

test "a visit that crosses the period's edge is in the plan" {
  expect planned([customer(8, 4)], [8], 4, 10) == "8>11"
  expect planned([customer(8, 4)], [8], 11, 17) == "8>11"
  expect planned([customer(8, 4)], [8], 9, 10) == "8>11"
  expect planned([customer(8, 4)], [8], 12, 17) == ""
}

test "a missed visit is in the plan until the next one is due" {
  expect planned([customer(8, 1)], [8, 11, 12, 13, 14], 14, 14) == "8>missed"
  expect planned([customer(8, 1)], [8, 11, 12, 13, 14], 15, 15) == "15>15"
}

test "a visit falls due on the end date, but none does after it" {
  expect planned([leaving(customer(4, 1), 11)], [], 1, 31) == "4>4 11>11"
  expect planned([leaving(customer(4, 1), 10)], [], 1, 31) == "4>4"
  expect planned([leaving(customer(4, 1), 4)], [], 1, 31) == "4>4"
  expect planned([leaving(customer(4, 1), 11)], [], 12, 31) == ""
}

test "a last visit can move as far as the end date, and is otherwise missed" {
  expect planned([leaving(customer(4, 1), 6)], [4, 5], 1, 31) == "4>6"
  expect planned([leaving(customer(4, 1), 6)], [4, 5, 6], 1, 31) == "4>missed"
  expect planned([leaving(customer(9, 1), 10)], [], 1, 31) == "9>missed"
}

test "a missed last visit is in the plan until the end date" {
  expect planned([leaving(customer(4, 4), 5)], [4, 5], 5, 31) == "4>missed"
  expect planned([leaving(customer(4, 4), 5)], [4, 5], 6, 31) == ""
}
