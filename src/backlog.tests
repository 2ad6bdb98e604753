import ./planning { customer, leaving, planned }

// Plans one date with a limit of an hour.
fn planned_on(customers: [Customer], rain: [Int], date: Int) -> Text {
  planned(customers, rain, date, date, limit: 60)
}

test "nobody, or nobody who has started, gives an empty plan" {
  expect planned_on([], [], 4) == ""
  expect planned_on([customer(5, 1, 60)], [], 4) == ""
}

test "regular visits stay on a day that's over the limit" {
  expect planned_on([customer(4, 1, 90), customer(4, 1, 60)], [], 4) == "4>4 4>4"
}

test "a moved visit may fill the day exactly, after its regular visits are counted" {
  expect planned_on([customer(4, 1, 20), customer(5, 1, 40)], [4], 5) == "4>5 5>5"
  expect planned_on([customer(4, 1, 21), customer(5, 1, 40)], [4], 5) == "4>6 5>5"
}

test "the soonest next date goes first, then the earlier original date, then the file's order" {
  expect planned_on([customer(4, 2, 60), customer(5, 1, 60)], [4, 5], 5) == "4>7 5>6"
  expect planned_on([customer(11, 1, 60), customer(4, 2, 60, "tue")], [5, 11], 11) == "11>13 4>12"
  expect planned_on([customer(4, 1, 60), customer(4, 1, 10)], [4], 4) == "4>5 4>6"
}

test "those behind a visit that doesn't fit are still tried" {
  expect planned_on([customer(4, 1, 40), customer(4, 1, 30), customer(4, 1, 20)], [4], 4)
    == "4>5 4>6 4>5"
}

test "visits wait for room after a day off or no access too" {
  expect planned_on([customer(9, 1, 60), customer(8, 2, 60, "mon tue")], [], 9) == "9>11 8>12"
}

test "a visit that's still waiting when the next falls due is missed, and then takes no room" {
  crowd = [customer(4, 1, 60, "mon tue"), customer(5, 2, 10), customer(8, 4, 60, "tue")]
  expect planned_on(crowd, [4], 4) == "4>missed"
  expect planned_on(crowd, [4], 12) == "8>12"
}

test "a backlog from before the period takes up room in it" {
  expect planned_on([customer(4, 4, 60), customer(4, 4, 60), customer(5, 6, 60)], [4, 5], 7)
    == "4>7 5>8"
}

test "visits that fall due after the period compete for the days after it" {
  expect planned_on([customer(8, 4, 60), customer(9, 1, 60), customer(12, 4, 1)], [8], 8) == "8>13"
}

test "a visit that's longer than the limit, or that no day suits, is missed" {
  expect planned_on([customer(4, 1, 61), customer(4, 1, 10, "sun")], [4], 4) == "4>missed 4>missed"
}

test "a leaver takes no room after their end date, for a regular visit or a waiting one" {
  expect planned_on([leaving(customer(5, 1, 60), 11), customer(11, 1, 60)], [11], 12) == "11>12"
  expect planned_on([leaving(customer(4, 1, 60), 4), customer(4, 1, 60)], [4], 4) == "4>missed 4>5"
}

test "a leaver keeps the turn that their next regular date would have given them" {
  expect planned_on([customer(4, 1, 60), leaving(customer(4, 4, 60), 5)], [4], 4) == "4>5 4>missed"
  expect planned_on([customer(4, 4, 60), leaving(customer(4, 1, 60), 5)], [4], 4) == "4>6 4>5"
}
