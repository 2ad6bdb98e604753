import ./input_model { damaged_copies, model_rain }

test "rain dates may be unsorted, repeated and commented" {
  expect parse_rain("").is_empty()
  expect parse_rain("\u{feff}1970-01-09\r\n\n# A wet week\r 1970-01-02 # hail\n1970-01-09")
    == Set.of([1, 8])
}

test "a line break that was pasted from a word processor ends a comment" {
  expect parse_rain("# A wet week\u{2028}1970-01-02") == Set.of([1])
}

test "a bad rain date is refused, with its line" {
  date = each("2027-13-01", "4/1/2027", "2027-01-04 2027-01-05")
  expect parse_rain("2027-01-04\r\n\r\n{date}\r\n") fails Mistake { line: 3, .. }
}

test "a damaged rain file gives all its dates, or is refused at its first bad line" {
  for text in damaged_copies("2027-01-04\r\n# Wet\r2027-02-28 # hail\n\n 2026-12-31\n2027-01-04") {
    expected = model_rain(text) catch mistake {
      expect parse_rain(text) fails Mistake { line, .. } and line == mistake.line
      continue
    }

    expect parse_rain(text) == expected
  }
}
