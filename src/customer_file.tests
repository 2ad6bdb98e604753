import server/scenarios
import ./input_model { damaged_copies, first_bad_line, model_customers }
import ./main { expect_refusal }
import ./model

pub const header = "name,start,weeks,access\n"
pub const timed_header = "name,start,weeks,access, Minutes\n"
const ending_header = "name,start,weeks,access, End\n"
pub const several_lines = "a cell has a line break, or a quote isn't closed on this line"

pub fn find_mistake(text: Str, needs_minutes: Bool = false) -> Mistake? {
  _ = parse_customers(text, needs_minutes) catch e { return e }
  none
}

// Returns the mistake in a file of customers, as "line: message".
pub fn customer_mistake(text: Str, needs_minutes: Bool = false) -> Text {
  mistake = find_mistake(text, needs_minutes) else return "no mistake"
  "{mistake.line}: {mistake.message}"
}

// Good files

test "customers are read in the file's order" {
  customers = parse_customers(header + "Zoë,1970-01-05,4,mon thu\nAnn,1970-01-02,1,any\n")
  expect customers == [
    Customer { name: "Zoë", start: 4, weeks: 4, access: Set.of([:monday, :thursday]) },
    Customer { name: "Ann", start: 1, weeks: 1, access: Set.of(days.Weekday.all) },
  ]
  expect parse_customers(header).is_empty()
}

test "a file from a spreadsheet is read" {
  text = "\u{feff}Phone, Access ,Name,Weeks,Start\r\n,,,,\r\n\r\n"
    + "555,\"Mon, Tue\",\"Ann, 3 Elm Road\", 6 , 1970-01-05"
  expect parse_customers(text) == [
    Customer { name: "Ann, 3 Elm Road", start: 4, weeks: 6, access: Set.of([:monday, :tuesday]) },
  ]
}

data Entry { start: time.Date, weeks: Weeks, is_after_blank_row: Bool, access: model.Week }

test "any good customers' file gives just what's written in it" (entries: List<Entry>) {
  var text = "access,weeks,name,start\n", expected = List<Customer>()
  for id, entry in entries {
    if entry.is_after_blank_row { text.add(",,,\n") }
    name = "Flat {entries.size - id}"
    text.add("\"{entry.access.text()}\",{entry.weeks},{name},{entry.start}\n")
    access = Set.of(days.Weekday.all.filter(day => entry.access.flags[Int(day)]))
    expected.push(Customer { name, start: entry.start.day_number(), weeks: entry.weeks, access })
  }

  expect parse_customers(text) == expected
}

// The cells of a row

test "a bad row is refused, with its line" {
  expect customer_mistake(header + "\n ,2027-01-04,1,any") == "3: the name is blank"
  expect customer_mistake(header + "\"A\nB\",2027-01-04,1,any") == "2: {several_lines}"
  expect customer_mistake(header + "A\tB,2027-01-04,1,any")
    == "2: the name has a tab or another control character"
  expect customer_mistake(header + "Ann,2027-02-29,1,any")
    == `2: expected a date such as 2027-01-04, but found "2027-02-29"`
  expect customer_mistake(header + "Ann,2027-01-04,1,")
    == `2: expected access days such as "mon-wed fri" or "any", but found ""`
  expect customer_mistake(header + "Ann,2027-01-04,1,mon,thu").starts_with("2: ")
  expect customer_mistake(header + "\"Ann,2027-01-04,1,mon") == "2: a quote isn't closed"
}

test "a cycle is a whole number of weeks that fits in the calendar" {
  weeks = each("", "0", "-1", "1.5", "four", "521776", "99999999999999999999")
  expect customer_mistake(header + "Ann,2027-01-04,{weeks},any")
    == "2: expected a number of weeks from 1 to 521775, but found \"{weeks}\""
}

test "minutes are read if they're needed" {
  text = timed_header + "Ann,2027-01-04,1,any,1\n,,,,\nBo,2027-01-04,1,any, 1440 "
  expect parse_customers(text, needs_minutes: true).map(each => each.minutes) == [1, 1440]
}

test "minutes are a whole number up to a day, unless they aren't needed" {
  minutes = each("", "0", "-1", "30.0", "1:30", "an hour", "1441", "99999999999999999999")
  text = timed_header + "Ann,2027-01-04,1,any,{minutes}"
  expect customer_mistake(text, needs_minutes: true)
    == "2: expected a number of minutes from 1 to 1440, but found \"{minutes}\""
  expect parse_customers(text) == parse_customers(header + "Ann,2027-01-04,1,any")
}

test "an end date is read with or without minutes, and a blank cell means that there's none" {
  text = "END,name,start,weeks,access,minutes\n"
    + " 1970-01-04 ,Ann,1970-01-02,1,any,5\n1970-01-02,Bo,1970-01-02,1,any,5\n"
    + ",Cy,1970-01-02,1,any,5\n \u{a0},Di,1970-01-02,1,any,5"
  expect parse_customers(text, each(false, true)).map(each => each.end) == [3, 1, none, none]
}

test "an end has to be a date" {
  end = each("2027-02-29", "11/1/2027", "never", "-", "10000-01-01")
  expect customer_mistake(ending_header + "Ann,2027-01-04,1,any,{end}")
    == "2: expected a date such as 2027-01-04, but found \"{end}\""
}

test "an end that isn't a date is refused" with scenarios {
  expect_refusal(
    "name,start,weeks,access,end\nAsh,2027-01-04,1,any,2027-02-29\n",
    `customers:2: expected a date such as 2027-01-04, but found "2027-02-29"`,
  )
}

test "an end before the start is refused" with scenarios {
  expect_refusal(
    "name,start,weeks,access,end\nAsh,2027-01-04,1,any,\nBirch,2027-01-04,1,any,2027-01-03\n",
    "customers:3: the end date is before the start",
  )
}

test "a customer who has left is checked as any other" {
  expect customer_mistake(ending_header + "Ann,2007-01-04,0,any,2007-02-01")
    == `2: expected a number of weeks from 1 to 521775, but found "0"`
}

// Damaged files

const sample = "name,start,weeks,access,phone\n"
  + "\"Ann, Elm Road\",2027-01-04,4,mon-wed fri,555\r\n"
  + ",,,,\n"
  + "Flat 1a,2027-02-28,1,any,\n"
  + "Flat 1b,2026-12-31,12,\"Saturday-mon,thu\",556"

// Damages a good file of this many customers in every way, and expects each copy to be read or
// refused just as the model does.
fn expect_damage_matches_model(good: Str, count: Int, needs_minutes: Bool = false) {
  expect model_customers(good, needs_minutes)?.size == count

  for text in damaged_copies(good) {
    found = some(parse_customers(text, needs_minutes)) catch _ { none }
    expect (text, found) == (text, model_customers(text, needs_minutes))
  }
}

test "a damaged customers' file gives all its customers, or is refused for a real mistake" {
  expect_damage_matches_model(sample, count: 3)
}

test "a damaged file gives everyone's minutes, or is refused for a real mistake" {
  timed = timed_header + "Ann,2027-01-04,4,mon,1440\r\n,,,,\nBo,2027-02-28,1,any,10"
  expect_damage_matches_model(timed, count: 2, needs_minutes: each(false, true))
}

test "a damaged file gives everyone's end date, or is refused for a real mistake" {
  ending = ending_header + "Ann,2027-01-14,4,mon,2027-01-19\r\n,,,,\nBo,2027-02-28,1,any,"
  expect_damage_matches_model(ending, count: 2)
}

test "blank lines above a customers' file move any mistake down with it" {
  // An empty file has no line for its mistake to be on.
  for text in damaged_copies(sample).filter(each => each != "") {
    expect (text, find_mistake("\n\r\n{text}")?.line)
      == (text, find_mistake(text).map(mistake => mistake.line + 2))
  }
}

test "a damaged customers' file is refused at its first bad line" {
  for text in damaged_copies(sample).filter(each => each != "") {
    expect (text, find_mistake(text)?.line) == (text, first_bad_line(text))
  }
}

test "a damaged file is read or refused, and never causes a panic" (position: u8, byte: u8?) {
  var bytes = copy (header + "\"Ann, Elm Road\",2027-01-04,4,mon-wed fri\r\n").bytes
  at = Int(position) % bytes.size
  if byte is some(replacement) { bytes[at] = replacement } else { bytes.truncate(at) }
  _ = customer_mistake(bytes.utf8_lossy())
}
