import server/scenarios
import ./input_model { damaged_copies, first_bad_line, model_customers }
import ./main { expect_refusal }
import ./model

pub const header = "name,start,weeks,access\n"
pub const timed_header = "name,start,weeks,access, Minutes\n"
const ending_header = "name,start,weeks,access, End\n"
pub const several_lines = "a cell has a line break, or a quote isn't closed on this line"

pub fn find_mistake(text: Str, needs_minutes: Bool = false) -> Mistake? {
  _ = parse_customers(text, needs_minutes) catch e { return e }
  none
}

// Returns the mistake in a file of customers, as "line: message".
pub fn customer_mistake(text: Str, needs_minutes: Bool = false) -> Text {
  mistake = find_mistake(text, needs_minutes) else return "no mistake"
  "{mistake.line}: {mistake.message}"
}

// Good files

test "customers are read in the file's order" {
  customers = parse_customers(header + "Zoë,1970-01-05,4,mon thu\nAnn,1970-01-02,1,any\n")
  expect customers == [
    Customer { name: "Zoë", start: 4, weeks: 4, access: Set.of([:monday, :thursday]) },
    Customer { name: "Ann", start: 1, weeks: 1, access: Set.of(days.Weekday.all) },
  ]
  expect parse_customers(header).is_empty()
}

test "a file from a spreadsheet is read" {
  text = "\u{feff}Phone, Access ,Name,Weeks,Start\r\n,,,,\r\n\r\n"
    + "555,\"Mon, Tue\",\"Ann, 3 Elm Road\", 6 , 1970-01-05"
  expect parse_customers(text) == [
    Customer { name: "Ann, 3 Elm Road", start: 4, weeks: 6, access: Set.of([:monday, :tuesday]) },
  ]
}

data Entry { start: time.Date, weeks: Weeks, is_after_blank_row: Bool, access: model.Week }

test "any good customers' file gives just what's written in it" (entries: List<Entry>) {
  var text = "access,weeks,name,start\n", expected = List<Customer>()
  for id, entry in entries {
    if entry.is_after_blank_row { text.add(",,,\n") }
    name = "Flat {entries.size - id}"
    text.add("\"{entry.access.text()}\",{entry.weeks},{name},{entry.start}\n")
    access = Set.of(days.Weekday.all.filter(day => entry.access.flags[Int(day)]))
    expected.push(Customer { name, start: entry.start.day_number(), weeks: entry.weeks, access })
  }

  expect parse_customers(text) == expected
}

// The cells of a row

test "a bad row is refused, with its line" {
  expect customer_mistake(header + "\n ,2027-01-04,1,any") == "3: the name is blank"
  expect customer_mistake(header + "\"A\nB\",2027-01-04,1,any") == "2: {several_lines}"
  expect customer_mistake(header + "A\tB,2027-01-04,1,any")
    == "2: the name has a tab or another control character"
  expect customer_mistake(header + "Ann,2027-02-29,1,any")
    == `2: expected a date such as 2027-01-04, but found "2027-02-29"`
  expect customer_mistake(header + "Ann,2027-01-04,1,")
    == `2: expected access days such as "mon-wed fri" or "any", but found ""`
  expect customer_mistake(header + "Ann,2027-01-04,1,mon,thu").starts_with("2: ")
  expect customer_mistake(header + "\"Ann,2027-01-04,1,mon") == "2: a quote isn't closed"
}

test "a cycle is a whole number of weeks that fits in the calendar" {
  weeks = each("", "0", "-1", "1.5", "four", "521776", "99999999999999999999")
  expect customer_mistake(header + "Ann,2027-01-04,{weeks},any")
    == "2: expected a number of weeks from 1 to 521775, but found \"{weeks}\""
}

test "minutes are read if they're needed" {
  text = timed_header + "Ann,2027-01-04,1,any,1\n,,,,\nBo,2027-01-04,1,any, 1440 "
  expect parse_customers(text, needs_minutes: true).map(each => each.minutes) == [1, 1440]
}

test "minutes are a whole number up to a day, unless they aren't needed" {
  minutes = each("", "0", "-1", "30.0", "1:30", "an hour", "1441", "99999999999999999999")
  text = timed_header + "Ann,2027-01-04,1,any,{minutes}"
  expect customer_mistake(text, needs_minutes: true)
    == "2: expected a number of minutes from 1 to 1440, but found \"{minutes}\""
  expect parse_customers(text) == parse_customers(header + "Ann,2027-01-04,1,any")
}

test "an end date is read with or without minutes, and a blank cell means that there's none" {
  text = "END,name,start,weeks,access,minutes\n"
    + " 1970-01-04 ,Ann,1970-01-02,1,any,5\n1970-01-02,Bo,1970-01-02,1,any,5\n"
    + ",Cy,1970-01-02,1,any,5\n \u{a0},Di,1970-01-02,1,any,5"
  expect parse_customers(text, each(false, true)).map(each => each.end) == [3, 1, none, none]
}

test "an end has to be a date" {
  end = each("2027-02-29", "11/1/2027", "never", "-", "10000-01-01")
  expect customer_mistake(ending_header + "Ann,2027-01-04,1,any,{end}")
    == "2: expected a date such as 2027-01-04, but found \"{end}\""
}

test "an end that isn't a date is refused" with scenarios {
  expect_refusal(
    "name,start,weeks,access,end\nAsh,2027-01-04,1,any,2027-02-29\n",
    `customers:2: expected a date such as 2027-01-04, but found "2027-02-29"`,
  )
}

test "an end before the start is refused" with scenarios {
  expect_refusal(
    "name,start,weeks,access,end\nAsh,2027-01-04,1,any,\nBirch,2027-01-04,1,any,2027-01-03\n",
    "customers:3: the end date is before the start",
  )
}

test "a customer who has left is checked as any other" {
  expect customer_mistake(ending_header + "Ann,2007-01-04,0,any,2007-02-01")
    == `2: expected a number of weeks from 1 to 521775, but found "0"`
}

// Quotes

test "a missing quote is reported on its own line, and not on the next with a quote"
    with scenarios {
  customers = """
    name,start,weeks,access
    "Ash, 1 Elm Road,2027-01-04,1,any
    Birch,2027-01-04,1,any
    "Cedar, 3 Oak Road",2027-01-04,1,any
    """
  expect_refusal(customers, "customers:2: a quote isn't closed")
}

test "a missing quote in the header is reported there" with scenarios {
  expect_refusal(
    "name,start,weeks,\"access\n\"Cedar, 3 Oak Road\",2027-01-04,1,any\n",
    "customers:1: a quote isn't closed",
  )
}

test "a missing quote is mentioned even if another quoted cell follows on its line" with scenarios {
  expect_refusal(
    "name,start,weeks,access\n\"Ash, 1 Elm Road,2027-01-04,1,\"mon, tue\"\n",
    "customers:2: there's text after a cell's closing quote, or a quote isn't closed",
  )
}

test "two stray quotes in an ignored column don't hide a customer" {
  (ann, bo) = ("Ann,2027-01-04,1,any", "Bo, 2027-01-05 ,1,any")
  end = each("\n", "\r\n")
  expect customer_mistake("name,start,weeks,access,pays{end}{ann},\"{end}{bo},\"")
    == "2: {several_lines}"
  expect customer_mistake("town,name,start,weeks,access{end}\",{ann}{end}\",{bo}")
    == "2: {several_lines}"
  expect customer_mistake("name,start,weeks,access,\"gap{end}{ann},30\"{end}{bo},")
    == "1: {several_lines}"
  expect customer_mistake(
    "start,gap,name,weeks,access{end}2027-01-04,\"tight,Ann,1,any{end}2027-01-05,30\",Bo,1,any"
  ) == "2: {several_lines}"
}

test "two stray quotes are refused, whatever is between them" {
  rows = each(
    "Ann,2027-01-04,1,any,\",555\nBo,5/1/2027,1,any,\",556",  // Bo's date is mistyped.
    "Ann,2027-01-04,1,any,\",555\nBo,,1,any,\",556",
    "Ann,2027-01-04,1,any,\"\nBo,2027-01-05,1,any,\",556",  // Ann has no cell for a phone.
    "Ann,2027-01-04,1,any,\",555\rBo,2027-01-05,1,any,\",556",
  )
  expect find_mistake("name,start,weeks,access,pays,phone\n{rows}")?.line == 2
}

test "two stray quotes don't give one customer another's dates" {
  expect find_mistake(
    "name,town,start,weeks,access\nAnn,\",4/1/27,4,mon\nBo,\",2027-01-05,1,any"
  )?.line == 2
}

test "an address or a note of several lines is refused, even in an ignored column" {
  note = each("Flat 1, 3 Elm Road,\nOld Town, Leeds, UK", "Last paid\n2026-12-07, in cash")
  expect customer_mistake("name,start,weeks,access,note\nAnn,2027-01-04,1,any,\"{note}\"")
    == "2: {several_lines}"
}

// What follows the name on a line, which may be good, have an open quote, or have another mistake.
table Tail      | text: Str                       | is_open: Bool {
  plain         | `,2027-01-04,1,any,`            | false
  quoted        | `,2027-01-04,1,"mon,tue",""""`  | false
  quoted_comma  | `,2027-01-04,1,any,","`         | false
  bad_date      | `,2027-02-30,1,any,`            | false
  too_short     | `,2027-01-04,1,"any"`           | false
  after_quote   | `,2027-01-04,1,"mon"x,`         | false
  lone_cr       | ",2027-01-04,1,any,\rx"         | false
  open          | `,2027-01-04,1,"mon,tue,`       | true
  open_doubled  | `,2027-01-04,1,any,"5"" pipe`   | true
  open_and_pair | `,2027-01-04,1,"mon,tue,"a, b"` | true
  ditto         | `,2027-01-04,1,any,"`           | true
  unopened      | `,2027-01-04,1,mon",`           | true
}

data Line { tail: Tail, is_name_quoted: Bool, is_after_blank: Bool, has_cr: Bool }

test "the first bad line is reported, and an open quote is called one, whatever follows" (
  lines: List<Line>,
  is_header_open: Bool,
) {
  var text: Text = if is_header_open {
    `name,start,weeks,access,"note`
  } else {
    `name,start,weeks,access,"note"`
  }

  var open_lines: List<Int> = if is_header_open { [1] } else { [] }
  for id, line in lines {
    text.add((if line.has_cr { "\r\n" } else { "\n" }).repeat(1 + Int(line.is_after_blank)))
    text.add(if line.is_name_quoted { "\"C{id}, Elm Road\"" } else { "C{id}" })
    text.add(line.tail.text)
    if line.tail.is_open { open_lines.push(text.count("\n") + 1) }
  }

  bad_line = first_bad_line(text)
  expect (text, find_mistake(text)?.line) == (text, bad_line)
  expect (text, customer_mistake(text).contains("a quote isn't closed"))
    == (text, bad_line is some(line) and open_lines.has(line))
}

// How one line of a file departs from "C1,town,2027-01-04,1,any,pays,phone".
data Slips { ditto_at: u8?, mistyped_at: u8?, left_out_at: u8? }

fn line_with(slips: Slips, id: Int) -> Text {
  var cells: List<Text> = ["C{id}", "Leeds", "2027-01-04", "1", "any", "cash", "555"]
  if slips.mistyped_at is some(at) { cells[Int(at) % 7] += "?" }
  if slips.ditto_at is some(at) { cells[Int(at) % 7] = "\"" }
  if slips.left_out_at is some(at) { _ = cells.remove(Int(at) % 7) }
  cells.join(",")
}

test "each line gives a customer, unless the file is refused" (one: Slips, other: Slips) {
  text = "name,town,start,weeks,access,pays,phone\n{line_with(one, 1)}\n{line_with(other, 2)}"
  customers = parse_customers(text) catch _ { return }
  expect (text, customers.size) == (text, 2)
}

// Damaged files

const sample = "name,start,weeks,access,phone\n"
  + "\"Ann, Elm Road\",2027-01-04,4,mon-wed fri,555\r\n"
  + ",,,,\n"
  + "Flat 1a,2027-02-28,1,any,\n"
  + "Flat 1b,2026-12-31,12,\"Saturday-mon,thu\",556"

// Damages a good file of this many customers in every way, and expects each copy to be read or
// refused just as the model does.
fn expect_damage_matches_model(good: Str, count: Int, needs_minutes: Bool = false) {
  expect model_customers(good, needs_minutes)?.size == count

  for text in damaged_copies(good) {
    found = some(parse_customers(text, needs_minutes)) catch _ { none }
    expect (text, found) == (text, model_customers(text, needs_minutes))
  }
}

test "a damaged customers' file gives all its customers, or is refused for a real mistake" {
  expect_damage_matches_model(sample, count: 3)
}

test "a damaged file gives everyone's minutes, or is refused for a real mistake" {
  timed = timed_header + "Ann,2027-01-04,4,mon,1440\r\n,,,,\nBo,2027-02-28,1,any,10"
  expect_damage_matches_model(timed, count: 2, needs_minutes: each(false, true))
}

test "a damaged file gives everyone's end date, or is refused for a real mistake" {
  ending = ending_header + "Ann,2027-01-14,4,mon,2027-01-19\r\n,,,,\nBo,2027-02-28,1,any,"
  expect_damage_matches_model(ending, count: 2)
}

test "blank lines above a customers' file move any mistake down with it" {
  // An empty file has no line for its mistake to be on.
  for text in damaged_copies(sample).filter(each => each != "") {
    expect (text, find_mistake("\n\r\n{text}")?.line)
      == (text, find_mistake(text).map(mistake => mistake.line + 2))
  }
}

test "a damaged customers' file is refused at its first bad line" {
  for text in damaged_copies(sample).filter(each => each != "") {
    expect (text, find_mistake(text)?.line) == (text, first_bad_line(text))
  }
}

test "a damaged file is read or refused, and never causes a panic" (position: u8, byte: u8?) {
  var bytes = copy (header + "\"Ann, Elm Road\",2027-01-04,4,mon-wed fri\r\n").bytes
  at = Int(position) % bytes.size
  if byte is some(replacement) { bytes[at] = replacement } else { bytes.truncate(at) }
  _ = customer_mistake(bytes.utf8_lossy())
}
