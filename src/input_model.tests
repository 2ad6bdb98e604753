// Slow, plain readers of the two files, for the tests to compare the real ones with. They share
// only libraries and types with the real code, so that one slip can't change both.
import csv
import time { DayNumber }
import unicode
import ./days
import ./input { Mistake }
import ./schedule { Customer, Minutes, Weeks }

// Returns each text that one slip makes of this one: it's cut short, or a character is left out,
// added or mistyped.
pub fn damaged_copies(text: Str) -> List<Text> {
  var copies = List<Text>()
  for at in 0..text.size {
    (head, tail) = (text[..at], text[at + 1..])
    copies.push(head)
    copies.push("{head}{tail}")
    for typo in "019-,\"# \t\r\nxA\u{0}\u{a0}é".chars {
      copies.push("{head}{typo}{text[at..]}")
      copies.push("{head}{typo}{tail}")
    }
  }

  copies
}

// Returns the dates in a rain file, or fails with the first line that has a mistake. It goes
// through the characters one at a time.
pub fn model_rain(text: Str) -> Set<Int> {
  var entries: List<Text> = [""], is_comment = false, previous: Char = ' '
  for char in text.chars {
    if char == '\r' or (char == '\n' and previous != '\r') {
      entries.push("")
      is_comment = false
    } else if char == '#' {
      is_comment = true
    } else if not is_comment {
      entries[entries.size - 1].push_char(char)
    }

    previous = char
  }

  var rain = Set<Int>()
  for index, entry in entries {
    if entry.chars.all(char => char.is_space()) { continue }
    date = time.Date.parse(unicode.trim(entry)) else fail Mistake { line: index + 1, message: "" }
    rain.add(date.day_number())
  }

  rain
}

// Returns a file's customers, or none if it has a mistake.
pub fn model_customers(text: Str, needs_minutes: Bool = false) -> List<Customer>? {
  rows = csv.rows(text, ',') catch _ { return none }
  if rows.any(row => row.join("").chars.any(char => char is '\r' | '\n')) { return none }
  names = (try rows.first()).map(name => model_heading(name))
  needed: [Str; 4] = ["name", "start", "weeks", "access"]
  if needed.any(name => names.count(other => other == name) > 1) { return none }
  (name_at, start_at) = (try names.find("name"), try names.find("start"))
  (weeks_at, access_at) = (try names.find("weeks"), try names.find("access"))
  if needs_minutes and names.count(name => name == "minutes") != 1 { return none }
  if names.count(name => name == "end") > 1 { return none }
  if not names.has("end") and names.any(name => model_mentions_end(name)) { return none }

  var customers = List<Customer>()
  for row in rows[1..] {
    if row.size != names.size { return none }
    if unicode.trim(row.join("")) == "" { continue }

    name = unicode.trim(row[name_at])
    if name == "" or name.chars.any(char => char.is_unsafe_to_print()) { return none }
    if customers.any(other => other.name.equals_no_case_ascii(name)) { return none }

    var minutes: Minutes? = none
    if needs_minutes {
      minutes = try Minutes.of(try unicode.trim(row[try names.find("minutes")]).to_int())
    }

    start = try time.Date.parse(unicode.trim(row[start_at]))
    var end: DayNumber? = none
    if names.find("end") is some(at) and unicode.trim(row[at]) != "" {
      date = try time.Date.parse(unicode.trim(row[at]))
      if date < start { return none }
      end = date.day_number()
    }

    customers.push(Customer {
      name,
      start: start.day_number(),
      weeks: try Weeks.of(try unicode.trim(row[weeks_at]).to_int()),
      access: try model_access(unicode.trim(row[access_at])),
      minutes,
      end,
    })
  }

  customers
}

// Returns the first line that can't be the last of a good file. Blank lines above the header are
// no mistake.
pub fn first_bad_line(text: Str) -> Int? {
  var head = ""
  for index, line in text.split('\n').list() {
    head.add(line)
    if head.size < text.size { head.add("\n") }
    if head.lines().any(each => each != "") and model_customers(head) is none { return index + 1 }
  }

  none
}

// Returns the weekdays of a cell by walking from each range's first day to its last.
fn model_access(text: Str) -> days.Weekdays? {
  if text.lower_ascii() == "any" { return Set.of(days.Weekday.all) }

  names: [Str; 7] = ["monday", "tuesday", "wednesday", "thursday", "friday", "saturday", "sunday"]
  var access = Set<days.Weekday>()
  for word in text.lower_ascii().split_in(ascii_set(" \t\r\n,")) {
    if word == "" { continue }
    ends = word.split('-').list()
    if ends.size > 2 { return none }

    var at = try names.find_where(name => ends[0] == name or ends[0] == name[..3])
    last = try names.find_where(name => ends.last() == name or ends.last() == name[..3])
    loop {
      access.add(days.Weekday.all[at])
      if at == last { break }
      at = (at + 1) % 7
    }
  }

  if access.size > 0 { access } else { none }
}

pub fn model_heading(cell: Str) -> Text {
  unicode.trim_where(cell, char => unseen_chars.has(char)).lower_ascii()
}

// Whether end, ends or enddate is in the heading with none of the letters a to z on either side.
pub fn model_mentions_end(heading: Str) -> Bool {
  bytes = " {heading} ".lower_ascii().into_bytes()
  for at in 1..bytes.size {
    for word in ["end", "ends", "enddate"] {
      is_there = bytes[at..].starts_with(word)
      if is_there and not bytes[at - 1].is_letter() and not bytes[at + word.size].is_letter() {
        return true
      }
    }
  }

  false
}

expect ["end_date", "Contract ends", "EndDate", "end2", "endé"].all(model_mentions_end)
expect not ["weekend", "friend of", "ending", "enddates", "leaving", ""].any(model_mentions_end)

pub const unseen_chars = list_unseen_chars()

// Unicode's spaces and default ignorable characters, apart from the line breaks.
fn list_unseen_chars() -> List<Char> {
  var chars = List<Char>()
  for property in ["White_Space", "Default_Ignorable_Code_Point"] {
    ranges = unicode.property_ranges(property) else panic("Unicode has this property")
    for range in ranges.chunks(2) {
      for code in range[0]..=range[1] {
        char = Char.of(u32(code)) else panic("this is a surrogate")
        if not is_line_break(char) { chars.push(char) }
      }
    }
  }

  chars
}

// Unicode's line breaks are the whitespace that isn't a tab or some kind of space.
pub fn is_line_break(char: Char) -> Bool {
  char.is_space() and char.is_unsafe_to_print() and char != '\t'
}
