// Reads the customers' file.
import csv
import printf
import time { DayNumber }
import unicode
import ./days { Weekdays }
import ./headings { Columns, find_columns }
import ./input { Mistake, line_breaks, parse_date, spells_day, unexpected }
import ./names { name_key }
import ./schedule { Customer, Minutes, Weeks }

// Reads CSV with a header row. Other columns, such as a phone number, are ignored, and so is
// "minutes" unless it's needed. "end" may be left out.
pub fn parse_customers(text: Str, needs_minutes: Bool = false) -> List<Customer> {
  // No row is dropped: unless the file is refused, each one that isn't blank gives a customer.
  claim if succeeds { result.size == filled_rows(rows_below_header(text)) }

  // The customers are just those that the rows were read as, unchanged and in the same order.
  claim if succeeds { is_as_parsed(result) }

  // No row takes in the next line, so a customer can't be lost inside someone else's cell.
  claim if succeeds {
    every row in all_rows(text) { is_on_one_line(row) }
  }

  // Nobody is entered twice, and each name takes up exactly one line of a calendar.
  claim if succeeds { have_distinct_names(result) }
  claim if succeeds {
    every customer in result { is_one_line(customer.name) }
  }

  // If minutes are needed then everyone has them, and otherwise nobody does.
  claim if succeeds {
    every customer in result { (customer.minutes is not none) == needs_minutes }
  }

  read_customer_rows(text, needs_minutes) catch csv.ParseError(e) { fail csv_mistake(text, e) }
}

// The CSV reader follows an open quote onto later lines, and may only fail on one that's correct.
// The rows that it read before each took one line, so their quotes come in pairs.
fn csv_mistake(text: Str, error: csv.ParseError) -> Mistake {
  reason = "{error.kind.message()}"
  for index, each in text.lines().first_items(error.line) {
    if each.count("\"") % 2 == 0 { continue }

    line = index + 1
    if line < error.line or error.kind is :unclosed_quote {
      return Mistake { line, message: "a quote isn't closed" }
    }

    // A later cell's opening quote may have been taken for the one that's missing.
    return Mistake { line, message: "{reason}, or a quote isn't closed" }
  }

  Mistake { line: error.line, message: reason }
}

fn read_customer_rows(text: Str, needs_minutes: Bool) -> List<Customer> {
  claim if succeeds { is_as_parsed(result) }
  claim if succeeds { result.size == filled_rows(rows_below_header(text)) }
  claim if succeeds {
    every row in all_rows(text) { is_on_one_line(row) }
  }

  claim if succeeds { have_distinct_names(result) }
  claim if succeeds {
    every customer in result { is_one_line(customer.name) }
  }

  claim if succeeds {
    every customer in result { (customer.minutes is not none) == needs_minutes }
  }

  // A named_reader won't do, since it refuses a repeated heading even if that column is ignored.
  var reader = csv.reader(text, ',')
  header = if reader.next() { reader.row } else { List<Text>() }
  refuse_line_breaks(header, reader.line)
  columns = find_columns(header, needs_minutes, reader.line)

  var customers = List<Customer>(), lines_by_name = Map<Text, Int>()
  spec var rows_left = rows_below_header(text)
  while reader.next() {
    invariant rows_left == csv.table_of(reader.remaining(), ',')
    invariant if every row in rows_left { is_on_one_line(row) } {
      every row in all_rows(text) { is_on_one_line(row) }
    }

    invariant reader.separator_byte() == ',' and not reader.is_exact()
    invariant customers.size + filled_rows(rows_left) == filled_rows(rows_below_header(text))
    invariant is_as_parsed(customers)
    invariant every each in customers { is_one_line(each.name) }
    invariant every each in customers {
      name_key(each.name) returns _ and lines_by_name.has(name_key(each.name))
    }

    // A repeated name would have had a key that was already in lines_by_name.
    invariant have_distinct_names(customers)

    // This row was the first of those that were left. Saying so keeps the proof quick.
    prove reader.row.all(each => each.is_blank()) == is_blank_row(rows_left[0])
    prove filled_rows(rows_left)
      == filled_rows(csv.table_of(reader.remaining(), ','))
        + if is_blank_row(rows_left[0]) { 0 } else { 1 }
    refuse_line_breaks(reader.row, reader.line)
    prove is_on_one_line(rows_left[0])
    spec rows_left = csv.table_of(reader.remaining(), ',')

    if reader.row.size != header.size {
      message = "a row has a different number of cells than the header"
      fail Mistake { line: reader.line, message }
    }

    // A spreadsheet saves an empty row as a line of commas.
    if reader.row.all(each => each.is_blank()) { continue }

    // A row that was entered twice would put each of its visits on the round twice.
    customer = parse_customer(reader.row, columns, reader.line)
    key = name_key(customer.name)
    if lines_by_name.get(key) is some(earlier) {
      message = "\"{customer.name}\" is already on line {earlier}"
      fail Mistake { line: reader.line, message }
    }

    lines_by_name[key] = reader.line
    customers.push(customer)
  }

  customers
}

// Two stray quotes, such as ditto marks, are valid CSV for a single cell that takes in every
// customer between them. Nothing in its text tells that for sure from an address of several lines.
fn refuse_line_breaks(row: [Text], line: Int) {
  claim if succeeds {
    every text in row { not text.has('\n') and not text.has('\r') }
  }

  if row.any(text => line_breaks.any(line_break => text.contains(line_break))) {
    message = "a cell has a line break, or a quote isn't closed on this line"
    fail Mistake { line, message }
  }
}

fn parse_customer(row: [Text], columns: Columns, line: Int) -> Customer {
  // A cell that can't be read is never replaced by a guess.
  claim if succeeds {
    result.name == unicode.trim(row[columns.name])
      and spells_day(unicode.trim(row[columns.start]), result.start)
      and unicode.trim(row[columns.weeks]).to_int() == result.weeks
      and days.parse_weekdays(unicode.trim(row[columns.access])) == result.access
  }

  claim if succeeds {
    match columns.minutes {
      some(column) =>
        result.minutes is some(minutes) and unicode.trim(row[column]).to_int() == minutes
      none => result.minutes is none
    }
  }

  claim if succeeds {
    match result.end {
      some(end) => result.start <= end
        and columns.end is some(column)
        and spells_day(unicode.trim(row[column]), end)
      none => if columns.end is some(column) { unicode.trim(row[column]) == "" }
    }
  }

  claim if succeeds { is_one_line(result.name) }

  // If a row has several mistakes, this order decides which one is reported.
  name = parse_name(cell(row, columns.name), line)
  start = parse_date(cell(row, columns.start), line)
  weeks = parse_weeks(cell(row, columns.weeks), line)
  access = parse_access(cell(row, columns.access), line)
  end = match columns.end {
    some(column) => parse_end(cell(row, column), start, line)
    none => none
  }

  minutes = match columns.minutes {
    some(column) => parse_minutes(cell(row, column), line)
    none => none
  }

  Customer { name, start, weeks, access, minutes, end }
}

fn cell(row: [Text], column: Size) -> Str { unicode.trim(row[column]) }

fn parse_name(text: Str, line: Int) -> Str {
  if text.is_empty() { fail Mistake { line, message: "the name is blank" } }
  if printf.replace_control_chars(text) != text {
    fail Mistake { line, message: "the name has a tab or another control character" }
  }

  text
}

fn parse_weeks(text: Str, line: Int) -> Weeks {
  if text.to_int() is some(number) and Weeks.of(number) is some(weeks) { return weeks }
  fail unexpected(text, "a number of weeks from 1 to {schedule.max_weeks}", line)
}

fn parse_access(text: Str, line: Int) -> Weekdays {
  days.parse_weekdays(text)
    else fail unexpected(text, "access days such as \"mon-wed fri\" or \"any\"", line)
}

// Returns none for a blank cell, which means that the customer is staying.
fn parse_end(text: Str, start: DayNumber, line: Int) -> DayNumber? {
  if text.is_empty() { return none }

  end = parse_date(text, line)
  if end < start {
    fail Mistake { line, message: "the end date is before the start" }
  }

  end
}

fn parse_minutes(text: Str, line: Int) -> Minutes {
  if text.to_int() is some(number) and Minutes.of(number) is some(minutes) { return minutes }
  fail unexpected(text, "a number of minutes from 1 to {schedule.max_minutes}", line)
}

// The terms below are README.md's formats, for the claims to use.

spec fn all_rows(text: Str) -> List<List<List<u8>>> {
  csv.table_of(csv.without_bom(text, true), ',')
}

spec fn rows_below_header(text: Str) -> List<List<List<u8>>> {
  csv.table_of(csv.after_records(csv.without_bom(text, true), ',', exact: false, n: 1), ',')
}

// Counts the rows that aren't blank.
spec fn filled_rows(rows: [List<List<u8>>]) -> Int { rows.count(row => not is_blank_row(row)) }

spec fn is_blank_row(row: [List<u8>]) -> Bool {
  every text in row {
    every char in utf8_chars(text) { is_blank_char(char) }
  }
}

spec fn is_as_parsed(customers: [Customer]) -> Bool {
  customers.size == parse_customer.calls.size
    and every at in 0..customers.size { parse_customer.calls[at].result == customers[at] }
}

spec fn is_on_one_line(row: [List<u8>]) -> Bool {
  every text in row { not text.has('\n') and not text.has('\r') }
}

spec fn is_one_line(name: [u8]) -> Bool {
  name.size > 0 and every byte in name { byte >= ' ' }
}

spec fn have_distinct_names(customers: [Customer]) -> Bool {
  every i in 0..customers.size {
    every j in 0..i { customers[i].name != customers[j].name }
  }
}
