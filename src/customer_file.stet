// Reads the customers' file.
import printf
import time { DayNumber }
import unicode
import ./csv_rows { Rows, all_rows, are_single_lines, filled_rows, rows_below_header }
import ./days { Weekdays }
import ./headings { Columns, find_columns }
import ./input { Mistake, parse_date, spells_day, unexpected }
import ./names { Roster, have_distinct_names }
import ./schedule { Customer, Minutes, Weeks }

// Reads CSV with a header row. Other columns, such as a phone number, are ignored, and so is
// "minutes" unless it's needed. "end" may be left out.
pub fn parse_customers(text: Str, needs_minutes: Bool = false) -> List<Customer> {
  // No row is dropped: unless the file is refused, each one that isn't blank gives a customer.
  claim if succeeds { result.size == filled_rows(rows_below_header(text)) }

  // The customers are just those that the rows were read as, unchanged and in the same order.
  claim if succeeds { is_as_parsed(result) }

  // No row takes in the next line, so a customer can't be lost inside someone else's cell.
  claim if succeeds { are_single_lines(all_rows(text)) }

  // Nobody is entered twice, and each name takes up exactly one line of a calendar.
  claim if succeeds { have_distinct_names(result) }
  claim if succeeds {
    every customer in result { is_one_line(customer.name) }
  }

  // If minutes are needed then everyone has them, and otherwise nobody does.
  claim if succeeds {
    every customer in result { (customer.minutes is not none) == needs_minutes }
  }

  var rows = Rows(text)
  columns = find_columns(rows.cells(), needs_minutes, rows.line())

  var roster = Roster()
  while rows.next() {
    invariant roster.customers.size + filled_rows(rows.unread())
      == filled_rows(rows_below_header(text))
    invariant if are_single_lines(rows.unread()) { are_single_lines(all_rows(text)) }
    invariant is_as_parsed(roster.customers)
    invariant every customer in roster.customers { is_one_line(customer.name) }

    roster.add(parse_customer(rows.cells(), columns, rows.line()), rows.line())
  }

  roster.into_list()
}

fn parse_customer(row: [Text], columns: Columns, line: Int) -> Customer {
  // A cell that can't be read is never replaced by a guess.
  claim if succeeds {
    result.name == unicode.trim(row[columns.name])
      and spells_day(unicode.trim(row[columns.start]), result.start)
      and unicode.trim(row[columns.weeks]).to_int() == result.weeks
      and days.parse_weekdays(unicode.trim(row[columns.access])) == result.access
  }

  claim if succeeds {
    match columns.minutes {
      some(column) =>
        result.minutes is some(minutes) and unicode.trim(row[column]).to_int() == minutes
      none => result.minutes is none
    }
  }

  claim if succeeds {
    match result.end {
      some(end) => result.start <= end
        and columns.end is some(column)
        and spells_day(unicode.trim(row[column]), end)
      none => if columns.end is some(column) { unicode.trim(row[column]) == "" }
    }
  }

  claim if succeeds { is_one_line(result.name) }

  // If a row has several mistakes, this order decides which one is reported.
  name = parse_name(cell(row, columns.name), line)
  start = parse_date(cell(row, columns.start), line)
  weeks = parse_weeks(cell(row, columns.weeks), line)
  access = parse_access(cell(row, columns.access), line)
  end = match columns.end {
    some(column) => parse_end(cell(row, column), start, line)
    none => none
  }

  minutes = match columns.minutes {
    some(column) => parse_minutes(cell(row, column), line)
    none => none
  }

  Customer { name, start, weeks, access, minutes, end }
}

fn cell(row: [Text], column: Size) -> Str { unicode.trim(row[column]) }

fn parse_name(text: Str, line: Int) -> Str {
  if text.is_empty() { fail Mistake { line, message: "the name is blank" } }
  if printf.replace_control_chars(text) != text {
    fail Mistake { line, message: "the name has a tab or another control character" }
  }

  text
}

fn parse_weeks(text: Str, line: Int) -> Weeks {
  if text.to_int() is some(number) and Weeks.of(number) is some(weeks) { return weeks }
  fail unexpected(text, "a number of weeks from 1 to {schedule.max_weeks}", line)
}

fn parse_access(text: Str, line: Int) -> Weekdays {
  days.parse_weekdays(text)
    else fail unexpected(text, "access days such as \"mon-wed fri\" or \"any\"", line)
}

// Returns none for a blank cell, which means that the customer is staying.
fn parse_end(text: Str, start: DayNumber, line: Int) -> DayNumber? {
  if text.is_empty() { return none }

  end = parse_date(text, line)
  if end < start {
    fail Mistake { line, message: "the end date is before the start" }
  }

  end
}

fn parse_minutes(text: Str, line: Int) -> Minutes {
  if text.to_int() is some(number) and Minutes.of(number) is some(minutes) { return minutes }
  fail unexpected(text, "a number of minutes from 1 to {schedule.max_minutes}", line)
}

// The terms below are for the claims to use.

spec fn is_as_parsed(customers: [Customer]) -> Bool {
  customers.size == parse_customer.calls.size and every position in 0..customers.size {
    parse_customer.calls[position].result == customers[position]
  }
}

spec fn is_one_line(name: [u8]) -> Bool {
  name.size > 0 and every byte in name { byte >= ' ' }
}
