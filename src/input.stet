// What the customers' file and the rain file have in common.
import time { DayNumber }

pub data Mistake { line: Int, message: Text }

// Unicode's line breaks, which an editor may show as the end of a line. CR LF counts as one.
pub const line_breaks: [Str; 8] = [
  "\r\n",
  "\n",
  "\r",
  "\u{b}",
  "\u{c}",
  "\u{85}",
  "\u{2028}",
  "\u{2029}",
]

pub fn parse_date(text: Str, line: Int) -> DayNumber {
  date = time.Date.parse(text) else fail unexpected(text, "a date such as 2027-01-04", line)
  date.day_number()
}

pub fn unexpected(found: Str, wanted: Str, line: Int) -> Mistake {
  Mistake { line, message: "expected {wanted}, but found \"{found}\"" }
}

// The text is this day, written as YYYY-MM-DD.
pub spec fn spells_day(text: [u8], day: Int) -> Bool {
  time.parsed_date(text) is some(date) and time.epoch_day(date) == day
}
