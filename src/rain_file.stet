// Reads the dates that were lost to rain.
import time
import unicode
import ./input { Mistake, line_breaks, parse_date, spells_day }

// Reads one date on each line, in any order. A # starts a comment.
pub fn parse_rain(text: Str) -> Set<Int> {
  // Every kind of break has to end a line, or a comment could hide the dates after it.
  var plain: Text = text.trim_prefix("\u{feff}")
  for line_break in line_breaks { plain = plain.replace(line_break, "\n") }
  read_rain_lines(plain.lines())
}

fn read_rain_lines(lines: [Str]) -> Set<Int> {
  // No mistake is skipped, the first is the one that's reported, and a file with none is accepted.
  claim succeeds == every line in lines { is_rain_line(line) }
  claim if fails Mistake { line, .. } {
    1 <= line <= lines.size
      and not is_rain_line(lines[line - 1])
      and every earlier in 0..line - 1 { is_rain_line(lines[earlier]) }
  }

  // Each date that's listed is wet, and no other is.
  claim if succeeds {
    every day: Int {
      result.has(day) == any line in lines { spells_day(rain_entry(line), day) }
    }
  }

  var rain = Set<Int>()
  for index, line in lines {
    invariant every day: Int {
      rain.has(day) == any earlier in 0..index { spells_day(rain_entry(lines[earlier]), day) }
    }

    date = unicode.trim(line.cut('#').0)
    if not date.is_empty() { rain.add(parse_date(date, index + 1)) }
  }

  rain
}

// The terms below are README.md's format, for the claims to use.

// What's left of a line without its comment and the spaces around it.
spec fn rain_entry(line: Str) -> [u8] { unicode.trim(line.cut('#').0) }

spec fn is_rain_line(line: Str) -> Bool {
  rain_entry(line) == "" or time.parsed_date(rain_entry(line)) is not none
}
