import system { FakeStdout }
import time
import ./input

with Stdout, Console = FakeStdout.new()

fn day(date: Str) -> time.DayNumber {
  (time.Date.parse(date) else panic("that's a date")).day_number()
}

// Returns the calendar of a cleaner who works from Monday to Friday.
fn calendar(rows: Str, rain: [Str], first: Str, last: Str) -> Text {
  customers = input.parse_customers("name,start,weeks,access\n{rows}")
  working = days.parse_weekdays("mon-fri") else panic("those are weekdays")
  diary = Diary { working, rain: input.parse_rain(rain.join("\n")) }
  print_calendar(customers, diary, Period { first: day(first), last: day(last) })
  Stdout.out.utf8_lossy().strip_suffix("\n") else panic("the last line has no ending")
}

test "each day has its round in the file's order, and a moved visit shows its original date" {
  rows = "Cy,2027-01-11,1,any\nAnn,2027-01-08,4,any\nBo,2027-01-09,6,any\nDi,2027-01-07,2,mon"
  expect calendar(rows, ["2027-01-08", "2027-01-09"], "2027-01-07", "2027-01-11") == """
    Thu 2027-01-07: no visits
    Fri 2027-01-08: rained off
    Sat 2027-01-09: day off
    Sun 2027-01-10: day off
    Mon 2027-01-11
      Cy
      Ann - moved from Fri 2027-01-08 (rain)
      Bo - moved from Sat 2027-01-09 (day off)
      Di - moved from Thu 2027-01-07 (no access)
    """
}

test "visits that are on none of the rounds are listed after them" {
  rows = "Ann,2027-01-04,1,mon\nBo,2027-01-05,1,tue\nCy,2027-01-04,4,any"
  expect calendar(rows, ["2027-01-04", "2027-01-05"], "2027-01-05", "2027-01-05") == """
    Tue 2027-01-05: rained off

    Moved past the end of this period
      Cy - moved from Mon 2027-01-04 (rain) to Wed 2027-01-06

    Missed
      Bo - due Tue 2027-01-05 (rain), no suitable day before Tue 2027-01-12

    Missed, and was due before this period
      Ann - due Mon 2027-01-04 (rain), no suitable day before Mon 2027-01-11
    """
}

test "a visit on the calendar's last day can still move" {
  expect calendar("Ann,9999-12-31,1,any", ["9999-12-31"], "9999-12-31", "9999-12-31") == """
    Fri 9999-12-31: rained off

    Moved past the end of this period
      Ann - moved from Fri 9999-12-31 (rain) to Mon 10000-01-03
    """
}
