import system { FakeStdout }
import time
import ./customer_file
import ./schedule { Minutes }
import ./rain_file

with Stdout, Console = FakeStdout.new()

fn day(date: Str) -> time.DayNumber {
  (time.Date.parse(date) else panic("that's a date")).day_number()
}

// Returns the calendar of a cleaner who works from Monday to Friday.
fn calendar(rows: Str, rain: [Str], first: Str, last: Str, limit: Minutes? = none) -> Text {
  header = if limit is none { "name,start,weeks,access" } else { "name,start,weeks,access,minutes" }
  customers = customer_file.parse_customers("{header}\n{rows}", needs_minutes: limit is not none)
  working = days.parse_weekdays("mon-fri") else panic("those are weekdays")
  diary = Diary { working, rain: rain_file.parse_rain(rain.join("\n")), limit }
  print_calendar(customers, diary, Period { first: day(first), last: day(last) })
  Stdout.out.utf8_lossy().strip_suffix("\n") else panic("the last line has no ending")
}

test "each day has its round in the file's order, and a moved visit shows its original date" {
  rows = "Cy,2027-01-11,1,any\nAnn,2027-01-08,4,any\nBo,2027-01-09,6,any\nDi,2027-01-07,2,mon"
  expect calendar(rows, ["2027-01-08", "2027-01-09"], "2027-01-07", "2027-01-11") == """
    Thu 2027-01-07: no visits
    Fri 2027-01-08: rained off
    Sat 2027-01-09: day off
    Sun 2027-01-10: day off
    Mon 2027-01-11
      Cy
      Ann - moved from Fri 2027-01-08 (rain)
      Bo - moved from Sat 2027-01-09 (day off)
      Di - moved from Thu 2027-01-07 (no access)
    """
}

test "visits that are on none of the rounds are listed after them" {
  rows = "Ann,2027-01-04,1,mon\nBo,2027-01-05,1,tue\nCy,2027-01-04,4,any"
  expect calendar(rows, ["2027-01-04", "2027-01-05"], "2027-01-05", "2027-01-05") == """
    Tue 2027-01-05: rained off

    Moved past the end of this period
      Cy - moved from Mon 2027-01-04 (rain) to Wed 2027-01-06

    Missed
      Bo - due Tue 2027-01-05 (rain), no suitable day before Tue 2027-01-12

    Missed, and was due before this period
      Ann - due Mon 2027-01-04 (rain), no suitable day before Mon 2027-01-11
    """
}

test "a visit on the calendar's last day can still move" {
  expect calendar("Ann,9999-12-31,1,any", ["9999-12-31"], "9999-12-31", "9999-12-31") == """
    Fri 9999-12-31: rained off

    Moved past the end of this period
      Ann - moved from Fri 9999-12-31 (rain) to Mon 10000-01-03
    """
}

test "with a limit, a day that has visits shows its total and any excess" {
  rows = "Ann,2027-01-04,1,any,59\nBo,2027-01-05,1,any,60\nCy,2027-01-06,1,any,61"
  expect calendar(rows, ["2027-01-08"], "2027-01-04", "2027-01-09", limit: 60) == """
    Mon 2027-01-04: 59 of 60 minutes
      Ann
    Tue 2027-01-05: 60 of 60 minutes
      Bo
    Wed 2027-01-06: 61 of 60 minutes, 1 over
      Cy
    Thu 2027-01-07: no visits
    Fri 2027-01-08: rained off
    Sat 2027-01-09: day off
    """
}

test "a visit that was tried and didn't fit says so once, under any heading" {
  rows = "Ann,2027-01-02,1,any,60\nBo,2027-01-02,1,any,60\nCy,2027-01-02,1,any,60\n"
    + "Di,2027-01-05,1,wed,61\nEd,2027-01-04,1,thu,61\nFlo,2027-01-05,1,sun,61"
  expect calendar(rows, [], "2027-01-05", "2027-01-05", limit: 60) == """
    Tue 2027-01-05: 60 of 60 minutes
      Bo - moved from Sat 2027-01-02 (day off, then no room)

    Moved past the end of this period
      Cy - moved from Sat 2027-01-02 (day off, then no room) to Wed 2027-01-06

    Missed
      Di - due Tue 2027-01-05 (no access, then no room), no suitable day before Tue 2027-01-12
      Flo - due Tue 2027-01-05 (no access), no suitable day before Tue 2027-01-12

    Missed, and was due before this period
      Ed - due Mon 2027-01-04 (no access, then no room), no suitable day before Mon 2027-01-11
    """
}
