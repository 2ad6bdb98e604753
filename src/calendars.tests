// Worked examples, each with its two files and the whole calendar that the command prints.
import server/scenarios
import ./main { expect_calendar }

with scenarios

// Rain, days off and access

test "a visit moves for any of the three, and its reason is the first that was in the way" {
  customers = """
    name,start,weeks,access
    Ash,2027-01-04,1,Friday-SATURDAY
    Birch,2027-01-05,1,sat-mon
    Cafe,2027-01-05,2,"tue,thu"
    """
  rain = "2027-01-04\n2027-01-05\n"
  calendar = """
    Mon 2027-01-04: day off
    Tue 2027-01-05: rained off
    Wed 2027-01-06: no visits
    Thu 2027-01-07
      Cafe - moved from Tue 2027-01-05 (rain)
    Fri 2027-01-08
      Ash - moved from Mon 2027-01-04 (day off)
    Sat 2027-01-09
      Birch - moved from Tue 2027-01-05 (no access)
    Sun 2027-01-10: day off
    """
  expect_calendar(
    "--from 2027-01-04 --to 2027-01-10 --work-days tue-sat",
    customers,
    rain,
    calendar,
  )
}

test "printing again from the wet day shows a visit that the rain has cost" {
  customers = "name,start,weeks,access\nAsh,2027-01-04,1,mon\n"
  rain = "2027-01-04\n"
  calendar = """
    Mon 2027-01-04: rained off

    Missed
      Ash - due Mon 2027-01-04 (rain), no suitable day before Mon 2027-01-11
    """
  expect_calendar("--from 2027-01-04 --to 2027-01-04", customers, rain, calendar)
  expect_calendar("--from 2027-01-11 --to 2027-01-11", customers, rain, "Mon 2027-01-11\n  Ash")
}

// A limit on a day's work

test "a backlog is spread over the days that have room" {
  customers = """
    name,start,weeks,access,minutes
    Ash,2027-01-04,6,any,60
    Birch,2027-01-04,4,any,50
    Cafe,2027-01-04,1,any,30
    Dale,2027-01-04,8,any,20
    Elm,2027-01-05,4,any,70
    Fir,2027-01-06,4,any,60
    """
  rain = "2027-01-04\n"
  calendar = """
    Mon 2027-01-04: rained off
    Tue 2027-01-05: 120 of 120 minutes
      Cafe - moved from Mon 2027-01-04 (rain)
      Dale - moved from Mon 2027-01-04 (rain)
      Elm
    Wed 2027-01-06: 110 of 120 minutes
      Birch - moved from Mon 2027-01-04 (rain, then no room)
      Fir
    Thu 2027-01-07: 60 of 120 minutes
      Ash - moved from Mon 2027-01-04 (rain, then no room)
    Fri 2027-01-08: no visits
    """
  expect_calendar("--from 2027-01-04 --to 2027-01-08 --day-limit 120", customers, rain, calendar)
}

test "of two visits that are next due together, the older goes first" {
  customers = """
    name,start,weeks,access,minutes
    Ash,2027-01-05,1,any,60
    Birch,2026-12-29,2,any,60
    Cafe,2027-01-05,1,any,60
    """
  rain = "2026-12-29\n2026-12-30\n2026-12-31\n2027-01-01\n2027-01-04\n2027-01-05\n"
  calendar = """
    Wed 2027-01-06: 60 of 60 minutes
      Birch - moved from Tue 2026-12-29 (rain)
    Thu 2027-01-07: 60 of 60 minutes
      Ash - moved from Tue 2027-01-05 (rain, then no room)
    Fri 2027-01-08: 60 of 60 minutes
      Cafe - moved from Tue 2027-01-05 (rain, then no room)
    """
  expect_calendar("--from 2027-01-06 --to 2027-01-08 --day-limit 60", customers, rain, calendar)
}

test "a visit that never finds room is missed" {
  customers = """
    name,start,weeks,access,minutes
    Ash,2027-01-04,1,mon-tue,10
    Birch,2027-01-05,1,any,80
    Cafe,2027-01-05,4,any,70
    Hall,2027-01-04,2,any,130
    Shop,2027-01-04,1,mon,10
    """
  rain = "2027-01-04\n"
  calendar = """
    Mon 2027-01-04: rained off
    Tue 2027-01-05: 150 of 120 minutes, 30 over
      Birch
      Cafe
    Wed 2027-01-06: no visits

    Missed
      Ash - due Mon 2027-01-04 (rain, then no room), no suitable day before Mon 2027-01-11
      Hall - due Mon 2027-01-04 (rain, then no room), no suitable day before Mon 2027-01-18
      Shop - due Mon 2027-01-04 (rain), no suitable day before Mon 2027-01-11
    """
  expect_calendar("--from 2027-01-04 --to 2027-01-06 --day-limit 120", customers, rain, calendar)
}

test "the days before and after the period are filled too" {
  customers = """
    name,start,weeks,access,minutes
    Ash,2026-12-25,4,fri,40
    Birch,2027-01-01,4,any,30
    Cafe,2027-01-08,4,any,30
    Dale,2027-01-07,1,any,60
    Elm,2027-01-11,4,any,10
    Fir,2027-01-09,1,any,50
    """
  rain = "2026-12-25\n2027-01-07\n"
  calendar = """
    Thu 2027-01-07: rained off
    Fri 2027-01-08: 30 of 60 minutes
      Cafe

    Moved past the end of this period
      Ash - moved from Fri 2026-12-25 (rain, then no room) to Fri 2027-01-15
      Dale - moved from Thu 2027-01-07 (rain, then no room) to Tue 2027-01-12
    """
  expect_calendar("--from 2027-01-07 --to 2027-01-08 --day-limit 60", customers, rain, calendar)
}

test "without a limit, the minutes are ignored" {
  customers = """
    name,start,weeks,access,minutes
    Ash,2027-01-04,6,any,an hour
    Birch,2027-01-04,4,any,50
    Cafe,2027-01-04,1,any,30
    Dale,2027-01-04,8,any,
    Elm,2027-01-05,4,any,70
    Fir,2027-01-06,4,any,60
    """
  rain = "2027-01-04\n"
  calendar = """
    Mon 2027-01-04: rained off
    Tue 2027-01-05
      Ash - moved from Mon 2027-01-04 (rain)
      Birch - moved from Mon 2027-01-04 (rain)
      Cafe - moved from Mon 2027-01-04 (rain)
      Dale - moved from Mon 2027-01-04 (rain)
      Elm
    """
  expect_calendar("--from 2027-01-04 --to 2027-01-05", customers, rain, calendar)
}

// End dates

test "a leaver is visited up to their end date, and the others carry on" {
  customers = """
    name,start,weeks,access,end
    Ash,2027-01-04,1,any,2027-01-11
    Birch,2027-01-04,1,any,
    """
  rain = ""
  calendar = """
    Mon 2027-01-04
      Ash
      Birch
    Tue 2027-01-05: no visits
    Wed 2027-01-06: no visits
    Thu 2027-01-07: no visits
    Fri 2027-01-08: no visits
    Sat 2027-01-09: day off
    Sun 2027-01-10: day off
    Mon 2027-01-11
      Ash
      Birch
    Tue 2027-01-12: no visits
    Wed 2027-01-13: no visits
    Thu 2027-01-14: no visits
    Fri 2027-01-15: no visits
    Sat 2027-01-16: day off
    Sun 2027-01-17: day off
    Mon 2027-01-18
      Birch
    """
  expect_calendar("--from 2027-01-04 --to 2027-01-18", customers, rain, calendar)
}

test "an end date needn't be a regular date or a working day, and may be the start" {
  customers = """
    End,name,start,weeks,access
    2027-01-10,Ash,2027-01-04,1,any
    2027-01-06,Once,2027-01-06,1,any
    2025-06-30,Gone,2025-01-07,1,any
    2027-01-16,Cedar,2026-12-16,4,any
    """
  rain = ""
  calendar = """
    Mon 2027-01-04
      Ash
    Tue 2027-01-05: no visits
    Wed 2027-01-06
      Once
    Thu 2027-01-07: no visits
    Fri 2027-01-08: no visits
    Sat 2027-01-09: day off
    Sun 2027-01-10: day off
    Mon 2027-01-11: no visits
    Tue 2027-01-12: no visits
    Wed 2027-01-13
      Cedar
    """
  expect_calendar("--from 2027-01-04 --to 2027-01-13", customers, rain, calendar)
}

test "a leaver's visits move as usual, and none falls due after the end date" {
  customers = """
    name,start,weeks,access,end
    Ash,2027-01-04,1,any,2027-01-14
    Birch,2027-01-04,1,any,
    """
  rain = "2027-01-04\n2027-01-18\n"
  calendar = """
    Mon 2027-01-04: rained off
    Tue 2027-01-05
      Ash - moved from Mon 2027-01-04 (rain)
      Birch - moved from Mon 2027-01-04 (rain)
    Wed 2027-01-06: no visits
    Thu 2027-01-07: no visits
    Fri 2027-01-08: no visits
    Sat 2027-01-09: day off
    Sun 2027-01-10: day off
    Mon 2027-01-11
      Ash
      Birch
    Tue 2027-01-12: no visits
    Wed 2027-01-13: no visits
    Thu 2027-01-14: no visits
    Fri 2027-01-15: no visits
    Sat 2027-01-16: day off
    Sun 2027-01-17: day off
    Mon 2027-01-18: rained off
    Tue 2027-01-19
      Birch - moved from Mon 2027-01-18 (rain)
    """
  expect_calendar("--from 2027-01-04 --to 2027-01-19", customers, rain, calendar)
}

test "an end date is read with a limit too" {
  customers = """
    name,start,weeks,access,minutes,end
    Ash,2027-01-05,1,any,60,2027-01-08
    Birch,2027-01-04,1,any,30,
    """
  rain = "2027-01-04\n2027-01-11\n"
  calendar = """
    Mon 2027-01-04: rained off
    Tue 2027-01-05: 60 of 60 minutes
      Ash
    Wed 2027-01-06: 30 of 60 minutes
      Birch - moved from Mon 2027-01-04 (rain, then no room)
    Thu 2027-01-07: no visits
    Fri 2027-01-08: no visits
    Sat 2027-01-09: day off
    Sun 2027-01-10: day off
    Mon 2027-01-11: rained off
    Tue 2027-01-12: 30 of 60 minutes
      Birch - moved from Mon 2027-01-11 (rain)
    Wed 2027-01-13: no visits
    """
  expect_calendar("--from 2027-01-04 --to 2027-01-13 --day-limit 60", customers, rain, calendar)
}

test "a last visit that can't be made by the end date is missed, and says by when" {
  customers = """
    name,start,weeks,access,end
    Ash,2027-01-04,1,any,2027-01-04
    Birch,2027-01-04,1,any,2027-01-05
    Cafe,2027-01-04,1,mon,2027-01-11
    Dale,2027-01-04,1,wed,2027-01-05
    """
  calendar = """
    Mon 2027-01-04: rained off

    Moved past the end of this period
      Birch - moved from Mon 2027-01-04 (rain) to Tue 2027-01-05

    Missed
      Ash - due Mon 2027-01-04 (rain), no suitable day before Tue 2027-01-05
      Cafe - due Mon 2027-01-04 (rain), no suitable day before Mon 2027-01-11
      Dale - due Mon 2027-01-04 (no access), no suitable day before Wed 2027-01-06
    """
  expect_calendar("--from 2027-01-04 --to 2027-01-04", customers, "2027-01-04", calendar)
}

test "a leaver found no room only if a day suited by their end date" {
  customers = """
    name,start,weeks,access,minutes,end
    Ash,2027-01-04,1,any,60,
    Birch,2027-01-04,1,any,60,2027-01-05
    Cafe,2027-01-04,1,wed,60,2027-01-05
    Dale,2027-01-04,1,any,60,2027-01-04
    """
  calendar = """
    Tue 2027-01-05: 60 of 60 minutes
      Ash - moved from Mon 2027-01-04 (rain)
    Wed 2027-01-06: no visits

    Missed, and was due before this period
      Birch - due Mon 2027-01-04 (rain, then no room), no suitable day before Wed 2027-01-06
      Cafe - due Mon 2027-01-04 (no access), no suitable day before Wed 2027-01-06
    """
  rain = "2027-01-04"
  expect_calendar("--from 2027-01-05 --to 2027-01-06 --day-limit 60", customers, rain, calendar)
}

test "a leaver gets no priority for room" {
  customers = """
    name,start,weeks,access,minutes,end
    Ash,2027-01-04,4,any,060,2027-01-05
    Birch,2027-01-04,1,any,+60,
    """
  rain = "2027-01-04\n"
  calendar = """
    Mon 2027-01-04: rained off
    Tue 2027-01-05: 60 of 60 minutes
      Birch - moved from Mon 2027-01-04 (rain)
    Wed 2027-01-06: no visits

    Missed
      Ash - due Mon 2027-01-04 (rain, then no room), no suitable day before Wed 2027-01-06
    """
  expect_calendar("--from 2027-01-04 --to 2027-01-06 --day-limit 60", customers, rain, calendar)
}

test "a leaver is listed after the days, unless they left before the period" {
  customers = """
    name,start,weeks,access,end
    Ash,2027-01-04,1,mon,
    Birch,2027-01-05,4,any,2027-01-05
    Cafe,2027-01-04,4,any,2027-01-06
    Dale,2027-01-04,1,any,2027-01-04
    Elm,2027-01-05,1,thu,2027-01-06
    """
  rain = "2027-01-04\n2027-01-05\n"
  calendar = """
    Tue 2027-01-05: rained off

    Moved past the end of this period
      Cafe - moved from Mon 2027-01-04 (rain) to Wed 2027-01-06

    Missed
      Birch - due Tue 2027-01-05 (rain), no suitable day before Wed 2027-01-06
      Elm - due Tue 2027-01-05 (no access), no suitable day before Thu 2027-01-07

    Missed, and was due before this period
      Ash - due Mon 2027-01-04 (rain), no suitable day before Mon 2027-01-11
    """
  expect_calendar("--from 2027-01-05 --to 2027-01-05", customers, rain, calendar)
}

test "an end date may be the last day of the year 9999" {
  customers = """
    name,start,weeks,access,end
    Ash,9999-12-31,1,any,
    Birch,9999-12-31,1,any,9999-12-31
    """
  rain = "9999-12-31\n"
  calendar = """
    Fri 9999-12-31: rained off

    Moved past the end of this period
      Ash - moved from Fri 9999-12-31 (rain) to Mon 10000-01-03

    Missed
      Birch - due Fri 9999-12-31 (rain), no suitable day before Sat 10000-01-01
    """
  expect_calendar("--from 9999-12-31 --to 9999-12-31", customers, rain, calendar)
}
