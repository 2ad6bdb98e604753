// These tests run the real main on a simulated machine.
import server/scenarios { CommandResult, run_command, start_command }

with scenarios

// Runs a test's commands on a machine that has these two files.
fn with_files(customers: [u8], rain: [u8], scene: fn()) {
  scenarios.run(main, autostart: false, files: [("customers", customers), ("rain", rain)], scene)
}

pub fn run_on(options: Str, customers: [u8], rain: [u8]) -> CommandResult {
  var outcome: CommandResult? = none
  with_files(customers, rain, () => { outcome = run_command("customers rain {options}") })
  outcome else panic("the command didn't run")
}

// Runs the command on these files, and expects it to print just this calendar.
pub fn expect_calendar(options: Str, customers: Str, rain: Str, calendar: Str) {
  expect run_on(options, customers, rain) == CommandResult { stdout: "{calendar}\n" }
}

// Runs the command on these files, and expects it to be refused with just this message.
pub fn expect_refusal(customers: Str, message: Str, rain: Str = ann_rain, options: Str = weekend) {
  expect run_on(options, customers, rain) == refusal(message)
}

fn refusal(message: Str) -> CommandResult {
  CommandResult { exit_code: 2, stderr: "rounds: {message}\n" }
}

// Ann's visit on Friday was rained off.
const ann = "name,start,weeks,access\nAnn,2027-01-08,1,any\n"
const ann_rain = "2027-01-08\n"
const weekend = "--from 2027-01-08 --to 2027-01-10"

test "the working days are Monday to Friday unless others are given" {
  usual = """
    Fri 2027-01-08: rained off
    Sat 2027-01-09: day off
    Sun 2027-01-10: day off

    Moved past the end of this period
      Ann - moved from Fri 2027-01-08 (rain) to Mon 2027-01-11
    """
  expect_calendar(weekend, ann, ann_rain, usual)

  with_saturday = """
    Fri 2027-01-08: rained off
    Sat 2027-01-09
      Ann - moved from Fri 2027-01-08 (rain)
    Sun 2027-01-10: day off
    """
  expect_calendar("{weekend} --work-days tue-sat", ann, ann_rain, with_saturday)
}

test "a bad file is named, and no calendar is printed" {
  with_files(ann, ann_rain, () => {
    expect run_command("customers lost {weekend}") == refusal("lost: no such file or folder")
  })

  rain = "2027-01-08\nsoon\n"
  expect_refusal(ann, `rain:2: expected a date such as 2027-01-04, but found "soon"`, rain)
  expect_refusal(
    "name,start,weeks,access\n,2027-01-08,1,any\n",
    "customers:2: the name is blank",
    rain,
  )
}

test "a file that isn't UTF-8 is refused" {
  file = each("customers", "rain")
  outcome = if file == "rain" {
    run_on(weekend, ann, concat(["# Caf", [0xe9]]))
  } else {
    run_on(weekend, concat(["start,weeks,access,name\n2027-01-08,1,any,Caf", [0xe9]]), ann_rain)
  }

  expect outcome.exit_code == 2 and outcome.stdout == ""
  expect outcome.stderr.starts_with("rounds: {file}: ") and outcome.stderr.contains("UTF-8")
}

table BadCommand | arguments: Str                                     | complaint: Str {
  backwards      | "customers rain --from 2027-01-08 --to 2027-01-07" | "--to is before --from"
  no_such_date   | "customers rain --from 2027-02-30 --to 2027-03-07" | "--from"
  no_end         | "customers rain --from 2027-01-08"                 | "--to"
  no_rain_file   | "customers --from 2027-01-08 --to 2027-01-08"      | "RAIN"
  bad_weekday    | "customers rain --from 2027-01-08 --to 2027-01-08 --work-days x" | "mon-wed,fri"
}

test "a bad command line is refused" {
  command = each(BadCommand.all)
  with_files(ann, ann_rain, () => {
    outcome = run_command(command.arguments)
    expect outcome.exit_code == 2 and outcome.stdout == ""
    expect outcome.stderr.lines()[0].contains(command.complaint)
  })
}

test "a reader that goes away ends the tool with 141" {
  with_files(ann, ann_rain, () => {
    process = start_command("customers rain {weekend}")
    process.close_output()
    expect process.wait_for_exit(1m) == 141
  })
}

test "a backlog is spread over the days that have room" {
  customers = """
    name,start,weeks,access,minutes
    Ash,2027-01-04,6,any,60
    Birch,2027-01-04,4,any,50
    Cafe,2027-01-04,1,any,30
    Dale,2027-01-04,8,any,20
    Elm,2027-01-05,4,any,70
    Fir,2027-01-06,4,any,60
    """
  rain = "2027-01-04\n"
  calendar = """
    Mon 2027-01-04: rained off
    Tue 2027-01-05: 120 of 120 minutes
      Cafe - moved from Mon 2027-01-04 (rain)
      Dale - moved from Mon 2027-01-04 (rain)
      Elm
    Wed 2027-01-06: 110 of 120 minutes
      Birch - moved from Mon 2027-01-04 (rain, then no room)
      Fir
    Thu 2027-01-07: 60 of 120 minutes
      Ash - moved from Mon 2027-01-04 (rain, then no room)
    Fri 2027-01-08: no visits
    """
  expect_calendar("--from 2027-01-04 --to 2027-01-08 --day-limit 120", customers, rain, calendar)
}

test "of two visits that are next due together, the older goes first" {
  customers = """
    name,start,weeks,access,minutes
    Ash,2027-01-05,1,any,60
    Birch,2026-12-29,2,any,60
    Cafe,2027-01-05,1,any,60
    """
  rain = "2026-12-29\n2026-12-30\n2026-12-31\n2027-01-01\n2027-01-04\n2027-01-05\n"
  calendar = """
    Wed 2027-01-06: 60 of 60 minutes
      Birch - moved from Tue 2026-12-29 (rain)
    Thu 2027-01-07: 60 of 60 minutes
      Ash - moved from Tue 2027-01-05 (rain, then no room)
    Fri 2027-01-08: 60 of 60 minutes
      Cafe - moved from Tue 2027-01-05 (rain, then no room)
    """
  expect_calendar("--from 2027-01-06 --to 2027-01-08 --day-limit 60", customers, rain, calendar)
}

test "a visit that never finds room is missed" {
  customers = """
    name,start,weeks,access,minutes
    Ash,2027-01-04,1,mon-tue,10
    Birch,2027-01-05,1,any,80
    Cafe,2027-01-05,4,any,70
    Hall,2027-01-04,2,any,130
    Shop,2027-01-04,1,mon,10
    """
  rain = "2027-01-04\n"
  calendar = """
    Mon 2027-01-04: rained off
    Tue 2027-01-05: 150 of 120 minutes, 30 over
      Birch
      Cafe
    Wed 2027-01-06: no visits

    Missed
      Ash - due Mon 2027-01-04 (rain, then no room), no suitable day before Mon 2027-01-11
      Hall - due Mon 2027-01-04 (rain, then no room), no suitable day before Mon 2027-01-18
      Shop - due Mon 2027-01-04 (rain), no suitable day before Mon 2027-01-11
    """
  expect_calendar("--from 2027-01-04 --to 2027-01-06 --day-limit 120", customers, rain, calendar)
}

test "the days before and after the period are filled too" {
  customers = """
    name,start,weeks,access,minutes
    Ash,2026-12-25,4,fri,40
    Birch,2027-01-01,4,any,30
    Cafe,2027-01-08,4,any,30
    Dale,2027-01-07,1,any,60
    Elm,2027-01-11,4,any,10
    Fir,2027-01-09,1,any,50
    """
  rain = "2026-12-25\n2027-01-07\n"
  calendar = """
    Thu 2027-01-07: rained off
    Fri 2027-01-08: 30 of 60 minutes
      Cafe

    Moved past the end of this period
      Ash - moved from Fri 2026-12-25 (rain, then no room) to Fri 2027-01-15
      Dale - moved from Thu 2027-01-07 (rain, then no room) to Tue 2027-01-12
    """
  expect_calendar("--from 2027-01-07 --to 2027-01-08 --day-limit 60", customers, rain, calendar)
}

test "without a limit, the minutes are ignored" {
  customers = """
    name,start,weeks,access,minutes
    Ash,2027-01-04,6,any,an hour
    Birch,2027-01-04,4,any,50
    Cafe,2027-01-04,1,any,30
    Dale,2027-01-04,8,any,
    Elm,2027-01-05,4,any,70
    Fir,2027-01-06,4,any,60
    """
  rain = "2027-01-04\n"
  calendar = """
    Mon 2027-01-04: rained off
    Tue 2027-01-05
      Ash - moved from Mon 2027-01-04 (rain)
      Birch - moved from Mon 2027-01-04 (rain)
      Cafe - moved from Mon 2027-01-04 (rain)
      Dale - moved from Mon 2027-01-04 (rain)
      Elm
    """
  expect_calendar("--from 2027-01-04 --to 2027-01-05", customers, rain, calendar)
}

test "with a limit, everyone needs their minutes" {
  options = "{weekend} --day-limit 120"
  expect_refusal(ann, `customers:1: the header has no column called "minutes"`, options: options)
  expect_refusal(
    "name,start,weeks,access,Minutes\nAsh,2027-01-04,1,any,30\nBirch,2027-01-04,1,any,\n",
    `customers:3: expected a number of minutes from 1 to 1440, but found ""`,
    options: options,
  )
}

test "a limit is a whole number of minutes up to a day" {
  limit = each("0", "-1", "1441", "60.0", "6h", "")
  customers = "name,start,weeks,access,minutes\nAsh,2027-01-04,1,any,30\n"
  outcome = run_on("{weekend} --day-limit={limit}", customers, ann_rain)
  expect outcome.exit_code == 2 and outcome.stdout == ""
  expect outcome.stderr.lines()[0].contains("--day-limit")
}

test "the last of two limits counts" {
  expect_calendar(
    "--from 2027-01-04 --to 2027-01-04 --day-limit 1 --day-limit 1440",
    customers: "name,start,weeks,access,minutes\nAsh,2027-01-04,1,any,30\n",
    rain: "",
    calendar: "Mon 2027-01-04: 30 of 1440 minutes\n  Ash",
  )
}

test "a leaver is visited up to their end date, and the others carry on" {
  customers = """
    name,start,weeks,access,end
    Ash,2027-01-04,1,any,2027-01-11
    Birch,2027-01-04,1,any,
    """
  rain = ""
  calendar = """
    Mon 2027-01-04
      Ash
      Birch
    Tue 2027-01-05: no visits
    Wed 2027-01-06: no visits
    Thu 2027-01-07: no visits
    Fri 2027-01-08: no visits
    Sat 2027-01-09: day off
    Sun 2027-01-10: day off
    Mon 2027-01-11
      Ash
      Birch
    Tue 2027-01-12: no visits
    Wed 2027-01-13: no visits
    Thu 2027-01-14: no visits
    Fri 2027-01-15: no visits
    Sat 2027-01-16: day off
    Sun 2027-01-17: day off
    Mon 2027-01-18
      Birch
    """
  expect_calendar("--from 2027-01-04 --to 2027-01-18", customers, rain, calendar)
}

test "an end date needn't be a regular date or a working day, and may be the start" {
  customers = """
    End,name,start,weeks,access
    2027-01-10,Ash,2027-01-04,1,any
    2027-01-06,Once,2027-01-06,1,any
    2025-06-30,Gone,2025-01-07,1,any
    2027-01-16,Cedar,2026-12-16,4,any
    """
  rain = ""
  calendar = """
    Mon 2027-01-04
      Ash
    Tue 2027-01-05: no visits
    Wed 2027-01-06
      Once
    Thu 2027-01-07: no visits
    Fri 2027-01-08: no visits
    Sat 2027-01-09: day off
    Sun 2027-01-10: day off
    Mon 2027-01-11: no visits
    Tue 2027-01-12: no visits
    Wed 2027-01-13
      Cedar
    """
  expect_calendar("--from 2027-01-04 --to 2027-01-13", customers, rain, calendar)
}

test "a leaver's visits move as usual, and none falls due after the end date" {
  customers = """
    name,start,weeks,access,end
    Ash,2027-01-04,1,any,2027-01-14
    Birch,2027-01-04,1,any,
    """
  rain = "2027-01-04\n2027-01-18\n"
  calendar = """
    Mon 2027-01-04: rained off
    Tue 2027-01-05
      Ash - moved from Mon 2027-01-04 (rain)
      Birch - moved from Mon 2027-01-04 (rain)
    Wed 2027-01-06: no visits
    Thu 2027-01-07: no visits
    Fri 2027-01-08: no visits
    Sat 2027-01-09: day off
    Sun 2027-01-10: day off
    Mon 2027-01-11
      Ash
      Birch
    Tue 2027-01-12: no visits
    Wed 2027-01-13: no visits
    Thu 2027-01-14: no visits
    Fri 2027-01-15: no visits
    Sat 2027-01-16: day off
    Sun 2027-01-17: day off
    Mon 2027-01-18: rained off
    Tue 2027-01-19
      Birch - moved from Mon 2027-01-18 (rain)
    """
  expect_calendar("--from 2027-01-04 --to 2027-01-19", customers, rain, calendar)
}

test "an end date is read with a limit too" {
  customers = """
    name,start,weeks,access,minutes,end
    Ash,2027-01-05,1,any,60,2027-01-08
    Birch,2027-01-04,1,any,30,
    """
  rain = "2027-01-04\n2027-01-11\n"
  calendar = """
    Mon 2027-01-04: rained off
    Tue 2027-01-05: 60 of 60 minutes
      Ash
    Wed 2027-01-06: 30 of 60 minutes
      Birch - moved from Mon 2027-01-04 (rain, then no room)
    Thu 2027-01-07: no visits
    Fri 2027-01-08: no visits
    Sat 2027-01-09: day off
    Sun 2027-01-10: day off
    Mon 2027-01-11: rained off
    Tue 2027-01-12: 30 of 60 minutes
      Birch - moved from Mon 2027-01-11 (rain)
    Wed 2027-01-13: no visits
    """
  expect_calendar("--from 2027-01-04 --to 2027-01-13 --day-limit 60", customers, rain, calendar)
}

test "a last visit that can't be made by the end date is missed, and says by when" {
  customers = """
    name,start,weeks,access,end
    Ash,2027-01-04,1,any,2027-01-04
    Birch,2027-01-04,1,any,2027-01-05
    Cafe,2027-01-04,1,mon,2027-01-11
    Dale,2027-01-04,1,wed,2027-01-05
    """
  calendar = """
    Mon 2027-01-04: rained off

    Moved past the end of this period
      Birch - moved from Mon 2027-01-04 (rain) to Tue 2027-01-05

    Missed
      Ash - due Mon 2027-01-04 (rain), no suitable day before Tue 2027-01-05
      Cafe - due Mon 2027-01-04 (rain), no suitable day before Mon 2027-01-11
      Dale - due Mon 2027-01-04 (no access), no suitable day before Wed 2027-01-06
    """
  expect_calendar("--from 2027-01-04 --to 2027-01-04", customers, "2027-01-04", calendar)
}

test "a leaver found no room only if a day suited by their end date" {
  customers = """
    name,start,weeks,access,minutes,end
    Ash,2027-01-04,1,any,60,
    Birch,2027-01-04,1,any,60,2027-01-05
    Cafe,2027-01-04,1,wed,60,2027-01-05
    Dale,2027-01-04,1,any,60,2027-01-04
    """
  calendar = """
    Tue 2027-01-05: 60 of 60 minutes
      Ash - moved from Mon 2027-01-04 (rain)
    Wed 2027-01-06: no visits

    Missed, and was due before this period
      Birch - due Mon 2027-01-04 (rain, then no room), no suitable day before Wed 2027-01-06
      Cafe - due Mon 2027-01-04 (no access), no suitable day before Wed 2027-01-06
    """
  rain = "2027-01-04"
  expect_calendar("--from 2027-01-05 --to 2027-01-06 --day-limit 60", customers, rain, calendar)
}

test "an end before the start is refused" {
  expect_refusal(
    "name,start,weeks,access,end\nAsh,2027-01-04,1,any,\nBirch,2027-01-04,1,any,2027-01-03\n",
    "customers:3: the end date is before the start",
  )
}

test "an end that isn't a date is refused" {
  expect_refusal(
    "name,start,weeks,access,end\nAsh,2027-01-04,1,any,2027-02-29\n",
    `customers:2: expected a date such as 2027-01-04, but found "2027-02-29"`,
  )
}

test "two columns of end dates are refused" {
  expect_refusal(
    "name,start,weeks,access,end,END\nAsh,2027-01-04,1,any,,\n",
    `customers:1: two columns are called "end"`,
  )
}

test "a leaver's name can't be used again" {
  expect_refusal(
    "name,start,weeks,access,end\nAsh,2025-01-06,1,any,2025-06-30\nAsh,2027-01-04,1,any,\n",
    `customers:3: "Ash" is already on line 2`,
  )
}

test "an end date is read with an unseen character beside its heading" {
  unseen = each("\u{a0}", "\u{3000}", "\u{200b}")
  heading = each("end{unseen}", "{unseen}end")
  expect_calendar(
    "--from 2027-01-18 --to 2027-01-18",
    customers: "name,start,weeks,access,{heading}\nAsh,2027-01-04,1,any,2027-01-11\n",
    rain: "",
    calendar: "Mon 2027-01-18: no visits",
  )
}

test "every heading may have a mix of unseen characters around it" {
  customers = """
    Name\u{a0},start,weeks,access,minutes\u{200b}, \u{200b}\u{a0}END\u{3000}\u{200e}
    Ash,2027-01-04,1,any,45,2027-01-11
    Birch,2027-01-04,1,any,30,
    """
  rain = "2027-01-18\n"
  calendar = """
    Mon 2027-01-18: rained off
    Tue 2027-01-19: 30 of 60 minutes
      Birch - moved from Mon 2027-01-18 (rain)
    """
  expect_calendar("--from 2027-01-18 --to 2027-01-19 --day-limit 60", customers, rain, calendar)
}

test "an unseen character doesn't tell two columns of end dates apart" {
  expect_refusal(
    "name,start,weeks,access,end,end\u{200b}\nAsh,2027-01-04,1,any,,2027-01-11\n",
    `customers:1: two columns are called "end"`,
  )
}

test "a column headed End Date is refused if none is headed end" {
  expect_refusal(
    "name,start,weeks,access,End Date\nAsh,2027-01-04,1,any,2027-01-11\n",
    `customers:1: a column is called "End Date", but end dates need the heading "end"`,
  )
}

test "other headings about the end are ignored if there's an end column" {
  customers = """
    name,start,weeks,access,end reason,end\u{a0}
    Ash,2027-01-04,1,any,moved house,2027-01-11
    Birch,2027-01-04,1,any,,
    """
  expect_calendar("--from 2027-01-18 --to 2027-01-18", customers, "", "Mon 2027-01-18\n  Birch")
}

test "a missing quote is reported on its own line, and not on the next with a quote" {
  customers = """
    name,start,weeks,access
    "Ash, 1 Elm Road,2027-01-04,1,any
    Birch,2027-01-04,1,any
    "Cedar, 3 Oak Road",2027-01-04,1,any
    """
  expect_refusal(customers, "customers:2: a quote isn't closed")
}

test "a missing quote in the header is reported there" {
  expect_refusal(
    "name,start,weeks,\"access\n\"Cedar, 3 Oak Road\",2027-01-04,1,any\n",
    "customers:1: a quote isn't closed",
  )
}

test "a missing quote is mentioned even if another quoted cell follows on its line" {
  expect_refusal(
    "name,start,weeks,access\n\"Ash, 1 Elm Road,2027-01-04,1,\"mon, tue\"\n",
    "customers:2: there's text after a cell's closing quote, or a quote isn't closed",
  )
}

test "a Turkish name can't be entered again in capitals" {
  expect_refusal(
    "name,start,weeks,access\nMrs Yılmaz,2027-01-04,1,any\nMRS YILMAZ,2027-01-04,1,any\n",
    `customers:3: "MRS YILMAZ" is already on line 2`,
  )
}

test "a Turkish name in capitals can't be entered again in small letters" {
  expect_refusal(
    "name,start,weeks,access\nİPEK,2027-01-04,1,any\nBirch,2027-01-04,1,any\nipek,2027-01-04,1,any\n",
    `customers:4: "ipek" is already on line 2`,
  )
}

test "other accents tell names apart, and names are printed as they were written" {
  customers = """
    name,start,weeks,access,weekend,friend of
    Mrs Yılmaz,2027-01-04,1,any,no,
    René,2027-01-04,1,any,,Rene
    Rene,2027-01-04,1,any,yes,
    """
  calendar = "Mon 2027-01-04\n  Mrs Yılmaz\n  René\n  Rene"
  expect_calendar("--from 2027-01-04 --to 2027-01-04", customers, "", calendar)
}

test "printing again from the wet day shows a visit that the rain has cost" {
  customers = "name,start,weeks,access\nAsh,2027-01-04,1,mon\n"
  rain = "2027-01-04\n"
  calendar = """
    Mon 2027-01-04: rained off

    Missed
      Ash - due Mon 2027-01-04 (rain), no suitable day before Mon 2027-01-11
    """
  expect_calendar("--from 2027-01-04 --to 2027-01-04", customers, rain, calendar)
  expect_calendar("--from 2027-01-11 --to 2027-01-11", customers, rain, "Mon 2027-01-11\n  Ash")
}
