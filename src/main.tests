// These tests run the real main on a simulated machine. Other modules' tests do so too, through the
// helpers that are pub.
import server/scenarios { CommandResult, run_command, start_command }

with scenarios

// Runs a test's commands on a machine that has these two files.
fn with_files(customers: [u8], rain: [u8], scene: fn()) {
  scenarios.run(main, autostart: false, files: [("customers", customers), ("rain", rain)], scene)
}

pub fn run_on(options: Str, customers: [u8], rain: [u8]) -> CommandResult {
  var outcome: CommandResult? = none
  with_files(customers, rain, () => { outcome = run_command("customers rain {options}") })
  outcome else panic("the command didn't run")
}

// Runs the command on these files, and expects it to print just this calendar.
pub fn expect_calendar(options: Str, customers: Str, rain: Str, calendar: Str) {
  expect run_on(options, customers, rain) == CommandResult { stdout: "{calendar}\n" }
}

// Runs the command on these files, and expects it to be refused with just this message.
pub fn expect_refusal(customers: Str, message: Str, rain: Str = ann_rain, options: Str = weekend) {
  expect run_on(options, customers, rain) == refusal(message)
}

fn refusal(message: Str) -> CommandResult {
  CommandResult { exit_code: 2, stderr: "rounds: {message}\n" }
}

// Ann's visit on Friday was rained off.
const ann = "name,start,weeks,access\nAnn,2027-01-08,1,any\n"
const ann_rain = "2027-01-08\n"
const weekend = "--from 2027-01-08 --to 2027-01-10"

// The options and the output

test "the working days are Monday to Friday unless others are given" {
  usual = """
    Fri 2027-01-08: rained off
    Sat 2027-01-09: day off
    Sun 2027-01-10: day off

    Moved past the end of this period
      Ann - moved from Fri 2027-01-08 (rain) to Mon 2027-01-11
    """
  expect_calendar(weekend, ann, ann_rain, usual)

  with_saturday = """
    Fri 2027-01-08: rained off
    Sat 2027-01-09
      Ann - moved from Fri 2027-01-08 (rain)
    Sun 2027-01-10: day off
    """
  expect_calendar("{weekend} --work-days tue-sat", ann, ann_rain, with_saturday)
}

table BadCommand | arguments: Str                                     | complaint: Str {
  backwards      | "customers rain --from 2027-01-08 --to 2027-01-07" | "--to is before --from"
  no_such_date   | "customers rain --from 2027-02-30 --to 2027-03-07" | "--from"
  no_last_day    | "customers rain --from 2027-01-08"                 | "--to"
  no_rain_file   | "customers --from 2027-01-08 --to 2027-01-08"      | "RAIN"
  bad_weekday    | "customers rain --from 2027-01-08 --to 2027-01-08 --work-days x" | "mon-wed,fri"
}

test "a bad command line is refused" {
  command = each(BadCommand.all)
  with_files(ann, ann_rain, () => {
    outcome = run_command(command.arguments)
    expect outcome.exit_code == 2 and outcome.stdout == ""
    expect outcome.stderr.lines()[0].contains(command.complaint)
  })
}

test "a limit is a whole number of minutes up to a day" {
  limit = each("0", "-1", "1441", "60.0", "6h", "")
  customers = "name,start,weeks,access,minutes\nAsh,2027-01-04,1,any,30\n"
  outcome = run_on("{weekend} --day-limit={limit}", customers, ann_rain)
  expect outcome.exit_code == 2 and outcome.stdout == ""
  expect outcome.stderr.lines()[0].contains("--day-limit")
}

test "the last of two limits counts" {
  expect_calendar(
    "--from 2027-01-04 --to 2027-01-04 --day-limit 1 --day-limit 1440",
    customers: "name,start,weeks,access,minutes\nAsh,2027-01-04,1,any,30\n",
    rain: "",
    calendar: "Mon 2027-01-04: 30 of 1440 minutes\n  Ash",
  )
}

test "a reader that goes away ends the tool with 141" {
  with_files(ann, ann_rain, () => {
    process = start_command("customers rain {weekend}")
    process.close_output()
    expect process.wait_for_exit(1m) == 141
  })
}

// The two files together

test "a spreadsheet's customers and an untidy rain file are read" {
  customers = "\u{feff}Phone,Access,Name,Weeks,Start,phone,End\r\n"
    + "555, mon wed ,\"Mrs Okafor, 12 Elm Road\", 4 , 2026-12-07 ,556, \r\n"
    + ",,,,,,\r\n\r\n"
    + ",any, Library ,6,2026-11-24,,\r\n"
  rain = "\u{feff}# A wet start\r\n2027-01-05  # hail\r\n\r\n"
    + " 2027-01-04\r\n2027-01-05\r\n# 2027-01-06"
  calendar = """
    Mon 2027-01-04: rained off
    Tue 2027-01-05: rained off
    Wed 2027-01-06
      Mrs Okafor, 12 Elm Road - moved from Mon 2027-01-04 (rain)
      Library - moved from Tue 2027-01-05 (rain)
    """
  expect_calendar("--from 2027-01-04 --to 2027-01-06", customers, rain, calendar)
}

test "a bad file is named, and no calendar is printed" {
  with_files(ann, ann_rain, () => {
    expect run_command("customers lost {weekend}") == refusal("lost: no such file or folder")
  })

  rain = "2027-01-08\nsoon\n"
  expect_refusal(ann, `rain:2: expected a date such as 2027-01-04, but found "soon"`, rain)
  expect_refusal(
    "name,start,weeks,access\n,2027-01-08,1,any\n",
    "customers:2: the name is blank",
    rain,
  )
}

test "a file that isn't UTF-8 is refused" {
  file = each("customers", "rain")
  outcome = if file == "rain" {
    run_on(weekend, ann, concat(["# Caf", [0xe9]]))
  } else {
    run_on(weekend, concat(["start,weeks,access,name\n2027-01-08,1,any,Caf", [0xe9]]), ann_rain)
  }

  expect outcome.exit_code == 2 and outcome.stdout == ""
  expect outcome.stderr.starts_with("rounds: {file}: ") and outcome.stderr.contains("UTF-8")
}

test "with a limit, everyone needs their minutes" {
  options = "{weekend} --day-limit 120"
  expect_refusal(ann, `customers:1: the header has no column called "minutes"`, options: options)
  expect_refusal(
    "name,start,weeks,access,Minutes\nAsh,2027-01-04,1,any,30\nBirch,2027-01-04,1,any,\n",
    `customers:3: expected a number of minutes from 1 to 1440, but found ""`,
    options: options,
  )
}

test "a bad end date is reported before bad minutes, a repeated name or a bad rain file" {
  customers = """
    name,start,weeks,access,minutes,end
    Ash,2027-01-04,1,any,30,
    ASH,2027-01-04,1,any,0,2027-01-03
    """
  expect_refusal(
    customers,
    "customers:3: the end date is before the start",
    rain: "soon\n",
    options: "--from 2027-01-04 --to 2027-01-04 --day-limit 60",
  )
}

test "a row with too many cells is reported before a later missing quote" {
  customers = """
    name,start,weeks,access
    Ash,2027-01-04,1,any

    Birch,2027-01-04,1,mon,thu
    "Cedar,2027-01-04,1,any
    """
  expect_refusal(customers, "customers:4: a row has a different number of cells than the header")
}

test "the first bad line of the rain file is reported, without its comment" {
  expect_refusal(
    ann,
    `rain:4: expected a date such as 2027-01-04, but found "2027-02-29"`,
    rain: "# January\n2027-01-04\n\n2027-02-29  # sleet\nsoon\n",
  )
}
