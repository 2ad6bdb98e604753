// rounds CUSTOMERS RAIN --from DATE --to DATE [--work-days DAYS] [--day-limit MINUTES]
import cli
import io
import system
import time
import ./customer_file
import ./days
import ./input
import ./report
import ./schedule { Diary, Minutes, Period }
import ./rain_file

// Prints each day's round of visits, with those that were rained off moved to a later day.
// When a customer leaves, keep their row, and put the last day you can call in a column named end.
data Options {
  customers: cli.File,              // CSV with the columns name, start, weeks and access
  rain: cli.File,                   // the dates lost to rain, one on each line
  first: time.Date,                 // the first day to print, as YYYY-MM-DD
  last: time.Date,                  // the last day to print
  work_days: WorkDays = "mon-fri",  // the weekdays that you work
  day_limit: Minutes?,              // a day's work, on past days too; needs a minutes column
} where first <= last, "--to is before --from"

Options is cli.Cli {
  customers as "CUSTOMERS",
  rain as "RAIN",
  first as "--from DATE",
  last as "--to DATE",
  work_days as "--work-days DAYS",
  day_limit as "--day-limit MINUTES"
}

type WorkDays = Text where days.parse_weekdays(it) is not none, "must be like mon-wed,fri"

type Failure = bad_input(Text) | lost_output(Text)

fn read_input<T: Owned>(file: cli.File, parse: fn(Str) -> T fails input.Mistake) -> T {
  text = io.read_text(file.path()) catch e { fail Failure.bad_input(e.unquoted()) }
  parse(text) catch e {
    fail Failure.bad_input("{file.text()}:{e.line}: {e.message}")
  }
}

fn run(options: Options) {
  // The calendar is for just what was read and asked for, so a file's mistake can't be passed over.
  claim before report.print_calendar(customers, diary, period) {
    (any customer_file.parse_customers(_, needs_minutes) returned parsed {
      identical(parsed, customers) and needs_minutes == (options.day_limit is not none)
    })
      and (any rain_file.parse_rain(_) returned parsed { identical(parsed, diary.rain) })
      and days.parse_weekdays(options.work_days) == diary.working
      and diary.limit == options.day_limit
      and period.first == options.first.day_number()
      and period.last == options.last.day_number()
  }

  // The output is one calendar and nothing else, or nothing at all if a file is refused.
  claim if succeeds {
    any report.print_calendar(customers, diary, period) returned _ {
      planned = schedule.plan(customers, diary, period)
      io.printed() == report.Calendar { planned, customers, diary, period }.text()
    }
  }

  claim if fails :bad_input(_) { io.printed() == "" }

  has_limit = options.day_limit is not none
  customers = read_input(options.customers, text => customer_file.parse_customers(text, has_limit))
  rain = read_input(options.rain, rain_file.parse_rain)
  working = days.parse_weekdays(options.work_days) else panic("WorkDays can always be parsed")
  diary = Diary { working, rain, limit: options.day_limit }
  period = Period { first: options.first.day_number(), last: options.last.day_number() }

  // with_stdout flushes what was printed, and fails if any of it was lost.
  io.with_stdout(_ => report.print_calendar(customers, diary, period)) catch e {
    fail Failure.lost_output("the output is incomplete: {e.text()}")
  }
}

// Prints the message on standard error, with any control characters escaped, and returns the code.
fn report_error(exit_code: u8, message: Str) -> u8 {
  io.report(exit_code, "rounds: {system.unquoted_line(message)}")
}

fn main() -> u8 {
  options = cli.read<Options>("rounds") catch e { return cli.report(e) }
  run(options) catch failure {
    return match failure {
      :bad_input(message) => report_error(2, message)
      :lost_output(message) => report_error(3, message)
    }
  }

  0
}
