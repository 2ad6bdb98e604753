# Recurring Round Calendar

This command prints a window cleaner's round, the list of people to visit, for each day of a period.
Customers are on different cycles, such as every week, every four weeks or every six, and some
properties can only be entered on certain weekdays.

A rained-off visit moves to the earliest later day that *suits*, which means that it's dry, is a
working day and allows access. Its original date is shown beside it, and the customer's cycle never
shifts. If no day suits before the next regular date, the visit is reported as missed.

## Printing a calendar

The command reads two files. The first lists your customers, as example/customers.csv does:

    name,start,weeks,access
    Corner Cafe,2027-01-04,1,mon-fri
    "Mrs Okafor, 12 Elm Road",2026-12-07,4,mon thu
    Dental Surgery,2027-01-05,1,tue
    "Mr Lind, 3 Mill Lane",2026-11-27,6,any
    Library,2027-01-06,4,wed

The second lists the dates that were lost to rain, as example/rain.txt does:

    2027-01-04
    2027-01-05  # the Cafe's replacement day
    2027-01-08

In the project's folder, build the command, and give it the first and last days to print:

    stet build
    tmp/main example/customers.csv example/rain.txt --from 2027-01-04 --to 2027-01-10

It prints this calendar, with each day's stops in the order of the customers' file:

    Mon 2027-01-04: rained off
    Tue 2027-01-05: rained off
    Wed 2027-01-06
      Corner Cafe - moved from Mon 2027-01-04 (rain)
      Library
    Thu 2027-01-07
      Mrs Okafor, 12 Elm Road - moved from Mon 2027-01-04 (rain)
    Fri 2027-01-08: rained off
    Sat 2027-01-09: day off
    Sun 2027-01-10: day off

    Moved past the end of this period
      Mr Lind, 3 Mill Lane - moved from Fri 2027-01-08 (rain) to Mon 2027-01-11

    Missed
      Dental Surgery - due Tue 2027-01-05 (rain), no suitable day before Tue 2027-01-12

The working days are Monday to Friday, unless you add an option such as `--work-days tue-sat` or
`--work-days mon,wed-fri`. If you repeat an option, only the last counts. A regular date that's a
day off or has no access moves just as a wet one does.

A calendar also covers earlier visits that are still owed. A missed visit is owed until the next is
due or the customer has left, and is listed under "Missed, and was due before this period".

- **Whenever you add rain, print again from the earliest day that you added.** Next week's calendar
  may have no word of a visit that was missed for it.
- **Changed customers, working days and limits apply to past days too,** and can change what's still
  owed. The command keeps no record of the visits that you really made.

The exit code is 0 if the calendar was printed, even with missed visits, 2 for a mistake in the
command or a file, and 3 if the calendar couldn't be written. If a reader such as `head` stops
early, the command ends quietly with 141.

## The files

Both files are UTF-8 text, and dates are written as YYYY-MM-DD.

The customers' file is CSV with a header row. These columns may be in any order, and others are
ignored. Spaces and invisible characters around a heading are passed over.

| Column | What it holds |
|-|-|
| name | The name to print. No two may be the same, so add an address to tell them apart. |
| start | The first regular date. |
| weeks | The cycle in whole weeks, such as 4 for every four weeks. |
| access | `any`, or the weekdays when the property can be entered, as in `mon-wed fri`. |
| minutes | A visit's length, from 1 to 1440 whole minutes. It's ignored without `--day-limit`. |
| end | The last day on which you can call, from the start on. It may be blank or left out. |

- **No cell may have a line break,** even inside quotes or in an ignored column, since two stray
  quotes could otherwise hide a customer. Put an address on one line.
- **Names that only look alike are different customers.** "Ann Lee" with one space, two spaces or a
  no-break space is three people. Accents tell names apart too, even where capitals leave them off.
- **Case doesn't tell names apart, and `i`, `I`, `ı` and `İ` are one letter,** so `Kır` and `Kir`
  each need an address. Names are printed as you wrote them.

The rain file has one date on each line, in any order, and may be empty. A `#` starts a comment.

- **Keep old dates in the file,** since a date that isn't listed counts as dry.
- **A date in a comment is ignored.** If the file ends in a comment with no line break,
  `echo 2027-01-04 >> rain.txt` joins the date to that comment.

## When a customer leaves

**Keep their row, and give it an `end` date.** Deleting it would take them out of your old calendars
too, and with a day limit could change what you owe to other people. The row is still checked, and
its name can't be used again.

No visit falls due after the end date and no later day suits, so a last visit that can't be made by
then is missed. A calendar that starts after that date doesn't mention the customer.

**The heading has to be `end`.** Without that column, the file is refused if a heading has `end`,
`ends` or `enddate` as a word, in any case. A word is a run of the letters a to z, so `End Date` and
`end_date` are refused, and `weekend` isn't. **Any other heading, such as `leaving`, is ignored
without a warning,** and then nobody has an end date.

## Limiting a day's work

Add `--day-limit MINUTES`, a whole number from 1 to 1440, and give each customer their `minutes`.
Whatever period you ask for, the days are filled in order from the earliest start, by four rules:

1. A visit whose regular date suits stays there, even if the day goes over the limit.
2. Any other visit waits. After a day's regular visits are counted, the waiting visits that it suits
   are tried in turn. The soonest next regular date goes first, then the earlier original date, and
   then the order of the file. An end date doesn't change a turn, so a leaver's last visit can be
   missed while someone who could have waited goes first.
3. A visit is put on the day if the total would then be at most the limit. Otherwise it goes on
   waiting, and those after it are still tried. One that's longer than the limit can't be moved.
4. A visit that's still waiting when the next falls due, or after the end date, is missed.

A day with visits then shows its total and any excess, as in `400 of 360 minutes, 40 over`. A visit
that was ever tried and didn't fit has a reason such as `(rain, then no room)`.

A week's calendar for 2,000 customers with twenty years behind them takes about 0.2 seconds. **Give
a one-off job an end date, and not just a cycle of centuries.** If it never finds room, it's
followed to its next regular date, which for the longest cycle takes over a minute.

## What's proved

`stet prove` checks the rules below for every run that finishes. It doesn't rule out running out of
memory, and any overflow or index that isn't proved safe is checked at run time. The rules for the
visits and the calendar hold for the customers, dates and options as they were read.

**The visits** (src/schedule.stet and src/schedule_proofs.stet):

- Each visit that's owed in the period is planned exactly once, and there are no others.
- Each is on the earliest day that suits from its regular date on, or with a limit, where the four
  rules put it. It's missed only if there's no such day before the next regular date.
- None is on a day that doesn't suit or falls due after an end date, and nobody has two on one day.
- A regular date that suits always has its visit, and a day has the same visits in every period.
- Changing a wet date never changes the visits of an earlier day. Nor does adding, changing or
  removing an end date, up to and including the earliest date involved.
- Within the period, no moved visit is on a day that's over the limit, and no visit waits through a
  day that suits it and ends with room for it.

**The calendar** (src/report.stet, src/report_proofs.stet, src/main.stet and src/days.stet):

- The output is exactly what src/report_rules.stet describes, or nothing if a file is refused.
- Each visit that's owed has one line, under the right heading and in the customers' order. Original
  dates, reasons and totals are right, as are the dates and weekdays of the years 0 to 9999.
- Of two calendars that don't overlap, at most one has a given visit on a round or under the plain
  heading "Missed", if the files, working days and limit stay the same.

**The files** (src/rain_file.stet and src/customer_file.stet):

- The dates on the rain file's lines are wet, and no others are. It's refused just if a line isn't a
  date or blank, apart from its comment, and the first such line is reported.
- An accepted customers' file has as many customers as rows that aren't blank below its header, and
  no row runs over two lines. No name is empty, no two are identical, and no end is before a start.
- A row's customer has the values in its cells, and isn't changed or put out of order afterward.

## What's only tested

- Reading the options and lists of weekdays, opening the files, and splitting the rain file into
  lines are only tested.
- So are finding the customers' columns, handing each row to the code that reads it, accepting a
  good customers' file, and the line that's blamed in a bad one.
- So is refusing a heading such as `End Date`, names that differ only in case or in the kind of `i`,
  and line breaks other than LF and CR in a cell.
- So are the wording of the weekdays and of the three headings after the days, dates after the year
  9999, the exit codes, and noticing that the output couldn't be written.
- After a change of rain or of an end date, it's only tested that earlier days are worded the same.

`stet test --scripts` runs the tests. They use worked examples, and compare the command with slow,
separate models on generated inputs and on files that are damaged at every position. The scripts in
test/ run the built command on 20,000 customers and on the whole of the years 0 to 9999.
