# Recurring Round Calendar

Prints a window cleaner's round for each day of a period. A rained-off visit moves to the earliest
later day that's dry, is a working day and allows access, and its original date is shown beside it.
The customer's cycle never shifts. If no day suits before the next regular one, the visit is
reported as missed. With a limit on a day's work, moved visits are spread over the days with room.

## Running it

    stet build
    tmp/main example/customers.csv example/rain.txt --from 2027-01-04 --to 2027-01-10

prints

    Mon 2027-01-04: rained off
    Tue 2027-01-05: rained off
    Wed 2027-01-06
      Corner Cafe - moved from Mon 2027-01-04 (rain)
      Library
    Thu 2027-01-07
      Mrs Okafor, 12 Elm Road - moved from Mon 2027-01-04 (rain)
    Fri 2027-01-08: rained off
    Sat 2027-01-09: day off
    Sun 2027-01-10: day off

    Moved past the end of this period
      Mr Lind, 3 Mill Lane - moved from Fri 2027-01-08 (rain) to Mon 2027-01-11

    Missed
      Dental Surgery - due Tue 2027-01-05 (rain), no suitable day before Tue 2027-01-12

The period includes both dates. The working days are Monday to Friday, unless you add an option such
as `--work-days tue-sat` or `--work-days mon,wed-fri`. A day's stops are in the order of the
customers' file. A regular date that's a day off or has no access moves just as a wet one does.
Changed working days are applied to past days too, and can change what's still owed.

A calendar covers each visit that's still owed on one of its days, even if it was due earlier. A
missed visit counts as owed until the next is due or the customer's end date has passed, and an
earlier one is listed under "Missed, and was due before this period".

**Whenever you add rain, print again from the wet day,** or from the earliest if you add several. A
calendar that you printed in advance doesn't know of the rain, and next week's may have no word of a
visit that was missed for it.

The exit code is 0 if the calendar was printed, even with missed visits, 2 for a mistake in the
command or a file, and 3 if the calendar couldn't be written. A reader that stops early, such as
`head`, ends the command quietly with 141.

## When a customer leaves

**Give a leaver an end date, and keep their row.** Deleting it would take them out of your old
calendars too, and with a day limit could change what you owe to other people. Add a column headed
`end` to the customers' file, with the last day on which you can call:

    name,start,weeks,access,end
    Ash,2027-01-04,1,any,2027-01-11
    Birch,2027-01-04,1,any,

Ash is visited on the 4th and the 11th, and Birch carries on. No visit falls due after the end date,
and none is moved past it. So if the 11th is rained off, Ash's last visit is missed:

    Missed
      Ash - due Mon 2027-01-11 (rain), no suitable day before Tue 2027-01-12

A calendar that starts after the end date doesn't mention the customer. Giving an end date never
changes the round of that day or an earlier one. The row is still checked as any other, and its name
can't be used again.

**The heading has to be `end`.** If no column has it, the file is refused if a heading has `end`,
`ends` or `enddate` as a word, in any case. A word is an unbroken run of the letters a to z, so
`End Date`, `end_date` and `Contract ends` are refused, and `weekend` isn't. **Any other heading,
such as `leaving`, is ignored without a warning,** and then nobody has an end date. If there is an
`end` column, others such as `end reason` are ignored too.

## Limiting a day's work

Add `--day-limit MINUTES`, a whole number from 1 to 1440, and give the customers' file a `minutes`
column. A day *suits* a visit if it's dry, is a working day, allows access and isn't after the
customer's end date. The days are filled in date order, from the earliest start, whatever period you
ask for:

1. A visit whose regular date suits stays there, even if the day goes over the limit.
2. Any other visit waits. After a day's regular visits are counted, the waiting visits that it suits
   are tried one at a time. The one whose next regular date is soonest goes first. Ties go to the
   earlier original date, and then to the order of the customers' file. A leaver's turn is the one
   that they'd have had without an end date, so their last visit can be missed while someone who
   could have waited goes first.
3. A visit is put on the day if the total would then be at most the limit. Otherwise it goes on
   waiting, and those after it are still tried. One that's longer than the limit can't be moved.
4. A visit that's still waiting when the next falls due, or after the end date, is missed.

A day with visits shows its total and any excess, and a visit that was ever tried and didn't fit
says so:

    Wed 2027-01-06: 330 of 360 minutes
      Ash - moved from Mon 2027-01-04 (rain, then no room)
      ...
    Thu 2027-01-07: 400 of 360 minutes, 40 over

**A changed limit, like a changed customer, is applied to past days too, and can change what's still
owed.** The command keeps no record of the visits that you really made.

A week's calendar for 2,000 customers with twenty years behind them takes about 0.2 seconds. The
days after the period are filled too, at the same rate, until its visits are made or missed. So
don't give a one-off job a cycle of centuries: if it could fit on an empty day but never finds room,
it's followed to its next regular date, which for the longest cycle takes over a minute. Give such a
job an end date, and it's only followed that far.

## The files

Both are UTF-8 text, and dates are written as YYYY-MM-DD.

**Customers** is CSV with a header row. It has these columns, in any order, and others are ignored.
Spaces and invisible characters around a heading are passed over. Each customer is on one line, so
no cell may have a line break, even inside quotes.

| Column | Holds |
|-|-|
| name | What to print. No two may be the same, so add an address to tell people or properties apart. |
| start | The first regular date. |
| weeks | The cycle, in whole weeks: 1 for weekly, 4 for every four weeks. |
| access | `any`, or the weekdays when the property can be entered, as in `mon-wed fri`. |
| minutes | How long a visit takes, as a whole number from 1 to 1440. Without `--day-limit`, this column isn't needed and is ignored. |
| end | The last day on which you can call, which may be any date from the start on. It's blank for a customer who is staying, and the column may be left out. |

**Rain** has one date on each line, in any order, and may be empty. `#` starts a comment. A date
that isn't listed counts as dry, so keep old dates in the file: they decide what's still owed.

## Things to watch for

- **A cell of several lines is refused,** even in an ignored column, since two stray quotes could
  otherwise hide a customer. Put an address on one line, or leave its column out.
- **A date in a comment is ignored.** If the rain file ends in a comment with no line break,
  `echo 2027-01-04 >> rain.txt` joins the date to that comment, and the day counts as dry.
- **Names that only look alike are different customers.** "Ann Lee" with one space, two spaces or a
  no-break space is three people, each with their own visits.
- **In names, `i`, `I`, `ı` and `İ` count as one letter,** so that a Turkish name can't be entered
  again in capitals. `Kır` and `Kir` therefore need an address to tell them apart. Other accents do
  tell names apart, even where capitals leave them off, and names are printed as you wrote them.
- **The last of a repeated option counts.** `--work-days mon --work-days tue` makes Monday a day off.

## What's proved, and what's tested

The proofs cover every run that finishes. They don't rule out running out of memory, and overflow
and indexes that aren't proved safe are checked at run time. The rules for the plan and the calendar
hold for the customers and dates as they were read, and reading the files is only partly proved.

**The plan** (src/schedule.stet, src/schedule_proofs.stet, src/backlog.stet). These are proved of
the list of visits for a period, with or without a limit. A day *suits* if it's dry, is a working
day, allows access and isn't after the customer's end date.

- Each visit that's owed in the period is in it exactly once, and there are no others.
- Without a limit, each is on the earliest day that suits, from its regular date on, and is missed
  only if there's none before the next regular date.
- With a limit, each is where the four rules in "Limiting a day's work" put it, even if that's after
  the period. src/backlog_rules.stet states those rules for the proof.
- None is on a wet day, a day off or a day without access, and nobody has two on one day.
- None falls due or is made after its customer's end date, and a period that starts after that date
  has none of theirs.
- A regular date that suits always has its visit, whatever the weather did on other days.
- A day's visits are the same in every period that includes it.
- Adding or removing a wet date never changes which visits an earlier day has.
- Adding, changing or removing an end date never changes which visits a day has, up to and including
  that date, or the earlier of the two if it's changed.
- No moved visit takes place on a day of the period that's over the limit. No visit waits through a
  day of the period that suits it and ends with room for it.

After a change of rain or of an end date, it's only tested that the earlier days' lines are also
worded the same.

**The printed calendar** (src/report.stet, src/report_proofs.stet, src/main.stet). These are proved:

- The output is exactly the text that src/report_rules.stet describes, for the customers, rain,
  working days, limit and period that were read. Nothing is printed if a file is refused.
- Each visit that's owed has exactly one line, under the right day or heading, and there are no
  others. One that's moved or missed shows its original date and the reason.
- With a limit, a day's total is the sum of its visits' minutes, and a reason has ", then no room"
  just if the visit waited through a day that suited it.
- Under each heading, the customers are in the order in which they were read.
- Of calendars that don't overlap, only one has a given visit on a round or under the plain heading
  "Missed", if the files, working days and limit stay the same. It's the calendar that covers the
  day of the visit, or its regular date if it's missed.

The wording of the three headings after the days, and the exit codes, are only tested. That includes
noticing that printed text couldn't be written.

**Dates** (src/days.stet). It's proved that each date in the years 0 to 9999 has the weekday that
the standard library gives it and is printed as YYYY-MM-DD, and that weekdays go on repeating after
that. The spelling of the weekdays, and printing a later date, are only tested.

**The files** (src/input.stet). These are proved:

- The rain file is accepted just if each line is a date or is blank, apart from its comment.
  Otherwise the first bad line is reported. The dates that are listed are wet, and no others are.
- If the customers' file is accepted, there are as many customers as CSV rows that aren't blank,
  below the header, and no row runs over two lines. No two names are identical, and none is empty.
- Each customer has the name, start and weeks in their row, and access days that come from its
  access cell. No customer is added, changed or put out of order after their row is read.
- With a limit, each customer has the minutes in their cell. Without one, none are read.
- If the `end` column is found, each customer has the end date in their cell, or none if it's blank.
  No end date is before its customer's start.

Finding the columns is only tested. That includes passing over what's around a heading, and refusing
one such as `End Date`.

The rest is only tested too: opening the files, splitting the rain file into lines, handing each row
in turn to the code that reads it, reading lists of weekdays and the options, and accepting a good
customers' file. So is refusing names that differ only in case or in the kind of `i`, refusing line
breaks other than LF and CR in a cell, and the line that's given for a mistake in the customers'
file.

**The tests** use examples, compare the whole output with a separate day-by-day model on generated
inputs, and set two printed calendars side by side, with and without a limit. They damage a sample
of each file at every position, and compare what's read with a separate model. They also draw
customers' files that are good, that have other columns, or that have several slips, and check the
line that's blamed. They put each of Unicode's spaces and invisible characters around the headings,
and set each letter beside its capital. Scripts run the built program on 20,000 customers, on the
whole of the years 0 to 9999, with a limit on twenty years of 2,000 customers, with thousands of
leavers, and with an output that can't be written.
