# Recurring Round Calendar

Prints a window cleaner's round for each day of a period. A rained-off visit moves to the earliest
later day that's dry, is a working day and allows access, and its original date is shown beside it.
The customer's cycle never shifts. If no day suits before the next regular one, the visit is
reported as missed.

## Running it

    stet build
    tmp/main example/customers.csv example/rain.txt --from 2027-01-04 --to 2027-01-10

prints

    Mon 2027-01-04: rained off
    Tue 2027-01-05: rained off
    Wed 2027-01-06
      Corner Cafe - moved from Mon 2027-01-04 (rain)
      Library
    Thu 2027-01-07
      Mrs Okafor, 12 Elm Road - moved from Mon 2027-01-04 (rain)
    Fri 2027-01-08: rained off
    Sat 2027-01-09: day off
    Sun 2027-01-10: day off

    Moved past the end of this period
      Mr Lind, 3 Mill Lane - moved from Fri 2027-01-08 (rain) to Mon 2027-01-11

    Missed
      Dental Surgery - due Tue 2027-01-05 (rain), no suitable day before Tue 2027-01-12

The period includes both dates. The working days are Monday to Friday, unless you add an option such
as `--work-days tue-sat` or `--work-days mon,wed-fri`. A day's stops are in the order of the
customers' file. A regular date that's a day off or has no access moves just as a wet one does.

A calendar covers each visit that's still owed on one of its days, even if it was due earlier. A
missed visit counts as owed until the next is due, and an earlier one is listed under "Missed, and
was due before this period".

The exit code is 0 if the calendar was printed, even with missed visits, 2 for a mistake in the
command or a file, and 3 if the output couldn't be written.

## The files

Both are UTF-8 text, and dates are written as YYYY-MM-DD.

**Customers** is CSV with a header row. It needs these columns, in any order, and others are ignored.

| Column | Holds |
|-|-|
| name | What to print. No two may be the same, so add an address to tell people or properties apart. |
| start | The first regular date. |
| weeks | The cycle, in whole weeks: 1 for weekly, 4 for every four weeks. |
| access | `any`, or the weekdays when the property can be entered, as in `mon-wed fri`. |

**Rain** has one date on each line, in any order, and may be empty. `#` starts a comment. A date
that isn't listed counts as dry, so keep old dates in the file: they decide what's still owed.

## What's proved, and what's tested

These are proved of the list of visits that's planned for a period, in src/schedule.stet:

- Each visit that's owed in the period is in it exactly once, and there are no others.
- Each is on the earliest day that suits, from its regular date on, and is missed only if there's
  none before the next regular date.
- None is on a wet day, a day off or a day without access, and nobody has two on one day.
- A regular date that suits always has its visit, whatever the weather did on other days.
- A day's visits are the same in every period that includes it.

Reading the files and options, working out a date's weekday, and turning that list into the printed
calendar are only tested. The tests use examples, compare the whole output with a separate
day-by-day model on generated inputs, and run the built program on 20,000 customers and on the whole
of the years 0 to 9999. Overflow and indexes that aren't proved safe are checked at run time.
