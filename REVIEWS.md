# Reviews

## 2027-01-06, of eb648b7

One bug was found, in reading the header. None was found in the plan or the printed calendar.

### Bug: a no-break space beside the heading `end` drops every end date, without a word

The input has a no-break space (U+00A0) after `end`, as a heading pasted from a web page or an
email can. It can't be seen in a spreadsheet.

    printf 'name,start,weeks,access,end\302\240\nAsh,2027-01-04,1,any,2027-01-11\n' > customers.csv
    : > rain.txt
    tmp/main customers.csv rain.txt --from 2027-01-18 --to 2027-01-18

**The right answer** is `Mon 2027-01-18: no visits`, or else a refusal of line 1. Ash left on the
11th, nobody may be on a round after their end date (NOTES.md, rule 10), and a mistake in a file is
never skipped (rule 7). An ordinary space there is passed over, and so is a no-break space around a
customer's cell. After the heading `name`, it gets the file refused.

**The program** exits with 0, gives no warning, and sends the cleaner to Ash:

    Mon 2027-01-18
      Ash

The same happens with that space before the heading, or with U+3000 or U+200B after it. A cell that
isn't a date is then accepted too, and so is a second column headed `end`.

### For the owner to decide

These are as README.md and NOTES.md describe, but could hurt a user.

- **A near miss for the heading is ignored.** With a column headed `end date` or `ends`, leavers
  stay on the round for ever, with no warning. Should such a heading be refused?
- **An end date can withdraw a promised visit unnoticed** (NOTES.md's first question). Ash is due on
  Fri 2027-01-08, which is wet, and the calendar for the 4th to the 10th says that the visit moves
  to Mon the 11th. Ash is then given an end of the 10th. A calendar from the 11th doesn't mention
  Ash, and the visit only shows as missed if the earlier week is printed again.
- **A leaver can be missed although there was room for everyone** (NOTES.md's second question). Ash
  (every 4 weeks, ending 2027-01-05) and Birch (weekly) take 60 minutes each, and are both due on
  a wet 2027-01-04. With `--day-limit 60`, Birch gets the 5th, Ash is missed, and the 6th is empty.

The other gaps that README.md warns of behave as it says, and the owner has already settled them: a
date in a comment, names that look alike, a repeated option, a cell of several lines, and a cycle of
centuries (82 seconds for one such job among 2,000 customers, and 0.3 with an end date).

### What was tried

- 8,000 random cases against a separate model, written for this review, and the whole output matched
  in each. They mixed end dates, limits, ties, heavy rain, working days, leap years, columns in any
  order, quoting, CR LF, a byte-order mark and repeated wet dates.
- Odd headings, names, access lists and dates, and end dates at both ends of the years 0 to 9999.
- Files that were empty, cut short, doubled, swapped, linked, piped or not UTF-8, and an output that
  was full or closed. A file that's cut just before its last end date reads as one with a blank
  there, which no program could tell.
- Size. With a limit and twenty years behind them, a week takes 0.3 seconds for 2,000 customers and
  3 for 20,000. Only unlikely input was slow: a week in the year 9999 for those 2,000 (66 seconds),
  and with no limit, 1,000 customers with the longest cycle and no access on a working day (19).

## 2027-01-06, of 7d0b674

This second review of the same code looked at the options, the line that a mistake is reported on,
names outside English, and using the command from week to week. It found two small bugs, both in
reading the customers' file. The bug above, with the heading `end`, is still there, and is worse
than either. The rain file is empty for both.

### Bug: a missing quote is reported on another customer's line, which has no mistake

Names with an address are quoted, as in example/customers.csv. Here line 2 lacks its closing quote:

    name,start,weeks,access
    "Ash, 1 Elm Road,2027-01-04,1,any
    Birch,2027-01-04,1,any
    "Cedar, 3 Oak Road",2027-01-04,1,any

    tmp/main customers.csv rain.txt --from 2027-01-04 --to 2027-01-04

**The right answer** is a refusal of line 2. Each customer is on one line (README.md), and the first
mistake is the one that's reported (NOTES.md). Without Cedar's row, the program does name line 2,
and without Ash's it accepts the file.

**The program** refuses the file, but sends the user to a row that's correct, and never names Ash's:

    rounds: customers.csv:4: there's text after a cell's closing quote

With 40 unquoted rows between the two, it names line 43.

### Bug: a Turkish name that's repeated in capitals is on the round twice

    name,start,weeks,access
    Mrs Yılmaz,2027-01-04,1,any
    MRS YILMAZ,2027-01-04,1,any

    tmp/main customers.csv rain.txt --from 2027-01-04 --to 2027-01-04

**The right answer** is a refusal of line 3. Names that differ only in case are the same customer,
and nobody is on one day's round twice (NOTES.md, the first of the other rules, and rule 2). The
capital of the dotless `ı` is `I`. `Straße` with `STRASSE`, and `Οδος` with `ΟΔΟΣ`, are refused.

**The program** exits with 0, gives no warning, and lists both:

    Mon 2027-01-04
      Mrs Yılmaz
      MRS YILMAZ

`İPEK` with `ipek` is accepted too.

### For the owner to decide

- **Changing `--work-days` can drop a promised visit unnoticed.** Ash (every 4 weeks, any access) is
  due on a wet Fri 2027-01-08, and the calendar for the 4th to the 10th moves the visit to Mon the
  11th. The cleaner then takes on Saturdays, and prints the 11th to the 17th with
  `--work-days mon-sat`. Ash isn't mentioned, since the visit now counts as made on Sat the 9th.
  Raising the limit can do the same, and README.md warns of that and of a changed customer, but not
  of changed working days. Should it, or should working days have a date from which they apply?
- **If each week is printed in advance, a missed visit may be on no calendar.** Ash is weekly from
  Mon 2027-01-04, with access on Mondays alone, and is on the round that's printed for the 4th to
  the 10th. It rains on the 4th, and that's added to the file. The calendar for the 11th to the 17th
  has no word of the missed visit, which stopped being owed on the 11th, as README.md says. It only
  shows if the earlier week is printed again. Should users be told to do that after rain?
- **A visit that's longer than the limit is missed however empty the days are.** A job of 90 minutes
  every 4 weeks, rained off with `--day-limit 60`, is missed for "no room" although there's no other
  customer. The owner asked for this, and README.md says so. It's always reported.

### What was tried

- The options: about 30 empty, misspelled, out-of-range or oddly written ones, `-` or a folder for a
  file, and all 49 ranges of weekdays, both as access and as working days. None was misread.
- The reported line, after blank lines, rows of commas, CR LF and stray quotes. Files in UTF-16 or
  Windows-1252, with semicolons, or with lone CRs between the customers, are all refused.
- Names with accents typed both ways, other alphabets, emoji, direction marks and invisible
  characters, and names that resemble the calendar's own text. A name that's only U+200B is
  accepted, and its stop looks like a blank line.
- 300 random rounds, with and without a limit and end dates, printed a week at a time with only the
  rain up to that week's end. Each day matched one calendar of all eight weeks.
- Size, with a limit. Each of these took under 3 seconds: a start year mistyped as 0027 among 2,000
  customers, 2,000 one-off jobs of 9,999 weeks, a period of 180 years, a million empty rows, 16,384
  columns, and a million lines of rain.
