# Reviews

## 2027-01-06, of eb648b7

One bug was found, in reading the header. None was found in the plan or the printed calendar.

### Bug: a no-break space beside the heading `end` drops every end date, without a word

The input has a no-break space (U+00A0) after `end`, as a heading pasted from a web page or an
email can. It can't be seen in a spreadsheet.

    printf 'name,start,weeks,access,end\302\240\nAsh,2027-01-04,1,any,2027-01-11\n' > customers.csv
    : > rain.txt
    tmp/main customers.csv rain.txt --from 2027-01-18 --to 2027-01-18

**The right answer** is `Mon 2027-01-18: no visits`, or else a refusal of line 1. Ash left on the
11th, nobody may be on a round after their end date (NOTES.md, rule 10), and a mistake in a file is
never skipped (rule 7). An ordinary space there is passed over, and so is a no-break space around a
customer's cell. After the heading `name`, it gets the file refused.

**The program** exits with 0, gives no warning, and sends the cleaner to Ash:

    Mon 2027-01-18
      Ash

The same happens with that space before the heading, or with U+3000 or U+200B after it. A cell that
isn't a date is then accepted too, and so is a second column headed `end`.

### For the owner to decide

These are as README.md and NOTES.md describe, but could hurt a user.

- **A near miss for the heading is ignored.** With a column headed `end date` or `ends`, leavers
  stay on the round for ever, with no warning. Should such a heading be refused?
- **An end date can withdraw a promised visit unnoticed** (NOTES.md's first question). Ash is due on
  Fri 2027-01-08, which is wet, and the calendar for the 4th to the 10th says that the visit moves
  to Mon the 11th. Ash is then given an end of the 10th. A calendar from the 11th doesn't mention
  Ash, and the visit only shows as missed if the earlier week is printed again.
- **A leaver can be missed although there was room for everyone** (NOTES.md's second question). Ash
  (every 4 weeks, ending 2027-01-05) and Birch (weekly) take 60 minutes each, and are both due on
  a wet 2027-01-04. With `--day-limit 60`, Birch gets the 5th, Ash is missed, and the 6th is empty.

The other gaps that README.md warns of behave as it says, and the owner has already settled them: a
date in a comment, names that look alike, a repeated option, a cell of several lines, and a cycle of
centuries (82 seconds for one such job among 2,000 customers, and 0.3 with an end date).

### What was tried

- 8,000 random cases against a separate model, written for this review, and the whole output matched
  in each. They mixed end dates, limits, ties, heavy rain, working days, leap years, columns in any
  order, quoting, CR LF, a byte-order mark and repeated wet dates.
- Odd headings, names, access lists and dates, and end dates at both ends of the years 0 to 9999.
- Files that were empty, cut short, doubled, swapped, linked, piped or not UTF-8, and an output that
  was full or closed. A file that's cut just before its last end date reads as one with a blank
  there, which no program could tell.
- Size. With a limit and twenty years behind them, a week takes 0.3 seconds for 2,000 customers and
  3 for 20,000. Only unlikely input was slow: a week in the year 9999 for those 2,000 (66 seconds),
  and with no limit, 1,000 customers with the longest cycle and no access on a working day (19).
