# Notes

## Open questions
- **What if a regular date is dry, but isn't a working day or an access day?** SPEC.md only speaks of moving for rain. Here the visit moves by the same rule, and the list says why. The customer isn't refused, so that trying a shorter working week still gives a calendar. A customer with no access on any working day has every visit reported as missed.
- **Which period reports a visit that crosses its edge?** A calendar mentions each visit that's still owed on one of its days, even if it was due earlier. Otherwise a visit that was moved into next week, and rained off again, would drop out of next week's calendar without a word. So two calendars in a row can both mention a visit, but with the same files and working days only one has it on a day's round, or under the plain heading "Missed". That's the calendar that covers the day it's made, which may be a later one still, or its regular date if it's missed.
- **Do you need cells of several lines, such as addresses?** They're refused, even in an ignored column, so put such a cell on one line or leave its column out. Two stray quotes, such as ditto marks, make one cell of the rows between them, and a customer would vanish. No test of a cell's text tells the two apart every time, so allowing them means taking that risk.
- **Should a date in a rain file's comment be refused?** It's ignored, so that `# moved to 2027-01-06` is allowed. But if the file ends in a comment with no line break, `echo 2027-01-04 >> rain.txt` joins the date to that comment, and the day counts as dry without a word. Refusing such comments would catch that.
- **Are names that only look alike the same customer?** "Ann Lee" with one space, two spaces, a no-break space or an invisible character counts as different people, so a row that was entered twice like that is on the round twice. Those could be refused as repeats.
- **Should an option that's given twice be refused?** The last one counts, so `--work-days mon --work-days tue` makes Monday a day off. It could be refused, or mean both days.

## Rules that must always hold
1. No visit vanishes: each is on a day's round, or I'm told that it's moved past the period or missed.
2. No visit appears twice, and nobody is on one day's round twice.
3. I'm never sent out in the rain, on a day off, or to a property that I can't enter that day.
4. A visit stays on its regular date if it can, and otherwise moves to the earliest later day that suits. It's missed only if there's none before the next regular date.
5. Rain never shifts a customer's cycle.
6. A day's round is the same whichever period I ask for.
7. A mistake in my files is reported, and never skipped.

## Other rules
- Names that differ only in case or in the spaces around them count as the same customer, and are refused. So is a name with a control character.
- Headings may be in any case. Ignored columns may share one, but the four that are read may not.
- A blank access cell is refused, and isn't taken to mean any day.
- Weekdays may be short or full English names, in any case. A range may run over the weekend, as in `sat-mon`.
- A cycle is at most 521,775 weeks, which is the length of the calendar.
- Only the first mistake in the files is reported, and then no calendar is printed.
- If several things are in the way on a regular date, the reason shown is a day off first, then no access, then rain.
- Any of Unicode's line breaks ends a line of the rain file, and none may be in a customer's cell. The customers' rows have to end in LF or CR LF.
