# Notes

## Rules that must always hold
1. No visit vanishes or appears twice. Each is on one day's round, or I'm told that it's moved past the period or missed, and nobody is on one day's round twice.
2. I'm never sent out on a day that doesn't suit: in the rain, on a day off, to a property that I can't enter that day, or after the customer's end date. Nor does a visit fall due after that date.
3. A visit stays on its regular date if that suits, even if the day goes over my limit. Otherwise it moves to the earliest later day that suits and, if there's a limit, has room when its turn comes. It's missed only if there's none before the next regular date.
4. No moved visit is on a day that's over the limit, and no visit waits through a day that suits it and ends with room for it.
5. Neither rain nor a limit ever shifts a customer's cycle.
6. A day's round is the same whichever period I ask for.
7. With or without a limit, adding or removing a wet date never changes the round of an earlier day, and giving an end date never changes the round of that day or an earlier one.
8. A mistake in my files is never skipped, and never blamed on a correct row. The first one is reported, and then no calendar is printed.
9. Spaces and invisible characters around a heading never change the calendar.
10. Two names that differ only in case, or in the spaces around them, are never both accepted. Capitals that drop an accent make another name, so `Οδός` and `ΟΔΟΣ` are two customers.

## Other rules
- Headings may be in any case. Ignored columns may share one, but those that are read may not.
- If a heading is quoted, any spaces or invisible characters have to be inside the quotes. Outside them, as beside any quoted cell, they get the file refused.
- Spaces around a cell are passed over, so a cell that holds only spaces is blank. A row of blank cells is skipped.
- A name that's blank or has a control character is refused.
- A cycle is at most 521,775 weeks, which is the length of the calendar.
- Minutes are written as weeks are, so `030` and `+30` mean 30, and `30.0` is refused.
- Weekdays may be short or full English names, in any case. A range may run over the weekend, as in `sat-mon`.
- A blank access cell is refused, and isn't taken to mean any day.
- A customer with no access on any working day isn't refused, and has every visit reported as missed.
- If several things are in the way on a regular date, the reason shown is a day off first, then no access, then rain.
- A quote that isn't closed on its own line is reported on that line, whatever follows. Where a line's odd quote could also be a stray one, the message gives both readings.
- A file that isn't UTF-8 is refused as a whole, with no line, before any other mistake in it.
- Any of Unicode's line breaks ends a line of the rain file, and none may be in a customer's cell. The customers' rows have to end in LF or CR LF.
