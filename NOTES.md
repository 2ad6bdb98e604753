# Notes

## Open questions
None.

## Rules that must always hold
1. No visit vanishes: each is on a day's round, or I'm told that it's moved past the period or missed.
2. No visit appears twice, and nobody is on one day's round twice.
3. I'm never sent out in the rain, on a day off, or to a property that I can't enter that day. Such a day doesn't suit, and nor does any after the customer's end date.
4. A visit stays on its regular date if that suits, even if the day goes over my limit. Otherwise it moves to the earliest later day that suits and, if there's a limit, has room when its turn comes. It's missed only if there's none before the next regular date.
5. Neither rain nor a limit ever shifts a customer's cycle.
6. A day's round is the same whichever period I ask for.
7. A mistake in my files is reported, and never skipped.
8. No moved visit is on a day that's over the limit, and no visit waits through a day that suits it and ends with room for it.
9. Adding or removing a wet date never changes the round of an earlier day.
10. Nobody is on a day's round after their end date, and no visit falls due after it.
11. Giving a customer an end date never changes the round of that day or of any earlier one, with or without a limit.
12. Spaces and invisible characters around a heading never change the calendar.
13. A mistake in my customers' file is never blamed on a correct row.
14. A name and the same name in capitals are never both accepted.

## Other rules
- Names that differ only in case or in the spaces around them count as the same customer, and are refused. So is a name with a control character.
- Headings may be in any case. Ignored columns may share one, but those that are read may not. `minutes` is read only if there's a limit.
- If a heading is quoted, any spaces or invisible characters have to be inside the quotes. Outside them, as beside any quoted cell, they get the file refused.
- An `end` cell that holds only spaces is blank, so that customer has no end date.
- A leaver gets no priority for room, so their last visit can be missed while someone who could have waited goes first.
- A blank access cell is refused, and isn't taken to mean any day.
- Weekdays may be short or full English names, in any case. A range may run over the weekend, as in `sat-mon`.
- A cycle is at most 521,775 weeks, which is the length of the calendar.
- Minutes are written as weeks are, so `030` and `+30` mean 30, and `30.0` is refused.
- A customer with no access on any working day isn't refused, and has every visit reported as missed.
- Only the first mistake in the files is reported, and then no calendar is printed.
- A quote that isn't closed on its own line is reported on that line, whatever follows. Where a line's odd quote could also be a stray one, the message gives both readings.
- A file that isn't UTF-8 is refused as a whole, with no line, before any other mistake in it.
- If several things are in the way on a regular date, the reason shown is a day off first, then no access, then rain.
- Any of Unicode's line breaks ends a line of the rain file, and none may be in a customer's cell. The customers' rows have to end in LF or CR LF.
