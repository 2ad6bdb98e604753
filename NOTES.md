# Notes

## Open questions
- **Do you give one-off jobs a cycle of centuries?** With a limit, a visit that could fit on an empty day but never finds room is followed to its next regular date. With 2,000 customers that takes about 1.5 seconds for 9,999 weeks, and over a minute for the longest cycle, which misses your "second or two". The answer is still exact. Giving up after some years would be quick, but could report a visit as missed that your rules would place.

## Rules that must always hold
1. No visit vanishes: each is on a day's round, or I'm told that it's moved past the period or missed.
2. No visit appears twice, and nobody is on one day's round twice.
3. I'm never sent out in the rain, on a day off, or to a property that I can't enter that day.
4. A visit stays on its regular date if that suits, even if the day goes over my limit. Otherwise it moves to the earliest later day that suits and, if there's a limit, has room when its turn comes. It's missed only if there's none before the next regular date.
5. Neither rain nor a limit ever shifts a customer's cycle.
6. A day's round is the same whichever period I ask for.
7. A mistake in my files is reported, and never skipped.
8. No moved visit is on a day that's over the limit, and no visit waits through a day that suits it and ends with room for it.
9. Adding or removing a wet date never changes the round of an earlier day.

## Other rules
- Names that differ only in case or in the spaces around them count as the same customer, and are refused. So is a name with a control character.
- Headings may be in any case. Ignored columns may share one, but those that are read may not. `minutes` is read only if there's a limit.
- A blank access cell is refused, and isn't taken to mean any day.
- Weekdays may be short or full English names, in any case. A range may run over the weekend, as in `sat-mon`.
- A cycle is at most 521,775 weeks, which is the length of the calendar.
- Minutes are written as weeks are, so `030` and `+30` mean 30, and `30.0` is refused.
- A customer with no access on any working day isn't refused, and has every visit reported as missed.
- Only the first mistake in the files is reported, and then no calendar is printed.
- If several things are in the way on a regular date, the reason shown is a day off first, then no access, then rain.
- Any of Unicode's line breaks ends a line of the rain file, and none may be in a customer's cell. The customers' rows have to end in LF or CR LF.
