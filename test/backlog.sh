#!/bin/sh
# Runs the built program, $PROGRAM, with a day limit on 2,000 customers who started 20 years ago.
set -eu
. "$(dirname "$0")/helpers.sh"

# Prints a week's calendar to the file out, and calls it $1 if that's too slow. It should take a
# second or two at most, and the rest allows for a slow or busy machine.
print_week_quickly() {
  started=$(date +%s)
  "$PROGRAM" customers rain --from 2027-01-02 --to 2027-01-08 --day-limit 360 > out
  seconds=$(($(date +%s) - started))
  [ "$seconds" -le 5 ] || { echo "$1 took $seconds seconds"; exit 1; }
}

# Everyone is due on Saturdays, so each visit waits, and there's room for only 1,800 in a week. The
# others can never be visited, and aren't due again for 10,000 years.
awk 'BEGIN {
  print "name,start,weeks,access,minutes"
  for (i = 0; i < 2000; i++) print "Customer " i ",2007-01-06,1,any,1"
  print "Too long,2027-01-04,521775,tue,361"
  for (i = 0; i < 1000; i++) print "Never open " i ",2027-01-04,521775,sun,1"
}' > customers
: > rain
print_week_quickly "a week's calendar"

expect_count ': 360 of 360 minutes$' 5
expect_count 'moved from Sat 2027-01-02 (day off)$' 360
expect_count 'moved from Sat 2027-01-02 (day off, then no room)$' 1440
expect_count '(day off, then no room), no suitable day before Sat 2027-01-09$' 200
expect_count '^  Too long - due Mon 2027-01-04 (no access, then no room)' 1
expect_count '^  Never open .* - due Mon 2027-01-04 (no access), no suitable day' 1000

# The whole calendar, with a visit that's crowded out for the longest cycle after that.
cat > customers <<'END'
name,start,weeks,access,minutes
Weekly,0000-01-03,1,any,1440
Crowded out,9999-12-26,521775,mon,1
END
"$PROGRAM" customers rain --from 0000-01-01 --to 9999-12-31 --day-limit 1440 > out
expect_count '^Mon .*: 1440 of 1440 minutes$' 521775
expect_count '^  Crowded out - due Sun 9999-12-26 (day off, then no room), .* Sun 19999-12-26$' 1

# 2,000 one-off jobs never find room, and another 2,000 customers left ten years ago. The jobs are
# only followed to their end date, and not to the end of their cycle.
awk 'BEGIN {
  print "name,start,weeks,access,minutes,end"
  print "Weekly,2007-01-01,1,any,360,"
  for (i = 0; i < 2000; i++) print "One-off " i ",2027-01-03,521775,mon,1,2027-03-31"
  for (i = 0; i < 2000; i++) print "Gone " i ",2007-01-06,1,any,1,2017-01-06"
}' > customers
print_week_quickly "a week's calendar with leavers"

expect_count '^  One-off .* (day off, then no room), no suitable day before Thu 2027-04-01$' 2000
expect_count 'Gone' 0
