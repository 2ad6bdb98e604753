#!/bin/sh
# Runs the built program, $PROGRAM, on a long list of customers and on the longest period.
set -eu
. "$(dirname "$0")/helpers.sh"

# 20,000 weekly customers for 52 weeks. Half can only be visited on Mondays, and one Monday is wet.
awk 'BEGIN {
  print "name,start,weeks,access"
  for (i = 0; i < 20000; i++) print "Customer " i ",2027-01-04,1," (i % 2 ? "mon" : "any")
}' > customers
echo 2027-03-01 > rain
"$PROGRAM" customers rain --from 2027-01-04 --to 2028-01-02 > out
expect_count '^  Customer' 1040000
expect_count 'moved from Mon 2027-03-01 (rain)$' 10000
expect_count 'no suitable day before Mon 2027-03-08$' 10000

# The whole calendar, with the shortest cycle, and the longest for a property that's never open on
# a working day.
cat > customers <<'END'
name,start,weeks,access
Weekly,0000-01-03,1,any
Never,9999-12-26,521775,sun
END
"$PROGRAM" customers rain --from 0000-01-01 --to 9999-12-31 > out
expect_count '^... [0-9]' 3652425
expect_count '^  Weekly' 521775
expect_count '^  Never - due Sun 9999-12-26 (day off), no suitable day before Sun 19999-12-26$' 1

# The first and the last dates that can be an end date.
cat > customers <<'END'
name,start,weeks,access,end
First,0000-01-01,1,any,0000-01-01
Weekly,0000-01-03,1,any,9999-12-31
Last,9999-12-26,521775,sun,9999-12-31
END
"$PROGRAM" customers rain --from 0000-01-01 --to 9999-12-31 > out
expect_count '^  First' 1
expect_count '^  First - due Sat 0000-01-01 (day off), no suitable day before Sun 0000-01-02$' 1
expect_count '^  Weekly' 521775
expect_count '^  Last - due Sun 9999-12-26 (day off), no suitable day before Sat 10000-01-01$' 1
