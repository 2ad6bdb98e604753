#!/bin/sh
# Tests the output and exit codes of the built program, $PROGRAM. It runs in an empty folder.
set -eu

# Runs a command, saves what it prints in the files out and err, and checks its exit code.
expect_exit() {
  expected_code=$1
  shift
  code=0
  "$@" > out 2> err || code=$?
  if [ "$code" != "$expected_code" ]; then
    echo "$*: expected exit code $expected_code, but got $code: $(cat err)"
    exit 1
  fi
}

expect_text() {
  grep -qF -- "$2" "$1" || { echo "expected '$2' in $1, but got: $(cat "$1")"; exit 1; }
}

example=$(dirname "$0")/../example
expect_exit 0 "$PROGRAM" "$example/customers.csv" "$example/rain.txt" \
  --from 2027-01-04 --to 2027-01-10
diff - out <<'END'
Mon 2027-01-04: rained off
Tue 2027-01-05: rained off
Wed 2027-01-06
  Corner Cafe - moved from Mon 2027-01-04 (rain)
  Library
Thu 2027-01-07
  Mrs Okafor, 12 Elm Road - moved from Mon 2027-01-04 (rain)
Fri 2027-01-08: rained off
Sat 2027-01-09: day off
Sun 2027-01-10: day off

Moved past the end of this period
  Mr Lind, 3 Mill Lane - moved from Fri 2027-01-08 (rain) to Mon 2027-01-11

Missed
  Dental Surgery - due Tue 2027-01-05 (rain), no suitable day before Tue 2027-01-12
END

expect_exit 2 "$PROGRAM" missing "$example/rain.txt" --from 2027-01-04 --to 2027-01-10
expect_text err 'no such file or folder'

expect_exit 0 "$PROGRAM" --help
expect_text out usage
