#!/bin/sh
# Tests the output and exit codes of the built program, $PROGRAM. It runs in an empty folder.
set -eu

# Runs a command, saves what it prints in the files out and err, and checks its exit code.
expect_exit() {
  expected_code=$1
  shift
  code=0
  "$@" > out 2> err || code=$?
  if [ "$code" != "$expected_code" ]; then
    echo "$*: expected exit code $expected_code, but got $code: $(cat err)"
    exit 1
  fi
}

expect_text() {
  grep -qF -- "$2" "$1" || { echo "expected '$2' in $1, but got: $(cat "$1")"; exit 1; }
}

example=$(dirname "$0")/../example
expect_exit 0 "$PROGRAM" "$example/customers.csv" "$example/rain.txt" \
  --from 2027-01-04 --to 2027-01-10
diff - out <<'END'
Mon 2027-01-04: rained off
Tue 2027-01-05: rained off
Wed 2027-01-06
  Corner Cafe - moved from Mon 2027-01-04 (rain)
  Library
Thu 2027-01-07
  Mrs Okafor, 12 Elm Road - moved from Mon 2027-01-04 (rain)
Fri 2027-01-08: rained off
Sat 2027-01-09: day off
Sun 2027-01-10: day off

Moved past the end of this period
  Mr Lind, 3 Mill Lane - moved from Fri 2027-01-08 (rain) to Mon 2027-01-11

Missed
  Dental Surgery - due Tue 2027-01-05 (rain), no suitable day before Tue 2027-01-12
END

expect_exit 2 "$PROGRAM" missing "$example/rain.txt" --from 2027-01-04 --to 2027-01-10
expect_text err 'no such file or folder'

expect_exit 0 "$PROGRAM" --help
expect_text out usage

# Prints the example's calendar up to the date $1, to whatever is open as descriptor 3.
print_until() {
  "$PROGRAM" "$example/customers.csv" "$example/rain.txt" --from 2027-01-04 --to "$1" >&3
}

# A short calendar is lost when it's flushed at the end, and a long one partway through.
for last in 2027-01-04 2127-01-04; do
  expect_exit 3 print_until "$last" 3< /dev/null  # This is only open for reading.
  expect_text err 'rounds: the output is incomplete'

  # Not every system has this device.
  if [ -c /dev/full ]; then
    expect_exit 3 print_until "$last" 3> /dev/full
    expect_text err 'rounds: the output is incomplete: "standard output": the disk is full'
  fi
done
