# Helpers that the scripts here load. It has no #! line, so it isn't run as a test.

# Checks that $2 lines of the file out match the pattern $1.
expect_count() {
  count=$(grep -c -- "$1" out) || true
  [ "$count" = "$2" ] || { echo "expected $2 lines like '$1', but got $count"; exit 1; }
}
