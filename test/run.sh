#!/bin/sh
# Tests the output and exit codes of the built program, $PROGRAM. It runs in an empty folder.
set -eu

# Runs a command, saves what it prints in the files out and err, and checks its exit code.
expect_exit() {
  expected_code=$1
  shift
  code=0
  "$@" > out 2> err || code=$?
  if [ "$code" != "$expected_code" ]; then
    echo "$*: expected exit code $expected_code, but got $code: $(cat err)"
    exit 1
  fi
}

expect_text() {
  grep -qF -- "$2" "$1" || { echo "expected '$2' in $1, but got: $(cat "$1")"; exit 1; }
}

echo 'max_gap = 1h  zone den = circle((0, 0), 5)' > zones
cat > fixes <<END
animal,time,x,y
fox,2026-05-01T06:00:00Z,3,4
fox,2026-05-01T07:00:00Z,0,0
END
cat > expected <<END
animal  zone  first                 last                  duration  fixes
fox     den   2026-05-01T06:00:00Z  2026-05-01T07:00:00Z    1h0m0s      2
END
expect_exit 0 "$PROGRAM" zones fixes
diff expected out

cat fixes | expect_exit 0 "$PROGRAM" zones -
diff expected out

# The counts of failed fixes follow the report, even when both go to one place.
{ cat fixes; echo 'fox,2026-05-01T06:30:00Z,NA,NA'; } > export
"$PROGRAM" --skip-failed zones export > both 2>&1
{ cat expected; echo 'geofence: fox: 1 of 3 rows had no position'; } | diff - both

# Nothing writes to this pipe, so the program would hang if it tried to read the fixes.
mkfifo silent
echo 'max_gap = 1h  zone tie = polygon((0, 0), (9, 9), (9, 0), (0, 9))' > tie
expect_exit 1 timeout 60 "$PROGRAM" tie silent
expect_text err 'the edge from (9, 0) to (0, 9)'

expect_exit 2 "$PROGRAM" zones missing
expect_text err 'no such file or folder'

if [ -w /dev/full ]; then
  expect_exit 3 sh -c '"$PROGRAM" zones fixes > /dev/full'
  expect_exit 3 sh -c '"$PROGRAM" --skip-failed zones export > /dev/full'
  if grep 'had no position' err; then exit 1; fi
fi

expect_exit 0 "$PROGRAM" --help
expect_text out usage
