#!/bin/sh
# Runs a million fixes, newest first, against a polygon with 20,003 corners.
set -eu

# A saw, whose teeth reach x = 0.3 at each odd y, and whose notches reach x = 0.1 at each even y.
saw() {
  awk -v last_notch="$1" 'BEGIN {
    print "max_gap = 1m"
    print "zone saw = polygon("
    for (y = 0; y <= 20000; y++) printf "(%s, %d),\n", y == 19998 ? last_notch : y % 2 ? 0.3 : 0.1, y
    print "(0, 20000), (0, 0))"
  }'
}

# Each of 1,000 animals has 1,000 fixes, a minute apart. All are exactly on a slanted edge, except
# for the one at 08:20, which is a billionth outside.
awk 'BEGIN {
  print "animal,time,x,y"
  for (minute = 999; minute >= 0; minute--)
    for (animal = 0; animal < 1000; animal++)
      printf "elk-%03d,2026-05-01T%02d:%02d:00Z,%s,%d.5\n", animal, minute / 60, minute % 60,
        minute == 500 ? "0.200000001" : "0.2", (animal * 37 + minute * 101) % 20000
}' > fixes

awk 'BEGIN {
  print "animal,zone,first,last,seconds,fixes"
  for (animal = 0; animal < 1000; animal++) {
    printf "elk-%03d,saw,2026-05-01T00:00:00Z,2026-05-01T08:19:00Z,29940,500\n", animal
    printf "elk-%03d,saw,2026-05-01T08:21:00Z,2026-05-01T16:39:00Z,29880,499\n", animal
  }
}' > expected

saw 0.1 > zones
"$PROGRAM" --csv zones fixes > out
cmp expected out

# The table has the same visits.
"$PROGRAM" zones fixes > out
sed 's/,seconds,/,duration,/; s/,29940,/,8h19m0s,/; s/,29880,/,8h18m0s,/' expected > expected_cells
tr -s ' ' , < out | cmp expected_cells -

# Each visit's estimate gains half of the minute next to 08:20, and nothing at its other end.
"$PROGRAM" --csv --estimate zones fixes > out
sed 's/,fixes$/&,estimated_seconds/; s/,500$/&,29970/; s/,499$/&,29910/' expected | cmp - out

# An export of those fixes has the same visits, though the one at 08:20 is outside by only its
# twentieth place. Each fix is followed by a failed one and a blank row.
awk -F, 'NR == 1 { print "tag,taken,east,north"; next } {
  taken = substr($2, 1, 10) " " substr($2, 12, 5)
  printf "%s,%s,%s,%s\n", $1, taken, $3 == "0.2" ? $3 : "0.20000000000000000001", $4
  printf "%s,%s:30,NA,\n,,,\n", $1, taken
}' fixes > export
"$PROGRAM" --csv --animal tag --time taken --x east --y north --offset Z --skip-failed \
  zones export > out 2> err
cmp expected out
awk 'BEGIN {
  for (animal = 0; animal < 1000; animal++)
    printf "geofence: elk-%03d: 1000 of 2000 rows had no position\n", animal
}' | cmp - err

# One notch that cuts a billionth through the spine is found.
saw -0.000000001 > zones
code=0
"$PROGRAM" zones fixes > out 2> err || code=$?
[ "$code" = 1 ]
grep -qF 'the edge from (0.3, 19997) to (-0.000000001, 19998), which starts at line 20000' err
