#!/bin/sh
# Runs 300,000 fixes along a river of 20,002 corners, which should be as quick whichever way it runs.
set -eu
. "$(dirname "$0")/timing.sh"

# Writes the river and its fixes, with each (x, y) moved to (a x + b y, c x + d y). They're in whole
# millimeters, so that this moves no fix across a bank.
river() {
  awk -v a="$1" -v b="$2" -v c="$3" -v d="$4" '
    function at(x, y) { return sprintf("%d,%d", a * x + b * y, c * x + d * y) }
    function bank(x, north) { return "(" at(x, int(80000 * sin(x / 100000)) + north) ")," }
    BEGIN {
      print "max_gap = 2h  zone river = polygon(" > "zones"
      for (x = 0; x <= 50000000; x += 5000) print bank(x, 0) > "zones"
      for (x = 50000000; x >= 0; x -= 5000) print bank(x, 200000) > "zones"
      print ")" > "zones"

      srand(1)
      print "animal,time,x,y"
      for (animal = 0; animal < 50; animal++)
        for (n = 0; n < 6000; n++)
          printf "otter-%d,2026-05-01T%02d:%02d:%02dZ,%s\n", animal, n / 3600, n / 60 % 60, n % 60,
            at(int(50000000 * rand()), int(400000 * rand()) - 100000)
    }' > fixes
}

river 0 1 1 0
north=$(best_time zones fixes expected)
[ "$(wc -l < expected)" -gt 60000 ]

river 1 0 0 1
east=$(best_time zones fixes out)
cmp expected out
expect_within "running east" "$east" 2 "$north"
expect_within "running north" "$north" 2 "$east"

# It's turned to run west, south, northeast, northwest, and a little north of east.
for turn in "-1 0 0 -1" "0 1 -1 0" "1 -1 1 1" "-1 -1 1 -1" "12 -1 1 12"; do
  river $turn
  turned=$(best_time zones fixes out)
  cmp expected out
  expect_within "turned by $turn" "$turned" 3 "$north"
done
