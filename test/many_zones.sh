#!/bin/sh
# Runs 300,000 fixes against 2,000 small shapes, which shouldn't take much longer than against one.
set -eu
. "$(dirname "$0")/timing.sh"

# The shapes are 200 m across, and lie on a grid of 50 by 40 that covers a square of 20 km. Takes
# "circle" or "polygon", and the words that go between two shapes, where %d is the second's number.
shapes() {
  awk -v kind="$1" -v between="$2" 'BEGIN {
    printf "max_gap = 2h  zone z0 = "
    for (n = 0; n < 2000; n++) {
      if (n > 0) printf "\n" between " ", n
      x = 400 * (n * 37 % 50) + 200
      y = 500 * int(n * 37 % 2000 / 50) + 250
      if (kind == "circle") {
        printf "circle((%d, %d), 100)", x, y
        continue
      }

      printf "polygon("
      for (corner = 0; corner < 20; corner++)
        printf "(%.3f, %.3f),", x + 100 * cos(corner * 0.314159), y + 100 * sin(corner * 0.314159)
      printf ")"
    }
  }' > zones
}

# Writes the fixes of 50 animals that move up to this far each way between fixes, and prints how many
# are in a shape. None is near a rim, where a circle and a polygon differ.
wander() {
  awk -v reach="$1" 'BEGIN {
    srand(1)
    print "animal,time,x,y" > "fixes"
    for (animal = 0; animal < 50; animal++)
      for (n = 0; n < 6000; n++) {
        do {
          x = (x + 20000 - reach + int((2 * reach + 1) * rand())) % 20000
          y = (y + 20000 - reach + int((2 * reach + 1) * rand())) % 20000
          distance = sqrt((x % 400 - 200) ^ 2 + (y % 500 - 250) ^ 2)
        } while (distance > 98 && distance < 101)
        inside += distance < 100
        printf "elk-%d,2026-05-01T%02d:%02d:%02dZ,%d,%d\n",
          animal, n / 3600, n / 60 % 60, n % 60, x, y > "fixes"
      }
    print inside
  }'
}

# Takes a name for the run, and how many times as long as one circle it may take.
check() {
  taken=$(best_time zones fixes out)
  [ "$(awk -F, 'NR > 1 { fixes += $6 } END { print fixes }' out)" = "$inside" ]
  expect_within "$1" "$taken" "$2" "$one_circle"
}

inside=$(wander 65)
echo 'max_gap = 2h  zone den = circle((0, 0), 50)' > zones
one_circle=$(best_time zones fixes out)

shapes polygon 'zone z%d ='
check "a zone for each polygon" 15
shapes polygon union
check "a union of polygons" 15
shapes circle 'zone z%d ='
check "a zone for each circle" 15
shapes circle 'minus circle((0, 0), 1) zone z%d ='
check "zones of several shapes" 20

# These fixes jump all over the square.
inside=$(wander 10000)
shapes polygon 'zone z%d ='
check "scattered fixes" 100
