# geofence

Describe zones with circles and polygons, run them against the fixes from tracking collars, and get
each animal's visits to each zone.

Build it with `stet build`, which writes `tmp/main`. Then:

    $ tmp/main examples/meadow.zones examples/fixes.csv
    animal  zone      first                 last                  duration  fixes
    elk-7   grazing   2026-05-01T06:00:00Z  2026-05-01T07:00:00Z    1h0m0s      2
    elk-7   grazing   2026-05-01T09:00:00Z  2026-05-01T11:00:00Z    2h0m0s      2
    elk-7   grazing   2026-05-01T17:00:00Z  2026-05-01T17:30:00Z     30m0s      2
    elk-7   watering  2026-05-01T11:00:00Z  2026-05-01T11:00:00Z        0s      1
    elk-7   watering  2026-05-01T17:00:00Z  2026-05-01T17:00:00Z        0s      1
    wolf-2  watering  2026-05-01T06:15:00Z  2026-05-01T06:45:00Z     30m0s      2

Rows are in order of animal, then of the script's zones, then of time, and times are in UTC. `--csv`
prints CSV, with durations in seconds. Give `-` for the fixes to read them from standard input.

It exits with 1 for a mistake in the script or the fixes, which it names by line, with 2 for a wrong
argument or a file that can't be read, and with 3 if the report couldn't be written.

## The script

    # A collar that's silent for longer than this ends the visit.
    max_gap = 2h

    shape meadow = polygon((0, 0), (400, 0), (400, 300), (150, 380), (0, 300))
    shape den    = circle((100, 100), 50)

    zone grazing = meadow minus den
    zone pasture = meadow minus (den minus circle((100, 100), 10))

| Write | For |
|-|-|
| `max_gap = 1h30m` | The longest silence within a visit, in `s`, `m`, `h` or `d`. Every script sets it, once. |
| `shape NAME = …` | A building block, which isn't reported. |
| `zone NAME = …` | A zone to report. It can be a building block too. |
| `circle((x, y), radius)` | A circle, with its boundary. |
| `polygon((x, y), (x, y), (x, y), …)` | A polygon, with its boundary. The last corner joins the first. |
| `a union b` | What's in either. |
| `a intersect b` | What's in both. |
| `a minus b` | What's in `a` and not in `b`. So the edge of the den, above, isn't grazing. |

An operator can repeat, from left to right, as in `a minus b minus c`. To mix operators, use
parentheses. A name has letters, digits and underscores, and is defined before it's used. Lines may
break between any two tokens, and `#` starts a comment.

A polygon that crosses or touches itself is rejected before any fixes are read:

    $ echo 'zone tie = polygon((0, 0), (9, 9), (9, 0), (0, 9))' > tmp/tie.zones
    $ tmp/main tmp/tie.zones examples/fixes.csv
    geofence: tmp/tie.zones:1:19: this polygon crosses or touches itself, where these edges meet:
      the edge from (0, 0) to (9, 9), which starts at line 1, column 20
      the edge from (9, 0) to (0, 9), which starts at line 1, column 36

## The fixes

    animal,time,x,y
    elk-7,2026-05-01T06:00:00Z,0,120
    elk-7,2026-05-01 09:00:00+02:00,40.25,180

This is CSV in UTF-8. The header names those four columns, in any order, and others are ignored. The
rows can be in any order too. A time has to end in `Z` or its offset from UTC.

Coordinates, here and in the script, are in any one flat unit, such as UTM meters. They run from
minus a billion to a billion, with up to 9 decimal places. A finer one is refused, and never rounded.

Five million fixes against a polygon of 10,000 corners take about 6 seconds and 600 MB.

## What's proved, and what's tested

These are proved, for all inputs:
- Whether a point is in a circle or a polygon is worked out with no rounding or overflow, and a point
  on the boundary is inside. Off the boundary, a polygon follows the even-odd rule.
- Union, intersection and subtraction have their exact meaning at any depth. A point on the edge of a
  subtracted shape is outside the result.
- A list of three or more corners makes a polygon just when no two of its edges meet, apart from
  neighbors at their shared corner. Otherwise the two edges that are picked out really do meet.
- The fixes aren't read until the script has been accepted.
- Putting an animal's fixes in order loses none, apart from exact repeats, and makes none up.
- An animal's visits to a zone are its unbroken runs of fixes inside it, cut just where a silence is
  longer than `max_gap`. Each fix that's inside is in exactly one visit.

These are only tested: reading the script, the numbers, the times and the CSV; grouping the rows by
animal; the lines and columns in messages; and turning visits into the printed report. One test
compares whole reports with a slow model, on generated scripts and unsorted fixes. Another checks
the even-odd rule against the angle that an outline turns through.
