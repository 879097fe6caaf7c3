# geofence

Describe zones with circles and polygons, run them against the fixes from tracking collars, and get
each animal's visits to each zone.

Build it with `stet build`, which writes `tmp/main`. Then:

    $ tmp/main examples/meadow.zones examples/fixes.csv
    animal  zone      first                 last                  duration  fixes
    elk-7   grazing   2026-05-01T06:00:00Z  2026-05-01T07:00:00Z    1h0m0s      2
    elk-7   grazing   2026-05-01T09:00:00Z  2026-05-01T11:00:00Z    2h0m0s      2
    elk-7   grazing   2026-05-01T17:00:00Z  2026-05-01T17:30:00Z     30m0s      2
    elk-7   watering  2026-05-01T11:00:00Z  2026-05-01T11:00:00Z        0s      1
    elk-7   watering  2026-05-01T17:00:00Z  2026-05-01T17:00:00Z        0s      1
    wolf-2  watering  2026-05-01T06:15:00Z  2026-05-01T06:45:00Z     30m0s      2

Rows are in order of animal, then of the script's zones, then of time, and times are in UTC. `--csv`
prints CSV, with durations in seconds. Give `-` for the fixes to read them from standard input.

It exits with 1 for a mistake in the script or the fixes, which it names by line, with 2 for a wrong
argument or a file that can't be read, and with 3 if the report couldn't be written.

## Estimating how long a visit lasted

A duration runs from a visit's first fix to its last, so it falls short. `--estimate` adds a column
that puts each crossing halfway between the fix outside the zone and the fix inside. It holds the
duration, plus half the time since the animal's fix just before the visit, plus half the time until
its fix just after. So an animal that's outside at 05:00, inside at 06:00 and 07:00, and outside at
07:30 gets 1h + 30m + 15m, or `1h45m0s`.

Nothing is added on a side where there's nothing to go by:
- before an animal's first fix, or after its last
- across a silence that's longer than `max_gap`, since an outage never counts as time in a zone

Only the animal's own real fixes count, and each zone is worked out by itself. The total is rounded
down to the microsecond, once. With `--csv`, the column is `estimated_seconds`.

    $ tmp/main --estimate examples/meadow.zones examples/fixes.csv
    animal  zone      first                 last                  duration  fixes  estimate
    elk-7   grazing   2026-05-01T06:00:00Z  2026-05-01T07:00:00Z    1h0m0s      2   1h30m0s
    elk-7   grazing   2026-05-01T09:00:00Z  2026-05-01T11:00:00Z    2h0m0s      2   2h30m0s
    elk-7   grazing   2026-05-01T17:00:00Z  2026-05-01T17:30:00Z     30m0s      2     30m0s
    elk-7   watering  2026-05-01T11:00:00Z  2026-05-01T11:00:00Z        0s      1    1h0m0s
    elk-7   watering  2026-05-01T17:00:00Z  2026-05-01T17:00:00Z        0s      1     15m0s
    wolf-2  watering  2026-05-01T06:15:00Z  2026-05-01T06:45:00Z     30m0s      2     45m0s

Here `max_gap` is 2h, and the elk's collar is silent from 11:00 to 17:00. So its watering visit at
11:00 gets half of the two hours since 09:00, and none of the six that follow.

## The script

    # A collar that's silent for longer than this ends the visit.
    max_gap = 2h

    shape meadow = polygon((0, 0), (400, 0), (400, 300), (150, 380), (0, 300))
    shape den    = circle((100, 100), 50)

    zone grazing = meadow minus den
    zone pasture = meadow minus (den minus circle((100, 100), 10))

| Write | For |
|-|-|
| `max_gap = 1h30m` | The longest silence within a visit, in the units below. Every script sets it, once. |
| `shape NAME = …` | A building block, which isn't reported. |
| `zone NAME = …` | A zone to report. It can be a building block too. |
| `circle((x, y), radius)` | A circle, with its boundary. |
| `polygon((x, y), (x, y), (x, y), …)` | A polygon, with its boundary. The last corner joins the first. |
| `a union b` | What's in either. |
| `a intersect b` | What's in both. |
| `a minus b` | What's in `a` and not in `b`. So the edge of the den, above, isn't grazing. |

An operator can repeat, from left to right, as in `a minus b minus c`. To mix operators, use
parentheses. A name has letters, digits and underscores, and is defined before it's used. Lines may
break between any two tokens, and `#` starts a comment.

`max_gap` takes these units, from largest to smallest and with no spaces, as in `1d12h` or `1.5d`.

| Unit | Also written | Length |
|-|-|-|
| `y` | | 365 days |
| `w` | `week`, `weeks` | 7 days |
| `d` | `day`, `days` | 24 hours |
| `h` | `hr`, `hrs`, `hour`, `hours` | 60 minutes |
| `m` | `min`, `mins`, `minute`, `minutes` | 60 seconds |
| `s` | `sec`, `secs`, `second`, `seconds` | a second |
| `ms` | `msec` | a thousandth of a second |
| `us` | `usec` | a millionth of a second |
| `ns` | | a billionth of a second |

So `m` is a minute, and there's no unit for months. ISO 8601 works too, as in `P1DT1H30M`. The total
is rounded down to the microsecond.

A polygon that crosses or touches itself is rejected before any fixes are read:

    $ echo 'zone tie = polygon((0, 0), (9, 9), (9, 0), (0, 9))' > tmp/tie.zones
    $ tmp/main tmp/tie.zones examples/fixes.csv
    geofence: tmp/tie.zones:1:19: this polygon crosses or touches itself, where these edges meet:
      the edge from (0, 0) to (9, 9), which starts at line 1, column 20
      the edge from (9, 0) to (0, 9), which starts at line 1, column 36

## The fixes

    animal,time,x,y
    elk-7,2026-05-01T06:00:00Z,0,120
    elk-7,2026-05-01 09:00:00+02:00,40.25,180

This is CSV in UTF-8. The header names those four columns, in any order, and others are ignored. The
rows can be in any order too. A row whose cells are all empty or only spaces, such as `,,,`, is blank,
and is ignored, even before the header or over several lines. An exact repeat of a fix counts once, but
two positions of an animal at one instant stop the run if they differ at all.

A time may leave out its seconds. It has to end in `Z` or its offset from UTC, unless you give
`--offset`. It has up to 6 decimal places, not counting zeros at the end. A finer time or a leap second
is refused, even in a failed fix, and never rounded.

An ignored column and its heading may have bytes that aren't UTF-8, as in an export that was saved in
Windows-1252. In an animal, a time, an `x` or a `y`, such bytes stop the run.

Coordinates, here and in the script, are in any one flat unit, such as UTM meters. They run from
minus a billion to a billion, with up to 20 decimal places in a fix and 9 in the script. A finer one
is refused, and never rounded. Zeros at the end don't count. A number may have an exponent of up to
three digits, as in `5e+05`.

**Two mistakes get no message, so check for them yourself:**
- A last row with no line ending is accepted. So a download that was cut off within its last number
  is misread: a `y` of 45 becomes 4.
- Names that only look alike are different animals, such as `Elk` and `elk`, or an `é` that's typed
  as one character and as two. Each gets only its own fixes, so a visit can be split, or can miss a
  fix outside the zone.

### Stray quotes

A quoted cell may have line breaks. But two stray quotes, such as ditto marks, look just like one, and
would make one row of several. So a row or header that runs over several lines is refused, at its
first line, if two or more of them each have enough commas for a whole row: at least the header's
number of cells, less one. Every comma counts, quoted or not. Write a ditto mark as `""""`.

The rule has these limits:
- A real note is refused too, if it leaves that many commas on two lines. Put it on one line.
- It only protects whole rows. A line that's short of cells can still be swallowed with no message,
  and so can a fix that's joined only to such lines, as where a stray quote meets a real note of
  several lines.
- A line ends at LF or CR LF, and nothing else.
- A header can gain cells from a row that it swallows, and so pass. Therefore a header whose first
  line names all four columns is also refused if a later line has enough commas for the first line's
  cells, and a date such as `2026-05-01` at its start or after a comma. If that date is mistyped, the
  row can still be hidden.

### Reading an export

`examples/export.csv` is a download as it came, which begins:

    event-id,timestamp,individual-local-identifier,utm-easting,utm-northing,x
    1,2026-05-01 06:00:20.000,elk-7,511945.50401883994,4869965.122348435,0.2
    2,2026-05-01 07:00:47.000,elk-7,,,0.1

To read it:

    $ tmp/main --animal individual-local-identifier --time timestamp \
        --x utm-easting --y utm-northing --offset Z --skip-failed \
        examples/study.zones examples/export.csv
    animal  zone  first                 last                  duration  fixes
    elk-7   den   2026-05-01T06:00:20Z  2026-05-01T08:00:05Z  1h59m45s      2
    geofence: elk-7: 2 of 5 rows had no position

| Option | What it does |
|-|-|
| `--animal NAME`, `--time NAME`, `--x NAME`, `--y NAME` | Each reads that column in place of the usual one. |
| `--offset Z`, `--offset -07:00` | Gives the offset from UTC of every time that has none of its own. It's one fixed offset, which doesn't follow daylight saving. |
| `--skip-failed` | Takes a row whose x and y are each empty or `NA` for a failed fix, in place of refusing it. |

A failed fix is silence: it neither ends a visit nor counts in one, and `max_gap` is measured between
the real fixes on either side. After the report, standard error gets a line for each animal that has
failed fixes. Both of its numbers include repeated rows.

### Speed

Five million fixes take 2 to 4 seconds and 300 to 400 MB, against 2,000 small zones, their union, or a
smooth polygon of 20,000 corners, whichever way it runs. Memory grows with the fixes and the visits,
and not with the fixes times the zones.

Two things are slower. If each fix is far from the animal's last, a million take 5 seconds against
those 2,000 zones. Against a polygon of 5,000 long spikes, a million take 8. Checking a smooth outline
takes a second for 200,000 corners, and 25 for a million.

## What's proved, and what's tested

Each point below is proved for all inputs, and then says where its proof stops. Three things are only
tested throughout:
- that a sound script and sound fixes always get a report, and aren't refused
- that damaged input doesn't crash the program
- that each option sets what it says, and that messages have the right words, numbers and lines

**The script**
- A coordinate or a radius has exactly the value that Stet's decimal reader gives its text, or is
  refused. It's never rounded. What that reader makes of each spelling, such as `5e+05`, is only
  tested here.
- A point has its written `x` and `y`, and a circle its written center and radius.
- The outline that's checked and used is the one through the corners that were read, in their order,
  less only the edges of no length. Stepping over the commas between corners is only tested.
- That outline makes a polygon just when it has three or more edges and no two meet, apart from
  neighbors at their shared corner. Otherwise the two edges that are picked out really do meet.
- A rejected polygon stops the script, and the fixes aren't read until the script has been accepted.
- `max_gap` is the length that's written, rounded down to the microsecond. Which spellings of it are
  accepted is only tested.

**The zones**
- Whether a point of up to 20 decimal places is in a circle or a polygon is worked out with no
  rounding or overflow, and a point on the boundary is inside. Off the boundary, a polygon follows
  the even-odd rule.
- Skipping the shapes and edges that are far from a fix never changes whether it's in a zone.
- Union, intersection and subtraction have their exact meaning at any depth. A point on the edge of a
  subtracted shape is outside the result. That each zone is put together as your script says, from
  the right shapes and operators in the right order, is only tested.

**The fixes**

These start from the rows of cells that Stet's CSV reader gives. That every line of the file gets to
it, that it splits them rightly, and that the spaces around a cell are dropped are only tested. It's
also only tested that bytes that aren't UTF-8 stop the run in just the four columns that are used.
- A row's animal, time and position come from the columns that have the names asked for, each of which
  is in the header just once. How names match is only tested.
- Every row after the header that isn't blank is used, is counted as failed, or stops the run. Telling
  that a row is blank is only tested.
- A row is accepted just when all of these hold:
  - It has as many cells as the header.
  - It isn't refused for stray quotes, which a row of one line never is. Counting the commas on each
    line, and that this stops a fix from being lost, are only tested.
  - Its animal, time, `x` and `y` are UTF-8.
  - Its animal and time can be read. Which names are allowed is only tested.
  - Both coordinates can be read, or it's a failed fix and those are being skipped.
- A coordinate is used exactly as it's written, or is refused. That's proved for up to 9 decimal
  places, where it's read just as a script's is. For 10 to 20 places, that it's accepted and gets its
  exact value is only tested.
- A time is refused if it has any digit but zero past the sixth decimal place, or is a leap second.
  Any other that's written in full means what it says, whatever `--offset` is. Nothing is ever added to
  a time but zero seconds and that offset. That the shortened forms are accepted is only tested.
- Each real fix reaches its own animal's track, in order of time. None is lost, apart from exact
  repeats, and none is made up, so a failed fix is in no track. An animal that's in two places at
  once stops the run.
- Putting the rows in another order, repeating one, or deleting the failed ones changes neither the
  report's rows nor whether an animal is found in two places at once. Which mistake is named may change.
- Each animal that has failed fixes gets one count, in order of their names, with the right two
  numbers. Printing the counts is only tested.

**The report**
- An animal's visits to a zone are its unbroken runs of fixes inside it, cut just where a silence is
  longer than `max_gap`. Each fix that's inside is in exactly one visit.
- There's one row for each visit, in the order given above, with its animal, its zone, its first and
  last times and its count. Between those times, the animal is never seen outside the zone, and is
  never silent for longer than `max_gap`.
- A row's estimate is exactly what's described above, and is never less than its duration. The time
  that it counts includes no fix outside the zone, and no part of a silence longer than `max_gap`. No
  time is counted in two of an animal's visits to one zone.
- The table and the CSV are each given those values, and the exact duration, as the row's cells.
  `--estimate` adds the estimate as a last cell, and changes no row or other cell. The headings,
  padding and quoting, showing times in UTC, and dropping zeros from the CSV's seconds are only tested.
- Once the arguments are accepted, exit code 0 means that standard output is that report and nothing
  else, in the layout that was asked for. If the script or the fixes are refused, no report is printed
  and the code isn't 0. The choice of 1, 2 or 3 is only tested.

The main test compares the table and the CSV with a slow model, `src/model.tests`, both directly and
through the command, with estimates and without. It generates convex and concave shapes, anywhere on
the map, and unsorted fixes from a microsecond to months apart, in several offsets from UTC. The model
also writes its fixes as an export, with other headings, shortened times, failed fixes and blank rows,
which has to give the same report. Another test checks the even-odd rule against the angle that an
outline turns through, and `test/large.sh` runs a million fixes, both plain and as an export.
Speed and memory are only tested: `test/many_zones.sh` and `test/river.sh` compare the times of several
layouts, and a test in `src/visits.tests` limits the memory.
