# geofence

geofence tells wildlife researchers when their collared animals were in the places that they study.
You describe zones in a short script, with circles and polygons, and give it a file of fixes, which
are the timestamped positions that the collars sent. It prints each animal's visits to each zone.

## A first run

The script `examples/meadow.zones` describes two zones:

    # A collar that's silent for longer than this ends the visit.
    max_gap = 2h

    # A shape is a building block, and isn't reported.
    shape meadow = polygon((0, 0), (400, 0), (400, 300), (150, 380), (0, 300))
    shape den    = circle((100, 100), 50)
    shape creek  = polygon((300, -50), (320, -50), (320, 400), (300, 400))

    # A zone is reported.
    zone grazing  = meadow minus den
    zone watering = (creek intersect meadow) union circle((500, 150), 30.5)

The file `examples/fixes.csv` has the fixes of an elk and a wolf, in the same map coordinates:

    animal,time,x,y
    elk-7,2026-05-01T06:00:00Z,0,120
    elk-7,2026-05-01T07:00:00Z,40.25,180
    elk-7,2026-05-01T08:00:00Z,130,140
    elk-7,2026-05-01T09:00:00Z,210,160
    elk-7,2026-05-01T11:00:00Z,310,150
    elk-7,2026-05-01T17:00:00Z,305,170
    elk-7,2026-05-01T17:30:00Z,250,200
    wolf-2,2026-05-01T06:15:00Z,530.5,150
    wolf-2,2026-05-01T06:45:00Z,490,140
    wolf-2,2026-05-01T07:15:00Z,310,390

Build the program with `stet build`, which writes `tmp/main`. Then give it the script and the fixes:

    $ tmp/main examples/meadow.zones examples/fixes.csv
    animal  zone      first                 last                  duration  fixes
    elk-7   grazing   2026-05-01T06:00:00Z  2026-05-01T07:00:00Z    1h0m0s      2
    elk-7   grazing   2026-05-01T09:00:00Z  2026-05-01T11:00:00Z    2h0m0s      2
    elk-7   grazing   2026-05-01T17:00:00Z  2026-05-01T17:30:00Z     30m0s      2
    elk-7   watering  2026-05-01T11:00:00Z  2026-05-01T11:00:00Z        0s      1
    elk-7   watering  2026-05-01T17:00:00Z  2026-05-01T17:00:00Z        0s      1
    wolf-2  watering  2026-05-01T06:15:00Z  2026-05-01T06:45:00Z     30m0s      2

Each row is a visit, which is an unbroken run of one animal's fixes inside one zone. The elk's first
grazing visit ends because its fix at 08:00 is on the edge of the den, which is subtracted. Its second
ends because the collar is silent from 11:00 to 17:00, which is longer than `max_gap`.

Before you rely on a report of your own, read the [limits](#limits), since some mistakes in a file get
no message.

## The script

A script sets `max_gap`, and defines one or more zones from these parts.

| Write | For |
|-|-|
| `max_gap = 1h30m` | The longest silence within a visit, in the units below. Every script sets it, once. |
| `shape NAME = …` | A building block, which isn't reported. |
| `zone NAME = …` | A zone to report. It can be a building block too. |
| `circle((x, y), radius)` | A circle, with its boundary. |
| `polygon((x, y), (x, y), (x, y), …)` | A polygon, with its boundary. The last corner joins the first. |
| `a union b` | What's in either. |
| `a intersect b` | What's in both. |
| `a minus b` | What's in `a` and not in `b`. So the edge of the den, above, isn't grazing. |

An operator can repeat, from left to right, as in `a minus b minus c`. To mix operators, use
parentheses, as in `meadow minus (den minus lick)`. A name has letters, digits and underscores, and is
defined before it's used. Lines may break between any two tokens, and `#` starts a comment.

`max_gap` takes these units, from largest to smallest and with no spaces, as in `1d12h` or `1.5d`.

| Unit | Also written | Length |
|-|-|-|
| `y` | | 365 days |
| `w` | `week`, `weeks` | 7 days |
| `d` | `day`, `days` | 24 hours |
| `h` | `hr`, `hrs`, `hour`, `hours` | 60 minutes |
| `m` | `min`, `mins`, `minute`, `minutes` | 60 seconds |
| `s` | `sec`, `secs`, `second`, `seconds` | a second |
| `ms` | `msec` | a thousandth of a second |
| `us` | `usec` | a millionth of a second |
| `ns` | | a billionth of a second |

So `m` is a minute, and there's no unit for months. ISO 8601 works too, as in `P1DT1H30M`. The total
is rounded down to the microsecond.

A polygon that crosses or touches itself is rejected before any fixes are read:

    $ echo 'zone tie = polygon((0, 0), (9, 9), (9, 0), (0, 9))' > tmp/tie.zones
    $ tmp/main tmp/tie.zones examples/fixes.csv
    geofence: tmp/tie.zones:1:19: this polygon crosses or touches itself, where these edges meet:
      the edge from (0, 0) to (9, 9), which starts at line 1, column 20
      the edge from (9, 0) to (0, 9), which starts at line 1, column 36

## The fixes

The fixes are CSV in UTF-8. Give `-` in place of the file to read them from standard input.

The header names the columns `animal`, `time`, `x` and `y`, in any order, and other columns are
ignored. An ignored column and its heading may have bytes that aren't UTF-8, as in an export that was
saved in Windows-1252. In an animal, a time, an `x` or a `y`, such bytes stop the run.

The rows can be in any order too. A row whose cells are all empty or only spaces, such as `,,,`, is
blank, and is ignored, even before the header or over several lines. An exact repeat of a fix counts
once, but two positions of an animal at one instant stop the run if they differ at all.

A time is written like `2026-05-01T06:00:00Z` or `2026-05-01 09:00+02:00`, so it may leave out its
seconds. It has to end in `Z` or its offset from UTC, unless you give `--offset`.

Coordinates, here and in the script, are in any one flat unit, such as UTM meters.

### Reading an export

`examples/export.csv` is a download as it came, which begins:

    event-id,timestamp,individual-local-identifier,utm-easting,utm-northing,x
    1,2026-05-01 06:00:20.000,elk-7,511945.50401883994,4869965.122348435,0.2
    2,2026-05-01 07:00:47.000,elk-7,,,0.1

Options say which columns to read, and how to treat its times and its rows with no position:

    $ tmp/main --animal individual-local-identifier --time timestamp \
        --x utm-easting --y utm-northing --offset Z --skip-failed \
        examples/study.zones examples/export.csv
    animal  zone  first                 last                  duration  fixes
    elk-7   den   2026-05-01T06:00:20Z  2026-05-01T08:00:05Z  1h59m45s      2
    geofence: elk-7: 2 of 5 rows had no position

| Option | What it does |
|-|-|
| `--animal NAME`, `--time NAME`, `--x NAME`, `--y NAME` | Each reads that column in place of the usual one. |
| `--offset Z`, `--offset -07:00` | Gives the offset from UTC of every time that has none of its own. |
| `--skip-failed` | Takes a row whose x and y are each empty or `NA` for a failed fix, in place of refusing it. |

A failed fix is silence: it neither ends a visit nor counts in one, and `max_gap` is measured between
the real fixes on either side. It never conflicts with a real fix, but its animal and time have to be
readable. After the report, standard error gets a line for each animal that has failed fixes. Both of
its numbers include repeated rows.

### Stray quotes

A quoted cell may have line breaks. But two stray quotes, such as ditto marks, look just like one, and
would make one row of several. So a row or header that runs over several lines is refused, at its
first line, if two or more of them each have enough commas for a whole row: at least the header's
number of cells, less one. Every comma counts, quoted or not. Write a ditto mark as `""""`.

A header can gain cells from a row that it swallows, and so pass that check. Therefore a header whose
first line names all four columns is also refused if a later line has enough commas for the first
line's cells, and a date such as `2026-05-01` at its start or after a comma.

## The report

The rows are in order of animal, then of the script's zones, then of time, and times are in UTC. A
visit's duration runs from its first fix to its last, so a visit of one fix lasts `0s`. A silence of
exactly `max_gap` doesn't end a visit. With `--csv`, the report is CSV, and durations are in seconds.

The program exits with 1 for a mistake in the script or the fixes, which it names by line, and then it
prints no report. It exits with 2 for a wrong argument or a file that can't be read, and with 3 if the
report couldn't be written.

### Estimating how long a visit lasted

An animal comes and goes between two fixes, so a duration falls short. `--estimate` adds a column
that puts each crossing halfway between the fix outside the zone and the fix inside. It holds the
duration, plus half the time since the animal's fix just before the visit, plus half the time until
its fix just after. So an animal that's outside at 05:00, inside at 06:00 and 07:00, and outside at
07:30 gets 1h + 30m + 15m, or `1h45m0s`.

Nothing is added before an animal's first fix, or after its last. Nor is anything added across a
silence that's longer than `max_gap`, since an outage never counts as time in a zone.

Only the animal's own real fixes count, and each zone is worked out by itself. The total is rounded
down to the microsecond, once. With `--csv`, the column is `estimated_seconds`.

    $ tmp/main --estimate examples/meadow.zones examples/fixes.csv
    animal  zone      first                 last                  duration  fixes  estimate
    elk-7   grazing   2026-05-01T06:00:00Z  2026-05-01T07:00:00Z    1h0m0s      2   1h30m0s
    elk-7   grazing   2026-05-01T09:00:00Z  2026-05-01T11:00:00Z    2h0m0s      2   2h30m0s
    elk-7   grazing   2026-05-01T17:00:00Z  2026-05-01T17:30:00Z     30m0s      2     30m0s
    elk-7   watering  2026-05-01T11:00:00Z  2026-05-01T11:00:00Z        0s      1    1h0m0s
    elk-7   watering  2026-05-01T17:00:00Z  2026-05-01T17:00:00Z        0s      1     15m0s
    wolf-2  watering  2026-05-01T06:15:00Z  2026-05-01T06:45:00Z     30m0s      2     45m0s

Here `max_gap` is 2h, and the elk's collar is silent from 11:00 to 17:00. So its watering visit at
11:00 gets half of the two hours since 09:00, and none of the six that follow.

## Limits

### Numbers and times
What's outside these limits is refused, and never rounded. Zeros at the end don't count as places.
- A coordinate runs from minus a billion to a billion, and a radius from zero to a billion.
- A coordinate has up to 20 decimal places in a fix. In the script, a coordinate or a radius has up
  to 9. Each may have an exponent of up to three digits, as in `5e+05`.
- A time has up to 6 decimal places, and can't be a leap second, even in a failed fix.

### Mistakes that get no message
Check for these yourself.
- A last row with no line ending is accepted, so a file that's cut off in its last cell can be
  misread. A `y` of 45 becomes 4, the name `elk-17` becomes `elk-1`, and the offset `+05:30` becomes
  `+05`.
- Names that only look alike are different animals, such as `Elk` and `elk`, or an `é` that's typed
  as one character and as two. Each gets only its own fixes, so a visit can be split, or can miss a
  fix outside the zone.
- A failed fix that's written as `0,0` is a real position, even with `--skip-failed`, so it can end a
  visit or make one.
- Nothing checks that the script and the fixes have the same unit. Fixes in degrees, against zones in
  meters, can give an empty report, just as if no animal had visited.
- `--offset` is one fixed offset, which doesn't follow daylight saving.

### The checks for stray quotes
- A real note is refused too, if it leaves a whole row's commas on two lines. Put it on one line.
- The checks only protect whole rows. A line that's short of cells can still be swallowed with no
  message, and so can a fix that's joined only to such lines, as where a stray quote meets a real note
  of several lines.
- For these checks, a line ends at LF or CR LF, and nothing else.
- A header that gains cells from a row can still hide that row, if the row's date is mistyped.

### Names in `--csv`
So that a spreadsheet won't run a name as a formula, `--csv` can put a `'` in front of it, or inside it
after a `;` or a `,`. So `=1+1` becomes `'=1+1`, and `a;-b` becomes `a;'-b`. Such a name no longer
matches the one in your fixes.

### Speed and memory
Five million fixes take 2 to 4 seconds and 300 to 400 MB, against 2,000 small zones, their union, or a
smooth polygon of 20,000 corners, whichever way it runs. Memory grows with the fixes and the visits,
and not with the fixes times the zones.

These things are slower:
- If each fix is far from the animal's last, a million take 5 seconds against those 2,000 zones.
- Against a polygon of 5,000 long spikes, a million fixes take 8 seconds.
- Checking that a smooth outline doesn't cross itself takes a second for 200,000 corners, and 25
  seconds for a million.
- A very jagged outline takes far longer to check than a smooth one. With 200,000 corners that make
  long spikes, it takes about a minute.

## What's proved

The compiler proves these for all inputs. The [next section](#whats-only-tested) says where the proofs
stop.

**The script**
- A coordinate or a radius has exactly the value that Stet's decimal reader gives its text, or is
  refused. A point has its written `x` and `y`, and a circle has its written center and radius.
- The outline that's checked and used is the one through the corners that were read, in their order,
  less only the edges of no length.
- That outline makes a polygon just when it has three or more edges and no two meet, apart from
  neighbors at their shared corner. If two edges are picked out, they really do meet.
- A rejected polygon stops the script, and the fixes aren't read until the script has been accepted.
- `max_gap` is the length that's written, rounded down to the microsecond.

**The zones**
- Whether a point of up to 20 decimal places is in a circle or a polygon is worked out with no
  rounding or overflow, and a point on the boundary is inside. Off the boundary, a point is in a
  polygon if a ray from it crosses the outline an odd number of times.
- Skipping the shapes and edges that are far from a fix never changes whether it's in a zone.
- Union, intersection and subtraction have their exact meaning at any depth. A point on the edge of a
  subtracted shape is outside the result.

**The fixes,** starting from the rows of cells that Stet's CSV reader gives
- A row's animal, time and position come from the columns that have the names asked for, each of which
  is in the header just once.
- Every row after the header that isn't blank is used, is counted as failed, or stops the run.
- Such a row is accepted just when all of these hold:
  - It has as many cells as the header.
  - It isn't refused for stray quotes, which a row of one line never is.
  - Its animal, time, `x` and `y` are UTF-8, and its animal and time can be read.
  - Both coordinates can be read, or it's a failed fix and those are being skipped.
- A coordinate of up to 9 decimal places is read just as a script's is.
- A time is refused if it has any digit but zero past the sixth decimal place, or is a leap second.
  Any other that's written in full means what it says, whatever `--offset` is. Nothing is ever added to
  a time but zero seconds and that offset.
- Each real fix reaches its own animal's track, in order of time. None is lost, apart from exact
  repeats, and none is made up, so a failed fix is in no track. An animal that's in two places at
  once stops the run.
- Putting the rows in another order, repeating one, or deleting the failed ones changes neither the
  report's rows nor whether an animal is found in two places at once. Which mistake is named may change.
- Each animal that has failed fixes gets one count, in order of their names, with the right two
  numbers.

**The report**
- An animal's visits to a zone are its unbroken runs of fixes inside it, cut just where a silence is
  longer than `max_gap`. Each fix that's inside is in exactly one visit.
- There's one row for each visit, in the order given above, with its animal, its zone, its first and
  last times and its count. Between those times, the animal is never seen outside the zone, and is
  never silent for longer than `max_gap`.
- A row's estimate is exactly what's described above, and is never less than its duration. The time
  that it counts includes no fix outside the zone, and no part of a silence longer than `max_gap`. No
  time is counted in two of an animal's visits to one zone.
- The table and the CSV are each given those values, and the exact duration, as the row's cells.
  `--estimate` adds the estimate as a last cell, and changes no row or other cell.
- Once the arguments are accepted, exit code 0 means that standard output is that report and nothing
  else, in the layout that was asked for. If the script or the fixes are refused, no report is printed
  and the code isn't 0.

## What's only tested

**Throughout,** it's only tested that:
- A sound script and sound fixes always get a report, and aren't refused.
- Damaged input doesn't crash the program.
- Each option sets what it says, and a failed run has the right one of the exit codes 1, 2 and 3.
- Messages have the right words, numbers and lines, and the counts of failed fixes are printed rightly.
- The program is quick, and its memory doesn't grow with the fixes times the zones.

**In the script,** it's only tested that:
- Each zone is put together as you wrote it, from the right shapes and operators in the right order.
- The commas between a polygon's corners are stepped over, so that every corner is read.
- Each spelling of a number, such as `5e+05`, has the right value, and the right spellings of `max_gap`
  are accepted.

**In the fixes,** it's only tested that:
- Every line of the file gets to the CSV reader, and is split into the right cells.
- The spaces around a cell are dropped, blank rows are recognized, and headings match the right names.
- The commas on each line are counted rightly, and so stray quotes don't lose a fix.
- Bytes that aren't UTF-8 stop the run in just the four columns that are used.
- The right names of animals are allowed, and the shortened forms of a time are accepted.
- A coordinate of 10 to 20 decimal places is accepted, and gets its exact value.

**In the report,** it's only tested that the headings, padding and quoting are right, that times are
shown in UTC, and that the CSV's seconds have no zeros at the end.

## Working on the program

`stet prove` checks the proofs, and `stet test --scripts` runs the tests.

`src/main.stet` is the command. `script.stet` reads the script into the shapes of `regions.stet`, and
`fix_file.stet` reads the fixes into tracks, with the help of the modules in `fix_file/`. Then
`visits.stet` finds the visits, and `report.stet` lays them out. NOTES.md has the rules that must
always hold.

A module's tests are beside it, and those that run the whole command are in `src/main.tests` and
`src/command_tests/`. All the tests of stray quotes are in `src/fix_file/run_ons.tests`.

The main test compares the table and the CSV with a slow model, `src/model.tests`, both directly and
through the command, with estimates and without. It generates convex and concave shapes, anywhere on
the map, and unsorted fixes from a microsecond to months apart, in several offsets from UTC. The model
also writes its fixes as an export, with other headings, shortened times, failed fixes and blank rows,
which has to give the same report. Another test checks the count of a ray's crossings against the angle
that an outline turns through.

`test/large.sh` runs a million fixes, both plain and as an export. `test/many_zones.sh` and
`test/river.sh` compare the times of several layouts, and a test in `src/visits.tests` limits the
memory.
