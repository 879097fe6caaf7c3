# Reviews

## 2027-01-06, at 97315a8

I found one bug, of speed alone, and no wrong answer.

### Bug: a study with many small zones takes minutes
- **Input:** 2,000 zones, each a polygon of 20 corners that's 200 m across, scattered over a square of
  20 km. The fixes are random walks of 50 animals, every five minutes for about a year, or five
  million in all.
- **Right answer:** the same report, in seconds. A fix is near only a zone or two. The same fixes take
  5 seconds against one polygon of 10,000 corners, and a short Python script finds the same 181,735
  visits in 13 seconds.
- **What it did:** it took 166 seconds. A million fixes of one animal took 33 seconds and 2 GB.
  README.md warns of the time, but not of the memory.

### For the owner to decide
I saw each of these, with `max_gap = 2h`. README.md or NOTES.md names or allows them, so I don't count
them as bugs. All but the last two exit with 0 and no message.
1. **A file that's cut off in its last cell is misread,** and not only in a number, as README.md has
   it. A `y` of 45 becomes 4, `elk-17` becomes `elk-1` and splits that animal's visit, and `+05:30`
   becomes `+05`. Should a last row with no line ending get a warning?
2. **A slip in a name makes another animal.** With `elk` inside at 06:00 and 08:00, and `Elk` outside
   at 07:00, there's one visit of two hours. The same goes for a name with a soft hyphen, or `NA`. An
   animal with no visits is never printed, so nothing shows the slip.
3. **An estimate that got nothing on one side isn't marked.** Outside at 04:00:00, inside at 06:00:20
   and outside at 08:00:47 gives `0s`, where the ticket's formula gives two hours. So a collar whose
   interval is `max_gap` loses a side whenever it's a second late. See the open question in NOTES.md.
4. **`--offset` doesn't follow daylight saving.** Local times of 01:00 and 04:00 on the night that the
   clocks go forward are two hours apart, but count as three, and split the visit.
5. **A failed fix that's written as `0,0` is a real position,** even with `--skip-failed`, so it ends a
   visit.
6. **A real note can stop the run,** if it has several lines, a row's worth of commas and a time.
7. **A very jagged outline is slow to check.** One of 200,000 long spikes took 50 seconds, where
   README.md says a second. That's right for a smooth or slightly rough one.

### What I tried
- 2,500 random scripts and exports, against my own model in exact fractions. They had nested
  operations, crossed polygons, fixes on a boundary and 10^-20 off it, mixed offsets, repeats, failed
  fixes and estimates. All 22,606 visits and 105 rejections agreed.
- 12,000 damaged scripts and files. None crashed it, or got a report along with an error.
- Odd times, gaps, numbers and names; the years 0 and 9999; stray quotes in several columns; other
  line endings and encodings; joined files; pipes; a full disk; a million nested parentheses; and a
  union of 200,000 shapes.
- Six slips, planted in a copy, to see where the proofs stop. All the claims were still proved. They
  read a coordinate of over 9 places as a tenth of its value, refused one with an exponent, swapped
  the sides of `minus`, swapped the two counts of failed fixes, and refused a sound circle and a sound
  file. I didn't run the tests on them.

## 2027-01-06, at 3d87e67

I looked where the review above didn't, and found two bugs: a wrong answer, and a slow case.

### Bug: ditto marks in three columns lose a fix, or give its position to another animal
- **Input:** `max_gap = 2h` and `zone den = circle((0, 0), 50)`, with these fixes:

      animal,time,x,y,habitat,weather,observer
      elk,2026-05-01T06:00:00Z,0,0,forest,snow,Ann
      elk,2026-05-01T07:00:00Z,0,0,",","
      elk,2026-05-01T08:00:00Z,900,0,",","
      elk,2026-05-01T09:00:00Z,0,0,forest,rain,Ann

- **Right answer:** a refusal, as the same file gets with one or two of those columns. Or else two
  visits, from 06:00 to 07:00 and at 09:00, since the elk is outside at 08:00. See rules 5 and 9 in
  NOTES.md.
- **What it did:** it lost the fix at 08:00, and printed one visit of `3h0m0s`, with no message and
  exit code 0.
- **With those columns before `x` and `y`,** it makes up a fix. Here it reports the elk in the den at
  07:00, though the elk was never there, and leaves out the wolf's visit:

      animal,time,habitat,weather,observer,x,y
      elk,2026-05-01T06:00:00Z,forest,snow,Ann,900,0
      elk,2026-05-01T07:00:00Z,",",",900,0
      wolf,2026-05-01T08:00:00Z,",",",0,0

Both files are valid CSV, and pass the narrower test for a hidden fix that NOTES.md describes. I count
this as a bug because the same loss in one column was one (3d2a54b). It takes marks that aren't
escaped, as in a file that's typed by hand. Written as `""""`, they're read rightly.

### Bug: a long zone takes minutes if it runs from east to west
- **Input:** one polygon of 20,000 corners, for a river corridor 50 km long. Its banks are
  `y = 80 sin(x / 100)` and 200 m north of that, with a corner every 5 m. There are five million fixes
  of 50 animals, spread evenly along it, with `y` from -100 to 300.
- **Right answer:** the same report, in seconds. With x and y swapped in both the zone and the fixes,
  the program prints the same bytes in 7 seconds.
- **What it did:** it took 135 seconds. README.md warns of many polygons or a very jagged one, but this
  is a single smooth one.

### For the owner to decide
I saw each of these, and don't count them as bugs.
1. **Ditto marks in one column still hide a row whose time is mistyped,** as in `2026-05-01 6:30`. That
   row would have stopped the run. Instead the visit runs through it, with no message.
2. **Fixes in degrees, against zones in meters, give an empty report** and no message, just as if no
   animal had visited.
3. **A computed coordinate near zero can stop the run,** since `1.2345678901234567e-05` has 21 places.
4. **One byte that isn't UTF-8 stops the run, even in an ignored column,** such as the `°` of a note
   that was saved in Windows-1252.
5. **`--csv` can put a `'` inside a name,** and not only in front, as NOTES.md has it. `a;-b` becomes
   `a;'-b`, which no longer matches the name in the fixes.

### What I tried
- Every mix of ditto marks in several small grids of notes, of up to four columns, placed before, among
  and after the usual columns. Of 3,312 files, 75 lost a fix, all with three or four columns of notes.
- The places that messages name: 2,534 crossed edges, among comments, wide characters, repeated corners
  and mixed line endings, and 1,000 bad rows, after blank rows and notes of several lines. All were right.
- A file replaced or emptied while it's read, links, odd file names, closed streams, input that comes
  a few bytes at a time, the report piped back in, odd options, and odd names in both layouts.
- A million visits, animals, or rows that are reversed or repeated; a quote left open for a million
  lines; 20,000 columns; and 200,000 zones against two fixes. Each took about a second, or less.
