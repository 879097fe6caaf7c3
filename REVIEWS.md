# Reviews

## 2027-01-06, at 97315a8

I found one bug, of speed alone, and no wrong answer.

### Bug: a study with many small zones takes minutes
- **Input:** 2,000 zones, each a polygon of 20 corners that's 200 m across, scattered over a square of
  20 km. The fixes are random walks of 50 animals, every five minutes for about a year, or five
  million in all.
- **Right answer:** the same report, in seconds. A fix is near only a zone or two. The same fixes take
  5 seconds against one polygon of 10,000 corners, and a short Python script finds the same 181,735
  visits in 13 seconds.
- **What it did:** it took 166 seconds. A million fixes of one animal took 33 seconds and 2 GB.
  README.md warns of the time, but not of the memory.

### For the owner to decide
I saw each of these, with `max_gap = 2h`. README.md or NOTES.md names or allows them, so I don't count
them as bugs. All but the last two exit with 0 and no message.
1. **A file that's cut off in its last cell is misread,** and not only in a number, as README.md has
   it. A `y` of 45 becomes 4, `elk-17` becomes `elk-1` and splits that animal's visit, and `+05:30`
   becomes `+05`. Should a last row with no line ending get a warning?
2. **A slip in a name makes another animal.** With `elk` inside at 06:00 and 08:00, and `Elk` outside
   at 07:00, there's one visit of two hours. The same goes for a name with a soft hyphen, or `NA`. An
   animal with no visits is never printed, so nothing shows the slip.
3. **An estimate that got nothing on one side isn't marked.** Outside at 04:00:00, inside at 06:00:20
   and outside at 08:00:47 gives `0s`, where the ticket's formula gives two hours. So a collar whose
   interval is `max_gap` loses a side whenever it's a second late. See the open question in NOTES.md.
4. **`--offset` doesn't follow daylight saving.** Local times of 01:00 and 04:00 on the night that the
   clocks go forward are two hours apart, but count as three, and split the visit.
5. **A failed fix that's written as `0,0` is a real position,** even with `--skip-failed`, so it ends a
   visit.
6. **A real note can stop the run,** if it has several lines, a row's worth of commas and a time.
7. **A very jagged outline is slow to check.** One of 200,000 long spikes took 50 seconds, where
   README.md says a second. That's right for a smooth or slightly rough one.

### What I tried
- 2,500 random scripts and exports, against my own model in exact fractions. They had nested
  operations, crossed polygons, fixes on a boundary and 10^-20 off it, mixed offsets, repeats, failed
  fixes and estimates. All 22,606 visits and 105 rejections agreed.
- 12,000 damaged scripts and files. None crashed it, or got a report along with an error.
- Odd times, gaps, numbers and names; the years 0 and 9999; stray quotes in several columns; other
  line endings and encodings; joined files; pipes; a full disk; a million nested parentheses; and a
  union of 200,000 shapes.
- Six slips, planted in a copy, to see where the proofs stop. All the claims were still proved. They
  read a coordinate of over 9 places as a tenth of its value, refused one with an exponent, swapped
  the sides of `minus`, swapped the two counts of failed fixes, and refused a sound circle and a sound
  file. I didn't run the tests on them.
