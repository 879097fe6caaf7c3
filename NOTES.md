# Notes

## Open questions about the spec
- **Should a leap second be refused?** Our times have no place for `23:59:60`. Taking it for the next
  second would print another time than was written, and could put two fixes out of order. So we keep
  rule 14, and refuse it. Durations don't count leap seconds.
- **May a header of several lines have one more check than the count of commas?** A header that
  swallows a row can gain cells from it, so that neither line has enough commas, as with
  `animal,time,x,y,habitat,"` above `elk,2026-05-01T06:00:00Z,0,0,",snow`. Rule 13 forbids losing that
  fix, so we refuse such a header too. README.md has the check.

## Rules that must always hold
1. A fix exactly on the edge of a circle or a polygon is inside that shape.
2. A fix on the edge of a shape that I subtract is outside the result, and union, intersection and
   subtraction keep their meaning however deeply I nest them.
3. Rounding never moves a fix in or out of a zone, down to the twentieth place. My coordinates are
   used exactly as I wrote them, or refused.
4. A polygon whose outline crosses itself is rejected before any of my fixes are read, and I'm told
   which edges are at fault. A sound polygon is never rejected.
5. A visit is a whole, unbroken run of one animal's fixes inside the zone, and every fix inside the
   zone is in exactly one visit.
6. A silence longer than I allow never counts as time spent in a zone, in a duration or an estimate.
7. The order of the rows in my file doesn't change the report.
8. An export gives the same report as the same fixes under the usual headings, with full times and
   with the failed rows deleted.
9. Every row that isn't blank is used, is counted as failed, or stops the run.
10. `--estimate` only adds a column. The visits, their order and their other cells are the same with
    it and without it.
11. An estimate is never less than its visit's duration.
12. No stretch of time is counted in two of an animal's visits to one zone.
13. If each line of my file is a whole row, stray quotes never lose a fix or make one up.
14. My times are used exactly as I wrote them, or refused.
15. No report changes for the sake of speed, even for a fix on a boundary.

## Other rules that a user would notice
- A silence of exactly `max_gap` doesn't end a visit, and half of it counts in an estimate. `max_gap`
  may be zero, but not negative.
- A visit runs from its first fix to its last, so one with a single fix lasts `0s`.
- A visit's estimate is its duration, plus half the time since the animal's real fix just before it,
  plus half the time until its real fix just after. Nothing is added on a side that has no fix within
  `max_gap`. The total is rounded down to the microsecond, once.
- An animal has no row for a zone that it never visits. With no visits at all, only the heading is
  printed, and the exit code is 0.
- Only the first mistake is reported, such as the first pair of edges that meet, and no report is
  printed.
- Every polygon is checked, even one that no zone uses. A script needs at least one zone.
- An outline that only touches itself, at a corner or by doubling back, is rejected too.
- A corner that's repeated straight away, or the first corner repeated at the end, counts once.
- A circle with a radius of 0 is its center.
- A script's lines, and so its comments, end at LF, CR LF, CR or any other Unicode line ending.
- A name in a script can't be defined twice or be a keyword, and its case matters.
- Column names are matched in any case of A to Z, without the spaces around them. That goes for the
  names given to `--animal`, `--time`, `--x` and `--y` too, so one of only spaces is empty, and
  `--x Y` by itself names one column for two. A message calls a column what the option called it.
- A column that's named by a full time is refused, as a header that ran on into a fix. A name such as
  `2026-05-01 06:00`, with no seconds or no offset, is refused only after a line ending inside the
  header, such as U+2028. So is a name that ends in any line ending but LF and then a time.
- A row whose cells are all empty or only spaces is ignored, even before the header or over several
  lines. Every other row has as many cells as the header.
- A row that can't be read stops the run, as do spaces outside a cell's quotes and lines of fixes that
  end in a lone CR.
- Spaces around a cell's text are ignored, even no-break and zero-width ones and byte-order marks.
- A byte that isn't UTF-8 is never a space. So a row with one isn't blank, even if it's in an ignored
  column, and a heading with one isn't `animal`, `time`, `x` or `y`.
- Animals' names are compared and sorted byte by byte, so `Elk` and `elk` are two animals. A name
  can't be empty or hold control characters.
- A time with no seconds can't have a fraction. An offset, in a time or in `--offset`, is `Z`, `z`, or
  a sign and then `hh:mm`, `hhmm` or `hh`.
- Two positions of an animal at one instant stop the run if they differ at all, and the message names
  both lines and shows both in full. An exact repeat of a fix counts once.
- A failed fix is silence. It never ends a visit, counts in one or conflicts with a real fix, but its
  animal and time have to be readable.
- The lines that count failed fixes aren't printed if the report couldn't be written.
- A fix's coordinate has up to 20 decimal places, and a script's number up to 9. Zeros at the end
  don't count. Either may have an exponent of up to three digits, as in `5e+05`.
- In `--csv`, a name that a spreadsheet would run as a formula gets a `'` in front.
