# Notes

## Rules that must always hold
1. A fix exactly on the edge of a circle or a polygon is inside that shape, and so is outside the
   result if I subtract the shape. Union, intersection and subtraction keep their meaning however
   deeply I nest them.
2. My coordinates and times are used exactly as I wrote them, or refused. Rounding never moves a fix
   in or out of a zone, down to the twentieth place.
3. A polygon whose outline crosses itself is rejected before any of my fixes are read, and I'm told
   which edges are at fault. A sound polygon is never rejected.
4. A visit is a whole, unbroken run of one animal's fixes inside the zone. Every fix inside the zone
   is in exactly one visit, and no time is counted in two of an animal's visits to one zone.
5. A silence longer than I allow never counts as time spent in a zone, in a duration or an estimate.
6. The same fixes give the same report, whatever the order of their rows, and whether they come as an
   export or under the usual headings, with full times and with the failed rows deleted.
7. Every row that isn't blank is used, is counted as failed, or stops the run. If each line of my file
   is a whole row, stray quotes never lose a fix or make one up.
8. `--estimate` only adds a column. The visits, their order and their other cells are the same with it
   and without it.
9. An estimate is never less than its visit's duration.

## Other rules that a user would notice
These are the ones that neither SPEC.md nor README.md gives.

### The script
- Every polygon is checked, even one that no zone uses.
- A corner that's repeated straight away, or the first corner repeated at the end, counts once. An
  outline that comes back to a corner in any other way, or doubles back, touches itself.
- A circle with a radius of 0 is its center.
- `max_gap` may be zero, but not negative.
- A name can't be defined twice or be a keyword, and its case matters.
- A script's lines, and so its comments, end at LF, CR LF, CR or any other Unicode line ending.

### The header of the fixes
- Column names are matched in any case of A to Z, without the spaces around them. That goes for the
  names given to `--animal`, `--time`, `--x` and `--y` too, so one of only spaces is empty, and
  `--x Y` by itself names one column for two. Both are refused.
- A message calls a column what the option called it.
- A column that's named by a full time is refused, as a header that ran on into a fix. A name such as
  `2026-05-01 06:00`, with no seconds or no offset, is refused only after a line ending inside the
  header, such as U+2028. So is a name that ends in any line ending but LF and then a time.

### The rows of the fixes
- Spaces around a cell's text are ignored, even no-break and zero-width ones and byte-order marks.
- A byte that isn't UTF-8 is never a space. So a row with one isn't blank, even if it's in an ignored
  column, and a heading with one isn't `animal`, `time`, `x` or `y`.
- A row stops the run if it has spaces outside a cell's quotes, or if it ends in a lone CR.
- An animal's name can't be empty or hold control characters.
- A time with no seconds can't have a fraction. An offset, in a time or in `--offset`, is `Z`, `z`, or
  a sign and then `hh:mm`, `hhmm` or `hh`.
- When an animal is in two places at one instant, the message names both lines and shows both
  positions in full.

### The report
- Animals are sorted by the bytes of their names, so `Elk` comes before `bear`.
- An animal has no row for a zone that it never visits. With no visits at all, only the heading is
  printed, and the exit code is 0.
- Only the first mistake is reported, such as the first pair of edges that meet.
- The lines that count failed fixes aren't printed if the report couldn't be written.
