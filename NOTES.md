# Notes

## Open questions about the spec
- **Does an outline that only touches itself "cross itself"?** We say yes. A corner that lands on
  another edge, or an edge that doubles back, is rejected too, since it's usually a typing slip, and
  an outline can cross itself exactly at a corner. A hole can be written with `minus`.
- **What if one animal has two positions at the same instant?** We stop and name both lines, since
  choosing either could make or break a visit. An exact repeat of a fix counts once.
- **What about a row that can't be read, or has no position?** We stop and name its line. If it were
  skipped, and the animal was outside the zone then, two visits would be reported as one.
- **What if a quoted cell seems to hold other fixes?** Two stray quotes, such as ditto marks, make
  one cell of the lines between them. We stop if a cell has a line break, and its commas and line
  breaks cut it into more pieces than the row has cells, one of them a time. So a real note like that
  is refused too. The alternative is to trust the quotes, and lose those fixes without warning.
- **Should a last row with no line ending be refused?** We accept it, as CSV allows. So a file that's
  cut off within its last number is misread without warning: a `y` of 45 becomes 4. Refusing it would
  also turn away some whole files.
- **Are names that only look alike one animal?** We say no. An `é` that's typed as one character or
  as two, or a no-break space within a name, makes two animals, and a visit can then miss a fix
  outside the zone. We could merge such names, or refuse the file.
- **Should spaces outside a cell's quotes, or a line of only spaces or commas, be let through?** We
  stop and name the line, as we do for fixes whose lines end in a lone CR. We could mend them instead.
- **Are 9 decimal places enough?** An export in floating point can have more, as in
  `512345.6789012345`, and is refused. The researcher has to round it first, unless we hold more.

## Rules that must always hold
1. A fix exactly on the edge of a circle or a polygon is inside that shape.
2. A fix on the edge of a shape that I subtract is outside the result, and union, intersection and
   subtraction keep their meaning however deeply I nest them.
3. Rounding never moves a fix in or out of a zone. My coordinates are used exactly as I wrote them,
   or refused.
4. A polygon whose outline crosses itself is rejected before any of my fixes are read, and I'm told
   which edges are at fault. A sound polygon is never rejected.
5. A visit is a whole, unbroken run of one animal's fixes inside the zone, and every fix inside the
   zone is in exactly one visit.
6. A silence longer than I allow never counts as time spent in a zone.
7. The order of the rows in my file doesn't change the report.

## Other rules that a user would notice
- A silence of exactly `max_gap` doesn't end a visit. `max_gap` may be zero, but not negative.
- `max_gap` may have a fraction, as in `1.5d`, and is rounded down to the microsecond. A day is 24
  hours. Its units go from largest to smallest, and months are refused. It also takes `ms`, `w`, `y`
  (365 days), longer names such as `min`, and ISO 8601, as in `PT1H`.
- A visit runs from its first fix to its last, so one with a single fix lasts `0s`.
- An animal has no row for a zone that it never visits. With no visits at all, only the heading is
  printed, and the exit code is 0.
- Only the first mistake is reported, such as the first pair of edges that meet, and no report is
  printed.
- Every polygon is checked, even one that no zone uses. A script needs at least one zone.
- A corner that's repeated straight away, or the first corner repeated at the end, counts once.
- A circle with a radius of 0 is its center.
- A script's lines, and so its comments, end at LF, CR LF, CR or any other Unicode line ending.
- A name in a script can't be defined twice or be a keyword, and its case matters.
- Column names are matched in any case. Empty lines are ignored, and every row has as many cells as
  the header. A column's name can't be a time, since that means that the header ran on into a fix.
- Spaces around a cell's text are ignored, even no-break and zero-width ones and byte-order marks.
- Animals' names are compared and sorted byte by byte, so `Elk` and `elk` are two animals. A name
  can't be empty or hold control characters.
- Times are read to the microsecond, and finer digits are dropped. A leap second counts as the next
  second. Two fixes that come to one time in these ways are at the same instant.
- In `--csv`, a name that a spreadsheet would run as a formula gets a `'` in front.
