# Notes

## Open questions about the spec
- **Does an outline that only touches itself "cross itself"?** We say yes. A corner that lands on
  another edge, or an edge that doubles back, is rejected too, since it's usually a typing slip, and
  an outline can cross itself exactly at a corner. A hole can be written with `minus`.
- **What if one animal has two positions at the same instant?** We stop and name both lines, since
  choosing either could make or break a visit. An exact repeat of a fix counts once.
- **What about a row that can't be read, or has no position?** We stop and name its line. If it were
  skipped, and the animal was outside the zone then, two visits would be reported as one.

## Rules that must always hold
1. A fix exactly on the edge of a circle or a polygon is inside that shape.
2. A fix on the edge of a shape that I subtract is outside the result, and union, intersection and
   subtraction keep their meaning however deeply I nest them.
3. Rounding never moves a fix in or out of a zone. My coordinates are used exactly as I wrote them,
   or refused.
4. A polygon whose outline crosses itself is rejected before any of my fixes are read, and I'm told
   which edges are at fault. A sound polygon is never rejected.
5. A visit is a whole, unbroken run of one animal's fixes inside the zone, and every fix inside the
   zone is in exactly one visit.
6. A silence longer than I allow never counts as time spent in a zone.
7. The order of the rows in my file doesn't change the report.
