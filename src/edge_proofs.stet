// Checks the tests in edges.stet, which use cross products, against what an edge really is: all
// the points from one end to the other, including those between the steps of our coordinates.
part of edges

// The fraction `part / whole` of the way along an edge.
pub spec data Fraction { part: Int, whole: Int }

pub spec fn is_proper(t: Fraction) -> Bool { 0 <= t.part <= t.whole and t.whole > 0 }

// The coordinate that's that far along, multiplied by `whole`.
pub spec fn along(from: Coordinate, to: Coordinate, t: Fraction) -> Int {
  from.units * t.whole + (to.units - from.units) * t.part
}

pub proof fn every_point_along_is_on_edge(edge: Edge, t: Fraction, point: FinePoint) {
  require is_proper(t)
  require point.x.units() * t.whole == fine_steps * along(edge.from.x, edge.to.x, t)
  require point.y.units() * t.whole == fine_steps * along(edge.from.y, edge.to.y, t)
  claim is_on_edge(point, edge)
}

// A point of `a` is also a point of `b`. Any two fractions can be given the same `whole`.
pub spec fn is_shared(a: Edge, s: Fraction, b: Edge, t: Fraction) -> Bool {
  is_proper(s)
    and is_proper(t)
    and s.whole == t.whole
    and along(a.from.x, a.to.x, s) == along(b.from.x, b.to.x, t)
    and along(a.from.y, a.to.y, s) == along(b.from.y, b.to.y, t)
}

pub proof fn no_shared_point_is_missed(a: Edge, s: Fraction, b: Edge, t: Fraction) {
  require is_shared(a, s, b, t)
  claim edges_meet(a, b)

  if s.part == 0 {
    every_point_along_is_on_edge(b, t, a.from.fine())
  } else if s.part == s.whole {
    every_point_along_is_on_edge(b, t, a.to.fine())
  } else if t.part == 0 {
    every_point_along_is_on_edge(a, s, b.from.fine())
  } else if t.part == t.whole {
    every_point_along_is_on_edge(a, s, b.to.fine())
  } else {
    // The shared point is in the middle of both, so they cross or they lie along one line.
    straddles_or_is_in_line(a, s, b, t)
    straddles_or_is_in_line(b, t, a, s)
    if is_in_line(a, b) { edges_in_line_meet(a, s, b, t) }
  }
}

spec fn is_in_line(edge: Edge, line: Edge) -> Bool {
  turn(line, edge.from.fine()) == 0 and turn(line, edge.to.fine()) == 0
}

proof fn straddles_or_is_in_line(a: Edge, s: Fraction, b: Edge, t: Fraction) {
  require is_shared(a, s, b, t), 0 < s.part < s.whole
  claim straddles(a, b) or is_in_line(a, b)

  prove (s.whole - s.part) * turn(b, a.from.fine()) + s.part * turn(b, a.to.fine()) == 0
}

proof fn edges_in_line_meet(a: Edge, s: Fraction, b: Edge, t: Fraction) {
  require is_shared(a, s, b, t), is_in_line(a, b), is_in_line(b, a)
  claim edges_meet(a, b)

  ranges_overlap(a.from.x, a.to.x, s, b.from.x, b.to.x, t)
  ranges_overlap(a.from.y, a.to.y, s, b.from.y, b.to.y, t)
  x_range_decides(a, b.from.fine())
}

proof fn ranges_overlap(
  a: Coordinate,
  b: Coordinate,
  s: Fraction,
  c: Coordinate,
  d: Coordinate,
  t: Fraction,
) {
  require is_proper(s), is_proper(t), s.whole == t.whole, along(a, b, s) == along(c, d, t)
  claim min(a, b) <= max(c, d) and min(c, d) <= max(a, b)
}

proof fn x_range_decides(edge: Edge, point: FinePoint) {
  require turn(edge, point) == 0
  claim if edge.from.x != edge.to.x and lies_between(point.x, edge.from.x, edge.to.x) {
    is_on_edge(point, edge)
  }
}

// The next two go the other way: whatever `edges_meet` finds is a real point of both edges.
pub proof fn point_on_edge_is_along_it(edge: Edge, point: FinePoint) {
  require is_on_edge(point, edge)

  spec t = fraction_at(edge, point)
  claim is_proper(t)
  claim point.x.units() * t.whole == fine_steps * along(edge.from.x, edge.to.x, t)
  claim point.y.units() * t.whole == fine_steps * along(edge.from.y, edge.to.y, t)
}

pub proof fn straddling_edges_share_a_point(a: Edge, b: Edge) {
  require straddles(a, b), straddles(b, a)
  claim is_shared(a, fraction_at_line(a, b), b, fraction_at_line(b, a))
}

spec fn fraction(part: Int, whole: Int) -> Fraction {
  if whole < 0 { Fraction { part: -part, whole: -whole } } else { Fraction { part, whole } }
}

spec fn fraction_at(edge: Edge, point: FinePoint) -> Fraction {
  if edge.from.x != edge.to.x {
    fraction(fine_delta(edge.from.x, point.x), fine_steps * (edge.to.x.units - edge.from.x.units))
  } else if edge.from.y != edge.to.y {
    fraction(fine_delta(edge.from.y, point.y), fine_steps * (edge.to.y.units - edge.from.y.units))
  } else {
    fraction(0, 1)
  }
}

spec fn fraction_at_line(edge: Edge, line: Edge) -> Fraction {
  fraction(turn(line, edge.from.fine()), turn(line, edge.from.fine()) - turn(line, edge.to.fine()))
}

pub proof fn meeting_edges_overlap(a: Edge, b: Edge) {
  require edges_meet(a, b)
  claim min(a.from.x, a.to.x) <= max(b.from.x, b.to.x)
    and min(b.from.x, b.to.x) <= max(a.from.x, a.to.x)
  claim min(a.from.y, a.to.y) <= max(b.from.y, b.to.y)
    and min(b.from.y, b.to.y) <= max(a.from.y, a.to.y)

  if straddles(a, b) and straddles(b, a) {
    // The point where they cross is within both edges' ranges.
    straddling_edges_share_a_point(a, b)
    ranges_overlap(
      a.from.x,
      a.to.x,
      fraction_at_line(a, b),
      b.from.x,
      b.to.x,
      fraction_at_line(b, a),
    )
    ranges_overlap(
      a.from.y,
      a.to.y,
      fraction_at_line(a, b),
      b.from.y,
      b.to.y,
      fraction_at_line(b, a),
    )
  }
}
