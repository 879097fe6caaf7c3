// Straight edges: which points are on one, and whether two of them meet.
import ./geometry {
  Coordinate, FineCoordinate, FinePoint, Point, fine_delta, fine_steps, max_sway, delta,
}

part edge_proofs

// An edge includes both of its ends.
pub data Edge { from: Point, to: Point }

// This is positive if the point is to the left of the edge's line, and zero if it's on that line.
pub spec fn turn(edge: Edge, point: FinePoint) -> Int {
  (edge.to.x.units - edge.from.x.units) * fine_delta(edge.from.y, point.y)
    - (edge.to.y.units - edge.from.y.units) * fine_delta(edge.from.x, point.x)
}

// Returns a number with the sign of `turn`, which itself may not fit in an i128.
fn Edge.side(self, point: FinePoint) -> i128 {
  claim (result < 0) == (turn(self, point) < 0) and (result > 0) == (turn(self, point) > 0)

  dx = delta(@from.x, @to.x)
  dy = delta(@from.y, @to.y)
  coarse = dx * delta(@from.y, point.y.floor) - dy * delta(@from.x, point.x.floor)
  if not point.has_excess() or coarse.abs() > max_sway { return coarse }
  fine_steps * coarse + dx * point.y.excess - dy * point.x.excess
}

fn is_between(value: FineCoordinate, a: Coordinate, b: Coordinate) -> Bool {
  value.is_at_least(min(a, b)) and value.is_at_most(max(a, b))
}

spec fn lies_between(value: FineCoordinate, a: Coordinate, b: Coordinate) -> Bool {
  fine_delta(b, value) <= 0 <= fine_delta(a, value)
    or fine_delta(a, value) <= 0 <= fine_delta(b, value)
}

pub spec fn is_on_edge(point: FinePoint, edge: Edge) -> Bool {
  turn(edge, point) == 0
    and lies_between(point.x, edge.from.x, edge.to.x)
    and lies_between(point.y, edge.from.y, edge.to.y)
}

pub fn Edge.contains(self, point: FinePoint) -> Bool {
  claim result == is_on_edge(point, self)
  claim never panics

  is_between(point.y, @from.y, @to.y) and is_between(point.x, @from.x, @to.x) and @side(point) == 0
}

spec fn straddles(edge: Edge, line: Edge) -> Bool {
  turn(line, edge.from.fine()) < 0 < turn(line, edge.to.fine())
    or turn(line, edge.to.fine()) < 0 < turn(line, edge.from.fine())
}

// Two edges meet if each has its ends on opposite sides of the other, or one has an end on the
// other.
pub spec fn edges_meet(a: Edge, b: Edge) -> Bool {
  (straddles(a, b) and straddles(b, a))
    or is_on_edge(a.from.fine(), b)
    or is_on_edge(a.to.fine(), b)
    or is_on_edge(b.from.fine(), a)
    or is_on_edge(b.to.fine(), a)
}

fn Edge.separates(self, a: Point, b: Point) -> Bool {
  @side(a.fine()).sign() * @side(b.fine()).sign() < 0
}

pub fn Edge.meets(self, other: Edge) -> Bool {
  claim result == edges_meet(self, other)
  claim never panics

  (@separates(other.from, other.to) and other.separates(@from, @to))
    or @contains(other.from.fine())
    or @contains(other.to.fine())
    or other.contains(@from.fine())
    or other.contains(@to.fine())
}

// Whether an edge crosses the ray that goes right from a point. The edge's upper end doesn't count,
// so a ray through a corner crosses once if the outline passes through it, and otherwise twice or
// not at all.
pub spec fn crosses_ray(edge: Edge, point: FinePoint) -> Bool {
  (fine_delta(edge.to.y, point.y) < 0 <= fine_delta(edge.from.y, point.y) and turn(edge, point) > 0)
    or (fine_delta(edge.from.y, point.y) < 0 <= fine_delta(edge.to.y, point.y)
      and turn(edge, point) < 0)
}

pub fn Edge.passes_right_of(self, point: FinePoint) -> Bool {
  claim result == crosses_ray(self, point)
  claim never panics

  starts_above = not point.y.is_at_least(@from.y)
  ends_above = not point.y.is_at_least(@to.y)
  if starts_above == ends_above { return false }
  if ends_above { @side(point) > 0 } else { @side(point) < 0 }
}
