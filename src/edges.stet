// Straight edges: which points are on one, and whether two of them meet.
import ./geometry { Coordinate, Point, offset }

part edge_proofs

// An edge includes both of its ends.
pub data Edge { from: Point, to: Point }

// This is positive if the point is to the left of the edge's line, and zero if it's on that line.
pub spec fn turn(edge: Edge, point: Point) -> Int {
  (edge.to.x.units - edge.from.x.units) * (point.y.units - edge.from.y.units)
    - (edge.to.y.units - edge.from.y.units) * (point.x.units - edge.from.x.units)
}

fn Edge.side(self, point: Point) -> i128 {
  claim result == turn(self, point)

  offset(@from.x, @to.x) * offset(@from.y, point.y)
    - offset(@from.y, @to.y) * offset(@from.x, point.x)
}

fn is_between(value: Coordinate, a: Coordinate, b: Coordinate) -> Bool {
  min(a, b) <= value <= max(a, b)
}

pub spec fn is_on_edge(point: Point, edge: Edge) -> Bool {
  turn(edge, point) == 0
    and (edge.from.x <= point.x <= edge.to.x or edge.to.x <= point.x <= edge.from.x)
    and (edge.from.y <= point.y <= edge.to.y or edge.to.y <= point.y <= edge.from.y)
}

pub fn Edge.contains(self, point: Point) -> Bool {
  claim result == is_on_edge(point, self)
  claim never panics

  is_between(point.y, @from.y, @to.y) and is_between(point.x, @from.x, @to.x) and @side(point) == 0
}

spec fn straddles(edge: Edge, line: Edge) -> Bool {
  turn(line, edge.from) < 0 < turn(line, edge.to) or turn(line, edge.to) < 0 < turn(line, edge.from)
}

// Two edges meet if each has its ends on opposite sides of the other, or one has an end on the
// other.
pub spec fn edges_meet(a: Edge, b: Edge) -> Bool {
  (straddles(a, b) and straddles(b, a))
    or is_on_edge(a.from, b)
    or is_on_edge(a.to, b)
    or is_on_edge(b.from, a)
    or is_on_edge(b.to, a)
}

fn Edge.separates(self, a: Point, b: Point) -> Bool { @side(a).sign() * @side(b).sign() < 0 }

pub fn Edge.meets(self, other: Edge) -> Bool {
  claim result == edges_meet(self, other)
  claim never panics

  (@separates(other.from, other.to) and other.separates(@from, @to))
    or @contains(other.from)
    or @contains(other.to)
    or other.contains(@from)
    or other.contains(@to)
}

// Whether an edge crosses the ray that goes right from a point. The edge's upper end doesn't count,
// so a ray through a corner crosses once if the outline passes through it, and otherwise twice or
// not at all.
pub spec fn crosses_ray(edge: Edge, point: Point) -> Bool {
  (edge.from.y <= point.y < edge.to.y and turn(edge, point) > 0)
    or (edge.to.y <= point.y < edge.from.y and turn(edge, point) < 0)
}

pub fn Edge.passes_right_of(self, point: Point) -> Bool {
  claim result == crosses_ray(self, point)
  claim never panics

  starts_above = @from.y > point.y
  ends_above = @to.y > point.y
  if starts_above == ends_above { return false }
  if ends_above { @side(point) > 0 } else { @side(point) < 0 }
}
