// Upright rectangles, for ruling out many edges or points with one test.
import ./edges { Edge, crosses_ray, edges_meet, is_on_edge, meeting_edges_overlap }
import ./geometry {
  Circle, Coordinate, FinePoint, Point, fine_delta, fine_steps, is_in_circle, map_limit,
}

pub data Bounds { left: Coordinate, right: Coordinate, bottom: Coordinate, top: Coordinate }

pub spec fn encloses(bounds: Bounds, edge: Edge) -> Bool {
  bounds.left <= min(edge.from.x, edge.to.x)
    and max(edge.from.x, edge.to.x) <= bounds.right
    and bounds.bottom <= min(edge.from.y, edge.to.y)
    and max(edge.from.y, edge.to.y) <= bounds.top
}

pub fn Bounds.around(edges: [Edge]) -> Bounds {
  require edges.size > 0
  claim every edge in edges { encloses(result, edge) }

  Point { x, y } = edges[0].from
  var bounds = Bounds { left: x, right: x, bottom: y, top: y }
  for edge in edges {
    bounds.left = min(bounds.left, min(edge.from.x, edge.to.x))
    bounds.right = max(bounds.right, max(edge.from.x, edge.to.x))
    bounds.bottom = min(bounds.bottom, min(edge.from.y, edge.to.y))
    bounds.top = max(bounds.top, max(edge.from.y, edge.to.y))
  }

  bounds
}

pub fn Bounds.around_points(points: [FinePoint]) -> Bounds {
  require points.size > 0
  claim every point in points { result.contains(point) }

  FinePoint { x, y } = points[0]
  var bounds = Bounds { left: x.floor, right: x.floor, bottom: y.floor, top: y.floor }
  for point in points {
    bounds.left = min(bounds.left, point.x.floor)
    bounds.right = max(bounds.right, point.x.ceiling())
    bounds.bottom = min(bounds.bottom, point.y.floor)
    bounds.top = max(bounds.top, point.y.ceiling())
  }

  bounds
}

// A circle can reach off the map, where there are no points.
pub fn Bounds.around_circle(circle: Circle) -> Bounds {
  Circle { center, radius } = circle
  Bounds {
    left: max(center.x - radius, -map_limit),
    right: min(center.x + radius, map_limit),
    bottom: max(center.y - radius, -map_limit),
    top: min(center.y + radius, map_limit),
  }
}

pub proof fn circle_is_within_bounds(circle: Circle, point: FinePoint) {
  claim if is_in_circle(point, circle) { Bounds.around_circle(circle).contains(point) }

  (dx, dy) = (fine_delta(circle.center.x, point.x), fine_delta(circle.center.y, point.y))
  deltas_are_within_radius(dx, dy, circle.radius.units * fine_steps)
}

proof fn deltas_are_within_radius(dx: Int, dy: Int, radius: Int) {
  require radius >= 0
  claim if dx * dx + dy * dy <= radius * radius { dx.abs() <= radius and dy.abs() <= radius }
}

pub fn Bounds.overlaps(self, other: Bounds) -> Bool {
  (@left <= other.right) & (other.left <= @right) & (@bottom <= other.top) & (other.bottom <= @top)
}

// Each side's test is hard to predict, so it's quicker to make all four than to branch on each.
pub fn Bounds.contains(self, point: FinePoint) -> Bool {
  point.x.is_at_least(@left)
    & point.x.is_at_most(@right)
    & point.y.is_at_least(@bottom)
    & point.y.is_at_most(@top)
}

pub fn Bounds.is_clear_of(self, edge: Edge) -> Bool {
  max(edge.from.x, edge.to.x) < @left
    or @right < min(edge.from.x, edge.to.x)
    or max(edge.from.y, edge.to.y) < @bottom
    or @top < min(edge.from.y, edge.to.y)
}

pub proof fn clear_edge_meets_nothing_inside(bounds: Bounds, inside: Edge, edge: Edge) {
  require encloses(bounds, inside), bounds.is_clear_of(edge)
  claim not edges_meet(inside, edge)

  if edges_meet(inside, edge) { meeting_edges_overlap(inside, edge) }
}

// Whether each edge starts where the one before it ends.
pub spec fn is_path(edges: [Edge]) -> Bool {
  every i in 1..edges.size { edges[i - 1].to == edges[i].from }
}

// Whether the ray that goes right from a point outside the bounds crosses a path within them an odd
// number of times. That depends only on the path's ends, however it winds between them: the point
// has to be left of the bounds, and have one end above it and the other not.
pub fn has_odd_crossings_from_outside(
  bounds: Bounds,
  from: Point,
  to: Point,
  point: FinePoint,
) -> Bool {
  proved require not bounds.contains(point)

  not point.x.is_at_least(bounds.left) and point.y.is_at_least(from.y) != point.y.is_at_least(to.y)
}

pub proof fn ends_decide_crossings(bounds: Bounds, path: [Edge], point: FinePoint) {
  require path.size > 0, is_path(path), not bounds.contains(point)
  require every edge in path { encloses(bounds, edge) }
  claim every edge in path { not is_on_edge(point, edge) }
  claim path.count(edge => crosses_ray(edge, point)) % 2
    == Int(has_odd_crossings_from_outside(bounds, path[0].from, path[path.size - 1].to, point))

  ends_decide_crossing(bounds, path[path.size - 1], point)
  if path.size > 1 { ends_decide_crossings(bounds, path[..path.size - 1], point) }
}

proof fn ends_decide_crossing(bounds: Bounds, edge: Edge, point: FinePoint) {
  require encloses(bounds, edge), not bounds.contains(point)
  claim crosses_ray(edge, point)
    == has_odd_crossings_from_outside(bounds, edge.from, edge.to, point)
}
