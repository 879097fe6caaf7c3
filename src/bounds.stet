// Upright rectangles around edges, for ruling out many edges with one test.
import ./edges { Edge, edges_meet, meeting_edges_overlap }
import ./geometry { Coordinate, FinePoint, Point }

pub data Bounds { left: Coordinate, right: Coordinate, bottom: Coordinate, top: Coordinate }

pub spec fn encloses(bounds: Bounds, edge: Edge) -> Bool {
  bounds.left <= min(edge.from.x, edge.to.x)
    and max(edge.from.x, edge.to.x) <= bounds.right
    and bounds.bottom <= min(edge.from.y, edge.to.y)
    and max(edge.from.y, edge.to.y) <= bounds.top
}

pub fn Bounds.around(edges: [Edge]) -> Bounds {
  require edges.size > 0
  claim every edge in edges { encloses(result, edge) }

  Point { x, y } = edges[0].from
  var bounds = Bounds { left: x, right: x, bottom: y, top: y }
  for edge in edges {
    bounds.left = min(bounds.left, min(edge.from.x, edge.to.x))
    bounds.right = max(bounds.right, max(edge.from.x, edge.to.x))
    bounds.bottom = min(bounds.bottom, min(edge.from.y, edge.to.y))
    bounds.top = max(bounds.top, max(edge.from.y, edge.to.y))
  }

  bounds
}

pub fn Bounds.is_level_with(self, point: FinePoint) -> Bool {
  point.y.is_at_least(@bottom) and point.y.is_at_most(@top)
}

pub fn Bounds.is_clear_of(self, edge: Edge) -> Bool {
  max(edge.from.x, edge.to.x) < @left
    or @right < min(edge.from.x, edge.to.x)
    or max(edge.from.y, edge.to.y) < @bottom
    or @top < min(edge.from.y, edge.to.y)
}

pub proof fn clear_edge_meets_nothing_inside(bounds: Bounds, inside: Edge, edge: Edge) {
  require encloses(bounds, inside), bounds.is_clear_of(edge)
  claim not edges_meet(inside, edge)

  if edges_meet(inside, edge) { meeting_edges_overlap(inside, edge) }
}
