// Polygons, whose outlines never cross or touch themselves.
import ./bounds { Bounds, clear_edge_meets_nothing_inside, encloses }
import ./edges { Edge, crosses_ray, edges_meet, is_on_edge }
import ./geometry { FinePoint, Point }

pub type Corners = List<Point> where it.size >= 3

// A surveyed boundary has many thousands of edges. So they're taken in stretches of this many, and
// a stretch is skipped if its bounds show that it can't matter.
const stretch_size = 64

pub type Polygon { pub readonly edges: List<Edge>, stretches: List<Bounds> }
  claim is_simple(@edges)
  claim are_bounds_of(@stretches, @edges)

spec fn are_bounds_of(stretches: [Bounds], edges: [Edge]) -> Bool {
  stretches.size == edges.size.ceil_div(stretch_size)
    and every i, edge in edges { encloses(stretches[i / stretch_size], edge) }
}

// The positions of a stretch's edges, leaving out any from `limit` on.
fn span(stretch: Int, limit: Int) -> (Int, Int) {
  (stretch * stretch_size, min((stretch + 1) * stretch_size, limit))
}

fn bound_stretches(edges: [Edge]) -> List<Bounds> {
  claim are_bounds_of(result, edges)

  var stretches = List<Bounds>()
  for stretch in 0..edges.size.ceil_div(stretch_size) {
    (start, end) = span(stretch, edges.size)
    stretches.push(Bounds.around(edges[start..end]))
  }

  stretches
}

// Two edges that meet where they shouldn't. Edge n starts at corner n.
pub data Clash { first: Size, second: Size }

// Neighbors share a corner, so they only clash if one doubles back along the other.
pub spec fn edges_clash(edges: [Edge], first: Int, second: Int) -> Bool {
  a = edges[first]
  b = edges[second]
  if second == first + 1 {
    is_on_edge(a.from.fine(), b) or is_on_edge(b.to.fine(), a)
  } else if first == 0 and second == edges.size - 1 {
    is_on_edge(b.from.fine(), a) or is_on_edge(a.to.fine(), b)
  } else {
    edges_meet(a, b)
  }
}

pub spec fn is_simple(edges: [Edge]) -> Bool {
  every second in 0..edges.size {
    every first in 0..second { not edges_clash(edges, first, second) }
  }
}

// Joins each corner to the next, and the last to the first.
pub fn outline(corners: [Point]) -> List<Edge> {
  claim result.size == corners.size
  claim every i, edge in result {
    edge.from == corners[i] and edge.to == corners[if i == corners.size - 1 { 0 } else { i + 1 }]
  }

  List.filled_by(corners.size, i => Edge { from: corners[i], to: corners[(i + 1) % corners.size] })
}

fn doubles_back(edge: Edge, next: Edge) -> Bool {
  next.contains(edge.from.fine()) or edge.contains(next.to.fine())
}

fn clashes(edges: [Edge], first: Int, second: Int) -> Bool {
  require 0 <= first < second < edges.size
  claim result == edges_clash(edges, first, second)

  if second == first + 1 { return doubles_back(edges[first], edges[second]) }
  if first == 0 and second == edges.size - 1 { return doubles_back(edges[second], edges[first]) }
  edges[first].meets(edges[second])
}

fn find_clash(edges: [Edge], stretches: [Bounds]) -> Clash? {
  proved require are_bounds_of(stretches, edges)
  claim (result is none) == is_simple(edges)
  claim if result is some(clash) {
    clash.first < clash.second < edges.size and edges_clash(edges, clash.first, clash.second)
  }

  for second in 0..edges.size {
    // No two of the earlier edges clash.
    invariant every done in 0..second {
      every first in 0..done { not edges_clash(edges, first, done) }
    }

    for stretch in 0..second.ceil_div(stretch_size) {
      invariant every first in 0..second {
        if first < stretch * stretch_size { not edges_clash(edges, first, second) }
      }

      (start, end) = span(stretch, second)
      if stretches[stretch].is_clear_of(edges[second]) {
        prove every first in start..end { not edges_clash(edges, first, second) } by {
          clear_edge_meets_nothing_inside(stretches[stretch], edges[first], edges[second])
        }

        continue
      }

      for first in start..end {
        if clashes(edges, first, second) { return Clash { first, second } }
      }
    }
  }

  none
}

pub fn Polygon.new(corners: Corners) -> Polygon {
  claim succeeds == is_simple(outline(corners))
  claim if succeeds { result.edges == outline(corners) }
  claim if fails Clash(clash) {
    clash.first < clash.second < corners.size
      and edges_clash(outline(corners), clash.first, clash.second)
  }

  edges = outline(corners)
  stretches = bound_stretches(edges)
  if find_clash(edges, stretches) is some(clash) { fail clash }
  Polygon { edges, stretches }
}

// A point is in a polygon if it's on the outline, or a ray from it crosses the outline an odd
// number of times.
pub spec fn is_in_polygon(point: FinePoint, polygon: Polygon) -> Bool {
  polygon.edges.any(edge => is_on_edge(point, edge))
    or polygon.edges.count(edge => crosses_ray(edge, point)) % 2 == 1
}

pub fn Polygon.contains(self, point: FinePoint) -> Bool {
  claim result == is_in_polygon(point, self)
  claim never panics

  var crossings = 0
  for stretch, bounds in @stretches {
    invariant every edge in @edges[..min(stretch * stretch_size, @edges.size)] {
      not is_on_edge(point, edge)
    }

    invariant crossings
      == @edges[..min(stretch * stretch_size, @edges.size)].count(edge => crosses_ray(edge, point))

    (start, end) = span(stretch, @edges.size)
    edges = @edges[start..end]
    prove every edge in edges { encloses(bounds, edge) }
    if not bounds.is_level_with(point) {
      prove edges.count(edge => crosses_ray(edge, point)) == 0
      continue
    }

    if edges.any(edge => edge.contains(point)) { return true }
    crossings += edges.count(edge => edge.passes_right_of(point))
  }

  crossings % 2 == 1
}
