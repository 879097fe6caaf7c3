// Polygons, whose outlines never cross or touch themselves.
import ./bounds {
  Bounds, clear_edge_meets_nothing_inside, encloses, ends_decide_crossings, is_path,
}
import ./edges { Edge, crosses_ray, edges_meet, is_on_edge }
import ./geometry { FinePoint, Point }

pub type Corners = List<Point> where it.size >= 3

// A surveyed boundary has many thousands of edges. So they're taken in stretches, and those in
// longer sections, and the bounds of either often save looking at its edges.
const stretch_size = 64
const section_size = 16 * stretch_size

pub type Polygon {
  pub readonly edges: List<Edge>,
  pub readonly bounds: Bounds,
  stretches: List<Bounds>,
  sections: List<Bounds>,
}
  claim is_simple(@edges)
  claim is_path(@edges) and @edges.size > 0 and @edges[@edges.size - 1].to == @edges[0].from
  claim every edge in @edges { encloses(@bounds, edge) }
  claim are_bounds_of(@stretches, @edges, stretch_size)
  claim are_bounds_of(@sections, @edges, section_size)

// The number of edges in a group, which is a stretch or a section.
type GroupSize = Int where it == stretch_size or it == section_size

spec fn are_bounds_of(groups: [Bounds], edges: [Edge], size: GroupSize) -> Bool {
  groups.size == edges.size.ceil_div(size)
    and every i, edge in edges { encloses(groups[i / size], edge) }
}

// The positions of a group's edges, leaving out any from `limit` on.
fn span(group: Int, size: GroupSize, limit: Int) -> (Int, Int) {
  (group * size, min((group + 1) * size, limit))
}

fn bound_groups(edges: [Edge], size: GroupSize) -> List<Bounds> {
  claim are_bounds_of(result, edges, size)

  var groups = List<Bounds>()
  for group in 0..edges.size.ceil_div(size) {
    (start, end) = span(group, size, edges.size)
    groups.push(Bounds.around(edges[start..end]))
  }

  groups
}

// Two edges that meet where they shouldn't. Edge n starts at corner n.
pub data Clash { first: Size, second: Size }

// Neighbors share a corner, so they only clash if one doubles back along the other.
pub spec fn edges_clash(edges: [Edge], first: Int, second: Int) -> Bool {
  a = edges[first]
  b = edges[second]
  if second == first + 1 {
    is_on_edge(a.from.fine(), b) or is_on_edge(b.to.fine(), a)
  } else if first == 0 and second == edges.size - 1 {
    is_on_edge(b.from.fine(), a) or is_on_edge(a.to.fine(), b)
  } else {
    edges_meet(a, b)
  }
}

pub spec fn is_simple(edges: [Edge]) -> Bool {
  every second in 0..edges.size {
    every first in 0..second { not edges_clash(edges, first, second) }
  }
}

// Joins each corner to the next, and the last to the first.
pub fn outline(corners: [Point]) -> List<Edge> {
  claim result.size == corners.size
  claim every i, edge in result {
    edge.from == corners[i] and edge.to == corners[if i == corners.size - 1 { 0 } else { i + 1 }]
  }

  List.filled_by(corners.size, i => Edge { from: corners[i], to: corners[(i + 1) % corners.size] })
}

fn doubles_back(edge: Edge, next: Edge) -> Bool {
  next.contains(edge.from.fine()) or edge.contains(next.to.fine())
}

fn clashes(edges: [Edge], first: Int, second: Int) -> Bool {
  require 0 <= first < second < edges.size
  claim result == edges_clash(edges, first, second)

  if second == first + 1 { return doubles_back(edges[first], edges[second]) }
  if first == 0 and second == edges.size - 1 { return doubles_back(edges[second], edges[first]) }
  edges[first].meets(edges[second])
}

fn find_clash(edges: [Edge], stretches: [Bounds]) -> Clash? {
  proved require are_bounds_of(stretches, edges, stretch_size)
  claim (result is none) == is_simple(edges)
  claim if result is some(clash) {
    clash.first < clash.second < edges.size and edges_clash(edges, clash.first, clash.second)
  }

  for second in 0..edges.size {
    // No two of the earlier edges clash.
    invariant every done in 0..second {
      every first in 0..done { not edges_clash(edges, first, done) }
    }

    for stretch in 0..second.ceil_div(stretch_size) {
      invariant every first in 0..second {
        if first < stretch * stretch_size { not edges_clash(edges, first, second) }
      }

      (start, end) = span(stretch, stretch_size, second)
      if stretches[stretch].is_clear_of(edges[second]) {
        prove every first in start..end { not edges_clash(edges, first, second) } by {
          clear_edge_meets_nothing_inside(stretches[stretch], edges[first], edges[second])
        }

        continue
      }

      for first in start..end {
        if clashes(edges, first, second) { return Clash { first, second } }
      }
    }
  }

  none
}

pub fn Polygon.new(corners: Corners) -> Polygon {
  claim succeeds == is_simple(outline(corners))
  claim if succeeds { result.edges == outline(corners) }
  claim if fails Clash(clash) {
    clash.first < clash.second < corners.size
      and edges_clash(outline(corners), clash.first, clash.second)
  }

  edges = outline(corners)
  stretches = bound_groups(edges, stretch_size)
  if find_clash(edges, stretches) is some(clash) { fail clash }
  Polygon {
    edges,
    bounds: Bounds.around(edges),
    stretches,
    sections: bound_groups(edges, section_size),
  }
}

// A point is in a polygon if it's on the outline, or a ray from it crosses the outline an odd
// number of times.
pub spec fn is_in_polygon(point: FinePoint, polygon: Polygon) -> Bool {
  polygon.edges.any(edge => is_on_edge(point, edge))
    or polygon.edges.count(edge => crosses_ray(edge, point)) % 2 == 1
}

pub proof fn polygon_is_within_bounds(polygon: Polygon, point: FinePoint) {
  claim if is_in_polygon(point, polygon) { polygon.bounds.contains(point) }

  if not polygon.bounds.contains(point) {
    ends_decide_crossings(polygon.bounds, polygon.edges, point)
  }
}

// The bounds and the end of the section that has the edge at `at`, or of just its stretch if the
// point is within the section's bounds.
inline fn Polygon.group_at(self, at: Size, point: FinePoint) -> (Bounds, Size) {
  require at < @edges.size
  claim at < result.1 <= @edges.size
  claim every edge in @edges[at..result.1] { encloses(result.0, edge) }

  section = at / section_size
  if not @sections[section].contains(point) {
    return (@sections[section], span(section, section_size, @edges.size).1)
  }

  stretch = at / stretch_size
  (@stretches[stretch], span(stretch, stretch_size, @edges.size).1)
}

pub fn Polygon.contains(self, point: FinePoint) -> Bool {
  claim result == is_in_polygon(point, self)
  claim never panics

  // This leaves out pairs of crossings, so it only tells whether they're odd or even.
  var crossings = 0, done = 0
  while done < @edges.size {
    invariant 0 <= crossings <= done <= @edges.size
    invariant every edge in @edges[..done] { not is_on_edge(point, edge) }
    invariant crossings % 2 == @edges[..done].count(edge => crosses_ray(edge, point)) % 2

    (bounds, end) = @group_at(done, point)
    edges = @edges[done..end]
    if bounds.contains(point) {
      if edges.any(edge => edge.contains(point)) { return true }
      crossings += edges.count(edge => edge.passes_right_of(point))
    } else {
      proof ends_decide_crossings(bounds, edges, point)
      crossings += Int(bounds.passes_right_of(edges[0].from, edges[edges.size - 1].to, point))
    }

    done = end
  }

  crossings % 2 == 1
}
