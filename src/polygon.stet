// Polygons, whose outlines never cross or touch themselves.
import ./edges { Edge, crosses_ray, edges_meet, is_on_edge }
import ./geometry { Point }

pub type Corners = List<Point> where it.size >= 3

pub type Polygon { pub readonly edges: List<Edge> }
  claim is_simple(@edges)

// Two edges that meet where they shouldn't. Edge n starts at corner n.
pub data Clash { first: Size, second: Size }

// Neighbors share a corner, so they only clash if one doubles back along the other.
pub spec fn edges_clash(edges: [Edge], first: Int, second: Int) -> Bool {
  a = edges[first]
  b = edges[second]
  if second == first + 1 {
    is_on_edge(a.from, b) or is_on_edge(b.to, a)
  } else if first == 0 and second == edges.size - 1 {
    is_on_edge(b.from, a) or is_on_edge(a.to, b)
  } else {
    edges_meet(a, b)
  }
}

pub spec fn is_simple(edges: [Edge]) -> Bool {
  every second in 0..edges.size {
    every first in 0..second { not edges_clash(edges, first, second) }
  }
}

// Joins each corner to the next, and the last to the first.
pub fn outline(corners: [Point]) -> List<Edge> {
  claim result.size == corners.size
  claim every i, edge in result {
    edge.from == corners[i] and edge.to == corners[if i == corners.size - 1 { 0 } else { i + 1 }]
  }

  List.filled_by(corners.size, i => Edge { from: corners[i], to: corners[(i + 1) % corners.size] })
}

fn doubles_back(edge: Edge, next: Edge) -> Bool {
  next.contains(edge.from) or edge.contains(next.to)
}

fn clashes(edges: [Edge], first: Int, second: Int) -> Bool {
  require 0 <= first < second < edges.size
  claim result == edges_clash(edges, first, second)

  if second == first + 1 { return doubles_back(edges[first], edges[second]) }
  if first == 0 and second == edges.size - 1 { return doubles_back(edges[second], edges[first]) }
  edges[first].meets(edges[second])
}

fn find_clash(edges: [Edge]) -> Clash? {
  claim (result is none) == is_simple(edges)
  claim if result is some(clash) {
    clash.first < clash.second < edges.size and edges_clash(edges, clash.first, clash.second)
  }

  for second in 0..edges.size {
    for first in 0..second {
      if clashes(edges, first, second) { return Clash { first, second } }
    }
  }

  none
}

pub fn Polygon.new(corners: Corners) -> Polygon {
  claim succeeds == is_simple(outline(corners))
  claim if succeeds { result.edges == outline(corners) }
  claim if fails Clash(clash) {
    clash.first < clash.second < corners.size
      and edges_clash(outline(corners), clash.first, clash.second)
  }

  edges = outline(corners)
  if find_clash(edges) is some(clash) { fail clash }
  Polygon { edges }
}

// A point is in a polygon if it's on the outline, or a ray from it crosses the outline an odd
// number of times.
pub spec fn is_in_polygon(point: Point, polygon: Polygon) -> Bool {
  polygon.edges.any(edge => is_on_edge(point, edge))
    or polygon.edges.count(edge => crosses_ray(edge, point)) % 2 == 1
}

pub fn Polygon.contains(self, point: Point) -> Bool {
  claim result == is_in_polygon(point, self)
  claim never panics

  @edges.any(edge => edge.contains(point))
    or @edges.count(edge => edge.passes_right_of(point)) % 2 == 1
}
