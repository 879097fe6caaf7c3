// Polygons, whose outlines never cross or touch themselves.
import ./bounds {
  Bounds, clear_edge_meets_nothing_inside, encloses, ends_decide_crossings,
  has_odd_crossings_from_outside, is_path,
}
import ./edges { Edge, crosses_ray, edges_meet, is_on_edge }
import ./geometry { FinePoint, Point }

pub type Corners = List<Point> where it.size >= 3

// A surveyed boundary has many thousands of edges. So they're taken in small blocks, and those in
// large blocks, and the bounds of a block often save looking at its edges.
const small_block_size = 64
const large_block_size = 16 * small_block_size

pub type Polygon {
  pub readonly edges: List<Edge>,
  pub readonly bounds: Bounds,
  small_blocks: List<Bounds>,
  large_blocks: List<Bounds>,
}
  claim is_simple(@edges)
  claim is_path(@edges) and @edges.size > 0 and @edges[@edges.size - 1].to == @edges[0].from
  claim every edge in @edges { encloses(@bounds, edge) }
  claim are_bounds_of(@small_blocks, @edges, small_block_size)
  claim are_bounds_of(@large_blocks, @edges, large_block_size)

// The number of edges in a block. The last block of an outline may have fewer.
type BlockSize = Int where it == small_block_size or it == large_block_size

spec fn are_bounds_of(blocks: [Bounds], edges: [Edge], size: BlockSize) -> Bool {
  blocks.size == edges.size.ceil_div(size)
    and every i, edge in edges { encloses(blocks[i / size], edge) }
}

// The positions of the edges from `start` up to, but not including, `end`.
data Span { start: Int, end: Int }

// The edges of a block, leaving out any from `limit` on.
fn span_of(block: Int, size: BlockSize, limit: Int) -> Span {
  Span { start: block * size, end: min((block + 1) * size, limit) }
}

fn bound_blocks(edges: [Edge], size: BlockSize) -> List<Bounds> {
  claim are_bounds_of(result, edges, size)

  var blocks = List<Bounds>()
  for block in 0..edges.size.ceil_div(size) {
    Span { start, end } = span_of(block, size, edges.size)
    blocks.push(Bounds.around(edges[start..end]))
  }

  blocks
}

// Two edges that meet where they shouldn't. Edge n starts at corner n.
pub data Clash { first: Size, second: Size }

// Neighbors share a corner, so they only clash if one doubles back along the other.
pub spec fn edges_clash(edges: [Edge], first: Int, second: Int) -> Bool {
  a = edges[first]
  b = edges[second]
  if second == first + 1 {
    is_on_edge(a.from.fine(), b) or is_on_edge(b.to.fine(), a)
  } else if first == 0 and second == edges.size - 1 {
    is_on_edge(b.from.fine(), a) or is_on_edge(a.to.fine(), b)
  } else {
    edges_meet(a, b)
  }
}

pub spec fn is_simple(edges: [Edge]) -> Bool {
  every second in 0..edges.size {
    every first in 0..second { not edges_clash(edges, first, second) }
  }
}

// Joins each corner to the next, and the last to the first.
pub fn outline(corners: [Point]) -> List<Edge> {
  claim result.size == corners.size
  claim every i, edge in result {
    edge.from == corners[i] and edge.to == corners[if i == corners.size - 1 { 0 } else { i + 1 }]
  }

  List.filled_by(corners.size, i => Edge { from: corners[i], to: corners[(i + 1) % corners.size] })
}

fn doubles_back(edge: Edge, next: Edge) -> Bool {
  next.contains(edge.from.fine()) or edge.contains(next.to.fine())
}

fn clashes(edges: [Edge], first: Int, second: Int) -> Bool {
  require 0 <= first < second < edges.size
  claim result == edges_clash(edges, first, second)

  if second == first + 1 { return doubles_back(edges[first], edges[second]) }
  if first == 0 and second == edges.size - 1 { return doubles_back(edges[second], edges[first]) }
  edges[first].meets(edges[second])
}

fn find_clash(edges: [Edge], small_blocks: [Bounds]) -> Clash? {
  proved require are_bounds_of(small_blocks, edges, small_block_size)
  claim (result is none) == is_simple(edges)
  claim if result is some(clash) {
    clash.first < clash.second < edges.size and edges_clash(edges, clash.first, clash.second)
  }

  for second in 0..edges.size {
    // No two of the earlier edges clash.
    invariant every done in 0..second {
      every first in 0..done { not edges_clash(edges, first, done) }
    }

    for block in 0..second.ceil_div(small_block_size) {
      invariant every first in 0..second {
        if first < block * small_block_size { not edges_clash(edges, first, second) }
      }

      Span { start, end } = span_of(block, small_block_size, second)
      if small_blocks[block].is_clear_of(edges[second]) {
        prove every first in start..end { not edges_clash(edges, first, second) } by {
          clear_edge_meets_nothing_inside(small_blocks[block], edges[first], edges[second])
        }

        continue
      }

      for first in start..end {
        if clashes(edges, first, second) { return Clash { first, second } }
      }
    }
  }

  none
}

pub fn Polygon.new(corners: Corners) -> Polygon {
  claim succeeds == is_simple(outline(corners))
  claim if succeeds { result.edges == outline(corners) }
  claim if fails Clash(clash) {
    clash.first < clash.second < corners.size
      and edges_clash(outline(corners), clash.first, clash.second)
  }

  edges = outline(corners)
  small_blocks = bound_blocks(edges, small_block_size)
  if find_clash(edges, small_blocks) is some(clash) { fail clash }
  Polygon {
    edges,
    bounds: Bounds.around(edges),
    small_blocks,
    large_blocks: bound_blocks(edges, large_block_size),
  }
}

// A point is in a polygon if it's on the outline, or a ray from it crosses the outline an odd
// number of times.
pub spec fn is_in_polygon(point: FinePoint, polygon: Polygon) -> Bool {
  polygon.edges.any(edge => is_on_edge(point, edge))
    or polygon.edges.count(edge => crosses_ray(edge, point)) % 2 == 1
}

pub proof fn polygon_is_within_bounds(polygon: Polygon, point: FinePoint) {
  claim if is_in_polygon(point, polygon) { polygon.bounds.contains(point) }

  if not polygon.bounds.contains(point) {
    ends_decide_crossings(polygon.bounds, polygon.edges, point)
  }
}

// A block of either size, with the position just past its last edge.
data Block { bounds: Bounds, end: Size }

// The block to take next, from the edge at `at` on. That's the large one if the point is outside
// its bounds, since then all of it can be skipped, and otherwise the small one.
inline fn Polygon.block_at(self, at: Size, point: FinePoint) -> Block {
  require at < @edges.size
  claim at < result.end <= @edges.size
  claim every edge in @edges[at..result.end] { encloses(result.bounds, edge) }

  large = at / large_block_size
  if not @large_blocks[large].contains(point) {
    end = span_of(large, large_block_size, @edges.size).end
    return Block { bounds: @large_blocks[large], end }
  }

  small = at / small_block_size
  Block { bounds: @small_blocks[small], end: span_of(small, small_block_size, @edges.size).end }
}

pub fn Polygon.contains(self, point: FinePoint) -> Bool {
  claim result == is_in_polygon(point, self)
  claim never panics

  // This leaves out pairs of crossings, so it only tells whether they're odd or even.
  var crossings = 0, done = 0
  while done < @edges.size {
    invariant 0 <= crossings <= done <= @edges.size
    invariant every edge in @edges[..done] { not is_on_edge(point, edge) }
    invariant crossings % 2 == @edges[..done].count(edge => crosses_ray(edge, point)) % 2

    Block { bounds, end } = @block_at(done, point)
    edges = @edges[done..end]
    if bounds.contains(point) {
      if edges.any(edge => edge.contains(point)) { return true }
      crossings += edges.count(edge => edge.passes_right_of(point))
    } else {
      proof ends_decide_crossings(bounds, edges, point)
      (from, to) = (edges[0].from, edges[edges.size - 1].to)
      crossings += Int(has_odd_crossings_from_outside(bounds, from, to, point))
    }

    done = end
  }

  crossings % 2 == 1
}
