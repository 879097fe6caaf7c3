import ./geometry { Number }
import ./points { at }

test "an edge includes its ends and the points between, and not a billionth more" {
  edge = Edge { from: at(0.1, 0.1), to: at(0.7, 0.3) }
  expect edge.contains(each(at(0.1, 0.1), at(0.4, 0.2), at(0.7, 0.3)).fine())
  expect not edge.contains(each(at(0.4, 0.200000001), at(0.4, 0.199999999), at(1, 0.4)).fine())
}

test "an edge is exact across the whole map" {
  edge = Edge { from: at(-1_000_000_000, -1_000_000_000), to: at(1_000_000_000, 1_000_000_000) }
  expect edge.contains(at(999_999_999.999999999, 999_999_999.999999999).fine())
  expect not edge.contains(at(999_999_999.999999999, 999_999_999.999999998).fine())
}

// Steps along both edges, and looks for a point that they share. On a grid of 3 by 3, edges can
// only meet at a multiple of 1/840 of their lengths.
fn share_a_point(a: Edge, b: Edge) -> Bool {
  Set.of(points_along(a)).has_any(Set.of(points_along(b)))
}

fn points_along(edge: Edge) -> List<(Int, Int)> {
  List.filled_by(
    841,
    step => (
      edge.from.x.units * (840 - step) + edge.to.x.units * step,
      edge.from.y.units * (840 - step) + edge.to.y.units * step,
    ),
  )
}

test "on a small grid, two edges meet just when they share a point" {
  var edges = List<Edge>()
  points = List.filled_by(9, i => at(Number(i % 3), Number(i / 3)))
  for from in points {
    for to in points { edges.push(Edge { from, to }) }
  }

  for a in edges {
    for b in edges { expect a.meets(b) == share_a_point(a, b) }
  }
}
