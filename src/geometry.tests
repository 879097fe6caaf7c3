fn at(x: Coordinate, y: Coordinate) -> Point { Point { x, y } }

test "a circle includes its boundary, and not a billionth more" {
  // In floating point, the first of these is outside.
  circle = Circle { center: at(500_000.1, 4_100_000.3), radius: 0.5 }
  expect circle.contains(at(500_000.4, 4_100_000.7))
  expect not circle.contains(at(500_000.4, 4_100_000.700000001))
  expect circle.contains(at(499_999.6, 4_100_000.3))
  expect not circle.contains(at(499_999.599999999, 4_100_000.3))
}

test "a circle is exact at the limits of the map" {
  circle = Circle { center: at(-1_000_000_000, -1_000_000_000), radius: 1_000_000_000 }
  expect circle.contains(at(0, -1_000_000_000))
  expect not circle.contains(at(0, -999_999_999.999999999))
  expect not circle.contains(at(1_000_000_000, 1_000_000_000))
}

test "a circle with no radius is just its center" (center: Point, point: Point) {
  circle = Circle { center, radius: 0 }
  expect circle.contains(center)
  expect circle.contains(point) == (point == center)
}

expect "{at(100, -0.25)}" == "(100, -0.25)"
