fn at(x: Coordinate, y: Coordinate) -> Point { Point { x, y } }

test "a circle includes its boundary, and not a billionth more" {
  // In floating point, the first of these is outside.
  circle = Circle { center: at(500_000.1, 4_100_000.3), radius: 0.5 }
  expect circle.contains(at(500_000.4, 4_100_000.7))
  expect not circle.contains(at(500_000.4, 4_100_000.700000001))
  expect circle.contains(at(499_999.6, 4_100_000.3))
  expect not circle.contains(at(499_999.599999999, 4_100_000.3))
}

test "a circle is exact at the limits of the map" {
  circle = Circle { center: at(-1_000_000_000, -1_000_000_000), radius: 1_000_000_000 }
  expect circle.contains(at(0, -1_000_000_000))
  expect not circle.contains(at(0, -999_999_999.999999999))
  expect not circle.contains(at(1_000_000_000, 1_000_000_000))
}

test "a circle with no radius is just its center" (center: Point, point: Point) {
  circle = Circle { center, radius: 0 }
  expect circle.contains(center)
  expect circle.contains(point) == (point == center)
}

expect "{at(100, -0.25)}" == "(100, -0.25)"

test "a number is read exactly or refused" {
  expect parse_coordinate("-999999999.999999999") == -999_999_999.999999999
  expect parse_coordinate(each("500000", "+500000.0", "5e+05", "500000.000000000000")) == 500_000
  expect parse_coordinate(each("0.0000000001", "1e-10", "1000000000.000000001", "1e999")) is none
  expect parse_coordinate(each("", "-", ".", "NaN", "inf", "1,5", "12m")) is none
  expect parse_radius("0") == 0
  expect parse_radius(each("-0.000000001", "1000000001")) is none
}

test "a coordinate reads back as it was printed" (coordinate: Coordinate) {
  expect parse_coordinate(coordinate.text()) == coordinate
}
