import ./points { at, fine }

test "a circle includes its boundary, and not a billionth more" {
  // In floating point, the first of these is outside.
  circle = Circle { center: at(500_000.1, 4_100_000.3), radius: 0.5 }
  expect circle.contains(at(500_000.4, 4_100_000.7).fine())
  expect not circle.contains(at(500_000.4, 4_100_000.700000001).fine())
  expect circle.contains(at(499_999.6, 4_100_000.3).fine())
  expect not circle.contains(at(499_999.599999999, 4_100_000.3).fine())
}

test "a circle includes its boundary, down to the twentieth place" {
  circle = Circle { center: at(0, 0), radius: 5 }
  (x, y) = (each("", "-"), each("", "-"))
  expect circle.contains(fine("{x}4.05877983098283491328", "{y}2.91998395262832738304"))
  expect circle.contains(fine("{x}4.05877983098283491327", "{y}2.91998395262832738304"))
  expect not circle.contains(fine("{x}4.05877983098283491329", "{y}2.91998395262832738304"))

  // This is outside by the square of the smallest step.
  expect not circle.contains(fine("{x}5", "{y}1e-20"))
  expect not Circle { center: at(0, 0), radius: 0 }.contains(fine("0", "{y}1e-20"))
}

test "a circle is exact at the limits of the map" {
  circle = Circle { center: at(-1_000_000_000, -1_000_000_000), radius: 1_000_000_000 }
  expect circle.contains(at(0, -1_000_000_000).fine())
  expect not circle.contains(at(0, -999_999_999.999999999).fine())
  expect not circle.contains(at(1_000_000_000, 1_000_000_000).fine())
}

test "the largest circle is exact to the twentieth place" {
  circle = Circle { center: at(-1_000_000_000, -1_000_000_000), radius: 1_000_000_000 }
  expect circle.contains(fine("-1e-20", "-999999999.99999999999999999999"))
  expect not circle.contains(fine("0", "-999999999.99999999999999999999"))
  expect not circle.contains(fine("999999999.99999999999999999999", "1e9"))
}

test "a circle with no radius is just its center" (center: Point, point: Point) {
  circle = Circle { center, radius: 0 }
  expect circle.contains(center.fine())
  expect circle.contains(point.fine()) == (point == center)
}

expect "{at(100, -0.25)}" == "(100, -0.25)"

test "a message gives the limits of a script's numbers" {
  expect script_coordinate_rule
    == "a number from -1000000000 to 1000000000, with at most 9 decimal places"
  expect radius_rule == "a number from 0 to 1000000000, with at most 9 decimal places"
}

test "a number is read exactly or refused" {
  expect parse_script_coordinate("-999999999.999999999") == -999_999_999.999999999
  expect parse_script_coordinate(each("500000", "+500000.0", "5e+05", "500000.000000000000"))
    == 500_000
  expect parse_script_coordinate(each("0.0000000001", "1e-10", "1000000000.000000001", "1e999"))
    is none
  expect parse_script_coordinate(each("", "-", ".", "NaN", "inf", "1,5", "12m")) is none
  expect parse_radius("0") == 0
  expect parse_radius(each("-0.000000001", "1000000001")) is none
}

test "a coordinate reads back as it was printed" (coordinate: Coordinate) {
  expect parse_script_coordinate(coordinate.text()) == coordinate
}

type Whole = Int where 0 <= it <= 1_000_000_001
type Billionths = Int where 0 <= it <= 999_999_999

test "each way of writing a number gives its exact value" (
  is_negative: Bool,
  whole: Whole,
  billionths: Billionths,
) {
  magnitude = whole * 1_000_000_000 + billionths
  number = Number.units(if is_negative { -magnitude } else { magnitude })
  is_on_map = magnitude <= 1_000_000_000_000_000_000
  sign = if is_negative { "-" } else { "" }
  fraction = billionths.zero_pad(9)
  for digits in [
    "{whole}.{fraction}",
    "{whole}.{fraction}".without_trailing_zeros(),
    "00{whole}.{fraction}000000000000",
    "{magnitude}e-9",
    "0.{magnitude.zero_pad(19)}E+10",
  ] {
    expect parse_script_coordinate(sign + digits) == if is_on_map { some(number) } else { none }
    expect parse_radius(sign + digits)
      == if is_on_map and number >= 0 { some(number) } else { none }
  }
}

test "a digit past the ninth place is refused, however far past it is" (
  coordinate: Coordinate,
  zeros: u8,
) {
  text = coordinate.text() + "0".repeat(zeros) + each("1", "5", "9")
  expect parse_script_coordinate(text) is none
  expect parse_radius(text) is none
}
