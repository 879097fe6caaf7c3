// Points and circles on a flat map. Every test here is done in whole numbers, so none of them
// rounds.

// These limits let a sum of two products of differences fit in an i128.
pub type Number = Decimal(9)
pub type Coordinate = Number where -1_000_000_000 <= it <= 1_000_000_000
pub type Radius = Number where 0 <= it <= 1_000_000_000

pub data Point { x: Coordinate, y: Coordinate }

pub Point is Shown {
  fn text(self) -> Text {
    "({@x.text().without_trailing_zeros()}, {@y.text().without_trailing_zeros()})"
  }
}

// A fix's coordinate has 20 decimal places, so it divides each billionth into this many steps.
pub const fine_steps = 100_000_000_000
pub type Excess = Int where 0 <= it < fine_steps

// This is `excess` steps above `floor`. Nearly every test is settled by `floor` alone.
pub data FineCoordinate { floor: Coordinate, excess: Excess }
  where floor < 1_000_000_000 or excess == 0

pub fn FineCoordinate.at(floor: Coordinate) -> FineCoordinate {
  FineCoordinate { floor, excess: 0 }
}

pub spec fn FineCoordinate.units(self) -> Int { @floor.units * fine_steps + @excess }

pub FineCoordinate is Shown {
  fn text(self) -> Text {
    units = i128(@floor.units) * fine_steps + @excess
    digits = units.abs().text().pad_start(21, '0')
    point = digits.size - 20
    "{if units < 0 { "-" } else { "" }}{digits[..point]}.{digits[point..]}".without_trailing_zeros()
  }
}

// The distance from one coordinate to another, in billionths, and wide enough to multiply.
pub fn offset(from: Coordinate, to: Coordinate) -> i128 { i128(to.units) - from.units }

pub data Circle { center: Point, radius: Radius }

pub spec fn squared_distance(a: Point, b: Point) -> Int {
  (a.x.units - b.x.units) * (a.x.units - b.x.units)
    + (a.y.units - b.y.units) * (a.y.units - b.y.units)
}

pub spec fn is_in_circle(point: Point, circle: Circle) -> Bool {
  squared_distance(point, circle.center) <= circle.radius.units * circle.radius.units
}

pub fn Circle.contains(self, point: Point) -> Bool {
  claim result == is_in_circle(point, self)
  claim never panics

  dx = offset(@center.x, point.x)
  dy = offset(@center.y, point.y)
  radius = i128(@radius.units)
  dx * dx + dy * dy <= radius * radius
}

pub const coordinate_rule = "a number from -1000000000 to 1000000000, with at most 9 decimal places"
pub const radius_rule = "a number from 0 to 1000000000, with at most 9 decimal places"

// `Number.read` gives a text's exact value, and refuses one that it would have to round.
pub spec fn is_written_number(text: Str, number: Number) -> Bool { Number.read(text) == number }

pub fn parse_coordinate(text: Str) -> Coordinate? {
  claim if result is some(coordinate) { is_written_number(text, coordinate) }
  claim if Number.read(text) is some(number) and -1_000_000_000 <= number <= 1_000_000_000 {
    result is not none
  }

  // Every point of the map can be written, down to the last billionth.
  claim every coordinate: Coordinate {
    if text == fixed_point_text(coordinate.units, 9) { result == coordinate }
  }

  Coordinate.of(try Number.read(text))
}

pub fn parse_radius(text: Str) -> Radius? {
  claim if result is some(radius) { is_written_number(text, radius) }
  claim if Number.read(text) is some(number) and 0 <= number <= 1_000_000_000 { result is not none }

  Radius.of(try Number.read(text))
}
