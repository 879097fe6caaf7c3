// Points and circles on a flat map. Every test here is done in whole numbers, so none of them
// rounds.

// How far the map reaches from zero, each way. This and the nine places let a sum of two products
// of deltas fit in an i128.
pub const map_limit = 1_000_000_000

pub type Number = Decimal(9)
pub type Coordinate = Number where -map_limit <= it <= map_limit
pub type Radius = Number where 0 <= it <= map_limit

pub data Point { x: Coordinate, y: Coordinate }

pub Point is Shown {
  fn text(self) -> Text {
    "({@x.text().without_trailing_zeros()}, {@y.text().without_trailing_zeros()})"
  }
}

// A fix's coordinate has 20 decimal places, so it divides each billionth into this many steps.
pub const fine_steps = 100_000_000_000
pub type Excess = Int where 0 <= it < fine_steps

// This is `excess` steps above `floor`. Nearly every test is settled by `floor` alone.
pub data FineCoordinate { floor: Coordinate, excess: Excess } where floor < map_limit or excess == 0

pub fn FineCoordinate.at(floor: Coordinate) -> FineCoordinate {
  FineCoordinate { floor, excess: 0 }
}

pub spec fn FineCoordinate.units(self) -> Int { @floor.units * fine_steps + @excess }

pub fn FineCoordinate.ceiling(self) -> Coordinate { Number.units(@floor.units + Int(@excess > 0)) }

// These compare with a script's coordinate, exactly.
pub fn FineCoordinate.is_at_least(self, other: Coordinate) -> Bool {
  claim result == (@units() >= other.units * fine_steps)

  @floor >= other
}

pub fn FineCoordinate.is_at_most(self, other: Coordinate) -> Bool {
  claim result == (@units() <= other.units * fine_steps)

  @floor.units + Int(@excess > 0) <= other.units
}

pub FineCoordinate is Shown {
  fn text(self) -> Text {
    units = i128(@floor.units) * fine_steps + @excess
    digits = units.abs().text().pad_start(21, '0')
    point = digits.size - 20
    "{if units < 0 { "-" } else { "" }}{digits[..point]}.{digits[point..]}".without_trailing_zeros()
  }
}

// Where a fix is.
pub data FinePoint { x: FineCoordinate, y: FineCoordinate }

pub FinePoint is Shown {
  fn text(self) -> Text { "({@x}, {@y})" }
}

pub fn Point.fine(self) -> FinePoint {
  FinePoint { x: FineCoordinate.at(@x), y: FineCoordinate.at(@y) }
}

pub fn FinePoint.has_excess(self) -> Bool { @x.excess != 0 or @y.excess != 0 }

// The change from one coordinate to another, in billionths, and wide enough to multiply.
pub fn delta(from: Coordinate, to: Coordinate) -> i128 { i128(to.units) - from.units }

// The same in fine steps, whose products only a claim can hold.
pub spec fn fine_delta(from: Coordinate, to: FineCoordinate) -> Int {
  to.units() - from.units * fine_steps
}

pub data Circle { center: Point, radius: Radius }

pub spec fn squared_distance(point: FinePoint, center: Point) -> Int {
  fine_delta(center.x, point.x) * fine_delta(center.x, point.x)
    + fine_delta(center.y, point.y) * fine_delta(center.y, point.y)
}

pub spec fn squared_radius(circle: Circle) -> Int {
  (circle.radius.units * fine_steps) * (circle.radius.units * fine_steps)
}

pub spec fn is_in_circle(point: FinePoint, circle: Circle) -> Bool {
  squared_distance(point, circle.center) <= squared_radius(circle)
}

// Across the whole map, moving a point by less than a billionth each way changes a sum of two
// products of deltas by less than this. So a sum that's further from zero keeps its sign.
pub const max_sway = 9_000_000_000_000_000_000

pub fn Circle.contains(self, point: FinePoint) -> Bool {
  claim result == is_in_circle(point, self)
  claim never panics

  dx = delta(@center.x, point.x.floor)
  dy = delta(@center.y, point.y.floor)
  radius = i128(@radius.units)
  coarse = dx * dx + dy * dy - radius * radius
  if coarse > max_sway { return false }
  if coarse < -max_sway or not point.has_excess() { return coarse <= 0 }

  // In fine steps, that sum is `fine_steps * middle + least`, which may not fit in an i128.
  (ex, ey) = (i128(point.x.excess), i128(point.y.excess))
  middle = fine_steps * coarse + 2 * (dx * ex + dy * ey)
  least = ex * ex + ey * ey
  middle <= (-least).floor_div(fine_steps)
}

pub const script_coordinate_rule =
  "a number from -{map_limit} to {map_limit}, with at most 9 decimal places"

pub const radius_rule = "a number from 0 to {map_limit}, with at most 9 decimal places"

// `Number.read` gives a text's exact value, and refuses one that it would have to round.
pub spec fn is_written_number(text: Str, number: Number) -> Bool { Number.read(text) == number }

// This writes out the limit that README.md gives, so that a slip in `map_limit` breaks the claims.
spec fn is_on_map(number: Number) -> Bool { -1_000_000_000 <= number <= 1_000_000_000 }

// A fix's coordinate can be finer, and fine_syntax.stet reads that.
pub fn parse_script_coordinate(text: Str) -> Coordinate? {
  claim if result is some(coordinate) { is_written_number(text, coordinate) }
  claim if Number.read(text) is some(number) and is_on_map(number) { result is not none }

  // Every point of the map can be written, down to the last billionth.
  claim every coordinate: Coordinate {
    if text == fixed_point_text(coordinate.units, 9) { result == coordinate }
  }

  Coordinate.of(try Number.read(text))
}

pub fn parse_radius(text: Str) -> Radius? {
  claim if result is some(radius) { is_written_number(text, radius) }
  claim if Number.read(text) is some(number) and number >= 0 and is_on_map(number) {
    result is not none
  }

  Radius.of(try Number.read(text))
}
