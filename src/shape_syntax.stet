// Reads the part of a script that follows the word `circle` or `polygon`.
//
//   circle  = "(" point "," radius ")"
//   polygon = "(" point { "," point } [ "," ] ")"
//   point   = "(" x "," y ")"
import scan { Scanner }
import ./geometry { Circle, Point, is_written_number }
import ./polygon { Clash, Corners, Polygon }

// This has every letter, so that a number with a unit, such as 12m, is refused as a whole.
const number_bytes = ascii_set_where(c => c is '0'..='9' | 'a'..='z' | 'A'..='Z' | '+' | '-' | '.')

// Returns the offset of the next token.
pub fn token_start(edit input: Scanner) -> Size {
  _ = input.skip_to_token()
  input.offset()
}

// The whole of the number or the length of time that comes next.
pub spec fn next_value(input: Scanner) -> Str {
  var ahead = input
  _ = ahead.skip_to_token()
  ahead.eat_word(number_bytes)
}

// Reads a number or a length of time. `expected` describes what `parse` accepts.
pub fn read_value<T: Plain>(edit input: Scanner, expected: Str, parse: fn(Str) -> T?) -> T {
  claim if parse(next_value(old input)) is some(value) {
    succeeds and identical(result, value)
  } else {
    fails
  }

  start = token_start(edit input)
  parse(input.eat_word(number_bytes)) else fail input.error_at(start, "expected {expected}")
}

spec fn past_token(input: Scanner, token: Str) -> Scanner {
  var ahead = input
  _ = ahead.eat_token(token)
  ahead
}

spec fn past_value(input: Scanner) -> Scanner {
  var ahead = input
  _ = ahead.skip_to_token()
  _ = ahead.eat_word(number_bytes)
  ahead
}

spec fn at_x(input: Scanner) -> Scanner { past_token(input, "(") }
spec fn at_y(input: Scanner) -> Scanner { past_token(past_value(at_x(input)), ",") }
spec fn past_point(input: Scanner) -> Scanner { past_token(past_value(at_y(input)), ")") }

spec fn is_written_point(input: Scanner, point: Point) -> Bool {
  is_written_number(next_value(at_x(input)), point.x)
    and is_written_number(next_value(at_y(input)), point.y)
}

fn read_point(edit input: Scanner) -> Point {
  claim if succeeds {
    is_written_point(old input, result) and input == past_point(old input)
  }

  if not input.eat_token("(") { fail input.error("expected a point, such as (120, -4.5)") }
  x = read_value(edit input, geometry.coordinate_rule, geometry.parse_coordinate)
  input.expect_token(",")
  y = read_value(edit input, geometry.coordinate_rule, geometry.parse_coordinate)
  input.expect_token(")")
  Point { x, y }
}

pub fn read_circle(edit input: Scanner) -> Circle {
  spec at_center = past_token(old input, "(")
  spec at_radius = past_token(past_point(at_center), ",")
  claim if succeeds {
    is_written_point(at_center, result.center)
      and is_written_number(next_value(at_radius), result.radius)
  }

  input.expect_token("(")
  center = read_point(edit input)
  input.expect_token(",")
  radius = read_value(edit input, "a radius, {geometry.radius_rule}", geometry.parse_radius)
  input.expect_token(")")
  Circle { center, radius }
}

// A corner, and where the script has it.
data WrittenCorner { point: Point, offset: Size }

fn read_corners(edit input: Scanner) -> List<WrittenCorner> {
  var corners = List<WrittenCorner>()
  input.expect_token("(")
  while not input.eat_token(")") {
    offset = token_start(edit input)
    corners.push(WrittenCorner { point: read_point(edit input), offset })
    if not input.eat_token(",") and input.peek_byte() != ')' {
      fail input.error(`expected "," or ")"`)
    }
  }

  // Mapping software repeats the first corner at the end, and digitizing can repeat any of them.
  corners.dedup_by(corner => corner.point)
  if corners.size > 1 and corners[0].point == corners[corners.size - 1].point { _ = corners.pop() }
  corners
}

fn describe_edge(script: Str, corners: [WrittenCorner], edge: Size) -> Text {
  from = corners[edge]
  to = corners[(edge + 1) % corners.size]
  start = scan.position(script, from.offset)
  "the edge from {from.point} to {to.point}, which starts at line {start.line}, column {start.column}"
}

pub fn read_polygon(edit input: Scanner) -> Polygon {
  start = token_start(edit input)
  written = read_corners(edit input)
  corners = Corners.of(written.map(corner => corner.point))
    else fail input.error_at(start, "a polygon needs at least three different corners")

  Polygon(corners) catch Clash(clash) {
    first = describe_edge(input.text, written, clash.first)
    second = describe_edge(input.text, written, clash.second)
    message =
      "this polygon crosses or touches itself, where these edges meet:\n  {first}\n  {second}"
    fail input.error_at(start, message)
  }
}
