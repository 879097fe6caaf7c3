// Reads the part of a script that follows the word `circle` or `polygon`.
//
//   circle  = "(" point "," radius ")"
//   polygon = "(" point { "," point } [ "," ] ")"
//   point   = "(" x "," y ")"
import scan { Scanner }
import ./edges { Edge }
import ./geometry { Circle, Point, is_written_number }
import ./polygon { Clash, Corners, Polygon, is_simple }

// This has every letter, so that a number with a unit, such as 12m, is refused as a whole.
const number_bytes = ascii_set_where(c => c is '0'..='9' | 'a'..='z' | 'A'..='Z' | '+' | '-' | '.')

// Returns where the next token starts, in bytes from the top of the script.
pub fn token_start(edit input: Scanner) -> Size {
  _ = input.skip_to_token()
  input.offset()
}

// The whole of the number or the length of time that comes next.
pub spec fn next_value(input: Scanner) -> Str {
  var ahead = input
  _ = ahead.skip_to_token()
  ahead.eat_word(number_bytes)
}

// Reads a number or a length of time. `expected` describes what `parse` accepts.
pub fn read_value<T: Plain>(edit input: Scanner, expected: Str, parse: fn(Str) -> T?) -> T {
  claim if parse(next_value(old input)) is some(value) {
    succeeds and identical(result, value)
  } else {
    fails
  }

  start = token_start(edit input)
  parse(input.eat_word(number_bytes)) else fail input.error_at(start, "expected {expected}")
}

// These say where each part of a shape is written, by reading ahead on a copy of the input.
spec fn past_token(input: Scanner, token: Str) -> Scanner {
  var ahead = input
  _ = ahead.eat_token(token)
  ahead
}

spec fn past_value(input: Scanner) -> Scanner {
  var ahead = input
  _ = ahead.skip_to_token()
  _ = ahead.eat_word(number_bytes)
  ahead
}

spec fn at_x(input: Scanner) -> Scanner { past_token(input, "(") }
spec fn at_y(input: Scanner) -> Scanner { past_token(past_value(at_x(input)), ",") }
spec fn past_point(input: Scanner) -> Scanner { past_token(past_value(at_y(input)), ")") }

spec fn is_written_point(input: Scanner, point: Point) -> Bool {
  is_written_number(next_value(at_x(input)), point.x)
    and is_written_number(next_value(at_y(input)), point.y)
}

fn read_point(edit input: Scanner) -> Point {
  claim if succeeds {
    is_written_point(old input, result) and input == past_point(old input)
  }

  if not input.eat_token("(") { fail input.error("expected a point, such as (120, -4.5)") }
  x = read_value(edit input, geometry.script_coordinate_rule, geometry.parse_script_coordinate)
  input.expect_token(",")
  y = read_value(edit input, geometry.script_coordinate_rule, geometry.parse_script_coordinate)
  input.expect_token(")")
  Point { x, y }
}

pub fn read_circle(edit input: Scanner) -> Circle {
  spec at_center = past_token(old input, "(")
  spec at_radius = past_token(past_point(at_center), ",")
  claim if succeeds {
    is_written_point(at_center, result.center)
      and is_written_number(next_value(at_radius), result.radius)
  }

  input.expect_token("(")
  center = read_point(edit input)
  input.expect_token(",")
  radius = read_value(edit input, "a radius, {geometry.radius_rule}", geometry.parse_radius)
  input.expect_token(")")
  Circle { center, radius }
}

// A corner, and where the script has it.
data WrittenCorner { point: Point, start: Size }

fn read_corners(edit input: Scanner) -> List<WrittenCorner> {
  // Each point that's read becomes a corner, in the script's order.
  claim if succeeds {
    result.size == read_point.calls.size
      and every i, corner in result { read_point.calls[i].result == corner.point }
  }

  var corners = List<WrittenCorner>()
  input.expect_token("(")
  while not input.eat_token(")") {
    start = token_start(edit input)
    corners.push(WrittenCorner { point: read_point(edit input), start })
    if not input.eat_token(",") and input.peek_byte() != ')' {
      fail input.error(`expected "," or ")"`)
    }
  }

  corners
}

// Joins each corner to the next, and leaves out an edge of no length.
spec fn path_through(corners: [WrittenCorner]) -> [Edge] {
  if corners.size < 2 { return [] }
  earlier = corners[..corners.size - 1]
  path_through(earlier) + step(earlier[earlier.size - 1].point, corners[corners.size - 1].point)
}

spec fn step(from: Point, to: Point) -> [Edge] {
  if from == to { [] } else { [Edge { from, to }] }
}

// The outline that the script draws: through every corner that it gives, and back to the first.
spec fn drawn_outline(corners: [WrittenCorner]) -> [Edge] {
  if corners.size == 0 { return [] }
  path_through(corners) + step(corners[corners.size - 1].point, corners[0].point)
}

// Mapping software repeats the first corner at the end, and digitizing can repeat any of them.
fn without_repeats(take corners: List<WrittenCorner>) -> List<WrittenCorner> {
  // Joining up the corners that are left gives just the outline that was drawn.
  spec drawn = drawn_outline(old corners)
  claim if result.size < 2 { drawn.size == 0 } else { drawn.size == result.size }
  claim every i, edge in drawn {
    edge.from == result[i].point
      and edge.to == result[if i == result.size - 1 { 0 } else { i + 1 }].point
  }

  proof dedup_keeps_path(corners)
  corners.dedup_by(corner => corner.point)
  if corners.size > 1 and corners[0].point == corners[corners.size - 1].point { _ = corners.pop() }
  corners
}

proof fn dedup_keeps_path(corners: [WrittenCorner]) {
  spec kept = corners.deduped_by(corner => corner.point)
  spec path = path_through(corners)
  claim if corners.size > 0 {
    kept[0] == corners[0]
      and kept[kept.size - 1].point == corners[corners.size - 1].point
      and path.size == kept.size - 1
  }

  claim every i, edge in path {
    edge.from == kept[i].point and edge.to == kept[i + 1].point and edge.from != edge.to
  }

  if corners.size > 0 { dedup_keeps_path(corners[..corners.size - 1]) }
}

fn describe_edge(script: Str, corners: [WrittenCorner], edge: Size) -> Text {
  from = corners[edge]
  to = corners[(edge + 1) % corners.size]
  place = scan.position(script, from.start)
  "the edge from {from.point} to {to.point}, which starts at line {place.line}, column {place.column}"
}

pub fn read_polygon(edit input: Scanner) -> Polygon {
  // The outline that's drawn is the one that's checked, and the one that's used.
  claim read_corners.calls.size == 1 and if succeeds { read_corners returned _ }
  claim every read_corners(_) returned given {
    if drawn_outline(given).size >= 3 and is_simple(drawn_outline(given)) {
      succeeds and result.edges == drawn_outline(given)
    } else {
      fails
    }
  }

  start = token_start(edit input)
  written = without_repeats(read_corners(edit input))
  corners = Corners.of(written.map(corner => corner.point))
    else fail input.error_at(start, "a polygon needs at least three different corners")

  Polygon(corners) catch Clash(clash) {
    first = describe_edge(input.text, written, clash.first)
    second = describe_edge(input.text, written, clash.second)
    message =
      "this polygon crosses or touches itself, where these edges meet:\n  {first}\n  {second}"
    fail input.error_at(start, message)
  }
}
