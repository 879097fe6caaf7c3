fn circle_from(text: Str) -> Circle {
  var input = scan.new(text)
  read_circle(edit input)
}

fn polygon_from(text: Str) -> Polygon {
  var input = scan.new(text)
  read_polygon(edit input)
}

fn mistake(read: fn() fails scan.ParseError) -> Text {
  read() catch e { return "{e.line}:{e.column}: {e.message}" }
  "no mistake"
}

test "a circle is read exactly" (circle: Circle) {
  expect circle_from("( {circle.center} ,\n{circle.radius} )") == circle
}

test "a bad circle is reported where it goes wrong" {
  expect mistake(() => _ = circle_from("(1, 2, 3)")) == "1:2: expected a point, such as (120, -4.5)"
  expect mistake(() => _ = circle_from("((1, 0.0000000001), 3)"))
    == "1:6: expected {geometry.script_coordinate_rule}"
  radius = each("-3", "3m", "")
  expect mistake(() => _ = circle_from("((1, 2), {radius})"))
    == "1:10: expected a radius, {geometry.radius_rule}"
}

test "repeated corners and a trailing comma don't change a polygon" {
  written = each(
    "((0,0), (4,0), (0,3),)",
    "((0,0), (4,0), (0,3), (0,0))",
    "((0,0), (0,0), (4,0), (4.0,0), (0,3), (0,0), (0,0))",
  )
  expect polygon_from(written).edges == polygon_from("((0,0), (4,0), (0,3))").edges
}

type Repeats = Int where 0 <= it <= 2

test "a polygon has the corners that were written, however often each is repeated" (
  a: Point,
  b: Point,
  c: Point,
  d: Point,
  repeats: [Repeats; 5],
) {
  corners = [a, b, c, d]
  if a == b or b == c or c == d or d == a { return }

  var text = "("
  for i, corner in corners { text.add("{corner}, ".repeat(1 + repeats[i])) }
  text.add("{a}, ".repeat(repeats[4]) + ")")

  expected = Polygon(copy corners[..]) catch Clash(clash) {
    message = mistake(() => _ = polygon_from(text))
    for edge in [clash.first, clash.second] {
      expect message.contains("the edge from {corners[edge]} to {corners[(edge + 1) % 4]},")
    }

    return
  }

  expect polygon_from(text).edges == expected.edges
}

test "a corner that comes back later isn't a repeat" {
  figure_eight = "((0,0), (2,2), (4,4), (4,0), (2,2), (0,4))"
  expect mistake(() => _ = polygon_from(figure_eight)).starts_with("1:1: this polygon crosses")
  back_to_start = "((0,0), (4,0), (4,4), (0,0), (-4,4), (-4,0))"
  expect mistake(() => _ = polygon_from(back_to_start)).starts_with("1:1: this polygon crosses")
}

test "a bad polygon is reported where it goes wrong" {
  too_few = each("()", "((1,1))", "((1,1), (1,1), (1,1))", "((1,1), (2,2), (1,1))")
  expect mistake(() => _ = polygon_from(too_few))
    == "1:1: a polygon needs at least three different corners"
  expect mistake(() => _ = polygon_from("((0,0) (4,0))")) == `1:8: expected "," or ")"`
  expect mistake(() => _ = polygon_from("((0,0), ")) == "1:9: expected a point, such as (120, -4.5)"
}

test "crossing edges are named by their corners and their lines, even after a repeated corner" {
  expect mistake(() => _ = polygon_from("((0,0), (0,0),\n (4.5,0),\n (0,4), (4,4))")) == """
    1:1: this polygon crosses or touches itself, where these edges meet:
      the edge from (4.5, 0) to (0, 4), which starts at line 2, column 2
      the edge from (4, 4) to (0, 0), which starts at line 3, column 9
    """
}
