import ./geometry { Number }
import ./points { at, fine }

fn through(corners: [(Int, Int)]) -> Polygon {
  Polygon(corners.map(((x, y)) => at(Number(x), Number(y))))
}

test "an outline that crosses or touches itself is rejected" {
  bow_tie = [(0, 0), (4, 4), (4, 0), (0, 4)]
  expect through(bow_tie) fails Clash { first: 0, second: 2 }
  crossed_by_closing_edge = [(0, 0), (4, 0), (0, 4), (4, 4)]
  expect through(crossed_by_closing_edge) fails Clash { first: 1, second: 3 }
  crossed_at_a_corner = [(0, 0), (2, 2), (4, 4), (4, 0), (2, 2), (0, 4)]
  expect through(crossed_at_a_corner) fails Clash { first: 0, second: 3 }
  corner_on_an_edge = [(0, 0), (4, 0), (4, 4), (2, 0), (0, 4)]
  expect through(corner_on_an_edge) fails Clash { first: 0, second: 2 }
  flat = [(0, 0), (2, 0), (4, 0)]
  expect through(flat) fails Clash { first: 0, second: 2 }
}

test "an outline may go straight on at a corner, or miss itself by a billionth" {
  expect through([(0, 0), (2, 0), (4, 0), (4, 4)]).contains(at(2, 0).fine())
  expect Polygon([at(0, 0), at(4, 0), at(4, 4), at(2, 0.000000001), at(0, 4)])
    .contains(at(2, 0).fine())
}

test "a polygon includes its boundary, and not a billionth more" {
  triangle = Polygon([at(0.1, 0.1), at(0.7, 0.3), at(0.1, 0.9)])
  expect triangle.contains(each(at(0.7, 0.3), at(0.4, 0.2), at(0.4, 0.6), at(0.1, 0.5)).fine())
  expect not triangle.contains(
    each(at(0.4, 0.199999999), at(0.4, 0.600000001), at(0.099999999, 0.5)).fine()
  )
}

test "a polygon includes its boundary, down to the twentieth place" {
  triangle = through([(0, 0), (10, 0), (0, 10)])
  expect triangle.contains(fine("2.00000000000000000001", "7.99999999999999999999"))
  expect not triangle.contains(fine("2.00000000000000000001", "8"))
  expect triangle.contains(each(fine("1e-20", "1e-20"), fine("9.99999999999999999999", "0")))
  expect not triangle.contains(each(fine("-1e-20", "1"), fine("1", "-1e-20")))

  // These are in line with an edge, but past its end.
  expect not triangle.contains(fine("10.00000000000000000001", "0"))
  expect not triangle.contains(fine("0", "10.00000000000000000001"))
}

test "an edge across the whole map is exact to the twentieth place" {
  far = 1_000_000_000
  half = through([(-far, -far), (far, -far), (far, far)])
  expect half.contains(fine("999999999.99999999999999999998", "999999999.99999999999999999998"))
  expect not half.contains(fine("999999999.99999999999999999998", "999999999.99999999999999999999"))
  expect not half.contains(
    fine("-999999999.99999999999999999999", "999999999.99999999999999999999")
  )
}

test "points that are level with corners and flat edges are placed correctly, in either direction" {
  var corners: List<(Int, Int)> = [
    (1, 0),
    (9, 0),
    (9, 4),
    (7, 2),
    (5, 4),
    (5, 2),
    (3, 2),
    (3, 4),
    (1, 4),
  ]
  if each(false, true) { corners.reverse() }
  polygon = through(corners)
  picture = [
    "...........",
    ".###.#...#.",
    ".###.##.##.",
    ".#########.",
    ".#########.",
    ".#########.",
    "...........",
  ]
  for row, line in picture {
    for x, mark in line.bytes {
      expect polygon.contains(at(Number(x), Number(5 - row)).fine()) == (mark == '#')
    }
  }
}

type Small = Int where 0 <= it <= 6

// A model that uses no ray: seen from inside, the outline goes once around the point.
fn is_inside_by_angles(corners: [(Small, Small)], x: Int, y: Int) -> Bool {
  var angle = 0.0
  for i, from in corners {
    to = corners[(i + 1) % corners.size]
    cross = (from.0 - x) * (to.1 - y) - (from.1 - y) * (to.0 - x)
    dot = (from.0 - x) * (to.0 - x) + (from.1 - y) * (to.1 - y)
    if cross == 0 and dot <= 0 { return true }
    angle += F64(cross).atan2(F64(dot))
  }

  angle.abs() > 3.0
}

test "a polygon contains the points that its outline goes around" (
  extra: List<(Small, Small, u8)>,
) {
  // Random outlines nearly always cross, so this grows one by the corners that keep it sound.
  var corners: List<(Small, Small)> = [(1, 1), (5, 2), (3, 5)]
  for (x, y, position) in extra {
    var grown = copy corners
    grown.insert(position % corners.size, (x, y))
    _ = through(grown.map(corner => (Int(corner.0), Int(corner.1)))) catch Clash(_) { continue }
    corners = grown
  }

  polygon = through(corners.map(corner => (Int(corner.0), Int(corner.1))))
  for x in -1..=7 {
    for y in -1..=7 {
      expect polygon.contains(at(Number(x), Number(y)).fine()) == is_inside_by_angles(corners, x, y)
    }
  }
}

// A spine up the y axis, with teeth that point right. The last edge closes the spine.
fn saw(teeth: Int) -> List<(Int, Int)> {
  List.filled_by(2 * teeth + 1, y => (if y % 2 == 1 { 3 } else { 1 }, y)) + [(0, 2 * teeth), (0, 0)]
}

test "a long outline is followed from one small block to the next" {
  teeth = each(30, 31, 100)
  polygon = through(saw(teeth))
  for y in 0..=2 * teeth {
    for x in -1..=4 {
      expect polygon.contains(at(Number(x), Number(y)).fine())
        == (0 <= x <= if y % 2 == 1 { 3 } else { 1 })
    }
  }
}

test "a long outline is followed from one large block to the next, whichever way it runs" {
  teeth = each(510, 511, 600)
  (is_swapped, sign) = (each(false, true), each(1, -1))
  polygon = through(saw(teeth).map(corner => moved(corner, is_swapped, sign)))
  for y in -1..=2 * teeth + 1 {
    for x in -1..=4 {
      (east, north) = moved((x, y), is_swapped, sign)
      expect polygon.contains(at(Number(east), Number(north)).fine())
        == (0 <= y <= 2 * teeth and 0 <= x <= if y % 2 == 1 { 3 } else { 1 })
    }
  }
}

fn moved(corner: (Int, Int), is_swapped: Bool, sign: Int) -> (Int, Int) {
  (x, y) = (sign * corner.0, sign * corner.1)
  if is_swapped { (y, x) } else { (x, y) }
}

test "a clash is found between edges that are far apart along the outline" {
  notch = each(2, 62, 64, 66, 128, 198)
  var corners = saw(100)
  corners[notch] = (0, notch)
  expect through(corners) fails Clash { first: notch - 1, second: 201 }
}
