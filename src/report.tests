// Compares whole reports with a slow model of the spec, which calls none of the program's code.
// Its world is a small grid, so that fixes often land on a boundary, and the grid is laid on the
// map at coordinates that floating point can't hold.
import ./fix_file

type Step = Int where 0 <= it <= 4
type Minute = Int where 0 <= it <= 15
type Reach = Int where 1 <= it <= 3
type Line = Int where 0 <= it <= 6
data Spot { x: Line, y: Line }

// Where the grid starts, and how far apart its lines are, in billionths.
table Grid    | x: Int                     | y: Int                   | step: Int {
  utm         | 500_000_000_000_000        | 4_100_000_000_000_000    | 100_000_000
  around_zero | -300_000_000               | -250_000_000             | 100_000_000
  far_corner  | -1_000_000_000_000_000_000 | 999_999_999_999_999_989  | 1
  whole_map   | -1_000_000_000_000_000_000 | -650_000_000_000_000_011 | 150_000_000_000_000_001
}

type Area =
  | disk(center: Spot, radius: Step)
  | box(corner: Spot, width: Step, height: Step)  // Each side is one step longer than this.
  | wedge(corner: Spot, side: Step)  // The lower left half of such a box, when it's square.
  | star(reaches: [Reach; 8])  // How far it reaches from (3, 3), at each point of the compass.
  | skyline(heights: [Reach; 6])  // Columns side by side, each twice this high.
  | either(Area, Area)
  | both(Area, Area)
  | except(Area, Area)

const compass = [(1, 0), (1, 1), (0, 1), (-1, 1), (-1, 0), (-1, -1), (0, -1), (1, -1)]

fn tip(reaches: [Reach; 8], direction: Int) -> (Int, Int) {
  (east, north) = compass[direction % 8]
  (3 + east * reaches[direction % 8], 3 + north * reaches[direction % 8])
}

fn is_left_or_on(spot: Spot, from: (Int, Int), to: (Int, Int)) -> Bool {
  (to.0 - from.0) * (spot.y - from.1) >= (to.1 - from.1) * (spot.x - from.0)
}

fn covers(area: Area, spot: Spot) -> Bool {
  match area {
    :disk(center, radius) =>
      (spot.x - center.x).pow(2) + (spot.y - center.y).pow(2) <= radius * radius
    :box(corner, width, height) =>
      0 <= spot.x - corner.x <= width + 1 and 0 <= spot.y - corner.y <= height + 1
    :wedge(corner, side) => spot.x >= corner.x
      and spot.y >= corner.y
      and spot.x - corner.x + spot.y - corner.y <= side + 1
    :star(reaches) => any direction in 0..8 {
      (a, b) = (tip(reaches, direction), tip(reaches, direction + 1))
      is_left_or_on(spot, (3, 3), a)
        and is_left_or_on(spot, a, b)
        and is_left_or_on(spot, b, (3, 3))
    }
    :skyline(heights) => any x, height in heights { x <= spot.x <= x + 1 and spot.y <= 2 * height }
    :either(a, b) => covers(a, spot) or covers(b, spot)
    :both(a, b) => covers(a, spot) and covers(b, spot)
    :except(a, b) => covers(a, spot) and not covers(b, spot)
  }
}

fn decimal_text(billionths: Int) -> Text {
  sign = if billionths < 0 { "-" } else { "" }
  (whole, fraction) = (billionths.abs() / 1_000_000_000, billionths.abs() % 1_000_000_000)
  "{sign}{whole}.{fraction.zero_pad(9)}".without_trailing_zeros()
}

fn Grid.position(self, x: Int, y: Int) -> Text {
  "{decimal_text(@x + x * @step)},{decimal_text(@y + y * @step)}"
}

fn Grid.polygon(self, corners: [(Int, Int)]) -> Text {
  "polygon({corners.map(((x, y)) => "({@position(x, y)})").join(", ")})"
}

// `chain` is the operator that follows, which needs no parentheses if this area has it too.
fn Grid.source(self, area: Area, chain: Str = "") -> Text {
  match area {
    :disk(center, radius) =>
      "circle(({@position(center.x, center.y)}), {decimal_text(radius * @step)})"
    :box(Spot { x, y }, width, height) => {
      (right, top) = (x + width + 1, y + height + 1)
      @polygon([(x, y), (right, y), (right, top), (x, top)])
    }
    :wedge(Spot { x, y }, side) => @polygon([(x, y), (x, y + side + 1), (x + side + 1, y)])
    // This repeats its first corner at the end.
    :star(reaches) => @polygon(List.filled_by(9, direction => tip(reaches, direction)))
    :skyline(heights) => {
      // This repeats a corner between two columns of one height.
      roof = List.filled_by(12, i => ((i + 1) / 2, 2 * heights[i / 2]))
      @polygon(roof + [(6, 0), (0, 0)])
    }
    :either(a, b) => @operation(a, "union", b, chain)
    :both(a, b) => @operation(a, "intersect", b, chain)
    :except(a, b) => @operation(a, "minus", b, chain)
  }
}

fn Grid.operation(self, a: Area, operator: Str, b: Area, chain: Str) -> Text {
  text = "{@source(a, chain: operator)} {operator} {@source(b)}"
  if operator == chain { text } else { "({text})" }
}

type Animal = bear | elk

fn timestamp(minute: Int) -> Text { "2026-05-01T06:{minute.zero_pad(2)}:00Z" }

// Tries every stretch of an animal's fixes, and keeps each good one that no longer good one holds.
fn model_rows(animal: Animal, zone: Str, area: Area, max_gap: Int, fixes: [(Int, Spot)]) -> Text {
  var good = List<(Int, Int)>()
  for first in 0..fixes.size {
    for last in first..fixes.size {
      is_inside = fixes[first..last + 1].all(((_, spot)) => covers(area, spot))
      is_heard = every at in first..last { fixes[at + 1].0 - fixes[at].0 <= max_gap }
      if is_inside and is_heard { good.push((first, last)) }
    }
  }

  var text = ""
  for (first, last) in good {
    if good.count(((from, to)) => from <= first and last <= to) > 1 { continue }
    (start, end) = (fixes[first].0, fixes[last].0)
    text.add(
      "{animal.name},{zone},{timestamp(start)},{timestamp(end)},{(end - start) * 60},{last - first + 1}\n"
    )
  }

  text
}

test "a report matches the model, whatever the order of the rows" (
  grid: Grid,
  north: Area,
  south: Area,
  max_gap: Step,
  sightings: List<(Animal, Minute, Spot)>,
) {
  // A second sighting in the same minute is written as a repeat of the first.
  var spots = Map<(Animal, Int), Spot>(), reader = fix_file.Reader()
  reader.add_line("animal,time,x,y")
  for (animal, minute, proposed) in sightings {
    spot = spots.get_or_insert((animal, minute), proposed)
    reader.add_line("{animal.name},{timestamp(minute)},{grid.position(spot.x, spot.y)}")
  }

  var expected = "animal,zone,first,last,seconds,fixes\n"
  for animal in Animal.all {
    var fixes = List<(Int, Spot)>()
    for minute in 0..=15 {
      if spots.get((animal, minute)) is some(spot) { fixes.push((minute, spot)) }
    }

    expected.add(model_rows(animal, "south", south, max_gap, fixes))
    expected.add(model_rows(animal, "rest", :except(north, south), max_gap, fixes))
  }

  zones = script.parse("""
    max_gap = {max_gap}m
    shape north = {grid.source(north)}
    zone south = {grid.source(south)}
    zone rest = north minus south
    """)
  expect as_csv(rows(zones, reader.finish())) == expected
}

test "a zone holds just the spots that the model's does" (grid: Grid, area: Area) {
  zones = script.parse("max_gap = 0s  zone z = {grid.source(area)}")
  var reader = fix_file.Reader(), expected = List<Text>()
  reader.add_line("animal,time,x,y")
  for x in 0..=6 {
    for y in 0..=6 {
      reader.add_line("at {x} {y},{timestamp(0)},{grid.position(x, y)}")
      if covers(area, Spot { x, y }) { expected.push("at {x} {y}") }
    }
  }

  expect rows(zones, reader.finish()).map(row => row.animal) == expected
}
