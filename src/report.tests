// Compares whole reports with a slow model of the spec, which calls none of the program's code.
// Its world is a grid of 5 by 5 tenths, far from the origin, so that fixes often land on a
// boundary, at coordinates that floating point can't hold.
import ./fix_file

type Step = Int where 0 <= it <= 4
type Minute = Int where 0 <= it <= 15
data Spot { x: Step, y: Step }

type Area =
  | disk(center: Spot, radius: Step)
  | box(corner: Spot, width: Step, height: Step)  // Each side is one step longer than this.
  | wedge(corner: Spot, side: Step)  // The lower left half of such a box, when it's square.
  | either(Area, Area)
  | both(Area, Area)
  | except(Area, Area)

fn covers(area: Area, spot: Spot) -> Bool {
  match area {
    :disk(center, radius) =>
      (spot.x - center.x).pow(2) + (spot.y - center.y).pow(2) <= radius * radius
    :box(corner, width, height) =>
      0 <= spot.x - corner.x <= width + 1 and 0 <= spot.y - corner.y <= height + 1
    :wedge(corner, side) => spot.x >= corner.x
      and spot.y >= corner.y
      and spot.x - corner.x + spot.y - corner.y <= side + 1
    :either(a, b) => covers(a, spot) or covers(b, spot)
    :both(a, b) => covers(a, spot) and covers(b, spot)
    :except(a, b) => covers(a, spot) and not covers(b, spot)
  }
}

fn position(spot: Spot, east: Int = 0, north: Int = 0) -> Text {
  "500000.{spot.x + east},4100000.{spot.y + north}"
}

fn source(area: Area) -> Text {
  match area {
    :disk(center, radius) => "circle(({position(center)}), 0.{radius})"
    :box(corner, width, height) => {
      corners = [(0, 0), (width + 1, 0), (width + 1, height + 1), (0, height + 1)]
      "polygon({corners.map(((east, north)) => "({position(corner, east, north)})").join(", ")})"
    }
    :wedge(corner, side) => "polygon(({position(corner)}), ({position(corner, 0, side + 1)}), ({position(corner, side + 1)}))"
    :either(a, b) => "({source(a)} union {source(b)})"
    :both(a, b) => "({source(a)} intersect {source(b)})"
    :except(a, b) => "({source(a)} minus {source(b)})"
  }
}

type Animal = bear | elk

fn timestamp(minute: Int) -> Text { "2026-05-01T06:{minute.zero_pad(2)}:00Z" }

// Tries every stretch of an animal's fixes, and keeps each good one that no longer good one holds.
fn model_rows(animal: Animal, zone: Str, area: Area, max_gap: Int, fixes: [(Int, Spot)]) -> Text {
  var good = List<(Int, Int)>()
  for first in 0..fixes.size {
    for last in first..fixes.size {
      is_inside = fixes[first..last + 1].all(((_, spot)) => covers(area, spot))
      is_heard = every at in first..last { fixes[at + 1].0 - fixes[at].0 <= max_gap }
      if is_inside and is_heard { good.push((first, last)) }
    }
  }

  var text = ""
  for (first, last) in good {
    if good.count(((from, to)) => from <= first and last <= to) > 1 { continue }
    (start, end) = (fixes[first].0, fixes[last].0)
    text.add(
      "{animal.name},{zone},{timestamp(start)},{timestamp(end)},{(end - start) * 60},{last - first + 1}\n"
    )
  }

  text
}

test "a report matches the model, whatever the order of the rows" (
  north: Area,
  south: Area,
  max_gap: Step,
  sightings: List<(Animal, Minute, Spot)>,
) {
  // A second sighting in the same minute is written as a repeat of the first.
  var spots = Map<(Animal, Int), Spot>(), reader = fix_file.Reader()
  reader.add_line("animal,time,x,y")
  for (animal, minute, proposed) in sightings {
    spot = spots.get_or_insert((animal, minute), proposed)
    reader.add_line("{animal.name},{timestamp(minute)},{position(spot)}")
  }

  var expected = "animal,zone,first,last,seconds,fixes\n"
  for animal in Animal.all {
    var fixes = List<(Int, Spot)>()
    for minute in 0..=15 {
      if spots.get((animal, minute)) is some(spot) { fixes.push((minute, spot)) }
    }

    expected.add(model_rows(animal, "south", south, max_gap, fixes))
    expected.add(model_rows(animal, "rest", :except(north, south), max_gap, fixes))
  }

  zones = script.parse("""
    max_gap = {max_gap}m
    shape north = {source(north)}
    zone south = {source(south)}
    zone rest = north minus south
    """)
  expect as_csv(rows(zones, reader.finish())) == expected
}
