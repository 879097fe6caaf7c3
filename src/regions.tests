import ./geometry { Coordinate, Number, Radius }
import ./points { at }

fn disk(x: Coordinate, radius: Radius) -> Region { :circle(Circle { center: at(x, 0), radius }) }

// Draws a region along the x axis, from 0 to 10.
fn Atlas.picture(self, id: RegionId) -> Text {
  inside = @locate(Batch(List.filled_by(11, x => at(Number(x), 0).fine())))[id]
  List.filled_by(11, x => if inside.has(x) { "#" } else { "." }).join("")
}

test "each operator treats the boundaries of its shapes as inside them" {
  var atlas = Atlas()
  west = atlas.add(disk(3, 2))
  east = atlas.add(:polygon(Polygon([at(4, -1), at(8, 0), at(4, 1)])))
  either = atlas.add(:combined(west, :union, east))
  both = atlas.add(:combined(west, :intersect, east))
  west_only = atlas.add(:combined(west, :minus, east))
  east_only = atlas.add(:combined(east, :minus, west))

  expect atlas.picture(either) == ".########.."
  expect atlas.picture(both) == "....##....."
  expect atlas.picture(west_only) == ".###......."
  expect atlas.picture(east_only) == "......###.."
}

test "nested subtractions put boundaries in and out by turns" {
  var atlas = Atlas()
  var rings = atlas.add(disk(0, 2))
  for radius in 4..=10 by 2 {
    outer = atlas.add(disk(0, Number(radius)))
    rings = atlas.add(:combined(outer, :minus, rings))
  }

  expect atlas.picture(rings) == "###..##..##"
}

test "a part that's used over and over is only tested once" {
  var atlas = Atlas()
  var doubled = atlas.add(disk(0, 2))
  for _ in 0..200 { doubled = atlas.add(:combined(doubled, :intersect, doubled)) }
  expect atlas.picture(doubled) == "###........"
}
