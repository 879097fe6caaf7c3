// Short ways for tests to write a point.
import ./fine_syntax
import ./geometry { Coordinate, FinePoint, Point }

pub fn at(x: Coordinate, y: Coordinate) -> Point { Point { x, y } }

// This takes text, since a fix can have more decimal places than a Coordinate.
pub fn fine(x: Str, y: Str) -> FinePoint {
  FinePoint {
    x: fine_syntax.parse_fix_coordinate(x) else panic("x is on the map"),
    y: fine_syntax.parse_fix_coordinate(y) else panic("y is on the map"),
  }
}
