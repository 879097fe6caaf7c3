// Reads a CSV file of fixes, a line at a time, into a track for each animal.
import csv
import system
import time
import ./geometry { Coordinate, Point, is_written_number }
import ./tracks { Conflict, Fix, Track }

pub data BadLine { line: Int, message: Text }

// The position of each column that we need. A file may have others.
data Columns { animal: Size, time: Size, x: Size, y: Size, count: Size }
  where animal < count and time < count and x < count and y < count

pub type Reader {
  rows: csv.LineReader,
  columns: Columns?,  // This is none until the header has been read.
  by_animal: Map<Text, List<Fix>>,
}

pub fn Reader.new() -> Reader {
  var rows = csv.line_reader(',')
  rows.max_row_bytes = system.no_limit
  Reader { rows, columns: none, by_animal: Map() }
}

pub fn Reader.add_line(edit self, line: [u8]) { @handle(@rows.add_line(line)) }

// Returns the tracks in order of the animals' names.
pub fn Reader.finish(take self) -> List<Track> {
  @handle(@rows.end())
  if @columns is none {
    fail BadLine { line: 1, message: "expected a header, such as: animal,time,x,y" }
  }

  var all = List<Track>()
  for animal, fixes in @by_animal {
    all.push(Track(animal, fixes) catch Conflict(conflict) {
      fail describe_conflict(animal, conflict)
    })
  }

  all.sort_by(track => track.animal[..])
  all
}

fn describe_conflict(animal: Str, conflict: Conflict) -> BadLine {
  Conflict { first, second } = conflict
  message = "\"{animal}\" is at {second.point}, but line {first.line} has it at {first.point} at the same time"
  BadLine { line: second.line, message }
}

fn Reader.handle(edit self, outcome: csv.LineResult) {
  match outcome {
    :need_input => {}
    :invalid(kind) => fail BadLine { line: @rows.error_line(), message: "{kind.message()}" }
    :row => if @columns is some(columns) {
      (animal, fix) = read_row(@rows.row, columns, @rows.line)
      @by_animal.get_or_insert(animal, []).push(fix)
    } else {
      @columns = read_header(@rows.row, @rows.line)
    }
  }
}

spec fn is_only_column(header: [Text], name: Str, position: Int) -> Bool {
  0 <= position < header.size
    and every at, cell in header { (cell.trim().lower_ascii() == name) == (at == position) }
}

fn read_header(cells: [Text], line: Int) -> Columns {
  claim if succeeds {
    result.count == cells.size
      and is_only_column(cells, "animal", result.animal)
      and is_only_column(cells, "time", result.time)
      and is_only_column(cells, "x", result.x)
      and is_only_column(cells, "y", result.y)
  }

  names = cells.map(cell => cell.trim().lower_ascii())
  Columns {
    animal: find_column(names, "animal", line),
    time: find_column(names, "time", line),
    x: find_column(names, "x", line),
    y: find_column(names, "y", line),
    count: names.size,
  }
}

fn find_column(names: [Text], wanted: Str, line: Int) -> Size {
  if names.count(name => name == wanted) > 1 {
    fail BadLine { line, message: "the header has more than one column called \"{wanted}\"" }
  }

  names.find_where(name => name == wanted)
    else fail BadLine { line, message: "the header has no column called \"{wanted}\"" }
}

// Whether a row says that this animal was at the fix's place, at the fix's time.
spec fn says(cells: [Text], columns: Columns, animal: [u8], fix: Fix) -> Bool {
  cells.size == columns.count
    and cells[columns.animal].trim() == animal
    and time.parse(cells[columns.time].trim()) == fix.time
    and is_written_number(cells[columns.x].trim(), fix.point.x)
    and is_written_number(cells[columns.y].trim(), fix.point.y)
}

spec fn is_readable(cells: [Text], columns: Columns) -> Bool {
  cells.size == columns.count
    and is_name(cells[columns.animal].trim())
    and time.is_valid_timestamp(cells[columns.time].trim())
    and geometry.parse_coordinate(cells[columns.x].trim()) is not none
    and geometry.parse_coordinate(cells[columns.y].trim()) is not none
}

fn is_name(text: Str) -> Bool {
  not text.is_empty() and not text.chars.any(c => c.is_unsafe_to_print())
}

fn read_row(cells: [Text], columns: Columns, line: Int) -> (Str, Fix) {
  claim succeeds == is_readable(cells, columns)
  claim if succeeds {
    says(cells, columns, result.0, result.1) and result.1.line == line
  }

  if cells.size != columns.count {
    fail BadLine {
      line,
      message: "expected {columns.count} cells, as in the header, but found {cells.size}",
    }
  }

  animal = cells[columns.animal].trim()
  if not is_name(animal) {
    fail bad_cell(line, "animal", animal, "a name with no control characters")
  }

  time_text = cells[columns.time].trim()
  moment = time.parse(time_text) else fail bad_cell(
    line,
    "time",
    time_text,
    "a time with its offset from UTC, such as 2026-05-01T06:30:00Z",
  )
  x = read_coordinate(cells[columns.x], "x", line)
  y = read_coordinate(cells[columns.y], "y", line)
  (animal, Fix { time: moment, point: Point { x, y }, line })
}

fn read_coordinate(cell: Str, column: Str, line: Int) -> Coordinate {
  geometry.parse_coordinate(cell.trim())
    else fail bad_cell(line, column, cell, geometry.coordinate_rule)
}

fn bad_cell(line: Int, column: Str, cell: Str, expected: Str) -> BadLine {
  BadLine { line, message: "{column} should be {expected}, but is \"{cell}\"" }
}
