// Reads the cells of one row below the header.
import system
import ../fine_syntax { fix_coordinate_rule, parse_fix_coordinate, written_units }
import ../geometry { FineCoordinate, FinePoint }
import ../times
import ../tracks { Fix, Sighting }
import ./format { Format }
import ./header { Columns }
import ./messages { BadLine, bad_cell, bad_time }
import ./padding { unpadded }
import ./run_ons { joins_whole_rows }

pub spec fn says(cells: [Text], columns: Columns, format: Format, sighting: Sighting) -> Bool {
  cells.size == columns.count
    and unpadded(cells[columns.animal]) == sighting.animal
    and times.parse(unpadded(cells[columns.time]), format.offset) returns moment
    and moment == sighting.time
    and written_units(unpadded(cells[columns.x])) == sighting.point.x.units()
    and written_units(unpadded(cells[columns.y])) == sighting.point.y.units()
}

pub spec fn is_readable(cells: [Text], columns: Columns, format: Format) -> Bool {
  cells.size == columns.count
    and not joins_whole_rows(cells, columns.count)
    and not uses_bad_bytes(cells, columns)
    and is_name(unpadded(cells[columns.animal]))
    and times.parse(unpadded(cells[columns.time]), format.offset) succeeds
    and if has_no_position(cells, columns) {
      format.skips_failed
    } else {
      parse_fix_coordinate(unpadded(cells[columns.x])) is not none
        and parse_fix_coordinate(unpadded(cells[columns.y])) is not none
    }
}

pub spec fn has_no_position(cells: [Text], columns: Columns) -> Bool {
  cells.size == columns.count
    and unpadded(cells[columns.x]) is "" | "NA" | "Na" | "nA" | "na"
    and unpadded(cells[columns.y]) is "" | "NA" | "Na" | "nA" | "na"
}

// Returns the row's animal and its fix, which is none if it failed.
pub fn read_row(cells: [Text], columns: Columns, format: Format, line: Int) -> (Str, Fix?) {
  claim succeeds == is_readable(cells, columns, format)
  claim if succeeds {
    (animal, found) = result
    animal == unpadded(cells[columns.animal])
      and (found is none) == has_no_position(cells, columns)
      and if found is some(fix) {
        says(cells, columns, format, Sighting { animal, time: fix.time, point: fix.point })
          and fix.line == line
      }
  }

  if joins_whole_rows(cells, columns.count) {
    message = "a quoted cell runs on into another fix, so look for a stray quote"
    fail BadLine { line, message }
  }

  if cells.size != columns.count {
    fail BadLine {
      line,
      message: "expected {columns.count} cells, as in the header, but found {cells.size}",
    }
  }

  if uses_bad_bytes(cells, columns) { fail BadLine { line, message: "the data isn't valid UTF-8" } }

  animal = unpadded(cells[columns.animal])
  if not is_name(animal) {
    fail bad_cell(line, format.headings.animal, animal, "a name with no control characters")
  }

  time_text = unpadded(cells[columns.time])
  moment = times.parse(time_text, format.offset) catch reason {
    fail bad_time(line, time_text, format, reason)
  }

  if is_missing(unpadded(cells[columns.x])) and is_missing(unpadded(cells[columns.y])) {
    if format.skips_failed { return (animal, none) }
    fail BadLine { line, message: "this fix has no position; use --skip-failed to skip such rows" }
  }

  x = read_coordinate(cells[columns.x], format.headings.x, line)
  y = read_coordinate(cells[columns.y], format.headings.y, line)
  (animal, Fix { time: moment, point: FinePoint { x, y }, line })
}

fn uses_bad_bytes(cells: [Text], columns: Columns) -> Bool {
  require cells.size == columns.count

  columns.used().any(at => system.has_escapes(cells[at]))
}

fn is_name(text: Str) -> Bool {
  not text.is_empty() and not text.chars.any(c => c.is_unsafe_to_print())
}

fn is_missing(text: Str) -> Bool { text.is_empty() or text.equals_no_case_ascii("NA") }

inline fn read_coordinate(cell: Str, column: Str, line: Int) -> FineCoordinate {
  parse_fix_coordinate(unpadded(cell)) else fail bad_cell(line, column, cell, fix_coordinate_rule)
}
