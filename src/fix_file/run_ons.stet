// Tells when a row or the header has run on into the lines below it. Such a file is still valid
// CSV, so without these checks it would lose a fix, with no message.
import time
import unicode
import ../line_ends { is_line_end }
import ../times
import ./padding { unpadded }

// Two stray quotes, such as ditto marks, make one row of all the lines from one to the other:
//
//   elk,2026-05-01T06:00:00Z,0,0,"
//   elk,2026-05-01T07:00:00Z,900,0,"
//
// Unlike most real notes of several lines, that has a whole row's commas on more than one.
pub fn joins_whole_rows(cells: [Text], cells_per_row: Size) -> Bool {
  claim if result {
    any cell in cells { cell.has('\n') }
  }

  if not cells.any(cell => cell.has('\n')) { return false }
  row = cells.join(",")
  row.split('\n').filter(line => line.count(",") >= cells_per_row - 1).size >= 2
}

// A header needs more checks than a row, since nothing says how many cells it should have. The
// first two here are for stray quotes, and the others for a header whose line ending wasn't seen.
pub fn header_runs_on(header: [Text], used_columns: [Size]) -> Bool {
  joins_whole_rows(header, header.size)
    or gains_cells_from_a_row(header, used_columns)
    or has_a_full_time(header)
    or has_a_time_after_a_line_end(header)
}

// Stray quotes in different columns give the header some cells of the row that it swallows:
//
//   animal,time,x,y,habitat,"
//   elk,2026-05-01T06:00:00Z,0,0,",snow
//
// Then neither line has enough commas for `joins_whole_rows`. So if the first line could be the
// whole header, this measures by that line, and looks for a date too.
fn gains_cells_from_a_row(header: [Text], used_columns: [Size]) -> Bool {
  open = header.find_where(cell => cell.has('\n')) else return false
  if used_columns.any(at => at > open) { return false }
  text = header.join(",")
  text.split('\n').list()[1..].any(line => {
    line.count(",") >= open and line.split(',').any(starts_with_a_date)
  })
}

fn starts_with_a_date(cell: Str) -> Bool {
  time.Date.parse(unpadded(cell).first_bytes("2026-05-01".size)) is not none
}

// If the header's line ending is lost, the first fix's cells become headings:
//
//   animal,time,x,y,noteelk,2026-05-01T06:00:00Z,0,0,limping
//
// Only a time with its seconds and its offset counts, since a shortened one may be a real heading.
fn has_a_full_time(header: [Text]) -> Bool {
  header.any(cell => time.parse(unpadded(cell)) is not none)
}

// The same happens if the lines end in a way that CSV doesn't know:
//
//   animal,time,x,y,note<U+2028>elk,2026-05-01 06:00,0,0,limping
//
// So from the header's first line ending on, even a shortened time is taken for a fix's.
fn has_a_time_after_a_line_end(header: [Text]) -> Bool {
  first = header.find_where(cell => cell.chars.any(is_line_end)) else return false
  header[first..].any(cell => times.is_time(unpadded(after_unknown_line_ends(unpadded(cell)))))
}

// Such a line ending leaves the next row's first cell joined to this one, and that may be its time.
fn after_unknown_line_ends(cell: Str) -> Str {
  var start = 0
  for (at, c) in unicode.char_indices(cell) {
    if c != '\n' and is_line_end(c) { start = at + c.utf8_size() }
  }

  cell[start..]
}
