// Reads a CSV file of fixes, a line at a time, into a track for each animal. The modules in
// fix_file/ each do one part of that.
import csv
import system
import ./fix_file/failed_fixes { FailedFixes, Tally, are_tallies_of }
import ./fix_file/format { Format }
import ./fix_file/header { Columns, are_columns_of, read_header }
import ./fix_file/messages { BadLine, bad_csv }
import ./fix_file/padding { is_blank, unpadded }
import ./fix_file/real_fixes { RealFixes }
import ./fix_file/row { has_no_position, is_readable, read_row, says }
import ./tracks { Track, are_tracks_of, has_conflict }

pub type Reader {
  pub readonly format: Format,
  rows: csv.LineReader,
  columns: Columns?,  // This is none until the header has been read.
  pub readonly real: RealFixes,
  pub readonly failed: FailedFixes,
}

pub fn Reader.new(format: Format = Format {}) -> Reader {
  claim result.format == format
  claim result.columns is none
    and result.real.sightings.size == 0
    and result.failed.animals.size == 0

  var rows = csv.line_reader(',')
  rows.max_row_bytes = system.no_limit
  Reader { format, rows, columns: none, real: RealFixes(), failed: FailedFixes() }
}

spec fn has_new_row(rows: csv.LineReader) -> Bool {
  csv.LineReader.add_line returned :row and not is_blank(rows.row)
}

pub fn Reader.add_line(edit self, line: [u8]) {
  claim csv.LineReader.add_line.calls.size == 1
  claim before csv.LineReader.add_line(_, passed) {
    if line.utf8() is none { passed == system.escaped_name(line) } else { passed == line }
  }

  claim @format == old @format

  // A row is taken or refused for what it says itself, whichever rows came before it.
  claim if csv.LineReader.add_line returned :invalid(_) { fails }
  claim if csv.LineReader.add_line returned :need_input { succeeds }
  claim if csv.LineReader.add_line returned :row and is_blank(@rows.row) { succeeds }
  claim if old @columns is some(columns) and has_new_row(@rows) {
    succeeds == is_readable(@rows.row, columns, @format)
  }

  // A row that's taken is either used or counted as failed.
  claim if old @columns is some(columns) and has_new_row(@rows) and succeeds {
    if has_no_position(@rows.row, columns) {
      @real.sightings == old @real.sightings
        and @failed.animals.last() is some(added)
        and added == unpadded(@rows.row[columns.animal])
        and @failed.animals == old @failed.animals + [added]
    } else {
      @failed.animals == old @failed.animals
        and @real.sightings.last() is some(added)
        and says(@rows.row, columns, @format, added)
        and @real.sightings == old @real.sightings + [added]
    }
  } else {
    @real.sightings == old @real.sightings and @failed.animals == old @failed.animals
  }

  // The first row that isn't blank is the header, and it names the columns for good.
  claim if old @columns is none and has_new_row(@rows) and succeeds {
    @columns is some(columns) and are_columns_of(columns, @rows.row, @format.headings)
  } else {
    @columns == old @columns
  }

  // The CSV reader only takes UTF-8, but a column that's ignored may hold anything. So each bad
  // byte becomes an escape, as in a file's name, and `read_row` refuses those in the cells that it
  // uses.
  outcome = if line.utf8() is none {
    @rows.add_line(system.decode_file_name(line))
  } else {
    @rows.add_line(line)
  }

  match outcome {
    :need_input => {}
    :invalid(kind) => fail bad_csv(@rows, kind)
    :row if is_blank(@rows.row) => {}
    :row => if @columns is some(columns) {
      match read_row(@rows.row, columns, @format, @rows.line) {
        (animal, some(fix)) => @real.add(animal, fix)
        (animal, none) => @failed.add(animal)
      }
    } else {
      @columns = read_header(@rows.row, @format.headings, @rows.line)
    }
  }
}

pub fn Reader.tallies(self) -> List<Tally> {
  claim are_tallies_of(result, @failed.animals, @real.sightings)

  @failed.tallies(@real)
}

// Returns the tracks in order of the animals' names.
pub fn Reader.finish(take self) -> List<Track> {
  claim if succeeds { are_tracks_of(result, old @real.sightings) }
  claim succeeds
    == (old @columns is not none
      and csv.LineReader.end returned :need_input
      and not has_conflict(old @real.sightings))

  match @rows.end() {
    :need_input => {}
    :invalid(kind) => fail bad_csv(@rows, kind)
    :row => panic("a row is ready as soon as its last line has been added")
  }

  if @columns is none {
    names = @format.headings
    message = "expected a header, such as: {names.animal},{names.time},{names.x},{names.y}"
    fail BadLine { line: 1, message }
  }

  @real.finish()
}
