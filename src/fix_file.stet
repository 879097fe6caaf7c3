// Reads a CSV file of fixes, a line at a time, into a track for each animal.
import csv
import system
import ./fine_syntax { written_units }
import ./fix_file/format { Format, Headings, column_key }
import ./fix_file/messages { BadLine, bad_cell, bad_csv, bad_time, describe_conflict }
import ./fix_file/padding { is_blank, unpadded }
import ./fix_file/run_ons { header_runs_on, joins_whole_rows }
import ./geometry { FineCoordinate, FinePoint }
import ./times
import ./tracks {
  Conflict, Fix, Sighting, Track, are_in_order, are_tracks_of, has_conflict, is_fix_of,
}

// The position of each column that we need. A file may have others.
data Columns { animal: Size, time: Size, x: Size, y: Size, count: Size }
  where animal < count and time < count and x < count and y < count

fn Columns.used(self) -> [Size; 4] { [@animal, @time, @x, @y] }

pub type Reader {
  pub readonly format: Format,
  rows: csv.LineReader,
  columns: Columns?,  // This is none until the header has been read.
  by_animal: Map<Text, List<Fix>>,
  failed_by_animal: Map<Text, Int>,
  pub readonly sightings: ProofOnly<List<Sighting>>,  // What each real fix so far has said.
  pub readonly failures: ProofOnly<List<Text>>,       // The animal of each failed fix so far.
}
  claim are_grouped(@by_animal, @sightings)
  claim every animal: Text {
    (@failed_by_animal.get(animal) else 0) == @failures.count_of(animal)
      and (@by_animal.get(animal)?.size else 0) == count_sightings(@sightings, animal)
  }
  claim every _, failed in @failed_by_animal { failed > 0 }
  claim every animal in @failures { @failed_by_animal.has(animal) }

spec fn count_sightings(sightings: [Sighting], animal: Text) -> Int {
  sightings.count(sighting => sighting.animal == animal)
}

spec fn are_grouped(by_animal: Map<Text, List<Fix>>, sightings: [Sighting]) -> Bool {
  is_none_made_up = every animal, fixes in by_animal {
    fixes.size > 0 and every fix in fixes {
      any sighting in sightings { is_fix_of(sighting, animal, fix) }
    }
  }

  is_none_lost = every sighting in sightings {
    by_animal.get(sighting.animal) is some(fixes)
      and any fix in fixes { is_fix_of(sighting, sighting.animal, fix) }
  }

  is_none_made_up and is_none_lost
}

pub fn Reader.new(format: Format = Format {}) -> Reader {
  claim result.format == format
  claim result.columns is none and result.sightings.size == 0 and result.failures.size == 0

  var rows = csv.line_reader(',')
  rows.max_row_bytes = system.no_limit
  Reader {
    format,
    rows,
    columns: none,
    by_animal: Map(),
    failed_by_animal: Map(),
    sightings: proof_only([]),
    failures: proof_only([]),
  }
}

spec fn has_new_row(rows: csv.LineReader) -> Bool {
  csv.LineReader.add_line returned :row and not is_blank(rows.row)
}

pub fn Reader.add_line(edit self, line: [u8]) {
  claim csv.LineReader.add_line.calls.size == 1
  claim before csv.LineReader.add_line(_, passed) {
    if line.utf8() is none { passed == system.escaped_name(line) } else { passed == line }
  }

  claim @format == old @format

  // A row is taken or refused for what it says itself, whichever rows came before it.
  claim if csv.LineReader.add_line returned :invalid(_) { fails }
  claim if csv.LineReader.add_line returned :need_input { succeeds }
  claim if csv.LineReader.add_line returned :row and is_blank(@rows.row) { succeeds }
  claim if old @columns is some(columns) and has_new_row(@rows) {
    succeeds == is_readable(@rows.row, columns, @format)
  }

  // A row that's taken is either used or counted as failed.
  claim if old @columns is some(columns) and has_new_row(@rows) and succeeds {
    if has_no_position(@rows.row, columns) {
      @sightings == old @sightings
        and @failures.last() is some(added)
        and added == unpadded(@rows.row[columns.animal])
        and @failures == old @failures + [added]
    } else {
      @failures == old @failures
        and @sightings.last() is some(added)
        and says(@rows.row, columns, @format, added)
        and @sightings == old @sightings + [added]
    }
  } else {
    @sightings == old @sightings and @failures == old @failures
  }

  // The first row that isn't blank is the header, and it names the columns for good.
  claim if old @columns is none and has_new_row(@rows) and succeeds {
    @columns is some(columns) and are_columns_of(columns, @rows.row, @format.headings)
  } else {
    @columns == old @columns
  }

  // The CSV reader only takes UTF-8, but a column that's ignored may hold anything. So each bad
  // byte becomes an escape, as in a file's name, and `read_row` refuses those in the cells that it
  // uses.
  outcome = if line.utf8() is none {
    @rows.add_line(system.decode_file_name(line))
  } else {
    @rows.add_line(line)
  }

  match outcome {
    :need_input => {}
    :invalid(kind) => fail bad_csv(@rows, kind)
    :row if is_blank(@rows.row) => {}
    :row => if @columns is some(columns) {
      match read_row(@rows.row, columns, @format, @rows.line) {
        (animal, some(fix)) => {
          @by_animal.get_or_insert(animal, []).push(fix)
          @sightings =
            proof_only(@sightings + [Sighting { animal, time: fix.time, point: fix.point }])
        }
        (animal, none) => {
          @failed_by_animal.get_or_insert(animal, 0) += 1
          @failures = proof_only(@failures + [Text(animal)])
        }
      }
    } else {
      @columns = read_header(@rows.row, @format.headings, @rows.line)
    }
  }
}

// How many of an animal's rows had no position. Both numbers include repeats.
pub data Tally { animal: Text, failed: Int, rows: Int }

// Whether there's one true tally for each animal that has failed fixes, in order of their names.
pub spec fn are_tallies_of(tallies: [Tally], failures: [Text], sightings: [Sighting]) -> Bool {
  is_each_true = every tally in tallies {
    tally.failed > 0
      and tally.failed == failures.count_of(tally.animal)
      and tally.rows == tally.failed + count_sightings(sightings, tally.animal)
  }

  is_none_missing = every animal in failures {
    any tally in tallies { tally.animal == animal }
  }

  are_sorted = every later in 0..tallies.size {
    every earlier in 0..later { tallies[earlier].animal < tallies[later].animal }
  }

  is_each_true and is_none_missing and are_sorted
}

pub fn Reader.tallies(self) -> List<Tally> {
  claim are_tallies_of(result, @failures, @sightings)

  @failed_by_animal.keys().sorted().map(animal => {
    failed = @failed_by_animal[animal]
    Tally { animal, failed, rows: failed + (@by_animal.get(animal)?.size else 0) }
  })
}

// Returns the tracks in order of the animals' names.
pub fn Reader.finish(take self) -> List<Track> {
  claim if succeeds { are_tracks_of(result, old @sightings) }
  claim succeeds
    == (old @columns is not none
      and csv.LineReader.end returned :need_input
      and not has_conflict(old @sightings))

  match @rows.end() {
    :need_input => {}
    :invalid(kind) => fail bad_csv(@rows, kind)
    :row => panic("a row is ready as soon as its last line has been added")
  }

  if @columns is none {
    names = @format.headings
    message = "expected a header, such as: {names.animal},{names.time},{names.x},{names.y}"
    fail BadLine { line: 1, message }
  }

  into_tracks(take @by_animal)
}

// Each animal's rows are freed as soon as its track is made.
fn into_tracks(take by_animal: Map<Text, List<Fix>>) -> List<Track> {
  claim if succeeds { are_in_order(result) }
  claim if succeeds {
    every track in result {
      (old by_animal).get(track.animal) is some(fixes) and is_track_of(track, fixes)
    }
  }

  claim if succeeds {
    every animal, _ in old by_animal {
      any track in result { track.animal == animal }
    }
  }

  claim if fails {
    any _, fixes in old by_animal {
      any a in fixes {
        any b in fixes { a.time == b.time and a.point != b.point }
      }
    }
  }

  var all = List<Track>()
  for animal, fixes in take by_animal {
    all.push(Track(animal, fixes) catch Conflict(conflict) {
      fail describe_conflict(animal, conflict)
    })
  }

  all.sort_by(track => track.animal[..])
  all
}

spec fn is_track_of(track: Track, fixes: [Fix]) -> Bool {
  (every kept in track.fixes { fixes.has(kept) }) and every fix in fixes {
    any kept in track.fixes { kept.time == fix.time and kept.point == fix.point }
  }
}

spec fn are_columns_of(columns: Columns, header: [Text], headings: Headings) -> Bool {
  columns.count == header.size
    and is_only_column(header, headings.animal, columns.animal)
    and is_only_column(header, headings.time, columns.time)
    and is_only_column(header, headings.x, columns.x)
    and is_only_column(header, headings.y, columns.y)
}

spec fn is_only_column(header: [Text], name: Str, position: Int) -> Bool {
  0 <= position < header.size
    and every at, cell in header { (column_key(cell) == column_key(name)) == (at == position) }
}

fn read_header(cells: [Text], headings: Headings, line: Int) -> Columns {
  claim if succeeds { are_columns_of(result, cells, headings) }

  keys = cells.map(cell => column_key(cell))
  columns = Columns {
    animal: find_column(keys, headings.animal, line),
    time: find_column(keys, headings.time, line),
    x: find_column(keys, headings.x, line),
    y: find_column(keys, headings.y, line),
    count: keys.size,
  }

  if header_runs_on(cells, columns.used()) {
    message = "the header runs on into a fix, so check its quotes and its line ending"
    fail BadLine { line, message }
  }

  columns
}

fn find_column(keys: [Text], name: Str, line: Int) -> Size {
  claim if succeeds {
    result < keys.size and every at, key in keys { (key == column_key(name)) == (at == result) }
  }

  wanted = column_key(name)
  if keys.count(key => key == wanted) > 1 {
    fail BadLine { line, message: "the header has more than one column called \"{name}\"" }
  }

  keys.find_where(key => key == wanted)
    else fail BadLine { line, message: "the header has no column called \"{name}\"" }
}

spec fn says(cells: [Text], columns: Columns, format: Format, sighting: Sighting) -> Bool {
  cells.size == columns.count
    and unpadded(cells[columns.animal]) == sighting.animal
    and times.parse(unpadded(cells[columns.time]), format.offset) == sighting.time
    and written_units(unpadded(cells[columns.x])) == sighting.point.x.units()
    and written_units(unpadded(cells[columns.y])) == sighting.point.y.units()
}

spec fn is_readable(cells: [Text], columns: Columns, format: Format) -> Bool {
  cells.size == columns.count
    and not joins_whole_rows(cells, columns.count)
    and not uses_bad_bytes(cells, columns)
    and is_name(unpadded(cells[columns.animal]))
    and times.parse(unpadded(cells[columns.time]), format.offset) is not none
    and if has_no_position(cells, columns) {
      format.skips_failed
    } else {
      fine_syntax.parse_coordinate(unpadded(cells[columns.x])) is not none
        and fine_syntax.parse_coordinate(unpadded(cells[columns.y])) is not none
    }
}

spec fn has_no_position(cells: [Text], columns: Columns) -> Bool {
  cells.size == columns.count
    and unpadded(cells[columns.x]) is "" | "NA" | "Na" | "nA" | "na"
    and unpadded(cells[columns.y]) is "" | "NA" | "Na" | "nA" | "na"
}

fn uses_bad_bytes(cells: [Text], columns: Columns) -> Bool {
  require cells.size == columns.count

  columns.used().any(at => system.has_escapes(cells[at]))
}

fn is_missing(text: Str) -> Bool { text.is_empty() or text.equals_no_case_ascii("NA") }

fn is_name(text: Str) -> Bool {
  not text.is_empty() and not text.chars.any(c => c.is_unsafe_to_print())
}

// Returns the row's animal and its fix, which is none if it failed.
fn read_row(cells: [Text], columns: Columns, format: Format, line: Int) -> (Str, Fix?) {
  claim succeeds == is_readable(cells, columns, format)
  claim if succeeds {
    (animal, found) = result
    animal == unpadded(cells[columns.animal])
      and (found is none) == has_no_position(cells, columns)
      and if found is some(fix) {
        says(cells, columns, format, Sighting { animal, time: fix.time, point: fix.point })
          and fix.line == line
      }
  }

  if joins_whole_rows(cells, columns.count) {
    message = "a quoted cell runs on into another fix, so look for a stray quote"
    fail BadLine { line, message }
  }

  if cells.size != columns.count {
    fail BadLine {
      line,
      message: "expected {columns.count} cells, as in the header, but found {cells.size}",
    }
  }

  if uses_bad_bytes(cells, columns) { fail BadLine { line, message: "the data isn't valid UTF-8" } }

  animal = unpadded(cells[columns.animal])
  if not is_name(animal) {
    fail bad_cell(line, format.headings.animal, animal, "a name with no control characters")
  }

  time_text = unpadded(cells[columns.time])
  moment = times.parse(time_text, format.offset) else fail bad_time(line, time_text, format)
  if is_missing(unpadded(cells[columns.x])) and is_missing(unpadded(cells[columns.y])) {
    if format.skips_failed { return (animal, none) }
    fail BadLine { line, message: "this fix has no position; use --skip-failed to skip such rows" }
  }

  x = read_coordinate(cells[columns.x], format.headings.x, line)
  y = read_coordinate(cells[columns.y], format.headings.y, line)
  (animal, Fix { time: moment, point: FinePoint { x, y }, line })
}

inline fn read_coordinate(cell: Str, column: Str, line: Int) -> FineCoordinate {
  fine_syntax.parse_coordinate(unpadded(cell))
    else fail bad_cell(line, column, cell, fine_syntax.coordinate_rule)
}
