// Reads a CSV file of fixes, a line at a time, into a track for each animal.
import csv
import system
import ./fix_file/format { Format }
import ./fix_file/header { Columns, are_columns_of, read_header }
import ./fix_file/messages { BadLine, bad_csv, describe_conflict }
import ./fix_file/padding { is_blank, unpadded }
import ./fix_file/row { has_no_position, is_readable, read_row, says }
import ./tracks {
  Conflict, Fix, Sighting, Track, are_in_order, are_tracks_of, has_conflict, is_fix_of,
}

pub type Reader {
  pub readonly format: Format,
  rows: csv.LineReader,
  columns: Columns?,  // This is none until the header has been read.
  by_animal: Map<Text, List<Fix>>,
  failed_by_animal: Map<Text, Int>,
  pub readonly sightings: ProofOnly<List<Sighting>>,  // What each real fix so far has said.
  pub readonly failures: ProofOnly<List<Text>>,       // The animal of each failed fix so far.
}
  claim are_grouped(@by_animal, @sightings)
  claim every animal: Text {
    (@failed_by_animal.get(animal) else 0) == @failures.count_of(animal)
      and (@by_animal.get(animal)?.size else 0) == count_sightings(@sightings, animal)
  }
  claim every _, failed in @failed_by_animal { failed > 0 }
  claim every animal in @failures { @failed_by_animal.has(animal) }

spec fn count_sightings(sightings: [Sighting], animal: Text) -> Int {
  sightings.count(sighting => sighting.animal == animal)
}

spec fn are_grouped(by_animal: Map<Text, List<Fix>>, sightings: [Sighting]) -> Bool {
  is_none_made_up = every animal, fixes in by_animal {
    fixes.size > 0 and every fix in fixes {
      any sighting in sightings { is_fix_of(sighting, animal, fix) }
    }
  }

  is_none_lost = every sighting in sightings {
    by_animal.get(sighting.animal) is some(fixes)
      and any fix in fixes { is_fix_of(sighting, sighting.animal, fix) }
  }

  is_none_made_up and is_none_lost
}

pub fn Reader.new(format: Format = Format {}) -> Reader {
  claim result.format == format
  claim result.columns is none and result.sightings.size == 0 and result.failures.size == 0

  var rows = csv.line_reader(',')
  rows.max_row_bytes = system.no_limit
  Reader {
    format,
    rows,
    columns: none,
    by_animal: Map(),
    failed_by_animal: Map(),
    sightings: proof_only([]),
    failures: proof_only([]),
  }
}

spec fn has_new_row(rows: csv.LineReader) -> Bool {
  csv.LineReader.add_line returned :row and not is_blank(rows.row)
}

pub fn Reader.add_line(edit self, line: [u8]) {
  claim csv.LineReader.add_line.calls.size == 1
  claim before csv.LineReader.add_line(_, passed) {
    if line.utf8() is none { passed == system.escaped_name(line) } else { passed == line }
  }

  claim @format == old @format

  // A row is taken or refused for what it says itself, whichever rows came before it.
  claim if csv.LineReader.add_line returned :invalid(_) { fails }
  claim if csv.LineReader.add_line returned :need_input { succeeds }
  claim if csv.LineReader.add_line returned :row and is_blank(@rows.row) { succeeds }
  claim if old @columns is some(columns) and has_new_row(@rows) {
    succeeds == is_readable(@rows.row, columns, @format)
  }

  // A row that's taken is either used or counted as failed.
  claim if old @columns is some(columns) and has_new_row(@rows) and succeeds {
    if has_no_position(@rows.row, columns) {
      @sightings == old @sightings
        and @failures.last() is some(added)
        and added == unpadded(@rows.row[columns.animal])
        and @failures == old @failures + [added]
    } else {
      @failures == old @failures
        and @sightings.last() is some(added)
        and says(@rows.row, columns, @format, added)
        and @sightings == old @sightings + [added]
    }
  } else {
    @sightings == old @sightings and @failures == old @failures
  }

  // The first row that isn't blank is the header, and it names the columns for good.
  claim if old @columns is none and has_new_row(@rows) and succeeds {
    @columns is some(columns) and are_columns_of(columns, @rows.row, @format.headings)
  } else {
    @columns == old @columns
  }

  // The CSV reader only takes UTF-8, but a column that's ignored may hold anything. So each bad
  // byte becomes an escape, as in a file's name, and `read_row` refuses those in the cells that it
  // uses.
  outcome = if line.utf8() is none {
    @rows.add_line(system.decode_file_name(line))
  } else {
    @rows.add_line(line)
  }

  match outcome {
    :need_input => {}
    :invalid(kind) => fail bad_csv(@rows, kind)
    :row if is_blank(@rows.row) => {}
    :row => if @columns is some(columns) {
      match read_row(@rows.row, columns, @format, @rows.line) {
        (animal, some(fix)) => {
          @by_animal.get_or_insert(animal, []).push(fix)
          @sightings =
            proof_only(@sightings + [Sighting { animal, time: fix.time, point: fix.point }])
        }
        (animal, none) => {
          @failed_by_animal.get_or_insert(animal, 0) += 1
          @failures = proof_only(@failures + [Text(animal)])
        }
      }
    } else {
      @columns = read_header(@rows.row, @format.headings, @rows.line)
    }
  }
}

// How many of an animal's rows had no position. Both numbers include repeats.
pub data Tally { animal: Text, failed: Int, rows: Int }

// Whether there's one true tally for each animal that has failed fixes, in order of their names.
pub spec fn are_tallies_of(tallies: [Tally], failures: [Text], sightings: [Sighting]) -> Bool {
  is_each_true = every tally in tallies {
    tally.failed > 0
      and tally.failed == failures.count_of(tally.animal)
      and tally.rows == tally.failed + count_sightings(sightings, tally.animal)
  }

  is_none_missing = every animal in failures {
    any tally in tallies { tally.animal == animal }
  }

  are_sorted = every later in 0..tallies.size {
    every earlier in 0..later { tallies[earlier].animal < tallies[later].animal }
  }

  is_each_true and is_none_missing and are_sorted
}

pub fn Reader.tallies(self) -> List<Tally> {
  claim are_tallies_of(result, @failures, @sightings)

  @failed_by_animal.keys().sorted().map(animal => {
    failed = @failed_by_animal[animal]
    Tally { animal, failed, rows: failed + (@by_animal.get(animal)?.size else 0) }
  })
}

// Returns the tracks in order of the animals' names.
pub fn Reader.finish(take self) -> List<Track> {
  claim if succeeds { are_tracks_of(result, old @sightings) }
  claim succeeds
    == (old @columns is not none
      and csv.LineReader.end returned :need_input
      and not has_conflict(old @sightings))

  match @rows.end() {
    :need_input => {}
    :invalid(kind) => fail bad_csv(@rows, kind)
    :row => panic("a row is ready as soon as its last line has been added")
  }

  if @columns is none {
    names = @format.headings
    message = "expected a header, such as: {names.animal},{names.time},{names.x},{names.y}"
    fail BadLine { line: 1, message }
  }

  into_tracks(take @by_animal)
}

// Each animal's rows are freed as soon as its track is made.
fn into_tracks(take by_animal: Map<Text, List<Fix>>) -> List<Track> {
  claim if succeeds { are_in_order(result) }
  claim if succeeds {
    every track in result {
      (old by_animal).get(track.animal) is some(fixes) and is_track_of(track, fixes)
    }
  }

  claim if succeeds {
    every animal, _ in old by_animal {
      any track in result { track.animal == animal }
    }
  }

  claim if fails {
    any _, fixes in old by_animal {
      any a in fixes {
        any b in fixes { a.time == b.time and a.point != b.point }
      }
    }
  }

  var all = List<Track>()
  for animal, fixes in take by_animal {
    all.push(Track(animal, fixes) catch Conflict(conflict) {
      fail describe_conflict(animal, conflict)
    })
  }

  all.sort_by(track => track.animal[..])
  all
}

spec fn is_track_of(track: Track, fixes: [Fix]) -> Bool {
  (every kept in track.fixes { fixes.has(kept) }) and every fix in fixes {
    any kept in track.fixes { kept.time == fix.time and kept.point == fix.point }
  }
}
