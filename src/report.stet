// Lists the visits of every animal to every zone.
import csv
import time
import unicode
import ./regions { is_in_region }
import ./script { Script, Zone }
import ./tracks { Fix, Sighting, Track, are_tracks_of, has_conflict, is_fix_of, times_rise }
import ./visits { Visit, micros_to, presence, visits_among, visits_by_zone, visits_to }

part report_proofs, order_proofs

pub data Row {
  animal: Text,
  zone: Text,
  first: Moment,
  last: Moment,
  fixes: Int,
  estimate: Duration,
}

spec fn row_for(track: Track, zone: Zone, visit: Visit, max_gap: Duration) -> Row {
  require visit.first <= visit.last < track.fixes.size

  Row {
    animal: track.animal,
    zone: zone.name,
    first: track.fixes[visit.first].time,
    last: track.fixes[visit.last].time,
    fixes: visit.last - visit.first + 1,
    estimate: visit.estimate(track, max_gap),
  }
}

spec fn rows_for_zone(script: Script, track: Track, zone: Int) -> [Row] {
  require 0 <= zone < script.zones.size

  visits_to(script, zone, track)
    .map(visit => row_for(track, script.zones[zone], visit, script.max_gap))
}

// The rows for the script's first `zones` zones.
spec fn rows_for_track(script: Script, track: Track, zones: Int) -> [Row] {
  require zones <= script.zones.size

  range_list(0, zones).flat_map(zone => rows_for_zone(script, track, zone))
}

pub spec fn rows_for(script: Script, tracks: [Track]) -> [Row] {
  tracks.flat_map(track => rows_for_track(script, track, script.zones.size))
}

// The rows are in the order of the tracks, then of the script's zones, and then of time.
pub fn rows(script: Script, tracks: [Track]) -> List<Row> {
  claim result == rows_for(script, tracks)

  var found = List<Row>()
  for done, track in tracks {
    invariant found == rows_for(script, tracks[..done])

    for zone, zone_visits in visits_by_zone(script, track) {
      invariant found == rows_for(script, tracks[..done]) + rows_for_track(script, track, zone)

      for at, visit in zone_visits {
        invariant found
          == rows_for(script, tracks[..done])
            + rows_for_track(script, track, zone)
            + rows_for_zone(script, track, zone)[..at]

        found.push(Row {
          animal: track.animal,
          zone: script.zones[zone].name,
          first: track.fixes[visit.first].time,
          last: track.fixes[visit.last].time,
          fixes: visit.last - visit.first + 1,
          estimate: visit.estimate(track, script.max_gap),
        })
      }
    }
  }

  found
}

// Unlike a Moment, a Timestamp prints with no fraction when it's a whole second.
fn utc(moment: Moment) -> Text {
  claim shows_time(result, moment)

  spec (seconds, nanoseconds) = time.seconds_and_nanos(moment)
  proof time.fraction_digits_give_nanos(nanoseconds)
  proof time.timestamp_round_trip(
    seconds,
    time.without_trailing_zeros(zero_padded(nanoseconds, 9)),
    0,
  )
  time.Timestamp.of(moment).text()
}

// The cell reads back as that time, if it's in the years 0 to 9999, as every fix's is.
spec fn shows_time(cell: [u8], moment: Moment) -> Bool {
  (seconds, nanoseconds) = time.seconds_and_nanos(moment)
  time.parsed_timestamp(cell) is some((s, n, _)) and s == seconds and n == nanoseconds
}

// Whether these are a row's cells, given how its duration and its estimate are written.
spec fn shows_row(
  cells: [Text],
  row: Row,
  duration: [u8],
  estimate: [u8],
  has_estimate: Bool,
) -> Bool {
  cells.size == (if has_estimate { 7 } else { 6 })
    and cells[0] == row.animal
    and cells[1] == row.zone
    and shows_time(cells[2], row.first)
    and shows_time(cells[3], row.last)
    and cells[4] == duration
    and cells[5] == signed_decimal(row.fixes)
    and (not has_estimate or cells[6] == estimate)
}

// The table and the CSV differ only in how they write a length of time.
fn Row.cells(self, has_estimate: Bool, write_length: fn(Duration) -> Text) -> List<Text> {
  claim shows_row(result, self, write_length(@last - @first), write_length(@estimate), has_estimate)

  duration = write_length(@last - @first)
  var cells: List<Text> = [@animal, @zone, utc(@first), utc(@last), duration, "{@fixes}"]
  if has_estimate { cells.push(write_length(@estimate)) }
  cells
}

spec fn microseconds(row: Row) -> Int { row.last.micros() - row.first.micros() }

spec fn is_table_line(cells: [Text], row: Row, has_estimate: Bool) -> Bool {
  duration = time.duration_text(1000 * microseconds(row))
  shows_row(cells, row, duration, time.duration_text(1000 * row.estimate.micros()), has_estimate)
}

pub fn as_table(report: [Row], has_estimate: Bool = false) -> Text {
  // Below the heading, there's a line for each row.
  claim last unicode.format_table(lines, _) returned text
    and result == text
    and lines.size == report.size + 1
    and every i, row in report { is_table_line(lines[i + 1], row, has_estimate) }

  var lines: List<List<Text>> = [["animal", "zone", "first", "last", "duration", "fixes"]]
  if has_estimate { lines[0].push("estimate") }
  for done, row in report {
    invariant lines.size == done + 1
    invariant every i in 0..done { is_table_line(lines[i + 1], report[i], has_estimate) }

    lines.push(row.cells(has_estimate, time.format_duration))
  }

  unicode.format_table(lines, [:left, :left, :left, :left, :right, :right, :right])
}

type Seconds = Decimal(6)

fn in_seconds(length: Duration) -> Text {
  Seconds.units(length.micros()).text().without_trailing_zeros()
}

pub fn as_csv(report: [Row], has_estimate: Bool = false) -> Text {
  // Below the heading, there's a line for each row.
  claim csv.Writer.write_row.calls.size == report.size + 1
  claim before csv.Writer.write_row(_, cells) {
    line = csv.Writer.write_row.calls.size
    line == 0
      or (report.get(line - 1) is some(row)
        and shows_row(
          cells,
          row,
          Seconds.units(microseconds(row)).text().without_trailing_zeros(),
          Seconds.units(row.estimate.micros()).text().without_trailing_zeros(),
          has_estimate,
        ))
  }

  claim last csv.Writer.take_text(_) returned text
    and result == text
    and csv.Writer.take_text.calls.size == 1

  // This marks a name that a spreadsheet would run as a formula.
  var writer = csv.Writer.for_people(',', line_ending: :lf)
  var headings: List<Text> = ["animal", "zone", "first", "last", "seconds", "fixes"]
  if has_estimate { headings.push("estimated_seconds") }
  writer.write_row(headings)
  for row in report { writer.write_row(row.cells(has_estimate, in_seconds)) }

  writer.take_text()
}
