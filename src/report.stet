// Lists the visits of every animal to every zone.
import csv
import time
import unicode
import ./script { Script }
import ./tracks { Track }
import ./visits { visits_by_zone }

pub data Row { animal: Text, zone: Text, first: Moment, last: Moment, fixes: Int }

// The rows are in the order of the tracks, then of the script's zones, and then of time.
pub fn rows(script: Script, tracks: [Track]) -> List<Row> {
  var found = List<Row>()
  for track in tracks {
    for zone, zone_visits in visits_by_zone(script, track) {
      for visit in zone_visits {
        found.push(Row {
          animal: track.animal,
          zone: script.zones[zone].name,
          first: track.fixes[visit.first].time,
          last: track.fixes[visit.last].time,
          fixes: visit.last - visit.first + 1,
        })
      }
    }
  }

  found
}

// Unlike a Moment, a Timestamp prints with no fraction when it's a whole second.
fn utc(moment: Moment) -> Text { time.Timestamp.of(moment).text() }

pub fn as_table(report: [Row]) -> Text {
  var lines: List<List<Text>> = [["animal", "zone", "first", "last", "duration", "fixes"]]
  for row in report {
    duration = time.format_duration(row.last - row.first)
    lines.push([row.animal, row.zone, utc(row.first), utc(row.last), duration, "{row.fixes}"])
  }

  unicode.format_table(lines, [:left, :left, :left, :left, :right, :right])
}

type Seconds = Decimal(6)

pub fn as_csv(report: [Row]) -> Text {
  // This marks a name that a spreadsheet would run as a formula.
  var writer = csv.Writer.for_people(',', line_ending: :lf)
  writer.write_row(["animal", "zone", "first", "last", "seconds", "fixes"])
  for row in report {
    seconds = Seconds.units((row.last - row.first).micros()).text().without_trailing_zeros()
    writer.write_row([row.animal, row.zone, utc(row.first), utc(row.last), seconds, "{row.fixes}"])
  }

  writer.take_text()
}
