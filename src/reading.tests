// Helpers for the tests that read a file of fixes.
import ./fix_file { Reader }
import ./fix_file/failed_fixes { Tally }
import ./fix_file/format { Format }
import ./fix_file/messages { BadLine }
import ./tracks { Fix, Track }

pub const usual_header = "animal,time,x,y\n"
pub const skipping = Format { skips_failed: true }

pub fn reader_after(file: [u8], format: Format = Format {}) -> Reader {
  var reader = Reader(format)
  for line in file.split('\n') { reader.add_line(line) }
  reader
}

pub fn read_tracks(file: [u8], format: Format = Format {}) -> List<Track> {
  reader_after(file, format).finish()
}

pub fn summary(file: [u8], format: Format = Format {}) -> List<Text> {
  read_tracks(file, format).flat_map(
    track => track.fixes.map(fix => "{track.animal} {fix.time} {fix.point} line {fix.line}")
  )
}

pub fn mistake(file: [u8], format: Format = Format {}) -> Text {
  _ = read_tracks(file, format) catch BadLine(e) { return "{e.line}: {e.message}" }
  "no mistake"
}

// The fixes and the counts of failed ones, or none if the file is refused.
pub fn all_that_is_read(file: [u8], format: Format) -> (List<(Text, List<Fix>)>, List<Tally>)? {
  reader = reader_after(file, format) catch BadLine(_) { return none }
  tallies = reader.tallies()
  tracks = reader.finish() catch BadLine(_) { return none }
  (tracks.map(track => (track.animal, track.fixes)), tallies)
}
