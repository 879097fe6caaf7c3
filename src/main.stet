// geofence [--csv] SCRIPT FIXES
//
// Runs a script of zones against a file of collar fixes, and prints the visits.
import cli
import io
import scan
import system
import ./fix_file
import ./report
import ./script
import ./tracks { Track }

// Prints each animal's visits to the zones of a script.
data Options {
  script: cli.File,       // the zones, and how long a collar may be silent
  fixes: cli.FileOrDash,  // CSV with the columns animal, time, x and y, or - for standard input
  csv: Bool,              // print CSV in place of a table
}

Options is cli.Cli { script as "SCRIPT", fixes as "FIXES" }

fn read_script(file: cli.File) -> script.Script { script.parse(io.read_text(file.path())) }

fn read_tracks(file: cli.FileOrDash) -> List<Track> {
  var reader = fix_file.Reader()
  io.reader_or_stdin(file.path()).each_line(line => reader.add_line(line))
  reader.finish()
}

fn make_report(options: Options) -> Text {
  // No fix is read until the whole script, and so every polygon, has been accepted.
  claim before read_tracks(_) { script.parse returned _ }
  claim never uses Stdin except [read_tracks]
  claim never uses files except [read_script, read_tracks]

  zones = read_script(options.script)
  rows = report.rows(zones, read_tracks(options.fixes))
  if options.csv { report.as_csv(rows) } else { report.as_table(rows) }
}

fn main() -> u8 {
  options = cli.read<Options>("geofence") catch e { return cli.report(e) }
  output = make_report(options) catch failure {
    return match failure {
      scan.ParseError(e) => {
        // This may take several lines.
        io.print_error("geofence: {options.script.text()}:{e.line}:{e.column}: {e.message}")
        1
      }
      fix_file.BadLine(e) => {
        message = "{options.fixes.text()}:{e.line}: {e.message}"
        io.report(1, "geofence: {system.unquoted_line(message)}")
      }
      io.Error(e) => io.report(2, "geofence: {e}")
    }
  }

  io.with_stdout(add => add(output)) catch e {
    return io.report(3, "geofence: the report is incomplete: {e}")
  }

  0
}
