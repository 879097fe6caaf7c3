// geofence [OPTIONS] SCRIPT FIXES
//
// Runs a script of zones against a file of collar fixes, and prints the visits.
import cli
import io
import scan
import system
import ./fix_file
import ./fix_file/failed_fixes { Tally, are_tallies_of }
import ./fix_file/format { Format, Headings }
import ./fix_file/messages { BadLine }
import ./report
import ./script
import ./times
import ./tracks { Track, are_tracks_of }

// Prints each animal's visits to the zones of a script.
data Options {
  script: cli.File,  // the zones, and how long a collar may be silent
  fixes: cli.FileOrDash,  // CSV with a row for each fix, or - for standard input
  csv: Bool,  // print CSV in place of a table
  estimate: Bool,  // add a column that estimates how long each visit really lasted
  animal: Text = "animal",  // the column that names the animal
  time: Text = "time",  // the column that has the time
  x: Text = "x",  // the column that has the x coordinate
  y: Text = "y",  // the column that has the y coordinate
  offset: times.Offset?,  // Z or an offset from UTC such as -07:00, for times that have none
  skip_failed: Bool,  // count the rows whose x and y are empty or NA, in place of refusing them
}
  where Headings { animal, time, x, y }.are_filled_in(), "a column's name can't be empty",
    Headings { animal, time, x, y }.are_distinct(),
    "the animal, the time, x and y each need a column of their own"

Options is cli.Cli {
  script as "SCRIPT",
  fixes as "FIXES",
  animal as "--animal NAME",
  time as "--time NAME",
  x as "--x NAME",
  y as "--y NAME",
  offset as "--offset OFFSET"
}

fn Options.format(self) -> Format {
  Format {
    headings: Headings { animal: @animal, time: @time, x: @x, y: @y },
    offset: @offset,
    skips_failed: @skip_failed,
  }
}

fn read_script(file: cli.File) -> script.Script {
  claim if succeeds {
    any io.read_text(path, _) returned text {
      path == file.path()
        and last script.parse(source) returned zones
        and source == text
        and identical(zones, result)
    }
  }

  script.parse(io.read_text(file.path()))
}

data Collars { tracks: List<Track>, tallies: List<Tally> }

fn read_collars(file: cli.FileOrDash, format: Format) -> Collars {
  // No line that's refused is passed over, and every row that was read is in a track or a tally.
  claim if succeeds { fix_file.Reader.add_line never failed }
  claim if succeeds {
    last fix_file.Reader.finish(finished) returned _
      and finished.format == format
      and are_tracks_of(result.tracks, finished.real.sightings)
      and are_tallies_of(result.tallies, finished.failed.animals, finished.real.sightings)
  }

  var reader = fix_file.Reader(format)
  io.reader_or_stdin(file.path()).each_line(line => reader.add_line(line))
  tallies = reader.tallies()
  Collars { tracks: reader.finish(), tallies }
}

spec fn is_laid_out(text: [u8], rows: [report.Row], options: Options) -> Bool {
  if options.csv {
    last report.as_csv(shown, options.estimate) returned written
      and shown == rows
      and written == text
  } else {
    last report.as_table(shown, options.estimate) returned written
      and shown == rows
      and written == text
  }
}

data Findings { report: Text, tallies: List<Tally> }

fn make_report(options: Options) -> Findings {
  // No fix is read until the whole script, and so every polygon, has been accepted.
  claim before read_collars(_, _) { script.parse returned _ }
  claim never uses Stdin except [read_collars]
  claim never uses files except [read_script, read_collars]

  // The report is made from those two files, in the layout that was asked for.
  claim if succeeds {
    last read_script(options.script) returned script_read
      and last read_collars(options.fixes, options.format()) returned collars_read
      and is_laid_out(result.report, report.rows_for(script_read, collars_read.tracks), options)
      and result.tallies == collars_read.tallies
  }

  zones = read_script(options.script)
  Collars { tracks, tallies } = take read_collars(options.fixes, options.format())
  rows = report.rows(zones, tracks)
  Findings {
    report: if options.csv {
      report.as_csv(rows, options.estimate)
    } else {
      report.as_table(rows, options.estimate)
    },
    tallies,
  }
}

fn print_tallies(tallies: [Tally]) {
  for Tally { animal, failed, rows } in tallies {
    io.print_error("geofence: {animal}: {failed} of {rows} rows had no position")
  }
}

fn main() -> u8 {
  claim make_report called or cli.read<Options> failed _
  claim before make_report(used) {
    last cli.read<Options>(_, _, _, _, _) returned given and used == given
  }

  // The report is printed whole, with nothing else, unless the exit code says otherwise.
  claim if result == 0 and cli.read<Options> never failed {
    last make_report(_) returned made and io.printed() == made.report
  }

  claim if make_report failed _ { result != 0 and io.printed() == "" }

  // The failed fixes are counted out after the report, just when the run succeeds.
  claim if cli.read<Options> never failed { (print_tallies called) == (result == 0) }
  claim before print_tallies(shown) {
    last make_report(_) returned made and shown == made.tallies and io.printed() == made.report
  }

  options = cli.read<Options>("geofence") catch e { return cli.report(e) }
  findings = make_report(options) catch failure {
    return match failure {
      scan.ParseError(e) => {
        // This may take several lines.
        io.print_error("geofence: {options.script.text()}:{e.line}:{e.column}: {e.message}")
        1
      }
      BadLine(e) => {
        message = "{options.fixes.text()}:{e.line}: {e.message}"
        io.report(1, "geofence: {system.unquoted_line(message)}")
      }
      io.Error(e) => io.report(2, "geofence: {e}")
    }
  }

  io.with_stdout(add => add(findings.report)) catch e {
    return io.report(3, "geofence: the report is incomplete: {e}")
  }

  print_tallies(findings.tallies)
  0
}
