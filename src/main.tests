// These tests run the real main on a simulated machine. Those in command_tests/ do too, with the
// helpers here.
import tasks
import server/scenarios { CommandResult, run_command, start_command, write_file }
import ./model { Export, Survey }
import ./reading { read_tracks, reader_after }

const example_script: [u8] = embed "../examples/meadow.zones"
const example_fixes: [u8] = embed "../examples/fixes.csv"
const study_script: [u8] = embed "../examples/study.zones"
const study_export: [u8] = embed "../examples/export.csv"

// Runs a scene on a machine that has the tool, and the example as the files `zones` and `fixes`.
pub fn with_tool(scene: fn()) {
  scenarios.run(main, autostart: false, () => {
    write_file("zones", example_script)
    write_file("fixes", example_fixes)
    scene()
  })
}

pub fn den_script(max_gap: Str = "2h") -> Text {
  "max_gap = {max_gap}\nzone den = circle((0, 0), 50)\n"
}

// Runs the fixes against the den alone, inside `with_tool`.
pub fn run_on_den(fixes: [u8], options: Str = "--csv", max_gap: Str = "2h") -> CommandResult {
  write_file("zones", den_script(max_gap))
  write_file("fixes", fixes)
  run_command("{options} zones fixes")
}

// The run ended with this code, and printed nothing but one line about its mistake.
pub fn is_refused(run: CommandResult, code: Int, words: Str) -> Bool {
  run.exit_code == code
    and run.stdout == ""
    and run.stderr.contains(words)
    and run.stderr.lines().size == 1
}

test "the example's visits are printed, from a file or standard input" with scenarios {
  stdout = """
    animal  zone      first                 last                  duration  fixes
    elk-7   grazing   2026-05-01T06:00:00Z  2026-05-01T07:00:00Z    1h0m0s      2
    elk-7   grazing   2026-05-01T09:00:00Z  2026-05-01T11:00:00Z    2h0m0s      2
    elk-7   grazing   2026-05-01T17:00:00Z  2026-05-01T17:30:00Z     30m0s      2
    elk-7   watering  2026-05-01T11:00:00Z  2026-05-01T11:00:00Z        0s      1
    elk-7   watering  2026-05-01T17:00:00Z  2026-05-01T17:00:00Z        0s      1
    wolf-2  watering  2026-05-01T06:15:00Z  2026-05-01T06:45:00Z     30m0s      2

    """
  with_tool(() => {
    expect run_command("zones fixes") == CommandResult { stdout }
    from_a_spreadsheet = "\u{feff}" + example_fixes.utf8_lossy().replace("\n", "\r\n")
    expect run_command("zones -", input: from_a_spreadsheet) == CommandResult { stdout }
  })
}

test "the example export is read as it comes" with scenarios {
  stdout = """
    animal,zone,first,last,seconds,fixes
    elk-7,den,2026-05-01T06:00:20Z,2026-05-01T08:00:05Z,7185,2

    """
  stderr = "geofence: elk-7: 2 of 5 rows had no position\n"
  columns = "--animal individual-local-identifier --time timestamp --x UTM-Easting --y utm-northing"
  with_tool(() => {
    write_file("zones", study_script)
    write_file("export", study_export)
    expect run_command("--csv {columns} --offset Z --skip-failed zones export")
      == CommandResult { stdout, stderr }
  })
}

test "the command prints what the model does" (survey: Survey) with scenarios {
  with_tool(() => {
    write_file("zones", survey.script())
    write_file("fixes", survey.fixes(is_reversed: false))
    expect run_command("zones fixes") == CommandResult { stdout: survey.expected_table() }
    expect run_command("--csv zones -", input: survey.fixes(is_reversed: true))
      == CommandResult { stdout: survey.expected_csv() }
    expect run_command("--estimate zones fixes")
      == CommandResult { stdout: survey.expected_table(has_estimate: true) }
  })
}

test "an export gives the model's report of its real fixes" (export: Export) with scenarios {
  with_tool(() => {
    write_file("zones", export.survey.script())
    expect run_command("--csv {export.options()} zones -", input: export.fixes())
      == CommandResult { stdout: export.survey.expected_csv(), stderr: export.expected_counts() }
    expect run_command("--csv --estimate {export.options()} zones -", input: export.fixes())
      == CommandResult {
        stdout: export.survey.expected_csv(has_estimate: true),
        stderr: export.expected_counts(),
      }
  })
}

test "a bad fix stops the run, and no report is printed" with scenarios {
  with_tool(() => {
    write_file("bad", concat([example_fixes, "elk-7,2026-05-02T06:00:00Z,1\n"]))
    stderr = "geofence: bad:12: expected 4 cells, as in the header, but found 3\n"
    expect run_command("zones bad") == CommandResult { exit_code: 1, stderr }
  })
}

test "a missing file or argument exits with 2" with scenarios {
  with_tool(() => {
    expect run_command(each("x fixes", "zones x"))
      == CommandResult { exit_code: 2, stderr: "geofence: \"x\": no such file or folder\n" }
    expect run_command("zones").exit_code == 2
    expect run_command("--help").stdout.contains("usage")
  })
}

test "an empty name, or one column for two of the four, is a wrong argument" with scenarios {
  with_tool(() => {
    for (options, message) in [
      ("--animal ''", "can't be empty"),
      ("--time=", "can't be empty"),
      ("--x ' '", "can't be empty"),
      ("--y '\u{a0}'", "can't be empty"),
      ("--x Y", "a column of their own"),
      ("--y ' animal'", "a column of their own"),
      ("--animal id --time ID", "a column of their own"),
    ] {
      expect is_refused(run_command("{options} zones fixes"), 2, message)
    }
  })
}

test "a reader that goes away ends the tool with 141" with scenarios {
  with_tool(() => {
    process = start_command("zones fixes")
    process.close_output()
    expect process.wait_for_exit(1m) == 141
  })
}

// Changes one byte, or truncates the input there.
fn damaged(original: [u8], position: u16, new_byte: u8?) -> List<u8> {
  var input = copy original
  index = Int(position) % input.size
  if new_byte is some(byte) { input[index] = byte } else { input.truncate(index) }
  input
}

test "damaged input doesn't crash or hang the program" (
  in_script: Bool,
  position: u16,
  new_byte: u8?,
) {
  source = if in_script { damaged(example_script, position, new_byte) } else { copy example_script }
  fixes = if in_script { copy example_fixes } else { damaged(example_fixes, position, new_byte) }
  _ = tasks.isolated(limits: tasks.Limits { cpu: :total(1s), memory: 1 << 28 }, () => {
    zones = script.parse(source.utf8_lossy()) catch scan.ParseError(_) { return 0 }
    tracks = read_tracks(fixes) catch BadLine(_) { return 0 }
    report.as_table(report.rows(zones, tracks)).size
  })
}

test "a damaged export doesn't crash the program" (position: u16, new_byte: u8?) {
  headings = Headings {
    animal: "individual-local-identifier",
    time: "timestamp",
    x: "utm-easting",
    y: "utm-northing",
  }

  format = Format { headings, offset: "-07:00", skips_failed: true }
  file = damaged(study_export, position, new_byte)
  reader = reader_after(file, format) catch BadLine(_) { return }
  expect reader.tallies().all(tally => 0 < tally.failed <= tally.rows)
  _ = reader.finish() catch BadLine(_) { return }
}
