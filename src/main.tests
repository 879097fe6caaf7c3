// These tests run the real main on a simulated machine.
import csv
import tasks
import server/scenarios { CommandResult, run_command, start_command, write_file }
import ./model { Export, Survey }
import ./reading { read_tracks, reader_after }

const example_script: [u8] = embed "../examples/meadow.zones"
const example_fixes: [u8] = embed "../examples/fixes.csv"
const study_script: [u8] = embed "../examples/study.zones"
const study_export: [u8] = embed "../examples/export.csv"

// Runs a scene on a machine that has the tool, and the example as the files `zones` and `fixes`.
pub fn with_tool(scene: fn()) {
  scenarios.run(main, autostart: false, () => {
    write_file("zones", example_script)
    write_file("fixes", example_fixes)
    scene()
  })
}

pub fn den_script(max_gap: Str = "2h") -> Text {
  "max_gap = {max_gap}\nzone den = circle((0, 0), 50)\n"
}

// Runs the fixes against the den alone, inside `with_tool`.
pub fn run_on_den(fixes: [u8], options: Str = "--csv", max_gap: Str = "2h") -> CommandResult {
  write_file("zones", den_script(max_gap))
  write_file("fixes", fixes)
  run_command("{options} zones fixes")
}

// The run ended with this code, and printed nothing but one line about its mistake.
pub fn is_refused(run: CommandResult, code: Int, words: Str) -> Bool {
  run.exit_code == code
    and run.stdout == ""
    and run.stderr.contains(words)
    and run.stderr.lines().size == 1
}

test "the example's visits are printed, from a file or standard input" with scenarios {
  stdout = """
    animal  zone      first                 last                  duration  fixes
    elk-7   grazing   2026-05-01T06:00:00Z  2026-05-01T07:00:00Z    1h0m0s      2
    elk-7   grazing   2026-05-01T09:00:00Z  2026-05-01T11:00:00Z    2h0m0s      2
    elk-7   grazing   2026-05-01T17:00:00Z  2026-05-01T17:30:00Z     30m0s      2
    elk-7   watering  2026-05-01T11:00:00Z  2026-05-01T11:00:00Z        0s      1
    elk-7   watering  2026-05-01T17:00:00Z  2026-05-01T17:00:00Z        0s      1
    wolf-2  watering  2026-05-01T06:15:00Z  2026-05-01T06:45:00Z     30m0s      2

    """
  with_tool(() => {
    expect run_command("zones fixes") == CommandResult { stdout }
    from_a_spreadsheet = "\u{feff}" + example_fixes.utf8_lossy().replace("\n", "\r\n")
    expect run_command("zones -", input: from_a_spreadsheet) == CommandResult { stdout }
  })
}

test "--csv gives durations in seconds, and names that are safe in a spreadsheet" with scenarios {
  input = """
    animal,time,x,y
    "elk, old",2026-05-01T08:00:00+02:00,1,1
    "elk, old",2026-05-01T06:01:40.25Z,1,1
    =1+1,2026-05-01T06:00:00Z,1,1
    """
  stdout = """
    animal,zone,first,last,seconds,fixes
    "'=1+1","grazing","2026-05-01T06:00:00Z","2026-05-01T06:00:00Z","0","1"
    "elk, old",grazing,2026-05-01T06:00:00Z,2026-05-01T06:01:40.25Z,100.25,2

    """
  with_tool(() => {
    expect run_command("--csv zones -", input: input) == CommandResult { stdout }
  })
}

test "--csv marks a formula inside a name, as well as in front" with scenarios {
  fixes = "animal,time,x,y\na;-b,2026-05-01T06:00:00Z,0,0\n=1+1,2026-05-01T06:00:00Z,0,0\n"
  stdout = """
    animal,zone,first,last,seconds,fixes
    "'=1+1","den","2026-05-01T06:00:00Z","2026-05-01T06:00:00Z","0","1"
    "a;'-b","den","2026-05-01T06:00:00Z","2026-05-01T06:00:00Z","0","1"

    """
  with_tool(() => { expect run_on_den(fixes) == CommandResult { stdout } })
}

test "visits from a microsecond to 10,000 years long are printed in full" with scenarios {
  input = """
    animal,time,x,y
    ant,2026-05-01T06:00:00Z,0,0
    ant,2026-05-01T06:00:00.000001Z,0,0
    bear,2027-11-15T00:00:00Z,0,0
    bear,2028-03-20T12:30:15.5Z,0,0
    elk,2026-05-01T06:00:00Z,0,0
    elk,2026-05-02T06:00:01Z,0,0
    olm,0000-01-01T00:00:00Z,0,0
    olm,1969-12-31T23:59:59.5Z,0,0
    olm,9999-12-31T23:59:59.999999Z,0,0
    鹿,1969-12-31T23:59:59.5Z,0,0
    """
  as_table = """
    animal  zone  first                   last                                       duration  fixes
    ant     den   2026-05-01T06:00:00Z    2026-05-01T06:00:00.000001Z                     1µs      2
    bear    den   2027-11-15T00:00:00Z    2028-03-20T12:30:15.5Z                3036h30m15.5s      2
    elk     den   2026-05-01T06:00:00Z    2026-05-02T06:00:01Z                        24h0m1s      2
    olm     den   0000-01-01T00:00:00Z    9999-12-31T23:59:59.999999Z  87658199h59m59.999999s      3
    鹿      den   1969-12-31T23:59:59.5Z  1969-12-31T23:59:59.5Z                           0s      1

    """
  as_csv = """
    animal,zone,first,last,seconds,fixes
    ant,den,2026-05-01T06:00:00Z,2026-05-01T06:00:00.000001Z,0.000001,2
    bear,den,2027-11-15T00:00:00Z,2028-03-20T12:30:15.5Z,10931415.5,2
    elk,den,2026-05-01T06:00:00Z,2026-05-02T06:00:01Z,86401,2
    olm,den,0000-01-01T00:00:00Z,9999-12-31T23:59:59.999999Z,315569519999.999999,3
    鹿,den,1969-12-31T23:59:59.5Z,1969-12-31T23:59:59.5Z,0,1

    """
  with_tool(() => {
    write_file("den", "max_gap = 3000000d  zone den = circle((0, 0), 1)")
    expect run_command("den -", input: input) == CommandResult { stdout: as_table }
    expect run_command("--csv den -", input: input) == CommandResult { stdout: as_csv }
  })
}

test "the command prints what the model does" (survey: Survey) with scenarios {
  with_tool(() => {
    write_file("zones", survey.script())
    write_file("fixes", survey.fixes(is_reversed: false))
    expect run_command("zones fixes") == CommandResult { stdout: survey.expected_table() }
    expect run_command("--csv zones -", input: survey.fixes(is_reversed: true))
      == CommandResult { stdout: survey.expected_csv() }
    expect run_command("--estimate zones fixes")
      == CommandResult { stdout: survey.expected_table(has_estimate: true) }
  })
}

test "an export gives the model's report of its real fixes" (export: Export) with scenarios {
  with_tool(() => {
    write_file("zones", export.survey.script())
    expect run_command("--csv {export.options()} zones -", input: export.fixes())
      == CommandResult { stdout: export.survey.expected_csv(), stderr: export.expected_counts() }
    expect run_command("--csv --estimate {export.options()} zones -", input: export.fixes())
      == CommandResult {
        stdout: export.survey.expected_csv(has_estimate: true),
        stderr: export.expected_counts(),
      }
  })
}

test "the example export is read as it comes" with scenarios {
  stdout = """
    animal,zone,first,last,seconds,fixes
    elk-7,den,2026-05-01T06:00:20Z,2026-05-01T08:00:05Z,7185,2

    """
  stderr = "geofence: elk-7: 2 of 5 rows had no position\n"
  columns = "--animal individual-local-identifier --time timestamp --x UTM-Easting --y utm-northing"
  with_tool(() => {
    write_file("zones", study_script)
    write_file("export", study_export)
    expect run_command("--csv {columns} --offset Z --skip-failed zones export")
      == CommandResult { stdout, stderr }
  })
}

test "every line is read, however it starts and however long it is" with scenarios {
  var input = "animal,time,x,y,note\n", names = List<Text>()
  for code in 33..=126 {
    name = "{Char(u8(code))}elk"
    cell = if name.has('"') or name.has(',') { `"` + name.replace(`"`, `""`) + `"` } else { name }
    note = "n".repeat(if name == "Zelk" { 2 << 20 } else { code })
    input.add("{cell},2026-05-01T06:00:00Z,1,1,{note}\n")
    names.push(name)
  }

  with_tool(() => {
    write_file("fixes", input)
    printed = csv.rows(run_command("--csv zones fixes").stdout, ',')
    expect printed[1..].map(row => "{csv.unescape_formula(row[0])}") == names
  })
}

test "with no visits, only the heading is printed" with scenarios {
  with_tool(() => {
    expect run_command("zones -", input: "animal,time,x,y")
      == CommandResult { stdout: "animal  zone  first  last  duration  fixes\n" }
  })
}

test "a bad fix stops the run, and no report is printed" with scenarios {
  with_tool(() => {
    write_file("bad", concat([example_fixes, "elk-7,2026-05-02T06:00:00Z,1\n"]))
    stderr = "geofence: bad:12: expected 4 cells, as in the header, but found 3\n"
    expect run_command("zones bad") == CommandResult { exit_code: 1, stderr }
  })
}

test "a missing file or argument exits with 2" with scenarios {
  with_tool(() => {
    expect run_command(each("x fixes", "zones x"))
      == CommandResult { exit_code: 2, stderr: "geofence: \"x\": no such file or folder\n" }
    expect run_command("zones").exit_code == 2
    expect run_command("--help").stdout.contains("usage")
  })
}

test "each option names its own column, and two columns can swap" with scenarios {
  with_tool(() => {
    write_file("den", "max_gap = 1h  zone den = circle((9, 0), 1)")
    input = "id,at,x,y\nelk,2026-05-01T06:00:00Z,0,9\nfox,2026-05-01T06:00:00Z,9,0"
    stdout = """
      animal,zone,first,last,seconds,fixes
      elk,den,2026-05-01T06:00:00Z,2026-05-01T06:00:00Z,0,1

      """
    expect run_command("--csv --animal ID --time=at --x y --y x den -", input: input)
      == CommandResult { stdout }
    stderr = "geofence: fixes:1: the header has no column called \"UTM-Easting\"\n"
    expect run_command("--x UTM-Easting den fixes") == CommandResult { exit_code: 1, stderr }
  })
}

test "an empty name, or one column for two of the four, is a wrong argument" with scenarios {
  with_tool(() => {
    for (options, message) in [
      ("--animal ''", "can't be empty"),
      ("--time=", "can't be empty"),
      ("--x ' '", "can't be empty"),
      ("--y '\u{a0}'", "can't be empty"),
      ("--x Y", "a column of their own"),
      ("--y ' animal'", "a column of their own"),
      ("--animal id --time ID", "a column of their own"),
    ] {
      expect is_refused(run_command("{options} zones fixes"), 2, message)
    }
  })
}

test "a reader that goes away ends the tool with 141" with scenarios {
  with_tool(() => {
    process = start_command("zones fixes")
    process.close_output()
    expect process.wait_for_exit(1m) == 141
  })
}

// Changes one byte, or truncates the input there.
fn damaged(original: [u8], position: u16, new_byte: u8?) -> List<u8> {
  var input = copy original
  index = Int(position) % input.size
  if new_byte is some(byte) { input[index] = byte } else { input.truncate(index) }
  input
}

test "damaged input doesn't crash or hang the program" (
  in_script: Bool,
  position: u16,
  new_byte: u8?,
) {
  source = if in_script { damaged(example_script, position, new_byte) } else { copy example_script }
  fixes = if in_script { copy example_fixes } else { damaged(example_fixes, position, new_byte) }
  _ = tasks.isolated(limits: tasks.Limits { cpu: :total(1s), memory: 1 << 28 }, () => {
    zones = script.parse(source.utf8_lossy()) catch scan.ParseError(_) { return 0 }
    tracks = read_tracks(fixes) catch BadLine(_) { return 0 }
    report.as_table(report.rows(zones, tracks)).size
  })
}

test "--offset applies to the times that have none, and the report is in UTC" with scenarios {
  fixes = """
    animal,time,x,y
    elk,2026-04-30 23:00,1,1
    elk,2026-05-01T06:00:00Z,1,1
     ,\u{20}
    elk,2026-05-01T09:30+02:00,2,2
    elk,2026-05-01T02:30:00,3,3
    elk,2026-05-01 04:30:01,4,4
    """
  stdout = """
    animal,zone,first,last,seconds,fixes
    elk,den,2026-05-01T06:00:00Z,2026-05-01T09:30:00Z,12600,3
    elk,den,2026-05-01T11:30:01Z,2026-05-01T11:30:01Z,0,1

    """
  with_tool(() => {
    expect run_on_den(fixes, "--csv --offset -07:00") == CommandResult { stdout }
    expect is_refused(run_on_den(fixes, ""), 1, "--offset")
    for wrong in ["''", "UTC", "7", "-7", ".5Z", "+24:00"] {
      expect is_refused(run_on_den(fixes, "--offset {wrong}"), 2, "--offset")
    }
  })
}

const with_failures = """
  animal,time,x,y
  wolf,2026-05-01T06:00:00Z,,
  elk,2026-05-01T06:00:00Z,1,1
  elk,2026-05-01T06:00:00Z,NA,NA
  elk,2026-05-01T07:00:00Z,,na
  elk,2026-05-01T08:00:00Z,,
  elk,2026-05-01T08:00:00Z,,
  elk,2026-05-01T09:00:00Z,2,2
  bear,2026-05-01T09:00:00Z,99,0

  """

test "failed fixes are silence, and each collar's are counted" with scenarios {
  stdout = """
    animal,zone,first,last,seconds,fixes
    elk,den,2026-05-01T06:00:00Z,2026-05-01T06:00:00Z,0,1
    elk,den,2026-05-01T09:00:00Z,2026-05-01T09:00:00Z,0,1

    """
  stderr = """
    geofence: elk: 4 of 6 rows had no position
    geofence: wolf: 1 of 1 rows had no position

    """
  with_tool(() => {
    expect run_on_den(with_failures, "--csv --skip-failed") == CommandResult { stdout, stderr }
  })
}

test "a run that's refused prints no counts" with scenarios {
  with_tool(() => {
    expect is_refused(run_command("zones -", input: with_failures), 1, "--skip-failed")
    write_file("half", with_failures + ",,,\nelk,2026-05-01T07:00:00Z,900,NA")
    expect is_refused(run_command("--skip-failed zones half"), 1, "half:11: y should be")
    write_file("torn", with_failures + "bear,2026-05-01T09:00:00Z,0,0")
    expect is_refused(run_command("--skip-failed zones torn"), 1, "at the same time")
  })
}

test "positions that differ in the twentieth place conflict, and are shown in full" with scenarios {
  input = """
    animal,time,x,y
    elk,2026-05-01T06:00:00Z,1,-0.12345678901234567891
    elk,2026-05-01T06:00:00Z,1.000000000000000000000,-12345678901234567891e-20
    elk,2026-05-01T06:00:00Z,1.00000000000000000001,-0.12345678901234567891
    """
  message = `:4: "elk" is at (1.00000000000000000001, -0.12345678901234567891), `
    + "but line 2 has it at (1, -0.12345678901234567891) at the same time"
  with_tool(() => {
    expect is_refused(run_command("--csv zones -", input: input), 1, message)
  })
}

test "a damaged export doesn't crash the program" (position: u16, new_byte: u8?) {
  headings = Headings {
    animal: "individual-local-identifier",
    time: "timestamp",
    x: "utm-easting",
    y: "utm-northing",
  }

  format = Format { headings, offset: "-07:00", skips_failed: true }
  file = damaged(study_export, position, new_byte)
  reader = reader_after(file, format) catch BadLine(_) { return }
  expect reader.tallies().all(tally => 0 < tally.failed <= tally.rows)
  _ = reader.finish() catch BadLine(_) { return }
}

// Windows-1252 writes each of the characters that these tests use as one byte.
fn in_windows_1252(text: Str) -> List<u8> { text.char_list().map(c => u8(Int(c))) }

test "Windows-1252 stops the run only in a column that's used" with scenarios {
  fixes = "animal,time,x,y,Temp [°C]\nelk,2026-05-01T06:00:00Z,0,0,5°\n"
  stdout = """
    animal,zone,first,last,seconds,fixes
    elk,den,2026-05-01T06:00:00Z,2026-05-01T06:00:00Z,0,1

    """
  with_tool(() => {
    expect run_on_den(in_windows_1252(fixes)) == CommandResult { stdout }
    expect run_on_den(in_windows_1252(fixes.replace("elk", "bär")))
      == CommandResult { exit_code: 1, stderr: "geofence: fixes:2: the data isn't valid UTF-8\n" }
  })
}

test "a time that's finer than a microsecond is refused, even in a failed fix" with scenarios {
  fine = """
    animal,time,x,y
    elk,2026-05-01T06:00:00.0000001Z,0,0
    elk,2026-05-01T08:00:00.0000009Z,0,0
    """
  failed = """
    animal,time,x,y
    elk,2026-05-01 06:00,0,0
    elk,2026-05-01 07:00:00.0000000001,NA,NA
    """
  rule = "time should be a time with at most 6 decimal places"
  with_tool(() => {
    expect is_refused(run_on_den(fine), 1, "fixes:2: {rule}")
    expect is_refused(run_on_den(failed, "--csv --offset Z --skip-failed"), 1, "fixes:3: {rule}")
  })
}

test "a leap second is refused" with scenarios {
  fixes = "animal,time,x,y\nelk,2016-12-31T23:59:60Z,0,0\n"
  with_tool(() => { expect is_refused(run_on_den(fixes), 1, "leap") })
}

test "zeros at the end of a time don't count" with scenarios {
  fixes = """
    animal,time,x,y
    elk,2026-05-01T06:00:00.0000000Z,0,0
    elk,2026-05-01T10:00:00.000000000+02:00,0,0
    elk,2026-05-01T10:00:00.000001000Z,0,0
    """
  stdout = """
    animal,zone,first,last,seconds,fixes
    elk,den,2026-05-01T06:00:00Z,2026-05-01T08:00:00Z,7200,2
    elk,den,2026-05-01T10:00:00.000001Z,2026-05-01T10:00:00.000001Z,0,1

    """
  with_tool(() => { expect run_on_den(fixes) == CommandResult { stdout } })
}
