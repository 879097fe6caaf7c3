// Runs the command on the ways that a file can write its fixes. Stray quotes are tested in
// fix_file/run_ons.tests.
import csv
import server/scenarios { CommandResult, run_command, write_file }
import ../main { is_refused, run_on_den, with_tool }

test "every line is read, however it starts and however long it is" with scenarios {
  var input = "animal,time,x,y,note\n", names = List<Text>()
  for code in 33..=126 {
    name = "{Char(u8(code))}elk"
    cell = if name.has('"') or name.has(',') { `"` + name.replace(`"`, `""`) + `"` } else { name }
    note = "n".repeat(if name == "Zelk" { 2 << 20 } else { code })
    input.add("{cell},2026-05-01T06:00:00Z,1,1,{note}\n")
    names.push(name)
  }

  with_tool(() => {
    write_file("fixes", input)
    printed = csv.rows(run_command("--csv zones fixes").stdout, ',')
    expect printed[1..].map(row => "{csv.unescape_formula(row[0])}") == names
  })
}

test "positions that differ in the twentieth place conflict, and are shown in full" with scenarios {
  input = """
    animal,time,x,y
    elk,2026-05-01T06:00:00Z,1,-0.12345678901234567891
    elk,2026-05-01T06:00:00Z,1.000000000000000000000,-12345678901234567891e-20
    elk,2026-05-01T06:00:00Z,1.00000000000000000001,-0.12345678901234567891
    """
  message = `:4: "elk" is at (1.00000000000000000001, -0.12345678901234567891), `
    + "but line 2 has it at (1, -0.12345678901234567891) at the same time"
  with_tool(() => {
    expect is_refused(run_command("--csv zones -", input: input), 1, message)
  })
}

test "each option names its own column, and two columns can swap" with scenarios {
  with_tool(() => {
    write_file("den", "max_gap = 1h  zone den = circle((9, 0), 1)")
    input = "id,at,x,y\nelk,2026-05-01T06:00:00Z,0,9\nfox,2026-05-01T06:00:00Z,9,0"
    stdout = """
      animal,zone,first,last,seconds,fixes
      elk,den,2026-05-01T06:00:00Z,2026-05-01T06:00:00Z,0,1

      """
    expect run_command("--csv --animal ID --time=at --x y --y x den -", input: input)
      == CommandResult { stdout }
    stderr = "geofence: fixes:1: the header has no column called \"UTM-Easting\"\n"
    expect run_command("--x UTM-Easting den fixes") == CommandResult { exit_code: 1, stderr }
  })
}

// Windows-1252 writes each of the characters that these tests use as one byte.
fn in_windows_1252(text: Str) -> List<u8> { text.char_list().map(c => u8(Int(c))) }

test "Windows-1252 stops the run only in a column that's used" with scenarios {
  fixes = "animal,time,x,y,Temp [°C]\nelk,2026-05-01T06:00:00Z,0,0,5°\n"
  stdout = """
    animal,zone,first,last,seconds,fixes
    elk,den,2026-05-01T06:00:00Z,2026-05-01T06:00:00Z,0,1

    """
  with_tool(() => {
    expect run_on_den(in_windows_1252(fixes)) == CommandResult { stdout }
    expect run_on_den(in_windows_1252(fixes.replace("elk", "bär")))
      == CommandResult { exit_code: 1, stderr: "geofence: fixes:2: the data isn't valid UTF-8\n" }
  })
}

test "--offset applies to the times that have none, and the report is in UTC" with scenarios {
  fixes = """
    animal,time,x,y
    elk,2026-04-30 23:00,1,1
    elk,2026-05-01T06:00:00Z,1,1
     ,\u{20}
    elk,2026-05-01T09:30+02:00,2,2
    elk,2026-05-01T02:30:00,3,3
    elk,2026-05-01 04:30:01,4,4
    """
  stdout = """
    animal,zone,first,last,seconds,fixes
    elk,den,2026-05-01T06:00:00Z,2026-05-01T09:30:00Z,12600,3
    elk,den,2026-05-01T11:30:01Z,2026-05-01T11:30:01Z,0,1

    """
  with_tool(() => {
    expect run_on_den(fixes, "--csv --offset -07:00") == CommandResult { stdout }
    expect is_refused(run_on_den(fixes, ""), 1, "--offset")
    for wrong in ["''", "UTC", "7", "-7", ".5Z", "+24:00"] {
      expect is_refused(run_on_den(fixes, "--offset {wrong}"), 2, "--offset")
    }
  })
}

test "zeros at the end of a time don't count" with scenarios {
  fixes = """
    animal,time,x,y
    elk,2026-05-01T06:00:00.0000000Z,0,0
    elk,2026-05-01T10:00:00.000000000+02:00,0,0
    elk,2026-05-01T10:00:00.000001000Z,0,0
    """
  stdout = """
    animal,zone,first,last,seconds,fixes
    elk,den,2026-05-01T06:00:00Z,2026-05-01T08:00:00Z,7200,2
    elk,den,2026-05-01T10:00:00.000001Z,2026-05-01T10:00:00.000001Z,0,1

    """
  with_tool(() => { expect run_on_den(fixes) == CommandResult { stdout } })
}

test "a time that's finer than a microsecond is refused, even in a failed fix" with scenarios {
  fine = """
    animal,time,x,y
    elk,2026-05-01T06:00:00.0000001Z,0,0
    elk,2026-05-01T08:00:00.0000009Z,0,0
    """
  failed = """
    animal,time,x,y
    elk,2026-05-01 06:00,0,0
    elk,2026-05-01 07:00:00.0000000001,NA,NA
    """
  rule = "time should be a time with at most 6 decimal places"
  with_tool(() => {
    expect is_refused(run_on_den(fine), 1, "fixes:2: {rule}")
    expect is_refused(run_on_den(failed, "--csv --offset Z --skip-failed"), 1, "fixes:3: {rule}")
  })
}

test "a leap second is refused" with scenarios {
  fixes = "animal,time,x,y\nelk,2016-12-31T23:59:60Z,0,0\n"
  with_tool(() => { expect is_refused(run_on_den(fixes), 1, "leap") })
}

const with_failures = """
  animal,time,x,y
  wolf,2026-05-01T06:00:00Z,,
  elk,2026-05-01T06:00:00Z,1,1
  elk,2026-05-01T06:00:00Z,NA,NA
  elk,2026-05-01T07:00:00Z,,na
  elk,2026-05-01T08:00:00Z,,
  elk,2026-05-01T08:00:00Z,,
  elk,2026-05-01T09:00:00Z,2,2
  bear,2026-05-01T09:00:00Z,99,0

  """

test "failed fixes are silence, and each collar's are counted" with scenarios {
  stdout = """
    animal,zone,first,last,seconds,fixes
    elk,den,2026-05-01T06:00:00Z,2026-05-01T06:00:00Z,0,1
    elk,den,2026-05-01T09:00:00Z,2026-05-01T09:00:00Z,0,1

    """
  stderr = """
    geofence: elk: 4 of 6 rows had no position
    geofence: wolf: 1 of 1 rows had no position

    """
  with_tool(() => {
    expect run_on_den(with_failures, "--csv --skip-failed") == CommandResult { stdout, stderr }
  })
}

test "a run that's refused prints no counts" with scenarios {
  with_tool(() => {
    expect is_refused(run_command("zones -", input: with_failures), 1, "--skip-failed")
    write_file("half", with_failures + ",,,\nelk,2026-05-01T07:00:00Z,900,NA")
    expect is_refused(run_command("--skip-failed zones half"), 1, "half:11: y should be")
    write_file("torn", with_failures + "bear,2026-05-01T09:00:00Z,0,0")
    expect is_refused(run_command("--skip-failed zones torn"), 1, "at the same time")
  })
}
