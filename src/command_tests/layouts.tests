// Runs the command to see how the table and the CSV are written.
import server/scenarios { CommandResult, run_command, write_file }
import ../main { run_on_den, with_tool }

test "with no visits, only the heading is printed" with scenarios {
  with_tool(() => {
    expect run_command("zones -", input: "animal,time,x,y")
      == CommandResult { stdout: "animal  zone  first  last  duration  fixes\n" }
  })
}

test "--csv gives durations in seconds, and names that are safe in a spreadsheet" with scenarios {
  input = """
    animal,time,x,y
    "elk, old",2026-05-01T08:00:00+02:00,1,1
    "elk, old",2026-05-01T06:01:40.25Z,1,1
    =1+1,2026-05-01T06:00:00Z,1,1
    """
  stdout = """
    animal,zone,first,last,seconds,fixes
    "'=1+1","grazing","2026-05-01T06:00:00Z","2026-05-01T06:00:00Z","0","1"
    "elk, old",grazing,2026-05-01T06:00:00Z,2026-05-01T06:01:40.25Z,100.25,2

    """
  with_tool(() => {
    expect run_command("--csv zones -", input: input) == CommandResult { stdout }
  })
}

test "--csv marks a formula inside a name, as well as in front" with scenarios {
  fixes = "animal,time,x,y\na;-b,2026-05-01T06:00:00Z,0,0\n=1+1,2026-05-01T06:00:00Z,0,0\n"
  stdout = """
    animal,zone,first,last,seconds,fixes
    "'=1+1","den","2026-05-01T06:00:00Z","2026-05-01T06:00:00Z","0","1"
    "a;'-b","den","2026-05-01T06:00:00Z","2026-05-01T06:00:00Z","0","1"

    """
  with_tool(() => { expect run_on_den(fixes) == CommandResult { stdout } })
}

test "visits from a microsecond to 10,000 years long are printed in full" with scenarios {
  input = """
    animal,time,x,y
    ant,2026-05-01T06:00:00Z,0,0
    ant,2026-05-01T06:00:00.000001Z,0,0
    bear,2027-11-15T00:00:00Z,0,0
    bear,2028-03-20T12:30:15.5Z,0,0
    elk,2026-05-01T06:00:00Z,0,0
    elk,2026-05-02T06:00:01Z,0,0
    olm,0000-01-01T00:00:00Z,0,0
    olm,1969-12-31T23:59:59.5Z,0,0
    olm,9999-12-31T23:59:59.999999Z,0,0
    鹿,1969-12-31T23:59:59.5Z,0,0
    """
  as_table = """
    animal  zone  first                   last                                       duration  fixes
    ant     den   2026-05-01T06:00:00Z    2026-05-01T06:00:00.000001Z                     1µs      2
    bear    den   2027-11-15T00:00:00Z    2028-03-20T12:30:15.5Z                3036h30m15.5s      2
    elk     den   2026-05-01T06:00:00Z    2026-05-02T06:00:01Z                        24h0m1s      2
    olm     den   0000-01-01T00:00:00Z    9999-12-31T23:59:59.999999Z  87658199h59m59.999999s      3
    鹿      den   1969-12-31T23:59:59.5Z  1969-12-31T23:59:59.5Z                           0s      1

    """
  as_csv = """
    animal,zone,first,last,seconds,fixes
    ant,den,2026-05-01T06:00:00Z,2026-05-01T06:00:00.000001Z,0.000001,2
    bear,den,2027-11-15T00:00:00Z,2028-03-20T12:30:15.5Z,10931415.5,2
    elk,den,2026-05-01T06:00:00Z,2026-05-02T06:00:01Z,86401,2
    olm,den,0000-01-01T00:00:00Z,9999-12-31T23:59:59.999999Z,315569519999.999999,3
    鹿,den,1969-12-31T23:59:59.5Z,1969-12-31T23:59:59.5Z,0,1

    """
  with_tool(() => {
    write_file("den", "max_gap = 3000000d  zone den = circle((0, 0), 1)")
    expect run_command("den -", input: input) == CommandResult { stdout: as_table }
    expect run_command("--csv den -", input: input) == CommandResult { stdout: as_csv }
  })
}
