// Runs the command with --estimate.
import server/scenarios { CommandResult, run_command, write_file }
import ../main { den_script, run_on_den, with_tool }

test "--estimate adds a column after fixes" with scenarios {
  fixes = """
    animal,time,x,y
    elk-7,2026-05-01T05:00:00Z,90,0
    elk-7,2026-05-01T06:00:00Z,10,0
    elk-7,2026-05-01T07:00:00Z,0,20
    elk-7,2026-05-01T07:30:00Z,0,90
    elk-7,2026-05-01T08:30:00Z,5,5
    elk-7,2026-05-01T09:00:00Z,90,90
    """
  stdout = """
    animal  zone  first                 last                  duration  fixes  estimate
    elk-7   den   2026-05-01T06:00:00Z  2026-05-01T07:00:00Z    1h0m0s      2   1h45m0s
    elk-7   den   2026-05-01T08:30:00Z  2026-05-01T08:30:00Z        0s      1     45m0s

    """
  plain_csv = """
    animal,zone,first,last,seconds,fixes
    elk-7,den,2026-05-01T06:00:00Z,2026-05-01T07:00:00Z,3600,2
    elk-7,den,2026-05-01T08:30:00Z,2026-05-01T08:30:00Z,0,1

    """
  with_tool(() => {
    expect run_on_den(fixes, "--estimate", max_gap: "3h") == CommandResult { stdout }
    expect run_on_den(fixes, "--csv", max_gap: "3h") == CommandResult { stdout: plain_csv }
  })
}

test "the example's estimates are as README.md shows them" with scenarios {
  stdout = """
    animal  zone      first                 last                  duration  fixes  estimate
    elk-7   grazing   2026-05-01T06:00:00Z  2026-05-01T07:00:00Z    1h0m0s      2   1h30m0s
    elk-7   grazing   2026-05-01T09:00:00Z  2026-05-01T11:00:00Z    2h0m0s      2   2h30m0s
    elk-7   grazing   2026-05-01T17:00:00Z  2026-05-01T17:30:00Z     30m0s      2     30m0s
    elk-7   watering  2026-05-01T11:00:00Z  2026-05-01T11:00:00Z        0s      1    1h0m0s
    elk-7   watering  2026-05-01T17:00:00Z  2026-05-01T17:00:00Z        0s      1     15m0s
    wolf-2  watering  2026-05-01T06:15:00Z  2026-05-01T06:45:00Z     30m0s      2     45m0s

    """
  with_tool(() => {
    expect run_command("--estimate zones fixes") == CommandResult { stdout }
  })
}

test "the heading has the estimate even with no visits" with scenarios {
  fixes = "animal,time,x,y\nelk-7,2026-05-01T06:00:00Z,90,0\n"
  with_tool(() => {
    expect run_on_den(fixes, "--csv --estimate", max_gap: "3h")
      == CommandResult { stdout: "animal,zone,first,last,seconds,fixes,estimated_seconds\n" }
    expect run_on_den(fixes, "--estimate", max_gap: "3h")
      == CommandResult { stdout: "animal  zone  first  last  duration  fixes  estimate\n" }
  })
}

test "an estimate goes only by the animal's own fixes" with scenarios {
  fixes = """
    animal,time,x,y
    elk-7,2026-05-01T06:00:00Z,0,0
    wolf-2,2026-05-01T06:10:00Z,0,0
    elk-7,2026-05-01T07:00:00Z,90,0
    bear-1,2026-05-01T07:50:00Z,90,0
    elk-7,2026-05-01T09:00:00Z,0,0
    """
  stdout = """
    animal,zone,first,last,seconds,fixes,estimated_seconds
    elk-7,den,2026-05-01T06:00:00Z,2026-05-01T06:00:00Z,0,1,1800
    elk-7,den,2026-05-01T09:00:00Z,2026-05-01T09:00:00Z,0,1,3600
    wolf-2,den,2026-05-01T06:10:00Z,2026-05-01T06:10:00Z,0,1,0

    """
  with_tool(() => {
    expect run_on_den(fixes, "--csv --estimate", max_gap: "3h") == CommandResult { stdout }
  })
}

test "each zone's estimates are worked out by themselves" with scenarios {
  input = """
    animal,time,x,y
    elk-7,2026-05-01T08:00:00Z,100,0
    elk-7,2026-05-01T06:00:00Z,200,0
    elk-7,2026-05-01T07:00:00Z,30,40
    elk-7,2026-05-01T05:20:00Z,300,0
    elk-7,2026-05-01T07:00:00Z,30,40
    elk-7,2026-05-01T08:30:00Z,100,50
    elk-7,2026-05-01T10:30:00Z,0,300
    """
  stdout = """
    animal,zone,first,last,seconds,fixes,estimated_seconds
    elk-7,den,2026-05-01T07:00:00Z,2026-05-01T07:00:00Z,0,1,3600
    elk-7,grazing,2026-05-01T06:00:00Z,2026-05-01T06:00:00Z,0,1,3000
    elk-7,grazing,2026-05-01T08:00:00Z,2026-05-01T08:30:00Z,1800,2,7200

    """
  grazing = "zone grazing = polygon((-200, -200), (200, -200), (200, 200), (-200, 200)) minus den"
  with_tool(() => {
    write_file("zones", den_script(max_gap: "3h") + grazing)
    expect run_command("--csv --estimate zones -", input: input) == CommandResult { stdout }
  })
}

test "estimated seconds are rounded down to the microsecond" with scenarios {
  fixes = """
    animal,time,x,y
    a,2026-05-01T06:00:00Z,90,0
    a,2026-05-01T06:00:01Z,0,0
    b,2026-05-01T06:00:00Z,90,0
    b,2026-05-01T06:00:00.000001Z,0,0
    b,2026-05-01T06:00:00.000002Z,90,0
    c,2026-05-01T06:00:00Z,0,0
    c,2026-05-01T06:00:01.000003Z,90,0
    """
  stdout = """
    animal,zone,first,last,seconds,fixes,estimated_seconds
    a,den,2026-05-01T06:00:01Z,2026-05-01T06:00:01Z,0,1,0.5
    b,den,2026-05-01T06:00:00.000001Z,2026-05-01T06:00:00.000001Z,0,1,0.000001
    c,den,2026-05-01T06:00:00Z,2026-05-01T06:00:00Z,0,1,0.500001

    """
  with_tool(() => {
    expect run_on_den(fixes, "--csv --estimate", max_gap: "3h") == CommandResult { stdout }
  })
}

test "a collar that's a second late adds nothing on that side of an estimate" with scenarios {
  fixes = """
    animal,time,x,y
    elk,2026-05-01T04:00:00Z,90,0
    elk,2026-05-01T06:00:00Z,0,0
    elk,2026-05-01T08:00:01Z,0,0
    elk,2026-05-01T09:00:01Z,0,0
    elk,2026-05-01T12:00:00Z,90,0
    """
  stdout = """
    animal,zone,first,last,seconds,fixes,estimated_seconds
    elk,den,2026-05-01T06:00:00Z,2026-05-01T06:00:00Z,0,1,3600
    elk,den,2026-05-01T08:00:01Z,2026-05-01T09:00:01Z,3600,2,3600

    """
  with_tool(() => {
    expect run_on_den(fixes, "--csv --estimate") == CommandResult { stdout }
  })
}

test "a failed fix is nothing for an estimate to go by" with scenarios {
  fixes = """
    collar,time,x,y
    elk-7,2026-05-01 04:00,90,0
    elk-7,2026-05-01 05:00,NA,NA
    elk-7,2026-05-01 06:00,0,0
    elk-7,2026-05-01 07:00,90,0
    """
  stdout = """
    animal,zone,first,last,seconds,fixes,estimated_seconds
    elk-7,den,2026-05-01T13:00:00Z,2026-05-01T13:00:00Z,0,1,5400

    """
  stderr = "geofence: elk-7: 1 of 4 rows had no position\n"
  with_tool(() => {
    expect run_on_den(
      fixes,
      "--csv --estimate --animal collar --offset -07:00 --skip-failed",
      max_gap: "3h",
    ) == CommandResult { stdout, stderr }
  })
}

test "an outage adds nothing to an estimate, even if it's full of failed fixes" with scenarios {
  fixes = """
    animal,time,x,y
    elk-7,2026-04-01T06:00:00Z,90,0
    elk-7,2026-05-01T06:00:00Z,0,0
    elk-7,2026-05-01T08:00:00Z,NA,NA
    elk-7,2026-05-01T10:00:00Z,0,0
    elk-7,2026-05-01T13:00:00Z,90,0
    """
  stdout = """
    animal,zone,first,last,seconds,fixes,estimated_seconds
    elk-7,den,2026-05-01T06:00:00Z,2026-05-01T06:00:00Z,0,1,0
    elk-7,den,2026-05-01T10:00:00Z,2026-05-01T10:00:00Z,0,1,5400

    """
  stderr = "geofence: elk-7: 1 of 5 rows had no position\n"
  with_tool(() => {
    expect run_on_den(fixes, "--csv --estimate --skip-failed", max_gap: "3h")
      == CommandResult { stdout, stderr }
  })
}
