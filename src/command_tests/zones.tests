// Runs the command on scripts that it rejects, and on fixes at the boundaries of zones.
import server/scenarios { CommandResult, run_command, write_file }
import ../main { den_script, is_refused, with_tool }

test "a polygon that crosses itself is rejected before the fixes are opened" with scenarios {
  stderr = """
    geofence: tie:2:19: this polygon crosses or touches itself, where these edges meet:
      the edge from (0, 0) to (9, 9), which starts at line 2, column 20
      the edge from (9, 0) to (0, 9), which starts at line 3, column 3

    """
  with_tool(() => {
    write_file("tie", "max_gap = 1h\nzone tie = polygon((0, 0), (9, 9),\n  (9, 0), (0, 9))")
    expect run_command("tie missing") == CommandResult { exit_code: 1, stderr }
  })
}

test "a polygon that crosses itself is rejected even if no zone uses it" with scenarios {
  with_tool(() => {
    write_file("zones", den_script() + "shape unused = polygon((0, 0), (9, 9), (9, 0), (0, 9))\n")
    run = run_command("--csv zones missing")
    expect run.exit_code == 1 and run.stdout == "" and run.stderr.contains("crosses")
  })
}

test "operators can't be mixed without parentheses" with scenarios {
  with_tool(() => {
    write_file("zones", den_script() + "zone odd = den minus den union den\n")
    expect is_refused(run_command("--csv zones -", input: "animal,time,x,y\n"), 1, "parentheses")
  })
}

test "the edge of a shape that's subtracted twice is inside" with scenarios {
  zones = """
    max_gap = 2h
    shape meadow = polygon((-100, -100), (100, -100), (100, 100), (-100, 100))
    shape den = circle((0, 0), 50)
    shape lick = circle((0, 0), 5)
    zone grazing = meadow minus (den minus lick)
    """
  input = """
    animal,time,x,y
    elk,2026-05-01T00:00:00Z,100,0
    elk,2026-05-01T01:00:00Z,30,40
    elk,2026-05-01T02:00:00Z,3,4
    elk,2026-05-01T03:00:00Z,0,0
    elk,2026-05-01T04:00:00Z,3,4.00000000000000000001
    elk,2026-05-01T05:00:00Z,30,40.00000000000000000001
    """
  stdout = """
    animal,zone,first,last,seconds,fixes
    elk,grazing,2026-05-01T00:00:00Z,2026-05-01T00:00:00Z,0,1
    elk,grazing,2026-05-01T02:00:00Z,2026-05-01T03:00:00Z,3600,2
    elk,grazing,2026-05-01T05:00:00Z,2026-05-01T05:00:00Z,0,1

    """
  with_tool(() => {
    write_file("zones", zones)
    expect run_command("--csv zones -", input: input) == CommandResult { stdout }
  })
}

test "two circles that touch have just that point in common" with scenarios {
  input = """
    animal,time,x,y
    elk,2026-05-01T07:00:00Z,5,0
    elk,2026-05-01T08:00:00Z,4,0
    elk,2026-05-01T06:00:00Z,5,0
    elk,2026-05-01T05:00:00Z,6,0
    """
  stdout = """
    animal  zone  first                 last                  duration  fixes
    elk     ford  2026-05-01T06:00:00Z  2026-05-01T07:00:00Z    1h0m0s      2

    """
  with_tool(() => {
    write_file("zones", "max_gap = 2h\nzone ford = circle((0, 0), 5) intersect circle((10, 0), 5)")
    expect run_command("zones -", input: input) == CommandResult { stdout }
  })
}

test "fixes are placed by their twentieth decimal place" with scenarios {
  zones = """
    max_gap = 2h
    zone meadow = polygon((500000, 4000000), (500010, 4000000), (500000, 4000010))
    zone grazing = meadow minus circle((500000, 4000000), 5)
    """
  input = """
    animal,time,x,y
    on-den,2026-05-01T06:00:00Z,500004.05877983098283491328,4000002.91998395262832738304
    off-den,2026-05-01T06:00:00Z,500004.05877983098283491329,4000002.91998395262832738304
    on-edge,2026-05-01T06:00:00Z,500002.00000000000000000001,4000007.99999999999999999999
    off-edge,2026-05-01T06:00:00Z,500002.00000000000000000001,4000008
    """
  stdout = """
    animal,zone,first,last,seconds,fixes
    off-den,meadow,2026-05-01T06:00:00Z,2026-05-01T06:00:00Z,0,1
    off-den,grazing,2026-05-01T06:00:00Z,2026-05-01T06:00:00Z,0,1
    on-den,meadow,2026-05-01T06:00:00Z,2026-05-01T06:00:00Z,0,1
    on-edge,meadow,2026-05-01T06:00:00Z,2026-05-01T06:00:00Z,0,1
    on-edge,grazing,2026-05-01T06:00:00Z,2026-05-01T06:00:00Z,0,1

    """
  with_tool(() => {
    write_file("zones", zones)
    expect run_command("--csv zones -", input: input) == CommandResult { stdout }
  })
}

test "fixes on and beside the banks of a long river are placed exactly" with scenarios {
  south = List.filled_by(101, i => "({10 * i}, {10 * (i % 2)})")
  north = List.filled_by(101, i => "({1000 - 10 * i}, {200 + 10 * (i % 2)})")
  zones = """
    max_gap = 2h
    shape river = polygon({(south + north).join(", ")})
    zone island = circle((500, 100), 5)
    zone water = (river minus island) union circle((9000, 9000), 5)
    """
  input = """
    animal,time,x,y
    otter,2026-05-01T00:00:00Z,0,0
    otter,2026-05-01T01:00:00Z,15,5
    otter,2026-05-01T02:00:00Z,15,4.99999999999999999999
    otter,2026-05-01T03:00:00Z,5,10
    otter,2026-05-01T04:00:00Z,505,100
    otter,2026-05-01T05:00:00Z,505.00000000000000000001,100
    otter,2026-05-01T06:00:00Z,990,210
    otter,2026-05-01T07:00:00Z,20,210
    otter,2026-05-01T08:00:00Z,9000,9005
    otter,2026-05-01T09:00:00Z,1000.00000000000000000001,100
    """
  stdout = """
    animal,zone,first,last,seconds,fixes
    otter,island,2026-05-01T04:00:00Z,2026-05-01T04:00:00Z,0,1
    otter,water,2026-05-01T00:00:00Z,2026-05-01T01:00:00Z,3600,2
    otter,water,2026-05-01T03:00:00Z,2026-05-01T03:00:00Z,0,1
    otter,water,2026-05-01T05:00:00Z,2026-05-01T06:00:00Z,3600,2
    otter,water,2026-05-01T08:00:00Z,2026-05-01T08:00:00Z,0,1

    """
  with_tool(() => {
    write_file("zones", zones)
    expect run_command("--csv zones -", input: input) == CommandResult { stdout }
  })
}
