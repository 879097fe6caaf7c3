import tasks
import ./geometry { Number }
import ./points { at }

fn near_and_far(max_gap: Str) -> Script {
  script.parse(
    "max_gap = {max_gap} zone near = circle((0, 0), 1) zone far = circle((0, 0), 9) minus near"
  )
}

// Takes each fix as a time and an x.
fn track_of(fixes: [(Duration, Int)]) -> Track {
  Track("elk", fixes.map(((after, x)) => Fix {
    time: Moment.epoch() + after,
    point: at(Number(x), 0).fine(),
    line: 0,
  }))
}

// Gives the first and last fix of each visit to each zone.
fn visits_for(max_gap: Str, fixes: [(Duration, Int)]) -> List<List<(Int, Int)>> {
  visits_by_zone(near_and_far(max_gap), track_of(fixes))
    .map(visits => visits.map(visit => (Int(visit.first), Int(visit.last))))
}

fn estimates_for(max_gap: Str, fixes: [(Duration, Int)]) -> List<List<Duration>> {
  (zones, track) = (near_and_far(max_gap), track_of(fixes))
  visits_by_zone(zones, track)
    .map(visits => visits.map(visit => visit.estimate(track, zones.max_gap)))
}

test "one fix outside ends a visit, and one fix inside is a visit" {
  expect visits_for("1h", [(0m, 0), (1m, 1), (2m, 2), (3m, 1), (4m, 10), (5m, 9), (6m, 5)])
    == [[(0, 1), (3, 3)], [(2, 2), (5, 6)]]
}

test "a silence ends a visit only if it's longer than the script allows" {
  expect visits_for("1h", [(0h, 0), (1h, 0), (2h, 0), (3h + 1us, 0), (4h, 0)])
    == [[(0, 2), (3, 4)], []]
  expect visits_for("0s", [(0s, 0), (1us, 0)]) == [[(0, 0), (1, 1)], []]
  expect visits_for("7d", [(0h, 0), (8000 * 365 * 24h, 0)]) == [[(0, 0), (1, 1)], []]
}

test "a gap of days ends a visit at just that length" {
  (written, gap) = each(("25h", 25h), ("2d", 48h), ("400d", 9600h))
  expect visits_for(written, [(0h, 0), (gap, 0), (gap * 2 + 1us, 0)]) == [[(0, 1), (2, 2)], []]
}

test "no fixes make no visits" { expect visits_for("1h", []) == [[], []] }

test "an estimate puts each crossing halfway between two fixes" {
  expect estimates_for("3h", [(5h, 10), (6h, 0), (7h, 0), (7h + 30m, 10)]) == [[1h + 45m], []]
}

test "an estimate adds nothing before the first fix or after the last" {
  expect estimates_for("3h", [(6h, 0)]) == [[0s], []]
  expect estimates_for("3h", [(6h, 0), (7h, 5), (9h, 0)]) == [[30m, 1h], [90m]]
}

test "an estimate is rounded down once" {
  expect estimates_for("1h", [(0us, 5), (1us, 0), (2us, 5)]) == [[1us], [0us, 0us]]
  expect estimates_for("1h", [(0us, 5), (3us, 0), (5us, 5)]) == [[2us], [1us, 1us]]
}

test "an estimate takes in none of a silence that's longer than the script allows" {
  expect estimates_for("1h", [(0h, 10), (1h, 0), (2h, 10)]) == [[1h], []]
  expect estimates_for("1h", [(0h, 10), (1h + 1us, 0), (2h + 1us, 10)]) == [[30m], []]
  expect estimates_for("1h", [(0h, 10), (1h, 0), (2h + 1us, 10)]) == [[30m], []]
  expect estimates_for("0s", [(0s, 10), (1s, 0), (2s, 10)]) == [[0s], []]

  // The animal is inside on both sides of this outage.
  expect estimates_for("1h", [(0h, 0), (1h, 0), (720h, 0), (721h, 10)]) == [[1h, 30m], []]
}

test "an estimate can be thousands of years long" {
  age = 4000 * 365 * 24h
  expect estimates_for("5000y", [(0h, 10), (age, 0), (age * 2, 10)]) == [[age], []]
}

test "memory doesn't grow with the number of fixes times the number of zones" {
  circles = List.filled_by(500, n => "zone z{n} = circle(({40 * n}, 0), 5)")
  zones = script.parse("max_gap = 1h {circles.join(" ")}")
  track = track_of(List.filled_by(20_000, x => (1m * x, x)))

  // Even one bit for each fix and zone would take more than this.
  found = tasks.isolated(limits: tasks.Limits { memory: 1 << 20 }, () => {
    visits_by_zone(zones, track).sum(visits => visits.size)
  })

  expect found == 500
}
