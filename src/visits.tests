import ./geometry { Number, Point }

// Takes each fix as a time and an x, and gives the first and last fix of each visit to each zone.
fn visits_for(max_gap: Str, fixes: [(Duration, Int)]) -> List<List<(Int, Int)>> {
  zones = script.parse(
    "max_gap = {max_gap} zone near = circle((0, 0), 1) zone far = circle((0, 0), 9) minus near"
  )
  track = Track("elk", fixes.map(((after, x)) => Fix {
    time: Moment.epoch() + after,
    point: Point { x: Number(x), y: 0 }.fine(),
    line: 0,
  }))

  visits_by_zone(zones, track)
    .map(visits => visits.map(visit => (Int(visit.first), Int(visit.last))))
}

test "one fix outside ends a visit, and one fix inside is a visit" {
  expect visits_for("1h", [(0m, 0), (1m, 1), (2m, 2), (3m, 1), (4m, 10), (5m, 9), (6m, 5)])
    == [[(0, 1), (3, 3)], [(2, 2), (5, 6)]]
}

test "a silence ends a visit only if it's longer than the script allows" {
  expect visits_for("1h", [(0h, 0), (1h, 0), (2h, 0), (3h + 1us, 0), (4h, 0)])
    == [[(0, 2), (3, 4)], []]
  expect visits_for("0s", [(0s, 0), (1us, 0)]) == [[(0, 0), (1, 1)], []]
  expect visits_for("7d", [(0h, 0), (8000 * 365 * 24h, 0)]) == [[(0, 0), (1, 1)], []]
}

test "a gap of days ends a visit at just that length" {
  (written, gap) = each(("25h", 25h), ("2d", 48h), ("400d", 9600h))
  expect visits_for(written, [(0h, 0), (gap, 0), (gap * 2 + 1us, 0)]) == [[(0, 1), (2, 2)], []]
}

test "no fixes make no visits" { expect visits_for("1h", []) == [[], []] }
