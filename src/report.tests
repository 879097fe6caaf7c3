// Compares whole reports with the slow model.
import ./fix_file
import ./model { Area, Grid, Nudge, Spot, Survey, covers }

test "a report matches the model, whatever the order of the rows" (survey: Survey) {
  zones = script.parse(survey.script())
  for is_reversed in [false, true] {
    var reader = fix_file.Reader()
    for line in survey.fixes(is_reversed).lines() { reader.add_line(line) }
    report = rows(zones, reader.finish())
    for has_estimate in [false, true] {
      expect as_csv(report, has_estimate) == survey.expected_csv(has_estimate)
      expect as_table(report, has_estimate) == survey.expected_table(has_estimate)
    }
  }
}

test "a zone holds just the spots that the model's does, and the same a hair away" (
  grid: Grid,
  area: Area,
) {
  zones = script.parse("max_gap = 0s  zone z = {grid.source(area)}")
  var reader = fix_file.Reader(), expected = List<Text>()
  reader.add_line("animal,time,x,y")
  for x in 0..=6 {
    for y in 0..=6 {
      for way in 0..9 {
        nudge = Nudge { x: way % 3 - 1, y: way / 3 - 1 }
        if grid.is_off_map(Spot { x, y }, nudge) { continue }
        reader.add_line("at {x} {y} {way},2026-05-01T06:00:00Z,{grid.position(x, y, nudge)}")
        if covers(area, Spot { x, y }, nudge) { expected.push("at {x} {y} {way}") }
      }
    }
  }

  expect rows(zones, reader.finish()).map(row => row.animal) == expected
}

type Stay = Int where 1 <= it <= 130

test "a long track's visits are its runs of fixes in the model's zone" (
  grid: Grid,
  area: Area,
  stays: [(Spot, Nudge, Stay, Bool); 6],
) {
  zones = script.parse("max_gap = 1s  zone z = {grid.source(area)}")
  var reader = fix_file.Reader(), expected = List<(Moment, Int)>()
  var now = Moment.epoch(), is_visiting = false
  reader.add_line("animal,time,x,y")
  for (spot, nudge, fixes, follows_outage) in stays {
    if grid.is_off_map(spot, nudge) { continue }
    if follows_outage { now += 1us }
    if covers(area, spot, nudge) {
      if follows_outage or not is_visiting { expected.push((now, 0)) }
      expected[expected.size - 1].1 += fixes
    }

    is_visiting = covers(area, spot, nudge)
    position = grid.position(spot.x, spot.y, nudge)
    for _ in 0..fixes {
      reader.add_line("elk,{now},{position}")
      now += 1s
    }
  }

  expect rows(zones, reader.finish()).map(row => (row.first, row.fixes)) == expected
}
