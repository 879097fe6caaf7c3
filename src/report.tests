// Compares whole reports with the slow model.
import ./model { Area, Grid, Nudge, Spot, Survey, covers }
import ./reading { read_tracks, usual_header }

test "a report matches the model, whatever the order of the rows" (survey: Survey) {
  zones = script.parse(survey.script())
  for is_reversed in [false, true] {
    report = rows(zones, read_tracks(survey.fixes(is_reversed)))
    for has_estimate in [false, true] {
      expect as_csv(report, has_estimate) == survey.expected_csv(has_estimate)
      expect as_table(report, has_estimate) == survey.expected_table(has_estimate)
    }
  }
}

test "a zone holds just the spots that the model's does, and the same a hair away" (
  grid: Grid,
  area: Area,
) {
  zones = script.parse("max_gap = 0s  zone z = {grid.source(area)}")
  var file: Text = usual_header, expected = List<Text>()
  for x in 0..=6 {
    for y in 0..=6 {
      for way in 0..9 {
        nudge = Nudge { x: way % 3 - 1, y: way / 3 - 1 }
        if grid.is_off_map(Spot { x, y }, nudge) { continue }
        file.add("at {x} {y} {way},2026-05-01T06:00:00Z,{grid.position(x, y, nudge)}\n")
        if covers(area, Spot { x, y }, nudge) { expected.push("at {x} {y} {way}") }
      }
    }
  }

  expect rows(zones, read_tracks(file)).map(row => row.animal) == expected
}

type Stay = Int where 1 <= it <= 130

test "a long track's visits are its runs of fixes in the model's zone" (
  grid: Grid,
  area: Area,
  stays: [(Spot, Nudge, Stay, Bool); 6],
) {
  zones = script.parse("max_gap = 1s  zone z = {grid.source(area)}")
  var file: Text = usual_header, expected = List<(Moment, Int)>()
  var now = Moment.epoch(), is_visiting = false
  for (spot, nudge, fixes, follows_outage) in stays {
    if grid.is_off_map(spot, nudge) { continue }
    if follows_outage { now += 1us }
    if covers(area, spot, nudge) {
      if follows_outage or not is_visiting { expected.push((now, 0)) }
      expected[expected.size - 1].1 += fixes
    }

    is_visiting = covers(area, spot, nudge)
    position = grid.position(spot.x, spot.y, nudge)
    for _ in 0..fixes {
      file.add("elk,{now},{position}\n")
      now += 1s
    }
  }

  expect rows(zones, read_tracks(file)).map(row => (row.first, row.fixes)) == expected
}
