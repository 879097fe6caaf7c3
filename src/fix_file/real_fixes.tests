import random
import ../reading { mistake, read_tracks, usual_header }

test "animals with like names keep their own tracks, in the order of their bytes" {
  names = ["elk-10", "élan", "elk", "Elk", "elk-9", "elk 9", " elk "]
  var file: Text = usual_header
  for x, name in names { file.add("{name},2026-05-01T07:00:0{9 - x}Z,{x},0\n") }
  tracks = read_tracks(file)
  expect tracks.map(track => "{track.animal} {track.fixes.map(fix => fix.point)}") == [
    "Elk [(3, 0)]",
    "elk [(6, 0), (2, 0)]",
    "elk 9 [(5, 0)]",
    "elk-10 [(0, 0)]",
    "elk-9 [(4, 0)]",
    "élan [(1, 0)]",
  ]
}

test "two places at one time are refused, however the time is written" {
  expect mistake(usual_header + "elk,2026-05-01T07:00:00Z,1,2\nelk,2026-05-01T09:00:00+02:00,1,3")
    == `3: "elk" is at (1, 3), but line 2 has it at (1, 2) at the same time`
}

test "two places at one time are refused in any order of the rows" (seed: u64) {
  var rows = [
    "elk,2026-05-01T07:00:00Z,1,2",
    "elk,2026-05-01T07:00:00Z,1,2",
    "elk,2026-05-01T07:00:00Z,1,2.000000001",
    "elk,2026-05-01T08:00:00Z,1,2",
    "fox,2026-05-01T07:00:00Z,1,2",
  ]
  var rng = random.new(seed)
  rng.shuffle(edit rows)
  expect mistake(usual_header + rows.join("\n")).ends_with("at the same time")
}
