import csv

// What each of the header's four checks says of a file that's read as one row.
fn verdicts(file: Str) -> [Bool; 4] {
  cells = csv.rows(file, ',')[0]
  [
    joins_whole_rows(cells, cells.size),
    gains_cells_from_a_row(cells, [0, 1, 2, 3]),
    has_a_full_time(cells),
    has_a_time_after_a_line_end(cells),
  ]
}

test "each check of the header finds some damage that the others miss" {
  expect verdicts("animal,time,x,y,\"\nelk,1 May 06:00,0,0,\"") == [true, false, false, false]
  expect verdicts("animal,time,x,y,habitat,\"\nelk,2026-05-01T06:00:00Z,0,0,\",snow")
    == [false, true, false, false]
  expect verdicts("animal,time,x,y,noteelk,2026-05-01T06:00:00Z,0,0,limping")
    == [false, false, true, false]
  expect verdicts("animal,time,x,y,note\u{2028}elk,2026-05-01 06:00,0,0,limping")
    == [false, false, false, true]
}
