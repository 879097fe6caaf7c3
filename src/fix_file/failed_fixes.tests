import ../reading { mistake, skipping, summary, usual_header }

test "a fix has failed if its x and y are each empty or NA, in any case" {
  position = each("", " ", "NA", "na", "\u{a0}nA ") + "," + each("", `""`, "Na", " NA")
  file = usual_header + "elk,2026-05-01T06:00:00Z,{position}\nelk,2026-05-01T06:00:00Z,1,2"
  expect summary(file, skipping) == ["elk 2026-05-01T06:00:00.000Z (1, 2) line 3"]
  expect mistake(file).starts_with("2: this fix has no position; use --skip-failed")
}

test "a row that's wrong in any other way isn't skipped" {
  for (row, start) in [
    ("elk,2026-05-01T06:00:00Z,NA,2", "2: x should be"),
    ("elk,2026-05-01T06:00:00Z,1,", "2: y should be"),
    ("elk,2026-05-01T06:00:00Z,NaN,NaN", "2: x should be"),
    ("elk,2026-05-01T06:00:00Z,N/A,", "2: x should be"),
    (",2026-05-01T06:00:00Z,,", "2: animal should be"),
    ("elk,,,", "2: time should be"),
    ("elk,2026-05-01 06:00,NA,NA", "2: time should be"),
    ("elk,2026-05-01T06:00:00Z,", "2: expected 4 cells"),
  ] {
    expect mistake(usual_header + row, skipping).starts_with(start)
  }
}
