import random
import ../fine_syntax
import ../reading { mistake, summary, usual_header }

test "a row is read exactly, wherever its columns are" (point: FinePoint, seed: u64) {
  var columns = [
    ("animal", "elk"),
    ("time", "2028-03-01T05:00:59.0000010+05:45"),
    ("x", "{point.x}"),
    ("y", "{point.y}"),
    ("xy", "7"),
  ]
  var rng = random.new(seed)
  rng.shuffle(edit columns)
  names = columns.map(((name, _)) => name).join(",")
  cells = columns.map(((_, cell)) => cell).join(",")
  expect summary("{names}\n{cells}") == ["elk 2028-02-29T23:15:59.000001Z {point} line 2"]
}

test "a row that can't be read exactly is refused, with its line" {
  expect mistake(usual_header + "elk,2026-05-01T07:00:00Z,1,5,2")
    == "2: expected 4 cells, as in the header, but found 5"
  expect mistake(usual_header + "elk,2026-05-01T07:00:00Z,1")
    == "2: expected 4 cells, as in the header, but found 3"
  expect mistake(usual_header + "elk,2026-05-01T07:00:00Z,,")
    == "2: this fix has no position; use --skip-failed to skip such rows"
  expect mistake(usual_header + "elk,2026-05-01T07:00:00Z,,2")
    == "2: x should be {fine_syntax.fix_coordinate_rule}, but is \"\""
  expect mistake(usual_header + "elk,2026-05-01T07:00:00Z,1,0.000000000000000000001")
    .starts_with("2: y should be")
  expect mistake(usual_header + "elk,2026-05-01T07:00:00,1,2").starts_with("2: time should be")
  expect mistake(usual_header + "elk,2026-02-30T07:00:00Z,1,2").starts_with("2: time should be")
  expect mistake(usual_header + " ,2026-05-01T07:00:00Z,1,2").starts_with("2: animal should be")
  expect mistake(usual_header + "e\u{1b}lk,2026-05-01T07:00:00Z,1,2")
    .starts_with("2: animal should be")
  expect mistake(usual_header + "\n\"elk,2026-05-01T07:00:00Z,1,2\nelk").starts_with("3: ")
}

test "a time that only lacks an offset is refused with a hint" {
  text = each("2026-05-01 06:00", "2026-05-01T06:00:00.5", "2016-12-31 16:59:60")
  expect mistake(usual_header + "elk,{text},1,2")
    .ends_with("; use --offset for times that have none")
  for wrong in ["2026-05-01", "2026-05-01 06:60", "2026-05-01T06:00:60Z"] {
    expect mistake(usual_header + "elk,{wrong},1,2").ends_with("but is \"{wrong}\"")
  }

  expect mistake(usual_header + "elk,2026-05-01,1,2", Format { offset: "Z" })
    == `2: time should be a date and a time, such as 2026-05-01 06:30:00, but is "2026-05-01"`
}

test "a time that would need rounding is refused with the reason" {
  format = each(Format {}, Format { offset: "Z" })
  ending = each("Z", "")
  expect mistake(usual_header + "elk,2026-05-01T06:00:00.1234567{ending},1,2", format)
    .starts_with("2: time should be a time with at most 6 decimal places, but is")
  expect mistake(usual_header + "elk,2016-12-31T23:59:60{ending},1,2", format)
    .starts_with("2: time should be a time that isn't a leap second, but is")
}
