import random
import ./fine_syntax
import ./fix_file/format { Headings }
import ./geometry { FinePoint }
import ./reading { all_that_is_read, mistake, read_tracks, skipping, summary, usual_header }

test "columns are found by name, and rows are sorted by animal and then by time" {
  file = """
    Y, X ,note,Time,note,animal
    2,1,"seen,
    briefly",2026-05-01T07:00:00Z,,wolf

    4, 3.5,,2026-05-01 08:00:00+02:00,, wolf
    6,5,,2026-05-01T07:00:00Z,,"elk, ""Ada\"\"\"
    """
  expect summary(file) == [
    `elk, "Ada" 2026-05-01T07:00:00.000Z (5, 6) line 6`,
    "wolf 2026-05-01T06:00:00.000Z (3.5, 4) line 5",
    "wolf 2026-05-01T07:00:00.000Z (1, 2) line 2",
  ]
}

test "a file needs a header, but needn't have any fixes" {
  expect summary(usual_header).is_empty()
  expect mistake("") == "1: expected a header, such as: animal,time,x,y"
  expect mistake("elk,2026-05-01T07:00:00Z,1,2") == `1: the header has no column called "animal"`
  expect mistake("animal,time,x,y,X") == `1: the header has more than one column called "x"`
}

test "a row that can't be read exactly is refused, with its line" {
  expect mistake(usual_header + "elk,2026-05-01T07:00:00Z,1,5,2")
    == "2: expected 4 cells, as in the header, but found 5"
  expect mistake(usual_header + "elk,2026-05-01T07:00:00Z,1")
    == "2: expected 4 cells, as in the header, but found 3"
  expect mistake(usual_header + "elk,2026-05-01T07:00:00Z,,")
    == "2: this fix has no position; use --skip-failed to skip such rows"
  expect mistake(usual_header + "elk,2026-05-01T07:00:00Z,,2")
    == "2: x should be {fine_syntax.coordinate_rule}, but is \"\""
  expect mistake(usual_header + "elk,2026-05-01T07:00:00Z,1,0.000000000000000000001")
    .starts_with("2: y should be")
  expect mistake(usual_header + "elk,2026-05-01T07:00:00,1,2").starts_with("2: time should be")
  expect mistake(usual_header + "elk,2026-02-30T07:00:00Z,1,2").starts_with("2: time should be")
  expect mistake(usual_header + " ,2026-05-01T07:00:00Z,1,2").starts_with("2: animal should be")
  expect mistake(usual_header + "e\u{1b}lk,2026-05-01T07:00:00Z,1,2")
    .starts_with("2: animal should be")
  expect mistake(usual_header + "\n\"elk,2026-05-01T07:00:00Z,1,2\nelk").starts_with("3: ")
}

test "two places at one time are refused, however the time is written" {
  expect mistake(usual_header + "elk,2026-05-01T07:00:00Z,1,2\nelk,2026-05-01T09:00:00+02:00,1,3")
    == `3: "elk" is at (1, 3), but line 2 has it at (1, 2) at the same time`
}

test "a row is read exactly, wherever its columns are" (point: FinePoint, seed: u64) {
  var columns = [
    ("animal", "elk"),
    ("time", "2028-03-01T05:00:59.0000010+05:45"),
    ("x", "{point.x}"),
    ("y", "{point.y}"),
    ("xy", "7"),
  ]
  var rng = random.new(seed)
  rng.shuffle(edit columns)
  names = columns.map(((name, _)) => name).join(",")
  cells = columns.map(((_, cell)) => cell).join(",")
  expect summary("{names}\n{cells}") == ["elk 2028-02-29T23:15:59.000001Z {point} line 2"]
}

test "animals with like names keep their own tracks, in the order of their bytes" {
  names = ["elk-10", "élan", "elk", "Elk", "elk-9", "elk 9", " elk "]
  var file: Text = usual_header
  for x, name in names { file.add("{name},2026-05-01T07:00:0{9 - x}Z,{x},0\n") }
  tracks = read_tracks(file)
  expect tracks.map(track => "{track.animal} {track.fixes.map(fix => fix.point)}") == [
    "Elk [(3, 0)]",
    "elk [(6, 0), (2, 0)]",
    "elk 9 [(5, 0)]",
    "elk-10 [(0, 0)]",
    "elk-9 [(4, 0)]",
    "élan [(1, 0)]",
  ]
}

test "two places at one time are refused in any order of the rows" (seed: u64) {
  var rows = [
    "elk,2026-05-01T07:00:00Z,1,2",
    "elk,2026-05-01T07:00:00Z,1,2",
    "elk,2026-05-01T07:00:00Z,1,2.000000001",
    "elk,2026-05-01T08:00:00Z,1,2",
    "fox,2026-05-01T07:00:00Z,1,2",
  ]
  var rng = random.new(seed)
  rng.shuffle(edit rows)
  expect mistake(usual_header + rows.join("\n")).ends_with("at the same time")
}

test "a no-break space after a name doesn't make another animal" {
  file = usual_header + "elk,2026-05-01T06:00:00Z,0,0\nelk\u{a0},2026-05-01T06:10:00Z,50,0"
  expect read_tracks(file).map(track => track.fixes.size) == [2]
}

table Space       | text: Str {
  plain           | " "
  tab             | "\t"
  no_break        | "\u{a0}"
  thin            | "\u{2009}"
  narrow_no_break | "\u{202f}"
  ideographic     | "\u{3000}"
  zero_width      | "\u{200b}"
  word_joiner     | "\u{2060}"
  byte_order_mark | "\u{feff}"
}

test "spaces of any kind are ignored around every cell, and kept within a name" (
  before: List<Space>,
  after: List<Space>,
) {
  (start, end) = (before.map(space => space.text).join(""), after.map(space => space.text).join(""))
  name = each("elk 7", "élan\u{a0}à", "鹿")
  var file = ""
  for cells in [["animal", "time", "x", "y"], [name, "2026-05-01T06:00:00Z", "1", "-2.5"]] {
    file.add(cells.map(cell => "{start}{cell}{end}").join(",") + "\n")
  }

  expect summary(file) == ["{name} 2026-05-01T06:00:00.000Z (1, -2.5) line 2"]
}

test "a blank row is ignored like an empty line, wherever it is and however many cells it has" (
  cells: List<List<Space>>,
) {
  quote = each("", `"`)
  blank = cells.map(cell => quote + cell.map(space => space.text).join("") + quote).join(",")
  expect summary("{blank}\n{usual_header}{blank}\nelk,2026-05-01T06:00:00Z,1,2\n{blank}")
    == ["elk 2026-05-01T06:00:00.000Z (1, 2) line 4"]
  expect mistake(blank) == "1: expected a header, such as: animal,time,x,y"
}

test "a row with anything in any cell isn't blank" {
  var cells = List.filled(each(1, 5, 6), "")
  at = each(0..cells.size)
  cells[at] = each("NA", "0", " - ")
  expect mistake("animal,time,x,y,note\n" + cells.join(",")).starts_with("2: ")
}

test "a blank row is still refused if it has spaces outside its quotes" {
  expect mistake(usual_header + `, "",,`).starts_with("2: ")
}

const renamed = Format { headings: Headings { animal: "Tag", time: " when", x: "y", y: "North" } }

test "named columns are read in place of the usual ones, which are then ignored" {
  file = "x,x,animal,NORTH, Y ,time,When,tag\n7,8,fox,2,1,noon,2026-05-01T06:00:00Z,elk"
  expect summary(file, renamed) == ["elk 2026-05-01T06:00:00.000Z (1, 2) line 2"]
}

test "a message calls a named column by its name" {
  expect mistake("animal,when,y,north", renamed) == `1: the header has no column called "Tag"`
  expect mistake("tag,when,y,north,NORTH", renamed)
    == `1: the header has more than one column called "North"`
  expect mistake("tag,when,y,north\nelk,2026-05-01T06:00:00Z,1,far", renamed)
    .starts_with("2: North should be")
}

test "a time that only lacks an offset is refused with a hint" {
  text = each("2026-05-01 06:00", "2026-05-01T06:00:00.5", "2016-12-31 16:59:60")
  expect mistake(usual_header + "elk,{text},1,2")
    .ends_with("; use --offset for times that have none")
  for wrong in ["2026-05-01", "2026-05-01 06:60", "2026-05-01T06:00:60Z"] {
    expect mistake(usual_header + "elk,{wrong},1,2").ends_with("but is \"{wrong}\"")
  }

  expect mistake(usual_header + "elk,2026-05-01,1,2", Format { offset: "Z" })
    == `2: time should be a date and a time, such as 2026-05-01 06:30:00, but is "2026-05-01"`
}

test "a time that would need rounding is refused with the reason" {
  format = each(Format {}, Format { offset: "Z" })
  ending = each("Z", "")
  expect mistake(usual_header + "elk,2026-05-01T06:00:00.1234567{ending},1,2", format)
    .starts_with("2: time should be a time with at most 6 decimal places, but is")
  expect mistake(usual_header + "elk,2016-12-31T23:59:60{ending},1,2", format)
    .starts_with("2: time should be a time that isn't a leap second, but is")
}

test "a fix has failed if its x and y are each empty or NA, in any case" {
  position = each("", " ", "NA", "na", "\u{a0}nA ") + "," + each("", `""`, "Na", " NA")
  file = usual_header + "elk,2026-05-01T06:00:00Z,{position}\nelk,2026-05-01T06:00:00Z,1,2"
  expect summary(file, skipping) == ["elk 2026-05-01T06:00:00.000Z (1, 2) line 3"]
  expect mistake(file).starts_with("2: this fix has no position; use --skip-failed")
}

test "a row that's wrong in any other way isn't skipped" {
  for (row, start) in [
    ("elk,2026-05-01T06:00:00Z,NA,2", "2: x should be"),
    ("elk,2026-05-01T06:00:00Z,1,", "2: y should be"),
    ("elk,2026-05-01T06:00:00Z,NaN,NaN", "2: x should be"),
    ("elk,2026-05-01T06:00:00Z,N/A,", "2: x should be"),
    (",2026-05-01T06:00:00Z,,", "2: animal should be"),
    ("elk,,,", "2: time should be"),
    ("elk,2026-05-01 06:00,NA,NA", "2: time should be"),
    ("elk,2026-05-01T06:00:00Z,", "2: expected 4 cells"),
  ] {
    expect mistake(usual_header + row, skipping).starts_with(start)
  }
}

type HighByte = u8 where it >= 0x80

// The cells of a file with one fix, whose note is the column before x.
type Cell =
  | animal_heading
  | time_heading
  | note_heading
  | x_heading
  | y_heading
  | animal
  | time
  | note
  | x
  | y

// That file, with the fix at `position`, after `change` has rewritten one cell.
fn with_cell_changed(changed: Cell, position: Str, change: fn([u8]) -> List<u8>) -> List<u8> {
  text = "animal,time,note,x,y,elk,2026-05-01T06:00:00Z,seen,{position}"
  var cells = text.split(',').map(cell => copy cell.bytes)
  cells[Int(changed)] = change(cells[Int(changed)])
  concat([cells[..Int(Cell.animal)].join(","), "\n", cells[Int(Cell.animal)..].join(",")])
}

test "any bytes in an ignored column or its heading change nothing" (bytes: List<HighByte>) {
  (ignored, position) = (each(Cell.note_heading, Cell.note), each("1,2", "NA,"))
  (start, end) = each(("", ""), (`"`, `"`), ("\"a,\n", "\""))
  plain = with_cell_changed(ignored, position, _ => concat([start, end]))
  changed = with_cell_changed(ignored, position, _ => concat([start, bytes, end]))
  expect all_that_is_read(plain, skipping) is not none
  expect all_that_is_read(changed, skipping) == all_that_is_read(plain, skipping)
}

test "a byte that isn't UTF-8 stops the run in each cell that's used, and is never a space" {
  (used, position) = (each(Cell.animal, Cell.time, Cell.x, Cell.y), each("1,2", "NA,"))
  for code in 0x80..=0xff {
    byte = [u8(code)]
    for file in [
      with_cell_changed(used, position, cell => concat([byte, cell])),
      with_cell_changed(used, position, cell => concat([cell, byte])),
    ] {
      expect mistake(file, skipping) == "2: the data isn't valid UTF-8"
    }

    expect mistake(concat(["animal,time,x,y,note\n,,,,", byte]), skipping)
      .starts_with("2: animal should be")
    expect mistake(concat(["animal,time,x,y", byte]), skipping)
      == `1: the header has no column called "y"`
  }
}

test "a real replacement character isn't taken for a byte that's not UTF-8" {
  expect read_tracks(usual_header + "b\u{fffd}r,2026-05-01T06:00:00Z,1,2")[0].animal == "b\u{fffd}r"
  format = Format { headings: Headings { y: "y\u{fffd}" } }
  expect all_that_is_read(concat(["animal,time,x,y", [u8(0xb0)]]), format) is none
}
