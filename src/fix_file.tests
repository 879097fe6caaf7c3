// The tests of each part of a file are beside its module, in fix_file/.
import ./fix_file/format { Headings }
import ./reading { all_that_is_read, mistake, read_tracks, skipping, summary, usual_header }

test "columns are found by name, and rows are sorted by animal and then by time" {
  file = """
    Y, X ,note,Time,note,animal
    2,1,"seen,
    briefly",2026-05-01T07:00:00Z,,wolf

    4, 3.5,,2026-05-01 08:00:00+02:00,, wolf
    6,5,,2026-05-01T07:00:00Z,,"elk, ""Ada\"\"\"
    """
  expect summary(file) == [
    `elk, "Ada" 2026-05-01T07:00:00.000Z (5, 6) line 6`,
    "wolf 2026-05-01T06:00:00.000Z (3.5, 4) line 5",
    "wolf 2026-05-01T07:00:00.000Z (1, 2) line 2",
  ]
}

type HighByte = u8 where it >= 0x80

// The cells of a file with one fix, whose note is the column before x.
type Cell =
  | animal_heading
  | time_heading
  | note_heading
  | x_heading
  | y_heading
  | animal
  | time
  | note
  | x
  | y

// That file, with the fix at `position`, after `change` has rewritten one cell.
fn with_cell_changed(changed: Cell, position: Str, change: fn([u8]) -> List<u8>) -> List<u8> {
  text = "animal,time,note,x,y,elk,2026-05-01T06:00:00Z,seen,{position}"
  var cells = text.split(',').map(cell => copy cell.bytes)
  cells[Int(changed)] = change(cells[Int(changed)])
  concat([cells[..Int(Cell.animal)].join(","), "\n", cells[Int(Cell.animal)..].join(",")])
}

test "any bytes in an ignored column or its heading change nothing" (bytes: List<HighByte>) {
  (ignored, position) = (each(Cell.note_heading, Cell.note), each("1,2", "NA,"))
  (start, end) = each(("", ""), (`"`, `"`), ("\"a,\n", "\""))
  plain = with_cell_changed(ignored, position, _ => concat([start, end]))
  changed = with_cell_changed(ignored, position, _ => concat([start, bytes, end]))
  expect all_that_is_read(plain, skipping) is not none
  expect all_that_is_read(changed, skipping) == all_that_is_read(plain, skipping)
}

test "a byte that isn't UTF-8 stops the run in each cell that's used, and is never a space" {
  (used, position) = (each(Cell.animal, Cell.time, Cell.x, Cell.y), each("1,2", "NA,"))
  for code in 0x80..=0xff {
    byte = [u8(code)]
    for file in [
      with_cell_changed(used, position, cell => concat([byte, cell])),
      with_cell_changed(used, position, cell => concat([cell, byte])),
    ] {
      expect mistake(file, skipping) == "2: the data isn't valid UTF-8"
    }

    expect mistake(concat(["animal,time,x,y,note\n,,,,", byte]), skipping)
      .starts_with("2: animal should be")
    expect mistake(concat(["animal,time,x,y", byte]), skipping)
      == `1: the header has no column called "y"`
  }
}

test "a real replacement character isn't taken for a byte that's not UTF-8" {
  expect read_tracks(usual_header + "b\u{fffd}r,2026-05-01T06:00:00Z,1,2")[0].animal == "b\u{fffd}r"
  format = Format { headings: Headings { y: "y\u{fffd}" } }
  expect all_that_is_read(concat(["animal,time,x,y", [u8(0xb0)]]), format) is none
}
