import ../reading { mistake, read_tracks, summary, usual_header }

test "a no-break space after a name doesn't make another animal" {
  file = usual_header + "elk,2026-05-01T06:00:00Z,0,0\nelk\u{a0},2026-05-01T06:10:00Z,50,0"
  expect read_tracks(file).map(track => track.fixes.size) == [2]
}

table Space       | text: Str {
  plain           | " "
  tab             | "\t"
  no_break        | "\u{a0}"
  thin            | "\u{2009}"
  narrow_no_break | "\u{202f}"
  ideographic     | "\u{3000}"
  zero_width      | "\u{200b}"
  word_joiner     | "\u{2060}"
  byte_order_mark | "\u{feff}"
}

test "spaces of any kind are ignored around every cell, and kept within a name" (
  before: List<Space>,
  after: List<Space>,
) {
  (start, end) = (before.map(space => space.text).join(""), after.map(space => space.text).join(""))
  name = each("elk 7", "élan\u{a0}à", "鹿")
  var file = ""
  for cells in [["animal", "time", "x", "y"], [name, "2026-05-01T06:00:00Z", "1", "-2.5"]] {
    file.add(cells.map(cell => "{start}{cell}{end}").join(",") + "\n")
  }

  expect summary(file) == ["{name} 2026-05-01T06:00:00.000Z (1, -2.5) line 2"]
}

test "a blank row is ignored like an empty line, wherever it is and however many cells it has" (
  cells: List<List<Space>>,
) {
  quote = each("", `"`)
  blank = cells.map(cell => quote + cell.map(space => space.text).join("") + quote).join(",")
  expect summary("{blank}\n{usual_header}{blank}\nelk,2026-05-01T06:00:00Z,1,2\n{blank}")
    == ["elk 2026-05-01T06:00:00.000Z (1, 2) line 4"]
  expect mistake(blank) == "1: expected a header, such as: animal,time,x,y"
}

test "a row with anything in any cell isn't blank" {
  var cells = List.filled(each(1, 5, 6), "")
  at = each(0..cells.size)
  cells[at] = each("NA", "0", " - ")
  expect mistake("animal,time,x,y,note\n" + cells.join(",")).starts_with("2: ")
}

test "a blank row is still refused if it has spaces outside its quotes" {
  expect mistake(usual_header + `, "",,`).starts_with("2: ")
}
