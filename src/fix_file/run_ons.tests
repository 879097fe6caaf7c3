// Tests of stray quotes, in the rows and then in the header, and of a header that never ends.
import csv
import random
import server/scenarios { CommandResult, run_command }
import ../main { is_refused, run_on_den, with_tool }
import ../reading { all_that_is_read, mistake, skipping, summary }
import ../times { Offset }
import ./format { Format }
import ./messages { BadLine }

test "two ditto marks don't hide the fix between them" {
  file = """
    animal,time,x,y,note
    elk,2026-05-01T06:00:00Z,0,0,limping
    elk,2026-05-01T06:10:00Z,0,0,"
    elk,2026-05-01T06:20:00Z,50,0,"
    elk,2026-05-01T06:30:00Z,0,0,better
    """
  expect mistake(file) == "3: a quoted cell runs on into another fix, so look for a stray quote"
}

test "ditto marks don't lose a fix, give one away or hide a mistyped time" with scenarios {
  lost = """
    animal,time,x,y,habitat,weather,observer
    elk,2026-05-01T06:00:00Z,0,0,forest,snow,Ann
    elk,2026-05-01T07:00:00Z,0,0,",","
    elk,2026-05-01T08:00:00Z,900,0,",","
    elk,2026-05-01T09:00:00Z,0,0,forest,rain,Ann
    """
  given_away = """
    animal,time,habitat,weather,observer,x,y
    elk,2026-05-01T06:00:00Z,forest,snow,Ann,900,0
    elk,2026-05-01T07:00:00Z,",",",900,0
    wolf,2026-05-01T08:00:00Z,",",",0,0
    """
  mistyped = """
    animal,time,x,y,note
    elk,2026-05-01T06:00:00Z,0,0,"
    elk,2026-05-01 6:30,900,0,"
    elk,2026-05-01T07:00:00Z,0,0,
    """
  with_tool(() => {
    expect is_refused(run_on_den(lost), 1, "fixes:3: a quoted cell")
    expect is_refused(run_on_den(given_away), 1, "fixes:3: a quoted cell")
    expect is_refused(run_on_den(mistyped), 1, "fixes:2: a quoted cell")
  })
}

test "stray quotes are refused among times that have no offset" with scenarios {
  input = """
    animal,time,x,y,note
    elk,2026-05-01 06:00,1,1,"
    elk,2026-05-01 06:30,900,900,"
    elk,2026-05-01 07:00,2,2,
    """
  with_tool(() => {
    expect is_refused(run_command("--csv --offset Z zones -", input: input), 1, "quote")
  })
}

test "stray quotes are refused in and around failed fixes" {
  (first, second) = (each("1,2", "NA,NA"), each("1,2", ","))
  file = "animal,time,x,y,note\nelk,2026-05-01T06:00Z,{first},\"\nelk,2026-05-01T07:00Z,{second},\""
  expect mistake(file, skipping).ends_with("look for a stray quote")
}

test "a swallowed row is refused, whatever is in its time" {
  first = each("2026-05-01T06:00:00Z", "2016-12-31 16:00")
  usual = "2026-05-01 06:30" + each("", "Z", "-07", ":00", ":00.000", ":00.0000001")
  hidden = each(usual, "2016-12-31 16:59:60", "half past six")
  format = each(Format {}, Format { offset: "-07:00" }, Format { offset: "+02:00" })
  file = "animal,time,x,y,note\nelk,{first},0,0,\"\nelk,{hidden},50,0,\""
  expect mistake(file, format).ends_with("look for a stray quote")
}

test "if each line is a whole row, ditto marks change nothing or the file is refused" (seed: u64) {
  var rng = random.new(seed)
  var order: List<Size> = [0, 1, 2, 3, 4, 5, 6]
  if each(false, true) { rng.shuffle(edit order) }
  taken = ["2026-05-01T06:30:00Z", "2026-05-01 06:30", "2026-05-01 6:30"][rng.below(3)]
  (x, y) = [("900", "0"), ("900", "0"), ("NA", "")][rng.below(3)]
  lines: List<List<Text>> = [
    ["animal", "time", "x", "y", "habitat", "weather", "observer"],
    ["elk", taken, x, y, "forest", "snow", "Ann"],
    ["wolf", "2026-05-01 07:00", "1", "2", "marsh", "rain", "Bo"],
  ]

  // Each bit of `marks` puts a ditto mark in one of the nine notes, or in their headings.
  outcomes = List.filled_by(1 << 9, marks => {
    var file = ""
    for at, line in lines {
      cells = order.map(column => {
        is_marked = column >= 4 and (marks >> (3 * at + column - 4)) % 2 == 1
        if is_marked { `"` } else { line[column][..] }
      })

      file.add(cells.join(",") + "\n")
    }

    all_that_is_read(file, Format { offset: "Z", skips_failed: true })
  })

  for marks, outcome in outcomes {
    if outcome is not none { expect (marks, outcome) == (marks, outcomes[0]) }
  }
}

table Note        | text: Str                               | is_sound: Bool {
  plain           | "limping"                               | true
  quoted          | `"snow, 5"" deep"`                      | true
  with_a_time     | "\"darted at\n2026-04-01T06:00:00Z\""   | true
  with_a_list     | "\"seen with:\n1, 2, 3, 4, 5, 6\""      | true
  with_an_old_fix | `"was,elk,2026-04-01T06:00:00Z,1,2,ok"` | true
  ditto           | `"`                                     | false
  left_open       | `"limping, badly`                       | false
  inches          | `snow 5"`                               | false
}

test "whatever is in the notes, every fix is read or the file is refused" {
  // One is in the header, and two are beside fixes.
  notes = [each(Note.all), each(Note.all), each(Note.all)]
  column = each(0..=4)
  (ending, offset) = each((":00Z", none), ("Z", none), (":00", some("Z")), ("", some("-07:00")))
  var file = ""
  for at, note in notes {
    var cells: List<Text> = if at == 0 {
      ["animal", "time", "x", "y"]
    } else {
      ["elk", "2026-05-01T0{at}:00{ending}", "{at}", "0"]
    }

    cells.insert(column, note.text)
    file.add(cells.join(",") + "\n")
  }

  // In the last column, that list leaves a whole row's commas on both of its lines.
  has_two_full_lines = column == 4 and notes.has(:with_a_list)
  fixes = summary(file, Format { offset: offset.map(text => Offset(text)) }) catch BadLine(_) {
    expect has_two_full_lines or notes.any(note => not note.is_sound)
    return
  }

  expect fixes.size == 2 and not has_two_full_lines
}

test "a real note of several lines can have commas and a time" with scenarios {
  fixes = """
    animal,time,x,y,note
    elk,2026-05-01T06:00:00Z,0,0,"seen with calf, cow, bull,
    2026-05-01 06:10, then left, north, fast"
    elk,2026-05-01T07:00:00Z,0,0,
    """
  stdout = """
    animal,zone,first,last,seconds,fixes
    elk,den,2026-05-01T06:00:00Z,2026-05-01T07:00:00Z,3600,2

    """
  with_tool(() => { expect run_on_den(fixes) == CommandResult { stdout } })
}

test "a real note is refused just if two of its row's lines have a whole row's commas" {
  commas = [each(0..=4), each(0, 3, 4), each(0..=4)]
  note = `"` + commas.map(count => "a" + ",".repeat(count)).join("\n") + `"`
  for column in 0..=4 {
    // The commas between the cells count too.
    on_each_line = [column + commas[0], commas[1], commas[2] + 4 - column]
    var names: List<Text> = ["animal", "time", "x", "y"]
    var cells: List<Text> = ["elk", "2026-05-01T06:00:00Z", "1", "2"]
    names.insert(column, note)
    cells.insert(column, note)
    in_header = mistake(names.join(","))
    names[column] = "note"
    in_row = mistake(names.join(",") + "\n" + cells.join(","))
    if on_each_line.count(count => count >= 4) >= 2 {
      expect in_header.starts_with("1: the header runs on")
      expect in_row.starts_with("2: a quoted cell runs on")
    } else {
      expect in_header == "no mistake" and in_row == "no mistake"
    }
  }
}

// What each of the header's four checks says of a file that's read as one row.
fn verdicts(file: Str) -> [Bool; 4] {
  cells = csv.rows(file, ',')[0]
  [
    joins_whole_rows(cells, cells.size),
    gains_cells_from_a_row(cells, [0, 1, 2, 3]),
    has_a_full_time(cells),
    has_a_time_after_a_line_end(cells),
  ]
}

test "each check of the header finds some damage that the others miss" {
  expect verdicts("animal,time,x,y,\"\nelk,1 May 06:00,0,0,\"") == [true, false, false, false]
  expect verdicts("animal,time,x,y,habitat,\"\nelk,2026-05-01T06:00:00Z,0,0,\",snow")
    == [false, true, false, false]
  expect verdicts("animal,time,x,y,noteelk,2026-05-01T06:00:00Z,0,0,limping")
    == [false, false, true, false]
  expect verdicts("animal,time,x,y,note\u{2028}elk,2026-05-01 06:00,0,0,limping")
    == [false, false, false, true]
}

test "a header can't swallow a fix by gaining cells from it" {
  // This header has seven cells, and neither of its lines has six commas.
  row = each("elk,2026-05-01T06:00:00Z,0,0", "elk,2026-05-01 6:30,0,0", "elk,2026-05-01 06:00,,")
  expect mistake("animal,time,x,y,habitat,\"\n{row},\",snow").starts_with("1: the header runs on")
  expect mistake("animal,time,x,y,\"Temp\n(C)\",a,b,c,d") == "no mistake"
}

test "a header that swallows a fix is refused" with scenarios {
  fixes = """
    animal,time,x,y,habitat,"
    elk,2026-05-01T06:00:00Z,0,0,",snow
    """
  with_tool(() => {
    expect is_refused(run_on_den(fixes), 1, "fixes:1: the header runs on")
  })
}

test "a header that never ends isn't taken for a file with no fixes" {
  expect mistake("animal,time,x,y,note\u{2028}elk,2026-05-01T06:00:00Z,0,0,limping")
    == "1: the header runs on into a fix, so check its quotes and its line ending"
}

test "a header that never ends is refused, whichever form the next row's time has" {
  hidden = "2026-05-01 06:30" + each("", "Z", "-07", ":00", ":00.000", ":00.0000001")
  format = each(Format {}, Format { offset: "-07:00" })
  line_end = each("\u{2028}", "\u{85}", "\u{c}")
  expect mistake("animal,time,x,y,note{line_end}elk,{hidden},0,0,limping", format)
    .starts_with("1: the header runs on into a fix")
}

test "a header that never ends is refused when the time is the first column" {
  line_end = each("\u{2028}", "\u{85}", "\u{c}")
  hidden = "2026-05-01 06:30" + each("", ":00", ":00Z")
  expect mistake("time,animal,x,y,note{line_end}{hidden},elk,0,0,limping")
    .starts_with("1: the header runs on")
}

test "a column can be named by a shortened time, but not by a full one" {
  name = each("2026-05-01 06:00", "2026-05-01T06:00Z", "2026-05-01 06:00:00")
  expect summary("animal,time,x,y,{name}\nelk,2026-05-01T06:00:00Z,1,2,").size == 1
  expect mistake("animal,time,x,y,2026-05-01T06:00:00Z").starts_with("1: the header runs on")
}

test "a shortened time in the header is only taken for a fix after a line ending" {
  file = "animal,time,x,y,2026-05-01 06:00,\"field\nnote\"\nelk,2026-05-01T06:00:00Z,1,2,,"
  expect summary(file).size == 1
  expect mistake("note,animal,time,x,y,\"\n\",elk,2026-05-01 06:00,1,2,")
    .starts_with("1: the header runs on")
}
