import ../reading { mistake, summary, usual_header }
import ./format { Format }

test "a file needs a header, but needn't have any fixes" {
  expect summary(usual_header).is_empty()
  expect mistake("") == "1: expected a header, such as: animal,time,x,y"
  expect mistake("elk,2026-05-01T07:00:00Z,1,2") == `1: the header has no column called "animal"`
  expect mistake("animal,time,x,y,X") == `1: the header has more than one column called "x"`
}

const renamed = Format { headings: Headings { animal: "Tag", time: " when", x: "y", y: "North" } }

test "named columns are read in place of the usual ones, which are then ignored" {
  file = "x,x,animal,NORTH, Y ,time,When,tag\n7,8,fox,2,1,noon,2026-05-01T06:00:00Z,elk"
  expect summary(file, renamed) == ["elk 2026-05-01T06:00:00.000Z (1, 2) line 2"]
}

test "a message calls a named column by its name" {
  expect mistake("animal,when,y,north", renamed) == `1: the header has no column called "Tag"`
  expect mistake("tag,when,y,north,NORTH", renamed)
    == `1: the header has more than one column called "North"`
  expect mistake("tag,when,y,north\nelk,2026-05-01T06:00:00Z,1,far", renamed)
    .starts_with("2: North should be")
}
