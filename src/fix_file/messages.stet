// Puts a mistake in a file of fixes into words.
import csv
import ../times
import ../tracks { Conflict }
import ./format { Format }

pub data BadLine { line: Int, message: Text }

pub fn bad_csv(rows: csv.LineReader, kind: csv.ErrorKind) -> BadLine {
  BadLine { line: rows.error_line(), message: "{kind.message()}" }
}

pub fn bad_cell(line: Int, column: Str, cell: Str, expected: Str) -> BadLine {
  BadLine { line, message: "{column} should be {expected}, but is \"{cell}\"" }
}

pub fn bad_time(line: Int, cell: Str, format: Format) -> BadLine {
  var problem = bad_cell(line, format.headings.time, cell, expected_time(cell, format))
  if format.offset is none and times.lacks_offset(cell) {
    problem.message.add("; use --offset for times that have none")
  }

  problem
}

fn expected_time(cell: Str, format: Format) -> Str {
  if times.is_time(cell) {
    if times.is_too_fine(cell) { return "a time with at most 6 decimal places" }
    if times.is_leap_second(cell) { return "a time that isn't a leap second" }
  }

  if format.offset is not none { return "a date and a time, such as 2026-05-01 06:30:00" }
  "a time with its offset from UTC, such as 2026-05-01T06:30:00Z"
}

pub fn describe_conflict(animal: Str, conflict: Conflict) -> BadLine {
  Conflict { first, second } = conflict
  message = "\"{animal}\" is at {second.point}, but line {first.line} has it at {first.point} at the same time"
  BadLine { line: second.line, message }
}
