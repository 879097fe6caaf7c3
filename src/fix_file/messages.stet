// Puts a mistake in a file of fixes into words.
import csv
import ../times { BadTime }
import ../tracks { Conflict }
import ./format { Format }

pub data BadLine { line: Int, message: Text }

pub fn bad_csv(rows: csv.LineReader, kind: csv.ErrorKind) -> BadLine {
  BadLine { line: rows.error_line(), message: "{kind.message()}" }
}

pub fn bad_cell(line: Int, column: Str, cell: Str, expected: Str) -> BadLine {
  BadLine { line, message: "{column} should be {expected}, but is \"{cell}\"" }
}

pub fn bad_time(line: Int, cell: Str, format: Format, reason: BadTime) -> BadLine {
  expected: Str = match reason.flaw {
    :too_fine => "a time with at most 6 decimal places"
    :leap_second => "a time that isn't a leap second"
    :unreadable if format.offset is not none => "a date and a time, such as 2026-05-01 06:30:00"
    :unreadable => "a time with its offset from UTC, such as 2026-05-01T06:30:00Z"
  }

  var problem = bad_cell(line, format.headings.time, cell, expected)
  if reason.needs_offset {
    problem.message.add("; use --offset for times that have none")
  }

  problem
}

pub fn describe_conflict(animal: Str, conflict: Conflict) -> BadLine {
  Conflict { first, second } = conflict
  message = "\"{animal}\" is at {second.point}, but line {first.line} has it at {first.point} at the same time"
  BadLine { line: second.line, message }
}
