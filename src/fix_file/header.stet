// Finds the columns that we need in the header.
import ./format { Headings, column_key }
import ./messages { BadLine }
import ./run_ons { header_runs_on }

// The position of each column that we need. A file may have others.
pub data Columns { animal: Size, time: Size, x: Size, y: Size, count: Size }
  where animal < count and time < count and x < count and y < count

pub fn Columns.used(self) -> [Size; 4] { [@animal, @time, @x, @y] }

pub spec fn are_columns_of(columns: Columns, header: [Text], headings: Headings) -> Bool {
  columns.count == header.size
    and is_only_column(header, headings.animal, columns.animal)
    and is_only_column(header, headings.time, columns.time)
    and is_only_column(header, headings.x, columns.x)
    and is_only_column(header, headings.y, columns.y)
}

spec fn is_only_column(header: [Text], name: Str, position: Int) -> Bool {
  0 <= position < header.size
    and every at, cell in header { (column_key(cell) == column_key(name)) == (at == position) }
}

pub fn read_header(cells: [Text], headings: Headings, line: Int) -> Columns {
  claim if succeeds { are_columns_of(result, cells, headings) }

  keys = cells.map(cell => column_key(cell))
  columns = Columns {
    animal: find_column(keys, headings.animal, line),
    time: find_column(keys, headings.time, line),
    x: find_column(keys, headings.x, line),
    y: find_column(keys, headings.y, line),
    count: keys.size,
  }

  if header_runs_on(cells, columns.used()) {
    message = "the header runs on into a fix, so check its quotes and its line ending"
    fail BadLine { line, message }
  }

  columns
}

fn find_column(keys: [Text], name: Str, line: Int) -> Size {
  claim if succeeds {
    result < keys.size and every at, key in keys { (key == column_key(name)) == (at == result) }
  }

  wanted = column_key(name)
  if keys.count(key => key == wanted) > 1 {
    fail BadLine { line, message: "the header has more than one column called \"{name}\"" }
  }

  keys.find_where(key => key == wanted)
    else fail BadLine { line, message: "the header has no column called \"{name}\"" }
}
