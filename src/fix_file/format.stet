// What the options say about a file of fixes.
import ../times { Offset }
import ./padding { unpadded }

// How a file writes its fixes.
pub data Format {
  headings: Headings = Headings {},
  offset: Offset? = none,      // This is for the times that have none of their own.
  skips_failed: Bool = false,  // A row with no position is counted, and not refused.
}

// What the columns that we need are called.
pub data Headings { animal: Text = "animal", time: Text = "time", x: Text = "x", y: Text = "y" }

// Two names with the same key are the same column.
pub fn column_key(name: Str) -> Text { unpadded(name).lower_ascii() }

fn Headings.keys(self) -> [Text; 4] {
  [column_key(@animal), column_key(@time), column_key(@x), column_key(@y)]
}

pub fn Headings.are_filled_in(self) -> Bool { @keys().all(key => not key.is_empty()) }

pub fn Headings.are_distinct(self) -> Bool {
  keys = @keys()
  every later in 0..keys.size {
    every earlier in 0..later { keys[earlier] != keys[later] }
  }
}
