// The spaces around a cell's text, which never count.
import unicode

// Spaces, even those of no width, such as the byte-order mark that joining two files leaves.
fn is_padding(c: Char) -> Bool { c.is_space() or c is '\u{200b}' | '\u{2060}' | '\u{feff}' }

pub inline fn unpadded(cell: Str) -> Str {
  // Nearly every cell starts and ends with visible ASCII, and then there's nothing to decode.
  if cell.size > 0 and cell[0] is '!'..='~' and cell[cell.size - 1] is '!'..='~' { return cell }
  unicode.trim_where(cell, is_padding)
}

pub fn is_blank(cells: [Text]) -> Bool { cells.all(cell => unpadded(cell).is_empty()) }
