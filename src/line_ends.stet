// The ways that a line of text can end.
import unicode

pub fn is_line_end(c: Char) -> Bool {
  c is '\n' | '\r' | '\u{b}' | '\u{c}' | '\u{85}' | '\u{2028}' | '\u{2029}'
}

pub fn with_lf_endings(text: Str) -> Text {
  unicode.split_where(text.replace("\r\n", "\n"), is_line_end).join("\n")
}
