// Reads a researcher's script.
//
//   statement  = "max_gap" "=" duration | ( "shape" | "zone" ) name "=" expression
//   expression = term { ( "union" | "intersect" | "minus" ) term }
//   term       = name | "circle" circle | "polygon" polygon | "(" expression ")"
import scan { Scanner }
import time
import unicode
import ./line_ends { with_lf_endings }
import ./regions { Atlas, Operator, RegionId }
import ./shape_syntax { next_value, read_circle, read_polygon, read_value, token_start }

// A region whose visits are reported.
pub data Zone { name: Text, region: RegionId }

// `max_gap` is the longest silence that doesn't end a visit.
pub data Script { atlas: Atlas, zones: List<Zone>, max_gap: Duration }
  where zones.all(zone => zone.region < atlas.regions.size)

type Parser {
  input: Scanner,
  atlas: Atlas = Atlas(),
  names: Map<Text, RegionId> = Map(),
  zones: List<Zone> = [],
  max_gap: Duration? = none,
}

pub fn parse(text: Str) -> Script {
  // The script's gap is the one that was read, with nothing done to it since.
  claim if succeeds {
    read_gap returned _ and every read_gap(_) returned gap { result.max_gap == gap }
  }

  // A polygon that's rejected stops the whole script.
  claim if succeeds { read_polygon never failed }

  // Some editors begin a file with a byte-order mark. The scanner ends a comment, and counts a
  // line, only at an LF.
  source = with_lf_endings(text.trim_prefix("\u{feff}"))
  var parser = Parser { input: scan.new(source, scan.Comments { line: "#" }) }
  while parser.input.skip_to_token() is not none {
    invariant every read_gap(_) returned gap { parser.max_gap == gap }
    invariant if parser.max_gap is not none { read_gap returned _ }

    parser.read_statement()
  }

  if parser.zones.is_empty() {
    fail parser.input.error("the script needs a zone, such as: zone den = circle((0, 0), 50)")
  }

  max_gap = parser.max_gap else fail parser.input.error(
    "the script needs to say how long a collar may be silent, such as: max_gap = 2h"
  )
  Script { atlas: parser.atlas, zones: parser.zones, max_gap }
}

// Letters and digits of any alphabet, with their accents, and underscores.
fn is_word_char(c: Char) -> Bool {
  c == '_'
    or (unicode.is_printable(c) and not c.is_space() and not unicode.is_punctuation_or_symbol(c))
}

fn is_keyword(word: Str) -> Bool {
  word is "max_gap" | "shape" | "zone" | "circle" | "polygon"
    or Operator.from_name(word) is not none
}

// The text is empty if no word comes next.
data Word { text: Text, start: Size }

fn Parser.read_word(edit self) -> Word {
  start = token_start(edit @input)
  Word { text: @input.eat_chars_while(is_word_char), start }
}

fn Parser.error(self, word: Word, message: Str) -> scan.ParseError {
  @input.error_at(word.start, message)
}

fn Parser.read_statement(edit self) {
  keyword = @read_word()
  match keyword.text[..] {
    "max_gap" => {
      if @max_gap is not none { fail @error(keyword, "max_gap is already set") }
      @input.expect_token("=")
      @max_gap = read_gap(edit @input)
    }
    "shape" => _ = @read_definition()
    "zone" => {
      (name, region) = @read_definition()
      @zones.push(Zone { name, region })
    }
    else => fail @error(
      keyword,
      "expected shape, zone or max_gap, or union, intersect or minus between two shapes",
    )
  }
}

// A gap is rounded down to the microsecond, so it never allows more than the script does.
spec fn is_written_gap(text: [u8], gap: Duration) -> Bool {
  time.written_duration(text) is some(nanoseconds)
    and nanoseconds >= 0
    and gap.micros() == nanoseconds / 1000
}

fn read_gap(edit input: Scanner) -> Duration {
  claim if succeeds { is_written_gap(next_value(old input), result) }

  read_value(edit input, "a length of time, such as 90s, 45m, 1h30m or 2d", parse_gap)
}

fn parse_gap(text: Str) -> Duration? {
  claim if result is some(gap) { is_written_gap(text, gap) }
  claim if time.parse_duration(text) is some(gap) and gap >= 0s { result == gap }

  gap = try time.parse_duration(text)
  if gap < 0s { none } else { gap }
}

fn Parser.read_definition(edit self) -> (Text, RegionId) {
  name = @read_word()
  if name.text.is_empty() { fail @error(name, "expected a name") }
  if is_keyword(name.text) {
    fail @error(name, "\"{name.text}\" is a keyword, so it can't be a name")
  }

  if @names.has(name.text) { fail @error(name, "\"{name.text}\" is already defined") }

  @input.expect_token("=")
  region = @read_expression()
  @names[name.text] = region
  (name.text, region)
}

// An operation whose right side is still being read.
data Pending { left: RegionId, operator: Operator }

// This keeps its own stack in place of recursion, so parentheses can nest to any depth.
fn Parser.read_expression(edit self) -> RegionId {
  claim if succeeds { read_polygon never failed }

  var pending: Pending? = none, outside_parentheses = List<Pending?>()
  loop {
    // A rejected polygon has left this loop. Saying so saves the prover a long search.
    invariant read_polygon never failed

    while @input.eat_token("(") { outside_parentheses.push(pending.take()) }
    var region = @read_shape()

    // Finish every operation and parenthesis that ends with this shape.
    loop {
      if pending is some(Pending { left, operator }) {
        region = @atlas.add(:combined(left, operator, region))
      }

      if @read_operator(previous: pending?.operator) is some(operator) {
        pending = Pending { left: region, operator }
        break
      }

      pending = outside_parentheses.pop() else return region
      @input.expect_token(")")
    }
  }
}

// People disagree on what `a minus b union c` means, so no operator binds tighter than another.
fn Parser.read_operator(edit self, previous: Operator?) -> Operator? {
  before = @input
  word = @read_word()
  operator = Operator.from_name(word.text) else {
    @input = before
    return none
  }

  if previous is some(other) and other != operator {
    fail @error(word, "add parentheses to say whether {other.name} or {operator.name} comes first")
  }

  operator
}

fn Parser.read_shape(edit self) -> RegionId {
  claim last Parser.read_word(_) returned word
    and (read_circle called) == (word.text == "circle")
    and (read_polygon called) == (word.text == "polygon")

  // A shape goes into the atlas just as it was read.
  claim every read_circle(_) returned circle {
    succeeds
      and @atlas.regions == old @atlas.regions + [:circle(circle)]
      and result == (old @atlas.regions).size
  }

  claim every read_polygon(_) returned polygon {
    succeeds
      and @atlas.regions == old @atlas.regions + [:polygon(polygon)]
      and result == (old @atlas.regions).size
  }

  word = @read_word()
  if word.text == "circle" { return @atlas.add(:circle(read_circle(edit @input))) }
  if word.text == "polygon" { return @atlas.add(:polygon(read_polygon(edit @input))) }
  if word.text.is_empty() or is_keyword(word.text) {
    fail @error(word, "expected a name, a circle or a polygon")
  }

  @names.get(word.text) else fail @error(word, "\"{word.text}\" isn't defined above")
}
