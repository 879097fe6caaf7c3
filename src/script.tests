import ./batches { Batch }
import ./geometry { Number, Point }

fn mistake(text: Str) -> Text {
  _ = parse(text) catch e { return "{e.line}:{e.column}: {e.message}" }
  "no mistake"
}

// Draws an expression along the x axis, from 0 to 10.
fn picture(expression: Str) -> Text {
  script = parse("""
    max_gap = 1h
    shape a = circle((3, 0), 3)  # from 0 to 6
    shape b = polygon((4, 0), (9, 0), (9, 1))
    shape c = circle((6, 0), 1)
    zone drawn = {expression}
    """)
  List
    .filled_by(11, x => {
      inside =
        script.atlas.locate(Batch([Point { x: Number(x), y: 0 }.fine()])).map(found => found.has(0))
      if inside[script.zones[0].region] { "#" } else { "." }
    })
    .join("")
}

test "only zones are listed, in the script's order, and they can be used again" {
  script = parse(
    "\u{feff}zone prés_2 = circle((0, 0), 1)\r\nshape s = prés_2\r\nzone जंगल = s max_gap = 1h30m"
  )
  expect script.zones.map(zone => zone.name) == ["prés_2", "जंगल"]
  expect script.max_gap == 90m
}

test "an operator repeats from left to right, and parentheses group" {
  expect picture("a union b") == "##########."
  expect picture("a intersect b intersect c") == ".....##...."
  expect picture("a minus b minus c") == "####......."
  expect picture("a minus (b minus c)") == "####.##...."
  expect picture("((a minus b)) union\n (c)") == "####.###..."
  expect picture("a minus (b union circle((1, 0), 0))") == "#.##......."
}

test "subtractions nest to any depth" {
  expect picture("a minus (".repeat(20_000) + "c" + ")".repeat(20_000)) == ".....##...."
}

test "each mistake is reported where it is" {
  den = "shape den = circle((0, 0), 1)\n"
  expect mistake(den + "zone z = den minus den union den")
    == "2:24: add parentheses to say whether minus or union comes first"
  expect mistake(den + "zone z = den minus (den) union den").starts_with("2:26: add parentheses")
  expect mistake(den + "zone z = den minus z") == `2:20: "z" isn't defined above`
  expect mistake(den + "zone den = den") == `2:6: "den" is already defined`
  expect mistake(den + "zone minus = den") == `2:6: "minus" is a keyword, so it can't be a name`
  expect mistake(den + "zone = den") == "2:6: expected a name"
  expect mistake(den + "zone z = den minus\nzone y = den")
    == "3:1: expected a name, a circle or a polygon"
  expect mistake(den + "zone z = (den").starts_with("2:14: expected")
  expect mistake(den + "zone z = den - den").starts_with("2:14: expected shape, zone or max_gap")
  expect mistake(den + "max_gap = 1h").starts_with("2:13: the script needs a zone")
  expect mistake(den + "zone z = den").starts_with("2:13: the script needs to say how long")
  expect mistake("max_gap = 1h max_gap = 2h") == "1:14: max_gap is already set"
}

fn gap_of(written: Str) -> Duration {
  parse("max_gap = {written} zone z = circle((0, 0), 1)").max_gap
}

test gap_of {
  "0s"         => 0s
  "90s"        => 90s
  "45m"        => 45m
  "24h"        => 24h
  "24h1s"      => 86_401s
  "25h"        => 25h
  "1.5d"       => 36h
  "2d"         => 48h
  "1d2h3m4s"   => 93_784s
  "36500d"     => 876_000h
  "0.0000019s" => 1us
}

test "each unit of a gap has the length that README.md gives" {
  for (names, length) in [
    ("y", 365 * 24h),
    ("w week weeks", 7 * 24h),
    ("d day days", 24h),
    ("h hr hrs hour hours", 60m),
    ("m min mins minute minutes", 60s),
    ("s sec secs second seconds", 1s),
    ("ms msec", 1s / 1000),
    ("us usec", 1s / 1_000_000),
  ] {
    for name in names.words() { expect gap_of("3{name}") == 3 * length }
  }

  expect gap_of("3000ns") == 3us
  expect gap_of("P1DT1H30M") == 25h + 30m
}

test "a gap is the sum of its parts" (days: u16, hours: u16, minutes: u16, seconds: u32) {
  total = ((Int(days) * 24 + hours) * 60 + minutes) * 60 + seconds
  expect gap_of("{days}d{hours}h{minutes}m{seconds}s") == total * 1s
  expect gap_of("{total}s") == total * 1s
}

test "a gap that's unclear or too long to hold is refused, and never guessed at" {
  expect mistake("max_gap = " + each("1M", "1mo", "30m1h", "1h1h", "-0.0000001s", "999999999999d"))
    .starts_with("1:11: expected a length of time")
  expect mistake("max_gap = 1h 30m").starts_with("1:14: expected shape, zone or max_gap")
}

test "a gap needs a unit, and can't be negative" {
  expect mistake("max_gap = " + each("90", "-1h", "", "2 h"))
    .starts_with("1:11: expected a length of time")
}

test "a polygon that crosses itself is rejected even if no zone uses it" {
  expect mistake("shape unused = polygon((0, 0), (1, 1), (1, 0), (0, 1))")
    .starts_with("1:23: this polygon crosses")
}

test "a comment ends at a lone CR" {
  expect picture("a  # the meadow\r  minus c") == "#####......"
}

// Every way that Unicode has to end a line.
table LineEnd         | text: Str {
  lf                  | "\n"
  cr_lf               | "\r\n"
  cr                  | "\r"
  vertical_tab        | "\u{b}"
  form_feed           | "\u{c}"
  next_line           | "\u{85}"
  line_separator      | "\u{2028}"
  paragraph_separator | "\u{2029}"
}

table Remark | text: Str {
  absent     | ""
  empty      | "#"
  prose      | "  # près de l'étang (2 km), #3"
  code       | " # minus circle((0, 0), 99)"
}

type Layout = List<(Remark, LineEnd)> where it.size > 0

fn one_word_to_a_line(script: Str, layout: Layout) -> Text {
  var text = ""
  for at, word in script.words().list() {
    (remark, end) = layout[at % layout.size]
    text.add("{word}{remark.text}{end.text}")
  }

  text
}

test "comments and line endings never change what a script says" (layout: Layout) {
  plain = "shape a = circle ( ( 3 , 0 ) , 3 ) max_gap = 1h zone all = a"
    + " zone rest = a minus ( polygon ( ( 4 , 0 ) , ( 9 , 0 ) , ( 9 , 1 ) ) )"
  expect parse(one_word_to_a_line(plain, layout)) == parse(plain)
}

test "a mistake is found on its own line, however the lines end" (layout: Layout) {
  expect mistake(one_word_to_a_line("max_gap = 1h zone z = den", layout))
    == `7:1: "den" isn't defined above`
}

const like_names: List<Text> = ["den", "Den", "den2", "den_", "DEN", "dén", "minus_den", "Circle"]

test "each name means what it was defined as, even if that's another name" (choices: [u8; 8]) {
  var source = "max_gap = 1h\n", spots = List<Int>()
  for at, name in like_names {
    earlier = Int(choices[at]) % 8
    meaning = if earlier < at { like_names[earlier] } else { "circle(({at}, 0), 0)" }
    source.add("zone {name} = {meaning}\n")
    spots.push(if earlier < at { spots[earlier] } else { at })
  }

  script = parse(source)
  expect script.zones.map(zone => zone.name) == like_names
  for x in 0..like_names.size {
    inside =
      script.atlas.locate(Batch([Point { x: Number(x), y: 0 }.fine()])).map(found => found.has(0))
    expect script.zones.map(zone => inside[zone.region]) == spots.map(spot => spot == x)
  }
}
