// Reads a fix's time, which may leave out its seconds, its offset from UTC, or both.
import time

// An offset from UTC, as it's written at the end of a time.
pub type Offset = Text where is_offset(it), "has to be Z or an offset from UTC, such as -07:00"

fn is_offset(text: Str) -> Bool {
  starts_an_offset(text) and time.parse("2000-01-01T00:00:00" + text) is not none
}

fn starts_an_offset(text: [u8]) -> Bool { text.first() is some('Z' | 'z' | '+' | '-') }

const end_of_minutes = "2026-05-01T06:30".size

fn with_seconds(text: [u8]) -> List<u8> {
  if text.size < end_of_minutes { return copy text }
  rest = text[end_of_minutes..]
  if rest.is_empty() or starts_an_offset(rest) {
    concat([text[..end_of_minutes], ":00", rest])
  } else {
    copy text
  }
}

spec fn means(text: [u8], moment: Moment) -> Bool {
  time.parsed_timestamp(text) is some((seconds, nanoseconds, _))
    and moment.micros() == seconds * 1_000_000 + nanoseconds / 1000
}

spec fn is_completed_as(text: [u8], ending: [u8], moment: Moment) -> Bool {
  means(text + ending, moment)
    or (text.size >= 16 and means(text[..16] + ":00" + text[16..] + ending, moment))
}

// Whether a Moment can hold this time: it's no leap second, and each of its decimal places past the
// sixth is zero.
spec fn needs_no_rounding(text: [u8]) -> Bool {
  not appears_at(text, ":60", 16) and every at in 26..text.size {
    if text[19] == '.' and (every place in 20..=at { text[place] is '0'..='9' }) { text[at] == '0' }
  }
}

const end_of_seconds = "2026-05-01T06:30:00".size
const end_of_micros = "2026-05-01T06:30:00.000000".size
const digits = ascii_set("0123456789")

// `time.parse` would drop these places.
fn is_too_fine(text: [u8]) -> Bool {
  if text.size <= end_of_micros or text[end_of_seconds] != '.' { return false }
  text.skip(end_of_micros, "0") < text.skip(end_of_seconds + 1, digits)
}

// `time.parse` would move this to the next second.
fn is_leap_second(text: [u8]) -> Bool {
  text.size > end_of_minutes and text[end_of_minutes..].starts_with(":60")
}

pub type Flaw = too_fine | leap_second | unreadable

// Why a time was refused. One that would need rounding may need an offset too.
pub data BadTime { flaw: Flaw, needs_offset: Bool }

// `offset` is for a time that has none of its own.
pub inline fn parse(text: Str, offset: Offset?) -> Moment {
  // A time that's written in full means what it says, whatever the offset.
  claim if time.parse(text) is some(moment) and needs_no_rounding(text) {
    succeeds and result == moment
  }

  // No time is rounded.
  claim if succeeds { needs_no_rounding(text) }

  // Nothing is ever added to a time but zero seconds and the given offset.
  claim if succeeds {
    is_completed_as(text, "", result)
      or (offset is some(given) and is_completed_as(text, given, result))
  }

  if is_too_fine(text) { fail refusal(text, offset, :too_fine) }
  if is_leap_second(text) { fail refusal(text, offset, :leap_second) }
  time.parse(text) else parse_shortened(text, offset) else fail refusal(text, offset, :unreadable)
}

// The tests for rounding only look at a few bytes, so they can also pick out what's no time at all.
fn refusal(text: Str, offset: Offset?, flaw: Flaw) -> BadTime {
  BadTime {
    flaw: if is_time(text) { flaw } else { :unreadable },
    needs_offset: offset is none and lacks_offset(text),
  }
}

fn parse_shortened(text: Str, offset: Offset?) -> Moment? {
  var full = with_seconds(text)
  if time.parse(full) is some(moment) { return moment }
  full.extend(try offset)
  time.parse(full)
}

// Whether this has the form of a time with no offset of its own.
fn lacks_offset(text: Str) -> Bool {
  var full = with_seconds(text)

  // Which minute can have a leap second depends on the offset, so here any of them can.
  if is_leap_second(full) { full[end_of_minutes + 1] = '0' }
  full.push('Z')
  time.parse(full) is not none
}

// Whether this is a time in any of its forms, even one that would need rounding.
pub fn is_time(text: Str) -> Bool {
  parse_shortened(text, none) is not none or lacks_offset(text)
}
