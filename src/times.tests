fn in_utc(text: Str, offset: Offset?) -> Text {
  moment = parse(text, offset) catch BadTime(_) { return "refused" }
  time.Timestamp.of(moment).text()
}

test "a time's own offset wins, with or without its seconds" {
  text =
    "2026-05-01" + each("T", "t", " ") + each("08:30", "08:30:00") + each("+02:00", "+0200", "+02")
  expect in_utc(text, none) == "2026-05-01T06:30:00Z"
  expect in_utc(text, "-07:00") == "2026-05-01T06:30:00Z"
  expect in_utc("2026-05-01T06:30" + each("Z", "z", "-00:00"), "-07:00") == "2026-05-01T06:30:00Z"
}

test "a time with no offset takes the one that's given, or is refused" {
  text = each("2026-04-30 23:30", "2026-04-30T23:30:00", "2026-04-30 23:30:00.000")
  expect in_utc(text, "-07:00") == "2026-05-01T06:30:00Z"
  expect in_utc(text, "+0545") == "2026-04-30T17:45:00Z"
  expect in_utc(text, "z") == "2026-04-30T23:30:00Z"
  expect in_utc(text, none) == "refused"
}

test "a leap second is refused, whatever the offset" {
  expect in_utc("2016-12-31 16:59:60", "-07:00") == "refused"
  expect in_utc("2016-12-31 23:59:60", "-07:00") == "refused"
}

test "the given offset decides what's in the years 0 to 9999" {
  expect in_utc("9999-12-31 23:59", "-00:01") == "refused"
  expect in_utc("0000-01-01 00:00", "+00:01") == "refused"
}

test "nothing but the seconds and the offset can be left out" {
  text = each(
    "",
    "2026-05-01",
    "2026-05-01Z",
    "2026-05-01-07:00",
    "2026-05-01T06",
    "2026-05-01T06-07",
    "2026-05-01T06:3",
    "2026-05-01T06:3é",
    "2026-05-01T06:30:",
    "2026-05-01T06:30:0",
    "2026-05-01T06:30.5",
    "2026-05-01T06:30.5Z",
    "2026-05-01T06:30:00.",
    "2026-05-01T06:30+",
    "2026-05-01T06:30+25:00",
    "2026-02-30T06:30",
  )
  expect in_utc(text, none) == "refused"
  expect in_utc(text, "Z") == "refused"
  expect in_utc(text, "-07:00") == "refused"
}

test "a time is refused with the reason" {
  for (text, flaw, lacks_one) in [
    ("2026-05-01T06:30:00.0000001Z", Flaw.too_fine, false),
    ("2026-05-01T06:30:00.0000001", Flaw.too_fine, true),
    ("2016-12-31T23:59:60.0000001Z", Flaw.too_fine, false),
    ("2016-12-31T23:59:60Z", Flaw.leap_second, false),
    ("2016-12-31 16:59:60", Flaw.leap_second, true),
    ("2026-05-01T06:30:60Z", Flaw.unreadable, false),
    ("2026-02-30T06:30:00.0000001Z", Flaw.unreadable, false),
  ] {
    expect parse(text, none) fails refused and refused == BadTime { flaw, needs_offset: lacks_one }
    expect parse(text, "Z") fails refused and refused == BadTime { flaw, needs_offset: false }
  }

  expect parse("2026-05-01 06:30", none) fails BadTime { flaw: :unreadable, needs_offset: true }
}

test "an offset is spelled as a time's own is, and holds nothing else" {
  expect is_offset(each("Z", "z", "-07:00", "+0545", "+02", "-00:00", "+23:59"))
  expect not is_offset(
    each("", "UTC", "07:00", "-7", "+24:00", "-07:60", ".5Z", ":00Z", " Z", "Z ")
  )
}

type Digit = Int where 0 <= it <= 9

test "a time is printed back as it was written, or refused" (
  micros: [Digit; 6],
  zeros: u8,
  last: Digit,
) {
  fraction = micros.map(digit => "{digit}").join("") + "0".repeat(zeros) + "{last}"
  second = each("00", "59", "60")
  written = "2016-12-31T23:59:{second}.{fraction}"
  is_exact = last == 0 and second != "60"
  expected = if is_exact { written.without_trailing_zeros() + "Z" } else { "refused" }
  expect in_utc(written + each("", "000") + each("", "Z", "+00:00"), "Z") == expected
}

test "an offset's digits aren't taken for decimal places" {
  text = "2026-05-01T12:15:00" + each("", ".0", ".00000", ".000000", ".0000000")
  expect in_utc(text + each("", "+0545", "+05:45"), "+0545") == "2026-05-01T06:30:00Z"
}
