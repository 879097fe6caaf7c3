fn shown(text: Str) -> Text { parse_fix_coordinate(text)?.text() else "refused" }

test shown {
  "511945.50401883994"                      => "511945.50401883994"
  "-0.00000000000000000001"                 => "-0.00000000000000000001"
  "-0.000000000000000000000000"             => "0"
  "+.1234567891"                            => "0.1234567891"
  "1.5e-19"                                 => "0.00000000000000000015"
  "1.000000000000000000010000000"           => "1.00000000000000000001"
  "-999999999.99999999999999999999"         => "-999999999.99999999999999999999"
  "1000000000.00000000000000000000"         => "1000000000"
  "1000000000.00000000000000000001"         => "refused"
  "-1000000000.00000000000000000001"        => "refused"
  "0.000000000000000000001"                 => "refused"
  "1.5e-20"                                 => "refused"
  "340282366920938463463374607431768211457" => "refused"
  "1e999"                                   => "refused"
  "1e-999"                                  => "refused"
}

test "a message gives the limits of a fix's coordinate" {
  expect fix_coordinate_rule
    == "a number from -1000000000 to 1000000000, with at most 20 decimal places"
}

test "what isn't a number in a script isn't one in a fix" {
  text = each("", "-", ".", "NaN", "inf", "1,5", "12m", "1e", "1e0001", "1E-0010", "0.1234567891 2")
  expect geometry.parse_script_coordinate(text) is none
  expect parse_fix_coordinate(text) is none
}

test "a coordinate reads back as it was printed" (coordinate: FineCoordinate) {
  expect parse_fix_coordinate(coordinate.text()) == coordinate
}

type Whole = Int where 0 <= it <= 1_000_000_001
type TenDigits = Int where 0 <= it <= 9_999_999_999

test "each way of writing a number gives its exact value" (
  is_negative: Bool,
  whole: Whole,
  high: TenDigits,
  low: TenDigits,
) {
  magnitude = (i128(whole) * 10_000_000_000 + high) * 10_000_000_000 + low
  is_on_map = whole < 1_000_000_000 or (whole == 1_000_000_000 and high == 0 and low == 0)
  units = if is_negative { -magnitude } else { magnitude }
  sign = if is_negative { "-" } else { "" }
  fraction = high.zero_pad(10) + low.zero_pad(10)
  for digits in [
    "{whole}.{fraction}",
    "{whole}.{fraction}".without_trailing_zeros(),
    "00{whole}.{fraction}{"0".repeat(50)}",
    "{magnitude}e-20",
    "0.{whole.zero_pad(10)}{fraction}E+010",
  ] {
    read = parse_fix_coordinate(sign + digits)
    expect read.map(fine => i128(fine.floor.units) * 100_000_000_000 + fine.excess)
      == if is_on_map { some(units) } else { none }
  }
}

test "a digit past the twentieth place is refused, however far past it is" (
  coordinate: Coordinate,
  zeros: u8,
) {
  expect parse_fix_coordinate(coordinate.text() + "0".repeat(11 + Int(zeros)) + each("1", "5", "9"))
    is none
}
