// Reads a fix's coordinate, which is spelled as a script's is but can have 20 decimal places.
import decimal
import ./geometry { Coordinate, FineCoordinate, Number, fine_steps, map_limit }

pub const fix_coordinate_rule =
  "a number from -{map_limit} to {map_limit}, with at most 20 decimal places"

const places = 20

// The map's limit, in 10^-20ths.
const max_units = i128(Number(map_limit).units) * fine_steps

// The number of 10^-20ths that's written, if it's a whole number of them.
pub spec fn written_units(text: Str) -> Int? {
  if Number.read(text) is some(number) { return number.units * fine_steps }
  written = try decimal.split(text)
  (digits, power) = written.significant()
  if has_long_exponent(text) or power < -places { return none }
  magnitude = value_of_digits(digits, 10) * pow10(power + places)
  if written.is_negative { -magnitude } else { magnitude }
}

pub inline fn parse_fix_coordinate(text: Str) -> FineCoordinate? {
  claim if result is some(coordinate) { written_units(text) == coordinate.units() }
  claim if written_units(text) is some(units) and -max_units <= units <= max_units {
    result is not none
  }

  // A number that a script could have means the same here.
  claim if geometry.parse_script_coordinate(text) is some(same) {
    result == FineCoordinate.at(same)
  }

  if Number.read(text) is some(number) { return FineCoordinate.at(try Coordinate.of(number)) }
  parse_long_coordinate(text)
}

fn parse_long_coordinate(text: Str) -> FineCoordinate? {
  written = try decimal.split(text)
  (digits, power) = written.significant()
  if has_long_exponent(text) or power < -places { return none }
  magnitude = try followed_by_zeros(digits, power + places)
  units = if written.is_negative { -magnitude } else { magnitude }
  FineCoordinate {
    floor: Number.units(Int(units.floor_div(fine_steps))),
    excess: Int(units.floor_mod(fine_steps)),
  }
}

// `Number.read` refuses an exponent of more than three digits, and `decimal.split` doesn't.
fn has_long_exponent(text: Str) -> Bool {
  at = text.find_in(exponent_marks) else return false
  text.bytes[at..].count(c => c.is_digit()) > 3
}

const exponent_marks = ascii_set("eE")

// Returns none if the number is off the map.
fn followed_by_zeros(digits: [u8], zeros: Size) -> i128? {
  spec exact = value_of_digits(digits, 10) * pow10(zeros)
  claim if exact <= max_units { result == exact } else { result is none }

  var value: i128 = 0
  for at, digit in digits {
    invariant value == value_of_digits(digits[..at], 10) and value <= max_units

    value = value * 10 + (digit.to_digit(10) else panic("decimal.split only gives digits"))
    if value > max_units {
      proof valued_on(digits, 10, at + 1)
      return none
    }
  }

  for added in 0..zeros {
    invariant value * pow10(zeros - added) == exact and 0 <= value <= max_units

    value *= 10
    if value > max_units { return none }
  }

  value
}
