// Exact arithmetic on numbers that fit in 128 bits, as nearly all in a table do. It's many times
// quicker than big integers, and settles the ties that floats can't. It gives none on an overflow.

// The value `units` × 10 ^ `exponent`.
pub data Short { units: i128, exponent: Int }

const max_digits = 37

// These are all that fit.
const powers_of_ten = List.filled_by(39, power => ten_to_the(power))

fn ten_to_the(power: Size) -> i128 {
  if power == 0 { 1 } else { 10 * ten_to_the(power - 1) }
}

// `number` must have passed `is_number`.
pub fn Short.of(number: [u8]) -> Short? {
  var units: i128 = 0, exponent = 0, is_fraction = false
  for at, byte in number {
    if byte.is_digit() {
      if units >= powers_of_ten[max_digits - 1] { return none }
      units = units * 10 + i128(byte - '0')
      exponent -= Int(is_fraction)
    } else if byte == '.' {
      is_fraction = true
    } else if at > 0 {
      exponent += number[at + 1..].to_int() else panic("not a number")
      break
    }
  }

  Short { units: if number.starts_with("-") { -units } else { units }, exponent }
}

fn Short.in_units_of(self, exponent: Int) -> i128? {
  if @exponent == exponent or @units == 0 { return @units }
  @units.checked_mul(try powers_of_ten.get(@exponent - exponent))
}

// A zero's exponent doesn't count, or it would put other numbers out of reach.
fn common_unit(first: Short, second: Short) -> Int {
  if first.units == 0 { return second.exponent }
  if second.units == 0 { first.exponent } else { min(first.exponent, second.exponent) }
}

fn Short.plus(self, other: Short) -> Short? {
  exponent = common_unit(self, other)
  Short {
    units: try (try @in_units_of(exponent)).checked_add(try other.in_units_of(exponent)),
    exponent,
  }
}

fn Short.times(self, other: Short) -> Short? {
  Short { units: try @units.checked_mul(other.units), exponent: @exponent + other.exponent }
}

// Neither can be negative, so one that overflows is the larger.
fn Short.is_at_most(self, other: Short) -> Bool {
  exponent = common_unit(self, other)
  (@in_units_of(exponent) else return false) <= (other.in_units_of(exponent) else return true)
}

// |reproduction − original|, and |original|.
pub type Difference { distance: Short, base: Short }

// Both must have passed `is_number`.
pub fn Difference.between(original: [u8], reproduction: [u8]) -> Difference? {
  first = try Short.of(original)
  change = try (try Short.of(reproduction)).plus(Short { ..first, units: -first.units })
  Difference {
    distance: Short { ..change, units: change.units.abs() },
    base: Short { ..first, units: first.units.abs() },
  }
}

// Neither part of the tolerance can be negative.
pub fn Difference.is_within(self, absolute: Short, relative: Short) -> Bool? {
  @distance.is_at_most(try absolute.plus(try relative.times(@base)))
}

pub const zero = Short { units: 0, exponent: 0 }
