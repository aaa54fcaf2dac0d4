// Exact arithmetic on numbers that fit in 128 bits, as nearly all in a file do. It's many times
// quicker than big integers, and settles the ties that floats can't. It gives none on an overflow.

import big

// The value `units` × 10 ^ `exponent`.
pub data Short { units: i128, exponent: Int }

// The value as a count of 10 ^ `unit`, which it has to be a whole number of.
spec fn Short.count_of(self, unit: Int) -> Int { @units * big.power(10, @exponent - unit) }

const max_digits = 37

// These are all that fit.
const powers_of_ten = List.filled_by(39, power => ten_to_the(power))

fn ten_to_the(power: Size) -> i128 {
  claim result == big.power(10, power)

  if power == 0 { 1 } else { 10 * ten_to_the(power - 1) }
}

// `number` must have passed `is_number`.
pub fn Short.of(number: [u8]) -> Short? {
  var units: i128 = 0, exponent = 0, is_fraction = false
  for at, byte in number {
    if byte.is_digit() {
      if units >= powers_of_ten[max_digits - 1] { return none }
      units = units * 10 + i128(byte - '0')
      exponent -= Int(is_fraction)
    } else if byte == '.' {
      is_fraction = true
    } else if at > 0 {
      exponent += number[at + 1..].to_int() else panic("not a number")
      break
    }
  }

  Short { units: if number.starts_with("-") { -units } else { units }, exponent }
}

fn Short.in_units_of(self, exponent: Int) -> i128? {
  require exponent <= @exponent or @units == 0
  claim if result is some(units) { units == @count_of(exponent) }
  claim if result is none { @count_of(exponent).abs() > i128.max_value() }

  if @exponent == exponent or @units == 0 { return @units }
  power = powers_of_ten.get(@exponent - exponent) else {
    proof big.exponents_add(10, 39, @exponent - exponent - 39)
    prove big.power(10, 39) > i128.max_value() by { unfold big.power(10, 39) 40 }
    prove big.power(10, @exponent - exponent) > i128.max_value()
    return none
  }

  prove power == big.power(10, @exponent - exponent)
  @units.checked_mul(power)
}

proof fn in_finer_units(number: Short, exponent: Int, unit: Int) {
  require exponent <= number.exponent or number.units == 0
  claim if unit <= exponent {
    number.count_of(unit) == number.count_of(exponent) * big.power(10, exponent - unit)
  }
}

// A zero's exponent doesn't count, or it would put other numbers out of reach.
fn common_unit(first: Short, second: Short) -> Int {
  if first.units == 0 { return second.exponent }
  if second.units == 0 { first.exponent } else { min(first.exponent, second.exponent) }
}

fn Short.plus(self, other: Short) -> Short? {
  spec finest = min(@exponent, other.exponent)
  claim if result is some(sum) { sum.exponent >= finest }
  claim every unit: Int {
    if unit <= finest and result is some(sum) {
      sum.count_of(unit) == @count_of(unit) + other.count_of(unit)
    }
  } by {
    in_finer_units(self, common_unit(self, other), unit)
    in_finer_units(other, common_unit(self, other), unit)
  }

  exponent = common_unit(self, other)
  Short {
    units: try (try @in_units_of(exponent)).checked_add(try other.in_units_of(exponent)),
    exponent,
  }
}

fn Short.times(self, other: Short) -> Short? {
  Short { units: try @units.checked_mul(other.units), exponent: @exponent + other.exponent }
}

// One that overflows is the larger.
fn Short.is_at_most(self, other: Short) -> Bool {
  require @units >= 0, other.units >= 0
  claim every unit: Int {
    if unit <= min(@exponent, other.exponent) {
      result == (@count_of(unit) <= other.count_of(unit))
    }
  } by {
    in_finer_units(self, common_unit(self, other), unit)
    in_finer_units(other, common_unit(self, other), unit)
  }

  exponent = common_unit(self, other)
  (@in_units_of(exponent) else return false) <= (other.in_units_of(exponent) else return true)
}

// |reproduction − original|, and |original|.
pub type Difference { distance: Short, base: Short }

// Both must have passed `is_number`.
pub fn Difference.between(original: [u8], reproduction: [u8]) -> Difference? {
  Difference.of(try Short.of(original), try Short.of(reproduction))
}

fn Difference.of(original: Short, reproduction: Short) -> Difference? {
  claim if result is some(found) {
    found.base.units == original.units.abs() and found.base.exponent == original.exponent
  }

  claim every unit: Int {
    if unit <= min(original.exponent, reproduction.exponent) and result is some(found) {
      found.distance.count_of(unit) == (reproduction.count_of(unit) - original.count_of(unit)).abs()
    }
  }

  change = try reproduction.plus(Short { ..original, units: -original.units })
  Difference {
    distance: Short { ..change, units: change.units.abs() },
    base: Short { ..original, units: original.units.abs() },
  }
}

// Neither part of the tolerance can be negative.
pub fn Difference.is_within(self, absolute: Short, relative: Short) -> Bool? {
  spec share_exponent = relative.exponent + @base.exponent
  claim every unit: Int {
    if unit <= min(@distance.exponent, min(absolute.exponent, share_exponent))
        and result is some(answer) {
      answer
        == (@distance.count_of(unit)
          <= absolute.count_of(unit)
            + relative.units * @base.units * big.power(10, share_exponent - unit))
    }
  }

  share = try relative.times(@base)
  if absolute.plus(share) is some(limit) { return @distance.is_at_most(limit) }

  // The sum overflows if one part is tiny, such as 1e-300, so take the other off the distance.
  (smaller, larger) = if share.is_at_most(absolute) { (share, absolute) } else { (absolute, share) }
  if @distance.is_at_most(larger) { return true }
  (try @distance.plus(Short { ..larger, units: -larger.units })).is_at_most(smaller)
}

pub const zero = Short { units: 0, exponent: 0 }
