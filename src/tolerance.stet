// Decides whether two decimal numbers are within a tolerance, on their exact values as written.
// Floats alone would put 1.1 more than 0.1 from 1, and couldn't tell 19-digit integers apart.
import big { Integer }
import json { Json }
import ./short_numbers { Difference, Short }

// This limit and the one on exponents leave room for any 64-bit float, and bound the arithmetic.
pub const max_number_bytes = 400
const max_exponent_digits = 3

const digits = ascii_set("0123456789")
const signs = ascii_set("+-")
const exponent_marks = ascii_set("eEdD")

// These mark an exponent only before a sign, so that an id such as 1d2 isn't a number.
const fortran_marks = ascii_set("dD")

// Accepts such forms as 12, -0.5, +.5, 3., 6.02E+23 and 1.0D+00.
pub fn is_number(text: [u8], point: u8 = '.') -> Bool {
  if text.size > max_number_bytes { return false }
  start = after_sign(text, 0)
  whole_end = text.skip(start, digits)
  has_point = text.get(whole_end) == point
  end = if has_point { text.skip(whole_end + 1, digits) } else { whole_end }
  if end - start == (if has_point { 1 } else { 0 }) { return false }
  mark = text.get(end) else return true
  exponent_start = after_sign(text, end + 1)
  exponent_marks.has(mark)
    and (exponent_start > end + 1 or not fortran_marks.has(mark))
    and text.skip(exponent_start, digits) == text.size
    and 1 <= text.size - exponent_start <= max_exponent_digits
}

fn after_sign(text: [u8], at: Size) -> Size {
  if text.get(at) is some(byte) and signs.has(byte) { at + 1 } else { at }
}

// The value `units` × 10 ^ `exponent`.
pub data Exact { units: Integer, exponent: Int }

// `number` must have passed `is_number`.
pub fn exact(number: [u8]) -> Exact {
  mark = number.find_in(exponent_marks) else number.size
  power = if mark == number.size {
    0
  } else {
    number[mark + 1..].to_int() else panic("not a number")
  }

  (whole, after_point) = number[after_sign(number, 0)..mark].cut('.')
  fraction = after_point else []
  magnitude =
    big.Nat.parse_decimal(concat([whole, fraction]).utf8_lossy()) else panic("not a number")
  units = magnitude.to_integer()
  Exact {
    units: if number.starts_with("-") { units.neg() } else { units },
    exponent: power - fraction.size,
  }
}

// The value `units` × 10 ^ `exponent`, as a count of 10 ^ `unit`.
spec fn scaled(units: Int, exponent: Int, unit: Int) -> Int {
  units * big.power(10, max(exponent - unit, 0))
}

pub fn Exact.in_units_of(self, exponent: Int) -> Integer {
  require exponent <= @exponent
  claim result.value() == scaled(@units.value(), @exponent, exponent)

  @units.mul(Integer.from_int(10).pow(@exponent - exponent))
}

// A number that's too large for a float becomes infinite, which leaves the estimate undecided.
fn rough(number: [u8]) -> F64 {
  number.to_float() else with_usual_mark(number).to_float() else F64.infinity()
}

fn with_usual_mark(number: [u8]) -> List<u8> {
  number.map(byte => if fortran_marks.has(byte) { 'e' } else { byte })
}

// Its two parts are kept in each form that numbers are compared in.
pub type Tolerance {
  absolute: Exact,
  relative: Exact,
  rough_absolute: F64,
  rough_relative: F64,
  short_absolute: Short?,
  short_relative: Short?,
}

// Returns none unless both are numbers, and neither is negative.
pub fn Tolerance.of(absolute: Str, relative: Str) -> Tolerance? {
  if not is_number(absolute) or not is_number(relative) { return none }
  found = Tolerance {
    absolute: exact(absolute),
    relative: exact(relative),
    rough_absolute: rough(absolute),
    rough_relative: rough(relative),
    short_absolute: Short.of(absolute),
    short_relative: Short.of(relative),
  }

  if found.absolute.units.negative or found.relative.units.negative { none } else { found }
}

const zero = json.Number.from_int(0)

// A tolerance as a client writes it. A message has to be a literal, so `Nullable` has this one too.
pub data Declared { absolute: json.Number = zero, relative: json.Number = zero }
  where parse(absolute, relative) is not none,
    "can't be negative, or have an exponent of over three digits"

pub Declared is Json

// A column's tolerance, whose parts may be null as those of a reported gap may. It remembers which
// were null or left out, since the report repeats a description as it was written.
pub data Nullable { absolute: json.Number?? = none, relative: json.Number?? = none }
  where parse(or_zero(absolute), or_zero(relative)) is not none,
    "can't be negative, or have an exponent of over three digits"

fn parse(absolute: json.Number, relative: json.Number) -> Tolerance? {
  Tolerance.of(absolute.source, relative.source)
}

fn or_zero(part: json.Number??) -> json.Number {
  if part is some(some(number)) { number } else { zero }
}

pub fn Nullable.declared(self) -> Declared {
  Declared { absolute: or_zero(@absolute), relative: or_zero(@relative) }
}

pub fn Declared.parsed(self) -> Tolerance {
  parse(@absolute, @relative) else panic("the type's rule has tested it")
}

// Whether |reproduction − original| ≤ absolute + relative × |original|. Both must have passed
// `is_number`.
//
// There are three ways to decide. They never disagree, so their order is only for speed. The
// estimate in floats comes first here, since it's quicker than working out the exact difference.
pub fn Tolerance.allows(self, original: [u8], reproduction: [u8]) -> Bool {
  @estimate(rough(original), rough(reproduction))
    else @quick_answer(Difference.between(original, reproduction))
    else @allows_exactly(exact(original), exact(reproduction))
}

// Gives the same answer as `allows`. A table's cells already have their `difference`, for the
// column's gap, and using that is quicker than parsing them again as floats.
pub fn Tolerance.allows_measured(
  self,
  original: [u8],
  reproduction: [u8],
  difference: Difference?,
) -> Bool {
  @quick_answer(difference)
    else @estimate(rough(original), rough(reproduction))
    else @allows_exactly(exact(original), exact(reproduction))
}

// This is exact, and so settles numbers on the very edge. Returns none if they're too long for it.
fn Tolerance.quick_answer(self, difference: Difference?) -> Bool? {
  (try difference).is_within(try @short_absolute, try @short_relative)
}

// Returns none if rounding could have changed the answer. The margin is about twenty times the most
// that rounding can add up to, and its last term covers numbers that are too small for a float.
fn Tolerance.estimate(self, original: F64, reproduction: F64) -> Bool? {
  gap = (reproduction - original).abs()
  limit = @rough_absolute + @rough_relative * original.abs()

  // With the last term inside, the product is never subnormal, which would be slow to work out.
  margin = 1e-14 * (original.abs() + reproduction.abs() + limit + 1e-286 * (1.0 + @rough_relative))
  if gap + margin < limit { true } else if gap - margin > limit { false } else { none }
}

fn Tolerance.allows_exactly(self, original: Exact, reproduction: Exact) -> Bool {
  // Every term is a whole number of 10 ^ `common`, so nothing is rounded.
  spec share_exponent = @relative.exponent + original.exponent
  spec common =
    min(min(original.exponent, reproduction.exponent), min(@absolute.exponent, share_exponent))
  spec first = scaled(original.units.value(), original.exponent, common)
  spec second = scaled(reproduction.units.value(), reproduction.exponent, common)
  spec limit = scaled(@absolute.units.value(), @absolute.exponent, common)
    + scaled(@relative.units.value() * original.units.value().abs(), share_exponent, common)
  claim result == (first - limit <= second <= first + limit)

  share = Exact {
    units: @relative.units.mul(original.units.abs()),
    exponent: @relative.exponent + original.exponent,
  }

  unit = min(min(original.exponent, reproduction.exponent), min(@absolute.exponent, share.exponent))
  gap = reproduction.in_units_of(unit).sub(original.in_units_of(unit)).abs()
  gap.compare(@absolute.in_units_of(unit).add(share.in_units_of(unit))) <= 0
}
