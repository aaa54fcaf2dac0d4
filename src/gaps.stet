// Measures how far apart a column's numbers are, in a form that can be declared as its tolerance.
//
// Rounding up keeps numbers in order, so only the rounded gap has to be kept from pair to pair.
import big { Integer }
import json { Json }
import ./short_numbers { Difference, Short, zero }
import ./tolerance { exact, is_number }

// A gap as it's reported. A part is none if no tolerance could cover it.
pub data Gap { absolute: json.Number?, relative: json.Number? }
pub Gap is Json { writes_null = true }

// The value `digits` × 10 ^ `exponent`, which is 0 or has three digits.
data Rounded { digits: Int = 0, exponent: Int = 0 }

// The largest differences so far. `relative` is none once a number has moved away from 0.
pub type Gauge { absolute: Rounded = Rounded {}, relative: Rounded? = Rounded {} }

pub fn Gauge.new() -> Gauge { Gauge {} }

// Both must have passed `is_number`.
pub fn Gauge.measure(edit self, original: [u8], reproduction: [u8]) {
  (first, second) = (exact(original), exact(reproduction))
  unit = min(first.exponent, second.exponent)
  base = first.in_units_of(unit)
  distance = second.in_units_of(unit).sub(base).abs()
  if distance.is_zero() { return }

  @absolute.raise_to(rounded_up(distance, Integer.from_int(1), unit))
  if base.is_zero() { @relative = none }
  if edit @relative is some(widest) { widest.raise_to(rounded_up(distance, base.abs(), 0)) }
}

// Returns true only if measuring this difference would change nothing.
pub fn Gauge.covers(self, difference: Difference) -> Bool {
  difference.is_within(@absolute.short(), zero) == true
    and (@relative is none
      or (@relative is some(widest) and difference.is_within(zero, widest.short()) == true))
}

fn Rounded.short(self) -> Short { Short { units: @digits, exponent: @exponent } }

pub fn Gauge.gap(self) -> Gap {
  Gap { absolute: @absolute.spelled(), relative: @relative?.spelled() }
}

// `other` can't be 0.
fn Rounded.raise_to(edit self, other: Rounded) {
  if @digits == 0 or (other.exponent, other.digits) > (@exponent, @digits) { self = other }
}

// Whether it's at least `dividend` / `divisor` × 10 ^ `exponent`.
spec fn Rounded.is_at_least(self, dividend: Int, divisor: Int, exponent: Int) -> Bool {
  @digits * divisor * big.power(10, @exponent - exponent)
    >= dividend * big.power(10, exponent - @exponent)
}

// Rounds `dividend` / `divisor` × 10 ^ `exponent`.
fn rounded_up(dividend: Integer, divisor: Integer, exponent: Int) -> Rounded {
  require dividend.sign() > 0, divisor.sign() > 0
  claim result.is_at_least(dividend.value(), divisor.value(), exponent)

  // A bit is worth 0.30103 of a digit, so this leaves a quotient of four to six digits.
  bits = dividend.magnitude.bit_length() - divisor.magnitude.bit_length()
  shift = (bits * 30_103).floor_div(100_000) - 4
  quotient = dividend.mul(ten_to_the(max(-shift, 0)))
    .div_rounded(divisor.mul(ten_to_the(max(shift, 0))), :ceiling)
  var found = Rounded {
    digits: quotient?.to_int() else panic("the quotient is small"),
    exponent: exponent + shift,
  }

  while found.digits > 999 {
    invariant found.is_at_least(dividend.value(), divisor.value(), exponent)

    proof dropping_a_digit(found, dividend.value(), divisor.value(), exponent)
    found.drop_digit()
  }

  found
}

proof fn dropping_a_digit(number: Rounded, dividend: Int, divisor: Int, exponent: Int) {
  require divisor > 0, number.is_at_least(dividend, divisor, exponent)

  spec shift = number.exponent + 1 - exponent
  claim number.digits.ceil_div(10) * divisor * big.power(10, shift)
    >= dividend * big.power(10, -shift)
}

fn ten_to_the(power: Size) -> Integer { Integer.from_int(10).pow(power) }

fn Rounded.drop_digit(edit self) {
  @digits = @digits.ceil_div(10)
  @exponent += 1
}

// A tolerance has no larger exponent, and no finer digit, since it's limited as any number is.
const max_exponent = 999
const finest_exponent = -max_exponent - (tolerance.max_number_bytes - "0.e-999".size)

// Returns none if it's too large to be a tolerance.
fn Rounded.spelled(self) -> json.Number? {
  if @digits == 0 { return json.Number.from_int(0) }
  var short = self
  while short.exponent < finest_exponent or short.digits % 10 == 0 { short.drop_digit() }

  digits = "{short.digits}"
  leading = short.exponent + digits.size - 1
  power = if -4 <= leading < 6 { 0 } else { leading.clamp(-max_exponent, max_exponent) }
  text = positional(digits, short.exponent - power) + if power == 0 { "" } else { "e{power}" }
  if is_number(text) { json.Number.of(text) else panic("it's spelled as JSON") } else { none }
}

// Writes `digits` × 10 ^ `exponent` without an exponent.
fn positional(digits: Str, exponent: Int) -> Text {
  if exponent >= 0 { return digits + "0".repeat(exponent) }
  padded = digits.pad_start(1 - exponent, '0')
  point = padded.size + exponent
  "{padded[..point]}.{padded[point..]}"
}
