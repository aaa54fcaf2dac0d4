import random
import ./samples
import ./tolerance { Tolerance }

fn gap_of(pairs: [(Text, Text)]) -> Gap {
  var gauge = Gauge()
  for (original, reproduction) in pairs { gauge.measure(original, reproduction) }
  gauge.gap()
}

fn gap_between(original: Str, reproduction: Str) -> Text {
  gap = gap_of([(copy original, copy reproduction)])
  "{gap.absolute?.source else "null"} {gap.relative?.source else "null"}"
}

test gap_between {
  "1.0", "1D+00"                         => "0 0"
  "0", "-0.0"                            => "0 0"
  "0.3", "0.4"                           => "0.1 0.334"
  "-4", "4"                              => "8 2"
  "0", "0.001"                           => "0.001 null"
  "5", "0"                               => "5 1"
  "1e-20", "1e-14"                       => "1e-14 1e6"
  "1", "1000"                            => "999 999"
  "1", "1000.000000000000000000000001"   => "1000 1000"
  "9007199254740992", "9007199254740993" => "1 1.12e-16"

  // An exponent of four digits would be refused as a tolerance.
  "9e999", "-9e999"                      => "18e999 2"
  "1e-999", "1.0123e-999"                => "0.0123e-999 0.0123"
  "1e-999", "1e999"                      => "1e999 null"
}

test "the absolute and relative gaps may come from different pairs" {
  gap = gap_of([("3", "4"), ("700", "702"), ("7", "7.1")])
  expect json.encode(gap) == `{"absolute":2,"relative":0.334}`
  expect json.encode(gap_of([("0", "1"), ("1", "3")])) == `{"absolute":2,"relative":null}`
}

test "the largest and smallest gaps are those that a tolerance can spell" {
  largest = "999{"0".repeat(393)}e999"
  expect gap_between("0", largest) == "{largest} null"
  expect gap_between("-1", largest) == "null null"
  expect gap_between("0", ".{"0".repeat(393)}1e-999") == "0.{"0".repeat(392)}1e-999 null"
}

fn covers(absolute: Str, relative: Str, pairs: [(Text, Text)]) -> Bool {
  allowed = Tolerance.of(absolute, relative) else panic("a gap is a tolerance")
  pairs.all(pair => allowed.allows(pair.0, pair.1))
}

// Returns the next number down that has three significant digits.
fn just_below(number: Str) -> Text {
  value = exact(number)
  var digits = value.units.to_int() else panic("a gap is short"), exponent = value.exponent
  while digits % 10 == 0 { (digits, exponent) = (digits / 10, exponent + 1) }
  expect digits <= 999
  while digits <= 100 { (digits, exponent) = (digits * 10, exponent - 1) }
  "{digits - 1}e{exponent}"
}

test "a gap covers every pair, and no smaller number of three digits does" (seed: u64) {
  var rng = random.new(seed)
  for _ in 0..20 {
    pairs = List.filled_by(1 + rng.below(4), _ => samples.any_numbers(edit rng))
    gap = gap_of(pairs)
    absolute = gap.absolute?.source else panic("these are far from the largest numbers")
    expect covers(absolute, "0", pairs)
    expect absolute == "0" or not covers(just_below(absolute), "0", pairs)

    if gap.relative?.source is some(relative) {
      expect covers("0", relative, pairs)
      expect relative == "0" or not covers("0", just_below(relative), pairs)
    } else {
      expect not covers("0", "1e999", pairs)
    }
  }
}

test "a pair is passed over only if measuring it would change nothing" (seed: u64) {
  var rng = random.new(seed)
  for _ in 0..20 {
    var gauge = Gauge()
    for _ in 0..5 {
      (original, reproduction) = samples.any_numbers(edit rng)
      before = gauge
      gauge.measure(original, reproduction)
      if Difference.between(original, reproduction) is some(it) and before.covers(it) {
        expect gauge == before
      }
    }
  }
}

test "a pair that's exactly on the gap needn't be measured again" {
  var gauge = Gauge()
  gauge.measure("1.000", "1.001")
  expect Difference.between("1", "0.999").map(it => gauge.covers(it)) == true
}
