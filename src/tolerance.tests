import random
import ./samples

test "what counts as a number" {
  expect is_number(each("0", "12", "-0.5", "+.5", "3.", "007", "6.02E+23", "1e-005", "1.e3"))
  expect not is_number(each("", "-", ".", "-.", "e5", "1e", "1e+", "1e1000", "1.2.3", "--1", "1x"))
  expect not is_number(each("nan", "inf", "0x10", "1_000", "2027-01-08", " 1", "1e1.5"))
  expect is_number(each("1.0D+00", "1d-5", "-.5D+100", "1.d+1"))
  expect not is_number(
    each("1d2", "1D2", "1d", "1d+", "d+1", "1d+1000", "1d+1e1", "1e1d+1", "1d+-1")
  )
  expect is_number("9".repeat(400)) and not is_number("9".repeat(401))
}

fn allowed(absolute: Str, relative: Str, original: Str, reproduction: Str) -> Bool? {
  if not is_number(original) or not is_number(reproduction) { return none }
  tolerance = try Tolerance.of(absolute, relative)
  answer = tolerance.allows(original, reproduction)
  difference = Difference.between(original, reproduction)
  expect tolerance.allows_measured(original, reproduction, difference) == answer
  answer
}

test allowed {
  "0.1", "0", "1", "1.1"                           => true
  "0.1", "0", "1", "0.9"                           => true
  "0.1", "0", "1", "1.10000000000000000000000001"  => false
  "0.1", "0", "-0.05", "+.05"                      => true
  "0.1", "0", "-1", "1"                            => false

  // With no allowance, only a number's spelling may differ.
  "0", "0", "1500", "1.5e3"                        => true
  "0", "0", "1.5D+03", "15000d-1"                  => true
  "0", "0", "-0.0", "0"                            => true
  "0", "0", "9007199254740993", "9007199254740992" => false

  // The relative part is a share of the original, and is added to the absolute part.
  "0", "0.5", "-2", "-1"                           => true
  "0", "0.5", "1", "2"                             => false
  "0", "1e9", "0", "1e-9"                          => false
  "1", "0.1", "10", "12"                           => true
  "1", "0.1", "10", "12.001"                       => false

  // The edges are exact, even beside zero or a tiny allowance.
  "1e-300", "1e-9", "0", "1e-301"                  => true
  "1e-300", "1e-9", "0", "2e-300"                  => false
  "0", "1e-9", "0", "1e-400"                       => false
  "0.01", "0", "1.00", "1.01"                      => true
  "0.01", "0", "1.00", "1.0100000000000000001"     => false

  // These are out of a float's range.
  "0", "0", "1e-999", "2e-999"                     => false
  "0", "1e-3", "1e999", "1.001e999"                => true
  "0", "1e-3", "1e999", "-1e999"                   => false
  "0", "1e308", "1e-330", "1e-23"                  => true
  "1e-324", "0", "2.4e-324", "2.6e-324"            => true
  "3e-324", "0", "-2e-324", "2e-324"               => false
  "1e999", "1e999", "0", "1e308"                   => true

  "-1e-999", "0", "1", "1"                         => none
  "0", "-1", "1", "1"                              => none
  "x", "0", "1", "1"                               => none
}

type Small = Int where -1_000_000_000 <= it <= 1_000_000_000
type Allowance = Int where 0 <= it <= 1_000_000
type Nudge = Int where -2 <= it <= 2
type Scale = Int where -900 <= it <= 900

test "whole numbers agree with plain arithmetic near the limit, at any scale" (
  original: Small,
  absolute: Allowance,
  percent: Allowance,
  nudge: Nudge,
  is_below: Bool,
  scale: Scale,
) {
  // These are in hundredths.
  limit = 100 * absolute + percent * original.abs()
  gap = limit + nudge
  reproduction = 100 * original + if is_below { -gap } else { gap }

  answer = allowed(
    "{absolute}e{scale}",
    "{percent}e-2",
    "{original}e{scale}",
    "{reproduction}e{scale - 2}",
  )
  expect answer == (gap.abs() <= limit)
}

test "a number with a D exponent gets the quick estimate too" {
  expect rough("1.5D+03") == 1500.0 and rough("-25d-2") == -0.25
}

test "an estimate never contradicts the exact answer" (units: [Int; 4], scales: [Scale; 4]) {
  texts = List.filled_by(4, i => "{units[i]}e{scales[i] / 2}")
  tolerance = Tolerance.of(texts[0].trim_prefix("-"), texts[1].trim_prefix("-"))
    else panic("these are numbers")
  expect tolerance.allows(texts[2], texts[3])
    == tolerance.allows_exactly(exact(texts[2]), exact(texts[3]))
}

test "nor does a quick answer" (seed: u64) {
  var rng = random.new(seed), answered = 0
  for _ in 0..200 {
    (original, reproduction) = samples.any_numbers(edit rng)
    parts = List.filled_by(2, _ => {
      "{rng.below(2) * rng.below(1_000)}e{if rng.below(8) == 0 { -300 } else { rng.below(30) - 25 }}"
    })

    tolerance = Tolerance.of(parts[0], parts[1]) else panic("these are numbers")
    answer = tolerance.quick_answer(Difference.between(original, reproduction)) else continue
    expect tolerance.allows_exactly(exact(original), exact(reproduction)) == answer
    expect tolerance.allows(original, reproduction) == answer
    answered += 1
  }

  expect answered > 0
}
