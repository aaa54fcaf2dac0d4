fn quick_answer(absolute: Str, relative: Str, original: Str, reproduction: Str) -> Bool? {
  (try Difference.between(original, reproduction)).is_within(
    try Short.of(absolute),
    try Short.of(relative),
  )
}

test quick_answer {
  "0.001", "0", "5.000", "+5001D-3"                    => true
  "0.001", "0", "5.", "5.0010000000000000000000000001" => false
  "1", "0.1", "-10", "-12"                             => true
  "1", "0.1", "-10", "-7.999"                          => false
  "0", "1e-18", "1.000000000000000000e+300", "1.000000000000000001e+300" => true
  "1e-999", "0", "0e999", ".1e-998"                    => true
  "1e999", "0", "1", "2"                               => true
  "1e-999", "0", "1", "2"                              => false
  "1", "1e-300", "254", "255"                          => true
  "1", "1e-300", "254", "255.0000000000000000001"      => false
  "1e-300", "0.001", "1000", "999"                     => true
  "1e-300", "0.001", "1000", "998.9999999999999999"    => false
  "1", "0", "1e-40", "1"                               => none
}

test "numbers at the edge of 128 bits are compared rightly" {
  expect quick_answer("0", "16", "9".repeat(37), "0") == true
  expect quick_answer("0", "18", "9".repeat(37), "0") is none
  (one, nearly_twice) =
    (Short { units: 1, exponent: 38 }, Short { units: i128.max_value(), exponent: 0 })
  expect one.is_at_most(nearly_twice) and not nearly_twice.is_at_most(one)
}
