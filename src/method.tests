test "a count that's one below a power of two has a whole logarithm" {
  for power in 0..=53 { expect log2_of_one_plus(F64((1 << power) - 1)) == F64(power) }
  expect log2_of_one_plus(-0.0).bits() == 0
}

// The expected values were worked out to 400 digits by Python's decimal module.
test "a logarithm keeps its digits, however small or large the value is" {
  (value, expected) = each(
    (1e-200, 1.4426950408889635e-200),
    (1e-10, 1.4426950408168288e-10),
    (0.1, 0.1375035237499349),
    (0.999, 0.9992784720825406),
    (2.5, 1.8073549220576042),
    (1000.0, 9.967226258835993),
    (1e100, 332.19280948873626),
  )
  expect log2_of_one_plus(value).is_near(expected, 4e-16 * expected)
}

test "the logarithm doesn't step back where its two formulas meet" {
  expect log2_of_one_plus(1.0.nextafter(0.0)) <= 1.0 <= log2_of_one_plus(1.0.nextafter(2.0))
}

test "a row's unscaled values are its own, or their logarithms" {
  expect Method {}.unscaled([3.0, -1.0]) == [3.0, -1.0]
  expect Method { log2: true }.unscaled([3.0, 0.0, 15.0]) == [2.0, 0.0, 4.0]
}
