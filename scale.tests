const highest = Int.max_value()

expect Factor.to_fit(20, 20) == one
expect Factor.to_fit(0, 0) == one

test "the smaller of two factors is found exactly" {
  nearly_one = Factor.to_fit(highest, highest - 1)
  a_little_less = Factor.to_fit(highest - 1, highest - 2)
  expect nearly_one.smaller(a_little_less) == a_little_less
  expect a_little_less.smaller(nearly_one) == a_little_less
}

test "a length is rounded down" {
  keeps_a_unit = each(true, false)
  expect Scale { factor: Factor.to_fit(20, 15), keeps_a_unit }.apply(10) == 7
  expect Scale { factor: Factor.to_fit(highest, highest - 1), keeps_a_unit }.apply(highest)
    == highest - 1
}

test "a scale that keeps a unit stops at 1, but leaves 0 alone" {
  factor = Factor.to_fit(20, 15)
  expect Scale { factor, keeps_a_unit: false }.apply(1) == 0
  expect Scale { factor, keeps_a_unit: true }.apply(1) == 1
  expect Scale { factor, keeps_a_unit: true }.apply(0) == 0
}
