expect share_out(10, [1, 1, 1]) == [3, 3, 4]
expect share_out(9, [0, 2, 0, 1]) == [0, 6, 0, 3]
expect share_out(0, [5, 5]) == [0, 0]
expect share_out(max_int, [max_int - 1, 1]) == [max_int - 1, 1]

test "each share is within a unit of its exact size" (total: u32, first: u16, rest: List<u16>) {
  var weights: List<Length> = [Int(first) + 1]
  for weight in rest { weights.push(weight) }
  whole = weights.sum()
  for at, share in share_out(total, weights) {
    expect (share * whole - Int(total) * weights[at]).abs() < whole
  }
}

expect Scale.to_fit(20, 20) == full_size
expect Scale.to_fit(0, 0) == full_size
expect Scale.to_fit(20, 15).apply(10) == 7
expect Scale.to_fit(max_int, max_int - 1).apply(max_int) == max_int - 1

test "the smaller of two scales is found exactly" {
  nearly_full = Scale.to_fit(max_int, max_int - 1)
  a_little_less = Scale.to_fit(max_int - 1, max_int - 2)
  expect nearly_full.smaller(a_little_less) == a_little_less
  expect a_little_less.smaller(nearly_full) == a_little_less
}
