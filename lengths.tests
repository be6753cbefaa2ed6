expect share_out(10, [1, 1, 1]) == [3, 3, 4]
expect share_out(9, [0, 2, 0, 1]) == [0, 6, 0, 3]
expect share_out(0, [5, 5]) == [0, 0]
expect share_out(max_int, [max_int - 1, 1]) == [max_int - 1, 1]

test "each share is within a unit of its exact size" (total: u32, first: u16, rest: List<u16>) {
  var weights: List<Length> = [Int(first) + 1]
  for weight in rest { weights.push(weight) }
  whole = weights.sum()
  for at, share in share_out(total, weights) {
    expect (share * whole - Int(total) * weights[at]).abs() < whole
  }
}
