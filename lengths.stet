// Divides lengths in whole units, without ever losing or gaining a unit to rounding.

pub type Length = Int where it >= 0
pub type Positive = Int where it >= 1

// Use this in a `proved require`. A user's `must not panic` won't rely on one that calls ordinary
// code which it can't take to return, and that includes `Int.max_value()`.
pub const max_int = Int.max_value()

// `length * part / whole`, rounded down. The product may be too large for an Int.
pub fn portion(length: Length, part: Length, whole: Positive) -> Length {
  require part <= whole
  claim result * whole <= length * part < (result + 1) * whole

  length.mul_div(part, whole, :floor) else never
}

// Divides `total` in proportion to the weights. It rounds the boundaries between the shares, and
// not the shares themselves, so they add up to `total` and each is within a unit of its exact size.
pub fn share_out(total: Length, weights: [Length]) -> List<Length> {
  require weights.sum() >= 1
  proved require weights.sum() <= max_int
  claim never panics
  claim result.size == weights.size and result.sum() == total
  claim every at, weight in weights {
    if weight == 0 { result[at] == 0 }
  }

  whole = weights.sum()
  var shares = List<Length>(), weight_so_far = 0, given = 0
  for index, weight in weights {
    // The last boundary is `total`, since by then the weights add up to `whole`.
    invariant weight_so_far == weights[..index].sum()
      and given == shares.sum()
      and given * whole <= total * weight_so_far < (given + 1) * whole

    weight_so_far += weight
    boundary = portion(total, weight_so_far, whole)
    shares.push(boundary - given)
    given = boundary
  }

  shares
}

// 1 if the position is in the interval that begins at `start`, and otherwise 0. To cover that
// interval exactly is to cover each position this many times.
pub spec fn once_within(position: Int, start: Int, length: Int) -> Int {
  if start <= position < start + length { 1 } else { 0 }
}

// Whether the room before an interval and the room after it differ by at most one unit.
pub spec fn is_centered(start: Int, length: Int, outer_start: Int, outer_length: Int) -> Bool {
  room_before = start - outer_start
  room_after = outer_start + outer_length - (start + length)
  room_before <= room_after <= room_before + 1
}
