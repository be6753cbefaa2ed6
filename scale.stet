// How lengths shrink in a frame that's below its minimum size.

import ./lengths { Length, Positive, portion }

// An exact fraction from 0 to 1. A frame's two axes share one.
pub data Factor { numerator: Length, denominator: Positive } where numerator <= denominator

const one = Factor { numerator: 1, denominator: 1 }

// The largest factor at which something that needs `needed` fits into `room`.
pub fn Factor.to_fit(needed: Length, room: Length) -> Factor {
  if needed <= room { one } else { Factor { numerator: room, denominator: needed } }
}

pub fn Factor.smaller(self, other: Factor) -> Factor {
  is_smaller = i128(@numerator) * other.denominator <= i128(other.numerator) * @denominator
  if is_smaller { self } else { other }
}

pub spec fn Factor.is_one(self) -> Bool { @numerator == @denominator }

// How one axis shrinks: by the frame's factor, and with its own rounding.
pub data Scale {
  factor: Factor,
  // Whether a length stops at one unit, where rounding down would leave nothing of it.
  keeps_a_unit: Bool,
}

pub const full_size = Scale { factor: one, keeps_a_unit: true }

// Multiplies a length by the factor and rounds it down, but not to 0 if the scale keeps a unit.
// Each length is rounded by itself, so that equal corners are still equal after they shrink.
pub fn Scale.apply(self, length: Length) -> Length {
  claim result == @shrunk(length)

  rounded = portion(length, @factor.numerator, @factor.denominator)
  if @keeps_a_unit and rounded == 0 { min(length, 1) } else { rounded }
}

// What a length becomes, in the exact arithmetic that claims use.
pub spec fn Scale.shrunk(self, length: Int) -> Int {
  opaque

  claim if length >= 0 { 0 <= result <= length }
  claim if @factor.is_one() { result == length }

  rounded = length * @factor.numerator / @factor.denominator
  if @keeps_a_unit and length >= 1 { max(rounded, 1) } else { rounded }
}

// Whether lengths that add up to `needed` are sure to fit into `room` once each has shrunk. Those
// that keep a unit may not shrink at all.
pub spec fn Scale.fits(self, needed: Int, room: Int) -> Bool {
  if @keeps_a_unit { return needed <= room }
  needed * @factor.numerator <= room * @factor.denominator
}
