// How a user marks up artwork, and the checked form of that markup.

import ./lengths { Length }

// A column or a row of the artwork, with its width or height there.
pub type Band =
  // Keeps its length, as a corner does.
  | fixed(Int)
  // Is drawn once, at whatever length it's given.
  | stretch(Int)
  // Is one motif, which repeats at its own length. The last copy is cut off where the band ends.
  | repeat(Int)
  // Is one motif, which repeats a whole number of times. If it has to, it's scaled to fill the
  // band.
  | whole_repeats(Int)

pub fn Band.length(self) -> Int {
  match self {
    :fixed(length) | :stretch(length) | :repeat(length) | :whole_repeats(length) => length
  }
}

pub table Kind  | is_flexible: Bool {
  fixed         | false
  stretch       | true
  repeat        | true
  whole_repeats | true
}

pub fn kind_of(band: Band) -> Kind {
  match band {
    :fixed(_) => :fixed
    :stretch(_) => :stretch
    :repeat(_) => :repeat
    :whole_repeats(_) => :whole_repeats
  }
}

// A band that has been checked, and located in the artwork. `band` is its index in the user's list.
pub data Slice { band: Size, kind: Kind, start: Int, length: Length }
  where length >= 1 or kind is :fixed
