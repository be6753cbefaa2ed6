// How a user marks up artwork, and the checked form of that markup.

import ./lengths { Length }

// A column or a row of the artwork, with its width or height there.
pub type Band =
  // Keeps its length, as a corner does.
  | fixed(Int)
  // Is drawn once, at whatever length it's given.
  | stretch(Int)

pub fn Band.length(self) -> Int {
  match self {
    :fixed(length) | :stretch(length) => length
  }
}

pub table Kind | is_flexible: Bool {
  fixed        | false
  stretch      | true
}

pub fn kind_of(band: Band) -> Kind {
  match band {
    :fixed(_) => :fixed
    :stretch(_) => :stretch
  }
}

// A band that has been checked, and located in the artwork. `band` is its index in the user's list.
pub data Slice { band: Size, kind: Kind, start: Int, length: Length }
  where length >= 1 or kind is :fixed
