// How a user marks up artwork, and the checked form of that markup.

import ./lengths { Length }

// A column or a row of the artwork, with its width or height there.
pub type Band =
  // Keeps its length, as a corner does.
  | fixed(Int)
  // Is drawn once, at whatever length it's given.
  | stretch(Int)
  // Is one motif, which repeats at its own length. The last copy is cut off where the band ends.
  | repeat(Int)
  // Is one motif, which repeats a whole number of times. If it has to, it's scaled to fill the
  // band.
  | whole_repeats(Int)
  // Is fixed, and has a name.
  | ornament(Ornament)

pub data Ornament {
  // No two of a frame's ornaments may have the same name.
  name: Text,
  length: Int,
  // One column and one row may be centered. Any other ornament goes where its neighbors put it.
  is_centered: Bool = true,
  presence: Presence = :required,
}

// When an ornament is dropped. If an axis hasn't room for all of its optional ornaments, those with
// the highest `dropped_below` go first, and those with the same one go together, so that a matching
// pair is never split.
pub type Presence =
  // Never. It shrinks along with the corners.
  | required
  // When the corners would have to shrink to make room for it. This is `dropped_below(0)`.
  | optional
  // Then too, and whenever the frame is narrower than this, or for a row, shorter.
  | dropped_below(Int)

pub fn Band.length(self) -> Int {
  match self {
    :fixed(length) | :stretch(length) | :repeat(length) | :whole_repeats(length) => length
    :ornament(ornament) => ornament.length
  }
}

pub table Kind  | is_flexible: Bool {
  fixed         | false
  centered      | false
  stretch       | true
  repeat        | true
  whole_repeats | true
}

pub fn kind_of(band: Band) -> Kind {
  match band {
    :fixed(_) => :fixed
    :stretch(_) => :stretch
    :repeat(_) => :repeat
    :whole_repeats(_) => :whole_repeats
    :ornament(ornament) => if ornament.is_centered { :centered } else { :fixed }
  }
}

// Returns none for a band that's never dropped.
pub fn threshold_of(band: Band) -> Int? {
  :ornament(ornament) = band else return none
  match ornament.presence {
    :required => none
    :optional => 0
    :dropped_below(length) => length
  }
}

// A band that has been checked, and located in the artwork. `band` is its index in the user's list.
pub data Slice { band: Size, kind: Kind, start: Int, length: Length, threshold: Int? }
  where length >= 1 or not kind.is_flexible

// Whether this is a true account of one of the user's bands, in artwork that begins at `origin`.
pub spec fn Slice.describes(self, bands: [Band], origin: Int) -> Bool {
  if @band >= bands.size { return false }
  marked = bands[@band]
  @start == origin + bands[..@band].sum(band => band.length())
    and @length == marked.length()
    and (@kind is :repeat) == (marked is :repeat(_))
    and (@kind is :centered) == (marked is :ornament(ornament) and ornament.is_centered)
    and @kind.is_flexible == (marked is not :fixed(_) | :ornament(_))
}
