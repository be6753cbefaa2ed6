// How a user marks up artwork, and the checked form of that markup.

import ./lengths { Length }

// A column or a row of the artwork, with its width or height there.
pub type Band =
  // Keeps its length, as a corner does.
  | fixed(Int)
  // Is drawn once, at whatever length it's given.
  | stretch(Int)
  // Is one motif, which repeats at its own length. The last copy is cut off where the band ends.
  | repeat(Int)
  // Is one motif, which repeats a whole number of times. If it has to, it's scaled to fill the
  // band.
  | whole_repeats(Int)
  // Is fixed, and has a name.
  | ornament(Ornament)

pub data Ornament {
  // No two of a frame's ornaments may have the same name.
  name: Text,
  length: Int,
  // One column and one row may be centered. Any other ornament goes where its neighbors put it.
  is_centered: Bool = true,
  presence: Presence = :required,
}

// When an ornament is dropped. If an axis hasn't room for all of its optional ornaments, those with
// the highest `dropped_below` go first, and those with the same one go together, so that a matching
// pair is never split.
pub type Presence =
  // Never. It shrinks along with the corners.
  | required
  // When the corners would have to shrink to make room for it. This is `dropped_below(0)`.
  | optional
  // Then too, and whenever the frame is narrower than this, or for a row, shorter.
  | dropped_below(Int)

pub fn Band.length(self) -> Int {
  // The other claims and the model all measure bands with this, so they'd share a slip in it.
  claim if self is :ornament(ornament) {
    result == ornament.length
  } else {
    self is :fixed(length) | :stretch(length) | :repeat(length) | :whole_repeats(length)
      and result == length
  }

  match self {
    :fixed(length) | :stretch(length) | :repeat(length) | :whole_repeats(length) => length
    :ornament(ornament) => ornament.length
  }
}

pub table Kind  | is_flexible: Bool {
  fixed         | false
  centered      | false
  stretch       | true
  repeat        | true
  whole_repeats | true
}

pub fn kind_of(band: Band) -> Kind {
  match band {
    :fixed(_) => :fixed
    :stretch(_) => :stretch
    :repeat(_) => :repeat
    :whole_repeats(_) => :whole_repeats
    :ornament(ornament) => if ornament.is_centered { :centered } else { :fixed }
  }
}

// Returns none for a band that's never dropped.
pub fn threshold_of(band: Band) -> Int? {
  :ornament(ornament) = band else return none
  match ornament.presence {
    :required => none
    :optional => 0
    :dropped_below(length) => length
  }
}

// A band that has been checked, and located in the artwork. `band` is its index in the user's list.
pub data Slice { band: Size, kind: Kind, start: Int, length: Length, threshold: Int? }
  where length >= 1 or not kind.is_flexible

// Whether this is a true account of one of the user's bands, in artwork that begins at `origin`.
pub spec fn Slice.describes(self, bands: [Band], origin: Int) -> Bool {
  if @band >= bands.size { return false }
  marked = bands[@band]
  @start == origin + bands[..@band].sum(band => band.length())
    and @length == marked.length()
    and (@kind is :repeat) == (marked is :repeat(_))
    and (@kind is :centered) == marked.is_centered()
    and @kind.is_flexible == not marked.is_fixed()
    and @threshold == marked.drops_below()
}

// Whether there's one true slice for each band, in the same order.
pub spec fn describe_all(slices: [Slice], bands: [Band], origin: Int) -> Bool {
  slices.size == bands.size
    and every at, slice in slices { slice.band == at and slice.describes(bands, origin) }
}

pub spec fn total_length(slices: [Slice]) -> Int { slices.sum(slice => slice.length) }

pub spec fn has_flexible_slice(slices: [Slice]) -> Bool {
  any slice in slices { slice.kind.is_flexible }
}

pub spec fn has_flexible_slice_within(slices: [Slice], from: Int, to: Int) -> Bool {
  any at, slice in slices { from <= at < to and slice.kind.is_flexible }
}

pub spec fn Band.is_fixed(self) -> Bool { self is :fixed(_) | :ornament(_) }

pub spec fn Band.is_centered(self) -> Bool { self is :ornament(ornament) and ornament.is_centered }

pub spec fn Band.is_named(self, name: Str) -> Bool {
  self is :ornament(ornament) and ornament.name == name
}

// Returns none unless the band is an ornament that may be dropped.
pub spec fn Band.drops_below(self) -> Int? {
  :ornament(ornament) = self else return none
  if ornament.presence is :dropped_below(length) { return length }
  if ornament.presence is :optional { 0 } else { none }
}

// Whether the band is left once the ornaments above `cutoff` are dropped. A cutoff of none drops
// all the optional ones.
pub spec fn Band.survives(self, cutoff: Int?) -> Bool {
  own = @drops_below() else return true
  cutoff is some(highest) and own <= highest
}

pub spec fn fixed_total(bands: [Band], cutoff: Int?) -> Int {
  bands.sum(band => if band.is_fixed() and band.survives(cutoff) { band.length() } else { 0 })
}

// The room in which the surviving fixed parts fit at full size. Beside a centered ornament, each
// side has to fit into its own half.
pub spec fn room_needed(bands: [Band], cutoff: Int?) -> Int {
  center = bands.find_where(band => band.is_centered() and band.survives(cutoff))
    else return fixed_total(bands, cutoff)

  longer_side = max(fixed_total(bands[..center], cutoff), fixed_total(bands[center + 1..], cutoff))
  2 * longer_side + bands[center].length()
}

// Whether a target of this length shows one of the bands. An optional ornament has to reach its
// threshold, and to fit at full size beside all that's dropped no sooner than it is.
pub spec fn Band.is_shown(self, bands: [Band], length: Int) -> Bool {
  own = @drops_below() else return true
  own <= length and room_needed(bands, own) <= length
}

pub spec fn has_one_center_at_most(bands: [Band]) -> Bool {
  every at, band in bands {
    every other in 0..at { not (band.is_centered() and bands[other].is_centered()) }
  }
}

pub spec fn has_distinct_names(bands: [Band]) -> Bool {
  every at, band in bands {
    every other in 0..at {
      not (band is :ornament(ornament) and bands[other].is_named(ornament.name))
    }
  }
}

// Whether these are acceptable columns or rows, for artwork that begins at `origin`.
pub spec fn is_valid_markup(bands: [Band], origin: Int) -> Bool {
  can_be_located(bands, origin)
    and has_flexible_band(bands)
    and has_one_center_at_most(bands)
    and can_stay_centered(bands)
    and room_needed(bands, Int.max_value()) <= Int.max_value()
}

pub spec fn can_be_located(bands: [Band], origin: Int) -> Bool {
  max(origin, 0) + bands.sum(band => band.length()) <= Int.max_value() and every band in bands {
    band.length() >= if band is :fixed(_) { 0 } else { 1 }
  }
}

pub spec fn has_flexible_band(bands: [Band]) -> Bool {
  any band in bands { not band.is_fixed() }
}

pub spec fn can_stay_centered(bands: [Band]) -> Bool {
  every at, band in bands {
    if band.is_centered() {
      has_flexible_band(bands[..at]) and has_flexible_band(bands[at + 1..])
    }
  }
}

// Whether the bands that are marked in `aimed` may all be aimed at once. Each has to be an ornament
// that isn't centered, with a flexible band between it and whatever could stop it.
pub spec fn can_all_slide(bands: [Band], aimed: [Bool]) -> Bool {
  aimed.size == bands.size and every at in 0..bands.size {
    if aimed[at] { can_slide(bands, aimed, at) }
  }
}

pub spec fn can_slide(bands: [Band], aimed: [Bool], at: Int) -> Bool {
  require 0 <= at < bands.size and aimed.size == bands.size

  bands[at] is :ornament(_)
    and not bands[at].is_centered()
    and has_flexible_band_within(bands, 0, at)
    and has_flexible_band_within(bands, at + 1, bands.size)
    and every other, stop in bands {
      if other != at and (stop.is_centered() or aimed[other]) {
        has_flexible_band_within(bands, min(at, other) + 1, max(at, other))
      }
    }
}

pub spec fn has_flexible_band_within(bands: [Band], from: Int, to: Int) -> Bool {
  any at, band in bands { from <= at < to and not band.is_fixed() }
}
