// Lemmas that carry facts about an axis's slices over to the bands that the user marked.

part of axis

spec fn is_kept(slice: Slice, cutoff: Int?) -> Bool {
  threshold = slice.threshold else return true
  cutoff is some(highest) and threshold <= highest
}

spec fn kept(slices: [Slice], cutoff: Int?) -> [Slice] {
  slices.filter(slice => is_kept(slice, cutoff))
}

spec fn exact_need(slices: [Slice]) -> Int {
  center = slices.find_where(slice => slice.kind is :centered) else return fixed_sum(slices)
  2 * max(fixed_sum(slices[..center]), fixed_sum(slices[center + 1..])) + slices[center].length
}

proof fn kept_slices_total(slices: [Slice], bands: [Band], cutoff: Int?) {
  require slices.size == bands.size
  require every at, slice in slices {
    slice.length == bands[at].length()
      and slice.kind.is_flexible != bands[at].is_fixed()
      and slice.threshold == bands[at].drops_below()
  }

  claim fixed_sum(kept(slices, cutoff)) == fixed_total(bands, cutoff)

  if slices.size > 0 {
    kept_slices_total(slices[..slices.size - 1], bands[..bands.size - 1], cutoff)
  }
}

proof fn need_around(left: [Slice], middle: Slice, right: [Slice]) {
  spec all = left + [middle] + right

  require middle.kind is :centered, every slice in left { slice.kind is not :centered }

  claim exact_need(all) == 2 * max(fixed_sum(left), fixed_sum(right)) + middle.length
  claim all.find_where(slice => slice.kind is :centered) == left.size
  claim all[..left.size] == left and all[left.size + 1..] == right
}

proof fn kept_around(slices: [Slice], at: Int, cutoff: Int?) {
  require 0 <= at < slices.size, is_kept(slices[at], cutoff)
  claim kept(slices, cutoff)
    == kept(slices[..at], cutoff) + [slices[at]] + kept(slices[at + 1..], cutoff)
}

proof fn kept_slices_need(slices: [Slice], bands: [Band], origin: Int, cutoff: Int?) {
  require describe_all(slices, bands, origin)
  claim exact_need(kept(slices, cutoff)) == room_needed(bands, cutoff)

  if bands.find_where(band => band.is_centered() and band.survives(cutoff)) is some(center) {
    kept_around(slices, center, cutoff)
    need_around(kept(slices[..center], cutoff), slices[center], kept(slices[center + 1..], cutoff))
    kept_slices_total(slices[..center], bands[..center], cutoff)
    kept_slices_total(slices[center + 1..], bands[center + 1..], cutoff)
  } else {
    kept_slices_total(slices, bands, cutoff)
  }
}

spec fn fits(bands: [Band], cutoff: Int, length: Int) -> Bool {
  cutoff <= length and room_needed(bands, cutoff) <= length
}

spec fn are_in_band_order(slices: [Slice]) -> Bool {
  every at, slice in slices {
    every earlier in 0..at { slices[earlier].band < slice.band }
  }
}

proof fn kept_in_order(slices: [Slice], cutoff: Int?) {
  require are_in_band_order(slices)
  claim are_in_band_order(kept(slices, cutoff))
}

proof fn fewer_total_less(bands: [Band], low: Int?, high: Int) {
  require (low else high) <= high, every band in bands { band.length() >= 0 }
  claim 0 <= fixed_total(bands, low) <= fixed_total(bands, high)
}

proof fn fewer_need_less(bands: [Band], low: Int?, high: Int) {
  require (low else high) <= high, has_one_center_at_most(bands)
  require every band in bands { band.length() >= 0 }
  claim 0 <= room_needed(bands, low) <= room_needed(bands, high)

  fewer_total_less(bands, low, high)
  if bands.find_where(band => band.is_centered() and band.survives(high)) is some(center) {
    // Neither side grows. If the center goes too, the sides add up to at most twice the longer one.
    fewer_total_less(bands[..center], low, high)
    fewer_total_less(bands[center + 1..], low, high)
  }
}

// The search only looks at a few thresholds, but what it finds is right for all of them.
proof fn cutoff_decides(axis: Axis, passed: Int, length: Int) {
  spec thresholds = axis.thresholds

  require 0 <= passed <= thresholds.size
  require passed == 0 or fits(axis.bands, thresholds[passed - 1], length)
  require passed == thresholds.size or not fits(axis.bands, thresholds[passed], length)

  claim every at, slice in axis.slices {
    is_kept(slice, thresholds[..passed].last()) == axis.bands[at].is_shown(axis.bands, length)
  } by {
    if slice.threshold is some(own) {
      prove thresholds.has(own)
      if passed > 0 and own <= thresholds[passed - 1] {
        fewer_need_less(axis.bands, own, thresholds[passed - 1])
      } else {
        fewer_need_less(axis.bands, thresholds[passed], own)
      }
    }
  }
}

// Whether there's something to take up the slack, on each side of the center if there is one.
spec fn can_fill(slices: [Slice]) -> Bool {
  if total_length(slices) > Int.max_value() { return false }
  center = slices.find_where(slice => slice.kind is :centered) else return grows(slices)
  grows(slices[..center]) and grows(slices[center + 1..])
}

spec fn grows(slices: [Slice]) -> Bool {
  any slice in slices { slice.kind.is_flexible }
}

proof fn kept_slices_grow(axis: Axis, from: Int, to: Int, cutoff: Int?) {
  require 0 <= from <= to <= axis.slices.size, has_flexible(axis.bands[from..to])
  claim grows(kept(axis.slices[from..to], cutoff))

  if axis.bands[from..to].find_where(band => not band.is_fixed()) is some(at) {
    slice = axis.slices[from..to][at]
    prove slice.kind.is_flexible and is_kept(slice, cutoff)
  }
}

proof fn kept_slices_fill(axis: Axis, cutoff: Int?) {
  spec slices = axis.slices
  claim can_fill(kept(slices, cutoff))

  prove total_length(kept(slices, cutoff)) <= total_length(slices)
  if axis.bands.find_where(band => band.is_centered() and band.survives(cutoff)) is some(center) {
    kept_around(slices, center, cutoff)
    need_around(kept(slices[..center], cutoff), slices[center], kept(slices[center + 1..], cutoff))
    kept_slices_grow(axis, 0, center, cutoff)
    kept_slices_grow(axis, center + 1, slices.size, cutoff)
  } else {
    prove every slice in kept(slices, cutoff) { slice.kind is not :centered }
    kept_slices_grow(axis, 0, slices.size, cutoff)
  }
}

proof fn each_run_fits(slices: [Slice], length: Length, scale: Scale) {
  require exact_need(slices) * scale.numerator <= length * scale.denominator
  claim if slices.find_where(slice => slice.kind is :centered) is some(center) {
    2 * max(shrunk_sum(slices[..center], scale), shrunk_sum(slices[center + 1..], scale))
        + scale.apply(slices[center].length)
      <= length
  } else {
    shrunk_sum(slices, scale) <= length
  }

  if slices.find_where(slice => slice.kind is :centered) is some(center) {
    shrunk_sum_is_scaled(slices[..center], scale)
    shrunk_sum_is_scaled(slices[center + 1..], scale)
  } else {
    shrunk_sum_is_scaled(slices, scale)
  }
}

proof fn all_fixed_total(slices: [Slice], bands: [Band]) {
  require slices.size == bands.size
  require every at, slice in slices {
    slice.length == bands[at].length() and not slice.kind.is_flexible
  }

  claim fixed_sum(slices) == bands.sum(band => band.length())

  if slices.size > 0 {
    all_fixed_total(slices[..slices.size - 1], bands[..bands.size - 1])
  }
}

proof fn borders_agree(slices: [Slice], bands: [Band], origin: Int) {
  spec first = bands.find_where(band => not band.is_fixed()) else never
  spec last = bands.find_last_where(band => not band.is_fixed()) else never

  require describe_all(slices, bands, origin), has_flexible(bands)

  claim slices.find_where(slice => slice.kind.is_flexible) == first
  claim slices.find_last_where(slice => slice.kind.is_flexible) == last
  claim fixed_sum(slices[..first]) == bands[..first].sum(band => band.length())
  claim fixed_sum(slices[last + 1..]) == bands[last + 1..].sum(band => band.length())

  all_fixed_total(slices[..first], bands[..first])
  all_fixed_total(slices[last + 1..], bands[last + 1..])
}
