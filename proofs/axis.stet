// Lemmas that carry facts about an axis's slices over to the bands that the user marked.

part of axis

proof fn kept_slices_total(slices: [Slice], bands: [Band], cutoff: Int?) {
  require slices.size == bands.size
  require every at, slice in slices {
    slice.length == bands[at].length()
      and slice.kind.is_flexible != bands[at].is_fixed()
      and slice.threshold == bands[at].drops_below()
  }

  claim fixed_sum(kept(slices, cutoff)) == fixed_total(bands, cutoff)

  if slices.size > 0 {
    kept_slices_total(slices[..slices.size - 1], bands[..bands.size - 1], cutoff)
  }
}

proof fn need_around(left: [Slice], middle: Slice, right: [Slice]) {
  spec all = left + [middle] + right

  require middle.kind is :centered, every slice in left { slice.kind is not :centered }

  claim exact_need(all) == 2 * max(fixed_sum(left), fixed_sum(right)) + middle.length
  claim all.find_where(slice => slice.kind is :centered) == left.size
  claim all[..left.size] == left and all[left.size + 1..] == right
}

proof fn kept_around(slices: [Slice], at: Int, cutoff: Int?) {
  require 0 <= at < slices.size, is_kept(slices[at], cutoff)
  claim kept(slices, cutoff)
    == kept(slices[..at], cutoff) + [slices[at]] + kept(slices[at + 1..], cutoff)
}

proof fn kept_slices_need(slices: [Slice], bands: [Band], origin: Int, cutoff: Int?) {
  require describe_all(slices, bands, origin)
  claim exact_need(kept(slices, cutoff)) == room_needed(bands, cutoff)

  if bands.find_where(band => band.is_centered() and band.survives(cutoff)) is some(center) {
    kept_around(slices, center, cutoff)
    need_around(kept(slices[..center], cutoff), slices[center], kept(slices[center + 1..], cutoff))
    kept_slices_total(slices[..center], bands[..center], cutoff)
    kept_slices_total(slices[center + 1..], bands[center + 1..], cutoff)
  } else {
    kept_slices_total(slices, bands, cutoff)
  }
}

proof fn kept_in_order(slices: [Slice], cutoff: Int?) {
  require are_in_band_order(slices)
  claim are_in_band_order(kept(slices, cutoff))
}

proof fn fewer_total_less(bands: [Band], low: Int?, high: Int) {
  require (low else high) <= high, every band in bands { band.length() >= 0 }
  claim 0 <= fixed_total(bands, low) <= fixed_total(bands, high)
}

proof fn fewer_need_less(bands: [Band], low: Int?, high: Int) {
  require (low else high) <= high, has_one_center_at_most(bands)
  require every band in bands { band.length() >= 0 }
  claim 0 <= room_needed(bands, low) <= room_needed(bands, high)

  if bands.find_where(band => band.is_centered() and band.survives(high)) is some(center) {
    // Neither side grows. If the center goes too, the sides add up to at most twice the longer one.
    fewer_total_less(bands[..center], low, high)
    fewer_total_less(bands[center + 1..], low, high)  // The other side.
  }
}

// The search only looks at a few thresholds, but what it finds is right for all of them.
proof fn cutoff_decides(axis: Axis, passed: Int, length: Int) {
  spec thresholds = axis.thresholds

  require 0 <= passed <= thresholds.size
  require passed == 0 or shows_up_to(axis.bands, thresholds[passed - 1], length)
  require passed == thresholds.size or not shows_up_to(axis.bands, thresholds[passed], length)

  claim every at, slice in axis.slices {
    is_kept(slice, thresholds[..passed].last()) == axis.bands[at].is_shown(axis.bands, length)
  } by {
    if slice.threshold is some(own) {
      prove thresholds.has(own)
      if passed > 0 and own <= thresholds[passed - 1] {
        fewer_need_less(axis.bands, own, thresholds[passed - 1])
      } else {
        fewer_need_less(axis.bands, thresholds[passed], own)
      }
    }
  }
}

proof fn kept_slices_grow(axis: Axis, from: Int, to: Int, cutoff: Int?) {
  require 0 <= from <= to <= axis.slices.size, has_flexible_band(axis.bands[from..to])
  claim has_flexible_slice(kept(axis.slices[from..to], cutoff))

  if axis.bands[from..to].find_where(band => not band.is_fixed()) is some(at) {
    slice = axis.slices[from..to][at]
    prove slice.kind.is_flexible and is_kept(slice, cutoff)
  }
}

proof fn kept_slices_fill(axis: Axis, cutoff: Int?) {
  spec slices = axis.slices
  claim can_fill(kept(slices, cutoff))

  prove total_length(kept(slices, cutoff)) <= total_length(slices)
  if axis.bands.find_where(band => band.is_centered() and band.survives(cutoff)) is some(center) {
    kept_around(slices, center, cutoff)
    need_around(kept(slices[..center], cutoff), slices[center], kept(slices[center + 1..], cutoff))
    kept_slices_grow(axis, 0, center, cutoff)
    kept_slices_grow(axis, center + 1, slices.size, cutoff)
  } else {
    prove every slice in kept(slices, cutoff) { slice.kind is not :centered }
    kept_slices_grow(axis, 0, slices.size, cutoff)
  }
}

proof fn each_run_fits(slices: [Slice], length: Length, scale: Scale) {
  require scale.fits(exact_need(slices), length)
  claim if slices.find_where(slice => slice.kind is :centered) is some(center) {
    2 * max(shrunk_sum(slices[..center], scale), shrunk_sum(slices[center + 1..], scale))
        + scale.apply(slices[center].length)
      <= length
  } else {
    shrunk_sum(slices, scale) <= length
  }

  if slices.find_where(slice => slice.kind is :centered) is some(center) {
    shrunk_sum_is_scaled(slices[..center], scale)
    shrunk_sum_is_scaled(slices[center + 1..], scale)
  } else {
    shrunk_sum_is_scaled(slices, scale)
  }
}

proof fn kept_are_shown(axis: Axis, slices: [Slice], cutoff: Int?, length: Int) {
  require every slice in slices {
    axis.bands.get(slice.band) is some(band)
      and is_kept(slice, cutoff) == band.is_shown(axis.bands, length)
  }

  claim kept(slices, cutoff) == axis.shown_among(slices, length)

  if slices.size > 0 {
    kept_are_shown(axis, slices[..slices.size - 1], cutoff, length)
  }
}

proof fn shown_fixed_total(axis: Axis, from: Int, to: Int, length: Int, scale: Scale) {
  require 0 <= from <= to <= axis.bands.size
  require every at in from..to { axis.bands[at].is_fixed() }
  claim shrunk_sum(axis.shown_among(axis.slices[from..to], length), scale)
    == axis.drawn_length(axis.bands[from..to], length, scale)
  claim not has_flexible_slice(axis.shown_among(axis.slices[from..to], length))

  if from < to { shown_fixed_total(axis, from, to - 1, length, scale) }
}

proof fn shown_around(axis: Axis, at: Int, length: Int) {
  spec slices = axis.slices

  require 0 <= at < slices.size, not axis.bands[at].is_fixed()

  claim axis.shown_among(slices, length)
    == axis.shown_among(slices[..at], length)
      + [slices[at]]
      + axis.shown_among(slices[at + 1..], length)
}

proof fn flexible_between(left: [Slice], middle: Slice, right: [Slice]) {
  spec all = left + [middle] + right

  require middle.kind.is_flexible

  claim has_flexible_slice(left) or all.find_where(slice => slice.kind.is_flexible) == left.size
  claim has_flexible_slice(right)
    or all.find_last_where(slice => slice.kind.is_flexible) == left.size
  claim all[..left.size] == left and all[left.size + 1..] == right
}

proof fn borders_agree(axis: Axis, length: Int, scale: Scale) {
  spec shown = axis.shown_among(axis.slices, length)

  require axis.padding is none

  claim shown.find_where(slice => slice.kind.is_flexible) is some(at)
      and shrunk_sum(shown[..at], scale) == axis.padding_before(length, scale) by {
    first = axis.bands.find_where(band => not band.is_fixed()) else never
    shown_around(axis, first, length)  // A flexible band is never dropped.
    flexible_between(
      axis.shown_among(axis.slices[..first], length),
      axis.slices[first],
      axis.shown_among(axis.slices[first + 1..], length),
    )
    shown_fixed_total(axis, 0, first, length, scale)
  }

  claim shown.find_last_where(slice => slice.kind.is_flexible) is some(at)
      and shrunk_sum(shown[at + 1..], scale) == axis.padding_after(length, scale) by {
    last = axis.bands.find_last_where(band => not band.is_fixed()) else never
    shown_around(axis, last, length)
    flexible_between(
      axis.shown_among(axis.slices[..last], length),
      axis.slices[last],
      axis.shown_among(axis.slices[last + 1..], length),
    )
    shown_fixed_total(axis, last + 1, axis.bands.size, length, scale)
  }
}

proof fn full_size_pads_alike(axis: Axis, length: Int, scale: Scale) {
  claim if scale.factor.is_one() {
    axis.padding_before(length, scale) == axis.padding_before(length, full_size)
      and axis.padding_after(length, scale) == axis.padding_after(length, full_size)
  }
}

proof fn longer_draws_more(axis: Axis, fixed: [Band], length: Int, longer: Int) {
  require length <= longer, every band in fixed { band.length() >= 0 }
  claim axis.drawn_length(fixed, length, full_size) <= axis.drawn_length(fixed, longer, full_size)

  if fixed.size > 0 {
    longer_draws_more(axis, fixed[..fixed.size - 1], length, longer)
  }
}

proof fn padding_never_falls(axis: Axis, content: Int, length: Int) {
  claim every longer: Int {
    if longer >= length { axis.padded(content, longer) >= axis.padded(content, length) }
  } by {
    first = axis.bands.find_where(band => not band.is_fixed()) else never
    last = axis.bands.find_last_where(band => not band.is_fixed()) else never
    longer_draws_more(axis, axis.bands[..first], length, longer)     // One end.
    longer_draws_more(axis, axis.bands[last + 1..], length, longer)  // The other end.
  }
}

spec fn Axis.keeps_flexible(self, shown: [Slice]) -> Bool {
  are_in_band_order(shown)
    and (every slice in shown { slice.describes(@bands, @origin) })
    and every at, band in @bands {
      if not band.is_fixed() {
        any slice in shown { slice.band == at }
      }
    }
}

// A flexible band is never dropped, so it's still between the same neighbors. `low` and `high` are
// positions among the shown slices, or just outside them.
proof fn still_grows_between(axis: Axis, shown: [Slice], low: Int, high: Int) {
  spec from = if low < 0 { 0 } else { shown[low].band + 1 }
  spec to = if high == shown.size { axis.bands.size } else { shown[high].band }

  require -1 <= low < high <= shown.size, axis.keeps_flexible(shown)

  claim if has_flexible_band_within(axis.bands, from, to) {
    has_flexible_slice_within(shown, low + 1, high)
  }
}

proof fn shown_can_slide(axis: Axis, shown: [Slice], goals: Goals) {
  require can_all_slide(axis.bands, axis.having_goals(goals)), axis.keeps_flexible(shown)
  claim goals_leave_flexible_runs(shown, goals)

  prove every at, slice in shown {
    if goals.has(slice.band) { is_between_flexible_runs(shown, goals, at) }
  } by {
    one_can_slide(axis, shown, axis.having_goals(goals), goals, at)
  }
}

proof fn one_can_slide(axis: Axis, shown: [Slice], aimed: [Bool], goals: Goals, at: Int) {
  require 0 <= at < shown.size, axis.keeps_flexible(shown), aimed.size == axis.bands.size
  require every slice in shown { aimed[slice.band] == goals.has(slice.band) }
  require can_slide(axis.bands, aimed, shown[at].band)
  claim is_between_flexible_runs(shown, goals, at)

  prove every other, stop in shown {
    if other != at and divides(stop, goals) {
      has_flexible_slice_within(shown, min(at, other) + 1, max(at, other))
    }
  } by {
    still_grows_between(axis, shown, min(at, other), max(at, other))
  }
}

proof fn sides_can_slide(slices: [Slice], center: Int, goals: Goals) {
  require 0 <= center < slices.size, slices[center].kind is :centered
  require goals_leave_flexible_runs(slices, goals)
  claim goals_leave_flexible_runs(slices[..center], goals)
  claim goals_leave_flexible_runs(slices[center + 1..], goals)
  claim not goals.has(slices[center].band)
}

proof fn sides_stay_nearest(near: [Span], center: Span, far: [Span], goals: Goals) {
  require are_nearest(near, goals), are_nearest(far, goals)
  require center.slice.kind is :centered, not goals.has(center.slice.band)
  claim are_nearest(near + [center] + far, goals)
}
