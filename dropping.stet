// Chooses which of an axis's optional ornaments a target shows.

part of axis

// The slices that a target of this length shows.
fn Axis.shown(self, length: Length) -> List<Slice> {
  claim never panics
  claim every slice in result {
    slice.describes(@bands, @origin) and @bands[slice.band].is_shown(@bands, length)
  }

  claim every at, band in @bands {
    if band.is_shown(@bands, length) {
      any slice in result { slice.band == at }
    }
  }

  claim result == @shown_among(@slices, length)
  claim are_in_band_order(result)
  claim can_fill(result) and exact_need(result) <= max(length, @min_length)

  passed = @thresholds.partition_point(threshold => @can_show_up_to(threshold, length))
  cutoff = @thresholds[..passed].last()
  proof cutoff_decides(self, passed, length)

  // A user's release proves this function without proofs/found, and gives up without this step.
  proof kept_are_shown(self, @slices, cutoff, length)
  proof kept_in_order(@slices, cutoff)
  proof kept_slices_need(@slices, @bands, @origin, cutoff)
  proof kept_slices_fill(self, cutoff)
  keeping(@slices, cutoff)
}

// Whether a target of this length can show all the ornaments whose thresholds are at most `cutoff`.
fn Axis.can_show_up_to(self, cutoff: Int, length: Length) -> Bool {
  claim never panics
  claim result == shows_up_to(@bands, cutoff, length)

  proof kept_slices_need(@slices, @bands, @origin, cutoff)
  cutoff <= length and needed_length(keeping(@slices, cutoff)) <= length
}

// The required slices, and the optional ones whose thresholds are at most `cutoff`.
fn keeping(slices: [Slice], cutoff: Int?) -> List<Slice> {
  claim result == kept(slices, cutoff)
  claim total_length(result) <= total_length(slices)

  slices.filter(slice => {
    threshold = slice.threshold else return true
    cutoff is some(highest) and threshold <= highest
  })
}

spec fn is_kept(slice: Slice, cutoff: Int?) -> Bool {
  threshold = slice.threshold else return true
  cutoff is some(highest) and threshold <= highest
}

// What `keeping` returns, for lists of any size, as proofs need.
spec fn kept(slices: [Slice], cutoff: Int?) -> [Slice] {
  slices.filter(slice => is_kept(slice, cutoff))
}

spec fn shows_up_to(bands: [Band], cutoff: Int, length: Int) -> Bool {
  cutoff <= length and room_needed(bands, cutoff) <= length
}

spec fn Axis.shown_among(self, slices: [Slice], length: Int) -> [Slice] {
  slices.filter(slice => @bands.get(slice.band) is some(band) and band.is_shown(@bands, length))
}

spec fn are_in_band_order(slices: [Slice]) -> Bool {
  every at, slice in slices {
    every earlier in 0..at { slices[earlier].band < slice.band }
  }
}
