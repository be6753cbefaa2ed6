// A frame's columns, or its rows. The two are laid out separately, and share only a factor.

part dropping, content, proofs/axis

import ./band {
  Band, Slice, can_all_slide, can_be_located, can_slide, can_stay_centered, describe_all,
  fixed_total, has_flexible_band, has_flexible_band_within, has_flexible_slice,
  has_flexible_slice_within, has_one_center_at_most, is_valid_markup, kind_of, room_needed,
  threshold_of, total_length,
}
import ./errors { Direction, FrameError }
import ./geometry { Extent }
import ./lengths { Length, is_centered, max_int }
import ./padding { Padding }
import ./run { fixed_length, fixed_sum, shrunk_length, shrunk_sum, shrunk_sum_is_scaled }
import ./scale { Scale, full_size }
import ./side {
  Goals, are_nearest, divides, goals_leave_flexible_runs, is_between_flexible_runs, place_side,
}
import ./span { Span, are_in_line, covers_exactly, follow_bands }

pub type Axis {
  pub readonly bands: List<Band>,
  // Where the first band begins in the picture.
  pub readonly origin: Int,
  slices: List<Slice>,
  // The thresholds of the optional slices, in rising order.
  thresholds: List<Int>,
  pub readonly artwork_length: Length,
  // The shortest target in which the required parts keep their size.
  pub readonly min_length: Length,
  // The padding that the user gave, if any.
  pub readonly padding: Padding?,
}
  claim describe_all(@slices, @bands, @origin)
  claim @artwork_length == total_length(@slices)
  claim @artwork_length == @bands.sum(band => band.length())
  claim @min_length == room_needed(@bands, none)
  claim is_valid_markup(@bands, @origin)
  claim @thresholds == @slices.filter_map(slice => slice.threshold).sorted()

pub fn Axis.new(direction: Direction, bands: [Band], padding: (Int, Int)?, origin: Int) -> Axis {
  claim never panics
  claim succeeds == (is_valid_markup(bands, origin) and is_valid_padding(padding))
  claim if succeeds { result.bands == bands and result.origin == origin }
  claim if succeeds {
    if padding is some((before, after)) {
      result.has_padding(before, after)
    } else {
      result.padding is none
    }
  }

  slices = locate(direction, bands, origin)
  if not can_grow(slices) { fail FrameError.nothing_flexible(direction) }
  check_center(bands, slices)

  proof {
    kept_slices_need(slices, bands, origin, none)
    kept_slices_need(slices, bands, origin, Int.max_value())
    prove kept(slices, Int.max_value()) == slices
    fewer_need_less(bands, none, Int.max_value())
  }

  // Dropping ornaments never makes this longer, so it's the only one that needs checking.
  if needed_length(slices) > Int.max_value() { fail FrameError.artwork_out_of_range }
  Axis {
    thresholds: slices.filter_map(slice => slice.threshold).sorted(),
    bands,
    origin,
    slices,
    artwork_length: slices.sum(slice => slice.length),
    min_length: Length(needed_length(keeping(slices, none))),
    padding: if padding is some((before, after)) { checked_padding(before, after) } else { none },
  }
}

fn locate(direction: Direction, bands: [Band], origin: Int) -> List<Slice> {
  claim never panics
  claim succeeds == can_be_located(bands, origin)
  claim if succeeds { describe_all(result, bands, origin) }
  claim if succeeds { total_length(result) == bands.sum(band => band.length()) }

  var slices = List<Slice>(), offset = 0
  for index, band in bands {
    invariant offset == bands[..index].sum(each => each.length()) and offset == total_length(slices)
    invariant can_be_located(bands[..index], origin)

    length = band.length()
    if length < 0 or (length == 0 and band is not :fixed(_)) {
      fail FrameError.bad_length(direction, index)
    }

    end = offset.checked_add(length) else fail FrameError.artwork_out_of_range
    if origin.checked_add(end) is none { fail FrameError.artwork_out_of_range }
    slices.push(Slice {
      band: index,
      kind: kind_of(band),
      start: origin + offset,
      length,
      threshold: threshold_of(band),
    })

    offset = end
  }

  slices
}

fn check_center(bands: [Band], slices: [Slice]) {
  proved require slices.size == bands.size
  proved require every at, band in bands {
    (slices[at].kind is :centered) == band.is_centered()
      and slices[at].kind.is_flexible != band.is_fixed()
  }

  claim never panics
  claim succeeds == (has_one_center_at_most(bands) and can_stay_centered(bands))

  for at, band in bands {
    if band is :ornament(ornament) and ornament.is_centered {
      if find_center(slices) != at { fail FrameError.center_taken(ornament.name) }
      if not (can_grow(slices[..at]) and can_grow(slices[at + 1..])) {
        fail FrameError.cannot_center(ornament.name)
      }
    }
  }
}

fn checked_padding(before: Int, after: Int) -> Padding {
  if before < 0 or after < 0 { fail FrameError.negative_padding }
  if before.checked_add(after) is none { fail FrameError.artwork_out_of_range }
  Padding { before, after }
}

spec fn is_valid_padding(padding: (Int, Int)?) -> Bool {
  (before, after) = padding else return true
  before >= 0 and after >= 0 and before + after <= Int.max_value()
}

fn can_grow(slices: [Slice]) -> Bool { slices.any(slice => slice.kind.is_flexible) }

fn find_center(slices: [Slice]) -> Int? { slices.find_where(slice => slice.kind is :centered) }

// The shortest target that holds the fixed slices at full size. Around a centered ornament, each
// side needs as much room as the longer one.
fn needed_length(slices: [Slice]) -> i128 {
  proved require total_length(slices) <= max_int
  claim never panics
  claim result == exact_need(slices)

  center = find_center(slices) else return fixed_length(slices)
  longer_side = max(fixed_length(slices[..center]), fixed_length(slices[center + 1..]))
  2 * i128(longer_side) + slices[center].length
}

pub fn Axis.place(self, start: Int, length: Length, scale: Scale, goals: Goals) -> List<Span> {
  proved require start + length <= max_int
  proved require scale.fits(@min_length, length)
  proved require can_all_slide(@bands, @having_goals(goals))
  claim never panics
  claim covers_exactly(result, start, length)
  claim are_in_line(result, start, length) and follow_bands(result)
  claim every span in result {
    span.slice.describes(@bands, @origin) and span.keeps_scale(scale)
  }

  claim every span in result {
    if span.slice.kind is :centered { is_centered(span.start, span.length, start, length) }
  }

  claim every span in result { @bands[span.slice.band].is_shown(@bands, length) }
  claim every at, band in @bands {
    if band.is_shown(@bands, length) {
      any span in result { span.slice.band == at }
    }
  }

  claim every name: Text { @is_among(name, result) == @shows_ornament(name, length) }
  claim are_nearest(result, goals)

  shown = @shown(length)
  proof shown_can_slide(self, shown, goals)
  place_slices(shown, start, length, scale, goals)
}

fn place_slices(
  slices: [Slice],
  start: Int,
  length: Length,
  scale: Scale,
  goals: Goals,
) -> List<Span> {
  proved require can_fill(slices) and start + length <= max_int
  proved require scale.fits(exact_need(slices), length)
  proved require goals_leave_flexible_runs(slices, goals)
  claim never panics
  claim covers_exactly(result, start, length) and are_in_line(result, start, length)
  claim result.size == slices.size
  claim every at, span in result { span.slice == slices[at] and span.keeps_scale(scale) }
  claim if find_center(slices) is some(at) {
    is_centered(result[at].start, result[at].length, start, length)
  }

  claim are_nearest(result, goals)

  proof each_run_fits(slices, length, scale)
  center = find_center(slices) else return place_side(slices, start, length, length, scale, goals)

  proof sides_can_slide(slices, center, goals)
  middle = scale.apply(slices[center].length)
  before = (length - middle) / 2
  after = length - middle - before

  // Without aims, both sides count their repeats from `before`, so that an odd unit never gives one
  // side of a symmetric frame a motif more than the other.
  var spans = place_side(slices[..center], start, before, before, scale, goals)
  ornament = Span {
    slice: slices[center],
    start: start + before,
    length: middle,
    tiling: :copies(1),
  }

  far_side = place_side(slices[center + 1..], start + before + middle, after, before, scale, goals)
  proof sides_stay_nearest(spans, ornament, far_side, goals)
  spans.push(ornament)
  spans.append(far_side)
  spans
}

// The name of the ornament that a span shows, if it shows one.
pub fn Axis.ornament_name(self, span: Span) -> Str? {
  if @bands[span.slice.band] is :ornament(ornament) { ornament.name } else { none }
}

// What `needed_length` returns, in the exact arithmetic that claims use.
spec fn exact_need(slices: [Slice]) -> Int {
  center = slices.find_where(slice => slice.kind is :centered) else return fixed_sum(slices)
  2 * max(fixed_sum(slices[..center]), fixed_sum(slices[center + 1..])) + slices[center].length
}

// Whether there's something to take up the slack, on each side of the center if there is one.
spec fn can_fill(slices: [Slice]) -> Bool {
  if total_length(slices) > max_int { return false }
  center =
    slices.find_where(slice => slice.kind is :centered) else return has_flexible_slice(slices)
  has_flexible_slice(slices[..center]) and has_flexible_slice(slices[center + 1..])
}

pub spec fn Axis.has_ornament(self, name: Str) -> Bool {
  any band in @bands { band.is_named(name) }
}

pub spec fn Axis.shows_ornament(self, name: Str, length: Int) -> Bool {
  any band in @bands { band.is_named(name) and band.is_shown(@bands, length) }
}

pub spec fn Axis.drops_ornament(self, name: Str, length: Int) -> Bool {
  any band in @bands { band.is_named(name) and not band.is_shown(@bands, length) }
}

pub spec fn Axis.names(self, span: Span, name: Str) -> Bool {
  span.slice.band < @bands.size and @bands[span.slice.band].is_named(name)
}

pub spec fn Axis.is_among(self, name: Str, spans: [Span]) -> Bool {
  any span in spans { @names(span, name) }
}

pub spec fn Axis.has_padding(self, before: Int, after: Int) -> Bool {
  @padding is some(given) and given.before == before and given.after == after
}

// For each band, whether it has a goal.
pub spec fn Axis.having_goals(self, goals: Goals) -> [Bool] {
  range_list(0, @bands.size).map(at => goals.has(at))
}

// Whether these are spans of this axis's bands, in their order, and drawn at this scale.
pub spec fn Axis.is_placed(self, spans: [Span], scale: Scale) -> Bool {
  follow_bands(spans) and every span in spans {
    span.slice.describes(@bands, @origin) and span.keeps_scale(scale)
  }
}

// Whether just the bands that a target of this length shows have spans.
pub spec fn Axis.places_all(self, spans: [Span], length: Int) -> Bool {
  every at, band in @bands {
    band.is_shown(@bands, length) == any span in spans { span.slice.band == at }
  }
}
