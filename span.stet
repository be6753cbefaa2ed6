// What one band becomes in the target, and the strips that it's drawn with.

import ./band { Slice }
import ./lengths { Length, Positive, once_within, portion }
import ./scale { Scale }

pub type Tiling =
  // This many copies of the slice, scaled so that they fill the span.
  | copies(Length)
  // Copies of this length, of which the last is cut off where the span ends.
  | pitch(Positive)

// The part of the target, along one axis, that a slice has to fill.
pub data Span { slice: Slice, start: Int, length: Length, tiling: Tiling }
  where length == 0 or tiling is not :copies(0),
    length == 0 or slice.length >= 1,
    start <= Int.max_value() - length,
    slice.kind is :repeat or tiling is :copies(_),
    slice.kind.is_flexible or tiling is :copies(1)

// One copy of a slice, along one axis. A piece is where a column's strip crosses a row's.
pub data Strip { band: Size, source_start: Int, source_length: Int, start: Int, length: Int }

pub fn Span.strip_count(self) -> Length {
  match @tiling {
    :copies(count) => min(count, @length)  // A copy can't be thinner than one unit.
    :pitch(pitch) => @length.ceil_div(pitch)
  }
}

// How far into the span a strip begins. Neighbors share this number, so they can't leave a seam.
fn Span.offset(self, index: Length) -> Length {
  if index == @strip_count() { return @length }
  match @tiling {
    :copies(_) => portion(@length, index, @strip_count())
    :pitch(pitch) => index * pitch
  }
}

pub fn Span.strip(self, index: Length) -> Strip {
  require index < @strip_count()
  claim never panics
  claim result.is_from(self)

  offset = @offset(index)
  length = @offset(index + 1) - offset
  source_length = match @tiling {
    :copies(_) => @slice.length
    // This rounds up, so that a sliver of a motif still has something to show.
    :pitch(pitch) => @slice.length.mul_div(length, pitch, :ceiling) else panic("within one motif")
  }

  Strip {
    band: @slice.band,
    source_start: @slice.start,
    source_length,
    start: @start + offset,
    length,
  }
}

fn Span.strips(self) -> List<Strip> {
  claim result == @strip_list()
  claim every strip in result { strip.is_from(self) }
  claim every position: Int {
    strips_over(result, position) == once_within(position, @start, @length)
  }

  var strips = List<Strip>()
  for index in 0..@strip_count() {
    invariant every position: Int {
      strips_over(strips, position) == once_within(position, @start, @offset(index))
    }

    strips.push(@strip(index))
  }

  strips
}

pub fn strips_of(spans: [Span]) -> List<Strip> {
  claim result == all_strips(spans)
  claim every strip in result {
    any span in spans { strip.is_from(span) }
  }

  claim every position: Int { strips_over(result, position) == spans_over(spans, position) }

  var strips = List<Strip>()
  for span in spans { strips.append(span.strips()) }

  strips
}

pub fn each_strip<E>(spans: [Span], visit: fn(Strip) fails E) fails E {
  for span in spans {
    for index in 0..span.strip_count() { visit(span.strip(index)) }
  }
}

pub spec fn Span.strip_list(self) -> [Strip] {
  claim result.size == @strip_count()

  range_list(0, @strip_count()).map(index => @strip(index))
}

pub spec fn all_strips(spans: [Span]) -> [Strip] { spans.flat_map(span => span.strip_list()) }

// A strip is never empty, and lies within its span. It shows all of its slice, unless that's a
// `:repeat`, and if the slice is fixed, it fills the span.
pub spec fn Strip.is_from(self, span: Span) -> Bool {
  slice = span.slice
  @band == slice.band
    and @length >= 1
    and span.start <= @start
    and @start + @length <= span.start + span.length
    and @source_start == slice.start
    and 1 <= @source_length <= slice.length
    and (slice.kind is :repeat or @source_length == slice.length)
    and (slice.kind.is_flexible or (@start == span.start and @length == span.length))
    and @keeps_pitch(span)
}

spec fn Strip.keeps_pitch(self, span: Span) -> Bool {
  :pitch(pitch) = span.tiling else return true
  is_last = @start + @length == span.start + span.length
  @shows_in_proportion(span.slice.length, pitch)
    and (is_last or (@length == pitch and @source_length == span.slice.length))
}

// Whether it shows the same fraction of a motif as it takes of `pitch`, rounded up to a whole unit.
pub spec fn Strip.shows_in_proportion(self, motif: Int, pitch: Int) -> Bool {
  @length <= pitch and (@source_length - 1) * pitch < motif * @length <= @source_length * pitch
}

pub spec fn Span.keeps_scale(self, scale: Scale) -> Bool {
  shrunk = scale.shrunk(@slice.length)
  if @slice.kind is :repeat { return @tiling is :pitch(pitch) and pitch == max(shrunk, 1) }
  @slice.kind.is_flexible or @length == shrunk
}

// How many of the spans cover a position.
pub spec fn spans_over(spans: [Span], position: Int) -> Int {
  spans.count(span => span.start <= position < span.start + span.length)
}

pub spec fn strips_over(strips: [Strip], position: Int) -> Int {
  strips.count(strip => strip.start <= position < strip.start + strip.length)
}

pub spec fn covers_exactly(spans: [Span], start: Int, length: Int) -> Bool {
  every position: Int {
    spans_over(spans, position) == once_within(position, start, length)
  }
}

// Whether each span ends before the next begins, and all are within the given interval.
pub spec fn are_in_line(spans: [Span], start: Int, length: Int) -> Bool {
  every at, span in spans {
    start <= span.start
      and span.start + span.length <= start + length
      and every earlier in 0..at { spans[earlier].start + spans[earlier].length <= span.start }
  }
}

pub spec fn follow_bands(spans: [Span]) -> Bool {
  every at, span in spans {
    every earlier in 0..at { spans[earlier].slice.band < span.slice.band }
  }
}
