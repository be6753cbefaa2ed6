// The room that an axis leaves for content, and the length that it needs around some.

part of axis

// What the padding leaves of `frame` for content.
pub fn Axis.content_in(self, frame: Extent, scale: Scale) -> Extent {
  proved require frame.start + frame.length <= max_int
  claim never panics
  claim frame.start <= result.start and result.start + result.length <= frame.start + frame.length
  claim @leaves(frame, result, scale)
  claim if scale.factor.is_one() { @leaves(frame, result, full_size) }

  proof full_size_pads_alike(self, frame.length, scale)
  @padding_at(frame.length, scale).inside(frame)
}

// The distance from the ends of a frame of this length to its content.
fn Axis.padding_at(self, length: Length, scale: Scale) -> Padding {
  claim never panics
  claim result.before == @padding_before(length, scale)
  claim result.after == @padding_after(length, scale)

  if @padding is some(given) { return given.shrunk(scale) }
  proof borders_agree(self, length, scale)
  border(@shown(length), scale)
}

// All that lies outside the first and last flexible slices.
fn border(slices: [Slice], scale: Scale) -> Padding {
  proved require total_length(slices) <= max_int and has_flexible_slice(slices)
  claim never panics
  claim slices.find_where(slice => slice.kind.is_flexible) is some(at)
    and result.before == shrunk_sum(slices[..at], scale)
  claim slices.find_last_where(slice => slice.kind.is_flexible) is some(at)
    and result.after == shrunk_sum(slices[at + 1..], scale)

  first = slices.find_where(slice => slice.kind.is_flexible) else panic("the axis can grow")
  last = slices.find_last_where(slice => slice.kind.is_flexible) else panic("the axis can grow")
  proof shrunk_sum_is_scaled(slices[..first], scale)
  proof shrunk_sum_is_scaled(slices[last + 1..], scale)
  Padding {
    before: shrunk_length(slices[..first], scale),
    after: shrunk_length(slices[last + 1..], scale),
  }
}

// The shortest frame that has room for `content` and keeps its corners. Returns none if its ends
// wouldn't fit in an Int.
pub fn Axis.around(self, content: Extent) -> Extent? {
  claim never panics
  claim (result is not none) == @can_surround(content.start, content.length)
  claim if result is some(frame) {
    @is_shortest_around(content.length, frame.length)
      and frame.length == max(@padded(content.length, frame.length), @min_length)
      and frame.start == @outer_start(content.start, content.length, frame.length)
  }

  length = try @length_around(content.length)
  @padding_at(length, full_size).around(content, length)
}

// A longer frame may show another ornament, which takes room from the content. So this grows the
// frame until nothing more appears, which takes at most one pass for each threshold, and two more.
fn Axis.length_around(self, content: Length) -> Length? {
  claim never panics
  claim if result is some(length) {
    @is_shortest_around(content, length) and length == max(@padded(content, length), @min_length)
  } else {
    every length: Length { not @has_room_for(content, length) }
  }

  var length = @min_length
  loop {
    invariant every shorter in 0..length { not @has_room_for(content, shorter) }
    decreases Int.max_value() - length

    proof padding_never_falls(self, content, length)
    padding = @padding_at(length, full_size)
    needed = try content.checked_add(padding.before + padding.after)
    if needed <= length { return length }
    length = needed
  }
}

// The user's padding, or else the bands that are shown before the first flexible one.
spec fn Axis.padding_before(self, length: Int, scale: Scale) -> Int {
  if @padding is some(given) { return scale.shrunk(given.before) }
  first = @bands.find_where(band => not band.is_fixed()) else never
  @drawn_length(@bands[..first], length, scale)
}

spec fn Axis.padding_after(self, length: Int, scale: Scale) -> Int {
  if @padding is some(given) { return scale.shrunk(given.after) }
  last = @bands.find_last_where(band => not band.is_fixed()) else never
  @drawn_length(@bands[last + 1..], length, scale)
}

// What some of the fixed bands take up in a frame of this length.
spec fn Axis.drawn_length(self, fixed: [Band], length: Int, scale: Scale) -> Int {
  fixed.sum(band => {
    if band.is_shown(@bands, length) { scale.shrunk(band.length()) } else { 0 }
  })
}

// Whether the content is just what the padding leaves. If that doesn't fit, the content is empty.
pub spec fn Axis.leaves(self, frame: Extent, content: Extent, scale: Scale) -> Bool {
  before = @padding_before(frame.length, scale)
  left_over = frame.length - before - @padding_after(frame.length, scale)
  content.length == max(left_over, 0) and (left_over < 0 or content.start == frame.start + before)
}

// The content's length, plus the full-size padding that it has in a frame of this length.
pub spec fn Axis.padded(self, content: Int, length: Int) -> Int {
  @padding_before(length, full_size) + content + @padding_after(length, full_size)
}

spec fn Axis.has_room_for(self, content: Int, length: Int) -> Bool {
  length >= @min_length and length >= @padded(content, length)
}

pub spec fn Axis.is_shortest_around(self, content: Int, length: Int) -> Bool {
  @has_room_for(content, length)
    and every shorter in 0..length { not @has_room_for(content, shorter) }
}

// Where a frame of this length begins, when any spare room is split evenly around the content.
pub spec fn Axis.outer_start(self, start: Int, content: Int, length: Int) -> Int {
  start - @padding_before(length, full_size) - (length - @padded(content, length)) / 2
}

pub spec fn Axis.can_surround(self, start: Int, content: Int) -> Bool {
  content >= 0 and any length: Length {
    @is_shortest_around(content, length)
      and Int.min_value() <= @outer_start(start, content, length) <= Int.max_value() - length
  }
}
