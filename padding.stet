// The distance from a frame's edges to its content, along one axis.

import ./lengths { Length, Scale, portion }

pub data Padding { before: Length, after: Length } where before <= Int.max_value() - after

// A stretch of one axis.
pub data Extent { start: Int, length: Length }

// What's left of `frame` for content. The padding shrinks along with the corners. If it still
// doesn't fit, the content is empty, and lies where it divides the frame as the two paddings would.
pub fn Padding.inside(self, frame: Extent, scale: Scale) -> Extent {
  before = scale.apply(@before)
  both = before + scale.apply(@after)
  if both <= frame.length {
    return Extent { start: frame.start + before, length: frame.length - both }
  }

  Extent { start: frame.start + portion(frame.length, before, both), length: 0 }
}

// The shortest frame of at least `min_length` that has room for `content`, with any spare room
// split evenly around it. Returns none if its ends wouldn't fit in an Int.
pub fn Padding.around(self, content: Extent, min_length: Length) -> Extent? {
  padded = try content.length.checked_add(@before + @after)
  length = max(padded, min_length)
  start = try content.start.checked_sub(@before + (length - padded) / 2)
  if start.checked_add(length) is none { return none }
  Extent { start, length }
}

// Whether the content is at exactly this distance from the frame's ends, if there's room for that.
pub spec fn Padding.is_kept(self, frame: Extent, content: Extent) -> Bool {
  left_over = frame.length - @before - @after
  left_over < 0 or (content.start == frame.start + @before and content.length == left_over)
}

// The same, for padding that has shrunk. If it still doesn't fit, the content is empty.
pub spec fn Padding.is_kept_at(self, scale: Scale, frame: Extent, content: Extent) -> Bool {
  before = @before * scale.numerator / scale.denominator
  left_over = frame.length - before - @after * scale.numerator / scale.denominator
  content.length == max(left_over, 0) and (left_over < 0 or content.start == frame.start + before)
}

// Where a frame around this content begins, when any spare room is split evenly.
pub spec fn Padding.outer_start(self, start: Int, length: Int, min_length: Int) -> Int {
  start - @before - max(min_length - length - @before - @after, 0) / 2
}

pub spec fn Padding.can_surround(self, start: Int, length: Int, min_length: Int) -> Bool {
  outer_start = @outer_start(start, length, min_length)
  outer_length = max(length + @before + @after, min_length)
  length >= 0
    and outer_start >= Int.min_value()
    and max(outer_start, 0) + outer_length <= Int.max_value()
}
