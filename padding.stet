// The distance from a frame's edges to its content, along one axis.

import ./geometry { Extent }
import ./lengths { Length, portion }
import ./scale { Scale }

pub data Padding { before: Length, after: Length } where before <= Int.max_value() - after

pub fn Padding.shrunk(self, scale: Scale) -> Padding {
  Padding { before: scale.apply(@before), after: scale.apply(@after) }
}

// What's left of `frame` for content. If the padding doesn't fit, the content is empty, and lies
// where it divides the frame as the two paddings would.
pub fn Padding.inside(self, frame: Extent) -> Extent {
  both = @before + @after
  if both <= frame.length {
    return Extent { start: frame.start + @before, length: frame.length - both }
  }

  Extent { start: frame.start + portion(frame.length, @before, both), length: 0 }
}

// A frame of this length around `content`, with any spare room split evenly. Returns none if its
// ends wouldn't fit in an Int.
pub fn Padding.around(self, content: Extent, length: Length) -> Extent? {
  proved require @before + content.length + @after <= length

  spare = length - @before - content.length - @after
  start = try content.start.checked_sub(@before + spare / 2)
  if start.checked_add(length) is none { return none }
  Extent { start, length }
}
