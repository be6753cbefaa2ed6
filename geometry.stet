// Rectangles, in whole units such as pixels. x grows to the right, and y grows downward.

import ./lengths { Length }

pub data Point { x: Int = 0, y: Int = 0 }

// Includes its left and top edges, but not its right and bottom ones.
pub data Rect { x: Int = 0, y: Int = 0, width: Int, height: Int }

// A distance inward from each edge of a rectangle.
pub data Insets { left: Int = 0, top: Int = 0, right: Int = 0, bottom: Int = 0 }

pub fn Insets.all(distance: Int) -> Insets {
  Insets { left: distance, top: distance, right: distance, bottom: distance }
}

// Whether the right and bottom edges fit in an Int.
pub fn Rect.is_in_range(self) -> Bool {
  claim result
    == (Int.min_value() <= @x + @width <= Int.max_value()
      and Int.min_value() <= @y + @height <= Int.max_value())

  @x.checked_add(@width) is not none and @y.checked_add(@height) is not none
}

pub spec fn Rect.holds(self, x: Int, y: Int) -> Bool {
  @x <= x < @x + @width and @y <= y < @y + @height
}

pub spec fn Rect.encloses(self, inner: Rect) -> Bool {
  @x <= inner.x <= inner.x + inner.width <= @x + @width
    and @y <= inner.y <= inner.y + inner.height <= @y + @height
}

pub spec fn Insets.is_valid(self) -> Bool {
  min(min(@left, @right), min(@top, @bottom)) >= 0
    and max(@left + @right, @top + @bottom) <= Int.max_value()
}

// An interval of one axis.
pub data Extent { start: Int, length: Length }

pub fn horizontal(rect: Rect) -> Extent {
  require rect.width >= 0
  claim result.start == rect.x and result.length == rect.width

  Extent { start: rect.x, length: rect.width }
}

pub fn vertical(rect: Rect) -> Extent {
  require rect.height >= 0
  claim result.start == rect.y and result.length == rect.height

  Extent { start: rect.y, length: rect.height }
}

pub fn rect_of(across: Extent, down: Extent) -> Rect {
  Rect { x: across.start, y: down.start, width: across.length, height: down.length }
}
