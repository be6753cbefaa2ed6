// Rectangles, in whole units such as pixels. x grows to the right, and y grows downward.

pub data Point { x: Int = 0, y: Int = 0 }

// Includes its left and top edges, but not its right and bottom ones.
pub data Rect { x: Int = 0, y: Int = 0, width: Int, height: Int }

// Whether the right and bottom edges fit in an Int.
pub fn Rect.is_in_range(self) -> Bool {
  @x.checked_add(@width) is not none and @y.checked_add(@height) is not none
}
