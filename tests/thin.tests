// Examples of lengths that would round down to nothing as a frame shrinks.

import framefit { Band, Frame, Insets, Rect }
import ./helpers { aim, heights, side_ornament, thick, widths }

const thin: List<Band> = [:fixed(1), :stretch(10), :fixed(1)]
const low = Rect { width: 200, height: 23 }

test "thin sides stay in a frame that's too low" {
  layout = Frame.new(thin, thick).fit(low)
  expect layout.pieces().size == 9
  expect widths(layout) == [1, 198, 1] and heights(layout) == [11, 1, 11]
  expect layout.content == Rect { x: 1, y: 11, width: 198, height: 1 }
}

test "a thin top and bottom stay in a frame that's too narrow" {
  expect heights(Frame.new(thick, thin).fit(Rect { width: 23, height: 200 })) == [1, 198, 1]
}

test "thin padding stays, and padding of 0 stays 0" {
  expect Frame.new(thin, thick, Insets { left: 1, right: 1 }).fit(low).content
    == Rect { x: 1, width: 198, height: 23 }

  expect Frame.new(thin, thick, Insets { right: 1 }).fit(low).content
    == Rect { width: 199, height: 23 }
}

test "a band of 0 stays 0" {
  expect widths(Frame.new([:fixed(0), :stretch(10), :fixed(1)], thick).fit(low)) == [199, 1]
}

test "thin sides stay at just the minimum width" {
  layout = Frame.new(thin, thick).fit(Rect { width: 2, height: 23 })
  expect layout.pieces().map(piece => piece.column) == [0, 2, 0, 2, 0, 2]
  expect widths(layout) == [1, 1]
}

test "an axis that's below its own minimum rounds down to nothing" {
  layout = Frame.new(thin, thick).fit(Rect { width: 1, height: 24 })
  expect layout.pieces().map(piece => piece.column) == [1, 1, 1]
  expect heights(layout) == [6, 12, 6]
}

test "a thin ornament and its tip's distance stay, and the tip is still on its aim" {
  pin = side_ornament("pin", 1, :optional)
  distance = each(0, 1)
  frame = Frame.new([:stretch(1), pin, :stretch(1)], thick).with_tip("pin", distance)
  layout = frame.fit_aimed(low, [aim("pin", 50)])
  expect layout.ornaments["pin"] == Rect { x: 50 - distance, width: 1, height: 23 }
  expect layout.tips["pin"] == 50
}
