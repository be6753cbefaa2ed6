// Examples of frames that are below their minimum size.

import framefit { Band, Frame, Insets, Ornament, Rect }
import ./helpers {
  aim, crest, fit_columns, heights, nine_slice, one_stretch, side_ornament, thick, widths,
}

test "corners keep their size until they touch, and then shrink" {
  expect widths(fit_columns(nine_slice, 17)) == [8, 1, 8]
  expect widths(fit_columns(nine_slice, 16)) == [8, 8]
  expect widths(fit_columns(nine_slice, 15)) == [7, 1, 7]
  expect widths(fit_columns([:fixed(30), :stretch(1), :fixed(10)], 20)) == [15, 5]
  expect widths(fit_columns(nine_slice, 1)) == [1]
  expect widths(fit_columns(nine_slice, 0)) == []
}

test "corners that are too wide get shorter too" {
  button = Frame.new(nine_slice, nine_slice)
  expect (button.min_width(), button.min_height()) == (16, 16)

  pieces = button.fit(Rect { width: 8, height: 100 }).pieces()
  expect pieces[0].destination == Rect { width: 4, height: 4 }
  expect pieces.last()?.destination == Rect { x: 4, y: 96, width: 4, height: 4 }
}

test "motifs shrink with the corners, and a cut one shows the same part of the artwork" {
  frame = Frame.new([:repeat(10)], nine_slice)
  pieces = frame.fit(Rect { width: 12, height: 8 }).pieces().first_items(3)
  expect pieces.map(piece => (piece.source.width, piece.destination.width))
    == [(10, 5), (10, 5), (4, 2)]
}

test "the fixed parts shrink once the longer side no longer fits beside a centered ornament" {
  lopsided: List<Band> = [:fixed(30), :stretch(1), crest, :stretch(1), :fixed(10)]
  expect Frame.new(lopsided, one_stretch).min_width() == 80
  expect widths(fit_columns(lopsided, 80)) == [30, 20, 20, 10]
  expect widths(fit_columns(lopsided, 40)) == [15, 10, 10, 5]
}

test "a frame that's squeezed from above keeps its optional columns, and shrinks them" {
  frame = Frame.new([:stretch(1), side_ornament("leaf", 10, :optional)], nine_slice)
  expect frame.fit(Rect { width: 30, height: 8 }).ornaments.get("leaf")
    == Rect { x: 25, width: 5, height: 8 }
}

test "an optional ornament is measured at full size, even in a frame that has shrunk" {
  middle: Band = :ornament(Ornament { name: "crest", length: 40, presence: :optional })
  frame = Frame.new(
    [:fixed(24), :whole_repeats(16), middle, :whole_repeats(16), :fixed(24)],
    [:fixed(24), :stretch(16), :fixed(24)],
  )

  without = frame.fit(Rect { width: 87, height: 24 })
  expect without.dropped == ["crest"] and widths(without) == [12, 7, 8, 8, 8, 8, 8, 8, 8, 12]

  shown = frame.fit(Rect { width: 88, height: 24 })
  expect shown.ornaments["crest"] == Rect { x: 34, width: 20, height: 24 }
  expect widths(shown) == [12, 7, 7, 8, 20, 7, 7, 8, 12]
}

test "an ornament that shrinks to nothing has an empty area, and isn't dropped" {
  frame = Frame.new([:fixed(90), :stretch(1), crest, :stretch(1), :fixed(90)], one_stretch)
  layout = frame.fit(Rect { width: 9, height: 1 })
  expect layout.ornaments.get("crest") == Rect { x: 4, width: 0, height: 1 }
  expect layout.dropped == [] and layout.pieces().map(piece => piece.column) == [0, 3, 4]
}

const thin: List<Band> = [:fixed(1), :stretch(10), :fixed(1)]
const low = Rect { width: 200, height: 23 }

test "thin sides stay in a frame that's too low" {
  layout = Frame.new(thin, thick).fit(low)
  expect layout.pieces().size == 9
  expect widths(layout) == [1, 198, 1] and heights(layout) == [11, 1, 11]
  expect layout.content == Rect { x: 1, y: 11, width: 198, height: 1 }
}

test "a thin top and bottom stay in a frame that's too narrow" {
  expect heights(Frame.new(thick, thin).fit(Rect { width: 23, height: 200 })) == [1, 198, 1]
}

test "thin padding stays, and padding of 0 stays 0" {
  expect Frame.new(thin, thick, Insets { left: 1, right: 1 }).fit(low).content
    == Rect { x: 1, width: 198, height: 23 }

  expect Frame.new(thin, thick, Insets { right: 1 }).fit(low).content
    == Rect { width: 199, height: 23 }
}

test "a band of 0 stays 0" {
  expect widths(Frame.new([:fixed(0), :stretch(10), :fixed(1)], thick).fit(low)) == [199, 1]
}

test "thin sides stay at just the minimum width" {
  layout = Frame.new(thin, thick).fit(Rect { width: 2, height: 23 })
  expect layout.pieces().map(piece => piece.column) == [0, 2, 0, 2, 0, 2]
  expect widths(layout) == [1, 1]
}

test "an axis that's below its own minimum rounds down to nothing" {
  layout = Frame.new(thin, thick).fit(Rect { width: 1, height: 24 })
  expect layout.pieces().map(piece => piece.column) == [1, 1, 1]
  expect heights(layout) == [6, 12, 6]
}

test "a thin ornament and its tip's distance stay, and the tip is still on its aim" {
  pin = side_ornament("pin", 1, :optional)
  distance = each(0, 1)
  frame = Frame.new([:stretch(1), pin, :stretch(1)], thick).with_tip("pin", distance)
  layout = frame.fit_aimed(low, [aim("pin", 50)])
  expect layout.ornaments["pin"] == Rect { x: 50 - distance, width: 1, height: 23 }
  expect layout.tips["pin"] == 50
}

test "a frame with no height has no pieces, but keeps a unit of each column" {
  pin: Band = :ornament(Ornament { name: "pin", length: 1 })
  layout = Frame.new([:fixed(1), :stretch(4), pin, :stretch(4), :fixed(1)], thick)
    .fit(Rect { width: 10, height: 0 })

  expect layout.pieces() == [] and layout.dropped == []
  expect layout.ornaments["pin"] == Rect { x: 4, width: 1, height: 0 } and layout.tips["pin"] == 4
  expect layout.content == Rect { x: 1, width: 8, height: 0 }
}
