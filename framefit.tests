const huge = Int.max_value()
const plain: List<Band> = [:stretch(1)]
const nine_slice: List<Band> = [:fixed(8), :stretch(4), :fixed(8)]

// The widths of the pieces in a frame that has these columns and a single row.
fn widths(columns: [Band], width: Int) -> List<Int> {
  Frame.new(columns, plain)
    .fit(Rect { width, height: 1 })
    .pieces()
    .map(piece => piece.destination.width)
}

test "a button keeps its corners and stretches the rest" {
  button = Frame.new(nine_slice, nine_slice, origin: Point { x: 100, y: 200 })
  expect button.artwork() == Rect { x: 100, y: 200, width: 20, height: 20 }

  pieces = button.fit(Rect { x: -5, y: 10, width: 90, height: 30 }).pieces()
  expect pieces.size == 9
  expect pieces[1] == Piece {
    source: Rect { x: 108, y: 200, width: 4, height: 8 },
    destination: Rect { x: 3, y: 10, width: 74, height: 8 },
    column: 1,
    row: 0,
  }

  expect pieces[8].source == Rect { x: 112, y: 212, width: 8, height: 8 }
  expect pieces[8].destination == Rect { x: 77, y: 32, width: 8, height: 8 }
}

test "stretching bands share the slack in proportion to their lengths" {
  expect widths([:fixed(2), :stretch(1), :fixed(5), :stretch(3)], 47) == [2, 10, 5, 30]
}

test "corners keep their size until they touch, and then shrink" {
  expect widths(nine_slice, 17) == [8, 1, 8]
  expect widths(nine_slice, 16) == [8, 8]
  expect widths(nine_slice, 15) == [7, 1, 7]
  expect widths([:fixed(30), :stretch(1), :fixed(10)], 20) == [15, 5]
  expect widths(nine_slice, 1) == [1]
  expect widths(nine_slice, 0) == []
}

test "corners that are too wide get shorter too" {
  button = Frame.new(nine_slice, nine_slice)
  expect (button.min_width(), button.min_height()) == (16, 16)

  pieces = button.fit(Rect { width: 8, height: 100 }).pieces()
  expect pieces[0].destination == Rect { width: 4, height: 4 }
  expect pieces.last()?.destination == Rect { x: 4, y: 96, width: 4, height: 4 }
}

test "an empty fixed band is allowed, and draws nothing" {
  expect widths([:fixed(0), :stretch(1), :fixed(3)], 10) == [7, 3]
}

test "markup that can't be fitted is refused" {
  expect Frame.new([:stretch(1), :fixed(-1)], plain) fails FrameError.bad_length(:columns, 1)
  expect Frame.new(plain, [:stretch(0)]) fails FrameError.bad_length(:rows, 0)
  expect Frame.new([:fixed(4)], plain) fails FrameError.nothing_flexible(:columns)
  expect Frame.new(plain, []) fails FrameError.nothing_flexible(:rows)
  expect Frame.new([:fixed(huge), :stretch(1)], plain) fails FrameError.artwork_out_of_range
  expect Frame.new(plain, plain, origin: Point { y: huge }) fails FrameError.artwork_out_of_range
}

test "a target that isn't a rectangle is refused" {
  button = Frame.new(nine_slice, nine_slice)
  expect button.fit(Rect { width: -1, height: 5 }) fails FitError.negative_size
  expect button.fit(Rect { width: 5, height: -1 }) fails FitError.negative_size
  expect button.fit(Rect { x: 1, width: huge, height: 5 }) fails FitError.out_of_range
}

expect widths(nine_slice, huge) == [8, huge - 16, 8]
