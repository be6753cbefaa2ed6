// Examples of stretching a frame, and of listing, counting and visiting its pieces.

import framefit { Band, Frame, Piece, Point, Rect }
import ./helpers { Enough, fit_columns, highest, nine_slice, widths }

test "a button keeps its corners and stretches the rest" {
  button = Frame.new(nine_slice, nine_slice, origin: Point { x: 100, y: 200 })
  expect button.artwork() == Rect { x: 100, y: 200, width: 20, height: 20 }

  pieces = button.fit(Rect { x: -5, y: 10, width: 90, height: 30 }).pieces()
  expect pieces.size == 9
  expect pieces[1] == Piece {
    source: Rect { x: 108, y: 200, width: 4, height: 8 },
    destination: Rect { x: 3, y: 10, width: 74, height: 8 },
    column: 1,
    row: 0,
  }

  expect pieces[8].source == Rect { x: 112, y: 212, width: 8, height: 8 }
  expect pieces[8].destination == Rect { x: 77, y: 32, width: 8, height: 8 }
}

test "stretching bands share the slack in proportion to their lengths" {
  expect widths(fit_columns([:fixed(2), :stretch(1), :fixed(5), :stretch(3)], 47)) == [2, 10, 5, 30]
}

test "an empty fixed band is allowed, and draws nothing" {
  expect widths(fit_columns([:fixed(0), :stretch(1), :fixed(3)], 10)) == [7, 3]
}

expect widths(fit_columns(nine_slice, highest)) == [8, highest - 16, 8]

test "a vast layout can be counted and visited without being kept" {
  frame = Frame.new([:repeat(1)], [:whole_repeats(1)])
  layout = frame.fit(Rect { width: highest, height: highest })
  expect layout.piece_count() == i128(highest) * highest

  var visits = 0
  expect layout.each_piece(piece => {
    visits += 1
    if piece.destination.x == 2 { fail Enough {} }
  }) fails Enough {}

  expect visits == 3
}

test "an empty target has no pieces, however long it is" {
  frame = Frame.new([:repeat(1)], [:repeat(1)])
  layout = frame.fit(each(Rect { width: 0, height: highest }, Rect { width: highest, height: 0 }))
  expect layout.piece_count() == 0 and layout.pieces() == []
  layout.each_piece(_ => { fail Enough {} })
}

test "visiting a thin frame isn't slowed by all the columns that have no room" {
  columns: List<Band> = List.filled(100_000, :repeat(1))
  layout = Frame.new(columns, [:repeat(1)]).fit(Rect { width: 1, height: 1_000_000 })
  var visits = 0
  layout.each_piece(_ => { visits += 1 })
  expect visits == 1_000_000
}
