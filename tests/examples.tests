// Examples of fitting and surrounding, as a user sees them.

import framefit {
  Band, FitError, Frame, FrameError, Insets, Ornament, Piece, Point, Presence, Rect,
}
import ./helpers {
  crest, fit_columns, highest, lowest, nine_slice, one_stretch, side_ornament, widths,
}

test "a button keeps its corners and stretches the rest" {
  button = Frame.new(nine_slice, nine_slice, origin: Point { x: 100, y: 200 })
  expect button.artwork() == Rect { x: 100, y: 200, width: 20, height: 20 }

  pieces = button.fit(Rect { x: -5, y: 10, width: 90, height: 30 }).pieces()
  expect pieces.size == 9
  expect pieces[1] == Piece {
    source: Rect { x: 108, y: 200, width: 4, height: 8 },
    destination: Rect { x: 3, y: 10, width: 74, height: 8 },
    column: 1,
    row: 0,
  }

  expect pieces[8].source == Rect { x: 112, y: 212, width: 8, height: 8 }
  expect pieces[8].destination == Rect { x: 77, y: 32, width: 8, height: 8 }
}

test "stretching bands share the slack in proportion to their lengths" {
  expect widths(fit_columns([:fixed(2), :stretch(1), :fixed(5), :stretch(3)], 47)) == [2, 10, 5, 30]
}

test "corners keep their size until they touch, and then shrink" {
  expect widths(fit_columns(nine_slice, 17)) == [8, 1, 8]
  expect widths(fit_columns(nine_slice, 16)) == [8, 8]
  expect widths(fit_columns(nine_slice, 15)) == [7, 1, 7]
  expect widths(fit_columns([:fixed(30), :stretch(1), :fixed(10)], 20)) == [15, 5]
  expect widths(fit_columns(nine_slice, 1)) == [1]
  expect widths(fit_columns(nine_slice, 0)) == []
}

test "corners that are too wide get shorter too" {
  button = Frame.new(nine_slice, nine_slice)
  expect (button.min_width(), button.min_height()) == (16, 16)

  pieces = button.fit(Rect { width: 8, height: 100 }).pieces()
  expect pieces[0].destination == Rect { width: 4, height: 4 }
  expect pieces.last()?.destination == Rect { x: 4, y: 96, width: 4, height: 4 }
}

test "an empty fixed band is allowed, and draws nothing" {
  expect widths(fit_columns([:fixed(0), :stretch(1), :fixed(3)], 10)) == [7, 3]
}

test "markup that can't be fitted is refused" {
  expect Frame.new([:stretch(1), :fixed(-1)], one_stretch) fails FrameError.bad_length(:columns, 1)
  expect Frame.new(one_stretch, [:stretch(0)]) fails FrameError.bad_length(:rows, 0)
  expect Frame.new([:fixed(4)], one_stretch) fails FrameError.nothing_flexible(:columns)
  expect Frame.new(one_stretch, []) fails FrameError.nothing_flexible(:rows)
  expect Frame.new(
    [:fixed(highest), :stretch(1)],
    one_stretch,
  ) fails FrameError.artwork_out_of_range
  expect Frame.new(one_stretch, one_stretch, origin: Point {
    y: highest,
  }) fails FrameError.artwork_out_of_range
}

test "a target that isn't a rectangle is refused" {
  button = Frame.new(nine_slice, nine_slice)
  expect button.fit(Rect { width: -1, height: 5 }) fails FitError.negative_size
  expect button.fit(Rect { width: 5, height: -1 }) fails FitError.negative_size
  expect button.fit(Rect { x: 1, width: highest, height: 5 }) fails FitError.out_of_range
}

expect widths(fit_columns(nine_slice, highest)) == [8, highest - 16, 8]

test "a repeating band keeps its motif's length, and cuts off the last copy" {
  frame = Frame.new([:fixed(3), :repeat(10), :fixed(3)], one_stretch)
  pieces = frame.fit(Rect { width: 30, height: 1 }).pieces()
  expect pieces.map(piece => piece.destination.width) == [3, 10, 10, 4, 3]
  expect pieces[3].source == Rect { x: 3, width: 4, height: 1 }
}

test "motifs shrink with the corners, and a cut one shows the same part of the artwork" {
  frame = Frame.new([:repeat(10)], nine_slice)
  pieces = frame.fit(Rect { width: 12, height: 8 }).pieces().first_items(3)
  expect pieces.map(piece => (piece.source.width, piece.destination.width))
    == [(10, 5), (10, 5), (4, 2)]
}

test "whole repeats take the nearest count, and are scaled to fill their band" {
  expect widths(fit_columns([:whole_repeats(10)], 30)) == [10, 10, 10]
  expect widths(fit_columns([:whole_repeats(10)], 34)) == [11, 11, 12]
  expect widths(fit_columns([:whole_repeats(10)], 35)) == [8, 9, 9, 9]
  expect widths(fit_columns([:fixed(2), :whole_repeats(10), :fixed(2)], 7)) == [2, 3, 2]
  expect widths(fit_columns([:fixed(2), :whole_repeats(10), :fixed(2)], 4)) == [2, 2]
}

test "whole repeats keep their length if another band can take up the rest" {
  beads: List<Band> = [:stretch(1), :whole_repeats(10), :stretch(1)]
  expect widths(fit_columns(beads, 38)) == [4, 10, 10, 10, 4]
  expect widths(fit_columns(beads, 30)) == [10, 10, 10]
  expect widths(fit_columns(beads, 19)) == [4, 10, 5]
  expect widths(fit_columns(beads, 9)) == [4, 5]
}

test "matching bands of whole repeats get the same count" {
  expect widths(fit_columns([:whole_repeats(10), :fixed(1), :whole_repeats(10)], 50))
    == [12, 12, 1, 12, 13]
}

test "a copy is never thinner than one unit" {
  expect widths(fit_columns([:whole_repeats(1), :whole_repeats(1)], 5)) == [1, 1, 1, 1, 1]
}

data Enough { piece: Piece }

test "a vast layout can be counted and visited without being kept" {
  frame = Frame.new([:repeat(1)], [:whole_repeats(1)])
  layout = frame.fit(Rect { width: highest, height: highest })
  expect layout.piece_count() == i128(highest) * highest

  var visits = 0
  expect layout.each_piece(piece => {
    visits += 1
    if piece.destination.x == 2 { fail Enough { piece } }
  }) fails Enough { .. }

  expect visits == 3
}

test "an empty target has no pieces, however long it is" {
  frame = Frame.new([:repeat(1)], [:repeat(1)])
  layout = frame.fit(each(Rect { width: 0, height: highest }, Rect { width: highest, height: 0 }))
  expect layout.piece_count() == 0 and layout.pieces() == []
  layout.each_piece(piece => { fail Enough { piece } })
}

test "visiting a thin frame isn't slowed by all the columns that have no room" {
  columns: List<Band> = List.filled(100_000, :repeat(1))
  layout = Frame.new(columns, [:repeat(1)]).fit(Rect { width: 1, height: 1_000_000 })
  var visits = 0
  layout.each_piece(_ => { visits += 1 })
  expect visits == 1_000_000
}

test "a centered ornament is in the middle, however the artwork was drawn around it" {
  frame = Frame.new([:fixed(5), :stretch(1), crest, :stretch(50), :fixed(9)], one_stretch)
  layout = frame.fit(Rect { x: 10, y: 7, width: 101, height: 3 })
  expect layout.ornaments.get("crest") == Rect { x: 50, y: 7, width: 20, height: 3 }
  expect layout.pieces().map(piece => piece.destination.width) == [5, 35, 20, 32, 9]
}

test "a row can be an ornament too" {
  layout =
    Frame.new(one_stretch, [:stretch(1), crest, :stretch(3)]).fit(Rect { width: 4, height: 60 })
  expect layout.ornaments.get("crest") == Rect { y: 20, width: 4, height: 20 }
}

test "an odd unit doesn't give one side more motifs than the other" {
  expect widths(fit_columns([:whole_repeats(10), crest, :whole_repeats(10)], 69))
    == [12, 12, 20, 12, 13]
}

test "a single unit beside a centered ornament still has to show a whole motif" {
  expect widths(fit_columns([:whole_repeats(10), crest, :whole_repeats(10)], 21)) == [20, 1]
}

test "an ornament that shrinks to nothing has an empty area, and isn't dropped" {
  frame = Frame.new([:fixed(90), :stretch(1), crest, :stretch(1), :fixed(90)], one_stretch)
  layout = frame.fit(Rect { width: 9, height: 1 })
  expect layout.ornaments.get("crest") == Rect { x: 4, width: 0, height: 1 }
  expect layout.dropped == [] and layout.pieces().map(piece => piece.column) == [0, 3, 4]
}

test "the fixed parts shrink once the longer side no longer fits beside a centered ornament" {
  lopsided: List<Band> = [:fixed(30), :stretch(1), crest, :stretch(1), :fixed(10)]
  expect Frame.new(lopsided, one_stretch).min_width() == 80
  expect widths(fit_columns(lopsided, 80)) == [30, 20, 20, 10]
  expect widths(fit_columns(lopsided, 40)) == [15, 10, 10, 5]
}

test "an ornament that isn't centered moves with the bands around it" {
  layout = fit_columns([:stretch(1), side_ornament("tail", 6), :stretch(3)], 46)
  expect layout.ornaments.get("tail") == Rect { x: 10, width: 6, height: 1 }
}

test "ornaments that couldn't be centered or told apart are refused" {
  seal: Band = :ornament(Ornament { name: "seal", length: 4 })
  gap: Band = :stretch(1)
  expect Frame.new([:fixed(1), crest, gap], one_stretch) fails FrameError.cannot_center("crest")
  expect Frame.new(one_stretch, [gap, crest]) fails FrameError.cannot_center("crest")
  expect Frame.new([gap, crest, gap, seal, gap], one_stretch) fails FrameError.center_taken("seal")
  expect Frame.new([gap, seal, gap], [gap, seal, gap]) fails FrameError.duplicate_name("seal")
  expect Frame.new(
    [:fixed(highest / 2), gap, seal, gap],
    one_stretch,
  ) fails FrameError.artwork_out_of_range
}

test "an optional ornament is dropped before any corner shrinks" {
  seal: Band = :ornament(Ornament { name: "seal", length: 20, presence: :optional })
  columns: List<Band> = [:fixed(8), :stretch(1), seal, :stretch(1), :fixed(4)]
  expect Frame.new(columns, one_stretch).min_width() == 12
  expect widths(fit_columns(columns, 36)) == [8, 20, 4, 4]
    and fit_columns(columns, 36).dropped == []
  expect widths(fit_columns(columns, 35)) == [8, 11, 12, 4]
    and fit_columns(columns, 35).dropped == ["seal"]
  expect widths(fit_columns(columns, 6)) == [4, 2]
}

test "an ornament can be dropped while there's still room for it" {
  columns: List<Band> = [:stretch(1), side_ornament("leaf", 5, :dropped_below(100))]
  expect fit_columns(columns, 100).dropped == []
  expect fit_columns(columns, 99).dropped == ["leaf"]
}

test "ornaments are dropped from the highest threshold down, and a pair goes together" {
  columns: List<Band> = [
    side_ornament("left", 10, :dropped_below(1)),
    :stretch(1),
    side_ornament("tail", 10, :optional),
    side_ornament("pin", 2, :required),
    side_ornament("right", 10, :dropped_below(1)),
  ]

  expect fit_columns(columns, 32).dropped == []
  expect fit_columns(columns, 31).dropped == ["left", "right"]
  expect fit_columns(columns, 12).dropped == ["left", "right"]
  expect fit_columns(columns, each(11, 0)).dropped == ["left", "tail", "right"]
}

test "a frame that's squeezed from above keeps its optional columns, and shrinks them" {
  frame = Frame.new([:stretch(1), side_ornament("leaf", 10, :optional)], nine_slice)
  expect frame.fit(Rect { width: 30, height: 8 }).ornaments.get("leaf")
    == Rect { x: 25, width: 5, height: 8 }
}

const uneven = Insets { left: 10, top: 2, right: 30, bottom: 4 }

test "by default, the content runs from the first flexible band to the last" {
  frame = Frame.new([:fixed(3), :fixed(2), :stretch(1), crest, :repeat(4), :fixed(7)], nine_slice)
  expect frame.fit(Rect { width: 100, height: 50 }).content
    == Rect { x: 5, y: 8, width: 88, height: 34 }
}

fn leafy(presence: Presence) -> List<Band> {
  [:fixed(4), side_ornament("leaf", 20, presence), :stretch(1), :fixed(4)]
}

test "by default, the content gets the room that a dropped ornament leaves" {
  layout = fit_columns(leafy(:optional), 27)
  expect layout.dropped == ["leaf"]
  expect layout.content == Rect { x: 4, width: 19, height: 1 }
}

test "a frame around content keeps no room for an ornament that it drops" {
  layout =
    Frame.new(leafy(:dropped_below(100)), one_stretch).surround(Rect { width: 10, height: 1 })
  expect layout.dropped == ["leaf"]
  expect layout.bounds == Rect { x: -4, width: 18, height: 1 }
}

test "a frame around content grows for each ornament that appears" {
  columns = leafy(:optional) + [side_ornament("bud", 5, :dropped_below(45))]
  frame = Frame.new(columns, one_stretch)
  expect frame.surround(Rect { width: 19, height: 1 }).bounds.width == 27
  expect frame.surround(Rect { width: 20, height: 1 }).bounds.width == 53
}

test "padding that's given is kept when an ornament is dropped" {
  frame = Frame.new(leafy(:optional), one_stretch, Insets { left: 10, right: 4 })
  expect frame.fit(Rect { width: 27, height: 1 }).content == Rect { x: 10, width: 13, height: 1 }
}

test "padding is measured from the outer edges, and shrinks with the corners" {
  frame = Frame.new(nine_slice, nine_slice, uneven)
  expect frame.fit(Rect { x: 1, y: 1, width: 100, height: 50 }).content
    == Rect { x: 11, y: 3, width: 60, height: 44 }

  expect frame.fit(Rect { width: 100, height: 8 }).content
    == Rect { x: 5, y: 1, width: 80, height: 5 }
}

test "by default, the content begins where the shrunken fixed bands end" {
  columns: List<Band> = [:fixed(3), :fixed(3), :stretch(1)]
  layout = Frame.new(columns, nine_slice).fit(Rect { width: 10, height: 8 })
  expect layout.pieces()[2].destination.x == 2 and layout.content.x == 2
}

test "padding that doesn't fit leaves an empty content area inside the frame" {
  expect Frame.new(nine_slice, nine_slice, uneven).fit(Rect { width: 20, height: 20 }).content
    == Rect { x: 5, y: 2, width: 0, height: 14 }
}

test "a frame goes around content without moving it" {
  text = Rect { x: 50, y: 60, width: 70, height: 12 }
  layout = Frame.new(nine_slice, nine_slice, uneven).surround(text)
  expect layout.bounds == Rect { x: 40, y: 58, width: 110, height: 18 }
  expect layout.content == text
}

test "a frame around very small content keeps its corners, and has the content in the middle" {
  layout = Frame.new(nine_slice, nine_slice, Insets.all(2)).surround(Rect { width: 4, height: 0 })
  expect layout.bounds == Rect { x: -6, y: -8, width: 16, height: 16 }
  expect layout.content == Rect { x: -4, y: -6, width: 12, height: 12 }
}

test "padding and content that are out of range are refused" {
  expect Frame.new(one_stretch, one_stretch, Insets {
    bottom: -1,
  }) fails FrameError.negative_padding

  expect Frame.new(
    one_stretch,
    one_stretch,
    Insets.all(highest),
  ) fails FrameError.artwork_out_of_range

  frame = Frame.new(nine_slice, nine_slice)
  expect frame.surround(Rect { width: 1, height: -1 }) fails FitError.negative_size
  expect frame.surround(
    each(
      Rect { width: highest, height: 1 },
      Rect { x: lowest, width: 1, height: 1 },
      Rect { y: highest - 5, width: 1, height: 1 },
    )
  ) fails FitError.out_of_range
}

fn frame_message(error: FrameError) -> Text { "{error}" }

test frame_message {
  :bad_length(:rows, 2)       => "rows[2] needs a length of at least 1, or at least 0 if it's fixed"
  :nothing_flexible(:columns) => "the columns need a band that stretches or repeats"
  :cannot_center("crest")     => "crest needs a band that stretches or repeats on each side of it"
  :center_taken("seal")       => "seal can't be centered, since another ornament is"
  :duplicate_name("seal")     => "two ornaments are named seal"
}
