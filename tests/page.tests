// Examples of keeping a frame on a page, as a user sees them.

import framefit {
  AimError, Band, FitError, Frame, Insets, Ornament, PageTooSmall, Piece, Point, Rect,
}
import ./helpers { aim, bubble, highest, lowest, side_ornament, thick, widths }

const page = Rect { width: 320, height: 240 }
const text = Rect { x: 200, y: 50, width: 100, height: 20 }

test "a frame that's inside the page stays where it is, even if it touches every edge" {
  bounds = Rect { x: 188, y: 38, width: 124, height: 62 }
  aims = [aim("tail", 250, 200)]
  placed = bubble().surround_within(text, each(page, bounds), aims)
  expect placed.layout.bounds == bounds and placed.layout.tips["tail"] == 250
  expect placed.content == text
  expect placed.layout.pieces() == bubble().surround_aimed(text, aims).pieces()
}

test "a frame that hangs over moves in with its content, and its tail slides back to the aim" {
  placed = bubble().surround_within(Rect { ..text, x: 250 }, page, [aim("tail", 280, 200)])
  expect placed.layout.bounds == Rect { x: 196, y: 38, width: 124, height: 62 }
  expect placed.content == Rect { x: 208, y: 50, width: 100, height: 20 }
  expect widths(placed.layout) == [12, 68, 20, 12, 12]
  expect placed.layout.tips["tail"] == 280
}

test "an aim may be off the page" {
  placed = bubble().surround_within(Rect { ..text, x: 250 }, page, [aim("tail", 400, 200)])
  expect placed.layout.bounds == Rect { x: 196, y: 38, width: 124, height: 62 }
  expect placed.layout.tips["tail"] == 292
}

test "a frame moves across and down, and a tail that isn't aimed goes with it" {
  placed = bubble().surround_within(Rect { ..text, x: 2, y: 5 }, page)
  expect placed.layout.bounds == Rect { width: 124, height: 62 }
  expect placed.content == Rect { x: 12, y: 12, width: 100, height: 20 }
  expect placed.layout.tips["tail"] == 29
}

test "small content keeps its size, and its place in the content area" {
  placed = bubble().surround_within(Rect { x: 315, y: 230, width: 4, height: 6 }, page)
  expect placed.layout.bounds == Rect { x: 276, y: 192, width: 44, height: 48 }
  expect placed.layout.content == Rect { x: 288, y: 204, width: 20, height: 6 }
  expect placed.content == Rect { x: 296, y: 204, width: 4, height: 6 }
}

test "content that's far off the page comes in, and the frame drops what it would have" {
  middle: Band = :ornament(Ornament { name: "crest", length: 40, presence: :optional })
  frame = Frame.new(
    [:fixed(24), :whole_repeats(16), middle, :whole_repeats(16), :fixed(24)],
    [:fixed(24), :stretch(16), :fixed(24)],
    Insets.all(30),
  )

  label = Rect { x: 1000, y: -1000, width: 20, height: 12 }
  placed = frame.surround_within(label, Rect { x: -100, y: -100, width: 200, height: 200 })
  expect placed.layout.bounds == Rect { x: 20, y: -100, width: 80, height: 72 }
  expect placed.content == Rect { x: 50, y: -70, width: 20, height: 12 }
  expect placed.layout.dropped == ["crest"] and frame.surround(label).dropped == ["crest"]
}

test "a frame can move further than an Int can count" {
  far_text = Rect { ..text, x: lowest + 12, y: highest - 50 }
  far_page = Rect { ..page, x: highest - 320, y: lowest }
  placed = bubble().surround_within(far_text, far_page, [aim("tail", lowest, 0)])
  expect placed.layout.bounds == Rect { x: highest - 320, y: lowest + 178, width: 124, height: 62 }
  expect placed.content == Rect { ..text, x: highest - 308, y: lowest + 190 }
  expect placed.layout.tips["tail"] == highest - 304
}

test "a page is refused as a target is" {
  negative = each(Rect { ..page, width: -1 }, Rect { ..page, height: -1 })
  expect bubble().surround_within(text, negative) fails FitError.negative_size

  too_far = each(Rect { ..page, x: highest }, Rect { ..page, y: highest - 239 })
  expect bubble().surround_within(text, too_far) fails FitError.out_of_range
}

test "a page that's out of range isn't blamed on the frame" {
  expect bubble().surround_within(text, Rect { ..page, x: highest }) fails FitError(error)
    and error == :out_of_range
    and "{error}" == "a size or an edge wouldn't fit in an Int"
}

test "aims and content are refused as they are with no page, whatever the page is" {
  any_page =
    each(page, Rect { ..page, width: -1 }, Rect { ..page, x: highest }, Rect { ..page, width: 0 })

  negative = Rect { ..text, height: -1 }
  too_far = Rect { ..text, x: lowest }
  expect bubble().surround_within(negative, any_page) fails FitError.negative_size
  expect bubble().surround_within(too_far, any_page) fails FitError.out_of_range

  content = each(text, negative, too_far)
  aims = [aim("tale", 250, 200)]
  expect bubble().surround_within(content, any_page, aims) fails AimError.unknown_ornament("tale")
}

test "a frame that's wider or taller than the page is refused" {
  small =
    each(Rect { ..page, width: 123 }, Rect { ..page, height: 61 }, Rect { width: 0, height: 0 })
  expect bubble().surround_within(text, small) fails PageTooSmall {
    needed_width: 124,
    needed_height: 62,
  }
}

expect "{PageTooSmall { needed_width: 124, needed_height: 62 }}"
  == "the frame needs a page of at least 124 by 62"

test "a frame that's one unit too wide is refused, with the size that it needs" {
  expect bubble().surround_within(Rect { ..text, x: 0, width: 297 }, page) fails PageTooSmall(error)
    and "{error}" == "the frame needs a page of at least 321 by 62"
}

test "an empty frame fits on an empty page" {
  spot = Rect { x: 7, y: -7, width: 0, height: 0 }
  frame = Frame.new([:stretch(1)], [:stretch(1)])
  placed = frame.surround_within(Rect { width: 0, height: 0 }, spot)
  expect placed.layout.bounds == spot and placed.content == spot
}

test "an optional ornament that appears can make a frame too wide for its page" {
  leaf = side_ornament("leaf", 30, :dropped_below(100))
  frame = Frame.new([:fixed(10), leaf, :stretch(10), :fixed(10)], thick)
  panel = Rect { width: 120, height: 100 }
  placed = frame.surround_within(Rect { width: 79, height: 10 }, panel)
  expect placed.layout.bounds == Rect { width: 99, height: 34 }
    and placed.layout.dropped == ["leaf"]
  expect placed.content == Rect { x: 10, y: 12, width: 79, height: 10 }

  expect frame.surround_within(Rect { width: 80, height: 10 }, panel) fails PageTooSmall(error)
    and "{error}" == "the frame needs a page of at least 130 by 34"
}

test "content that moves onto the page can cover an aim" {
  above = Rect { x: 100, y: -20, width: 100, height: 20 }
  placed = bubble().surround_within(above, page, [aim("tail", 150, 30)])
  expect placed.layout.bounds == Rect { x: 88, width: 124, height: 62 }
  expect placed.layout.tips["tail"] == 150
  expect placed.content == Rect { x: 100, y: 12, width: 100, height: 20 }
}

test "a column and a row can both be aimed on a page, from a sprite sheet" {
  frame = Frame.new(
    [:fixed(6), :stretch(4), side_ornament("tail", 8), :stretch(4), :fixed(6)],
    [:fixed(6), :stretch(4), side_ornament("pointer", 9), :stretch(4), :fixed(6)],
    origin: Point { x: 100, y: 200 },
  ).with_tip("tail", 2)

  label = Rect { x: 90, y: 70, width: 40, height: 30 }
  aims = [aim("pointer", 0, 80), aim("tail", 70, 0)]
  placed = frame.surround_within(label, Rect { width: 120, height: 100 }, aims)
  expect placed.layout.bounds == Rect { x: 68, y: 58, width: 52, height: 42 }
  expect placed.content == Rect { x: 74, y: 64, width: 40, height: 30 }
  expect placed.layout.tips == Map.of_pairs([("tail", 76), ("pointer", 80)])

  pieces = placed.layout.pieces()
  expect pieces.size == 20
  expect pieces.has(Piece {
    source: Rect { x: 110, y: 210, width: 8, height: 9 },
    destination: Rect { x: 74, y: 76, width: 8, height: 9 },
    column: 2,
    row: 2,
  })
}
