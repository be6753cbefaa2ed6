// Examples of the content area, and of putting a frame around content.

import framefit { Band, Frame, Insets, Presence, Rect }
import ./helpers { crest, fit_columns, nine_slice, one_stretch, side_ornament }

const uneven = Insets { left: 10, top: 2, right: 30, bottom: 4 }

test "by default, the content runs from the first flexible band to the last" {
  frame = Frame.new([:fixed(3), :fixed(2), :stretch(1), crest, :repeat(4), :fixed(7)], nine_slice)
  expect frame.fit(Rect { width: 100, height: 50 }).content
    == Rect { x: 5, y: 8, width: 88, height: 34 }
}

fn leafy(presence: Presence) -> List<Band> {
  [:fixed(4), side_ornament("leaf", 20, presence), :stretch(1), :fixed(4)]
}

test "by default, the content gets the room that a dropped ornament leaves" {
  layout = fit_columns(leafy(:optional), 27)
  expect layout.dropped == ["leaf"]
  expect layout.content == Rect { x: 4, width: 19, height: 1 }
}

test "a frame around content keeps no room for an ornament that it drops" {
  layout =
    Frame.new(leafy(:dropped_below(100)), one_stretch).surround(Rect { width: 10, height: 1 })
  expect layout.dropped == ["leaf"]
  expect layout.bounds == Rect { x: -4, width: 18, height: 1 }
}

test "a frame around content grows for each ornament that appears" {
  columns = leafy(:optional) + [side_ornament("bud", 5, :dropped_below(45))]
  frame = Frame.new(columns, one_stretch)
  expect frame.surround(Rect { width: 19, height: 1 }).bounds.width == 27
  expect frame.surround(Rect { width: 20, height: 1 }).bounds.width == 53
}

test "padding that's given is kept when an ornament is dropped" {
  frame = Frame.new(leafy(:optional), one_stretch, Insets { left: 10, right: 4 })
  expect frame.fit(Rect { width: 27, height: 1 }).content == Rect { x: 10, width: 13, height: 1 }
}

test "padding is measured from the outer edges, and shrinks with the corners" {
  frame = Frame.new(nine_slice, nine_slice, uneven)
  expect frame.fit(Rect { x: 1, y: 1, width: 100, height: 50 }).content
    == Rect { x: 11, y: 3, width: 60, height: 44 }

  expect frame.fit(Rect { width: 100, height: 8 }).content
    == Rect { x: 5, y: 1, width: 80, height: 5 }
}

test "by default, the content begins where the shrunken fixed bands end" {
  columns: List<Band> = [:fixed(3), :fixed(3), :stretch(1)]
  layout = Frame.new(columns, nine_slice).fit(Rect { width: 10, height: 8 })
  expect layout.pieces()[2].destination.x == 2 and layout.content.x == 2
}

test "padding that doesn't fit leaves an empty content area inside the frame" {
  expect Frame.new(nine_slice, nine_slice, uneven).fit(Rect { width: 20, height: 20 }).content
    == Rect { x: 5, y: 2, width: 0, height: 14 }
}

test "a frame goes around content without moving it" {
  text = Rect { x: 50, y: 60, width: 70, height: 12 }
  layout = Frame.new(nine_slice, nine_slice, uneven).surround(text)
  expect layout.bounds == Rect { x: 40, y: 58, width: 110, height: 18 }
  expect layout.content == text
}

test "a frame around very small content keeps its corners, and has the content in the middle" {
  layout = Frame.new(nine_slice, nine_slice, Insets.all(2)).surround(Rect { width: 4, height: 0 })
  expect layout.bounds == Rect { x: -6, y: -8, width: 16, height: 16 }
  expect layout.content == Rect { x: -4, y: -6, width: 12, height: 12 }
}
