// Examples of tips and aims, as a user sees them.

import framefit { Band, Frame, Ornament, Presence, Rect, TipError }

const rows: List<Band> = [:fixed(12), :stretch(10), :fixed(30)]
const crest: Band = :ornament(Ornament { name: "crest", length: 20 })

fn loose(name: Str, length: Int, presence: Presence = :required) -> Band {
  :ornament(Ornament { name, length, is_centered: false, presence })
}

fn bubble(tip: Int = 4) -> Frame {
  Frame.new([:fixed(12), :stretch(10), loose("tail", 20), :stretch(50), :fixed(12)], rows)
    .with_tip("tail", tip)
}

fn tooltip() -> Frame {
  Frame.new(
    [:fixed(6), :stretch(4), :fixed(6)],
    [:fixed(6), :stretch(4), loose("pointer", 9, :dropped_below(40)), :stretch(4), :fixed(6)],
  )
}

const wide = Rect { x: 100, width: 400, height: 90 }

test "a tail that isn't aimed drifts, and its tip goes with it" {
  layout = bubble().fit(wide)
  expect layout.ornaments["tail"].x == 171 and layout.tips["tail"] == 175
  expect layout.content == Rect { x: 112, y: 12, width: 376, height: 48 }
}

test "a tip can be anywhere from the start of its ornament to the end" {
  expect bubble(0).fit(wide).tips["tail"] == 171
  expect bubble(20).fit(wide).tips["tail"] == 191
  expect bubble(each(-1, 21, Int.min_value(), Int.max_value())) fails TipError.outside_ornament(
    "tail"
  )

  expect bubble().with_tip("tale", 4) fails TipError.unknown_ornament("tale")
}

test "marking a tip makes another frame, and leaves the first as it was" {
  frame = bubble()
  expect frame.with_tip("tail", 9).fit(wide).tips["tail"] == 180
  expect frame.fit(wide).tips["tail"] == 175
}

test "a tip is halved and then shrunk, and rounded down both times" {
  // At two thirds, the ornament is 4 long, and its tip goes from 3 to 2.
  frame = Frame.new([loose("pin", 7), :stretch(1)], rows)
  expect frame.fit(Rect { width: 50, height: 42 }).tips["pin"] == 3
  expect frame.fit(Rect { width: 50, height: 28 }).tips["pin"] == 2
  expect frame.fit(Rect { width: 50, height: 27 }).tips["pin"] == 1
  expect frame.fit(Rect { x: 5, width: 50, height: 0 }).tips["pin"] == 5
}

test "a centered ornament has a tip too" {
  frame = Frame.new([:stretch(1), crest, :stretch(9)], rows).with_tip("crest", 3)
  expect frame.fit(wide).tips["crest"] == 293
}

test "a row's tip is a y, and a dropped ornament has none" {
  expect tooltip().fit(Rect { y: 100, width: 50, height: 60 }).tips["pointer"] == 129
  expect tooltip().fit(Rect { y: 100, width: 50, height: 39 }).tips.is_empty()
}

fn tip_message(error: TipError) -> Text { "{error}" }

test tip_message {
  :unknown_ornament("tale") => "no ornament is named tale"
  :outside_ornament("tail") => "tail needs a tip that's from 0 to its length"
}
