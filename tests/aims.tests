// Examples of tips and aims, as a user sees them.

import framefit { AimError, Band, FitError, Frame, Layout, Ornament, Rect, TipError }
import ./helpers {
  aim, bubble, bubble_rows, crest, heights, highest, lowest, side_ornament, widths,
}

fn tooltip() -> Frame {
  Frame.new(
    [:fixed(6), :stretch(4), :fixed(6)],
    [
      :fixed(6),
      :stretch(4),
      side_ornament("pointer", 9, :dropped_below(40)),
      :stretch(4),
      :fixed(6),
    ],
  )
}

const wide = Rect { x: 100, width: 400, height: 90 }
const medium = Rect { width: 200, height: 90 }

test "a tail that isn't aimed drifts, and its tip goes with it" {
  layout = bubble().fit(wide)
  expect layout.ornaments["tail"].x == 171 and layout.tips["tail"] == 175
  expect layout.content == Rect { x: 112, y: 12, width: 376, height: 48 }
}

test "a tip can be anywhere from the start of its ornament to the end" {
  expect bubble(0).fit(wide).tips["tail"] == 171
  expect bubble(20).fit(wide).tips["tail"] == 191
  expect bubble(each(-1, 21, lowest, highest)) fails TipError.outside_ornament("tail")

  expect bubble().with_tip("tale", 4) fails TipError.unknown_ornament("tale")
}

test "marking a tip makes another frame, and leaves the first as it was" {
  frame = bubble()
  expect frame.with_tip("tail", 9).fit(wide).tips["tail"] == 180
  expect frame.fit(wide).tips["tail"] == 175
}

test "a tip is halved and then shrunk, and rounded down both times" {
  // At two thirds, the ornament is 4 long, and its tip goes from 3 to 2.
  frame = Frame.new([side_ornament("pin", 7), :stretch(1)], bubble_rows)
  expect frame.fit(Rect { width: 50, height: 42 }).tips["pin"] == 3
  expect frame.fit(Rect { width: 50, height: 28 }).tips["pin"] == 2
  expect frame.fit(Rect { width: 50, height: 27 }).tips["pin"] == 1
  expect frame.fit(Rect { x: 5, width: 50, height: 0 }).tips["pin"] == 6
  expect frame.fit(Rect { x: 5, width: 6, height: 0 }).tips["pin"] == 5
}

test "a centered ornament has a tip too" {
  frame = Frame.new([:stretch(1), crest, :stretch(9)], bubble_rows).with_tip("crest", 3)
  expect frame.fit(wide).tips["crest"] == 293
}

test "a row's tip is a y, and a dropped ornament has none" {
  expect tooltip().fit(Rect { y: 100, width: 50, height: 60 }).tips["pointer"] == 129
  expect tooltip().fit(Rect { y: 100, width: 50, height: 39 }).tips.is_empty()
}

fn tip_message(error: TipError) -> Text { "{error}" }

test tip_message {
  :unknown_ornament("tale") => "no ornament is named tale"
  :outside_ornament("tail") => "tail needs a tip that's from 0 to its length"
}

fn start_and_tip(layout: Layout, name: Str) -> (Int, Int) {
  (layout.ornaments[name].x, layout.tips[name])
}

test "an aimed tail has its tip on the aim" {
  layout = bubble().fit_aimed(wide, [aim("tail", 420, 300)])
  expect widths(layout) == [12, 304, 20, 52, 12]
  expect layout.ornaments["tail"] == Rect { x: 416, width: 20, height: 90 }
  expect layout.tips["tail"] == 420
  expect layout.content == Rect { x: 112, y: 12, width: 376, height: 48 }
}

test "a tail stops at the corners, however far away its aim is" {
  leftmost = bubble().fit_aimed(wide, [aim("tail", lowest)])
  expect start_and_tip(leftmost, "tail") == (112, 116)
  expect leftmost.pieces().all(piece => piece.column != 1)

  rightmost = bubble().fit_aimed(wide, [aim("tail", highest)])
  expect start_and_tip(rightmost, "tail") == (468, 472)
  expect each(leftmost.content, rightmost.content) == Rect { x: 112, y: 12, width: 376, height: 48 }
}

test "a frame around content can be aimed, and stays where it was" {
  content = Rect { x: 200, y: 50, width: 100, height: 20 }
  layout = bubble().surround_aimed(content, [aim("tail", 250, 200)])
  expect layout.bounds == Rect { x: 188, y: 38, width: 124, height: 62 }
  expect layout.bounds == bubble().surround(content).bounds
  expect widths(layout) == [12, 46, 20, 34, 12] and layout.tips["tail"] == 250
}

test "an aimed tip shrinks with the corners" {
  low = Rect { width: 100, height: 21 }
  layout = bubble().fit_aimed(low, [aim("tail", 60)])
  expect widths(layout) == [6, 52, 10, 26, 6] and start_and_tip(layout, "tail") == (58, 60)
  expect start_and_tip(bubble().fit_aimed(low, [aim("tail", 500)]), "tail") == (84, 86)
}

test "each run counts its own whole repeats" {
  frame = Frame.new(
    [:fixed(12), :whole_repeats(16), side_ornament("tail", 20), :whole_repeats(16), :fixed(12)],
    bubble_rows,
  )
  layout = frame.fit_aimed(medium, [aim("tail", 62)])
  expect layout.ornaments["tail"].x == 52
  expect widths(layout) == [12, 13, 13, 14, 20, 16, 17, 16, 17, 16, 17, 17, 12]
}

fn tail_and_crest() -> Frame {
  Frame.new(
    [
      :fixed(10),
      :stretch(5),
      side_ornament("tail", 10),
      :stretch(5),
      crest,
      :whole_repeats(8),
      :fixed(10),
    ],
    bubble_rows,
  )
}

test "a tail stays on its own side of a centered ornament, and leaves the other side alone" {
  target = Rect { width: 201, height: 90 }
  layout = tail_and_crest().fit_aimed(target, [aim("tail", 150)])
  expect start_and_tip(layout, "crest") == (90, 100) and start_and_tip(layout, "tail") == (80, 85)

  from_crest: List<Int> = [20, 8, 8, 8, 8, 8, 8, 8, 8, 8, 9, 10]
  expect widths(layout).last_items(12) == from_crest
  expect widths(tail_and_crest().fit(target)).last_items(12) == from_crest
}

test "the odd unit beside a centered ornament counts toward repeats only on an aimed side" {
  frame = Frame.new(
    [
      :stretch(1),
      side_ornament("a", 2),
      :stretch(1),
      crest,
      :whole_repeats(10),
      side_ornament("b", 2),
      :whole_repeats(10),
    ],
    bubble_rows,
  )
  target = Rect { width: 83, height: 90 }
  expect widths(frame.fit_aimed(target, [aim("a", 1)])) == [2, 29, 20, 15, 2, 15]
  expect widths(frame.fit_aimed(target, [aim("b", 67)])).last_items(6) == [20, 7, 8, 2, 7, 8]
}

test "a tail can cross the middle once the centered ornament is dropped" {
  seal: Band = :ornament(Ornament { name: "seal", length: 4, presence: :dropped_below(201) })
  frame =
    Frame.new([:stretch(1), side_ornament("tail", 10), :stretch(1), seal, :stretch(1)], bubble_rows)
  expect frame.fit_aimed(medium, [aim("tail", 150)]).tips["tail"] == 150
}

fn pair(middle: [Band] = [:stretch(5)]) -> Frame {
  var columns: List<Band> = [:fixed(10), :stretch(5), side_ornament("a", 10)]
  columns.extend(middle)
  Frame.new(columns + [side_ornament("b", 10), :stretch(5), :fixed(10)], bubble_rows)
}

fn pair_tips(a: Int, b: Int) -> (Int, Int) {
  aims = each([aim("a", a), aim("b", b)], [aim("b", b), aim("a", a)])
  layout = pair().fit_aimed(medium, aims)
  (layout.tips["a"], layout.tips["b"])
}

test "aimed ornaments are settled in the artwork's order, whatever order they're given in" {
  expect pair_tips(40, 150) == (40, 150)
  expect pair_tips(100, 90) == (100, 110)
  expect pair_tips(500, 500) == (175, 185)
}

test "a row is aimed by y, and its aim is ignored once it's dropped" {
  aims = [aim("pointer", -7, 120)]
  layout = tooltip().fit_aimed(Rect { y: 100, width: 50, height: 60 }, aims)
  expect heights(layout) == [6, 10, 9, 29, 6] and layout.tips["pointer"] == 120

  short = tooltip().fit_aimed(Rect { y: 100, width: 50, height: 39 }, aims)
  expect short.dropped == ["pointer"] and short.tips.is_empty()
  expect heights(short) == [6, 13, 14, 6]
}

test "an aim that makes no sense is refused at any size" {
  target = Rect { width: each(-1, 0, 30, 400), height: 90 }
  expect bubble().fit_aimed(target, [aim("tale", 5)]) fails AimError.unknown_ornament("tale")
  expect bubble()
    .fit_aimed(target, [aim("tail", 5), aim("tail", each(5, 6))]) fails AimError.aimed_twice("tail")
  expect tail_and_crest().fit_aimed(target, [aim("crest", 5)]) fails AimError.centered("crest")

  cornered = Frame.new([:fixed(10), side_ornament("a", 10), :stretch(5), :fixed(10)], bubble_rows)
  expect cornered.fit_aimed(target, [aim("a", 5)]) fails AimError.cannot_slide("a")
  expect pair([]).fit_aimed(target, [aim("b", 5), aim("a", 5)]) fails AimError.cannot_slide("a")
}

test "either of two ornaments that touch can be aimed alone, and pushes the other along" {
  expect pair([]).fit_aimed(medium, [aim("a", 40)]).tips == Map.of_pairs([("a", 40), ("b", 50)])
  expect pair([]).fit_aimed(medium, [aim("b", 40)]).tips == Map.of_pairs([("a", 30), ("b", 40)])
}

test "sliding is judged with every ornament present" {
  seal: Band = :ornament(Ornament { name: "seal", length: 4, presence: :dropped_below(999) })
  frame = Frame.new(bubble_rows, [
    :stretch(1),
    seal,
    side_ornament("tail", 10, each(:required, :dropped_below(999))),
    :stretch(1),
  ])
  expect frame.fit_aimed(medium, [aim("seal", 0)]) fails AimError.centered("seal")
  expect frame.fit_aimed(medium, [aim("tail", 0)]) fails AimError.cannot_slide("tail")
}

test "a target that isn't a rectangle is refused, even with good aims" {
  expect bubble()
    .fit_aimed(Rect { width: -1, height: 5 }, [aim("tail", 0)]) fails FitError.negative_size
}

test "surrounding refuses the same aims, before it looks at the content" {
  content = Rect { width: each(-1, 10, highest), height: 5 }
  expect bubble().surround_aimed(content, [aim("tale", 0)]) fails AimError.unknown_ornament("tale")
  expect bubble().surround_aimed(Rect { width: highest, height: 5 }, [
    aim("tail", 0),
  ]) fails FitError.out_of_range
}

fn aim_message(error: AimError) -> Text { "{error}" }

test aim_message {
  :unknown_ornament("tale") => "no ornament is named tale"
  :aimed_twice("tail")      => "tail is aimed twice"
  :centered("crest")        => "crest can't be aimed, since it's centered"
  :cannot_slide("tail")     => "tail needs a band that stretches or repeats on each side to slide"
}
