// Examples of markup and sizes that are refused. Those for tips, aims and pages are in their files.

import framefit { Band, FitError, Frame, FrameError, Insets, Ornament, Point, Rect }
import ./helpers { bubble, crest, highest, lowest, nine_slice, one_stretch, thick }

test "markup that can't be fitted is refused" {
  expect Frame.new([:stretch(1), :fixed(-1)], one_stretch) fails FrameError.bad_length(:columns, 1)
  expect Frame.new(one_stretch, [:stretch(0)]) fails FrameError.bad_length(:rows, 0)
  expect Frame.new([:fixed(4)], one_stretch) fails FrameError.nothing_flexible(:columns)
  expect Frame.new(one_stretch, []) fails FrameError.nothing_flexible(:rows)
  expect Frame.new(
    [:fixed(highest), :stretch(1)],
    one_stretch,
  ) fails FrameError.artwork_out_of_range
  expect Frame.new(one_stretch, one_stretch, origin: Point {
    y: highest,
  }) fails FrameError.artwork_out_of_range
}

test "ornaments that couldn't be centered or told apart are refused" {
  seal: Band = :ornament(Ornament { name: "seal", length: 4 })
  gap: Band = :stretch(1)
  expect Frame.new([:fixed(1), crest, gap], one_stretch) fails FrameError.cannot_center("crest")
  expect Frame.new(one_stretch, [gap, crest]) fails FrameError.cannot_center("crest")
  expect Frame.new([gap, crest, gap, seal, gap], one_stretch) fails FrameError.center_taken("seal")
  expect Frame.new([gap, seal, gap], [gap, seal, gap]) fails FrameError.duplicate_name("seal")
  expect Frame.new(
    [:fixed(highest / 2), gap, seal, gap],
    one_stretch,
  ) fails FrameError.artwork_out_of_range
}

test "a target that isn't a rectangle is refused" {
  button = Frame.new(nine_slice, nine_slice)
  expect button.fit(Rect { width: -1, height: 5 }) fails FitError.negative_size
  expect button.fit(Rect { width: 5, height: -1 }) fails FitError.negative_size
  expect button.fit(Rect { x: 1, width: highest, height: 5 }) fails FitError.out_of_range
}

test "padding and content that are out of range are refused" {
  expect Frame.new(one_stretch, one_stretch, Insets {
    bottom: -1,
  }) fails FrameError.negative_padding

  expect Frame.new(
    one_stretch,
    one_stretch,
    Insets.all(highest),
  ) fails FrameError.artwork_out_of_range

  frame = Frame.new(nine_slice, nine_slice)
  expect frame.surround(Rect { width: 1, height: -1 }) fails FitError.negative_size
  expect frame.surround(
    each(
      Rect { width: highest, height: 1 },
      Rect { x: lowest, width: 1, height: 1 },
      Rect { y: highest - 5, width: 1, height: 1 },
    )
  ) fails FitError.out_of_range
}

fn frame_message(error: FrameError) -> Text { "{error}" }

test frame_message {
  :bad_length(:rows, 2)       => "rows[2] needs a length of at least 1, or at least 0 if it's fixed"
  :nothing_flexible(:columns) => "the columns need a band that stretches or repeats"
  :cannot_center("crest")     => "crest needs a band that stretches or repeats on each side of it"
  :center_taken("seal")       => "seal can't be centered, since another ornament is"
  :duplicate_name("seal")     => "two ornaments are named seal"
}

test "negative padding, vast artwork and a negative size each say what's wrong" {
  expect Frame.new(thick, thick, Insets { left: -1 }) fails error
    and "{error}" == "the padding is negative"
  expect Frame.new([:fixed(highest), :stretch(1)], thick) fails error
    and "{error}" == "the artwork's measurements don't fit in an Int"
  expect bubble().fit(Rect { width: -1, height: 50 }) fails error
    and "{error}" == "a width or a height is negative"
}

test "every call refuses a rectangle that's out of range in the same words" {
  message = "a size or an edge wouldn't fit in an Int"
  page = Rect { width: 320, height: 240 }
  text = Rect { x: 200, y: 50, width: 100, height: 20 }
  too_far = each(Rect { ..text, x: highest }, Rect { ..text, height: highest })
  expect bubble().fit(too_far) fails error and "{error}" == message
  expect bubble().fit_aimed(too_far, []) fails error and "{error}" == message
  expect bubble().surround(too_far) fails error and "{error}" == message
  expect bubble().surround_aimed(too_far, []) fails error and "{error}" == message
  expect bubble().surround_within(too_far, page) fails error and "{error}" == message
  expect bubble().surround_within(text, too_far) fails error and "{error}" == message
}
