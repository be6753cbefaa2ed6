// Examples of centering ornaments, and of dropping the optional ones.

import framefit { Band, Frame, Layout, Ornament, Rect }
import ./helpers { crest, fit_columns, one_stretch, side_ornament, thick, widths }

test "a centered ornament is in the middle, however the artwork was drawn around it" {
  frame = Frame.new([:fixed(5), :stretch(1), crest, :stretch(50), :fixed(9)], one_stretch)
  layout = frame.fit(Rect { x: 10, y: 7, width: 101, height: 3 })
  expect layout.ornaments.get("crest") == Rect { x: 50, y: 7, width: 20, height: 3 }
  expect layout.pieces().map(piece => piece.destination.width) == [5, 35, 20, 32, 9]
}

test "a row can be an ornament too" {
  layout =
    Frame.new(one_stretch, [:stretch(1), crest, :stretch(3)]).fit(Rect { width: 4, height: 60 })
  expect layout.ornaments.get("crest") == Rect { y: 20, width: 4, height: 20 }
}

test "an ornament that isn't centered moves with the bands around it" {
  layout = fit_columns([:stretch(1), side_ornament("tail", 6), :stretch(3)], 46)
  expect layout.ornaments.get("tail") == Rect { x: 10, width: 6, height: 1 }
}

test "an optional ornament is dropped before any corner shrinks" {
  seal: Band = :ornament(Ornament { name: "seal", length: 20, presence: :optional })
  columns: List<Band> = [:fixed(8), :stretch(1), seal, :stretch(1), :fixed(4)]
  expect Frame.new(columns, one_stretch).min_width() == 12
  expect widths(fit_columns(columns, 36)) == [8, 20, 4, 4]
    and fit_columns(columns, 36).dropped == []
  expect widths(fit_columns(columns, 35)) == [8, 11, 12, 4]
    and fit_columns(columns, 35).dropped == ["seal"]
  expect widths(fit_columns(columns, 6)) == [4, 2]
}

test "an ornament can be dropped while there's still room for it" {
  columns: List<Band> = [:stretch(1), side_ornament("leaf", 5, :dropped_below(100))]
  expect fit_columns(columns, 100).dropped == []
  expect fit_columns(columns, 99).dropped == ["leaf"]
}

test "ornaments are dropped from the highest threshold down, and a pair goes together" {
  columns: List<Band> = [
    side_ornament("left", 10, :dropped_below(1)),
    :stretch(1),
    side_ornament("tail", 10, :optional),
    side_ornament("pin", 2, :required),
    side_ornament("right", 10, :dropped_below(1)),
  ]

  expect fit_columns(columns, 32).dropped == []
  expect fit_columns(columns, 31).dropped == ["left", "right"]
  expect fit_columns(columns, 12).dropped == ["left", "right"]
  expect fit_columns(columns, each(11, 0)).dropped == ["left", "tail", "right"]
}

fn tail_and_banner(width: Int) -> Layout {
  tail = side_ornament("tail", 6, :dropped_below(40))
  banner = side_ornament("banner", 100, :optional)
  Frame.new([:fixed(10), tail, :stretch(10), banner, :fixed(10)], thick)
    .fit(Rect { width, height: 50 })
}

test "an ornament that would fit alone stays out until it fits beside all that outrank it" {
  expect tail_and_banner(119).dropped == ["tail", "banner"]

  expect tail_and_banner(120).dropped == ["tail"]
  expect tail_and_banner(120).ornaments["banner"] == Rect { x: 10, width: 100, height: 50 }

  both = tail_and_banner(126)
  expect both.dropped == []
  expect both.ornaments["tail"] == Rect { x: 10, width: 6, height: 50 }
  expect both.ornaments["banner"] == Rect { x: 16, width: 100, height: 50 }
}
