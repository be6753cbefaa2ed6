// The artwork that the examples share, and short ways to read a layout.

import framefit { Aim, Band, Frame, Layout, Ornament, Piece, Point, Presence, Rect }

pub const lowest = Int.min_value()
pub const highest = Int.max_value()

pub const one_stretch: List<Band> = [:stretch(1)]
pub const nine_slice: List<Band> = [:fixed(8), :stretch(4), :fixed(8)]
pub const thick: List<Band> = [:fixed(12), :stretch(10), :fixed(12)]
pub const bubble_rows: List<Band> = [:fixed(12), :stretch(10), :fixed(30)]
pub const crest: Band = :ornament(Ornament { name: "crest", length: 20 })

// An ornament that isn't centered.
pub fn side_ornament(name: Str, length: Int, presence: Presence = :required) -> Band {
  :ornament(Ornament { name, length, is_centered: false, presence })
}

// The speech bubble from README.md.
pub fn bubble(tip: Int = 4) -> Frame {
  tail = side_ornament("tail", 20)
  Frame.new([:fixed(12), :stretch(10), tail, :stretch(50), :fixed(12)], bubble_rows)
    .with_tip("tail", tip)
}

pub fn aim(ornament: Str, x: Int, y: Int = 0) -> Aim { Aim { ornament, point: Point { x, y } } }

// Lays out a frame that has these columns and a single row.
pub fn fit_columns(columns: [Band], width: Int) -> Layout {
  Frame.new(columns, one_stretch).fit(Rect { width, height: 1 })
}

pub fn top_pieces(layout: Layout) -> List<Piece> {
  layout.pieces().filter(piece => piece.destination.y == layout.bounds.y)
}

pub fn left_pieces(layout: Layout) -> List<Piece> {
  layout.pieces().filter(piece => piece.destination.x == layout.bounds.x)
}

// The widths of the pieces along the top.
pub fn widths(layout: Layout) -> List<Int> {
  top_pieces(layout).map(piece => piece.destination.width)
}

// The heights of the pieces down the left side.
pub fn heights(layout: Layout) -> List<Int> {
  left_pieces(layout).map(piece => piece.destination.height)
}

// What a visitor fails with, to stop `each_piece`.
pub data Enough {}
