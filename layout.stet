// A frame that has been laid out, and the pieces that draw it.

part of framefit

// A frame at one size and position.
pub type Layout {
  pub readonly bounds: Rect,
  // What the padding leaves for content. It's empty if the padding takes up the whole frame.
  pub readonly content: Rect,
  // Where each ornament's band went. A column is as tall as the frame, and a row is as wide.
  pub readonly ornaments: Map<Text, Rect>,
  // Where the tip of each of those ornaments landed: an x for a column, and a y for a row.
  pub readonly tips: Map<Text, Int>,
  // The names of the optional ornaments that were left out.
  pub readonly dropped: List<Text>,
  columns: PlacedAxis,
  rows: PlacedAxis,
}
  claim @columns.direction is :columns and @rows.direction is :rows
  claim @bounds == rect_of(@columns.extent, @rows.extent)
  claim @bounds.encloses(@content)

// A layout's columns, or its rows.
type PlacedAxis { direction: Direction, extent: Extent, scale: Scale, spans: List<Span> }
  claim @extent.start + @extent.length <= max_int
  claim covers_exactly(@spans, @extent.start, @extent.length)
  claim are_in_line(@spans, @extent.start, @extent.length) and follow_bands(@spans)

// Draw the picture's `source` rectangle into `destination`, scaling it if their sizes differ.
// Neither is ever empty. `column` and `row` are the indexes of the bands that it comes from.
pub data Piece { source: Rect, destination: Rect, column: Size, row: Size }

// The pieces to draw, from left to right and then from top to bottom.
pub fn Layout.pieces(self) -> List<Piece> {
  claim never panics

  // No seam, no overlap, and nothing outside the target.
  claim every x: Int, y: Int {
    pieces_over(result, x, y) == if @bounds.holds(x, y) { 1 } else { 0 }
  }

  claim every piece in result {
    any span in @columns.spans { column_of(piece).is_from(span) }
  }

  claim every piece in result {
    any span in @rows.spans { row_of(piece).is_from(span) }
  }

  claim result == grid(all_strips(@columns.spans), all_strips(@rows.spans))

  // A target that's empty one way may still be vast the other way.
  if @bounds.width == 0 or @bounds.height == 0 { return [] }

  columns = strips_of(@columns.spans)
  rows = strips_of(@rows.spans)
  var pieces = List<Piece>()
  for at, row in rows {
    invariant every x: Int, y: Int {
      pieces_over(pieces, x, y)
        == if strips_over(columns, x) == 1 { strips_over(rows[..at], y) } else { 0 }
    }

    pieces.append(row_of_pieces(columns, row))
  }

  pieces
}

fn row_of_pieces(columns: [Strip], row: Strip) -> List<Piece> {
  claim result.size == columns.size
  claim every at, piece in result { piece == piece_at(columns[at], row) }
  claim every x: Int, y: Int {
    pieces_over(result, x, y)
      == if once_within(y, row.start, row.length) == 1 { strips_over(columns, x) } else { 0 }
  }

  columns.map(column => piece_at(column, row))
}

// Every column crossed with every row, a row at a time.
spec fn grid(columns: [Strip], rows: [Strip]) -> [Piece] {
  rows.flat_map(row => grid_row(columns, row))
}

spec fn grid_row(columns: [Strip], row: Strip) -> [Piece] {
  columns.map(column => piece_at(column, row))
}

spec fn column_of(piece: Piece) -> Strip {
  Strip {
    band: piece.column,
    source_start: piece.source.x,
    source_length: piece.source.width,
    start: piece.destination.x,
    length: piece.destination.width,
  }
}

spec fn row_of(piece: Piece) -> Strip {
  Strip {
    band: piece.row,
    source_start: piece.source.y,
    source_length: piece.source.height,
    start: piece.destination.y,
    length: piece.destination.height,
  }
}

// How many of the pieces are drawn on a point.
spec fn pieces_over(pieces: [Piece], x: Int, y: Int) -> Int {
  pieces.count(piece => piece.destination.holds(x, y))
}

// Visits the same pieces in the same order, without keeping them in memory. It stops at the first
// call that fails.
pub fn Layout.each_piece<E>(self, visit: fn(Piece) fails E) fails E {
  // Every row goes through these, so leave out the ones that would give it nothing.
  columns = @columns.spans.filter(span => span.length > 0)
  if columns.is_empty() { return }
  each_strip(@rows.spans, row => each_strip(columns, column => visit(piece_at(column, row))))
}

// How many pieces there are, without making them. Small motifs in a vast target can make more than
// memory holds, so check this first if the size comes from someone you don't trust.
pub fn Layout.piece_count(self) -> i128 {
  claim never panics
  claim result == grid(all_strips(@columns.spans), all_strips(@rows.spans)).size

  proof grid_size(all_strips(@columns.spans), all_strips(@rows.spans))
  proof no_more_strips_than_units(@columns.spans, @bounds.x, @bounds.width)
  proof no_more_strips_than_units(@rows.spans, @bounds.y, @bounds.height)
  i128(@columns.spans.sum(span => span.strip_count())) * @rows.spans.sum(span => span.strip_count())
}

fn piece_at(column: Strip, row: Strip) -> Piece {
  Piece {
    source: Rect {
      x: column.source_start,
      y: row.source_start,
      width: column.source_length,
      height: row.source_length,
    },
    destination: Rect { x: column.start, y: row.start, width: column.length, height: row.length },
    column: column.band,
    row: row.band,
  }
}
