// Fits a decorated frame, such as a button, a speech bubble or a certificate's border, to any size.
//
// Mark the artwork's columns and rows in a Frame, fit that to a target, and draw each piece of the
// Layout that comes back. The package never sees the picture itself.

pub module

part ornaments, tips, aims, page, proved, proofs/frame, proofs/aims

import ./axis { Axis, full_size_pads_alike }
import ./band {
  can_all_slide, can_slide, has_distinct_names, is_valid_markup, kind_of, room_needed,
}
import ./errors
import ./geometry
import ./lengths { Length, is_centered, once_within }
import ./padding { Extent }
import ./scale { Factor, Scale, full_size }
import ./side { Goals, are_nearest, can_give_way, divides }
import ./span {
  Span, Strip, all_strips, are_in_line, covers_exactly, each_strip, follow_bands, spans_over,
  strips_of, strips_over,
}

pub type AimError = errors.AimError
pub type Band = band.Band
pub type Direction = errors.Direction
pub type FitError = errors.FitError
pub type FrameError = errors.FrameError
pub type Insets = geometry.Insets
pub type Ornament = band.Ornament
pub type PageTooSmall = errors.PageTooSmall
pub type Point = geometry.Point
pub type Presence = band.Presence
pub type Rect = geometry.Rect
pub type TipError = errors.TipError

// Artwork that has been marked up. Make one for each picture, and fit it as often as you like.
pub type Frame {
  columns: Axis,
  rows: Axis,
  // Every ornament, by its name. The columns' come first, and each axis's are in the artwork's
  // order.
  ornaments: Map<Text, Measures>,
}
  claim has_distinct_names(@columns.bands) and has_distinct_names(@rows.bands)
  claim every name: Text {
    not (@columns.has_ornament(name) and @rows.has_ornament(name))
  }
  claim every name: Text {
    @ornaments.has(name) == (@columns.has_ornament(name) or @rows.has_ornament(name))
  }
  claim are_measured(@columns.bands, @ornaments) and are_measured(@rows.bands, @ornaments)

// The columns run from left to right and the rows from top to bottom, with no gaps.
//
// `padding` is the distance from the frame's outer edges to its content. Without it, the content
// runs from the first flexible band to the last. If the artwork is part of a sprite sheet, `origin`
// is its top left corner there.
pub fn Frame.new(
  columns: [Band],
  rows: [Band],
  padding: Insets? = none,
  origin: Point = Point {},
) -> Frame fails FrameError {
  claim never panics
  claim succeeds
    == (is_valid_markup(columns, origin.x)
      and is_valid_markup(rows, origin.y)
      and (padding else Insets {}).is_valid()
      and has_distinct_names(columns + rows))

  claim if succeeds {
    result.columns.bands == columns and result.columns.origin == origin.x
  }

  claim if succeeds { result.rows.bands == rows and result.rows.origin == origin.y }
  claim if succeeds {
    if padding is some(insets) {
      result.columns.has_padding(insets.left, insets.right)
        and result.rows.has_padding(insets.top, insets.bottom)
    } else {
      result.columns.padding is none and result.rows.padding is none
    }
  }

  claim if succeeds {
    every band in columns + rows {
      if band is :ornament(ornament) { result.tip_distance(ornament.name) == ornament.length / 2 }
    }
  }

  Frame {
    columns: Axis.new(
      :columns,
      columns,
      padding.map(insets => (insets.left, insets.right)),
      origin.x,
    ),
    rows: Axis.new(:rows, rows, padding.map(insets => (insets.top, insets.bottom)), origin.y),
    ornaments: index_ornaments(columns + rows),
  }
}

// The part of the picture that the bands cover. Every piece's source is inside it.
pub fn Frame.artwork(self) -> Rect {
  claim result.x == @columns.origin and result.width == @columns.bands.sum(band => band.length())
  claim result.y == @rows.origin and result.height == @rows.bands.sum(band => band.length())

  Rect {
    x: @columns.origin,
    y: @rows.origin,
    width: @columns.artwork_length,
    height: @rows.artwork_length,
  }
}

// The narrowest target in which the corners keep their size.
pub fn Frame.min_width(self) -> Int {
  claim result == room_needed(@columns.bands, none)

  @columns.min_length
}

// The shortest target in which the corners keep their size.
pub fn Frame.min_height(self) -> Int {
  claim result == room_needed(@rows.bands, none)

  @rows.min_length
}

// Lays the frame out so that it covers `target` exactly.
pub fn Frame.fit(self, target: Rect) -> Layout fails FitError {
  claim never panics
  claim fails == (target.width < 0 or target.height < 0 or not target.is_in_range())
  claim if succeeds { result.bounds == target }
  claim if succeeds and target.width >= @min_width() and target.height >= @min_height() {
    @columns.leaves(horizontal(target), horizontal(result.content), full_size)
      and @rows.leaves(vertical(target), vertical(result.content), full_size)
  }

  claim if succeeds {
    @columns.leaves(horizontal(target), horizontal(result.content), @scales_for(target).across)
      and @rows.leaves(vertical(target), vertical(result.content), @scales_for(target).down)
  }

  claim if succeeds {
    every name: Text {
      result.ornaments.has(name)
        == (@columns.shows_ornament(name, target.width)
          or @rows.shows_ornament(name, target.height))
    }
  }

  claim if succeeds {
    every name: Text {
      result.dropped.has(name)
        == (@columns.drops_ornament(name, target.width)
          or @rows.drops_ornament(name, target.height))
    }
  }

  @lay_out(target, Map())
}

// `points` holds the aims, which have been checked, by their ornaments' names.
fn Frame.lay_out(self, target: Rect, points: Map<Text, Point>) -> Layout fails FitError {
  proved require @accepts_points(points)
  claim never panics
  claim if succeeds { result.bounds == target and @lists_ornaments(result) }

  claim if succeeds {
    @columns.leaves(horizontal(target), horizontal(result.content), @scales_for(target).across)
      and @rows.leaves(vertical(target), vertical(result.content), @scales_for(target).down)
  }

  claim if succeeds and target.width >= @min_width() and target.height >= @min_height() {
    @columns.leaves(horizontal(target), horizontal(result.content), full_size)
      and @rows.leaves(vertical(target), vertical(result.content), full_size)
  }

  claim if succeeds {
    every name: Text {
      not (result.ornaments.has(name) and result.dropped.has(name))
    }
  }

  claim if succeeds {
    every name: Text { @lists(result, name, @scales_for(target)) }
  }

  claim if succeeds {
    @has_nearest_tips(@columns, :columns, result.columns, points, @scales_for(target).across)
      and @has_nearest_tips(@rows, :rows, result.rows, points, @scales_for(target).down)
  }

  claim if succeeds {
    keeps_center(result.columns, target.x, target.width)
      and keeps_center(result.rows, target.y, target.height)
  }

  claim if succeeds {
    @columns.places_all(result.columns, target.width)
      and @rows.places_all(result.rows, target.height)
  }

  claim if succeeds {
    @columns.is_placed(result.columns, @scales_for(target).across)
      and @rows.is_placed(result.rows, @scales_for(target).down)
  }

  check_area(target)

  scales = @scales_for(target)
  across = @goals(@columns.bands, :columns, points, scales.across)
  down = @goals(@rows.bands, :rows, points, scales.down)
  proof same_bands_have_goals(self, @columns, across, :columns, points, scales.across)
  proof same_bands_have_goals(self, @rows, down, :rows, points, scales.down)
  columns = @columns.place(target.x, target.width, scales.across, across)
  rows = @rows.place(target.y, target.height, scales.down, down)
  proof goals_are_aims(self, @columns, :columns, columns, across, points, scales.across)
  proof goals_are_aims(self, @rows, :rows, rows, down, points, scales.down)
  areas = @ornament_areas(target, columns, rows)
  proof tips_are_within_spans(self, @columns, columns, scales.across)
  proof tips_are_within_spans(self, @rows, rows, scales.down)  // The rows too.
  tips = @tip_positions(columns, rows, scales)
  dropped = @ornaments.filter_map((name, _) => if areas.has(name) { none } else { copy name })
  prove every name: Text {
    dropped.has(name) == (@ornaments.has(name) and not areas.has(name))
  }

  proof full_size_pads_alike(@columns, target.width, scales.across)
  proof full_size_pads_alike(@rows, target.height, scales.down)
  content = rect_of(
    @columns.padding_at(target.width, scales.across).inside(horizontal(target)),
    @rows.padding_at(target.height, scales.down).inside(vertical(target)),
  )

  Layout { bounds: target, content, ornaments: areas, tips, dropped, columns, rows }
}

// Refuses a target or a page that isn't a rectangle.
fn check_area(area: Rect) fails FitError {
  if area.width < 0 or area.height < 0 { fail FitError.negative_size }
  if not area.is_in_range() { fail FitError.out_of_range }
}

// Whether the layout lists just the ornaments that a frame of its size shows, and those it drops.
spec fn Frame.lists_ornaments(self, layout: Layout) -> Bool {
  (width, height) = (layout.bounds.width, layout.bounds.height)
  every name: Text {
    layout.ornaments.has(name)
        == (@columns.shows_ornament(name, width) or @rows.shows_ornament(name, height))
      and layout.dropped.has(name)
        == (@columns.drops_ornament(name, width) or @rows.drops_ornament(name, height))
  }
}

data Scales { across: Scale, down: Scale }

// The axes differ only in their rounding. One that's at least its minimum has room for its fixed
// parts at full size, so it can keep a unit of each.
fn Frame.scales_for(self, target: Rect) -> Scales {
  require target.width >= 0 and target.height >= 0

  // The other claims all take their scales from here, so they'd share a slip in it.
  claim result.across.keeps_a_unit == (target.width >= room_needed(@columns.bands, none))
  claim result.down.keeps_a_unit == (target.height >= room_needed(@rows.bands, none))
  claim result.across.factor == @factor_for(target) and result.down.factor == @factor_for(target)

  factor = @factor_for(target)
  Scales {
    across: Scale { factor, keeps_a_unit: target.width >= @min_width() },
    down: Scale { factor, keeps_a_unit: target.height >= @min_height() },
  }
}

// Both axes use the one factor, so that the corners keep their shape as they shrink.
fn Frame.factor_for(self, target: Rect) -> Factor {
  require target.width >= 0 and target.height >= 0
  spec spare_width = target.width * result.denominator - @min_width() * result.numerator
  spec spare_height = target.height * result.denominator - @min_height() * result.numerator

  // Nothing shrinks if the fixed parts fit. Otherwise they shrink until they just do.
  claim if target.width >= @min_width() and target.height >= @min_height() {
    result.is_one()
  } else {
    min(spare_width, spare_height) >= 0
      and ((@min_width() > 0 and spare_width == 0) or (@min_height() > 0 and spare_height == 0))
  }

  across = Factor.to_fit(@columns.min_length, target.width)
  across.smaller(Factor.to_fit(@rows.min_length, target.height))
}

// Lays out the smallest frame that has room for `content` and keeps its corners at full size. The
// content stays where it is, and the layout's `bounds` say where the frame went.
pub fn Frame.surround(self, content: Rect) -> Layout fails FitError {
  claim never panics
  claim succeeds
    == (@columns.can_surround(content.x, content.width)
      and @rows.can_surround(content.y, content.height))

  claim if succeeds { result.content.encloses(content) }
  claim if succeeds { identical(result, @fit(result.bounds)) }
  claim if succeeds {
    result.bounds.x == @columns.outer_start(content.x, content.width, result.bounds.width)
      and result.bounds.y == @rows.outer_start(content.y, content.height, result.bounds.height)
  }

  claim if succeeds {
    result.bounds.width == max(@columns.padded(content.width, result.bounds.width), @min_width())
      and result.bounds.height
        == max(@rows.padded(content.height, result.bounds.height), @min_height())
  }

  claim if succeeds {
    @columns.is_shortest_around(content.width, result.bounds.width)
      and @rows.is_shortest_around(content.height, result.bounds.height)
  }

  @fit(@bounds_around(content))
}

fn Frame.bounds_around(self, content: Rect) -> Rect fails FitError {
  if content.width < 0 or content.height < 0 { fail FitError.negative_size }

  across = @columns.around(horizontal(content)) else fail FitError.out_of_range
  down = @rows.around(vertical(content)) else fail FitError.out_of_range
  rect_of(across, down)
}

fn horizontal(rect: Rect) -> Extent {
  require rect.width >= 0
  claim result.start == rect.x and result.length == rect.width

  Extent { start: rect.x, length: rect.width }
}

fn vertical(rect: Rect) -> Extent {
  require rect.height >= 0
  claim result.start == rect.y and result.length == rect.height

  Extent { start: rect.y, length: rect.height }
}

fn rect_of(across: Extent, down: Extent) -> Rect {
  Rect { x: across.start, y: down.start, width: across.length, height: down.length }
}

fn Frame.ornament_areas(self, target: Rect, columns: [Span], rows: [Span]) -> Map<Text, Rect> {
  proved require every span in columns { span.slice.band < @columns.bands.size }
  proved require every span in rows { span.slice.band < @rows.bands.size }
  proved require follow_bands(columns) and follow_bands(rows)
  claim every name: Text {
    result.has(name) == (@columns.is_among(name, columns) or @rows.is_among(name, rows))
  }

  claim every name, area in result {
    (any span in columns {
      @columns.names(span, name) and area == Rect { ..target, x: span.start, width: span.length }
    })
      or (any span in rows {
        @rows.names(span, name) and area == Rect { ..target, y: span.start, height: span.length }
      })
  }

  claim every name: Text {
    lists_columns(result, name, @columns, columns, target)
      and lists_rows(result, name, @rows, rows, target)
  } by {
    // No other span could have written an area under this name.
    one_span_for_a_name(@columns, columns, name)
    one_span_for_a_name(@rows, rows, name)
    prove not (@columns.is_among(name, columns) and @rows.is_among(name, rows))
  }

  var areas = Map<Text, Rect>()
  if @ornaments.is_empty() { return areas }
  for span in columns {
    name = @columns.ornament_name(span) else continue
    areas[name] = Rect { ..target, x: span.start, width: span.length }
  }

  for span in rows {
    name = @rows.ornament_name(span) else continue
    areas[name] = Rect { ..target, y: span.start, height: span.length }
  }

  areas
}

// A frame at one size and position.
pub type Layout {
  pub readonly bounds: Rect,
  // What the padding leaves for content. It's empty if the padding takes up the whole frame.
  pub readonly content: Rect,
  // Where each ornament's band went. A column is as tall as the frame, and a row is as wide.
  pub readonly ornaments: Map<Text, Rect>,
  // Where the tip of each of those ornaments landed: an x for a column, and a y for a row.
  pub readonly tips: Map<Text, Int>,
  // The names of the optional ornaments that were left out.
  pub readonly dropped: List<Text>,
  columns: List<Span>,
  rows: List<Span>,
}
  claim covers_exactly(@columns, @bounds.x, @bounds.width)
  claim covers_exactly(@rows, @bounds.y, @bounds.height)
  claim are_in_line(@columns, @bounds.x, @bounds.width) and follow_bands(@columns)
  claim are_in_line(@rows, @bounds.y, @bounds.height) and follow_bands(@rows)
  claim @bounds.encloses(@content)

// Draw the picture's `source` rectangle into `destination`, scaling it if their sizes differ.
// Neither is ever empty. `column` and `row` are the indexes of the bands that it comes from.
pub data Piece { source: Rect, destination: Rect, column: Size, row: Size }

// The pieces to draw, from left to right and then from top to bottom.
pub fn Layout.pieces(self) -> List<Piece> {
  claim never panics

  // No seam, no overlap, and nothing outside the target.
  claim every x: Int, y: Int {
    pieces_over(result, x, y) == if @bounds.holds(x, y) { 1 } else { 0 }
  }

  claim every piece in result {
    any span in @columns { column_of(piece).is_from(span) }
  }

  claim every piece in result {
    any span in @rows { row_of(piece).is_from(span) }
  }

  claim result == grid(all_strips(@columns), all_strips(@rows))

  // A target that's empty one way may still be vast the other way.
  if @bounds.width == 0 or @bounds.height == 0 { return [] }

  columns = strips_of(@columns)
  rows = strips_of(@rows)
  var pieces = List<Piece>()
  for at, row in rows {
    invariant every x: Int, y: Int {
      pieces_over(pieces, x, y)
        == if strips_over(columns, x) == 1 { strips_over(rows[..at], y) } else { 0 }
    }

    pieces.append(row_of_pieces(columns, row))
  }

  pieces
}

fn row_of_pieces(columns: [Strip], row: Strip) -> List<Piece> {
  claim result.size == columns.size
  claim every at, piece in result { piece == piece_at(columns[at], row) }
  claim every x: Int, y: Int {
    pieces_over(result, x, y)
      == if once_within(y, row.start, row.length) == 1 { strips_over(columns, x) } else { 0 }
  }

  columns.map(column => piece_at(column, row))
}

// Every column crossed with every row, a row at a time.
spec fn grid(columns: [Strip], rows: [Strip]) -> [Piece] {
  rows.flat_map(row => grid_row(columns, row))
}

spec fn grid_row(columns: [Strip], row: Strip) -> [Piece] {
  columns.map(column => piece_at(column, row))
}

spec fn column_of(piece: Piece) -> Strip {
  Strip {
    band: piece.column,
    source_start: piece.source.x,
    source_length: piece.source.width,
    start: piece.destination.x,
    length: piece.destination.width,
  }
}

spec fn row_of(piece: Piece) -> Strip {
  Strip {
    band: piece.row,
    source_start: piece.source.y,
    source_length: piece.source.height,
    start: piece.destination.y,
    length: piece.destination.height,
  }
}

// How many of the pieces are drawn on a point.
spec fn pieces_over(pieces: [Piece], x: Int, y: Int) -> Int {
  pieces.count(piece => piece.destination.holds(x, y))
}

// Visits the same pieces in the same order, without keeping them in memory. It stops at the first
// call that fails.
pub fn Layout.each_piece<E>(self, visit: fn(Piece) fails E) fails E {
  // Every row goes through these, so leave out the ones that would give it nothing.
  columns = @columns.filter(span => span.length > 0)
  if columns.is_empty() { return }
  each_strip(@rows, row => each_strip(columns, column => visit(piece_at(column, row))))
}

// How many pieces there are, without making them. Small motifs in a vast target can make more than
// memory holds, so check this first if the size comes from someone you don't trust.
pub fn Layout.piece_count(self) -> i128 {
  claim never panics
  claim result == grid(all_strips(@columns), all_strips(@rows)).size

  proof grid_size(all_strips(@columns), all_strips(@rows))
  proof no_more_strips_than_units(@columns, @bounds.x, @bounds.width)
  proof no_more_strips_than_units(@rows, @bounds.y, @bounds.height)
  i128(@columns.sum(span => span.strip_count())) * @rows.sum(span => span.strip_count())
}

fn piece_at(column: Strip, row: Strip) -> Piece {
  Piece {
    source: Rect {
      x: column.source_start,
      y: row.source_start,
      width: column.source_length,
      height: row.source_length,
    },
    destination: Rect { x: column.start, y: row.start, width: column.length, height: row.length },
    column: column.band,
    row: row.band,
  }
}
