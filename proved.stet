// Laws about the pieces that a user ends up with, in terms of the bands that they marked.

part of framefit

// `fit` is `fit_aimed` without any aims, so every law here holds for it too.
pub proof fn fitting_is_aiming_nothing(frame: Frame, target: Rect) {
  require frame.fit(target) returns _
  claim identical(frame.fit_aimed(target, []), frame.fit(target))
}

// This function is only here for its claims.
fn pieces_for(frame: Frame, target: Rect, aims: [Aim]) -> List<Piece> {
  spec scales = frame.scales_for(target)
  spec across = frame.columns
  spec down = frame.rows

  claim if succeeds {
    every piece in result {
      shows_its_band(column_of(piece), across) and shows_its_band(row_of(piece), down)
    }
  }

  claim if succeeds {
    every piece in result {
      is_scaled_if_fixed(column_of(piece), across, scales.across)
        and is_scaled_if_fixed(row_of(piece), down, scales.down)
    }
  }

  claim if succeeds {
    every piece in result {
      is_centered_if_marked(column_of(piece), across, target.x, target.width)
        and is_centered_if_marked(row_of(piece), down, target.y, target.height)
    }
  }

  claim if succeeds {
    every piece in result {
      is_cut_in_proportion(column_of(piece), across, scales.across)
        and is_cut_in_proportion(row_of(piece), down, scales.down)
    }
  }

  // No piece shows any of its neighbors on a sprite sheet.
  claim if succeeds {
    every piece in result { frame.artwork().encloses(piece.source) }
  } by {
    // Each source is within its band.
    bands_are_in_the_artwork(across)
    bands_are_in_the_artwork(down)  // So is each row.
  }

  // In a frame that hasn't shrunk, a `:repeat` is never distorted, even where it's cut.
  claim if succeeds and target.width >= frame.min_width() and target.height >= frame.min_height() {
    every piece in result {
      is_unscaled_if_repeat(column_of(piece), across) and is_unscaled_if_repeat(row_of(piece), down)
    }
  } by {
    // At full size, the pitch is the motif's own length.
    full_size_is_unscaled(across, scales.across)
    full_size_is_unscaled(down, scales.down)  // The rows too.
  }

  frame.fit_aimed(target, aims).pieces()
}

// The source begins where its band does, and is the whole band unless that's marked `:repeat`.
spec fn shows_its_band(strip: Strip, axis: Axis) -> Bool {
  if strip.band >= axis.bands.size { return false }
  marked = axis.bands[strip.band]
  strip.source_start == axis.origin + axis.bands[..strip.band].sum(band => band.length())
    and 1 <= strip.length
    and 1 <= strip.source_length <= marked.length()
    and (marked is :repeat(_) or strip.source_length == marked.length())
}

spec fn is_scaled_if_fixed(strip: Strip, axis: Axis, scale: Scale) -> Bool {
  marked = axis.bands.get(strip.band) else return false
  marked is not :fixed(_) | :ornament(_) or strip.length == scale.shrunk(marked.length())
}

spec fn is_cut_in_proportion(strip: Strip, axis: Axis, scale: Scale) -> Bool {
  marked = axis.bands.get(strip.band) else return false
  :repeat(motif) = marked else return true
  strip.shows_in_proportion(motif, max(scale.shrunk(motif), 1))
}

spec fn is_unscaled_if_repeat(strip: Strip, axis: Axis) -> Bool {
  axis.bands.get(strip.band) is not some(:repeat(_)) or strip.source_length == strip.length
}

spec fn is_centered_if_marked(strip: Strip, axis: Axis, start: Int, length: Int) -> Bool {
  marked = axis.bands.get(strip.band) else return false
  :ornament(ornament) = marked else return true
  not ornament.is_centered or is_centered(strip.start, strip.length, start, length)
}

// Rule 5, without reference to how ornaments are ranked.
pub proof fn required_ornaments_stay(frame: Frame, target: Rect, aims: [Aim], ornament: Ornament) {
  require ornament.presence is :required
  require frame.columns.bands.has(:ornament(ornament)) or frame.rows.bands.has(:ornament(ornament))
  claim if frame.fit_aimed(target, aims) returns layout {
    layout.ornaments.has(ornament.name) and not layout.dropped.has(ornament.name)
  }
}

// A piece of an earlier band ends before any piece of a later one begins.
pub proof fn bands_keep_their_order(layout: Layout, first: Piece, second: Piece) {
  require layout.pieces().has(first) and layout.pieces().has(second)
  claim is_in_order(column_of(first), column_of(second))
  claim is_in_order(row_of(first), row_of(second))
}

spec fn is_in_order(first: Strip, second: Strip) -> Bool {
  first.band >= second.band or first.start + first.length <= second.start
}

// A corner, or any other crossing of two fixed bands or ornaments, is drawn.
pub proof fn corners_are_drawn(frame: Frame, target: Rect, aims: [Aim], column: Size, row: Size) {
  spec layout = frame.fit_aimed(target, aims)
  spec scales = frame.scales_for(target)

  require frame.fit_aimed(target, aims) returns _, layout.pieces() returns _
  require is_visible(frame.columns, column, target.width, scales.across)
  require is_visible(frame.rows, row, target.height, scales.down)

  claim any piece in layout.pieces() { piece.column == column and piece.row == row }

  across = visible_span(frame, layout.columns, column)
  down = visible_span(frame, layout.rows, row)
  crossing_is_drawn(layout, across, down, across.start, down.start)
}

// A fixed column is drawn all the way from the top of the frame to the bottom.
pub proof fn fixed_columns_are_drawn(
  frame: Frame,
  target: Rect,
  aims: [Aim],
  column: Size,
  y: Int,
) {
  spec layout = frame.fit_aimed(target, aims)

  require frame.fit_aimed(target, aims) returns _, layout.pieces() returns _
  require target.y <= y < target.y + target.height
  require is_visible(frame.columns, column, target.width, frame.scales_for(target).across)

  claim any piece in layout.pieces() {
    piece.column == column and piece.destination.holds(piece.destination.x, y)
  }

  across = visible_span(frame, layout.columns, column)
  crossing_is_drawn(layout, across, span_over(layout.rows.spans, y), across.start, y)
}

pub proof fn fixed_rows_are_drawn(frame: Frame, target: Rect, aims: [Aim], row: Size, x: Int) {
  spec layout = frame.fit_aimed(target, aims)

  require frame.fit_aimed(target, aims) returns _, layout.pieces() returns _
  require target.x <= x < target.x + target.width
  require is_visible(frame.rows, row, target.height, frame.scales_for(target).down)

  claim any piece in layout.pieces() {
    piece.row == row and piece.destination.holds(x, piece.destination.y)
  }

  down = visible_span(frame, layout.rows, row)
  crossing_is_drawn(layout, span_over(layout.columns.spans, x), down, x, down.start)
}

// Whether this is a fixed band or an ornament that's neither dropped nor shrunk to under one unit.
spec fn is_visible(axis: Axis, index: Int, length: Int, scale: Scale) -> Bool {
  marked = axis.bands.get(index) else return false
  marked.is_fixed() and marked.is_shown(axis.bands, length) and scale.shrunk(marked.length()) >= 1
}

// Rule 10, without reference to the scale. However short the other axis is, a fixed band or a shown
// ornament has a piece if its own axis is at least its minimum.
pub proof fn no_band_vanishes(frame: Frame, target: Rect, aims: [Aim], index: Size) {
  spec layout = frame.fit_aimed(target, aims)

  require frame.fit_aimed(target, aims) returns _, layout.pieces() returns _
  require target.width >= 1, target.height >= 1

  claim if has_to_show(frame.columns, index, target.width) {
    any piece in layout.pieces() { piece.column == index }
  } by {
    fixed_columns_are_drawn(frame, target, aims, index, target.y)
  }

  claim if has_to_show(frame.rows, index, target.height) {
    any piece in layout.pieces() { piece.row == index }
  } by {
    fixed_rows_are_drawn(frame, target, aims, index, target.x)
  }
}

spec fn has_to_show(axis: Axis, index: Int, length: Int) -> Bool {
  marked = axis.bands.get(index) else return false
  length >= room_needed(axis.bands, none)
    and marked.is_fixed()
    and marked.is_shown(axis.bands, length)
    and marked.length() >= 1
}

// The area that's listed for an ornament is where its pieces are, and a dropped one has none.
pub proof fn ornaments_are_where_listed(
  frame: Frame,
  target: Rect,
  aims: [Aim],
  piece: Piece,
  name: Text,
) {
  spec layout = frame.fit_aimed(target, aims)
  spec area = piece.destination

  require frame.fit_aimed(target, aims) returns _, layout.pieces() returns _
  require layout.pieces().has(piece)

  claim if frame.columns.bands.get(piece.column) is some(marked) and marked.is_named(name) {
    layout.ornaments.get(name) == Rect { ..target, x: area.x, width: area.width }
      and not layout.dropped.has(name)
  }

  claim if frame.rows.bands.get(piece.row) is some(marked) and marked.is_named(name) {
    layout.ornaments.get(name) == Rect { ..target, y: area.y, height: area.height }
      and not layout.dropped.has(name)
  }

  strip_is_where_listed(frame, layout, layout.columns, column_of(piece), name)
  strip_is_where_listed(frame, layout, layout.rows, row_of(piece), name)
}

// Only the last copy of a `:repeat` is cut.
pub proof fn earlier_copies_are_whole(
  frame: Frame,
  target: Rect,
  aims: [Aim],
  first: Piece,
  second: Piece,
) {
  spec layout = frame.fit_aimed(target, aims)
  spec scales = frame.scales_for(target)

  require frame.fit_aimed(target, aims) returns _, layout.pieces() returns _
  require layout.pieces().has(first) and layout.pieces().has(second)

  claim is_whole_if_followed(column_of(first), column_of(second), frame.columns, scales.across)
  claim is_whole_if_followed(row_of(first), row_of(second), frame.rows, scales.down)

  followed_strip_is_whole(frame, layout.columns, column_of(first), column_of(second))
  followed_strip_is_whole(frame, layout.rows, row_of(first), row_of(second))
}

spec fn is_whole_if_followed(strip: Strip, other: Strip, axis: Axis, scale: Scale) -> Bool {
  marked = axis.bands.get(strip.band) else return false
  :repeat(motif) = marked else return true
  if other.band != strip.band or other.start < strip.start + strip.length { return true }
  strip.source_length == motif and strip.length == max(scale.shrunk(motif), 1)
}

// `each_piece` visits just what `pieces()` lists, in that order, so every law here holds for it
// too.
pub proof fn each_piece_visits_the_pieces(layout: Layout) {
  require visited(layout) returns _, layout.pieces() returns _

  // This is proved to be the same as `visited`, so it returns too unless memory runs out.
  require visited_by_loops(layout) returns _
  claim visited(layout) == layout.pieces()

  prove visited_by_loops(layout) == visited(layout)
}

pub proof fn piece_count_counts_the_pieces(layout: Layout) {
  claim if layout.pieces() returns pieces { layout.piece_count() == pieces.size }
}

fn visited(layout: Layout) -> List<Piece> {
  claim never panics

  var pieces = List<Piece>()
  layout.each_piece(piece => pieces.push(piece))
  pieces
}

// Rule 8. The corners' sizes follow from `pieces_for`, whose scales don't depend on the aims.
pub proof fn aiming_only_slides(frame: Frame, target: Rect, aims: [Aim], name: Text) {
  spec aimed = frame.fit_aimed(target, aims)
  spec plain = frame.fit(target)

  require frame.fit_aimed(target, aims) returns _, frame.fit(target) returns _

  claim aimed.bounds == plain.bounds and aimed.content == plain.content
  claim aimed.dropped.has(name) == plain.dropped.has(name)
  claim aimed.ornaments.has(name) == plain.ornaments.has(name)
  claim if aimed.ornaments.get(name) is some(moved) and plain.ornaments.get(name) is some(area) {
    moved.width == area.width and moved.height == area.height
  }

  areas_are_scaled(frame, aimed, name)
  areas_are_scaled(frame, plain, name)
}

// Just the ornaments that are shown have tips. Each is the marked distance, once that has shrunk,
// into the area where its ornament is drawn.
pub proof fn tips_are_where_drawn(frame: Frame, target: Rect, aims: [Aim], name: Text) {
  spec layout = frame.fit_aimed(target, aims)
  spec scales = frame.scales_for(target)

  require frame.fit_aimed(target, aims) returns _

  claim layout.tips.has(name) == layout.ornaments.has(name)
  claim if layout.tips.get(name) is some(tip) and layout.ornaments.get(name) is some(area) {
    if frame.columns.has_ornament(name) {
      tip == frame.tip_on(name, area.x, scales.across) and area.x <= tip <= area.x + area.width
    } else {
      tip == frame.tip_on(name, area.y, scales.down) and area.y <= tip <= area.y + area.height
    }
  }

  tips_are_in_areas(frame, layout, name)
}

// Rule 7. If a tip misses its aim, then no flexible band that could have given way has a piece.
pub proof fn tips_are_nearest(frame: Frame, target: Rect, aims: [Aim], aim: Aim, piece: Piece) {
  spec layout = frame.fit_aimed(target, aims)

  require frame.fit_aimed(target, aims) returns _, layout.pieces() returns _
  require aims.has(aim), layout.pieces().has(piece), layout.tips.has(aim.ornament)

  claim could_not_help(
    frame.columns.bands,
    target.width,
    aims,
    aim.ornament,
    layout.tips[aim.ornament] - aim.point.x,
    piece.column,
  )
  claim could_not_help(
    frame.rows.bands,
    target.height,
    aims,
    aim.ornament,
    layout.tips[aim.ornament] - aim.point.y,
    piece.row,
  )

  strip_could_not_help(frame, layout, layout.columns, aims, aim, column_of(piece))
  strip_could_not_help(frame, layout, layout.rows, aims, aim, row_of(piece))
}

// Whether shortening the band at `other` couldn't bring the named ornament's tip any nearer, when
// it's `miss` past its aim. A centered ornament never moves, and nor does an earlier aimed one.
spec fn could_not_help(
  bands: [Band],
  length: Int,
  aims: [Aim],
  name: Str,
  miss: Int,
  other: Int,
) -> Bool {
  giver = bands.get(other) else return false
  giver.is_fixed() or every at, band in bands {
    if band.is_named(name) and miss > 0 and other < at {
      any between, stop in bands {
        other < between < at
          and stop.is_shown(bands, length)
          and (stop.is_centered() or is_aimed(stop, aims))
      }
    } else if band.is_named(name) and miss < 0 and other > at {
      any between, stop in bands {
        at < between < other and stop.is_shown(bands, length) and stop.is_centered()
      }
    } else {
      true
    }
  }
}

// A page changes nothing about a frame that's inside it already.
pub proof fn frames_inside_stay(frame: Frame, content: Rect, page: Rect, aims: [Aim]) {
  spec unmoved = frame.surround_aimed(content, aims)

  require frame.surround_aimed(content, aims) returns _
  require page.is_in_range(), page.encloses(unmoved.bounds)

  claim if frame.surround_within(content, page, aims) returns placed {
    identical(placed.layout, unmoved) and placed.content == content
  }
}
