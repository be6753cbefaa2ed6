// Lemmas about frames and layouts, and the helpers that only their proofs and the laws use.

part of framefit

proof fn bands_are_in_the_artwork(axis: Axis) {
  claim every at, marked in axis.bands {
    0 <= axis.bands[..at].sum(band => band.length()) <= axis.artwork_length - marked.length()
  }
}

proof fn full_size_is_unscaled(axis: Axis, scale: Scale) {
  require scale.factor.is_one()
  claim every strip: Strip {
    if is_cut_in_proportion(strip, axis, scale) { is_unscaled_if_repeat(strip, axis) }
  }
}

proof fn one_span_for_a_name(axis: Axis, spans: [Span], name: Text) {
  require has_distinct_names(axis.bands), follow_bands(spans)
  claim every first in spans {
    every second in spans {
      if axis.names(first, name) and axis.names(second, name) { first == second }
    }
  }
}

proof fn strip_is_where_listed(
  frame: Frame,
  layout: Layout,
  placed: PlacedAxis,
  strip: Strip,
  name: Text,
) {
  require frame.has_placed(placed), any span in placed.spans { strip.is_from(span) }
  require frame.lists_along(placed, listing_of(layout), name)
  claim if frame.axis_for(placed.direction).bands.get(strip.band) is some(marked)
      and marked.is_named(name) {
    layout.ornaments.get(name)
      == area_of(placed.direction, strip.start, strip.length, layout.bounds)
  }
}

spec fn visible_span(frame: Frame, placed: PlacedAxis, band: Int) -> Span {
  require frame.has_placed(placed)
  require is_visible(frame.axis_for(placed.direction), band, placed.extent.length, placed.scale)
  claim placed.spans.has(result) and result.slice.band == band and result.length >= 1

  placed.spans.first_where(span => span.slice.band == band) else never
}

spec fn span_over(spans: [Span], position: Int) -> Span {
  require spans_over(spans, position) == 1
  claim spans.has(result) and result.start <= position < result.start + result.length

  spans.first_where(span => span.start <= position < span.start + span.length) else never
}

// Some piece covers the point, and the spans don't overlap, so it has to come from these two.
proof fn crossing_is_drawn(layout: Layout, column: Span, row: Span, x: Int, y: Int) {
  require layout.columns.spans.has(column), column.start <= x < column.start + column.length
  require layout.rows.spans.has(row), row.start <= y < row.start + row.length
  require x <= Int.max_value(), y <= Int.max_value()
  claim any piece in layout.pieces() {
    piece.column == column.slice.band
      and piece.row == row.slice.band
      and piece.destination.holds(x, y)
  }

  prove pieces_over(layout.pieces(), x, y) == 1
}

proof fn followed_strip_is_whole(frame: Frame, placed: PlacedAxis, strip: Strip, other: Strip) {
  require frame.has_placed(placed)
  require any span in placed.spans { strip.is_from(span) }
  require any span in placed.spans { other.is_from(span) }
  claim is_whole_if_followed(strip, other, frame.axis_for(placed.direction), placed.scale)
}

proof fn no_more_strips_than_units(spans: [Span], start: Int, length: Int) {
  require length >= 0, are_in_line(spans, start, length)
  claim 0 <= spans.sum(span => span.strip_count()) <= length
  claim all_strips(spans).size == spans.sum(span => span.strip_count())

  if spans.last() is some(last) {
    no_more_strips_than_units(spans[..spans.size - 1], start, last.start - start)
  }
}

proof fn grid_size(columns: [Strip], rows: [Strip]) {
  claim grid(columns, rows).size == columns.size * rows.size

  if rows.last() is some(last) { grid_size(columns, rows[..rows.size - 1]) }
}

proof fn empty_spans_have_no_strips(spans: [Span]) {
  claim all_strips(spans.filter(span => span.length > 0)) == all_strips(spans)

  if spans.size > 0 { empty_spans_have_no_strips(spans[..spans.size - 1]) }
}

// The loops of `each_piece`, written out so that they can have invariants.
fn visited_by_loops(layout: Layout) -> List<Piece> {
  spec across = all_strips(layout.columns.spans)
  claim same as visited
  claim result == grid(across, all_strips(layout.rows.spans))

  proof empty_spans_have_no_strips(layout.columns.spans)
  proof grid_size(across, all_strips(layout.rows.spans))
  var pieces = List<Piece>()
  columns = layout.columns.spans.filter(span => span.length > 0)
  if columns.is_empty() { return pieces }
  for row_at, row_span in layout.rows.spans {
    invariant pieces == grid(across, all_strips(layout.rows.spans[..row_at]))

    spec above_span = pieces
    for row_index in 0..row_span.strip_count() {
      invariant pieces == above_span + grid(across, row_span.strip_list()[..row_index])

      spec above = pieces
      row = row_span.strip(row_index)
      for at, span in columns {
        invariant pieces == above + grid_row(all_strips(columns[..at]), row)

        spec earlier = pieces
        for index in 0..span.strip_count() {
          invariant pieces == earlier + grid_row(span.strip_list()[..index], row)

          pieces.push(piece_at(span.strip(index), row))
        }
      }
    }
  }

  pieces
}

proof fn shorter_shrinks_shorter(shorter: Length, longer: Length, scale: Scale) {
  require shorter <= longer
  claim scale.shrunk(shorter) <= scale.shrunk(longer)
}

proof fn tips_are_within_spans(frame: Frame, placed: PlacedAxis) {
  spec axis = frame.axis_for(placed.direction)

  require axis.is_placed(placed.spans, placed.scale)

  claim frame.holds_tips(placed)

  prove every span in placed.spans {
    if axis.bands[span.slice.band] is :ornament(ornament) {
      frame.ornaments.get(ornament.name) is some(measures)
        and placed.scale.shrunk(measures.tip) <= span.length
    }
  } by {
    if axis.bands[span.slice.band] is :ornament(ornament)
        and frame.ornaments.get(ornament.name) is some(measures) {
      shorter_shrinks_shorter(measures.tip, measures.length, placed.scale)
    }
  }
}

proof fn areas_are_scaled(frame: Frame, layout: Layout, name: Text) {
  spec across = layout.columns.scale
  spec down = layout.rows.scale

  require frame.lists(layout, name), frame.has_placed(layout.columns), frame.has_placed(layout.rows)

  claim if layout.ornaments.get(name) is some(area) {
    frame.ornaments.get(name) is some(measures)
      and if frame.columns.has_ornament(name) {
        area.width == across.shrunk(measures.length) and area.height == layout.bounds.height
      } else {
        area.height == down.shrunk(measures.length) and area.width == layout.bounds.width
      }
  }
}

proof fn tips_are_in_areas(frame: Frame, layout: Layout, name: Text) {
  spec across = layout.columns.scale
  spec down = layout.rows.scale

  require frame.lists(layout, name), frame.has_placed(layout.columns), frame.has_placed(layout.rows)

  claim if layout.tips.get(name) is some(tip) and layout.ornaments.get(name) is some(area) {
    if frame.columns.has_ornament(name) {
      tip == frame.tip_on(name, area.x, across) and area.x <= tip <= area.x + area.width
    } else {
      tip == frame.tip_on(name, area.y, down) and area.y <= tip <= area.y + area.height
    }
  }

  if frame.ornaments.get(name) is some(measures) {
    shorter_shrinks_shorter(measures.tip, measures.length, across)
    shorter_shrinks_shorter(measures.tip, measures.length, down)
  }
}
