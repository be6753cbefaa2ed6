// Lemmas about frames and layouts.

part of framefit

proof fn bands_are_in_the_artwork(axis: Axis) {
  claim every at, marked in axis.bands {
    0 <= axis.bands[..at].sum(band => band.length()) <= axis.artwork_length - marked.length()
  }
}

proof fn full_size_is_unscaled(axis: Axis, scale: Scale) {
  require scale.factor.is_one()
  claim every strip: Strip {
    if is_cut_in_proportion(strip, axis, scale) { is_unscaled_if_repeat(strip, axis) }
  }
}

proof fn one_span_for_a_name(axis: Axis, spans: [Span], name: Text) {
  require has_distinct_names(axis.bands), follow_bands(spans)
  claim every first in spans {
    every second in spans {
      if axis.names(first, name) and axis.names(second, name) { first == second }
    }
  }
}

spec fn lists_columns(
  areas: Map<Text, Rect>,
  name: Text,
  axis: Axis,
  spans: [Span],
  target: Rect,
) -> Bool {
  every span in spans {
    if axis.names(span, name) {
      areas.get(name) == Rect { ..target, x: span.start, width: span.length }
    }
  }
}

proof fn column_is_where_listed(
  axis: Axis,
  spans: [Span],
  areas: Map<Text, Rect>,
  target: Rect,
  strip: Strip,
  name: Text,
) {
  require lists_columns(areas, name, axis, spans, target)
  require every span in spans { span.slice.describes(axis.bands, axis.origin) }
  require any span in spans { strip.is_from(span) }
  claim if axis.bands.get(strip.band) is some(marked) and marked.is_named(name) {
    areas.get(name) == Rect { ..target, x: strip.start, width: strip.length }
  }
}

spec fn lists_rows(
  areas: Map<Text, Rect>,
  name: Text,
  axis: Axis,
  spans: [Span],
  target: Rect,
) -> Bool {
  every span in spans {
    if axis.names(span, name) {
      areas.get(name) == Rect { ..target, y: span.start, height: span.length }
    }
  }
}

proof fn row_is_where_listed(
  axis: Axis,
  spans: [Span],
  areas: Map<Text, Rect>,
  target: Rect,
  strip: Strip,
  name: Text,
) {
  require lists_rows(areas, name, axis, spans, target)
  require every span in spans { span.slice.describes(axis.bands, axis.origin) }
  require any span in spans { strip.is_from(span) }
  claim if axis.bands.get(strip.band) is some(marked) and marked.is_named(name) {
    areas.get(name) == Rect { ..target, y: strip.start, height: strip.length }
  }
}

spec fn span_for(spans: [Span], band: Int) -> Span {
  require any span in spans { span.slice.band == band }
  claim spans.has(result) and result.slice.band == band

  spans.first_where(span => span.slice.band == band) else never
}

spec fn span_over(spans: [Span], position: Int) -> Span {
  require spans_over(spans, position) == 1
  claim spans.has(result) and result.start <= position < result.start + result.length

  spans.first_where(span => span.start <= position < span.start + span.length) else never
}

// Some piece covers the point, and the spans don't overlap, so it has to come from these two.
proof fn crossing_is_drawn(layout: Layout, column: Span, row: Span, x: Int, y: Int) {
  require layout.columns.has(column), column.start <= x < column.start + column.length
  require layout.rows.has(row), row.start <= y < row.start + row.length
  require x <= Int.max_value(), y <= Int.max_value()
  claim any piece in layout.pieces() {
    piece.column == column.slice.band
      and piece.row == row.slice.band
      and piece.destination.holds(x, y)
  }

  prove pieces_over(layout.pieces(), x, y) == 1
}

proof fn followed_strip_is_whole(
  strip: Strip,
  other: Strip,
  spans: [Span],
  axis: Axis,
  scale: Scale,
) {
  require follow_bands(spans)
  require every span in spans {
    span.slice.describes(axis.bands, axis.origin) and span.keeps_scale(scale)
  }

  require any span in spans { strip.is_from(span) }
  require any span in spans { other.is_from(span) }
  claim is_whole_if_followed(strip, other, axis, scale)
}

proof fn no_more_strips_than_units(spans: [Span], start: Int, length: Int) {
  require length >= 0, are_in_line(spans, start, length)
  claim 0 <= spans.sum(span => span.strip_count()) <= length
  claim all_strips(spans).size == spans.sum(span => span.strip_count())

  if spans.last() is some(last) {
    no_more_strips_than_units(spans[..spans.size - 1], start, last.start - start)
  }
}

proof fn grid_size(columns: [Strip], rows: [Strip]) {
  claim grid(columns, rows).size == columns.size * rows.size

  if rows.last() is some(last) { grid_size(columns, rows[..rows.size - 1]) }
}

proof fn empty_spans_have_no_strips(spans: [Span]) {
  claim all_strips(spans.filter(span => span.length > 0)) == all_strips(spans)

  if spans.size > 0 { empty_spans_have_no_strips(spans[..spans.size - 1]) }
}

// The loops of `each_piece`, written out so that they can have invariants.
fn visited_by_loops(layout: Layout) -> List<Piece> {
  spec across = all_strips(layout.columns)
  claim same as visited
  claim result == grid(across, all_strips(layout.rows))

  proof empty_spans_have_no_strips(layout.columns)
  proof grid_size(across, all_strips(layout.rows))
  var pieces = List<Piece>()
  columns = layout.columns.filter(span => span.length > 0)
  if columns.is_empty() { return pieces }
  for row_at, row_span in layout.rows {
    invariant pieces == grid(across, all_strips(layout.rows[..row_at]))

    spec above_span = pieces
    for row_index in 0..row_span.strip_count() {
      invariant pieces == above_span + grid(across, row_span.strip_list()[..row_index])

      spec above = pieces
      row = row_span.strip(row_index)
      for at, span in columns {
        invariant pieces == above + grid_row(all_strips(columns[..at]), row)

        spec earlier = pieces
        for index in 0..span.strip_count() {
          invariant pieces == earlier + grid_row(span.strip_list()[..index], row)

          pieces.push(piece_at(span.strip(index), row))
        }
      }
    }
  }

  pieces
}

proof fn shorter_shrinks_shorter(shorter: Length, longer: Length, scale: Scale) {
  require shorter <= longer
  claim scale.shrunk(shorter) <= scale.shrunk(longer)
}

proof fn tips_are_within_spans(frame: Frame, axis: Axis, spans: [Span], scale: Scale) {
  require are_measured(axis.bands, frame.ornaments), axis.is_placed(spans, scale)
  claim frame.holds_tips(axis, spans, scale)

  prove every span in spans {
    if axis.bands[span.slice.band] is :ornament(ornament) {
      frame.ornaments.get(ornament.name) is some(measures)
        and scale.shrunk(measures.tip) <= span.length
    }
  } by {
    if axis.bands[span.slice.band] is :ornament(ornament)
        and frame.ornaments.get(ornament.name) is some(measures) {
      shorter_shrinks_shorter(measures.tip, measures.length, scale)
    }
  }
}

spec fn Frame.lists_tips(
  self,
  tips: Map<Text, Int>,
  name: Text,
  axis: Axis,
  spans: [Span],
  scale: Scale,
) -> Bool {
  every span in spans {
    if axis.names(span, name) {
      tips.get(name) is some(tip) and tip == @tip_on(name, span.start, scale)
    }
  }
}

spec fn keeps_center(spans: [Span], start: Int, length: Int) -> Bool {
  every span in spans {
    if span.slice.kind is :centered { is_centered(span.start, span.length, start, length) }
  }
}

// Whether what the layout lists under this name is what its spans say.
spec fn Frame.lists(self, layout: Layout, name: Text, scales: Scales) -> Bool {
  is_placed = @columns.is_among(name, layout.columns) or @rows.is_among(name, layout.rows)
  layout.ornaments.has(name) == is_placed
    and layout.tips.has(name) == is_placed
    and lists_columns(layout.ornaments, name, @columns, layout.columns, layout.bounds)
    and lists_rows(layout.ornaments, name, @rows, layout.rows, layout.bounds)
    and @lists_tips(layout.tips, name, @columns, layout.columns, scales.across)
    and @lists_tips(layout.tips, name, @rows, layout.rows, scales.down)
}

proof fn areas_are_scaled(frame: Frame, layout: Layout, scales: Scales, name: Text) {
  require frame.lists(layout, name, scales)
  require frame.columns.is_placed(layout.columns, scales.across),
    frame.rows.is_placed(layout.rows, scales.down)
  claim if layout.ornaments.get(name) is some(area) {
    frame.ornaments.get(name) is some(measures)
      and if frame.columns.has_ornament(name) {
        area.width == scales.across.shrunk(measures.length) and area.height == layout.bounds.height
      } else {
        area.height == scales.down.shrunk(measures.length) and area.width == layout.bounds.width
      }
  }
}

proof fn tips_are_in_areas(frame: Frame, layout: Layout, scales: Scales, name: Text) {
  require frame.lists(layout, name, scales)
  require frame.columns.is_placed(layout.columns, scales.across),
    frame.rows.is_placed(layout.rows, scales.down)
  claim if layout.tips.get(name) is some(tip) and layout.ornaments.get(name) is some(area) {
    if frame.columns.has_ornament(name) {
      tip == frame.tip_on(name, area.x, scales.across) and area.x <= tip <= area.x + area.width
    } else {
      tip == frame.tip_on(name, area.y, scales.down) and area.y <= tip <= area.y + area.height
    }
  }

  if frame.ornaments.get(name) is some(measures) {
    shorter_shrinks_shorter(measures.tip, measures.length, scales.across)
    shorter_shrinks_shorter(measures.tip, measures.length, scales.down)
  }
}
