// Lemmas about frames and layouts.

part of framefit

proof fn names_of_both(columns: [Band], rows: [Band]) {
  spec both = columns + rows
  claim every name: Text {
    (any band in both { band.is_named(name) })
      == ((any band in columns { band.is_named(name) })
        or (any band in rows { band.is_named(name) }))
  }

  claim if has_distinct_names(both) { has_distinct_names(columns) and has_distinct_names(rows) }
  claim if has_distinct_names(both) {
    every name: Text {
      not ((any band in columns { band.is_named(name) })
        and (any band in rows { band.is_named(name) }))
    }
  }

  prove every at, band in columns { both[at] == band }
  prove every at, band in rows { both[columns.size + at] == band }
}

spec fn span_for(spans: [Span], band: Int) -> Span {
  require any span in spans { span.slice.band == band }
  claim spans.has(result) and result.slice.band == band

  spans.first_where(span => span.slice.band == band) else never
}

spec fn span_over(spans: [Span], position: Int) -> Span {
  require spans_over(spans, position) == 1
  claim spans.has(result) and result.start <= position < result.start + result.length

  spans.first_where(span => span.start <= position < span.start + span.length) else never
}

// Some piece covers the point, and the spans don't overlap, so it has to come from these two.
proof fn crossing_is_drawn(layout: Layout, column: Span, row: Span, x: Int, y: Int) {
  require layout.columns.has(column), column.start <= x < column.start + column.length
  require layout.rows.has(row), row.start <= y < row.start + row.length
  require x <= Int.max_value(), y <= Int.max_value()
  claim any piece in layout.pieces() {
    piece.column == column.slice.band
      and piece.row == row.slice.band
      and piece.destination.holds(x, y)
  }

  prove layout.bounds.holds(x, y)
  prove pieces_over(layout.pieces(), x, y) == 1
}

proof fn followed_strip_is_whole(
  strip: Strip,
  other: Strip,
  spans: [Span],
  axis: Axis,
  scale: Scale,
) {
  require follow_bands(spans)
  require every span in spans {
    span.slice.describes(axis.bands, axis.origin) and span.keeps_scale(scale)
  }

  require any span in spans { strip.is_from(span) }
  require any span in spans { other.is_from(span) }
  claim is_whole_if_followed(strip, other, axis, scale)
}
