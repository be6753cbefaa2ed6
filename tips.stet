// The point on each ornament that can be aimed, and where it lands in a layout.

part of framefit

// Makes the same frame, but with an ornament's tip at this distance from the start of its band in
// the artwork. It can be from 0 to the ornament's length, and by default it's half of that.
pub fn Frame.with_tip(take self, name: Str, distance: Int) -> Frame fails TipError {
  spec frame = old self

  claim never panics
  claim succeeds == (any band in frame.columns.bands + frame.rows.bands {
    band.is_named(name) and 0 <= distance <= band.length()
  })

  claim if succeeds {
    identical(result.columns, frame.columns) and identical(result.rows, frame.rows)
  }

  claim if succeeds { result.tip_distance(name) == distance }
  claim if succeeds {
    every other: Text {
      other == name or result.tip_distance(other) == frame.tip_distance(other)
    }
  }

  edit measures = @ornaments.get(name) else fail TipError.unknown_ornament(name)
  if not (0 <= distance <= measures.length) { fail TipError.outside_ornament(name) }
  measures.tip = distance
  self
}

// How far into its ornament a tip is drawn.
fn Frame.tip_offset(self, name: Str, scale: Scale) -> Length { scale.apply(@ornaments[name].tip) }

fn Frame.tip_positions(self, columns: [Span], rows: [Span], scales: Scales) -> Map<Text, Int> {
  proved require follow_bands(columns) and @holds_tips(@columns, columns, scales.across)
  proved require follow_bands(rows) and @holds_tips(@rows, rows, scales.down)
  claim never panics
  claim every name: Text {
    result.has(name) == (@columns.is_among(name, columns) or @rows.is_among(name, rows))
  }

  claim every name, position in result {
    (any span in columns {
      @columns.names(span, name) and position == @tip_on(name, span.start, scales.across)
    })
      or (any span in rows {
        @rows.names(span, name) and position == @tip_on(name, span.start, scales.down)
      })
  }

  claim every name: Text {
    @lists_tips(result, name, @columns, columns, scales.across)
      and @lists_tips(result, name, @rows, rows, scales.down)
  } by {
    // No other span could have written a position under this name.
    one_span_for_a_name(@columns, columns, name)
    one_span_for_a_name(@rows, rows, name)
    prove not (@columns.is_among(name, columns) and @rows.is_among(name, rows))
  }

  var positions = Map<Text, Int>()
  if @ornaments.is_empty() { return positions }
  for span in columns {
    name = @columns.ornament_name(span) else continue
    positions[name] = span.start + @tip_offset(name, scales.across)
  }

  for span in rows {
    name = @rows.ornament_name(span) else continue
    positions[name] = span.start + @tip_offset(name, scales.down)
  }

  positions
}

// Whether each span is of one of the axis's bands, and each ornament's is long enough for its tip.
spec fn Frame.holds_tips(self, axis: Axis, spans: [Span], scale: Scale) -> Bool {
  every span in spans {
    span.slice.band < axis.bands.size
      and if axis.bands[span.slice.band] is :ornament(ornament) {
        @ornaments.get(ornament.name) is some(measures)
          and scale.shrunk(measures.tip) <= span.length
      }
  }
}

// Returns none unless there's an ornament with this name.
spec fn Frame.tip_distance(self, name: Str) -> Int? { (try @ornaments.get(name)).tip }

// Where an ornament's tip is, if the ornament is drawn from `start`.
spec fn Frame.tip_on(self, name: Str, start: Int, scale: Scale) -> Int {
  start + scale.shrunk(@tip_distance(name) else 0)
}
