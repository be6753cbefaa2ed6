// A frame's ornaments by their names, and where a layout says that they went.

part of framefit

// An ornament's length in the artwork, and its tip's distance from the start of its band there.
data Measures { length: Length, tip: Length } where tip <= length

// Refuses a name that's used twice. Every ornament's tip begins in its middle.
fn index_ornaments(bands: [Band]) -> Map<Text, Measures> {
  proved require every band in bands {
    if band is :ornament(ornament) { ornament.length >= 0 }
  }

  claim never panics
  claim succeeds == has_distinct_names(bands)
  claim if succeeds {
    every name: Text {
      result.has(name) == any band in bands { band.is_named(name) }
    }
  }

  claim if succeeds { are_measured(bands, result) }
  claim if succeeds {
    every _, measures in result { measures.tip == measures.length / 2 }
  }

  var ornaments = Map<Text, Measures>()
  for at, band in bands {
    invariant every name: Text {
      ornaments.has(name) == any earlier in 0..at { bands[earlier].is_named(name) }
    }

    :ornament(ornament) = band else continue
    if ornaments.has(ornament.name) { fail FrameError.duplicate_name(ornament.name) }
    ornaments[ornament.name] = Measures { length: ornament.length, tip: ornament.length / 2 }
  }

  ornaments
}

// Whether each ornament among the bands is in the map, with its own length.
spec fn are_measured(bands: [Band], ornaments: Map<Text, Measures>) -> Bool {
  every band in bands {
    if band is :ornament(ornament) {
      ornaments.get(ornament.name) is some(measures) and measures.length == ornament.length
    }
  }
}

fn Frame.ornament_areas(self, target: Rect, columns: [Span], rows: [Span]) -> Map<Text, Rect> {
  proved require every span in columns { span.slice.band < @columns.bands.size }
  proved require every span in rows { span.slice.band < @rows.bands.size }
  proved require follow_bands(columns) and follow_bands(rows)
  claim every name: Text {
    result.has(name) == (@columns.is_among(name, columns) or @rows.is_among(name, rows))
  }

  claim every name, area in result {
    (any span in columns {
      @columns.names(span, name) and area == Rect { ..target, x: span.start, width: span.length }
    })
      or (any span in rows {
        @rows.names(span, name) and area == Rect { ..target, y: span.start, height: span.length }
      })
  }

  claim every name: Text {
    lists_columns(result, name, @columns, columns, target)
      and lists_rows(result, name, @rows, rows, target)
  } by {
    // No other span could have written an area under this name.
    one_span_for_a_name(@columns, columns, name)
    one_span_for_a_name(@rows, rows, name)
    prove not (@columns.is_among(name, columns) and @rows.is_among(name, rows))
  }

  var areas = Map<Text, Rect>()
  if @ornaments.is_empty() { return areas }
  for span in columns {
    name = @columns.ornament_name(span) else continue
    areas[name] = Rect { ..target, x: span.start, width: span.length }
  }

  for span in rows {
    name = @rows.ornament_name(span) else continue
    areas[name] = Rect { ..target, y: span.start, height: span.length }
  }

  areas
}

// Whether the layout lists just the ornaments that a frame of its size shows, and those it drops.
spec fn Frame.lists_ornaments(self, layout: Layout) -> Bool {
  (width, height) = (layout.bounds.width, layout.bounds.height)
  every name: Text {
    layout.ornaments.has(name)
        == (@columns.shows_ornament(name, width) or @rows.shows_ornament(name, height))
      and layout.dropped.has(name)
        == (@columns.drops_ornament(name, width) or @rows.drops_ornament(name, height))
  }
}
