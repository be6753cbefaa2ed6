// A frame's ornaments by their names, and where a layout says that they went.

part of framefit

// An ornament's length in the artwork, and its tip's distance from the start of its band there.
data Measures { length: Length, tip: Length } where tip <= length

// Refuses a name that's used twice. Every ornament's tip begins in its middle.
fn index_ornaments(bands: [Band]) -> Map<Text, Measures> {
  proved require every band in bands {
    if band is :ornament(ornament) { ornament.length >= 0 }
  }

  claim never panics
  claim succeeds == has_distinct_names(bands)
  claim if succeeds {
    every name: Text {
      result.has(name) == any band in bands { band.is_named(name) }
    }
  }

  claim if succeeds { are_measured(bands, result) }
  claim if succeeds {
    every _, measures in result { measures.tip == measures.length / 2 }
  }

  var ornaments = Map<Text, Measures>()
  for at, band in bands {
    invariant every name: Text {
      ornaments.has(name) == any earlier in 0..at { bands[earlier].is_named(name) }
    }

    :ornament(ornament) = band else continue
    if ornaments.has(ornament.name) { fail FrameError.duplicate_name(ornament.name) }
    ornaments[ornament.name] = Measures { length: ornament.length, tip: ornament.length / 2 }
  }

  ornaments
}

// Whether each ornament among the bands is in the map, with its own length.
spec fn are_measured(bands: [Band], ornaments: Map<Text, Measures>) -> Bool {
  every band in bands {
    if band is :ornament(ornament) {
      ornaments.get(ornament.name) is some(measures) and measures.length == ornament.length
    }
  }
}

// The areas and the tips of the ornaments that are shown in a layout with these bounds.
data Listing { bounds: Rect, areas: Map<Text, Rect> = Map(), tips: Map<Text, Int> = Map() }

// Adds the ornaments that one axis shows.
fn Frame.list_ornaments(self, placed: PlacedAxis, edit listing: Listing) {
  spec axis = @axis_for(placed.direction)

  proved require @holds_tips(placed)
  claim never panics
  claim listing.bounds == (old listing).bounds
  claim every name: Text {
    if @shows(placed, name) {
      listing.areas.has(name) and listing.tips.has(name)
    } else {
      listing.agrees_with(old listing, name)
    }
  }

  claim every name: Text { @lists_along(placed, listing, name) } by {
    // No other span could have written anything under this name.
    one_span_for_a_name(axis, placed.spans, name)
  }

  if @ornaments.is_empty() { return }
  for at, span in placed.spans {
    invariant every name: Text {
      if axis.is_among(name, placed.spans[..at]) {
        any done in placed.spans {
          axis.names(done, name) and @lists_span(placed, done, listing, name)
        }
      } else {
        listing.agrees_with(old listing, name)
      }
    }

    name = @axis(placed.direction).ornament_name(span) else continue
    listing.areas[name] = area_of(placed.direction, span.start, span.length, listing.bounds)
    listing.tips[name] = span.start + @tip_offset(name, placed.scale)
  }
}

// A column is as tall as the frame, and a row is as wide.
fn area_of(direction: Direction, start: Int, length: Int, bounds: Rect) -> Rect {
  match direction {
    :columns => Rect { ..bounds, x: start, width: length }
    :rows => Rect { ..bounds, y: start, height: length }
  }
}

fn Frame.ornaments_missing_from(self, areas: Map<Text, Rect>) -> List<Text> {
  claim every name: Text {
    result.has(name) == (@ornaments.has(name) and not areas.has(name))
  }

  @ornaments.filter_map((name, _) => if areas.has(name) { none } else { copy name })
}

// Whether the layout lists just the ornaments that a frame of its size shows, and those it drops.
spec fn Frame.lists_ornaments(self, layout: Layout) -> Bool {
  (width, height) = (layout.bounds.width, layout.bounds.height)
  every name: Text {
    layout.ornaments.has(name)
        == (@columns.shows_ornament(name, width) or @rows.shows_ornament(name, height))
      and layout.dropped.has(name)
        == (@columns.drops_ornament(name, width) or @rows.drops_ornament(name, height))
  }
}

// Whether what the layout lists under this name is what its spans say.
spec fn Frame.lists(self, layout: Layout, name: Text) -> Bool {
  is_shown = @shows(layout.columns, name) or @shows(layout.rows, name)
  layout.ornaments.has(name) == is_shown
    and layout.tips.has(name) == is_shown
    and not (is_shown and layout.dropped.has(name))
    and @lists_along(layout.columns, listing_of(layout), name)
    and @lists_along(layout.rows, listing_of(layout), name)
}

// Whether the area and the tip under this name are those of its span, if this axis has one.
spec fn Frame.lists_along(self, placed: PlacedAxis, listing: Listing, name: Text) -> Bool {
  every span in placed.spans {
    if @axis_for(placed.direction).names(span, name) { @lists_span(placed, span, listing, name) }
  }
}

spec fn Frame.lists_span(
  self,
  placed: PlacedAxis,
  span: Span,
  listing: Listing,
  name: Text,
) -> Bool {
  listing.areas.get(name) == area_of(placed.direction, span.start, span.length, listing.bounds)
    and listing.tips.get(name) is some(tip)
    and tip == @tip_on(name, span.start, placed.scale)
}

spec fn Frame.shows(self, placed: PlacedAxis, name: Text) -> Bool {
  @axis_for(placed.direction).is_among(name, placed.spans)
}

spec fn Listing.agrees_with(self, other: Listing, name: Text) -> Bool {
  @areas.get(name) == other.areas.get(name) and @tips.get(name) == other.tips.get(name)
}

spec fn listing_of(layout: Layout) -> Listing {
  Listing { bounds: layout.bounds, areas: layout.ornaments, tips: layout.tips }
}
