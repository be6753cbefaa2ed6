// The work that all the calls share: laying a frame out in its bounds, and finding those bounds.

part of framefit

// `points` holds the aims, which have been checked, by their ornaments' names.
fn Frame.lay_out(self, target: Rect, points: Map<Text, Point>) -> Layout fails FitError {
  proved require @accepts_points(points)
  claim never panics
  claim succeeds == is_valid_area(target)
  claim if succeeds { result.bounds == target and @lists_ornaments(result) }
  claim if succeeds { @is_laid_out(result, points, @scales_for(target)) }

  check_area(target)
  scales = @scales_for(target)
  columns = @place(:columns, horizontal(target), scales.across, points)
  rows = @place(:rows, vertical(target), scales.down, points)
  content = rect_of(@content_along(columns), @content_along(rows))

  var listing = Listing { bounds: target }
  @list_ornaments(columns, edit listing)
  @list_ornaments(rows, edit listing)
  dropped = @ornaments_missing_from(listing.areas)
  Layout {
    bounds: target,
    content,
    ornaments: listing.areas,
    tips: listing.tips,
    dropped,
    columns,
    rows,
  }
}

fn Frame.axis(self, direction: Direction) -> read Axis {
  claim identical(result, @axis_for(direction))

  match direction {
    :columns => @columns
    :rows => @rows
  }
}

// Gives each band that one axis shows its span.
fn Frame.place(
  self,
  direction: Direction,
  extent: Extent,
  scale: Scale,
  points: Map<Text, Point>,
) -> PlacedAxis {
  proved require extent.start + extent.length <= max_int
  proved require scale.fits(@axis_for(direction).min_length, extent.length)
  proved require @accepts_points(points)
  claim never panics
  claim result.direction == direction and result.extent == extent and result.scale == scale
  claim @has_placed(result) and @holds_tips(result) and @has_nearest_tips(result, points)
  claim every name: Text {
    @shows(result, name) == @axis_for(direction).shows_ornament(name, extent.length)
  }

  goals = @goals(direction, points, scale)
  proof same_bands_have_goals(self, goals, direction, points, scale)
  spans = @axis(direction).place(extent.start, extent.length, scale, goals)
  placed = PlacedAxis { direction, extent, scale, spans }
  proof goals_are_aims(self, placed, goals, points)
  proof tips_are_within_spans(self, placed)
  placed
}

fn Frame.content_along(self, placed: PlacedAxis) -> Extent {
  @axis(placed.direction).content_in(placed.extent, placed.scale)
}

// Refuses a target or a page that isn't a rectangle.
fn check_area(area: Rect) fails FitError {
  if area.width < 0 or area.height < 0 { fail FitError.negative_size }
  if not area.is_in_range() { fail FitError.out_of_range }
}

fn Frame.bounds_around(self, content: Rect) -> Rect fails FitError {
  if content.width < 0 or content.height < 0 { fail FitError.negative_size }

  across = @columns.around(horizontal(content)) else fail FitError.out_of_range
  down = @rows.around(vertical(content)) else fail FitError.out_of_range
  rect_of(across, down)
}

// This is `axis`, for claims. A user's `must not panic` won't rely on a `proved require` that calls
// ordinary code.
spec fn Frame.axis_for(self, direction: Direction) -> Axis {
  if direction is :columns { @columns } else { @rows }
}

// All that the calls and the laws in proved.stet need to know about how a layout was made.
spec fn Frame.is_laid_out(self, layout: Layout, points: Map<Text, Point>, scales: Scales) -> Bool {
  (columns, rows) = (layout.columns, layout.rows)
  columns.scale == scales.across
    and rows.scale == scales.down
    and @has_placed(columns)
    and @has_placed(rows)
    and @has_nearest_tips(columns, points)
    and @has_nearest_tips(rows, points)
    and @pads_content(layout, scales)
    and (not scales.across.factor.is_one() or @pads_content(layout, unshrunk))
    and every name: Text { @lists(layout, name) }
}

// Whether just the bands that are shown have spans, at the right scale, with any center in the
// middle.
spec fn Frame.has_placed(self, placed: PlacedAxis) -> Bool {
  axis = @axis_for(placed.direction)
  axis.is_placed(placed.spans, placed.scale)
    and axis.places_all(placed.spans, placed.extent.length)
    and every span in placed.spans {
      if span.slice.kind is :centered {
        is_centered(span.start, span.length, placed.extent.start, placed.extent.length)
      }
    }
}

// Whether a target or a page has no negative size, and edges that fit in an Int.
spec fn is_valid_area(area: Rect) -> Bool {
  area.width >= 0 and area.height >= 0 and area.is_in_range()
}

// Whether content has no negative size, and the frame around it has edges that fit in an Int.
spec fn Frame.can_surround(self, content: Rect) -> Bool {
  @columns.can_surround(content.x, content.width) and @rows.can_surround(content.y, content.height)
}

// Whether the layout's content area is just what the padding leaves at these scales.
spec fn Frame.pads_content(self, layout: Layout, scales: Scales) -> Bool {
  @columns.leaves(horizontal(layout.bounds), horizontal(layout.content), scales.across)
    and @rows.leaves(vertical(layout.bounds), vertical(layout.content), scales.down)
}
