// The work that all the calls share: laying a frame out in its bounds, and finding those bounds.

part of framefit

// `points` holds the aims, which have been checked, by their ornaments' names.
fn Frame.lay_out(self, target: Rect, points: Map<Text, Point>) -> Layout fails FitError {
  proved require @accepts_points(points)
  claim never panics
  claim if succeeds { result.bounds == target and @lists_ornaments(result) }
  claim if succeeds { @pads_content(result, @scales_for(target)) }
  claim if succeeds and target.width >= @min_width() and target.height >= @min_height() {
    @pads_content(result, Scales { across: full_size, down: full_size })
  }

  claim if succeeds {
    every name: Text {
      not (result.ornaments.has(name) and result.dropped.has(name))
    }
  }

  claim if succeeds {
    every name: Text { @lists(result, name, @scales_for(target)) }
  }

  claim if succeeds {
    @has_nearest_tips(@columns, :columns, result.columns, points, @scales_for(target).across)
      and @has_nearest_tips(@rows, :rows, result.rows, points, @scales_for(target).down)
  }

  claim if succeeds {
    keeps_center(result.columns, target.x, target.width)
      and keeps_center(result.rows, target.y, target.height)
  }

  claim if succeeds {
    @columns.places_all(result.columns, target.width)
      and @rows.places_all(result.rows, target.height)
  }

  claim if succeeds {
    @columns.is_placed(result.columns, @scales_for(target).across)
      and @rows.is_placed(result.rows, @scales_for(target).down)
  }

  check_area(target)

  scales = @scales_for(target)
  across = @goals(@columns.bands, :columns, points, scales.across)
  down = @goals(@rows.bands, :rows, points, scales.down)
  proof same_bands_have_goals(self, @columns, across, :columns, points, scales.across)
  proof same_bands_have_goals(self, @rows, down, :rows, points, scales.down)
  columns = @columns.place(target.x, target.width, scales.across, across)
  rows = @rows.place(target.y, target.height, scales.down, down)
  proof goals_are_aims(self, @columns, :columns, columns, across, points, scales.across)
  proof goals_are_aims(self, @rows, :rows, rows, down, points, scales.down)
  areas = @ornament_areas(target, columns, rows)
  proof tips_are_within_spans(self, @columns, columns, scales.across)
  proof tips_are_within_spans(self, @rows, rows, scales.down)  // The rows too.
  tips = @tip_positions(columns, rows, scales)
  dropped = @ornaments.filter_map((name, _) => if areas.has(name) { none } else { copy name })
  prove every name: Text {
    dropped.has(name) == (@ornaments.has(name) and not areas.has(name))
  }

  proof full_size_pads_alike(@columns, target.width, scales.across)
  proof full_size_pads_alike(@rows, target.height, scales.down)
  content = rect_of(
    @columns.padding_at(target.width, scales.across).inside(horizontal(target)),
    @rows.padding_at(target.height, scales.down).inside(vertical(target)),
  )

  Layout { bounds: target, content, ornaments: areas, tips, dropped, columns, rows }
}

// Refuses a target or a page that isn't a rectangle.
fn check_area(area: Rect) fails FitError {
  if area.width < 0 or area.height < 0 { fail FitError.negative_size }
  if not area.is_in_range() { fail FitError.out_of_range }
}

fn Frame.bounds_around(self, content: Rect) -> Rect fails FitError {
  if content.width < 0 or content.height < 0 { fail FitError.negative_size }

  across = @columns.around(horizontal(content)) else fail FitError.out_of_range
  down = @rows.around(vertical(content)) else fail FitError.out_of_range
  rect_of(across, down)
}

// Whether a target or a page has no negative size, and edges that fit in an Int.
spec fn is_valid_area(area: Rect) -> Bool {
  area.width >= 0 and area.height >= 0 and area.is_in_range()
}

// Whether content has no negative size, and the frame around it has edges that fit in an Int.
spec fn Frame.can_surround(self, content: Rect) -> Bool {
  @columns.can_surround(content.x, content.width) and @rows.can_surround(content.y, content.height)
}

// Whether the layout's content area is just what the padding leaves at these scales.
spec fn Frame.pads_content(self, layout: Layout, scales: Scales) -> Bool {
  @columns.leaves(horizontal(layout.bounds), horizontal(layout.content), scales.across)
    and @rows.leaves(vertical(layout.bounds), vertical(layout.content), scales.down)
}
