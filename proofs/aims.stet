// Lemmas that follow aims from the user's list, to points by name, and on to goals by band.

part of framefit

proof fn same_bands_are_aimed(bands: [Band], points: Map<Text, Point>, aims: [Aim]) {
  require are_points_of(points, aims)
  claim having_points(bands, points) == having_aims(bands, aims)
}

proof fn same_bands_have_goals(
  frame: Frame,
  goals: Goals,
  direction: Direction,
  points: Map<Text, Point>,
  scale: Scale,
) {
  spec axis = frame.axis_for(direction)

  require every at, band in axis.bands {
    frame.is_goal_for(goals.get(at), band, direction, points, scale)
  }

  claim axis.having_goals(goals) == having_points(axis.bands, points)
}

proof fn goals_are_aims(frame: Frame, placed: PlacedAxis, goals: Goals, points: Map<Text, Point>) {
  spec axis = frame.axis_for(placed.direction)

  require axis.is_placed(placed.spans, placed.scale), are_nearest(placed.spans, goals)
  require every at, band in axis.bands {
    frame.is_goal_for(goals.get(at), band, placed.direction, points, placed.scale)
  }

  claim frame.has_nearest_tips(placed, points)

  prove every span in placed.spans {
    goals.has(span.slice.band) == has_point(axis.bands[span.slice.band], points)
      and frame.miss(placed, axis.bands[span.slice.band], span.start, points)
        == span.start - (goals.get(span.slice.band) else span.start)
  }
}

proof fn strip_could_not_help(
  frame: Frame,
  layout: Layout,
  placed: PlacedAxis,
  aims: [Aim],
  aim: Aim,
  strip: Strip,
) {
  spec axis = frame.axis_for(placed.direction)
  spec points = frame.checked_points(aims)
  spec miss = layout.tips[aim.ornament] - coordinate(aim.point, placed.direction)

  require frame.checked_points(aims) returns _, aims.has(aim), layout.tips.has(aim.ornament)
  require frame.has_placed(placed), frame.has_nearest_tips(placed, points)
  require frame.lists_along(placed, listing_of(layout), aim.ornament)
  require not axis.drops_ornament(aim.ornament, placed.extent.length)
  require any span in placed.spans { strip.is_from(span) }

  claim could_not_help(axis.bands, placed.extent.length, aims, aim.ornament, miss, strip.band)

  prove every at, band in axis.bands {
    if band.is_named(aim.ornament) and not axis.bands[strip.band].is_fixed() {
      is_held(axis, placed.spans, points, at, strip.band, miss)
    }
  }

  prove every band in axis.bands { has_point(band, points) == is_aimed(band, aims) }
}
