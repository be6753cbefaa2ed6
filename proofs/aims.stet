// Lemmas that follow aims from the user's list, to points by name, and on to goals by band.

part of framefit

spec fn are_points_of(points: Map<Text, Point>, aims: [Aim]) -> Bool {
  (every aim in aims { points.get(aim.ornament) == aim.point }) and every name, _ in points {
    any aim in aims { aim.ornament == name }
  }
}

spec fn has_point(band: Band, points: Map<Text, Point>) -> Bool {
  band is :ornament(ornament) and points.has(ornament.name)
}

spec fn having_points(bands: [Band], points: Map<Text, Point>) -> [Bool] {
  bands.map(band => has_point(band, points))
}

spec fn Frame.accepts_points(self, points: Map<Text, Point>) -> Bool {
  can_all_slide(@columns.bands, having_points(@columns.bands, points))
    and can_all_slide(@rows.bands, having_points(@rows.bands, points))
}

proof fn same_bands_are_aimed(bands: [Band], points: Map<Text, Point>, aims: [Aim]) {
  require are_points_of(points, aims)
  claim having_points(bands, points) == having_aims(bands, aims)
}

// Whether an ornament that started at this goal would have its tip on its aim. Other bands have
// none.
spec fn Frame.is_goal_for(
  self,
  goal: i128?,
  band: Band,
  direction: Direction,
  points: Map<Text, Point>,
  scale: Scale,
) -> Bool {
  :ornament(ornament) = band else return goal is none
  point = points.get(ornament.name) else return goal is none
  goal is some(start) and @tip_on(ornament.name, start, scale) == coordinate(point, direction)
}

proof fn same_bands_have_goals(
  frame: Frame,
  goals: Goals,
  direction: Direction,
  points: Map<Text, Point>,
  scale: Scale,
) {
  spec axis = frame.axis(direction)

  require every at, band in axis.bands {
    frame.is_goal_for(goals.get(at), band, direction, points, scale)
  }

  claim axis.having_goals(goals) == having_points(axis.bands, points)
}

// How far a span's tip is past its aim. It's 0 for one that isn't aimed.
spec fn Frame.miss(
  self,
  placed: PlacedAxis,
  band: Band,
  start: Int,
  points: Map<Text, Point>,
) -> Int {
  :ornament(ornament) = band else return 0
  point = points.get(ornament.name) else return 0
  @tip_on(ornament.name, start, placed.scale) - coordinate(point, placed.direction)
}

// This is `are_nearest`, in terms of the points and the tips.
spec fn Frame.has_nearest_tips(self, placed: PlacedAxis, points: Map<Text, Point>) -> Bool {
  axis = @axis(placed.direction)
  every span in placed.spans {
    every giver in placed.spans {
      if axis.bands.get(span.slice.band) is some(band) and can_give_way(giver) {
        is_held(
          axis,
          placed.spans,
          points,
          span.slice.band,
          giver.slice.band,
          @miss(placed, band, span.start, points),
        )
      }
    }
  }
}

spec fn is_held(
  axis: Axis,
  spans: [Span],
  points: Map<Text, Point>,
  at: Int,
  other: Int,
  miss: Int,
) -> Bool {
  if miss > 0 and other < at {
    any stop in spans {
      other < stop.slice.band < at
        and axis.bands.get(stop.slice.band) is some(band)
        and (band.is_centered() or has_point(band, points))
    }
  } else if miss < 0 and other > at {
    any stop in spans {
      at < stop.slice.band < other
        and axis.bands.get(stop.slice.band) is some(band)
        and band.is_centered()
    }
  } else {
    true
  }
}

proof fn goals_are_aims(frame: Frame, placed: PlacedAxis, goals: Goals, points: Map<Text, Point>) {
  spec axis = frame.axis(placed.direction)

  require axis.is_placed(placed.spans, placed.scale), are_nearest(placed.spans, goals)
  require every at, band in axis.bands {
    frame.is_goal_for(goals.get(at), band, placed.direction, points, placed.scale)
  }

  claim frame.has_nearest_tips(placed, points)

  prove every span in placed.spans {
    goals.has(span.slice.band) == has_point(axis.bands[span.slice.band], points)
      and frame.miss(placed, axis.bands[span.slice.band], span.start, points)
        == span.start - (goals.get(span.slice.band) else span.start)
  }
}

proof fn strip_could_not_help(
  frame: Frame,
  layout: Layout,
  placed: PlacedAxis,
  aims: [Aim],
  aim: Aim,
  strip: Strip,
) {
  spec axis = frame.axis(placed.direction)
  spec points = frame.checked_points(aims)
  spec miss = layout.tips[aim.ornament] - coordinate(aim.point, placed.direction)

  require frame.checked_points(aims) returns _, aims.has(aim), layout.tips.has(aim.ornament)
  require frame.has_placed(placed), frame.has_nearest_tips(placed, points)
  require frame.lists_along(placed, layout.bounds, layout.ornaments, layout.tips, aim.ornament)
  require not axis.drops_ornament(aim.ornament, placed.extent.length)
  require any span in placed.spans { strip.is_from(span) }

  claim could_not_help(axis.bands, placed.extent.length, aims, aim.ornament, miss, strip.band)

  prove every at, band in axis.bands {
    if band.is_named(aim.ornament) and not axis.bands[strip.band].is_fixed() {
      is_held(axis, placed.spans, points, at, strip.band, miss)
    }
  }

  prove every band in axis.bands { has_point(band, points) == is_aimed(band, aims) }
}
