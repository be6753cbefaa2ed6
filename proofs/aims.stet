// Lemmas that follow aims from the user's list, to points by name, and on to goals by band.

part of framefit

spec fn are_points_of(points: Map<Text, Point>, aims: [Aim]) -> Bool {
  (every aim in aims { points.get(aim.ornament) == aim.point }) and every name, _ in points {
    any aim in aims { aim.ornament == name }
  }
}

spec fn has_point(band: Band, points: Map<Text, Point>) -> Bool {
  band is :ornament(ornament) and points.has(ornament.name)
}

spec fn having_points(bands: [Band], points: Map<Text, Point>) -> [Bool] {
  bands.map(band => has_point(band, points))
}

spec fn Frame.lets_slide(self, points: Map<Text, Point>) -> Bool {
  can_all_slide(@columns.bands, having_points(@columns.bands, points))
    and can_all_slide(@rows.bands, having_points(@rows.bands, points))
}

proof fn same_bands_are_aimed(bands: [Band], points: Map<Text, Point>, aims: [Aim]) {
  require are_points_of(points, aims)
  claim having_points(bands, points) == having_aims(bands, aims)
}

// Whether an ornament that started at this goal would have its tip on its aim. Other bands have
// none.
spec fn Frame.is_goal_for(
  self,
  goal: i128?,
  band: Band,
  direction: Direction,
  points: Map<Text, Point>,
  scale: Scale,
) -> Bool {
  :ornament(ornament) = band else return goal is none
  point = points.get(ornament.name) else return goal is none
  goal is some(start) and @tip_on(ornament.name, start, scale) == coordinate(point, direction)
}

proof fn same_bands_have_goals(
  frame: Frame,
  axis: Axis,
  goals: Goals,
  direction: Direction,
  points: Map<Text, Point>,
  scale: Scale,
) {
  require every at, band in axis.bands {
    frame.is_goal_for(goals.get(at), band, direction, points, scale)
  }

  claim axis.having_goals(goals) == having_points(axis.bands, points)
}
