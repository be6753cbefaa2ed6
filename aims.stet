// Lays a frame out with its ornaments aimed at points, as a bubble's tail is at its speaker.

part of framefit

// Asks for an ornament's tip to be on a point, in the target's coordinates. A column uses just the
// point's x, and a row its y. The point may be anywhere.
pub data Aim { ornament: Text, point: Point }

// Is like `fit`, but slides each aimed ornament until its tip is on its aim, or as near as it can
// get. The ornaments are settled in the artwork's order, whatever the order of `aims`.
pub fn Frame.fit_aimed(self, target: Rect, aims: [Aim]) -> Layout fails AimError | FitError {
  claim never panics
  claim if not @accepts(aims) { fails AimError }
  claim if @accepts(aims) {
    if is_valid_area(target) { succeeds } else { fails FitError }
  }

  claim if succeeds { result.bounds == target and @lists_ornaments(result) }

  @lay_out(target, @checked_points(aims))
}

// Is like `surround`, but aims the ornaments as `fit_aimed` does.
pub fn Frame.surround_aimed(self, content: Rect, aims: [Aim]) -> Layout fails AimError | FitError {
  claim never panics
  claim if not @accepts(aims) { fails AimError }
  claim if @accepts(aims) {
    if @can_surround(content) { succeeds } else { fails FitError }
  }

  claim if succeeds {
    identical(result, @fit_aimed(@surround(content).bounds, aims))
  }

  points = @checked_points(aims)
  @lay_out(@bounds_around(content), points)
}

// The aims' points, by their ornaments' names.
fn Frame.checked_points(self, aims: [Aim]) -> Map<Text, Point> fails AimError {
  claim never panics
  claim succeeds == @accepts(aims)
  claim if succeeds { @accepts_points(result) and are_points_of(result, aims) }
  claim if aims.is_empty() { succeeds and identical(result, Map<Text, Point>()) }

  var points = Map<Text, Point>()
  for at, aim in aims {
    invariant are_points_of(points, aims[..at]) and @knows_once(aims[..at])

    if not @ornaments.has(aim.ornament) { fail AimError.unknown_ornament(aim.ornament) }
    if points.has(aim.ornament) { fail AimError.aimed_twice(aim.ornament) }
    points[aim.ornament] = aim.point
  }

  proof same_bands_are_aimed(@columns.bands, points, aims)
  proof same_bands_are_aimed(@rows.bands, points, aims)
  check_sliding(@columns.bands, points)
  check_sliding(@rows.bands, points)
  points
}

// Dropping ornaments only takes obstacles away, so what passes here can slide at every size.
fn check_sliding(bands: [Band], points: Map<Text, Point>) fails AimError {
  claim never panics
  claim succeeds == can_all_slide(bands, having_points(bands, points))

  for at, band in bands {
    :ornament(ornament) = band else continue
    if not points.has(ornament.name) { continue }
    if ornament.is_centered { fail AimError.centered(ornament.name) }

    if not has_flexible_neighbors(bands, at, points) { fail AimError.cannot_slide(ornament.name) }
  }
}

// Whether the first band on each side of an aimed ornament that isn't just pushed along is
// flexible.
fn has_flexible_neighbors(bands: [Band], at: Size, points: Map<Text, Point>) -> Bool {
  proved require at < bands.size and bands[at] is :ornament(_) and not bands[at].is_centered()
  claim never panics
  claim result == can_slide(bands, having_points(bands, points), at)

  // Each search ends by the next aimed ornament, so all of them read a band at most twice.
  before = bands[..at].find_last_where(band => not is_pushed_along(band, points)) else return false
  after = bands[at + 1..].find_where(band => not is_pushed_along(band, points)) else return false
  kind_of(bands[before]).is_flexible and kind_of(bands[at + 1 + after]).is_flexible
}

// Whether a band just moves when an aimed ornament slides against it, and neither gives way nor
// stops it.
fn is_pushed_along(band: Band, points: Map<Text, Point>) -> Bool {
  :ornament(ornament) = band else return band is :fixed(_)
  not ornament.is_centered and not points.has(ornament.name)
}

// Whether these aims name different ornaments, all of which can slide.
spec fn Frame.accepts(self, aims: [Aim]) -> Bool {
  @knows_once(aims)
    and can_all_slide(@columns.bands, having_aims(@columns.bands, aims))
    and can_all_slide(@rows.bands, having_aims(@rows.bands, aims))
}

spec fn Frame.knows_once(self, aims: [Aim]) -> Bool {
  every at, aim in aims {
    (@columns.has_ornament(aim.ornament) or @rows.has_ornament(aim.ornament))
      and every earlier in 0..at { aims[earlier].ornament != aim.ornament }
  }
}

spec fn is_aimed(band: Band, aims: [Aim]) -> Bool {
  any aim in aims { band.is_named(aim.ornament) }
}

spec fn having_aims(bands: [Band], aims: [Aim]) -> [Bool] {
  bands.map(band => is_aimed(band, aims))
}

// This is `accepts`, for aims that have become points by name.
spec fn Frame.accepts_points(self, points: Map<Text, Point>) -> Bool {
  can_all_slide(@columns.bands, having_points(@columns.bands, points))
    and can_all_slide(@rows.bands, having_points(@rows.bands, points))
}

spec fn are_points_of(points: Map<Text, Point>, aims: [Aim]) -> Bool {
  (every aim in aims { points.get(aim.ornament) == aim.point }) and every name, _ in points {
    any aim in aims { aim.ornament == name }
  }
}

spec fn has_point(band: Band, points: Map<Text, Point>) -> Bool {
  band is :ornament(ornament) and points.has(ornament.name)
}

spec fn having_points(bands: [Band], points: Map<Text, Point>) -> [Bool] {
  bands.map(band => has_point(band, points))
}
