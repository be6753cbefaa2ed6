// Lays a frame out with its ornaments aimed at points, as a bubble's tail is at its speaker.

part of framefit

// Asks for an ornament's tip to be on a point, in the target's coordinates. A column uses just the
// point's x, and a row its y. The point may be anywhere.
pub data Aim { ornament: Text, point: Point }

// Is like `fit`, but slides each aimed ornament until its tip is on its aim, or as near as it can
// get. The ornaments are settled in the artwork's order, whatever the order of `aims`.
pub fn Frame.fit_aimed(self, target: Rect, aims: [Aim]) -> Layout fails AimError | FitError {
  @lay_out(target, @checked_points(aims))
}

// Is like `surround`, but aims the ornaments as `fit_aimed` does.
pub fn Frame.surround_aimed(self, content: Rect, aims: [Aim]) -> Layout fails AimError | FitError {
  points = @checked_points(aims)
  @lay_out(@bounds_around(content), points)
}

// The aims' points, by their ornaments' names.
fn Frame.checked_points(self, aims: [Aim]) -> Map<Text, Point> fails AimError {
  var points = Map<Text, Point>()
  for aim in aims {
    if not @tips.has(aim.ornament) { fail AimError.unknown_ornament(aim.ornament) }
    if points.has(aim.ornament) { fail AimError.aimed_twice(aim.ornament) }
    points[aim.ornament] = aim.point
  }

  check_sliding(@columns.bands, points)
  check_sliding(@rows.bands, points)
  points
}

// Dropping ornaments only takes obstacles away, so what passes here can slide at every size.
fn check_sliding(bands: [Band], points: Map<Text, Point>) fails AimError {
  for at, band in bands {
    :ornament(ornament) = band else continue
    if not points.has(ornament.name) { continue }
    if ornament.is_centered { fail AimError.centered(ornament.name) }

    // Each search ends at the next aimed ornament, so together they read a band at most twice.
    before = bands[..at].last_where(other => not is_pushed_along(other, points))
    after = bands[at + 1..].first_where(other => not is_pushed_along(other, points))
    if not (before is some(left)
        and kind_of(left).is_flexible
        and after is some(right)
        and kind_of(right).is_flexible) {
      fail AimError.cannot_slide(ornament.name)
    }
  }
}

// Whether a band just moves when an aimed ornament slides against it, and neither gives way nor
// stops it.
fn is_pushed_along(band: Band, points: Map<Text, Point>) -> Bool {
  :ornament(ornament) = band else return band is :fixed(_)
  not ornament.is_centered and not points.has(ornament.name)
}

fn Frame.goals(
  self,
  bands: [Band],
  direction: Direction,
  points: Map<Text, Point>,
  scale: Scale,
) -> Goals {
  var goals = Goals()
  for at, band in bands {
    :ornament(ornament) = band else continue
    point = points.get(ornament.name) else continue
    goals[at] = i128(coordinate(point, direction)) - @tip_offset(ornament.name, scale)
  }

  goals
}

fn coordinate(point: Point, direction: Direction) -> Int {
  match direction {
    :columns => point.x
    :rows => point.y
  }
}
