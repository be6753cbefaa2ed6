// Turns the aims' points into goals for one axis, and says what it is for a tip to be nearest.

part of framefit

fn Frame.goals(self, direction: Direction, points: Map<Text, Point>, scale: Scale) -> Goals {
  claim never panics
  claim every at, band in @axis_for(direction).bands {
    @is_goal_for(result.get(at), band, direction, points, scale)
  }

  var goals = Goals()
  if points.is_empty() { return goals }

  bands = @axis(direction).bands
  for at, band in bands {
    // The bands so far have their goals, and no later band has one yet.
    invariant every done in 0..at {
      @is_goal_for(goals.get(done), bands[done], direction, points, scale)
    }

    invariant every key, _ in goals { key < at }

    :ornament(ornament) = band else continue
    point = points.get(ornament.name) else continue
    goals[at] = i128(coordinate(point, direction)) - @tip_offset(ornament.name, scale)
  }

  goals
}

fn coordinate(point: Point, direction: Direction) -> Int {
  match direction {
    :columns => point.x
    :rows => point.y
  }
}

// Whether an ornament that started at this goal would have its tip on its aim. Other bands have
// none.
spec fn Frame.is_goal_for(
  self,
  goal: i128?,
  band: Band,
  direction: Direction,
  points: Map<Text, Point>,
  scale: Scale,
) -> Bool {
  :ornament(ornament) = band else return goal is none
  point = points.get(ornament.name) else return goal is none
  goal is some(start) and @tip_on(ornament.name, start, scale) == coordinate(point, direction)
}

// This is `are_nearest`, in terms of the points and the tips.
spec fn Frame.has_nearest_tips(self, placed: PlacedAxis, points: Map<Text, Point>) -> Bool {
  axis = @axis_for(placed.direction)
  every span in placed.spans {
    every giver in placed.spans {
      if axis.bands.get(span.slice.band) is some(band) and can_give_way(giver) {
        is_held(
          axis,
          placed.spans,
          points,
          span.slice.band,
          giver.slice.band,
          @miss(placed, band, span.start, points),
        )
      }
    }
  }
}

// How far a span's tip is past its aim. It's 0 for one that isn't aimed.
spec fn Frame.miss(
  self,
  placed: PlacedAxis,
  band: Band,
  start: Int,
  points: Map<Text, Point>,
) -> Int {
  :ornament(ornament) = band else return 0
  point = points.get(ornament.name) else return 0
  @tip_on(ornament.name, start, placed.scale) - coordinate(point, placed.direction)
}

// Whether the band at `other` is on the wrong side to help the one at `at`, or something stops it.
spec fn is_held(
  axis: Axis,
  spans: [Span],
  points: Map<Text, Point>,
  at: Int,
  other: Int,
  miss: Int,
) -> Bool {
  if miss > 0 and other < at {
    any stop in spans {
      other < stop.slice.band < at
        and axis.bands.get(stop.slice.band) is some(band)
        and (band.is_centered() or has_point(band, points))
    }
  } else if miss < 0 and other > at {
    any stop in spans {
      at < stop.slice.band < other
        and axis.bands.get(stop.slice.band) is some(band)
        and band.is_centered()
    }
  } else {
    true
  }
}
