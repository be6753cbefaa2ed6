// The point on each ornament that can be aimed, and where it lands in a layout.

part of framefit

// Makes the same frame, but with an ornament's tip at this distance from the start of its band in
// the artwork. It can be from 0 to the ornament's length, and by default it's half of that.
pub fn Frame.with_tip(take self, name: Str, distance: Int) -> Frame fails TipError {
  spec frame = old self

  claim never panics
  claim succeeds == (any band in frame.columns.bands + frame.rows.bands {
    band.is_named(name) and 0 <= distance <= band.length()
  })

  claim if succeeds {
    identical(result.columns, frame.columns) and identical(result.rows, frame.rows)
  }

  claim if succeeds { result.tip_distance(name) == distance }
  claim if succeeds {
    every other: Text {
      other == name or result.tip_distance(other) == frame.tip_distance(other)
    }
  }

  edit measures = @ornaments.get(name) else fail TipError.unknown_ornament(name)
  if not (0 <= distance <= measures.length) { fail TipError.outside_ornament(name) }
  measures.tip = distance
  self
}

// How far into its ornament a tip is drawn.
fn Frame.tip_offset(self, name: Str, scale: Scale) -> Length { scale.apply(@ornaments[name].tip) }

// Whether each span is of one of the axis's bands, and each ornament's is long enough for its tip.
// `has_placed` implies this, but that calls `Band.length`, and a user's `must not panic` won't rely
// on a `proved require` that calls ordinary code.
spec fn Frame.holds_tips(self, placed: PlacedAxis) -> Bool {
  bands = @axis_for(placed.direction).bands
  every span in placed.spans {
    span.slice.band < bands.size
      and if bands[span.slice.band] is :ornament(ornament) {
        @ornaments.get(ornament.name) is some(measures)
          and placed.scale.shrunk(measures.tip) <= span.length
      }
  }
}

// Returns none unless there's an ornament with this name.
spec fn Frame.tip_distance(self, name: Str) -> Int? { (try @ornaments.get(name)).tip }

// Where an ornament's tip is, if the ornament is drawn from `start`.
spec fn Frame.tip_on(self, name: Str, start: Int, scale: Scale) -> Int {
  start + scale.shrunk(@tip_distance(name) else 0)
}
