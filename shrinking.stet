// Chooses how much a frame shrinks to fit a target.

part of framefit

data Scales { across: Scale, down: Scale }

const unshrunk = Scales { across: full_size, down: full_size }

// The axes differ only in their rounding. One that's at least its minimum has room for its fixed
// parts at full size, so it can keep a unit of each.
fn Frame.scales_for(self, target: Rect) -> Scales {
  require target.width >= 0 and target.height >= 0

  // The other claims all take their scales from here, so they'd share a slip in it.
  claim result.across.keeps_a_unit == (target.width >= room_needed(@columns.bands, none))
  claim result.down.keeps_a_unit == (target.height >= room_needed(@rows.bands, none))
  claim result.across.factor == @factor_for(target) and result.down.factor == @factor_for(target)

  factor = @factor_for(target)
  Scales {
    across: Scale { factor, keeps_a_unit: target.width >= @min_width() },
    down: Scale { factor, keeps_a_unit: target.height >= @min_height() },
  }
}

// Both axes use the one factor, so that the corners keep their shape as they shrink.
fn Frame.factor_for(self, target: Rect) -> Factor {
  require target.width >= 0 and target.height >= 0
  spec spare_width = target.width * result.denominator - @min_width() * result.numerator
  spec spare_height = target.height * result.denominator - @min_height() * result.numerator

  // Nothing shrinks if the fixed parts fit. Otherwise they shrink until they just do.
  claim if target.width >= @min_width() and target.height >= @min_height() {
    result.is_one()
  } else {
    min(spare_width, spare_height) >= 0
      and ((@min_width() > 0 and spare_width == 0) or (@min_height() > 0 and spare_height == 0))
  }

  across = Factor.to_fit(@columns.min_length, target.width)
  across.smaller(Factor.to_fit(@rows.min_length, target.height))
}
