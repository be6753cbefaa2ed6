// Laws about the pieces that a user ends up with, in terms of the bands that they marked.

part of framefit

// This function is only here for its claims.
fn pieces_for(frame: Frame, target: Rect) -> List<Piece> {
  spec scale = frame.scale_for(target)
  spec across = frame.columns
  spec down = frame.rows

  claim if succeeds {
    every piece in result {
      shows_its_band(column_of(piece), across) and shows_its_band(row_of(piece), down)
    }
  }

  claim if succeeds {
    every piece in result {
      is_scaled_if_fixed(column_of(piece), across, scale)
        and is_scaled_if_fixed(row_of(piece), down, scale)
    }
  }

  claim if succeeds {
    every piece in result {
      is_centered_if_marked(column_of(piece), across, target.x, target.width)
        and is_centered_if_marked(row_of(piece), down, target.y, target.height)
    }
  }

  claim if succeeds {
    every piece in result {
      is_cut_in_proportion(column_of(piece), across, scale)
        and is_cut_in_proportion(row_of(piece), down, scale)
    }
  }

  // In a frame that hasn't shrunk, a `:repeat` is never distorted, even where it's cut.
  claim if succeeds and target.width >= frame.min_width() and target.height >= frame.min_height() {
    every piece in result {
      is_unscaled_if_repeat(column_of(piece), across) and is_unscaled_if_repeat(row_of(piece), down)
    }
  }

  frame.fit(target).pieces()
}

// The source begins where its band does, and is the whole band unless that's marked `:repeat`.
spec fn shows_its_band(strip: Strip, axis: Axis) -> Bool {
  if strip.band >= axis.bands.size { return false }
  marked = axis.bands[strip.band]
  strip.source_start == axis.origin + axis.bands[..strip.band].sum(band => band.length())
    and 1 <= strip.length
    and 1 <= strip.source_length <= marked.length()
    and (marked is :repeat(_) or strip.source_length == marked.length())
}

spec fn is_scaled_if_fixed(strip: Strip, axis: Axis, scale: Scale) -> Bool {
  marked = axis.bands.get(strip.band) else return false
  marked is not :fixed(_) | :ornament(_)
    or strip.length == marked.length() * scale.numerator / scale.denominator
}

spec fn is_cut_in_proportion(strip: Strip, axis: Axis, scale: Scale) -> Bool {
  marked = axis.bands.get(strip.band) else return false
  :repeat(motif) = marked else return true
  strip.shows_in_proportion(motif, max(motif * scale.numerator / scale.denominator, 1))
}

spec fn is_unscaled_if_repeat(strip: Strip, axis: Axis) -> Bool {
  axis.bands.get(strip.band) is not some(:repeat(_)) or strip.source_length == strip.length
}

spec fn is_centered_if_marked(strip: Strip, axis: Axis, start: Int, length: Int) -> Bool {
  marked = axis.bands.get(strip.band) else return false
  :ornament(ornament) = marked else return true
  not ornament.is_centered or is_centered(strip.start, strip.length, start, length)
}

// Rule 5, without reference to how ornaments are ranked.
pub proof fn required_ornaments_stay(frame: Frame, target: Rect, ornament: Ornament) {
  require ornament.presence is :required
  require frame.columns.bands.has(:ornament(ornament)) or frame.rows.bands.has(:ornament(ornament))
  claim if frame.fit(target) returns layout {
    layout.ornaments.has(ornament.name) and not layout.dropped.has(ornament.name)
  }
}
