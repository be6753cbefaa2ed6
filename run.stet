// Shares out a length among a run of neighboring slices.

import ./band { Slice }
import ./lengths { Length, Scale, share_out }
import ./span { Span }

pub fn fixed_length(slices: [Slice]) -> Length {
  slices.sum(slice => if slice.kind.is_flexible { 0 } else { slice.length })
}

// Fills `room` from `start`. The flexible slices share the slack in proportion to their lengths in
// the artwork, so a frame that's fitted to its artwork's size comes out just as it was drawn.
pub fn place_run(slices: [Slice], start: Int, room: Length, scale: Scale) -> List<Span> {
  reserved = slices.map(slice => if slice.kind.is_flexible { 0 } else { scale.apply(slice.length) })
  weights: List<Length> = slices.map(slice => if slice.kind.is_flexible { slice.length } else { 0 })
  shares = share_out(room - reserved.sum(), weights)

  var spans = List<Span>(), next = start
  for at, slice in slices {
    length = reserved[at] + shares[at]
    spans.push(Span { slice, start: next, length })
    next += length
  }

  spans
}
