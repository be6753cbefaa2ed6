// A frame's columns, or its rows. The two are laid out separately, and share only a scale.

import ./band { Band, Slice, kind_of }
import ./errors { Direction, FrameError }
import ./lengths { Length, Scale }
import ./run { fixed_length, place_run }
import ./span { Span }

pub type Axis {
  slices: List<Slice>,
  pub readonly artwork_length: Length,
  // The shortest target in which the fixed parts keep their size.
  pub readonly min_length: Length,
}

pub fn Axis.new(direction: Direction, bands: [Band], origin: Int) -> Axis {
  var slices = List<Slice>(), artwork_length = 0
  for index, band in bands {
    kind = kind_of(band)
    length = band.length()
    if length < 0 or (length == 0 and kind is not :fixed) {
      fail FrameError.bad_length(direction, index)
    }

    end = artwork_length.checked_add(length) else fail FrameError.artwork_out_of_range
    if origin.checked_add(end) is none { fail FrameError.artwork_out_of_range }
    slices.push(Slice { band: index, kind, start: origin + artwork_length, length })
    artwork_length = end
  }

  if not slices.any(slice => slice.kind.is_flexible) { fail FrameError.nothing_flexible(direction) }
  Axis { slices, artwork_length, min_length: fixed_length(slices) }
}

pub fn Axis.place(self, start: Int, length: Length, scale: Scale) -> List<Span> {
  place_run(@slices, start, length, scale)
}
