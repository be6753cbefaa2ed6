// What one band becomes in the target, and the strips that it's drawn with.

import ./band { Slice }
import ./lengths { Length }

// The part of the target, along one axis, that a slice has to fill.
pub data Span { slice: Slice, start: Int, length: Length }

// One copy of a slice, along one axis. A piece is where a column's strip crosses a row's.
pub data Strip { band: Size, source_start: Int, source_length: Length, start: Int, length: Length }

pub fn strips_of(spans: [Span]) -> List<Strip> {
  var strips = List<Strip>()
  for span in spans {
    if span.length == 0 { continue }
    strips.push(Strip {
      band: span.slice.band,
      source_start: span.slice.start,
      source_length: span.slice.length,
      start: span.start,
      length: span.length,
    })
  }

  strips
}
