#!/bin/sh
# A new program that forbids panics can make a frame, and be released.
scripts/release.sh <<'END'
must not panic

import you/framefit { Band, Frame }

fn main() -> u8 {
  bands: List<Band> = [:fixed(12), :stretch(10), :fixed(12)]
  frame = Frame.new(bands, bands) catch _ { return 1 }
  if frame.min_width() == 24 { 0 } else { 2 }
}
END
