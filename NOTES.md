# Notes

## Open questions
- **A centered ornament can compete with the corners.** If the fixed parts on its two sides differ
  in length, there are sizes at which they'd all fit, but only with the ornament off center. SPEC.md
  says that it "must stay centered", so here the fixed parts "fit" only when each side fits into its
  own half. Below that size they shrink. Frames with equal sides never meet this, but a lopsided one
  can shrink even at its artwork's own size: with corners of 30 and 10 around a crest of 20, that
  happens below 80, and not 60. The alternative is to let the ornament slide off center first.
- **Do corners "shrink together" across both axes?** Here they do, as in CSS: a frame that's too
  narrow also gets shorter corners, so that a round corner stays round.
- **Should a sliver of slack show a whole motif?** Here it does, even squeezed into one unit, and
  rounding can leave such a sliver between shrunken corners: two of 8 in a width of 15 become 7, 1
  and 7. The alternative is to give those units to the fixed bands, so that equal corners may differ.
- **Should `surround` make room for optional ornaments?** Here it makes the smallest frame, so a bubble
  around a short text may lose its optional tail. The alternative is to grow until they all fit.
- **Should an optional ornament that fits be dropped with one that doesn't?** Here all the `:optional`
  ones on an axis go together, to keep pairs whole, so a tail of 3 goes with a banner of 100 at a width
  of 102. The alternative is to keep as many as fit, and have users mark their pairs.

## Rules that must always hold
1. The pieces cover my target exactly, with no seam, no overlap and nothing outside it.
2. My corners keep their size until the fixed parts alone no longer fit, and then they all shrink by
   the same factor.
3. A band that I marked for whole repeats never shows part of a motif.
4. An ornament that I marked as centered is in the middle of the frame.
5. Only optional ornaments are dropped, and no corner shrinks to make room for one.
6. The content area is inside the frame, and a frame that's put around my content has room for it.

## Other rules
- A count of whole repeats is the number of times that the flexible bands fit into the slack,
  with a half rounded up. Each side of a centered ornament has one count for all of its bands.
- Beside a `:stretch` or a `:repeat`, that count is lowered until the motifs fit unscaled, and may
  be 0. Otherwise any slack at all shows at least one motif, however squeezed.
- Motifs shrink along with the corners, but never below one unit.
- Lengths are rounded down as they shrink, so equal corners stay equal. The few units that this
  leaves over go to the flexible bands.
- If a centered ornament leaves an odd number of units, the extra one goes to the right or below.
  Both sides count their whole repeats from the shorter side's room.
- Nothing is drawn thinner than one unit. So a band of whole repeats shows fewer than its count if
  it's shorter than that, and a corner or an ornament that shrinks to nothing has no piece. Such an
  ornament isn't dropped: its area is just empty.
- The edges between shares of slack, and between whole repeats, are rounded down. The source of a
  `:repeat`'s cut copy is rounded up.
- Only the target's width decides which columns are dropped, and only its height which rows. They're
  measured at full size, even when the other axis is making everything shrink.
- When an ornament is dropped, the bands on its two sides meet, but each still repeats by itself.
- Padding that's given doesn't change when an ornament is dropped, and never makes the corners shrink.
  If it doesn't fit, the content area is empty, and divides the frame as the two paddings would.
- Without padding, a larger frame can have less room for content, if an optional ornament appears
  outside its flexible bands.
- If a frame's minimum size is more than its content needs, `surround` splits the spare room evenly.
