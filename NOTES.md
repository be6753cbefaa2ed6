# Notes

## Rules that must always hold
1. The pieces cover my target exactly, with no seam, no overlap and nothing outside it.
2. My corners keep their size until the fixed parts alone no longer fit, and then they all shrink by
   the same factor.
3. A band that I marked for whole repeats never shows part of a motif.
4. An ornament that I marked as centered is in the middle of the frame.
5. Only optional ornaments are dropped, and no corner shrinks to make room for one.
6. The content area is inside the frame, and a frame that's put around my content has room for it.
7. An aimed tip is exactly on its aim whenever it can reach it, and otherwise as near as the rules
   for aiming allow. The tip that I'm told of is where it's drawn.
8. Aiming never changes the frame's bounds, its content area, the size of a corner or an ornament, or
   what's dropped. Rules 1 to 6 hold of an aimed layout too.
9. A frame that I'm given for a page is inside that page, and has moved no further than that takes.
   My content moves just as far, and my aims don't move.
10. Its layout is the one that I'd get by fitting the frame to those bounds, with the same aims.
11. On an axis that's at least its minimum, none of my fixed bands or shown ornaments shrinks to nothing.
12. Where whole repeats share a run's slack only with stretches, no further motif for each band would fit
    in the room that they count from, and leave the stretches their own length.
13. A program that adds the package as README.md says can be released, even if it says `must not panic`.
14. A frame that's wider or taller than my page is refused, with the size that it needs.

## Other rules
- Centering wins over the corners' size. Around a centered ornament, the fixed parts "fit" only when
  each side fits into its own half, so a lopsided frame can shrink even at its artwork's own size.
- Corners shrink alike on both axes, so a frame that's too narrow also gets shorter corners.
- A sliver of slack shows a whole motif, even squeezed into one unit. Rounding can leave such a sliver
  between shrunken corners: two of 8 in a width of 15 become 7, 1 and 7.
- Surrounding makes the smallest frame. It doesn't grow to keep an optional ornament, even an aimed one.
- Optional ornaments on an axis that have one threshold go together, even if one of them would fit.
- A count of whole repeats is the number of times that the flexible bands fit into the slack,
  with a half rounded up. Centered and aimed ornaments divide an axis into runs, and each run has one
  count for all of its bands, and shares out its own slack.
- Beside a `:stretch` or a `:repeat`, that count is lowered until the motifs fit unscaled, and may
  be 0. Otherwise any slack at all shows at least one motif, however squeezed.
- In a run with a `:stretch` and no `:repeat`, the count is then raised for as long as the motifs leave the
  stretches the total of their own lengths, each shrunk as a motif is. It's never lowered for them.
- Motifs shrink along with the corners, but never below one unit.
- Each length is rounded by itself as it shrinks, so equal corners on an axis stay equal. The few units
  that this leaves over go to the flexible bands.
- An axis that's at least its minimum keeps a unit of each length even if the other has no room at all.
  Such a frame has no pieces, but its ornaments' areas, its tips and its content area show those units.
- If a centered ornament leaves an odd number of units, the extra one goes to the right or below.
  Both sides count their whole repeats from the shorter side's room, unless a side shows an aimed
  ornament. Then each of that side's runs counts from its own room.
- Nothing is drawn thinner than one unit. So a band of whole repeats shows fewer than its count if
  it's shorter than that. On an axis that's below its minimum, a corner or an ornament that shrinks to
  nothing has no piece. Such an ornament isn't dropped: its area is just empty.
- The edges between shares of slack, and between whole repeats, are rounded down. The source of a
  `:repeat`'s cut copy is rounded up.
- Only the target's width decides which columns are dropped, and only its height which rows. They're
  measured at full size, even when the other axis is making everything shrink.
- When an ornament is dropped, the bands on its two sides meet, but each still repeats by itself.
- Padding that's given doesn't change when an ornament is dropped, and never makes the corners shrink.
  If it doesn't fit, the content area is empty, and divides the frame as the two paddings would.
- Without padding, a larger frame can have less room for content, if an optional ornament appears
  outside its flexible bands.
- If a frame's minimum size is more than its content needs, `surround` splits the spare room evenly.
- A tip is from 0 to its ornament's length, and by default half of that, rounded down. That distance
  then shrinks, and is rounded, as the corners are. Every ornament that isn't dropped has a tip, even if
  it has shrunk to nothing.
- An aimed ornament slides as far as the flexible bands can give way, on its own side of a centered
  one. If the centered one is dropped, it has the whole axis.
- Aimed ornaments are settled in the artwork's order. Each gets as near as those before it allow,
  leaving only the room that the fixed bands and shown ornaments after it need.
- The aim of a dropped ornament is ignored, and divides nothing.
- An aim is refused if its name is unknown or aimed twice, or its ornament is centered or can't slide.
  That's judged with every ornament present, and before the size is looked at.
- With a page, the aims are judged first, then the content, then the page itself, and last whether the
  frame fits on it. So aims and content give the same error as without a page, even if that's bad too.
- Content whose frame would have an edge out of range is refused, even if the move would bring it in.
