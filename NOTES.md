# Notes

## Rules that must always hold
1. The pieces cover my target exactly, with no seam, no overlap and nothing outside it.
2. My corners keep their size until the fixed parts alone no longer fit, and then they all shrink by
   the same factor.
3. A band that I marked for whole repeats never shows part of a motif.
4. An ornament that I marked as centered is in the middle of the frame.
5. Only optional ornaments are dropped, and no corner shrinks to make room for one.
6. The content area is inside the frame, and a frame that's put around my content has room for it.
7. An aimed tip is exactly on its aim whenever it can reach it, and otherwise as near as the rules
   for aiming allow. The tip that I'm told of is where it's drawn.
8. Aiming never changes the frame's bounds, its content area, the size of a corner or an ornament, or
   what's dropped. Rules 1 to 6 hold of an aimed layout too.
9. A frame that I'm given for a page is inside that page, has moved no further than that takes, and is
   laid out as if I'd fitted it there with the same aims. My content moves just as far, and my aims don't
   move. A frame that's wider or taller than the page is refused, with the size that it needs.
10. On an axis that's at least its minimum, none of my fixed bands or shown ornaments shrinks to nothing.
11. Centered and aimed ornaments divide an axis into runs. Each run shares out its own slack, and has one
    count for all of its bands of whole repeats:
    - The count starts as the number of times that the flexible bands fit into the slack, with a half
      rounded up. Both sides of a centered ornament count from the shorter side's room, unless a side
      shows an aimed ornament. Then each of that side's runs counts from its own room.
    - With no `:stretch` or `:repeat` in the run, any slack at all shows a motif, however squeezed.
    - With either, the count is lowered until the motifs fit unscaled, and may be 0.
    - With a `:stretch` and no `:repeat`, it's then raised until no further motif for each band would leave
      the stretches the total of their own lengths, each shrunk as a motif is. It's never lowered for them.
12. A program that adds the package as README.md says can be released, even if it says `must not panic`.

## Other rules
- The few units that are left over when shrunken lengths are rounded go to the flexible bands. So two
  corners of 8 in a width of 15 become 7, 1 and 7.
- The edges between shares of slack, and between whole repeats, are rounded down. If a centered ornament
  leaves an odd number of units, the extra one goes to the right or below.
- Nothing is drawn thinner than one unit. A motif never shrinks below that, and a band of whole repeats
  shows fewer than its count if it's shorter than that.
- An ornament that shrinks to nothing has no piece, but it isn't dropped. Its area is just empty.
- An axis that's at least its minimum keeps a unit of each length even if the other has no room at all.
  Such a frame has no pieces, but its ornaments' areas, its tips and its content area show those units.
- When an ornament is dropped, the bands on its two sides meet, but each still repeats by itself. If it was
  centered, an aimed ornament has the whole axis to slide along.
- Padding that's given doesn't change when an ornament is dropped, and never makes the corners shrink.
  If it doesn't fit, the empty content area divides the frame as the two paddings would.
