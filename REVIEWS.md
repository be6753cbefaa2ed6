# Reviews

## 2027-01-07, of f44d6ed: one bug
### The bug: a program that adds the package and lays out a frame can't be released
**Input.** Beside a fresh clone of this repository, in a folder named pkg:

    stet new app tool && cd app
    stet add ../pkg you/framefit

Empty src/ and test/, save the README's first program as src/main.stet, and run `stet release`.

**The right answer** is a release. SPEC.md asks for "a package that other programs import", and these are
the README's own instructions and example. The program has no claim and no `must` line of its own.

**What happened.** `stet prove`, `stet prove --thorough` and `stet release` all fail, inside the package:

    deps/you.framefit/axis.stet:178: not proved: no proof was found. The search reached its limit where the function ends at line 188.
      It couldn't prove `result == @shown_among(@slices, length)`.
    ...
    release: FAILED: the claim at deps/you.framefit/axis.stet:178 isn't proved.

So do the README's other two programs, and one that just fits a plain nine-slice button. It happened in
every new project that fitted or surrounded anything, and on every retry. A program that only calls
`Frame.new` and `min_width` is released. `stet build` works, and the answers are right.

Nothing here shows it: `stet release` passes in this repository, and `stet prove deps` passes in the
caller, whose release then still fails. So the claim is true, and the toolchain may have a part in this.

### What else was tried
The last review compared answers with a model. This one used none, and installed the package by `stet add`.
All of these passed.
- 100,000 generated frames, 39,000 of them aimed, each compared with itself after one change: swapping the
  axes, moving the target and the origin, adding empty bands, deleting the dropped ornaments from the
  markup, aiming at the tips that it reported, and widening by a unit. 3,000 were also run as JavaScript.
- Known answers: surrounding a fitted frame's content gives that frame back, if the same ornaments are
  dropped (82,000). With nothing centered or dropped, a target with each flexible band k times over has
  no scaled motif (16,000).
- Drawing the demo's two pictures at every size up to 80 by 20, and around empty text.
- `each_piece` on 100 million pieces (0.7 s), inside itself, and stopped twice in the largest target.
- One frame in 2,000 tasks, a million bubbles on a page (1.7 s), and a million ornaments with different
  thresholds between flexible bands (1.2 s).

### For the owner to decide
These are in addition to the last review's five. Frames have no padding, and their rows are fixed 12,
stretch 10, fixed 12, except for the ticket's bubble.
1. **A program that says `must not panic` can't call `Frame.new`,** even apart from the bug. Its release is
   refused for "an unproved guard at deps/you.framefit/axis.stet:69". I saw no panic, and `Frame.new` is
   proved to have none, but a reader of the README would expect to be able to rely on that.
2. **A border that's one unit thick vanishes as soon as the frame shrinks at all.** With the columns fixed 1,
   stretch 10, fixed 1, a target of 200 by 24 has both sides and four corners. At 200 by 23 it has none.
3. **An ornament can be dropped in favor of one that's dropped too.** Between corners of 10, take a tail of 6
   that's dropped below 40 and an `:optional` banner of 100, neither centered. From 40 to 119 wide, both
   are dropped, though the tail has reached its threshold and would fit.
4. **Aiming can part whole repeats from the `:stretch` that kept them unscaled.** Take the columns fixed 12,
   whole repeats 16, a tail of 20, whole repeats 16, stretch 1, fixed 12, in a target 200 wide. With no aim,
   every motif is 16. Aimed at x 45, the one before the tail is 23, and at x 23 it's 1.
5. **A bubble that moves onto the page can cover its speaker.** Surround 100, -20, 100, 20 with the ticket's
   bubble and page, aimed at (150, 30), which is just where the tail ends. The content moves to
   100, 12, 100, 20, on top of the aim.
6. **A page that's out of range is blamed on the frame.** The ticket's page at the highest x is refused
   with "the frame's edges wouldn't fit in an Int", though the frame's do.

## 2027-01-07, of 7984a29: no bug found
All of this was tried from a separate program that imports the package.
- 200,000 generated calls of all five ways to lay out a frame, compared with a new model in Python, whose
  numbers can't overflow. They mixed every kind of band, tied thresholds, tips, shuffled aims, padding,
  pages, and sizes from negative to the limits of an Int. About 82,000 gave layouts and the rest were
  refused. None differed, down to the error's case, name and size. Pieces were compared one by one up to
  600, and above that by their count. The model was written after reading the code, so the two could
  share a misreading.
- 100,000 tips and aims on a page, half of them at one point (0.2 s), and 100,000 ornaments with one
  threshold (0.07 s). A 4K screen of 2 million pieces (0.1 s).
- Aims that cross, a frame just as wide as its page and one unit wider, placing the moved content a second
  time, and names that are empty, blank, not ASCII or different only in case.
- The README's three programs, and the demo.

### For the owner to decide
These follow the README and the notes, but could hurt a user.
1. **A frame that's larger than its page is refused.** The ticket's bubble around content 297 wide, on a
   page of 320, gives `PageTooSmall` and nothing to draw. This is the open question in NOTES.md.
2. **An optional ornament can be the cause of that refusal.** Take the columns fixed 10, an uncentered
   ornament of 30 that's dropped below 100, stretch 10, fixed 10, with no padding and a page 120 wide.
   Content 79 wide gets a frame of 99. At 80 the ornament appears, so the frame needs 130 and is refused,
   though 100 would do without it.
3. **An optional ornament is measured at full size, even in a frame that has shrunk.** With corners of 24
   and an optional crest of 40, a target of 87 by 24 halves the corners and drops the crest. It would
   have taken 20 of the 63 units between them.
4. **`pieces()` has no limit on memory.** Motifs of one unit in a target of 100,000 by 100,000 count 10
   billion pieces. The README's 80 bytes a piece is the finished list, and making it can take more:
   4 million pieces peaked at 323 MB as a square, but at 802 MB as a single row.
5. **`surround` can take quadratic time,** as the README says. With a chain of `:dropped_below` ornaments
   outside the flexible bands, 1,000 took 10 ms and 10,000 took 1 s. Real artwork is unlikely to have
   so many.
