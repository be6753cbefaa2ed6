# Reviews

## 2027-01-07, of 7984a29: no bug found
All of this was tried from a separate program that imports the package.
- 200,000 generated calls of all five ways to lay out a frame, compared with a new model in Python, whose
  numbers can't overflow. They mixed every kind of band, tied thresholds, tips, shuffled aims, padding,
  pages, and sizes from negative to the limits of an Int. About 82,000 gave layouts and the rest were
  refused. None differed, down to the error's case, name and size. Pieces were compared one by one up to
  600, and above that by their count. The model was written after reading the code, so the two could
  share a misreading.
- 100,000 tips and aims on a page, half of them at one point (0.2 s), and 100,000 ornaments with one
  threshold (0.07 s). A 4K screen of 2 million pieces (0.1 s).
- Aims that cross, a frame just as wide as its page and one unit wider, placing the moved content a second
  time, and names that are empty, blank, not ASCII or different only in case.
- The README's three programs, and the demo.

### For the owner to decide
These follow the README and the notes, but could hurt a user.
1. **A frame that's larger than its page is refused.** The ticket's bubble around content 297 wide, on a
   page of 320, gives `PageTooSmall` and nothing to draw. This is the open question in NOTES.md.
2. **An optional ornament can be the cause of that refusal.** Take the columns fixed 10, an uncentered
   ornament of 30 that's dropped below 100, stretch 10, fixed 10, with no padding and a page 120 wide.
   Content 79 wide gets a frame of 99. At 80 the ornament appears, so the frame needs 130 and is refused,
   though 100 would do without it.
3. **An optional ornament is measured at full size, even in a frame that has shrunk.** With corners of 24
   and an optional crest of 40, a target of 87 by 24 halves the corners and drops the crest. It would
   have taken 20 of the 63 units between them.
4. **`pieces()` has no limit on memory.** Motifs of one unit in a target of 100,000 by 100,000 count 10
   billion pieces. The README's 80 bytes a piece is the finished list, and making it can take more:
   4 million pieces peaked at 323 MB as a square, but at 802 MB as a single row.
5. **`surround` can take quadratic time,** as the README says. With a chain of `:dropped_below` ornaments
   outside the flexible bands, 1,000 took 10 ms and 10,000 took 1 s. Real artwork is unlikely to have
   so many.
