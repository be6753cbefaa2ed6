# framefit

This package fits a decorated frame, such as a button, a speech bubble or a certificate's border, to any
size. You mark which columns and rows of the artwork keep their size, and which stretch or repeat. You get
back pairs of source and destination rectangles to draw, and the area that's left for content. The package
never sees the picture, so it works with any renderer. All measurements are whole units, such as pixels.

## Fitting a frame
Add the package to a Stet program with `stet add PATH/TO/THIS/FOLDER you/framefit`. Your first
`stet release` proves the package's claims that your program depends on, which can take about a minute.

Make one `Frame` for each picture, and fit it as often as you like. This program fits a button whose
artwork is 20 by 20, with corners of 8.

```stet
import you/framefit { Frame, Rect }

fn main() {
  button = Frame.new(
    columns: [:fixed(8), :stretch(4), :fixed(8)],
    rows: [:fixed(8), :stretch(4), :fixed(8)],
  )

  layout = button.fit(Rect { width: 100, height: 40 })
  for piece in layout.pieces() {
    Console.print("draw {describe(piece.source)} into {describe(piece.destination)}")
  }

  Console.print("the content goes in {describe(layout.content)}")

  // You can also start from the content, and put the frame around it.
  label = Rect { x: 200, y: 100, width: 60, height: 12 }
  Console.print("the label's frame goes in {describe(button.surround(label).bounds)}")
}

fn describe(rect: Rect) -> Text { "{rect.width}x{rect.height} at ({rect.x}, {rect.y})" }
```

```text
draw 8x8 at (0, 0) into 8x8 at (0, 0)
draw 4x8 at (8, 0) into 84x8 at (8, 0)
draw 8x8 at (12, 0) into 8x8 at (92, 0)
draw 8x4 at (0, 8) into 8x24 at (0, 8)
draw 4x4 at (8, 8) into 84x24 at (8, 8)
draw 8x4 at (12, 8) into 8x24 at (92, 8)
draw 8x8 at (0, 12) into 8x8 at (0, 32)
draw 4x8 at (8, 12) into 84x8 at (8, 32)
draw 8x8 at (12, 12) into 8x8 at (92, 32)
the content goes in 84x24 at (8, 8)
the label's frame goes in 76x28 at (192, 92)
```

Copy each piece's source from your picture into its destination, and scale it if their sizes differ.
demo/main.stet does that in the terminal. Here is one of its certificates at two sizes:

    ╔═╗          ╭─◆─╮          ╔═╗     ╔═╗              ╔═╗
    ╚═╬══<>══<>══╯   ╰══<>══<>══╬═╝     ╚═╬══<>═════<>═══╬═╝
      ║                         ║         ║              ║
      ◇                         ◇       ╔═╬══<>═════<>═══╬═╗
      ║                         ║       ╚═╝              ╚═╝
    ╔═╬══<>══<>═══╡§╞═══<>══<>══╬═╗
    ╚═╝                         ╚═╝

## Marking the artwork
A *band* is a column or a row of the artwork. List the columns from left to right and the rows from top
to bottom, each with its length in the artwork. A column runs through the whole picture, so a crest and
the seal below it share one.

| Band | What it does in the target |
|-|-|
| `:fixed(n)` | It keeps its length. |
| `:stretch(n)` | It's drawn once, at any length. |
| `:repeat(n)` | It's a motif that repeats at its own length. The last copy is cut off. |
| `:whole_repeats(n)` | It's a motif that repeats a whole number of times. |
| `:ornament(Ornament { name, length })` | It's fixed, and stays centered. Give it `is_centered: false` for a bubble's tail or a rosette. |

A `:stretch`, a `:repeat` and a `:whole_repeats` are *flexible*. They share the *slack*, which is the room
that the other bands leave, in proportion to their lengths. The columns and the rows each need a flexible
band, and so does each side of a centered ornament. One column and one row may be centered. If the markup
breaks one of these rules, `Frame.new` fails with a `FrameError` that says what's wrong.

Whole repeats take the nearest count, and are scaled to fill their band. To keep them at their exact
length, put a `:stretch` beside them, which takes up what's left, or all of it if no motif is shown.
Motifs are then added for as long as that leaves the stretches their own length, so a long border has
no long bare ends. If a `:repeat` shares that slack too, none are added, and it keeps its share.

To say where the content goes, pass `Frame.new` a `padding`, such as `Insets.all(30)`, which is measured
from the outer edges. Without it, the content runs from the first flexible band to the last, so it gains
the room of a dropped ornament that lay outside them. For artwork on a sprite sheet, pass
`origin: Point { x, y }`.

## Using a layout
`frame.fit(target)` covers a rectangle. `frame.surround(content)` makes the smallest frame with
full-size corners that has room for the content. Both return a `Layout`, and both fail with a `FitError`
if a size is negative, or a size or an edge wouldn't fit in an Int.

| In a layout | What it gives you |
|-|-|
| `pieces()` | This lists what to draw. Each piece has a `source`, a `destination`, and its bands' indexes as `column` and `row`, by which you can skip a hollow middle. |
| `each_piece(visit)`, `piece_count()` | These visit or count the pieces without keeping them. |
| `bounds`, `content` | These are the whole frame, and the area for content. |
| `ornaments`, `dropped` | These say where each ornament went, by its name, and name those that were left out. |
| `tips` | This says where the tip of each ornament that wasn't dropped has landed, by its name. It's an x for a column, and a y for a row. |

Small motifs in a large target make a great many pieces, so count them first if a stranger chooses the
size. The finished list takes 80 bytes a piece, and making it can take more. Making 4 million pieces
peaked at about 320 MB as a square, and at 800 MB as one row.

## Aiming an ornament
An ornament that isn't centered drifts with the slack, unless you aim it. `fit_aimed` and
`surround_aimed` take any number of aims, so each layout of one frame can point somewhere else.

```stet
import you/framefit { Aim, Frame, Ornament, Point, Rect }

fn main() {
  tail = Ornament { name: "tail", length: 20, is_centered: false }
  bubble = Frame.new(
    columns: [:fixed(12), :stretch(10), :ornament(tail), :stretch(50), :fixed(12)],
    rows: [:fixed(12), :stretch(10), :fixed(30)],
  ).with_tip("tail", 4)

  text = Rect { x: 200, y: 50, width: 100, height: 20 }
  speaker = Point { x: 250, y: 200 }
  layout = bubble.surround_aimed(text, [Aim { ornament: "tail", point: speaker }])
  Console.print("the tip is at x {layout.tips["tail"]}")
}
```

```text
the tip is at x 250
```

The demo draws a bubble like this. Its tail stops at the corner when the speaker is out of reach:

    ╭──────────────────────╮     ╭──────────────────────╮
    │ The tail follows me. │     │ The tail follows me. │
    ╰───╮ ╭────────────────╯     ╰───────────────────╮ ╭╯
        │/                                           │/
        @                                                        @

A *tip* is a distance from the start of the ornament's band in the artwork, from 0 to its length. By
default it's half the length, rounded down, and it shrinks as the corners do. `with_tip` makes a
frame with another, and fails with a `TipError` if the distance is out of range or the name is unknown.

A column uses its aim's x, and a row its y. The point is in the target's coordinates, and may be
anywhere. The ornament slides until its tip is on the aim, or as near as it can get:
- Flexible bands give way, down to nothing. Fixed bands and ornaments keep their order and lengths.
- A centered ornament stays where it is, so an aimed one stays on its own side of it.
- Aimed ornaments are settled in the artwork's order, whatever order you give them in. Each gets as
  near as those before it allow, leaving only the room that the fixed parts after it need.
- They divide the bands into runs, each of which counts its own whole repeats and shares its own slack.
  So an aim can part whole repeats from the `:stretch` that kept them at their exact length, and then
  they're scaled.
- An aim doesn't save an optional ornament. If that's dropped, its aim is ignored.

Besides a `FitError`, `fit_aimed` and `surround_aimed` can fail with an `AimError`, which names the
ornament and doesn't depend on the size. They refuse a name that's unknown or aimed twice, a centered
ornament, and one that can't slide. To slide, it needs a flexible band on each side, before the nearest end
of the artwork, centered ornament or other aimed ornament, even an optional one.

## Keeping a frame on the page
`surround_within(content, page)` surrounds content, and then moves the frame the least distance that
brings it inside the page, across and down separately. It may touch the page's edges. The page is a
rectangle in the content's coordinates, such as a panel or the screen. Any aims go last.

```stet
import you/framefit { Aim, Frame, Ornament, Point, Rect }

fn main() {
  tail = Ornament { name: "tail", length: 20, is_centered: false }
  bubble = Frame.new(
    columns: [:fixed(12), :stretch(10), :ornament(tail), :stretch(50), :fixed(12)],
    rows: [:fixed(12), :stretch(10), :fixed(30)],
  ).with_tip("tail", 4)

  // Around this text, the bubble would hang 42 over the page's right edge.
  page = Rect { width: 320, height: 240 }
  text = Rect { x: 250, y: 50, width: 100, height: 20 }
  speaker = Point { x: 280, y: 200 }
  placed = bubble.surround_within(text, page, [Aim { ornament: "tail", point: speaker }])
  Console.print("the frame begins at x {placed.layout.bounds.x}")
  Console.print("the text now begins at x {placed.content.x}")
  Console.print("the tip is at x {placed.layout.tips["tail"]}")
}
```

```text
the frame begins at x 196
the text now begins at x 208
the tip is at x 280
```

The dotted lines here are the page's edges:

    With no page, it's cut off.        With one, it moves in.
    ┊          ╭─────────────────┊     ┊    ╭──────────────────────╮┊
    ┊          │ Keep me on the p┊     ┊    │ Keep me on the page. │┊
    ┊          ╰────────╮ ╭──────┊     ┊    ╰──────────────╮ ╭─────╯┊
    ┊                   │/       ┊     ┊                   │/       ┊
    ┊                   @        ┊     ┊                   @        ┊

It returns a `Placement`. Draw the frame from its `layout`, and your content in its `content`, which is
the rectangle that you gave, moved just as far as the frame was. `layout.content` is still the whole
content area, which may be larger. Aims don't move, and may be off the page, so a tail slides back toward
its speaker. The move takes no notice of the aims, so a bubble that comes onto the page can cover the very
point that it's aimed at.

Aims and content are refused as they are with no page, even if the move would have brought an edge back
into range. After that, a page fails with a `FitError` if its size is negative or an edge wouldn't fit in
an Int.

**A frame that's wider or taller than the page is refused,** and never squeezed. That's a `PageTooSmall`,
with the frame's size as `needed_width` and `needed_height`, so you can wrap or shorten the content and
try again. No ornament is dropped to fit the page. So without `padding`, one more unit of content can bring
out an optional ornament outside the flexible bands, and the frame that grows to hold it can be refused,
though it would have fitted without that ornament.

## When a frame is small
When the columns or the rows are short of room, they first drop their optional ornaments. If that isn't
enough, the whole frame shrinks.

An ornament whose `presence` is `:optional` is dropped when the corners would have to shrink for it.
With `:dropped_below(n)`, it's also dropped from a frame that's narrower than n (for a row, shorter).
The highest n goes first, `:optional` counts as 0, and ornaments with the same n go together.
That order is strict, so an ornament that would fit alone is still dropped while one with a lower n is
dropped. `surround` never grows a frame just to keep an optional ornament.

Below `frame.min_width()` or `frame.min_height()`, the corners, ornaments, motifs and padding all
shrink by one factor, on both axes, and each is rounded down. But in a target that's at least the minimum
width, nothing across that has a length shrinks below one unit: a fixed band, an ornament that's shown,
padding or a tip's distance. The same goes for the rows, at the minimum height. So a button that's too low
keeps its thin sides. **On an axis that's below its own minimum, a thin band can still vanish.**

**Centering wins over the corners' size.** The fixed parts on each side of a centered ornament have to
fit into their own half, or everything shrinks. So a lopsided frame can shrink even at its artwork's
own size: with corners of 30 and 10 around a crest of 20, it shrinks below a width of 80, and not 60.

Without `padding`, `surround` may try a size for each `:dropped_below` outside the flexible bands, so its
time can grow with the square of their number. A thousand of them take 10 ms.

## What's proved
These hold for every frame and size, whether the layout comes from `fit` or from `surround`, and with
any aims. The claims are at the top of each call, in proved.stet, and on `choose_repeats` in run.stet.

**The pieces**
- Every point of the target is in exactly one piece, and no piece reaches outside it.
- The bands come in the order that you listed them. No source or destination is empty, and every
  source is inside `frame.artwork()`.
- A piece shows all of the band that it comes from, unless that's a `:repeat`. So whole repeats never
  end in part of a motif.
- Only the last copy of a `:repeat` is cut, and its source is cut in the same proportion, rounded up.
  Unless the frame has shrunk, each copy of a `:repeat` is exactly as long as its source.
- Where whole repeats share their slack only with stretches, the count that's chosen leaves no room for
  another motif in each band, beside the stretches' own length. Finding that slack, and drawing that many,
  are only tested.
- `piece_count()` is the size of `pieces()`. Collecting what `each_piece` visits gives that same list,
  so all of this holds for it too.

**Corners and ornaments**
- `min_width()` and `min_height()` are the total of the fixed bands and required ornaments. Around a
  required centered ornament, the longer side counts twice, in place of the shorter.
- In a target that's at least that large, fixed bands and ornaments have their full length. Otherwise
  they're all scaled by one factor, and rounded down. It's the largest at which that minimum fits.
- On an axis that's at least its minimum, that rounding stops at one unit, though 0 stays 0. So every fixed
  band there that has a length, and every ornament that's shown, has a piece, unless the target is empty.
- Every fixed band, and every ornament that isn't dropped, is drawn from one edge of the frame to the
  other, and so is every corner where two of them cross, unless it has shrunk to nothing.
- Optional ornaments are dropped as "When a frame is small" says, and `dropped` names them. That's judged
  at full size, by the width for a column and by the height for a row. So a frame that has shrunk may
  drop one that would have fitted at the smaller scale. A required ornament is never dropped.
- A centered ornament's pieces have the same room on both sides, to within one unit.
- `ornaments` has just those that weren't dropped, and each area is where that ornament's pieces are.

**Tips and aims**
- A tip's distance is half its ornament's length, until `with_tip` sets it. That changes no band, and no
  other tip.
- `tips` has just the ornaments that weren't dropped. Each tip is its distance, shrunk with the corners,
  from the start of its ornament's area, and is never beyond the end.
- An aimed tip is on its aim whenever it can reach it, and otherwise as near as it can get. It misses only
  when no flexible band is left between it and what stops it: the frame's edge, a centered ornament, or
  an aimed ornament that comes earlier in the artwork.
- Aiming doesn't change `bounds`, `content`, which ornaments are dropped, or the size of a corner or of
  an ornament's area. With no aims, `fit_aimed` is `fit`. `surround_aimed` is `fit_aimed` on the bounds
  that `surround` chooses.

**The content**
- The content area is inside the frame. It's what your padding leaves, once that has shrunk with the
  corners, and it's empty if the padding doesn't fit. The default padding is the total of the bands
  outside the first and last flexible ones, each shrunk by itself, without any that were dropped.
- After `surround`, the content area includes the content that you gave. The frame is the content plus
  the padding. If that's below the minimum size, it's the minimum, with the spare room split evenly. No
  smaller frame with full-size corners has room for the content and its padding.

**Pages**
- A frame from `surround_within` is inside the page, and is the size that `surround` makes it. No place
  on the page is nearer to where `surround` puts it, either across or down.
- Its layout is what `fit_aimed` gives for those bounds and the same aims, so the rules for a fitted frame
  hold on a page too. If the frame from `surround_aimed` is inside already, you get that very layout.
- Your content keeps its size, moves just as far as the frame, and is inside the content area.

**Refusals and panics**
- `Frame.new` refuses just these: a band whose length is negative, or 0 unless it's `:fixed`; a missing
  flexible band; a second centered ornament on one axis; a name that's used twice; negative padding;
  and measurements that don't fit in an Int.
- `fit` and `surround` refuse just a negative size, or a frame whose size or edges don't fit in an Int.
- `with_tip` refuses just an unknown name, or a distance that isn't from 0 to the ornament's length.
- `fit_aimed` and `surround_aimed` give an `AimError` in just the cases under "Aiming an ornament", at
  any size. Otherwise they refuse just what `fit` and `surround` do.
- `surround_within` gives an `AimError` or a `FitError` wherever `surround_aimed` does. Otherwise it
  refuses just a page that `fit` would refuse as a target, with a `FitError`, and then one that's narrower
  or shorter than the frame, with a `PageTooSmall`.
- `Frame.new`, `with_tip`, `fit`, `fit_aimed`, `surround`, `surround_aimed`, `surround_within`, `pieces()`
  and `piece_count()` never panic, and nor does collecting the pieces by `each_piece`. They can still run
  out of memory. A program that says `must not panic` can make all of these calls, and its release proves
  that again.

## What's only tested
tests/model.tests has a plain version of `fit` and `fit_aimed` that shares only `Band.length` with the
package. The two have to agree exactly on generated frames, up to the limits of an Int. That tests:
- Just how many whole repeats there are and how long each is, how the flexible bands share the slack, and
  that a `:stretch` is drawn once. That includes the runs beside an aimed ornament, where the ornaments
  that aren't aimed drift to, and that a side with no aimed ornament showing is as it is without aims.
- Just where an empty area lies, whether it's the content's or that of an ornament that has shrunk to
  nothing.
- That `pieces()` runs from left to right and then from top to bottom, and the order of `dropped`.

Other tests check:
- Which case of its error a refusal gives, which ornament it names, and the size in a `PageTooSmall`.
- That `each_piece` stops at the first call that fails.
- That the default content area begins and ends just where the pieces beside it do, and that
  `Insets.all` sets all four sides.
- That a great many bands, tips or aims don't make building a frame, fitting it or reading the pieces slow.
- That a new program which adds the package can be released, with or without `must not panic`. The scripts
  in test/ try all the calls together, and slow/release_each.sh tries each one, and each example above.
- That each example above prints what's shown below it.
