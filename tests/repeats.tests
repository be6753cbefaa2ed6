// Examples of how often a motif repeats, and how long its copies are.

import framefit { Band, Frame, Layout, Ornament, Rect }
import ./helpers { aim, crest, fit_columns, one_stretch, side_ornament, thick, top_pieces, widths }

test "a repeating band keeps its motif's length, and cuts off the last copy" {
  frame = Frame.new([:fixed(3), :repeat(10), :fixed(3)], one_stretch)
  pieces = frame.fit(Rect { width: 30, height: 1 }).pieces()
  expect pieces.map(piece => piece.destination.width) == [3, 10, 10, 4, 3]
  expect pieces[3].source == Rect { x: 3, width: 4, height: 1 }
}

test "whole repeats take the nearest count, and are scaled to fill their band" {
  expect widths(fit_columns([:whole_repeats(10)], 30)) == [10, 10, 10]
  expect widths(fit_columns([:whole_repeats(10)], 34)) == [11, 11, 12]
  expect widths(fit_columns([:whole_repeats(10)], 35)) == [8, 9, 9, 9]
  expect widths(fit_columns([:fixed(2), :whole_repeats(10), :fixed(2)], 7)) == [2, 3, 2]
  expect widths(fit_columns([:fixed(2), :whole_repeats(10), :fixed(2)], 4)) == [2, 2]
}

test "whole repeats keep their length if another band can take up the rest" {
  beads: List<Band> = [:stretch(1), :whole_repeats(10), :stretch(1)]
  expect widths(fit_columns(beads, 38)) == [4, 10, 10, 10, 4]
  expect widths(fit_columns(beads, 30)) == [10, 10, 10]
  expect widths(fit_columns(beads, 19)) == [4, 10, 5]
  expect widths(fit_columns(beads, 9)) == [4, 5]
}

test "matching bands of whole repeats get the same count" {
  expect widths(fit_columns([:whole_repeats(10), :fixed(1), :whole_repeats(10)], 50))
    == [12, 12, 1, 12, 13]
}

test "a copy is never thinner than one unit" {
  expect widths(fit_columns([:whole_repeats(1), :whole_repeats(1)], 5)) == [1, 1, 1, 1, 1]
}

test "an odd unit doesn't give one side more motifs than the other" {
  expect widths(fit_columns([:whole_repeats(10), crest, :whole_repeats(10)], 69))
    == [12, 12, 20, 12, 13]
}

test "a single unit beside a centered ornament still has to show a whole motif" {
  expect widths(fit_columns([:whole_repeats(10), crest, :whole_repeats(10)], 21)) == [20, 1]
}

// The widths of the copies of one column.
fn copies(layout: Layout, column: Int) -> List<Int> {
  top_pieces(layout).filter(piece => piece.column == column).map(piece => piece.destination.width)
}

fn certificate(width: Int, first: Band = :stretch(1), height: Int = 50) -> Layout {
  Frame.new([:fixed(24), first, :whole_repeats(16), :stretch(1), :fixed(24)], thick)
    .fit(Rect { width, height })
}

test "a long border has motifs right up to its ends" {
  (width, before, count, after) = each((3000, 4, 184, 4), (66, 1, 1, 1), (81, 0, 2, 1))
  layout = certificate(width)
  expect copies(layout, 2) == List.filled(count, 16)
  expect copies(layout, 1).sum() == before and copies(layout, 3).sum() == after
}

test "a plain repeat keeps its share of a long border" {
  expect copies(certificate(3000, :repeat(1)), 2) == List.filled(164, 16)
}

test "a stretch's own length shrinks as a motif does, so never to nothing" {
  expect copies(certificate(825, height: 12), 2) == List.filled(99, 8)
  expect copies(certificate(826, height: 12), 2) == List.filled(100, 8)
}

fn crested(is_centered: Bool) -> Frame {
  middle: Band = :ornament(Ornament { name: "crest", length: 40, is_centered })
  side: List<Band> = [:fixed(24), :whole_repeats(16), :stretch(8)]
  Frame.new(side + [middle] + side.reversed(), thick)
}

test "both sides of a centered ornament fill the shorter side's room" {
  (width, count, before, after) = each((423, 9, 23, 24), (424, 10, 8, 8))
  layout = crested(true).fit(Rect { width, height: 50 })
  expect copies(layout, each(1, 5)) == List.filled(count, 16)
  expect copies(layout, 2) == [before] and copies(layout, 4) == [after]
}

test "each side of an aimed ornament fills its own room" {
  layout = crested(false).fit_aimed(Rect { width: 599, height: 50 }, [aim("crest", 212)])
  expect copies(layout, 1) == List.filled(10, 16) and copies(layout, 2) == [8]
  expect copies(layout, 5) == List.filled(20, 16) and copies(layout, 4) == [23]
}

test "aiming can part whole repeats from the stretch that kept them unscaled" {
  motif: Band = :whole_repeats(16)
  frame =
    Frame.new([:fixed(12), motif, side_ornament("tail", 20), motif, :stretch(1), :fixed(12)], thick)
  target = Rect { width: 200, height: 50 }
  expect widths(frame.fit(target)) == [12, 16, 16, 16, 16, 20, 16, 16, 16, 16, 28, 12]

  aimed = frame.fit_aimed(target, [aim("tail", 45)])
  expect aimed.ornaments["tail"].x == 35
  expect widths(aimed) == [12, 23, 20, 16, 16, 16, 16, 16, 16, 16, 16, 5, 12]
}
