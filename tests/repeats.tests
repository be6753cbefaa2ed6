// How many whole repeats there are beside a stretch.

import framefit { Band, Frame, Layout, Ornament, Rect }
import ./helpers { aim, thick, top_pieces }

// The widths of the copies of one column.
fn copies(layout: Layout, column: Int) -> List<Int> {
  top_pieces(layout).filter(piece => piece.column == column).map(piece => piece.destination.width)
}

fn certificate(width: Int, first: Band = :stretch(1), height: Int = 50) -> Layout {
  Frame.new([:fixed(24), first, :whole_repeats(16), :stretch(1), :fixed(24)], thick)
    .fit(Rect { width, height })
}

test "a long border has motifs right up to its ends" {
  (width, before, count, after) = each((3000, 4, 184, 4), (66, 1, 1, 1), (81, 0, 2, 1))
  layout = certificate(width)
  expect copies(layout, 2) == List.filled(count, 16)
  expect copies(layout, 1).sum() == before and copies(layout, 3).sum() == after
}

test "a plain repeat keeps its share of a long border" {
  expect copies(certificate(3000, :repeat(1)), 2) == List.filled(164, 16)
}

test "a stretch's own length shrinks as a motif does, so never to nothing" {
  expect copies(certificate(825, height: 12), 2) == List.filled(99, 8)
  expect copies(certificate(826, height: 12), 2) == List.filled(100, 8)
}

fn crested(is_centered: Bool) -> Frame {
  middle: Band = :ornament(Ornament { name: "crest", length: 40, is_centered })
  side: List<Band> = [:fixed(24), :whole_repeats(16), :stretch(8)]
  Frame.new(side + [middle] + side.reversed(), thick)
}

test "both sides of a centered ornament fill the shorter side's room" {
  (width, count, before, after) = each((423, 9, 23, 24), (424, 10, 8, 8))
  layout = crested(true).fit(Rect { width, height: 50 })
  expect copies(layout, each(1, 5)) == List.filled(count, 16)
  expect copies(layout, 2) == [before] and copies(layout, 4) == [after]
}

test "each side of an aimed ornament fills its own room" {
  layout = crested(false).fit_aimed(Rect { width: 599, height: 50 }, [aim("crest", 212)])
  expect copies(layout, 1) == List.filled(10, 16) and copies(layout, 2) == [8]
  expect copies(layout, 5) == List.filled(20, 16) and copies(layout, 4) == [23]
}
