// Shares out a length among a run of neighboring slices, and chooses how often motifs repeat.

part proofs/run

import ./band { Slice, has_flexible_slice, total_length }
import ./lengths { Length, Positive, max_int, share_out }
import ./scale { Scale }
import ./span { Span, Tiling, are_in_line, covers_exactly }

pub fn fixed_length(slices: [Slice]) -> Length {
  proved require total_length(slices) <= max_int
  claim never panics
  claim result == fixed_sum(slices)

  // A user's `must not panic` needs this step, though the claims here don't.
  prove fixed_sum(slices) <= total_length(slices)
  slices.sum(slice => if slice.kind.is_flexible { 0 } else { slice.length })
}

// What the fixed slices take up at this scale.
pub fn shrunk_length(slices: [Slice], scale: Scale) -> Length {
  proved require total_length(slices) <= max_int
  claim never panics
  claim result == shrunk_sum(slices, scale)

  proof shrunk_sum_is_scaled(slices, scale)
  slices.sum(slice => if slice.kind.is_flexible { 0 } else { scale.apply(slice.length) })
}

// Fills `room` from `start`. The flexible slices share the slack in proportion to their lengths in
// the artwork, so a run that's given its length there comes out just as it was drawn.
// The repeats are counted as if the room were just `counted_room`.
pub fn place_run(
  slices: [Slice],
  start: Int,
  room: Length,
  counted_room: Length,
  scale: Scale,
) -> List<Span> {
  proved require total_length(slices) <= max_int and start + room <= max_int
  proved require shrunk_sum(slices, scale) <= counted_room <= room
  proved require has_flexible_slice(slices)
  claim never panics
  claim covers_exactly(result, start, room) and are_in_line(result, start, room)
  claim result.size == slices.size
  claim every at, span in result { span.slice == slices[at] and span.keeps_scale(scale) }

  repeats = choose_repeats(slices, counted_room - shrunk_length(slices, scale), scale)
  proof run_sums(slices, repeats, scale)
  reserved: List<Length> = slices.map(slice => reserved_length(slice, repeats, scale))
  weights: List<Length> = slices.map(slice => weight(slice, repeats))
  prove reserved == slices.map(slice => exact_reserved(slice, repeats, scale))
  prove reserved.sum() <= room
  prove weights.sum() == slices.sum(slice => weight(slice, repeats))
  shares = share_out(room - reserved.sum(), weights)

  var spans = List<Span>(), next = start
  for at, slice in slices {
    invariant next == start + reserved[..at].sum() + shares[..at].sum() and next >= start
    invariant covers_exactly(spans, start, next - start) and are_in_line(spans, start, next - start)

    length = reserved[at] + shares[at]
    spans.push(Span { slice, start: next, length, tiling: tiling(slice, repeats, scale) })
    next += length
  }

  spans
}

// How a run's bands of whole repeats are drawn. They all get the same count, so matching bands
// always match.
type Repeats =
  // The motifs keep their length, and the other flexible bands take up the rest.
  | exact(Length)
  // There are no other flexible bands, so the motifs are scaled to fill the slack.
  | scaled(Length)

fn choose_repeats(slices: [Slice], slack: Length, scale: Scale) -> Repeats {
  proved require total_length(slices) <= max_int

  // This is `has_flexible_slice`. With that name here, a user's `must not panic` can't prove that
  // the two sums below don't overflow.
  proved require any slice in slices { slice.kind.is_flexible }

  claim never panics
  claim match result {
    :exact(count) => count * motif_sum(slices, scale) <= slack and has_filler(slices)
    :scaled(count) => count >= 1 and not has_filler(slices)
  }

  // Rule 11. Another motif for each band wouldn't leave the stretches their own length.
  claim if result is :exact(count)
      and motif_sum(slices, scale) > 0
      and not has_plain_repeat(slices) {
    (count + 1) * motif_sum(slices, scale) + stretch_sum(slices, scale) > slack
  }

  proof motif_sums(slices, scale)

  // A user's `must not panic` only finds a sum's bound if it's spelled just as the sum is.
  prove slices.sum(slice => if slice.kind is :whole_repeats { motif(slice, scale) } else { 0 })
      <= max_int
    and slices.sum(slice => if slice.kind.is_flexible { motif(slice, scale) } else { 0 }) <= max_int

  motifs = slices.sum(slice => if slice.kind is :whole_repeats { motif(slice, scale) } else { 0 })
  if motifs == 0 { return :exact(0) }

  flexible = slices.sum(slice => if slice.kind.is_flexible { motif(slice, scale) } else { 0 })
  nearest = slack.mul_div(1, flexible, :half_up) else panic("dividing by at least 1")
  if motifs == flexible { return :scaled(max(nearest, 1)) }

  fitting = min(nearest, slack / motifs)
  if slices.any(slice => slice.kind is :repeat) { return :exact(fitting) }

  // A stretch only takes up what's left, so beyond its own length it gives way to more motifs.
  stretches = flexible - motifs
  :exact(max(fitting, (slack - stretches) / motifs))
}

// Motifs shrink along with the corners, to keep their shape, but never to nothing.
fn motif(slice: Slice, scale: Scale) -> Positive { max(scale.apply(slice.length), 1) }

// What a slice gets before the rest of the room is shared out.
fn reserved_length(slice: Slice, repeats: Repeats, scale: Scale) -> Length {
  match slice.kind {
    :fixed | :centered => scale.apply(slice.length)
    :stretch | :repeat => 0
    :whole_repeats => if repeats is :exact(count) { count * motif(slice, scale) } else { 0 }
  }
}

// A slice's part in what's shared out.
fn weight(slice: Slice, repeats: Repeats) -> Length {
  match slice.kind {
    :fixed | :centered => 0
    :stretch | :repeat => slice.length
    :whole_repeats => if repeats is :scaled(_) { slice.length } else { 0 }
  }
}

fn tiling(slice: Slice, repeats: Repeats, scale: Scale) -> Tiling {
  match slice.kind {
    :fixed | :centered | :stretch => :copies(1)
    :repeat => :pitch(motif(slice, scale))
    :whole_repeats => match repeats {
      :exact(count) | :scaled(count) => :copies(count)
    }
  }
}

pub spec fn fixed_sum(slices: [Slice]) -> Int {
  slices.sum(slice => if slice.kind.is_flexible { 0 } else { slice.length })
}

pub spec fn shrunk_sum(slices: [Slice], scale: Scale) -> Int {
  slices.sum(slice => if slice.kind.is_flexible { 0 } else { scale.shrunk(slice.length) })
}

// What `reserved_length` returns, in the exact arithmetic that claims use.
spec fn exact_reserved(slice: Slice, repeats: Repeats, scale: Scale) -> Int {
  claim result >= 0

  if not slice.kind.is_flexible { return scale.apply(slice.length) }
  if slice.kind is :whole_repeats and repeats is :exact(count) {
    count * motif(slice, scale)
  } else {
    0
  }
}

spec fn motif_sum(slices: [Slice], scale: Scale) -> Int {
  slices.sum(slice => if slice.kind is :whole_repeats { motif(slice, scale) } else { 0 })
}

spec fn stretch_sum(slices: [Slice], scale: Scale) -> Int {
  slices.sum(slice => if slice.kind is :stretch { motif(slice, scale) } else { 0 })
}

spec fn flexible_sum(slices: [Slice], scale: Scale) -> Int {
  slices.sum(slice => if slice.kind.is_flexible { motif(slice, scale) } else { 0 })
}

// Whether some slice can take up any length without scaling a motif.
spec fn has_filler(slices: [Slice]) -> Bool {
  any slice in slices { slice.kind is :stretch | :repeat }
}

spec fn has_plain_repeat(slices: [Slice]) -> Bool {
  any slice in slices { slice.kind is :repeat }
}
