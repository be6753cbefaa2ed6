// Slides the aimed ornaments along an axis, or along one side of a centered ornament.

import ./band { Slice, total_length }
import ./lengths { Length, Scale }
import ./run { place_run, shrunk_length, shrunk_sum }
import ./span { Span, are_in_line, covers_exactly }

// Where each aimed ornament would have to start for its tip to be on its aim, by its band's index.
// That may be beyond the range of an Int.
pub type Goals = Map<Size, i128>

// Fills `room` from `start`. Aimed ornaments divide the slices into runs, and each run takes as
// much of the slack that's left as brings the ornament after it nearest to its goal.
// If none is aimed, the repeats are counted as if the room were just `counted_room`.
pub fn place_side(
  slices: [Slice],
  start: Int,
  room: Length,
  counted_room: Length,
  scale: Scale,
  goals: Goals,
) -> List<Span> {
  if not slices.any(slice => goals.has(slice.band)) {
    return place_run(slices, start, room, counted_room, scale)
  }

  var spans = List<Span>(), first = 0, next = start, slack = room - shrunk_length(slices, scale)
  for at, slice in slices {
    goal = goals.get(slice.band) else continue
    needed = shrunk_length(slices[first..at], scale)
    taken = nearest_slack(goal, next + needed, slack)
    spans.append(place_run(slices[first..at], next, needed + taken, needed + taken, scale))

    length = scale.apply(slice.length)
    spans.push(Span { slice, start: next + needed + taken, length, tiling: :copies(1) })
    first = at + 1
    next += needed + taken + length
    slack -= taken
  }

  rest = start + room - next
  spans.append(place_run(slices[first..], next, rest, rest, scale))
  spans
}

// How much of the slack to put before something that would otherwise start at `earliest`.
fn nearest_slack(goal: i128, earliest: Int, slack: Length) -> Length {
  if goal <= earliest { return 0 }
  if goal >= i128(earliest) + slack { slack } else { Length(goal - earliest) }
}
