// Slides the aimed ornaments along an axis, or along one side of a centered ornament.

part proofs/side

import ./band { Slice, has_flexible_slice, has_flexible_slice_within, total_length }
import ./lengths { Length, max_int }
import ./run { place_run, shrunk_length, shrunk_sum, shrunk_sum_is_scaled }
import ./scale { Scale }
import ./span { Span, are_in_line, covers_exactly }

// Where each aimed ornament would have to start for its tip to be on its aim, by its band's index.
// That may be beyond the range of an Int. The key isn't a Size, so that a `proved require` can look
// up any index, as a user's `must not panic` needs.
pub type Goals = Map<Int, i128>

// Fills `room` from `start`. Aimed ornaments divide the slices into runs, and each run takes as
// much of the slack that's left as brings the ornament after it nearest to its goal.
// If none is aimed, the repeats are counted as if the room were just `counted_room`.
pub fn place_side(
  slices: [Slice],
  start: Int,
  room: Length,
  counted_room: Length,
  scale: Scale,
  goals: Goals,
) -> List<Span> {
  proved require total_length(slices) <= max_int and start + room <= max_int
  proved require shrunk_sum(slices, scale) <= counted_room <= room
  proved require has_flexible_slice(slices) and goals_leave_flexible_runs(slices, goals)
  claim never panics
  claim covers_exactly(result, start, room) and are_in_line(result, start, room)
  claim result.size == slices.size
  claim every at, span in result { span.slice == slices[at] and span.keeps_scale(scale) }
  claim are_nearest(result, goals)

  if goals.is_empty() or not slices.any(slice => goals.has(slice.band)) {
    return place_run(slices, start, room, counted_room, scale)
  }

  var spans = List<Span>(), first = 0, next = start, slack = room - shrunk_length(slices, scale)
  for at, slice in slices {
    invariant 0 <= first <= at and spans.size == first and start <= next and slack >= 0
    invariant next + shrunk_sum(slices[first..], scale) + slack == start + room
    invariant first == 0 or goals.has(slices[first - 1].band)
    invariant every between in first..at { not goals.has(slices[between].band) }
    invariant covers_exactly(spans, start, next - start) and are_in_line(spans, start, next - start)
    invariant every done, span in spans { span.slice == slices[done] and span.keeps_scale(scale) }
    invariant are_nearest(spans, goals) and (slack == 0 or none_fall_short(spans, goals))

    goal = goals.get(slice.band) else continue
    proof split_at_aimed(slices, first, at, scale, goals)
    needed = shrunk_length(slices[first..at], scale)
    taken = nearest_slack(goal, next + needed, slack)
    run = place_run(slices[first..at], next, needed + taken, needed + taken, scale)
    length = scale.apply(slice.length)
    ornament = Span { slice, start: next + needed + taken, length, tiling: :copies(1) }
    proof flexible_within_slack(run, slices[first..at], next, needed + taken, scale)
    proof run_keeps_nearest(spans, run, goals)  // Nothing in the run is aimed.
    proof ornament_keeps_nearest(spans, run, ornament, goals)
    spans.append(run)
    spans.push(ornament)
    first = at + 1
    next += needed + taken + length
    slack -= taken
  }

  rest = start + room - next
  proof last_run_grows(slices, first, scale, goals)
  last_run = place_run(slices[first..], next, rest, rest, scale)
  proof flexible_within_slack(last_run, slices[first..], next, rest, scale)

  // If an ornament fell short of its goal, it left no slack for this run.
  proof run_keeps_nearest(spans, last_run, goals)
  spans.append(last_run)
  spans
}

// How much of the slack to put before something that would otherwise start at `earliest`.
fn nearest_slack(goal: i128, earliest: Int, slack: Length) -> Length {
  if goal <= earliest { return 0 }
  if goal >= i128(earliest) + slack { slack } else { Length(goal - earliest) }
}

// Whether a run ends at this slice.
pub spec fn divides(slice: Slice, goals: Goals) -> Bool {
  slice.kind is :centered or goals.has(slice.band)
}

// Whether each aimed slice is fixed, and has a flexible one in the runs on both of its sides.
pub spec fn goals_leave_flexible_runs(slices: [Slice], goals: Goals) -> Bool {
  every at, slice in slices {
    if goals.has(slice.band) { is_between_flexible_runs(slices, goals, at) }
  }
}

pub spec fn is_between_flexible_runs(slices: [Slice], goals: Goals, at: Int) -> Bool {
  require 0 <= at < slices.size

  slices[at].kind is :fixed
    and has_flexible_slice_within(slices, 0, at)
    and has_flexible_slice_within(slices, at + 1, slices.size)
    and every other, stop in slices {
      if other != at and divides(stop, goals) {
        has_flexible_slice_within(slices, min(at, other) + 1, max(at, other))
      }
    }
}

// Whether each aimed span misses its goal only where no flexible span could give way any further.
pub spec fn are_nearest(spans: [Span], goals: Goals) -> Bool {
  every at, span in spans {
    every other, giver in spans {
      if goals.get(span.slice.band) is some(goal) and can_give_way(giver) {
        if other < at and span.start > goal {
          any between in other + 1..at { divides(spans[between].slice, goals) }
        } else if other > at and span.start < goal {
          any between in at + 1..other { spans[between].slice.kind is :centered }
        } else {
          true
        }
      }
    }
  }
}

pub spec fn can_give_way(span: Span) -> Bool { span.slice.kind.is_flexible and span.length > 0 }

spec fn none_fall_short(spans: [Span], goals: Goals) -> Bool {
  every span in spans {
    not (goals.get(span.slice.band) is some(goal) and span.start < goal)
  }
}
