// Lemmas that show that each run fits into its room, and each aimed ornament gets as near as it
// can.

part of side

proof fn split_at_aimed(slices: [Slice], first: Int, at: Int, scale: Scale, goals: Goals) {
  require 0 <= first <= at < slices.size, goals_leave_flexible_runs(slices, goals)
  require goals.has(slices[at].band), first == 0 or goals.has(slices[first - 1].band)
  claim slices[at].kind is :fixed
  claim has_flexible_slice(slices[first..at])
  claim total_length(slices[first..at]) <= total_length(slices)
  claim shrunk_sum(slices[first..], scale)
    == shrunk_sum(slices[first..at], scale)
      + scale.apply(slices[at].length)
      + shrunk_sum(slices[at + 1..], scale)
  claim shrunk_sum(slices[at + 1..], scale) >= 0
}

proof fn last_run_grows(slices: [Slice], first: Int, scale: Scale, goals: Goals) {
  require 1 <= first <= slices.size, goals_leave_flexible_runs(slices, goals)
  require goals.has(slices[first - 1].band)
  claim has_flexible_slice(slices[first..])
  claim total_length(slices[first..]) <= total_length(slices)
  claim shrunk_sum(slices[first..], scale) >= 0
}

proof fn flexible_within_slack(
  spans: [Span],
  slices: [Slice],
  start: Int,
  room: Int,
  scale: Scale,
) {
  require room >= 0, are_in_line(spans, start, room), spans.size == slices.size
  require every at, span in spans { span.slice == slices[at] and span.keeps_scale(scale) }
  claim shrunk_sum(slices, scale) <= room
  claim every span in spans {
    if can_give_way(span) { shrunk_sum(slices, scale) < room }
  }

  if spans.last() is some(last) {
    flexible_within_slack(
      spans[..spans.size - 1],
      slices[..slices.size - 1],
      start,
      last.start - start,
      scale,
    )
  }
}

proof fn run_keeps_nearest(spans: [Span], run: [Span], goals: Goals) {
  require are_nearest(spans, goals), every span in run { not goals.has(span.slice.band) }
  require none_fall_short(spans, goals) or every span in run { not can_give_way(span) }
  claim are_nearest(spans + run, goals)
}

proof fn ornament_keeps_nearest(spans: [Span], run: [Span], ornament: Span, goals: Goals) {
  require are_nearest(spans + run, goals), ornament.slice.kind is :fixed
  require spans.size == 0
    or (goals.has(spans[spans.size - 1].slice.band) and spans[spans.size - 1].slice.kind is :fixed)
  require goals.get(ornament.slice.band) is some(goal)
    and (ornament.start <= goal or every span in run { not can_give_way(span) })
  claim are_nearest(spans + run + [ornament], goals)
}
