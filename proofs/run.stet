// Lemmas that show that a run's lengths fit into its room.

part of run

pub proof fn shrunk_sum_is_scaled(slices: [Slice], scale: Scale) {
  claim 0 <= shrunk_sum(slices, scale) <= fixed_sum(slices) <= total_length(slices)
  claim scale.keeps_a_unit
    or shrunk_sum(slices, scale) * scale.factor.denominator
      <= fixed_sum(slices) * scale.factor.numerator

  if slices.size > 0 { shrunk_sum_is_scaled(slices[..slices.size - 1], scale) }
}

proof fn motif_sums(slices: [Slice], scale: Scale) {
  claim 0 <= motif_sum(slices, scale) <= flexible_sum(slices, scale) <= total_length(slices)
  claim has_filler(slices) == (motif_sum(slices, scale) < flexible_sum(slices, scale))
  claim (flexible_sum(slices, scale) >= 1) == has_flexible_slice(slices)
  claim has_plain_repeat(slices)
    or flexible_sum(slices, scale) == motif_sum(slices, scale) + stretch_sum(slices, scale)

  if slices.size > 0 { motif_sums(slices[..slices.size - 1], scale) }
}

proof fn run_sums(slices: [Slice], repeats: Repeats, scale: Scale) {
  spec reserved = slices.sum(slice => exact_reserved(slice, repeats, scale))
  spec weights = slices.sum(slice => weight(slice, repeats))
  spec unscaled_count = if repeats is :exact(count) { count } else { 0 }
  claim reserved == shrunk_sum(slices, scale) + unscaled_count * motif_sum(slices, scale)
  claim 0 <= weights <= total_length(slices)
  claim every slice in slices {
    exact_reserved(slice, repeats, scale) <= reserved and weight(slice, repeats) <= weights
  }

  if slices.size > 0 { run_sums(slices[..slices.size - 1], repeats, scale) }
}
