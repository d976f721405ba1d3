// Plans a symmetric piece, whose outline is one half of it.
import ./job { Job }
import ./shaping { Plan, Refusal, plan }
import ./swatch { Length }

pub fn plan_both_edges(job: Job, tolerance: Length? = none) -> Plan fails Refusal {
  // Both halves share one bed. The refusals for size come first, in the same order as for one edge.
  _ = shaping.row_count(job)
  shaping.check_widths(job, copies: 2)

  half = plan(job, tolerance)
  Plan {
    ..half,
    cast_on: 2 * half.cast_on,
    final_stitches: 2 * half.final_stitches,
    both_edges: true,
  }
}
