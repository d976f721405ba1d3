// Plans a symmetric piece, whose outline is one half of it.
import ./instructions { Step, expanded }
import ./job { Job }
import ./shaping { Plan, Refusal, plan }
import ./steps { stitches_in_row, total_change, total_rows }
import ./swatch { Length }

// The stitches that a row is knitted with, if each step below it is worked at both edges. Above all
// the steps, it's the final count.
spec fn stitches_across(cast_on: Int, steps: [Step], row: Int) -> Int {
  if steps.is_empty() or row > total_rows(steps) { return cast_on + 2 * total_change(steps) }
  stitches_across(cast_on, steps[..steps.size - 1], row)
}

pub spec fn both_halves_fit(job: Job) -> Bool {
  every point in job.outline { 2 * job.stitches_at(point) <= job.machine.needles }
}

spec fn is_twice(whole: Plan, half: Plan) -> Bool {
  whole.both_edges
    and whole.cast_on == 2 * half.cast_on
    and whole.final_stitches == 2 * half.final_stitches
    and whole.rows == half.rows
    and whole.height_mm == half.height_mm
    and whole.departure == half.departure
    and whole.instructions == half.instructions
}

pub fn plan_both_edges(job: Job, tolerance: Length? = none) -> Plan fails Refusal {
  claim never panics
  claim terminates

  // Working every step at both edges takes the stated cast-on to exactly the stated final count.
  claim if succeeds {
    result.cast_on + 2 * total_change(expanded(result.instructions)) == result.final_stitches
  }

  // No row on the way needs more needles than the bed has.
  claim if succeeds {
    every row: Int {
      stitches_across(result.cast_on, expanded(result.instructions), row) <= job.machine.needles
    }
  }

  // Each edge is knitted just as it would be alone.
  claim if succeeds {
    plan(job, tolerance) returns alone and is_twice(result, alone)
  }

  // A piece is refused just if its half is or the whole is too wide, and for one of those reasons.
  claim succeeds == (both_halves_fit(job) and plan(job, tolerance) returns _)
  claim if fails refusal {
    if refusal is :too_wide(point, stitches) {
      job.outline.has(point) and stitches == 2 * job.stitches_at(point) > job.machine.needles
    } else {
      plan(job, tolerance) fails same and same == refusal
    }
  }

  // Both halves share one bed. The refusals for size come first, in the same order as for one edge.
  _ = shaping.row_count(job)
  shaping.check_widths(job, copies: 2)

  half = plan(job, tolerance)
  proof rows_are_doubled(half.cast_on, expanded(half.instructions))
  Plan {
    ..half,
    cast_on: 2 * half.cast_on,
    final_stitches: 2 * half.final_stitches,
    both_edges: true,
  }
}

proof fn rows_are_doubled(cast_on: Int, steps: [Step]) {
  claim every row: Int {
    stitches_across(2 * cast_on, steps, row) == 2 * stitches_in_row(cast_on, steps, row)
  }

  if not steps.is_empty() { rows_are_doubled(cast_on, steps[..steps.size - 1]) }
}
