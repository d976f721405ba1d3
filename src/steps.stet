// What makes a list of steps knittable, and how to get one from the counts of a piece's stretches.
part proofs/steps

import ./edges { Fitted, are_counts_of }
import ./fit
import ./instructions { Step }
import ./job { Job }
import ./layouts { Layout }
import ./outline { Part, rows_below, top_row }

pub spec fn total_rows(steps: [Step]) -> Int { steps.sum(step => step.rows) }
pub spec fn total_change(steps: [Step]) -> Int { steps.sum(step => step.change) }

// The stitches that a row is knitted with. A step changes them at the end of its last row, so above
// all the steps it's the final count.
pub spec fn stitches_in_row(cast_on: Int, steps: [Step], row: Int) -> Int {
  if steps.is_empty() or row > total_rows(steps) { return cast_on + total_change(steps) }
  stitches_in_row(cast_on, steps[..steps.size - 1], row)
}

// A row has the edge stitches and a whole number of repeats, isn't empty, and fits the bed.
pub spec fn is_allowed_count(job: Job, stitches: Int) -> Bool {
  max(job.pattern.edge_stitches, 1) <= stitches <= job.machine.needles
    and (stitches - job.pattern.edge_stitches) % job.pattern.repeat == 0
}

pub spec fn has_no_row_over(most: Int, cast_on: Int, steps: [Step]) -> Bool {
  every row: Int { stitches_in_row(cast_on, steps, row) <= most }
}

spec fn machine_can_move(job: Job, step: Step) -> Bool {
  if step.cast_off {
    -job.machine.max_cast_off <= step.change < 0
  } else {
    -job.machine.max_decrease <= step.change <= job.machine.max_increase
  }
}

// Works the steps as a knitter would, and checks each on the row where it falls.
pub spec fn is_knittable(job: Job, cast_on: Int, steps: [Step]) -> Bool {
  last = steps.last() else return is_allowed_count(job, cast_on)
  is_knittable(job, cast_on, steps[..steps.size - 1])
    and last.rows >= 1
    and machine_can_move(job, last)
    and (last.change == 0 or job.pattern.permits_shaping(job.machine, total_rows(steps)))
    and is_allowed_count(job, cast_on + total_change(steps))
}

// Straight rows are part of the step above them, so only the last step can be without a change.
pub spec fn shapes_in_every_step(steps: [Step]) -> Bool {
  every i in 0..steps.size - 1 { steps[i].change != 0 }
}

// A step casts off if its row's top is in a span, and is an ordinary one if it isn't.
pub spec fn casts_off_just_in_spans(job: Job, layout: Layout, steps: [Step]) -> Bool {
  last = steps.last() else return true
  casts_off_just_in_spans(job, layout, steps[..steps.size - 1])
    and (last.change == 0 or last.cast_off == layout.spans_row(job, total_rows(steps)))
}

// Whether each row in a span loses just the repeats that are placed on it, and the edge reaches
// each cast-off with its first point's count and leaves with its last point's.
pub spec fn casts_off_exactly(job: Job, layout: Layout, cast_on: Int, steps: [Step]) -> Bool {
  every part in layout.parts { knits_its_ends(job, layout, part, cast_on, steps) }
    and every at, row in layout.permitted_rows {
      lost = stitches_in_row(cast_on, steps, row) - stitches_in_row(cast_on, steps, row + 1)
      not layout.spans_row(job, row) or lost == layout.stitches_cast_off(job, at)
    }
}

// If two cast-offs share a row, the second begins with the count that the first ends with.
spec fn knits_its_ends(job: Job, layout: Layout, part: Part, cast_on: Int, steps: [Step]) -> Bool {
  if not (0 <= part.first <= part.last < job.outline.size) { return false }
  (first, last) =
    (job.stitches_at(job.outline[part.first]), job.stitches_at(job.outline[part.last]))
  if part.start > part.end { return first == last }
  stitches_in_row(cast_on, steps, rows_below(layout.permitted_rows, part.start) + 1) == first
    and stitches_in_row(cast_on, steps, top_row(layout.permitted_rows, layout.rows, part.end))
      == last
}

pub proof fn whole_repeats_are_allowed(job: Job, repeats: Int) {
  require job.can_hold(repeats)
  claim is_allowed_count(job, job.pattern.edge_stitches + repeats * job.pattern.repeat)
}

proof fn earlier_rows_stay(cast_on: Int, steps: [Step], next: Step) {
  claim every row: Int {
    stitches_in_row(cast_on, steps + [next], row)
      == if row > total_rows(steps) + next.rows {
        cast_on + total_change(steps) + next.change
      } else {
        stitches_in_row(cast_on, steps, row)
      }
  }
}

// Whether the steps knit every row of each stretch with that stretch's count. The first of them
// has `start` permitted rows below it.
pub spec fn has_counts(
  job: Job,
  permitted_rows: [Int],
  start: Int,
  repeats: [Int],
  rows: Int,
  cast_on: Int,
  steps: [Step],
) -> Bool {
  every i in 0..repeats.size {
    every row in rows_below(permitted_rows, start + i) + 1
        ..top_row(permitted_rows, rows, start + i) + 1 {
      stitches_in_row(cast_on, steps, row)
        == job.pattern.edge_stitches + repeats[i] * job.pattern.repeat
    }
  }
}

// `repeats[i]` is the count below `permitted_rows[i]`, and `repeats[i + 1]` is the count above it.
pub fn steps_through(job: Job, layout: Layout, repeats: [Int]) -> List<Step> {
  spec permitted_rows = layout.permitted_rows
  spec rows = layout.rows
  proved require layout.has_rows_of(job) and layout.can_cast_off_below(job, permitted_rows.size)
  proved require layout.knows_its_spans(job) and are_counts_of(job, layout, repeats)

  spec cast_on = job.pattern.stitches(repeats[0])
  claim is_knittable(job, cast_on, result) and total_rows(result) == rows
  claim cast_on + total_change(result) == job.pattern.stitches(repeats[repeats.size - 1])
  claim shapes_in_every_step(result) and casts_off_just_in_spans(job, layout, result)
  claim has_counts(job, permitted_rows, 0, repeats, rows, cast_on, result)
  claim if job.is_as_wide_as(repeats) { has_no_row_over(job.widest_stitches(), cast_on, result) }

  proof whole_repeats_are_allowed(job, repeats[0])
  var steps = List<Step>(), knitted = 0
  for at, row in layout.permitted_rows {
    invariant 0 <= knitted <= if at == 0 { 0 } else { permitted_rows[at - 1] }
    invariant is_knittable(job, cast_on, steps) and total_rows(steps) == knitted
    invariant casts_off_just_in_spans(job, layout, steps)
    invariant cast_on + total_change(steps) == job.pattern.stitches(repeats[at])
    invariant if job.is_as_wide_as(repeats) {
      has_no_row_over(job.widest_stitches(), cast_on, steps)
    }

    invariant every i in 0..at {
      top_row(permitted_rows, rows, i) <= rows_below(permitted_rows, at)
    }

    invariant every i in 0..at + 1 {
      every below in rows_below(permitted_rows, i) + 1..top_row(permitted_rows, rows, i) + 1 {
        stitches_in_row(cast_on, steps, below) == job.pattern.stitches(repeats[i])
      }
    }

    proof whole_repeats_are_allowed(job, repeats[at + 1])
    change = (repeats[at + 1] - repeats[at]) * job.pattern.repeat
    if change != 0 {
      step = Step { rows: row - knitted, change, cast_off: layout.is_in_span(at) }
      proof machine_can_make(job, layout, repeats, at, step)
      proof earlier_rows_stay(cast_on, steps, step)
      steps.push(step)
      knitted = row
    }
  }

  proof whole_repeats_are_allowed(job, repeats[repeats.size - 1])
  if knitted < layout.rows {
    proof earlier_rows_stay(cast_on, steps, Step { rows: rows - knitted, change: 0 })
    steps.push(Step { rows: layout.rows - knitted, change: 0 })
  }

  steps
}
