// What it means for the whole of an edge to fit, in terms for claims to use.
part proofs/closeness

import ./departures { is_near, is_within }
import ./edges { Fitted }
import ./fit
import ./instructions { Step }
import ./job { Job }
import ./layouts { Layout }
import ./outline { Part, Stretch, rows_below, top_row }
import ./refinement
import ./steps {
  each_part_is_knitted, is_allowed_count, knits_fits, knits_part, stitches_in_row, stretch_has_rows,
  total_rows,
}

// A *knitting* lists the stitches in each row, and then the final count.
spec fn is_permitted(job: Job, layout: Layout, knitting: [Int]) -> Bool {
  every stitches in knitting { is_allowed_count(job, stitches) } and every row in 1..knitting.size {
    change = knitting[row] - knitting[row - 1]
    (layout.spans_row(job, row) or -job.machine.max_decrease <= change <= job.machine.max_increase)
      and (change == 0 or job.pattern.permits_shaping(job.machine, row))
  }
}

// Whether a permitted knitting differs from the steps only in the rows from `first` to `last`, and
// keeps those within that many ticks of the outline. The cast-on and the final count are fixed,
// and so are the counts on both sides of a row top that's in a cast-off's span.
spec fn is_alternative(
  job: Job,
  layout: Layout,
  cast_on: Int,
  steps: [Step],
  knitting: [Int],
  first: Int,
  last: Int,
  ticks: Int,
) -> Bool {
  1 <= first <= last <= knitting.size == total_rows(steps) + 1
    and is_permitted(job, layout, knitting)
    and every row in first..last + 1 { is_within(job, layout, row, knitting[row - 1], ticks) }
    and every row in 1..knitting.size + 1 {
      knitting[row - 1] == stitches_in_row(cast_on, steps, row)
        or (first <= row <= last
          and 1 < row < knitting.size
          and not layout.spans_row(job, row - 1)
          and not layout.spans_row(job, row))
    }
}

// Whether no run of rows could be knitted a whole repeat closer: however near an alternative gets,
// the steps keep the same rows less than a repeat further off.
pub spec fn fits_everywhere(job: Job, layout: Layout, cast_on: Int, steps: [Step]) -> Bool {
  repeat_width = job.pattern.repeat * job.swatch.washed_width_mm.units
  every knitting: List<Int> {
    every first: Int {
      every last: Int {
        every ticks: Int {
          if is_alternative(job, layout, cast_on, steps, knitting, first, last, ticks) {
            every row in first..last + 1 {
              is_within(
                job,
                layout,
                row,
                stitches_in_row(cast_on, steps, row),
                ticks + repeat_width - 1,
              )
            }
          }
        }
      }
    }
  }
}
