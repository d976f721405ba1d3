// Fits each unmarked part of an edge, and joins the parts with the cast-offs between them.
part proofs/edges

import ./bounds
import ./fit { Ends }
import ./job { Job }
import ./layouts { Layout }
import ./outline { Part, Stretch, stretches_of }
import ./refinement { refine }
import ./steepness

// The repeats in each of a part's stretches. If spans take all of its heights, `stretches` is
// empty.
pub data Fitted { stretches: List<Stretch>, repeats: List<Int> }

pub fn fit_part(job: Job, layout: Layout, part: Part) -> Fitted {
  ends = Ends {
    first: job.repeats_at(job.outline[part.first]),
    last: job.repeats_at(job.outline[part.last]),
  }

  if part.bottom >= part.top {
    return Fitted { stretches: [], repeats: List.filled(part.end - part.start + 1, ends.first) }
  }

  stretches = stretches_of(job.outline, job.swatch, layout.shaping_rows, layout.rows, part)
  proof can_be_finished(job, job.outline[part.first], job.outline[part.last], part.end - part.start)
  proof can_be_fitted(job, layout.shaping_rows, layout.rows, part, stretches)
  proof can_be_refined(job, layout.shaping_rows, layout.rows, part, stretches)
  var repeats = fit.closest_repeats(job, ends, stretches)
  refine(job, stretches, edit repeats)
  Fitted { stretches, repeats }
}

// Returns the repeats below each shaping row, and then the final count. A cast-off's first and last
// counts are those of the parts beside it. If two share a row, the part between them has no count,
// and so they make one step.
pub fn join(layout: Layout, fits: [Fitted]) -> List<Int> {
  var repeats = copy fits[0].repeats
  for at, cast_off in layout.cast_offs {
    repeats.extend(cast_off.counts[1..cast_off.counts.size - 1])
    repeats.extend(fits[at + 1].repeats)
  }

  repeats
}
