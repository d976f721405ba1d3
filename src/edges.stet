// Fits each unmarked part of an edge, and joins the parts with the cast-offs between them.
part proofs/edges

import ./bounds
import ./evenness { GentleSlope, share_steps }
import ./fit { Ends }
import ./job { Job }
import ./layouts { Layout, has_enough_rows, removed_by }
import ./outline { Part, Stretch, stretches_of }
import ./refinement { refine }
import ./steepness

// The repeats in each of a part's stretches. If spans take all of its heights, `stretches` is
// empty.
pub data Fitted { stretches: List<Stretch>, repeats: List<Int> }

// Whether ordinary steps lead from the part's first count to its last.
pub spec fn Fitted.can_be_knitted(self, job: Job, part: Part) -> Bool {
  if not (0 <= part.first <= part.last < job.outline.size) { return false }
  (first, last) = (job.repeats_at(job.outline[part.first]), job.repeats_at(job.outline[part.last]))
  @repeats.size == part.end - part.start + 1
    and (if @repeats.is_empty() { first == last } else { fit.has_ends(@repeats, first, last) })
    and every count in @repeats { job.can_hold(count) }
    and every i in 1..@repeats.size { fit.can_step(job, @repeats[i - 1], @repeats[i]) }
}

pub spec fn Fitted.is_closest(self, job: Job, layout: Layout, part: Part) -> Bool {
  if part.bottom >= part.top { return @stretches.is_empty() }
  outline.are_stretches_of(
    job.outline, job.swatch, layout.permitted_rows, layout.rows, part, @stretches,
  )
    and fit.fit_the_bed(job, @stretches)
    and fit.is_fit(job, @stretches, @repeats)
    and refinement.is_refined(job, @stretches, @repeats)
}

pub spec fn are_fits_of(job: Job, layout: Layout, fits: [Fitted]) -> Bool {
  fits.size == layout.parts.size and every i in 0..fits.size {
    fits[i].can_be_knitted(job, layout.parts[i])
      and fits[i].is_closest(job, layout, layout.parts[i])
  }
}

// Whether the counts below each permitted row, and above the last, have the parts' counts in their
// places, and the cast-offs' between them.
pub spec fn are_joined(layout: Layout, fits: [Fitted], repeats: [Int]) -> Bool {
  repeats.size == layout.permitted_rows.size + 1
    and are_joined_up_to(layout, fits, repeats, layout.cast_offs.size)
}

// Whether each permitted row in a span removes just what's cast off there, and each other row makes
// an ordinary step.
pub spec fn are_counts_of(job: Job, layout: Layout, repeats: [Int]) -> Bool {
  repeats.size == layout.permitted_rows.size + 1
    and fit.has_ends(repeats, job.first_repeats(), job.final_repeats())
    and every count in repeats { job.can_hold(count) }
    and every at in 0..layout.permitted_rows.size {
      if layout.is_in_span(at) {
        repeats[at] - repeats[at + 1] == removed_by(layout.cast_offs, at) >= 0
      } else {
        fit.can_step(job, repeats[at], repeats[at + 1])
      }
    }
}

pub fn fit_part(job: Job, layout: Layout, slopes: [GentleSlope], part: Part) -> Fitted {
  proved require layout.is_sound(job) and layout.can_have(job, part) and has_enough_rows(job, part)
  claim never panics
  claim terminates
  claim result.can_be_knitted(job, part) and result.is_closest(job, layout, part)
  claim job.is_as_wide_as(result.repeats)

  ends = Ends {
    first: job.repeats_at(job.outline[part.first]),
    last: job.repeats_at(job.outline[part.last]),
  }

  proof can_be_finished(
    job,
    job.outline[part.first],
    job.outline[part.last],
    max(part.end - part.start, 0),
  )
  if part.bottom >= part.top {
    return Fitted { stretches: [], repeats: List.filled(part.end - part.start + 1, ends.first) }
  }

  stretches = stretches_of(job.outline, job.swatch, layout.permitted_rows, layout.rows, part)
  proof can_be_fitted(job, layout.permitted_rows, layout.rows, part, stretches)
  proof can_be_refined(job, layout.permitted_rows, layout.rows, part, stretches)
  proof widths_fit_the_outline(job, layout.permitted_rows, layout.rows, part, stretches)
  var repeats = fit.closest_repeats(job, ends, stretches)
  refine(job, stretches, edit repeats)
  share_steps(job, stretches, slopes, edit repeats)
  Fitted { stretches, repeats }
}

// Returns the repeats below each permitted row, and then the final count. A cast-off's first and
// last counts are those of the parts beside it. If two share a row, the part between them has no
// count, and so they make one step.
pub fn join(layout: Layout, fits: [Fitted]) -> List<Int> {
  proved require can_be_joined(layout, fits)
  claim never panics
  claim are_joined(layout, fits, result)

  var repeats = copy fits[0].repeats
  for at, cast_off in layout.cast_offs {
    invariant repeats.size == layout.parts[at].end + 1
      and are_joined_up_to(layout, fits, repeats, at)

    repeats.extend(cast_off.counts[1..cast_off.counts.size - 1])
    repeats.extend(fits[at + 1].repeats)
  }

  repeats
}
