// Why a job that isn't refused can always be fitted.
part of edges

proof fn can_be_fitted(job: Job, shaping_rows: [Int], rows: Int, part: Part, stretches: [Stretch]) {
  require every point in job.outline { job.can_hold(job.repeats_at(point)) }
  require outline.are_stretches_of(job.outline, job.swatch, shaping_rows, rows, part, stretches)
  require every stretch in stretches {
    stretch.span.narrowest <= stretch.bottom_width <= stretch.span.widest
  }

  claim fit.fit_the_bed(job, stretches)

  prove every point in job.outline {
    bounds.point_width(job.swatch, point) <= fit.furthest(job)
  } by {
    prove job.stitches_at(point) <= job.machine.needles
  }

  spans_lie_between(job, shaping_rows, rows, part, stretches, 0, fit.furthest(job))
}

proof fn can_be_finished(job: Job, from: outline.Point, to: outline.Point, steps: Int) {
  spec ends = Ends { first: job.repeats_at(from), last: job.repeats_at(to) }

  require job.can_hold(ends.first) and job.can_hold(ends.last) and steps >= 0
  require steepness.stitches_needed(job, from, to)
    <= steps * steepness.stitches_per_step(job, from, to)

  claim fit.can_finish_in(job, ends, steps)

  change = ends.last - ends.first
  most = if change > 0 { job.most_added() } else { job.most_removed() }
  prove job.stitches_at(to) - job.stitches_at(from) == change * job.pattern.repeat
  prove change.abs() * job.pattern.repeat <= steps * most * job.pattern.repeat
}

proof fn can_be_refined(
  job: Job,
  shaping_rows: [Int],
  rows: Int,
  part: Part,
  stretches: [Stretch],
) {
  require every point in job.outline { job.can_hold(job.repeats_at(point)) }
  require outline.are_stretches_of(job.outline, job.swatch, shaping_rows, rows, part, stretches)
  require fit.fit_the_bed(job, stretches)
  claim refinement.are_near_the_bed(job, stretches)

  narrowest = job.exact_width(job.pattern.fewest_repeats() - 1) + 1
  widest = job.exact_width(job.pattern.most_repeats(job.machine) + 1) - 1

  spans_lie_between(job, shaping_rows, rows, part, stretches, narrowest, widest)
}

proof fn spans_lie_between(
  job: Job,
  shaping_rows: [Int],
  rows: Int,
  part: Part,
  stretches: [Stretch],
  narrowest: Int,
  widest: Int,
) {
  require outline.are_stretches_of(job.outline, job.swatch, shaping_rows, rows, part, stretches)
  require every point in job.outline {
    narrowest <= bounds.point_width(job.swatch, point) <= widest
  }

  claim every i in 0..stretches.size {
    narrowest <= stretches[i].span.narrowest and stretches[i].span.widest <= widest
  } by {
    tight = stretches[i].span.window(
      job.swatch,
      part,
      outline.rows_below(shaping_rows, part.start + i),
      outline.top_row(shaping_rows, rows, part.start + i),
    )
    bounds.none_is_narrower(
      tight,
      bounds.Window { ..tight, narrowest, widest },
      job.swatch,
      job.outline,
    )
  }
}
