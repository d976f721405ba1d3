// Why a job that isn't refused can always be fitted.
part of shaping

proof fn can_be_fitted(
  job: Job,
  is_corner: [Bool],
  shaping_rows: [Int],
  rows: Int,
  stretches: [outline.Stretch],
) {
  spec last = job.outline.size - 1

  require every point in job.outline { job.can_hold(job.repeats_at(point)) }
  require is_corner.size == job.outline.size and is_corner[0] and is_corner[last]
  require steepness.shortfall(job, is_corner, 0, last) <= 0
  require shaping_rows == steepness.permitted_rows(job)
  require outline.are_stretches_of(job.outline, job.swatch, shaping_rows, rows, stretches)
  require every stretch in stretches {
    stretch.span.narrowest <= stretch.bottom_width <= stretch.span.widest
  }

  claim fit.fit_the_bed(job, stretches) and fit.can_finish_in(job, stretches.size - 1)

  prove every point in job.outline {
    bounds.point_width(job.swatch, point) <= fit.furthest(job)
  } by {
    prove job.stitches_at(point) <= job.machine.needles
  }

  prove every i in 0..stretches.size {
    0 <= stretches[i].span.narrowest and stretches[i].span.widest <= fit.furthest(job)
  } by {
    tight = stretches[i].span.window(
      job.swatch,
      outline.rows_below(shaping_rows, i),
      outline.top_row(shaping_rows, rows, i),
    )
    bed = bounds.Window { ..tight, narrowest: 0, widest: fit.furthest(job) }
    bounds.none_is_narrower(tight, bed, job.swatch, job.outline)
  }

  (from, to) = (job.outline[0], job.outline[last])
  change = job.final_repeats() - job.first_repeats()
  most = if change > 0 { job.most_added() } else { job.most_removed() }
  steps = steepness.steps_possible(job, from, to)
  prove job.stitches_at(to) - job.stitches_at(from) == change * job.pattern.repeat
  prove steepness.stitches_needed(job, from, to) == change.abs() * job.pattern.repeat
  prove change.abs() * job.pattern.repeat <= steps * most * job.pattern.repeat
  prove steps <= shaping_rows.size
  prove change.abs() <= shaping_rows.size * most
}
