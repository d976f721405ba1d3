// Why a job that isn't refused can always be fitted.
part of shaping

proof fn can_be_fitted(job: Job, shaping_rows: [Int], rows: Int, stretches: [outline.Stretch]) {
  spec last = job.outline.size - 1

  require every point in job.outline { job.can_hold(job.repeats_at(point)) }
  require steepness.can_reach_the_top(job)
  require shaping_rows == steepness.permitted_rows(job)
  require outline.are_stretches_of(job.outline, job.swatch, shaping_rows, rows, stretches)
  require every stretch in stretches {
    stretch.span.narrowest <= stretch.bottom_width <= stretch.span.widest
  }

  claim fit.fit_the_bed(job, stretches)
    and fit.can_finish_in(
      job,
      fit.Ends { first: job.first_repeats(), last: job.final_repeats() },
      stretches.size - 1,
    )

  prove every point in job.outline {
    bounds.point_width(job.swatch, point) <= fit.furthest(job)
  } by {
    prove job.stitches_at(point) <= job.machine.needles
  }

  spans_lie_between(job, shaping_rows, rows, stretches, 0, fit.furthest(job))

  (from, to) = (job.outline[0], job.outline[last])
  change = job.final_repeats() - job.first_repeats()
  most = if change > 0 { job.most_added() } else { job.most_removed() }
  prove job.stitches_at(to) - job.stitches_at(from) == change * job.pattern.repeat
  prove change.abs() * job.pattern.repeat <= shaping_rows.size * most * job.pattern.repeat
}

proof fn can_be_refined(job: Job, shaping_rows: [Int], rows: Int, stretches: [outline.Stretch]) {
  require every point in job.outline { job.can_hold(job.repeats_at(point)) }
  require outline.are_stretches_of(job.outline, job.swatch, shaping_rows, rows, stretches)
  require fit.fit_the_bed(job, stretches)
  claim refinement.are_near_the_bed(job, stretches)

  narrowest = job.exact_width(job.pattern.fewest_repeats() - 1) + 1
  widest = job.exact_width(job.pattern.most_repeats(job.machine) + 1) - 1

  spans_lie_between(job, shaping_rows, rows, stretches, narrowest, widest)
}

proof fn spans_lie_between(
  job: Job,
  shaping_rows: [Int],
  rows: Int,
  stretches: [outline.Stretch],
  narrowest: Int,
  widest: Int,
) {
  require outline.are_stretches_of(job.outline, job.swatch, shaping_rows, rows, stretches)
  require every point in job.outline {
    narrowest <= bounds.point_width(job.swatch, point) <= widest
  }

  claim every i in 0..stretches.size {
    narrowest <= stretches[i].span.narrowest and stretches[i].span.widest <= widest
  } by {
    tight = stretches[i].span.window(
      job.swatch,
      outline.rows_below(shaping_rows, i),
      outline.top_row(shaping_rows, rows, i),
    )
    bounds.none_is_narrower(
      tight,
      bounds.Window { ..tight, narrowest, widest },
      job.swatch,
      job.outline,
    )
  }
}

proof fn departure_bounds_every_row(job: Job, planned: Plan, tolerance: Length?) {
  spec knitted = expanded(planned.instructions)

  require planned.departure.is_true_of(job, planned.cast_on, knitted, planned.rows)
  require if tolerance is some(most) { planned.departure.mm <= most }

  claim planned.keeps_to(job, tolerance)

  if tolerance is some(most) {
    (ticks, more) =
      (planned.departure.mm.units * job.swatch.stitches, most.units * job.swatch.stitches)
    prove every row in 1..planned.rows + 2 {
      departures.is_within(job, row, steps.stitches_in_row(planned.cast_on, knitted, row), more)
    } by {
      departures.is_within_more(
        job,
        row,
        steps.stitches_in_row(planned.cast_on, knitted, row),
        ticks,
        more,
      )
    }
  }
}
