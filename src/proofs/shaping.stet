// Why a plan whose departure is within a tolerance has no row that's outside it.
part of shaping

proof fn departure_bounds_every_row(job: Job, layout: Layout, planned: Plan, tolerance: Length?) {
  spec knitted = expanded(planned.instructions)

  require planned.departure.is_true_of(job, layout, planned.cast_on, knitted, planned.rows)
  require if tolerance is some(most) { planned.departure.mm <= most }

  claim planned.keeps_to(job, layout, tolerance)

  if tolerance is some(most) {
    (ticks, more) =
      (planned.departure.mm.units * job.swatch.stitches, most.units * job.swatch.stitches)
    prove every row in 1..planned.rows + 2 {
      departures.is_within(
        job,
        layout,
        row,
        steps.stitches_in_row(planned.cast_on, knitted, row),
        more,
      )
    } by {
      departures.is_within_more(
        job,
        layout,
        row,
        steps.stitches_in_row(planned.cast_on, knitted, row),
        ticks,
        more,
      )
    }
  }
}
