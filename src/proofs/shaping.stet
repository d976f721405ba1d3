// Why a plan whose departure is within a tolerance has no row that's outside it.
part of shaping

proof fn departure_bounds_every_row(job: Job, layout: Layout, planned: Plan, tolerance: Length?) {
  spec knitted = expanded(planned.instructions)

  require planned.departure.is_true_of(job, layout, planned.cast_on, knitted, planned.rows)
  require if tolerance is some(most) { planned.departure.mm <= most }

  claim planned.keeps_to(job, layout, tolerance)

  if tolerance is some(most) {
    departures.stays_within_more(
      job,
      layout,
      planned.cast_on,
      knitted,
      planned.rows + 1,
      planned.departure.mm.units,
      most.units,
    )
  }
}
