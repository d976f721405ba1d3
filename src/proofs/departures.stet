// Why the largest of the three measures is true of every row that the steps knit.
part of departures

spec fn is_at_most(departure: Departure?, hundredths: Int) -> Bool {
  if departure is some(found) { found.mm.units <= hundredths } else { true }
}

pub spec fn can_be_measured(job: Job, layout: Layout, fits: [Fitted], repeats: [Int]) -> Bool {
  can_measure_stretches(job, fits)
    and can_measure_steps(job, layout, repeats)
    and can_measure_lines(job, layout)
    and any fitted in fits { not fitted.stretches.is_empty() }
}

pub spec fn covers_piece(
  job: Job,
  layout: Layout,
  fits: [Fitted],
  repeats: [Int],
  hundredths: Int,
) -> Bool {
  covers_stretches(job, fits, hundredths)
    and covers_steps(job, layout, repeats, hundredths)
    and covers_lines(job, layout, layout.parts.size, hundredths)
}

pub spec fn Departure.is_reached(
  self,
  job: Job,
  layout: Layout,
  fits: [Fitted],
  repeats: [Int],
) -> Bool {
  @is_reached_by_stretches(job, fits)
    or @is_reached_by_steps(job, layout, repeats)
    or @is_reached_by_lines(job, layout)
}

pub proof fn fits_can_be_measured(job: Job, layout: Layout, fits: [Fitted], repeats: [Int]) {
  require layout.is_sound(job)
    and edges.are_fits_of(job, layout, fits)
    and edges.are_counts_of(job, layout, repeats)
  claim can_be_measured(job, layout, fits, repeats)

  // The final count is above every span.
  prove not fits[layout.cast_offs.size].stretches.is_empty()
}

pub proof fn is_true(
  job: Job,
  layout: Layout,
  fits: [Fitted],
  repeats: [Int],
  cast_on: Int,
  steps: [Step],
  departure: Departure,
) {
  require knits_fits(job, layout, fits, repeats, cast_on, steps)
  require covers_piece(job, layout, fits, repeats, departure.mm.units)
  require departure.is_reached(job, layout, fits, repeats)
  claim departure.is_true_of(job, layout, cast_on, steps, layout.rows)

  rows_stay_within(job, layout, fits, repeats, cast_on, steps, departure.mm.units)
  if fits.find_where(fitted => departure.is_reached_in_part(job, fitted.stretches, fitted.repeats))
      is some(i) {
    each_part_is_knitted(job, layout, fits, repeats, cast_on, steps, i)
    stretch_reaches_it(job, layout, i, fits[i], cast_on, steps, departure)
  } else if layout.cast_offs.find_where(
    cast_off => departure.is_reached_by_cast_off(job, layout.permitted_rows, cast_off, repeats)
  ) is some(i) {
    step_reaches_it(job, layout, i, repeats, cast_on, steps, departure)
  }
}

proof fn rows_stay_within(
  job: Job,
  layout: Layout,
  fits: [Fitted],
  repeats: [Int],
  cast_on: Int,
  steps: [Step],
  hundredths: Int,
) {
  require knits_fits(job, layout, fits, repeats, cast_on, steps)
  require covers_piece(job, layout, fits, repeats, hundredths)
  claim stays_within(job, layout, cast_on, steps, 1, layout.rows + 1, hundredths)

  prove every row in 1..layout.rows + 2 {
    row_is_within(job, layout, cast_on, steps, row, hundredths)
  } by {
    stretches_cover_row(job, layout, fits, repeats, cast_on, steps, row, hundredths)
    steps_cover_row(job, layout, fits, repeats, cast_on, steps, row, hundredths)
    lines_cover_row(job, layout, row, hundredths)
  }
}

pub proof fn stays_within_more(
  job: Job,
  layout: Layout,
  cast_on: Int,
  steps: [Step],
  last: Int,
  hundredths: Int,
  more: Int,
) {
  require stays_within(job, layout, cast_on, steps, 1, last, hundredths) and hundredths <= more
  claim stays_within(job, layout, cast_on, steps, 1, last, more)

  Swatch { stitches, rows, .. } = job.swatch
  prove every row in 1..last + 1 { row_is_within(job, layout, cast_on, steps, row, more) } by {
    (before, after) =
      (stitches_in_row(cast_on, steps, row), stitches_in_row(cast_on, steps, row + 1))
    is_within_more(job, layout, row, before, hundredths * stitches, more * stitches)
    step_is_within_more(job, layout, row, before, after, hundredths * rows, more * rows)
    spanned_lines_are_within_more(job, layout, row, hundredths * stitches, more * stitches)
  }
}
