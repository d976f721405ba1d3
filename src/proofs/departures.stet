// Why the largest of the three measures is true of every row that the steps knit.
part of departures

spec fn is_at_most(departure: Departure?, hundredths: Int) -> Bool {
  if departure is some(found) { found.mm.units <= hundredths } else { true }
}

pub spec fn can_be_measured(job: Job, layout: Layout, fits: [Fitted], repeats: [Int]) -> Bool {
  fits.size == layout.cast_offs.size + 1
    and not fits[layout.cast_offs.size].stretches.is_empty()
    and every cast_off in layout.cast_offs {
      can_measure_steps(job, layout.permitted_rows, cast_off, repeats)
    }
    and every fitted in fits {
      fitted.stretches.size <= fitted.repeats.size
        and fit.fit_the_bed(job, fitted.stretches)
        and every count in fitted.repeats { job.can_hold(count) }
    }
}

pub proof fn fits_can_be_measured(job: Job, layout: Layout, fits: [Fitted], repeats: [Int]) {
  require layout.is_sound(job)
    and edges.are_fits_of(job, layout, fits)
    and edges.are_counts_of(job, layout, repeats)
  claim can_be_measured(job, layout, fits, repeats) and can_measure_spans(job, layout)
}

// Whether that many hundredths cover the first `done` cast-offs, and the parts beside them.
pub spec fn covers_up_to(
  job: Job,
  layout: Layout,
  fits: [Fitted],
  repeats: [Int],
  done: Int,
  hundredths: Int,
) -> Bool {
  done <= layout.cast_offs.size < fits.size
    and every i in 0..done + 1 {
      covers_all(job, fits[i].stretches, fits[i].repeats, hundredths)
    }
    and every i in 0..done {
      every at in layout.cast_offs[i].start..layout.cast_offs[i].end {
        covers_step(job, layout.permitted_rows, layout.cast_offs[i], repeats, at, hundredths)
      }
    }
}

pub spec fn Departure.is_reached_anywhere(
  self,
  job: Job,
  layout: Layout,
  fits: [Fitted],
  repeats: [Int],
) -> Bool {
  any fitted in fits { @is_reached(job, fitted.stretches, fitted.repeats) }
    or any cast_off in layout.cast_offs {
      @is_reached_by(job, layout.permitted_rows, cast_off, repeats)
    }
}

pub proof fn is_true(
  job: Job,
  layout: Layout,
  fits: [Fitted],
  repeats: [Int],
  cast_on: Int,
  steps: [Step],
  departure: Departure,
) {
  require knits_fits(job, layout, fits, repeats, cast_on, steps)
  require covers_up_to(job, layout, fits, repeats, layout.cast_offs.size, departure.mm.units)
  require covers_spans(job, layout, layout.parts.size, departure.mm.units)
  require departure.is_reached_anywhere(job, layout, fits, repeats)
    or departure.is_reached_in_spans(job, layout)
  claim departure.is_true_of(job, layout, cast_on, steps, layout.rows)

  rows_stay_within(job, layout, fits, repeats, cast_on, steps, departure.mm.units)
  if fits.find_where(fitted => departure.is_reached(job, fitted.stretches, fitted.repeats))
      is some(i) {
    each_part_is_knitted(job, layout, fits, repeats, cast_on, steps, i)
    stretch_reaches_it(job, layout, i, fits[i], cast_on, steps, departure)
  } else if layout.cast_offs.find_where(
    cast_off => departure.is_reached_by(job, layout.permitted_rows, cast_off, repeats)
  ) is some(i) {
    step_reaches_it(job, layout, i, repeats, cast_on, steps, departure)
  }
}

proof fn rows_stay_within(
  job: Job,
  layout: Layout,
  fits: [Fitted],
  repeats: [Int],
  cast_on: Int,
  steps: [Step],
  hundredths: Int,
) {
  require knits_fits(job, layout, fits, repeats, cast_on, steps)
  require covers_up_to(job, layout, fits, repeats, layout.cast_offs.size, hundredths)
  require covers_spans(job, layout, layout.parts.size, hundredths)
  claim stays_within(job, layout, cast_on, steps, 1, layout.rows + 1, hundredths)

  prove every row in 1..layout.rows + 2 {
    spanned_lines_are_within(job, layout, row, hundredths * job.swatch.stitches)
  } by {
    spans_cover_row(job, layout, row, hundredths)
  }

  prove every row in 1..layout.rows + 2 {
    every i in 0..fits.size {
      is_near(
        job,
        layout.parts[i],
        row,
        stitches_in_row(cast_on, steps, row),
        hundredths * job.swatch.stitches,
      )
    }
  } by {
    each_part_is_knitted(job, layout, fits, repeats, cast_on, steps, i)
    row_is_near(job, layout, layout.parts[i], fits[i], cast_on, steps, row, hundredths)
  }

  prove every i in 0..layout.cast_offs.size {
    every at, row in layout.permitted_rows {
      (before, after) =
        (stitches_in_row(cast_on, steps, row), stitches_in_row(cast_on, steps, row + 1))
      window = window_of_step(job, row, before, after, hundredths * job.swatch.rows)
      layout.cast_offs[i].share_of(at) == 0 or has_marks(window, job, layout.cast_offs[i].marks)
    }
  } by {
    counts_around_row(job, layout, repeats, cast_on, steps, at)
    prove covers_step(job, layout.permitted_rows, layout.cast_offs[i], repeats, at, hundredths)
  }
}

pub proof fn stays_within_more(
  job: Job,
  layout: Layout,
  cast_on: Int,
  steps: [Step],
  last: Int,
  hundredths: Int,
  more: Int,
) {
  require stays_within(job, layout, cast_on, steps, 1, last, hundredths) and hundredths <= more
  claim stays_within(job, layout, cast_on, steps, 1, last, more)

  Swatch { stitches, rows, .. } = job.swatch
  prove every row in 1..last + 1 {
    every part in layout.parts {
      is_near(job, part, row, stitches_in_row(cast_on, steps, row), more * stitches)
    }
  } by {
    is_near_more(
      job,
      part,
      row,
      stitches_in_row(cast_on, steps, row),
      hundredths * stitches,
      more * stitches,
    )
  }

  prove every row in 1..last + 1 {
    spanned_lines_are_within(job, layout, row, more * stitches)
  } by {
    spanned_lines_are_within_more(job, layout, row, hundredths * stitches, more * stitches)
  }

  prove every row in 1..last + 1 {
    step_is_within(
      job,
      layout,
      row,
      stitches_in_row(cast_on, steps, row),
      stitches_in_row(cast_on, steps, row + 1),
      more * rows,
    )
  } by {
    (before, after) =
      (stitches_in_row(cast_on, steps, row), stitches_in_row(cast_on, steps, row + 1))
    window = window_of_step(job, row, before, after, hundredths * rows)
    taller = window_of_step(job, row, before, after, more * rows)
    prove every cast_off in layout.cast_offs {
      if has_marks(window, job, cast_off.marks) { has_marks(taller, job, cast_off.marks) }
    } by {
      taller_window_has_lines(window, taller, job, cast_off.marks.first, cast_off.marks.last)
    }
  }
}
