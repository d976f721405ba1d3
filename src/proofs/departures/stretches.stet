// Why a departure that's measured on stretches is true of their rows.
part of departures

pub spec fn covers(job: Job, widths: Widths, repeats: Int, ticks: Int) -> Bool {
  width = job.exact_width(repeats)
  max(width - widths.narrowest, widths.widest - width) <= ticks
}

spec fn covers_part(job: Job, stretches: [Stretch], repeats: [Int], hundredths: Int) -> Bool {
  stretches.size <= repeats.size and every i in 0..stretches.size {
    covers(job, stretches[i].widths, repeats[i], hundredths * job.swatch.stitches)
  }
}

spec fn Departure.is_reached_in_part(self, job: Job, stretches: [Stretch], repeats: [Int]) -> Bool {
  stretches.size <= repeats.size and any i in 0..stretches.size {
    stretches[i].from_row == @from_row
      and stretches[i].to_row == @to_row
      and not covers(job, stretches[i].widths, repeats[i], (@mm.units - 1) * job.swatch.stitches)
  }
}

spec fn can_measure_stretches(job: Job, fits: [Fitted]) -> Bool {
  every fitted in fits {
    fitted.stretches.size <= fitted.repeats.size
      and fit.fit_the_bed(job, fitted.stretches)
      and every count in fitted.repeats { job.can_hold(count) }
  }
}

spec fn covers_stretches(job: Job, fits: [Fitted], hundredths: Int) -> Bool {
  every fitted in fits {
    covers_part(job, fitted.stretches, fitted.repeats, hundredths)
  }
}

spec fn Departure.is_reached_by_stretches(self, job: Job, fits: [Fitted]) -> Bool {
  any fitted in fits { @is_reached_in_part(job, fitted.stretches, fitted.repeats) }
}

// A stretch is within some distance of the outline just when all of its rows are.
pub proof fn widths_stand_for_rows(
  job: Job,
  part: Part,
  widths: Widths,
  below: Int,
  top: Int,
  repeats: Int,
  ticks: Int,
) {
  spec tight = widths.window(job.swatch, part, below, top)

  require below < top and tight.bottom < tight.top and tight.just_holds(job.swatch, job.outline)

  spec stitches = job.pattern.edge_stitches + repeats * job.pattern.repeat
  claim covers(job, widths, repeats, ticks)
    == every row in below + 1..top + 1 { is_near(job, part, row, stitches, ticks) }

  if covers(job, widths, repeats, ticks) {
    prove every row in below + 1..top + 1 { is_near(job, part, row, stitches, ticks) } by {
      around = window_around(job, part, row - 1, row, stitches, ticks)
      bounds.lower_and_wider(tight, around, job.swatch, job.outline)
    }
  } else if every row in below + 1..top + 1 { is_near(job, part, row, stitches, ticks) } {
    rows_make_a_window(job, part, below, top, stitches, ticks)
    around = window_around(job, part, below, top, stitches, ticks)
    bounds.none_is_narrower(tight, around, job.swatch, job.outline)
  }
}

pub proof fn stretch_stands_for_rows(
  job: Job,
  layout: Layout,
  part: Part,
  fitted: Fitted,
  i: Int,
  repeats: Int,
  ticks: Int,
) {
  require layout.has_rows_of(job) and layout.can_have(job, part)
  require fitted.is_closest(job, layout, part) and 0 <= i < fitted.stretches.size

  spec below = rows_below(layout.permitted_rows, part.start + i)
  spec top = top_row(layout.permitted_rows, layout.rows, part.start + i)
  spec stitches = job.pattern.edge_stitches + repeats * job.pattern.repeat
  claim covers(job, fitted.stretches[i].widths, repeats, ticks)
    == every row in below + 1..top + 1 { is_near(job, part, row, stitches, ticks) }

  widths_stand_for_rows(job, part, fitted.stretches[i].widths, below, top, repeats, ticks)
}

proof fn rows_make_a_window(job: Job, part: Part, below: Int, top: Int, stitches: Int, ticks: Int) {
  require below < top
    and every row in below + 1..top + 1 { is_near(job, part, row, stitches, ticks) }
  decreases top - below

  spec window = window_around(job, part, below, top, stitches, ticks)
  claim window.bottom >= window.top or window.holds(job.swatch, job.outline)

  if below + 1 < top {
    rows_make_a_window(job, part, below, top - 1, stitches, ticks)
  }
}

pub spec fn stretch_of_row(permitted_rows: [Int], row: Int) -> Int {
  claim 0 <= result <= permitted_rows.size
  claim result == 0 or permitted_rows[result - 1] < row
  claim result == permitted_rows.size or row <= permitted_rows[result]

  permitted_rows.find_where(permitted_row => row <= permitted_row) else permitted_rows.size
}

// A row that isn't in one of a part's stretches has none of its heights.
pub proof fn other_rows_are_near(
  job: Job,
  layout: Layout,
  part: Part,
  row: Int,
  stitches: Int,
  ticks: Int,
) {
  require part.has_its_rows(job.swatch, layout.permitted_rows, layout.rows)

  spec at = stretch_of_row(layout.permitted_rows, row)
  claim (part.bottom < part.top and part.start <= at <= part.end)
    or is_near(job, part, row, stitches, ticks)
}

pub proof fn is_near_more(job: Job, part: Part, row: Int, stitches: Int, ticks: Int, more: Int) {
  require is_near(job, part, row, stitches, ticks) and ticks <= more
  claim is_near(job, part, row, stitches, more)

  window = window_around(job, part, row - 1, row, stitches, ticks)
  if window.bottom < window.top {
    wider = window_around(job, part, row - 1, row, stitches, more)
    bounds.lower_and_wider(window, wider, job.swatch, job.outline)
  }
}

proof fn is_within_more(job: Job, layout: Layout, row: Int, stitches: Int, ticks: Int, more: Int) {
  require is_within(job, layout, row, stitches, ticks) and ticks <= more
  claim is_within(job, layout, row, stitches, more)

  prove every part in layout.parts { is_near(job, part, row, stitches, more) } by {
    is_near_more(job, part, row, stitches, ticks, more)
  }
}

proof fn stretches_cover_row(
  job: Job,
  layout: Layout,
  fits: [Fitted],
  repeats: [Int],
  cast_on: Int,
  steps: [Step],
  row: Int,
  hundredths: Int,
) {
  require knits_fits(job, layout, fits, repeats, cast_on, steps) and 1 <= row <= layout.rows + 1
  require covers_stretches(job, fits, hundredths)

  spec stitches = stitches_in_row(cast_on, steps, row)
  spec ticks = hundredths * job.swatch.stitches
  claim is_within(job, layout, row, stitches, ticks)

  prove every i in 0..fits.size { is_near(job, layout.parts[i], row, stitches, ticks) } by {
    each_part_is_knitted(job, layout, fits, repeats, cast_on, steps, i)
    row_is_near(job, layout, layout.parts[i], fits[i], cast_on, steps, row, hundredths)
  }
}

proof fn row_is_near(
  job: Job,
  layout: Layout,
  part: Part,
  fitted: Fitted,
  cast_on: Int,
  steps: [Step],
  row: Int,
  hundredths: Int,
) {
  require knits_part(job, layout, part, fitted, cast_on, steps) and 1 <= row <= layout.rows + 1
  require covers_part(job, fitted.stretches, fitted.repeats, hundredths)

  spec ticks = hundredths * job.swatch.stitches
  claim is_near(job, part, row, stitches_in_row(cast_on, steps, row), ticks)

  other_rows_are_near(job, layout, part, row, stitches_in_row(cast_on, steps, row), ticks)
  i = stretch_of_row(layout.permitted_rows, row) - part.start
  if 0 <= i < fitted.stretches.size {
    stretch_stands_for_rows(job, layout, part, fitted, i, fitted.repeats[i], ticks)
  }
}

proof fn stretch_reaches_it(
  job: Job,
  layout: Layout,
  at: Int,
  fitted: Fitted,
  cast_on: Int,
  steps: [Step],
  departure: Departure,
) {
  require 0 <= at < layout.parts.size
    and knits_part(job, layout, layout.parts[at], fitted, cast_on, steps)
  require departure.is_reached_in_part(job, fitted.stretches, fitted.repeats)
  claim not departure.is_overstated(job, layout, cast_on, steps, layout.rows)

  (part, ticks) = (layout.parts[at], (departure.mm.units - 1) * job.swatch.stitches)
  if departure.is_overstated(job, layout, cast_on, steps, layout.rows) {
    prove every i, stretch in fitted.stretches {
      if stretch.from_row == departure.from_row and stretch.to_row == departure.to_row {
        covers(job, stretch.widths, fitted.repeats[i], ticks)
      }
    } by {
      stretch_has_rows(job, layout, part.start + i)
      below = rows_below(layout.permitted_rows, part.start + i)
      prove every row in below + 1
          ..top_row(layout.permitted_rows, layout.rows, part.start + i) + 1 {
        is_near(job, part, row, stitches_in_row(cast_on, steps, row), ticks)
      }

      stretch_stands_for_rows(job, layout, part, fitted, i, fitted.repeats[i], ticks)
    }
  }
}
