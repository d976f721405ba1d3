// Why a departure that's measured on stretches is true of every row that the steps knit.
part of departures

pub spec fn covers(job: Job, span: Span, repeats: Int, ticks: Int) -> Bool {
  width = job.exact_width(repeats)
  max(width - span.narrowest, span.widest - width) <= ticks
}

pub spec fn covers_all(job: Job, stretches: [Stretch], repeats: [Int], hundredths: Int) -> Bool {
  stretches.size <= repeats.size and every i in 0..stretches.size {
    covers(job, stretches[i].span, repeats[i], hundredths * job.swatch.stitches)
  }
}

// A stretch is within some distance of the outline just when all of its rows are.
pub proof fn span_stands_for_rows(
  job: Job,
  part: Part,
  span: Span,
  below: Int,
  top: Int,
  repeats: Int,
  ticks: Int,
) {
  require below < top
    and span.window(job.swatch, part, below, top).just_holds(job.swatch, job.outline)

  spec stitches = job.pattern.edge_stitches + repeats * job.pattern.repeat
  claim covers(job, span, repeats, ticks)
    == every row in below + 1..top + 1 { is_near(job, part, row, stitches, ticks) }

  tight = span.window(job.swatch, part, below, top)
  if covers(job, span, repeats, ticks) {
    prove every row in below + 1..top + 1 { is_near(job, part, row, stitches, ticks) } by {
      around = window_around(job, part, row - 1, row, stitches, ticks)
      bounds.lower_and_wider(tight, around, job.swatch, job.outline)
    }
  } else if every row in below + 1..top + 1 { is_near(job, part, row, stitches, ticks) } {
    rows_make_a_window(job, part, below, top, stitches, ticks)
    around = window_around(job, part, below, top, stitches, ticks)
    bounds.none_is_narrower(tight, around, job.swatch, job.outline)
  }
}

proof fn rows_stay_within(
  job: Job,
  layout: Layout,
  part: Part,
  shaping_rows: [Int],
  rows: Int,
  stretches: [Stretch],
  repeats: [Int],
  cast_on: Int,
  steps: [Step],
  hundredths: Int,
) {
  require are_stretches_of(job.outline, job.swatch, shaping_rows, rows, part, stretches)
  require has_counts(job, shaping_rows, part.start, repeats, rows, cast_on, steps)
  require covers_all(job, stretches, repeats, hundredths)
  claim stays_within(job, layout, cast_on, steps, 1, rows + 1, hundredths)

  ticks = hundredths * job.swatch.stitches
  prove every row in 1..rows + 2 {
    is_near(job, part, row, stitches_in_row(cast_on, steps, row), ticks)
  } by {
    i = stretch_of_row(shaping_rows, row)
    (below, top) = (rows_below(shaping_rows, i), top_row(shaping_rows, rows, i))
    span_stands_for_rows(job, part, stretches[i].span, below, top, repeats[i], ticks)
  }
}

pub spec fn stretch_of_row(shaping_rows: [Int], row: Int) -> Int {
  claim 0 <= result <= shaping_rows.size
  claim result == 0 or shaping_rows[result - 1] < row
  claim result == shaping_rows.size or row <= shaping_rows[result]

  shaping_rows.find_where(shaping_row => row <= shaping_row) else shaping_rows.size
}

pub spec fn Departure.is_reached(self, job: Job, stretches: [Stretch], repeats: [Int]) -> Bool {
  stretches.size <= repeats.size and any i in 0..stretches.size {
    stretches[i].from_row == @from_row
      and stretches[i].to_row == @to_row
      and not covers(job, stretches[i].span, repeats[i], (@mm.units - 1) * job.swatch.stitches)
  }
}

pub proof fn is_true(
  job: Job,
  layout: Layout,
  part: Part,
  shaping_rows: [Int],
  rows: Int,
  stretches: [Stretch],
  repeats: [Int],
  cast_on: Int,
  steps: [Step],
  departure: Departure,
) {
  require rows >= 1 and every row in shaping_rows { 1 <= row <= rows }
  require every i in 1..shaping_rows.size { shaping_rows[i - 1] < shaping_rows[i] }
  require are_stretches_of(job.outline, job.swatch, shaping_rows, rows, part, stretches)
  require has_counts(job, shaping_rows, part.start, repeats, rows, cast_on, steps)
  require covers_all(job, stretches, repeats, departure.mm.units)
    and departure.is_reached(job, stretches, repeats)
  claim departure.is_true_of(job, layout, cast_on, steps, rows)

  rows_stay_within(
    job, layout, part, shaping_rows, rows, stretches, repeats, cast_on, steps, departure.mm.units,
  )
  less = departure.mm.units - 1
  prove every i in 0..stretches.size {
    if stays_within(
      job,
      layout,
      cast_on,
      steps,
      rows_below(shaping_rows, i) + 1,
      top_row(shaping_rows, rows, i),
      less,
    ) {
      covers(job, stretches[i].span, repeats[i], less * job.swatch.stitches)
    }
  } by {
    (below, top) = (rows_below(shaping_rows, i), top_row(shaping_rows, rows, i))
    span_stands_for_rows(
      job,
      part,
      stretches[i].span,
      below,
      top,
      repeats[i],
      less * job.swatch.stitches,
    )
  }
}

proof fn rows_make_a_window(job: Job, part: Part, below: Int, top: Int, stitches: Int, ticks: Int) {
  require below < top
    and every row in below + 1..top + 1 { is_near(job, part, row, stitches, ticks) }
  decreases top - below
  claim window_around(job, part, below, top, stitches, ticks).holds(job.swatch, job.outline)

  if below + 1 < top {
    rows_make_a_window(job, part, below, top - 1, stitches, ticks)
  }
}

pub proof fn is_near_more(job: Job, part: Part, row: Int, stitches: Int, ticks: Int, more: Int) {
  require is_near(job, part, row, stitches, ticks) and ticks <= more
  claim is_near(job, part, row, stitches, more)

  bounds.lower_and_wider(
    window_around(job, part, row - 1, row, stitches, ticks),
    window_around(job, part, row - 1, row, stitches, more),
    job.swatch,
    job.outline,
  )
}

pub proof fn is_within_more(
  job: Job,
  layout: Layout,
  row: Int,
  stitches: Int,
  ticks: Int,
  more: Int,
) {
  require is_within(job, layout, row, stitches, ticks) and ticks <= more
  claim every part in layout.parts { is_near(job, part, row, stitches, more) } by {
    is_near_more(job, part, row, stitches, ticks, more)
  }
}
