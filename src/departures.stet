// Measures how far the knitting gets from the outline.
import json { Json }
import ./bounds { Window }
import ./instructions { Step }
import ./job { Job }
import ./outline { Span, Stretch, are_stretches_of, rows_below, top_row }
import ./steps { has_counts, stitches_in_row }
import ./swatch { Millimetres }

// The furthest that the washed edge lies to either side of the outline, and the first stretch of
// rows in which it does.
pub data Departure is Json { mm: Millimetres, from_row: Int, to_row: Int }

// Whether each row from `first` to `last` is within that many hundredths of a millimetre of the
// outline, at every height from the row's bottom to its top.
pub spec fn stays_within(
  job: Job,
  cast_on: Int,
  steps: [Step],
  first: Int,
  last: Int,
  hundredths: Int,
) -> Bool {
  every row in first..last + 1 {
    window_around(job, row - 1, row, stitches_in_row(cast_on, steps, row), hundredths)
      .holds(job.swatch, job.outline)
  }
}

// The widths that are near a straight edge of that many stitches, from above one row up to another.
spec fn window_around(job: Job, below: Int, top: Int, stitches: Int, hundredths: Int) -> Window {
  width = stitches * job.swatch.washed_width_mm.units
  Window {
    bottom: below * job.swatch.washed_height_mm.units,
    top: top * job.swatch.washed_height_mm.units,
    narrowest: width - hundredths * job.swatch.stitches,
    widest: width + hundredths * job.swatch.stitches,
  }
}

pub fn largest(job: Job, stretches: [Stretch], repeats: [Int]) -> Departure {
  require repeats.size == stretches.size
  claim covers_all(job, stretches, repeats, result.mm.units)

  departures = List.filled_by(stretches.size, i => {
    Stretch { from_row, to_row, span, .. } = stretches[i]
    Departure {
      mm: job.swatch.width_in_mm(span.departure(job.width_of(repeats[i]))),
      from_row,
      to_row,
    }
  })

  departures.max_by(departure => departure.mm) else panic("a piece has at least one stretch")
}

// ## From stretches to rows

spec fn covers(job: Job, span: Span, repeats: Int, hundredths: Int) -> Bool {
  width =
    (job.pattern.edge_stitches + repeats * job.pattern.repeat) * job.swatch.washed_width_mm.units
  max(width - span.narrowest, span.widest - width) <= hundredths * job.swatch.stitches
}

pub spec fn covers_all(job: Job, stretches: [Stretch], repeats: [Int], hundredths: Int) -> Bool {
  repeats.size == stretches.size
    and every i in 0..stretches.size { covers(job, stretches[i].span, repeats[i], hundredths) }
}

pub proof fn rows_stay_within(
  job: Job,
  shaping_rows: [Int],
  rows: Int,
  stretches: [Stretch],
  repeats: [Int],
  cast_on: Int,
  steps: [Step],
  hundredths: Int,
) {
  require are_stretches_of(job.outline, job.swatch, shaping_rows, rows, stretches)
  require has_counts(job, shaping_rows, repeats, rows, cast_on, steps)
  require covers_all(job, stretches, repeats, hundredths)
  claim stays_within(job, cast_on, steps, 1, rows + 1, hundredths)

  prove every row in 1..rows + 2 {
    window_around(job, row - 1, row, stitches_in_row(cast_on, steps, row), hundredths)
      .holds(job.swatch, job.outline)
  } by {
    i = stretch_of_row(shaping_rows, row)
    (below, top) = (rows_below(shaping_rows, i), top_row(shaping_rows, rows, i))
    stitches = job.pattern.edge_stitches + repeats[i] * job.pattern.repeat
    prove below < row <= top
    prove stitches_in_row(cast_on, steps, row) == stitches
    prove covers(job, stretches[i].span, repeats[i], hundredths)
    bounds.lower_and_wider(
      stretches[i].span.window(job.swatch, below, top),
      window_around(job, row - 1, row, stitches, hundredths),
      job.swatch,
      job.outline,
    )
  }
}

spec fn stretch_of_row(shaping_rows: [Int], row: Int) -> Int {
  claim 0 <= result <= shaping_rows.size
  claim result == 0 or shaping_rows[result - 1] < row
  claim result == shaping_rows.size or row <= shaping_rows[result]

  shaping_rows.find_where(shaping_row => row <= shaping_row) else shaping_rows.size
}
