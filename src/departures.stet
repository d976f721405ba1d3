// Measures how far the knitting gets from the outline.
part proofs/departures

import json { Json }
import ./bounds { Window }
import ./edges { Fitted }
import ./fit
import ./instructions { Step }
import ./job { Job }
import ./layouts { Layout }
import ./outline { Part, Span, Stretch, are_stretches_of, rows_below, top_row }
import ./steps { has_counts, stitches_in_row }
import ./swatch { Millimetres }

// The furthest that the washed edge lies to either side of the outline, and the first stretch of
// rows in which it does.
pub data Departure is Json { mm: Millimetres, from_row: Int, to_row: Int }

// Whether no row is further from the outline than this says, and a row that it names would be if it
// said a hundredth less. The final count is checked as one more row, and is named as the last.
pub spec fn Departure.is_true_of(
  self,
  job: Job,
  layout: Layout,
  cast_on: Int,
  steps: [Step],
  rows: Int,
) -> Bool {
  last_named = if @to_row == rows { rows + 1 } else { @to_row }
  stays_within(job, layout, cast_on, steps, 1, rows + 1, @mm.units)
    and not stays_within(job, layout, cast_on, steps, @from_row, last_named, @mm.units - 1)
}

// Whether each row from `first` to `last` is within that many hundredths of a millimetre of the
// outline.
pub spec fn stays_within(
  job: Job,
  layout: Layout,
  cast_on: Int,
  steps: [Step],
  first: Int,
  last: Int,
  hundredths: Int,
) -> Bool {
  every row in first..last + 1 {
    is_within(
      job,
      layout,
      row,
      stitches_in_row(cast_on, steps, row),
      hundredths * job.swatch.stitches,
    )
  }
}

// Whether a row of that many stitches is within that many ticks of the outline, at every height
// from its bottom to its top that isn't in a cast-off's span.
pub spec fn is_within(job: Job, layout: Layout, row: Int, stitches: Int, ticks: Int) -> Bool {
  every part in layout.parts { is_near(job, part, row, stitches, ticks) }
}

pub spec fn is_near(job: Job, part: Part, row: Int, stitches: Int, ticks: Int) -> Bool {
  window = window_around(job, part, row - 1, row, stitches, ticks)
  window.bottom >= window.top or window.holds(job.swatch, job.outline)
}

// The widths that are near a straight edge of that many stitches, from above one row up to another.
spec fn window_around(
  job: Job,
  part: Part,
  below: Int,
  top: Int,
  stitches: Int,
  ticks: Int,
) -> Window {
  width = stitches * job.swatch.washed_width_mm.units
  part.window(job.swatch, below, top, width - ticks, width + ticks)
}

pub fn largest(job: Job, fits: [Fitted]) -> Departure {
  var furthest: Departure? = none
  for fitted in fits {
    furthest = further(furthest, sideways(job, fitted.stretches, fitted.repeats))
  }

  furthest else panic("the final count is above every span")
}

fn further(lower: Departure?, higher: Departure?) -> Departure? {
  first = lower else return higher
  if higher is some(second) and second.mm > first.mm { second } else { first }
}

fn sideways(job: Job, stretches: [Stretch], repeats: [Int]) -> Departure? {
  proved require stretches.size <= repeats.size and fit.fit_the_bed(job, stretches)
  proved require every count in repeats { job.can_hold(count) }
  claim never panics
  claim if result is some(found) {
    covers_all(job, stretches, repeats, found.mm.units)
      and found.is_reached(job, stretches, repeats)
  } else {
    stretches.is_empty()
  }

  departures = List.filled_by(stretches.size, i => {
    Stretch { from_row, to_row, span, .. } = stretches[i]
    Departure {
      mm: job.swatch.width_in_mm(span.departure(job.width_of(repeats[i]))),
      from_row,
      to_row,
    }
  })

  departures.max_by(departure => departure.mm)
}
