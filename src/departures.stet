// Measures how far the knitting gets from the outline. There are three measures, each in a file of
// its own, and `largest` combines them:
// - A *stretch* of rows outside the spans is measured sideways.
// - A *cast-off's step* is measured up or down, from its marks.
// - A *spanned line*, which is an unmarked line in a span, is measured sideways from a count.
part departures/stretches, departures/cast_off_steps, departures/spanned_lines
part proofs/departures
part proofs/departures/stretches, proofs/departures/cast_off_steps, proofs/departures/spanned_lines

import json { Json }
import ./bounds { Window, is_level_with, point_height, point_width }
import ./cast_offs { CastOff, Marks }
import ./edges { Fitted }
import ./fit
import ./instructions { Step }
import ./job { Job }
import ./layouts { Layout }
import ./outline { Part, Point, Stretch, Widths, rows_below, stretch_rows, top_row, widths_at }
import ./pattern
import ./steps {
  counts_around_row, each_part_is_knitted, has_counts, knits_fits, knits_part, stitches_in_row,
  stretch_has_rows,
}
import ./swatch { Millimetres, Swatch }

// The furthest that the washed edge lies to either side of the outline, or that a cast-off's step
// lies above or below its marks, and the first rows in which it does.
pub data Departure is Json { mm: Millimetres, from_row: Int, to_row: Int }

// Whether no row is further from the outline than this says, and a row that it names would be if it
// said a hundredth less. The final count is checked as one more row, and is named as the last.
pub spec fn Departure.is_true_of(
  self,
  job: Job,
  layout: Layout,
  cast_on: Int,
  steps: [Step],
  rows: Int,
) -> Bool {
  stays_within(job, layout, cast_on, steps, 1, rows + 1, @mm.units)
    and not @is_overstated(job, layout, cast_on, steps, rows)
}

spec fn Departure.is_overstated(
  self,
  job: Job,
  layout: Layout,
  cast_on: Int,
  steps: [Step],
  rows: Int,
) -> Bool {
  last_named = if @to_row == rows { rows + 1 } else { @to_row }
  stays_within(job, layout, cast_on, steps, @from_row, last_named, @mm.units - 1)
}

// Whether all three measures are within that many hundredths of a millimetre, in each row from
// `first` to `last`.
pub spec fn stays_within(
  job: Job,
  layout: Layout,
  cast_on: Int,
  steps: [Step],
  first: Int,
  last: Int,
  hundredths: Int,
) -> Bool {
  every row in first..last + 1 { row_is_within(job, layout, cast_on, steps, row, hundredths) }
}

spec fn row_is_within(
  job: Job,
  layout: Layout,
  cast_on: Int,
  steps: [Step],
  row: Int,
  hundredths: Int,
) -> Bool {
  (before, after) = (stitches_in_row(cast_on, steps, row), stitches_in_row(cast_on, steps, row + 1))
  is_within(job, layout, row, before, hundredths * job.swatch.stitches)
    and step_is_within(job, layout, row, before, after, hundredths * job.swatch.rows)
    and spanned_lines_are_within(job, layout, row, hundredths * job.swatch.stitches)
}

pub fn largest(job: Job, layout: Layout, fits: [Fitted], repeats: [Int]) -> Departure {
  proved require can_be_measured(job, layout, fits, repeats)
  claim never panics
  claim covers_piece(job, layout, fits, repeats, result.mm.units)
  claim result.is_reached(job, layout, fits, repeats)

  stretch = of_stretches(job, fits)
  step = of_cast_off_steps(job, layout, repeats)
  line = of_spanned_lines(job, layout)
  further(further(stretch, step), line) else panic("the final count is above every span")
}

// Of two that are equal, it's the one whose rows are lower. Every measure ends its rows at the
// first permitted one, so two that start alike are the same, and the order of combining doesn't
// matter.
fn further(one: Departure?, other: Departure?) -> Departure? {
  first = one else return other
  second = other else return first
  if second.mm > first.mm or (second.mm == first.mm and second.from_row < first.from_row) {
    second
  } else {
    first
  }
}

// How far a count is to the side of some widths, in the stretch that has these rows.
fn sideways(job: Job, widths: Widths, repeats: Int, from_row: Int, to_row: Int) -> Departure {
  claim result.from_row == from_row and result.to_row == to_row
  claim every hundredths: Int {
    covers(job, widths, repeats, hundredths * job.swatch.stitches)
      == (result.mm.units <= hundredths)
  }

  Departure {
    mm: job.swatch.width_in_mm(widths.departure(job.width_of(repeats))),
    from_row,
    to_row,
  }
}
