// Measures how far the knitting gets from the outline.
part proofs/departures

import json { Json }
import ./bounds { Window }
import ./cast_offs { CastOff }
import ./edges { Fitted }
import ./fit
import ./instructions { Step }
import ./job { Job }
import ./layouts { Layout }
import ./outline { Part, Point, Span, Stretch, are_stretches_of, rows_below, top_row }
import ./steps { has_counts, stitches_in_row }
import ./swatch { Millimetres, Swatch }

// The furthest that the washed edge lies to either side of the outline, or that a cast-off's step
// lies above or below its marks, and the first rows in which it does.
pub data Departure is Json { mm: Millimetres, from_row: Int, to_row: Int }

// Whether no row is further from the outline than this says, and a row that it names would be if it
// said a hundredth less. The final count is checked as one more row, and is named as the last.
pub spec fn Departure.is_true_of(
  self,
  job: Job,
  layout: Layout,
  cast_on: Int,
  steps: [Step],
  rows: Int,
) -> Bool {
  last_named = if @to_row == rows { rows + 1 } else { @to_row }
  stays_within(job, layout, cast_on, steps, 1, rows + 1, @mm.units)
    and not stays_within(job, layout, cast_on, steps, @from_row, last_named, @mm.units - 1)
}

// Whether each row from `first` to `last` is within that many hundredths of a millimetre of the
// outline.
pub spec fn stays_within(
  job: Job,
  layout: Layout,
  cast_on: Int,
  steps: [Step],
  first: Int,
  last: Int,
  hundredths: Int,
) -> Bool {
  every row in first..last + 1 {
    is_within(
      job,
      layout,
      row,
      stitches_in_row(cast_on, steps, row),
      hundredths * job.swatch.stitches,
    )
  }
}

// Whether a row of that many stitches is within that many ticks of the outline, at every height
// from its bottom to its top that isn't in a cast-off's span.
pub spec fn is_within(job: Job, layout: Layout, row: Int, stitches: Int, ticks: Int) -> Bool {
  every part in layout.parts { is_near(job, part, row, stitches, ticks) }
}

pub spec fn is_near(job: Job, part: Part, row: Int, stitches: Int, ticks: Int) -> Bool {
  window = window_around(job, part, row - 1, row, stitches, ticks)
  window.bottom >= window.top or window.holds(job.swatch, job.outline)
}

// The widths that are near a straight edge of that many stitches, from above one row up to another.
spec fn window_around(
  job: Job,
  part: Part,
  below: Int,
  top: Int,
  stitches: Int,
  ticks: Int,
) -> Window {
  width = stitches * job.swatch.washed_width_mm.units
  part.window(job.swatch, below, top, width - ticks, width + ticks)
}

pub fn largest(job: Job, layout: Layout, fits: [Fitted], repeats: [Int]) -> Departure {
  var furthest = sideways(job, fits[0].stretches, fits[0].repeats)
  for at, cast_off in layout.cast_offs {
    furthest = further(furthest, of_cast_off(job, layout.shaping_rows, cast_off, repeats))
    furthest = further(furthest, sideways(job, fits[at + 1].stretches, fits[at + 1].repeats))
  }

  furthest else panic("the final count is above every span")
}

fn further(lower: Departure?, higher: Departure?) -> Departure? {
  first = lower else return higher
  if higher is some(second) and second.mm > first.mm { second } else { first }
}

fn sideways(job: Job, stretches: [Stretch], repeats: [Int]) -> Departure? {
  proved require stretches.size <= repeats.size and fit.fit_the_bed(job, stretches)
  proved require every count in repeats { job.can_hold(count) }
  claim never panics
  claim if result is some(found) {
    covers_all(job, stretches, repeats, found.mm.units)
      and found.is_reached(job, stretches, repeats)
  } else {
    stretches.is_empty()
  }

  departures = List.filled_by(stretches.size, i => {
    Stretch { from_row, to_row, span, .. } = stretches[i]
    Departure {
      mm: job.swatch.width_in_mm(span.departure(job.width_of(repeats[i]))),
      from_row,
      to_row,
    }
  })

  departures.max_by(departure => departure.mm)
}

fn of_cast_off(job: Job, shaping_rows: [Int], cast_off: CastOff, repeats: [Int]) -> Departure? {
  points = job.outline[cast_off.marks.first..cast_off.marks.last + 1]
  var furthest: Departure? = none
  for at in cast_off.start..cast_off.end {
    if cast_off.removes(at) == 0 { continue }
    row = shaping_rows[at]
    removed = Span { narrowest: job.width_of(repeats[at + 1]), widest: job.width_of(repeats[at]) }
    if distance_to_lines(job.swatch, points, removed, row * job.swatch.row_ticks()) is some(ticks) {
      furthest = further(furthest, Departure {
        mm: job.swatch.height_in_mm(ticks),
        from_row: row,
        to_row: row,
      })
    }
  }

  furthest
}

// The most ticks by which narrowing lines lie above or below a height, across some widths. Returns
// none if they have none of those widths.
fn distance_to_lines(swatch: Swatch, points: [Point], widths: Span, height: Int) -> Int? {
  var furthest: Int? = none
  for next in 1..points.size {
    (from, to) = (points[next - 1], points[next])
    narrowest = max(widths.narrowest, swatch.width_ticks(to.width_mm))
    widest = min(widths.widest, swatch.width_ticks(from.width_mm))
    if narrowest > widest { continue }
    distance = max(
      distance_at(swatch, from, to, narrowest, height),
      distance_at(swatch, from, to, widest, height),
    )
    furthest = max(furthest else distance, distance)
  }

  furthest
}

// It rounds up, so that a departure is never understated.
fn distance_at(swatch: Swatch, from: Point, to: Point, width: Int, height: Int) -> Int {
  (bottom, widest) = (swatch.height_ticks(from.height_mm), swatch.width_ticks(from.width_mm))
  line_width = widest - swatch.width_ticks(to.width_mm)
  rise = (swatch.height_ticks(to.height_mm) - bottom) * (widest - width)
  max(bottom + rise.ceil_div(line_width) - height, height - bottom - rise.floor_div(line_width))
}
