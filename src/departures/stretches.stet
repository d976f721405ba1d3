// Measures each stretch of rows outside the spans, sideways.
part of departures

// Whether a row of that many stitches is within that many ticks of the outline, at every height
// from its bottom to its top that isn't in a cast-off's span.
pub spec fn is_within(job: Job, layout: Layout, row: Int, stitches: Int, ticks: Int) -> Bool {
  every part in layout.parts { is_near(job, part, row, stitches, ticks) }
}

pub spec fn is_near(job: Job, part: Part, row: Int, stitches: Int, ticks: Int) -> Bool {
  window = window_around(job, part, row - 1, row, stitches, ticks)
  window.bottom >= window.top or window.holds(job.swatch, job.outline)
}

// The widths that are near a straight edge of that many stitches, from above one row up to another.
spec fn window_around(
  job: Job,
  part: Part,
  below: Int,
  top: Int,
  stitches: Int,
  ticks: Int,
) -> Window {
  width = stitches * job.swatch.washed_width_mm.units
  part.window(job.swatch, below, top, width - ticks, width + ticks)
}

fn of_stretches(job: Job, fits: [Fitted]) -> Departure? {
  proved require can_measure_stretches(job, fits)
  claim never panics
  claim every hundredths: Int {
    if is_at_most(result, hundredths) { covers_stretches(job, fits, hundredths) }
  }

  claim if result is some(found) {
    found.is_reached_by_stretches(job, fits)
  } else {
    every fitted in fits { fitted.stretches.is_empty() }
  }

  var furthest: Departure? = none
  for fitted in fits {
    furthest = further(furthest, of_part(job, fitted.stretches, fitted.repeats))
  }

  furthest
}

fn of_part(job: Job, stretches: [Stretch], repeats: [Int]) -> Departure? {
  proved require stretches.size <= repeats.size and fit.fit_the_bed(job, stretches)
  proved require every count in repeats { job.can_hold(count) }
  claim never panics
  claim every hundredths: Int {
    if is_at_most(result, hundredths) { covers_part(job, stretches, repeats, hundredths) }
  }

  claim if result is some(found) {
    found.is_reached_in_part(job, stretches, repeats)
  } else {
    stretches.is_empty()
  }

  departures = List.filled_by(stretches.size, i => {
    Stretch { from_row, to_row, widths, .. } = stretches[i]
    sideways(job, widths, repeats[i], from_row, to_row)
  })

  departures.max_by(departure => departure.mm)
}
