// Measures how far each cast-off's step lies above or below its marks.
part of departures

// Whether the marked lines of each cast-off that has repeats on a row are within that many ticks of
// its top, across the widths between the stitches before and after it.
spec fn step_is_within(
  job: Job,
  layout: Layout,
  row: Int,
  before: Int,
  after: Int,
  ticks: Int,
) -> Bool {
  every cast_off in layout.cast_offs {
    every at in 0..layout.permitted_rows.size {
      if layout.permitted_rows[at] == row and cast_off.share_of(at) != 0 {
        has_marks(window_of_step(job, row, before, after, ticks), job, cast_off.marks)
      }
    }
  }
}

spec fn window_of_step(job: Job, row: Int, before: Int, after: Int, ticks: Int) -> Window {
  (height, stitch_width) =
    (row * job.swatch.washed_height_mm.units, job.swatch.washed_width_mm.units)
  Window {
    bottom: height - ticks,
    top: height + ticks,
    narrowest: after * stitch_width,
    widest: before * stitch_width,
  }
}

spec fn has_marks(window: Window, job: Job, marks: Marks) -> Bool {
  has_lines(window, job, marks.first, marks.last)
}

spec fn has_lines(window: Window, job: Job, first: Int, last: Int) -> Bool {
  0 <= first and last < job.outline.size and every next in first + 1..last + 1 {
    window.has_heights_of(job.swatch, job.outline[next - 1], job.outline[next])
  }
}

fn of_cast_off_steps(job: Job, layout: Layout, repeats: [Int]) -> Departure? {
  proved require can_measure_steps(job, layout, repeats)
  claim never panics
  claim every hundredths: Int {
    if is_at_most(result, hundredths) { covers_steps(job, layout, repeats, hundredths) }
  }

  claim if result is some(found) { found.is_reached_by_steps(job, layout, repeats) }

  var furthest: Departure? = none
  for cast_off in layout.cast_offs {
    furthest = further(furthest, of_cast_off(job, layout.permitted_rows, cast_off, repeats))
  }

  furthest
}

fn of_cast_off(job: Job, permitted_rows: [Int], cast_off: CastOff, repeats: [Int]) -> Departure? {
  proved require can_measure_cast_off(job, permitted_rows, cast_off, repeats)
  claim never panics
  claim every hundredths: Int {
    if is_at_most(result, hundredths) {
      every at in cast_off.start..cast_off.end {
        covers_step(job, permitted_rows, cast_off, repeats, at, hundredths)
      }
    }
  }

  claim if result is some(found) {
    found.is_reached_by_cast_off(job, permitted_rows, cast_off, repeats)
  }

  var furthest: Departure? = none
  for at in cast_off.start..cast_off.end {
    // No step so far is further off than this.
    invariant every hundredths: Int {
      if is_at_most(furthest, hundredths) {
        every below in cast_off.start..at {
          covers_step(job, permitted_rows, cast_off, repeats, below, hundredths)
        }
      }
    }

    furthest = further(furthest, of_step(job, permitted_rows, cast_off, repeats, at))
  }

  furthest
}

fn of_step(
  job: Job,
  permitted_rows: [Int],
  cast_off: CastOff,
  repeats: [Int],
  at: Int,
) -> Departure? {
  proved require can_measure_cast_off(job, permitted_rows, cast_off, repeats)
  proved require cast_off.start <= at < cast_off.end
  claim never panics
  claim every hundredths: Int {
    if is_at_most(result, hundredths) {
      covers_step(job, permitted_rows, cast_off, repeats, at, hundredths)
    }
  }

  claim if result is some(found) {
    found.from_row == permitted_rows[at] == found.to_row
      and not covers_step(job, permitted_rows, cast_off, repeats, at, found.mm.units - 1)
  }

  if cast_off.removes(at) == 0 { return none }
  row = permitted_rows[at]
  removed = Widths { narrowest: job.width_of(repeats[at + 1]), widest: job.width_of(repeats[at]) }
  ticks = distance_to_marks(job, cast_off.marks, removed, row * job.swatch.row_ticks())
  proof distance_decides(job, permitted_rows, cast_off, repeats, at, removed, ticks)
  Departure { mm: job.swatch.height_in_mm(try ticks), from_row: row, to_row: row }
}

// The most ticks by which marked lines lie above or below a height, across some widths. Returns
// none if they have none of those widths.
fn distance_to_marks(job: Job, marks: Marks, widths: Widths, height: Int) -> Int? {
  proved require marks.are_of(job) and 0 <= height <= max_height_ticks
  claim never panics
  claim is_distance_to(job, marks.first, marks.last, widths, height, result)
  claim if result is some(ticks) { 0 <= ticks <= max_height_ticks }

  var furthest: Int? = none
  for next in marks.first + 1..marks.last + 1 {
    // This is the answer for the lines that are done.
    invariant is_distance_to(job, marks.first, next - 1, widths, height, furthest)

    (from, to) = (job.outline[next - 1], job.outline[next])
    narrowest = max(widths.narrowest, job.swatch.width_ticks(to.width_mm))
    widest = min(widths.widest, job.swatch.width_ticks(from.width_mm))
    if narrowest > widest { continue }
    inner = distance_at(job.swatch, from, to, narrowest, height)
    outer = distance_at(job.swatch, from, to, widest, height)
    distance = max(inner, outer)
    proof further_end_decides(job, next, widths, height, inner, outer)
    proof one_more_line(job, marks.first, next, widths, height, furthest, distance)
    furthest = max(furthest else distance, distance)
  }

  furthest
}

// It rounds up, so that a departure is never understated.
fn distance_at(swatch: Swatch, from: Point, to: Point, width: Int, height: Int) -> Int {
  proved require from.width_mm > to.width_mm and from.height_mm <= to.height_mm
  proved require 0 <= height <= max_height_ticks
  proved require point_width(swatch, to) <= width <= point_width(swatch, from)
  claim never panics
  claim 0 <= result <= max_height_ticks
  claim is_distance_at(swatch, from, to, width, height, result)

  (bottom, widest) = (swatch.height_ticks(from.height_mm), swatch.width_ticks(from.width_mm))
  line_width = widest - swatch.width_ticks(to.width_mm)
  rise = (swatch.height_ticks(to.height_mm) - bottom) * (widest - width)
  (low, high) = (rise.floor_div(line_width), rise.ceil_div(line_width))
  proof rounding_loses_nothing(swatch, from, to, width, height, low, high)
  max(bottom + high - height, height - bottom - low)
}
