// Measures how far the knitting gets from the outline.
part proofs/departures

import json { Json }
import ./bounds { Window, is_level_with, point_height, point_width }
import ./cast_offs { CastOff, Marks }
import ./edges { Fitted }
import ./fit
import ./instructions { Step }
import ./job { Job }
import ./layouts { Layout }
import ./outline { Part, Point, Stretch, Widths, rows_below, top_row, widths_at }
import ./pattern
import ./steps {
  counts_around_row, each_part_is_knitted, has_counts, knits_fits, knits_part, stitches_in_row,
  stretch_has_rows,
}
import ./swatch { Millimetres, Swatch }

// The furthest that the washed edge lies to either side of the outline, or that a cast-off's step
// lies above or below its marks, and the first rows in which it does.
pub data Departure is Json { mm: Millimetres, from_row: Int, to_row: Int }

// Whether no row is further from the outline than this says, and a row that it names would be if it
// said a hundredth less. The final count is checked as one more row, and is named as the last.
pub spec fn Departure.is_true_of(
  self,
  job: Job,
  layout: Layout,
  cast_on: Int,
  steps: [Step],
  rows: Int,
) -> Bool {
  stays_within(job, layout, cast_on, steps, 1, rows + 1, @mm.units)
    and not @is_overstated(job, layout, cast_on, steps, rows)
}

spec fn Departure.is_overstated(
  self,
  job: Job,
  layout: Layout,
  cast_on: Int,
  steps: [Step],
  rows: Int,
) -> Bool {
  last_named = if @to_row == rows { rows + 1 } else { @to_row }
  stays_within(job, layout, cast_on, steps, @from_row, last_named, @mm.units - 1)
}

// Whether each row from `first` to `last` is within that many hundredths of a millimetre of the
// outline, each unmarked line in a span there is within that many of its count, and each cast-off
// step on those rows is within that many of its marks.
pub spec fn stays_within(
  job: Job,
  layout: Layout,
  cast_on: Int,
  steps: [Step],
  first: Int,
  last: Int,
  hundredths: Int,
) -> Bool {
  every row in first..last + 1 {
    (before, after) =
      (stitches_in_row(cast_on, steps, row), stitches_in_row(cast_on, steps, row + 1))
    is_within(job, layout, row, before, hundredths * job.swatch.stitches)
      and spanned_lines_are_within(job, layout, row, hundredths * job.swatch.stitches)
      and step_is_within(job, layout, row, before, after, hundredths * job.swatch.rows)
  }
}

// `is_within` measures each part between its bottom and its top. This measures all the rest of it:
// what's lower from the count that it begins with, and what's higher from the one that it ends
// with.
spec fn spanned_lines_are_within(job: Job, layout: Layout, row: Int, ticks: Int) -> Bool {
  row_height = job.swatch.washed_height_mm.units
  (bottom, top) = ((row - 1) * row_height, row * row_height)
  every part in layout.parts {
    lines_are_near(job, part, part.first, bottom, min(top, part.bottom), ticks)
      and lines_are_near(job, part, part.last, max(bottom, part.top), top, ticks)
  }
}

// Whether a part's lines are within that many ticks of a point's count, between two heights.
spec fn lines_are_near(
  job: Job,
  part: Part,
  point: Int,
  bottom: Int,
  top: Int,
  ticks: Int,
) -> Bool {
  if not (0 <= part.first <= point <= part.last < job.outline.size) { return false }
  width = job.exact_width(job.repeats_at(job.outline[point]))
  window = Window { bottom, top, narrowest: width - ticks, widest: width + ticks }
  every next in part.first + 1..part.last + 1 {
    window.holds_line_or_step(job.swatch, job.outline[next - 1], job.outline[next])
  }
}

// Whether the marked lines of each cast-off that has repeats on a row are within that many ticks of
// its top, across the widths between the stitches before and after it.
spec fn step_is_within(
  job: Job,
  layout: Layout,
  row: Int,
  before: Int,
  after: Int,
  ticks: Int,
) -> Bool {
  every cast_off in layout.cast_offs {
    every at in 0..layout.permitted_rows.size {
      if layout.permitted_rows[at] == row and cast_off.share_of(at) != 0 {
        has_marks(window_of_step(job, row, before, after, ticks), job, cast_off.marks)
      }
    }
  }
}

spec fn window_of_step(job: Job, row: Int, before: Int, after: Int, ticks: Int) -> Window {
  (height, stitch_width) =
    (row * job.swatch.washed_height_mm.units, job.swatch.washed_width_mm.units)
  Window {
    bottom: height - ticks,
    top: height + ticks,
    narrowest: after * stitch_width,
    widest: before * stitch_width,
  }
}

spec fn has_marks(window: Window, job: Job, marks: Marks) -> Bool {
  has_lines(window, job, marks.first, marks.last)
}

spec fn has_lines(window: Window, job: Job, first: Int, last: Int) -> Bool {
  0 <= first and last < job.outline.size and every next in first + 1..last + 1 {
    window.has_heights_of(job.swatch, job.outline[next - 1], job.outline[next])
  }
}

// Whether a row of that many stitches is within that many ticks of the outline, at every height
// from its bottom to its top that isn't in a cast-off's span.
pub spec fn is_within(job: Job, layout: Layout, row: Int, stitches: Int, ticks: Int) -> Bool {
  every part in layout.parts { is_near(job, part, row, stitches, ticks) }
}

pub spec fn is_near(job: Job, part: Part, row: Int, stitches: Int, ticks: Int) -> Bool {
  window = window_around(job, part, row - 1, row, stitches, ticks)
  window.bottom >= window.top or window.holds(job.swatch, job.outline)
}

// The widths that are near a straight edge of that many stitches, from above one row up to another.
spec fn window_around(
  job: Job,
  part: Part,
  below: Int,
  top: Int,
  stitches: Int,
  ticks: Int,
) -> Window {
  width = stitches * job.swatch.washed_width_mm.units
  part.window(job.swatch, below, top, width - ticks, width + ticks)
}

pub fn largest(job: Job, layout: Layout, fits: [Fitted], repeats: [Int]) -> Departure {
  proved require can_be_measured(job, layout, fits, repeats) and can_measure_spans(job, layout)
  claim never panics
  claim covers_up_to(job, layout, fits, repeats, layout.cast_offs.size, result.mm.units)
  claim covers_spans(job, layout, layout.parts.size, result.mm.units)
  claim result.is_reached_anywhere(job, layout, fits, repeats)
    or result.is_reached_in_spans(job, layout)

  var furthest = sideways(job, fits[0].stretches, fits[0].repeats)
  for at, cast_off in layout.cast_offs {
    invariant every hundredths: Int {
      if is_at_most(furthest, hundredths) {
        covers_up_to(job, layout, fits, repeats, at, hundredths)
      }
    }

    invariant if furthest is some(found) {
      found.is_reached_anywhere(job, layout, fits, repeats)
    } else {
      fits[at].stretches.is_empty()
    }

    furthest = further(furthest, of_cast_off(job, layout.permitted_rows, cast_off, repeats))
    furthest = further(furthest, sideways(job, fits[at + 1].stretches, fits[at + 1].repeats))
  }

  further(furthest, in_spans(job, layout)) else panic("the final count is above every widths")
}

// Of two that are equal, it's the one whose rows are lower.
fn further(one: Departure?, other: Departure?) -> Departure? {
  first = one else return other
  second = other else return first
  if second.mm > first.mm or (second.mm == first.mm and second.from_row < first.from_row) {
    second
  } else {
    first
  }
}

fn sideways(job: Job, stretches: [Stretch], repeats: [Int]) -> Departure? {
  proved require stretches.size <= repeats.size and fit.fit_the_bed(job, stretches)
  proved require every count in repeats { job.can_hold(count) }
  claim never panics
  claim every hundredths: Int {
    if is_at_most(result, hundredths) { covers_all(job, stretches, repeats, hundredths) }
  }

  claim if result is some(found) {
    found.is_reached(job, stretches, repeats)
  } else {
    stretches.is_empty()
  }

  departures = List.filled_by(stretches.size, i => {
    Stretch { from_row, to_row, widths, .. } = stretches[i]
    Departure {
      mm: job.swatch.width_in_mm(widths.departure(job.width_of(repeats[i]))),
      from_row,
      to_row,
    }
  })

  departures.max_by(departure => departure.mm)
}

// Heights that a span takes from a part, and the point whose count the part has there.
data Overlap { bottom: Int, top: Int, point: Int }

// No stretch has the heights in a span, so the unmarked lines there are measured one by one.
fn in_spans(job: Job, layout: Layout) -> Departure? {
  proved require can_measure_spans(job, layout)
  claim never panics
  claim every hundredths: Int {
    if is_at_most(result, hundredths) { covers_spans(job, layout, layout.parts.size, hundredths) }
  }

  claim if result is some(found) { found.is_reached_in_spans(job, layout) }

  top = (layout.rows + 1) * job.swatch.row_ticks()
  var furthest: Departure? = none
  for done, part in layout.parts {
    invariant every hundredths: Int {
      if is_at_most(furthest, hundredths) { covers_spans(job, layout, done, hundredths) }
    }

    below = Overlap { bottom: 0, top: part.bottom, point: part.first }
    above = Overlap { bottom: part.top, top, point: part.last }
    furthest = further(furthest, of_lines(job, layout, part, below))
    furthest = further(furthest, of_lines(job, layout, part, above))
  }

  furthest
}

fn of_lines(job: Job, layout: Layout, part: Part, overlap: Overlap) -> Departure? {
  proved require can_measure_spans(job, layout) and overlap.is_of(job, layout, part)
  claim never panics
  claim every hundredths: Int {
    if is_at_most(result, hundredths) { overlap.is_covered(job, part, part.last, hundredths) }
  }

  claim if result is some(found) { found.is_reached_in_spans(job, layout) }

  var furthest: Departure? = none
  for next in part.first + 1..part.last + 1 {
    // No line so far is further off than this.
    invariant every hundredths: Int {
      if is_at_most(furthest, hundredths) { overlap.is_covered(job, part, next - 1, hundredths) }
    }

    of_next = of_line(job, layout, next, overlap)
    proof line_reaches_it(job, layout, part, overlap, next, of_next)
    furthest = further(furthest, of_next)
  }

  furthest
}

// Measures what an overlap has of the line that ends at `outline[next]`. It's straight, so it's
// furthest off just above the lowest of those heights, or just below the highest.
fn of_line(job: Job, layout: Layout, next: Int, overlap: Overlap) -> Departure? {
  proved require can_measure_spans(job, layout) and 1 <= next < job.outline.size
  proved require overlap.is_in_piece(job, layout)
  claim never panics
  claim every hundredths: Int {
    if is_at_most(result, hundredths) { overlap.covers_line(job, next, hundredths) }
  }

  claim if result is some(found) { found.is_reached_on_line(job, layout, overlap, next) }

  (from, to) = (job.outline[next - 1], job.outline[next])
  (low, high) = (job.swatch.height_ticks(from.height_mm), job.swatch.height_ticks(to.height_mm))
  (start, end) = (max(low, overlap.bottom), min(high, overlap.top))
  if start > end or (start == end and low != high) { return none }
  (above_start, below_end) = if low == high {
    (to.widths(job.swatch), from.widths(job.swatch))
  } else {
    (widths_at(job.outline, job.swatch, next, start), widths_at(job.outline, job.swatch, next, end))
  }

  repeats = job.repeats_at(job.outline[overlap.point])
  row_height = job.swatch.row_ticks()
  (first_row, last_row) = (start / row_height + 1, end.ceil_div(row_height))
  proof ends_are_enough(job, overlap, next, above_start, below_end)
  proof ends_are_in_rows(job, overlap, next, above_start, below_end, first_row, last_row)
  var furthest: Departure? = none
  if start < overlap.top {
    furthest = beside_row(job, layout, first_row, above_start, repeats)
  }

  if end > overlap.bottom {
    furthest = further(furthest, beside_row(job, layout, last_row, below_end, repeats))
  }

  furthest
}

// A sideways departure is named by all the rows from one permitted row to the next.
fn beside_row(job: Job, layout: Layout, row: Int, widths: Widths, repeats: Int) -> Departure {
  proved require can_measure_spans(job, layout) and 1 <= row <= layout.rows + 1
  claim result.names(layout.rows, row)
  claim every hundredths: Int {
    covers(job, widths, repeats, hundredths * job.swatch.stitches)
      == (result.mm.units <= hundredths)
  }

  Layout { permitted_rows, rows, .. } = layout
  at = permitted_rows.partition_point(permitted_row => permitted_row < row)
  Departure {
    mm: job.swatch.width_in_mm(widths.departure(job.width_of(repeats))),
    from_row: min((permitted_rows.get(at - 1) else 0) + 1, rows),
    to_row: permitted_rows.get(at) else rows,
  }
}

fn of_cast_off(job: Job, permitted_rows: [Int], cast_off: CastOff, repeats: [Int]) -> Departure? {
  proved require can_measure_steps(job, permitted_rows, cast_off, repeats)
  claim never panics
  claim every hundredths: Int {
    if is_at_most(result, hundredths) {
      every at in cast_off.start..cast_off.end {
        covers_step(job, permitted_rows, cast_off, repeats, at, hundredths)
      }
    }
  }

  claim if result is some(found) { found.is_reached_by(job, permitted_rows, cast_off, repeats) }

  var furthest: Departure? = none
  for at in cast_off.start..cast_off.end {
    // No step so far is further off than this.
    invariant every hundredths: Int {
      if is_at_most(furthest, hundredths) {
        every below in cast_off.start..at {
          covers_step(job, permitted_rows, cast_off, repeats, below, hundredths)
        }
      }
    }

    furthest = further(furthest, of_step(job, permitted_rows, cast_off, repeats, at))
  }

  furthest
}

fn of_step(
  job: Job,
  permitted_rows: [Int],
  cast_off: CastOff,
  repeats: [Int],
  at: Int,
) -> Departure? {
  proved require can_measure_steps(job, permitted_rows, cast_off, repeats)
  proved require cast_off.start <= at < cast_off.end
  claim never panics
  claim every hundredths: Int {
    if is_at_most(result, hundredths) {
      covers_step(job, permitted_rows, cast_off, repeats, at, hundredths)
    }
  }

  claim if result is some(found) {
    found.from_row == permitted_rows[at] == found.to_row
      and not covers_step(job, permitted_rows, cast_off, repeats, at, found.mm.units - 1)
  }

  if cast_off.removes(at) == 0 { return none }
  row = permitted_rows[at]
  removed = Widths { narrowest: job.width_of(repeats[at + 1]), widest: job.width_of(repeats[at]) }
  ticks = distance_to_marks(job, cast_off.marks, removed, row * job.swatch.row_ticks())
  proof distance_decides(job, permitted_rows, cast_off, repeats, at, removed, ticks)
  Departure { mm: job.swatch.height_in_mm(try ticks), from_row: row, to_row: row }
}

// The most ticks by which marked lines lie above or below a height, across some widths. Returns
// none if they have none of those widths.
fn distance_to_marks(job: Job, marks: Marks, widths: Widths, height: Int) -> Int? {
  proved require marks.are_of(job) and 0 <= height <= max_height_ticks
  claim never panics
  claim is_distance_to(job, marks.first, marks.last, widths, height, result)
  claim if result is some(ticks) { 0 <= ticks <= max_height_ticks }

  var furthest: Int? = none
  for next in marks.first + 1..marks.last + 1 {
    // This is the answer for the lines that are done.
    invariant is_distance_to(job, marks.first, next - 1, widths, height, furthest)

    (from, to) = (job.outline[next - 1], job.outline[next])
    narrowest = max(widths.narrowest, job.swatch.width_ticks(to.width_mm))
    widest = min(widths.widest, job.swatch.width_ticks(from.width_mm))
    if narrowest > widest { continue }
    inner = distance_at(job.swatch, from, to, narrowest, height)
    outer = distance_at(job.swatch, from, to, widest, height)
    distance = max(inner, outer)
    proof further_end_decides(job, next, widths, height, inner, outer)
    proof one_more_line(job, marks.first, next, widths, height, furthest, distance)
    furthest = max(furthest else distance, distance)
  }

  furthest
}

// It rounds up, so that a departure is never understated.
fn distance_at(swatch: Swatch, from: Point, to: Point, width: Int, height: Int) -> Int {
  proved require from.width_mm > to.width_mm and from.height_mm <= to.height_mm
  proved require 0 <= height <= max_height_ticks
  proved require point_width(swatch, to) <= width <= point_width(swatch, from)
  claim never panics
  claim 0 <= result <= max_height_ticks
  claim is_distance_at(swatch, from, to, width, height, result)

  (bottom, widest) = (swatch.height_ticks(from.height_mm), swatch.width_ticks(from.width_mm))
  line_width = widest - swatch.width_ticks(to.width_mm)
  rise = (swatch.height_ticks(to.height_mm) - bottom) * (widest - width)
  (low, high) = (rise.floor_div(line_width), rise.ceil_div(line_width))
  proof rounding_loses_nothing(swatch, from, to, width, height, low, high)
  max(bottom + high - height, height - bottom - low)
}
