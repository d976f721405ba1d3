// Measures the unmarked lines in spans, sideways from a cast-off's first or last count.
part of departures

// `is_within` measures each part between its bottom and its top. This measures all the rest of it:
// what's lower from the count that it begins with, and what's higher from the one that it ends
// with.
spec fn spanned_lines_are_within(job: Job, layout: Layout, row: Int, ticks: Int) -> Bool {
  row_height = job.swatch.washed_height_mm.units
  (bottom, top) = ((row - 1) * row_height, row * row_height)
  every part in layout.parts {
    lines_are_near(job, part, part.first, bottom, min(top, part.bottom), ticks)
      and lines_are_near(job, part, part.last, max(bottom, part.top), top, ticks)
  }
}

// Whether a part's lines are within that many ticks of a point's count, between two heights.
spec fn lines_are_near(
  job: Job,
  part: Part,
  point: Int,
  bottom: Int,
  top: Int,
  ticks: Int,
) -> Bool {
  if not (0 <= part.first <= point <= part.last < job.outline.size) { return false }
  width = job.exact_width(job.repeats_at(job.outline[point]))
  window = Window { bottom, top, narrowest: width - ticks, widest: width + ticks }
  every next in part.first + 1..part.last + 1 {
    window.holds_line_or_step(job.swatch, job.outline[next - 1], job.outline[next])
  }
}

// Heights that a span takes from a part, and the point whose count the part has there.
data Overlap { bottom: Int, top: Int, point: Int }

// No stretch has the heights in a span, so the unmarked lines there are measured one by one.
fn of_spanned_lines(job: Job, layout: Layout) -> Departure? {
  proved require can_measure_lines(job, layout)
  claim never panics
  claim every hundredths: Int {
    if is_at_most(result, hundredths) { covers_lines(job, layout, layout.parts.size, hundredths) }
  }

  claim if result is some(found) { found.is_reached_by_lines(job, layout) }

  top = (layout.rows + 1) * job.swatch.row_ticks()
  var furthest: Departure? = none
  for done, part in layout.parts {
    invariant every hundredths: Int {
      if is_at_most(furthest, hundredths) { covers_lines(job, layout, done, hundredths) }
    }

    below = Overlap { bottom: 0, top: part.bottom, point: part.first }
    above = Overlap { bottom: part.top, top, point: part.last }
    furthest = further(furthest, of_overlap(job, layout, part, below))
    furthest = further(furthest, of_overlap(job, layout, part, above))
  }

  furthest
}

fn of_overlap(job: Job, layout: Layout, part: Part, overlap: Overlap) -> Departure? {
  proved require can_measure_lines(job, layout) and overlap.is_of(job, layout, part)
  claim never panics
  claim every hundredths: Int {
    if is_at_most(result, hundredths) { overlap.is_covered(job, part, part.last, hundredths) }
  }

  claim if result is some(found) { found.is_reached_by_lines(job, layout) }

  var furthest: Departure? = none
  for next in part.first + 1..part.last + 1 {
    // No line so far is further off than this.
    invariant every hundredths: Int {
      if is_at_most(furthest, hundredths) { overlap.is_covered(job, part, next - 1, hundredths) }
    }

    of_next = of_line(job, layout, next, overlap)
    proof line_reaches_it(job, layout, part, overlap, next, of_next)
    furthest = further(furthest, of_next)
  }

  furthest
}

// Measures what an overlap has of the line that ends at `outline[next]`. It's straight, so it's
// furthest off just above the lowest of those heights, or just below the highest.
fn of_line(job: Job, layout: Layout, next: Int, overlap: Overlap) -> Departure? {
  proved require can_measure_lines(job, layout) and 1 <= next < job.outline.size
  proved require overlap.is_in_piece(job, layout)
  claim never panics
  claim every hundredths: Int {
    if is_at_most(result, hundredths) { overlap.covers_line(job, next, hundredths) }
  }

  claim if result is some(found) { found.is_reached_on_line(job, layout, overlap, next) }

  (from, to) = (job.outline[next - 1], job.outline[next])
  (low, high) = (job.swatch.height_ticks(from.height_mm), job.swatch.height_ticks(to.height_mm))
  (start, end) = (max(low, overlap.bottom), min(high, overlap.top))
  if start > end or (start == end and low != high) { return none }
  (above_start, below_end) = if low == high {
    (to.widths(job.swatch), from.widths(job.swatch))
  } else {
    (widths_at(job.outline, job.swatch, next, start), widths_at(job.outline, job.swatch, next, end))
  }

  repeats = job.repeats_at(job.outline[overlap.point])
  row_height = job.swatch.row_ticks()
  (first_row, last_row) = (start / row_height + 1, end.ceil_div(row_height))
  proof ends_are_enough(job, overlap, next, above_start, below_end)
  proof ends_are_in_rows(job, overlap, next, above_start, below_end, first_row, last_row)
  var furthest: Departure? = none
  if start < overlap.top {
    furthest = beside_row(job, layout, first_row, above_start, repeats)
  }

  if end > overlap.bottom {
    furthest = further(furthest, beside_row(job, layout, last_row, below_end, repeats))
  }

  furthest
}

// It's named like a stretch, by all the rows from one permitted row to the next.
fn beside_row(job: Job, layout: Layout, row: Int, widths: Widths, repeats: Int) -> Departure {
  proved require can_measure_lines(job, layout) and 1 <= row <= layout.rows + 1
  claim result.names(layout.rows, row)
  claim every hundredths: Int {
    covers(job, widths, repeats, hundredths * job.swatch.stitches)
      == (result.mm.units <= hundredths)
  }

  at = layout.permitted_rows.partition_point(permitted_row => permitted_row < row)
  (from_row, to_row) = stretch_rows(layout.permitted_rows, layout.rows, at)
  sideways(job, widths, repeats, from_row, to_row)
}
