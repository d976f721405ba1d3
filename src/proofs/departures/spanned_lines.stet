// Why a spanned line is furthest from its count at one of its ends.
part of departures

spec fn can_measure_lines(job: Job, layout: Layout) -> Bool {
  pattern.are_rising_rows(layout.permitted_rows)
    and every row in layout.permitted_rows { row <= layout.rows }
    and every point in job.outline { job.can_hold(job.repeats_at(point)) }
    and every part in layout.parts {
      0 <= part.first <= part.last < job.outline.size
        and 0 <= part.top
        and part.bottom <= (layout.rows + 1) * job.swatch.washed_height_mm.units
    }
}

spec fn Overlap.is_in_piece(self, job: Job, layout: Layout) -> Bool {
  0 <= @point < job.outline.size
    and 0 <= @bottom
    and @top <= (layout.rows + 1) * job.swatch.washed_height_mm.units
}

spec fn Overlap.is_of(self, job: Job, layout: Layout, part: Part) -> Bool {
  layout.parts.has(part)
    and @is_in_piece(job, layout)
    and ((@point == part.first and @top == part.bottom)
      or (@point == part.last and @bottom == part.top))
}

// Whether the line that ends at `outline[next]` is within that many ticks of a point's count,
// between two heights.
spec fn line_is_near(job: Job, next: Int, point: Int, bottom: Int, top: Int, ticks: Int) -> Bool {
  if not (0 <= point < job.outline.size and 1 <= next < job.outline.size) { return false }
  width = job.exact_width(job.repeats_at(job.outline[point]))
  window = Window { bottom, top, narrowest: width - ticks, widest: width + ticks }
  window.holds_line_or_step(job.swatch, job.outline[next - 1], job.outline[next])
}

spec fn Overlap.covers_line(self, job: Job, next: Int, hundredths: Int) -> Bool {
  line_is_near(job, next, @point, @bottom, @top, hundredths * job.swatch.stitches)
}

spec fn Overlap.is_covered(self, job: Job, part: Part, last: Int, hundredths: Int) -> Bool {
  every next in part.first + 1..last + 1 { @covers_line(job, next, hundredths) }
}

// Whether that many hundredths cover what the spans take from the first `done` parts.
spec fn covers_lines(job: Job, layout: Layout, done: Int, hundredths: Int) -> Bool {
  top = (layout.rows + 1) * job.swatch.washed_height_mm.units
  ticks = hundredths * job.swatch.stitches
  done <= layout.parts.size and every i in 0..done {
    part = layout.parts[i]
    lines_are_near(job, part, part.first, 0, part.bottom, ticks)
      and lines_are_near(job, part, part.last, part.top, top, ticks)
  }
}

// The final count is one more row, which is named as the last.
spec fn Departure.names(self, rows: Int, row: Int) -> Bool {
  @from_row <= row <= @to_row or (@from_row <= row == rows + 1 and @to_row == rows)
}

spec fn Overlap.row_is_near(self, job: Job, next: Int, row: Int, ticks: Int) -> Bool {
  row_height = job.swatch.washed_height_mm.units
  (bottom, top) = (max((row - 1) * row_height, @bottom), min(row * row_height, @top))
  line_is_near(job, next, @point, bottom, top, ticks)
}

spec fn Departure.is_reached_on_line(
  self,
  job: Job,
  layout: Layout,
  overlap: Overlap,
  next: Int,
) -> Bool {
  any row in 1..layout.rows + 2 {
    @names(layout.rows, row)
      and not overlap.row_is_near(job, next, row, (@mm.units - 1) * job.swatch.stitches)
  }
}

spec fn Departure.is_reached_by_lines(self, job: Job, layout: Layout) -> Bool {
  any row in 1..layout.rows + 2 {
    @names(layout.rows, row)
      and not spanned_lines_are_within(job, layout, row, (@mm.units - 1) * job.swatch.stitches)
  }
}

// The lowest and the highest of a line's heights that are in an overlap.
spec fn Overlap.ends_of(self, job: Job, from: Point, to: Point) -> (Int, Int) {
  (max(point_height(job.swatch, from), @bottom), min(point_height(job.swatch, to), @top))
}

// Whether these are a line's widths just above the lowest of those, and just below the highest.
spec fn Overlap.has_ends(
  self,
  job: Job,
  next: Int,
  above_start: Widths,
  below_end: Widths,
) -> Bool {
  if not (1 <= next < job.outline.size and 0 <= @point < job.outline.size) { return false }
  (from, to) = (job.outline[next - 1], job.outline[next])
  (start, end) = @ends_of(job, from, to)
  if point_height(job.swatch, from) == point_height(job.swatch, to) {
    start == end
      and above_start.narrowest == point_width(job.swatch, to) == above_start.widest
      and below_end.narrowest == point_width(job.swatch, from) == below_end.widest
  } else {
    start < end
      and above_start.is_at(job.outline, job.swatch, next, start)
      and below_end.is_at(job.outline, job.swatch, next, end)
  }
}

// A line is near a count all through an overlap if it is at both ends.
proof fn ends_are_enough(
  job: Job,
  overlap: Overlap,
  next: Int,
  above_start: Widths,
  below_end: Widths,
) {
  require overlap.has_ends(job, next, above_start, below_end)

  spec from = job.outline[next - 1]
  spec to = job.outline[next]
  spec start = overlap.ends_of(job, from, to).0
  spec end = overlap.ends_of(job, from, to).1
  spec repeats = job.repeats_at(job.outline[overlap.point])
  claim every hundredths: Int {
    ticks = hundredths * job.swatch.stitches
    if (start >= overlap.top or covers(job, above_start, repeats, ticks))
        and (end <= overlap.bottom or covers(job, below_end, repeats, ticks)) {
      overlap.covers_line(job, next, hundredths)
    }
  } by {
    (width, most) = (job.exact_width(repeats), hundredths * job.swatch.stitches)
    window = Window {
      bottom: overlap.bottom,
      top: overlap.top,
      narrowest: width - most,
      widest: width + most,
    }

    if start < end
        and covers(job, above_start, repeats, most)
        and covers(job, below_end, repeats, most) {
      bounds.wider_limits(
        job.swatch, from, to, start, above_start.narrowest, above_start.widest, window,
      )

      // The other end is within the window's widths too.
      bounds.wider_limits(job.swatch, from, to, end, below_end.narrowest, below_end.widest, window)
      bounds.ends_are_enough(window, job.swatch, from, to)
    }
  }
}

// So if an end is too far off, the row that has it is too.
proof fn ends_are_in_rows(
  job: Job,
  overlap: Overlap,
  next: Int,
  above_start: Widths,
  below_end: Widths,
  first_row: Int,
  last_row: Int,
) {
  require overlap.has_ends(job, next, above_start, below_end)

  spec from = job.outline[next - 1]
  spec to = job.outline[next]
  spec start = overlap.ends_of(job, from, to).0
  spec end = overlap.ends_of(job, from, to).1
  spec row_height = job.swatch.washed_height_mm.units

  require (first_row - 1) * row_height <= start < first_row * row_height
  require (last_row - 1) * row_height < end <= last_row * row_height

  spec repeats = job.repeats_at(job.outline[overlap.point])
  spec width = job.exact_width(repeats)
  claim every ticks: Int {
    if start < overlap.top and overlap.row_is_near(job, next, first_row, ticks) {
      covers(job, above_start, repeats, ticks)
    }
  } by {
    if start < end {
      widths_are_tightest(job, next, start, above_start, width - ticks, width + ticks)
    }
  }

  claim every ticks: Int {
    if end > overlap.bottom and overlap.row_is_near(job, next, last_row, ticks) {
      covers(job, below_end, repeats, ticks)
    }
  } by {
    if start < end {
      widths_are_tightest(job, next, end, below_end, width - ticks, width + ticks)
    }
  }
}

proof fn widths_are_tightest(
  job: Job,
  next: Int,
  height: Int,
  widths: Widths,
  narrowest: Int,
  widest: Int,
) {
  require 1 <= next < job.outline.size and widths.is_at(job.outline, job.swatch, next, height)

  spec from = job.outline[next - 1]
  spec to = job.outline[next]

  require point_height(job.swatch, from) < point_height(job.swatch, to)
  require bounds.is_between_at(job.swatch, from, to, height, narrowest, widest)

  claim narrowest <= widths.narrowest and widths.widest <= widest
}

proof fn line_reaches_it(
  job: Job,
  layout: Layout,
  part: Part,
  overlap: Overlap,
  next: Int,
  departure: Departure?,
) {
  require overlap.is_of(job, layout, part) and part.first < next <= part.last
  require if departure is some(found) { found.is_reached_on_line(job, layout, overlap, next) }
  claim if departure is some(found) { found.is_reached_by_lines(job, layout) }

  prove every row in 1..layout.rows + 2 {
    every ticks: Int {
      if spanned_lines_are_within(job, layout, row, ticks) {
        overlap.row_is_near(job, next, row, ticks)
      }
    }
  }
}

proof fn lines_cover_row(job: Job, layout: Layout, row: Int, hundredths: Int) {
  require covers_lines(job, layout, layout.parts.size, hundredths) and 1 <= row <= layout.rows + 1
  claim spanned_lines_are_within(job, layout, row, hundredths * job.swatch.stitches)
}

proof fn spanned_lines_are_within_more(job: Job, layout: Layout, row: Int, ticks: Int, more: Int) {
  require spanned_lines_are_within(job, layout, row, ticks) and ticks <= more
  claim spanned_lines_are_within(job, layout, row, more)

  row_height = job.swatch.washed_height_mm.units
  (bottom, top) = ((row - 1) * row_height, row * row_height)
  prove every part in layout.parts {
    lines_are_near(job, part, part.first, bottom, min(top, part.bottom), more)
      and lines_are_near(job, part, part.last, max(bottom, part.top), top, more)
  } by {
    lines_are_near_more(job, part, part.first, bottom, min(top, part.bottom), ticks, more)
    lines_are_near_more(job, part, part.last, max(bottom, part.top), top, ticks, more)
  }
}

proof fn lines_are_near_more(
  job: Job,
  part: Part,
  point: Int,
  bottom: Int,
  top: Int,
  ticks: Int,
  more: Int,
) {
  require lines_are_near(job, part, point, bottom, top, ticks) and ticks <= more
  claim lines_are_near(job, part, point, bottom, top, more)
}
