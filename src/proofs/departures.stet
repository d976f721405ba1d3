// Why a departure that's measured on stretches is true of every row that the steps knit.
part of departures

pub spec fn covers(job: Job, widths: Widths, repeats: Int, ticks: Int) -> Bool {
  width = job.exact_width(repeats)
  max(width - widths.narrowest, widths.widest - width) <= ticks
}

pub spec fn covers_all(job: Job, stretches: [Stretch], repeats: [Int], hundredths: Int) -> Bool {
  stretches.size <= repeats.size and every i in 0..stretches.size {
    covers(job, stretches[i].widths, repeats[i], hundredths * job.swatch.stitches)
  }
}

spec fn Departure.is_reached(self, job: Job, stretches: [Stretch], repeats: [Int]) -> Bool {
  stretches.size <= repeats.size and any i in 0..stretches.size {
    stretches[i].from_row == @from_row
      and stretches[i].to_row == @to_row
      and not covers(job, stretches[i].widths, repeats[i], (@mm.units - 1) * job.swatch.stitches)
  }
}

// A stretch is within some distance of the outline just when all of its rows are.
pub proof fn widths_stand_for_rows(
  job: Job,
  part: Part,
  widths: Widths,
  below: Int,
  top: Int,
  repeats: Int,
  ticks: Int,
) {
  spec tight = widths.window(job.swatch, part, below, top)

  require below < top and tight.bottom < tight.top and tight.just_holds(job.swatch, job.outline)

  spec stitches = job.pattern.edge_stitches + repeats * job.pattern.repeat
  claim covers(job, widths, repeats, ticks)
    == every row in below + 1..top + 1 { is_near(job, part, row, stitches, ticks) }

  if covers(job, widths, repeats, ticks) {
    prove every row in below + 1..top + 1 { is_near(job, part, row, stitches, ticks) } by {
      around = window_around(job, part, row - 1, row, stitches, ticks)
      bounds.lower_and_wider(tight, around, job.swatch, job.outline)
    }
  } else if every row in below + 1..top + 1 { is_near(job, part, row, stitches, ticks) } {
    rows_make_a_window(job, part, below, top, stitches, ticks)
    around = window_around(job, part, below, top, stitches, ticks)
    bounds.none_is_narrower(tight, around, job.swatch, job.outline)
  }
}

pub proof fn stretch_stands_for_rows(
  job: Job,
  layout: Layout,
  part: Part,
  fitted: Fitted,
  i: Int,
  repeats: Int,
  ticks: Int,
) {
  require layout.has_rows_of(job) and layout.can_have(job, part)
  require fitted.is_closest(job, layout, part) and 0 <= i < fitted.stretches.size

  spec below = rows_below(layout.permitted_rows, part.start + i)
  spec top = top_row(layout.permitted_rows, layout.rows, part.start + i)
  spec stitches = job.pattern.edge_stitches + repeats * job.pattern.repeat
  claim covers(job, fitted.stretches[i].widths, repeats, ticks)
    == every row in below + 1..top + 1 { is_near(job, part, row, stitches, ticks) }

  widths_stand_for_rows(job, part, fitted.stretches[i].widths, below, top, repeats, ticks)
}

proof fn rows_make_a_window(job: Job, part: Part, below: Int, top: Int, stitches: Int, ticks: Int) {
  require below < top
    and every row in below + 1..top + 1 { is_near(job, part, row, stitches, ticks) }
  decreases top - below

  spec window = window_around(job, part, below, top, stitches, ticks)
  claim window.bottom >= window.top or window.holds(job.swatch, job.outline)

  if below + 1 < top {
    rows_make_a_window(job, part, below, top - 1, stitches, ticks)
  }
}

pub spec fn stretch_of_row(permitted_rows: [Int], row: Int) -> Int {
  claim 0 <= result <= permitted_rows.size
  claim result == 0 or permitted_rows[result - 1] < row
  claim result == permitted_rows.size or row <= permitted_rows[result]

  permitted_rows.find_where(permitted_row => row <= permitted_row) else permitted_rows.size
}

// A row that isn't in one of a part's stretches has none of its heights.
pub proof fn other_rows_are_near(
  job: Job,
  layout: Layout,
  part: Part,
  row: Int,
  stitches: Int,
  ticks: Int,
) {
  require part.has_its_rows(job.swatch, layout.permitted_rows, layout.rows)

  spec at = stretch_of_row(layout.permitted_rows, row)
  claim (part.bottom < part.top and part.start <= at <= part.end)
    or is_near(job, part, row, stitches, ticks)
}

pub proof fn is_near_more(job: Job, part: Part, row: Int, stitches: Int, ticks: Int, more: Int) {
  require is_near(job, part, row, stitches, ticks) and ticks <= more
  claim is_near(job, part, row, stitches, more)

  window = window_around(job, part, row - 1, row, stitches, ticks)
  if window.bottom < window.top {
    wider = window_around(job, part, row - 1, row, stitches, more)
    bounds.lower_and_wider(window, wider, job.swatch, job.outline)
  }
}

// ## A cast-off's steps

// The most rows, each as high as a swatch can be.
const max_height_ticks = 10_000_000_000

spec fn is_distance_at(
  swatch: Swatch,
  from: Point,
  to: Point,
  width: Int,
  height: Int,
  ticks: Int,
) -> Bool {
  is_level_with(swatch, from, to, width, height - ticks, height + ticks)
    and not is_level_with(swatch, from, to, width, height - (ticks - 1), height + (ticks - 1))
}

// At this width, the line has risen by `low` ticks if that's rounded down, and by `high` if it's
// rounded up.
proof fn rounding_loses_nothing(
  swatch: Swatch,
  from: Point,
  to: Point,
  width: Int,
  height: Int,
  low: Int,
  high: Int,
) {
  spec bottom = point_height(swatch, from)
  spec line_height = point_height(swatch, to) - bottom
  spec line_width = point_width(swatch, from) - point_width(swatch, to)
  spec rise = line_height * (point_width(swatch, from) - width)

  require line_width > 0 and line_height >= 0
  require point_width(swatch, to) <= width <= point_width(swatch, from)
  require low * line_width <= rise < (low + 1) * line_width
  require (high - 1) * line_width < rise <= high * line_width

  claim 0 <= low <= high <= line_height
  claim is_distance_at(
    swatch,
    from,
    to,
    width,
    height,
    max(bottom + high - height, height - bottom - low),
  )
}

proof fn further_end_decides(
  job: Job,
  next: Int,
  widths: Widths,
  height: Int,
  inner: Int,
  outer: Int,
) {
  require 1 <= next < job.outline.size

  spec from = job.outline[next - 1]
  spec to = job.outline[next]
  spec narrowest = max(widths.narrowest, point_width(job.swatch, to))
  spec widest = min(widths.widest, point_width(job.swatch, from))

  require narrowest <= widest and is_distance_at(job.swatch, from, to, narrowest, height, inner)
  require is_distance_at(job.swatch, from, to, widest, height, outer)

  spec distance = max(inner, outer)
  claim is_distance_to(job, next - 1, next, widths, height, distance)

  prove is_level_with(job.swatch, from, to, narrowest, height - distance, height + distance)
  prove is_level_with(job.swatch, from, to, widest, height - distance, height + distance)
  bounds.end_heights_decide(window_across(widths, height, distance), job.swatch, from, to)
}

spec fn window_across(widths: Widths, height: Int, ticks: Int) -> Window {
  Window {
    bottom: height - ticks,
    top: height + ticks,
    narrowest: widths.narrowest,
    widest: widths.widest,
  }
}

spec fn misses(job: Job, next: Int, widths: Widths) -> Bool {
  1 <= next < job.outline.size
    and max(widths.narrowest, point_width(job.swatch, job.outline[next]))
      > min(widths.widest, point_width(job.swatch, job.outline[next - 1]))
}

spec fn is_distance_to(
  job: Job,
  first: Int,
  last: Int,
  widths: Widths,
  height: Int,
  distance: Int?,
) -> Bool {
  ticks = distance else return every next in first + 1..last + 1 { misses(job, next, widths) }
  has_lines(window_across(widths, height, ticks), job, first, last)
    and not has_lines(window_across(widths, height, ticks - 1), job, first, last)
}

proof fn one_more_line(
  job: Job,
  first: Int,
  next: Int,
  widths: Widths,
  height: Int,
  so_far: Int?,
  distance: Int,
) {
  require 0 <= first < next < job.outline.size
  require is_distance_to(job, first, next - 1, widths, height, so_far)
  require is_distance_to(job, next - 1, next, widths, height, distance)

  spec furthest = max(so_far else distance, distance)
  claim is_distance_to(job, first, next, widths, height, furthest)

  distance_is_least(job, first, next - 1, widths, height, so_far, furthest)
  distance_is_least(job, next - 1, next, widths, height, distance, furthest)
}

proof fn distance_is_least(
  job: Job,
  first: Int,
  last: Int,
  widths: Widths,
  height: Int,
  distance: Int?,
  ticks: Int,
) {
  require 0 <= first
    and last < job.outline.size
    and is_distance_to(job, first, last, widths, height, distance)

  spec window = window_across(widths, height, ticks)
  claim has_lines(window, job, first, last) == ((distance else ticks) <= ticks)

  least = distance else return
  if least <= ticks {
    taller_window_has_lines(window_across(widths, height, least), window, job, first, last)
  }
}

spec fn can_measure_steps(
  job: Job,
  permitted_rows: [Int],
  cast_off: CastOff,
  repeats: [Int],
) -> Bool {
  pattern.are_rising_rows(permitted_rows)
    and cast_off.marks.are_of(job)
    and cast_off.has_sizes(permitted_rows)
    and every count in cast_off.counts { job.can_hold(count) }
    and repeats.size == permitted_rows.size + 1
    and every count in repeats { job.can_hold(count) }
}

spec fn covers_step(
  job: Job,
  permitted_rows: [Int],
  cast_off: CastOff,
  repeats: [Int],
  at: Int,
  hundredths: Int,
) -> Bool {
  opaque
  if not (0 <= at < permitted_rows.size < repeats.size) { return false }
  before = job.pattern.edge_stitches + repeats[at] * job.pattern.repeat
  after = job.pattern.edge_stitches + repeats[at + 1] * job.pattern.repeat
  window = window_of_step(job, permitted_rows[at], before, after, hundredths * job.swatch.rows)
  cast_off.share_of(at) == 0 or has_marks(window, job, cast_off.marks)
}

spec fn Departure.is_reached_by(
  self,
  job: Job,
  permitted_rows: [Int],
  cast_off: CastOff,
  repeats: [Int],
) -> Bool {
  cast_off.has_sizes(permitted_rows) and any at in cast_off.start..cast_off.end {
    @from_row == permitted_rows[at] == @to_row
      and not covers_step(job, permitted_rows, cast_off, repeats, at, @mm.units - 1)
  }
}

proof fn distance_decides(
  job: Job,
  permitted_rows: [Int],
  cast_off: CastOff,
  repeats: [Int],
  at: Int,
  removed: Widths,
  distance: Int?,
) {
  require can_measure_steps(job, permitted_rows, cast_off, repeats)
  require cast_off.start <= at < cast_off.end and cast_off.share_of(at) != 0
  require removed.narrowest == job.exact_width(repeats[at + 1])
    and removed.widest == job.exact_width(repeats[at])

  spec height = permitted_rows[at] * job.swatch.washed_height_mm.units

  require is_distance_to(job, cast_off.marks.first, cast_off.marks.last, removed, height, distance)

  claim every hundredths: Int {
    covers_step(job, permitted_rows, cast_off, repeats, at, hundredths)
      == if distance is some(ticks) { ticks <= hundredths * job.swatch.rows } else { true }
  } by {
    distance_is_least(
      job,
      cast_off.marks.first,
      cast_off.marks.last,
      removed,
      height,
      distance,
      hundredths * job.swatch.rows,
    )
  }
}

proof fn taller_window_has_lines(window: Window, taller: Window, job: Job, first: Int, last: Int) {
  require has_lines(window, job, first, last)
    and taller.bottom <= window.bottom
    and window.top <= taller.top
  require taller.narrowest == window.narrowest and taller.widest == window.widest
  claim has_lines(taller, job, first, last)
}

// ## Unmarked lines in spans

pub spec fn can_measure_spans(job: Job, layout: Layout) -> Bool {
  pattern.are_rising_rows(layout.permitted_rows)
    and every row in layout.permitted_rows { row <= layout.rows }
    and every point in job.outline { job.can_hold(job.repeats_at(point)) }
    and every part in layout.parts {
      0 <= part.first <= part.last < job.outline.size
        and 0 <= part.top
        and part.bottom <= (layout.rows + 1) * job.swatch.washed_height_mm.units
    }
}

spec fn Overlap.is_in_piece(self, job: Job, layout: Layout) -> Bool {
  0 <= @point < job.outline.size
    and 0 <= @bottom
    and @top <= (layout.rows + 1) * job.swatch.washed_height_mm.units
}

spec fn Overlap.is_of(self, job: Job, layout: Layout, part: Part) -> Bool {
  layout.parts.has(part)
    and @is_in_piece(job, layout)
    and ((@point == part.first and @top == part.bottom)
      or (@point == part.last and @bottom == part.top))
}

// Whether the line that ends at `outline[next]` is within that many ticks of a point's count,
// between two heights.
spec fn line_is_near(job: Job, next: Int, point: Int, bottom: Int, top: Int, ticks: Int) -> Bool {
  if not (0 <= point < job.outline.size and 1 <= next < job.outline.size) { return false }
  width = job.exact_width(job.repeats_at(job.outline[point]))
  window = Window { bottom, top, narrowest: width - ticks, widest: width + ticks }
  window.holds_line_or_step(job.swatch, job.outline[next - 1], job.outline[next])
}

spec fn Overlap.covers_line(self, job: Job, next: Int, hundredths: Int) -> Bool {
  line_is_near(job, next, @point, @bottom, @top, hundredths * job.swatch.stitches)
}

spec fn Overlap.is_covered(self, job: Job, part: Part, last: Int, hundredths: Int) -> Bool {
  every next in part.first + 1..last + 1 { @covers_line(job, next, hundredths) }
}

// Whether that many hundredths cover what the spans take from the first `done` parts.
pub spec fn covers_spans(job: Job, layout: Layout, done: Int, hundredths: Int) -> Bool {
  top = (layout.rows + 1) * job.swatch.washed_height_mm.units
  ticks = hundredths * job.swatch.stitches
  done <= layout.parts.size and every i in 0..done {
    part = layout.parts[i]
    lines_are_near(job, part, part.first, 0, part.bottom, ticks)
      and lines_are_near(job, part, part.last, part.top, top, ticks)
  }
}

// The final count is one more row, which is named as the last.
spec fn Departure.names(self, rows: Int, row: Int) -> Bool {
  @from_row <= row <= @to_row or (@from_row <= row == rows + 1 and @to_row == rows)
}

spec fn Overlap.row_is_near(self, job: Job, next: Int, row: Int, ticks: Int) -> Bool {
  row_height = job.swatch.washed_height_mm.units
  (bottom, top) = (max((row - 1) * row_height, @bottom), min(row * row_height, @top))
  line_is_near(job, next, @point, bottom, top, ticks)
}

spec fn Departure.is_reached_on_line(
  self,
  job: Job,
  layout: Layout,
  overlap: Overlap,
  next: Int,
) -> Bool {
  any row in 1..layout.rows + 2 {
    @names(layout.rows, row)
      and not overlap.row_is_near(job, next, row, (@mm.units - 1) * job.swatch.stitches)
  }
}

pub spec fn Departure.is_reached_in_spans(self, job: Job, layout: Layout) -> Bool {
  any row in 1..layout.rows + 2 {
    @names(layout.rows, row)
      and not spanned_lines_are_within(job, layout, row, (@mm.units - 1) * job.swatch.stitches)
  }
}

// The lowest and the highest of a line's heights that are in an overlap.
spec fn Overlap.ends_of(self, job: Job, from: Point, to: Point) -> (Int, Int) {
  (max(point_height(job.swatch, from), @bottom), min(point_height(job.swatch, to), @top))
}

// Whether these are a line's widths just above the lowest of those, and just below the highest.
spec fn Overlap.has_ends(
  self,
  job: Job,
  next: Int,
  above_start: Widths,
  below_end: Widths,
) -> Bool {
  if not (1 <= next < job.outline.size and 0 <= @point < job.outline.size) { return false }
  (from, to) = (job.outline[next - 1], job.outline[next])
  (start, end) = @ends_of(job, from, to)
  if point_height(job.swatch, from) == point_height(job.swatch, to) {
    start == end
      and above_start.narrowest == point_width(job.swatch, to) == above_start.widest
      and below_end.narrowest == point_width(job.swatch, from) == below_end.widest
  } else {
    start < end
      and above_start.is_at(job.outline, job.swatch, next, start)
      and below_end.is_at(job.outline, job.swatch, next, end)
  }
}

// A line is near a count all through an overlap if it is at both ends.
proof fn ends_are_enough(
  job: Job,
  overlap: Overlap,
  next: Int,
  above_start: Widths,
  below_end: Widths,
) {
  require overlap.has_ends(job, next, above_start, below_end)

  spec from = job.outline[next - 1]
  spec to = job.outline[next]
  spec start = overlap.ends_of(job, from, to).0
  spec end = overlap.ends_of(job, from, to).1
  spec repeats = job.repeats_at(job.outline[overlap.point])
  claim every hundredths: Int {
    ticks = hundredths * job.swatch.stitches
    if (start >= overlap.top or covers(job, above_start, repeats, ticks))
        and (end <= overlap.bottom or covers(job, below_end, repeats, ticks)) {
      overlap.covers_line(job, next, hundredths)
    }
  } by {
    (width, most) = (job.exact_width(repeats), hundredths * job.swatch.stitches)
    window = Window {
      bottom: overlap.bottom,
      top: overlap.top,
      narrowest: width - most,
      widest: width + most,
    }

    if start < end
        and covers(job, above_start, repeats, most)
        and covers(job, below_end, repeats, most) {
      bounds.wider_limits(
        job.swatch, from, to, start, above_start.narrowest, above_start.widest, window,
      )

      // The other end is within the window's widths too.
      bounds.wider_limits(job.swatch, from, to, end, below_end.narrowest, below_end.widest, window)
      bounds.ends_are_enough(window, job.swatch, from, to)
    }
  }
}

// So if an end is too far off, the row that has it is too.
proof fn ends_are_in_rows(
  job: Job,
  overlap: Overlap,
  next: Int,
  above_start: Widths,
  below_end: Widths,
  first_row: Int,
  last_row: Int,
) {
  require overlap.has_ends(job, next, above_start, below_end)

  spec from = job.outline[next - 1]
  spec to = job.outline[next]
  spec start = overlap.ends_of(job, from, to).0
  spec end = overlap.ends_of(job, from, to).1
  spec row_height = job.swatch.washed_height_mm.units

  require (first_row - 1) * row_height <= start < first_row * row_height
  require (last_row - 1) * row_height < end <= last_row * row_height

  spec repeats = job.repeats_at(job.outline[overlap.point])
  spec width = job.exact_width(repeats)
  claim every ticks: Int {
    if start < overlap.top and overlap.row_is_near(job, next, first_row, ticks) {
      covers(job, above_start, repeats, ticks)
    }
  } by {
    if start < end {
      widths_are_tightest(job, next, start, above_start, width - ticks, width + ticks)
    }
  }

  claim every ticks: Int {
    if end > overlap.bottom and overlap.row_is_near(job, next, last_row, ticks) {
      covers(job, below_end, repeats, ticks)
    }
  } by {
    if start < end {
      widths_are_tightest(job, next, end, below_end, width - ticks, width + ticks)
    }
  }
}

proof fn widths_are_tightest(
  job: Job,
  next: Int,
  height: Int,
  widths: Widths,
  narrowest: Int,
  widest: Int,
) {
  require 1 <= next < job.outline.size and widths.is_at(job.outline, job.swatch, next, height)

  spec from = job.outline[next - 1]
  spec to = job.outline[next]

  require point_height(job.swatch, from) < point_height(job.swatch, to)
  require bounds.is_between_at(job.swatch, from, to, height, narrowest, widest)

  claim narrowest <= widths.narrowest and widths.widest <= widest
}

proof fn line_reaches_it(
  job: Job,
  layout: Layout,
  part: Part,
  overlap: Overlap,
  next: Int,
  departure: Departure?,
) {
  require overlap.is_of(job, layout, part) and part.first < next <= part.last
  require if departure is some(found) { found.is_reached_on_line(job, layout, overlap, next) }
  claim if departure is some(found) { found.is_reached_in_spans(job, layout) }

  prove every row in 1..layout.rows + 2 {
    every ticks: Int {
      if spanned_lines_are_within(job, layout, row, ticks) {
        overlap.row_is_near(job, next, row, ticks)
      }
    }
  }
}

proof fn spans_cover_row(job: Job, layout: Layout, row: Int, hundredths: Int) {
  require covers_spans(job, layout, layout.parts.size, hundredths) and 1 <= row <= layout.rows + 1
  claim spanned_lines_are_within(job, layout, row, hundredths * job.swatch.stitches)
}

proof fn spanned_lines_are_within_more(job: Job, layout: Layout, row: Int, ticks: Int, more: Int) {
  require spanned_lines_are_within(job, layout, row, ticks) and ticks <= more
  claim spanned_lines_are_within(job, layout, row, more)

  row_height = job.swatch.washed_height_mm.units
  (bottom, top) = ((row - 1) * row_height, row * row_height)
  prove every part in layout.parts {
    lines_are_near(job, part, part.first, bottom, min(top, part.bottom), more)
      and lines_are_near(job, part, part.last, max(bottom, part.top), top, more)
  } by {
    lines_are_near_more(job, part, part.first, bottom, min(top, part.bottom), ticks, more)
    lines_are_near_more(job, part, part.last, max(bottom, part.top), top, ticks, more)
  }
}

proof fn lines_are_near_more(
  job: Job,
  part: Part,
  point: Int,
  bottom: Int,
  top: Int,
  ticks: Int,
  more: Int,
) {
  require lines_are_near(job, part, point, bottom, top, ticks) and ticks <= more
  claim lines_are_near(job, part, point, bottom, top, more)
}

// ## The whole piece

spec fn is_at_most(departure: Departure?, hundredths: Int) -> Bool {
  if departure is some(found) { found.mm.units <= hundredths } else { true }
}

pub spec fn can_be_measured(job: Job, layout: Layout, fits: [Fitted], repeats: [Int]) -> Bool {
  fits.size == layout.cast_offs.size + 1
    and not fits[layout.cast_offs.size].stretches.is_empty()
    and every cast_off in layout.cast_offs {
      can_measure_steps(job, layout.permitted_rows, cast_off, repeats)
    }
    and every fitted in fits {
      fitted.stretches.size <= fitted.repeats.size
        and fit.fit_the_bed(job, fitted.stretches)
        and every count in fitted.repeats { job.can_hold(count) }
    }
}

pub proof fn fits_can_be_measured(job: Job, layout: Layout, fits: [Fitted], repeats: [Int]) {
  require layout.is_sound(job)
    and edges.are_fits_of(job, layout, fits)
    and edges.are_counts_of(job, layout, repeats)
  claim can_be_measured(job, layout, fits, repeats) and can_measure_spans(job, layout)
}

// Whether that many hundredths cover the first `done` cast-offs, and the parts beside them.
pub spec fn covers_up_to(
  job: Job,
  layout: Layout,
  fits: [Fitted],
  repeats: [Int],
  done: Int,
  hundredths: Int,
) -> Bool {
  done <= layout.cast_offs.size < fits.size
    and every i in 0..done + 1 {
      covers_all(job, fits[i].stretches, fits[i].repeats, hundredths)
    }
    and every i in 0..done {
      every at in layout.cast_offs[i].start..layout.cast_offs[i].end {
        covers_step(job, layout.permitted_rows, layout.cast_offs[i], repeats, at, hundredths)
      }
    }
}

pub spec fn Departure.is_reached_anywhere(
  self,
  job: Job,
  layout: Layout,
  fits: [Fitted],
  repeats: [Int],
) -> Bool {
  any fitted in fits { @is_reached(job, fitted.stretches, fitted.repeats) }
    or any cast_off in layout.cast_offs {
      @is_reached_by(job, layout.permitted_rows, cast_off, repeats)
    }
}

pub proof fn is_true(
  job: Job,
  layout: Layout,
  fits: [Fitted],
  repeats: [Int],
  cast_on: Int,
  steps: [Step],
  departure: Departure,
) {
  require knits_fits(job, layout, fits, repeats, cast_on, steps)
  require covers_up_to(job, layout, fits, repeats, layout.cast_offs.size, departure.mm.units)
  require covers_spans(job, layout, layout.parts.size, departure.mm.units)
  require departure.is_reached_anywhere(job, layout, fits, repeats)
    or departure.is_reached_in_spans(job, layout)
  claim departure.is_true_of(job, layout, cast_on, steps, layout.rows)

  rows_stay_within(job, layout, fits, repeats, cast_on, steps, departure.mm.units)
  if fits.find_where(fitted => departure.is_reached(job, fitted.stretches, fitted.repeats))
      is some(i) {
    each_part_is_knitted(job, layout, fits, repeats, cast_on, steps, i)
    stretch_reaches_it(job, layout, i, fits[i], cast_on, steps, departure)
  } else if layout.cast_offs.find_where(
    cast_off => departure.is_reached_by(job, layout.permitted_rows, cast_off, repeats)
  ) is some(i) {
    step_reaches_it(job, layout, i, repeats, cast_on, steps, departure)
  }
}

proof fn rows_stay_within(
  job: Job,
  layout: Layout,
  fits: [Fitted],
  repeats: [Int],
  cast_on: Int,
  steps: [Step],
  hundredths: Int,
) {
  require knits_fits(job, layout, fits, repeats, cast_on, steps)
  require covers_up_to(job, layout, fits, repeats, layout.cast_offs.size, hundredths)
  require covers_spans(job, layout, layout.parts.size, hundredths)
  claim stays_within(job, layout, cast_on, steps, 1, layout.rows + 1, hundredths)

  prove every row in 1..layout.rows + 2 {
    spanned_lines_are_within(job, layout, row, hundredths * job.swatch.stitches)
  } by {
    spans_cover_row(job, layout, row, hundredths)
  }

  prove every row in 1..layout.rows + 2 {
    every i in 0..fits.size {
      is_near(
        job,
        layout.parts[i],
        row,
        stitches_in_row(cast_on, steps, row),
        hundredths * job.swatch.stitches,
      )
    }
  } by {
    each_part_is_knitted(job, layout, fits, repeats, cast_on, steps, i)
    row_is_near(job, layout, layout.parts[i], fits[i], cast_on, steps, row, hundredths)
  }

  prove every i in 0..layout.cast_offs.size {
    every at, row in layout.permitted_rows {
      (before, after) =
        (stitches_in_row(cast_on, steps, row), stitches_in_row(cast_on, steps, row + 1))
      window = window_of_step(job, row, before, after, hundredths * job.swatch.rows)
      layout.cast_offs[i].share_of(at) == 0 or has_marks(window, job, layout.cast_offs[i].marks)
    }
  } by {
    counts_around_row(job, layout, repeats, cast_on, steps, at)
    prove covers_step(job, layout.permitted_rows, layout.cast_offs[i], repeats, at, hundredths)
  }
}

proof fn row_is_near(
  job: Job,
  layout: Layout,
  part: Part,
  fitted: Fitted,
  cast_on: Int,
  steps: [Step],
  row: Int,
  hundredths: Int,
) {
  require knits_part(job, layout, part, fitted, cast_on, steps) and 1 <= row <= layout.rows + 1
  require covers_all(job, fitted.stretches, fitted.repeats, hundredths)

  spec ticks = hundredths * job.swatch.stitches
  claim is_near(job, part, row, stitches_in_row(cast_on, steps, row), ticks)

  other_rows_are_near(job, layout, part, row, stitches_in_row(cast_on, steps, row), ticks)
  i = stretch_of_row(layout.permitted_rows, row) - part.start
  if 0 <= i < fitted.stretches.size {
    stretch_stands_for_rows(job, layout, part, fitted, i, fitted.repeats[i], ticks)
  }
}

proof fn stretch_reaches_it(
  job: Job,
  layout: Layout,
  at: Int,
  fitted: Fitted,
  cast_on: Int,
  steps: [Step],
  departure: Departure,
) {
  require 0 <= at < layout.parts.size
    and knits_part(job, layout, layout.parts[at], fitted, cast_on, steps)
  require departure.is_reached(job, fitted.stretches, fitted.repeats)
  claim not departure.is_overstated(job, layout, cast_on, steps, layout.rows)

  (part, ticks) = (layout.parts[at], (departure.mm.units - 1) * job.swatch.stitches)
  if departure.is_overstated(job, layout, cast_on, steps, layout.rows) {
    prove every i, stretch in fitted.stretches {
      if stretch.from_row == departure.from_row and stretch.to_row == departure.to_row {
        covers(job, stretch.widths, fitted.repeats[i], ticks)
      }
    } by {
      stretch_has_rows(job, layout, part.start + i)
      below = rows_below(layout.permitted_rows, part.start + i)
      prove every row in below + 1
          ..top_row(layout.permitted_rows, layout.rows, part.start + i) + 1 {
        is_near(job, part, row, stitches_in_row(cast_on, steps, row), ticks)
      }

      stretch_stands_for_rows(job, layout, part, fitted, i, fitted.repeats[i], ticks)
    }
  }
}

proof fn step_reaches_it(
  job: Job,
  layout: Layout,
  i: Int,
  repeats: [Int],
  cast_on: Int,
  steps: [Step],
  departure: Departure,
) {
  require layout.has_rows_of(job)
    and 0 <= i < layout.cast_offs.size
    and layout.permitted_rows.size < repeats.size
  require has_counts(job, layout.permitted_rows, 0, repeats, layout.rows, cast_on, steps)
  require departure.is_reached_by(job, layout.permitted_rows, layout.cast_offs[i], repeats)
  claim not departure.is_overstated(job, layout, cast_on, steps, layout.rows)
}

pub proof fn stays_within_more(
  job: Job,
  layout: Layout,
  cast_on: Int,
  steps: [Step],
  last: Int,
  hundredths: Int,
  more: Int,
) {
  require stays_within(job, layout, cast_on, steps, 1, last, hundredths) and hundredths <= more
  claim stays_within(job, layout, cast_on, steps, 1, last, more)

  Swatch { stitches, rows, .. } = job.swatch
  prove every row in 1..last + 1 {
    every part in layout.parts {
      is_near(job, part, row, stitches_in_row(cast_on, steps, row), more * stitches)
    }
  } by {
    is_near_more(
      job,
      part,
      row,
      stitches_in_row(cast_on, steps, row),
      hundredths * stitches,
      more * stitches,
    )
  }

  prove every row in 1..last + 1 {
    spanned_lines_are_within(job, layout, row, more * stitches)
  } by {
    spanned_lines_are_within_more(job, layout, row, hundredths * stitches, more * stitches)
  }

  prove every row in 1..last + 1 {
    step_is_within(
      job,
      layout,
      row,
      stitches_in_row(cast_on, steps, row),
      stitches_in_row(cast_on, steps, row + 1),
      more * rows,
    )
  } by {
    (before, after) =
      (stitches_in_row(cast_on, steps, row), stitches_in_row(cast_on, steps, row + 1))
    window = window_of_step(job, row, before, after, hundredths * rows)
    taller = window_of_step(job, row, before, after, more * rows)
    prove every cast_off in layout.cast_offs {
      if has_marks(window, job, cast_off.marks) { has_marks(taller, job, cast_off.marks) }
    } by {
      taller_window_has_lines(window, taller, job, cast_off.marks.first, cast_off.marks.last)
    }
  }
}
