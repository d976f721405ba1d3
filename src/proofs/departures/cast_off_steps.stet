// Why the ends of its marked lines decide how far a cast-off's step is from them.
part of departures

// The most rows, each as high as a swatch can be.
const max_height_ticks = 10_000_000_000

spec fn is_distance_at(
  swatch: Swatch,
  from: Point,
  to: Point,
  width: Int,
  height: Int,
  ticks: Int,
) -> Bool {
  is_level_with(swatch, from, to, width, height - ticks, height + ticks)
    and not is_level_with(swatch, from, to, width, height - (ticks - 1), height + (ticks - 1))
}

// At this width, the line has risen by `low` ticks if that's rounded down, and by `high` if it's
// rounded up.
proof fn rounding_loses_nothing(
  swatch: Swatch,
  from: Point,
  to: Point,
  width: Int,
  height: Int,
  low: Int,
  high: Int,
) {
  spec bottom = point_height(swatch, from)
  spec line_height = point_height(swatch, to) - bottom
  spec line_width = point_width(swatch, from) - point_width(swatch, to)
  spec rise = line_height * (point_width(swatch, from) - width)

  require line_width > 0 and line_height >= 0
  require point_width(swatch, to) <= width <= point_width(swatch, from)
  require low * line_width <= rise < (low + 1) * line_width
  require (high - 1) * line_width < rise <= high * line_width

  claim 0 <= low <= high <= line_height
  claim is_distance_at(
    swatch,
    from,
    to,
    width,
    height,
    max(bottom + high - height, height - bottom - low),
  )
}

proof fn further_end_decides(
  job: Job,
  next: Int,
  widths: Widths,
  height: Int,
  inner: Int,
  outer: Int,
) {
  require 1 <= next < job.outline.size

  spec from = job.outline[next - 1]
  spec to = job.outline[next]
  spec narrowest = max(widths.narrowest, point_width(job.swatch, to))
  spec widest = min(widths.widest, point_width(job.swatch, from))

  require narrowest <= widest and is_distance_at(job.swatch, from, to, narrowest, height, inner)
  require is_distance_at(job.swatch, from, to, widest, height, outer)

  spec distance = max(inner, outer)
  claim is_distance_to(job, next - 1, next, widths, height, distance)

  prove is_level_with(job.swatch, from, to, narrowest, height - distance, height + distance)
  prove is_level_with(job.swatch, from, to, widest, height - distance, height + distance)
  bounds.end_heights_decide(window_across(widths, height, distance), job.swatch, from, to)
}

spec fn window_across(widths: Widths, height: Int, ticks: Int) -> Window {
  Window {
    bottom: height - ticks,
    top: height + ticks,
    narrowest: widths.narrowest,
    widest: widths.widest,
  }
}

spec fn misses(job: Job, next: Int, widths: Widths) -> Bool {
  1 <= next < job.outline.size
    and max(widths.narrowest, point_width(job.swatch, job.outline[next]))
      > min(widths.widest, point_width(job.swatch, job.outline[next - 1]))
}

spec fn is_distance_to(
  job: Job,
  first: Int,
  last: Int,
  widths: Widths,
  height: Int,
  distance: Int?,
) -> Bool {
  ticks = distance else return every next in first + 1..last + 1 { misses(job, next, widths) }
  has_lines(window_across(widths, height, ticks), job, first, last)
    and not has_lines(window_across(widths, height, ticks - 1), job, first, last)
}

proof fn one_more_line(
  job: Job,
  first: Int,
  next: Int,
  widths: Widths,
  height: Int,
  so_far: Int?,
  distance: Int,
) {
  require 0 <= first < next < job.outline.size
  require is_distance_to(job, first, next - 1, widths, height, so_far)
  require is_distance_to(job, next - 1, next, widths, height, distance)

  spec furthest = max(so_far else distance, distance)
  claim is_distance_to(job, first, next, widths, height, furthest)

  distance_is_least(job, first, next - 1, widths, height, so_far, furthest)
  distance_is_least(job, next - 1, next, widths, height, distance, furthest)
}

proof fn distance_is_least(
  job: Job,
  first: Int,
  last: Int,
  widths: Widths,
  height: Int,
  distance: Int?,
  ticks: Int,
) {
  require 0 <= first
    and last < job.outline.size
    and is_distance_to(job, first, last, widths, height, distance)

  spec window = window_across(widths, height, ticks)
  claim has_lines(window, job, first, last) == ((distance else ticks) <= ticks)

  least = distance else return
  if least <= ticks {
    taller_window_has_lines(window_across(widths, height, least), window, job, first, last)
  }
}

spec fn can_measure_cast_off(
  job: Job,
  permitted_rows: [Int],
  cast_off: CastOff,
  repeats: [Int],
) -> Bool {
  pattern.are_rising_rows(permitted_rows)
    and cast_off.marks.are_of(job)
    and cast_off.has_sizes(permitted_rows)
    and every count in cast_off.counts { job.can_hold(count) }
    and repeats.size == permitted_rows.size + 1
    and every count in repeats { job.can_hold(count) }
}

spec fn covers_step(
  job: Job,
  permitted_rows: [Int],
  cast_off: CastOff,
  repeats: [Int],
  at: Int,
  hundredths: Int,
) -> Bool {
  opaque
  if not (0 <= at < permitted_rows.size < repeats.size) { return false }
  before = job.pattern.edge_stitches + repeats[at] * job.pattern.repeat
  after = job.pattern.edge_stitches + repeats[at + 1] * job.pattern.repeat
  window = window_of_step(job, permitted_rows[at], before, after, hundredths * job.swatch.rows)
  cast_off.share_of(at) == 0 or has_marks(window, job, cast_off.marks)
}

spec fn Departure.is_reached_by_cast_off(
  self,
  job: Job,
  permitted_rows: [Int],
  cast_off: CastOff,
  repeats: [Int],
) -> Bool {
  cast_off.has_sizes(permitted_rows) and any at in cast_off.start..cast_off.end {
    @from_row == permitted_rows[at] == @to_row
      and not covers_step(job, permitted_rows, cast_off, repeats, at, @mm.units - 1)
  }
}

spec fn can_measure_steps(job: Job, layout: Layout, repeats: [Int]) -> Bool {
  every cast_off in layout.cast_offs {
    can_measure_cast_off(job, layout.permitted_rows, cast_off, repeats)
  }
}

spec fn covers_steps(job: Job, layout: Layout, repeats: [Int], hundredths: Int) -> Bool {
  every cast_off in layout.cast_offs {
    every at in cast_off.start..cast_off.end {
      covers_step(job, layout.permitted_rows, cast_off, repeats, at, hundredths)
    }
  }
}

spec fn Departure.is_reached_by_steps(self, job: Job, layout: Layout, repeats: [Int]) -> Bool {
  any cast_off in layout.cast_offs {
    @is_reached_by_cast_off(job, layout.permitted_rows, cast_off, repeats)
  }
}

proof fn distance_decides(
  job: Job,
  permitted_rows: [Int],
  cast_off: CastOff,
  repeats: [Int],
  at: Int,
  removed: Widths,
  distance: Int?,
) {
  require can_measure_cast_off(job, permitted_rows, cast_off, repeats)
  require cast_off.start <= at < cast_off.end and cast_off.share_of(at) != 0
  require removed.narrowest == job.exact_width(repeats[at + 1])
    and removed.widest == job.exact_width(repeats[at])

  spec height = permitted_rows[at] * job.swatch.washed_height_mm.units

  require is_distance_to(job, cast_off.marks.first, cast_off.marks.last, removed, height, distance)

  claim every hundredths: Int {
    covers_step(job, permitted_rows, cast_off, repeats, at, hundredths)
      == if distance is some(ticks) { ticks <= hundredths * job.swatch.rows } else { true }
  } by {
    distance_is_least(
      job,
      cast_off.marks.first,
      cast_off.marks.last,
      removed,
      height,
      distance,
      hundredths * job.swatch.rows,
    )
  }
}

proof fn taller_window_has_lines(window: Window, taller: Window, job: Job, first: Int, last: Int) {
  require has_lines(window, job, first, last)
    and taller.bottom <= window.bottom
    and window.top <= taller.top
  require taller.narrowest == window.narrowest and taller.widest == window.widest
  claim has_lines(taller, job, first, last)
}

proof fn step_is_within_more(
  job: Job,
  layout: Layout,
  row: Int,
  before: Int,
  after: Int,
  ticks: Int,
  more: Int,
) {
  require step_is_within(job, layout, row, before, after, ticks) and ticks <= more
  claim step_is_within(job, layout, row, before, after, more)

  window = window_of_step(job, row, before, after, ticks)
  taller = window_of_step(job, row, before, after, more)
  prove every cast_off in layout.cast_offs {
    if has_marks(window, job, cast_off.marks) { has_marks(taller, job, cast_off.marks) }
  } by {
    taller_window_has_lines(window, taller, job, cast_off.marks.first, cast_off.marks.last)
  }
}

proof fn steps_cover_row(
  job: Job,
  layout: Layout,
  fits: [Fitted],
  repeats: [Int],
  cast_on: Int,
  steps: [Step],
  row: Int,
  hundredths: Int,
) {
  require knits_fits(job, layout, fits, repeats, cast_on, steps)
  require covers_steps(job, layout, repeats, hundredths)

  spec before = stitches_in_row(cast_on, steps, row)
  spec after = stitches_in_row(cast_on, steps, row + 1)
  claim step_is_within(job, layout, row, before, after, hundredths * job.swatch.rows)

  window = window_of_step(job, row, before, after, hundredths * job.swatch.rows)
  prove every i in 0..layout.cast_offs.size {
    every at in 0..layout.permitted_rows.size {
      if layout.permitted_rows[at] == row and layout.cast_offs[i].share_of(at) != 0 {
        has_marks(window, job, layout.cast_offs[i].marks)
      }
    }
  } by {
    counts_around_row(job, layout, repeats, cast_on, steps, at)
    prove covers_step(job, layout.permitted_rows, layout.cast_offs[i], repeats, at, hundredths)
  }
}

proof fn step_reaches_it(
  job: Job,
  layout: Layout,
  i: Int,
  repeats: [Int],
  cast_on: Int,
  steps: [Step],
  departure: Departure,
) {
  require layout.has_rows_of(job)
    and 0 <= i < layout.cast_offs.size
    and layout.permitted_rows.size < repeats.size
  require has_counts(job, layout.permitted_rows, 0, repeats, layout.rows, cast_on, steps)
  require departure.is_reached_by_cast_off(job, layout.permitted_rows, layout.cast_offs[i], repeats)
  claim not departure.is_overstated(job, layout, cast_on, steps, layout.rows)
}
