// A slow model of cast-offs, which tries every row for each repeat. It calls none of the planner's
// helpers. Heights are multiplied by the swatch's rows, and widths by its stitches.
import ./counting_model { is_permitted, rows_for, stitches_for }
import ./job { Job }

// A cast-off's first and last points, the stitches that it's reached with, the row for each of its
// repeats, widest first, and its span.
pub data Cut { first: Int, last: Int, stitches: Int, rows: List<Int>, bottom: Int, top: Int }

pub fn cuts_of(job: Job) -> List<Cut> {
  var cuts = List<Cut>()
  for first, point in job.outline {
    if point.cast_off { continue }
    var last = first
    while last + 1 < job.outline.size and job.outline[last + 1].cast_off { last += 1 }
    if last > first and stitches_for(job, point) != stitches_for(job, job.outline[last]) {
      cuts.push(cut_between(job, first, last))
    }
  }

  cuts
}

fn cut_between(job: Job, first: Int, last: Int) -> Cut {
  stitches = stitches_for(job, job.outline[first])
  var rows = List<Int>(), left = stitches
  while left > stitches_for(job, job.outline[last]) {
    twice_middle = (2 * left - job.pattern.repeat) * job.swatch.washed_width_mm.units
    if nearest_row(job, first, twice_middle) is some(row) { rows.push(row) }
    left -= job.pattern.repeat
  }

  heights = job.outline[first..last + 1].map(point => point.height_mm.units * job.swatch.rows)
    + rows.map(row => row * job.swatch.washed_height_mm.units)
  in_order = heights.sorted()
  Cut { first, last, stitches, rows, bottom: in_order[0], top: in_order[in_order.size - 1] }
}

fn nearest_row(job: Job, first: Int, twice_width: Int) -> Int? {
  widths = job.outline.map(point => 2 * point.width_mm.units * job.swatch.stitches)
  heights = job.outline.map(point => point.height_mm.units * job.swatch.rows)
  var at = first
  while widths[at + 1] > twice_width { at += 1 }

  // Heights are multiplied by the line's width too.
  crossing =
    heights[at] * (twice_width - widths[at + 1]) + heights[at + 1] * (widths[at] - twice_width)
  row_height = job.swatch.washed_height_mm.units * (widths[at] - widths[at + 1])
  rows = List.filled_by(rows_for(job), i => i + 1).filter(row => is_permitted(job, row))
  rows.min_by(row => ((row * row_height - crossing).abs(), -row))
}

pub fn is_in_span(job: Job, cuts: [Cut], row: Int) -> Bool {
  cuts.any(cut => cut.bottom <= row * job.swatch.washed_height_mm.units <= cut.top)
}

// The row and the stitches of each step.
pub fn steps_of(job: Job, cuts: [Cut]) -> List<(Int, Int)> {
  rows = cuts.flat_map(cut => cut.rows)
  Set.of(rows)
    .keys()
    .sorted()
    .map(row => (row, rows.count(other => other == row) * job.pattern.repeat))
}

// Whether going from one count to another removes just the repeats that are on this row.
pub fn casts_off_its_repeats(job: Job, cuts: [Cut], row: Int, before: Int, after: Int) -> Bool {
  var left = before
  for cut in cuts {
    for done, its_row in cut.rows {
      if its_row != row { continue }
      if left != cut.stitches - done * job.pattern.repeat { return false }
      left -= job.pattern.repeat
    }
  }

  left == after
}

// How many millimetres the marks lie above or below a row's top, across the widths that it removes.
pub fn step_departure(job: Job, cuts: [Cut], row: Int, before: Int, after: Int) -> F64 {
  var furthest = 0.0
  for cut in cuts {
    if not cut.rows.has(row) { continue }
    for at in cut.first..cut.last {
      (from, to) = (job.outline[at], job.outline[at + 1])
      (wide, narrow) =
        (from.width_mm.units * job.swatch.stitches, to.width_mm.units * job.swatch.stitches)
      (outer, inner) =
        (before * job.swatch.washed_width_mm.units, after * job.swatch.washed_width_mm.units)
      for width in [wide, narrow, outer, inner] {
        if not (narrow <= width <= wide and inner <= width <= outer) { continue }
        rise = F64((to.height_mm - from.height_mm).units) * F64(wide - width) / F64(wide - narrow)
        top = F64(row * job.swatch.washed_height_mm.units) / F64(job.swatch.rows)
        furthest = max(furthest, (F64(from.height_mm.units) + rise - top).abs() / 100.0)
      }
    }
  }

  furthest
}

// The stitches that the line from the point at `at` is measured from, where it's in a cut's span.
// They're those of the next cut along the outline, on that cut's side. A cut's own lines have none.
pub fn count_for_line(job: Job, cuts: [Cut], cut: Cut, at: Int) -> Int? {
  if cuts.any(other => other.first <= at < other.last) { return none }
  end = if at < cut.first {
    (try cuts.first_where(other => at < other.first)).first
  } else {
    (try cuts.last_where(other => other.last <= at)).last
  }

  stitches_for(job, job.outline[end])
}
