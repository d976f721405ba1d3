// Checks the rule for steepness from the knitter's side: what it refuses can't be knitted.
import ./instructions { Step }
import ./job { Job }
import ./outline { Point }
import ./steepness { intervals_between, rows_between, stitches_per_step }
import ./steps { is_knittable, total_change, total_rows }

spec fn ends_between(job: Job, from: Point, to: Point, row: Int) -> Bool {
  height = row * job.swatch.washed_height_mm.units
  from.height_mm.units * job.swatch.rows < height < to.height_mm.units * job.swatch.rows
}

// The stitches that ordinary steps add on rows which end above one point and below another.
spec fn added_between(job: Job, steps: [Step], from: Point, to: Point) -> Int {
  last = steps.last() else return 0
  added_between(job, steps[..steps.size - 1], from, to)
    + if ends_between(job, from, to, total_rows(steps)) and not last.cast_off {
      last.change
    } else {
      0
    }
}

// If a slope needs more stitches than are said to be possible, no way of knitting the piece that
// keeps to the machine and the pattern moves them on the rows between its points, unless it casts
// them off.
pub proof fn steep_slope_is_unknittable(
  job: Job,
  from: Point,
  to: Point,
  cast_on: Int,
  steps: [Step],
) {
  spec rows = job.swatch.nearest_rows(job.outline[job.outline.size - 1].height_mm)

  require steepness.stitches_needed(job, from, to) > steepness.stitches_possible(job, from, to)
  require is_knittable(job, cast_on, steps) and total_rows(steps) == rows

  claim added_between(job, steps, from, to) != job.stitches_at(to) - job.stitches_at(from)

  each_row_moves_one_step(job, from, to, cast_on, steps)
  rows_inside_are_possible(job, from, to)
  prove rows_inside(job, from, to, rows) * stitches_per_step(job, from, to)
    <= steepness.stitches_possible(job, from, to)
}

// Counts the permitted rows, among the first `rows`, that end between two points.
spec fn rows_inside(job: Job, from: Point, to: Point, rows: Int) -> Int {
  rows_between(
    job.pattern.permitted_rows(job.machine, rows),
    job.swatch.washed_height_mm.units,
    from.height_mm.units * job.swatch.rows + 1,
    to.height_mm.units * job.swatch.rows - 1,
  )
}

spec fn is_inside(job: Job, from: Point, to: Point, row: Int) -> Bool {
  job.pattern.permits_shaping(job.machine, row) and ends_between(job, from, to, row)
}

proof fn one_more_row(job: Job, from: Point, to: Point, row: Int) {
  require row >= 1
  claim rows_inside(job, from, to, row)
    == rows_inside(job, from, to, row - 1) + if is_inside(job, from, to, row) { 1 } else { 0 }
}

proof fn more_rows(job: Job, from: Point, to: Point, fewer: Int, more: Int) {
  require 0 <= fewer <= more
  decreases more
  claim rows_inside(job, from, to, fewer) <= rows_inside(job, from, to, more)

  if fewer < more { more_rows(job, from, to, fewer, more - 1) }
}

proof fn each_row_moves_one_step(job: Job, from: Point, to: Point, cast_on: Int, steps: [Step]) {
  require is_knittable(job, cast_on, steps)

  spec most = rows_inside(job, from, to, total_rows(steps)) * stitches_per_step(job, from, to)
  spec added = added_between(job, steps, from, to)
  claim total_rows(steps) >= 0
  claim if job.stitches_at(to) > job.stitches_at(from) { added <= most } else { -added <= most }

  if steps.last() is some(last) {
    earlier = steps[..steps.size - 1]
    each_row_moves_one_step(job, from, to, cast_on, earlier)
    more_rows(job, from, to, total_rows(earlier), total_rows(steps) - 1)
    one_more_row(job, from, to, total_rows(steps))
    if last.cast_off { return }
    before = cast_on + total_change(earlier) - job.pattern.edge_stitches
    if job.stitches_at(to) > job.stitches_at(from) {
      moves_whole_repeats(
        before,
        before + last.change,
        job.pattern.repeat,
        job.machine.max_increase,
      )
    } else {
      moves_whole_repeats(
        before + last.change,
        before,
        job.pattern.repeat,
        job.machine.max_decrease,
      )
    }
  }
}

proof fn moves_whole_repeats(fewer: Int, more: Int, repeat: Int, limit: Int) {
  require repeat >= 1 and limit >= 0 and fewer >= 0 and more >= 0
  require fewer % repeat == 0 and more % repeat == 0 and more - fewer <= limit
  claim more - fewer <= limit / repeat * repeat
}

proof fn rows_inside_are_possible(job: Job, from: Point, to: Point) {
  spec rows = job.swatch.nearest_rows(job.outline[job.outline.size - 1].height_mm)
  claim rows_inside(job, from, to, rows) <= steepness.steps_possible(job, from, to)

  rows_are_an_interval_apart(job, from, to, rows)
  prove rows_inside(job, from, to, rows) <= intervals_between(job, from, to)
}

// The last of n rows inside a slope is more than n - 1 intervals above its start.
proof fn rows_are_an_interval_apart(job: Job, from: Point, to: Point, rows: Int) {
  require rows >= 0
  decreases rows

  spec count = rows_inside(job, from, to, rows)
  spec interval = job.machine.shaping_interval * job.swatch.washed_height_mm.units
  spec lowest = from.height_mm.units * job.swatch.rows + (count - 1) * interval
  claim count == 0
    or (lowest < rows / job.machine.shaping_interval * interval
      and lowest < to.height_mm.units * job.swatch.rows)

  if rows > 0 {
    rows_are_an_interval_apart(job, from, to, rows - 1)
    one_more_row(job, from, to, rows)
  }
}
