// A slow model of a piece's counts and permitted rows, which the other models build on. It calls
// none of the planner's helpers.
import ./job { Job }
import ./outline { Point }

// The nearest of `first`, `first + step` and so on to `numerator / denominator`. A tie goes up.
fn nearest(numerator: Int, denominator: Int, first: Int, step: Int) -> Int {
  var count = first
  while count * denominator > numerator { count -= step }
  while (count + step) * denominator - numerator <= numerator - count * denominator {
    count += step
  }

  count
}

pub fn rows_for(job: Job) -> Int {
  height = job.outline[job.outline.size - 1].height_mm
  nearest(height.units * job.swatch.rows, job.swatch.washed_height_mm.units, 0, 1)
}

pub fn stitches_for(job: Job, point: Point) -> Int {
  nearest(
    point.width_mm.units * job.swatch.stitches,
    job.swatch.washed_width_mm.units,
    job.pattern.edge_stitches,
    job.pattern.repeat,
  )
}

pub fn is_permitted(job: Job, row: Int) -> Bool {
  for range in job.pattern.forbidden_rows {
    for forbidden in range.from..=range.to by range.interval {
      if forbidden == row { return false }
    }
  }

  row % job.machine.shaping_interval == 0
}

pub fn can_change(job: Job, row: Int, change: Int) -> Bool {
  if change == 0 { return true }
  is_permitted(job, row)
    and change % job.pattern.repeat == 0
    and -job.machine.max_decrease <= change <= job.machine.max_increase
}
