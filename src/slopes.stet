// Decides whether an outline is too steep to knit.
import json { Json }
import ./job { Job }
import ./outline { Point }

// `needed` is how many stitches have to be added or removed between two points, and `possible` is
// how many can be.
pub data Slope is Json { from: Point, to: Point, needed: Int, possible: Int }

fn Slope.shortfall(self) -> Int { @needed - @possible }

// Whether the machine could get from one point to a later one by making its largest step as often
// as it can. Part of an interval counts as a whole one, and so does a level step.
pub spec fn is_within_rate(job: Job, from: Point, to: Point) -> Bool {
  height = (to.height_mm.units - from.height_mm.units) * job.swatch.rows
  interval = job.machine.shaping_interval * job.swatch.washed_height_mm.units
  steps = max(height.ceil_div(interval), 1)
  change = job.stitches_at(to) - job.stitches_at(from)
  -(steps * job.machine.max_decrease) <= change <= steps * job.machine.max_increase
}

// Returns the slope that the machine would miss by the most stitches, or none if it can knit them
// all. Every pair of points is tried, since a steep slope may be drawn as many short lines, each of
// which needs only one step.
pub fn too_steep(job: Job, shaping_rows: [Int]) -> Slope? {
  claim if result is some(slope) { slope.needed > slope.possible }
  claim if result is none {
    every end in 0..job.outline.size {
      every start in 0..end { is_within_rate(job, job.outline[start], job.outline[end]) }
    }
  }

  var worst: Slope? = none
  for last, to in job.outline {
    for first in 0..last {
      invariant if worst is none {
        every end in 0..last {
          every start in 0..end { is_within_rate(job, job.outline[start], job.outline[end]) }
        }
      }

      invariant if worst is none {
        every start in 0..first { is_within_rate(job, job.outline[start], to) }
      }

      found = slope_between(job, shaping_rows, job.outline[first], to)
      if found.shortfall() > (worst?.shortfall() else 0) { worst = found }
    }
  }

  worst
}

fn slope_between(job: Job, shaping_rows: [Int], from: Point, to: Point) -> Slope {
  claim if result.needed <= result.possible { is_within_rate(job, from, to) }

  change = job.stitches_at(to) - job.stitches_at(from)
  limit = if change > 0 { job.machine.max_increase } else { job.machine.max_decrease }
  largest_step = limit - limit % job.pattern.repeat
  steps = steps_between(job, shaping_rows, from, to)
  Slope { from, to, needed: change.abs(), possible: steps * largest_step }
}

// A slope gets the shaping rows inside it. Its ends seldom fall on one, so it may also borrow one
// that's within an interval of either end, so long as that doesn't beat the machine's rate.
fn steps_between(job: Job, shaping_rows: [Int], from: Point, to: Point) -> Int {
  row = job.swatch.row_ticks()
  interval = job.machine.shaping_interval * row
  bottom = job.swatch.height_ticks(from.height_mm)
  top = job.swatch.height_ticks(to.height_mm)
  inside = count_between(shaping_rows, row, bottom + 1, top - 1)
  nearby = count_between(shaping_rows, row, bottom - interval, top + interval)
  at_full_rate = max((top - bottom).ceil_div(interval), 1)
  min(min(inside + 1, nearby), at_full_rate)
}

// Counts the rows that end at a height from `bottom` to `top`.
fn count_between(rows: [Int], row_height: Int, bottom: Int, top: Int) -> Size {
  first = rows.partition_point(row => row * row_height < bottom)
  rows[first..].partition_point(row => row * row_height <= top)
}
