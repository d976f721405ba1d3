// Decides whether an outline is too steep to knit.
import json { Json }
import ./corners { corners_of }
import ./job { Job }
import ./outline { Point }

// `needed` is how many stitches have to be added or removed between two points, and `possible` is
// how many can be.
pub data Slope is Json { from: Point, to: Point, needed: Int, possible: Int }

fn Slope.shortfall(self) -> Int { @needed - @possible }

// Part of a shaping interval counts as a whole one, and so does a level step.
spec fn intervals_between(job: Job, from: Point, to: Point) -> Int {
  height = (to.height_mm.units - from.height_mm.units) * job.swatch.rows
  interval = job.machine.shaping_interval * job.swatch.washed_height_mm.units
  max(height.ceil_div(interval), 1)
}

// Whether the machine could get from one point to a later one by making its largest step as often
// as it can.
pub spec fn is_within_rate(job: Job, from: Point, to: Point) -> Bool {
  steps = intervals_between(job, from, to)
  change = job.stitches_at(to) - job.stitches_at(from)
  -(steps * job.machine.max_decrease) <= change <= steps * job.machine.max_increase
}

// Returns the slope that the machine would miss by the most stitches, or none if it can knit them
// all. Every pair of points is tried, since a steep slope may be drawn as many short lines, each of
// which needs only one step. But forbidden rows count only from one corner to another, since the
// rest of a line may make up for them.
pub fn too_steep(job: Job, shaping_rows: [Int]) -> Slope? {
  claim if result is some(slope) { slope.needed > slope.possible }
  claim if result is none {
    every end in 0..job.outline.size {
      every start in 0..end { is_within_rate(job, job.outline[start], job.outline[end]) }
    }
  }

  is_corner = corners_of(job.outline)
  var worst: Slope? = none
  for last, to in job.outline {
    for first in 0..last {
      invariant if worst is none {
        every end in 0..last {
          every start in 0..end { is_within_rate(job, job.outline[start], job.outline[end]) }
        }
      }

      invariant if worst is none {
        every start in 0..first { is_within_rate(job, job.outline[start], to) }
      }

      from = job.outline[first]
      if not (is_corner[first] and is_corner[last]) and fits_at_full_rate(job, from, to) {
        continue
      }

      found = slope_between(job, shaping_rows, from, to)
      if found.shortfall() > (worst?.shortfall() else 0) { worst = found }
    }
  }

  worst
}

// Whether a slope could be knitted in whole repeats if no row were forbidden.
fn fits_at_full_rate(job: Job, from: Point, to: Point) -> Bool {
  claim if result { is_within_rate(job, from, to) }

  change = job.stitches_at(to) - job.stitches_at(from)
  change.abs() <= steps_at_full_rate(job, from, to) * largest_step(job, change)
}

fn slope_between(job: Job, shaping_rows: [Int], from: Point, to: Point) -> Slope {
  claim if result.needed <= result.possible { is_within_rate(job, from, to) }

  change = job.stitches_at(to) - job.stitches_at(from)
  steps = steps_between(job, shaping_rows, from, to)
  Slope { from, to, needed: change.abs(), possible: steps * largest_step(job, change) }
}

// The most stitches that one step can move in the direction of `change`.
fn largest_step(job: Job, change: Int) -> Size {
  limit = if change > 0 { job.machine.max_increase } else { job.machine.max_decrease }
  limit - limit % job.pattern.repeat
}

fn steps_at_full_rate(job: Job, from: Point, to: Point) -> Int {
  claim result == intervals_between(job, from, to)

  height = job.swatch.height_ticks(to.height_mm) - job.swatch.height_ticks(from.height_mm)
  max(height.ceil_div(job.machine.shaping_interval * job.swatch.row_ticks()), 1)
}

// A slope gets the shaping rows inside it. Its ends seldom fall on one, so it may also borrow one
// that's within an interval of either end, so long as that doesn't beat the machine's rate.
fn steps_between(job: Job, shaping_rows: [Int], from: Point, to: Point) -> Int {
  row = job.swatch.row_ticks()
  interval = job.machine.shaping_interval * row
  bottom = job.swatch.height_ticks(from.height_mm)
  top = job.swatch.height_ticks(to.height_mm)
  inside = count_between(shaping_rows, row, bottom + 1, top - 1)
  nearby = count_between(shaping_rows, row, bottom - interval, top + interval)
  min(min(inside + 1, nearby), steps_at_full_rate(job, from, to))
}

// Counts the rows that end at a height from `bottom` to `top`.
fn count_between(rows: [Int], row_height: Int, bottom: Int, top: Int) -> Size {
  first = rows.partition_point(row => row * row_height < bottom)
  rows[first..].partition_point(row => row * row_height <= top)
}
