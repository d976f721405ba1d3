// Decides whether an outline is too steep to knit.
part proofs/slopes

import json { Json }
import ./corners { Joint }
import ./job { Job }
import ./outline { Point }
import ./pattern { max_rows }
import ./steepness { no_shortfall_over, shortfall }

// `needed` is how many stitches have to be added or removed between two points, and `possible` is
// how many can be.
pub data Slope is Json { from: Point, to: Point, needed: Int, possible: Int }

// Why a slope has too few rows.
pub type Cause =
  | own_rows          // it would be too steep even if it were alone
  | slopes_below      // the edge turns back, and the slopes below it take its rows
  | no_permitted_row  // it's a cast-off, in a piece that has no row to put it on
  | one_cast_off      // it's the first or the last part, and the span beside it takes its rows
  | two_cast_offs     // it's a part between two cast-offs, whose spans take its rows

pub fn Slope.unmarked(self) -> Slope {
  Slope { ..self, from: @from.unmarked(), to: @to.unmarked() }
}

fn Slope.shortfall(self) -> Int { @needed - @possible }

// Whether a slope joins two of the outline's points, is too steep, and has the true numbers, and
// no other falls further short.
pub spec fn Slope.is_worst(self, job: Job, joints: [Joint]) -> Bool {
  @is_too_steep(job, joints) and no_shortfall_over(job, joints, @needed - @possible)
}

spec fn Slope.is_too_steep(self, job: Job, joints: [Joint]) -> Bool {
  @needed == steepness.stitches_needed(job, @from, @to)
    and @possible == steepness.stitches_possible(job, @from, @to)
    and any end in 0..job.outline.size {
      any start in 0..end {
        @joins(job, start, end) and shortfall(job, joints, start, end) > 0
      }
    }
}

pub spec fn Slope.joins(self, job: Job, start: Int, end: Int) -> Bool {
  job.outline.get(start) == @from and job.outline.get(end) == @to
}

pub spec fn are_permitted_rows(job: Job, rows: [Int]) -> Bool {
  rows == steepness.permitted_rows(job)
    and every row in rows { 1 <= row <= max_rows }
    and every i in 1..rows.size { rows[i - 1] < rows[i] }
}

// Returns the slope that the machine would miss by the most stitches, or none if it can knit them
// all. Every pair of points in a part is tried, since a steep slope may be drawn as many short
// lines, each of which needs only one step. But forbidden rows count only from one corner to
// another, since the rest of a line may make up for them.
pub fn too_steep(job: Job, joints: [Joint], permitted_rows: [Int]) -> Slope? {
  proved require are_permitted_rows(job, permitted_rows) and joints.size == job.outline.size
  claim never panics
  claim if result is some(slope) { slope.is_worst(job, joints) }
  claim if result is none { no_shortfall_over(job, joints, 0) }

  var worst: Slope? = none
  for last, to in job.outline {
    invariant if worst is some(slope) {
      slope.is_too_steep(job, joints) and slope.needed > slope.possible
    }

    invariant every end in 0..last {
      every start in 0..end { shortfall(job, joints, start, end) <= shortfall_of(worst) }
    }

    for first in 0..last {
      invariant if worst is some(slope) {
        slope.is_too_steep(job, joints) and slope.needed > slope.possible
      }

      invariant every end in 0..last {
        every start in 0..end { shortfall(job, joints, start, end) <= shortfall_of(worst) }
      }

      invariant every start in 0..first {
        shortfall(job, joints, start, last) <= shortfall_of(worst)
      }

      if first < joints[last].part_start { continue }
      from = job.outline[first]
      if not (joints[first].is_corner and joints[last].is_corner)
          and fits_at_full_rate(job, from, to) {
        continue
      }

      found = slope_between(job, permitted_rows, from, to)
      if found.shortfall() > (worst?.shortfall() else 0) { worst = found }
    }
  }

  worst
}

spec fn shortfall_of(worst: Slope?) -> Int {
  if worst is some(slope) { slope.needed - slope.possible } else { 0 }
}

fn fits_at_full_rate(job: Job, from: Point, to: Point) -> Bool {
  claim result == steepness.fits_at_full_rate(job, from, to)

  change = job.stitches_at(to) - job.stitches_at(from)
  change.abs() <= steps_at_full_rate(job, from, to) * largest_step(job, change)
}

fn slope_between(job: Job, permitted_rows: [Int], from: Point, to: Point) -> Slope {
  proved require are_permitted_rows(job, permitted_rows)
  claim result.from == from and result.to == to
  claim result.needed == steepness.stitches_needed(job, from, to)
  claim result.possible == steepness.stitches_possible(job, from, to)

  slope_on(job, from, to, steps_between(job, permitted_rows, from, to))
}

pub fn slope_on(job: Job, from: Point, to: Point, rows: Int) -> Slope {
  claim result.from == from and result.to == to
  claim result.needed == steepness.stitches_needed(job, from, to)
  claim result.possible == rows * steepness.stitches_per_step(job, from, to)

  change = job.stitches_at(to) - job.stitches_at(from)
  Slope { from, to, needed: change.abs(), possible: rows * largest_step(job, change) }
}

// The most stitches that one step can move in the direction of `change`.
pub fn largest_step(job: Job, change: Int) -> Size {
  limit = if change > 0 { job.machine.max_increase } else { job.machine.max_decrease }
  limit - limit % job.pattern.repeat
}

fn steps_at_full_rate(job: Job, from: Point, to: Point) -> Int {
  claim result == steepness.intervals_between(job, from, to)

  height = job.swatch.height_ticks(to.height_mm) - job.swatch.height_ticks(from.height_mm)
  max(height.ceil_div(job.machine.shaping_interval * job.swatch.row_ticks()), 1)
}

// A slope gets the permitted rows inside it. Its ends seldom fall on one, so it may also borrow one
// that's within an interval of either end, so long as that doesn't beat the machine's rate.
fn steps_between(job: Job, permitted_rows: [Int], from: Point, to: Point) -> Int {
  proved require are_permitted_rows(job, permitted_rows)
  claim result == steepness.steps_possible(job, from, to)

  row = job.swatch.row_ticks()
  interval = job.machine.shaping_interval * row
  bottom = job.swatch.height_ticks(from.height_mm)
  top = job.swatch.height_ticks(to.height_mm)
  inside = count_between(permitted_rows, row, bottom + 1, top - 1)
  nearby = count_between(permitted_rows, row, bottom - interval, top + interval)
  min(min(inside + 1, nearby), steps_at_full_rate(job, from, to))
}

pub fn count_between(rows: [Int], row_height: Int, bottom: Int, top: Int) -> Size {
  proved require 1 <= row_height <= 1_000_000 and every row in rows { 1 <= row <= max_rows }
  proved require every i in 1..rows.size { rows[i - 1] < rows[i] }
  claim result == steepness.rows_between(rows, row_height, bottom, top)

  first = rows.partition_point(row => row * row_height < bottom)
  count = rows[first..].partition_point(row => row * row_height <= top)
  proof counts_a_run(rows, row_height, bottom, top, first, first + count)
  count
}
