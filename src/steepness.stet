// What "too steep" means, in terms for claims to use. slopes.stet works it out.
import ./job { Job }
import ./outline { Point }

// Part of a shaping interval counts as a whole one, and so does a level step.
pub spec fn intervals_between(job: Job, from: Point, to: Point) -> Int {
  height = (to.height_mm.units - from.height_mm.units) * job.swatch.rows
  interval = job.machine.shaping_interval * job.swatch.washed_height_mm.units
  max(height.ceil_div(interval), 1)
}

// Whether the machine could get from one point to a later one by making its largest step as often
// as it can.
pub spec fn is_within_rate(job: Job, from: Point, to: Point) -> Bool {
  steps = intervals_between(job, from, to)
  change = job.stitches_at(to) - job.stitches_at(from)
  -(steps * job.machine.max_decrease) <= change <= steps * job.machine.max_increase
}

pub spec fn stitches_needed(job: Job, from: Point, to: Point) -> Int {
  (job.stitches_at(to) - job.stitches_at(from)).abs()
}

// The most stitches that one step of whole repeats can move toward `to`.
pub spec fn stitches_per_step(job: Job, from: Point, to: Point) -> Int {
  widens = job.stitches_at(to) > job.stitches_at(from)
  limit = if widens { job.machine.max_increase } else { job.machine.max_decrease }
  limit / job.pattern.repeat * job.pattern.repeat
}

pub spec fn permitted_rows(job: Job) -> [Int] {
  rows = job.swatch.nearest_rows(job.outline[job.outline.size - 1].height_mm)
  job.pattern.permitted_rows(job.machine, rows)
}

// Counts the rows that end at a height from `bottom` to `top`.
pub spec fn rows_between(rows: [Int], row_height: Int, bottom: Int, top: Int) -> Int {
  rows.count(row => bottom <= row * row_height <= top)
}

// A slope gets the permitted rows inside it, and one more that's within a shaping interval of
// either end, but never more steps than it has intervals.
pub spec fn steps_possible(job: Job, from: Point, to: Point) -> Int {
  row_height = job.swatch.washed_height_mm.units
  interval = job.machine.shaping_interval * row_height
  (bottom, top) = (from.height_mm.units * job.swatch.rows, to.height_mm.units * job.swatch.rows)
  inside = rows_between(permitted_rows(job), row_height, bottom + 1, top - 1)
  nearby = rows_between(permitted_rows(job), row_height, bottom - interval, top + interval)
  min(min(inside + 1, nearby), intervals_between(job, from, to))
}

pub spec fn stitches_possible(job: Job, from: Point, to: Point) -> Int {
  steps_possible(job, from, to) * stitches_per_step(job, from, to)
}

// Whether a slope could be knitted in whole repeats with a step in every shaping interval.
pub spec fn fits_at_full_rate(job: Job, from: Point, to: Point) -> Bool {
  stitches_needed(job, from, to)
    <= intervals_between(job, from, to) * stitches_per_step(job, from, to)
}

// The stitches by which the slope between two of the outline's points is too steep, or 0 if it
// isn't. Forbidden rows count against it only if both are corners.
pub spec fn shortfall(job: Job, is_corner: [Bool], start: Int, end: Int) -> Int {
  if not (0 <= start < end < job.outline.size == is_corner.size) { return 0 }
  (from, to) = (job.outline[start], job.outline[end])
  if not (is_corner[start] and is_corner[end]) and fits_at_full_rate(job, from, to) { return 0 }
  max(stitches_needed(job, from, to) - stitches_possible(job, from, to), 0)
}

pub spec fn no_shortfall_over(job: Job, is_corner: [Bool], most: Int) -> Bool {
  every end in 0..job.outline.size {
    every start in 0..end { shortfall(job, is_corner, start, end) <= most }
  }
}

// ## Edges that turn back
// A row can't both add stitches and remove them, so slopes that go opposite ways can't share one.

// The steps that it takes to move the whole repeats that fit between two widths. This rounds down,
// so that an edge which only wavers around the tie between two counts takes none.
pub spec fn steps_to_cross(job: Job, from: Point, to: Point) -> Int {
  gain = (to.width_mm.units - from.width_mm.units) * job.swatch.stitches
  repeats = gain.abs() / (job.pattern.repeat * job.swatch.washed_width_mm.units)
  limit = if gain > 0 { job.machine.max_increase } else { job.machine.max_decrease }
  repeats.ceil_div(max(limit / job.pattern.repeat, 1))
}

// Whether the outline goes out, or else in, by at least a repeat from one corner to a later one.
pub spec fn is_leg(job: Job, is_corner: [Bool], start: Int, end: Int, widens: Bool) -> Bool {
  0 <= start < end < job.outline.size == is_corner.size
    and is_corner[start]
    and is_corner[end]
    and (job.outline[end].width_mm > job.outline[start].width_mm) == widens
    and steps_to_cross(job, job.outline[start], job.outline[end]) >= 1
}

// Whether legs that go out and in by turns, and take that many steps in all, lead from one point to
// another. `widens` is the way that the last one goes.
pub spec fn is_zigzag(
  job: Job,
  is_corner: [Bool],
  start: Int,
  end: Int,
  widens: Bool,
  steps: Int,
) -> Bool {
  decreases end
  claim if result { steps >= 0 }

  if not (0 <= start < end < job.outline.size) { return start == end and steps == 0 }
  any tip in start..end {
    earlier = steps - steps_to_cross(job, job.outline[tip], job.outline[end])
    is_leg(job, is_corner, tip, end, widens)
      and is_zigzag(job, is_corner, start, tip, not widens, earlier)
  }
}

// The permitted rows that are more than a shaping interval below a point.
pub spec fn rows_too_low(job: Job, point: Point) -> Int {
  row_height = job.swatch.washed_height_mm.units
  lowest = point.height_mm.units * job.swatch.rows - job.machine.shaping_interval * row_height
  rows_between(permitted_rows(job), row_height, 0, lowest - 1)
}

// The permitted rows up to a shaping interval above a point.
pub spec fn rows_in_time(job: Job, point: Point) -> Int {
  row_height = job.swatch.washed_height_mm.units
  highest = point.height_mm.units * job.swatch.rows + job.machine.shaping_interval * row_height
  rows_between(permitted_rows(job), row_height, 0, highest)
}

// Whether every zigzag has a permitted row for each of its steps, counting all those from a shaping
// interval below it to one above it.
pub spec fn zigzags_have_rows(job: Job, is_corner: [Bool]) -> Bool {
  every end in 0..job.outline.size {
    every start in 0..end {
      every widens: Bool {
        every steps: Int {
          if is_zigzag(job, is_corner, start, end, widens, steps) {
            steps <= rows_in_time(job, job.outline[end]) - rows_too_low(job, job.outline[start])
          }
        }
      }
    }
  }
}

// ## The whole outline

// Whether no slope is too steep for whole repeats, or for the permitted rows between two corners,
// and none that go out and in by turns would have to share a row.
pub spec fn slopes_have_rows(job: Job, is_corner: [Bool]) -> Bool {
  no_shortfall_over(job, is_corner, 0) and zigzags_have_rows(job, is_corner)
}

// Whether the permitted rows can get from the cast-on to the final count.
pub spec fn can_reach_the_top(job: Job) -> Bool {
  (from, to) = (job.outline[0], job.outline[job.outline.size - 1])
  stitches_needed(job, from, to) <= permitted_rows(job).size * stitches_per_step(job, from, to)
}

// Whether the rest of the edge can make up for its forbidden rows, as a tolerance allows.
pub spec fn can_make_up(job: Job, is_corner: [Bool]) -> Bool {
  slopes_have_rows(job.without_forbidden_rows(), is_corner) and can_reach_the_top(job)
}

// ## Lemmas

// Either way of passing keeps an outline to the machine's rate, and lets it get to its final count.
pub proof fn passing_slopes_can_be_knitted(job: Job, is_corner: [Bool]) {
  spec last = job.outline.size - 1

  require is_corner.size == job.outline.size and is_corner[0] and is_corner[last]
  require slopes_have_rows(job, is_corner) or can_make_up(job, is_corner)

  claim can_reach_the_top(job)
  claim every end in 0..job.outline.size {
    every start in 0..end { is_within_rate(job, job.outline[start], job.outline[end]) }
  }

  if slopes_have_rows(job, is_corner) {
    no_shortfall_is_within_rate(job, is_corner)
    prove shortfall(job, is_corner, 0, last) <= 0
    prove steps_possible(job, job.outline[0], job.outline[last]) <= permitted_rows(job).size
  } else {
    no_shortfall_is_within_rate(job.without_forbidden_rows(), is_corner)
  }
}

// An outline with no shortfall also keeps to the machine's bare rate, wherever its corners are.
proof fn no_shortfall_is_within_rate(job: Job, is_corner: [Bool]) {
  require is_corner.size == job.outline.size and no_shortfall_over(job, is_corner, 0)
  claim every end in 0..job.outline.size {
    every start in 0..end { is_within_rate(job, job.outline[start], job.outline[end]) }
  } by {
    one_slope_is_within_rate(job, is_corner, start, end)
  }
}

proof fn one_slope_is_within_rate(job: Job, is_corner: [Bool], start: Int, end: Int) {
  require 0 <= start < end < job.outline.size == is_corner.size
  require shortfall(job, is_corner, start, end) <= 0
  claim fits_at_full_rate(job, job.outline[start], job.outline[end])
  claim is_within_rate(job, job.outline[start], job.outline[end])
}
