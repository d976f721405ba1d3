// What "too steep" means, in terms for claims to use. slopes.stet works it out.
import ./corners { Joint }
import ./job { Job }
import ./outline { Point }

// Part of a shaping interval counts as a whole one, and so does a level step.
pub spec fn intervals_between(job: Job, from: Point, to: Point) -> Int {
  height = (to.height_mm.units - from.height_mm.units) * job.swatch.rows
  interval = job.machine.shaping_interval * job.swatch.washed_height_mm.units
  max(height.ceil_div(interval), 1)
}

// Whether the machine could get from one point to a later one by making its largest step as often
// as it can.
pub spec fn is_within_rate(job: Job, from: Point, to: Point) -> Bool {
  steps = intervals_between(job, from, to)
  change = job.stitches_at(to) - job.stitches_at(from)
  -(steps * job.machine.max_decrease) <= change <= steps * job.machine.max_increase
}

pub spec fn stitches_needed(job: Job, from: Point, to: Point) -> Int {
  (job.stitches_at(to) - job.stitches_at(from)).abs()
}

// The most stitches that one step of whole repeats can move toward `to`.
pub spec fn stitches_per_step(job: Job, from: Point, to: Point) -> Int {
  widens = job.stitches_at(to) > job.stitches_at(from)
  limit = if widens { job.machine.max_increase } else { job.machine.max_decrease }
  limit / job.pattern.repeat * job.pattern.repeat
}

pub spec fn permitted_rows(job: Job) -> [Int] {
  rows = job.swatch.nearest_rows(job.outline[job.outline.size - 1].height_mm)
  job.pattern.permitted_rows(job.machine, rows)
}

// Counts the rows that end at a height from `bottom` to `top`.
pub spec fn rows_between(rows: [Int], row_height: Int, bottom: Int, top: Int) -> Int {
  rows.count(row => bottom <= row * row_height <= top)
}

// A slope gets the permitted rows inside it, and one more that's within a shaping interval of
// either end, but never more steps than it has intervals.
pub spec fn steps_possible(job: Job, from: Point, to: Point) -> Int {
  row_height = job.swatch.washed_height_mm.units
  interval = job.machine.shaping_interval * row_height
  (bottom, top) = (from.height_mm.units * job.swatch.rows, to.height_mm.units * job.swatch.rows)
  inside = rows_between(permitted_rows(job), row_height, bottom + 1, top - 1)
  nearby = rows_between(permitted_rows(job), row_height, bottom - interval, top + interval)
  min(min(inside + 1, nearby), intervals_between(job, from, to))
}

pub spec fn stitches_possible(job: Job, from: Point, to: Point) -> Int {
  steps_possible(job, from, to) * stitches_per_step(job, from, to)
}

// Whether a slope could be knitted in whole repeats with a step in every shaping interval.
pub spec fn fits_at_full_rate(job: Job, from: Point, to: Point) -> Bool {
  stitches_needed(job, from, to)
    <= intervals_between(job, from, to) * stitches_per_step(job, from, to)
}

// The stitches by which the slope between two of the outline's points is too steep, or 0 if it
// isn't. Forbidden rows count against it only if both are corners. There's no slope across a
// cast-off.
pub spec fn shortfall(job: Job, joints: [Joint], start: Int, end: Int) -> Int {
  if not (0 <= start < end < job.outline.size == joints.size) or start < joints[end].part_start {
    return 0
  }

  (from, to) = (job.outline[start], job.outline[end])
  if not (joints[start].is_corner and joints[end].is_corner) and fits_at_full_rate(job, from, to) {
    return 0
  }

  max(stitches_needed(job, from, to) - stitches_possible(job, from, to), 0)
}

pub spec fn no_shortfall_over(job: Job, joints: [Joint], most: Int) -> Bool {
  every end in 0..job.outline.size {
    every start in 0..end { shortfall(job, joints, start, end) <= most }
  }
}

// ## Edges that turn back
// A row can't both add stitches and remove them, so slopes that go opposite ways can't share one.

// The steps that it takes to move the whole repeats that fit between two widths. This rounds down,
// so that an edge which only wavers around the tie between two counts takes none.
pub spec fn steps_to_cross(job: Job, from: Point, to: Point) -> Int {
  gain = (to.width_mm.units - from.width_mm.units) * job.swatch.stitches
  repeats = gain.abs() / (job.pattern.repeat * job.swatch.washed_width_mm.units)
  limit = if gain > 0 { job.machine.max_increase } else { job.machine.max_decrease }
  repeats.ceil_div(max(limit / job.pattern.repeat, 1))
}

// Whether the outline goes out, or else in, by at least a repeat from one corner to a later one of
// the same unmarked part.
pub spec fn is_leg(job: Job, joints: [Joint], start: Int, end: Int, widens: Bool) -> Bool {
  0 <= start < end < job.outline.size == joints.size
    and joints[end].part_start <= start
    and joints[start].is_corner
    and joints[end].is_corner
    and (job.outline[end].width_mm > job.outline[start].width_mm) == widens
    and steps_to_cross(job, job.outline[start], job.outline[end]) >= 1
}

// Whether legs that go out and in by turns, and take that many steps in all, lead from one point to
// another. `widens` is the way that the last one goes.
pub spec fn is_zigzag(
  job: Job,
  joints: [Joint],
  start: Int,
  end: Int,
  widens: Bool,
  steps: Int,
) -> Bool {
  decreases end
  claim if result { steps >= 0 }

  if not (0 <= start < end < job.outline.size) { return start == end and steps == 0 }
  any tip in start..end {
    earlier = steps - steps_to_cross(job, job.outline[tip], job.outline[end])
    is_leg(job, joints, tip, end, widens)
      and is_zigzag(job, joints, start, tip, not widens, earlier)
  }
}

// The permitted rows that are more than a shaping interval below a point.
pub spec fn rows_too_low(job: Job, point: Point) -> Int {
  row_height = job.swatch.washed_height_mm.units
  lowest = point.height_mm.units * job.swatch.rows - job.machine.shaping_interval * row_height
  rows_between(permitted_rows(job), row_height, 0, lowest - 1)
}

// The permitted rows up to a shaping interval above a point.
pub spec fn rows_in_time(job: Job, point: Point) -> Int {
  row_height = job.swatch.washed_height_mm.units
  highest = point.height_mm.units * job.swatch.rows + job.machine.shaping_interval * row_height
  rows_between(permitted_rows(job), row_height, 0, highest)
}

// Whether every zigzag has a permitted row for each of its steps, counting all those from a shaping
// interval below it to one above it.
pub spec fn zigzags_have_rows(job: Job, joints: [Joint]) -> Bool {
  every end in 0..job.outline.size {
    every start in 0..end {
      every widens: Bool {
        every steps: Int {
          if is_zigzag(job, joints, start, end, widens, steps) {
            steps <= rows_in_time(job, job.outline[end]) - rows_too_low(job, job.outline[start])
          }
        }
      }
    }
  }
}

// ## The whole outline

// Whether no slope is too steep for whole repeats, or for the permitted rows between two corners,
// and none that go out and in by turns would have to share a row.
pub spec fn slopes_have_rows(job: Job, joints: [Joint]) -> Bool {
  no_shortfall_over(job, joints, 0) and zigzags_have_rows(job, joints)
}

// Whether the permitted rows can get from the cast-on to the final count.
pub spec fn can_reach_the_top(job: Job) -> Bool {
  (from, to) = (job.outline[0], job.outline[job.outline.size - 1])
  stitches_needed(job, from, to) <= permitted_rows(job).size * stitches_per_step(job, from, to)
}

// ## Lemmas

// An outline that's all one part, and has no shortfall, can get to its final count.
pub proof fn no_shortfall_reaches_the_top(job: Job, joints: [Joint]) {
  spec last = job.outline.size - 1

  require joints.size == job.outline.size and joints[0].is_corner and joints[last].is_corner

  claim if joints[last].part_start == 0 and no_shortfall_over(job, joints, 0) {
    can_reach_the_top(job)
  }

  if no_shortfall_over(job, joints, 0) {
    prove shortfall(job, joints, 0, last) <= 0
    prove steps_possible(job, job.outline[0], job.outline[last]) <= permitted_rows(job).size
  }
}

// Either way of passing keeps each part to the machine's rate.
pub proof fn passing_slopes_are_within_rate(job: Job, joints: [Joint]) {
  require joints.size == job.outline.size
  require slopes_have_rows(job, joints) or slopes_have_rows(job.without_forbidden_rows(), joints)
  claim every end in 0..job.outline.size {
    every start in max(joints[end].part_start, 0)..end {
      is_within_rate(job, job.outline[start], job.outline[end])
    }
  }

  if slopes_have_rows(job, joints) {
    no_shortfall_is_within_rate(job, joints)
  } else {
    no_shortfall_is_within_rate(job.without_forbidden_rows(), joints)
  }
}

// An outline with no shortfall also keeps to the machine's bare rate, wherever its corners are.
proof fn no_shortfall_is_within_rate(job: Job, joints: [Joint]) {
  require joints.size == job.outline.size and no_shortfall_over(job, joints, 0)
  claim every end in 0..job.outline.size {
    every start in max(joints[end].part_start, 0)..end {
      is_within_rate(job, job.outline[start], job.outline[end])
    }
  } by {
    one_slope_is_within_rate(job, joints, start, end)
  }
}

proof fn one_slope_is_within_rate(job: Job, joints: [Joint], start: Int, end: Int) {
  require 0 <= start < end < job.outline.size == joints.size
  require joints[end].part_start <= start and shortfall(job, joints, start, end) <= 0
  claim fits_at_full_rate(job, job.outline[start], job.outline[end])
  claim is_within_rate(job, job.outline[start], job.outline[end])
}
