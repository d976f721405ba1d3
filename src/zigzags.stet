// Finds a slope that has too few rows once the slopes below it have taken theirs. slopes.stet
// judges each slope alone, and so lets two that go opposite ways count the same row.
part proofs/zigzags

import ./corners { Joint }
import ./job { Job }
import ./outline { Point }
import ./slopes { Slope, are_permitted_rows, count_between, slope_on }
import ./steepness { is_leg, is_zigzag, zigzags_have_rows }

// Whether a slope ends a zigzag whose other legs leave it too few rows, and has the true numbers.
pub spec fn is_crowded(job: Job, joints: [Joint], slope: Slope) -> Bool {
  widens = slope.to.width_mm > slope.from.width_mm
  slope.needed == steepness.stitches_needed(job, slope.from, slope.to)
    and any end in 0..job.outline.size {
      any tip in 0..end {
        slope.joins(job, tip, end) and is_leg(job, joints, tip, end, widens) and any spent: Int {
          left = steepness.rows_in_time(job, slope.to) - spent
          spends(job, joints, tip, not widens, spent)
            and 0 <= left < steepness.steps_to_cross(job, slope.from, slope.to)
            and slope.possible == left * steepness.stitches_per_step(job, slope.from, slope.to)
        }
      }
    }
}

// A zigzag *spends* the permitted rows that are too low for it, and one more for each of its steps.
// This says whether one that ends at `end` spends that many.
spec fn spends(job: Job, joints: [Joint], end: Int, widens: Bool, rows: Int) -> Bool {
  end < job.outline.size and any start in 0..end + 1 {
    steps = rows - steepness.rows_too_low(job, job.outline[start])
    is_zigzag(job, joints, start, end, widens, steps)
  }
}

spec fn none_spends_over(job: Job, joints: [Joint], end: Int, widens: Bool, rows: Int) -> Bool {
  end < job.outline.size and every start in 0..end + 1 {
    every steps: Int {
      if is_zigzag(job, joints, start, end, widens, steps) {
        steepness.rows_too_low(job, job.outline[start]) + steps <= rows
      }
    }
  }
}

spec fn is_most_spent(job: Job, joints: [Joint], end: Int, widens: Bool, rows: Int) -> Bool {
  spends(job, joints, end, widens, rows) and none_spends_over(job, joints, end, widens, rows)
}

// Whether each entry is the most that a zigzag to its point spends, and that many rows come in
// time.
spec fn are_spent(job: Job, joints: [Joint], widens: Bool, spent: [Int]) -> Bool {
  spent.size <= job.outline.size and every at in 0..spent.size {
    is_most_spent(job, joints, at, widens, spent[at])
      and 0 <= spent[at] <= steepness.rows_in_time(job, job.outline[at])
  }
}

// Fails with the lowest slope that runs out of rows.
pub fn check_rows(job: Job, joints: [Joint], permitted_rows: [Int]) fails Slope {
  proved require are_permitted_rows(job, permitted_rows) and joints.size == job.outline.size
  claim never panics
  claim succeeds == zigzags_have_rows(job, joints)
  claim if fails slope {
    slope.needed > slope.possible and is_crowded(job, joints, slope)
  }

  // For each point so far, the most rows spent by a zigzag that ends there going out, and going in.
  var outward = List<Int>(), inward = List<Int>()
  for end in 0..job.outline.size {
    invariant outward.size == end and are_spent(job, joints, true, outward)
    invariant inward.size == end and are_spent(job, joints, false, inward)

    going_out = most_spent(job, joints, permitted_rows, true, inward)
    going_in = most_spent(job, joints, permitted_rows, false, outward)
    outward.push(going_out)
    inward.push(going_in)
  }
}

// Tries every last leg to the next point, given what's spent on the way to each point below it.
fn most_spent(
  job: Job,
  joints: [Joint],
  permitted_rows: [Int],
  widens: Bool,
  spent_below: [Int],
) -> Int fails Slope {
  proved require are_permitted_rows(job, permitted_rows)
  proved require spent_below.size < job.outline.size == joints.size
  proved require are_spent(job, joints, not widens, spent_below)
  claim never panics
  claim if succeeds { is_most_spent(job, joints, spent_below.size, widens, result) }

  claim if succeeds {
    0 <= result <= steepness.rows_in_time(job, job.outline[spent_below.size])
  }

  claim if fails slope {
    slope.needed > slope.possible and is_crowded(job, joints, slope)
  }

  claim if fails { not zigzags_have_rows(job, joints) }

  end = spent_below.size
  to = job.outline[end]
  (too_low, in_time) = rows_around(job, permitted_rows, to)
  var most = too_low
  for tip, spent in spent_below {
    // Some zigzag does spend `most`, and has the rows for it.
    invariant too_low <= most <= in_time and spends(job, joints, end, widens, most)

    // None whose last leg has been tried spends more.
    invariant covers_legs(job, joints, spent_below, widens, tip, most)

    if tip < joints[end].part_start { continue }
    from = job.outline[tip]
    if not (joints[tip].is_corner
        and joints[end].is_corner
        and (to.width_mm > from.width_mm) == widens) {
      continue
    }

    steps = steps_to_cross(job, from, to)
    if steps == 0 { continue }
    proof more_rows_higher_up(job, tip, end)
    proof one_more_leg(job, joints, tip, end, widens, spent)
    if spent + steps > in_time {
      slope = slope_on(job, from, to, in_time - spent)
      proof ends_crowded(job, joints, tip, end, widens, spent, slope)
      proof spends_too_many(job, joints, end, widens, spent + steps)
      fail slope
    }

    most = max(most, spent + steps)
  }

  proof none_spends_more(job, joints, spent_below, widens, most)
  most
}

fn rows_around(job: Job, permitted_rows: [Int], point: Point) -> (Size, Size) {
  proved require are_permitted_rows(job, permitted_rows)
  claim result.0 == steepness.rows_too_low(job, point)
  claim result.1 == steepness.rows_in_time(job, point)
  claim result.0 <= result.1

  row = job.swatch.row_ticks()
  interval = job.machine.shaping_interval * row
  height = job.swatch.height_ticks(point.height_mm)
  (
    count_between(permitted_rows, row, 0, height - interval - 1),
    count_between(permitted_rows, row, 0, height + interval),
  )
}

fn steps_to_cross(job: Job, from: Point, to: Point) -> Size {
  claim result == steepness.steps_to_cross(job, from, to)

  gain = job.swatch.width_ticks(to.width_mm) - job.swatch.width_ticks(from.width_mm)
  repeats = gain.abs() / (job.pattern.repeat * job.swatch.stitch_ticks())

  // If the machine can't move a whole repeat, slopes.stet refuses any slope that has one.
  repeats.ceil_div(max(if gain > 0 { job.most_added() } else { job.most_removed() }, 1))
}
