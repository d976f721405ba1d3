// Keeps double steps off gentle slopes, where they would show. It finds those slopes, and once a
// fit has been refined, shares each double step on one with an idle row, if that's any closer.
part proofs/evenness

import ./corners { Joint }
import ./fit { is_fit }
import ./job { Job }
import ./layouts { Layout }
import ./outline { Point, Stretch }
import ./refinement {
  Pass, anchor_for, are_near_the_bed, is_anchor, is_held, is_moved, is_refined, keeps_ends,
  overshoot_of, slack_is_not_negative, slack_of,
}
import ./slopes { count_between }

// A straight slope of less than a repeat for each shaping row, none of which is forbidden. It has
// the rows whose tops are on it, ends included.
pub data GentleSlope { first_row: Int, last_row: Int }

pub fn gentle_slopes(job: Job, layout: Layout, joints: [Joint]) -> List<GentleSlope> {
  proved require layout.has_rows_of(job) and joints.size == job.outline.size
  claim never panics

  var found = List<GentleSlope>(), from = job.outline[0]
  for at, to in job.outline {
    if not joints[at].is_corner { continue }
    if gentle_slope(job, layout, from, to) is some(slope) { found.push(slope) }
    from = to
  }

  found
}

fn gentle_slope(job: Job, layout: Layout, from: Point, to: Point) -> GentleSlope? {
  proved require layout.has_rows_of(job)

  (row_height, interval) = (job.swatch.row_ticks(), job.machine.shaping_interval)
  (bottom, top) = (job.swatch.height_ticks(from.height_mm), job.swatch.height_ticks(to.height_mm))
  gain = (job.swatch.width_ticks(to.width_mm) - job.swatch.width_ticks(from.width_mm)).abs()
  if gain * interval * row_height / job.repeat_width() >= top - bottom { return none }

  // The last row may end a little above the outline.
  last_row = if to.height_mm == job.top().height_mm { layout.rows } else { top / row_height }
  rows_below = bottom / row_height
  permitted = count_between(layout.permitted_rows, 1, rows_below + 1, last_row)
  if permitted < last_row / interval - rows_below / interval { return none }
  GentleSlope { first_row: bottom.ceil_div(row_height), last_row }
}

// Sharing a step makes no row idle and no step larger, so going up the edge once is enough.
pub fn share_steps(job: Job, stretches: [Stretch], slopes: [GentleSlope], edit counts: List<Int>) {
  proved require is_fit(job, stretches, counts) and are_near_the_bed(job, stretches)
  proved require fit.fit_the_outline(job, stretches) and job.is_as_wide_as(counts)
  proved require is_refined(job, stretches, counts) and have_rows(stretches)
  claim never panics
  claim is_fit(job, stretches, counts) and is_refined(job, stretches, counts)
  claim keeps_ends(old counts, counts) and job.is_as_wide_as(counts)

  // No stretch ends up further from the outline.
  claim is_no_further(job, stretches, old counts, counts)

  for at in 1..stretches.size - 1 {
    invariant is_fit(job, stretches, counts) and is_refined(job, stretches, counts)

    (below, above) = (counts[at] - counts[at - 1], counts[at + 1] - counts[at])
    if min(below.abs(), above.abs()) != 0 or (below + above).abs() < 2 { continue }

    // The two rows have to be neighbours, with the step on a gentle slope.
    (lower, upper) = (stretches[at].from_row - 1, stretches[at].to_row)
    row = if above == 0 { lower } else { upper }
    if upper - lower > job.machine.shaping_interval { continue }
    if not slopes.any(slope => slope.first_row <= row <= slope.last_row) { continue }

    pass = Pass { job, stretches, widens: above > below }
    if is_worth_moving_alone(pass, counts, at) {
      spec before = counts
      counts[at] += if pass.widens { 1 } else { -1 }
      proof lone_move_stays_refined(pass, before, counts, at)
    }
  }
}

// Whether moving a stretch by a repeat brings it closer, and frees no other. It frees none if each
// neighbour has slack, or is as strong an anchor, as it always is along a straight slope.
fn is_worth_moving_alone(pass: Pass, counts: [Int], at: Int) -> Bool {
  proved require pass.can_move(counts) and 0 < at < counts.size - 1

  overshoot = pass.overshoot(counts, at)
  overshoot + pass.job.repeat_width() < pass.shortfall(counts, at)
    and (pass.slack(counts, at - 1, at) > 0 or pass.overshoot(counts, at - 1) >= overshoot)
    and (pass.slack(counts, at + 1, at) > 0 or pass.overshoot(counts, at + 1) >= overshoot)
}
