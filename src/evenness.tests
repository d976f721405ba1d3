// Checks that a gentle, even slope never has a double step where two single ones would fit closer.
import random
import ./cast_off_model { cuts_of, is_in_span }
import ./counting_model { is_permitted, rows_for }
import ./draws { banded_job, cast_off_job, gentle_job, random_job, varied_job }
import ./fixtures { cotton, flat_12, merino_job, summary }
import ./model { cast_off_steps, distance, in_ticks, knit, widths_beside }
import ./shaping { Plan, plan }
import ./verdicts { is_sure_corner }

// The row and the change of each step that isn't a cast-off.
fn ordinary_steps(planned: Plan) -> List<(Int, Int)> {
  (counts, cast_offs) = (knit(planned), cast_off_steps(planned))
  List
    .filled_by(planned.rows, i => (i + 1, counts[i + 1] - counts[i]))
    .filter(step => step.1 != 0 and not cast_offs.any(cast_off => cast_off.0 == step.0))
}

fn check_single_steps(planned: Plan, change: Int, last_rows: [Int]) {
  steps = ordinary_steps(planned)
  expect steps.all(step => step.1 == change)
  expect steps.last_items(2).map(step => step.0) == last_rows
}

test "a gentle slope ends with single decreases, and doesn't skip a row" {
  planned = plan(merino_job("0,135 168,44"))
  expect summary(planned) == (67, 41, 13, 4.38)
  check_single_steps(planned, -1, [64, 66])
}

test "a gentle slope ends with single increases" {
  planned = plan(Job { ..merino_job("0,30 195,270", machine: flat_12), swatch: cotton })
  expect summary(planned) == (83, 8, 76, 4.28)
  check_single_steps(planned, 1, [82, 83])
}

test "a raglan has single decreases above its underarm" {
  planned = plan(Job { ..merino_job("0,243 283,243 283,231* 513,116"), swatch: cotton })
  expect summary(planned) == (219, 68, 32, 4.8) and cast_off_steps(planned) == [(122, 3)]
  check_single_steps(planned, -1, [216, 218])
}

test "a double step stays if it fits closer than two single ones" {
  planned = plan(merino_job("0,279 258,279 258,255* 512,134"))
  expect summary(planned) == (205, 84, 40, 5.01) and cast_off_steps(planned) == [(104, 7)]
  expect ordinary_steps(planned)[..2] == [(106, -2), (110, -1)]
}

test "a slope's steps are shared however many points draw it, and with a cuff below it" {
  check_single_steps(plan(merino_job("0,135 24,122 96,83 168,44")), -1, [64, 66])
  check_single_steps(plan(merino_job("0,135 50,135 218,44", [(1, 20)])), -1, [84, 86])
}

test "a slope that has forbidden rows may still end with a double step" {
  expect ordinary_steps(plan(merino_job("0,135 168,44", [(8, 8)]))).last() == (66, -2)
}

// Whether a line moves less than a repeat for each shaping row.
fn is_gentle(job: Job, from: Point, to: Point) -> Bool {
  gain = (to.width_mm - from.width_mm).units.abs() * job.swatch.stitches
  rise = (to.height_mm - from.height_mm).units * job.swatch.rows
  interval = job.machine.shaping_interval * job.swatch.washed_height_mm.units
  i128(gain) * interval < i128(rise) * job.pattern.repeat * job.swatch.washed_width_mm.units
}

// Whether a line is a whole slope, and none of its shaping rows is forbidden.
fn is_even(job: Job, at: Int) -> Bool {
  (from, to) = (job.outline[at - 1], job.outline[at])
  [at - 1, at].all(end => is_sure_corner(job, end)) and every row in 1..rows_for(job) + 1 {
    height = row * job.swatch.washed_height_mm.units
    is_permitted(job, row)
      or row % job.machine.shaping_interval != 0
      or height <= from.height_mm.units * job.swatch.rows
      or not is_on(job, from, to, row)
  }
}

// Whether a row's top is on a line. The last row may end a little above the outline.
fn is_on(job: Job, from: Point, to: Point, row: Int) -> Bool {
  height = row * job.swatch.washed_height_mm.units
  from.height_mm.units * job.swatch.rows <= height
    and (height <= to.height_mm.units * job.swatch.rows or to.height_mm == job.top().height_mm)
}

// Finds two neighbouring shaping rows, of which one is idle and the other moves several repeats on
// a line, though giving one to the first would fit the rows between them closer.
fn needless_double_step(job: Job, counts: [Int], from: Point, to: Point) -> (Int, Int)? {
  cuts = cuts_of(job)
  for lower in 1..counts.size - job.machine.shaping_interval {
    upper = lower + job.machine.shaping_interval
    (first, second) = (counts[lower] - counts[lower - 1], counts[upper] - counts[upper - 1])
    if first * second != 0 or (first + second).abs() <= job.pattern.repeat { continue }
    (idle, moving) = if first == 0 { (lower, upper) } else { (upper, lower) }
    if not is_on(job, from, to, moving) { continue }

    // NOTES.md says why an idle row beyond the slope may stay idle if the machine can't go back.
    can_go_back = min(job.machine.max_increase, job.machine.max_decrease) >= job.pattern.repeat
    if not (can_go_back or is_on(job, from, to, idle)) { continue }
    if [lower, upper].any(row => not is_permitted(job, row) or is_in_span(job, cuts, row)) {
      continue
    }

    widths =
      List.filled_by(upper - lower, i => widths_beside(job, lower + 1 + i)).flat_map(row => row)
    shared = counts[lower] + (second - first).sign() * job.pattern.repeat
    if in_ticks(job, distance(job, shared, widths))
        < in_ticks(job, distance(job, counts[lower], widths)) {
      return (lower, upper)
    }
  }

  none
}

test "no drawn gentle slope has a double step where two single ones would fit closer" {
  var rng = random.new(18), planned_count = 0
  for _ in 0..20_000 {
    (job, from) = gentle_job(edit rng)
    planned = plan(job) catch _ { continue }
    expect needless_double_step(job, knit(planned), from, job.top()) == none
    planned_count += 1
  }

  expect planned_count > 10_000
}

test "nor does one among other slopes and cast-offs, with forbidden rows elsewhere" {
  var rng = random.new(19), gentle_count = 0
  for _ in 0..5000 {
    for job in [
      random_job(edit rng),
      varied_job(edit rng),
      banded_job(edit rng),
      cast_off_job(edit rng),
    ] {
      counts = knit(plan(job, 10_000) catch _ { continue })
      for at in 1..job.outline.size {
        (from, to) = (job.outline[at - 1], job.outline[at])
        if not (is_gentle(job, from, to) and is_even(job, at)) { continue }
        expect needless_double_step(job, counts, from, to) == none
        gentle_count += 1
      }
    }
  }

  expect gentle_count > 10_000
}
