// Compares plans with a slow model that knits them a row at a time, and measures in millimetres.
// It calls none of the planner's helpers.
import random
import ./cast_off_model {
  Cut, casts_off_its_repeats, count_for_line, cuts_of, is_in_span, step_departure, steps_of,
}
import ./counting_model { can_change }
import ./departures { Departure }
import ./draws { cast_off_job, notched_job, random_job, varied_job }
import ./instructions { Run }
import ./job { Job }
import ./machine { Machine }
import ./outline { Point }
import ./pattern { Pattern }
import ./shaping { Plan, plan }
import ./swatch { Millimetres, Swatch }

const float_error = 0.000_001

fn float(length: Millimetres) -> F64 { F64(length.units) / 100.0 }

// The steps in the order that they're worked, each written out as a run of one.
fn worked_steps(planned: Plan) -> List<Run> {
  var steps = List<Run>()
  for instruction in planned.instructions {
    for _ in 0..instruction.times {
      for run in instruction.runs { steps.grow_by(run.times, Run { ..run, times: 1 }) }
    }
  }

  steps
}

// The stitches that each row is knitted with, and then the final count.
pub fn knit(planned: Plan) -> List<Int> {
  var counts = List<Int>(), stitches = planned.cast_on
  for step in worked_steps(planned) {
    counts.grow_by(step.rows, stitches)
    stitches += step.change
    if planned.both_edges { stitches += step.change }
  }

  counts + [stitches]
}

// The row and the stitches of each step that casts off.
pub fn cast_off_steps(planned: Plan) -> List<(Int, Int)> {
  var steps = List<(Int, Int)>(), row = 0
  for step in worked_steps(planned) {
    row += step.rows
    if step.cast_off { steps.push((row, -step.change)) }
  }

  steps
}

// The widths at both ends of each piece of the outline that lies beside a row, and in no span.
pub fn widths_beside(job: Job, row: Int, cuts: [Cut] = []) -> List<F64> {
  (bottom, top) =
    ((row - 1) * job.swatch.washed_height_mm.units, row * job.swatch.washed_height_mm.units)
  var heights: List<Int> = [bottom, top], widths = List<F64>()
  for cut in cuts {
    heights.extend([cut.bottom, cut.top].filter(height => bottom < height < top))
  }

  heights.sort()
  for i in 1..heights.size {
    if cuts.any(cut => cut.bottom <= heights[i - 1] and heights[i] <= cut.top) { continue }
    widths.append(widths_between(job, heights[i - 1], heights[i]))
  }

  widths
}

fn widths_between(job: Job, lowest: Int, highest: Int) -> List<F64> {
  // One division of whole numbers each, so that a point exactly on a row's boundary equals it.
  bottom = F64(lowest) / F64(100 * job.swatch.rows)
  top = F64(highest) / F64(100 * job.swatch.rows)
  var points = job.outline.map(point => (float(point.height_mm), float(point.width_mm)))
  points.push((1_000_000.0, points[points.size - 1].1))

  var widths = List<F64>()
  for i in 1..points.size {
    (low, low_width) = points[i - 1]
    (high, high_width) = points[i]
    if max(low, bottom) >= min(high, top) { continue }
    for height in [max(low, bottom), min(high, top)] {
      widths.push(low_width + (high_width - low_width) * (height - low) / (high - low))
    }
  }

  widths
}

fn stitch_width(job: Job) -> F64 { float(job.swatch.washed_width_mm) / F64(job.swatch.stitches) }

pub fn distance(job: Job, stitches: Int, widths: [F64]) -> F64 {
  var furthest = 0.0
  for width in widths {
    furthest = max(furthest, (F64(stitches) * stitch_width(job) - width).abs())
  }

  furthest
}

// How far the unmarked lines beside a row get from their counts, where they're in a span. Returns
// none if there are no such lines.
fn departure_in_spans(job: Job, cuts: [Cut], row: Int) -> F64? {
  row_height = job.swatch.washed_height_mm.units
  var furthest: F64? = none
  for cut in cuts {
    (bottom, top) = (max((row - 1) * row_height, cut.bottom), min(row * row_height, cut.top))
    if bottom > top { continue }
    for at in 0..job.outline.size - 1 {
      stitches = count_for_line(job, cuts, cut, at) else continue
      (from, to) = (job.outline[at], job.outline[at + 1])
      (low, high) = (from.height_mm.units * job.swatch.rows, to.height_mm.units * job.swatch.rows)
      var widths = List<F64>()
      if max(low, bottom) < min(high, top) {
        widths = widths_between(job, max(low, bottom), min(high, top))
      } else if low == high and bottom <= low <= top {
        // A level step on a row's top has its first width in that row, and its second in the next.
        if low != (row - 1) * row_height { widths.push(float(from.width_mm)) }
        if low != row * row_height { widths.push(float(to.width_mm)) }
      }

      if not widths.is_empty() {
        furthest = max(furthest else 0.0, distance(job, stitches, widths))
      }
    }
  }

  furthest
}

// Every count that can follow a row of that many stitches.
pub fn counts_after(job: Job, cuts: [Cut], row: Int, before: Int) -> List<Int> {
  is_fixed = is_in_span(job, cuts, row)
  most_removed = if is_fixed { job.machine.max_cast_off } else { job.machine.max_decrease }
  fewest = max(before - most_removed, max(job.pattern.edge_stitches, 1))
  var counts = List<Int>()
  for after in fewest..=min(before + job.machine.max_increase, job.machine.needles) {
    if is_fixed and not casts_off_its_repeats(job, cuts, row, before, after) { continue }
    if is_fixed or can_change(job, row, after - before) { counts.push(after) }
  }

  counts
}

// Tries every way of knitting from the plan's cast-on to its final count, and measures sideways.
pub fn least_possible_departure(job: Job, planned: Plan) -> F64 {
  cuts = cuts_of(job)
  var best = Map<Int, F64>()
  best[planned.cast_on] = distance(job, planned.cast_on, widths_beside(job, 1, cuts))
  for row in 1..=planned.rows {
    widths = widths_beside(job, row + 1, cuts)
    var next = Map<Int, F64>()
    for before, so_far in best {
      for after in counts_after(job, cuts, row, before) {
        departure = max(so_far, distance(job, after, widths))
        next[after] = min(departure, next.get(after) else departure)
      }
    }

    best = next
  }

  best.get(planned.final_stitches) else panic("the plan itself is one way")
}

fn is_measured(job: Job, cuts: [Cut], row: Int) -> Bool {
  not is_in_span(job, cuts, row)
    or not widths_beside(job, row, cuts).is_empty()
    or departure_in_spans(job, cuts, row) is not none
    or cuts.any(cut => cut.rows.has(row))
}

// Returns the plan's true departure sideways, outside the spans.
pub fn check_against_model(job: Job, planned: Plan) -> F64 {
  counts = knit(planned)
  expect counts.size == planned.rows + 1 and counts[planned.rows] == planned.final_stitches
  cuts = cuts_of(job)
  expect cast_off_steps(planned) == steps_of(job, cuts)
  for row in 1..=planned.rows {
    expect counts_after(job, cuts, row, counts[row - 1]).has(counts[row])
  }

  // The stated departure is the true one, rounded up, and the rows that are named reach it first.
  stated = float(planned.departure.mm)
  var largest = 0.0, largest_in_named_rows = 0.0
  for at, stitches in counts {
    sideways = distance(job, stitches, widths_beside(job, at + 1, cuts))
    of_step = step_departure(job, cuts, at + 1, stitches, counts.get(at + 1) else stitches)
    departure = max(max(sideways, of_step), departure_in_spans(job, cuts, at + 1) else 0.0)
    largest = max(largest, sideways)
    expect departure <= stated + float_error
    if at + 1 < planned.departure.from_row and is_measured(job, cuts, at + 1) {
      expect departure <= stated - 0.01 + float_error
    }

    if planned.departure.from_row <= min(at + 1, planned.rows) <= planned.departure.to_row {
      largest_in_named_rows = max(largest_in_named_rows, departure)
    }
  }

  expect largest_in_named_rows > stated - 0.01

  // An edge that only widens is never narrowed, nor the other way round.
  widths = job.outline.map(point => point.width_mm)
  if widths.is_sorted() { expect counts.is_sorted() }
  if widths.reversed().is_sorted() { expect counts.reversed().is_sorted() }
  largest
}

test "no way of knitting an outline is closer than its plan, whose departure is stated truly" {
  var rng = random.new(1), planned_count = 0
  for _ in 0..5000 {
    job = random_job(edit rng)
    planned = plan(job) catch _ { continue }
    departure = check_against_model(job, planned)
    expect in_ticks(job, departure) == in_ticks(job, least_possible_departure(job, planned))
    planned_count += 1
  }

  expect planned_count > 1000
}

// The planner can't tell apart two departures that round up to the same tick.
pub fn in_ticks(job: Job, mm: F64) -> F64 {
  (mm * F64(100 * job.swatch.stitches) - float_error).ceil()
}

test "plans for any swatch, and for outlines of many points, agree with the model" {
  var rng = random.new(3), planned_count = 0, many_points_count = 0
  for _ in 0..10_000 {
    job = varied_job(edit rng)
    planned = plan(job) catch _ { continue }
    departure = check_against_model(job, planned)
    expect in_ticks(job, departure) == in_ticks(job, least_possible_departure(job, planned))
    planned_count += 1
    if job.outline.size > 10 { many_points_count += 1 }
  }

  expect planned_count > 4000 and many_points_count > 400
}

test "plans with cast-offs agree with the model" {
  var rng = random.new(12), planned_count = 0, shared_count = 0
  for _ in 0..10_000 {
    job = cast_off_job(edit rng)
    planned = plan(job, 10_000) catch _ { continue }
    departure = check_against_model(job, planned)
    expect in_ticks(job, departure) == in_ticks(job, least_possible_departure(job, planned))

    cuts = cuts_of(job)
    if not cuts.is_empty() { planned_count += 1 }
    if any i in 1..cuts.size { cuts[i - 1].rows.has(cuts[i].rows[0]) } { shared_count += 1 }
  }

  expect planned_count > 2000 and shared_count > 100
}

test "notches, bulges and level steps in spans are measured as the model measures them" {
  var rng = random.new(16), furthest_in_span_count = 0
  for _ in 0..20_000 {
    job = notched_job(edit rng)
    planned = plan(job, 10_000) catch _ { continue }
    _ = check_against_model(job, planned)

    Departure { mm, from_row, to_row } = planned.departure
    cuts = cuts_of(job)
    if any row in from_row..to_row + 1 {
      (departure_in_spans(job, cuts, row) else -1.0) > float(mm) - 0.01
    } {
      furthest_in_span_count += 1
    }
  }

  expect furthest_in_span_count > 500
}

// Whether no line is steeper than the machine's largest step of whole repeats on every shaping row.
fn keeps_to_the_rate(job: Job) -> Bool {
  row_height = float(job.swatch.washed_height_mm) / F64(job.swatch.rows)
  for i in 1..job.outline.size {
    gain = float(job.outline[i].width_mm) - float(job.outline[i - 1].width_mm)
    height = float(job.outline[i].height_mm) - float(job.outline[i - 1].height_mm)
    limit = if gain > 0.0 { job.machine.max_increase } else { job.machine.max_decrease }
    step_width = F64(limit / job.pattern.repeat * job.pattern.repeat) * stitch_width(job)
    if gain.abs() > step_width * height / (row_height * F64(job.machine.shaping_interval)) {
      return false
    }
  }

  true
}

// These have few turns. Many close together can run out of rows however gentle each slope is.
test "with no forbidden rows, an outline within the machine's rate is never called too steep" {
  var rng = random.new(2), checked_count = 0
  for _ in 0..5000 {
    drawn = random_job(edit rng)

    // Straight rows at the top make sure that there's a shaping row on which to finish.
    top = drawn.outline[drawn.outline.size - 1]
    job = Job {
      ..drawn,
      outline: drawn.outline + [Point { ..top, height_mm: top.height_mm + 6 }],
      pattern: Pattern { ..drawn.pattern, forbidden_rows: [] },
    }

    if not keeps_to_the_rate(job) { continue }
    checked_count += 1
    _ = plan(job) catch refusal {
      expect refusal is not :too_steep(:own_rows | :slopes_below, _)
    }
  }

  expect checked_count > 500
}

test "measurements of any size get a plan or a refusal" (
  swatch: Swatch,
  machine: Machine,
  pattern: Pattern,
  low: Point,
  high: Point,
) {
  // A request with any other mark can't be read.
  cast_off = high.cast_off
    and low.width_mm > high.width_mm
    and low.width_mm - high.width_mm >= high.height_mm
  outline: List<Point> = [
    Point { height_mm: 0, width_mm: low.width_mm },
    Point { ..high, cast_off },
  ]
  _ = plan(Job { outline, swatch, machine, pattern }) catch _ {}
}

// Whatever the rule for steepness says, an edge that strays further than this has been flattened.
test "with no forbidden rows, a plan stays within two steps and a repeat of its outline" {
  var rng = random.new(6), planned_count = 0
  for _ in 0..5000 {
    drawn = varied_job(edit rng)
    job = Job { ..drawn, pattern: Pattern { ..drawn.pattern, forbidden_rows: [] } }
    planned = plan(job) catch _ { continue }
    repeats = 2 * (max(job.machine.max_increase, job.machine.max_decrease) / job.pattern.repeat) + 1
    for at, stitches in knit(planned) {
      expect distance(job, stitches, widths_beside(job, at + 1))
        <= F64(repeats * job.pattern.repeat) * stitch_width(job)
    }

    planned_count += 1
  }

  expect planned_count > 2000
}
