// Checks every verdict, and every number in a refusal, against a model that tries each count and
// each row in turn. It calls none of the planner's helpers.
import random
import ./cast_off_model { Cut, cuts_of, is_in_span, steps_of }
import ./counting_model { can_change, is_permitted, rows_for, stitches_for }
import ./draws { cast_off_job, random_job, varied_job }
import ./fixtures { line, square_job }
import ./job { Job }
import ./machine { Machine }
import ./outline { Point }
import ./pattern { Pattern, RowRange }
import ./shaping { Refusal, plan }
import ./slopes { Cause, Slope }
import ./swatch { Length }

fn is_too_narrow(job: Job, point: Point) -> Bool {
  stitches_for(job, point) < max(job.pattern.edge_stitches, 1)
}

fn is_too_wide(job: Job, point: Point) -> Bool { stitches_for(job, point) > job.machine.needles }

// The stitches that a slope needs, and how many it gets at the machine's rate and on its
// permitted rows.
data Budget { needed: Int, at_full_rate: Int, on_permitted_rows: Int }

fn largest_step(job: Job, change: Int) -> Int {
  limit = if change > 0 { job.machine.max_increase } else { job.machine.max_decrease }
  var step = 0
  while step + job.pattern.repeat <= limit { step += job.pattern.repeat }
  step
}

fn budget(job: Job, from: Point, to: Point) -> Budget {
  change = stitches_for(job, to) - stitches_for(job, from)
  step = largest_step(job, change)

  // Heights are multiplied by the swatch's rows, to keep them whole.
  row_height = job.swatch.washed_height_mm.units
  interval = job.machine.shaping_interval * row_height
  (bottom, top) = (from.height_mm.units * job.swatch.rows, to.height_mm.units * job.swatch.rows)
  var intervals = 1
  while bottom + intervals * interval < top { intervals += 1 }

  var inside = 0, borrowed = 0
  for row in 1..=rows_for(job) {
    height = row * row_height
    if height < bottom - interval or height > top + interval { continue }
    if not can_change(job, row, step * change.sign()) { continue }
    if bottom < height < top { inside += 1 } else { borrowed = 1 }
  }

  Budget {
    needed: change.abs(),
    at_full_rate: intervals * step,
    on_permitted_rows: min(inside + borrowed, intervals) * step,
  }
}

// A point that's within rounding of the line through its neighbours may or may not be a corner.
type Turn = straight | slight | corner

fn turn_at(outline: [Point], cuts: [Cut], at: Int) -> Turn {
  if cuts.any(cut => at == cut.first or at == cut.last) { return :corner }
  if at == 0 or at == outline.size - 1 { return :corner }
  heights = outline[at - 1..at + 2].map(point => point.height_mm.units)
  widths = outline[at - 1..at + 2].map(point => point.width_mm.units)
  (rise, gain) = (heights[2] - heights[0], widths[2] - widths[0])
  area = (widths[1] - widths[0]) * rise - gain * (heights[1] - heights[0])
  if area == 0 and heights[0] < heights[1] < heights[2] { return :straight }
  if area.abs() > 4 * (rise + gain.abs()) { :corner } else { :slight }
}

pub fn is_sure_corner(job: Job, at: Int) -> Bool {
  turn_at(job.outline, cuts_of(job), at) == :corner
}

fn crosses(cuts: [Cut], first: Int, last: Int) -> Bool {
  cuts.any(cut => cut.first < last and first < cut.last)
}

// The most stitches by which a slope that's surely too steep falls short, or 0 if there's none.
fn worst_shortfall(job: Job) -> Int {
  cuts = cuts_of(job)
  var worst = 0
  for last, to in job.outline {
    for first, from in job.outline[..last] {
      if crosses(cuts, first, last) { continue }
      found = budget(job, from, to)
      if found.needed > found.at_full_rate
          or [first, last].all(at => turn_at(job.outline, cuts, at) == :corner) {
        worst = max(worst, found.needed - found.on_permitted_rows)
      }
    }
  }

  worst
}

fn may_be_corner(job: Job, point: Point) -> Bool {
  any at, each_point in job.outline {
    each_point.unmarked() == point.unmarked()
      and turn_at(job.outline, cuts_of(job), at) != :straight
  }
}

fn check_slope(job: Job, slope: Slope) {
  check_sizes(job)
  expect oversized_step(job) is none

  points = job.outline.map(point => point.unmarked())
  first =
    points.find(slope.from.unmarked()) else panic("the slope starts at a point of the outline")
  last = points.find(slope.to.unmarked()) else panic("the slope ends at a point of the outline")
  expect first < last and not crosses(cuts_of(job), first, last)

  found = budget(job, slope.from, slope.to)
  expect slope.needed == found.needed and slope.possible == found.on_permitted_rows
  expect slope.needed - slope.possible >= max(worst_shortfall(job), 1)
  expect found.needed > found.at_full_rate
    or (may_be_corner(job, slope.from) and may_be_corner(job, slope.to))
}

// zigzags.tests checks that the slopes below it do need its rows.
fn check_crowded_slope(job: Job, slope: Slope) {
  check_sizes_and_slopes(job)
  expect may_be_corner(job, slope.from) and may_be_corner(job, slope.to)
  expect 0 <= slope.possible < slope.needed == budget(job, slope.from, slope.to).needed

  // The outline turns back where the slope starts.
  turn = slope.from.width_mm.units
  expect job.outline.any(point => {
    point.height_mm <= slope.from.height_mm
      and (point.width_mm.units - turn) * (slope.to.width_mm.units - turn) > 0
  })
}

fn oversized_step(job: Job) -> (Int, Int)? {
  steps_of(job, cuts_of(job)).first_where(step => step.1 > job.machine.max_cast_off)
}

// The lowest unmarked part that the spans leave too few rows, or cast-off that has no row at all.
fn short_of_rows(job: Job) -> Slope? {
  cuts = cuts_of(job)
  for at in 0..=cuts.size {
    from = job.outline[cuts.get(at - 1)?.last else 0]
    to = job.outline[cuts.get(at)?.first else (job.outline.size - 1)]
    rows = List.filled_by(rows_for(job), i => i + 1).count(row => {
      is_permitted(job, row)
        and not is_in_span(job, cuts, row)
        and cuts.count(cut => cut.top < row * job.swatch.washed_height_mm.units) == at
    })

    slope = slope_with(job, from, to, rows)
    if slope.needed > slope.possible { return slope }
    if cuts.get(at) is some(cut) and cut.rows.is_empty() {
      return slope_with(job, to, job.outline[cut.last], 0)
    }
  }

  none
}

// What takes the rows, in a job that's short of them.
fn cause_of_shortage(job: Job) -> Cause {
  slope = short_of_rows(job) else panic("the job is short of rows")
  cuts = cuts_of(job)
  if cuts.any(cut => cut.rows.is_empty()) { return :no_permitted_row }
  is_between = any i in 1..cuts.size {
    job.outline[cuts[i - 1].last].unmarked() == slope.from
      and job.outline[cuts[i].first].unmarked() == slope.to
  }

  if is_between { :two_cast_offs } else { :one_cast_off }
}

fn slope_with(job: Job, from: Point, to: Point, rows: Int) -> Slope {
  change = stitches_for(job, to) - stitches_for(job, from)
  Slope { from, to, needed: change.abs(), possible: rows * largest_step(job, change) }.unmarked()
}

fn has_point(job: Job, point: Point) -> Bool {
  job.outline.any(other => other.unmarked() == point.unmarked())
}

pub fn check_refusal(job: Job, refusal: Refusal) {
  match refusal {
    :too_short => expect rows_for(job) == 0
    :too_long(rows) => expect rows == rows_for(job) and rows > 10_000
    :too_narrow(point) => expect has_point(job, point) and is_too_narrow(job, point)
    :too_wide(point, stitches) => {
      expect has_point(job, point) and is_too_wide(job, point)
      expect stitches == stitches_for(job, point)
    }
    :cast_off_too_large(row, stitches) => {
      check_sizes(job)
      expect oversized_step(job) == (row, stitches)
    }
    :too_steep(:own_rows, slope) => check_slope(job, slope)
    :too_steep(:slopes_below, slope) => check_crowded_slope(job, slope)
    :too_steep(cause, slope) => {
      check_sizes_and_slopes(job)
      expect not cuts_of(job).is_empty() and short_of_rows(job) == slope.unmarked()
      expect cause == cause_of_shortage(job)
    }
    :out_of_tolerance(_) => panic("no tolerance was given")
  }
}

fn check_sizes(job: Job) {
  expect 1 <= rows_for(job) <= 10_000
  expect not job.outline.any(point => is_too_narrow(job, point) or is_too_wide(job, point))
}

fn check_sizes_and_slopes(job: Job) {
  check_sizes(job)
  expect oversized_step(job) is none and worst_shortfall(job) == 0
}

pub fn check_nothing_to_refuse(job: Job) {
  check_sizes_and_slopes(job)
  expect short_of_rows(job) is none
}

// Whether a tolerance gets the job fitted. The tests here and in zigzags.tests check the planner's
// verdict on it with no forbidden rows, where its cast-offs may make other steps.
pub fn can_be_fitted(job: Job) -> Bool {
  machine = Machine { ..job.machine, max_cast_off: 10_000 }
  _ = plan(Job { ..job, machine, pattern: Pattern { ..job.pattern, forbidden_rows: [] } }) catch _ {
    return false
  }

  oversized_step(job) is none and short_of_rows(job) is none
}

// Checks the job's verdict, and names it. A steep slope is named after what makes it so.
fn checked_verdict(job: Job) -> Text {
  _ = plan(job) catch refusal {
    check_refusal(job, refusal)
    return match refusal {
      :too_short => "short"
      :too_long(_) => "long"
      :too_narrow(_) => "narrow"
      :too_wide(_, _) => "wide"
      :too_steep(:own_rows, slope) => broken_limit(job, slope)
      :too_steep(:slopes_below, _) => "crowded"
      :cast_off_too_large(_, _) => "oversized"
      :too_steep(:no_permitted_row | :one_cast_off, _) => "out of rows"
      :too_steep(:two_cast_offs, _) => "squeezed"
      :out_of_tolerance(_) => panic("no tolerance was given")
    }
  }

  check_nothing_to_refuse(job)
  "plan"
}

fn broken_limit(job: Job, slope: Slope) -> Text {
  found = budget(job, slope.from, slope.to)
  if found.needed <= found.at_full_rate { return "rows" }
  single = budget(Job { ..job, pattern: Pattern {} }, slope.from, slope.to)
  if single.needed <= single.at_full_rate { "repeats" } else { "rate" }
}

test "a job is refused just when the model says so, and with the model's numbers" {
  var rng = random.new(4), seen = Map<Text, Int>()
  for i in 0..6000 {
    job = if i % 2 == 0 { random_job(edit rng) } else { varied_job(edit rng) }
    seen.increment(checked_verdict(job))
  }

  for verdict in ["plan", "short", "narrow", "wide", "rate", "repeats", "rows"] {
    expect (seen.get(verdict) else 0) >= 50
  }
}

test "a job with cast-offs is refused just when the model says so, and for its first reason" {
  var rng = random.new(14), seen = Map<Text, Int>()
  for _ in 0..6000 { seen.increment(checked_verdict(cast_off_job(edit rng))) }
  for verdict in ["plan", "narrow", "oversized", "rate", "rows", "out of rows", "squeezed"] {
    expect (seen.get(verdict) else 0) >= 50
  }
}

// Adds points that lie exactly on the outline's lines.
fn redrawn(edit rng: random.Rng, outline: [Point]) -> List<Point> {
  var points: List<Point> = [outline[0]]
  for at in 1..outline.size {
    (from, to) = (outline[at - 1], outline[at])
    rise = to.height_mm.units - from.height_mm.units
    gain = to.width_mm.units - from.width_mm.units
    parts = if rise == 0 { 1 } else { rise.gcd(gain) }
    for done in 1..parts {
      if rng.below(parts) >= 6 { continue }
      points.push(Point {
        height_mm: Length.units(from.height_mm.units + rise / parts * done),
        width_mm: Length.units(from.width_mm.units + gain / parts * done),
      })
    }

    points.push(to)
  }

  points
}

test "more points on the same lines change nothing, unless they show the rate is exceeded" {
  var rng = random.new(5), same_plans = 0
  for _ in 0..4000 {
    job = random_job(edit rng)
    finer = Job { ..job, outline: redrawn(edit rng, job.outline) }
    verdict = checked_verdict(finer)
    planned = plan(job) catch _ {
      expect verdict != "plan"
      continue
    }

    if verdict is "rate" | "repeats" { continue }
    expect plan(finer) == planned
    if finer.outline.size > job.outline.size { same_plans += 1 }
  }

  expect same_plans > 500
}

// The machine's rate is half a stitch a row outward, and a stitch and a half inward.
test "a line below the machine's rate gets one verdict, however many rounded points draw it" {
  var rng = random.new(8), seen = Map<Bool, Int>()
  for _ in 0..500 {
    height = 2000 + rng.below(6000)
    gain = height * (rng.below(190) - 145) / 100
    from: (Length, Length) = (0, 150)
    to = (Length.units(height), Length.units(15_000 + gain))
    first = 1 + rng.below(40)
    band = Pattern { forbidden_rows: [RowRange { from: first, to: first + rng.below(30) }] }
    plain = checked_verdict(square_job([from, to], band))
    finer = square_job(line(from, to, 3 + rng.below(200)), band)
    _ = plan(finer) catch _ {
      expect plain != "plan"
      seen.increment(false)
      continue
    }

    expect plain == "plan"
    seen.increment(true)
  }

  expect seen[true] > 100 and seen[false] > 100
}
