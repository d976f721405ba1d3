// Random jobs, for the tests that compare the planner with a model.
import random { Rng }
import ./fixtures { line, square, square_job }
import ./job { Job }
import ./machine { Machine }
import ./outline { Point }
import ./pattern { Pattern, RowRange }
import ./swatch { Length, Millimetres, Swatch }

// Whole millimetres on a square swatch make ties, and put points exactly on rows.
pub fn random_job(edit rng: Rng) -> Job {
  grain = if rng.below(2) == 0 { 100 } else { 1 }
  var points = List<Point>(), height = 0, width = 3000
  for _ in 0..2 + rng.below(5) {
    width = max(width + (rng.below(1400) - 700) / grain * grain, 0)
    points.push(Point { height_mm: Millimetres.units(height), width_mm: Millimetres.units(width) })
    is_level = rng.below(8) == 0 and points.count(point => point.height_mm.units == height) == 1
    if not is_level { height += (1 + rng.below(2500 / grain)) * grain }
  }

  var forbidden_rows = List<RowRange>()
  for _ in 0..rng.below(3) {
    from = 1 + rng.below(40)
    forbidden_rows.push(RowRange { from, to: from + rng.below(15), interval: 1 + rng.below(4) })
  }

  Job {
    outline: points,
    swatch: Swatch {
      stitches: 30,
      rows: 40,
      washed_width_mm: Millimetres.units(if grain == 1 { 2000 + rng.below(4000) } else { 3000 }),
      washed_height_mm: Millimetres.units(if grain == 1 { 2000 + rng.below(4000) } else { 4000 }),
    },
    machine: Machine {
      needles: 30 + rng.below(40),
      max_increase: rng.below(5),
      max_decrease: rng.below(7),
      shaping_interval: 1 + rng.below(4),
    },
    pattern: Pattern { repeat: 1 + rng.below(3), edge_stitches: rng.below(20), forbidden_rows },
  }
}

// A number from `low` to `high`. Small ones come up as often as large ones, and so do the limits.
fn of_any_size(edit rng: Rng, low: Int, high: Int) -> Int {
  if rng.below(10) == 0 {
    return if rng.below(2) == 0 { low } else { high }
  }

  low + rng.below(max((high - low) >> rng.below(10), 1))
}

fn any_swatch(edit rng: Rng) -> Swatch {
  Swatch {
    stitches: of_any_size(edit rng, 1, 1000),
    rows: of_any_size(edit rng, 1, 1000),
    washed_width_mm: Millimetres.units(of_any_size(edit rng, 100, 1_000_000)),
    washed_height_mm: Millimetres.units(of_any_size(edit rng, 100, 1_000_000)),
  }
}

// Draws in hundredths of a stitch and of a row, so that the piece is small enough for a model
// whatever the swatch. Most lines are within the machine's rate, and a few are just over it.
fn outline_for(edit rng: Rng, swatch: Swatch, machine: Machine, pattern: Pattern) -> List<Point> {
  count = of_any_size(edit rng, 2, 40)
  var points = List<Point>(), rows = 0, stitches = 100 * pattern.edge_stitches + rng.below(4000)
  for _ in 0..count {
    point = Point {
      height_mm: length(rows * swatch.washed_height_mm.units / (100 * swatch.rows)),
      width_mm: length(stitches * swatch.washed_width_mm.units / (100 * swatch.stitches)),
    }

    if points.count(other => other.height_mm == point.height_mm) < 2 { points.push(point) }
    rise = if rng.below(10) == 0 { 0 } else { rng.below(12_000 / count) }
    limit = each_way(edit rng, machine) / pattern.repeat * pattern.repeat
    stitches += limit * max(rise / machine.shaping_interval, 50) * rng.below(115) / 100
    stitches += rng.below(60) - 30
    rows += rise
  }

  points
}

fn each_way(edit rng: Rng, machine: Machine) -> Int {
  if rng.below(2) == 0 { machine.max_increase } else { -machine.max_decrease }
}

fn length(hundredths: Int) -> Length { Length.units(hundredths.clamp(0, 1_000_000)) }

// Has any swatch that a catalog can hold, and up to 40 points.
pub fn varied_job(edit rng: Rng) -> Job {
  swatch = any_swatch(edit rng)
  machine = Machine {
    needles: 40 + rng.below(60),
    max_increase: rng.below(6),
    max_decrease: rng.below(8),
    shaping_interval: 1 + rng.below(6),
  }

  forbidden_rows = List.filled_by(rng.below(4), _ => {
    from = 1 + rng.below(60)
    RowRange { from, to: from + rng.below(20), interval: 1 + rng.below(4) }
  })

  pattern = Pattern { repeat: 1 + rng.below(4), edge_stitches: rng.below(3) * 4, forbidden_rows }
  Job { outline: outline_for(edit rng, swatch, machine, pattern), swatch, machine, pattern }
}

// Has long lines within the machine's rate, which cross several bands of forbidden rows.
pub fn banded_job(edit rng: Rng) -> Job {
  repeat = 1 + rng.below(2)
  machine = Machine {
    needles: 200,
    max_increase: repeat * (1 + rng.below(3)),
    max_decrease: repeat * (1 + rng.below(3)),
    shaping_interval: 1 + rng.below(2),
  }

  forbidden_rows = List.filled_by(2 + rng.below(3), _ => {
    from = 1 + rng.below(80)
    RowRange { from, to: from + rng.below(16) }
  })

  var points = List<(Length, Length)>(), height = 0, width = 10_000
  for _ in 0..2 + rng.below(4) {
    points.push((length(height), length(width)))
    rise = 1000 + rng.below(3000)
    height += rise
    width += each_way(edit rng, machine) * rise / machine.shaping_interval * rng.below(90) / 100
  }

  square_job(points, Pattern { repeat, forbidden_rows }, machine)
}

// Ends with a straight slope of less than a repeat for each shaping row, whose first point is
// returned too. Half are raglans, above a marked underarm, and some are drawn with many points.
pub fn gentle_job(edit rng: Rng) -> (Job, Point) {
  pattern = Pattern { repeat: 1 + rng.below(3), edge_stitches: rng.below(3) }
  machine = Machine {
    needles: 400,
    max_increase: rng.below(4) * pattern.repeat,
    max_decrease: rng.below(4) * pattern.repeat,
    max_cast_off: 40,
    shaping_interval: 1 + rng.below(3),
  }

  var points = List<Point>()
  var from = Point { height_mm: 0, width_mm: length(15_000 + rng.below(300)) }
  if rng.below(2) == 0 {
    wider = Point { height_mm: 0, width_mm: length(from.width_mm.units + rng.below(1000) + 1) }
    from = Point { ..from, height_mm: length(1 + rng.below(1000)), cast_off: true }
    points = [wider, Point { ..wider, height_mm: from.height_mm }]
  }

  rise = 500 + rng.below(3000)
  gain = rise * pattern.repeat * (rng.below(199) - 99) / (100 * machine.shaping_interval)
  to = (length(from.height_mm.units + rise), length(from.width_mm.units + gain))
  slope =
    line((from.height_mm, from.width_mm), to, if rng.below(4) == 0 { 3 + rng.below(20) } else { 2 })
  outline =
    points + [from] + slope[1..].map(((height_mm, width_mm)) => Point { height_mm, width_mm })
  (Job { outline, swatch: square, machine, pattern }, from)
}

// Marks lines of another job, and adds more after some of its points. They're often close together,
// at an end of the outline, or too short to remove a repeat.
pub fn cast_off_job(edit rng: Rng) -> Job {
  job = match rng.below(4) {
    0 => varied_job(edit rng)
    1 => banded_job(edit rng)
    else => random_job(edit rng)
  }

  stitch = job.swatch.washed_width_mm.units / job.swatch.stitches
  row = job.swatch.washed_height_mm.units / job.swatch.rows
  var points = List<Point>(), raised = 0, widened = 15 * stitch
  for point in job.outline {
    add_point(edit points, point, raised, widened, rng.below(2) == 0)
    if rng.below(job.outline.size + 2) >= 2 { continue }
    for added in 0..1 + rng.below(4) {
      is_marked = added % 2 == 0 or rng.below(3) == 0
      raised += row * rng.below(5) / 2
      widened -= stitch * (if is_marked { rng.below(16) } else { rng.below(4) - 1 }) / 2
      add_point(edit points, point, raised, widened, is_marked)
    }
  }

  machine = Machine {
    ..job.machine,
    needles: job.machine.needles + 15,
    max_cast_off: rng.below(30),
  }

  Job { ..job, outline: points, machine }
}

// Has short lines that go in and out around its cast-offs, in a band of forbidden rows that
// lengthens their spans. Its lengths are whole or half counts, so many ends meet and figures tie.
pub fn notched_job(edit rng: Rng) -> Job {
  var points = List<Point>(), height = 0, width = 10_000
  for _ in 0..3 + rng.below(8) {
    change = if rng.below(2) == 0 { 0 } else { 50 * (rng.below(25) - 16) }
    is_marked = rng.below(2) == 0
    add_point(edit points, Point { height_mm: 0, width_mm: 0 }, height, width + change, is_marked)
    if points[points.size - 1].cast_off { width += change }
    height += 50 * rng.below(6)
  }

  points.push(Point { height_mm: length(height + 50 + 50 * rng.below(8)), width_mm: length(width) })
  from = 1 + rng.below(8)
  pattern = Pattern {
    repeat: 1 + rng.below(4),
    forbidden_rows: [RowRange { from, to: from + rng.below(8) }],
  }

  machine = Machine {
    needles: 200,
    max_increase: 12,
    max_decrease: 12,
    max_cast_off: 100,
    shaping_interval: 1 + rng.below(3),
  }

  Job { outline: points, swatch: square, machine, pattern }
}

// Leaves out a point or a mark that a request can't have.
fn add_point(edit points: List<Point>, near: Point, raised: Int, widened: Int, is_marked: Bool) {
  (height_mm, width_mm) =
    (length(near.height_mm.units + raised), length(near.width_mm.units + widened))
  if points.count(other => other.height_mm == height_mm) == 2 { return }
  cast_off = is_marked
    and points.last() is some(from)
    and from.width_mm > width_mm
    and from.width_mm - width_mm >= height_mm - from.height_mm
  points.push(Point { height_mm, width_mm, cast_off })
}
