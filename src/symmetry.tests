import random
import ./counting_model { rows_for, stitches_for }
import ./draws { banded_job, cast_off_job, random_job, varied_job }
import ./fixtures { flat_bed, merino_job, notation, square_job }
import ./machine { Machine }
import ./model { knit }
import ./outline { Point }
import ./pattern { Pattern }

test "each half has its own edge stitches, and is rounded by itself" {
  pattern = Pattern { repeat: 3, edge_stitches: 2 }
  whole = plan_both_edges(square_job([(0, 15.4), (32, 3.4)], pattern))
  expect (whole.rows, whole.cast_on, whole.final_stitches) == (32, 28, 4)
  expect notation(whole.instructions) == "4x(8:-3)"
}

test "both halves have to fit the bed, all the way up" {
  expect plan_both_edges(square_job([(0, 100.49), (20, 100.49)])).cast_on == 200

  (points, widest): (List<(Length, Length)>, Length) = each(
    ([(0, 100.5), (40, 90)], 0),
    ([(0, 95), (20, 100.5), (40, 95)], 20),
    ([(0, 90), (40, 100.5)], 40),
  )
  expect plan(square_job(points)).rows == 40
  expect plan_both_edges(square_job(points)) fails refusal
    and refusal == :too_wide(Point { height_mm: widest, width_mm: 100.5 }, 202)
}

test "the halves don't share the odd needle of a bed" {
  job = square_job([(0, 100), (20, 100)], machine: Machine { ..flat_bed, needles: 199 })
  expect plan_both_edges(job) fails :too_wide(_, 200)

  one_stitch = square_job([(0, 1), (20, 1)], machine: Machine { ..flat_bed, needles: 1 })
  expect plan_both_edges(one_stitch) fails :too_wide(_, 2)
}

test "a whole piece is too wide before it's too steep or out of tolerance, but not too short" {
  expect plan_both_edges(merino_job("0,500 10,600")) fails :too_wide(_, 360)
  expect plan_both_edges(merino_job("0,500 400,600"), 0) fails :too_wide(_, 360)
  expect plan_both_edges(merino_job("0,600 1,600")) fails :too_short
}

fn refusal_for_size(job: Job) -> Refusal? {
  if rows_for(job) == 0 { return :too_short }
  for point in job.outline {
    half = stitches_for(job, point)
    if half < max(job.pattern.edge_stitches, 1) { return :too_narrow(point) }
    if half + half > job.machine.needles { return :too_wide(point, half + half) }
  }

  none
}

// Checks the whole piece against its half, which other tests check, and names its verdict.
fn checked_verdict(job: Job, tolerance: Length?) -> Text {
  if refusal_for_size(job) is some(expected) {
    expect plan_both_edges(job, tolerance) fails refusal and refusal == expected
    return if expected is :too_wide(_, _) { "wide" } else { "small" }
  }

  half = plan(job, tolerance) catch expected {
    expect plan_both_edges(job, tolerance) fails refusal and refusal == expected
    return "as the half"
  }

  whole = plan_both_edges(job, tolerance)
  expect (whole.rows, whole.height_mm) == (half.rows, half.height_mm)
  expect whole.departure == half.departure and whole.instructions == half.instructions

  counts = knit(whole)
  expect counts == knit(half).map(stitches => stitches + stitches)
  expect counts.last() == whole.final_stitches
  expect counts.all(stitches => stitches <= job.machine.needles)
  if counts.has(job.machine.needles) { "full bed" } else { "plan" }
}

test "a drawn piece is two of its half, on a bed that just holds it or just doesn't" {
  var rng = random.new(15), seen = Map<Text, Int>()
  for _ in 0..1000 {
    for drawn in [
      random_job(edit rng),
      varied_job(edit rng),
      banded_job(edit rng),
      cast_off_job(edit rng),
    ] {
      var widest = 1
      for point in drawn.outline { widest = max(widest, stitches_for(drawn, point)) }
      machine = Machine { ..drawn.machine, needles: 2 * widest - 1 + rng.below(3) }
      tolerance: Length? = if rng.below(2) == 0 { none } else { Length.units(rng.below(2000)) }
      seen.increment(checked_verdict(Job { ..drawn, machine }, tolerance))
    }
  }

  for verdict in ["plan", "full bed", "wide", "small", "as the half"] {
    expect (seen.get(verdict) else 0) >= 100
  }
}
