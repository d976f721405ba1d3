// Checks that a poor fit in one place never excuses a poor fit in another.
import random
import ./cast_off_model { cuts_of }
import ./draws { banded_job, cast_off_job, random_job, varied_job }
import ./fixtures { flat_12, merino_job, notation, square_job }
import ./job { Job }
import ./model { check_against_model, counts_after, distance, in_ticks, knit, widths_beside }
import ./shaping { plan }
import ./swatch { Length }

// Tries every other way of knitting each run of rows. Returns the first and the last row of a run
// that could be a whole repeat closer.
fn poorly_fitted_run(job: Job, counts: [Int]) -> (Int, Int)? {
  repeat_width = F64(job.pattern.repeat * job.swatch.washed_width_mm.units)
  cuts = cuts_of(job)
  widths = List.filled_by(counts.size, at => widths_beside(job, at + 1, cuts))
  departures =
    List.filled_by(counts.size, at => in_ticks(job, distance(job, counts[at], widths[at])))
  for first in 2..counts.size {
    // A way that gets further off than this can't be a repeat closer, wherever the run ends.
    limit = (departures[first - 1..].max() else panic("there's a row")) - repeat_width

    // For each count, the least departure with which the run can get to it.
    var ways = Map.of_pairs([(counts[first - 2], 0.0)]), planned = 0.0
    for last in first..counts.size {
      var next = Map<Int, F64>()
      for before, so_far in ways {
        for after in counts_after(job, cuts, last - 1, before) {
          departure = max(so_far, in_ticks(job, distance(job, after, widths[last - 1])))
          if departure <= limit { next[after] = min(departure, next.get(after) else departure) }
        }
      }

      ways = next
      planned = max(planned, departures[last - 1])
      for stitches, departure in ways {
        if departure <= planned - repeat_width
            and counts_after(job, cuts, last, stitches).has(counts[last]) {
          return (first, last)
        }
      }
    }
  }

  none
}

test "no run of rows in a plan could be knitted a whole repeat closer" {
  set_time_limit(120s)
  var rng = random.new(10), planned_count = 0
  for _ in 0..2000 {
    for job in [random_job(edit rng), varied_job(edit rng), banded_job(edit rng)] {
      // A tolerance adds the curves that have to make up for forbidden rows.
      planned = plan(job) catch _ {
        plan(job, 10_000) catch _ { continue }
      }

      expect poorly_fitted_run(job, knit(planned)) == none
      _ = check_against_model(job, planned)
      planned_count += 1
    }
  }

  expect planned_count > 2000
}

test "no run of rows around fixed cast-offs could be knitted a whole repeat closer" {
  var rng = random.new(13), planned_count = 0
  for _ in 0..5000 {
    job = cast_off_job(edit rng)
    planned = plan(job, 10_000) catch _ { continue }
    expect poorly_fitted_run(job, knit(planned)) == none
    if not cuts_of(job).is_empty() { planned_count += 1 }
  }

  expect planned_count > 1000
}

test "a bulge across forbidden rows is knitted, though a cuff departs by more" {
  planned = plan(
    merino_job(
      "0,100 200,150 250,150 251,160 299,160 300,150 400,150",
      [(1, 20), (101, 119)],
      flat_12,
    )
  )

  expect (planned.rows, planned.cast_on, planned.final_stitches) == (160, 30, 45)
  expect planned.departure.mm == 13.13
  expect knit(planned)[100..120].all(stitches => stitches is 46 | 47)
}

test "a cuff doesn't spoil the fit of a sleeve's cap" {
  job = merino_job("0,100 400,200 450,110", [(1, 20)])
  planned = plan(job)
  expect (planned.rows, planned.cast_on, planned.final_stitches) == (180, 30, 33)
  expect planned.departure.mm == 13.75

  counts = knit(planned)
  for row in 61..=181 {
    expect distance(job, counts[row - 1], widths_beside(job, row)) < 9.34
  }
}

test "a straight sleeve gets ahead before a band of forbidden rows, though it has a cuff too" {
  planned = plan(merino_job("0,100 400,200", [(1, 20), (101, 119)]))
  expect planned.departure.mm == 13.75
  expect knit(planned)[100..120].all(stitches => stitches is 50 | 51)
}

test "a slope of a stitch in so many shaping rows keeps its even steps" {
  for spacing in 2..=40 by 2 {
    for change in [-1, 1] {
      top = (Length.units(1000 * spacing), Length.units(5000 + 1000 * change))
      counts = knit(plan(square_job([(0, 50), top])))
      rows =
        List.filled_by(counts.size - 1, i => i + 1).filter(row => counts[row] != counts[row - 1])
      expect rows == List.filled_by(10, i => rows[0] + i * spacing)
    }
  }
}

// Ten steps of 2 would leave rows 3 to 20 2 mm off, where these are 1 mm off. See NOTES.md.
test "a slope of several stitches a step keeps them even, apart from its first and last" {
  expect notation(plan(square_job([(0, 50), (20, 30)])).instructions)
    == "1x(2:-3) 8x(2:-2) 1x(2:-1)"
}

// A steep edge has to get a little ahead of its outline, which near the machine's rate takes
// several of its largest steps.
test "a straight edge's steps are spread evenly, after its opening ones and before its last" {
  for gain in -6000..=2000 by 37 {
    counts = knit(plan(square_job([(0, 100), (40, Length.units(10_000 + gain))])))
    steps = List.filled_by(18, i => counts[2 * i + 4] - counts[2 * i + 3])
    rest = steps[steps.find_where(change => change != -3) else steps.size..]
    for size in 1..rest.size {
      totals = List.filled_by(rest.size - size + 1, at => rest[at..at + size].sum())
      expect totals.all(total => totals.all(other => total - other <= 1))
    }
  }
}
