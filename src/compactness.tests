// How long the instructions are. The claims only say that no plain repetition is left in them.
import random
import ./fixtures { square_job }
import ./instructions { Instruction, Run, Step, compact }
import ./shaping { plan }
import ./swatch { Length }

fn entries(instructions: [Instruction]) -> Int {
  instructions.sum(instruction => instruction.runs.size)
}

// Tries every way of cutting the runs into parts, and every group of up to 16 that repeats to fill
// a part.
fn fewest_entries(runs: [Run]) -> Int {
  var fewest = List.filled_by(runs.size + 1, end => end)
  for end in 1..=runs.size {
    for size in 1..=16 {
      var start = end - size
      while start >= 0 and runs[start..start + size] == runs[end - size..end] {
        fewest[end] = min(fewest[end], fewest[start] + size)
        start -= size
      }
    }
  }

  fewest[runs.size]
}

fn check_is_shortest(instructions: [Instruction]) {
  var runs = List<Run>()
  for instruction in instructions {
    for _ in 0..instruction.times { runs.extend(instruction.runs) }
  }

  expect entries(instructions) == fewest_entries(runs)
}

test "no other grouping of any steps takes fewer entries" {
  var rng = random.new(3)
  for _ in 0..2000 {
    var steps = List<Step>()
    for _ in 0..rng.below(8) {
      rhythm = List.filled_by(1 + rng.below(6), _ => Step { rows: 1 + rng.below(2), change: 1 })
      for _ in 0..1 + rng.below(6) { steps.extend(rhythm) }
    }

    check_is_shortest(compact(steps))
  }
}

test "no other grouping of a straight edge's steps takes fewer entries" {
  for rows in 360..=400 {
    for stitches in 21..=200 by 3 {
      top = (Length.units(100 * rows), Length.units(100 * stitches))
      check_is_shortest(plan(square_job([(0, 20), top])).instructions)
    }
  }
}

test "a rhythm of up to 16 steps is written once, however often it's worked" {
  var rng = random.new(1)
  for _ in 0..2000 {
    // The last step differs from the first, or the two would be counted as one run.
    rhythm = List.filled_by(rng.below(16), _ => Step { rows: 1 + rng.below(3), change: 1 })
      + [Step { rows: 2, change: -1 }]
    var steps = List<Step>()
    for _ in 0..1 + rng.below(40) { steps.extend(rhythm) }
    expect entries(compact(steps)) <= rhythm.size
  }
}

test "an edge that moves one stitch every so many shaping rows takes three entries at most" {
  for gap in 2..=20 by 2 {
    for stitches in -40..=40 {
      if stitches == 0 { continue }
      top = (Length.units(100 * gap * stitches.abs()), Length.units(100 * (50 + stitches)))
      expect entries(plan(square_job([(0, 50), top])).instructions) <= 3
    }
  }
}

// Its rhythm has `stitches` steps in `rows` rows, and its two ends may take a few entries more.
test "a straight edge's instructions don't grow with its length, once its rhythm has come round" {
  for rows in 2..=24 by 2 {
    for stitches in 1..=rows / 2 {
      for times in [3, 4, 7, 12] {
        top = (Length.units(100 * rows * times), Length.units(100 * (20 + stitches * times)))
        expect entries(plan(square_job([(0, 20), top])).instructions) <= stitches + 5
      }
    }
  }
}

// These limits are just above what the planner achieves today, so that a change for the worse is
// noticed.
test "straight edges of any slope take few entries on average" {
  var rng = random.new(2), counts = List<Int>()
  for _ in 0..2000 {
    bottom = (Length.units(0), Length.units(5000 + rng.below(100)))
    top = (Length.units(2000 + rng.below(40_000)), Length.units(500 + rng.below(15_000)))
    planned = plan(square_job([bottom, top])) catch _ { continue }
    counts.push(entries(planned.instructions))
  }

  expect counts.size > 1500 and counts.sum() < 10 * counts.size
  expect counts.all(count => count <= 50)
}
