// Judges edges that turn back from the knitter's side, by trying every way of knitting them.
import random
import ./counting_model { can_change }
import ./fixtures { flat_bed, forbidding, line, merino_job, square_job }
import ./job { Job }
import ./machine { Machine }
import ./pattern { Pattern, RowRange }
import ./shaping { plan }
import ./slopes { Slope }
import ./swatch { Length }
import ./verdicts { check_refusal }

// On the square swatch, with every point a tip whose width is a whole number of repeats.
fn random_zigzag(edit rng: random.Rng) -> Job {
  repeat = 1 + rng.below(2)
  machine = Machine {
    needles: 200,
    max_increase: repeat + rng.below(4),
    max_decrease: repeat + rng.below(4),
    shaping_interval: 1 + rng.below(4),
  }

  forbidden_rows = List.filled_by(rng.below(3), _ => {
    from = 1 + rng.below(20)
    RowRange { from, to: from + rng.below(8), interval: 1 + rng.below(4) }
  })

  grain = if rng.below(2) == 0 { 100 } else { 1 }
  var points = List<(Length, Length)>(), height = 0, stitches = 50, direction = 1 - 2 * rng.below(2)
  for _ in 0..3 + rng.below(8) {
    points.push((Length.units(height), Length.units(100 * stitches)))
    height += (1 + rng.below(250 * machine.shaping_interval / grain)) * grain
    stitches += direction * repeat * (1 + rng.below(4 / repeat))
    direction = -direction
  }

  square_job(points, Pattern { repeat, forbidden_rows }, machine)
}

// Whether some permitted knitting has each tip's stitches in turn, on a row that's within a shaping
// interval of the tip. The final count is one more row.
fn can_knit_every_tip(job: Job) -> Bool {
  interval = 100 * job.machine.shaping_interval

  // A way is the stitches on the needles, and how many tips have been knitted.
  var ways = Set.of([(job.outline[0].width_mm.units / 100, 0)])
  for row in 1..=(job.top().height_mm.units + 50) / 100 + 1 {
    var next = Set<(Int, Int)>()
    for (stitches, done) in ways {
      tip = job.outline[done]
      is_at_tip = 100 * stitches == tip.width_mm.units
        and 100 * (row - 1) - interval <= tip.height_mm.units <= 100 * row + interval
      if is_at_tip and done + 1 == job.outline.size { return true }
      for change in -job.machine.max_decrease..=job.machine.max_increase {
        if not can_change(job, row, change) { continue }
        next.add((stitches + change, if is_at_tip { done + 1 } else { done }))
      }
    }

    ways = next
  }

  false
}

test "an edge that turns back gets a plan only if every one of its tips could be knitted" {
  var rng = random.new(9), seen = Map<Text, Int>()
  for _ in 0..6000 {
    job = random_zigzag(edit rng)
    _ = plan(job) catch refusal {
      if refusal is :too_steep(:slopes_below, _) {
        expect not can_knit_every_tip(job)
        check_refusal(job, refusal)
        seen.increment("crowded")
      }

      continue
    }

    expect can_knit_every_tip(job)
    seen.increment("plan")
  }

  expect seen["plan"] > 500 and seen["crowded"] > 50
}

test "both sides of a peak can't have the row at its tip, however many points draw them" {
  points = each(2, 3, 20, 300)
  peak = line((0, 50), (20, 60), points) + line((20, 60), (61, 30), points)
  expect plan(square_job(peak, forbidding(30, 48))).rows == 61

  one_row_short = square_job(peak, forbidding(30, 50))
  expect plan(one_row_short) fails :too_steep(:slopes_below, Slope { needed: 30, possible: 27, .. })
}

test "teeth that are too fine for the shaping rows are refused, though no side is over the rate" {
  teeth = List.filled_by(21, i => (Length.units(100 * i), Length.units(5000 + 100 * (i % 2))))
  job = square_job(teeth, machine: Machine { ..flat_bed, max_increase: 3 })
  expect plan(job) fails :too_steep(:slopes_below, Slope { needed: 1, possible: 0, .. })
}

test "a traced edge that wavers by less than a stitch is knitted straight, even around a tie" {
  traced = List.filled_by(401, i => (Length.units(10 * i), Length.units(5000 + 99 * (i % 2))))
  expect plan(square_job(traced)).departure.mm == 0.99
}

test "teeth are judged within their own part, and a cast-off isn't the side of one" {
  teeth = "0,200 50,200 50,100* 52.5,104 55,100 57.5,104 60,100 62.5,104 65,100 67.5,104 100,104"
  expect plan(merino_job(teeth)) fails :too_steep(:slopes_below, _)
  expect plan(merino_job("0,100 50,120 50,100* 100,120 100,100* 150,120")).final_stitches == 36
}
