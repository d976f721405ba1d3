// Checks what a tolerance decides, and that it changes nothing else.
import random
import ./departures { Departure }
import ./draws { banded_job, cast_off_job, random_job, varied_job }
import ./fixtures { flat_12, merino_job, notation }
import ./model { check_against_model, in_ticks, least_possible_departure }
import ./slopes { Slope }
import ./verdicts { can_be_fitted }

test "a bowed sleeve that's too steep for its forbidden rows is knitted within a tolerance" {
  bowed = merino_job("0,100 100,121.5 120,125.68 400,180", [(41, 52)])
  expect plan(bowed) fails :too_steep(:own_rows, _)
  expect plan(bowed, 5) fails :out_of_tolerance(Departure { mm: 5.17, .. })

  planned = plan(bowed, 6)
  expect (planned.rows, planned.cast_on, planned.final_stitches) == (160, 30, 54)
  expect planned.departure.mm == 5.17
}

test "a tolerance limits what a straight sleeve may make up for" {
  sleeve = merino_job("0,100 400,200", [(1, 80)])
  expect plan(sleeve).departure.mm == 51.25
  expect plan(sleeve, 10) fails :out_of_tolerance(Departure { mm: 51.25, from_row: 1, to_row: 82 })
}

test "no tolerance helps if the permitted rows can't reach the final count" {
  sleeve = merino_job("0,100 400,200", [(1, 120)])
  expect plan(sleeve, 10_000) fails :too_steep(:own_rows, Slope { needed: 30, possible: 20, .. })
}

test "a flare inside a cuff is too steep, or with a tolerance too far off" {
  flared = merino_job("0,100 50,130 400,140", [(1, 20)])
  expect plan(flared) fails :too_steep(:own_rows, _)
  expect plan(flared, 10) fails :out_of_tolerance(Departure { mm: 30.15, .. })
}

test "no tolerance flattens a slope that's too steep for the machine" {
  steep = merino_job("0,100 20,130 400,140")
  expect plan(steep, 100) fails :too_steep(:own_rows, Slope { needed: 9, possible: 4, .. })

  // The numbers still count the forbidden rows, as they do without a tolerance.
  cuffed = merino_job("0,100 20,130 400,140", [(1, 4)])
  expect plan(cuffed, 100) fails :too_steep(:own_rows, Slope { needed: 9, possible: 2, .. })
}

test "a tolerance lets slopes share a row only if it's the pattern that leaves them too few" {
  bulge = merino_job("0,100 100,114 200,100", [(1, 39), (41, 80)], flat_12)
  expect plan(bulge) fails :too_steep(:slopes_below, _)
  expect plan(bulge, 14).departure.mm == 14

  teeth = List.filled_by(21, i => "{Length.units(250 * i)},{100 + 4 * (i % 2)}").join(" ")
  expect plan(merino_job(teeth), 10_000) fails :too_steep(:slopes_below, _)
}

test "a tolerance lets a part make up for forbidden rows, unless any part is out of rows" {
  flared = "0,200 50,230 200,240 200,220*"
  expect plan(merino_job("{flared} 300,220", [(1, 20)])) fails :too_steep(:own_rows, _)
  expect plan(merino_job("{flared} 300,220", [(1, 20)]), 100).final_stitches == 66

  // The flare is still the reason that's given, since it's the one without a tolerance.
  squeezed = merino_job("{flared} 210,200 210,180* 300,180", [(1, 20)])
  expect plan(squeezed) fails :too_steep(:own_rows, Slope { needed: 9, possible: 1, .. })
  expect plan(squeezed, 100) fails :too_steep(:own_rows, Slope { needed: 9, possible: 1, .. })
}

test "a bulge inside a span is left off, and the departure is the cast-off's if that's larger" {
  bulge = merino_job("0,200 95,200 110,207 125,200 130,200 130,170* 300,170", [(37, 80)])
  expect plan(bulge) fails :too_steep(:own_rows, _)
  expect notation(plan(bulge, 40).instructions) == "1x(36:-9*) 1x(84:0)"
  expect plan(bulge, 40).departure == Departure { mm: 40, from_row: 36, to_row: 36 }
}

test "a tolerance gets a refused job fitted just when the model says so, and as closely" {
  var rng = random.new(11), fitted_count = 0, refused_count = 0
  for _ in 0..1000 {
    for job in [
      random_job(edit rng),
      varied_job(edit rng),
      banded_job(edit rng),
      cast_off_job(edit rng),
    ] {
      if gets_a_plan(job) {
        expect can_be_fitted(job)
        continue
      }

      planned = plan(job, 10_000) catch refusal {
        expect can_be_fitted(job) == (refusal is :out_of_tolerance(_))
        refused_count += 1
        continue
      }

      expect can_be_fitted(job)
      departure = check_against_model(job, planned)
      expect in_ticks(job, departure) == in_ticks(job, least_possible_departure(job, planned))
      fitted_count += 1
    }
  }

  expect fitted_count > 200 and refused_count > 200
}

fn gets_a_plan(job: Job) -> Bool {
  _ = plan(job) catch _ { return false }
  true
}
