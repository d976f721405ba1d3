// Checks that a gentle, even slope never has a double step where two single ones would fit closer.
import ./fixtures { cotton, flat_12, marked_job }
import ./job { Job }
import ./model { cast_off_steps, knit }
import ./shaping { Plan, plan }
import ./swatch { Millimetres }

fn summary(planned: Plan) -> (Int, Int, Int, Millimetres) {
  (planned.rows, planned.cast_on, planned.final_stitches, planned.departure.mm)
}

// The row and the change of each step that isn't a cast-off.
fn ordinary_steps(planned: Plan) -> List<(Int, Int)> {
  (counts, cast_offs) = (knit(planned), cast_off_steps(planned))
  List
    .filled_by(planned.rows, i => (i + 1, counts[i + 1] - counts[i]))
    .filter(step => step.1 != 0 and not cast_offs.any(cast_off => cast_off.0 == step.0))
}

fn check_single_steps(planned: Plan, change: Int, last_rows: [Int]) {
  steps = ordinary_steps(planned)
  expect steps.all(step => step.1 == change)
  expect steps.last_items(2).map(step => step.0) == last_rows
}

test "a gentle slope ends with single decreases, and doesn't skip a row" {
  planned = plan(marked_job("0,135 168,44"))
  expect summary(planned) == (67, 41, 13, 4.38)
  check_single_steps(planned, -1, [64, 66])
}

test "a gentle slope ends with single increases" {
  planned = plan(Job { ..marked_job("0,30 195,270", machine: flat_12), swatch: cotton })
  expect summary(planned) == (83, 8, 76, 4.28)
  check_single_steps(planned, 1, [82, 83])
}

test "a raglan has single decreases above its underarm" {
  planned = plan(Job { ..marked_job("0,243 283,243 283,231* 513,116"), swatch: cotton })
  expect summary(planned) == (219, 68, 32, 4.8) and cast_off_steps(planned) == [(122, 3)]
  check_single_steps(planned, -1, [216, 218])
}

test "a double step stays if it fits closer than two single ones" {
  planned = plan(marked_job("0,279 258,279 258,255* 512,134"))
  expect summary(planned) == (205, 84, 40, 5.01) and cast_off_steps(planned) == [(104, 7)]
  expect ordinary_steps(planned)[..2] == [(106, -2), (110, -1)]
}
