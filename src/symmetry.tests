import ./fixtures { flat_bed, merino_job, notation, square_job }
import ./machine { Machine }
import ./outline { Point }
import ./pattern { Pattern }

test "each half has its own edge stitches, and is rounded by itself" {
  pattern = Pattern { repeat: 3, edge_stitches: 2 }
  whole = plan_both_edges(square_job([(0, 15.4), (32, 3.4)], pattern))
  expect (whole.rows, whole.cast_on, whole.final_stitches) == (32, 28, 4)
  expect notation(whole.instructions) == "4x(8:-3)"
}

test "both halves have to fit the bed, all the way up" {
  expect plan_both_edges(square_job([(0, 100.49), (20, 100.49)])).cast_on == 200

  (points, widest): (List<(Length, Length)>, Length) = each(
    ([(0, 100.5), (40, 90)], 0),
    ([(0, 95), (20, 100.5), (40, 95)], 20),
    ([(0, 90), (40, 100.5)], 40),
  )
  expect plan(square_job(points)).rows == 40
  expect plan_both_edges(square_job(points)) fails refusal
    and refusal == :too_wide(Point { height_mm: widest, width_mm: 100.5 }, 202)
}

test "the halves don't share the odd needle of a bed" {
  job = square_job([(0, 100), (20, 100)], machine: Machine { ..flat_bed, needles: 199 })
  expect plan_both_edges(job) fails :too_wide(_, 200)

  one_stitch = square_job([(0, 1), (20, 1)], machine: Machine { ..flat_bed, needles: 1 })
  expect plan_both_edges(one_stitch) fails :too_wide(_, 2)
}

test "a whole piece is too wide before it's too steep or out of tolerance, but not too short" {
  expect plan_both_edges(merino_job([(0, 500), (10, 600)])) fails :too_wide(_, 360)
  expect plan_both_edges(merino_job([(0, 500), (400, 600)]), 0) fails :too_wide(_, 360)
  expect plan_both_edges(merino_job([(0, 600), (1, 600)])) fails :too_short
}
