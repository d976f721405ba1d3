// Checks that a poor fit in one place never excuses a poor fit in another.
import ./fixtures { flat_12, merino_job }
import ./model { distance, knit, widths_beside }
import ./shaping { plan }

test "a bulge across forbidden rows is knitted, though a cuff departs by more" {
  planned = plan(
    merino_job(
      [(0, 100), (200, 150), (250, 150), (251, 160), (299, 160), (300, 150), (400, 150)],
      [(1, 20), (101, 119)],
      flat_12,
    )
  )

  expect (planned.rows, planned.cast_on, planned.final_stitches) == (160, 30, 45)
  expect planned.departure.mm == 13.13
  expect knit(planned)[100..120].all(stitches => stitches is 46 | 47)
}

test "a cuff doesn't spoil the fit of a sleeve's cap" {
  job = merino_job([(0, 100), (400, 200), (450, 110)], [(1, 20)])
  planned = plan(job)
  expect (planned.rows, planned.cast_on, planned.final_stitches) == (180, 30, 33)
  expect planned.departure.mm == 13.75

  counts = knit(planned)
  for row in 61..=181 {
    expect distance(job, counts[row - 1], widths_beside(job, row)) < 9.34
  }
}

test "a straight sleeve gets ahead before a band of forbidden rows, though it has a cuff too" {
  planned = plan(merino_job([(0, 100), (400, 200)], [(1, 20), (101, 119)]))
  expect planned.departure.mm == 13.75
  expect knit(planned)[100..120].all(stitches => stitches is 50 | 51)
}
