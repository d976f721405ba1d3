import ./fixtures { forbidding, line, square_job }
import ./pattern { Pattern }
import ./swatch { Length }

// Returns the heights of the slope that's too steep, with the stitches needed and possible.
fn steep_part(
  points: [(Length, Length)],
  pattern: Pattern = Pattern {},
) -> (Length, Length, Int, Int)? {
  job = square_job(points, pattern)
  rows = job.swatch.nearest_rows(points[points.size - 1].0)
  slope = try too_steep(job, corners.joints_of(job), pattern.list_permitted_rows(job.machine, rows))
  (slope.from.height_mm, slope.to.height_mm, slope.needed, slope.possible)
}

test "a slope at the machine's limit passes, and one more stitch doesn't" {
  expect steep_part([(0, 50), (20, 60)]) is none
  expect steep_part([(0, 50), (20, 61)]) == (0, 20, 11, 10)
  expect steep_part([(0, 50), (20, 20)]) is none
  expect steep_part([(0, 50), (20, 19)]) == (0, 20, 31, 30)
}

test "a steep slope isn't spread over the straight rows around it" {
  expect steep_part([(0, 50), (100, 50), (110, 56), (200, 56)]) == (100, 110, 6, 5)
  expect steep_part([(0, 50), (101, 50), (111, 56), (200, 56)]) == (101, 111, 6, 5)
  expect steep_part([(0, 50), (101, 50), (111, 55), (200, 55)]) is none
}

test "drawing a slope as many short lines doesn't change the verdict" {
  at_limit = List.filled_by(41, i => (Length.units(50 * i), Length.units(5000 + 25 * i)))
  expect steep_part(at_limit) is none

  twice_that = List.filled_by(21, i => (Length.units(100 * i), Length.units(5000 + 100 * i)))
  expect steep_part(twice_that) == (0, 20, 20, 10)
}

test "a level step has to fit in one move" {
  expect steep_part([(0, 50), (11, 50), (11, 47), (40, 47)]) is none
  expect steep_part([(0, 50), (11, 50), (11, 46), (40, 46)]) == (11, 11, 4, 3)
}

test "a spike between two shaping rows isn't overlooked" {
  expect steep_part([(0, 50), (10.2, 50), (10.4, 70), (10.6, 50), (40, 50)]) == (10.2, 10.4, 20, 1)
}

test "forbidden rows and part repeats don't count" {
  expect steep_part([(0, 50), (20, 60)], forbidding(8, 8)) == (0, 20, 10, 9)
  expect steep_part([(0, 50), (40, 50), (50, 51), (90, 51)], forbidding(20, 70)) == (40, 50, 1, 0)
  expect steep_part([(0, 50), (20, 28)], Pattern { repeat: 2 }) == (0, 20, 22, 20)
  expect steep_part([(0, 48), (200, 44)], Pattern { repeat: 4 }) == (0, 200, 4, 0)
}

test "the rest of a line makes up for forbidden rows, however many points draw it" {
  points = each(2, 3, 7, 11, 41, 300)
  expect steep_part(line((0, 50), (40, 64), points), forbidding(11, 22)) is none
  expect steep_part(line((0, 50), (40, 65), points), forbidding(11, 22)) == (0, 40, 15, 14)
}

test "a slope on forbidden rows isn't spread over the gentler lines around it" {
  points = each(2, 3, 7, 41)
  bent = [(0, 50)] + line((40, 51), (60, 56), points) + [(100, 57)]
  expect steep_part(bent, forbidding(41, 60)) == (40, 60, 5, 1)
}

// The ends of this line round to 10 stitches apart, though they're 10.8 apart.
test "a line just over the machine's rate passes by rounding, unless a point on it shows that" {
  expect steep_part([(0, 49.6), (20, 60.4)]) is none
  expect steep_part([(0, 49.6), (2, 50.68), (20, 60.4)]) is none
  expect steep_part([(0, 49.6), (9, 54.46), (11, 55.54), (20, 60.4)]) == (9, 11, 2, 1)
}
