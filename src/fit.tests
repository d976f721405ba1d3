import ./fixtures { square, square_job, whole_part }
import ./swatch { Length }

fn fitted(points: [(Length, Length)], permitted_rows: [Int]) -> List<Int> {
  job = square_job(points)
  rows = square.nearest_rows(job.top().height_mm)
  ends = Ends { first: job.repeats_at(job.outline[0]), last: job.repeats_at(job.top()) }
  part = whole_part(job.outline, permitted_rows, rows)
  closest_repeats(job, ends, outline.stretches_of(job.outline, square, permitted_rows, rows, part))
}

test "a straight edge keeps its count" {
  expect fitted([(0, 50.4), (6, 50.4)], [2, 4, 6]) == [50, 50, 50, 50]
  expect fitted([(0, 50), (6, 50)], []) == [50]
}

test "a gentle slope steps halfway between two counts" {
  expect fitted([(0, 50), (8, 51)], [2, 4, 6, 8]) == [50, 50, 51, 51, 51]
}

// This is before refinement, which can change the ends of a steep slope. See closeness.tests.
test "an even slope has even steps" {
  expect fitted([(0, 50), (8, 42)], [2, 4, 6, 8]) == [50, 48, 46, 44, 42]
}

test "the knitting gets ahead of the outline before a gap in the permitted rows" {
  expect fitted([(0, 50), (32, 58)], [2, 4, 6, 8, 26, 28, 30, 32])
    == [50, 51, 52, 53, 54, 55, 56, 57, 58]
  expect fitted([(0, 50), (16, 46)], [2, 4]) == [50, 49, 46]
}
