import ./fixtures { merino_job }

fn laid_out(job: Job) -> Layout { layout_of(job, job.swatch.nearest_rows(job.top().height_mm)) }

fn oversized(points: Str) -> (Int, Int)? {
  job = merino_job(points)
  laid_out(job).oversized_step(job)
}

// The stitches that the lowest short part needs, and those that are possible.
fn shortage(points: Str) -> (Int, Int)? {
  job = merino_job(points)
  laid_out(job).shortage(job).map(((_, slope)) => (slope.needed, slope.possible))
}

test "the lowest step over the machine's limit is found, though two cast-offs make it" {
  expect oversized("0,200 100,200 100,66.67* 200,66.67") is none
  expect oversized("0,400 100,400 100,263* 200,263 200,50*") == (40, 41)
  expect oversized("0,200 99,200 99,130* 101,130 101,60* 200,60") == (40, 42)
}

test "a part has only the rows that the spans beside it leave" {
  expect shortage("0,200 100,200 100,180* 110,170 110,140* 200,140") is none
  expect shortage("0,200 100,200 100,180* 110,160 110,140* 200,140") == (6, 3)
  expect shortage("0,200 99,200 99,180* 101,177 101,140* 200,140") == (1, 0)
  expect shortage("0,200 99,200 99,180* 101,183") == (1, 0)
}

test "a cast-off needs a permitted row" {
  job = merino_job("0,200 100,200 100,170* 200,170", [(1, 80)])
  expect laid_out(job).shortage(job)
    is some((:no_permitted_row, Slope { needed: 9, possible: 0, .. }))

  unmarked = laid_out(merino_job("0,200 100,200 100,199* 200,199", [(1, 80)]))
  expect unmarked.parts.size == 1 and unmarked.unplaced is none
}
