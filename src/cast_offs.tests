import ./fixtures { merino_job }
import ./pattern { Row }

fn placed(job: Job) -> (CastOff, List<Int>) {
  permitted_rows =
    job.pattern.list_permitted_rows(job.machine, job.swatch.nearest_rows(job.top().height_mm))
  (place(job, permitted_rows, marks_of(job)[0]), permitted_rows)
}

// The row and the repeats of each of the first cast-off's steps.
fn steps_for(points: Str, bands: [(Row, Row)] = []) -> List<(Int, Int)> {
  (cast_off, permitted_rows) = placed(merino_job(points, bands))
  List
    .filled_by(permitted_rows.size, at => (permitted_rows[at], cast_off.removes(at)))
    .filter(step => step.1 != 0)
}

// The first cast-off's span, in whole millimetres.
fn span_for(points: Str, bands: [(Row, Row)] = []) -> (Int, Int) {
  job = merino_job(points, bands)
  (cast_off, _) = placed(job)
  (cast_off.bottom / job.swatch.height_ticks(1), cast_off.top / job.swatch.height_ticks(1))
}

test "neighbouring marked lines make one cast-off, unless it would remove nothing" {
  expect marks_of(merino_job("0,200 0,199* 5,190* 50,190 50,189* 90,189 90,180*"))
    == [Marks { first: 0, last: 2 }, Marks { first: 5, last: 6 }]
}

test "a level cast-off goes on the nearest permitted row, and a tie goes to the higher" {
  expect steps_for("0,200 101,200 101,170* 200,170") == [(40, 9)]
  expect steps_for("0,200 102.49,200 102.49,170* 200,170") == [(40, 9)]
  expect steps_for("0,200 102.5,200 102.5,170* 200,170") == [(42, 9)]
  expect steps_for("0,200 101,200 101,170* 200,170", [(37, 44)]) == [(36, 9)]
  expect steps_for("0,200 0,170* 200,170") == [(2, 9)]
  expect steps_for("0,200 203,200 203,170*") == [(80, 9)]
}

test "a shoulder's repeats go on the rows nearest to their middles" {
  expect steps_for("0,195 600,195 625,85*")
    == [(240, 4), (242, 6), (244, 7), (246, 7), (248, 6), (250, 3)]

  // The second stitch's middle is crossed just halfway between rows 40 and 42.
  expect steps_for("0,200 100,200 105,190* 200,190") == [(40, 1), (42, 2)]
}

test "a span has a cast-off's points, and the tops of its rows" {
  expect span_for("0,200 101,200 101,170* 200,170") == (100, 101)
  expect span_for("0,200 101,200 109,170* 200,170") == (100, 110)
  expect span_for("0,200 99,200 101,170* 200,170") == (99, 101)
  expect span_for("0,200 101,200 101,170* 200,170", [(37, 44)]) == (90, 101)
}
