// Finds an outline's cast-offs, and puts their repeats on rows. Heights and widths are in ticks.
import ./job { Job }
import ./outline { Point }

// Marked lines lead from the outline's point at `first` to the one at `last`.
pub data Marks { first: Int, last: Int }

// Its span is the heights from `bottom` to `top`, and has the shaping rows `start..end`. `counts`
// has the repeats below each of those rows, and then above the last.
pub data CastOff { marks: Marks, bottom: Int, top: Int, start: Int, end: Int, counts: List<Int> }

// Leaves out marked lines that end with the count that they began with.
pub fn marks_of(job: Job) -> List<Marks> {
  var found = List<Marks>(), first = 0
  for last, point in job.outline {
    if not point.cast_off {
      first = last
    } else if job.outline.get(last + 1)?.cast_off != true
        and job.repeats_at(job.outline[first]) > job.repeats_at(point) {
      found.push(Marks { first, last })
    }
  }

  found
}

pub fn place(job: Job, shaping_rows: [Int], marks: Marks) -> CastOff {
  (from, to) = (job.outline[marks.first], job.outline[marks.last])
  row_height = job.swatch.row_ticks()
  var bottom = job.swatch.height_ticks(from.height_mm), top = job.swatch.height_ticks(to.height_mm)
  var start = shaping_rows.partition_point(row => row * row_height < bottom)
  var end = shaping_rows.partition_point(row => row * row_height <= top)

  // The nearest row to a repeat may be the next one below the marks, or the next above them.
  if repeats_left(job, shaping_rows, marks, start) != job.repeats_at(from) {
    start -= 1
    bottom = shaping_rows[start] * row_height
  }

  if repeats_left(job, shaping_rows, marks, end) != job.repeats_at(to) {
    top = shaping_rows[end] * row_height
    end += 1
  }

  counts = List.filled_by(end - start + 1, i => repeats_left(job, shaping_rows, marks, start + i))
  CastOff { marks, bottom, top, start, end, counts }
}

// The repeats that it casts off on the shaping row at `at`.
pub fn CastOff.removes(self, at: Int) -> Int {
  if @start <= at < @end { @counts[at - @start] - @counts[at - @start + 1] } else { 0 }
}

// The count that a cast-off leaves after that many shaping rows. A repeat waits for the next row if
// the lines cross its middle at least halfway up to there. So the count is the nearest to their
// width at that height.
fn repeats_left(job: Job, shaping_rows: [Int], marks: Marks, done: Int) -> Int {
  if done == 0 { return job.repeats_at(job.outline[marks.first]) }
  if done == shaping_rows.size { return job.repeats_at(job.outline[marks.last]) }
  repeats_at_height(
    job,
    marks,
    (shaping_rows[done - 1] + shaping_rows[done]) * job.swatch.row_ticks(),
  )
}

// The height is in half ticks, to keep it exact. A level line at that height is still to come.
fn repeats_at_height(job: Job, marks: Marks, half_ticks: Int) -> Int {
  points = job.outline[marks.first..marks.last + 1]
  next = points.partition_point(point => 2 * job.swatch.height_ticks(point.height_mm) < half_ticks)
  if next == 0 { return job.repeats_at(points[0]) }
  if next == points.size { return job.repeats_at(points[next - 1]) }
  repeats_on_line(job, points[next - 1], points[next], half_ticks)
}

fn repeats_on_line(job: Job, from: Point, to: Point, half_ticks: Int) -> Int {
  (bottom, top) = (job.swatch.height_ticks(from.height_mm), job.swatch.height_ticks(to.height_mm))
  (widest, narrowest) = (job.swatch.width_ticks(from.width_mm), job.swatch.width_ticks(to.width_mm))
  twice_lost = ((widest - narrowest) * (half_ticks - 2 * bottom)).ceil_div(top - bottom)
  (2 * (widest - job.width_of(0)) - twice_lost + job.repeat_width()).floor_div(
    2 * job.repeat_width()
  )
}
