// Finds an outline's cast-offs, and puts their repeats on rows. Heights and widths are in ticks.
part proofs/cast_offs

import ./bounds { point_height, point_width }
import ./job { Job }
import ./outline { Point }
import ./pattern { are_rising_rows, are_rows_below }

// Marked lines lead from the outline's point at `first` to the one at `last`.
pub data Marks { first: Int, last: Int }

// Its span is the heights from `bottom` to `top`, and has the permitted rows `start..end`. `counts`
// has the repeats below each of those rows, and then above the last.
pub data CastOff { marks: Marks, bottom: Int, top: Int, start: Int, end: Int, counts: List<Int> }

// ## What a cast-off is

// Whether these are all of some neighbouring marked lines, and their ends have different counts.
pub spec fn Marks.are_of(self, job: Job) -> Bool {
  0 <= @first < @last < job.outline.size
    and not job.outline[@first].cast_off
    and every at in @first + 1..@last + 1 { job.outline[at].cast_off }
    and (@last == job.outline.size - 1 or not job.outline[@last + 1].cast_off)
    and job.repeats_at(job.outline[@first]) != job.repeats_at(job.outline[@last])
}

// Whether these are all of an outline's cast-offs, in order.
pub spec fn are_all_marks(job: Job, marked: [Marks]) -> Bool {
  every marks in marked { marks.are_of(job) }
    and every marks: Marks {
      if marks.are_of(job) { marked.has(marks) }
    }
    and every j in 0..marked.size {
      every i in 0..j { marked[i].last < marked[j].first }
    }
}

// Whether a line crosses the middle of a repeat's washed width below a height, in half ticks.
// Repeats are numbered from the edge stitches outward.
spec fn crosses_below(job: Job, from: Point, to: Point, repeat: Int, half_ticks: Int) -> Bool {
  (bottom, top) = (point_height(job.swatch, from), point_height(job.swatch, to))
  (widest, narrowest) = (point_width(job.swatch, from), point_width(job.swatch, to))
  twice_middle = job.exact_width(repeat - 1) + job.exact_width(repeat)
  (top - bottom) * (2 * widest - twice_middle) < (half_ticks - 2 * bottom) * (widest - narrowest)
}

// Whether the marked line that has a repeat's middle is below a height there, or else isn't.
spec fn Marks.cross(self, job: Job, repeat: Int, half_ticks: Int, is_below: Bool) -> Bool {
  0 <= @first and @last < job.outline.size and every next in @first + 1..@last + 1 {
    (from, to) = (job.outline[next - 1], job.outline[next])
    if job.repeats_at(to) < repeat <= job.repeats_at(from) {
      crosses_below(job, from, to, repeat, half_ticks) == is_below
    }
  }
}

// Whether each repeat is on the nearest row, with a tie going to the higher. Its middle is then
// crossed below halfway to every higher row, and not below halfway to any lower one.
pub spec fn CastOff.is_on_nearest_rows(self, job: Job, permitted_rows: [Int]) -> Bool {
  @has_sizes(permitted_rows) and every at in @start..@end {
    every repeat in @counts[at - @start + 1] + 1..@counts[at - @start] + 1 {
      every other in 0..permitted_rows.size {
        halfway = (permitted_rows[at] + permitted_rows[other]) * job.swatch.washed_height_mm.units
        other == at or @marks.cross(job, repeat, halfway, other > at)
      }
    }
  }
}

pub spec fn CastOff.has_sizes(self, permitted_rows: [Int]) -> Bool {
  0 <= @start < @end <= permitted_rows.size and @counts.size == @end - @start + 1
}

// Whether its counts go down from its first point's to its last point's.
pub spec fn CastOff.has_its_counts(self, job: Job) -> Bool {
  @marks.are_of(job)
    and @counts.size >= 2
    and @counts[0] == job.repeats_at(job.outline[@marks.first])
    and @counts[@counts.size - 1] == job.repeats_at(job.outline[@marks.last])
    and every count in @counts { @counts[@counts.size - 1] <= count <= @counts[0] }
    and every i in 1..@counts.size { @counts[i] <= @counts[i - 1] }
}

// Whether its span is just what has its points and its steps' row tops, and `start..end` are the
// permitted rows whose tops are in that.
spec fn CastOff.has_its_span(self, job: Job, permitted_rows: [Int]) -> Bool {
  if not (@marks.are_of(job) and @has_sizes(permitted_rows)) { return false }
  row_height = job.swatch.washed_height_mm.units
  lowest = point_height(job.swatch, job.outline[@marks.first])
  highest = point_height(job.swatch, job.outline[@marks.last])
  0 <= @bottom <= lowest
    and highest <= @top
    and (@bottom == lowest
      or (@bottom == permitted_rows[@start] * row_height and @counts[0] != @counts[1]))
    and (@top == highest
      or (@top == permitted_rows[@end - 1] * row_height
        and @counts[@counts.size - 2] != @counts[@counts.size - 1]))
    and are_rows_below(permitted_rows, row_height, @start, @bottom)
    and are_rows_below(permitted_rows, row_height, @end, @top + 1)
}

pub spec fn CastOff.is_placed(self, job: Job, permitted_rows: [Int]) -> Bool {
  @has_its_counts(job)
    and @has_its_span(job, permitted_rows)
    and @stays_near_its_marks(job, permitted_rows)
}

// ## Finding and placing them

// Leaves out marked lines that end with the count that they began with.
pub fn marks_of(job: Job) -> List<Marks> {
  claim never panics
  claim are_all_marks(job, result)

  var found = List<Marks>(), first = 0
  for last, point in job.outline {
    invariant 0 <= first <= max(last - 1, 0) and not job.outline[first].cast_off
    invariant every at in first + 1..last { job.outline[at].cast_off }
    invariant every marks in found { marks.are_of(job) and marks.last < last }
    invariant every marks: Marks {
      if marks.are_of(job) and marks.last < last { found.has(marks) }
    }

    invariant every j in 0..found.size {
      every i in 0..j { found[i].last < found[j].first }
    }

    if not point.cast_off {
      first = last
    } else if job.outline.get(last + 1)?.cast_off != true
        and job.repeats_at(job.outline[first]) != job.repeats_at(point) {
      found.push(Marks { first, last })
    }
  }

  found
}

pub fn place(job: Job, permitted_rows: [Int], marks: Marks) -> CastOff {
  proved require marks.are_of(job)
    and are_rising_rows(permitted_rows)
    and not permitted_rows.is_empty()
  claim never panics
  claim result.marks == marks and result.is_placed(job, permitted_rows)
  claim result.is_on_nearest_rows(job, permitted_rows)

  (from, to) = (job.outline[marks.first], job.outline[marks.last])
  row_height = job.swatch.row_ticks()
  var bottom = job.swatch.height_ticks(from.height_mm), top = job.swatch.height_ticks(to.height_mm)
  var start = permitted_rows.partition_point(row => row * row_height < bottom)
  var end = permitted_rows.partition_point(row => row * row_height <= top)
  proof marks_narrow_and_rise(job, marks)
  prove are_rows_below(permitted_rows, row_height, start, bottom)
  prove are_rows_below(permitted_rows, row_height, end, top + 1)
  prove start <= end

  // The nearest row to a repeat may be the next one below the marks, or the next above them.
  if repeats_left(job, permitted_rows, marks, start) != job.repeats_at(from) {
    start -= 1
    bottom = permitted_rows[start] * row_height
  }

  if repeats_left(job, permitted_rows, marks, end) != job.repeats_at(to) {
    top = permitted_rows[end] * row_height
    end += 1
  }

  counts = List.filled_by(end - start + 1, i => repeats_left(job, permitted_rows, marks, start + i))
  placed = CastOff { marks, bottom, top, start, end, counts }
  proof counts_go_down(job, permitted_rows, placed)
  proof rows_are_nearest(job, permitted_rows, placed)
  placed
}

// The repeats that it casts off on the permitted row at `at`.
pub spec fn CastOff.share_of(self, at: Int) -> Int {
  if 0 <= at - @start < @counts.size - 1 {
    @counts[at - @start] - @counts[at - @start + 1]
  } else {
    0
  }
}

pub fn CastOff.removes(self, at: Int) -> Int {
  if @start <= at < @end { @counts[at - @start] - @counts[at - @start + 1] } else { 0 }
}

// The count that a cast-off leaves after that many permitted rows. A repeat waits for the next row
// if the lines cross its middle at least halfway up to there. So the count is the nearest to their
// width at that height.
fn repeats_left(job: Job, permitted_rows: [Int], marks: Marks, done: Int) -> Int {
  proved require marks.are_of(job) and are_rising_rows(permitted_rows)
  proved require 0 <= done <= permitted_rows.size
  claim never panics
  claim is_left(job, permitted_rows, marks, done, result)

  if done == 0 { return job.repeats_at(job.outline[marks.first]) }
  if done == permitted_rows.size { return job.repeats_at(job.outline[marks.last]) }
  repeats_at_height(
    job,
    marks,
    (permitted_rows[done - 1] + permitted_rows[done]) * job.swatch.row_ticks(),
  )
}

// The height is in half ticks, to keep it exact. A level line at that height is still to come.
fn repeats_at_height(job: Job, marks: Marks, half_ticks: Int) -> Int {
  proved require marks.are_of(job)
  claim never panics
  claim marks.leave(job, half_ticks, result)

  next =
    job.outline.partition_point(point => 2 * job.swatch.height_ticks(point.height_mm) < half_ticks)
  count = if next <= marks.first {
    job.repeats_at(job.outline[marks.first])
  } else if next > marks.last {
    job.repeats_at(job.outline[marks.last])
  } else {
    repeats_on_line(job, job.outline[next - 1], job.outline[next], half_ticks)
  }

  proof one_line_decides(job, marks, half_ticks, next, count)
  count
}

fn repeats_on_line(job: Job, from: Point, to: Point, half_ticks: Int) -> Int {
  proved require 2 * point_height(job.swatch, from) < half_ticks <= 2 * point_height(job.swatch, to)
  proved require from.width_mm > to.width_mm
  claim never panics
  claim line_leaves(job, from, to, half_ticks, result)

  (bottom, top) = (job.swatch.height_ticks(from.height_mm), job.swatch.height_ticks(to.height_mm))
  (widest, narrowest) = (job.swatch.width_ticks(from.width_mm), job.swatch.width_ticks(to.width_mm))
  twice_lost = ((widest - narrowest) * (half_ticks - 2 * bottom)).ceil_div(top - bottom)
  twice_inside_edge = 2 * (widest - job.width_of(0)) - twice_lost
  count = (twice_inside_edge + job.repeat_width()).floor_div(2 * job.repeat_width())
  proof nearest_count_is_left(job, from, to, half_ticks, twice_lost, count)
  count
}
