// Why the counts halfway between permitted rows put each repeat on its nearest row.
part of cast_offs

// Whether its first row is the nearest to some height from its first point up, and its last row to
// some height up to its last point.
spec fn CastOff.stays_near_its_marks(self, job: Job, permitted_rows: [Int]) -> Bool {
  @marks.are_of(job) and every done in 1..permitted_rows.size {
    halfway = halfway_above(job, permitted_rows, done)
    (done <= @start or 2 * point_height(job.swatch, job.outline[@marks.first]) < halfway)
      and (done >= @end or halfway <= 2 * point_height(job.swatch, job.outline[@marks.last]))
  }
}

// In half ticks, from the top of that many permitted rows to the top of the next.
spec fn halfway_above(job: Job, permitted_rows: [Int], done: Int) -> Int {
  if not (0 < done < permitted_rows.size) { return 0 }
  (permitted_rows[done - 1] + permitted_rows[done]) * job.swatch.washed_height_mm.units
}

spec fn line_leaves(job: Job, from: Point, to: Point, half_ticks: Int, count: Int) -> Bool {
  job.repeats_at(to) <= count <= job.repeats_at(from)
    and every repeat in job.repeats_at(to) + 1..job.repeats_at(from) + 1 {
      crosses_below(job, from, to, repeat, half_ticks) == (repeat > count)
    }
}

// Whether a count has just the repeats whose middles aren't crossed below a height.
spec fn Marks.leave(self, job: Job, half_ticks: Int, count: Int) -> Bool {
  if not @are_of(job) { return false }
  (from, to) = (job.outline[@first], job.outline[@last])
  job.repeats_at(to) <= count <= job.repeats_at(from)
    and (count == job.repeats_at(from) or 2 * point_height(job.swatch, from) < half_ticks)
    and (count == job.repeats_at(to) or half_ticks <= 2 * point_height(job.swatch, to))
    and every repeat in job.repeats_at(to) + 1..job.repeats_at(from) + 1 {
      @cross(job, repeat, half_ticks, repeat > count)
    }
}

spec fn is_left(job: Job, permitted_rows: [Int], marks: Marks, done: Int, count: Int) -> Bool {
  if not marks.are_of(job) { return false }
  if done == 0 { return count == job.repeats_at(job.outline[marks.first]) }
  if done == permitted_rows.size { return count == job.repeats_at(job.outline[marks.last]) }
  marks.leave(job, halfway_above(job, permitted_rows, done), count)
}

spec fn CastOff.has_what_is_left(self, job: Job, permitted_rows: [Int]) -> Bool {
  are_rising_rows(permitted_rows)
    and @marks.are_of(job)
    and @has_sizes(permitted_rows)
    and every i in 0..@counts.size { is_left(job, permitted_rows, @marks, @start + i, @counts[i]) }
}

proof fn marks_narrow_and_rise(job: Job, marks: Marks) {
  require marks.are_of(job)
  claim every j in marks.first..marks.last + 1 {
    every i in marks.first..j {
      job.repeats_at(job.outline[j]) <= job.repeats_at(job.outline[i])
        and point_height(job.swatch, job.outline[i]) <= point_height(job.swatch, job.outline[j])
    }
  } by {
    counts_narrow(job, marks, i, j)
  }
}

proof fn counts_narrow(job: Job, marks: Marks, lower: Int, higher: Int) {
  require marks.are_of(job) and marks.first <= lower <= higher <= marks.last
  decreases higher
  claim job.repeats_at(job.outline[higher]) <= job.repeats_at(job.outline[lower])

  if lower < higher {
    counts_narrow(job, marks, lower, higher - 1)
    prove job.outline[higher].width_mm < job.outline[higher - 1].width_mm
  }
}

// A count has just the repeats whose middles are within its point's width.
proof fn middle_is_within(job: Job, point: Point, repeat: Int) {
  claim (repeat <= job.repeats_at(point))
    == (job.exact_width(repeat - 1) + job.exact_width(repeat) <= 2 * point_width(job.swatch, point))
}

proof fn nearest_count_is_left(
  job: Job,
  from: Point,
  to: Point,
  half_ticks: Int,
  twice_lost: Int,
  count: Int,
) {
  spec rise = point_height(job.swatch, to) - point_height(job.swatch, from)
  spec loss = point_width(job.swatch, from) - point_width(job.swatch, to)
  spec risen = half_ticks - 2 * point_height(job.swatch, from)
  spec twice_width = 2 * point_width(job.swatch, from) - twice_lost

  require loss > 0 and 0 < risen <= 2 * rise
  require (twice_lost - 1) * rise < loss * risen <= twice_lost * rise
  require job.exact_width(count - 1) + job.exact_width(count)
    <= twice_width
    < job.exact_width(count) + job.exact_width(count + 1)

  claim line_leaves(job, from, to, half_ticks, count)

  prove 0 < twice_lost <= 2 * loss
  prove every repeat in job.repeats_at(to) + 1..job.repeats_at(from) + 1 {
    crosses_below(job, from, to, repeat, half_ticks) == (repeat > count)
  } by {
    prove (repeat > count) == (twice_width < job.exact_width(repeat - 1) + job.exact_width(repeat))
  }
}

proof fn crosses_between_its_ends(job: Job, from: Point, to: Point, repeat: Int, half_ticks: Int) {
  spec bottom = point_height(job.swatch, from)
  spec top = point_height(job.swatch, to)

  require job.repeats_at(to) < repeat <= job.repeats_at(from) and bottom <= top

  claim if half_ticks <= 2 * bottom { not crosses_below(job, from, to, repeat, half_ticks) }
  claim if half_ticks > 2 * top { crosses_below(job, from, to, repeat, half_ticks) }

  middle_is_within(job, from, repeat)
  middle_is_within(job, to, repeat)
}

// The lines below the one that ends at `next` have cast off all their repeats, and those above it
// have cast off none.
proof fn one_line_decides(job: Job, marks: Marks, half_ticks: Int, next: Int, count: Int) {
  require marks.are_of(job) and 0 <= next <= job.outline.size
  require next == 0 or 2 * point_height(job.swatch, job.outline[next - 1]) < half_ticks
  require next == job.outline.size or half_ticks <= 2 * point_height(job.swatch, job.outline[next])
  require if next <= marks.first {
    count == job.repeats_at(job.outline[marks.first])
  } else if next > marks.last {
    count == job.repeats_at(job.outline[marks.last])
  } else {
    line_leaves(job, job.outline[next - 1], job.outline[next], half_ticks, count)
  }

  claim marks.leave(job, half_ticks, count)

  outline.heights_rise(job.outline, job.swatch)
  marks_narrow_and_rise(job, marks)

  prove every repeat: Int {
    every at in marks.first + 1..marks.last + 1 {
      if job.repeats_at(job.outline[at]) < repeat <= job.repeats_at(job.outline[at - 1]) {
        crosses_below(job, job.outline[at - 1], job.outline[at], repeat, half_ticks)
          == (repeat > count)
      }
    }
  } by {
    crosses_between_its_ends(job, job.outline[at - 1], job.outline[at], repeat, half_ticks)
  }
}

// What's crossed below one height is crossed below any that's higher.
proof fn is_below_higher_ones(job: Job, marks: Marks, repeat: Int, lower: Int, higher: Int) {
  require marks.are_of(job) and lower <= higher
  claim if marks.cross(job, repeat, lower, true) { marks.cross(job, repeat, higher, true) }
  claim if marks.cross(job, repeat, higher, false) { marks.cross(job, repeat, lower, false) }

  prove every next in marks.first + 1..marks.last + 1 {
    if crosses_below(job, job.outline[next - 1], job.outline[next], repeat, lower) {
      crosses_below(job, job.outline[next - 1], job.outline[next], repeat, higher)
    }
  } by {
    prove point_width(job.swatch, job.outline[next])
      < point_width(job.swatch, job.outline[next - 1])
  }
}

proof fn some_line_crosses(job: Job, marks: Marks, repeat: Int, half_ticks: Int, next: Int) {
  require marks.are_of(job) and marks.first < next <= marks.last
  require job.repeats_at(job.outline[next]) < repeat <= job.repeats_at(job.outline[marks.first])
  decreases next
  claim not (marks.cross(job, repeat, half_ticks, true)
    and marks.cross(job, repeat, half_ticks, false))

  if job.repeats_at(job.outline[next - 1]) < repeat {
    some_line_crosses(job, marks, repeat, half_ticks, next - 1)
  }
}

proof fn counts_go_down(job: Job, permitted_rows: [Int], placed: CastOff) {
  require placed.has_what_is_left(job, permitted_rows)
  claim every i in 1..placed.counts.size { placed.counts[i] <= placed.counts[i - 1] } by {
    (marks, done, count) = (placed.marks, placed.start + i, placed.counts[i])
    marks_narrow_and_rise(job, marks)
    if 1 < done < permitted_rows.size and count > placed.counts[i - 1] {
      higher = halfway_above(job, permitted_rows, done)
      is_below_higher_ones(job, marks, count, halfway_above(job, permitted_rows, done - 1), higher)
      some_line_crosses(job, marks, count, higher, marks.last)
    }
  }
}

proof fn rows_are_nearest(job: Job, permitted_rows: [Int], placed: CastOff) {
  require placed.has_what_is_left(job, permitted_rows)
  claim placed.is_on_nearest_rows(job, permitted_rows)

  CastOff { marks, start, end, counts, .. } = placed
  row_height = job.swatch.washed_height_mm.units
  prove every at in start..end {
    every repeat in counts[at - start + 1] + 1..counts[at - start] + 1 {
      every other in 0..permitted_rows.size {
        other == at
          or marks.cross(
            job,
            repeat,
            (permitted_rows[at] + permitted_rows[other]) * row_height,
            other > at,
          )
      }
    }
  } by {
    halfway = (permitted_rows[at] + permitted_rows[other]) * row_height
    if other > at {
      is_below_higher_ones(job, marks, repeat, halfway_above(job, permitted_rows, at + 1), halfway)
    } else if other < at {
      is_below_higher_ones(job, marks, repeat, halfway, halfway_above(job, permitted_rows, at))
    }
  }
}

// Halfway between two rows can't be both above a cast-off's first point and below an earlier one's
// last.
pub proof fn share_one_row_at_most(
  job: Job,
  permitted_rows: [Int],
  lower: CastOff,
  higher: CastOff,
) {
  require lower.is_placed(job, permitted_rows) and higher.is_placed(job, permitted_rows)
  require lower.marks.last < higher.marks.first
  claim lower.end <= higher.start + 1

  outline.heights_rise(job.outline, job.swatch)
}
