// Shares a piece's rows among its cast-offs and the unmarked parts between them.
part proofs/layouts

import ./bounds
import ./cast_offs { CastOff, Marks, are_all_marks, marks_of, place }
import ./job { Job }
import ./outline { Part }
import ./pattern { Row, are_rising_rows }
import ./slopes { Cause, Slope, slope_on }
import ./steepness { stitches_needed, stitches_per_step }

// Part `i` is below cast-off `i`, and the last part is above them all. The first and the last may
// have just one point. A piece that has no permitted row has nowhere to put its cast-offs. Then
// `cast_offs` is empty, and `unplaced` is the lowest of them.
pub data Layout {
  rows: Row,
  permitted_rows: List<Int>,
  cast_offs: List<CastOff>,
  parts: List<Part>,
  unplaced: Marks?,
}

// Whether it has every cast-off of the job, each in its place, and the parts between them.
pub spec fn Layout.is_of(self, job: Job) -> Bool {
  @has_rows_of(job)
    and if @unplaced is some(marks) {
      marks.are_of(job) and @cast_offs.is_empty()
    } else {
      are_all_marks(job, @cast_offs.map(cast_off => cast_off.marks))
    }
    and every cast_off in @cast_offs { cast_off.is_placed(job, @permitted_rows) }
    and @has_parts_of(job)
}

pub spec fn Layout.has_rows_of(self, job: Job) -> Bool {
  @rows == job.swatch.nearest_rows(job.top().height_mm)
    and @permitted_rows == job.pattern.permitted_rows(job.machine, @rows)
    and are_rising_rows(@permitted_rows)
    and every row in @permitted_rows {
      row <= @rows and job.pattern.permits_shaping(job.machine, row)
    }
}

// Whether the parts reach from the cast-on to the final count, and leave out only the spans.
spec fn Layout.has_parts_of(self, job: Job) -> Bool {
  if @parts.size != @cast_offs.size + 1 { return false }
  (lowest, highest) = (@parts[0], @parts[@cast_offs.size])
  lowest.first == 0
    and lowest.bottom == 0
    and lowest.start == 0
    and highest.last == job.outline.size - 1
    and highest.top == (@rows + 1) * job.swatch.washed_height_mm.units
    and highest.end == @permitted_rows.size
    and every i in 0..@cast_offs.size { is_between(@parts[i], @cast_offs[i], @parts[i + 1]) }
}

spec fn is_between(below: Part, cast_off: CastOff, above: Part) -> Bool {
  below.last == cast_off.marks.first
    and below.top == cast_off.bottom
    and below.end == cast_off.start
    and above.first == cast_off.marks.last
    and above.bottom == cast_off.top
    and above.start == cast_off.end
}

pub spec fn has_no_rows(job: Job, marks: Marks, slope: Slope) -> Bool {
  slope.joins(job, marks.first, marks.last)
    and slope.needed == stitches_needed(job, slope.from, slope.to)
    and slope.needed > slope.possible == 0
}

pub fn layout_of(job: Job, rows: Row) -> Layout {
  claim never panics
  claim if rows == job.swatch.nearest_rows(job.top().height_mm) { result.is_of(job) }
  claim every cast_off in result.cast_offs {
    cast_off.is_on_nearest_rows(job, result.permitted_rows)
  }

  // Every cast-off is placed, unless the piece has no permitted row.
  claim if job.pattern.permitted_rows(job.machine, rows).is_empty() {
    result.unplaced == marks_of(job).first() and result.cast_offs.is_empty()
  } else {
    result.unplaced is none and result.cast_offs.size == marks_of(job).size
  }

  permitted_rows = job.pattern.list_permitted_rows(job.machine, rows)
  marked = marks_of(job)
  unplaced: Marks? = if permitted_rows.is_empty() { marked.first() } else { none }
  placed: List<CastOff> = if unplaced is none {
    marked.map(marks => place(job, permitted_rows, marks))
  } else {
    []
  }

  parts = List.filled_by(placed.size + 1, i => part_below(job, permitted_rows, rows, placed, i))
  Layout { rows, permitted_rows, cast_offs: placed, parts, unplaced }
}

fn part_below(job: Job, permitted_rows: [Int], rows: Row, placed: [CastOff], at: Int) -> Part {
  below: read CastOff? = placed.get(at - 1)
  above: read CastOff? = placed.get(at)
  Part {
    first: below?.marks.last else 0,
    last: above?.marks.first else (job.outline.size - 1),
    bottom: below?.top else 0,

    // The final count is measured as one more row.
    top: above?.bottom else ((rows + 1) * job.swatch.row_ticks()),
    start: below?.end else 0,
    end: above?.start else permitted_rows.size,
  }
}

pub spec fn Layout.spans_row(self, job: Job, row: Int) -> Bool {
  any cast_off in @cast_offs {
    cast_off.bottom <= row * job.swatch.washed_height_mm.units <= cast_off.top
  }
}

// Whether the top of the permitted row at `at` is in a span.
pub fn Layout.is_in_span(self, at: Int) -> Bool {
  @cast_offs.any(cast_off => cast_off.start <= at < cast_off.end)
}

// The repeats that are cast off on the permitted row at `at`.
pub spec fn removed_by(placed: [CastOff], at: Int) -> Int {
  last = placed.last() else return 0
  removed_by(placed[..placed.size - 1], at) + last.share_of(at)
}

pub spec fn Layout.stitches_cast_off(self, job: Job, at: Int) -> Int {
  removed_by(@cast_offs, at) * job.pattern.repeat
}

fn Layout.step_size(self, job: Job, at: Int) -> Int {
  proved require @is_sound(job)
  claim never panics
  claim result == @stitches_cast_off(job, at)

  var repeats = 0
  for done, cast_off in @cast_offs {
    invariant repeats == removed_by(@cast_offs[..done], at) and 0 <= repeats <= 10_000 * done

    repeats += cast_off.removes(at)
  }

  repeats * job.pattern.repeat
}

pub spec fn Layout.can_cast_off_below(self, job: Job, end: Int) -> Bool {
  every at in 0..end { @stitches_cast_off(job, at) <= job.machine.max_cast_off }
}

pub spec fn Layout.is_lowest_oversized(self, job: Job, row: Int, stitches: Int) -> Bool {
  stitches > job.machine.max_cast_off and any at in 0..@permitted_rows.size {
    row == @permitted_rows[at]
      and stitches == @stitches_cast_off(job, at)
      and @can_cast_off_below(job, at)
  }
}

// The row and the stitches of the lowest step that casts off more than the machine can.
pub fn Layout.oversized_step(self, job: Job) -> (Int, Int)? {
  proved require @is_sound(job)
  claim never panics
  claim if result is some((row, stitches)) {
    @is_lowest_oversized(job, row, stitches)
  } else {
    @can_cast_off_below(job, @permitted_rows.size)
  }

  for at, row in @permitted_rows {
    stitches = @step_size(job, at)
    if stitches > job.machine.max_cast_off { return (row, stitches) }
  }

  none
}

pub spec fn has_enough_rows(job: Job, part: Part) -> Bool {
  if not (0 <= part.first <= part.last < job.outline.size) { return false }
  (from, to) = (job.outline[part.first], job.outline[part.last])
  stitches_needed(job, from, to) <= max(part.end - part.start, 0) * stitches_per_step(job, from, to)
}

// Whether every cast-off has a row, and every part has as many as it needs.
pub spec fn Layout.has_no_shortage(self, job: Job) -> Bool {
  @unplaced is none and @parts_have_rows(job)
}

pub spec fn Layout.parts_have_rows(self, job: Job) -> Bool {
  every part in @parts { has_enough_rows(job, part) }
}

pub spec fn Layout.is_lowest_short(self, job: Job, cause: Cause, slope: Slope) -> Bool {
  slope.needed == stitches_needed(job, slope.from, slope.to) and any at, part in @parts {
    slope.joins(job, part.first, part.last)
      and cause == (if 0 < at < @cast_offs.size { :two_cast_offs } else { :one_cast_off })
      and slope.possible
        == max(part.end - part.start, 0) * stitches_per_step(job, slope.from, slope.to)
      and not has_enough_rows(job, part)
      and every lower in 0..at { has_enough_rows(job, @parts[lower]) }
  }
}

// The lowest cast-off if it has no row, or else the lowest part that can't get from its first count
// to its last on the rows that it's left.
pub fn Layout.shortage(self, job: Job) -> (Cause, Slope)? {
  proved require @is_sound(job) and if @unplaced is some(marks) { marks.are_of(job) }
  claim never panics
  claim (result is none) == @has_no_shortage(job)
  claim if result is some((cause, slope)) {
    slope.needed > slope.possible
      and if @unplaced is some(marks) {
        cause == :no_permitted_row and has_no_rows(job, marks, slope)
      } else {
        @is_lowest_short(job, cause, slope)
      }
  }

  if @unplaced is some(marks) {
    return (:no_permitted_row, slope_on(job, job.outline[marks.first], job.outline[marks.last], 0))
  }

  for at, part in @parts {
    slope =
      slope_on(job, job.outline[part.first], job.outline[part.last], max(part.end - part.start, 0))
    if slope.needed > slope.possible {
      return (if 0 < at < @cast_offs.size { :two_cast_offs } else { :one_cast_off }, slope)
    }
  }

  none
}
