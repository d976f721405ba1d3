// Shares a piece's rows among its cast-offs and the unmarked parts between them.
import ./cast_offs { CastOff, marks_of, place }
import ./job { Job }
import ./outline { Part }
import ./pattern { Row }
import ./slopes { Slope, slope_on }

// Part `i` is below cast-off `i`, and the last part is above them all. The first and the last may
// have just one point.
pub data Layout { rows: Row, shaping_rows: List<Int>, cast_offs: List<CastOff>, parts: List<Part> }

// Fails with the lowest cast-off if the piece has no permitted row to put it on.
pub fn layout_of(job: Job, rows: Row) -> Layout fails Slope {
  shaping_rows = job.pattern.shaping_rows(job.machine, rows)
  marked = marks_of(job)
  if shaping_rows.is_empty() and marked.first() is some(marks) {
    fail slope_on(job, job.outline[marks.first], job.outline[marks.last], 0)
  }

  placed = marked.map(marks => place(job, shaping_rows, marks))
  parts = List.filled_by(placed.size + 1, i => part_below(job, shaping_rows, rows, placed, i))
  Layout { rows, shaping_rows, cast_offs: placed, parts }
}

fn part_below(job: Job, shaping_rows: [Int], rows: Row, placed: [CastOff], at: Int) -> Part {
  below: read CastOff? = placed.get(at - 1)
  above: read CastOff? = placed.get(at)
  Part {
    first: below?.marks.last else 0,
    last: above?.marks.first else (job.outline.size - 1),
    bottom: below?.top else 0,

    // The final count is measured as one more row.
    top: above?.bottom else ((rows + 1) * job.swatch.row_ticks()),
    start: below?.end else 0,
    end: above?.start else shaping_rows.size,
  }
}

pub spec fn Layout.spans_row(self, job: Job, row: Int) -> Bool {
  any cast_off in @cast_offs {
    cast_off.bottom <= row * job.swatch.washed_height_mm.units <= cast_off.top
  }
}

// Whether the top of the shaping row at `at` is in a span.
pub fn Layout.is_in_span(self, at: Int) -> Bool {
  @cast_offs.any(cast_off => cast_off.start <= at < cast_off.end)
}

// The repeats that are cast off on the shaping row at `at`.
fn Layout.removes(self, at: Int) -> Int { @cast_offs.sum(cast_off => cast_off.removes(at)) }

// The row and the stitches of the lowest step that casts off more than the machine can.
pub fn Layout.oversized_step(self, job: Job) -> (Int, Int)? {
  for at, row in @shaping_rows {
    stitches = @removes(at) * job.pattern.repeat
    if stitches > job.machine.max_cast_off { return (row, stitches) }
  }

  none
}

// The lowest part that can't get from its first count to its last on the rows that it's left.
pub fn Layout.short_part(self, job: Job) -> Slope? {
  for part in @parts {
    slope =
      slope_on(job, job.outline[part.first], job.outline[part.last], max(part.end - part.start, 0))
    if slope.needed > slope.possible { return slope }
  }

  none
}
