// Finds the slopes on which a double step would show, since they can be knitted with single ones.
import ./corners { Joint }
import ./job { Job }
import ./layouts { Layout }
import ./outline { Point }
import ./slopes { count_between }

// A straight slope of less than a repeat for each shaping row, none of which is forbidden. It has
// the rows whose tops are on it, ends included.
pub data GentleSlope { first_row: Int, last_row: Int }

pub fn gentle_slopes(job: Job, layout: Layout, joints: [Joint]) -> List<GentleSlope> {
  proved require layout.has_rows_of(job) and joints.size == job.outline.size
  claim never panics

  var found = List<GentleSlope>(), from = job.outline[0]
  for at, to in job.outline {
    if not joints[at].is_corner { continue }
    if gentle_slope(job, layout, from, to) is some(slope) { found.push(slope) }
    from = to
  }

  found
}

fn gentle_slope(job: Job, layout: Layout, from: Point, to: Point) -> GentleSlope? {
  proved require layout.has_rows_of(job)

  (row_height, interval) = (job.swatch.row_ticks(), job.machine.shaping_interval)
  (bottom, top) = (job.swatch.height_ticks(from.height_mm), job.swatch.height_ticks(to.height_mm))
  gain = (job.swatch.width_ticks(to.width_mm) - job.swatch.width_ticks(from.width_mm)).abs()
  if gain * interval * row_height / job.repeat_width() >= top - bottom { return none }

  // The last row may end a little above the outline.
  last_row = if to.height_mm == job.top().height_mm { layout.rows } else { top / row_height }
  rows_below = bottom / row_height
  permitted = count_between(layout.permitted_rows, 1, rows_below + 1, last_row)
  if permitted < last_row / interval - rows_below / interval { return none }
  GentleSlope { first_row: bottom.ceil_div(row_height), last_row }
}
