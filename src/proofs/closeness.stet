// Why a fit that's refined stretch by stretch can't be beaten by any knitting, row by row.
part of closeness

// Whether a knitting has these counts of repeats, one for each of a part's stretches.
spec fn has_repeats(job: Job, layout: Layout, part: Part, knitting: [Int], repeats: [Int]) -> Bool {
  every i in 0..repeats.size {
    below = rows_below(layout.permitted_rows, part.start + i)
    every row in below + 1..top_row(layout.permitted_rows, layout.rows, part.start + i) + 1 {
      knitting.get(row - 1) == job.pattern.edge_stitches + repeats[i] * job.pattern.repeat
    }
  }
}

spec fn repeats_of(job: Job, layout: Layout, part: Part, knitting: [Int]) -> [Int] {
  range_list(0, part.end - part.start + 1).map(i => {
    stitches = knitting.get(rows_below(layout.permitted_rows, part.start + i)) else 0
    (stitches - job.pattern.edge_stitches) / job.pattern.repeat
  })
}

// No permitted row is inside a stretch, so the count can't change there.
proof fn stretch_is_straight(job: Job, layout: Layout, knitting: [Int], i: Int, row: Int) {
  require layout.has_rows_of(job) and 0 <= i <= layout.permitted_rows.size
  require knitting.size == layout.rows + 1 and is_permitted(job, layout, knitting)
  require rows_below(layout.permitted_rows, i)
    < row
    <= top_row(layout.permitted_rows, layout.rows, i)
  decreases row
  claim knitting[row - 1] == knitting[rows_below(layout.permitted_rows, i)]

  if row - 1 > rows_below(layout.permitted_rows, i) {
    stretch_is_straight(job, layout, knitting, i, row - 1)
    permitted_row_is_listed(job, layout.rows, row - 1)
  }
}

proof fn permitted_row_is_listed(job: Job, rows: Int, row: Int) {
  require 1 <= row <= rows
  claim if job.pattern.permits_shaping(job.machine, row) {
    job.pattern.permitted_rows(job.machine, rows).has(row)
  }
}

proof fn knitting_is_a_fit(
  job: Job,
  layout: Layout,
  part: Part,
  stretches: [Stretch],
  knitting: [Int],
) {
  require layout.has_rows_of(job) and layout.knows_its_spans(job) and layout.can_have(job, part)
  require 1 <= stretches.size == part.end - part.start + 1
  require knitting.size == layout.rows + 1 and is_permitted(job, layout, knitting)

  spec repeats = repeats_of(job, layout, part, knitting)
  claim has_repeats(job, layout, part, knitting, repeats)
  claim fit.is_fit(job, stretches, repeats)

  Layout { permitted_rows, rows, .. } = layout
  prove every i in 0..repeats.size {
    knitting[rows_below(permitted_rows, part.start + i)]
        == job.pattern.edge_stitches + repeats[i] * job.pattern.repeat
      and job.can_hold(repeats[i])
  }

  prove every i in 0..repeats.size {
    every row in rows_below(permitted_rows, part.start + i) + 1
        ..top_row(permitted_rows, rows, part.start + i) + 1 {
      knitting.get(row - 1) == job.pattern.edge_stitches + repeats[i] * job.pattern.repeat
    }
  } by {
    stretch_is_straight(job, layout, knitting, part.start + i, row)
  }

  prove every i in 1..repeats.size { fit.can_step(job, repeats[i - 1], repeats[i]) } by {
    row = permitted_rows[part.start + i - 1]
    stretch_is_straight(job, layout, knitting, part.start + i - 1, row)
  }
}

pub proof fn refined_fits_everywhere(
  job: Job,
  layout: Layout,
  fits: [Fitted],
  repeats: [Int],
  cast_on: Int,
  steps: [Step],
) {
  require knits_fits(job, layout, fits, repeats, cast_on, steps)
    and total_rows(steps) == layout.rows
  claim fits_everywhere(job, layout, cast_on, steps)

  prove every knitting: List<Int> {
    every first: Int {
      every last: Int {
        every ticks: Int {
          if is_alternative(job, layout, cast_on, steps, knitting, first, last, ticks) {
            every row in first..last + 1 {
              stitches = stitches_in_row(cast_on, steps, row)
              is_within(job, layout, row, stitches, ticks + job.repeat_width() - 1)
            }
          }
        }
      }
    }
  } by {
    most = ticks + job.repeat_width() - 1
    prove every row in first..last + 1 {
      every i in 0..fits.size {
        is_near(job, layout.parts[i], row, stitches_in_row(cast_on, steps, row), most)
      }
    } by {
      each_part_is_knitted(job, layout, fits, repeats, cast_on, steps, i)
      row_is_nearly_as_close(
        job,
        layout,
        i,
        fits[i],
        cast_on,
        steps,
        knitting,
        first,
        last,
        ticks,
        row,
      )
    }
  }
}

proof fn row_is_nearly_as_close(
  job: Job,
  layout: Layout,
  part_at: Int,
  fitted: Fitted,
  cast_on: Int,
  steps: [Step],
  knitting: [Int],
  first: Int,
  last: Int,
  ticks: Int,
  row: Int,
) {
  require 0 <= part_at < layout.parts.size and total_rows(steps) == layout.rows

  spec part = layout.parts[part_at]
  spec most = ticks + job.repeat_width() - 1

  require knits_part(job, layout, part, fitted, cast_on, steps)
  require is_alternative(job, layout, cast_on, steps, knitting, first, last, ticks)
  require first <= row <= last

  claim is_near(job, part, row, stitches_in_row(cast_on, steps, row), most)

  departures.other_rows_are_near(job, layout, part, row, stitches_in_row(cast_on, steps, row), most)
  Fitted { stretches, repeats } = fitted
  at = departures.stretch_of_row(layout.permitted_rows, row) - part.start
  if not (0 <= at < stretches.size) { return }

  knitting_is_a_fit(job, layout, part, stretches, knitting)
  other = repeats_of(job, layout, part, knitting)

  // A stretch that differs does so in all of its rows, so they're all in the run, and none is
  // fixed.
  prove every i in 0..repeats.size {
    other[i] == repeats[i]
      or (0 < i < repeats.size - 1 and departures.covers(job, stretches[i].widths, other[i], ticks))
  } by {
    below = rows_below(layout.permitted_rows, part.start + i)
    top = top_row(layout.permitted_rows, layout.rows, part.start + i)
    stitches = job.pattern.edge_stitches + other[i] * job.pattern.repeat
    if other[i] != repeats[i] {
      prove every inside in below + 1..top + 1 {
        knitting[inside - 1] == stitches and stitches != stitches_in_row(cast_on, steps, inside)
      }

      prove knitting[below] != stitches_in_row(cast_on, steps, below + 1)
      prove knitting[top - 1] != stitches_in_row(cast_on, steps, top)
      prove every inside in below + 1..top + 1 { is_near(job, part, inside, stitches, ticks) }

      departures.stretch_stands_for_rows(job, layout, part, fitted, i, other[i], ticks)
    }
  }

  if other[at] == repeats[at] {
    departures.is_near_more(job, part, row, knitting[row - 1], ticks, most)
  } else {
    refinement.no_other_is_a_repeat_closer(job, stretches, repeats, other, ticks, at)
    departures.stretch_stands_for_rows(job, layout, part, fitted, at, repeats[at], most)
  }
}
