// Why a fit that's refined stretch by stretch can't be beaten by any knitting, row by row.
part of closeness

spec fn is_cut_at(
  job: Job,
  layout: Layout,
  part: Part,
  shaping_rows: [Int],
  rows: Int,
  stretches: [Stretch],
) -> Bool {
  rows == layout.rows
    and shaping_rows == job.pattern.permitted_rows(job.machine, rows)
    and every row in shaping_rows { 1 <= row <= rows }
    and every i in 1..shaping_rows.size { shaping_rows[i - 1] < shaping_rows[i] }
    and are_stretches_of(job.outline, job.swatch, shaping_rows, rows, part, stretches)
}

// Whether a knitting has these counts of repeats, one for each stretch.
spec fn has_repeats(job: Job, shaping_rows: [Int], knitting: [Int], repeats: [Int]) -> Bool {
  every i in 0..repeats.size {
    every row in rows_below(shaping_rows, i) + 1..top_row(shaping_rows, knitting.size - 1, i) + 1 {
      knitting.get(row - 1) == job.pattern.edge_stitches + repeats[i] * job.pattern.repeat
    }
  }
}

spec fn repeats_of(job: Job, shaping_rows: [Int], knitting: [Int]) -> [Int] {
  range_list(0, shaping_rows.size + 1).map(i => {
    ((knitting.get(rows_below(shaping_rows, i)) else 0) - job.pattern.edge_stitches)
      / job.pattern.repeat
  })
}

// No permitted row is inside a stretch, so the count can't change there.
proof fn stretch_is_straight(
  job: Job,
  layout: Layout,
  part: Part,
  shaping_rows: [Int],
  stretches: [Stretch],
  knitting: [Int],
  i: Int,
  row: Int,
) {
  require is_cut_at(job, layout, part, shaping_rows, knitting.size - 1, stretches)
    and is_permitted(job, layout, knitting)
  require 0 <= i <= shaping_rows.size
  require rows_below(shaping_rows, i) < row <= top_row(shaping_rows, knitting.size - 1, i)
  decreases row
  claim knitting[row - 1] == knitting[rows_below(shaping_rows, i)]

  if row - 1 > rows_below(shaping_rows, i) {
    stretch_is_straight(job, layout, part, shaping_rows, stretches, knitting, i, row - 1)
    prove every k in 0..shaping_rows.size {
      every j in 0..k { shaping_rows[j] < shaping_rows[k] }
    }

    permitted_row_is_listed(job, knitting.size - 1, row - 1)
  }
}

proof fn permitted_row_is_listed(job: Job, rows: Int, row: Int) {
  require 1 <= row <= rows
  claim if job.pattern.permits_shaping(job.machine, row) {
    job.pattern.permitted_rows(job.machine, rows).has(row)
  }
}

proof fn knitting_is_a_fit(
  job: Job,
  layout: Layout,
  part: Part,
  shaping_rows: [Int],
  stretches: [Stretch],
  knitting: [Int],
) {
  require is_cut_at(job, layout, part, shaping_rows, knitting.size - 1, stretches)
    and is_permitted(job, layout, knitting)
  require knitting[0] == job.pattern.edge_stitches + job.first_repeats() * job.pattern.repeat
  require knitting[knitting.size - 1]
    == job.pattern.edge_stitches + job.final_repeats() * job.pattern.repeat

  spec repeats = repeats_of(job, shaping_rows, knitting)
  claim has_repeats(job, shaping_rows, knitting, repeats)
  claim fit.is_fit(job, stretches, repeats)

  prove every i in 0..repeats.size {
    knitting[rows_below(shaping_rows, i)]
        == job.pattern.edge_stitches + repeats[i] * job.pattern.repeat
      and job.can_hold(repeats[i])
  } by {
    has_whole_repeats(job, knitting[rows_below(shaping_rows, i)])
  }

  prove every i in 0..repeats.size {
    every row in rows_below(shaping_rows, i) + 1..top_row(shaping_rows, knitting.size - 1, i) + 1 {
      knitting.get(row - 1) == job.pattern.edge_stitches + repeats[i] * job.pattern.repeat
    }
  } by {
    stretch_is_straight(job, layout, part, shaping_rows, stretches, knitting, i, row)
  }

  prove every i in 1..repeats.size { fit.can_step(job, repeats[i - 1], repeats[i]) } by {
    is_one_step(job, repeats[i - 1], repeats[i])
  }
}

proof fn has_whole_repeats(job: Job, stitches: Int) {
  require is_allowed_count(job, stitches)

  spec repeats = (stitches - job.pattern.edge_stitches) / job.pattern.repeat
  claim stitches == job.pattern.edge_stitches + repeats * job.pattern.repeat
    and job.can_hold(repeats)
}

proof fn is_one_step(job: Job, from: Int, to: Int) {
  require -job.machine.max_decrease <= (to - from) * job.pattern.repeat <= job.machine.max_increase
  claim fit.can_step(job, from, to)
}

spec fn knits_refined(
  job: Job,
  layout: Layout,
  part: Part,
  shaping_rows: [Int],
  stretches: [Stretch],
  repeats: [Int],
  cast_on: Int,
  steps: [Step],
) -> Bool {
  is_cut_at(job, layout, part, shaping_rows, total_rows(steps), stretches)
    and fit.is_fit(job, stretches, repeats)
    and refinement.is_refined(job, stretches, repeats)
    and has_counts(job, shaping_rows, part.start, repeats, total_rows(steps), cast_on, steps)
}

pub proof fn refined_fits_everywhere(
  job: Job,
  layout: Layout,
  part: Part,
  shaping_rows: [Int],
  stretches: [Stretch],
  repeats: [Int],
  cast_on: Int,
  steps: [Step],
) {
  require knits_refined(job, layout, part, shaping_rows, stretches, repeats, cast_on, steps)
  claim fits_everywhere(job, layout, cast_on, steps)

  prove every knitting: List<Int> {
    every first: Int {
      every last: Int {
        every ticks: Int {
          if is_alternative(job, layout, cast_on, steps, knitting, first, last, ticks) {
            every row in first..last + 1 {
              is_within(
                job,
                layout,
                row,
                stitches_in_row(cast_on, steps, row),
                ticks + job.repeat_width() - 1,
              )
            }
          }
        }
      }
    }
  } by {
    prove every row in first..last + 1 {
      is_within(
        job,
        layout,
        row,
        stitches_in_row(cast_on, steps, row),
        ticks + job.repeat_width() - 1,
      )
    } by {
      row_is_nearly_as_close(
        job, layout, part, shaping_rows, stretches, repeats, cast_on, steps, knitting, first, last,
        ticks, row,
      )
    }
  }
}

proof fn row_is_nearly_as_close(
  job: Job,
  layout: Layout,
  part: Part,
  shaping_rows: [Int],
  stretches: [Stretch],
  repeats: [Int],
  cast_on: Int,
  steps: [Step],
  knitting: [Int],
  first: Int,
  last: Int,
  ticks: Int,
  row: Int,
) {
  require knits_refined(job, layout, part, shaping_rows, stretches, repeats, cast_on, steps)
  require is_alternative(job, layout, cast_on, steps, knitting, first, last, ticks)
    and first <= row <= last
  claim is_within(
    job,
    layout,
    row,
    stitches_in_row(cast_on, steps, row),
    ticks + job.repeat_width() - 1,
  )

  rows = total_rows(steps)
  prove knitting[rows] == stitches_in_row(cast_on, steps, rows + 1)
  knitting_is_a_fit(job, layout, part, shaping_rows, stretches, knitting)
  other = repeats_of(job, shaping_rows, knitting)

  // A stretch that differs does so in all of its rows, so they're all in the run.
  prove every i in 0..repeats.size {
    other[i] == repeats[i] or departures.covers(job, stretches[i].span, other[i], ticks)
  } by {
    (below, top) = (rows_below(shaping_rows, i), top_row(shaping_rows, rows, i))
    if other[i] != repeats[i] {
      prove every inside in below + 1..top + 1 {
        is_within(
          job,
          layout,
          inside,
          job.pattern.edge_stitches + other[i] * job.pattern.repeat,
          ticks,
        )
      } by {
        prove knitting[inside - 1] == job.pattern.edge_stitches + other[i] * job.pattern.repeat
        prove knitting[inside - 1] != stitches_in_row(cast_on, steps, inside)
      }

      departures.span_stands_for_rows(job, part, stretches[i].span, below, top, other[i], ticks)
    }
  }

  at = departures.stretch_of_row(shaping_rows, row)
  if other[at] == repeats[at] {
    departures.is_near_more(
      job,
      part,
      row,
      knitting[row - 1],
      ticks,
      ticks + job.repeat_width() - 1,
    )
  } else {
    refinement.no_other_is_a_repeat_closer(job, stretches, repeats, other, ticks, at)
    departures.span_stands_for_rows(
      job,
      part,
      stretches[at].span,
      rows_below(shaping_rows, at),
      top_row(shaping_rows, rows, at),
      repeats[at],
      ticks + job.repeat_width() - 1,
    )
  }
}
