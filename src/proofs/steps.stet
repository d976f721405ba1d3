// Why steps through a piece's joined counts knit each of its parts and cast-offs.
part of steps

proof fn machine_can_make(job: Job, layout: Layout, repeats: [Int], at: Int, step: Step) {
  require are_counts_of(job, layout, repeats) and 0 <= at < layout.permitted_rows.size
  require layout.can_cast_off_below(job, layout.permitted_rows.size)
  require step.change == (repeats[at + 1] - repeats[at]) * job.pattern.repeat and step.change != 0
  require step.cast_off == layout.is_in_span(at)
  claim machine_can_move(job, step)
}

// Whether the steps knit a sound layout, with its parts fitted and joined.
pub spec fn knits_fits(
  job: Job,
  layout: Layout,
  fits: [Fitted],
  repeats: [Int],
  cast_on: Int,
  steps: [Step],
) -> Bool {
  layout.is_sound(job)
    and edges.are_fits_of(job, layout, fits)
    and edges.are_joined(layout, fits, repeats)
    and has_counts(job, layout.permitted_rows, 0, repeats, layout.rows, cast_on, steps)
}

pub spec fn knits_part(
  job: Job,
  layout: Layout,
  part: Part,
  fitted: Fitted,
  cast_on: Int,
  steps: [Step],
) -> Bool {
  layout.has_rows_of(job)
    and layout.knows_its_spans(job)
    and layout.can_have(job, part)
    and fitted.can_be_knitted(job, part)
    and fitted.is_closest(job, layout, part)
    and has_counts(
      job, layout.permitted_rows, part.start, fitted.repeats, layout.rows, cast_on, steps,
    )
}

pub proof fn each_part_is_knitted(
  job: Job,
  layout: Layout,
  fits: [Fitted],
  repeats: [Int],
  cast_on: Int,
  steps: [Step],
  at: Int,
) {
  require knits_fits(job, layout, fits, repeats, cast_on, steps) and 0 <= at < fits.size
  claim knits_part(job, layout, layout.parts[at], fits[at], cast_on, steps)

  start = layout.parts[at].start
  prove every i in 0..fits[at].repeats.size {
    0 <= start + i < repeats.size and fits[at].repeats[i] == repeats[start + i]
  }
}

pub proof fn cast_offs_are_exact(
  job: Job,
  layout: Layout,
  fits: [Fitted],
  repeats: [Int],
  cast_on: Int,
  steps: [Step],
) {
  require knits_fits(job, layout, fits, repeats, cast_on, steps)
    and are_counts_of(job, layout, repeats)
  claim casts_off_exactly(job, layout, cast_on, steps)

  prove every i in 0..fits.size {
    knits_its_ends(job, layout, layout.parts[i], cast_on, steps)
  } by {
    each_part_is_knitted(job, layout, fits, repeats, cast_on, steps, i)
    part_has_its_ends(job, layout, layout.parts[i], fits[i], cast_on, steps)
  }
}

proof fn part_has_its_ends(
  job: Job,
  layout: Layout,
  part: Part,
  fitted: Fitted,
  cast_on: Int,
  steps: [Step],
) {
  require knits_part(job, layout, part, fitted, cast_on, steps)
  claim knits_its_ends(job, layout, part, cast_on, steps)

  if part.start <= part.end {
    prove stitches_in_row(cast_on, steps, rows_below(layout.permitted_rows, part.start) + 1)
      == job.pattern.stitches(fitted.repeats[0])
    prove stitches_in_row(cast_on, steps, top_row(layout.permitted_rows, layout.rows, part.end))
      == job.pattern.stitches(fitted.repeats[part.end - part.start])
  }
}

pub proof fn stretch_has_rows(job: Job, layout: Layout, at: Int) {
  require layout.has_rows_of(job) and 0 <= at <= layout.permitted_rows.size
  claim 0
    <= rows_below(layout.permitted_rows, at)
    < top_row(layout.permitted_rows, layout.rows, at)
    <= layout.rows + 1
}

pub proof fn counts_around_row(
  job: Job,
  layout: Layout,
  repeats: [Int],
  cast_on: Int,
  steps: [Step],
  at: Int,
) {
  require layout.has_rows_of(job) and 0 <= at < layout.permitted_rows.size < repeats.size
  require has_counts(job, layout.permitted_rows, 0, repeats, layout.rows, cast_on, steps)

  spec row = layout.permitted_rows[at]
  claim stitches_in_row(cast_on, steps, row)
    == job.pattern.edge_stitches + repeats[at] * job.pattern.repeat
  claim stitches_in_row(cast_on, steps, row + 1)
    == job.pattern.edge_stitches + repeats[at + 1] * job.pattern.repeat
}
