// Why a job that isn't refused can always be fitted, and its parts joined.
part of edges

proof fn can_be_fitted(
  job: Job,
  permitted_rows: [Int],
  rows: Int,
  part: Part,
  stretches: [Stretch],
) {
  require every point in job.outline { job.can_hold(job.repeats_at(point)) }
  require outline.are_stretches_of(job.outline, job.swatch, permitted_rows, rows, part, stretches)
  require every stretch in stretches {
    stretch.widths.narrowest <= stretch.bottom_width <= stretch.widths.widest
  }

  claim fit.fit_the_bed(job, stretches)

  widths_lie_between(job, permitted_rows, rows, part, stretches, 0, fit.furthest(job))
}

proof fn can_be_finished(job: Job, from: outline.Point, to: outline.Point, steps: Int) {
  spec ends = Ends { first: job.repeats_at(from), last: job.repeats_at(to) }

  require job.can_hold(ends.first) and job.can_hold(ends.last) and steps >= 0
  require steepness.stitches_needed(job, from, to)
    <= steps * steepness.stitches_per_step(job, from, to)

  claim fit.can_finish_in(job, ends, steps)

  change = ends.last - ends.first
  most = if change > 0 { job.most_added() } else { job.most_removed() }
  prove job.stitches_at(to) - job.stitches_at(from) == change * job.pattern.repeat
  prove change.abs() * job.pattern.repeat <= steps * most * job.pattern.repeat
}

proof fn can_be_refined(
  job: Job,
  permitted_rows: [Int],
  rows: Int,
  part: Part,
  stretches: [Stretch],
) {
  require every point in job.outline { job.can_hold(job.repeats_at(point)) }
  require outline.are_stretches_of(job.outline, job.swatch, permitted_rows, rows, part, stretches)
  require fit.fit_the_bed(job, stretches)
  claim refinement.are_near_the_bed(job, stretches)

  narrowest = job.exact_width(job.pattern.fewest_repeats() - 1) + 1
  widest = job.exact_width(job.pattern.most_repeats(job.machine) + 1) - 1

  widths_lie_between(job, permitted_rows, rows, part, stretches, narrowest, widest)
}

proof fn widths_fit_the_outline(
  job: Job,
  permitted_rows: [Int],
  rows: Int,
  part: Part,
  stretches: [Stretch],
) {
  require outline.are_stretches_of(job.outline, job.swatch, permitted_rows, rows, part, stretches)
  claim fit.fit_the_outline(job, stretches)

  most = job.widest_repeats()
  widest = (job.exact_width(most) + job.exact_width(most + 1) - 1).floor_div(2)

  widths_lie_between(job, permitted_rows, rows, part, stretches, 0, widest)
}

proof fn widths_lie_between(
  job: Job,
  permitted_rows: [Int],
  rows: Int,
  part: Part,
  stretches: [Stretch],
  narrowest: Int,
  widest: Int,
) {
  require outline.are_stretches_of(job.outline, job.swatch, permitted_rows, rows, part, stretches)
  require every point in job.outline {
    narrowest <= bounds.point_width(job.swatch, point) <= widest
  }

  claim every i in 0..stretches.size {
    narrowest <= stretches[i].widths.narrowest and stretches[i].widths.widest <= widest
  } by {
    tight = stretches[i].widths.window(
      job.swatch,
      part,
      outline.rows_below(permitted_rows, part.start + i),
      outline.top_row(permitted_rows, rows, part.start + i),
    )
    bounds.none_is_narrower(
      tight,
      bounds.Window { ..tight, narrowest, widest },
      job.swatch,
      job.outline,
    )
  }
}

// ## Joining

pub spec fn can_be_joined(layout: Layout, fits: [Fitted]) -> Bool {
  Layout { parts, permitted_rows, cast_offs, .. } = layout
  fits.size == parts.size == cast_offs.size + 1
    and parts[0].start == 0
    and parts[cast_offs.size].end == permitted_rows.size <= 10_000
    and every i in 0..parts.size { fits[i].repeats.size == parts[i].end - parts[i].start + 1 }
    and every i in 0..cast_offs.size {
      cast_offs[i].has_sizes(permitted_rows)
        and parts[i].end == cast_offs[i].start
        and parts[i + 1].start == cast_offs[i].end
    }
}

spec fn has_at(repeats: [Int], start: Int, counts: [Int], first: Int, end: Int) -> Bool {
  0 <= start <= first
    and end <= repeats.size
    and end - start <= counts.size
    and every at in first..end { repeats[at] == counts[at - start] }
}

spec fn are_joined_up_to(layout: Layout, fits: [Fitted], repeats: [Int], last: Int) -> Bool {
  Layout { parts, cast_offs, .. } = layout
  last < fits.size
    and fits.size == parts.size == cast_offs.size + 1
    and every i in 0..last + 1 {
      has_at(repeats, parts[i].start, fits[i].repeats, parts[i].start, parts[i].end + 1)
    }
    and every i in 0..last {
      has_at(
        repeats,
        cast_offs[i].start,
        cast_offs[i].counts,
        cast_offs[i].start + 1,
        cast_offs[i].end,
      )
    }
}

// All that the steps between counts depend on.
spec fn is_chain(job: Job, layout: Layout, fits: [Fitted], repeats: [Int]) -> Bool {
  can_be_joined(layout, fits)
    and are_joined(layout, fits, repeats)
    and every i in 0..fits.size { fits[i].can_be_knitted(job, layout.parts[i]) }
    and every i, cast_off in layout.cast_offs {
      (below, above) = (job.outline[layout.parts[i].last], job.outline[layout.parts[i + 1].first])
      fit.has_ends(cast_off.counts, job.repeats_at(below), job.repeats_at(above))
        and every count in cast_off.counts { job.can_hold(count) }
        and every k in 1..cast_off.counts.size { cast_off.counts[k] <= cast_off.counts[k - 1] }
    }
}

spec fn is_spanned(layout: Layout, done: Int, at: Int) -> Bool {
  done <= layout.cast_offs.size
    and any i in 0..done { layout.cast_offs[i].start <= at < layout.cast_offs[i].end }
}

// Whether the first `done` cast-offs account for the change on a permitted row.
spec fn is_step(job: Job, layout: Layout, done: Int, at: Int, before: Int, after: Int) -> Bool {
  if not (0 <= done <= layout.cast_offs.size) { return false }
  removed = removed_by(layout.cast_offs[..done], at)
  job.can_hold(before)
    and if is_spanned(layout, done, at) {
      before - after == removed >= 0
    } else {
      removed == 0 and fit.can_step(job, before, after)
    }
}

proof fn one_more_cast_off(layout: Layout, done: Int, at: Int) {
  require 0 <= done < layout.cast_offs.size

  spec next = layout.cast_offs[done]
  claim removed_by(layout.cast_offs[..done + 1], at)
    == removed_by(layout.cast_offs[..done], at) + next.share_of(at)
  claim is_spanned(layout, done + 1, at)
    == (is_spanned(layout, done, at) or next.start <= at < next.end)
}

proof fn none_reaches_above(layout: Layout, fits: [Fitted], done: Int, at: Int) {
  require can_be_joined(layout, fits) and 0 <= done < fits.size and layout.parts[done].start <= at
  decreases done
  claim not is_spanned(layout, done, at) and removed_by(layout.cast_offs[..done], at) == 0

  if done > 0 { none_reaches_above(layout, fits, done - 1, at) }
}

// The row just below a part gets to its first count, though the next cast-off may take more there.
proof fn steps_lead_to_part(
  job: Job,
  layout: Layout,
  fits: [Fitted],
  repeats: [Int],
  done: Int,
  at: Int,
) {
  require is_chain(job, layout, fits, repeats) and 0 <= done < fits.size

  spec part = layout.parts[done]

  require 0 <= at < max(part.start, part.end)
  decreases done

  spec after = if at + 1 == part.start {
    job.repeats_at(job.outline[part.first])
  } else {
    repeats[at + 1]
  }

  claim is_step(job, layout, done, at, repeats[at], after)

  if at >= part.start {
    prove repeats[at] == fits[done].repeats[at - part.start]
  } else {
    (below, cast_off) = (layout.parts[done - 1], layout.cast_offs[done - 1])
    one_more_cast_off(layout, done - 1, at)
    has_its_ends(job, layout, fits, repeats, done - 1)
    if at < max(below.start, below.end) {
      steps_lead_to_part(job, layout, fits, repeats, done - 1, at)
    } else {
      none_reaches_above(layout, fits, done - 1, at)
      prove repeats[at] == cast_off.counts[at - cast_off.start]
    }

    prove if at >= cast_off.start { after == cast_off.counts[at + 1 - cast_off.start] }
  }
}

proof fn has_its_ends(job: Job, layout: Layout, fits: [Fitted], repeats: [Int], i: Int) {
  require is_chain(job, layout, fits, repeats) and 0 <= i < fits.size

  spec part = layout.parts[i]
  spec first = job.repeats_at(job.outline[part.first])
  spec last = job.repeats_at(job.outline[part.last])
  claim if part.start <= part.end {
    repeats[part.start] == first and repeats[part.end] == last
  } else {
    part.start == part.end + 1 and first == last
  }
}

pub proof fn joined_counts_can_be_knitted(
  job: Job,
  layout: Layout,
  fits: [Fitted],
  repeats: [Int],
) {
  require layout.is_sound(job)
    and are_fits_of(job, layout, fits)
    and are_joined(layout, fits, repeats)
  claim are_counts_of(job, layout, repeats)

  last = layout.cast_offs.size
  prove is_chain(job, layout, fits, repeats)
  has_its_ends(job, layout, fits, repeats, 0)
  has_its_ends(job, layout, fits, repeats, last)
  prove every at in 0..layout.permitted_rows.size {
    is_step(job, layout, last, at, repeats[at], repeats[at + 1])
      and is_spanned(layout, last, at) == layout.is_in_span(at)
  } by {
    steps_lead_to_part(job, layout, fits, repeats, last, at)
  }
}

pub proof fn fits_can_be_joined(job: Job, layout: Layout, fits: [Fitted]) {
  require layout.is_sound(job) and are_fits_of(job, layout, fits)
  claim can_be_joined(layout, fits)
}

pub proof fn joined_counts_are_no_wider(job: Job, layout: Layout, fits: [Fitted], repeats: [Int]) {
  require layout.is_sound(job) and can_be_joined(layout, fits) and are_joined(layout, fits, repeats)
  require every fitted in fits { job.is_as_wide_as(fitted.repeats) }
  claim job.is_as_wide_as(repeats)

  prove every at in 0..repeats.size { repeats[at] <= job.widest_repeats() } by {
    joined_count_is_at_most(layout, fits, repeats, job.widest_repeats(), layout.cast_offs.size, at)
  }
}

// Each count up to the end of part `done` is a part's or a cast-off's.
proof fn joined_count_is_at_most(
  layout: Layout,
  fits: [Fitted],
  repeats: [Int],
  most: Int,
  done: Int,
  at: Int,
) {
  require can_be_joined(layout, fits) and are_joined(layout, fits, repeats)
  require every fitted in fits {
    every count in fitted.repeats { count <= most }
  }

  require every cast_off in layout.cast_offs {
    every count in cast_off.counts { count <= most }
  }

  require 0 <= done < fits.size and 0 <= at <= layout.parts[done].end and at < repeats.size
  decreases done
  claim repeats[at] <= most

  if done > 0 and at <= layout.parts[done - 1].end {
    joined_count_is_at_most(layout, fits, repeats, most, done - 1, at)
  }
}
