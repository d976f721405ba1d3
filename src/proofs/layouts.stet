// What the rest of the planner needs to know of a layout.
part of layouts

pub spec fn Layout.is_sound(self, job: Job) -> Bool {
  every point in job.outline { job.can_hold(job.repeats_at(point)) }
    and @has_rows_of(job)
    and @has_parts_of(job)
    and @cast_offs.size <= job.outline.size
    and every cast_off in @cast_offs {
      cast_off.has_sizes(@permitted_rows)
        and cast_off.has_its_counts(job)
        and every count in cast_off.counts { job.can_hold(count) }
    }
    and every part in @parts { @can_have(job, part) }
    and @knows_its_spans(job)
}

pub spec fn Layout.knows_its_spans(self, job: Job) -> Bool {
  every at in 0..@permitted_rows.size { @is_in_span(at) == @spans_row(job, @permitted_rows[at]) }
}

// Whether a part's rows are in no span, and the permitted rows next to them are.
pub spec fn Layout.can_have(self, job: Job, part: Part) -> Bool {
  0 <= part.first <= part.last < job.outline.size
    and part.top >= 0
    and part.has_its_rows(job.swatch, @permitted_rows, @rows)
    and every at in part.start..part.end { not @is_in_span(at) }
    and (part.start == 0 or @is_in_span(part.start - 1))
    and (part.end == @permitted_rows.size or @is_in_span(part.end))
}

pub proof fn is_sound_on_the_bed(job: Job, layout: Layout) {
  require layout.is_of(job) and every point in job.outline { job.can_hold(job.repeats_at(point)) }
  claim layout.is_sound(job)

  (placed, permitted_rows) = (layout.cast_offs, layout.permitted_rows)
  cast_offs_are_in_order(job, layout)
  prove every i in 0..placed.size { i <= placed[i].marks.first }

  prove every i in 0..layout.parts.size { layout.can_have(job, layout.parts[i]) } by {
    part_is_sound(job, layout, i)
  }

  prove every at in 0..permitted_rows.size {
    layout.is_in_span(at) == layout.spans_row(job, permitted_rows[at])
  } by {
    prove every cast_off in placed {
      (cast_off.start <= at < cast_off.end)
        == (cast_off.bottom
          <= permitted_rows[at] * job.swatch.washed_height_mm.units
          <= cast_off.top)
    }
  }
}

proof fn cast_offs_are_in_order(job: Job, layout: Layout) {
  require layout.is_of(job)

  spec placed = layout.cast_offs
  claim every j in 0..placed.size {
    every i in 0..j {
      placed[i].marks.last < placed[j].marks.first and placed[i].end <= placed[j].start + 1
    }
  } by {
    cast_offs.share_one_row_at_most(job, layout.permitted_rows, placed[i], placed[j])
  }
}

proof fn part_is_sound(job: Job, layout: Layout, i: Int) {
  require layout.is_of(job) and 0 <= i < layout.parts.size
  claim layout.can_have(job, layout.parts[i])

  (part, placed, row_height) =
    (layout.parts[i], layout.cast_offs, job.swatch.washed_height_mm.units)
  cast_offs_are_in_order(job, layout)
  if i > 0 {
    prove is_between(layout.parts[i - 1], placed[i - 1], part)
    prove bounds.point_height(job.swatch, job.outline[part.first])
      <= bounds.point_height(job.swatch, job.top())
      < (layout.rows + 1) * row_height
  }

  prove 0 <= part.bottom < (layout.rows + 1) * row_height
  more_rows_below_higher(
    layout.permitted_rows,
    row_height,
    part.start,
    part.bottom + 1,
    part.end,
    part.top,
  )
  more_rows_below_higher(
    layout.permitted_rows,
    row_height,
    part.end,
    part.top,
    part.start,
    part.bottom + 1,
  )

  // Each cast-off's rows are wholly below the part's, or wholly above them.
  prove every j in 0..placed.size {
    if j < i { placed[j].end <= part.start } else { part.end <= placed[j].start }
  }
}

proof fn more_rows_below_higher(
  rows: [Int],
  row_height: Int,
  count: Int,
  height: Int,
  other_count: Int,
  other: Int,
) {
  require pattern.are_rows_below(rows, row_height, count, height)
  require pattern.are_rows_below(rows, row_height, other_count, other)
  claim if height <= other { count <= other_count }
}
