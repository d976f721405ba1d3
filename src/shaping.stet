// Plans how an edge is knitted, or says why it can't be.
part proofs/shaping

import json { Json }
import ./cast_offs { marks_of }
import ./closeness
import ./corners { Joint, joints_of }
import ./departures { Departure }
import ./edges
import ./evenness { gentle_slopes }
import ./instructions { Instruction, compact, expanded, is_compact }
import ./job { Job }
import ./layouts { Layout, layout_of }
import ./outline { Point }
import ./pattern { Row }
import ./slopes { Cause, Slope }
import ./steepness
import ./steps {
  cast_offs_are_exact, casts_off_exactly, casts_off_just_in_spans, has_no_row_over,
  is_allowed_count, is_knittable, shapes_in_every_step, steps_through, total_change, total_rows,
  whole_repeats_are_allowed,
}
import ./swatch { Length, Millimetres }
import ./zigzags

pub data Plan {
  rows: Row,
  height_mm: Millimetres,
  cast_on: Int,
  final_stitches: Int,
  both_edges: Bool = false,  // the counts are for two halves, and each step is worked at both edges
  departure: Departure,
  instructions: List<Instruction>,
}

pub Plan is Json { omits_defaults = true }

// How many times a row has the outline's width.
pub type Copies = Int where 1 <= it <= 2

pub type Refusal =
  | too_short
  | too_long(rows: Int)
  | too_narrow(Point)
  | too_wide(Point, stitches: Int)
  | cast_off_too_large(row: Int, stitches: Int)
  | too_steep(Cause, Slope)
  | out_of_tolerance(Departure)

// This is none if the piece has too few or too many rows.
spec fn laid_out(job: Job) -> Layout? {
  rows = try Row.of(job.swatch.nearest_rows(job.top().height_mm))
  layout_of(job, rows)
}

// Whether no cast-off step is over the machine's limit, and nothing is short of rows.
pub spec fn has_room(job: Job) -> Bool {
  laid_out(job) is some(layout)
    and layout.can_cast_off_below(job, layout.permitted_rows.size)
    and layout.has_no_shortage(job)
}

spec fn is_too_steep(job: Job, joints: [Joint], cause: Cause, slope: Slope) -> Bool {
  slope.needed > slope.possible and match cause {
    :own_rows => slope.is_worst(job, joints)
    :slopes_below => zigzags.is_crowded(job, joints, slope)
    :no_permitted_row => steepness.permitted_rows(job).is_empty()
      and marks_of(job).first() is some(lowest)
      and layouts.has_no_rows(job, lowest, slope)
    :one_cast_off | :two_cast_offs => not marks_of(job).is_empty()
      and laid_out(job) is some(layout)
      and layout.unplaced is none
      and layout.is_lowest_short(job, cause, slope)
  }
}

spec fn is_deserved(job: Job, joints: [Joint], tolerance: Length?, refusal: Refusal) -> Bool {
  height = job.outline[job.outline.size - 1].height_mm
  match refusal {
    :too_short => job.swatch.nearest_rows(height) == 0
    :too_long(rows) => rows == job.swatch.nearest_rows(height) and rows > 10_000
    :too_narrow(point) =>
      job.outline.has(point) and job.stitches_at(point) < max(job.pattern.edge_stitches, 1)
    :too_wide(point, stitches) => job.outline.has(point)
      and stitches == job.stitches_at(point)
      and stitches > job.machine.needles
    :cast_off_too_large(row, stitches) =>
      laid_out(job) is some(layout) and layout.is_lowest_oversized(job, row, stitches)
    :too_steep(cause, slope) => is_too_steep(job, joints, cause, slope)
    :out_of_tolerance(departure) => tolerance is some(most) and departure.mm > most
  }
}

// Whether the rest of the edge can make up for its forbidden rows, as a tolerance allows.
spec fn can_make_up(job: Job) -> Bool {
  steepness.slopes_have_rows(job.without_forbidden_rows(), joints_of(job))
    and laid_out(job) is some(layout)
    and layout.has_no_shortage(job)
}

spec fn Plan.keeps_to(self, job: Job, layout: Layout, tolerance: Length?) -> Bool {
  most = tolerance else return true
  @departure.mm <= most
    and departures.stays_within(
      job,
      layout,
      @cast_on,
      expanded(@instructions),
      1,
      @rows + 1,
      most.units,
    )
}

pub fn plan(job: Job, tolerance: Length? = none) -> Plan fails Refusal {
  // Every job gets a plan or a refusal.
  claim never panics
  claim terminates

  // The plan is for one edge.
  claim if succeeds { not result.both_edges }

  // The instructions expand to exactly the stated row count and final stitch count.
  claim if succeeds { total_rows(expanded(result.instructions)) == result.rows }
  claim if succeeds {
    result.cast_on + total_change(expanded(result.instructions)) == result.final_stitches
  }

  // Every step keeps to the machine's limits and the pattern's.
  claim if succeeds {
    is_knittable(job, result.cast_on, expanded(result.instructions))
  }

  // No row is wider than the outline's widest point, so the points decide whether two halves fit.
  claim if succeeds {
    has_no_row_over(job.widest_stitches(), result.cast_on, expanded(result.instructions))
  }

  // Stitches are cast off only where they're marked, and exactly those between a cast-off's widths.
  claim if succeeds {
    casts_off_just_in_spans(job, layout_of(job, result.rows), expanded(result.instructions))
  }

  claim if succeeds {
    casts_off_exactly(
      job,
      layout_of(job, result.rows),
      result.cast_on,
      expanded(result.instructions),
    )
  }

  // The instructions count equal steps, repeat rhythms and have no needless straight steps.
  claim if succeeds {
    is_compact(result.instructions) and shapes_in_every_step(expanded(result.instructions))
  }

  // The piece has the size that was asked for.
  spec top = job.outline[job.outline.size - 1]
  claim if succeeds {
    result.rows == job.swatch.nearest_rows(top.height_mm)
      and result.cast_on == job.stitches_at(job.outline[0])
      and result.final_stitches == job.stitches_at(top)
      and result.height_mm == job.swatch.height_of(result.rows)
  }

  // No unmarked line, even in a span, is further from its count than the stated departure, which
  // isn't overstated either.
  claim if succeeds {
    result.departure.is_true_of(
      job,
      layout_of(job, result.rows),
      result.cast_on,
      expanded(result.instructions),
      result.rows,
    )
  }

  // A poor fit in one place never excuses a poor fit in another.
  claim if succeeds {
    closeness.fits_everywhere(
      job,
      layout_of(job, result.rows),
      result.cast_on,
      expanded(result.instructions),
    )
  }

  // An outline that's anywhere too narrow or too wide gets no instructions.
  claim if succeeds {
    every point in job.outline { is_allowed_count(job, job.stitches_at(point)) }
  }

  // Nor does one that has no room for its cast-offs, which isn't even fitted.
  claim if succeeds or (fails refusal and refusal is :out_of_tolerance(_)) { has_room(job) }

  // A refusal is deserved, and what it says is true.
  claim if fails refusal { is_deserved(job, joints_of(job), tolerance, refusal) }

  // The refusals for size come before any other.
  claim if row_count(job) fails first { fails refusal and refusal == first }
  claim if row_count(job) returns _ and check_widths(job, copies: 1) fails first {
    fails refusal and refusal == first
  }

  // An unmarked part that's anywhere steeper than the machine can knit gets no instructions.
  claim if succeeds {
    every end in 0..job.outline.size {
      every start in joints_of(job)[end].part_start..end {
        steepness.is_within_rate(job, job.outline[start], job.outline[end])
      }
    }
  }

  // Nor does one that's too steep for its permitted rows, unless a tolerance lets the rest of the
  // edge make up for them. Then it's never called too steep.
  spec is_excused = tolerance is not none and can_make_up(job)
  claim if succeeds {
    steepness.slopes_have_rows(job, joints_of(job)) or is_excused
  }

  claim if fails refusal and refusal is :too_steep(_, _) { not is_excused }

  // No row is further from the outline than the tolerance.
  claim if succeeds { result.keeps_to(job, layout_of(job, result.rows), tolerance) }

  // The job gets the first of five refusals that it deserves.
  // 1. The piece is too short, long, narrow or wide.
  rows = row_count(job)
  check_widths(job, copies: 1)

  // 2. A step casts off more than the machine can.
  layout = layout_of(job, rows)
  proof layouts.is_sound_on_the_bed(job, layout)
  if layout.oversized_step(job) is some((row, stitches)) { fail :cast_off_too_large(row, stitches) }

  // 3. A slope is too steep. With a tolerance, the rest of the edge may make up for forbidden rows,
  // but only if it could be knitted without them, and has the rows to reach each of its counts.
  joints = joints_of(job)
  shortage = layout.shortage(job)
  may_make_up =
    tolerance is not none and shortage is none and passes_without_forbidden_rows(job, joints, rows)
  if not may_make_up { check_slopes(job, joints, layout.permitted_rows) }

  // 4. A cast-off has no row, or the spans leave a part too few.
  proof steepness.no_shortfall_reaches_the_top(job, joints)
  if shortage is some((cause, slope)) { fail :too_steep(cause, slope) }

  // 5. The closest knitting is further off than the tolerance.
  proof steepness.passing_slopes_are_within_rate(job, joints)
  closest = closest_plan(job, layout, joints)
  if tolerance is some(most) and closest.departure.mm > most {
    fail :out_of_tolerance(closest.departure)
  }

  proof departure_bounds_every_row(job, layout, closest, tolerance)
  closest
}

// This isn't given the tolerance, which must never change a plan.
fn closest_plan(job: Job, layout: Layout, joints: [Joint]) -> Plan {
  proved require layout.is_sound(job) and layout.has_no_shortage(job)
  proved require joints.size == job.outline.size
  proved require layout.can_cast_off_below(job, layout.permitted_rows.size)

  gentle = gentle_slopes(job, layout, joints)
  fits = layout.parts.map(part => edges.fit_part(job, layout, gentle, part))
  proof edges.fits_can_be_joined(job, layout, fits)
  repeats = edges.join(layout, fits)
  proof edges.joined_counts_can_be_knitted(job, layout, fits, repeats)
  proof edges.joined_counts_are_no_wider(job, layout, fits, repeats)
  proof departures.fits_can_be_measured(job, layout, fits, repeats)
  departure = departures.largest(job, layout, fits, repeats)
  cast_on = job.stitches_at(job.outline[0])
  steps = steps_through(job, layout, repeats)
  proof cast_offs_are_exact(job, layout, fits, repeats, cast_on, steps)
  proof departures.is_true(job, layout, fits, repeats, cast_on, steps, departure)
  proof closeness.refined_fits_everywhere(job, layout, fits, repeats, cast_on, steps)
  Plan {
    rows: layout.rows,
    height_mm: job.swatch.height_of(layout.rows),
    cast_on,
    final_stitches: job.stitches_at(job.top()),
    departure,
    instructions: compact(steps),
  }
}

fn check_slopes(job: Job, joints: [Joint], permitted_rows: [Int]) fails Refusal {
  proved require slopes.are_permitted_rows(job, permitted_rows) and joints.size == job.outline.size
  claim never panics
  claim succeeds == steepness.slopes_have_rows(job, joints)
  claim if fails refusal {
    refusal is :too_steep(:own_rows | :slopes_below, _) and is_deserved(job, joints, none, refusal)
  }

  if slopes.too_steep(job, joints, permitted_rows) is some(slope) {
    fail :too_steep(:own_rows, slope)
  }

  zigzags.check_rows(job, joints, permitted_rows) catch slope {
    fail :too_steep(:slopes_below, slope)
  }
}

fn passes_without_forbidden_rows(job: Job, joints: [Joint], rows: Row) -> Bool {
  proved require rows == job.swatch.nearest_rows(job.top().height_mm)
  proved require joints.size == job.outline.size
  claim never panics
  claim result == steepness.slopes_have_rows(job.without_forbidden_rows(), joints)

  unforbidden = job.without_forbidden_rows()
  check_slopes(
    unforbidden,
    joints,
    unforbidden.pattern.list_permitted_rows(job.machine, rows),
  ) catch _ {
    return false
  }

  true
}

pub fn row_count(job: Job) -> Row fails Refusal {
  rows = job.swatch.nearest_rows(job.top().height_mm)
  if rows == 0 { fail :too_short }
  Row.of(rows) else fail :too_long(rows)
}

spec fn can_knit_width(job: Job, copies: Copies, point: Point) -> Bool {
  job.stitches_at(point) >= max(job.pattern.edge_stitches, 1)
    and copies * job.stitches_at(point) <= job.machine.needles
}

// Whether a refusal is true of the lowest point that's too narrow or too wide.
spec fn names_lowest_misfit(job: Job, copies: Copies, refusal: Refusal) -> Bool {
  lowest =
    job.outline.first_where(point => not can_knit_width(job, copies, point)) else return false
  match refusal {
    :too_narrow(point) =>
      point == lowest and job.stitches_at(point) < max(job.pattern.edge_stitches, 1)
    :too_wide(point, stitches) => point == lowest
      and job.stitches_at(point) >= max(job.pattern.edge_stitches, 1)
      and stitches == copies * job.stitches_at(point) > job.machine.needles
    else => false
  }
}

pub fn check_widths(job: Job, copies: Copies) fails Refusal {
  claim succeeds == every point in job.outline { can_knit_width(job, copies, point) }
  claim if fails refusal { names_lowest_misfit(job, copies, refusal) }
  claim if succeeds {
    every point in job.outline {
      job.can_hold(job.repeats_at(point)) and is_allowed_count(job, job.stitches_at(point))
    }
  }

  for point in job.outline {
    repeats = job.repeats_at(point)
    if repeats < job.pattern.fewest_repeats() { fail :too_narrow(point) }
    stitches = copies * job.stitches_at(point)
    if stitches > job.machine.needles { fail :too_wide(point, stitches) }

    // Without this, the proof takes a long search.
    proof whole_repeats_are_allowed(job, repeats)
  }
}

// A plan's JSON reads back as the same plan, so no field is lost or rounded on the way.
pub proof fn plan_reads_back(planned: Plan) {
  claim json.try_decode<Plan>(json.encode(planned)) == planned
}
