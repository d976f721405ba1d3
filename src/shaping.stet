// Plans how an edge is knitted, or says why it can't be.
part proofs/shaping

import json { Json }
import ./bounds
import ./closeness
import ./corners { corners_of }
import ./departures { Departure }
import ./fit
import ./instructions { Instruction, compact, expanded, is_compact }
import ./job { Job }
import ./outline { Point, stretches_of }
import ./pattern { Row }
import ./refinement { refine }
import ./slopes { Slope }
import ./steepness
import ./steps {
  is_allowed_count, is_knittable, shapes_in_every_step, steps_through, total_change, total_rows,
  whole_repeats_are_allowed,
}
import ./swatch { Millimetres }
import ./zigzags

pub data Plan is Json {
  rows: Row,
  height_mm: Millimetres,
  cast_on: Int,
  final_stitches: Int,
  departure: Departure,
  instructions: List<Instruction>,
}

pub type Refusal =
  | too_short
  | too_long(rows: Int)
  | too_narrow(Point)
  | too_wide(Point, stitches: Int)
  | too_steep(Slope)
  | too_crowded(Slope)  // too steep for the rows that the slopes below it leave

spec fn is_deserved(job: Job, is_corner: [Bool], refusal: Refusal) -> Bool {
  height = job.outline[job.outline.size - 1].height_mm
  match refusal {
    :too_short => job.swatch.nearest_rows(height) == 0
    :too_long(rows) => rows == job.swatch.nearest_rows(height) and rows > 10_000
    :too_narrow(point) =>
      job.outline.has(point) and job.stitches_at(point) < max(job.pattern.edge_stitches, 1)
    :too_wide(point, stitches) => job.outline.has(point)
      and stitches == job.stitches_at(point)
      and stitches > job.machine.needles
    :too_steep(slope) => slope.needed > slope.possible and slope.is_worst(job, is_corner)
    :too_crowded(slope) =>
      slope.needed > slope.possible and zigzags.is_crowded(job, is_corner, slope)
  }
}

pub fn plan(job: Job) -> Plan fails Refusal {
  // Every job gets a plan or a refusal.
  claim never panics
  claim terminates

  // The instructions expand to exactly the stated row count and final stitch count.
  claim if succeeds { total_rows(expanded(result.instructions)) == result.rows }
  claim if succeeds {
    result.cast_on + total_change(expanded(result.instructions)) == result.final_stitches
  }

  // Every step keeps to the machine's limits and the pattern's.
  claim if succeeds {
    is_knittable(job, result.cast_on, expanded(result.instructions))
  }

  // The instructions count equal steps, repeat rhythms and have no needless straight steps.
  claim if succeeds {
    is_compact(result.instructions) and shapes_in_every_step(expanded(result.instructions))
  }

  // The piece has the size that was asked for.
  spec top = job.outline[job.outline.size - 1]
  claim if succeeds {
    result.rows == job.swatch.nearest_rows(top.height_mm)
      and result.cast_on == job.stitches_at(job.outline[0])
      and result.final_stitches == job.stitches_at(top)
      and result.height_mm == job.swatch.height_of(result.rows)
  }

  // No row is further from the outline than the stated departure, which isn't overstated either.
  claim if succeeds {
    result.departure.is_true_of(job, result.cast_on, expanded(result.instructions), result.rows)
  }

  // A poor fit in one place never excuses a poor fit in another.
  claim if succeeds {
    closeness.fits_everywhere(job, result.cast_on, expanded(result.instructions))
  }

  // An outline that's anywhere too narrow or too wide gets no instructions.
  claim if succeeds {
    every point in job.outline { is_allowed_count(job, job.stitches_at(point)) }
  }

  // A refusal is deserved, and what it says is true.
  claim if fails refusal { is_deserved(job, corners_of(job.outline), refusal) }

  // An outline that's anywhere steeper than the machine can knit gets no instructions.
  claim if succeeds {
    every end in 0..job.outline.size {
      every start in 0..end {
        steepness.is_within_rate(job, job.outline[start], job.outline[end])
      }
    }
  }

  // Nor does one that's too steep for whole repeats, or for the permitted rows between two corners.
  claim if succeeds { steepness.no_shortfall_over(job, corners_of(job.outline), 0) }

  // Nor does one whose slopes, going out and in by turns, would have to share a row.
  claim if succeeds { steepness.zigzags_have_rows(job, corners_of(job.outline)) }

  rows = row_count(job)
  check_widths(job)
  shaping_rows = job.pattern.shaping_rows(job.machine, rows)
  if slopes.too_steep(job, shaping_rows) is some(slope) { fail :too_steep(slope) }
  proof steepness.no_shortfall_is_within_rate(job, corners_of(job.outline))
  zigzags.check_rows(job, corners_of(job.outline), shaping_rows) catch slope {
    fail :too_crowded(slope)
  }

  stretches = stretches_of(job.outline, job.swatch, shaping_rows, rows)
  proof can_be_fitted(job, corners_of(job.outline), shaping_rows, rows, stretches)
  var repeats = fit.closest_repeats(job, stretches)
  proof can_be_refined(job, shaping_rows, rows, stretches)
  refine(job, stretches, edit repeats)
  departure = departures.largest(job, stretches, repeats)
  cast_on = job.stitches_at(job.outline[0])
  steps = steps_through(job, shaping_rows, repeats, rows)
  proof departures.is_true(job, shaping_rows, rows, stretches, repeats, cast_on, steps, departure)
  proof closeness.refined_fits_everywhere(job, shaping_rows, stretches, repeats, cast_on, steps)
  Plan {
    rows,
    height_mm: job.swatch.height_of(rows),
    cast_on,
    final_stitches: job.stitches_at(job.top()),
    departure,
    instructions: compact(steps),
  }
}

fn row_count(job: Job) -> Row fails Refusal {
  rows = job.swatch.nearest_rows(job.top().height_mm)
  if rows == 0 { fail :too_short }
  Row.of(rows) else fail :too_long(rows)
}

fn check_widths(job: Job) fails Refusal {
  claim if succeeds {
    every point in job.outline {
      job.can_hold(job.repeats_at(point)) and is_allowed_count(job, job.stitches_at(point))
    }
  }

  for point in job.outline {
    repeats = job.repeats_at(point)
    if repeats < job.pattern.fewest_repeats() { fail :too_narrow(point) }
    if repeats > job.pattern.most_repeats(job.machine) {
      fail :too_wide(point, job.stitches_at(point))
    }

    // Without this, the proof takes a long search.
    proof whole_repeats_are_allowed(job, repeats)
  }
}

// A plan's JSON reads back as the same plan, so no field is lost or rounded on the way.
pub proof fn plan_reads_back(planned: Plan) {
  claim json.try_decode<Plan>(json.encode(planned)) == planned
}
