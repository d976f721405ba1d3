// A tolerance decides only whether a job gets its plan. These rules compare two requests for one
// job.
import ./job { Job }
import ./shaping { plan }
import ./swatch { Length }
import ./symmetry { plan_both_edges }

pub proof fn never_changes_a_plan(job: Job, one: Length?, other: Length?) {
  claim if plan(job, one) returns first and plan(job, other) returns second { first == second }
}

pub proof fn larger_one_never_loses_a_plan(job: Job, smaller: Length, larger: Length) {
  require smaller <= larger
  claim if plan(job, smaller) returns planned { plan(job, larger) == planned }
}

// If a job ever gets a plan, a tolerance gets that plan or else is told its departure.
pub proof fn only_the_departure_decides(job: Job, one: Length?, other: Length) {
  claim if plan(job, one) returns planned {
    if planned.departure.mm <= other {
      plan(job, other) == planned
    } else {
      plan(job, other) fails refusal and refusal == :out_of_tolerance(planned.departure)
    }
  }
}

pub proof fn other_refusals_are_as_without_one(job: Job, tolerance: Length) {
  claim if plan(job, tolerance) fails refusal and refusal is not :out_of_tolerance(_) {
    plan(job) fails same and same == refusal
  }

  claim if plan(job) fails refusal and refusal is not :too_steep(:own_rows | :slopes_below, _) {
    plan(job, tolerance) fails same and same == refusal
  }
}

pub proof fn makes_no_room_for_cast_offs(job: Job, tolerance: Length) {
  require not shaping.has_room(job)
  claim plan(job) fails refusal and plan(job, tolerance) fails same and same == refusal
}

// A symmetric piece that does fit the bed gets its half's verdict, so the rules above hold for it.
pub proof fn makes_no_room_for_both_halves(job: Job, tolerance: Length) {
  require not symmetry.both_halves_fit(job)
  claim plan_both_edges(job) fails refusal
    and plan_both_edges(job, tolerance) fails same
    and same == refusal
}
