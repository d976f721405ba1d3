// Why sharing a double step takes no rows further off, and leaves every stretch held back.
part of evenness

pub spec fn have_rows(stretches: [Stretch]) -> Bool {
  every stretch in stretches {
    1 <= stretch.from_row <= 10_000 and 1 <= stretch.to_row <= 10_000
  }
}

spec fn departure_of(job: Job, stretch: Stretch, repeats: Int) -> Int {
  max(overshoot_of(job, stretch, repeats, true), overshoot_of(job, stretch, repeats, false))
}

pub spec fn is_no_further(job: Job, stretches: [Stretch], before: [Int], after: [Int]) -> Bool {
  before.size == stretches.size == after.size and every i, stretch in stretches {
    departure_of(job, stretch, after[i]) <= departure_of(job, stretch, before[i])
  }
}

// Whether all that a stretch holds back by way of a neighbour is held back by that neighbour too.
spec fn can_spare(pass: Pass, counts: [Int], at: Int, neighbour: Int) -> Bool {
  0 <= at < counts.size == pass.stretches.size
    and 0 <= neighbour < counts.size
    and (slack_of(pass.job, counts, pass.widens, neighbour, at) > 0
      or overshoot_of(pass.job, pass.stretches[neighbour], counts[neighbour], pass.widens)
        >= overshoot_of(pass.job, pass.stretches[at], counts[at], pass.widens))
}

// Whether one stretch has moved a repeat closer, from one neighbour's count toward the other's.
spec fn is_lone_move(pass: Pass, before: [Int], after: [Int], at: Int) -> Bool {
  pass.can_move(before)
    and 0 < at < before.size - 1
    and is_moved(before, after, at, at + 1, if pass.widens { 1 } else { -1 })
    and min(before[at - 1], before[at + 1]) <= after[at] <= max(before[at - 1], before[at + 1])
    and (before[at] == before[at - 1] or before[at] == before[at + 1])
    and overshoot_of(pass.job, pass.stretches[at], before[at], pass.widens)
        + pass.job.repeat_width()
      < overshoot_of(pass.job, pass.stretches[at], before[at], not pass.widens)
    and can_spare(pass, before, at, at - 1)
    and can_spare(pass, before, at, at + 1)
}

proof fn lone_move_stays_refined(pass: Pass, before: [Int], after: [Int], moved: Int) {
  require is_lone_move(pass, before, after, moved) and is_refined(pass.job, pass.stretches, before)
  claim pass.can_move(after) and is_refined(pass.job, pass.stretches, after)
  claim is_no_further(pass.job, pass.stretches, before, after)

  Pass { job, stretches, widens } = pass
  prove pass.can_move(after)
  prove every at in 0..after.size { is_held(job, stretches, after, not widens, at) } by {
    if at != moved {
      anchor = anchor_for(job, stretches, before, not widens, at)
      slack_is_not_negative(job, stretches, after, not widens, at, anchor)
    }
  }

  prove every at in 0..after.size { is_held(job, stretches, after, widens, at) } by {
    lone_move_frees_none(pass, before, after, moved, at)
  }
}

// What the moved stretch held back is held back by its neighbour on that side.
proof fn lone_move_frees_none(pass: Pass, before: [Int], after: [Int], moved: Int, at: Int) {
  require is_lone_move(pass, before, after, moved) and pass.can_move(after) and 0 <= at < after.size
  require is_held(pass.job, pass.stretches, before, pass.widens, at)
  claim is_held(pass.job, pass.stretches, after, pass.widens, at)

  Pass { job, stretches, widens } = pass
  anchor = anchor_for(job, stretches, before, widens, at)
  if at == moved {
    slack_is_not_negative(job, stretches, after, widens, at, anchor)

    // It moved without dragging any other, so it was its own anchor.
    prove anchor == at
  } else if anchor == moved {
    neighbour = if at < moved { moved - 1 } else { moved + 1 }
    slack_is_not_negative(job, stretches, before, widens, at, neighbour)
    slack_is_not_negative(job, stretches, before, widens, neighbour, moved)
    prove is_anchor(job, stretches, after, widens, neighbour, at)
  } else {
    prove is_anchor(job, stretches, after, widens, anchor, at)
  }
}
