// Why the passes end with every stretch held back, and why no run can then be a repeat closer.
part of refinement

pub spec fn slack_of(job: Job, counts: [Int], widens: Bool, at: Int, other: Int) -> Int {
  if not (0 <= at < counts.size and 0 <= other < counts.size) { return 0 }
  (wider, narrower) = if widens { (at, other) } else { (other, at) }
  most_apart(job, wider, narrower) - (counts[wider] - counts[narrower])
}

// The most repeats by which one stretch can be wider than another.
spec fn most_apart(job: Job, wider: Int, narrower: Int) -> Int {
  if wider > narrower {
    (wider - narrower) * job.most_added()
  } else {
    (narrower - wider) * job.most_removed()
  }
}

pub spec fn overshoot_of(job: Job, stretch: Stretch, repeats: Int, widens: Bool) -> Int {
  width = job.exact_width(repeats)
  if widens { width - stretch.widths.narrowest } else { stretch.widths.widest - width }
}

pub spec fn is_anchor(
  job: Job,
  stretches: [Stretch],
  counts: [Int],
  widens: Bool,
  anchor: Int,
  at: Int,
) -> Bool {
  0 <= anchor < counts.size
    and 0 <= at < counts.size == stretches.size
    and slack_of(job, counts, widens, at, anchor) == 0
    and (anchor == 0
      or anchor == counts.size - 1
      or overshoot_of(job, stretches[at], counts[at], not widens)
        < overshoot_of(job, stretches[anchor], counts[anchor], widens) + 2 * job.repeat_width())
}

pub spec fn is_held(job: Job, stretches: [Stretch], counts: [Int], widens: Bool, at: Int) -> Bool {
  any anchor in 0..counts.size { is_anchor(job, stretches, counts, widens, anchor, at) }
}

spec fn are_held(job: Job, stretches: [Stretch], counts: [Int], widens: Bool) -> Bool {
  every at in 0..counts.size { is_held(job, stretches, counts, widens, at) }
}

// ## A pass

pub spec fn Pass.can_move(self, counts: [Int]) -> Bool {
  is_fit(@job, @stretches, counts)
    and are_near_the_bed(@job, @stretches)
    and fit.fit_the_outline(@job, @stretches)
    and @job.is_as_wide_as(counts)
}

// Whether a pass the other way would have nothing to do.
spec fn Pass.is_held_behind(self, counts: [Int]) -> Bool {
  are_held(@job, @stretches, counts, not @widens)
}

// How many repeats are left to add before the bed is full, or else to remove.
spec fn Pass.room(self, counts: [Int]) -> Int {
  claim if @can_move(counts) { result >= 0 } by {
    prove every repeats in counts { 0 <= repeats <= 10_000 }
  }

  if @widens { counts.size * 10_000 - counts.sum() } else { counts.sum() }
}

spec fn Pass.is_chain(self, counts: [Int], chain: Chain) -> Bool {
  Chain { first, leader, last } = chain
  0 <= first <= leader <= last < counts.size
    and every at in first..last + 1 { slack_of(@job, counts, @widens, leader, at) == 0 }
    and (first == 0 or slack_of(@job, counts, @widens, leader, first - 1) != 0)
    and (last == counts.size - 1 or slack_of(@job, counts, @widens, leader, last + 1) != 0)
}

// Whether a chain has neither end of the fit, and none of it overshoots more than `anchor`.
spec fn Pass.overshoots_most(self, counts: [Int], chain: Chain, anchor: Int) -> Bool {
  0 < chain.first <= anchor <= chain.last < counts.size - 1
    and counts.size == @stretches.size
    and every at in chain.first..chain.last + 1 {
      overshoot_of(@job, @stretches[at], counts[at], @widens)
        <= overshoot_of(@job, @stretches[anchor], counts[anchor], @widens)
    }
}

pub spec fn is_moved(before: [Int], after: [Int], start: Int, end: Int, change: Int) -> Bool {
  after.size == before.size and every at in 0..after.size {
    after[at] == before[at] + if start <= at < end { change } else { 0 }
  }
}

// Whether a chain has moved without dragging any other stretch, and none of it overshoots by more
// than its leader still falls short.
spec fn Pass.is_move(self, before: [Int], after: [Int], chain: Chain, repeats: Int) -> Bool {
  Chain { first, leader, last } = chain
  @can_move(before)
    and @is_chain(before, chain)
    and 0 < first
    and last < before.size - 1
    and is_moved(before, after, first, last + 1, if @widens { repeats } else { -repeats })
    and 1 <= repeats <= slack_of(@job, before, @widens, leader, first - 1)
    and repeats <= slack_of(@job, before, @widens, leader, last + 1)
    and every at in first..last + 1 {
      overshoot_of(@job, @stretches[at], before[at], @widens) + 2 * repeats * @job.repeat_width()
        <= overshoot_of(@job, @stretches[leader], before[leader], not @widens)
    }
}

proof fn moved_chain_fits(pass: Pass, before: [Int], after: [Int], chain: Chain, repeats: Int) {
  require pass.is_move(before, after, chain, repeats)
  claim pass.can_move(after)

  // The leader goes furthest, and stops short of the outline.
  stays_on_the_bed(
    pass.job,
    pass.stretches[chain.leader],
    before[chain.leader],
    repeats,
    pass.widens,
  )

  // Those that it drags are behind it, so they keep within the same limits.
  prove every at in chain.first..chain.last + 1 {
    pass.job.can_hold(after[at]) and after[at] <= pass.job.widest_repeats()
  } by {
    prove slack_of(pass.job, before, pass.widens, chain.leader, at) == 0
  }

  prove slack_of(pass.job, before, pass.widens, chain.leader, chain.first) == 0
  prove slack_of(pass.job, before, pass.widens, chain.leader, chain.last) == 0
  prove fit.can_step(pass.job, after[chain.first - 1], after[chain.first])
  prove fit.can_step(pass.job, after[chain.last], after[chain.last + 1])
}

proof fn stays_on_the_bed(job: Job, stretch: Stretch, count: Int, repeats: Int, widens: Bool) {
  require job.can_hold(count) and is_near_the_bed(job, stretch.widths) and repeats >= 1
  require count <= job.widest_repeats()
    and fit.rounds_within(job, stretch.widths, job.widest_repeats())
  require overshoot_of(job, stretch, count, widens) + 2 * repeats * job.repeat_width()
    <= overshoot_of(job, stretch, count, not widens)

  spec moved = if widens { count + repeats } else { count - repeats }
  claim job.can_hold(moved) and moved <= job.widest_repeats()
}

// The leader becomes the anchor of all that it dragged, and every other stretch keeps its own.
proof fn moved_chain_stays_held(
  pass: Pass,
  before: [Int],
  after: [Int],
  chain: Chain,
  repeats: Int,
) {
  require pass.is_move(before, after, chain, repeats) and pass.can_move(after)
  claim if pass.is_held_behind(before) { pass.is_held_behind(after) }

  Pass { job, stretches, widens } = pass
  if pass.is_held_behind(before) {
    prove every at in 0..after.size { is_held(job, stretches, after, not widens, at) } by {
      if chain.first <= at <= chain.last {
        prove slack_of(job, before, widens, chain.leader, at) == 0
        prove is_anchor(job, stretches, after, not widens, chain.leader, at)
      } else {
        anchor = anchor_for(job, stretches, before, not widens, at)
        slack_is_not_negative(job, stretches, after, not widens, at, anchor)

        // The anchor can't have moved without dragging this stretch along.
        prove is_anchor(job, stretches, after, not widens, anchor, at)
      }
    }
  }
}

pub spec fn anchor_for(
  job: Job,
  stretches: [Stretch],
  counts: [Int],
  widens: Bool,
  at: Int,
) -> Int {
  claim if is_held(job, stretches, counts, widens, at) {
    is_anchor(job, stretches, counts, widens, result, at)
  }

  range_list(0, counts.size)
      .find_where(anchor => is_anchor(job, stretches, counts, widens, anchor, at))
    else 0
}

pub proof fn slack_is_not_negative(
  job: Job,
  stretches: [Stretch],
  counts: [Int],
  widens: Bool,
  at: Int,
  other: Int,
) {
  require is_fit(job, stretches, counts) and 0 <= at < counts.size and 0 <= other < counts.size
  decreases (at - other).abs()
  claim slack_of(job, counts, widens, at, other) >= 0

  if other != at {
    nearer = if other < at { other + 1 } else { other - 1 }
    slack_is_not_negative(job, stretches, counts, widens, at, nearer)
  }
}

// ## The result

// Another fit that brought a stretch a whole repeat closer would have to move its anchor too, which
// would then be further off than that.
pub proof fn no_other_is_a_repeat_closer(
  job: Job,
  stretches: [Stretch],
  counts: [Int],
  other: [Int],
  ticks: Int,
  at: Int,
) {
  require is_fit(job, stretches, counts)
    and is_fit(job, stretches, other)
    and keeps_ends(counts, other)
  require is_refined(job, stretches, counts) and 0 <= at < counts.size and other[at] != counts[at]
  require every i in 0..counts.size {
    other[i] == counts[i] or departures.covers(job, stretches[i].widths, other[i], ticks)
  }

  claim departures.covers(job, stretches[at].widths, counts[at], ticks + job.repeat_width() - 1)

  widens = other[at] > counts[at]
  anchor = anchor_for(job, stretches, counts, widens, at)
  slack_is_not_negative(job, stretches, other, widens, at, anchor)

  // The anchor has no slack, so it moves the same way.
  prove if widens { other[anchor] > counts[anchor] } else { other[anchor] < counts[anchor] }
  moves_a_repeat(job, stretches[at], counts[at], other[at])
  moves_a_repeat(job, stretches[anchor], counts[anchor], other[anchor])
}

proof fn moves_a_repeat(job: Job, stretch: Stretch, from: Int, to: Int) {
  require from != to
  claim overshoot_of(job, stretch, to, to > from)
    >= overshoot_of(job, stretch, from, to > from) + job.repeat_width()
}
