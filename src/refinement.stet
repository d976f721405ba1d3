// Moves a fit's stretches toward the outline, until no run of them could be a whole repeat closer.
//
// A stretch that moves *drags* those that are joined to it by the machine's largest steps. It's
// *held back* if it would drag the first or the last stretch, or if after a move of one repeat it
// or a stretch that it dragged would overshoot the outline by more than it still fell short. A
// stretch that holds it back is its *anchor*. So no move adds to the largest departure.
part proofs/refinement

import ./departures
import ./fit { is_fit }
import ./job { Job }
import ./outline { Stretch, Widths }

// A pass only widens stretches, or else only narrows them.
pub data Pass { job: read Job, stretches: [Stretch], widens: Bool }

// Whether the outline is less than a repeat beyond the counts that the bed can hold.
spec fn is_near_the_bed(job: Job, widths: Widths) -> Bool {
  job.exact_width(job.pattern.fewest_repeats() - 1) < widths.narrowest <= widths.widest
    and widths.widest < job.exact_width(job.pattern.most_repeats(job.machine) + 1)
}

pub spec fn are_near_the_bed(job: Job, stretches: [Stretch]) -> Bool {
  every stretch in stretches { is_near_the_bed(job, stretch.widths) }
}

pub spec fn is_refined(job: Job, stretches: [Stretch], counts: [Int]) -> Bool {
  are_held(job, stretches, counts, true) and are_held(job, stretches, counts, false)
}

pub spec fn keeps_ends(before: [Int], after: [Int]) -> Bool {
  before.size >= 1 and fit.has_ends(after, before[0], before[before.size - 1])
}

pub fn refine(job: Job, stretches: [Stretch], edit counts: List<Int>) {
  proved require is_fit(job, stretches, counts) and are_near_the_bed(job, stretches)
  proved require fit.fit_the_outline(job, stretches) and job.is_as_wide_as(counts)
  claim never panics
  claim is_fit(job, stretches, counts) and is_refined(job, stretches, counts)
  claim keeps_ends(old counts, counts) and job.is_as_wide_as(counts)

  // Narrowing never frees a stretch to widen again, so one pass each way is enough.
  Pass { job, stretches, widens: true }.run(edit counts)
  Pass { job, stretches, widens: false }.run(edit counts)
}

fn Pass.run(self, edit counts: List<Int>) {
  proved require @can_move(counts)
  claim never panics
  claim terminates
  claim @can_move(counts) and are_held(@job, @stretches, counts, @widens)
  claim if @is_held_behind(old counts) { @is_held_behind(counts) }
  claim keeps_ends(old counts, counts)

  // A stretch is freed again if one that's further off drags its anchor away.
  loop {
    decreases @room(counts)

    if not @sweep(edit counts) { return }
  }
}

// Moves each stretch in turn until it's held back, and returns whether any moved.
fn Pass.sweep(self, edit counts: List<Int>) -> Bool {
  proved require @can_move(counts)
  claim never panics
  claim terminates
  claim @can_move(counts) and if @is_held_behind(old counts) { @is_held_behind(counts) }
  claim keeps_ends(old counts, counts)
  claim if result {
    @room(counts) < @room(old counts)
  } else {
    are_held(@job, @stretches, counts, @widens)
  }

  var has_moved = false, anchor = 0
  for at in 0..@stretches.size {
    invariant if has_moved { @room(counts) < @room(old counts) } else { counts == old counts }
    invariant has_moved or every i in 0..at { is_held(@job, @stretches, counts, @widens, i) }

    if @holds_back(counts, at, at) { continue }

    // One anchor often holds back a whole slope, so trying the last one saves a search for each.
    while not @holds_back(counts, anchor, at) {
      decreases @room(counts)

      chain = @chain_of(counts, at)
      anchor = @strongest_anchor(counts, chain)
      if @holds_back(counts, anchor, at) { break }
      @move(edit counts, chain, anchor)
      has_moved = true
    }
  }

  has_moved
}

// The stretches from `first` to `last` have to move if `leader` does.
data Chain { first: Int, leader: Int, last: Int }

fn Pass.chain_of(self, counts: [Int], leader: Int) -> Chain {
  proved require @can_move(counts) and 0 <= leader < counts.size
  claim result.leader == leader and @is_chain(counts, result)

  var first = leader, last = leader
  while first > 0 and @slack(counts, leader, first - 1) == 0 { first -= 1 }
  while last < counts.size - 1 and @slack(counts, leader, last + 1) == 0 { last += 1 }
  Chain { first, leader, last }
}

// The stretch that can least afford to move. If it doesn't hold the leader back, none does.
fn Pass.strongest_anchor(self, counts: [Int], chain: Chain) -> Int {
  proved require @can_move(counts) and @is_chain(counts, chain)
  claim chain.first <= result <= chain.last
  claim result == 0 or result == counts.size - 1 or @overshoots_most(counts, chain, result)

  if chain.first == 0 { return chain.first }
  if chain.last == counts.size - 1 { return chain.last }

  var anchor = chain.first
  for at in chain.first..chain.last + 1 {
    if @overshoot(counts, at) > @overshoot(counts, anchor) { anchor = at }
  }

  anchor
}

// Moves a chain until its anchor holds it back, or it starts to drag another stretch.
fn Pass.move(self, edit counts: List<Int>, chain: Chain, anchor: Int) {
  proved require @can_move(counts)
    and @is_chain(counts, chain)
    and @overshoots_most(counts, chain, anchor)
  proved require not is_anchor(@job, @stretches, counts, @widens, anchor, chain.leader)
  claim never panics
  claim @can_move(counts) and if @is_held_behind(old counts) { @is_held_behind(counts) }
  claim @room(counts) < @room(old counts)
  claim keeps_ends(old counts, counts)

  Chain { first, leader, last } = chain
  slack = min(@slack(counts, leader, first - 1), @slack(counts, leader, last + 1))
  gap = @shortfall(counts, leader) - @overshoot(counts, anchor)
  repeats = min(slack, gap / (2 * @job.repeat_width()))
  proof slack_is_not_negative(@job, @stretches, counts, @widens, leader, first - 1)
  proof slack_is_not_negative(@job, @stretches, counts, @widens, leader, last + 1)
  prove slack_of(@job, counts, @widens, leader, anchor) == 0
  prove 1 <= repeats and 2 * repeats * @job.repeat_width() <= gap
  change = if @widens { repeats } else { -repeats }
  for at in first..last + 1 {
    // The stretches so far have moved, and no other has.
    invariant is_moved(old counts, counts, first, at, change)
    invariant counts.sum() == (old counts).sum() + (at - first) * change

    counts[at] += change
  }

  proof moved_chain_fits(self, old counts, counts, chain, repeats)
  proof moved_chain_stays_held(self, old counts, counts, chain, repeats)
}

fn Pass.holds_back(self, counts: [Int], anchor: Int, at: Int) -> Bool {
  proved require @can_move(counts) and 0 <= anchor < counts.size and 0 <= at < counts.size
  claim result == is_anchor(@job, @stretches, counts, @widens, anchor, at)

  @slack(counts, at, anchor) == 0
    and (anchor == 0
      or anchor == counts.size - 1
      or @shortfall(counts, at) - @overshoot(counts, anchor) < 2 * @job.repeat_width())
}

// How many repeats the stretch at `at` can move before it drags the other one.
pub fn Pass.slack(self, counts: [Int], at: Int, other: Int) -> Int {
  proved require @can_move(counts) and 0 <= at < counts.size and 0 <= other < counts.size
  claim result == slack_of(@job, counts, @widens, at, other)

  (wider, narrower) = if @widens { (at, other) } else { (other, at) }
  largest_step = if wider > narrower { @job.most_added() } else { @job.most_removed() }
  (wider - narrower).abs() * largest_step - (counts[wider] - counts[narrower])
}

// The most ticks by which a stretch is past the outline, in the direction of this pass.
pub fn Pass.overshoot(self, counts: [Int], at: Int) -> Int {
  proved require @can_move(counts) and 0 <= at < counts.size
  claim result == overshoot_of(@job, @stretches[at], counts[at], @widens)

  (widths, width) = (@stretches[at].widths, @job.width_of(counts[at]))
  if @widens { width - widths.narrowest } else { widths.widest - width }
}

// The most ticks by which it falls short of the outline.
pub fn Pass.shortfall(self, counts: [Int], at: Int) -> Int {
  proved require @can_move(counts) and 0 <= at < counts.size
  claim result == overshoot_of(@job, @stretches[at], counts[at], not @widens)

  Pass { ..self, widens: not @widens }.overshoot(counts, at)
}
