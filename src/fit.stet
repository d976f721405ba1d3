// Chooses how many repeats each stretch has, to follow the outline as closely as the machine can.
//
// For a given departure, each stretch has a range of counts that stay within it and can still reach
// the last count. Those ranges are a *corridor*. We search for the narrowest one, and walk up it.
// That settles only the largest departure, and refinement.stet then fits the rest of the edge.
import ./job { Job }
import ./outline { Stretch, Widths }

data Range { low: Int, high: Int }

// The repeats in the first stretch and in the last, which a fit can't choose.
pub data Ends { first: Int, last: Int }

pub spec fn can_step(job: Job, from: Int, to: Int) -> Bool {
  from - job.most_removed() <= to <= from + job.most_added()
}

// An outline that fits the bed overhangs it by half a repeat at most, so no row is this far off.
pub spec fn furthest(job: Job) -> Int {
  (job.machine.needles + job.pattern.repeat) * job.swatch.washed_width_mm.units
}

pub spec fn fit_the_bed(job: Job, stretches: [Stretch]) -> Bool {
  every stretch in stretches {
    0 <= stretch.widths.narrowest <= stretch.bottom_width <= stretch.widths.widest <= furthest(job)
  }
}

// Whether all of these widths round to at most that many repeats.
pub spec fn rounds_within(job: Job, widths: Widths, repeats: Int) -> Bool {
  2 * widths.widest < job.exact_width(repeats) + job.exact_width(repeats + 1)
}

pub spec fn fit_the_outline(job: Job, stretches: [Stretch]) -> Bool {
  every stretch in stretches { rounds_within(job, stretch.widths, job.widest_repeats()) }
}

// Whether that many steps are enough to get from one end to the other.
pub spec fn can_finish_in(job: Job, ends: Ends, steps: Int) -> Bool {
  job.can_hold(ends.first)
    and job.can_hold(ends.last)
    and -(steps * job.most_removed()) <= ends.last - ends.first <= steps * job.most_added()
}

// Whether the machine can knit these counts, one for each stretch.
pub spec fn is_fit(job: Job, stretches: [Stretch], counts: [Int]) -> Bool {
  counts.size == stretches.size
    and counts.size >= 1
    and every repeats in counts { job.can_hold(repeats) }
    and every i in 1..counts.size { can_step(job, counts[i - 1], counts[i]) }
}

pub spec fn has_ends(counts: [Int], first: Int, last: Int) -> Bool {
  counts.size >= 1 and counts[0] == first and counts[counts.size - 1] == last
}

pub fn closest_repeats(job: Job, ends: Ends, stretches: [Stretch]) -> List<Int> {
  proved require fit_the_bed(job, stretches) and can_finish_in(job, ends, stretches.size - 1)
  require not stretches.is_empty()
  claim never panics
  claim is_fit(job, stretches, result) and has_ends(result, ends.first, ends.last)
  claim if fit_the_outline(job, stretches) and max(ends.first, ends.last) <= job.widest_repeats() {
    job.is_as_wide_as(result)
  }

  ranges = corridor(job, ends, stretches, least_departure(job, ends, stretches))
    else panic("the machine can get from the first point to the last")
  var counts: List<Int> = [ends.first]
  for at in 1..stretches.size {
    invariant ranges[at - 1].low <= counts[at - 1] <= ranges[at - 1].high

    previous = counts[at - 1]
    low = max(ranges[at].low, previous - job.most_removed())
    high = min(ranges[at].high, previous + job.most_added())

    // Where there's a choice, match the outline on the permitted row, as a knitter would. Aiming
    // for the middle of the stretch would begin and end an even slope with steps of odd sizes.
    preferred = job.pattern.nearest_repeats(job.swatch, stretches[at].bottom_width)
    counts.push(min(max(preferred, low), high))
  }

  counts
}

// The least departure, in ticks, that has a corridor.
fn least_departure(job: Job, ends: Ends, stretches: [Stretch]) -> Int {
  proved require not stretches.is_empty()
  proved require fit_the_bed(job, stretches) and can_finish_in(job, ends, stretches.size - 1)
  claim 0 <= result <= furthest(job) and corridor(job, ends, stretches, result) is not none

  var enough = (job.machine.needles + job.pattern.repeat) * job.swatch.stitch_ticks()
  var too_little = -1
  while enough - too_little > 1 {
    invariant -1 <= too_little < enough <= furthest(job)

    middle = (enough + too_little) / 2
    if corridor(job, ends, stretches, middle) is none {
      too_little = middle
    } else {
      enough = middle
    }
  }

  enough
}

// Whether one step can get into `next` from anywhere in `range`.
spec fn leads_to(job: Job, range: Range, next: Range) -> Bool {
  next.low - job.most_added() <= range.low and range.high <= next.high + job.most_removed()
}

// The counts on the bed from which that many steps can get to the last count.
spec fn is_reach(job: Job, ends: Ends, range: Range, steps: Int) -> Bool {
  range.low == max(ends.last - steps * job.most_added(), job.pattern.fewest_repeats())
    and range.high
      == min(ends.last + steps * job.most_removed(), job.pattern.most_repeats(job.machine))
}

spec fn is_on_bed(job: Job, range: Range) -> Bool {
  range.low <= range.high and job.can_hold(range.low) and job.can_hold(range.high)
}

fn corridor(job: Job, ends: Ends, stretches: [Stretch], departure: Int) -> List<Range>? {
  require not stretches.is_empty()
  proved require fit_the_bed(job, stretches) and 0 <= departure <= furthest(job)
  proved require can_finish_in(job, ends, stretches.size - 1)
  claim never panics
  claim if departure == furthest(job) { result is not none }
  claim if result is some(found) {
    found.size == stretches.size
      and found[0].low <= ends.first <= found[0].high
      and found[stretches.size - 1] == Range { low: ends.last, high: ends.last }
      and every i in 0..found.size { is_on_bed(job, found[i]) }
      and every i in 1..found.size { leads_to(job, found[i - 1], found[i]) }
  }

  claim if result is some(found)
      and fit_the_outline(job, stretches)
      and ends.last <= job.widest_repeats() {
    every range in found { range.low <= job.widest_repeats() }
  }

  goal = Range { low: ends.last, high: ends.last }
  var ranges = List.filled(stretches.size, goal), can_finish = goal
  for at in reverse 0..stretches.size {
    invariant if at == stretches.size {
      can_finish == goal
    } else {
      leads_to(job, can_finish, ranges[at])
    }

    invariant every i in at + 1..ranges.size { leads_to(job, ranges[i - 1], ranges[i]) }
    invariant if departure == furthest(job) {
      can_finish.low <= ends.last <= can_finish.high
        and (at == stretches.size or is_reach(job, ends, ranges[at], stretches.size - 1 - at))
        and (at == stretches.size
          or can_finish == Range {
            low: ranges[at].low - job.most_added(),
            high: ranges[at].high + job.most_removed(),
          })
    }

    near = repeats_within(job, stretches[at].widths, departure)
    range = Range { low: max(near.low, can_finish.low), high: min(near.high, can_finish.high) }
    if range.low > range.high { return none }
    ranges[at] = range
    can_finish = Range { low: range.low - job.most_added(), high: range.high + job.most_removed() }
  }

  if ranges[0].low <= ends.first <= ranges[0].high { ranges } else { none }
}

// The counts that fit the bed, and are no further than `departure` from any of the widths.
fn repeats_within(job: Job, widths: Widths, departure: Int) -> Range {
  proved require 0 <= widths.narrowest <= widths.widest <= furthest(job)
    and 0 <= departure <= furthest(job)
  claim result.low >= job.pattern.fewest_repeats()
    and result.high <= job.pattern.most_repeats(job.machine)
  claim if departure == furthest(job) {
    result.low == job.pattern.fewest_repeats()
      and result.high == job.pattern.most_repeats(job.machine)
  }

  claim if rounds_within(job, widths, job.widest_repeats()) and result.low <= result.high {
    result.low <= max(job.widest_repeats(), job.pattern.fewest_repeats())
  }

  edge_width = job.width_of(0)
  repeat_width = job.pattern.repeat * job.swatch.stitch_ticks()
  fewest = (widths.widest - departure - edge_width).ceil_div(repeat_width)
  most = (widths.narrowest + departure - edge_width).floor_div(repeat_width)
  Range {
    low: max(fewest, job.pattern.fewest_repeats()),
    high: min(most, job.pattern.most_repeats(job.machine)),
  }
}
