// Why it's enough to keep, for each point, the zigzag that spends the most rows.
part of zigzags

// Whether no zigzag spends more than `most`, if its last leg starts at one of the first `tips`
// points.
spec fn covers_legs(
  job: Job,
  joints: [Joint],
  spent: [Int],
  widens: Bool,
  tips: Int,
  most: Int,
) -> Bool {
  every tip in 0..tips {
    if is_leg(job, joints, tip, spent.size, widens) {
      spent[tip] + steepness.steps_to_cross(job, job.outline[tip], job.outline[spent.size]) <= most
    }
  }
}

proof fn one_more_leg(job: Job, joints: [Joint], tip: Int, end: Int, widens: Bool, spent: Int) {
  require is_leg(job, joints, tip, end, widens) and spends(job, joints, tip, not widens, spent)

  spec steps = steepness.steps_to_cross(job, job.outline[tip], job.outline[end])
  claim spends(job, joints, end, widens, spent + steps)
}

proof fn none_spends_more(job: Job, joints: [Joint], spent: [Int], widens: Bool, most: Int) {
  require spent.size < job.outline.size and are_spent(job, joints, not widens, spent)
  require steepness.rows_too_low(job, job.outline[spent.size]) <= most
  require covers_legs(job, joints, spent, widens, spent.size, most)
  claim none_spends_over(job, joints, spent.size, widens, most)
}

proof fn spends_too_many(job: Job, joints: [Joint], end: Int, widens: Bool, spent: Int) {
  require 0 <= end and spends(job, joints, end, widens, spent)
  require steepness.rows_too_low(job, job.outline[end])
    <= steepness.rows_in_time(job, job.outline[end])
    < spent
    <= Int.max_value()
  claim not zigzags_have_rows(job, joints)

  prove every start in 0..end + 1 {
    steps = spent - steepness.rows_too_low(job, job.outline[start])
    if is_zigzag(job, joints, start, end, widens, steps) { not zigzags_have_rows(job, joints) }
  } by {
    taken = spent - steepness.rows_too_low(job, job.outline[start])
    if is_zigzag(job, joints, start, end, widens, taken) {
      prove start < end
      prove 0 <= taken <= Int.max_value()
    }
  }
}

proof fn more_rows_higher_up(job: Job, lower: Int, higher: Int) {
  require 0 <= lower < higher < job.outline.size
  claim steepness.rows_in_time(job, job.outline[lower])
    <= steepness.rows_in_time(job, job.outline[higher])

  prove job.outline[lower].height_mm <= job.outline[higher].height_mm
}

proof fn ends_crowded(
  job: Job,
  joints: [Joint],
  tip: Int,
  end: Int,
  widens: Bool,
  spent: Int,
  slope: Slope,
) {
  spec left = steepness.rows_in_time(job, slope.to) - spent

  require slope.joins(job, tip, end) and is_leg(job, joints, tip, end, widens)
  require spends(job, joints, tip, not widens, spent)
  require 0 <= left < steepness.steps_to_cross(job, slope.from, slope.to)
  require slope.needed == steepness.stitches_needed(job, slope.from, slope.to)
  require slope.possible == left * steepness.stitches_per_step(job, slope.from, slope.to)

  claim is_crowded(job, joints, slope)
  claim slope.needed > slope.possible

  fewer_steps_fall_short(job, slope.from, slope.to, left)
}

// Two widths are at least as many repeats apart once they're rounded as fit between them.
proof fn fewer_steps_fall_short(job: Job, from: Point, to: Point, steps: Int) {
  require 0 <= steps < steepness.steps_to_cross(job, from, to)
  claim steps * steepness.stitches_per_step(job, from, to)
    < steepness.stitches_needed(job, from, to)

  repeat = job.pattern.repeat
  repeat_width = repeat * job.swatch.washed_width_mm.units
  gain = (to.width_mm.units - from.width_mm.units) * job.swatch.stitches
  change = job.repeats_at(to) - job.repeats_at(from)
  most = if gain > 0 { job.most_added() } else { job.most_removed() }
  prove job.stitches_at(to) - job.stitches_at(from) == change * repeat
  whole_parts_fall_short(gain, repeat_width, change, most, steps, repeat)
}

proof fn whole_parts_fall_short(
  gain: Int,
  width: Int,
  change: Int,
  most: Int,
  steps: Int,
  repeat: Int,
) {
  require width >= 1 and repeat >= 1 and most >= 0 and (change * width - gain).abs() < width
  require 0 <= steps < (gain.abs() / width).ceil_div(max(most, 1))
  claim (change * repeat > 0) == (gain > 0) and steps * (most * repeat) < (change * repeat).abs()

  prove steps * most < gain.abs() / width <= change.abs()
}
