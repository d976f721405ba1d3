// Everything that decides how one edge is knitted.
import ./machine { Machine }
import ./outline { Outline, Point }
import ./pattern { Pattern }
import ./swatch { Swatch }

pub data Job { outline: Outline, swatch: Swatch, machine: Machine, pattern: Pattern }

pub fn Job.without_forbidden_rows(self) -> Job {
  claim result.pattern.forbidden_rows.is_empty()
  claim result.outline == @outline and result.swatch == @swatch and result.machine == @machine
  claim result.pattern.repeat == @pattern.repeat
  claim result.pattern.edge_stitches == @pattern.edge_stitches

  Job { ..self, pattern: Pattern { ..@pattern, forbidden_rows: [] } }
}

pub fn Job.repeats_at(self, point: Point) -> Int {
  @pattern.nearest_repeats(@swatch, @swatch.width_ticks(point.width_mm))
}

pub fn Job.stitches_at(self, point: Point) -> Int {
  // After washing, that many stitches are within half a repeat of the point's width. A tie goes to
  // the wider piece.
  spec swatch_width = @swatch.washed_width_mm.units
  spec excess = result * swatch_width - point.width_mm.units * @swatch.stitches
  claim -(@pattern.repeat * swatch_width) < 2 * excess <= @pattern.repeat * swatch_width
  claim (result - @pattern.edge_stitches) % @pattern.repeat == 0

  @pattern.stitches(@repeats_at(point))
}

pub fn Job.top(self) -> Point { @outline[@outline.size - 1] }
pub fn Job.first_repeats(self) -> Int { @repeats_at(@outline[0]) }
pub fn Job.final_repeats(self) -> Int { @repeats_at(@top()) }

// The repeats at the outline's widest point.
pub spec fn Job.widest_repeats(self) -> Int { @most_repeats_at(@outline) }

pub spec fn Job.widest_stitches(self) -> Int {
  @pattern.edge_stitches + @widest_repeats() * @pattern.repeat
}

spec fn Job.most_repeats_at(self, points: [Point]) -> Int {
  claim every point in points { @repeats_at(point) <= result }
  claim points.is_empty() or any point in points { @repeats_at(point) == result }

  last = points.last() else return 0
  if points.size == 1 { return @repeats_at(last) }
  max(@most_repeats_at(points[..points.size - 1]), @repeats_at(last))
}

// Whether none of these counts has more repeats than the outline's widest point.
pub spec fn Job.is_as_wide_as(self, counts: [Int]) -> Bool {
  every repeats in counts { repeats <= @widest_repeats() }
}

// The washed width of a row, in ticks.
pub fn Job.width_of(self, repeats: Int) -> Int {
  @pattern.stitches(repeats) * @swatch.stitch_ticks()
}

pub spec fn Job.exact_width(self, repeats: Int) -> Int {
  (@pattern.edge_stitches + repeats * @pattern.repeat) * @swatch.washed_width_mm.units
}

pub fn Job.repeat_width(self) -> Int { @pattern.repeat * @swatch.stitch_ticks() }

pub spec fn Job.can_hold(self, repeats: Int) -> Bool {
  @pattern.fewest_repeats() <= repeats <= @pattern.most_repeats(@machine)
}

// The most repeats that one step can add, and remove.
pub fn Job.most_added(self) -> Int { @machine.max_increase / @pattern.repeat }
pub fn Job.most_removed(self) -> Int { @machine.max_decrease / @pattern.repeat }
