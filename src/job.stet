// Everything that decides how one edge is knitted.
import ./machine { Machine }
import ./outline { Outline, Point }
import ./pattern { Pattern }
import ./swatch { Swatch }

pub data Job { outline: Outline, swatch: Swatch, machine: Machine, pattern: Pattern }

pub fn Job.repeats_at(self, point: Point) -> Int {
  @pattern.nearest_repeats(@swatch, @swatch.width_ticks(point.width_mm))
}

pub fn Job.stitches_at(self, point: Point) -> Int { @pattern.stitches(@repeats_at(point)) }
