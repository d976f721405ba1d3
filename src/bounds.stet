// Says, for claims, that a part of an outline lies between two widths, or two heights. All
// lengths are in ticks.
import ./outline { Outline, Point }
import ./swatch { Swatch }

// A part of the plane: the heights from `bottom` to `top`, and the widths between two limits.
pub spec data Window { bottom: Int, top: Int, narrowest: Int, widest: Int }

pub spec fn point_height(swatch: Swatch, point: Point) -> Int {
  point.height_mm.units * swatch.rows
}

pub spec fn point_width(swatch: Swatch, point: Point) -> Int {
  point.width_mm.units * swatch.stitches
}

// Whether the line's exact width at a height is between two limits. Both sides are multiplied by
// the line's own height, so that nothing is rounded.
pub spec fn is_between_at(
  swatch: Swatch,
  from: Point,
  to: Point,
  height: Int,
  narrowest: Int,
  widest: Int,
) -> Bool {
  (low, high) = (point_height(swatch, from), point_height(swatch, to))
  width = point_width(swatch, from) * (high - height) + point_width(swatch, to) * (height - low)
  narrowest * (high - low) <= width <= widest * (high - low)
}

// A line that only touches the window's bottom or top doesn't count. Nor does a level step, whose
// widths are those of the lines that it joins.
pub spec fn Window.holds_line(self, swatch: Swatch, from: Point, to: Point) -> Bool {
  start = max(point_height(swatch, from), @bottom)
  end = min(point_height(swatch, to), @top)
  start >= end or every height in start..end + 1 {
    is_between_at(swatch, from, to, height, @narrowest, @widest)
  }
}

// As `holds_line`, but a level step counts too: its first width as just below its height, and its
// second as just above.
pub spec fn Window.holds_line_or_step(self, swatch: Swatch, from: Point, to: Point) -> Bool {
  height = point_height(swatch, from)
  if height != point_height(swatch, to) { return @holds_line(swatch, from, to) }
  (not (@bottom < height <= @top) or @narrowest <= point_width(swatch, from) <= @widest)
    and (not (@bottom <= height < @top) or @narrowest <= point_width(swatch, to) <= @widest)
}

// Whether the outline keeps within the window's widths at all of its heights. Above its last point,
// an outline goes straight on.
pub spec fn Window.holds(self, swatch: Swatch, outline: Outline) -> Bool {
  last = outline[outline.size - 1]
  (@top <= point_height(swatch, last) or @narrowest <= point_width(swatch, last) <= @widest)
    and every next in 1..outline.size { @holds_line(swatch, outline[next - 1], outline[next]) }
}

// Whether a window holds the outline, and would no longer if either side moved in by a tick.
pub spec fn Window.just_holds(self, swatch: Swatch, outline: Outline) -> Bool {
  @holds(swatch, outline)
    and not Window { ..self, narrowest: @narrowest + 1 }.holds(swatch, outline)
    and not Window { ..self, widest: @widest - 1 }.holds(swatch, outline)
}

// Whether a narrowing line's exact height at a width is between two limits. Both sides are
// multiplied by the line's own width.
pub spec fn is_level_with(
  swatch: Swatch,
  from: Point,
  to: Point,
  width: Int,
  bottom: Int,
  top: Int,
) -> Bool {
  (wide, narrow) = (point_width(swatch, from), point_width(swatch, to))
  height = point_height(swatch, from) * (width - narrow) + point_height(swatch, to) * (wide - width)
  bottom * (wide - narrow) <= height <= top * (wide - narrow)
}

// Whether a narrowing line keeps within the window's heights, at each of its widths that it has.
pub spec fn Window.has_heights_of(self, swatch: Swatch, from: Point, to: Point) -> Bool {
  every width in max(point_width(swatch, to), @narrowest)
      ..min(point_width(swatch, from), @widest) + 1 {
    is_level_with(swatch, from, to, width, @bottom, @top)
  }
}

// A straight line is within limits all along if it is at both ends.
pub proof fn ends_are_enough(window: Window, swatch: Swatch, from: Point, to: Point) {
  spec start = max(point_height(swatch, from), window.bottom)
  spec end = min(point_height(swatch, to), window.top)

  require start >= end
    or (is_between_at(swatch, from, to, start, window.narrowest, window.widest)
      and is_between_at(swatch, from, to, end, window.narrowest, window.widest))

  claim window.holds_line(swatch, from, to)
}

pub proof fn wider_limits(
  swatch: Swatch,
  from: Point,
  to: Point,
  height: Int,
  narrowest: Int,
  widest: Int,
  window: Window,
) {
  require point_height(swatch, from) < point_height(swatch, to)
  require is_between_at(swatch, from, to, height, narrowest, widest)
  require window.narrowest <= narrowest and widest <= window.widest
  claim is_between_at(swatch, from, to, height, window.narrowest, window.widest)
}

// A window that's lower and wider than one that holds an outline holds it too.
pub proof fn lower_and_wider(tall: Window, wide: Window, swatch: Swatch, outline: Outline) {
  require tall.holds(swatch, outline)
  require tall.bottom <= wide.bottom and wide.top <= tall.top
  require wide.narrowest <= tall.narrowest and tall.widest <= wide.widest
  claim wide.holds(swatch, outline)
}

pub proof fn none_is_narrower(tight: Window, other: Window, swatch: Swatch, outline: Outline) {
  require tight.just_holds(swatch, outline) and other.holds(swatch, outline)
  require tight.bottom == other.bottom and tight.top == other.top
  claim other.narrowest <= tight.narrowest and tight.widest <= other.widest

  both = Window {
    ..tight,
    narrowest: max(tight.narrowest, other.narrowest),
    widest: min(tight.widest, other.widest),
  }

  prove every next in 1..outline.size {
    both.holds_line(swatch, outline[next - 1], outline[next])
  } by {
    (from, to) = (outline[next - 1], outline[next])
    prove tight.holds_line(swatch, from, to) and other.holds_line(swatch, from, to)
  }

  if other.narrowest > tight.narrowest {
    lower_and_wider(both, Window { ..tight, narrowest: tight.narrowest + 1 }, swatch, outline)
  }

  if other.widest < tight.widest {
    lower_and_wider(both, Window { ..tight, widest: tight.widest - 1 }, swatch, outline)
  }
}

// A narrowing line's heights are within limits all along just when they are at both ends.
pub proof fn end_heights_decide(window: Window, swatch: Swatch, from: Point, to: Point) {
  spec narrowest = max(point_width(swatch, to), window.narrowest)
  spec widest = min(point_width(swatch, from), window.widest)

  require narrowest <= widest

  claim window.has_heights_of(swatch, from, to)
    == (is_level_with(swatch, from, to, narrowest, window.bottom, window.top)
      and is_level_with(swatch, from, to, widest, window.bottom, window.top))
}
