// Why the widths at the ends of a stretch, and at the points inside it, give all its widths.
part of outline

spec fn Widths.is_in(self, window: Window) -> Bool {
  window.narrowest <= @narrowest and @widest <= window.widest
}

// Whether this is the width at a height on the line that ends at `outline[next]`, rounded
// outward.
pub spec fn Widths.is_at(self, outline: Outline, swatch: Swatch, next: Int, height: Int) -> Bool {
  if not (1 <= next <= outline.size) { return false }
  below = outline[next - 1]
  above = outline.get(next) else return @narrowest == point_width(swatch, below) == @widest
  is_between_at(swatch, below, above, height, @narrowest, @widest)
    and not is_between_at(swatch, below, above, height, @narrowest + 1, @widest)
    and not is_between_at(swatch, below, above, height, @narrowest, @widest - 1)
}

// Where a range of heights meets the outline. The points strictly inside it are `first..end`.
spec data Ends { bottom: Int, top: Int, first: Int, end: Int, at_bottom: Widths, at_top: Widths }

spec fn Ends.lie_on(self, outline: Outline, swatch: Swatch) -> Bool {
  0 <= @bottom < @top
    and 1 <= @first <= @end <= outline.size
    and every i in 0..outline.size {
      (i < @first) == (point_height(swatch, outline[i]) <= @bottom)
    }
    and every i in 0..outline.size { (i < @end) == (point_height(swatch, outline[i]) < @top) }
    and @at_bottom.is_at(outline, swatch, @first, @bottom)
    and @at_top.is_at(outline, swatch, @end, @top)
}

// Whether these are the least widths that include two others and some points.
spec fn Widths.encloses(self, low: Widths, high: Widths, points: [Point], swatch: Swatch) -> Bool {
  narrowest = min(low.narrowest, high.narrowest)
  widest = max(low.widest, high.widest)
  @narrowest <= narrowest
    and widest <= @widest
    and every point in points { @narrowest <= point_width(swatch, point) <= @widest }
    and (@narrowest == narrowest
      or any point in points { @narrowest == point_width(swatch, point) })
    and (@widest == widest or any point in points { @widest == point_width(swatch, point) })
}

proof fn are_the_widths(widths: Widths, outline: Outline, swatch: Swatch, ends: Ends) {
  require ends.lie_on(outline, swatch)
  require widths.encloses(ends.at_bottom, ends.at_top, outline[ends.first..ends.end], swatch)

  spec window = widths.between(ends.bottom, ends.top)
  claim window.just_holds(swatch, outline)

  prove every next in 1..outline.size {
    window.holds_line(swatch, outline[next - 1], outline[next])
  } by {
    (from, to) = (outline[next - 1], outline[next])
    (low, high) = (ends.at_bottom, ends.at_top)
    if max(point_height(swatch, from), ends.bottom) < min(point_height(swatch, to), ends.top) {
      if next == ends.first {
        bounds.wider_limits(swatch, from, to, ends.bottom, low.narrowest, low.widest, window)
      }

      if next == ends.end {
        bounds.wider_limits(swatch, from, to, ends.top, high.narrowest, high.widest, window)
      } else {
        prove is_between_at(
          swatch,
          from,
          to,
          point_height(swatch, to),
          widths.narrowest,
          widths.widest,
        )
      }
    }

    bounds.ends_are_enough(window, swatch, from, to)
  }

  // Moving the narrow side in would leave out an end or a point.
  holds_ends_and_points(Window { ..window, narrowest: widths.narrowest + 1 }, swatch, outline, ends)

  // So would moving the wide side in.
  holds_ends_and_points(Window { ..window, widest: widths.widest - 1 }, swatch, outline, ends)
}

proof fn holds_ends_and_points(window: Window, swatch: Swatch, outline: Outline, ends: Ends) {
  require ends.lie_on(outline, swatch) and window.bottom == ends.bottom and window.top == ends.top
  claim if window.holds(swatch, outline) {
    ends.at_bottom.is_in(window)
      and ends.at_top.is_in(window)
      and every point in outline[ends.first..ends.end] {
        window.narrowest <= point_width(swatch, point) <= window.widest
      }
  }

  if window.holds(swatch, outline) {
    holds_widths(window, swatch, outline, ends.first, window.bottom, ends.at_bottom)
    holds_widths(window, swatch, outline, ends.end, window.top, ends.at_top)
    prove every i in ends.first..ends.end {
      window.narrowest <= point_width(swatch, outline[i]) <= window.widest
    } by {
      holds_point(window, swatch, outline, i)
    }
  }
}

proof fn holds_widths(
  window: Window,
  swatch: Swatch,
  outline: Outline,
  next: Int,
  height: Int,
  widths: Widths,
) {
  require window.holds(swatch, outline) and widths.is_at(outline, swatch, next, height)

  spec start = max(point_height(swatch, outline[next - 1]), window.bottom)
  spec end = if next < outline.size {
    min(point_height(swatch, outline[next]), window.top)
  } else {
    window.top
  }

  require start < end and start <= height <= end

  claim widths.is_in(window)

  if next < outline.size {
    (from, to) = (outline[next - 1], outline[next])
    prove is_between_at(swatch, from, to, height, window.narrowest, window.widest)
  }
}

// A point is the end of a line that isn't level, unless it's the first or the last.
proof fn holds_point(window: Window, swatch: Swatch, outline: Outline, at: Int) {
  require window.holds(swatch, outline) and 1 <= at < outline.size

  spec height = point_height(swatch, outline[at])

  require window.bottom < height < window.top

  claim window.narrowest <= point_width(swatch, outline[at]) <= window.widest

  if at + 1 < outline.size {
    next = if point_height(swatch, outline[at - 1]) < height { at } else { at + 1 }
    (from, to) = (outline[next - 1], outline[next])
    prove point_height(swatch, from) < point_height(swatch, to)
    prove is_between_at(swatch, from, to, height, window.narrowest, window.widest)
  }
}

pub proof fn heights_rise(outline: Outline, swatch: Swatch) {
  claim point_height(swatch, outline[0]) == 0
  claim every j in 0..outline.size {
    every i in 0..j {
      point_height(swatch, outline[i]) <= point_height(swatch, outline[j])
    }
  }
}
