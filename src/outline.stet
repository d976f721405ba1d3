// An edge's outline, and what it asks of each stretch of rows.
part proofs/outline

import json { Json }
import ./bounds { Window, point_height, is_between_at, point_width }
import ./pattern { are_rows_below, max_rows }
import ./swatch { Length, Swatch }

const max_points = 1000

// `cast_off` marks the line that ends at this point.
pub data Point { height_mm: Length, width_mm: Length, cast_off: Bool = false }

pub Point is Json { omits_defaults = true }

pub fn Point.unmarked(self) -> Point { Point { ..self, cast_off: false } }

// Straight lines join the points. Two points at one height make a level step, as at an underarm.
pub type Outline = List<Point>
  where 2 <= it.size <= max_points, "must have 2 to 1000 points",
    runs_upward(it), "must start at height 0 and never go down",
    has_two_widths_at_most(it), "must have at most two points at any height",
    marks_only_flat_lines(it), "may mark only a line that narrows by at least as much as it rises"

fn runs_upward(points: [Point]) -> Bool {
  points.first()?.height_mm == 0 and points.map(point => point.height_mm).is_sorted()
}

fn has_two_widths_at_most(points: [Point]) -> Bool {
  every i in 2..points.size { points[i - 2].height_mm != points[i].height_mm }
}

fn marks_only_flat_lines(points: [Point]) -> Bool {
  every i, point in points {
    not point.cast_off or (i > 0 and can_cast_off(points[i - 1], point))
  }
}

fn can_cast_off(from: Point, to: Point) -> Bool {
  from.width_mm > to.width_mm and from.width_mm - to.width_mm >= to.height_mm - from.height_mm
}

// An unmarked part of an outline has its points from `first` to `last`. The spans of the cast-offs
// beside it leave it the heights between `bottom` and `top`, in ticks, and the permitted rows
// `start..end`. If those spans meet, it has none of either.
pub data Part { first: Int, last: Int, bottom: Int, top: Int, start: Int, end: Int }

// Whether `start..end` are just the permitted rows whose tops are between the part's heights.
pub spec fn Part.has_its_rows(self, swatch: Swatch, permitted_rows: [Int], rows: Int) -> Bool {
  row_height = swatch.washed_height_mm.units
  0 <= @bottom < (rows + 1) * row_height
    and are_rows_below(permitted_rows, row_height, @start, @bottom + 1)
    and are_rows_below(permitted_rows, row_height, @end, @top)
    and if @bottom < @top { @start <= @end } else { @end <= @start <= @end + 1 }
}

// The least and the greatest width of a piece of an outline, in ticks, rounded outward.
pub data Widths { narrowest: Int, widest: Int }

fn Widths.including(self, other: Widths) -> Widths {
  Widths { narrowest: min(@narrowest, other.narrowest), widest: max(@widest, other.widest) }
}

// How far a straight edge of this width gets from that piece of the outline.
pub fn Widths.departure(self, width: Int) -> Int { max(width - @narrowest, @widest - width) }

// Rows in which the stitch count can't change, and the outline's widths beside them.
pub data Stretch { from_row: Int, to_row: Int, bottom_width: Int, widths: Widths }

// Stretch `i` has the rows above `rows_below` and up to `top_row`. The last has one row more than
// the piece, for the final count.
pub spec fn rows_below(permitted_rows: [Int], i: Int) -> Int { permitted_rows.get(i - 1) else 0 }

pub spec fn top_row(permitted_rows: [Int], rows: Int, i: Int) -> Int {
  permitted_rows.get(i) else rows + 1
}

spec fn Widths.between(self, bottom: Int, top: Int) -> Window {
  Window { bottom, top, narrowest: @narrowest, widest: @widest }
}

// The part's heights from above one row up to another.
pub spec fn Part.window(
  self,
  swatch: Swatch,
  below: Int,
  top: Int,
  narrowest: Int,
  widest: Int,
) -> Window {
  row_height = swatch.washed_height_mm.units
  Window {
    bottom: max(below * row_height, @bottom),
    top: min(top * row_height, @top),
    narrowest,
    widest,
  }
}

pub spec fn Widths.window(self, swatch: Swatch, part: Part, below: Int, top: Int) -> Window {
  part.window(swatch, below, top, @narrowest, @widest)
}

// Whether each of a part's stretches names its rows, and has just the widths that the outline
// takes beside them, at the part's heights.
pub spec fn are_stretches_of(
  outline: Outline,
  swatch: Swatch,
  permitted_rows: [Int],
  rows: Int,
  part: Part,
  stretches: [Stretch],
) -> Bool {
  stretches.size == part.end - part.start + 1 and every i in 0..stretches.size {
    stretches[i].is_beside(
      outline,
      swatch,
      part,
      rows_below(permitted_rows, part.start + i),
      top_row(permitted_rows, rows, part.start + i),
      rows,
    )
  }
}

pub spec fn Stretch.is_beside(
  self,
  outline: Outline,
  swatch: Swatch,
  part: Part,
  below: Int,
  top: Int,
  rows: Int,
) -> Bool {
  @from_row == min(below + 1, rows)
    and @to_row == min(top, rows)
    and @widths.window(swatch, part, below, top).just_holds(swatch, outline)
}

// The first and the last row of the stretch that has `at` permitted rows below it. If the piece
// ends on a permitted row, its last stretch has no row of its own, and is named after that one.
pub fn stretch_rows(permitted_rows: [Int], rows: Int, at: Int) -> (Int, Int) {
  (min((permitted_rows.get(at - 1) else 0) + 1, rows), permitted_rows.get(at) else rows)
}

// Cuts a part after each permitted row. A piece's last stretch has the final stitch count.
pub fn stretches_of(
  outline: Outline,
  swatch: Swatch,
  permitted_rows: [Int],
  rows: Int,
  part: Part,
) -> List<Stretch> {
  proved require 0 <= rows <= max_rows and every row in permitted_rows { 1 <= row <= rows }
  proved require every i in 1..permitted_rows.size { permitted_rows[i - 1] < permitted_rows[i] }
  proved require part.bottom < part.top and part.has_its_rows(swatch, permitted_rows, rows)
  claim never panics
  claim every stretch in result {
    stretch.widths.narrowest <= stretch.bottom_width <= stretch.widths.widest
  }

  claim are_stretches_of(outline, swatch, permitted_rows, rows, part, result)

  List.filled_by(part.end - part.start + 1, i => {
    at = part.start + i
    below = if at == 0 { 0 } else { permitted_rows[at - 1] }

    // The outline may end up to half a row above the last row.
    top = if at == permitted_rows.size { rows + 1 } else { permitted_rows[at] }
    (bottom_width, widths) = widths_between(
      outline,
      swatch,
      max(below * swatch.row_ticks(), part.bottom),
      min(top * swatch.row_ticks(), part.top),
    )
    (from_row, to_row) = stretch_rows(permitted_rows, rows, at)
    Stretch { from_row, to_row, bottom_width, widths }
  })
}

// Returns the width at `bottom`, and the widths from there to `top`. A level step at exactly either
// height counts only with the width on this side of it.
fn widths_between(outline: Outline, swatch: Swatch, bottom: Int, top: Int) -> (Int, Widths) {
  proved require 0 <= bottom < top
  claim result.1.narrowest <= result.0 <= result.1.widest
  claim result.1.between(bottom, top).just_holds(swatch, outline)

  first = outline.partition_point(point => swatch.height_ticks(point.height_mm) <= bottom)
  end = outline.partition_point(point => swatch.height_ticks(point.height_mm) < top)
  proof heights_rise(outline, swatch)

  // Each search splits the points at its height.
  prove every i in 0..outline.size { (i < first) == (point_height(swatch, outline[i]) <= bottom) }
  prove every i in 0..outline.size { (i < end) == (point_height(swatch, outline[i]) < top) }
  at_bottom = widths_at(outline, swatch, first, bottom)
  at_top = widths_at(outline, swatch, end, top)
  var widths = at_bottom.including(at_top)
  for at in first..end {
    // Lines are straight, so the outline's extremes are at the two heights or at its points.
    invariant widths.encloses(at_bottom, at_top, outline[first..at], swatch)

    widths = widths.including(outline[at].widths(swatch))
  }

  proof are_the_widths(widths, outline, swatch, Ends { bottom, top, first, end, at_bottom, at_top })
  (at_bottom.narrowest, widths)
}

pub fn Point.widths(self, swatch: Swatch) -> Widths {
  width = swatch.width_ticks(@width_mm)
  Widths { narrowest: width, widest: width }
}

// The width at a height on the line that ends at `outline[next]`. Above its last point, an outline
// goes straight on.
pub fn widths_at(outline: Outline, swatch: Swatch, next: Int, height: Int) -> Widths {
  proved require 1 <= next <= outline.size
  proved require next == outline.size
    or point_height(swatch, outline[next - 1]) < point_height(swatch, outline[next])
  claim result.narrowest <= result.widest
  claim result.is_at(outline, swatch, next, height)

  below = outline[next - 1]
  above = outline.get(next) else return below.widths(swatch)
  base = swatch.width_ticks(below.width_mm)
  line_height = swatch.height_ticks(above.height_mm) - swatch.height_ticks(below.height_mm)
  gain =
    (swatch.width_ticks(above.width_mm) - base) * (height - swatch.height_ticks(below.height_mm))
  Widths {
    narrowest: base + gain.floor_div(line_height),
    widest: base + gain.ceil_div(line_height),
  }
}
