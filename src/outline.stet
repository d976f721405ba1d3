// An edge's outline, and what it asks of each stretch of rows.
import json { Json }
import ./swatch { Length, Swatch }

const max_points = 1000

pub data Point is Json { height_mm: Length, width_mm: Length }

// Straight lines join the points. Two points at one height make a level step, as at an underarm.
pub type Outline = List<Point>
  where 2 <= it.size <= max_points, "must have 2 to 1000 points",
    runs_upward(it), "must start at height 0 and never go down",
    has_two_widths_at_most(it), "must have at most two points at any height"

fn runs_upward(points: [Point]) -> Bool {
  points.first()?.height_mm == 0 and points.map(point => point.height_mm).is_sorted()
}

fn has_two_widths_at_most(points: [Point]) -> Bool {
  every i in 2..points.size { points[i - 2].height_mm != points[i].height_mm }
}

// The least and the greatest width of a part of an outline, in ticks, rounded outward.
pub data Span { narrowest: Int, widest: Int }

fn Span.with_span(self, other: Span) -> Span {
  Span { narrowest: min(@narrowest, other.narrowest), widest: max(@widest, other.widest) }
}

// How far a straight edge of this width gets from that part of the outline.
pub fn Span.departure(self, width: Int) -> Int { max(width - @narrowest, @widest - width) }

// Rows in which the stitch count can't change, and the outline's widths beside them.
pub data Stretch { from_row: Int, to_row: Int, bottom_width: Int, span: Span }

// Cuts a piece after each shaping row. The last stretch has the final stitch count. If the piece
// ends on a shaping row, that stretch has no row of its own, and is named after that one.
pub fn stretches_of(
  outline: Outline,
  swatch: Swatch,
  shaping_rows: [Int],
  rows: Int,
) -> List<Stretch> {
  claim result.size == shaping_rows.size + 1

  List.filled_by(shaping_rows.size + 1, i => {
    rows_below = if i == 0 { 0 } else { shaping_rows[i - 1] }

    // The outline may end up to half a row above the last row.
    top_row = if i == shaping_rows.size { rows + 1 } else { shaping_rows[i] }
    (bottom_width, span) =
      widths_between(outline, swatch, rows_below * swatch.row_ticks(), top_row * swatch.row_ticks())
    Stretch { from_row: min(rows_below + 1, rows), to_row: min(top_row, rows), bottom_width, span }
  })
}

// Returns the width at `bottom`, and the span from there to `top`. A level step at exactly either
// height counts only with the width on this side of it.
fn widths_between(outline: Outline, swatch: Swatch, bottom: Int, top: Int) -> (Int, Span) {
  first = outline.partition_point(point => swatch.height_ticks(point.height_mm) <= bottom)
  end = outline.partition_point(point => swatch.height_ticks(point.height_mm) < top)
  at_bottom = span_at(outline, swatch, first, bottom)
  var span = at_bottom.with_span(span_at(outline, swatch, end, top))
  for point in outline[first..end] { span = span.with_span(point.span(swatch)) }

  (at_bottom.narrowest, span)
}

fn Point.span(self, swatch: Swatch) -> Span {
  width = swatch.width_ticks(@width_mm)
  Span { narrowest: width, widest: width }
}

// The width at a height on the line that ends at `outline[next]`. Above its last point, an outline
// goes straight on.
fn span_at(outline: Outline, swatch: Swatch, next: Int, height: Int) -> Span {
  below = outline[next - 1]
  above = outline.get(next) else return below.span(swatch)
  base = swatch.width_ticks(below.width_mm)
  line_height = swatch.height_ticks(above.height_mm) - swatch.height_ticks(below.height_mm)
  gain =
    (swatch.width_ticks(above.width_mm) - base) * (height - swatch.height_ticks(below.height_mm))
  Span { narrowest: base + gain.floor_div(line_height), widest: base + gain.ceil_div(line_height) }
}
