// Finds where an outline turns, so that a line is one slope however many points draw it.
import ./outline { Outline, Point }

// Says of each point whether it's a corner. The first and the last always are.
pub fn corners_of(outline: Outline) -> List<Bool> {
  var is_corner = List.filled(outline.size, false), at = 0
  is_corner[0] = true
  while at < outline.size - 1 {
    at = end_of_line(outline, at)
    is_corner[at] = true
  }

  is_corner
}

// Follows the outline from `start` for as long as it's straight.
fn end_of_line(outline: Outline, start: Int) -> Int {
  require 0 <= start < outline.size - 1

  var end = start + 1
  for next in start + 2..outline.size {
    // Otherwise a line could run a little past a slight bend, if it had a point there to end on.
    if is_exactly_in_line(outline, next) { continue }
    if not is_straight(outline, start, next) { break }
    end = next
  }

  end
}

fn is_exactly_in_line(outline: Outline, at: Int) -> Bool {
  below = outline[at - 1]
  point = outline[at]
  above = outline.get(at + 1) else return false
  below.height_mm < point.height_mm < above.height_mm and offset(below, above, point) == 0
}

fn is_straight(outline: Outline, start: Int, end: Int) -> Bool {
  every at in start + 1..end { is_near_line(outline[start], outline[end], outline[at]) }
}

// Lengths have two decimals, so a point on a line may be a hundredth off in height and in width.
fn is_near_line(from: Point, to: Point, point: Point) -> Bool {
  rise = to.height_mm.units - from.height_mm.units
  gain = to.width_mm.units - from.width_mm.units
  gained = point.width_mm.units - from.width_mm.units
  offset(from, to, point).abs() <= rise + gain.abs()
    and min(gain, 0) - 1 <= gained <= max(gain, 0) + 1
}

// How far a point lies to the side of a line, times the line's height.
fn offset(from: Point, to: Point, point: Point) -> Int {
  (point.width_mm.units - from.width_mm.units) * (to.height_mm.units - from.height_mm.units)
    - (to.width_mm.units - from.width_mm.units) * (point.height_mm.units - from.height_mm.units)
}
