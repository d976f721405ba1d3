// Finds where an outline turns, so that a line is one slope however many points draw it.
import ./cast_offs { Marks, marks_of }
import ./job { Job }
import ./outline { Outline, Point }

// How the rules for steepness see a point. A slope that ends at it can start no lower than the
// point at `part_start`, or it would cross a cast-off.
pub data Joint { is_corner: Bool, part_start: Int }

pub fn joints_of(job: Job) -> List<Joint> {
  claim never panics
  claim terminates
  claim result.size == job.outline.size
    and result[0].is_corner
    and result[result.size - 1].is_corner

  // Two points are in one part just when no cast-off has a line between them.
  claim every end in 0..result.size {
    result[end].part_start >= 0 and every start in 0..end {
      (start < result[end].part_start)
        == any marks in marks_of(job) { marks.first < end and start < marks.last }
    }
  }

  claim every marks in marks_of(job) {
    result[marks.first].is_corner and result[marks.last].is_corner
  }

  // No turn is overlooked: the outline is straight from each corner to the next.
  claim every end in 0..result.size {
    every start in 0..end {
      if result[start].is_corner
          and result[end].is_corner
          and every at in start + 1..end { not result[at].is_corner } {
        is_one_line(job.outline, start, end)
      }
    }
  }

  // A straight outline with no cast-off has no corners but its ends, however many points draw it.
  claim if marks_of(job).is_empty()
      and every end in 1..result.size { is_one_line(job.outline, 0, end) } {
    every at in 1..result.size - 1 { not result[at].is_corner }
  }

  marked = marks_of(job)
  is_in_cast_off =
    List.filled_by(job.outline.size, at => marked.any(marks => marks.first <= at <= marks.last))
  is_corner = corners_of(job.outline, is_in_cast_off)
  List.filled_by(job.outline.size, at => Joint {
    is_corner: is_corner[at],
    part_start: part_start(marked, at),
  })
}

fn part_start(marked: [Marks], at: Int) -> Int {
  claim result >= 0
  claim every lower in 0..at {
    (lower < result) == any marks in marked { marks.first < at and lower < marks.last }
  }

  var start = 0
  for marks in marked {
    if marks.first < at { start = max(start, min(marks.last, at)) }
  }

  start
}

// Whether the line from `from` to `to` passes within a hundredth of a point, in height and in
// width, and the point is no more than a hundredth wider or narrower than the line ever is.
pub spec fn lies_along(from: Point, to: Point, point: Point) -> Bool {
  (bottom, top, height) = (from.height_mm.units, to.height_mm.units, point.height_mm.units)
  (first, last, width) = (from.width_mm.units, to.width_mm.units, point.width_mm.units)
  (first * (top - height) + last * (height - bottom) - width * (top - bottom)).abs()
      <= top - bottom + (last - first).abs()
    and min(first, last) - 1 <= width <= max(first, last) + 1
}

pub spec fn is_one_line(outline: [Point], start: Int, end: Int) -> Bool {
  0 <= start < end < outline.size
    and every at in start + 1..end { lies_along(outline[start], outline[end], outline[at]) }
}

// Says of each point whether it's a corner. Those of a cast-off always are.
fn corners_of(outline: Outline, is_in_cast_off: [Bool]) -> List<Bool> {
  require is_in_cast_off.size == outline.size
  claim result.size == outline.size and result[0] and result[outline.size - 1]
  claim every at in 0..outline.size { result[at] or not is_in_cast_off[at] }

  claim every end in 0..outline.size {
    every start in 0..end {
      if result[start] and result[end] and every at in start + 1..end { not result[at] } {
        is_one_line(outline, start, end)
      }
    }
  }

  claim if not is_in_cast_off.has(true)
      and every end in 1..outline.size { is_one_line(outline, 0, end) } {
    every at in 1..outline.size - 1 { not result[at] }
  }

  var is_corner = List.filled(outline.size, false), at = 0
  is_corner[0] = true
  while at < outline.size - 1 {
    invariant is_corner[0]
      and is_corner[at]
      and every i in at + 1..outline.size { not is_corner[i] }

    at = end_of_line(outline, is_in_cast_off, at)
    is_corner[at] = true
  }

  is_corner
}

// Follows the outline from `start` for as long as it's straight, and stops at a cast-off.
fn end_of_line(outline: Outline, is_in_cast_off: [Bool], start: Int) -> Int {
  require 0 <= start < outline.size - 1 and is_in_cast_off.size == outline.size
  claim is_one_line(outline, start, result)
  claim every at in start + 1..result { not is_in_cast_off[at] }
  claim if not is_in_cast_off.has(true)
      and every last in start + 1..outline.size { is_one_line(outline, start, last) } {
    result == outline.size - 1
  }

  var end = start + 1
  for next in start + 2..outline.size {
    if is_in_cast_off[next - 1] { break }

    // Otherwise a line could run a little past a slight bend, if it had a point there to end on.
    if is_exactly_in_line(outline, next) and not is_in_cast_off[next] { continue }
    if not is_straight(outline, start, next) { break }
    end = next
  }

  end
}

fn is_exactly_in_line(outline: Outline, at: Int) -> Bool {
  below = outline[at - 1]
  point = outline[at]
  above = outline.get(at + 1) else return false
  below.height_mm < point.height_mm < above.height_mm and offset(below, above, point) == 0
}

fn is_straight(outline: Outline, start: Int, end: Int) -> Bool {
  require 0 <= start < end < outline.size
  claim result == is_one_line(outline, start, end)

  every at in start + 1..end { is_near_line(outline[start], outline[end], outline[at]) }
}

// Lengths have two decimals, so a point on a line may be a hundredth off in height and in width.
fn is_near_line(from: Point, to: Point, point: Point) -> Bool {
  claim result == lies_along(from, to, point)

  rise = to.height_mm.units - from.height_mm.units
  gain = to.width_mm.units - from.width_mm.units
  gained = point.width_mm.units - from.width_mm.units
  offset(from, to, point).abs() <= rise + gain.abs()
    and min(gain, 0) - 1 <= gained <= max(gain, 0) + 1
}

// How far a point lies to the side of a line, times the line's height.
fn offset(from: Point, to: Point, point: Point) -> Int {
  (point.width_mm.units - from.width_mm.units) * (to.height_mm.units - from.height_mm.units)
    - (to.width_mm.units - from.width_mm.units) * (point.height_mm.units - from.height_mm.units)
}
