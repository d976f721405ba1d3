import ./fixtures { square, through, whole_part }

fn between(narrowest: Length, widest: Length) -> Widths {
  Widths { narrowest: square.width_ticks(narrowest), widest: square.width_ticks(widest) }
}

fn stretch_widths(outline: Outline, permitted_rows: [Int], rows: Int) -> List<Widths> {
  stretches_of(outline, square, permitted_rows, rows, whole_part(outline, permitted_rows, rows))
    .map(stretch => stretch.widths)
}

test "a stretch has the widths at its ends, and at the points inside it" {
  bulge = through([(0, 10), (3, 16), (7, 12)])
  expect stretch_widths(bulge, [2, 4], 7) == [between(10, 14), between(14, 16), between(12, 15)]
  expect stretch_widths(bulge, [], 7) == [between(10, 16)]
}

test "a level step lies between two stretches if it's on a permitted row, or else inside one" {
  underarm = through([(0, 10), (4, 10), (4, 7), (8, 7)])
  expect stretch_widths(underarm, [4], 8) == [between(10, 10), between(7, 7)]
  expect stretch_widths(underarm, [6], 8) == [between(7, 10), between(7, 7)]
}

test "the last stretch reaches the outline's top, whichever way the rows were rounded" {
  expect stretch_widths(through([(0, 0), (4.4, 4.4)]), [4], 4) == [between(0, 4), between(4, 4.4)]
  expect stretch_widths(through([(0, 0), (3.6, 3.6)]), [4], 4)
    == [between(0, 3.6), between(3.6, 3.6)]
}

fn can_read(heights: [Int]) -> Bool {
  points = heights.map(height => "\{\"height_mm\":{height},\"width_mm\":1}")
  json.try_decode<Outline>("[{points.join(",")}]") is not none
}

test "an outline has to run upward from the cast-on" {
  expect can_read([0, 5]) and can_read([0, 0, 5, 5])
  expect not can_read([]) and not can_read([0]) and not can_read([1, 5])
  expect not can_read([0, 5, 4]) and not can_read([0, 5, 5, 5]) and not can_read([0, 10_001])
  expect can_read(List.filled_by(1000, i => i)) and not can_read(List.filled_by(1001, i => i))
}
