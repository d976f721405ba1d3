test "a yarn that shrinks needs more rows, and a tie goes to the longer piece" {
  swatch = Swatch { stitches: 30, rows: 40, washed_width_mm: 100, washed_height_mm: 100 }
  expect swatch.nearest_rows(100) == 40
  expect Swatch { ..swatch, washed_height_mm: 80 }.nearest_rows(100) == 50
  expect swatch.nearest_rows(101.24) == 40
  expect swatch.nearest_rows(101.25) == 41
}
