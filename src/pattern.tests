import ./fixtures { flat_bed, square }

fn nearest_stitches(pattern: Pattern, width: swatch.Length) -> Int {
  pattern.stitches(pattern.nearest_repeats(square, square.width_ticks(width)))
}

test "a width becomes edge stitches and whole repeats, and a tie goes to the wider piece" {
  rib = Pattern { repeat: 4, edge_stitches: 2 }
  expect nearest_stitches(rib, 42) == 42
  expect nearest_stitches(rib, 43.99) == 42
  expect nearest_stitches(rib, 44) == 46
  expect nearest_stitches(Pattern {}, 43.5) == 44
}

test "the bed has to hold the edge stitches too" {
  expect Pattern { repeat: 4 }.most_repeats(flat_bed) == 50
  expect Pattern { repeat: 4, edge_stitches: 1 }.most_repeats(flat_bed) == 49
  expect Pattern { repeat: 4, edge_stitches: 201 }.most_repeats(flat_bed) == -1
}

test "a permitted row is a shaping row that the pattern doesn't forbid" {
  expect Pattern {}.list_permitted_rows(flat_bed, 7) == [2, 4, 6]
  expect Pattern {}.list_permitted_rows(flat_bed, 1).is_empty()

  cuff = RowRange { from: 1, to: 4 }
  cable = RowRange { from: 2, to: 14, interval: 6 }
  expect Pattern { forbidden_rows: [cable, cuff] }.list_permitted_rows(flat_bed, 20)
    == [6, 10, 12, 16, 18, 20]
}

test "a pattern that makes no sense isn't read" {
  text = each(
    `{"repeat":0}`,
    `{"edge_stitches":-1}`,
    `{"forbidden_rows":[{"from":5,"to":4}]}`,
    `{"forbidden_rows":[{"from":1,"to":4,"every":0}]}`,
    `{"forbiden_rows":[]}`,
  )
  expect json.decode_strict<Pattern>(text) fails json.Error { .. }
}
