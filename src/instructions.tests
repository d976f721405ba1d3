import ./fixtures { notation }

// Compacts single increases that are these many rows apart.
fn compacted(gaps: [Int]) -> Text {
  notation(compact(gaps.map(rows => Step { rows, change: 1 })))
}

test "equal steps become one run" { expect compacted([6, 6, 6, 6, 8]) == "4x(6:1) 1x(8:1)" }

test "a rhythm of several runs is repeated as a group" {
  expect compacted([4, 6, 6, 8, 6, 6, 8, 6]) == "1x(4:1) 2x[2x(6:1) 1x(8:1)] 1x(6:1)"
}

test "runs that aren't repeated share an instruction" {
  expect compact([Step { rows: 2, change: 1 }, Step { rows: 2, change: -1 }]).size == 1
}

test "a cast-off is never counted with a decrease, and only it says which it is" {
  decrease = Step { rows: 2, change: -3 }
  cast_off = Step { ..decrease, cast_off: true }
  expect notation(compact([decrease, cast_off, cast_off])) == "1x(2:-3) 2x(2:-3*)"
  expect json.encode(compact([decrease, cast_off])[0].runs)
    == `[{"rows":2,"change":-3,"times":1},{"rows":2,"change":-3,"times":1,"cast_off":true}]`
}

expect compact([]).is_empty()
