// What a workstation gets for a symmetric piece.
import server/scenarios
import ../fixtures { summary }
import ../model { cast_off_steps, knit }
import ../workstation { Request, banded_pattern, error_for, plan_for, send, sleeve, with_server }

with scenarios

test "a whole sleeve has twice the half's counts and the same instructions, and says so" {
  with_server(() => {
    expect send(Request { ..sleeve, both_edges: "true" })
      == `OK 1 {"rows":160,"height_mm":400.00,"cast_on":72,"final_stitches":112,"both_edges":true,`
        + `"departure":{"mm":2.00,"from_row":155,"to_row":156},"instructions":[`
        + `{"times":1,"steps":[{"rows":4,"change":1,"times":1},`
        + `{"rows":8,"change":1,"times":19},{"rows":4,"change":0,"times":1}]}]}`
        + "\n"
  })
}

test "both_edges is true or false, and false is the same as leaving it out" {
  with_server(() => {
    expect send(Request { ..sleeve, both_edges: "false" }) == send(sleeve)
    for bad in ["null", "2", `"yes"`, "1", "0", `"true"`] {
      expect error_for(Request { ..sleeve, both_edges: bad }) == "bad_request"
    }
  })
}

test "a whole back casts off at both underarms on one row" {
  with_server(() => {
    back = plan_for(Request {
      outline: "0,250 380,250 380,225* 430,195 600,195 625,86.67*",
      both_edges: "true",
    })

    expect summary(back) == (250, 150, 52, 4.67) and cast_off_steps(back)[0] == (152, 7)
    expect knit(back)[152] == 136 and knit(back)[250] == 52
  })
}

test "each half has its own edge stitches, and casts off whole repeats" {
  with_server(() => {
    half = Request {
      outline: "0,220 100,220 100,165* 200,165",
      pattern: `{"repeat":8,"edge_stitches":2}`,
    }

    whole = plan_for(Request { ..half, both_edges: "true" })
    expect summary(whole) == (80, 132, 100, 1.67) and cast_off_steps(whole) == [(40, 16)]
  })
}

test "the limit on a cast-off applies to each edge by itself" {
  with_server(() => {
    widest = Request { outline: "0,200 100,200 100,66.67* 200,66.67", both_edges: "true" }
    whole = plan_for(widest)
    expect summary(whole) == (80, 120, 40, 0.01) and cast_off_steps(whole) == [(40, 40)]

    wider = Request { ..widest, outline: widest.outline.replace("66.67", "63") }
    expect error_for(wider) == "cast_off_too_large"
    expect send(wider).contains(`"row":40,"stitches":41}`)
  })
}

test "a tolerance applies to each edge by itself" {
  with_server(() => {
    banded = Request {
      outline: "0,200 101,200 101,170* 200,170",
      pattern: banded_pattern([(37, 44)]),
      both_edges: "true",
    }

    whole = plan_for(Request { ..banded, tolerance_mm: "11" })
    expect summary(whole) == (80, 120, 102, 11) and cast_off_steps(whole) == [(36, 9)]
    expect error_for(Request { ..banded, tolerance_mm: "10" }) == "out_of_tolerance"
    expect send(Request { ..banded, tolerance_mm: "10" })
      .contains(`"departure":{"mm":11.00,"from_row":36,"to_row":36}`)
  })
}

test "a whole piece that's too steep is told what one edge needs" {
  with_server(() => {
    steep = Request { outline: "0,200 100,200 100,170 200,170", both_edges: "true" }
    expect error_for(steep) == "too_steep"
    expect send(steep).contains(
      `"slope":{"from":{"height_mm":100.00,"width_mm":200.00},`
        + `"to":{"height_mm":100.00,"width_mm":170.00},"needed":9,"possible":3}`
    )
  })
}

test "a whole gentle slope has single decreases to its end" {
  with_server(() => {
    whole = plan_for(Request { outline: "0,135 168,44", both_edges: "true" })
    expect summary(whole) == (67, 82, 26, 4.38)

    counts = knit(whole)
    rows = List.filled_by(67, i => i + 1).filter(row => counts[row] != counts[row - 1])
    expect rows.size == 28 and rows.last_items(2) == [64, 66]
    expect rows.all(row => counts[row] == counts[row - 1] - 2)
  })
}

test "a whole neck gets the same refusal and hint as its half" {
  with_server(() => {
    half = Request { outline: "0,171 479,171 489,141* 493,138 500,130* 580,104" }
    expect send(half).contains("try removing the later one's marks")
    expect send(Request { ..half, both_edges: "true" }) == send(half)
  })
}

test "a piece whose half fits the bed is too wide if the whole doesn't" {
  with_server(() => {
    expect plan_for(Request { outline: "0,500 400,584", both_edges: "true" }).final_stitches == 350

    wider = Request { outline: "0,500 400,585" }
    expect plan_for(wider).final_stitches == 176
    expect send(Request { ..wider, both_edges: "true" })
      == `ERR 1 {"error":"too_wide",`
        + `"message":"at 400.00 mm up, a row takes 352 needles, and the bed has fewer",`
        + `"point":{"height_mm":400.00,"width_mm":585.00}}`
        + "\n"
  })
}
