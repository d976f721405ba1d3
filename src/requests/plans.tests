// What a workstation gets for one edge that has no cast-off.
import server/scenarios
import ../workstation { Request, banded_pattern, error_for, send, sleeve, with_server }

with scenarios

// At the top of row 156 the outline is 185.325 mm wide, and 55 stitches are 183.333 mm.
test "a sleeve gets its counts, its departure and compact instructions" {
  with_server(() => {
    expect send(sleeve)
      == `OK 1 {"rows":160,"height_mm":400.00,"cast_on":36,"final_stitches":56,`
        + `"departure":{"mm":2.00,"from_row":155,"to_row":156},"instructions":[`
        + `{"times":1,"steps":[{"rows":4,"change":1,"times":1},`
        + `{"rows":8,"change":1,"times":19},{"rows":4,"change":0,"times":1}]}]}`
        + "\n"
  })
}

// Nearly all of this edge is one pair of entries, over and over.
test "a short rhythm isn't written out again and again inside a longer one" {
  with_server(() => {
    expect send(Request { outline: "0,175 366,357" }).count(`"change"`) == 8
  })
}

test "a batch that shrinks more gets more stitches and rows" {
  with_server(() => {
    expect send(Request { ..sleeve, batch: "felted" })
      .starts_with(`OK 1 {"rows":200,"height_mm":400.00,"cast_on":48,"final_stitches":75,`)
  })
}

test "the request's pattern decides the counts and the rows" {
  with_server(() => {
    lace = `{"repeat":3,"edge_stitches":2,"forbidden_rows":[{"from":2,"to":40,"every":4}]}`
    reply = send(Request { outline: "0,100 100,90", pattern: lace })
    expect reply.contains(`"cast_on":29,"final_stitches":26,`)
    expect reply.contains(`{"rows":32,"change":-3,"times":1}`)
  })
}

test "a line across forbidden rows gets the same plan as 2, 11 or 41 points" {
  with_server(() => {
    replies = [2, 11, 41].map(count => {
      points = List.filled_by(count, i => "{400 * i / (count - 1)},{100 + 80 * i / (count - 1)}")
      send(Request { outline: points.join(" "), pattern: banded_pattern([(41, 52)]) })
    })

    expect replies[0].starts_with("OK 1 ") and replies[0].contains(`"departure":{"mm":3.67,`)
    expect replies[1] == replies[0] and replies[2] == replies[0]
  })
}

test "a pattern can have 1,000 forbidden ranges, and those above the piece change nothing" {
  with_server(() => {
    most = banded_pattern(List.filled(1000, (161, 10_000)))
    expect send(Request { ..sleeve, pattern: most }) == send(sleeve)

    too_many = banded_pattern(List.filled(1001, (161, 10_000)))
    expect error_for(Request { ..sleeve, pattern: too_many }) == "bad_request"
  })
}
