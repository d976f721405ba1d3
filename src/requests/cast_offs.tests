// What a workstation gets for an outline that has marks.
import json
import server/scenarios
import ../departures { Departure }
import ../fixtures { notation, summary }
import ../model { cast_off_steps, knit }
import ../workstation { Request, banded_pattern, error_for, plan_for, send, sleeve, with_server }

with scenarios

test "only a line that narrows by at least as much as it rises can be marked" {
  with_server(() => {
    for points in ["0,200* 100,200", "0,200 10,230*", "0,200 30,170.01*", "0,200 9,200 9,200*"] {
      expect error_for(Request { outline: points }) == "bad_request"
    }

    expect send(Request { outline: "0,200 30,170*" }).starts_with("OK 1 ")
    expect error_for(Request { outline: "0,200 30,170*", mark: "null" }) == "bad_request"
    expect send(Request { outline: "0,120* 400,187*", mark: "false" }) == send(sleeve)
  })
}

test "a set-in sleeve casts off at its underarm, if that's marked and the machine can" {
  with_server(() => {
    points = "0,115 430,190 430,165* 470,130 540,80 570,35"
    planned = plan_for(Request { outline: points })
    expect summary(planned) == (228, 35, 11, 6.05)
    expect knit(planned)[171] == 57 and cast_off_steps(planned) == [(172, 7)]
    expect error_for(Request { outline: points.replace("*", "") }) == "too_steep"
    expect send(Request { outline: points, machine: "seamless" })
      == `ERR 1 {"error":"cast_off_too_large",`
        + `"message":"row 172 casts off 7, and the machine can't cast off that many at once",`
        + `"row":172,"stitches":7}`
        + "\n"
  })
}

test "a body casts off at its underarm, and in steps along its shoulder" {
  with_server(() => {
    body = "0,250 380,250 380,225* 430,195 600,195 625,85*"
    merino = plan_for(Request { outline: body })
    expect summary(merino) == (250, 75, 26, 4.67)
    expect cast_off_steps(merino)
      == [(152, 7), (240, 4), (242, 6), (244, 7), (246, 7), (248, 6), (250, 3)]

    cotton = plan_for(Request { outline: body, batch: "cotton-0932" })
    expect summary(cotton) == (267, 70, 24, 3.16)
    expect cast_off_steps(cotton)
      == [(162, 7), (256, 1), (258, 6), (260, 6), (262, 6), (264, 5), (266, 7)]
  })
}

fn underarm_steps(wide: Str, narrow: Str, pattern: Str = `{}`) -> List<(Int, Int)> {
  points = "0,{wide} 380,{wide} 380,{narrow}* 500,{narrow}"
  cast_off_steps(plan_for(Request { outline: points, pattern }))
}

test "underarms of one width can differ by a repeat, unless their ends are whole counts" {
  with_server(() => {
    expect underarm_steps("252", "227") == [(152, 8)]
    expect underarm_steps("190", "165") == [(152, 7)]
    expect underarm_steps("250", "225", `{"repeat":8}`) == [(152, 8)]
    expect underarm_steps("172", "147", `{"repeat":8}`) == []

    expect underarm_steps("250", "223.33") == [(152, 8)]
    expect underarm_steps("190", "163.33") == [(152, 8)]
  })
}

const underarm = "0,200 101,200 101,170* 200,170"

test "a cast-off goes on the nearest row, and its departure is named by that row" {
  with_server(() => {
    nearer = plan_for(Request { outline: underarm })
    expect summary(nearer) == (80, 60, 51, 1) and cast_off_steps(nearer) == [(40, 9)]
    expect nearer.departure == Departure { mm: 1, from_row: 40, to_row: 40 }

    tied = plan_for(Request { outline: underarm.replace("101", "102.5") })
    expect cast_off_steps(tied) == [(42, 9)]
    expect tied.departure == Departure { mm: 2.5, from_row: 42, to_row: 42 }
  })
}

test "forbidden rows move a cast-off, as far as the tolerance allows" {
  with_server(() => {
    banded = Request { outline: underarm, pattern: banded_pattern([(37, 44)]) }
    expect cast_off_steps(plan_for(banded)) == [(36, 9)]
    expect plan_for(banded).departure == Departure { mm: 11, from_row: 36, to_row: 36 }
    expect error_for(Request { ..banded, tolerance_mm: "10" }) == "out_of_tolerance"
    expect send(Request { ..banded, tolerance_mm: "10" })
      .contains(`"departure":{"mm":11.00,"from_row":36,"to_row":36}`)
  })
}

test "whole repeats are cast off, though one is more than the machine can decrease" {
  with_server(() => {
    pattern = `{"repeat":8,"edge_stitches":2}`
    planned = plan_for(Request { outline: "0,220 100,220 100,165* 200,165", pattern })
    expect summary(planned) == (80, 66, 50, 1.67) and cast_off_steps(planned) == [(40, 16)]
  })
}

test "a cast-off at the machine's limit is knitted, and one more stitch isn't spread over rows" {
  with_server(() => {
    widest = "0,200 100,200 100,66.67* 200,66.67"
    expect cast_off_steps(plan_for(Request { outline: widest })) == [(40, 40)]

    wider = Request { outline: widest.replace("66.67", "63") }
    expect error_for(wider) == "cast_off_too_large"
    expect send(wider).contains(`"row":40,"stitches":41}`)
  })
}

fn refused_departure(request: Request) -> Departure {
  expect error_for(request) == "out_of_tolerance"
  json.parse(send(request).trim_prefix("ERR 1 ")).at("departure").decode<Departure>()
}

test "a notch in a span is measured from the last count of the cast-off before it" {
  with_server(() => {
    band = banded_pattern([(30, 47)])
    notched = Request {
      outline: "0,200 100,200 100,170* 110,120 120,170 200,170",
      machine: "casting-off",
      pattern: band,
    }

    notch = Departure { mm: 50, from_row: 30, to_row: 48 }
    expect refused_departure(Request { ..notched, tolerance_mm: "20" }) == notch

    planned = plan_for(Request { ..notched, tolerance_mm: "50" })
    expect summary(planned) == (80, 60, 51, 50) and planned.departure == notch
    expect notation(planned.instructions) == "1x(48:-9*) 1x(32:0)"

    plain = Request {
      outline: "0,200 100,200 100,170* 200,170",
      machine: "casting-off",
      pattern: band,
    }

    expect plan_for(Request { ..plain, tolerance_mm: "20" }).departure
      == Departure { mm: 20, from_row: 48, to_row: 48 }
  })
}

test "a bulge in a span is measured from the first count of the cast-off after it" {
  with_server(() => {
    band = banded_pattern([(41, 60)])
    bulging = Request {
      outline: "0,200 100,200 110,240 120,200 120,170* 200,170",
      machine: "casting-off",
      pattern: band,
    }

    bulge = Departure { mm: 40, from_row: 41, to_row: 61 }
    expect refused_departure(Request { ..bulging, tolerance_mm: "30" }) == bulge

    planned = plan_for(Request { ..bulging, tolerance_mm: "40" })
    expect summary(planned) == (80, 60, 51, 40) and planned.departure == bulge
    expect notation(planned.instructions) == "1x(40:-9*) 1x(40:0)"
  })
}

test "an unmarked level step in a span is measured from the cast-off's last count" {
  with_server(() => {
    stepped = Request {
      outline: "0,200 100,200 100,170* 105,170 105,159 140,170 200,170",
      pattern: banded_pattern([(34, 43)]),
    }

    step = Departure { mm: 11, from_row: 33, to_row: 44 }
    planned = plan_for(Request { ..stepped, tolerance_mm: "11" })
    expect summary(planned) == (80, 60, 51, 11) and planned.departure == step
    expect cast_off_steps(planned) == [(44, 9)]
    expect refused_departure(Request { ..stepped, tolerance_mm: "10.99" }) == step
  })
}

test "a part that two cast-offs leave too few rows is too steep, with any tolerance" {
  with_server(() => {
    squeezed = Request { outline: "0,200 100,200 100,180* 110,160 110,140* 200,140" }
    expect send(Request { ..squeezed, tolerance_mm: "100" }) == send(squeezed)
    expect send(squeezed)
      == `ERR 1 {"error":"too_steep","message":"from 100.00 to 110.00 mm up, the edge moves `
        + `6 stitches, but whole repeats on the permitted rows that are left for it can move 3: `
        + `the cast-offs before and after it take its rows, `
        + `so try removing the later one's marks",`
        + `"slope":{"from":{"height_mm":100.00,"width_mm":180.00},`
        + `"to":{"height_mm":110.00,"width_mm":160.00},"needed":6,"possible":3}}`
        + "\n"
  })
}

test "a neck that's marked again after a gentle line is told to remove the later marks" {
  with_server(() => {
    neck = "0,171 479,171 489,141* 493,138 500,130* 580,104"
    expect send(Request { outline: neck })
      == `ERR 1 {"error":"too_steep","message":"from 489.00 to 493.00 mm up, the edge moves `
        + `1 stitch, but whole repeats on the permitted rows that are left for it can move 0: `
        + `the cast-offs before and after it take its rows, `
        + `so try removing the later one's marks",`
        + `"slope":{"from":{"height_mm":489.00,"width_mm":141.00},`
        + `"to":{"height_mm":493.00,"width_mm":138.00},"needed":1,"possible":0}}`
        + "\n"
    expect send(Request { outline: neck, tolerance_mm: "100" }) == send(Request { outline: neck })
    expect summary(plan_for(Request { outline: neck.replace("130*", "130") }))
      == (232, 51, 31, 4.29)
  })
}
