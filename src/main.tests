// These tests run the real main on a simulated network, disk and clock.
import json
import random
import server/scenarios { checkpoint, reload_config, send_sigterm, start, wait, write_file }
import ./departures { Departure }
import ./fixtures { notation, summary }
import ./model { cast_off_steps, knit }
import ./workstation {
  Request, catalog_json, error_for, plan_for, send, send_datagram, sleeve, with_server,
}

with scenarios

// At the top of row 156 the outline is 185.325 mm wide, and 55 stitches are 183.333 mm.
test "a sleeve gets its counts, its departure and compact instructions" {
  with_server(() => {
    expect send(sleeve)
      == `OK 1 {"rows":160,"height_mm":400.00,"cast_on":36,"final_stitches":56,`
        + `"departure":{"mm":2.00,"from_row":155,"to_row":156},"instructions":[`
        + `{"times":1,"steps":[{"rows":4,"change":1,"times":1},`
        + `{"rows":8,"change":1,"times":19},{"rows":4,"change":0,"times":1}]}]}`
        + "\n"
  })
}

// Nearly all of this edge is one pair of entries, over and over.
test "a short rhythm isn't written out again and again inside a longer one" {
  with_server(() => {
    expect send(Request { outline: "0,175 366,357" }).count(`"change"`) == 8
  })
}

test "a batch that shrinks more gets more stitches and rows" {
  with_server(() => {
    expect send(Request { ..sleeve, batch: "felted" })
      .starts_with(`OK 1 {"rows":200,"height_mm":400.00,"cast_on":48,"final_stitches":75,`)
  })
}

test "the request's pattern decides the counts and the rows" {
  with_server(() => {
    lace = `{"repeat":3,"edge_stitches":2,"forbidden_rows":[{"from":2,"to":40,"every":4}]}`
    reply = send(Request { outline: "0,100 100,90", pattern: lace })
    expect reply.contains(`"cast_on":29,"final_stitches":26,`)
    expect reply.contains(`{"rows":32,"change":-3,"times":1}`)
  })
}

test "a slope that's too steep is reported with its place and its shortfall" {
  with_server(() => {
    expect send(Request { outline: "0,100 200,100 220,150 400,150" })
      == `ERR 1 {"error":"too_steep","message":"from 200.00 to 220.00 mm up, `
        + `the edge moves 15 stitches, but whole repeats on permitted rows can move 4",`
        + `"slope":{"from":{"height_mm":200.00,"width_mm":100.00},`
        + `"to":{"height_mm":220.00,"width_mm":150.00},"needed":15,"possible":4}}`
        + "\n"
  })
}

test "slopes that would have to share a row are reported, and not knitted as a straight edge" {
  with_server(() => {
    // Each side of a tooth takes one row, and the machine shapes on every second.
    teeth = List.filled_by(41, i => "{2 * i},{100 + 3 * (i % 2)}").join(" ")
    expect error_for(Request { outline: teeth, batch: "felted" }) == "too_steep"

    only_row_40 = `{"forbidden_rows":[{"from":1,"to":39},{"from":41,"to":80}]}`
    bulge = Request { outline: "0,100 100,114 200,100", machine: "seamless", pattern: only_row_40 }
    expect error_for(bulge) == "too_steep"
  })
}

test "a line across forbidden rows gets the same plan as 2, 11 or 41 points" {
  with_server(() => {
    replies = [2, 11, 41].map(count => {
      points = List.filled_by(count, i => "{400 * i / (count - 1)},{100 + 80 * i / (count - 1)}")
      send(Request {
        outline: points.join(" "),
        pattern: `{"forbidden_rows":[{"from":41,"to":52}]}`,
      })
    })

    expect replies[0].starts_with("OK 1 ") and replies[0].contains(`"departure":{"mm":3.67,`)
    expect replies[1] == replies[0] and replies[2] == replies[0]
  })
}

test "each other refusal has a code of its own" {
  with_server(() => {
    expect error_for(Request { ..sleeve, batch: "silk" }) == "unknown_batch"
    expect error_for(Request { ..sleeve, machine: "round" }) == "unknown_machine"
    expect error_for(Request { outline: "0,100 1,100" }) == "too_short"
    expect error_for(Request { outline: "0,100 6000,100", batch: "fine" }) == "too_long"
    expect error_for(Request { outline: "0,100 400,1" }) == "too_narrow"
    expect error_for(Request { outline: "0,1200 400,1200" }) == "too_wide"
    expect error_for(Request { outline: "0,100 400,100 300,100" }) == "bad_request"
    expect error_for(Request { ..sleeve, pattern: `{"forbiden_rows":[]}` }) == "bad_request"
  })
}

test "a set-in sleeve casts off at its underarm, if that's marked and the machine can" {
  with_server(() => {
    points = "0,115 430,190 430,165* 470,130 540,80 570,35"
    planned = plan_for(Request { outline: points })
    expect summary(planned) == (228, 35, 11, 6.05)
    expect knit(planned)[171] == 57 and cast_off_steps(planned) == [(172, 7)]
    expect error_for(Request { outline: points.replace("*", "") }) == "too_steep"
    expect send(Request { outline: points, machine: "seamless" })
      == `ERR 1 {"error":"cast_off_too_large",`
        + `"message":"row 172 casts off 7, and the machine can't cast off that many at once",`
        + `"row":172,"stitches":7}`
        + "\n"
  })
}

test "a body casts off at its underarm, and in steps along its shoulder" {
  with_server(() => {
    body = "0,250 380,250 380,225* 430,195 600,195 625,85*"
    merino = plan_for(Request { outline: body })
    expect summary(merino) == (250, 75, 26, 4.67)
    expect cast_off_steps(merino)
      == [(152, 7), (240, 4), (242, 6), (244, 7), (246, 7), (248, 6), (250, 3)]

    cotton = plan_for(Request { outline: body, batch: "cotton-0932" })
    expect summary(cotton) == (267, 70, 24, 3.16)
    expect cast_off_steps(cotton)
      == [(162, 7), (256, 1), (258, 6), (260, 6), (262, 6), (264, 5), (266, 7)]
  })
}

fn underarm_steps(wide: Str, narrow: Str, pattern: Str = `{}`) -> List<(Int, Int)> {
  points = "0,{wide} 380,{wide} 380,{narrow}* 500,{narrow}"
  cast_off_steps(plan_for(Request { outline: points, pattern }))
}

test "underarms of one width can differ by a repeat, unless their ends are whole counts" {
  with_server(() => {
    expect underarm_steps("252", "227") == [(152, 8)]
    expect underarm_steps("190", "165") == [(152, 7)]
    expect underarm_steps("250", "225", `{"repeat":8}`) == [(152, 8)]
    expect underarm_steps("172", "147", `{"repeat":8}`) == []

    expect underarm_steps("250", "223.33") == [(152, 8)]
    expect underarm_steps("190", "163.33") == [(152, 8)]
  })
}

const underarm = "0,200 101,200 101,170* 200,170"

test "a cast-off goes on the nearest row, and its departure is named by that row" {
  with_server(() => {
    nearer = plan_for(Request { outline: underarm })
    expect summary(nearer) == (80, 60, 51, 1) and cast_off_steps(nearer) == [(40, 9)]
    expect nearer.departure == Departure { mm: 1, from_row: 40, to_row: 40 }

    tied = plan_for(Request { outline: underarm.replace("101", "102.5") })
    expect cast_off_steps(tied) == [(42, 9)]
    expect tied.departure == Departure { mm: 2.5, from_row: 42, to_row: 42 }
  })
}

test "forbidden rows move a cast-off, as far as the tolerance allows" {
  with_server(() => {
    banded = Request { outline: underarm, pattern: `{"forbidden_rows":[{"from":37,"to":44}]}` }
    expect cast_off_steps(plan_for(banded)) == [(36, 9)]
    expect plan_for(banded).departure == Departure { mm: 11, from_row: 36, to_row: 36 }
    expect error_for(Request { ..banded, tolerance_mm: "10" }) == "out_of_tolerance"
    expect send(Request { ..banded, tolerance_mm: "10" })
      .contains(`"departure":{"mm":11.00,"from_row":36,"to_row":36}`)
  })
}

fn refused_departure(request: Request) -> Departure {
  expect error_for(request) == "out_of_tolerance"
  json.parse(send(request).trim_prefix("ERR 1 ")).at("departure").decode<Departure>()
}

test "a notch in a span is measured from the last count of the cast-off before it" {
  with_server(() => {
    band = `{"forbidden_rows":[{"from":30,"to":47}]}`
    notched = Request {
      outline: "0,200 100,200 100,170* 110,120 120,170 200,170",
      machine: "casting-off",
      pattern: band,
    }

    notch = Departure { mm: 50, from_row: 30, to_row: 48 }
    expect refused_departure(Request { ..notched, tolerance_mm: "20" }) == notch

    planned = plan_for(Request { ..notched, tolerance_mm: "50" })
    expect summary(planned) == (80, 60, 51, 50) and planned.departure == notch
    expect notation(planned.instructions) == "1x(48:-9*) 1x(32:0)"

    plain = Request {
      outline: "0,200 100,200 100,170* 200,170",
      machine: "casting-off",
      pattern: band,
    }

    expect plan_for(Request { ..plain, tolerance_mm: "20" }).departure
      == Departure { mm: 20, from_row: 48, to_row: 48 }
  })
}

test "a bulge in a span is measured from the first count of the cast-off after it" {
  with_server(() => {
    band = `{"forbidden_rows":[{"from":41,"to":60}]}`
    bulging = Request {
      outline: "0,200 100,200 110,240 120,200 120,170* 200,170",
      machine: "casting-off",
      pattern: band,
    }

    bulge = Departure { mm: 40, from_row: 41, to_row: 61 }
    expect refused_departure(Request { ..bulging, tolerance_mm: "30" }) == bulge

    planned = plan_for(Request { ..bulging, tolerance_mm: "40" })
    expect summary(planned) == (80, 60, 51, 40) and planned.departure == bulge
    expect notation(planned.instructions) == "1x(40:-9*) 1x(40:0)"
  })
}

test "whole repeats are cast off, though one is more than the machine can decrease" {
  with_server(() => {
    pattern = `{"repeat":8,"edge_stitches":2}`
    planned = plan_for(Request { outline: "0,220 100,220 100,165* 200,165", pattern })
    expect summary(planned) == (80, 66, 50, 1.67) and cast_off_steps(planned) == [(40, 16)]
  })
}

test "a part that two cast-offs leave too few rows is too steep, with any tolerance" {
  with_server(() => {
    squeezed = Request { outline: "0,200 100,200 100,180* 110,160 110,140* 200,140" }
    expect send(Request { ..squeezed, tolerance_mm: "100" }) == send(squeezed)
    expect send(squeezed)
      == `ERR 1 {"error":"too_steep","message":"from 100.00 to 110.00 mm up, the edge moves `
        + `6 stitches, but whole repeats on the permitted rows that are left for it can move 3: `
        + `the cast-offs before and after it take its rows, `
        + `so try removing the later one's marks",`
        + `"slope":{"from":{"height_mm":100.00,"width_mm":180.00},`
        + `"to":{"height_mm":110.00,"width_mm":160.00},"needed":6,"possible":3}}`
        + "\n"
  })
}

test "a neck that's marked again after a gentle line is told to remove the later marks" {
  with_server(() => {
    neck = "0,171 479,171 489,141* 493,138 500,130* 580,104"
    expect send(Request { outline: neck })
      == `ERR 1 {"error":"too_steep","message":"from 489.00 to 493.00 mm up, the edge moves `
        + `1 stitch, but whole repeats on the permitted rows that are left for it can move 0: `
        + `the cast-offs before and after it take its rows, `
        + `so try removing the later one's marks",`
        + `"slope":{"from":{"height_mm":489.00,"width_mm":141.00},`
        + `"to":{"height_mm":493.00,"width_mm":138.00},"needed":1,"possible":0}}`
        + "\n"
    expect send(Request { outline: neck, tolerance_mm: "100" }) == send(Request { outline: neck })
    expect summary(plan_for(Request { outline: neck.replace("130*", "130") }))
      == (232, 51, 31, 4.29)
  })
}

test "a cast-off at the machine's limit is knitted, and one more stitch isn't spread over rows" {
  with_server(() => {
    widest = "0,200 100,200 100,66.67* 200,66.67"
    expect cast_off_steps(plan_for(Request { outline: widest })) == [(40, 40)]

    wider = Request { outline: widest.replace("66.67", "63") }
    expect error_for(wider) == "cast_off_too_large"
    expect send(wider).contains(`"row":40,"stitches":41}`)
  })
}

test "only a line that narrows by at least as much as it rises can be marked" {
  with_server(() => {
    for points in ["0,200* 100,200", "0,200 10,230*", "0,200 30,170.01*", "0,200 9,200 9,200*"] {
      expect error_for(Request { outline: points }) == "bad_request"
    }

    expect send(Request { outline: "0,200 30,170*" }).starts_with("OK 1 ")
    expect error_for(Request { outline: "0,200 30,170*", mark: "null" }) == "bad_request"
    expect send(Request { outline: "0,120* 400,187*", mark: "false" }) == send(sleeve)
  })
}

test "a refusal names a point without its mark" {
  with_server(() => {
    expect send(Request { outline: "0,200 100,200 100,0*" })
      .contains(`"point":{"height_mm":100.00,"width_mm":0.00}}`)
  })
}

test "a whole sleeve has twice the half's counts and the same instructions, and says so" {
  with_server(() => {
    expect send(Request { ..sleeve, both_edges: "true" })
      == `OK 1 {"rows":160,"height_mm":400.00,"cast_on":72,"final_stitches":112,"both_edges":true,`
        + `"departure":{"mm":2.00,"from_row":155,"to_row":156},"instructions":[`
        + `{"times":1,"steps":[{"rows":4,"change":1,"times":1},`
        + `{"rows":8,"change":1,"times":19},{"rows":4,"change":0,"times":1}]}]}`
        + "\n"
  })
}

test "both_edges is true or false, and false is the same as leaving it out" {
  with_server(() => {
    expect send(Request { ..sleeve, both_edges: "false" }) == send(sleeve)
    for bad in ["null", "2", `"yes"`, "1", "0", `"true"`] {
      expect error_for(Request { ..sleeve, both_edges: bad }) == "bad_request"
    }
  })
}

test "a whole back casts off at both underarms on one row" {
  with_server(() => {
    back = plan_for(Request {
      outline: "0,250 380,250 380,225* 430,195 600,195 625,86.67*",
      both_edges: "true",
    })

    expect summary(back) == (250, 150, 52, 4.67) and cast_off_steps(back)[0] == (152, 7)
    expect knit(back)[152] == 136 and knit(back)[250] == 52
  })
}

test "each half has its own edge stitches, and casts off whole repeats" {
  with_server(() => {
    half = Request {
      outline: "0,220 100,220 100,165* 200,165",
      pattern: `{"repeat":8,"edge_stitches":2}`,
    }

    whole = plan_for(Request { ..half, both_edges: "true" })
    expect summary(whole) == (80, 132, 100, 1.67) and cast_off_steps(whole) == [(40, 16)]
  })
}

test "the limit on a cast-off applies to each edge by itself" {
  with_server(() => {
    widest = Request { outline: "0,200 100,200 100,66.67* 200,66.67", both_edges: "true" }
    whole = plan_for(widest)
    expect summary(whole) == (80, 120, 40, 0.01) and cast_off_steps(whole) == [(40, 40)]

    wider = Request { ..widest, outline: widest.outline.replace("66.67", "63") }
    expect error_for(wider) == "cast_off_too_large"
    expect send(wider).contains(`"row":40,"stitches":41}`)
  })
}

test "a tolerance applies to each edge by itself" {
  with_server(() => {
    banded = Request {
      outline: underarm,
      pattern: `{"forbidden_rows":[{"from":37,"to":44}]}`,
      both_edges: "true",
    }

    whole = plan_for(Request { ..banded, tolerance_mm: "11" })
    expect summary(whole) == (80, 120, 102, 11) and cast_off_steps(whole) == [(36, 9)]
    expect error_for(Request { ..banded, tolerance_mm: "10" }) == "out_of_tolerance"
    expect send(Request { ..banded, tolerance_mm: "10" })
      .contains(`"departure":{"mm":11.00,"from_row":36,"to_row":36}`)
  })
}

test "a whole piece that's too steep is told what one edge needs" {
  with_server(() => {
    steep = Request { outline: "0,200 100,200 100,170 200,170", both_edges: "true" }
    expect error_for(steep) == "too_steep"
    expect send(steep).contains(
      `"slope":{"from":{"height_mm":100.00,"width_mm":200.00},`
        + `"to":{"height_mm":100.00,"width_mm":170.00},"needed":9,"possible":3}`
    )
  })
}

test "a piece whose half fits the bed is too wide if the whole doesn't" {
  with_server(() => {
    expect plan_for(Request { outline: "0,500 400,584", both_edges: "true" }).final_stitches == 350

    wider = Request { outline: "0,500 400,585" }
    expect plan_for(wider).final_stitches == 176
    expect send(Request { ..wider, both_edges: "true" })
      == `ERR 1 {"error":"too_wide",`
        + `"message":"at 400.00 mm up, a row takes 352 needles, and the bed has fewer",`
        + `"point":{"height_mm":400.00,"width_mm":585.00}}`
        + "\n"
  })
}

// Its slopes have no rhythm, so its instructions are long.
fn zigzag(points: Size) -> Text {
  var rng = random.new(1)
  List.filled_by(points, i => "{i * 10},{100 + rng.below(40)}").join(" ")
}

test "a long reply is sent only to a request that's padded to its size" {
  with_server(() => {
    short = Request { outline: zigzag(100), machine: "seamless" }
    refusal = json.parse(send(short).trim_prefix("ERR 1 "))
    expect refusal.at("error").text() == "needs_padding"

    size = refusal.at("bytes").int()
    expect error_for(Request { ..short, padded_size: size - 1 }) == "needs_padding"

    reply = send(Request { ..short, padded_size: size })
    expect reply.starts_with("OK 1 ") and reply.size == size
  })
}

test "instructions that no datagram could hold are refused, and not cut short" {
  with_server(() => {
    expect error_for(Request { outline: zigzag(1000), batch: "felted", machine: "seamless" })
      == "reply_too_large"
  })
}

test "a plan is sent if its departure is within the tolerance, and otherwise only that is" {
  with_server(() => {
    expect send(Request { ..sleeve, tolerance_mm: "2" }) == send(sleeve)
    expect send(Request { ..sleeve, tolerance_mm: "1.99" })
      == `ERR 1 {"error":"out_of_tolerance",`
        + `"message":"the closest knitting departs by 2.00 mm, which is over the tolerance",`
        + `"departure":{"mm":2.00,"from_row":155,"to_row":156}}`
        + "\n"
  })
}

test "a tolerance is a length from 0 to 10,000 mm, with at most two decimals" {
  with_server(() => {
    exact = Request { outline: "0,100 400,100" }
    for good in ["0", "0.01", "10000"] {
      expect send(Request { ..exact, tolerance_mm: good }) == send(exact)
    }

    for bad in ["-1", "2.001", "10000.01", "null", "true", `"two"`] {
      expect error_for(Request { ..sleeve, tolerance_mm: bad }) == "bad_request"
    }
  })
}

test "a plan that's out of tolerance is refused for that, though it's also too long to send" {
  with_server(() => {
    unpadded = Request { outline: zigzag(100), machine: "seamless" }
    too_large = Request { outline: zigzag(1000), batch: "felted", machine: "seamless" }
    expect error_for(Request { ..unpadded, tolerance_mm: "1" }) == "out_of_tolerance"
    expect error_for(Request { ..unpadded, tolerance_mm: "100" }) == "needs_padding"
    expect error_for(Request { ..too_large, tolerance_mm: "1" }) == "out_of_tolerance"
    expect error_for(Request { ..too_large, tolerance_mm: "100" }) == "reply_too_large"
  })
}

test "a malformed body is refused under its request's id" {
  with_server(() => {
    expect send_datagram(`SHAPE cuff-2 {"batch":`).starts_with(`ERR cuff-2 {"error":"bad_request"`)
    expect send_datagram(concat(["SHAPE 3 ", [u8(255)]]))
      .starts_with(`ERR 3 {"error":"bad_request"`)
  })
}

// Only a plan's reply is measured before it's sent. An error quotes the name that it refuses.
test "an error is short, whatever name it quotes" {
  with_server(() => {
    for character in ["a", `\"`, `\u0001`, `\u2028`] {
      reply = send_datagram("SHAPE 1 \{\"{character.repeat(5000)}\":1}")
      expect reply.starts_with(`ERR 1 {"error":"bad_request"`) and reply.size <= 4096
    }
  })
}

test "a datagram that isn't a request gets no reply" {
  with_server(() => {
    for datagram in [`ERR 1 {}`, `OK 1 {}`, "SHAPE", `SHAPE {"batch": 1}`, `SHAPE  {}`] {
      expect send_datagram(datagram) == ""
    }

    expect send_datagram("SHAPE {"x".repeat(65)} 1") == ""
  })
}

test "a new swatch is used without a restart, and a bad catalog leaves the last good one" {
  with_server(() => {
    expect error_for(Request { ..sleeve, batch: "silk" }) == "unknown_batch"
    write_file("catalog.json", catalog_json.replace("felted", "silk"))
    wait(10s)
    reply = send(Request { ..sleeve, batch: "silk" })
    expect reply.starts_with(`OK 1 {"rows":200,`)
    expect error_for(Request { ..sleeve, batch: "felted" }) == "unknown_batch"

    reload_config([("catalog.json", catalog_json.replace("150", "0"))])
    expect send(Request { ..sleeve, batch: "silk" }) == reply
  })
}

test "the server doesn't start with an impossible swatch or machine, or a batch listed twice" {
  (good, bad) = each(("150", "0"), (": 40", ": -1"), (": 40", ": 10001"), ("felted", "merino-2417"))
  with_server(() => {
    send_sigterm()
    write_file("catalog.json", catalog_json.replace(good, bad))
    since = checkpoint()
    start([])
    expect since.exit_codes() == [2]
  })
}

test "workstations that ask at once, during a reload, each get their own answer" {
  with_server(() => {
    requests =
      List.filled_by(3, i => Request { outline: "0,120 400,{150 + 20 * i}", id: "edge-{i}" })
    before = requests.map(request => send(request))
    (during, _) = simulate(
      only: [],
      () => tasks.all(
        () => tasks.map_index(3, i => send(requests[i], client: "workstation-{i}")),
        () => reload_config([("catalog.json", catalog_json.replace("80", "90"))]),
      ),
    )
    for i, request in requests {
      after = send(request)
      expect after != before[i]
      expect during[i] == before[i] or during[i] == after
    }
  })
}

test "the server stops cleanly when it's told to" {
  with_server(() => {
    since = checkpoint()
    send_sigterm()
    expect since.exit_codes() == [0]
  })
}
