// What a workstation is told about an outline that can't be knitted.
import server/scenarios
import ../workstation { Request, error_for, send, sleeve, with_server }

with scenarios

test "a slope that's too steep is reported with its place and its shortfall" {
  with_server(() => {
    expect send(Request { outline: "0,100 200,100 220,150 400,150" })
      == `ERR 1 {"error":"too_steep","message":"from 200.00 to 220.00 mm up, `
        + `the edge moves 15 stitches, but whole repeats on permitted rows can move 4",`
        + `"slope":{"from":{"height_mm":200.00,"width_mm":100.00},`
        + `"to":{"height_mm":220.00,"width_mm":150.00},"needed":15,"possible":4}}`
        + "\n"
  })
}

test "slopes that would have to share a row are reported, and not knitted as a straight edge" {
  with_server(() => {
    // Each side of a tooth takes one row, and the machine shapes on every second.
    teeth = List.filled_by(41, i => "{2 * i},{100 + 3 * (i % 2)}").join(" ")
    expect error_for(Request { outline: teeth, batch: "felted" }) == "too_steep"

    only_row_40 = `{"forbidden_rows":[{"from":1,"to":39},{"from":41,"to":80}]}`
    bulge = Request { outline: "0,100 100,114 200,100", machine: "seamless", pattern: only_row_40 }
    expect error_for(bulge) == "too_steep"
  })
}

test "each other refusal has a code of its own" {
  with_server(() => {
    expect error_for(Request { ..sleeve, batch: "silk" }) == "unknown_batch"
    expect error_for(Request { ..sleeve, machine: "round" }) == "unknown_machine"
    expect error_for(Request { outline: "0,100 1,100" }) == "too_short"
    expect error_for(Request { outline: "0,100 6000,100", batch: "fine" }) == "too_long"
    expect error_for(Request { outline: "0,100 400,1" }) == "too_narrow"
    expect error_for(Request { outline: "0,1200 400,1200" }) == "too_wide"
    expect error_for(Request { outline: "0,100 400,100 300,100" }) == "bad_request"
    expect error_for(Request { ..sleeve, pattern: `{"forbiden_rows":[]}` }) == "bad_request"
  })
}

test "a refusal names a point without its mark" {
  with_server(() => {
    expect send(Request { outline: "0,200 100,200 100,0*" })
      .contains(`"point":{"height_mm":100.00,"width_mm":0.00}}`)
  })
}
